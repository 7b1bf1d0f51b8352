// The canvas that fills the window, and what a mouse or a finger does on it.
import browser
import extra/gestures
import ../history/laps { year_of }
import ../telescope/optics { Point, Screen, lap_ratio }
import ./animation
import ./closer
import ./presses
import ./visit

const dragged_pixels_per_lap = 400.0

var pointers = gestures.Pointers.new()
var mouse: Point? = none

// Tests read `data-framing` to learn which part of the picture shows.
pub view Eyepiece() {
  <canvas
    role="img"
    aria-label="The party of {year_of(visit.lap)}, on top of a tiny round world"
    data-framing="{closer.framing.power} {closer.framing.aim.x} {closer.framing.aim.y}"
    class.pointing={animation.hovered is not none}
    on.mount={
      presses.keep_taps_on(element)
      await animation.run(element, () => @mouse)
    }
    on.pointerdown={if event.button == 0 { @pointers.press(event) }}
    on.pointermove={move_pointer(event)}
    on.pointerup={
      if @pointers.lift(event) and not presses.is_echo { click(event) }
      let_go()
    }
    on.pointercancel={
      @pointers.cancel(event)
      let_go()
    }
    on.pointerleave={@mouse = none}
  ></canvas>
  if animation.hovered is some(hit) and @mouse is some(mouse) {
    <p class="name-tag" style.left="{mouse.x}px" style.top="{mouse.y}px">
      "{hit.subject.title()}, {year_of(hit.lap)}"
    </p>
  }
}

// The zoom stays held for as long as anything is down on the picture.
pub fn let_go() {
  if @pointers.count() == 0 { visit.let_go() }
}

pub fn pinch(motion: gestures.Motion) { visit.push(motion.scale.ln() / lap_ratio.ln()) }

fn move_pointer(event: PointerEvent) {
  @mouse = if event.touch or @pointers.count() > 0 { none } else { Point(event.x, event.y) }
  motion = @pointers.move(event) else return
  if motion.pointer_count > 1 {
    pinch(motion)
  } else {
    visit.push(-motion.dy / dragged_pixels_per_lap)
  }
}

fn click(event: PointerEvent) {
  screen = Screen.of(event.width, event.height) else return
  if animation.hit_at(screen, Point(event.x, event.y)) is some(hit) { visit.tie(hit.subject) }
}
