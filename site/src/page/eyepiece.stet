// The canvas that fills the window, and what the pointer does on it.
import browser
import extra/gestures
import ../art/stage
import ../history/laps { year_of }
import ../telescope/frame { Layer, Shot }
import ../telescope/optics { Point, Screen, lap_ratio }
import ../telescope/picking { Hit, pick }
import ../telescope/ribbons
import ../telescope/zoom { longest_frame_ms }
import ./closer
import ./paint
import ./presses
import ./visit
import ./zooming

const wheel_pixels_per_lap = 900.0
const dragged_pixels_per_lap = 400.0

// Nothing says when a scroll is over, so it's over once the wheel has been still for this long.
const wheel_pause = 300ms

// This is a var so that it's worked out in the browser. A constant would have to be downloaded.
var scenery = stage.all_scenery()
var pointers = gestures.Pointers.new()
var mouse: Point? = none
var hovered: Hit? = none

// Tests read `data-framing` to learn which part of the picture shows.
pub view Eyepiece() {
  <canvas
    role="img"
    aria-label="The party of {year_of(visit.lap)}, on top of a tiny round world"
    data-framing="{closer.framing.power} {closer.framing.aim.x} {closer.framing.aim.y}"
    class.pointing={@hovered is not none}
    on.mount={
      // A browser moves a tap to a button that's nearby, unless what was tapped hears clicks too.
      element.on_click(_ => {})
      await animate(element)
    }
    on.pointerdown={if event.button == 0 { @pointers.press(event) }}
    on.pointermove={move_pointer(event)}
    on.pointerup={
      if @pointers.lift(event) and not presses.is_echo { click(event) }
      let_go()
    }
    on.pointercancel={
      @pointers.cancel(event)
      let_go()
    }
    on.pointerleave={@mouse = none}
  ></canvas>
  if @hovered is some(hit) and @mouse is some(mouse) {
    <p class="name-tag" style.left="{mouse.x}px" style.top="{mouse.y}px">
      "{hit.subject.title()}, {year_of(hit.lap)}"
    </p>
  }
}

// The whole page gives this its wheel, apart from the parts that scroll.
pub fn turn_wheel(event: PointerEvent) {
  if event.dy == 0 and not is_over_picture(event) { return }
  event.prevent_default()

  // A pinch on a trackpad arrives as the wheel, with Ctrl held.
  if event.ctrl {
    pinch(gestures.wheel(event))
  } else {
    visit.push(event.dy / wheel_pixels_per_lap)
  }

  let_go_of_wheel()
}

fn is_over_picture(event: PointerEvent) -> Bool {
  browser.event_of(event.handle)?.target_element?.closest("canvas") is not none
}

action let_go_of_wheel() {
  restart if running

  await sleep(wheel_pause)
  let_go()
}

fn let_go() {
  if @pointers.count() == 0 { visit.let_go() }
}

fn pinch(motion: gestures.Motion) { visit.push(motion.scale.ln() / lap_ratio.ln()) }

fn move_pointer(event: PointerEvent) {
  @mouse = if event.touch or @pointers.count() > 0 { none } else { Point(event.x, event.y) }
  motion = @pointers.move(event) else return
  if motion.pointer_count > 1 {
    pinch(motion)
  } else {
    visit.push(-motion.dy / dragged_pixels_per_lap)
  }
}

fn click(event: PointerEvent) {
  screen = Screen.of(event.width, event.height) else return
  layers = picture(current_shot(screen))
  if pick(layers, Point(event.x, event.y)) is some(hit) { visit.tie(hit.subject) }
}

fn current_shot(screen: Screen) -> Shot {
  Shot { screen: screen.framed(closer.framing), depth: zooming.depth, beat_ms: visit.beat_ms }
}

fn animate(canvas: HTMLCanvasElement) {
  pen = canvas.get_context("2d") else return
  var last_frame = await Window.next_frame()
  loop {
    now = await Window.next_frame()
    visit.tick((now.round() - last_frame.round()).to_int_clamped(low: 0, high: longest_frame_ms))
    last_frame = now
    screen = Screen.of(F64(canvas.client_width), F64(canvas.client_height)) else continue
    fit(canvas, pen, screen)
    draw(pen, current_shot(screen))
  }
}

fn picture(shot: Shot) -> List<Layer> {
  var layers = frame.compose(@scenery, shot)
  for subject in visit.tied.subjects { ribbons.tie(edit layers, @scenery, shot, subject) }
  layers
}

fn draw(pen: CanvasRenderingContext2D, shot: Shot) {
  var layers = picture(shot)
  @hovered = under_mouse(layers)
  if @hovered is some(hit) { frame.outline(edit layers, hit.subject) }
  paint.layers(pen, shot.screen, layers)
}

// The ground can be clicked too, but it would be tiresome to have it named wherever the mouse went.
fn under_mouse(layers: [Layer]) -> Hit? {
  hit = try pick(layers, try @mouse)
  if hit.is_on_ground() { none } else { hit }
}

// More than two pixels to a point would cost frames, and flat shapes hardly show the difference.
fn fit(canvas: HTMLCanvasElement, pen: CanvasRenderingContext2D, screen: Screen) {
  density = min(window.device_pixel_ratio, 2.0)
  width = (screen.width * density).to_int_clamped()
  height = (screen.height * density).to_int_clamped()
  if canvas.width != width { canvas.width = width }
  if canvas.height != height { canvas.height = height }
  pen.set_transform(density, 0, 0, density, 0, 0)
}
