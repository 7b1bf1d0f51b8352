// The canvas that fills the window.
import browser
import ../art/stage
import ../history/laps { year_of }
import ../telescope/frame { Shot }
import ../telescope/optics { Screen }
import ../telescope/zoom { longest_frame_ms }
import ./paint
import ./visit

const wheel_pixels_per_lap = 900.0

// This is a var so that it's worked out in the browser. A constant would have to be downloaded.
var scenery = stage.all_scenery()

pub view Eyepiece() {
  <canvas
    role="img"
    aria-label="The party of {year_of(visit.lap)}, on top of a tiny round world"
    on.mount={await animate(element)}
    on.wheel.prevent={visit.push(event.dy / wheel_pixels_per_lap)}
  ></canvas>
}

fn animate(canvas: HTMLCanvasElement) {
  pen = canvas.get_context("2d") else return
  var last_frame = await Window.next_frame()
  loop {
    now = await Window.next_frame()
    visit.tick((now.round() - last_frame.round()).to_int_clamped(low: 0, high: longest_frame_ms))
    last_frame = now
    screen = Screen(F64(canvas.client_width), F64(canvas.client_height))
    fit(canvas, pen, screen)
    paint.layers(pen, screen, frame.compose(@scenery, Shot {
      screen,
      depth: visit.depth,
      beat_ms: visit.beat_ms,
    }))
  }
}

// More than two pixels to a point would cost frames, and flat shapes hardly show the difference.
fn fit(canvas: HTMLCanvasElement, pen: CanvasRenderingContext2D, screen: Screen) {
  density = min(window.device_pixel_ratio, 2.0)
  width = (screen.width * density).to_int_clamped()
  height = (screen.height * density).to_int_clamped()
  if canvas.width != width { canvas.width = width }
  if canvas.height != height { canvas.height = height }
  pen.set_transform(density, 0, 0, density, 0, 0)
}
