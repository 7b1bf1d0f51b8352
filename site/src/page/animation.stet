// The loop that moves the visit on and draws each frame, and what's at a point of that picture.
import browser
import ../art/stage
import ../telescope/frame { Layer, Shot }
import ../telescope/optics { Point, Screen }
import ../telescope/picking { Hit, pick }
import ../telescope/ribbons
import ../telescope/zoom { longest_frame_ms }
import ./closer
import ./paint
import ./visit
import ./zooming

// This is a var so that it's worked out in the browser. A constant would have to be downloaded.
var scenery = stage.all_scenery()

// Each frame finds this anew, since the picture moves under a mouse that's at rest.
pub var hovered: Hit? = none

pub fn run(canvas: HTMLCanvasElement, mouse: fn() -> Point?) {
  pen = canvas.get_context("2d") else return
  var last_frame = await Window.next_frame()
  loop {
    now = await Window.next_frame()
    visit.tick((now.round() - last_frame.round()).to_int_clamped(low: 0, high: longest_frame_ms))
    last_frame = now
    screen = Screen.of(F64(canvas.client_width), F64(canvas.client_height)) else continue
    fit(canvas, pen, screen)
    draw(pen, current_shot(screen), mouse())
  }
}

pub fn hit_at(screen: Screen, point: Point) -> Hit? { pick(picture(current_shot(screen)), point) }

fn current_shot(screen: Screen) -> Shot {
  Shot { screen: screen.framed(closer.framing), depth: zooming.depth, beat_ms: visit.beat_ms }
}

fn picture(shot: Shot) -> List<Layer> {
  var layers = frame.compose(@scenery, shot)
  for subject in visit.tied.subjects { ribbons.tie(edit layers, @scenery, shot, subject) }
  layers
}

fn draw(pen: CanvasRenderingContext2D, shot: Shot, mouse: Point?) {
  var layers = picture(shot)
  @hovered = under_mouse(layers, mouse)
  if @hovered is some(hit) { frame.outline(edit layers, hit.subject) }
  paint.layers(pen, shot.screen, layers)
}

// The ground can be clicked too, but it would be tiresome to have it named wherever the mouse went.
fn under_mouse(layers: [Layer], mouse: Point?) -> Hit? {
  hit = try pick(layers, try mouse)
  if hit.is_on_ground() { none } else { hit }
}

// More than two pixels to a point would cost frames, and flat shapes hardly show the difference.
fn fit(canvas: HTMLCanvasElement, pen: CanvasRenderingContext2D, screen: Screen) {
  density = min(window.device_pixel_ratio, 2.0)
  width = (screen.width * density).to_int_clamped()
  height = (screen.height * density).to_int_clamped()
  if canvas.width != width { canvas.width = width }
  if canvas.height != height { canvas.height = height }
  pen.set_transform(density, 0, 0, density, 0, 0)
}
