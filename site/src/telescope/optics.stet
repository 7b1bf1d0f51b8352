// Where things appear on the screen.
//
// Each lap is laid out as a flat stage, about 1280 units by 800, as it looks when the zoom rests
// there. Its origin is the point in the sky that the telescope is aimed at, and y runs down. Each
// thing on the stage also has a nearness, which is 0 at that point and 1 at the resting eye.
//
// The next lap is the same stage made smaller about the origin, nearness and all. So the laps make
// one solid scene, and zooming just flies the eye into it. No picture is ever swapped for another.
import math { pi }

pub data Point { x: F64, y: F64 }
pub Point is vector

pub fn Point.new(x: F64, y: F64) -> Point { Point { x, y } }
pub fn Point.length(self) -> F64 { (@x * @x + @y * @y).sqrt() }
pub fn Point.toward(self, other: Point, share: F64) -> Point { self + (other - self) * share }

// Angles are in radians, clockwise.
pub fn Point.turned(self, angle: F64) -> Point {
  (cos, sin) = (angle.cos(), angle.sin())
  Point(@x * cos - @y * sin, @x * sin + @y * cos)
}

// How many times larger each lap is than the next.
pub const lap_ratio = 3.5

// Anything that's closer to the eye than this has been passed.
const closest = 0.012

// How far the eye leans over late in each lap, to brush past your ear.
const swerve = Point(-135, -40)

// Where the resting stage's origin is in the window, and how many pixels there are to a unit.
// `power` is how many times larger that makes the picture than the whole street.
pub data Screen { width: F64, height: F64, origin: Point, unit: F64, power: F64 = 1 }

// The whole street fits in any window, or some streamers would lead off its edge.
pub fn Screen.new(width: F64, height: F64) -> Screen {
  unit = min(width / 1280.0, height / 820.0)
  origin = Point(width / 2.0, (height - 820.0 * unit) * 0.3 + 205.0 * unit)
  Screen { width, height, origin, unit }
}

// This is none for a window with no room, as in a hidden frame. Nothing can be fitted to that.
pub fn Screen.of(width: F64, height: F64) -> Screen? {
  if width >= 1 and height >= 1 { Screen(width, height) } else { none }
}

pub fn Screen.shows(self, center: Point, radius: F64) -> Bool {
  -radius < center.x < @width + radius and -radius < center.y < @height + radius
}

// Which part of the picture fills the window. `aim` is the point of the whole street that's in the
// middle, as a share of the window's longer side from there.
pub data Framing { power: F64, aim: Point }

pub const whole_street = Framing { power: 1, aim: Point(0, 0) }

// This enlarges the flat picture and leaves the eye where it is, so nothing moves past anything.
pub fn Screen.framed(self, framing: Framing) -> Screen {
  (power, shift) = (framing.power, framing.aim * @longer_side())
  origin = @origin + (@origin - @middle()) * (power - 1) - shift * power
  Screen { ..self, origin, unit: @unit * power, power }
}

pub fn Screen.middle(self) -> Point { Point(@width, @height) / 2.0 }
pub fn Screen.longer_side(self) -> F64 { max(@width, @height) }

// How many times their usual thickness the streamers and outlines are. If they grew as much as the
// picture does, they'd hide a baby.
pub fn Screen.thickening(self) -> F64 { min(@power.sqrt(), 1.8) }

// The eye, as one lap's stage sees it.
pub type Eye {
  pub readonly screen: Screen,
  pub readonly nearness: F64,
  offset: Point,
  closest: F64,
}

// `progress` is how many laps past this one the zoom is, so it's negative for a lap that's ahead.
pub fn Eye.new(screen: Screen, progress: F64) -> Eye {
  nearness = lap_ratio.pow(-progress)
  leaning = (pi * progress.floor_mod(1).powi(2)).sin().powi(2)
  Eye { screen, nearness, offset: swerve * (nearness * leaning), closest }
}

// The same eye, for something that reaches into the next lap. That lap is smaller, so the eye comes
// closer to its things before it has passed them.
pub fn Eye.reaching_in(self) -> Eye { Eye { ..self, closest: closest / lap_ratio } }

pub fn Eye.has_passed(self, nearness: F64) -> Bool { @nearness - nearness < @closest }

fn Eye.magnification(self, nearness: F64) -> F64 {
  @screen.unit / max(@nearness - nearness, @closest)
}

// How many pixels a unit of the stage takes up.
pub fn Eye.scale(self, nearness: F64) -> F64 { (1.0 - nearness) * @magnification(nearness) }

pub fn Eye.project(self, point: Point, nearness: F64) -> Point {
  @screen.origin + (point * (1.0 - nearness) - @offset) * @magnification(nearness)
}

test "at rest, the stage is drawn as it was laid out, however near each thing is" {
  eye = Eye(Screen(1280, 820), 0)
  expect (eye.project(Point(100, 300), each(0.3, 0.6)) - Point(740, 505)).length() < 1e-9
}

test "each lap is where the lap before it sees it, so they make one scene" {
  screen = Screen(1280, 820)
  progress = each(-1.0, 0.0, 0.3, 0.85)
  (point, nearness) = (Point(100, 300), 0.4)
  farther = nearness / lap_ratio
  smaller = point * ((1.0 - nearness) / lap_ratio / (1.0 - farther))
  from_before = Eye(screen, progress).project(smaller, farther)
  expect (Eye(screen, progress - 1.0).project(point, nearness) - from_before).length() < 1e-9
}
