// Drawings are plain lists of flat shapes. The same list is painted and searched for a click, so
// what you click is what you see.
import ../telescope/optics { Point }

pub type Form =
  | polygon(corners: List<Point>)
  | line(points: List<Point>, width: F64)
  | oval(center: Point, radii: Point, angle: F64)

// `size` is roughly how far across it is. Light and shadow aren't solid, and can't be clicked.
pub data Shape { form: Form, color: Text, size: F64, is_solid: Bool = true }

pub data Sketch { shapes: List<Shape> = [] }

pub fn Sketch.polygon(edit self, color: Str, corners: [(F64, F64)]) {
  @polygon_through(color, corners.map(((x, y)) => Point(x, y)))
}

pub fn Sketch.polygon_through(
  edit self,
  color: Str,
  take corners: List<Point>,
  is_solid: Bool = true,
) {
  size = span(corners)
  @shapes.push(Shape { form: :polygon(corners), color, size, is_solid })
}

pub fn Sketch.box(edit self, color: Str, left: F64, top: F64, width: F64, height: F64) {
  (right, bottom) = (left + width, top + height)
  @polygon(color, [(left, top), (right, top), (right, bottom), (left, bottom)])
}

pub fn Sketch.line(edit self, color: Str, width: F64, points: [(F64, F64)]) {
  @line_through(color, width, points.map(((x, y)) => Point(x, y)))
}

pub fn Sketch.line_through(edit self, color: Str, width: F64, take points: List<Point>) {
  size = min(span(points) + width, width * 6)
  @shapes.push(Shape { form: :line(points, width), color, size })
}

pub fn Sketch.disc(edit self, color: Str, x: F64, y: F64, radius: F64) {
  @oval(color, x, y, radius, radius)
}

pub fn Sketch.oval(
  edit self,
  color: Str,
  x: F64,
  y: F64,
  across: F64,
  down: F64,
  is_solid: Bool = true,
) {
  form = Form.oval(Point(x, y), Point(across, down), 0)
  @shapes.push(Shape { form, color, size: across + down, is_solid })
}

pub fn Sketch.glow(edit self, x: F64, y: F64, radius: F64) {
  for share in [1.0, 0.7] {
    @oval("#ffe9a826", x, y, radius * share, radius * share, is_solid: false)
  }
}

pub fn Sketch.shadow(edit self, radius: F64) {
  @oval("#2a12402e", 0, 0, radius, radius * 0.26, is_solid: false)
}

// Adds another sketch, with its origin at `at`.
pub fn Sketch.add(
  edit self,
  part: Sketch,
  at: Point = Point(0, 0),
  scale: F64 = 1,
  angle: F64 = 0,
) {
  for shape in part.shapes {
    @shapes.push(shape.moved(scale, angle, point => at + point.turned(angle) * scale))
  }
}

// `place` moves each point, while `scale` and `angle` are for a line's width and an oval's radii.
pub fn Shape.moved(self, scale: F64, angle: F64, place: fn(Point) -> Point) -> Shape {
  form: Form = match @form {
    :polygon(corners) => :polygon(corners.map(place))
    :line(points, width) => :line(points.map(place), width * scale)
    :oval(center, radii, turn) => :oval(place(center), radii * scale, turn + angle)
  }

  Shape { form, color: @color, size: @size * scale, is_solid: @is_solid }
}

// How far it reaches from the origin.
pub fn Shape.reach(self) -> F64 {
  match @form {
    :polygon(corners) => farthest(corners, Point(0, 0))
    :line(points, width) => farthest(points, Point(0, 0)) + width / 2
    :oval(center, radii, _) => center.length() + max(radii.x, radii.y)
  }
}

// Points that reach as far up, down, left and right as it does.
pub fn Shape.extremes(self) -> List<Point> {
  match @form {
    :polygon(corners) => corners
    :line(points, width) => points.flat_map(point => either_side(point, Point(width, width) / 2.0))
    :oval(center, radii, angle) => {
      (long, short) = (Point(radii.x, 0).turned(angle), Point(0, radii.y).turned(angle))
      either_side(center, Point(Point(long.x, short.x).length(), Point(long.y, short.y).length()))
    }
  }
}

fn either_side(point: Point, offset: Point) -> List<Point> { [point - offset, point + offset] }

fn span(points: [Point]) -> F64 { farthest(points, points[0]) }

fn farthest(points: [Point], from: Point) -> F64 {
  var most = 0.0
  for point in points { most = max(most, (point - from).length()) }
  most
}

// A number from 0 to 1 that looks random, but is the same on every visit.
pub fn scatter(index: Int, salt: Int = 0) -> F64 {
  ((F64(index) * 12.9898 + F64(salt) * 78.233 + 1).sin() * 43758.5453).floor_mod(1)
}

test "a part is turned and scaled about its own origin, and then moved" {
  var part = Sketch {}, whole = Sketch {}
  part.disc("#ffffff", 10, 0, 1)
  whole.add(part, at: Point(0, 5), scale: 2, angle: 90.0.to_radians())
  expect whole.shapes[0].reach().is_near(27, 1e-9)
}
