// Helpers that measure what's drawn from its shapes alone, and not from the figures that it was
// drawn from.
import math
import ./art/looks { look_of }
import ./art/sketch { Form, Shape }
import ./art/stage
import ./history/cast { Person, Subject }
import ./history/laps { Lap, year_of }
import ./history/stories
import ./history/streamers { thread }
import ./page/plain_painter
import ./telescope/optics { Point, Screen }

// The whole street at its usual size, with all the room round it that a close-up could show.
// close_up.tests checks that none shows more.
pub const roomy = Screen { width: 3200, height: 3000, origin: Point(1600, 900), unit: 1 }

// A subject's shapes, where they are on that lap's stage.
pub fn shapes_of(subject: Subject, lap: Lap) -> List<Shape> {
  piece = stage.piece_of(subject, lap, 0)
  stance = piece.stance
  piece.shapes.value.map(shape => shape.moved(stance.scale, 0, point => stance.place(point)))
}

pub fn colored(subject: Subject, lap: Lap, color: Str) -> List<Shape> {
  shapes_of(subject, lap).filter(shape => shape.color == color)
}

pub fn points_of(shape: Shape) -> List<Point> {
  match shape.form {
    :polygon(points) | :line(points, _) => points
    :oval(center, _, _) => [center]
  }
}

// y runs down, so a smaller top is higher.
pub fn top_of(shapes: [Shape]) -> F64 {
  var top = F64.infinity()
  for point in shapes.flat_map(points_of) { top = min(top, point.y) }
  top
}

pub fn height_of(shapes: [Shape]) -> F64 {
  var height = 0.0
  top = top_of(shapes)
  for point in shapes.flat_map(points_of) { height = max(height, point.y - top) }
  height
}

// The area of the largest polygon among them, or 0 if there's none.
pub fn largest_area(shapes: [Shape]) -> F64 {
  var largest = 0.0
  for shape in shapes {
    :polygon(corners) = shape.form else continue
    var doubled = 0.0
    for i, from in corners {
      to = corners[(i + 1) % corners.size]
      doubled += from.x * to.y - to.x * from.y
    }

    largest = max(largest, doubled.abs() / 2)
  }

  largest
}

pub fn middle_of(shapes: [Shape]) -> Point {
  require not shapes.is_empty()

  points = shapes.flat_map(points_of)
  var total = Point(0, 0)
  for point in points { total += point }
  total / F64(points.size)
}

// How near two drawings come to each other, going by their corners and centers.
pub fn gap_between(these: [Shape], those: [Shape]) -> F64 {
  var gap = F64.infinity()
  others = those.flat_map(points_of)
  for point in these.flat_map(points_of) {
    for other in others { gap = min(gap, (point - other).length()) }
  }

  gap
}

// Someone's head is the only other disc that has the color of their skin, and it's drawn later.
pub fn hands_of(person: Person, lap: Lap) -> List<Shape> {
  skin = colored(:person(person), lap, look_of(person).skin)
  skin.filter(shape => shape.form is :oval(_, _, _))[..2]
}

pub fn width_of(shapes: [Shape]) -> F64 {
  height_of(shapes.map(shape => shape.moved(1, 0, point => Point(point.y, point.x))))
}

pub const sprawling: List<Subject> = [
  :thing(:meadow), :thing(:street), :thing(:orchard), :thing(:bunting), :thing(:fireworks),
]

pub const colliding: List<Subject> = [:person(:otto), :person(:mabel), :thing(:cake)]

// The top left and bottom right of what a subject's close-up has to show, on its stage, at 19
// moments of a bar. In 1967, the three who collide count as one.
pub fn spans_of(subject: Subject, lap: Lap) -> List<(Point, Point)> {
  shown = if year_of(lap) == 1967 and colliding.has(subject) { colliding } else { [subject] }
  List.filled_by(19, beat => corners_of(shown.flat_map(it => rim_of(it, lap, F64(beat) / 19))))
}

// Glows, shadows and the shed's first roof don't count, and only the knot does of something that
// sprawls.
fn rim_of(subject: Subject, lap: Lap, bars: F64) -> List<Point> {
  if sprawling.has(subject) { return [knot_of(subject, lap, bars: bars)] }
  piece = stage.piece_of(subject, lap, bars)
  edge = piece.shapes.value.filter(shape => shape.is_solid).flat_map(edge_of)
  placed = edge.map(point => piece.stance.place(point))
  placed.filter(point => subject != :building(:workshop) or point.y > 350)
}

pub fn knot_of(subject: Subject, lap: Lap, bars: F64 = 0) -> Point {
  piece = stage.piece_of(subject, lap, bars)
  piece.stance.place(piece.knot)
}

// How far a subject's knot is from the subject, on its stage. Nothing that's see-through counts,
// such as a shadow or a glow, apart from the heart of a firework.
pub fn knot_miss(subject: Subject, lap: Lap, bars: F64 = 0) -> F64 {
  piece = stage.piece_of(subject, lap, bars)
  var miss = F64.infinity()
  for shape in piece.shapes.value {
    if plain_painter.opaque(shape.color) is none and subject != :thing(:fireworks) { continue }

    // The plain painter can make an oval seem nearer than it is.
    form = if shape.form is :oval(_, _, _) { Form.polygon(edge_of(shape)) } else { shape.form }
    miss = min(miss, plain_painter.distance_outside(Shape { ..shape, form }, piece.knot))
  }

  max(miss, 0.0) * piece.stance.scale
}

pub fn edge_of(shape: Shape) -> List<Point> {
  match shape.form {
    :polygon(corners) => corners
    :line(points, width) => points.flat_map(point => ring(point, Point(width, width) / 2.0, 0))
    :oval(center, radii, angle) => ring(center, radii, angle)
  }
}

fn ring(center: Point, radii: Point, angle: F64) -> List<Point> {
  List.filled_by(16, i => {
    turn = F64(i) * math.tau / 16
    center + Point(radii.x * turn.cos(), radii.y * turn.sin()).turned(angle)
  })
}

fn corners_of(points: [Point]) -> (Point, Point) {
  var first = points[0], last = points[0]
  for point in points {
    first = Point(min(first.x, point.x), min(first.y, point.y))
    last = Point(max(last.x, point.x), max(last.y, point.y))
  }

  (first, last)
}

// The one lap whose line of a subject's story has these words. A test that finds its lap this way
// fails if the line is reworded or moved, as well as if the picture changes.
pub fn when(subject: Subject, words: Str) -> Lap {
  laps = thread(subject).filter(lap => stories.line(subject, lap)?.contains(words) == true)
  [lap] = laps else panic("{laps.size} lines about {subject.title()} say “{words}”")
  lap
}
