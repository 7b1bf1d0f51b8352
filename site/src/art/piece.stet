// A piece is a flat cut-out that stands somewhere on a lap's stage, as in a toy theater.
import ../history/cast { Subject }
import ../telescope/optics { Point }
import ./sketch { Shape, Sketch }

pub const world_center = Point(0, 770)
pub const world_radius = 590.0

// The world's edge is a little nearer than the place from which the next lap is seen at rest, so
// the eye has cleared this lap by the time it gets there.
pub const rim_nearness = 0.33

// The world bulges toward the eye.
pub fn ground_nearness(point: Point) -> F64 {
  share = (point - world_center).length() / world_radius
  rim_nearness + 0.11 * max(1 - share * share, 0.0)
}

// The point that's `inset` from the world's edge, and so many degrees clockwise from its top.
pub fn on_rim(degrees: F64, inset: F64) -> Point {
  world_center + Point(0, inset - world_radius).turned(degrees.to_radians())
}

pub table Facing | sign: F64 {
  right          | 1.0
  left           | -1.0
}

// How a drawing is set down: mirrored if it faces left, then leaned, scaled and moved to `at`.
pub data Stance { at: Point, scale: F64 = 1, lean: F64 = 0, facing: Facing = :right }

pub fn Stance.place(self, point: Point) -> Point {
  @at + Point(point.x * @facing.sign, point.y).turned(@lean) * @scale
}

pub fn Stance.unplace(self, point: Point) -> Point {
  upright = ((point - @at) / @scale).turned(-@lean)
  Point(upright.x * @facing.sign, upright.y)
}

// Things at the front of the street are drawn larger.
pub fn in_street(x: F64, y: F64, facing: Facing = :right) -> Stance {
  Stance { at: Point(x, y), scale: 0.5 + y / 900, lean: x / 2600, facing }
}

// The picnic has the stage to itself, so it can be drawn larger than a party.
pub fn at_picnic(x: F64, y: F64, facing: Facing = :right) -> Stance {
  Stance { at: Point(x, y), scale: 1.5, facing }
}

// `knot` is the point of the drawing where a streamer is tied. It has to be on a solid part, since
// a close-up enlarges any gap. Pieces are painted in order of `row`, which is usually where their
// feet are. Only stars and fireflies have no subject. The last `strays` of its shapes have come off
// it, and are somewhere else.
pub data Piece {
  subject: Subject?,
  shapes: Frozen<List<Shape>>,
  reach: F64,
  stance: Stance,
  nearness: F64,
  row: F64,
  knot: Point,
  strays: Size = 0,
}

// Points of the stage that reach as far each way as its solid parts do, leaving out any strays.
pub fn Piece.extremes(self) -> List<Point> {
  turn = @stance.lean * @stance.facing.sign
  @shapes.value[..@shapes.value.size - @strays]
    .filter(shape => shape.is_solid)
    .flat_map(shape => shape.moved(@stance.scale, turn, point => @stance.place(point)).extremes())
}

pub fn Piece.new(
  subject: Subject?,
  take sketch: Sketch,
  stance: Stance,
  knot: Point = Point(0, 0),
) -> Piece {
  var reach = 0.0
  for shape in sketch.shapes { reach = max(reach, shape.reach()) }
  nearness = ground_nearness(stance.at)
  Piece {
    subject,
    shapes: Frozen.of(take sketch.shapes),
    reach,
    stance,
    nearness,
    row: stance.at.y,
    knot,
  }
}
