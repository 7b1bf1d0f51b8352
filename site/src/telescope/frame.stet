// Works out one frame of the picture, as plain values in the window's pixels.
import ../art/ground
import ../art/piece { Piece, Stance, ground_nearness, rim_nearness, world_center, world_radius }
import ../art/postures { bar_ms }
import ../art/sketch { Shape }
import ../art/sky
import ../art/stage { Scenery }
import ../history/cast { Subject }
import ../history/laps { Lap, last_lap }
import ./optics { Eye, Point, Screen }
import ./zoom { Depth, one_lap }

const usual_outline = 7.0

pub data Circle { center: Point, radius: F64 }

// A ribbon or a knot, which stands for its subject's self in `lap`. It's part of the length of
// streamer that starts from the lap `tied_in`.
pub data Paper { subject: Subject, lap: Lap, tied_in: Lap }

// A part of a streamer has `paper` in place of a subject. `outline_width` is in the shapes' units.
pub data Figure {
  subject: Subject?,
  shapes: Frozen<List<Shape>>,
  stance: Stance,
  is_outlined: Bool = false,
  outline_width: F64 = usual_outline,
  paper: Paper? = none,
}

// What shows of one lap. Its figures are in order from the back to the front.
pub data Layer { lap: Lap, lens: Circle, world: Circle, figures: List<Figure> }

// All that a frame depends on. `beat_ms` is how far the dancers are through a bar.
pub data Shot { screen: Screen, depth: Depth, beat_ms: Int = 0 }

pub fn Shot.bars(self) -> F64 { F64(@beat_ms) / F64(bar_ms) }
pub fn Shot.progress(self, lap: Lap) -> F64 { F64(@depth - lap * one_lap) / F64(one_lap) }
pub fn Shot.eye(self, lap: Lap) -> Eye { Eye(@screen, @progress(lap)) }

// Returns the laps that show, from the outermost to the innermost.
pub fn compose(scenery: [Scenery], shot: Shot) -> List<Layer> {
  var layers = List<Layer>()
  for lap in 0..=last_lap {
    // A sky is never passed. It stops growing once it's far larger than the window.
    sky_eye = Eye(shot.screen, min(shot.progress(lap), 0.8))
    lens = circle(sky_eye, sky.lens_center, sky.lens_radius)
    if lens.radius < 1 { break }

    // In a close-up, a lens can fill the window while the lap before it still stands in front.
    if lens.covers(shot.screen) and layers.all(layer => layer.figures.is_empty()) { layers.clear() }
    world = circle(sky_eye, world_center, world_radius)
    layers.push(Layer { lap, lens, world, figures: figures(scenery[lap], lap, shot) })
  }

  layers
}

fn circle(eye: Eye, center: Point, radius: F64) -> Circle {
  Circle { center: eye.project(center, rim_nearness), radius: radius * eye.scale(rim_nearness) }
}

fn Circle.covers(self, screen: Screen) -> Bool {
  to_corner =
    Point(max(@center.x, screen.width - @center.x), max(@center.y, screen.height - @center.y))
  to_corner.length() < @radius
}

// Nothing moves further than this in a bar, in the stage's units.
const widest_move = 60.0

fn figures(scenery: Scenery, lap: Lap, shot: Shot) -> List<Figure> {
  eye = shot.eye(lap)
  if eye.has_passed(rim_nearness) { return [] }
  world = circle(eye, world_center, world_radius + ground.tallest_daisy)
  var found = List<Figure>()
  if eye.screen.shows(world.center, world.radius) {
    found = scenery.ground.map(piece => draped(piece, eye))
  }

  is_far_off = widest_move * eye.scale(rim_nearness) < 1
  pieces =
    scenery.standing + (if is_far_off { scenery.posed } else { stage.movers(lap, shot.bars()) })
  found + pieces.sorted_by(piece => piece.row).filter_map(piece => upright(piece, eye))
}

fn draped(piece: Piece, eye: Eye) -> Figure {
  scale = eye.scale(rim_nearness)
  shapes = piece.shapes.value.filter_map(shape => {
    if is_too_small(shape, scale) { return none }
    shape.moved(scale, 0, point => eye.project(point, ground_nearness(point)))
  })

  outline_width = usual_outline * eye.screen.thickening()
  Figure { subject: piece.subject, shapes: Frozen.of(shapes), stance: piece.stance, outline_width }
}

fn upright(piece: Piece, eye: Eye) -> Figure? {
  at = eye.project(piece.stance.at, piece.nearness)
  scale = piece.stance.scale * eye.scale(piece.nearness)
  if eye.has_passed(piece.nearness) or not eye.screen.shows(at, piece.reach * scale) { return none }
  Figure {
    subject: piece.subject,
    shapes: piece.shapes,
    stance: Stance { ..piece.stance, at, scale },
    outline_width: usual_outline * eye.screen.thickening() / (scale * eye.screen.power).sqrt(),
  }
}

pub fn is_too_small(shape: Shape, scale: F64) -> Bool { shape.size * scale < 1 }

// Marks all of a subject's selves.
pub fn outline(edit layers: List<Layer>, subject: Subject) {
  // An outline would swamp their sparks, and show the clear discs that catch their clicks.
  if subject == :thing(:fireworks) { return }
  for edit layer in layers {
    for edit figure in layer.figures {
      if figure.subject == subject { figure.is_outlined = true }
    }
  }
}
