// Draws the streamers. Each is part of the solid scene, so the eye flies along it as it zooms.
import math { pi, tau }
import ../art/colors
import ../art/furniture { bench_x }
import ../art/piece { Stance }
import ../art/sketch { Sketch }
import ../art/sky
import ../art/stage { Scenery }
import ../history/cast { Subject }
import ../history/laps { Lap }
import ../history/streamers { thread }
import ./frame { Figure, Layer, Paper, Shot }
import ./optics { Eye, Point, lap_ratio }

const strips = 72
pub const knot_radius = 6.5

// A place on a lap's stage. `side` is -1 if the streamer swings left from there, and 1 if right.
data Knot { at: Point, nearness: F64, side: F64 = 1 }

pub fn tie(edit layers: List<Layer>, scenery: [Scenery], shot: Shot, subject: Subject) {
  frame.outline(edit layers, subject)
  laps = thread(subject)
  knots = laps.map(lap => knot_on(scenery[lap], subject, lap, shot.bars()))
  for i, lap in laps {
    // A lap that's behind the eye has no layer, but its streamer still reaches into view.
    at = layers.find_where(layer => layer.lap >= lap) else break
    (eye, knot) = (shot.eye(lap), knots[i])
    var sketch = Sketch {}
    if i == 0 {
      add_ribbon(edit sketch, subject.color(), eye, loose_end(knot, shot.bars()), 2)
    }

    if knots.get(i + 1) is some(next) {
      add_ribbon(edit sketch, subject.color(), eye.reaching_in(), span(knot, next, shot.bars()), 9)
    }

    if i == 0 { add_rosette(edit sketch, subject, shot, knot, lap) }
    add_paper(edit layers[at], Paper { subject, lap: layers[at].lap, tied_in: lap }, sketch)

    // A knot is drawn after the length that arrives at it, which would otherwise cover it.
    next = knots.get(i + 1) else break
    var rosette = Sketch {}
    add_rosette(edit rosette, subject, shot, next, laps[i + 1])
    add_paper(edit layers[at], Paper { subject, lap: laps[i + 1], tied_in: lap }, rosette)
  }
}

// A length from a lap that's behind the eye stays in front, as it was while that lap had a layer.
fn add_paper(edit layer: Layer, paper: Paper, take sketch: Sketch) {
  nearer = layer.figures.find_where(it => it.paper is some(other) and other.tied_in < paper.tied_in)
  shapes = Frozen.of(take sketch.shapes)
  figure = Figure { subject: none, shapes, stance: Stance { at: Point(0, 0) }, paper }
  layer.figures.insert(nearer else layer.figures.size, figure)
}

fn knot_on(scenery: Scenery, subject: Subject, lap: Lap, bars: F64) -> Knot {
  piece = scenery.find(subject, lap, bars)

  // Streamers swing away from the bench, so that the old couple's two don't hide each other.
  side = if piece.stance.at.x < bench_x { -1.0 } else { 1.0 }
  Knot { at: piece.stance.place(piece.knot), nearness: piece.nearness, side }
}

// The curve from one self to the one before it, on the later one's stage.
fn span(from: Knot, next: Knot, bars: F64) -> List<Knot> {
  nearness = next.nearness / lap_ratio
  to = next.at * ((1 - next.nearness) / lap_ratio / (1 - nearness))
  (leaving, arriving) = (from.at + Point(from.side * 240, -60), to + Point(next.side * 55, 30))
  List.filled_by(strips + 1, i => {
    share = F64(i) / F64(strips)
    middle = leaving.toward(arriving, share)
    early = from.at.toward(leaving, share).toward(middle, share)
    late = middle.toward(arriving.toward(to, share), share)
    curl = Point(26 * (share * pi).sin() * (1 - share), 0).turned((share * 4 - bars) * tau)
    Knot {
      at: early.toward(late, share) + curl,
      nearness: from.nearness + (nearness - from.nearness) * share,
    }
  })
}

fn loose_end(from: Knot, bars: F64) -> List<Knot> {
  List.filled_by(17, i => {
    share = F64(i) / 16
    flutter = Point(0, ((share - bars) * tau).sin() * 10 * share)
    Knot { ..from, at: from.at + Point(from.side * 62, 34) * share + flutter }
  })
}

// A close-up enlarges a streamer's path along with the picture, but not all of its thickness.
fn slimming(eye: Eye) -> F64 { eye.screen.thickening() / eye.screen.power }

// The paper turns over `twists` times, is paler on its back, and is pinched where it's tied.
fn add_ribbon(edit sketch: Sketch, color: Str, eye: Eye, path: [Knot], twists: F64) {
  var edges = List<(Point, Point, F64)>()
  points = path.map(knot => eye.project(knot.at, knot.nearness))
  for i, knot in path {
    if eye.has_passed(knot.nearness) { continue }
    along = points[min(i + 1, points.size - 1)] - points[max(i - 1, 0)]
    share = F64(i) / F64(path.size - 1)
    (twist, taper) = ((share * twists * pi).cos(), min(0.3 + (share * pi).sin() * 4, 1.0))
    widest = min(eye.scale(knot.nearness) * knot.nearness * 20, eye.screen.unit * 15)
    width = widest * slimming(eye) * taper * (twist.abs() * 0.8 + 0.2)
    across = Point(-along.y, along.x) * (width / max(along.length(), 1e-9))
    edges.push((points[i] + across, points[i] - across, twist))
  }

  // Each strip overlaps the next, or hairlines would show between them.
  back = colors.mix(color, "#ffffff", 0.5)
  for is_border in [true, false] {
    for i in 1..edges.size {
      run = edges[i - 1..min(i + 2, edges.size)]
      corners = run.map(edge => edge.0) + run.reversed().map(edge => edge.1)
      if is_border {
        sketch.line_through(
          colors.shaded(color, share: 0.65),
          min((corners[0] - run[0].1).length() / 2, 2.5),
          corners,
        )
      } else {
        sketch.polygon_through(if edges[i].2 > 0 { color } else { back }, corners)
      }
    }
  }
}

// The knot at the very beginning is a star.
fn add_rosette(edit sketch: Sketch, subject: Subject, shot: Shot, knot: Knot, lap: Lap) {
  eye = shot.eye(lap)
  if eye.has_passed(knot.nearness) { return }
  var rosette = Sketch {}
  if lap == subject.beginning() {
    rosette.add(sky.sparkle("#ffb300"), scale: 2.1)
    rosette.add(sky.sparkle("#ffffff"), scale: 1.7, angle: pi / 4)
  }

  rosette.disc("#ffffff", 0, 0, knot_radius)
  rosette.disc(subject.color(), 0, 0, 4.5)
  scale = min(eye.scale(knot.nearness), eye.screen.unit * 2.5) * slimming(eye)
  sketch.add(rosette, at: eye.project(knot.at, knot.nearness), scale: scale)
}
