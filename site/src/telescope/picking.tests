import ../art/piece { Stance }
import ../art/sketch { Sketch }
import ../art/stage
import ../drawn
import ../history/cast { present_at }
import ../history/laps { last_lap }
import ../page/plain_painter { expected_color }
import ./frame { Shot }
import ./optics { Screen }
import ./tied_frame { TiedFrame }
import ./zoom { one_lap }

// On this screen a unit is a pixel, and the stage's origin is at (660, 205).
const desktop = Screen(1320, 820)

fn resting_at(lap: Lap, screen: Screen = desktop) -> List<Layer> {
  frame.compose(stage.all_scenery(), Shot { screen, depth: lap * one_lap })
}

test "a click finds what's in front, and nothing in the empty sky" {
  layers = resting_at(0)
  expect pick(layers, Point(572, 605)) == Hit { subject: :person(:mabel), lap: 0 }
  expect pick(layers, Point(646, 620)) == Hit { subject: :thing(:bench), lap: 0 }
  expect pick(layers, Point(640, 790)) == Hit { subject: :thing(:street), lap: 0 }
  expect pick(layers, Point(20, 20)) is none
}

test "a click through the lens finds an earlier lap" {
  expect pick(resting_at(0), Point(718, 205)) == Hit { subject: :thing(:tree), lap: 1 }
}

test "everyone and everything at each party can be clicked" {
  set_time_limit(120s)
  screen = each(desktop, Screen(1024, 768), Screen(360, 640))
  for lap in 0..=last_lap {
    layers = resting_at(lap, screen: screen).filter(layer => layer.lap == lap)
    hidden = present_at(lap).filter(subject => not can_click(layers, screen, subject))
    expect (lap, hidden) == (lap, [])
  }
}

fn can_click(layers: [Layer], screen: Screen, subject: Subject) -> Bool {
  figure = layers[0].figures.first_where(other => other.subject == subject) else return false
  figure.shapes.value.any(shape => {
    point = figure.stance.place(middle(shape))
    screen.shows(point, 0) and pick(layers, point)?.subject == subject
  })
}

fn middle(shape: Shape) -> Point {
  match shape.form {
    :polygon(points) | :line(points, _) => points[0].toward(points[points.size / 2], 0.5)
    :oval(center, _, _) => center
  }
}

test "a click just below your doorstep counts as your house" {
  expect pick(resting_at(0), Point(400, 489)) == Hit { subject: :building(:home), lap: 0 }
}

test "on every side of every form, a click counts from four pixels off, and not from six" {
  var sketch = Sketch {}
  match each(0, 1, 2) {
    0 => sketch.box("#ffffff", -20, -20, 40, 40)
    1 => sketch.disc("#ffffff", 0, 0, 20)
    else => sketch.line("#ffffff", 4, [(-18, 0), (18, 0), (0, 0), (0, -18), (0, 18)])
  }

  stance = Stance { at: Point(300, 200), scale: each(0.5, 3.0), lean: 0.4, facing: :left }
  figure = Figure { subject: :thing(:kite), shapes: Frozen.of(sketch.shapes), stance }
  nowhere = frame.Circle { center: Point(0, 0), radius: 0 }
  layers = [Layer { lap: 0, lens: nowhere, world: nowhere, figures: [figure] }]
  outward = each(Point(1, 0), Point(0, 1), Point(-1, 0), Point(0, -1))
  expect pick(layers, stance.place(outward * (20 + 4 / stance.scale))) is not none
  expect pick(layers, stance.place(outward * (20 + 6 / stance.scale))) is none
}

// The frame with one subject's streamer, which is tied between two others that may cross it.
// `recolored` is the same frame with that streamer in black, which shows where it's on top.
data Tangle { layers: List<Layer>, recolored: List<Layer>, paper: List<Shape> }

fn tangle(scenery: [stage.Scenery], shot: Shot, subject: Subject) -> Tangle {
  alone = TiedFrame(scenery, shot, [subject])
  others = [Subject.person(:mabel), :person(:otto), :thing(:bench)].filter(it => it != subject)
  layers = TiedFrame(scenery, shot, [others[0], subject, others[1]]).layers
  var recolored = copy layers, paper = List<Shape>()
  for i in 0..layers.size {
    own = alone.added_to(i)
    for edit figure in recolored[i].figures {
      if not own.has(figure) { continue }
      paper.extend(figure.shapes.value)
      figure.shapes = Frozen.of(figure.shapes.value.map(it => Shape { ..it, color: "#000000" }))
    }
  }

  Tangle { layers, recolored, paper }
}

test "wherever a ribbon, a knot or a star is painted on top, a click finds its subject" {
  set_time_limit(180s)
  scenery = stage.all_scenery()
  for subject in cast.subjects {
    var tried = 0
    for depth in [subject.latest() * one_lap, subject.beginning() * one_lap - 150_000] {
      tied = tangle(scenery, Shot { screen: desktop, depth, beat_ms: 700 }, subject)
      for shape in tied.paper.filter(it => it.size > 6) {
        point = drawn.middle_of([shape]).toward(drawn.points_of(shape)[0], 0.45)
        if expected_color(tied.layers, point) == expected_color(tied.recolored, point) { continue }
        expect (depth, point, pick(tied.layers, point)?.subject) == (depth, point, some(subject))
        tried += 1
      }
    }

    expect (subject, tried > 10) == (subject, true)
  }
}

test "a click that's just beside a streamer finds what it would if there were none" {
  set_time_limit(120s)
  tied = TiedFrame(stage.all_scenery(), Shot { screen: desktop, depth: 0 }, [:person(:otto)])
  paper = tied.paper_in(0)
  var beside_people = 0
  for x in 620..780 by 3 {
    for y in 380..660 by 7 {
      point = Point(F64(x), F64(y))
      gaps = paper.map(shape => plain_painter.distance_outside(shape, point))
      if gaps.any(gap => gap < 0.1) or gaps.all(gap => gap > 5) { continue }
      expect (point, pick(tied.layers, point)) == (point, pick(tied.bare, point))
      if pick(tied.layers, point)?.subject is some(:person(_)) { beside_people += 1 }
    }
  }

  expect beside_people > 20
}

test "a knot is of the year that it's tied in, and a ribbon from behind is of the year that shows" {
  (scenery, otto) = (stage.all_scenery(), Subject.person(:otto))
  shot = Shot { screen: desktop, depth: 5 * one_lap }
  layers = TiedFrame(scenery, shot, [otto]).layers
  for lap in 5..=6 {
    drawing = stage.piece_of(otto, lap, 0)
    knot = shot.eye(lap).project(drawing.stance.place(drawing.knot), drawing.nearness)
    expect pick(layers, knot) == Hit { subject: otto, lap, is_on_streamer: true }
  }

  along_bottom = List.filled_by(1320, x => pick(layers, Point(F64(x), 810)))
  years = along_bottom.filter_map(hit => if hit?.subject == otto { hit?.lap } else { none })
  expect Set.of(years) == Set.of([5])
}
