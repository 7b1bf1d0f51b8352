import ../drawn { roomy }
import ./picking
import ./tied_frame { TiedFrame }
import ./zoom { deepest, widest }

// A lap is dropped once the eye has passed it. If any of it still showed, the picture would jump.
test "nothing is on the screen at the moment that it's passed" {
  set_time_limit(120s)
  screen = each(Screen(1280, 800), Screen(390, 800), Screen(2560, 700), roomy)
  scenery = stage.all_scenery()
  for lap in 0..last_lap {
    for piece in scenery[lap].standing + scenery[lap].posed {
      figure = last_sight(piece, screen) else continue
      for shape in figure.shapes.value {
        on_screen = shape.moved(figure.stance.scale, 0, point => figure.stance.place(point))
        expect not has_corner_on(screen, on_screen)
      }
    }
  }
}

fn last_sight(piece: Piece, screen: Screen) -> Figure? {
  var progress = 0.0
  while not Eye(screen, progress + 0.002).has_passed(piece.nearness) { progress += 0.002 }
  upright(piece, Eye(screen, progress))
}

fn has_corner_on(screen: Screen, shape: Shape) -> Bool {
  match shape.form {
    :polygon(points) | :line(points, _) => points.any(point => screen.shows(point, 0))
    :oval(center, radii, _) => screen.shows(center, max(radii.x, radii.y))
  }
}

test "the eye goes past your ear, and not through your head or the telescope" {
  set_time_limit(120s)
  (scenery, screen) = (stage.all_scenery(), Screen(1280, 800))
  for lap in 0..last_lap {
    beside = compose(scenery, Shot { screen, depth: lap * one_lap + 650_000 })
    expect picking.pick(beside, Point(400, 260)) == picking.Hit { subject: :person(:you), lap }

    leaving = compose(scenery, Shot { screen, depth: lap * one_lap + 815_000 })
    for x in 0..=16 {
      for y in [0.0, 400.0, 800.0] {
        expect picking.pick(leaving, Point(F64(x) * 80, y))?.lap != lap
      }
    }
  }
}

test "the smallest step of the zoom moves no lap by a hundredth of a pixel" {
  screen = Screen(1280, 800)
  for depth in widest + 50_000..=deepest by 50_000 {
    (before, after) = (Shot { screen, depth: depth - 1 }, Shot { screen, depth })
    for lap in zoom.nearest_lap(depth)..=last_lap {
      moved =
        after.eye(lap).project(Point(300, 400), 0.4) - before.eye(lap).project(Point(300, 400), 0.4)
      expect moved.length() < 0.01
    }
  }
}

test "from tonight, you can see five more laps, one inside another" {
  layers = compose(stage.all_scenery(), Shot { screen: Screen(1280, 800), depth: 0 })
  expect layers.map(layer => layer.lap) == [0, 1, 2, 3, 4, 5]
  for i in 1..layers.size {
    (outer, inner) = (layers[i - 1].lens, layers[i].lens)
    expect (inner.center - outer.center).length() + inner.radius < outer.radius
  }
}

// The other tests of drawings ask `piece_of`, and this is what ties them to what's on the screen.
test "whichever year it's seen from, each lap shows its own year's drawings" {
  scenery = stage.all_scenery()
  for here in 0..=last_lap {
    for layer in compose(scenery, Shot { screen: Screen(1320, 820), depth: here * one_lap }) {
      for subject in cast.subjects {
        shown = layer.figures.filter(figure => figure.subject == subject)
        expect shown.size == (if subject.is_at(layer.lap) { 1 } else { 0 })
        figure = shown.first() else continue
        drawing = stage.piece_of(subject, layer.lap, 0).shapes.value
        if not stage.is_ground(subject) {
          expect figure.shapes.value == drawing
        } else if layer.lap == here {
          expect figure.shapes.value.map(shape => shape.color) == drawing.map(shape => shape.color)
        }
      }
    }
  }
}

// Which laps a frame has, and whose figures are in each.
fn contents(layers: [Layer]) -> List<(Lap, List<Subject?>)> {
  layers.map(layer => (layer.lap, layer.figures.map(figure => figure.subject)))
}

test "along the whole zoom, nothing that can be seen comes into a frame or drops out of one" {
  set_time_limit(180s)
  screen = each(Screen(1280, 800), Screen(390, 800), Screen(2560, 700))
  scenery = stage.all_scenery()
  var depth: Depth = widest
  while depth < deepest {
    // This halves its way to the very step at which the contents next change.
    held = contents(compose(scenery, Shot { screen, depth }))
    var next = min(depth + 32_768, deepest)
    if contents(compose(scenery, Shot { screen, depth: next })) != held {
      while next - depth > 1 {
        middle = (depth + next) / 2
        is_same = contents(compose(scenery, Shot { screen, depth: middle })) == held
        if is_same { depth = middle } else { next = middle }
      }

      before = compose(scenery, Shot { screen, depth })
      after = compose(scenery, Shot { screen, depth: next })
      expect (next, missed(before, after, screen) + missed(after, before, screen)) == (next, [])
    }

    depth = next
  }
}

// What can be seen in one frame, and isn't in the other.
fn missed(layers: [Layer], others: [Layer], screen: Screen) -> List<Text> {
  var found = List<Text>()
  for i, layer in layers {
    // A lap first shows as a speck that's two pixels wide.
    if layer.lens.radius < 1.01 { continue }
    other = others.first_where(it => it.lap == layer.lap)
    is_hidden = layers.get(i + 1) is some(inner) and has_all_corners(inner.lens, screen)
    if other is none and not is_hidden { found.push("the sky of lap {layer.lap}") }

    for figure in layer.figures {
      subject = figure.subject else continue
      if other?.figures.any(it => it.subject == subject) == true { continue }
      shapes = on_screen(figure).filter(shape => not is_too_small(shape, 1))
      if shapes.any(shape => is_over_edge(screen, shape)) {
        found.push("{subject.title()} in lap {layer.lap}")
      }
    }
  }

  found
}

// Something round, such as the moon's glow, is dropped at the very step when it stops touching the
// edge. So this asks for a tenth of a pixel.
fn is_over_edge(screen: Screen, shape: Shape) -> Bool {
  inner = Screen { ..screen, width: screen.width - 0.2, height: screen.height - 0.2 }
  has_corner_on(inner, shape.moved(1, 0, point => point - Point(0.1, 0.1)))
}

fn has_all_corners(lens: Circle, screen: Screen) -> Bool {
  [0.0, screen.width].all(x => {
    [0.0, screen.height].all(y => (Point(x, y) - lens.center).length() < lens.radius + 0.1)
  })
}

fn on_screen(figure: Figure) -> List<Shape> {
  stance = figure.stance
  figure.shapes.value.map(shape => shape.moved(stance.scale, 0, point => stance.place(point)))
}

test "every year ends a bar of the waltz just as it began it, streamers and all" {
  lap: Lap = each(0..=last_lap)
  (start, middle, end) = (at_beat(lap, 0), at_beat(lap, bar_ms / 4), at_beat(lap, bar_ms))
  expect start != middle and start.size == end.size
  for i, shape in start {
    expect shape.color == end[i].color and shape.size.is_near(end[i].size, 1e-6)
    expect (drawn.middle_of([shape]) - drawn.middle_of([end[i]])).length() < 1e-6
  }
}

fn at_beat(lap: Lap, beat_ms: Int) -> List<Shape> {
  shot = Shot { screen: Screen(1320, 820), depth: lap * one_lap, beat_ms }
  tied = TiedFrame(stage.all_scenery(), shot, [:person(:otto), :person(:ida), :thing(:moon)])
  tied.layers.flat_map(layer => layer.figures.flat_map(on_screen))
}

// A jump between any two of these steps would make one move unlike the move before it.
test "the street and the lens ahead move smoothly, all the way in" {
  screen = Screen(1280, 800)
  for depth in widest + 2000..=deepest by 1000 {
    lap = zoom.nearest_lap(depth)
    eyes = [depth - 2000, depth - 1000, depth].map(at => Shot { screen, depth: at }.eye(lap))
    for point in [Point(300, 400), sky.lens_center] {
      seen = eyes.map(eye => eye.project(point, rim_nearness))
      expect ((seen[2] - seen[1]) - (seen[1] - seen[0])).length() < 0.1
    }
  }
}

test "the fireworks of 2007 don't snap to another moment as the eye comes nearer" {
  scenery = stage.all_scenery()
  widths = [299_999, 300_001].map(depth => {
    layers = compose(scenery, Shot { screen: Screen(2560, 1440), depth, beat_ms: 1100 })
    bursts = layers[2].figures.filter(figure => figure.subject == Subject.thing(:fireworks))
    drawn.width_of(bursts.flat_map(on_screen).filter(shape => shape.color == "#ffd23f"))
  })

  expect widths[0].is_near(widths[1], 0.1)
}

test "however far off it is, all that's painted is within a pixel of where the beat has it" {
  set_time_limit(120s)
  (scenery, screen) = (stage.all_scenery(), each(Screen(390, 800), Screen(3840, 2160)))
  for step in 0..90 {
    shot = Shot { screen, depth: widest + step * 97_000, beat_ms: step * 130 % bar_ms }
    for layer in compose(scenery, shot) {
      for piece in stage.movers(layer.lap, shot.bars()).filter(it => it.subject is not none) {
        exact = on_screen(upright(piece, shot.eye(layer.lap)) else continue)
        shown = layer.figures.filter(figure => figure.subject == piece.subject).flat_map(on_screen)
        for i, shape in shown {
          if is_too_small(shape, 1) and is_too_small(exact[i], 1) { continue }
          expect (shot, piece.subject, drift(shape, exact[i]) < 1) == (shot, piece.subject, true)
        }
      }
    }
  }
}

// The furthest that any corner of a shape is from the same corner of another.
fn drift(shape: Shape, other: Shape) -> F64 {
  var most = 0.0
  corners = drawn.points_of(other)
  for i, corner in drawn.points_of(shape) { most = max(most, (corner - corners[i]).length()) }
  most
}

// The part of a 1320 by 820 window that's round one point of the stage, enlarged.
fn enlarged_at(point: Point, power: F64) -> Screen {
  Screen(1320, 820).framed(optics.Framing { power, aim: (point - Point(0, 205)) / 1320.0 })
}

test "enlarging by one gives back exactly the whole street" {
  screen = each(Screen(1320, 820), Screen(375, 553), Screen(844, 390))
  expect screen.framed(optics.whole_street) == screen
}

// The points are your head, which is in front of the next lens, the bench and past the left edge.
test "an enlarged frame has all that the whole street has there, in the same places and order" {
  set_time_limit(120s)
  (point, power) = (each(Point(-140, -20), Point(-65, 420), Point(-700, 520)), each(2.0, 9.0))
  (scenery, screen) = (stage.all_scenery(), enlarged_at(point, power))
  for lap in 0..=last_lap {
    shot = Shot { screen, depth: lap * one_lap, beat_ms: 700 }
    shown = compose(scenery, shot).filter(layer => lap <= layer.lap <= lap + 1)
    usual = compose(scenery, Shot { ..shot, screen: roomy }).filter(it => lap <= it.lap <= lap + 1)
    expected = usual
      .flat_map(layer => layer.figures.flat_map(on_screen))
      .map(
        shape => shape.moved(power, 0, at => (at - roomy.origin - point) * power + Point(660, 410))
      )
    seen = large_ones(shown.flat_map(layer => layer.figures.flat_map(on_screen)), screen)
    wanted = large_ones(expected, screen)
    expect (lap, seen.map(shape => shape.color)) == (lap, wanted.map(shape => shape.color))
    for i, shape in seen { expect drift(shape, wanted[i]) < 1e-6 }
  }
}

// Those that are in the window, and weren't too small to paint before they were enlarged.
fn large_ones(shapes: [Shape], screen: Screen) -> List<Shape> {
  shapes.filter(shape => shape.size > 1.0001 * screen.power and is_over_edge(screen, shape))
}

test "your head stays in the picture when the lens behind it fills the window" {
  screen = enlarged_at(Point(-140, 0), 20)
  layers = compose(stage.all_scenery(), Shot { screen, depth: 0 })
  expect has_all_corners(layers[1].lens, screen)
  expect picking.pick(layers, Point(660, 200)) == picking.Hit { subject: :person(:you), lap: 0 }
}

test "an outline is from once to twice as thick as usual, however much it's enlarged" {
  (scenery, power) = (stage.all_scenery(), each(1.1, 2.0, 5.0, 30.0))
  for subject in [Subject.person(:otto), :thing(:street)] {
    widths = [1.0, power].map(times => {
      layers = compose(scenery, Shot { screen: enlarged_at(Point(-42, 420), times), depth: 0 })
      figure = layers[0].figures.first_where(it => it.subject == subject) else panic("it's missing")
      figure.outline_width * figure.stance.scale
    })

    expect widths[0] <= widths[1] <= widths[0] * 2
  }
}
