import ../art/sketch { Shape }
import ../drawn
import ../history/cast { present_at }
import ../history/laps { last_lap }
import ../page/plain_painter { distance_outside }
import ./close_up { CloseUp }
import ./optics { Screen }
import ./picking
import ./tied_frame { TiedFrame }
import ./zoom { one_lap }

test "each length of streamer runs from one self exactly to the one before" {
  set_time_limit(120s)
  scenery = stage.all_scenery()
  for subject in cast.subjects {
    for lap in subject.latest()..subject.beginning() {
      shot = Shot { screen: Screen(1280, 800), depth: lap * one_lap + 200_000 }
      from = knot_on(scenery[lap], subject, lap, 0.3)
      next = knot_on(scenery[lap + 1], subject, lap + 1, 0.3)
      path = span(from, next, 0.3).map(knot => shot.eye(lap).project(knot.at, knot.nearness))
      expect (path[0] - shot.eye(lap).project(from.at, from.nearness)).length() < 1e-6
      expect (path[strips] - shot.eye(lap + 1).project(next.at, next.nearness)).length() < 1e-6
    }
  }
}

test "a streamer outlines its subject in each lap that shows, and nobody else" {
  (scenery, shot) = (stage.all_scenery(), Shot { screen: Screen(1280, 800), depth: 0 })
  layers = TiedFrame(scenery, shot, [:person(:pip)]).layers
  outlined = layers.map(layer => layer.figures.filter(figure => figure.is_outlined))
  expect outlined.map(figures => figures.size) == [1, 1, 1, 0, 0, 0]
  expect outlined[2][0].subject == Subject.person(:pip)
}

test "tied or pointed at, all but the fireworks are outlined, and no outline goes round thin air" {
  set_time_limit(120s)
  here: Lap = each(0..=last_lap)
  (scenery, shot) = (stage.all_scenery(), Shot { screen: Screen(1320, 820), depth: here * one_lap })
  for subject in cast.subjects {
    tied = TiedFrame(scenery, shot, [subject])
    var pointed = copy tied.bare
    frame.outline(edit pointed, subject)
    for i, layer in pointed {
      expect tied.layers[i].figures.filter(figure => figure.paper is none) == layer.figures
      for figure in layer.figures {
        has_clear_part = figure.shapes.value.any(it => it.is_solid and it.color == "transparent")
        expect (subject, figure.is_outlined and has_clear_part) == (subject, false)
        expect figure.is_outlined == (figure.subject == subject and subject != :thing(:fireworks))
      }
    }

    expect subject != :thing(:fireworks) or pointed == tied.bare
  }
}

test "the ribbon that's drawn in a lap reaches the self in the next" {
  (scenery, shot) = (stage.all_scenery(), Shot { screen: Screen(1280, 800), depth: 0 })
  younger = knot_on(scenery[1], :person(:pip), 1, 0)
  target = shot.eye(1).project(younger.at, younger.nearness)
  ribbon = TiedFrame(scenery, shot, [:person(:pip)]).added_to(0)[0]
  tip = ribbon.shapes.value.last_where(shape => shape.form is :polygon(_))
  expect tip?.form is some(:polygon(corners))
    and corners.any(corner => (corner - target).length() < 1)
}

// The card and the controls can only make a close-up smaller than it is with nothing in the way.
test "in every close-up, the knot is within five pixels of its subject, however they dance" {
  set_time_limit(120s)
  screen = Screen(1320, 820)
  var adrift = Set<(Subject, Lap)>()
  for subject in cast.subjects {
    for lap in thread(subject) {
      unit = screen.framed(CloseUp(subject, lap, screen, []).framing).unit
      for beat in 0..37 {
        if drawn.knot_miss(subject, lap, bars: F64(beat) / 37) * unit > 5 {
          _ = adrift.add((subject, lap))
        }
      }
    }
  }

  expect adrift == Set()
}

test "from every year, each streamer runs unbroken through each self, and has a star at the first" {
  set_time_limit(120s)
  here: Lap = each(0..=last_lap)
  shot = Shot { screen: Screen(1320, 820), depth: here * one_lap, beat_ms: here * 200 }
  scenery = stage.all_scenery()
  for subject in cast.subjects {
    tied = TiedFrame(scenery, shot, [subject])
    paper = List.filled_by(tied.layers.size, i => tied.paper_in(i))
    knots = paper.flat_map(shapes => knots_in(shapes, subject))
    stars = paper.flat_map(shapes => shapes.filter(is_star))

    // The last length reaches one lap beyond those that show.
    var selves = 0, sees_first = false, goes_on = false
    for i, layer in tied.bare {
      lap = layer.lap
      if not subject.is_at(lap) {
        expect (subject, lap, paper[i].size) == (subject, lap, 0)
        continue
      }

      knot = knots[selves]
      selves += 1
      if lap <= here + 1 {
        expect (subject, lap, is_touching(layer, subject, knot)) == (subject, lap, true)
      }

      goes_on = lap < last_lap and subject.is_at(lap + 1)
      sees_first = lap + 2 > last_lap or not subject.is_at(lap + 2)
      if goes_on {
        is_joined = is_among(knots[selves], reached_from(knot, paper[i]))
        expect (subject, lap, is_joined) == (subject, lap, true)
      }
    }

    expect (subject, knots.size) == (subject, if goes_on { selves + 1 } else { selves })
    expect (subject, stars.size) == (subject, if sees_first { 1 } else { 0 })
    expect not sees_first or is_among(drawn.middle_of(stars), knots[knots.size - 1..])
  }
}

test "each knot is painted at its place on its subject, at any beat and however it's enlarged" {
  set_time_limit(120s)
  (scenery, screen) = (stage.all_scenery(), Screen(1320, 820))
  lap: Lap = each(0..=last_lap)
  for i, subject in present_at(lap) {
    framed = screen.framed(CloseUp(subject, lap, screen, []).framing)
    shot = Shot { screen: framed, depth: lap * one_lap, beat_ms: i * 40 }
    place = framed.origin + drawn.knot_of(subject, lap, bars: shot.bars()) * framed.unit
    knots = knots_in(TiedFrame(scenery, shot, [subject]).paper(), subject)
    expect (subject, is_among(place, knots)) == (subject, true)
  }
}

test "with the whole street showing, no knot or star covers the core's pip or the tortoise's head" {
  set_time_limit(120s)
  (scenery, screen) = (stage.all_scenery(), each(Screen(1320, 820), Screen(390, 800)))
  lap: Lap = each(0..=last_lap)
  var small = tortoise_head(lap)
  if lap == last_lap {
    small.extend(edges(drawn.colored(:thing(:tree), lap, colors.ink)))
  }

  paper = TiedFrame(scenery, Shot { screen, depth: lap * one_lap }, cast.subjects).paper()

  // A ribbon is made of strips, with a line round each.
  for shape in paper.filter(it => spine(it).is_empty() and it.form is not :line(_, _)) {
    expect small.all(point => distance_outside(shape, screen.origin + point * screen.unit) > 0)
  }
}

// Points round his head and eye, and as much of his neck as is out of the shell.
fn tortoise_head(lap: Lap) -> List<Point> {
  tortoise = Subject.thing(:tortoise)
  (shell, neck) = (drawn.colored(tortoise, lap, "#8a5a2c"), drawn.colored(tortoise, lap, "#9db83a"))
  head = edges(neck[2..] + drawn.colored(tortoise, lap, colors.ink))
  head.filter(point => distance_outside(shell[0], point) > 0)
}

fn edges(shapes: [Shape]) -> List<Point> {
  require not shapes.is_empty()

  shapes.flat_map(drawn.edge_of)
}

test "a streamer still reaches into view from a lap that's behind the eye" {
  (scenery, otto) = (stage.all_scenery(), Subject.person(:otto))
  for lap in 1..=6 {
    shot = Shot { screen: Screen(1320, 820), depth: lap * one_lap }
    paper = TiedFrame(scenery, shot, [otto]).paper_in(0)
    ends = paper.filter_map(shape => spine(shape).last())
    expect frame.compose(scenery, shot)[0].lap == lap
    expect is_among(knots_in(paper, otto)[0], ends)
  }
}

test "each streamer is wide enough to see, and its star stands out past the knot" {
  (scenery, subject) = (stage.all_scenery(), each(cast.subjects))
  for lap in subject.latest()..=subject.beginning() {
    shot = Shot { screen: Screen(1320, 820), depth: lap * one_lap }
    paper = TiedFrame(scenery, shot, [subject]).paper_in(0)
    widths = paper.filter_map(strip_width)
    expect widths.count(width => width > 4) * 2 > widths.size
    if lap == subject.beginning() {
      star = paper.filter(is_star)
      expect drawn.height_of(star) > 25
        and is_among(drawn.middle_of(star), knots_in(paper, subject))
      expect Screen(1320, 820).shows(drawn.middle_of(star), -10)
    }
  }
}

fn strip_width(shape: Shape) -> F64? {
  middle = try spine(shape).first()
  (drawn.points_of(shape)[0] - middle).length() * 2
}

fn is_star(shape: Shape) -> Bool { shape.color == "#ffb300" }

fn knots_in(paper: [Shape], subject: Subject) -> List<Point> {
  paper.filter_map(shape => {
    if shape.color == subject.color() and shape.form is :oval(center, _, _) { center } else { none }
  })
}

fn is_touching(layer: Layer, subject: Subject, knot: Point) -> Bool {
  alone = [Layer { ..layer, figures: layer.figures.filter(figure => figure.subject == subject) }]
  for x in -1..=1 {
    for y in -1..=1 {
      if picking.pick(alone, knot + Point(F64(x), F64(y))) is not none { return true }
    }
  }

  false
}

// The points along the middle of a strip of ribbon.
fn spine(shape: Shape) -> List<Point> {
  :polygon(corners) = shape.form else return []
  if corners.size > 6 { return [] }
  List.filled_by(corners.size / 2, i => corners[i].toward(corners[corners.size - 1 - i], 0.5))
}

// Everywhere that you can get to from a knot without leaving the paper.
fn reached_from(knot: Point, paper: [Shape]) -> List<Point> {
  var reached: List<Point> = [knot]
  for strip in paper.map(spine) {
    if strip.first() is some(start) and is_among(start, reached) { reached.extend(strip) }
  }

  reached
}

fn is_among(point: Point, points: [Point]) -> Bool {
  points.any(other => (other - point).length() < 1e-6)
}

// A ribbon is cut off where the eye passes it, so that mustn't happen anywhere that shows.
test "no part of a streamer is on the screen at the moment that it's passed" {
  screen = each(Screen(1280, 800), Screen(390, 800), Screen(2560, 700), drawn.roomy)
  scenery = stage.all_scenery()
  var cut = Set<(Subject, Lap)>()
  for subject in cast.subjects {
    for lap in subject.latest()..subject.beginning() {
      for bars in [0.0, 0.25, 0.5, 0.75] {
        from = knot_on(scenery[lap], subject, lap, bars)
        path = span(from, knot_on(scenery[lap + 1], subject, lap + 1, bars), bars)
        if path.any(knot => shows_when_passed(knot, screen)) { _ = cut.add((subject, lap)) }
      }
    }

    latest = subject.latest()
    tail = loose_end(knot_on(scenery[latest], subject, latest, 0), 0)
    if tail.any(knot => shows_when_passed(knot, screen)) { _ = cut.add((subject, latest)) }
  }

  expect cut == Set()
}

fn shows_when_passed(knot: Knot, screen: Screen) -> Bool {
  var progress = 0.0, step = 2.0
  for _ in 0..16 {
    if not Eye(screen, progress + step).reaching_in().has_passed(knot.nearness) { progress += step }
    step /= 2
  }

  eye = Eye(screen, progress).reaching_in()
  screen.shows(eye.project(knot.at, knot.nearness), screen.unit * 15)
}

test "the telescope's streamer stays tied as the eye brushes past the knot" {
  (scenery, telescope) = (stage.all_scenery(), Subject.thing(:telescope))
  shot = Shot { screen: Screen(1280, 800), depth: 1_760_000 }
  paper = TiedFrame(scenery, shot, [telescope]).paper_in(0)
  knot = knots_in(paper, telescope)[0]
  expect shot.screen.shows(knot, 0)
  expect is_among(knot, paper.filter_map(shape => spine(shape).last()))
}

test "on a phone, the lighthouse's streamer leads to a star that can be seen" {
  (lighthouse, screen) = (Subject.building(:lighthouse), Screen(390, 800))
  shot = Shot { screen, depth: lighthouse.beginning() * one_lap }
  star = TiedFrame(stage.all_scenery(), shot, [lighthouse]).paper().filter(is_star)
  expect screen.shows(drawn.middle_of(star), 0)
}

test "in a window of any shape, every self has its knot in view at its own party" {
  set_time_limit(120s)
  (scenery, sides) = (stage.all_scenery(), [256.0, 320.0, 390.0, 768.0, 1024.0, 1280.0, 3840.0])
  for subject in cast.subjects {
    for lap in thread(subject) {
      knot = knot_on(scenery[lap], subject, lap, 0)
      for screen in sides.flat_map(width => sides.map(height => Screen(width, height))) {
        at = Shot { screen, depth: lap * one_lap }.eye(lap).project(knot.at, knot.nearness)

        // This leaves room for a star.
        shows = screen.shows(at, -17 * screen.unit)
        expect (subject, lap, screen, shows) == (subject, lap, screen, true)
      }
    }
  }
}

test "Otto's star stays in front of his ribbon as the eye settles on 1967" {
  shot = Shot { screen: Screen(1280, 800), depth: each(5_900_000, 6_000_000) }
  shapes = TiedFrame(stage.all_scenery(), shot, [:person(:otto)]).paper()
  star = shapes.find_where(is_star) else panic("he has no star")
  expect shapes[star..].all(shape => spine(shape).is_empty())
}

test "as each lap is left behind, the streamers keep their shapes and the order of them" {
  set_time_limit(120s)
  (scenery, screen) = (stage.all_scenery(), Screen(1280, 800))
  lap: Lap = each(0..last_lap)
  shot = Shot { screen, depth: last_depth_with(scenery, screen, lap), beat_ms: 700 }
  before = TiedFrame(scenery, shot, cast.subjects).paper()
  after = TiedFrame(scenery, Shot { ..shot, depth: shot.depth + 1 }, cast.subjects).paper()
  expect before.size == after.size
  for i, shape in before {
    (from, to) = (drawn.middle_of([shape]), drawn.middle_of([after[i]]))
    expect shape.color == after[i].color
    expect (to - from).length() < 0.5 or not screen.shows(from, 0)
  }
}

fn last_depth_with(scenery: [Scenery], screen: Screen, lap: Lap) -> Int {
  var depth = lap * one_lap
  for power in reverse 0..20 {
    further = min(depth + 2.pow(power), zoom.deepest)
    if frame.compose(scenery, Shot { screen, depth: further })[0].lap == lap { depth = further }
  }

  depth
}

test "enlarged, a streamer keeps to its path, and no part of it is over twice as thick" {
  set_time_limit(120s)
  (scenery, screen, power) = (stage.all_scenery(), Screen(1320, 820), each(1.1, 2.0, 5.0, 30.0))
  enlarged = screen.framed(optics.Framing { power, aim: Point(0, 0) })
  for subject in cast.subjects {
    depth = subject.beginning() * one_lap
    usual = TiedFrame(scenery, Shot { screen, depth }, [subject]).paper()
    close = TiedFrame(scenery, Shot { screen: enlarged, depth }, [subject]).paper()
    expect close.size == usual.size
    for i, shape in usual {
      expect thickness(shape) * 0.999 <= thickness(close[i]) <= thickness(shape) * 2
      moved = (drawn.middle_of([shape]) - Point(660, 410)) * power + Point(660, 410)
      expect (drawn.middle_of([close[i]]) - moved).length() < 1e-3
    }
  }
}

fn thickness(shape: Shape) -> F64 {
  if shape.form is :line(_, width) { width } else { strip_width(shape) else shape.size }
}

// The orchard and the teapot have their knots somewhere else in other years.
test "the knots of Otto, the moon, the young orchard and the standing teapot keep their places" {
  (subject, lap, place) = each(
    (Subject.person(:otto), 0, Point(-42.5, 407.3)),
    (Subject.thing(:moon), 0, Point(520, -54)),
    (Subject.thing(:orchard), 4, Point(584.9, 596.8)),
    (Subject.thing(:orchard), 5, Point(584.9, 596.8)),
    (Subject.thing(:teapot), 0, Point(215.5, 359.6)),
  )

  expect (drawn.knot_of(subject, lap) - place).length() < 0.1
}
