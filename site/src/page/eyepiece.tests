import test_tabs { BrowserTab, TestColor, css, wait }
import ../art/colors { dusk }
import ../drawn
import ../helpers { choose, desktop, laps_in, on_picture, open_page, press_at }
import ../history/cast { Subject }
import ../history/laps { Lap, last_lap }
import ../telescope/zoom { Depth, one_lap }
import ./plain_painter { distance_outside, expected_color, opaque }

with test_tabs

const window_width = 800
const window_height = 500

// A thousand pixels, from all over the canvas.
const grid =
  List.filled_by(1000, i => Point(F64(i % 40 * 20 + i / 40 % 20), F64(i / 40 * 20 + i % 20)))

fn sample(tab: BrowserTab) -> List<TestColor> { colors_at(tab, grid) }

fn colors_at(tab: BrowserTab, points: [Point]) -> List<TestColor> {
  points.map(point => tab.color_at(css("canvas"), point.x, point.y))
}

// Between them, these have a streamer in every year.
const followed = [Subject.person(:mabel), Subject.person(:otto), Subject.thing(:tree)]

fn tie_streamers(tab: BrowserTab) {
  for subject in followed { choose(tab, subject) }
}

// Checks the canvas against a frame that's made afresh, and so knows nothing of the visit so far.
fn expect_frame(colors: [TestColor], depth: Depth) {
  shot = Shot { screen: Screen(F64(window_width), F64(window_height)), depth }
  fresh = stage.all_scenery()
  var layers = frame.compose(fresh, shot)
  for subject in followed { ribbons.tie(edit layers, fresh, shot, subject) }
  var compared = 0
  for i, point in grid {
    expected = expected_color(layers, point + Point(0.5, 0.5)) else continue
    expect (depth, point, colors[i]) == (depth, point, expected)
    compared += 1
  }

  expect compared > 150
}

// The plain painter leaves out the sky. These points are high enough for it to be one flat color.
fn expect_skies(tab: BrowserTab, lap: Lap) {
  expect_overhead(tab.color_at(css("canvas"), 0, 0), lap)
  if lap < last_lap {
    expect_overhead(tab.color_at(css("canvas"), 400, 60), lap + 1)
  }
}

// A gradient is dithered, so it can be a level or two out.
fn expect_overhead(seen: TestColor, lap: Lap) {
  sky = opaque(dusk(lap).overhead) else panic("a sky isn't see-through")
  miss = [seen.r - sky.r, seen.g - sky.g, seen.b - sky.b]
  expect (lap, miss.all(level => level.abs() <= 2)) == (lap, true)
}

fn go_next_door(tab: BrowserTab, lap: Lap) {
  tab.click("{year_of(lap)}")
  wait(2.8s)
}

test "every year is painted as it should be, streamers and all, and is the same on the way back" {
  set_time_limit(6m)
  tab = open_page("/", window: (window_width, window_height), start: :held_still)
  tie_streamers(tab)
  wait(200ms)
  var first_sights = List<List<TestColor>>()
  for lap in 0..=last_lap {
    if lap > 0 { go_next_door(tab, lap) }
    first_sights.push(sample(tab))
    expect_frame(first_sights[lap], lap * one_lap)
    expect_skies(tab, lap)
  }

  go_next_door(tab, last_lap - 1)
  for lap in reverse 0..=last_lap {
    go_next_door(tab, lap)
    expect (lap, sample(tab)) == (lap, first_sights[lap])
  }
}

test "on the way between two years, the canvas keeps step with the zoom" {
  set_time_limit(120s)
  tab = open_page("/", window: (window_width, window_height), start: :held_still)
  tie_streamers(tab)
  tab.click("2007")
  for _ in 0..4 {
    wait(400ms)
    expect_frame(sample(tab), (laps_in(tab) * F64(one_lap)).round().to_int_clamped())
  }
}

test "while they dance, a year is the same at the same beat, after a journey and some streamers" {
  set_time_limit(120s)
  tab = open_page("/", window: (window_width, window_height), start: :held_still)
  tab.click("Hold still")
  wait(500ms)
  before = sample(tab)
  tie_streamers(tab)
  go_next_door(tab, 1)
  tab.press("escape")
  go_next_door(tab, 0)
  expect sample(tab) != before

  // That makes four bars in all.
  wait(1.6s)
  expect sample(tab) == before
}

// Pixels across each of tonight's bursts and those of 2017, where the fireworks' streamer isn't.
fn across_bursts() -> List<Point> {
  (fireworks, shot) = (Subject.thing(:fireworks), Shot { screen: Screen(1320, 820), depth: 0 })
  fresh = stage.all_scenery()
  var layers = frame.compose(fresh, shot), points = List<Point>()
  ribbons.tie(edit layers, fresh, shot, fireworks)
  figures = layers.flat_map(layer => layer.figures)
  paper = figures.filter(it => it.paper is not none).flat_map(it => it.shapes.value)
  for figure in figures.filter(it => it.subject == fireworks)[..2] {
    for heart in figure.shapes.value.filter(shape => shape.color == "transparent") {
      for step in -15..=15 {
        point = figure.stance.place(drawn.middle_of([heart]) + Point(F64(step) * 3.5, 2))
        if paper.all(shape => distance_outside(shape, point) > 3) { points.push(point) }
      }
    }
  }

  points
}

test "pointed at or tied, the fireworks look as they do when left alone, but the moon is outlined" {
  set_time_limit(180s)
  (tab, points) = (open_page("/", window: desktop, start: :held_still), across_bursts())
  alone = colors_at(tab, points)
  expect points.size > 200
  tab.point_at(css("canvas"), 810, 45)
  wait(200ms)
  expect tab.texts(css(".name-tag")) == ["The fireworks, 2027"]
  expect colors_at(tab, points) == alone
  press_at(tab, on_picture(810, 45))
  wait(200ms)
  expect tab.texts(css("h3")) == ["The fireworks"] and colors_at(tab, points) == alone

  // This is two pixels above the moon, where its own glow tints its outline.
  expect tab.color_at(css("canvas"), 1180, 78) != opaque("#fff9e7")
  choose(tab, :thing(:moon))
  wait(200ms)
  expect tab.color_at(css("canvas"), 1180, 78) == opaque("#fff9e7")
}
