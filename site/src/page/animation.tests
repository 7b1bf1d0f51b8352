// What's painted on the canvas, in each year and on the way between them.
import test_tabs { BrowserTab, TestColor, css, wait }
import ../art/colors { dusk }
import ../drawn
import ../helpers { choose, desktop, laps_in, on_picture, open_page, press_at }
import ../history/cast { Subject }
import ../history/laps { Lap, last_lap, year_of }
import ../telescope/tied_frame { TiedFrame }
import ../telescope/zoom { Depth, one_lap }
import ./pixels { Pixel, expect_painted, pixels_at }
import ./plain_painter { distance_outside, opaque }

with test_tabs

const window_width = 800
const window_height = 500

// A thousand pixels, from all over the canvas.
const fine_grid =
  List.filled_by(1000, i => Point(F64(i % 40 * 20 + i / 40 % 20), F64(i / 40 * 20 + i % 20)))

// Between them, these have a streamer in every year.
const followed = [Subject.person(:mabel), Subject.person(:otto), Subject.thing(:tree)]

fn tie_streamers(tab: BrowserTab) {
  for subject in followed { choose(tab, subject) }
}

fn shot_at(depth: Depth) -> Shot {
  Shot { screen: Screen(F64(window_width), F64(window_height)), depth }
}

// The plain painter leaves out the sky. These points are high enough for it to be one flat color.
fn expect_skies(tab: BrowserTab, lap: Lap) {
  expect_overhead(tab.color_at(css("canvas"), 0, 0), lap)
  if lap < last_lap {
    expect_overhead(tab.color_at(css("canvas"), 400, 60), lap + 1)
  }
}

// A gradient is dithered, so it can be a level or two out.
fn expect_overhead(seen: TestColor, lap: Lap) {
  sky = opaque(dusk(lap).overhead) else panic("a sky isn't see-through")
  miss = [seen.r - sky.r, seen.g - sky.g, seen.b - sky.b]
  expect (lap, miss.all(level => level.abs() <= 2)) == (lap, true)
}

fn go_next_door(tab: BrowserTab, lap: Lap) {
  tab.click("{year_of(lap)}")
  wait(2.8s)
}

test "every year is painted as it should be, streamers and all, and is the same on the way back" {
  set_time_limit(6m)
  tab = open_page("/", window: (window_width, window_height), start: :held_still)
  tie_streamers(tab)
  wait(200ms)
  var first_sights = List<List<Pixel>>()
  for lap in 0..=last_lap {
    if lap > 0 { go_next_door(tab, lap) }
    first_sights.push(pixels_at(tab, fine_grid))
    expect_painted(first_sights[lap], shot_at(lap * one_lap), followed)
    expect_skies(tab, lap)
  }

  go_next_door(tab, last_lap - 1)
  for lap in reverse 0..=last_lap {
    go_next_door(tab, lap)
    expect (lap, pixels_at(tab, fine_grid)) == (lap, first_sights[lap])
  }
}

test "on the way between two years, the canvas keeps step with the zoom" {
  set_time_limit(120s)
  tab = open_page("/", window: (window_width, window_height), start: :held_still)
  tie_streamers(tab)
  tab.click("2007")
  for _ in 0..4 {
    wait(400ms)
    depth = (laps_in(tab) * F64(one_lap)).round().to_int_clamped()
    expect_painted(pixels_at(tab, fine_grid), shot_at(depth), followed)
  }
}

test "while they dance, a year is the same at the same beat, after a journey and some streamers" {
  set_time_limit(120s)
  tab = open_page("/", window: (window_width, window_height), start: :held_still)
  tab.click("Hold still")
  wait(500ms)
  before = pixels_at(tab, fine_grid)
  tie_streamers(tab)
  go_next_door(tab, 1)
  tab.press("escape")
  go_next_door(tab, 0)
  expect pixels_at(tab, fine_grid) != before

  // That makes four bars in all.
  wait(1.6s)
  expect pixels_at(tab, fine_grid) == before
}

// Pixels across each of tonight's bursts and those of 2017, where the fireworks' streamer isn't.
fn across_bursts() -> List<Point> {
  (fireworks, shot) = (Subject.thing(:fireworks), Shot { screen: Screen(1320, 820), depth: 0 })
  tied = TiedFrame(stage.all_scenery(), shot, [fireworks])
  (figures, paper) = (tied.bare.flat_map(layer => layer.figures), tied.paper())
  var points = List<Point>()
  for figure in figures.filter(it => it.subject == fireworks)[..2] {
    for heart in figure.shapes.value.filter(shape => shape.color == "transparent") {
      for step in -15..=15 {
        point = figure.stance.place(drawn.middle_of([heart]) + Point(F64(step) * 3.5, 2))
        if paper.all(shape => distance_outside(shape, point) > 3) { points.push(point) }
      }
    }
  }

  points
}

test "pointed at or tied, the fireworks look as they do when left alone, but the moon is outlined" {
  set_time_limit(180s)
  (tab, points) = (open_page("/", window: desktop, start: :held_still), across_bursts())
  alone = pixels_at(tab, points)
  expect points.size > 200
  tab.point_at(css("canvas"), 810, 45)
  wait(200ms)
  expect tab.texts(css(".name-tag")) == ["The fireworks, 2027"]
  expect pixels_at(tab, points) == alone
  press_at(tab, on_picture(810, 45))
  wait(200ms)
  expect tab.texts(css("h3")) == ["The fireworks"] and pixels_at(tab, points) == alone

  // This is two pixels above the moon, where its own glow tints its outline.
  expect tab.color_at(css("canvas"), 1180, 78) != opaque("#fff9e7")
  choose(tab, :thing(:moon))
  wait(200ms)
  expect tab.color_at(css("canvas"), 1180, 78) == opaque("#fff9e7")
}

// A line through the front row of dancers, and another up through the lens.
const dancers_and_lens = List.filled_by(40, i => Point(330 + F64(i) * 15, 640))
  + List.filled_by(20, i => Point(670, 170 + F64(i) * 15))

test "returning to a year finds it unchanged" {
  set_time_limit(120s)
  tab = open_page("/", window: desktop, start: :after_drift)
  tab.click("Hold still")
  wait(200ms)
  before = pixels_at(tab, dancers_and_lens)
  tab.click("2007")
  wait(4s)
  expect pixels_at(tab, dancers_and_lens) != before
  tab.click("2027")
  wait(5s)
  expect pixels_at(tab, dancers_and_lens) == before
}

test "someone who asks for less motion gets a still party, until they set it going" {
  set_time_limit(120s)
  tab = open_page("/", window: (1280, 800), start: :held_still)
  before = pixels_at(tab, dancers_and_lens)
  wait(500ms)
  expect pixels_at(tab, dancers_and_lens) == before
  tab.click("Hold still")
  wait(500ms)
  expect pixels_at(tab, dancers_and_lens) != before
}
