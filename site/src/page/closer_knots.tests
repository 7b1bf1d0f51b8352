// In a close-up, each knot is on its subject.
import test_tabs { BrowserTab, TestColor, css, wait }
import ../art/colors { ink }
import ../drawn
import ../helpers { choose, desktop, framing_of, open_page, wait_for_lap }
import ../history/cast { Subject, Thing }
import ../history/laps { Lap, year_of }
import ../telescope/optics { Point, whole_street }
import ./close_up_checks { expect_close_on, screen_of, wait_until_steady }
import ./plain_painter { opaque }

with test_tabs

const otto = Subject.person(:otto)

fn color_on_stage(tab: BrowserTab, point: Point) -> TestColor {
  screen = screen_of(tab)
  at = screen.origin + point * screen.unit
  tab.color_at(css("canvas"), at.x, at.y)
}

fn expect_tied_on(tab: BrowserTab, subject: Subject, lap: Lap) {
  expect color_on_stage(tab, drawn.knot_of(subject, lap)) == opaque(subject.color())
  pixels = drawn.knot_miss(subject, lap) * screen_of(tab).unit
  expect (subject, lap, max(pixels, 5.0)) == (subject, lap, 5.0)
}

test "the great tree's star is on the apple core, however closely you look, and the pip shows" {
  set_time_limit(180s)
  (tab, tree) = (open_page("/", window: desktop, start: :held_still), Subject.thing(:tree))
  choose(tab, tree)
  tab.click("Look closer")
  tab.click("1947")
  wait(13s)
  expect_close_on(tab, tree, 8)
  expect_tied_on(tab, tree, 8)
  tab.click("Whole street")
  wait(1s)
  expect framing_of(tab) == whole_street
  expect_tied_on(tab, tree, 8)
  expect color_on_stage(tab, drawn.middle_of(drawn.colored(tree, 8, ink))) == opaque(ink)
}

test "following the tortoise closely, his knot is on him at all nine parties" {
  set_time_limit(10m)
  (tab, tortoise) = (open_page("/", window: desktop, start: :held_still), Subject.thing(:tortoise))
  choose(tab, tortoise)
  tab.click("Look closer")
  for lap in 0..=8 {
    if lap == 1 { tab.click("Follow the streamer") }
    wait_for_lap(tab, F64(lap))
    wait_until_steady(tab)
    expect_close_on(tab, tortoise, lap)
    expect_tied_on(tab, tortoise, lap)
  }
}

test "up close, the orchard, the teapot and the spyglass each have their knot on them" {
  set_time_limit(5m)
  tab = open_page("/", window: desktop, start: :held_still)
  choose(tab, otto)
  tab.click("Look closer")
  for (thing, lap) in [(Thing.orchard, 0), (:teapot, 2), (:teapot, 8), (:telescope, 8)] {
    choose(tab, :thing(thing))
    tab.click(css("nav button", text: "{year_of(lap)}"))
    wait_for_lap(tab, F64(lap))
    wait(2s)
    expect_close_on(tab, :thing(thing), lap)
    expect_tied_on(tab, :thing(thing), lap)
  }
}
