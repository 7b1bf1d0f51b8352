// What the wheel does over each part of the page, in Chromium.
import test_tabs { css, wait }
import ../helpers { laps_in, open_link }

with test_tabs

test "the wheel zooms over the card, the timeline and the tools, and adds no step to the history" {
  set_time_limit(180s)
  tab = open_link("/#2007", width: 1320, height: 820)
  tab.visit("/#1987/otto")
  wait(4s)
  for (part, pixels, lap) in [
    ("section", 900.0, 5.0), ("nav", 900.0, 6.0), (".tools", -900.0, 5.0),
  ] {
    tab.scroll_by(css(part), 0, pixels)
    wait(3s)
    expect laps_in(tab).is_near(lap, 1e-5)
  }

  tab.click("Help")
  tab.scroll_by(css("dialog"), 0, -900)
  wait(1s)
  expect laps_in(tab).is_near(5, 1e-5)
  tab.back()
  expect tab.address() == "/#2007"
}

test "a row of “Tangled with” that's too long scrolls sideways, and doesn't steer" {
  set_time_limit(120s)
  tab = open_link("/#1967/doctor-abena", width: 390, height: 800)
  start = tab.bounding_boxes(css(".others button"))[0].x

  // A trackpad's scroll is seldom quite level.
  tab.scroll_by(css(".others"), 60, each(0.0, 8.0))
  wait(2s)
  expect tab.bounding_boxes(css(".others button"))[0].x < start - 20
  expect laps_in(tab).is_near(6, 1e-5)
}
