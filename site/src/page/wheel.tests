// What the wheel does over each part of the page, in Chromium. A test's wheel can't have a key
// held, so test/held_wheel.mjs tries a trackpad's pinch, and Shift.
import test_tabs { css, wait }
import ../helpers { desktop, framing_of, laps_in, open_page, year }

with test_tabs

test "the wheel zooms to the party ten years earlier" {
  set_time_limit(120s)
  tab = open_page("/", window: desktop, start: :after_drift)
  expect year(tab) == "2027"
  tab.scroll_by(css("canvas"), 0, 900)
  wait(3s)
  expect year(tab) == "2017"
}

test "the wheel zooms over the card, the timeline and the tools, and adds no step to the history" {
  set_time_limit(180s)
  tab = open_page("/#2007", window: desktop)
  tab.visit("/#1987/otto")
  wait(4s)
  for (part, pixels, lap) in [
    ("section", 900.0, 5.0), ("nav", 900.0, 6.0), (".tools", -900.0, 5.0),
  ] {
    tab.scroll_by(css(part), 0, pixels)
    wait(3s)
    expect laps_in(tab).is_near(lap, 1e-5)
  }

  tab.click("Help")
  tab.scroll_by(css("dialog"), 0, -900)
  wait(1s)
  expect laps_in(tab).is_near(5, 1e-5)
  tab.back()
  expect tab.address() == "/#2007"
}

test "a row of “Tangled with” that's too long scrolls sideways, and doesn't steer" {
  set_time_limit(120s)
  tab = open_page("/#1967/doctor-abena", window: (390, 800))
  start = tab.bounding_boxes(css(".others button"))[0].x

  // A trackpad's scroll is seldom quite level.
  tab.scroll_by(css(".others"), 60, each(0.0, 8.0))
  wait(2s)
  expect tab.bounding_boxes(css(".others button"))[0].x < start - 20
  expect laps_in(tab).is_near(6, 1e-5)
}

// How far in a scroll over one part of the page takes the zoom.
fn zoomed_over(address: Str, part: Str) -> F64 {
  tab = open_page(address, window: (800, 400))
  tab.scroll_by(part, 30, -200)
  wait(2s)
  scrolled = laps_in(tab)
  tab.close()
  scrolled
}

test "over each part of the page that takes the pointer, the wheel zooms as over the picture" {
  set_time_limit(5m)
  (address, parts) = each(
    ("/#1947/ida", [".line", ".fold", ".others", ".subject:first-of-type", ".closer"]),
    ("/#2017", [".hint button", ".tools .primary", ".tools", "[aria-current=true]", "nav"]),
  )

  usual = zoomed_over(address, css("canvas"))
  expect usual.floor_mod(1).is_near(7.0 / 9, 1e-4)
  for part in parts {
    expect (part, zoomed_over(address, css(part))) == (part, usual)
  }
}

test "a sideways scroll stops a glide over the picture, and nowhere else" {
  set_time_limit(120s)
  tab = open_page("/#1967/doctor-abena", window: (390, 800))
  tab.click("Glide")
  for part in [".others", ".line", "nav", ".tools"] {
    tab.scroll_by(css(part), 60, 0)
    expect (part, tab.is_visible("Stop gliding")) == (part, true)
  }

  tab.scroll_by(css("canvas"), 60, 0)
  expect not tab.is_visible("Stop gliding")
}

test "the list and the help scroll, and don't zoom" {
  set_time_limit(120s)
  tab = open_page("/#1987", window: (400, 400))
  tab.click(each("Who's here", "Help"))
  start = tab.bounding_box(css("dialog h2")).y
  tab.scroll_by(css("dialog"), 0, 60)
  wait(1s)
  expect tab.bounding_box(css("dialog h2")).y < start - 20

  // It has no further to go by the second of these.
  for _ in 0..2 { tab.scroll_by(css("dialog"), 0, 5000) }
  wait(1s)
  expect laps_in(tab).is_near(4, 1e-5)
}

test "a scroll over the card takes a close look to the next party, and a reload has that close-up" {
  set_time_limit(120s)
  tab = open_page("/#2017/mabel/closer", window: (900, 520))
  wait(2s)
  tab.scroll_by(css("section"), 0, 100)
  wait(5s)
  expect laps_in(tab).is_near(2, 1e-5) and tab.address() == "/#2007/mabel/closer"
  close_up = framing_of(tab)
  tab.reload()
  wait(2s)
  expect framing_of(tab) == close_up and close_up.power > 1
}
