import test_tabs { BrowserTab, becomes_true, css, wait }
import ../helpers { desktop, laps_in, open_page, year }

with test_tabs

// Uses a control, and then watches each frame for a jump. Returns how many laps in that ends.
fn watch(tab: BrowserTab, frames: Int, use_control: fn()) -> F64 {
  var before = laps_in(tab)
  use_control()
  expect laps_in(tab) == before
  for _ in 0..frames {
    wait(100ms)
    after = laps_in(tab)
    expect (after - before).abs() < 0.1
    before = after
  }

  before
}

test "the buttons and the keys take the zoom to the right year, and never by a jump" {
  set_time_limit(180s)
  tab = open_page("/", window: (900, 520), start: :held_still)
  expect watch(tab, 65, () => tab.click("1987")).is_near(4, 1e-4)
  expect watch(tab, 28, () => tab.click("Zoom out")).is_near(3, 1e-4)
  expect watch(tab, 28, () => tab.click("Zoom in")).is_near(4, 1e-4)

  // Each of these interrupts the one before.
  for key in ["right", "left", "+", "down", "home", "up", "-"] {
    _ = watch(tab, 3, () => tab.press(key))
  }

  _ = watch(tab, 3, () => tab.press("end"))
  wait(9s)
  expect laps_in(tab).is_near(8, 1e-4)
}

test "the zoom doesn't jump for a wild spin of the wheel, a glide, a streamer or a new window size" {
  set_time_limit(180s)
  tab = open_page("/", start: :held_still)
  expect watch(tab, 2, () => tab.click("the old couple")) == 0
  expect watch(tab, 28, () => tab.scroll_by(css("canvas"), 0, 50_000)).is_near(1, 1e-4)
  for control in [
    "Follow the streamer",
    "Stop here",
    "Glide",
    "Stop gliding",
    "Glide",
    "Who's here",
  ] {
    before = laps_in(tab)
    expect watch(tab, 5, () => tab.click(control)) > before
  }

  _ = watch(tab, 3, () => tab.resize(400, 700))
}

test "after following Otto to 1967, “Back to tonight” shows each year between, and never jumps" {
  set_time_limit(180s)
  tab = open_page("/", start: :held_still)
  tab.click("the old couple")
  tab.click("Follow the streamer")
  expect becomes_true(60s, () => tab.is_visible("Back to tonight"))
  var seen: List<Text> = [year(tab)]
  _ = watch(tab, 1, () => tab.click("Back to tonight"))
  for _ in 0..18 {
    _ = watch(tab, 5, () => if seen.last() != year(tab) { seen.push(year(tab)) })
  }

  expect seen.join(" ") == "1967 1977 1987 1997 2007 2017 2027" and laps_in(tab) == 0
}

// No two are pressed at the same depth, so it shows if one puts back a zoom that another has kept.
test "none of the card's buttons makes the zoom jump, whichever of them were pressed before" {
  set_time_limit(5m)
  tab = open_page("/", start: :held_still)
  tab.click("the old couple")
  for _ in 0..2 {
    for (control, frames) in [
      ("Follow the streamer", 4),
      ("Look closer", 2),
      ("Whole street", 2),
      ("Fold the card", 3),
      ("Open the card", 3),
      ("Stop here", 2),
      ("1967", 5),
      ("The bench", 70),
      ("Go to the beginning", 14),
      ("Back to tonight", 5),
      ("Untie The bench", 20),
    ] {
      before = laps_in(tab)
      expect watch(tab, frames, () => tab.click(control)) != before
    }
  }
}

test "a journey waits while the tab is hidden, and goes on from where it was" {
  set_time_limit(120s)
  tab = open_page("/", start: :held_still)
  left_at = watch(tab, 10, () => tab.click("1947"))
  tab.hide()
  wait(1m)

  // This brings the frame that the page has been waiting a minute for.
  tab.show()
  expect 0 < laps_in(tab) - left_at < 0.1
}

test "in a glide, “Ten years later” goes ten years later" {
  set_time_limit(120s)
  tab = open_page("/", start: :held_still)
  tab.click("Glide")
  wait(3s)
  expect year(tab) == "2017"
  tab.press("left")
  wait(3s)
  expect year(tab) == "2027"
}

test "a nudge of the wheel stops a glide in the year that it has reached" {
  set_time_limit(120s)
  tab = open_page("/", start: :held_still)
  tab.click("Glide")
  wait(3s)
  tab.scroll_by(css("canvas"), 0, 5)
  wait(3s)
  expect year(tab) == "2017"
}

test "“Ten years earlier” changes the year, though the wheel stopped just short of this one" {
  set_time_limit(120s)
  tab = open_page("/", start: :held_still)
  tab.scroll_by(css("canvas"), 0, 890)
  wait(3s)
  expect year(tab) == "2017"
  tab.press("right")
  wait(3s)
  expect year(tab) == "2007"
}

test "an arrow key that's held for a moment goes just ten years" {
  set_time_limit(120s)
  tab = open_page("/", start: :held_still)
  tab.key_down("right")
  for _ in 0..8 { tab.key_repeat("right") }
  tab.key_up("right")
  wait(3s)
  expect year(tab) == "2017"
}

test "the keys and the buttons step by laps, and quick presses add up" {
  set_time_limit(120s)
  tab = open_page("/", window: desktop, start: :after_drift)
  tab.press("right")
  tab.click("Zoom in")
  wait(4s)
  expect year(tab) == "2007"
  for key in ["left", "up", "-"] { tab.press(key) }
  wait(2s)
  expect year(tab) == "2017"
  tab.press("home")
  tab.click("Zoom out")
  wait(4s)
  expect year(tab) == "2027" and tab.is_disabled("Zoom out")
}
