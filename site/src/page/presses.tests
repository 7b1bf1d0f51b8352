// What one tap does, in Chromium.
import test_tabs { css, wait }
import ../helpers { framing_of, laps_in, open_link, tap_at }
import ../telescope/optics { whole_street }

with test_tabs

test "a tap on the grass or the caption just ties the meadow, though its card opens under it" {
  set_time_limit(120s)
  (x, y) = each((365.0, 430.0), (35.0, 430.0), (200.0, 550.0), (310.0, 520.0))
  tab = open_link("/#1987", width: 390, height: 664, device: :touch_screen)
  tap_at(tab, x, y)
  wait(2s)
  expect tab.address() == "/#1987/meadow" and framing_of(tab) == whole_street
  expect tab.texts(css("h3")) == ["The meadow"] and tab.is_visible("Fold the card")
  tab.tap("Untie The meadow")
  expect tab.address() == "/#1987"
}

test "a tap on tonight's caption doesn't begin a follow, and one on its button does" {
  set_time_limit(120s)
  tab = open_link("/", width: 390, height: 664, device: :touch_screen)
  wait(5s)
  tap_at(tab, 145, 520)
  wait(4s)
  expect laps_in(tab) == 0 and tab.address() == "/#2027/meadow"
  tab.tap("Follow the streamer")
  wait(1s)
  expect laps_in(tab) > 0.1
}
