// The journeys that the page makes by itself, which are a glide and a follow.
import test_tabs { BrowserTab, becomes_true, wait }
import ../helpers { WindowSize, laps_in, open_page, year }

with test_tabs

fn a_second_into_following_otto(window: WindowSize) -> BrowserTab {
  tab = open_page("/#2027/otto", window: window)
  tab.click("Follow the streamer")
  wait(1s)
  tab
}

test "a follow goes on when the card's subject changes, and ends at the new one's beginning" {
  set_time_limit(180s)
  tab = a_second_into_following_otto((640, 400))
  tab.click("The bench")
  expect becomes_true(60s, () => not tab.is_visible("Stop here"))
  expect laps_in(tab).is_near(5, 1e-5) and tab.is_visible("It begins here")
  expect tab.address() == "/#1977/otto,bench"
}

test "Escape ends a follow at the party that it was on its way to" {
  set_time_limit(120s)
  tab = a_second_into_following_otto((640, 400))
  tab.press("escape")
  wait(12s)
  expect laps_in(tab).is_near(1, 1e-5) and tab.address() == "/#2017"
}

test "a glide takes over from a follow, and a follow from a glide" {
  set_time_limit(180s)
  tab = a_second_into_following_otto((900, 520))
  tab.click("Glide")
  expect tab.is_visible("Stop gliding") and tab.is_visible("Follow the streamer")
  wait(1s)
  tab.click("Follow the streamer")
  expect tab.is_visible("Glide") and tab.is_visible("Stop here")
  expect becomes_true(60s, () => not tab.is_visible("Stop here"))
  expect laps_in(tab).is_near(6, 1e-5) and year(tab) == "1967"
}
