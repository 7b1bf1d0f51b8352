// The journeys that the page makes by itself, which are a glide and a follow.
import test_tabs { BrowserTab, becomes_true, css, wait }
import ../helpers { WindowSize, desktop, laps_in, open_page, year }

with test_tabs

test "the old couple's streamers lead to the night of the cakes" {
  set_time_limit(120s)
  tab = open_page("/", window: desktop, start: :after_drift)
  tab.resize(400, 400)
  tab.click("the old couple")
  expect tab.texts(css(".title")) == ["Otto aged 82"] and tab.count(css(".thread")) == 2
  tab.click("Follow the streamer")
  expect becomes_true(60s, () => tab.is_visible("Back to tonight"))
  expect year(tab) == "1967" and tab.is_visible("It begins here")
  expect tab.texts(css(".title")) == ["Otto aged 22"]
  expect tab.has_text(css(".line"), "He delivers it to Mabel.")
  tab.click("Mabel")
  expect tab.has_text(css(".line"), "meets Otto at speed") and not tab.is_visible("It begins here")
}

test "following ends when it's stopped, steered or untied" {
  set_time_limit(120s)
  tab = open_page("/", window: desktop, start: :after_drift)
  tab.resize(400, 400)
  tab.click("the old couple")
  tab.click("Follow the streamer")
  wait(5s)
  match each(0, 1, 2) {
    0 => tab.click("Stop here")
    1 => tab.click("2017")
    else => tab.click("Untie Otto")
  }

  wait(6s)
  expect year(tab) == "2017" and tab.is_visible("Follow the streamer")
}

fn a_second_into_following_otto(window: WindowSize) -> BrowserTab {
  tab = open_page("/#2027/otto", window: window)
  tab.click("Follow the streamer")
  wait(1s)
  tab
}

test "a follow goes on when the card's subject changes, and ends at the new one's beginning" {
  set_time_limit(180s)
  tab = a_second_into_following_otto((640, 400))
  tab.click("The bench")
  expect becomes_true(60s, () => not tab.is_visible("Stop here"))
  expect laps_in(tab).is_near(5, 1e-5) and tab.is_visible("It begins here")
  expect tab.address() == "/#1977/otto,bench"
}

test "Escape ends a follow at the party that it was on its way to" {
  set_time_limit(120s)
  tab = a_second_into_following_otto((640, 400))
  tab.press("escape")
  wait(12s)
  expect laps_in(tab).is_near(1, 1e-5) and tab.address() == "/#2017"
}

test "a glide takes over from a follow, and a follow from a glide" {
  set_time_limit(180s)
  tab = a_second_into_following_otto((900, 520))
  tab.click("Glide")
  expect tab.is_visible("Stop gliding") and tab.is_visible("Follow the streamer")
  wait(1s)
  tab.click("Follow the streamer")
  expect tab.is_visible("Glide") and tab.is_visible("Stop here")
  expect becomes_true(60s, () => not tab.is_visible("Stop here"))
  expect laps_in(tab).is_near(6, 1e-5) and year(tab) == "1967"
}

test "a glide can be stopped, goes on to the picnic, and then turns for home" {
  set_time_limit(180s)
  tab = open_page("/", window: desktop, start: :after_drift)
  tab.resize(400, 400)
  tab.click("Glide")
  wait(3s)
  tab.click("Stop gliding")
  wait(4s)
  expect year(tab) == "2017"
  tab.press("g")
  expect becomes_true(30s, () => tab.is_visible("Glide home"))
  expect year(tab) == "1947"
  tab.click("Who's here")
  expect tab.texts(css(".choices"))[0] == "Ida Wilf"
  tab.click("Close")
  tab.click("Glide home")
  wait(3s)
  expect year(tab) == "1957"
}

test "steering by hand ends a glide at once" {
  set_time_limit(120s)
  tab = open_page("/", window: desktop, start: :after_drift)
  tab.click("Glide")
  expect tab.is_visible("Stop gliding")
  tab.click("1987")
  expect not tab.is_visible("Stop gliding")
}
