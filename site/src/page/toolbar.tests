import test_tabs { css, wait }
import ../helpers { desktop, laps_in, open_page, wait_for_lap, year }

with test_tabs

test "anyone can be chosen from a list, and closing a dialog leaves their streamer tied" {
  set_time_limit(120s)
  tab = open_page("/", window: desktop, start: :after_drift)
  tab.click("Who's here")
  tab.press_in("Mr Grimsby", "enter")
  expect tab.texts(css(".title")) == ["Mr Grimsby aged 92"]
  tab.click("Help")
  expect tab.is_visible("How to look")
  tab.press("escape")
  expect not tab.is_visible("How to look") and tab.count(css(".thread")) == 1
}

test "“Who's here” keeps to 2017 if it's opened there on the way to 1947" {
  set_time_limit(120s)
  tab = open_page("/", start: :held_still)
  tab.click("1947")
  wait(1.8s)
  tab.set_frame_rate(60)
  wait_for_lap(tab, 1.4, step: 10ms)
  tab.click("Who's here")
  for _ in 0..12 {
    expect tab.texts(css("dialog h2")) == ["Who's here in 2017"]
    wait(250ms)
    tab.set_frame_rate(10)
  }

  expect laps_in(tab).is_near(1, 1e-5)
}

test "however the zoom is moving, “Who's here” keeps its list, and the zoom settles on that party" {
  set_time_limit(5m)
  tab = open_page("/", start: :held_still)
  tab.click("the old couple")

  // Each of these has all but reached the next year.
  match each(0..4) {
    0 => {
      tab.click("1947")
      wait(1.9s)
    }
    1 => {
      tab.click("Glide")
      wait(1.6s)
    }
    2 => {
      tab.click("Follow the streamer")
      wait(1.6s)
    }
    else => {
      tab.click("2017")
      wait(3s)
      tab.scroll_by(css("canvas"), 0, -900)
      wait(700ms)
    }
  }

  (shown, party) = (year(tab), laps_in(tab).round())
  tab.click("Who's here")
  listed = tab.texts(css("dialog"))
  expect tab.texts(css("dialog h2")) == ["Who's here in {shown}"]
  for pause in [100ms, 100ms, 200ms, 6s] {
    wait(pause)
    expect tab.texts(css("dialog")) == listed
  }

  expect laps_in(tab).is_near(party, 1e-5)
}

test "a stop can leave the zoom between two years, and “Who's here” then leaves it at rest" {
  set_time_limit(120s)
  tab = open_page("/", start: :held_still)
  tab.click("the old couple")
  (start, stop) = each(("Glide", "Stop gliding"), ("Follow the streamer", "Stop here"))
  tab.click(start)
  wait(1s)
  tab.click(stop)
  wait(2s)
  resting = laps_in(tab)
  tab.click("Who's here")
  wait(1s)
  expect 0.3 < resting < 0.5 and laps_in(tab) == resting
}

test "the music is off until it's asked for" {
  set_time_limit(120s)
  tab = open_page("/", window: desktop, start: :after_drift)
  for pressed in ["false", "true", "false"] {
    expect tab.attribute(css("[aria-label=Music]"), "aria-pressed") == pressed
    tab.click(css("[aria-label=Music]"))
    wait(500ms)
  }
}
