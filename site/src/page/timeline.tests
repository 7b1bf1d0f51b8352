import test_tabs { css, wait }
import ../helpers { desktop, on_picture, open_page, press_at, year }

with test_tabs

test "choosing a far year glides through each one between" {
  set_time_limit(120s)
  tab = open_page("/", window: desktop, start: :after_drift)
  tab.click("1947")
  var seen: List<Text> = [year(tab)]
  for _ in 0..26 {
    wait(500ms)
    if seen.last() != year(tab) { seen.push(year(tab)) }
  }

  expect seen.join(" ") == "2027 2017 2007 1997 1987 1977 1967 1957 1947"
  expect tab.is_visible("A meadow, with one picnic") and tab.is_disabled("Zoom in")
}

test "the bar shows just the years that a streamer runs through" {
  set_time_limit(120s)
  tab = open_page("/", window: desktop, start: :after_drift)
  press_at(tab, on_picture(722, 655))

  // Clicking twice mustn't tie two streamers.
  press_at(tab, on_picture(722, 655))
  expect tab.texts(css(".title")) == ["Pip aged 21"]
  (thread, next) = (tab.bounding_box(css(".thread")), tab.bounding_box("1997"))
  expect thread.x.is_near(tab.bounding_box(css("button", text: "2027")).x, 1)
  expect (thread.x + thread.width).is_near(next.x, 1)
  tab.press("escape")
  expect tab.count(css(".thread")) == 0
}
