import test_tabs { BoundingBox, BrowserTab, becomes_true, css, wait }
import ../drawn
import ../helpers { choose, desktop, laps_in, on_picture, open_page, press_at, year }
import ../telescope/optics { Eye, Point, Screen }
import ./pixels { pixels_at }

with test_tabs

test "the old couple's streamers lead to the night of the cakes" {
  set_time_limit(120s)
  tab = open_page("/", window: desktop, start: :after_drift)
  tab.resize(400, 400)
  tab.click("the old couple")
  expect tab.texts(css(".title")) == ["Otto aged 82"] and tab.count(css(".thread")) == 2
  tab.click("Follow the streamer")
  expect becomes_true(60s, () => tab.is_visible("Back to tonight"))
  expect year(tab) == "1967" and tab.is_visible("It begins here")
  expect tab.texts(css(".title")) == ["Otto aged 22"]
  expect tab.has_text(css(".line"), "He delivers it to Mabel.")
  tab.click("Mabel")
  expect tab.has_text(css(".line"), "meets Otto at speed") and not tab.is_visible("It begins here")
}

test "following ends when it's stopped, steered or untied" {
  set_time_limit(120s)
  tab = open_page("/", window: desktop, start: :after_drift)
  tab.resize(400, 400)
  tab.click("the old couple")
  tab.click("Follow the streamer")
  wait(5s)
  match each(0, 1, 2) {
    0 => tab.click("Stop here")
    1 => tab.click("2017")
    else => tab.click("Untie Otto")
  }

  wait(6s)
  expect year(tab) == "2017" and tab.is_visible("Follow the streamer")
}

test "the bar shows just the years that a streamer runs through" {
  set_time_limit(120s)
  tab = open_page("/", window: desktop, start: :after_drift)
  press_at(tab, on_picture(722, 655))

  // Clicking twice mustn't tie two streamers.
  press_at(tab, on_picture(722, 655))
  expect tab.texts(css(".title")) == ["Pip aged 21"]
  (thread, next) = (tab.bounding_box(css(".thread")), tab.bounding_box("1997"))
  expect thread.x.is_near(tab.bounding_box(css("button", text: "2027")).x, 1)
  expect (thread.x + thread.width).is_near(next.x, 1)
  tab.press("escape")
  expect tab.count(css(".thread")) == 0
}

test "zooming past someone's beginning offers the way back to it" {
  set_time_limit(120s)
  tab = open_page("/", window: desktop, start: :after_drift)
  press_at(tab, on_picture(872, 655))
  expect tab.texts(css(".title")) == ["Noor aged 22"] and tab.is_visible("It begins here")
  tab.press("right")
  wait(2s)
  expect tab.texts(css(".line")) == ["This story begins at the party of 2027."]
  tab.click("Go to the beginning")
  wait(2s)
  expect year(tab) == "2027"
}

test "a drag that starts on someone zooms, and ties nothing" {
  set_time_limit(120s)
  tab = open_page("/", window: desktop, start: :after_drift)
  tab.point_at(css("canvas"), 572, 605)
  tab.pointer_down()
  tab.point_at(css("canvas"), 572, 205)
  tab.pointer_up()
  wait(2s)
  expect year(tab) == "2017" and tab.count(css(".thread")) == 0
}

test "someone who has died can still be found further in" {
  set_time_limit(120s)
  tab = open_page("/", window: desktop, start: :after_drift)
  press_at(tab, on_picture(520, 188))
  tab.click("Ida")
  expect tab.texts(css(".title")) == ["Ida died in 2011"]
  expect tab.has_text(css(".line"), "Look in 2007.")
}

test "the card folds to its name, and stays as it was left for another year or subject" {
  set_time_limit(120s)
  tab = open_page("/", window: (640, 360), start: :held_still)
  tab.click("the old couple")
  wait(200ms)
  street = List.filled_by(64, i => Point(F64(i) * 10, 260))
  picture = pixels_at(tab, street)
  expect tab.attribute("Fold the card", "aria-expanded") == "true"
  tab.click("Fold the card")
  wait(200ms)
  expect tab.texts(css("section")) == ["Otto"] and tab.count(css(".thread")) == 2
  expect pixels_at(tab, street) == picture and laps_in(tab) == 0

  tab.click("2017")
  wait(3s)
  tab.press("escape")
  choose(tab, :person(:pip))
  expect tab.texts(css("section")) == ["Pip"]
  expect tab.attribute("Open the card", "aria-expanded") == "false"
  tab.click("Open the card")
  choose(tab, :thing(:bench))
  expect tab.texts(css(".line")) == ["Reserved."]
}

// Whether the card is clear of the middle of your head, in a window of this size.
fn shows_your_head(tab: BrowserTab, width: Int, height: Int) -> Bool {
  tab.resize(width, height)
  ears = drawn.colored(:person(:you), drawn.when(:person(:you), "gone pink"), "#ff5f8a")
  head = Eye(Screen(F64(width), F64(height)), 0).project(drawn.middle_of(ears), 0)
  spot = BoundingBox { x: head.x, y: head.y, width: 1, height: 1 }
  not tab.bounding_box(css("section")).overlaps(spot)
}

test "the card doesn't hide your head in a window that's all but square" {
  set_time_limit(120s)
  tab = open_page("/", start: :held_still)
  tab.click("the old couple")
  expect shows_your_head(tab, 705, 700)
}

test "nor does it on a phone, or in any window of 640 pixels or more each way" {
  set_time_limit(120s)
  tab = open_page("/", start: :held_still)
  tab.click("the old couple")

  // The styles change at a square, and at 1056 pixels.
  sides = [640, 641, 800, 801, 1056, 1057]
  windows = sides.flat_map(width => sides.map(height => (width, height)))
  for (width, height) in windows + [(360, 640), (640, 360), (390, 800), (800, 390)] {
    expect (width, height, shows_your_head(tab, width, height)) == (width, height, true)
  }
}

test "someone who was born tonight has nowhere to be followed to, and isn't born yet in 2017" {
  set_time_limit(120s)
  tab = open_page("/#2027/dot", window: (900, 520))
  expect tab.is_visible("It begins here") and tab.texts(css(".onward button")) == ["Look closer"]
  tab.press("right")
  wait(3s)
  expect year(tab) == "2017" and tab.texts(css(".age")) == ["not born yet"]
  expect tab.texts(css(".onward button")) == ["Go to the beginning", "Look closer"]
}
