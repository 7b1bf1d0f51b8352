import test_tabs { css, wait }
import ../helpers { choose, desktop, laps_in, on_picture, open_page, press_at, year }
import ../telescope/optics { Point }
import ./pixels { pixels_at }

with test_tabs

test "zooming past someone's beginning offers the way back to it" {
  set_time_limit(120s)
  tab = open_page("/", window: desktop, start: :after_drift)
  press_at(tab, on_picture(872, 655))
  expect tab.texts(css(".title")) == ["Noor aged 22"] and tab.is_visible("It begins here")
  tab.press("right")
  wait(2s)
  expect tab.texts(css(".line")) == ["This story begins at the party of 2027."]
  tab.click("Go to the beginning")
  wait(2s)
  expect year(tab) == "2027"
}

test "someone who has died can still be found further in" {
  set_time_limit(120s)
  tab = open_page("/", window: desktop, start: :after_drift)
  press_at(tab, on_picture(520, 188))
  tab.click("Ida")
  expect tab.texts(css(".title")) == ["Ida died in 2011"]
  expect tab.has_text(css(".line"), "Look in 2007.")
}

test "the card folds to its name, and stays as it was left for another year or subject" {
  set_time_limit(120s)
  tab = open_page("/", window: (640, 360), start: :held_still)
  tab.click("the old couple")
  wait(200ms)
  street = List.filled_by(64, i => Point(F64(i) * 10, 260))
  picture = pixels_at(tab, street)
  expect tab.attribute("Fold the card", "aria-expanded") == "true"
  tab.click("Fold the card")
  wait(200ms)
  expect tab.texts(css("section")) == ["Otto"] and tab.count(css(".thread")) == 2
  expect pixels_at(tab, street) == picture and laps_in(tab) == 0

  tab.click("2017")
  wait(3s)
  tab.press("escape")
  choose(tab, :person(:pip))
  expect tab.texts(css("section")) == ["Pip"]
  expect tab.attribute("Open the card", "aria-expanded") == "false"
  tab.click("Open the card")
  choose(tab, :thing(:bench))
  expect tab.texts(css(".line")) == ["Reserved."]
}

test "someone who was born tonight has nowhere to be followed to, and isn't born yet in 2017" {
  set_time_limit(120s)
  tab = open_page("/#2027/dot", window: (900, 520))
  expect tab.is_visible("It begins here") and tab.texts(css(".onward button")) == ["Look closer"]
  tab.press("right")
  wait(3s)
  expect year(tab) == "2017" and tab.texts(css(".age")) == ["not born yet"]
  expect tab.texts(css(".onward button")) == ["Go to the beginning", "Look closer"]
}
