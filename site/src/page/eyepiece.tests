// Pointing, clicking, dragging and pinching on the picture.
import test_tabs { TestColor, css, wait }
import ../helpers { desktop, laps_in, on_picture, open_page, press_at, year }

with test_tabs

test "pointing at someone names them, in whichever lap they are" {
  set_time_limit(120s)
  tab = open_page("/", window: desktop, start: :after_drift)
  tab.point_at(css("canvas"), 572, 605)
  wait(200ms)
  expect tab.texts(css(".name-tag")) == ["Mabel, 2027"]
  tab.point_at(css("canvas"), 718, 205)
  wait(200ms)
  expect tab.texts(css(".name-tag")) == ["The great tree, 2017"]
}

test "the street isn't named under the mouse, but its streamer is" {
  set_time_limit(120s)
  tab = open_page("/", window: desktop, start: :held_still)
  tab.point_at(css("canvas"), 650, 420)
  wait(200ms)
  expect tab.count(css(".name-tag")) == 0
  press_at(tab, on_picture(650, 700))
  tab.point_at(css("canvas"), 650, 420)
  wait(200ms)
  expect tab.texts(css(".name-tag")) == ["The street, 2027"]
}

test "the tag goes when the mouse moves onto the card, and a right click ties nothing" {
  set_time_limit(120s)
  tab = open_page("/#2027/moon", window: desktop)
  tab.click("Hold still")
  tab.point_at(css("canvas"), 572, 605)
  wait(200ms)
  expect tab.texts(css(".name-tag")) == ["Mabel, 2027"]
  tab.hover(css("section"))
  wait(200ms)
  expect tab.count(css(".name-tag")) == 0
  tab.point_at(css("canvas"), 572, 605)
  tab.right_click(css("canvas"))
  expect tab.address() == "/#2027/moon"
}

test "clicking the tree ties a knot of its color in its crown" {
  set_time_limit(120s)
  tab = open_page("/", window: desktop, start: :after_drift)
  lime = TestColor { r: 0x8f, g: 0xe0, b: 0x5a, a: 255 }
  expect tab.color_at(css("canvas"), 935, 191) != lime
  press_at(tab, on_picture(1000, 230))
  wait(200ms)
  expect tab.color_at(css("canvas"), 935, 191) == lime
}

test "a click on Mabel's ribbon brings up her story, and makes hers the newest streamer" {
  set_time_limit(120s)
  tab = open_page("/", window: (1280, 800), start: :held_still)
  tab.click("the old couple")
  wait(200ms)
  pink = TestColor { r: 0xff, g: 0xaf, b: 0xd1, a: 255 }
  blue = TestColor { r: 0x9f, g: 0xcd, b: 0xff, a: 255 }
  expect tab.color_at(css("canvas"), 500, 578) == pink
  expect tab.color_at(css("canvas"), 670, 562) == blue
  press_at(tab, on_picture(500, 578))
  expect tab.texts(css(".title h3")) == ["Mabel"] and tab.count(css(".thread")) == 2
  tab.point_at(css("canvas"), 500, 578)
  wait(200ms)
  expect tab.texts(css(".name-tag")) == ["Mabel, 2027"]

  // These are the moon and the ferry.
  press_at(tab, on_picture(1147, 112))
  press_at(tab, on_picture(1195, 320))
  wait(200ms)
  expect tab.texts(css(".title h3")) == ["The ferry"] and tab.count(css(".thread")) == 3
  expect tab.color_at(css("canvas"), 500, 578) == pink
  expect tab.color_at(css("canvas"), 670, 562) != blue
}

test "a drag that starts on someone zooms, and ties nothing" {
  set_time_limit(120s)
  tab = open_page("/", window: desktop, start: :after_drift)
  tab.point_at(css("canvas"), 572, 605)
  tab.pointer_down()
  tab.point_at(css("canvas"), 572, 205)
  tab.pointer_up()
  wait(2s)
  expect year(tab) == "2017" and tab.count(css(".thread")) == 0
}

test "a swipe goes its whole way, though the finger slips back a pixel as it lifts" {
  set_time_limit(120s)
  tab = open_page("/", window: (400, 700), start: :held_still)
  tab.finger_down(css("canvas"), 200, 450)
  tab.finger_move(css("canvas"), 200, 50)
  wait(200ms)
  tab.finger_move(css("canvas"), 200, 51)
  tab.finger_up()
  wait(3s)
  expect laps_in(tab).is_near(1, 0.01)
}

test "spreading two fingers zooms in" {
  set_time_limit(120s)
  tab = open_page("/", window: desktop, start: :after_drift)
  tab.finger_down(css("canvas"), 600, 400)
  tab.finger_down(css("canvas"), 700, 400, finger: 2)
  tab.finger_move(css("canvas"), 950, 400, finger: 2)
  tab.cancel_touch()
  wait(3s)
  expect year(tab) == "2017"
}
