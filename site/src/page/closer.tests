// What a close-up frames, and when it shows. The closer_*.tests files and layout.tests have the
// rest of looking closer.
import test_tabs { BrowserTab, css, wait }
import ../art/looks { look_of }
import ../drawn
import ../helpers {
  WindowSize, choose, desktop, framing_of, laps_in, on_picture, open_page, press_at,
  watch_until_lap, year,
}
import ../history/cast { Person, Subject }
import ../history/laps { Lap }
import ../telescope/optics { Point, whole_street }
import ./close_up_checks { expect_close_on, reported_shot, screen_of }
import ./pixels { expect_painted, pixels_at, sample }
import ./plain_painter { opaque }

with test_tabs

const otto = Subject.person(:otto)

// A point between someone's eyes and their mouth, in the window.
fn face_of(tab: BrowserTab, person: Person, lap: Lap) -> Point {
  head = drawn.colored(:person(person), lap, look_of(person).skin).last() else panic("no head")
  screen = screen_of(tab)
  screen.origin + (drawn.middle_of([head]) + Point(0, head.size / 7)) * screen.unit
}

fn shows_face(tab: BrowserTab, person: Person, lap: Lap) -> Bool {
  face = face_of(tab, person, lap)
  tab.color_at(css("canvas"), face.x, face.y) == opaque(look_of(person).skin)
}

test "on a phone, Dot is large and clear within two seconds, and the view holds while they dance" {
  set_time_limit(120s)
  tab = open_page("/", window: (390, 800), start: :held_still)
  choose(tab, :person(:dot))
  tab.click("Hold still")
  tab.click("Look closer")
  wait(1.8s)
  expect_close_on(tab, :person(:dot), 0)
  expect shows_face(tab, :dot, 0) and shows_face(tab, :wren, 0)
  pavement = List.filled_by(8, i => Point(260 + F64(i) * 16, 520))
  (first, paving) = (framing_of(tab), pixels_at(tab, pavement))
  for _ in 0..18 {
    wait(100ms)
    expect framing_of(tab) == first and pixels_at(tab, pavement) == paving
  }
}

test "the tag and clicks go by the close-up, which swings to each new subject and back" {
  set_time_limit(180s)
  tab = open_page("/", window: desktop, start: :held_still)
  choose(tab, otto)
  tab.click("Look closer")
  wait(2s)
  expect_painted(sample(tab), reported_shot(tab, 0), [otto])
  (on_otto, mabel) = (sample(tab), face_of(tab, :mabel, 0))
  tab.point_at(css("canvas"), mabel.x, mabel.y)
  wait(200ms)
  expect tab.texts(css(".name-tag")) == ["Mabel, 2027"]
  press_at(tab, on_picture(mabel.x, mabel.y))
  wait(2s)
  expect_close_on(tab, :person(:mabel), 0)
  expect sample(tab) != on_otto
  tab.click("Untie Mabel")
  wait(2s)
  expect sample(tab) == on_otto
  tab.press("escape")
  wait(300ms)
  expect framing_of(tab).power > 1
  wait(1s)
  choose(tab, :thing(:moon))
  wait(500ms)
  expect tab.is_visible("Look closer") and framing_of(tab) == whole_street
}

test "C does nothing without a card, and untying the last streamer ends a close look" {
  set_time_limit(120s)
  tab = open_page("/", start: :held_still)
  tab.press("c")
  choose(tab, otto)
  wait(500ms)
  expect framing_of(tab) == whole_street
  tab.press("c")
  expect tab.is_visible("Whole street") and not tab.is_visible("Look closer")
  wait(2s)
  tab.click("Untie Otto")
  choose(tab, otto)
  wait(1s)
  expect tab.is_visible("Look closer") and framing_of(tab) == whole_street
  tab.click("Help")
  expect tab.has_text(css("dialog"), "“Look closer”, on the card")
  expect tab.has_text(css("dialog"), "Look closer, or see the whole street")
}

test "a close look at Ida waits through parties that she's not at, or that the zoom only passes" {
  set_time_limit(180s)
  (tab, ida) = (open_page("/", start: :held_still), Subject.person(:ida))
  tab.click("2007")
  wait(4s)
  choose(tab, ida)
  tab.click("Look closer")
  wait(2s)
  expect_close_on(tab, ida, 2)
  tab.click("2027")
  wait(6s)
  expect laps_in(tab) == 0 and framing_of(tab) == whole_street and tab.is_visible("Whole street")
  tab.click("1947")
  watch_until_lap(tab, 7.99, () => { expect framing_of(tab) == whole_street })
  wait(3s)
  expect_close_on(tab, ida, 8)
  expect_painted(sample(tab), reported_shot(tab, 8), [ida])
}

test "Mr Grimsby's house is framed from beyond the street's edge, and the orchard is doubled" {
  set_time_limit(120s)
  (tab, house) =
    (open_page("/", window: (640, 360), start: :held_still), Subject.building(:quiet_house))
  choose(tab, house)
  tab.click("Look closer")
  wait(2s)
  expect_close_on(tab, house, 0)
  expect_painted(sample(tab), reported_shot(tab, 0), [house])
  picture = sample(tab)
  tab.click("Fold the card")
  for _ in 0..3 {
    wait(100ms)
    expect sample(tab) == picture and tab.texts(css("section")) == ["Mr Grimsby's house"]
  }

  expect_close_on(tab, house, 0)
  choose(tab, :thing(:orchard))
  wait(2s)
  expect_close_on(tab, :thing(:orchard), 0)
  expect_painted(sample(tab), reported_shot(tab, 0), [house, :thing(:orchard)])
}

fn with_the_tortoise(window: WindowSize, year: Str) -> BrowserTab {
  tab = open_page("/", window: window, start: :held_still)
  choose(tab, :thing(:tortoise))
  tab.click(year)
  wait(12s)
  tab.press("c")
  wait(2s)
  tab
}

test "the tortoise's close-up of 1987 is the same, however it's reached" {
  set_time_limit(5m)
  direct = with_the_tortoise((640, 360), "1987")
  expect_close_on(direct, :thing(:tortoise), 4)
  picture = (framing_of(direct), sample(direct))
  direct.close()

  chosen = with_the_tortoise((640, 360), "2027")
  chosen.click("1987")
  wait(9s)
  expect (framing_of(chosen), sample(chosen)) == picture
  chosen.close()

  resized = with_the_tortoise((375, 553), "1947")
  for _ in 0..4 { resized.press("left") }
  wait(9s)
  resized.resize(640, 360)
  wait(200ms)
  expect year(resized) == "1987" and (framing_of(resized), sample(resized)) == picture
}

test "the heading has a backing for just as long as the picture is enlarged" {
  set_time_limit(120s)
  tab = open_page("/", start: :held_still)
  choose(tab, otto)
  for _ in 0..2 {
    tab.press("c")
    for _ in 0..15 {
      wait(100ms)
      expect tab.count(css("header.backed"))
        == (if framing_of(tab) == whole_street { 0 } else { 1 })
    }
  }
}

test "on a phone, the collision is whole from Mabel's card or Otto's, and she's alone in 1957" {
  set_time_limit(180s)
  (tab, mabel) = (open_page("/", window: (390, 800), start: :held_still), Subject.person(:mabel))
  tab.click("1967")
  wait(10s)
  choose(tab, mabel)
  tab.click("Look closer")
  wait(2s)
  expect_close_on(tab, mabel, 6)
  expect_painted(sample(tab), reported_shot(tab, 6), [mabel])
  for button in ["Otto", "Fold the card"] {
    tab.click(button)
    wait(2s)
    expect_close_on(tab, otto, 6)
  }

  choose(tab, mabel)
  tab.click("1957")
  wait(5s)
  expect_close_on(tab, mabel, 7)
  expect framing_of(tab).power.is_near(8.576, 0.001)
}
