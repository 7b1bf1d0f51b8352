// Looking closer, in Chromium.
import test_tabs { BrowserTab, TestColor, css, wait }
import ../art/colors { ink }
import ../art/looks { look_of }
import ../drawn
import ../helpers {
  Device, WindowSize, choose, desktop, framing_of, in_each_window, laps_in, on_picture, open_page,
  press_at, travel_to, wait_for_lap, watch_until_lap, windows, year,
}
import ../history/cast { Person, Subject, Thing, present_at }
import ../history/laps { Lap, year_of }
import ../telescope/bounds { Bounds }
import ../telescope/close_up
import ../telescope/frame { Shot }
import ../telescope/optics { Point, Screen, whole_street }
import ../telescope/zoom { one_lap }
import ./plain_painter { opaque }
import ./pixels { expect_painted, pixels_at, sample }

with test_tabs

const otto = Subject.person(:otto)

fn screen_of(tab: BrowserTab) -> Screen {
  canvas = tab.bounding_box(css("canvas"))
  Screen(canvas.width, canvas.height).framed(framing_of(tab))
}

fn covered(tab: BrowserTab) -> List<Bounds> {
  tab.bounding_boxes(css("header, section, nav, .thread, .tools button")).map(box => {
    Bounds { left: box.x, top: box.y, right: box.x + box.width, bottom: box.y + box.height }
  })
}

fn expect_close_on(tab: BrowserTab, subject: Subject, lap: Lap) {
  expect laps_in(tab).is_near(F64(lap), 1e-5)
  faults = close_up.faults(subject, drawn.spans_of(subject, lap), screen_of(tab), covered(tab))
  expect (subject, lap, faults) == (subject, lap, [])
}

// The other tests go by the framing that the canvas reports, and `expect_painted` ties this to its
// pixels.
fn reported_shot(tab: BrowserTab, lap: Lap) -> Shot {
  Shot { screen: screen_of(tab), depth: lap * one_lap }
}

// A point between someone's eyes and their mouth, in the window.
fn face_of(tab: BrowserTab, person: Person, lap: Lap) -> Point {
  head = drawn.colored(:person(person), lap, look_of(person).skin).last() else panic("no head")
  screen = screen_of(tab)
  screen.origin + (drawn.middle_of([head]) + Point(0, head.size / 7)) * screen.unit
}

fn shows_face(tab: BrowserTab, person: Person, lap: Lap) -> Bool {
  face = face_of(tab, person, lap)
  tab.color_at(css("canvas"), face.x, face.y) == opaque(look_of(person).skin)
}

test "on a phone, Dot is large and clear within two seconds, and the view holds while they dance" {
  set_time_limit(120s)
  tab = open_page("/", window: (390, 800), start: :held_still)
  choose(tab, :person(:dot))
  tab.click("Hold still")
  tab.click("Look closer")
  wait(1.8s)
  expect_close_on(tab, :person(:dot), 0)
  expect shows_face(tab, :dot, 0) and shows_face(tab, :wren, 0)
  pavement = List.filled_by(8, i => Point(260 + F64(i) * 16, 520))
  (first, paving) = (framing_of(tab), pixels_at(tab, pavement))
  for _ in 0..18 {
    wait(100ms)
    expect framing_of(tab) == first and pixels_at(tab, pavement) == paving
  }
}

test "the tag and clicks go by the close-up, which swings to each new subject and back" {
  set_time_limit(180s)
  tab = open_page("/", window: desktop, start: :held_still)
  choose(tab, otto)
  tab.click("Look closer")
  wait(2s)
  expect_painted(sample(tab), reported_shot(tab, 0), [otto])
  (on_otto, mabel) = (sample(tab), face_of(tab, :mabel, 0))
  tab.point_at(css("canvas"), mabel.x, mabel.y)
  wait(200ms)
  expect tab.texts(css(".name-tag")) == ["Mabel, 2027"]
  press_at(tab, on_picture(mabel.x, mabel.y))
  wait(2s)
  expect_close_on(tab, :person(:mabel), 0)
  expect sample(tab) != on_otto
  tab.click("Untie Mabel")
  wait(2s)
  expect sample(tab) == on_otto
  tab.press("escape")
  wait(300ms)
  expect framing_of(tab).power > 1
  wait(1s)
  choose(tab, :thing(:moon))
  wait(500ms)
  expect tab.is_visible("Look closer") and framing_of(tab) == whole_street
}

test "C does nothing without a card, and untying the last streamer ends a close look" {
  set_time_limit(120s)
  tab = open_page("/", start: :held_still)
  tab.press("c")
  choose(tab, otto)
  wait(500ms)
  expect framing_of(tab) == whole_street
  tab.press("c")
  expect tab.is_visible("Whole street") and not tab.is_visible("Look closer")
  wait(2s)
  tab.click("Untie Otto")
  choose(tab, otto)
  wait(1s)
  expect tab.is_visible("Look closer") and framing_of(tab) == whole_street
  tab.click("Help")
  expect tab.has_text(css("dialog"), "“Look closer”, on the card")
  expect tab.has_text(css("dialog"), "Look closer, or see the whole street")
}

test "a close look at Ida waits through parties that she's not at, or that the zoom only passes" {
  set_time_limit(180s)
  (tab, ida) = (open_page("/", start: :held_still), Subject.person(:ida))
  tab.click("2007")
  wait(4s)
  choose(tab, ida)
  tab.click("Look closer")
  wait(2s)
  expect_close_on(tab, ida, 2)
  tab.click("2027")
  wait(6s)
  expect laps_in(tab) == 0 and framing_of(tab) == whole_street and tab.is_visible("Whole street")
  tab.click("1947")
  watch_until_lap(tab, 7.99, () => { expect framing_of(tab) == whole_street })
  wait(3s)
  expect_close_on(tab, ida, 8)
  expect_painted(sample(tab), reported_shot(tab, 8), [ida])
}

test "Mr Grimsby's house is framed from beyond the street's edge, and the orchard is doubled" {
  set_time_limit(120s)
  (tab, house) =
    (open_page("/", window: (640, 360), start: :held_still), Subject.building(:quiet_house))
  choose(tab, house)
  tab.click("Look closer")
  wait(2s)
  expect_close_on(tab, house, 0)
  expect_painted(sample(tab), reported_shot(tab, 0), [house])
  picture = sample(tab)
  tab.click("Fold the card")
  for _ in 0..3 {
    wait(100ms)
    expect sample(tab) == picture and tab.texts(css("section")) == ["Mr Grimsby's house"]
  }

  expect_close_on(tab, house, 0)
  choose(tab, :thing(:orchard))
  wait(2s)
  expect_close_on(tab, :thing(:orchard), 0)
  expect_painted(sample(tab), reported_shot(tab, 0), [house, :thing(:orchard)])
}

fn with_the_tortoise(window: WindowSize, year: Str) -> BrowserTab {
  tab = open_page("/", window: window, start: :held_still)
  choose(tab, :thing(:tortoise))
  tab.click(year)
  wait(12s)
  tab.press("c")
  wait(2s)
  tab
}

test "the tortoise's close-up of 1987 is the same, however it's reached" {
  set_time_limit(5m)
  direct = with_the_tortoise((640, 360), "1987")
  expect_close_on(direct, :thing(:tortoise), 4)
  picture = (framing_of(direct), sample(direct))
  direct.close()

  chosen = with_the_tortoise((640, 360), "2027")
  chosen.click("1987")
  wait(9s)
  expect (framing_of(chosen), sample(chosen)) == picture
  chosen.close()

  resized = with_the_tortoise((375, 553), "1947")
  for _ in 0..4 { resized.press("left") }
  wait(9s)
  resized.resize(640, 360)
  wait(200ms)
  expect year(resized) == "1987" and (framing_of(resized), sample(resized)) == picture
}

test "nor does a close-up depend on a folded card, other streamers or what the buttons say" {
  set_time_limit(180s)
  window = each((568, 320), (375, 553))
  tab = open_page(
    "/",
    window: window,
    device: each(Device.mouse, Device.touch_screen),
    start: :held_still,
  )
  choose(tab, :person(:pip))
  tab.click("2007")
  wait(4s)
  tab.press("c")
  wait(2s)
  first = framing_of(tab)
  for subject in [otto, :thing(:moon), :person(:pip)] { choose(tab, subject) }
  tab.click("2017")
  wait(3s)
  tab.click("Follow the streamer")
  wait(6s)
  expect framing_of(tab) == first
  tab.click("Fold the card")
  for _ in 0..2 {
    tab.press("c")
    wait(2s)
  }

  expect framing_of(tab) == first
}

test "the heading has a backing for just as long as the picture is enlarged" {
  set_time_limit(120s)
  tab = open_page("/", start: :held_still)
  choose(tab, otto)
  for _ in 0..2 {
    tab.press("c")
    for _ in 0..15 {
      wait(100ms)
      expect tab.count(css("header.backed"))
        == (if framing_of(tab) == whole_street { 0 } else { 1 })
    }
  }
}

fn close_on_mabel_in_2017() -> BrowserTab {
  tab = open_page("/", start: :held_still)
  choose(tab, :person(:mabel))
  tab.click("2017")
  tab.click("Look closer")
  wait(4s)
  expect_close_on(tab, :person(:mabel), 1)
  tab
}

test "a scroll carries on to the next party or settles back, and beyond tonight ends the look" {
  set_time_limit(180s)
  tab = close_on_mabel_in_2017()
  for pixels in [100.0, 22.5] {
    tab.scroll_by(css("canvas"), 0, pixels)
    wait(4.5s)
    expect_close_on(tab, :person(:mabel), 2)
  }

  tab.click("2027")
  wait(5s)
  tab.scroll_by(css("canvas"), 0, -100)
  wait(3s)
  expect tab.is_visible("Look closer") and framing_of(tab) == whole_street

  // The marker stops at tonight, so this finds how far out it was by going back in.
  tab.scroll_by(css("canvas"), 0, 400)
  wait(3s)
  expect laps_in(tab).is_near(1.0 / 3, 1e-4)
}

test "a drag or a pinch stays where it's held, and carries on once it's over" {
  set_time_limit(180s)
  (tab, ending) = (close_on_mabel_in_2017(), each("lift", "cancel", "pinch"))
  tab.finger_down(css("canvas"), 100, 200)
  if ending == "pinch" {
    tab.finger_down(css("canvas"), 200, 200, finger: 2)
    tab.finger_move(css("canvas"), 170, 200, finger: 2)
    tab.finger_up(finger: 2)
  } else {
    tab.finger_move(css("canvas"), 100, 320)
    tab.finger_move(css("canvas"), 100, 319)
  }

  wait(2.5s)
  expect laps_in(tab).is_near(0.7, 0.03) and framing_of(tab) == whole_street
  if ending == "cancel" { tab.cancel_touch() } else { tab.finger_up() }
  wait(4s)
  expect_close_on(tab, :person(:mabel), 0)
}

test "C from between two years settles on the one that's shown, and pressing it never jumps" {
  set_time_limit(180s)
  tab = open_page("/", start: :held_still)
  choose(tab, otto)
  for _ in 0..2 {
    tab.scroll_by(css("canvas"), 0, 630)
    wait(2.5s)
  }

  expect laps_in(tab).is_near(1.4, 1e-4)
  tab.press("c")
  wait(4s)
  expect_close_on(tab, otto, 1)
  picture = sample(tab)
  var last = framing_of(tab), widest = last.power
  tab.set_frame_rate(50)
  for count in 0..130 {
    if count < 60 and count % 15 == 0 { tab.press("c") }
    expect framing_of(tab) == last
    wait(20ms)
    next = framing_of(tab)
    expect (next.power / last.power).is_near(1, 0.08) and (next.aim - last.aim).length() < 0.01
    last = next
    widest = min(widest, next.power)
  }

  expect widest < last.power / 2 and sample(tab) == picture
}

test "C doesn't stop a glide or a follow, and stopping one settles on the year that's shown" {
  set_time_limit(180s)
  tab = open_page("/", start: :held_still)
  choose(tab, otto)
  (start, stop) = each(("Glide", "Stop gliding"), ("Follow the streamer", "Stop here"))
  tab.click(start)
  for _ in 0..3 {
    wait(500ms)
    tab.press("c")
  }

  expect 0.4 < laps_in(tab) < 0.5
  tab.click(stop)
  wait(4.5s)
  expect_close_on(tab, otto, 0)
}

test "following Otto closely frames him for each pause, and passes your ear between" {
  set_time_limit(10m)
  tab = open_page("/", window: desktop, start: :held_still)
  tab.click("the old couple")
  tab.click("Look closer")
  wait(2s)
  expect_close_on(tab, otto, 0)
  tab.click("Follow the streamer")
  for lap in 1..=6 {
    // Your head is alongside at 0.65 of a lap.
    wait_for_lap(tab, F64(lap) - 0.5)
    watch_until_lap(tab, F64(lap), () => { expect framing_of(tab) == whole_street })
    wait_until_steady(tab)
    expect_close_on(tab, otto, lap)
    if lap < 6 { expect (lap, 2400 <= steady_ms(tab) <= 2500) == (lap, true) }
  }

  tab.click("Whole street")
  wait(1s)
  expect framing_of(tab) == whole_street and tab.is_visible("Back to tonight")
  expect_painted(sample(tab), reported_shot(tab, 6), [:person(:mabel), otto])
}

// This returns one frame after the view has closed in.
fn wait_until_steady(tab: BrowserTab) {
  loop {
    before = framing_of(tab)
    wait(100ms)
    if before != whole_street and framing_of(tab) == before { return }
  }
}

// How much longer it is until a frame shows that the view has moved.
fn steady_ms(tab: BrowserTab) -> Int {
  var ms = 0
  before = framing_of(tab)
  while framing_of(tab) == before {
    wait(100ms)
    ms += 100
  }

  ms
}

test "looking closer late in a follow's pause gives the close-up a whole pause of its own" {
  set_time_limit(120s)
  tab = open_page("/", start: :held_still)
  choose(tab, otto)
  tab.click("Follow the streamer")
  wait_for_lap(tab, 1)
  wait(2s)
  tab.press("c")
  wait_until_steady(tab)
  expect_close_on(tab, otto, 1)
  expect 2400 <= steady_ms(tab) <= 2500
}

test "following the old couple as they dance, Otto is alone in 1977, and 1967 has the collision" {
  set_time_limit(5m)
  tab = open_page("/", window: desktop, start: :held_still)
  tab.click("the old couple")
  tab.click("Hold still")
  tab.click("1987")
  wait(7s)
  tab.click("Look closer")
  tab.click("Follow the streamer")
  wait_for_lap(tab, 5)
  wait_until_steady(tab)
  expect_close_on(tab, otto, 5)
  expect framing_of(tab).power.is_near(4.786, 0.001)
  wait_for_lap(tab, 6)
  wait_until_steady(tab)
  expect_close_on(tab, otto, 6)
  first = framing_of(tab)

  // In this window her card leaves the same room as his, so there's nowhere to swing to.
  for count in 0..36 {
    if count == 18 { tab.click("Mabel") }
    wait(100ms)
    expect framing_of(tab) == first
  }
}

test "on a phone, the collision is whole from Mabel's card or Otto's, and she's alone in 1957" {
  set_time_limit(180s)
  (tab, mabel) = (open_page("/", window: (390, 800), start: :held_still), Subject.person(:mabel))
  tab.click("1967")
  wait(10s)
  choose(tab, mabel)
  tab.click("Look closer")
  wait(2s)
  expect_close_on(tab, mabel, 6)
  expect_painted(sample(tab), reported_shot(tab, 6), [mabel])
  for button in ["Otto", "Fold the card"] {
    tab.click(button)
    wait(2s)
    expect_close_on(tab, otto, 6)
  }

  choose(tab, mabel)
  tab.click("1957")
  wait(5s)
  expect_close_on(tab, mabel, 7)
  expect framing_of(tab).power.is_near(8.576, 0.001)
}

fn color_on_stage(tab: BrowserTab, point: Point) -> TestColor {
  screen = screen_of(tab)
  at = screen.origin + point * screen.unit
  tab.color_at(css("canvas"), at.x, at.y)
}

fn expect_tied_on(tab: BrowserTab, subject: Subject, lap: Lap) {
  expect color_on_stage(tab, drawn.knot_of(subject, lap)) == opaque(subject.color())
  pixels = drawn.knot_miss(subject, lap) * screen_of(tab).unit
  expect (subject, lap, max(pixels, 5.0)) == (subject, lap, 5.0)
}

test "the great tree's star is on the apple core, however closely you look, and the pip shows" {
  set_time_limit(180s)
  (tab, tree) = (open_page("/", window: desktop, start: :held_still), Subject.thing(:tree))
  choose(tab, tree)
  tab.click("Look closer")
  tab.click("1947")
  wait(13s)
  expect_close_on(tab, tree, 8)
  expect_tied_on(tab, tree, 8)
  tab.click("Whole street")
  wait(1s)
  expect framing_of(tab) == whole_street
  expect_tied_on(tab, tree, 8)
  expect color_on_stage(tab, drawn.middle_of(drawn.colored(tree, 8, ink))) == opaque(ink)
}

test "following the tortoise closely, his knot is on him at all nine parties" {
  set_time_limit(10m)
  (tab, tortoise) = (open_page("/", window: desktop, start: :held_still), Subject.thing(:tortoise))
  choose(tab, tortoise)
  tab.click("Look closer")
  for lap in 0..=8 {
    if lap == 1 { tab.click("Follow the streamer") }
    wait_for_lap(tab, F64(lap))
    wait_until_steady(tab)
    expect_close_on(tab, tortoise, lap)
    expect_tied_on(tab, tortoise, lap)
  }
}

test "up close, the orchard, the teapot and the spyglass each have their knot on them" {
  set_time_limit(5m)
  tab = open_page("/", window: desktop, start: :held_still)
  choose(tab, otto)
  tab.click("Look closer")
  for (thing, lap) in [(Thing.orchard, 0), (:teapot, 2), (:teapot, 8), (:telescope, 8)] {
    choose(tab, :thing(thing))
    tab.click(css("nav button", text: "{year_of(lap)}"))
    wait_for_lap(tab, F64(lap))
    wait(2s)
    expect_close_on(tab, :thing(thing), lap)
    expect_tied_on(tab, :thing(thing), lap)
  }
}

data Fault { subject: Subject, window: WindowSize, what: Text }

// What's wrong with the close-ups at a party, in any of the windows, with the card open or folded.
fn faults_at(lap: Lap, device: Device) -> List<Fault> { faults_of(present_at(lap), lap, device) }

fn faults_of(subjects: [Subject], lap: Lap, device: Device) -> List<Fault> {
  tab = open_page("/", window: (400, 400), device: device, start: :held_still)
  tab.click("the old couple")
  tab.press("c")
  travel_to(tab, lap)
  var found = List<Fault>()
  for subject in subjects {
    choose(tab, subject)
    wait(1.3s)
    spans = drawn.spans_of(subject, lap)
    open = in_each_window(tab, () => (screen_of(tab), covered(tab)), is_painted: true)

    // Folding the card mustn't change a close-up, so these go by the open card's framings.
    tab.click("Fold the card")
    folded = in_each_window(tab, () => covered(tab))
    for window, (screen, covers) in open {
      for boxes in [covers, folded[window]] {
        for what in close_up.faults(subject, spans, screen, boxes) {
          found.push(Fault { subject, window, what })
        }
      }
    }

    wait(100ms)
    expect open[windows[windows.size - 1]].0 == screen_of(tab)
    tab.click("Open the card")
  }

  found
}

// slow/close_ups.sh tries every party.
test "each close-up is large and clear, in every window, whether the card is open or folded" {
  set_time_limit(15m)
  expect faults_at(7, each(Device.mouse, Device.touch_screen)) == []
}

test "so is the collision, whichever of its three has the card" {
  set_time_limit(5m)
  expect faults_of(drawn.colliding, 6, each(Device.mouse, Device.touch_screen)) == []
}
