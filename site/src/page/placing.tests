// The card and the controls keep clear of the streamers' knots, and of each other.
import test_tabs { BoundingBox, BrowserTab, css, wait }
import ../art/stage
import ../drawn
import ../helpers {
  Device, WindowSize, choose, desktop, go_to_party, in_each_window, laps_in, open_page,
}
import ../history/cast { Subject, present_at }
import ../history/laps { Lap }
import ../history/places { Place }
import ../history/stories
import ../history/streamers { thread }
import ../telescope/optics { Eye, Point, Screen }

with test_tabs

// Where a knot is on its party's stage, all through a bar of the waltz.
fn sway_of(subject: Subject, lap: Lap) -> List<Point> {
  List.filled_by(19, beat => {
    piece = stage.piece_of(subject, lap, F64(beat) / 19)
    piece.stance.place(piece.knot)
  })
}

fn obstacles(tab: BrowserTab) -> List<BoundingBox> {
  tab.bounding_boxes(css("section, nav, .thread, .tools button"))
}

fn is_ten_pixels_clear(sway: [Point], boxes: [BoundingBox], window: WindowSize) -> Bool {
  eye = Eye(Screen(F64(window.0), F64(window.1)), 0)
  sway.all(point => {
    knot = eye.project(point, 0)
    around = BoundingBox { x: knot.x - 10, y: knot.y - 10, width: 20, height: 20 }
    not boxes.any(obstacle => obstacle.overlaps(around))
  })
}

test "on a sideways phone, the bakery's line can be read and its knot is clear, at every party" {
  set_time_limit(5m)
  (tab, bakery) =
    (open_page("/", window: (640, 360), start: :held_still), Subject.building(:bakery))
  choose(tab, bakery)
  tab.click("Follow the streamer")
  for lap in 0..=7 {
    for _ in 0..8 {
      if laps_in(tab) < F64(lap) - 1e-4 { wait(1s) }
    }

    expect laps_in(tab).is_near(F64(lap), 1e-4)
    expect tab.texts(css(".line")).first() == stories.line(bakery, lap)
    line = tab.bounding_box(css(".line"))
    expect 0 < line.x < 640 - line.width and 0 < line.y < 360 - line.height
    expect not tab.bounding_boxes(css("header, nav, .tools")).any(other => other.overlaps(line))
    expect (lap, is_ten_pixels_clear(sway_of(bakery, lap), obstacles(tab), (640, 360)))
      == (lap, true)
  }

  expect tab.is_visible("It begins here")
}

// Opens a link on a touch screen, and checks that its knot is clear and its line can be read.
fn open_clear(fragment: Str, window: WindowSize) -> BrowserTab {
  place = Place.read(fragment) else panic("the link has no year")
  (subject, lap) = (place.tied.subjects[0], place.lap)
  tab = open_page("/#{fragment}", window: window, device: :touch_screen)
  expect is_ten_pixels_clear(sway_of(subject, lap), obstacles(tab), window)
  expect tab.texts(css(".line")).first() == stories.line(subject, lap)
  line = tab.bounding_box(css(".line"))
  expect 0 < line.x < F64(window.0) - line.width and 0 < line.y < F64(window.1) - line.height
  expect not tab.bounding_boxes(css("header, nav, .tools")).any(other => other.overlaps(line))
  tab
}

test "on a small phone, the card leaves the beginning that it tells of clear" {
  set_time_limit(120s)
  link = each("1947/express-the-tortoise", "1947/meadow", "1977/sea", "1977/mr-grimsbys-house")
  tab = open_clear(link, (375, 553))
  expect tab.is_visible("It begins here")
  tab.tap("Look closer")
  expect tab.address() == "/#{link}/closer"
}

test "on a sideways phone, the tools leave the moon and the kite clear" {
  set_time_limit(120s)
  _ = open_clear(each("2027/moon", "2027/red-kite"), each((568, 320), (667, 331)))
}

test "on a square touch screen, the card leaves the teapot clear" {
  set_time_limit(120s)
  _ = open_clear("1977/teapot", (400, 400))
}

// Those at a party whose own open card, or a control, comes too near their knot.
fn covered_at(lap: Lap, device: Device) -> List<(Subject, WindowSize)> {
  tab = open_page("/", device: device, start: :held_still)
  go_to_party(tab, lap)
  var covered = List<(Subject, WindowSize)>()
  for subject in present_at(lap) {
    choose(tab, subject)
    sway = sway_of(subject, lap)
    for window, boxes in in_each_window(tab, () => obstacles(tab)) {
      if not is_ten_pixels_clear(sway, boxes, window) { covered.push((subject, window)) }
    }
  }

  covered
}

// slow/knots.sh tries every party.
test "each open card and the controls leave its own subject's knot clear" {
  set_time_limit(10m)
  expect covered_at(each(0, 5), each(Device.mouse, Device.touch_screen)) == []
}

test "the orchard's card is folded from the keyboard along the way, and leaves all of 1977 clear" {
  set_time_limit(5m)
  tab = open_page("/", window: (800, 360), start: :held_still)
  choose(tab, :thing(:orchard))
  tab.click("Follow the streamer")
  wait(1s)
  tab.press_in("Fold the card", "enter")
  expect tab.is_focused("Open the card") and tab.texts(css("section")) == ["The orchard"]
  wait(32s)
  expect laps_in(tab).is_near(5, 1e-4)
  for subject in present_at(5) {
    is_clear = is_ten_pixels_clear(sway_of(subject, 5), obstacles(tab), (800, 360))
    expect (subject, is_clear) == (subject, true)
  }

  choose(tab, :person(:mabel))
  expect tab.texts(css("section")) == ["Mabel"]
  tab.press_in("Open the card", "space")
  expect tab.texts(css(".line")).first() == stories.line(:person(:mabel), 5)
}

// Everywhere that each subject's knot goes, at all of its parties.
fn all_sways() -> Map<Subject, List<Point>> {
  Map.of(cast.subjects, it => (it, thread(it).flat_map(lap => sway_of(it, lap))))
}

fn covered_among(
  sways: Map<Subject, List<Point>>,
  boxes: [BoundingBox],
  window: WindowSize,
) -> List<Subject> {
  sways.filter((_, sway) => not is_ten_pixels_clear(sway, boxes, window)).keys()
}

test "whoever's name it has, a folded card and the controls leave every knot of every party clear" {
  set_time_limit(10m)
  sways = all_sways()
  tab = open_page("/", device: each(Device.mouse, Device.touch_screen), start: :held_still)
  tab.click("the old couple")
  tab.click("Fold the card")

  // This party has the longest title, and all the longest names.
  tab.click("2007")
  wait(4s)
  for subject in present_at(2) {
    choose(tab, subject)
    for window, boxes in in_each_window(tab, () => obstacles(tab)) {
      expect (subject, window, covered_among(sways, boxes, window)) == (subject, window, [])
    }
  }
}

test "on an upright phone, a tablet or a desktop, no control hides where a streamer is tied" {
  set_time_limit(120s)
  (tab, sways) = (open_page("/", start: :held_still), all_sways())
  tab.click("the old couple")
  for window in [(360, 640), (390, 800), (768, 1024), (1024, 768), desktop] {
    tab.resize(window.0, window.1)
    expect (window, covered_among(sways, obstacles(tab), window)) == (window, [])
  }
}

// Each window's buttons, with the fullest kind of card.
fn buttons_with(device: Device, selector: Str) -> Map<WindowSize, List<BoundingBox>> {
  tab = open_page("/#1947/express-the-tortoise", device: device)
  in_each_window(tab, () => tab.bounding_boxes(css(selector)))
}

test "no button is smaller on a touch screen than with a mouse, or lies over another" {
  set_time_limit(120s)
  clicked = buttons_with(:mouse, "button")
  for window, tapped in buttons_with(:touch_screen, "button") {
    for j, box in tapped {
      is_as_large =
        box.width >= clicked[window][j].width and box.height >= clicked[window][j].height
      expect (window, j, is_as_large) == (window, j, true)
      expect (window, j, tapped.count(other => other.overlaps(box))) == (window, j, 1)
    }
  }
}

test "in every window, the card's own buttons are a third taller for a finger" {
  set_time_limit(120s)
  clicked = buttons_with(:mouse, ".title button, .onward button")
  for window, tapped in buttons_with(:touch_screen, ".title button, .onward button") {
    for j, box in tapped { expect box.height >= clicked[window][j].height * 4 / 3 }
  }
}

test "on a phone, the card, the years and the tools keep out of each other's way" {
  set_time_limit(120s)
  tab = open_page("/", window: desktop, start: :after_drift)
  (width, height) = each((360, 640), (800, 360), (400, 400))
  tab.resize(width, height)
  tab.click("the old couple")
  (story, years, tools) = (
    tab.bounding_box(css("section")),
    tab.bounding_box(css("nav")),
    tab.bounding_box(css(".tools")),
  )
  expect not story.overlaps(years) and not story.overlaps(tools)
  expect not tab.overflows_horizontally(css("nav"))
}

// Whether the card is clear of the middle of your head, in a window of this size.
fn shows_your_head(tab: BrowserTab, width: Int, height: Int) -> Bool {
  tab.resize(width, height)
  ears = drawn.colored(:person(:you), drawn.when(:person(:you), "gone pink"), "#ff5f8a")
  head = Eye(Screen(F64(width), F64(height)), 0).project(drawn.middle_of(ears), 0)
  spot = BoundingBox { x: head.x, y: head.y, width: 1, height: 1 }
  not tab.bounding_box(css("section")).overlaps(spot)
}

test "the card doesn't hide your head in a window that's all but square" {
  set_time_limit(120s)
  tab = open_page("/", start: :held_still)
  tab.click("the old couple")
  expect shows_your_head(tab, 705, 700)
}

test "the card doesn't hide your head on a phone, or in any window of 640 pixels or more each way" {
  set_time_limit(120s)
  tab = open_page("/", start: :held_still)
  tab.click("the old couple")

  // The styles change at a square, and at 1056 pixels.
  sides = [640, 641, 800, 801, 1056, 1057]
  large = sides.flat_map(width => sides.map(height => (width, height)))
  for (width, height) in large + [(360, 640), (640, 360), (390, 800), (800, 390)] {
    expect (width, height, shows_your_head(tab, width, height)) == (width, height, true)
  }
}
