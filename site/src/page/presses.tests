// What a tap, a double click and a double tap do, in Chromium.
import test_tabs { BoundingBox, BrowserTab, css, wait }
import ../helpers {
  Device, WindowSize, desktop, framing_of, hold_down, in_window, laps_in, lift, on_picture,
  open_page, press_at,
}
import ../telescope/optics { Point, whole_street }

with test_tabs

test "a tap on the grass or the caption just ties the meadow, though its card opens under it" {
  set_time_limit(120s)
  (x, y) = each((365.0, 430.0), (35.0, 430.0), (200.0, 550.0), (310.0, 520.0))
  tab = open_page("/#1987", window: (390, 664), device: :touch_screen)
  press_at(tab, on_picture(x, y), device: :touch_screen)
  wait(2s)
  expect tab.address() == "/#1987/meadow" and framing_of(tab) == whole_street
  expect tab.texts(css("h3")) == ["The meadow"] and tab.is_visible("Fold the card")
  tab.tap("Untie The meadow")
  expect tab.address() == "/#1987"
}

test "a tap on tonight's caption doesn't begin a follow, and one on its button does" {
  set_time_limit(120s)
  tab = open_page("/", window: (390, 664), device: :touch_screen)
  wait(5s)
  press_at(tab, on_picture(145, 520), device: :touch_screen)
  wait(4s)
  expect laps_in(tab) == 0 and tab.address() == "/#2027/meadow"
  tab.tap("Follow the streamer")
  wait(1s)
  expect laps_in(tab) > 0.1
}

fn middle(box: BoundingBox) -> Point { Point(box.x + box.width / 2, box.y + box.height / 2) }

fn around(point: Point) -> BoundingBox {
  BoundingBox { x: point.x - 2, y: point.y - 2, width: 4, height: 4 }
}

// All that a press could have changed. Only a mouse has a name tag.
fn showing(tab: BrowserTab) -> (Text, List<Text>) {
  (tab.address(), tab.texts(css(".words, .tools, dialog, [aria-pressed=true], button:focus")))
}

// A grid over the picture, the points of it that just miss a control, and the buttons.
fn points_to_press(tab: BrowserTab) -> List<Point> {
  window = tab.bounding_box(css("main"))
  grid = List.filled_by(20, i => {
    Point((F64(i % 5) * 0.21 + 0.08) * window.width, (F64(i) + 0.5) / 20 * window.height)
  })

  controls = tab.bounding_boxes(css("section, nav, .tools, .hint button"))
  near_misses = controls.flat_map(box => {
    [Point(middle(box).x, box.y - 6), Point(middle(box).x, box.y + box.height + 6)]
  })

  on_picture = (grid + near_misses).filter(point => {
    0 < point.y < window.height and not controls.any(control => control.overlaps(around(point)))
  })

  // Folding the card has to come last, since it takes the card's other buttons away.
  on_picture
    + tab.bounding_boxes(css(".words button, .tools button, .years button:nth-of-type(4n)"))
      .reversed()
      .map(middle)
}

// What each of those presses does at an address. The layout is a touch screen's for either device.
fn outcomes(address: Str, window: WindowSize, device: Device) -> List<(Point, (Text, List<Text>))> {
  tab = open_page(address, window: window, device: :touch_screen)
  var found = List<(Point, (Text, List<Text>))>()
  for point in points_to_press(tab) {
    press_at(tab, in_window(tab, point), device: device)
    found.push((point, showing(tab)))
    tab.press("escape")
    tab.visit(address)
  }

  tab.close()
  found
}

test "all over the picture, and on the buttons, a tap does just what a click does" {
  set_time_limit(10m)
  (address, window) = each(("/#2017", (390, 664)), ("/#1977/sea", (667, 331)))
  taps = outcomes(address, window, :touch_screen)
  for i, clicked in outcomes(address, window, :mouse) { expect taps[i] == clicked }
}

// A key changes the page meanwhile. A mouse only presses what it went down on.
test "lifting a finger presses no button that came under it after it went down" {
  set_time_limit(5m)
  (address, key) = each(("/#1957/moon", "right"), ("/#2017/moon", "escape"), ("/#2007", "left"))
  tab = open_page(address, window: (375, 553), device: :touch_screen)
  before = tab.bounding_boxes(css("button"))
  tab.press(key)
  wait(2s)
  appeared = tab.bounding_boxes(css("button")).filter(box => not before.has(box))
  tab.close()
  expect not appeared.is_empty()
  for point in appeared.map(middle) {
    tapped = held_through(address, key, point, :touch_screen)
    expect tapped == held_through(address, key, point, :mouse)
  }
}

fn held_through(address: Str, key: Str, point: Point, device: Device) -> (Text, List<Text>) {
  tab = open_page(address, window: (375, 553), device: :touch_screen)
  hold_down(tab, in_window(tab, point), device)
  tab.press(key)
  wait(2s)
  lift(tab, device)
  shown = showing(tab)
  tab.close()
  shown
}

test "lifting a finger doesn't press a button that has taken on another job since it went down" {
  set_time_limit(120s)
  tab = open_page("/#1957", window: (375, 553), device: :touch_screen)
  tab.tap("Glide")
  tab.finger_down("Stop gliding", 19, 19)
  wait(6s)
  expect tab.is_visible("Glide home")
  tab.finger_up()
  wait(1s)
  expect laps_in(tab).is_near(8, 1e-5)
}

test "a double click on Otto in the list doesn't tie the house behind it, but a later click does" {
  set_time_limit(120s)
  tab = open_page("/#1987", window: desktop)
  tab.click("Who's here")
  otto = middle(tab.bounding_box("Otto"))
  tab.double_click("Otto")
  expect tab.address() == "/#1987/otto" and tab.texts(css("h3")) == ["Otto"]
  wait(1s)
  press_at(tab, in_window(tab, otto))
  expect tab.address() == "/#1987/otto,your-house"
  tab.double_click("Zoom in")
  wait(4s)
  expect laps_in(tab).is_near(6, 1e-5)
}

fn press_twice(tab: BrowserTab, point: Point, device: Device) {
  spot = in_window(tab, point)
  match device {
    :mouse => {
      tab.point_at(spot.target, spot.at.x, spot.at.y)
      tab.double_click(spot.target)
    }
    :touch_screen => {
      press_at(tab, spot, device: device)
      wait(200ms)

      // A finger doesn't come down on the same spot twice.
      press_at(tab, in_window(tab, point + Point(3, -4)), device: device)
    }
  }
}

// What closing a dialog does by each way of pressing it: on its buttons, or beside it, over the
// picture or one of the page's own buttons.
fn closings(device: Device, opener: Str, times: Int) -> List<(Point, (Text, List<Text>))> {
  address = "/#1987/moon"
  tab = open_page(address, window: (900, 520), device: device)
  behind = ["Fold the card", "2027", "Music"].map(label => middle(tab.bounding_box(label)))
  tab.click(opener)
  inside = tab.bounding_boxes(css("dialog .heading button, dialog .subject:nth-child(9n + 1)"))
  panel = tab.bounding_box(css("dialog"))
  beside = (behind + [Point(850, 400)]).filter(point => not panel.overlaps(around(point)))
  var found = List<(Point, (Text, List<Text>))>()
  for point in beside
      + inside.filter(box => box.y + box.height < panel.y + panel.height).map(middle) {
    wait(600ms)
    if times == 2 {
      press_twice(tab, point, device)
    } else {
      press_at(tab, in_window(tab, point), device: device)
      wait(200ms)
    }

    expect tab.count(css("dialog")) == 0
    found.push((point, showing(tab)))
    tab.visit(address)
    tab.click(opener)
  }

  tab.close()
  expect found.size >= 4
  found
}

test "however a double click or tap closes the list or the help, it does just what one press does" {
  set_time_limit(5m)
  (device, opener) = (each(Device.mouse, Device.touch_screen), each("Who's here", "Help"))
  twice = closings(device, opener, 2)
  for i, once in closings(device, opener, 1) { expect twice[i] == once }
}

test "the second half of a double click or tap doesn't close the dialog that the first opened" {
  set_time_limit(120s)
  (device, opener) = (each(Device.mouse, Device.touch_screen), each("Who's here", "Help"))
  tab = open_page("/#1987", window: (1024, 520), device: device)
  press_twice(tab, middle(tab.bounding_box(opener)), device)
  expect tab.count(css("dialog")) == 1
}

test "outside a dialog, two quick presses count as two, even straight after the list has closed" {
  set_time_limit(120s)
  device = each(Device.mouse, Device.touch_screen)
  tab = open_page("/#1987/moon,sea", window: (900, 520), device: device)
  tab.click("Who's here")
  press_at(tab, in_window(tab, middle(tab.bounding_box("Otto"))), device: device)
  wait(200ms)
  press_twice(tab, middle(tab.bounding_box("Untie Otto")), device)
  expect tab.address() == "/#1987/moon"
  press_twice(tab, middle(tab.bounding_box("Zoom in")), device)
  wait(4s)
  expect laps_in(tab).is_near(6, 1e-5)
}

test "two quick presses count as two if the first opens the card and the second is on its button" {
  set_time_limit(120s)
  device = each(Device.mouse, Device.touch_screen)
  tab = open_page("/#1987/meadow", window: (390, 664), device: device)
  closer = middle(tab.bounding_box("Look closer"))
  tab.press("escape")
  press_twice(tab, closer, device)
  expect tab.address() == "/#1987/meadow/closer"
}

test "a tap on the grass counts if it comes a second after one there that closed the list" {
  set_time_limit(120s)
  tab = open_page("/#1987", window: (1024, 768), device: :touch_screen)
  tab.tap("Who's here")
  for address in ["/#1987", "/#1987/meadow"] {
    press_at(tab, in_window(tab, Point(215, 680)), device: :touch_screen)
    expect tab.address() == address and tab.count(css("dialog")) == 0
    wait(1s)
  }
}
