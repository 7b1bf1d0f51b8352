// What the tests of the page share, to open it, work it and read it back.
import test_tabs { BrowserTab, css, open_blank_tab, wait }
import ./history/cast { Subject }
import ./history/laps { Lap, year_of }
import ./telescope/optics { Framing, Point }

pub type WindowSize = (Int, Int)

// Here a stage's unit is a pixel, and its origin is at (660, 205).
pub const desktop: WindowSize = (1320, 820)

// The sizes in which nothing may hide what you're tracing, with either device.
pub const windows: List<WindowSize> = [
  (640, 360), (800, 360), (844, 390), (375, 553), (1280, 600), (1366, 650),
  (360, 640), (390, 800), (768, 1024), (1024, 768), (1320, 820), (400, 400), (568, 320),
  (390, 664), (667, 331),
]

// Stet's look gives a touch screen larger buttons and text.
pub type Device = mouse | touch_screen

// How far along a visit is when a test takes it over.
// - at_once: the first frame is still to come, and the dancers will move.
// - after_drift: the plain address has drifted in to tonight's party, and they're moving.
// - held_still: the device asks for less motion, so there's no drift, and they're held at the start
//   of a bar.
pub type Start = at_once | after_drift | held_still

// A small window is the quickest to paint.
pub fn open_page(
  address: Str,
  window: WindowSize = (500, 400),
  device: Device = :mouse,
  start: Start = :at_once,
) -> BrowserTab {
  tab = open_blank_tab(browser: device.name)
  if device == :touch_screen { tab.add_touch_screen() }
  if start == :held_still { tab.set_reduced_motion(true) }
  tab.resize(window.0, window.1)
  tab.visit(address)
  tab.set_frame_rate(10)
  if start == :after_drift { wait(5s) }
  if start == :held_still { wait(300ms) }
  tab
}

// A point of an element, as a step has to be given it. The step fails if anything else is there.
pub data Spot { target: Text, at: Point }

pub fn on_picture(x: F64, y: F64) -> Spot { Spot { target: css("canvas"), at: Point(x, y) } }

// Whatever is at a point of the window. An open dialog's backdrop is part of it.
pub fn in_window(tab: BrowserTab, point: Point) -> Spot {
  target = css(if tab.count(css("dialog")) > 0 { "dialog" } else { "main" })
  box = tab.bounding_box(target)
  Spot { target, at: point - Point(box.x, box.y) }
}

// This is a click or a tap. A tab that has a touch screen can take either.
pub fn press_at(tab: BrowserTab, spot: Spot, device: Device = :mouse) {
  hold_down(tab, spot, device)
  lift(tab, device)
}

pub fn hold_down(tab: BrowserTab, spot: Spot, device: Device) {
  match device {
    :touch_screen => tab.finger_down(spot.target, spot.at.x, spot.at.y)
    :mouse => {
      tab.point_at(spot.target, spot.at.x, spot.at.y)
      tab.pointer_down()
    }
  }
}

pub fn lift(tab: BrowserTab, device: Device) {
  match device {
    :touch_screen => tab.finger_up()
    :mouse => tab.pointer_up()
  }
}

pub fn choose(tab: BrowserTab, subject: Subject) {
  tab.click("Who's here")
  tab.click(css("dialog button", text: subject.title()))
}

pub fn year(tab: BrowserTab) -> Text { tab.texts(css(".year")).join("") }

// How many laps in the zoom is, by the marker on the bar of nine years.
pub fn laps_in(tab: BrowserTab) -> F64 {
  style = tab.attribute(css(".marker"), "style") else panic("the marker isn't placed")
  percent = style.strip_prefix("left: ")?.strip_suffix("%;")?.to_float()
  (percent else panic("the marker's place isn't a percentage")) * 9 / 100
}

// Lets time pass until the zoom has come this far in.
pub fn wait_for_lap(tab: BrowserTab, laps: F64, step: Duration = 100ms) {
  watch_until_lap(tab, laps, () => {}, step: step)
}

// The same, with a check before each step of the way.
pub fn watch_until_lap(tab: BrowserTab, laps: F64, check: fn(), step: Duration = 100ms) {
  while laps_in(tab) < laps - 1e-5 {
    check()
    wait(step)
  }
}

// Goes there from tonight by the timeline, and waits until the zoom is at rest.
pub fn go_to_party(tab: BrowserTab, lap: Lap) {
  tab.click(css("nav button", text: "{year_of(lap)}"))
  wait(2s + 1.3s * lap)
  expect laps_in(tab).is_near(F64(lap), 1e-4)
}

// Gives the tab each size of `windows` in turn, and returns what `look` finds in each. Unless it's
// painted, the tab is hidden meanwhile. It's still laid out then, and is resized far sooner.
pub fn in_each_window<T>(
  tab: BrowserTab,
  look: fn() -> T,
  is_painted: Bool = false,
) -> Map<WindowSize, T> {
  if not is_painted { tab.hide() }
  var found = Map<WindowSize, T>()
  for window in windows {
    tab.resize(window.0, window.1)
    if is_painted { wait(100ms) }
    found[window] = look()
  }

  if not is_painted { tab.show() }
  found
}

// Which part of the picture the canvas says that it shows.
pub fn framing_of(tab: BrowserTab) -> Framing {
  said = tab.attribute(css("canvas"), "data-framing") else panic("the canvas has no framing")
  [power, x, y] = said.words().list().filter_map(word => word.to_float())
    else panic("a framing has three numbers")
  Framing { power, aim: Point(x, y) }
}
