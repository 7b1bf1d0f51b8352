import test_tabs { BrowserTab, css, open_blank_tab, wait }
import ./history/cast { Subject }
import ./telescope/optics { Framing, Point }

// The sizes in which nothing may hide what you're tracing, with either device.
pub const windows = [
  (640, 360), (800, 360), (844, 390), (375, 553), (1280, 600), (1366, 650),
  (360, 640), (390, 800), (768, 1024), (1024, 768), (1320, 820), (400, 400), (568, 320),
  (390, 664), (667, 331),
]

// Stet's look gives a touch screen larger buttons and text.
pub type Device = mouse | touch_screen

fn open_device(device: Device) -> BrowserTab {
  tab = open_blank_tab(browser: device.name)
  if device == :touch_screen { tab.add_touch_screen() }
  tab
}

// The window is 1320 by 820, where a stage's unit is a pixel and its origin is at (660, 205).
pub fn open_party() -> BrowserTab {
  tab = open_blank_tab()
  tab.resize(1320, 820)
  tab.visit("/")
  tab.set_frame_rate(10)
  wait(5s)
  tab
}

// Less motion skips the opening drift, and holds the dancers at the start of a bar.
pub fn open_still_party(width: Int, height: Int, device: Device = :mouse) -> BrowserTab {
  tab = open_device(device)
  tab.set_reduced_motion(true)
  tab.resize(width, height)
  tab.visit("/")
  tab.set_frame_rate(10)
  wait(300ms)
  tab
}

// This returns before the first frame, and the dancers are moving.
pub fn open_link(
  address: Str,
  width: Int = 500,
  height: Int = 400,
  device: Device = :mouse,
) -> BrowserTab {
  tab = open_device(device)
  tab.resize(width, height)
  tab.visit(address)
  tab.set_frame_rate(10)
  tab
}

pub fn click_at(tab: BrowserTab, x: F64, y: F64) {
  tab.point_at(css("canvas"), x, y)
  tab.pointer_down()
  tab.pointer_up()
}

// This taps whatever is at a point of the window.
pub fn tap_at(tab: BrowserTab, x: F64, y: F64) {
  tab.finger_down(css("main"), x, y)
  tab.finger_up()
}

pub fn choose(tab: BrowserTab, subject: Subject) {
  tab.click("Who's here")
  tab.click(css("dialog button", text: subject.title()))
}

pub fn year(tab: BrowserTab) -> Text { tab.texts(css(".year")).join("") }

// How many laps in the zoom is, by the marker on the bar of nine years.
pub fn laps_in(tab: BrowserTab) -> F64 {
  style = tab.attribute(css(".marker"), "style") else panic("the marker isn't placed")
  percent = style.strip_prefix("left: ")?.strip_suffix("%;")?.to_float()
  (percent else panic("the marker's place isn't a percentage")) * 9 / 100
}

// Which part of the picture the canvas says that it shows.
pub fn framing_of(tab: BrowserTab) -> Framing {
  said = tab.attribute(css("canvas"), "data-framing") else panic("the canvas has no framing")
  [power, x, y] = said.words().list().filter_map(word => word.to_float())
    else panic("a framing has three numbers")
  Framing { power, aim: Point(x, y) }
}
