import test_tabs { BrowserTab, css, open_blank_tab, wait }

// The window is 1320 by 820, where a stage's unit is a pixel and its origin is at (660, 205).
pub fn open_party() -> BrowserTab {
  tab = open_blank_tab()
  tab.resize(1320, 820)
  tab.visit("/")
  tab.set_frame_rate(10)
  wait(5s)
  tab
}

pub fn click_at(tab: BrowserTab, x: F64, y: F64) {
  tab.point_at(css("canvas"), x, y)
  tab.pointer_down()
  tab.pointer_up()
}

pub fn year(tab: BrowserTab) -> Text { tab.texts(css(".year")).join("") }
