import test_tabs { css, open_tab, wait }

with test_tabs

test "the wheel zooms to the party ten years earlier" {
  tab = open_tab("/")
  tab.set_frame_rate(10)
  wait(4s)
  expect tab.texts(css(".year")) == ["2027"]
  tab.scroll_by(css("canvas"), 0, 900)
  wait(3s)
  expect tab.texts(css(".year")) == ["2017"]
}
