// What the tests of a close look share. They go by the framing that the canvas reports, and
// closer.tests checks that against its pixels.
import test_tabs { BrowserTab, css, wait }
import ../drawn
import ../helpers { framing_of, laps_in }
import ../history/cast { Subject }
import ../history/laps { Lap }
import ../telescope/bounds { Bounds }
import ../telescope/close_up
import ../telescope/frame { Shot }
import ../telescope/optics { Screen, whole_street }
import ../telescope/zoom { one_lap }

pub fn screen_of(tab: BrowserTab) -> Screen {
  canvas = tab.bounding_box(css("canvas"))
  Screen(canvas.width, canvas.height).framed(framing_of(tab))
}

// What the canvas should show, if the framing that it reports is true.
pub fn reported_shot(tab: BrowserTab, lap: Lap) -> Shot {
  Shot { screen: screen_of(tab), depth: lap * one_lap }
}

pub fn covers_of(tab: BrowserTab) -> List<Bounds> {
  tab.bounding_boxes(css("header, section, nav, .thread, .tools button")).map(box => {
    Bounds { left: box.x, top: box.y, right: box.x + box.width, bottom: box.y + box.height }
  })
}

pub fn expect_close_on(tab: BrowserTab, subject: Subject, lap: Lap) {
  expect laps_in(tab).is_near(F64(lap), 1e-5)
  faults = close_up.faults(subject, drawn.spans_of(subject, lap), screen_of(tab), covers_of(tab))
  expect (subject, lap, faults) == (subject, lap, [])
}

// This returns one frame after the view has closed in.
pub fn wait_until_steady(tab: BrowserTab) {
  loop {
    before = framing_of(tab)
    wait(100ms)
    if before != whole_street and framing_of(tab) == before { return }
  }
}
