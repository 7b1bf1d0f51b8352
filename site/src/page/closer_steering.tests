// Gestures, keys and stops while looking closer, when the zoom only rests on parties.
import test_tabs { BrowserTab, css, wait }
import ../helpers { choose, framing_of, laps_in, open_page }
import ../history/cast { Subject }
import ../telescope/optics { whole_street }
import ./close_up_checks { expect_close_on }
import ./pixels { sample }

with test_tabs

const otto = Subject.person(:otto)

fn close_on_mabel_in_2017() -> BrowserTab {
  tab = open_page("/", start: :held_still)
  choose(tab, :person(:mabel))
  tab.click("2017")
  tab.click("Look closer")
  wait(4s)
  expect_close_on(tab, :person(:mabel), 1)
  tab
}

test "a scroll carries on to the next party or settles back, and beyond tonight ends the look" {
  set_time_limit(180s)
  tab = close_on_mabel_in_2017()
  for pixels in [100.0, 22.5] {
    tab.scroll_by(css("canvas"), 0, pixels)
    wait(4.5s)
    expect_close_on(tab, :person(:mabel), 2)
  }

  tab.click("2027")
  wait(5s)
  tab.scroll_by(css("canvas"), 0, -100)
  wait(3s)
  expect tab.is_visible("Look closer") and framing_of(tab) == whole_street

  // The marker stops at tonight, so this finds how far out it was by going back in.
  tab.scroll_by(css("canvas"), 0, 400)
  wait(3s)
  expect laps_in(tab).is_near(1.0 / 3, 1e-4)
}

test "a drag or a pinch stays where it's held, and carries on once it's over" {
  set_time_limit(180s)
  (tab, ending) = (close_on_mabel_in_2017(), each("lift", "cancel", "pinch"))
  tab.finger_down(css("canvas"), 100, 200)
  if ending == "pinch" {
    tab.finger_down(css("canvas"), 200, 200, finger: 2)
    tab.finger_move(css("canvas"), 170, 200, finger: 2)
    tab.finger_up(finger: 2)
  } else {
    tab.finger_move(css("canvas"), 100, 320)
    tab.finger_move(css("canvas"), 100, 319)
  }

  wait(2.5s)
  expect laps_in(tab).is_near(0.7, 0.03) and framing_of(tab) == whole_street
  if ending == "cancel" { tab.cancel_touch() } else { tab.finger_up() }
  wait(4s)
  expect_close_on(tab, :person(:mabel), 0)
}

test "C from between two years settles on the one that's shown, and pressing it never jumps" {
  set_time_limit(180s)
  tab = open_page("/", start: :held_still)
  choose(tab, otto)
  for _ in 0..2 {
    tab.scroll_by(css("canvas"), 0, 630)
    wait(2.5s)
  }

  expect laps_in(tab).is_near(1.4, 1e-4)
  tab.press("c")
  wait(4s)
  expect_close_on(tab, otto, 1)
  picture = sample(tab)
  var last = framing_of(tab), widest = last.power
  tab.set_frame_rate(50)
  for count in 0..130 {
    if count < 60 and count % 15 == 0 { tab.press("c") }
    expect framing_of(tab) == last
    wait(20ms)
    next = framing_of(tab)
    expect (next.power / last.power).is_near(1, 0.08) and (next.aim - last.aim).length() < 0.01
    last = next
    widest = min(widest, next.power)
  }

  expect widest < last.power / 2 and sample(tab) == picture
}

test "C doesn't stop a glide or a follow, and stopping one settles on the year that's shown" {
  set_time_limit(180s)
  tab = open_page("/", start: :held_still)
  choose(tab, otto)
  (start, stop) = each(("Glide", "Stop gliding"), ("Follow the streamer", "Stop here"))
  tab.click(start)
  for _ in 0..3 {
    wait(500ms)
    tab.press("c")
  }

  expect 0.4 < laps_in(tab) < 0.5
  tab.click(stop)
  wait(4.5s)
  expect_close_on(tab, otto, 0)
}
