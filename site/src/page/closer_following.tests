// Following a streamer while looking closer.
import test_tabs { BrowserTab, wait }
import ../helpers { choose, desktop, framing_of, open_page, wait_for_lap, watch_until_lap }
import ../history/cast { Subject }
import ../telescope/optics { whole_street }
import ./close_up_checks { expect_close_on, reported_shot, wait_until_steady }
import ./pixels { expect_painted, sample }

with test_tabs

const otto = Subject.person(:otto)

// How much longer it is until a frame shows that the view has moved.
fn steady_ms(tab: BrowserTab) -> Int {
  var ms = 0
  before = framing_of(tab)
  while framing_of(tab) == before {
    wait(100ms)
    ms += 100
  }

  ms
}

test "following Otto closely frames him for each pause, and passes your ear between" {
  set_time_limit(10m)
  tab = open_page("/", window: desktop, start: :held_still)
  tab.click("the old couple")
  tab.click("Look closer")
  wait(2s)
  expect_close_on(tab, otto, 0)
  tab.click("Follow the streamer")
  for lap in 1..=6 {
    // Your head is alongside at 0.65 of a lap.
    wait_for_lap(tab, F64(lap) - 0.5)
    watch_until_lap(tab, F64(lap), () => { expect framing_of(tab) == whole_street })
    wait_until_steady(tab)
    expect_close_on(tab, otto, lap)
    if lap < 6 { expect (lap, 2400 <= steady_ms(tab) <= 2500) == (lap, true) }
  }

  tab.click("Whole street")
  wait(1s)
  expect framing_of(tab) == whole_street and tab.is_visible("Back to tonight")
  expect_painted(sample(tab), reported_shot(tab, 6), [:person(:mabel), otto])
}

test "looking closer late in a follow's pause gives the close-up a whole pause of its own" {
  set_time_limit(120s)
  tab = open_page("/", start: :held_still)
  choose(tab, otto)
  tab.click("Follow the streamer")
  wait_for_lap(tab, 1)
  wait(2s)
  tab.press("c")
  wait_until_steady(tab)
  expect_close_on(tab, otto, 1)
  expect 2400 <= steady_ms(tab) <= 2500
}

test "following the old couple as they dance, Otto is alone in 1977, and 1967 has the collision" {
  set_time_limit(5m)
  tab = open_page("/", window: desktop, start: :held_still)
  tab.click("the old couple")
  tab.click("Hold still")
  tab.click("1987")
  wait(7s)
  tab.click("Look closer")
  tab.click("Follow the streamer")
  wait_for_lap(tab, 5)
  wait_until_steady(tab)
  expect_close_on(tab, otto, 5)
  expect framing_of(tab).power.is_near(4.786, 0.001)
  wait_for_lap(tab, 6)
  wait_until_steady(tab)
  expect_close_on(tab, otto, 6)
  first = framing_of(tab)

  // In this window her card leaves the same room as his, so there's nowhere to swing to.
  for count in 0..36 {
    if count == 18 { tab.click("Mabel") }
    wait(100ms)
    expect framing_of(tab) == first
  }
}
