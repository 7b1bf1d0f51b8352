// The card and a close-up share the window, whatever its size.
import test_tabs { css, wait }
import ../drawn
import ../helpers {
  Device, WindowSize, choose, framing_of, go_to_party, in_each_window, open_page, windows,
}
import ../history/cast { Subject, present_at }
import ../history/laps { Lap }
import ../telescope/close_up
import ./close_up_checks { covers_of, screen_of }

with test_tabs

const otto = Subject.person(:otto)

test "a close-up doesn't depend on a folded card, other streamers or what the buttons say" {
  set_time_limit(180s)
  window = each((568, 320), (375, 553))
  tab = open_page(
    "/",
    window: window,
    device: each(Device.mouse, Device.touch_screen),
    start: :held_still,
  )
  choose(tab, :person(:pip))
  tab.click("2007")
  wait(4s)
  tab.press("c")
  wait(2s)
  first = framing_of(tab)
  for subject in [otto, :thing(:moon), :person(:pip)] { choose(tab, subject) }
  tab.click("2017")
  wait(3s)
  tab.click("Follow the streamer")
  wait(6s)
  expect framing_of(tab) == first
  tab.click("Fold the card")
  for _ in 0..2 {
    tab.press("c")
    wait(2s)
  }

  expect framing_of(tab) == first
}

data Fault { subject: Subject, window: WindowSize, what: Text }

// What's wrong with the close-ups at a party, in any of the windows, with the card open or folded.
fn faults_at(lap: Lap, device: Device) -> List<Fault> { faults_of(present_at(lap), lap, device) }

fn faults_of(subjects: [Subject], lap: Lap, device: Device) -> List<Fault> {
  tab = open_page("/", window: (400, 400), device: device, start: :held_still)
  tab.click("the old couple")
  tab.press("c")
  go_to_party(tab, lap)
  var found = List<Fault>()
  for subject in subjects {
    choose(tab, subject)
    wait(1.3s)
    spans = drawn.spans_of(subject, lap)
    open = in_each_window(tab, () => (screen_of(tab), covers_of(tab)), is_painted: true)

    // Folding the card mustn't change a close-up, so these go by the open card's framings.
    tab.click("Fold the card")
    folded = in_each_window(tab, () => covers_of(tab))
    for window, (screen, covers) in open {
      for boxes in [covers, folded[window]] {
        for what in close_up.faults(subject, spans, screen, boxes) {
          found.push(Fault { subject, window, what })
        }
      }
    }

    wait(100ms)
    expect open[windows[windows.size - 1]].0 == screen_of(tab)
    tab.click("Open the card")
  }

  found
}

// slow/close_ups.sh tries every party.
test "each close-up is large and clear, in every window, whether the card is open or folded" {
  set_time_limit(15m)
  expect faults_at(7, each(Device.mouse, Device.touch_screen)) == []
}

test "the collision's close-up is large and clear in every window, whichever of its three has the card" {
  set_time_limit(5m)
  expect faults_of(drawn.colliding, 6, each(Device.mouse, Device.touch_screen)) == []
}

test "a folded card goes back to its usual side, but for a close-up it goes where the open one was" {
  set_time_limit(120s)
  tab = open_page("/#2027/bakery", window: (640, 360))
  open = tab.bounding_box(css("section"))
  expect open.x > 320
  tab.click("Fold the card")
  at_left = tab.bounding_box(css("section"))
  expect at_left.x + at_left.width < 320
  tab.press("c")
  at_right = tab.bounding_box(css("section"))
  expect (at_right.x + at_right.width).is_near(open.x + open.width, 0.01)
  expect tab.texts(css("section")) == ["The bakery"]
  wait(2s)
  close_up = framing_of(tab)
  tab.click("Open the card")
  wait(2s)
  expect framing_of(tab) == close_up and close_up.power > 1
}
