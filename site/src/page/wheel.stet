// What the wheel does, wherever on the page it's turned.
import browser
import extra/gestures
import ./eyepiece
import ./visit

const pixels_per_lap = 900.0

// Nothing says when a scroll is over, so it's over once the wheel has been still for this long.
const pause = 300ms

pub fn turn(event: PointerEvent) {
  if not zooms(event) { return }
  event.prevent_default()

  // A pinch on a trackpad arrives as the wheel, with Ctrl held.
  if event.ctrl {
    eyepiece.pinch(gestures.wheel(event))
  } else {
    visit.push(event.dy / pixels_per_lap)
  }

  let_go_once_still()
}

// Any turn that doesn't zoom is left to the browser.
fn zooms(event: PointerEvent) -> Bool {
  // The list and the help scroll.
  if is_over(event, "dialog") { return false }

  // So does a row of "Tangled with" that's too long.
  if is_over(event, "#story .others") and is_sideways(event) { return false }

  // A purely sideways scroll only counts on the picture, where it stops a journey.
  event.dy != 0 or is_over(event, "canvas")
}

fn is_over(event: PointerEvent, selector: Str) -> Bool {
  browser.event_of(event.handle)?.target_element?.closest(selector) is not none
}

// Shift turns a mouse's wheel sideways.
fn is_sideways(event: PointerEvent) -> Bool {
  not event.ctrl and (event.shift or event.dx.abs() > event.dy.abs())
}

action let_go_once_still() {
  restart if running

  await sleep(pause)
  eyepiece.let_go()
}
