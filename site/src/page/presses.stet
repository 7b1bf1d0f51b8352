// Sees to it that one press does one thing. A browser sends a tap's click to whatever is under the
// finger once it has lifted, and by then that may be a button that has only just appeared. And if
// a double click's first half closes a dialog, its second lands on whatever was behind.
import browser
import ../telescope/optics { Point }

// A browser counts a mouse's clicks as they begin, but a finger's too late for the canvas.
const double_tap_time = 500ms
const double_tap_pixels = 30.0

// A button counts as another one once its name has changed, since it then has another job.
data Button { element: Element, name: Text }

// An echo is the second half of a double click or tap that closed a dialog.
data Press { button: Button?, is_first_since_dialog: Bool, is_echo: Bool }

data Click { at: Point, when: MonotonicTime }

// The press whose click is still to come.
var pending: Press? = none

// The latest click, if it was in a dialog or on its backdrop.
var dialog_click: Click? = none

pub live is_echo = @pending?.is_echo else false

// Two quick presses count as two, even if the first put this button under the second. Stet would
// drop that one for a mouse, and not for a finger. The card and the hint come and go at a press, so
// all their buttons are of this kind.
pub view QuickButton(children: view(), ...button) {
  <button data-allow-double-press="" ...>children()</button>
}

// A browser moves a tap to a button that's nearby, unless what was tapped hears clicks too.
pub fn keep_taps_on(element: HTMLCanvasElement) {
  element.on_click(_ => {})
}

// These hear each event before any control does, for as long as the caller's element lasts.
pub fn watch() {
  document.on_pointerdown(event => remember_press(event), capture: true)
  document.on_mousedown(event => keep_stray_from_focusing(event), capture: true)
  document.on_click(event => keep_stray_from_clicking(event), capture: true)
}

// Notes what a press went down on, and whether it's the echo of a tap that closed a dialog.
fn remember_press(event: browser.PointerEvent) {
  closing = if is_in_dialog(event) { none } else { @dialog_click }
  @dialog_click = none
  is_double_tap = event.pointer_type != "mouse"
    and closing is some(click)
    and Clock.monotonic() - click.when <= double_tap_time
    and (point_of(event) - click.at).length() <= double_tap_pixels
  @pending = Press {
    button: button_under(event),
    is_first_since_dialog: closing is not none,
    is_echo: is_double_tap,
  }
}

// A stray press would move the focus, or select a word.
fn keep_stray_from_focusing(event: MouseEvent) {
  // This is the first event that says whether a mouse's press is half of a double click.
  if @pending is some(press) and press.is_first_since_dialog and event.detail > 1 {
    @pending = Press { ..press, is_echo: true }
  }

  if is_stray(event) { event.prevent_default() }
}

fn keep_stray_from_clicking(event: MouseEvent) {
  if is_stray(event) { event.stop_propagation() }

  // The press is over. If it closed a dialog, the next one may be its echo.
  @pending = none
  if is_in_dialog(event) {
    @dialog_click = Click { at: point_of(event), when: Clock.monotonic() }
  }
}

// A press is stray if it's an echo, or if it didn't begin and end on the same button or on none.
// A key clicks a button without any press, and its click has no count.
fn is_stray(event: MouseEvent) -> Bool {
  press = @pending else return false
  event.detail > 0 and (press.is_echo or button_under(event) != press.button)
}

fn button_under(event: MouseEvent) -> Button? {
  element = try event.target_element?.closest("button")
  Button { element, name: element.aria_label else element.text_content }
}

fn is_in_dialog(event: MouseEvent) -> Bool { event.target_element?.closest("dialog") is not none }

fn point_of(event: MouseEvent) -> Point { Point(event.client_x, event.client_y) }
