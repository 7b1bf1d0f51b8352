// Sees to it that one press does one thing. A browser sends a tap's click to whatever is under the
// finger once it has lifted, and by then that may be a button that has only just appeared.
import browser

// A button counts as another one once its name has changed, since it then has another job.
data Button { element: Element, name: Text }

data Press { button: Button? }

// The press whose click is still to come.
var pending: Press? = none

// These hear each event before any control does, for as long as the caller's element lasts.
pub fn watch() {
  document.on_pointerdown(event => @pending = Press { button: button_under(event) }, capture: true)

  // This would move the focus.
  document.on_mousedown(event => if is_stray(event) { event.prevent_default() }, capture: true)
  document.on_click(event => {
    if is_stray(event) { event.stop_propagation() }
    @pending = none
  }, capture: true)
}

// A key clicks a button without any press, and its click has no count.
fn is_stray(event: MouseEvent) -> Bool {
  press = @pending else return false
  event.detail > 0 and button_under(event) != press.button
}

fn button_under(event: MouseEvent) -> Button? {
  element = try event.target_element?.closest("button")
  Button { element, name: element.aria_label else element.text_content }
}
