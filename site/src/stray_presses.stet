// A dialog is gone after one press, so the second of a double press would land on whatever lay
// behind it. That's a stray press, and it does nothing.
import browser
import ./double_presses { is_double_press }
import ./picture/geometry { Point }

// The latest press to end on a dialog or its backdrop. If the dialog has gone, this closed it.
data DialogPress { dialog: Element, in_window: Point, time: F64 }

var latest: DialogPress? = none

// This lasts until the next press begins.
var is_stopping = false

// A handler that acts as soon as a press begins has to ask this. Any other never hears of it.
pub fn is_stray(event: PointerEvent) -> Bool {
  closing = @latest else return false
  distance = closing.in_window.distance_to(Point(event.client_x, event.client_y))
  not closing.dialog.is_connected and is_double_press(event.time_stamp - closing.time, distance)
}

// The page calls this, and so does `Modal`. A listener on the window won't do, since its time stamp
// ignores a test's clock.
pub fn begin_press(event: PointerEvent) { @is_stopping = is_stray(event) }

pub fn end_press(event: PointerEvent) {
  dialog = browser.event_of(event.handle)?.target_element?.closest("dialog") else return
  in_window = Point(event.client_x, event.client_y)
  @latest = DialogPress { dialog, in_window, time: event.time_stamp }
}

// Stops the rest of a stray press at the window, before it reaches any part of the page.
pub fn watch() {
  window.on_pointerdown(_ => @is_stopping = false, capture: true)
  window.on_mousedown(event => stop(event), capture: true)
  window.on_pointermove(event => if event.buttons != 0 { stop(event) }, capture: true)
  window.on_pointerup(event => stop(event), capture: true)

  // A click that a key makes has no count.
  window.on_click(event => if event.detail > 0 { stop(event) }, capture: true)

  // If the dialog is still there, it may now be a key that closes it.
  window.on_keydown(_ => if @latest?.dialog.is_connected == true { @latest = none }, capture: true)
}

fn stop(event: Event) {
  if not @is_stopping { return }
  event.prevent_default()
  event.stop_immediate_propagation()
}
