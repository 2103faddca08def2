// A second finger makes a touch a pinch, which is left to the browser. The first finger has already
// bought by then, so all that it bought is taken back.
import browser
import ./orders
import ./pointer
import ./saving
import ./session

// No order is given while this holds, which is until no finger is left on the canvas.
pub var is_under_way = false

// How things stood before this touch's first order.
data Checkpoint { orders: orders.Snapshot, save: Text? }

var checkpoint: Checkpoint? = none

pub fn keep_checkpoint() {
  if @checkpoint is not none { return }
  @checkpoint = Checkpoint { orders: orders.snapshot(), save: saving.stored_text() }
}

pub fn drop_checkpoint() { @checkpoint = none }

// A second finger may land anywhere on the page, and the pointer's events stop once the browser
// begins to zoom. So fingers are counted from the window's touch events.
pub fn watch_fingers(canvas: HTMLCanvasElement) {
  window.on_touchstart(event => count_fingers(event.touches, canvas))
  window.on_touchend(event => count_fingers(event.touches, canvas))
  window.on_touchcancel(event => count_fingers(event.touches, canvas))
}

fn count_fingers(fingers: [Touch], canvas: HTMLCanvasElement) {
  if not fingers.any(finger => finger.target == canvas) {
    @is_under_way = false
    drop_checkpoint()
  } else if fingers.size > 1 {
    @is_under_way = true
    pointer.release()
    take_back_touch()
  }
}

fn take_back_touch() {
  before = @checkpoint.take() else return
  orders.go_back_to(before.orders)
  session.save.put_back_if_unreadable(before.save)
}
