import widgets/dialog
import ./stray_presses

// Draw a dialog with this, and not with `dialog.Dialog` itself. That keeps its `on.pointerdown`
// from the page, so a stray press that landed on it wouldn't be stopped.
pub view Modal(on.close, children: view(), ...dialog.Dialog) {
  <dialog.Dialog on.close={on.close()} on.pointerdown={stray_presses.begin_press(event)} ...>
    children()
  </dialog.Dialog>
}
