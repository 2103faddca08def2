import widgets/dialog
import widgets/tooltips
import ./ending { Ending }
import ./keys
import ./masthead { Masthead }
import ./new_tree
import ./notes { Notes }
import ./picture/shapes { CanvasLettering, Lettering }
import ./session
import ./stage { Stage }
import ./stray_presses
import ./toolbar { Toolbar }

with Lettering = CanvasLettering {}

// A tree is thrown away only if the player has agreed, or has been shown its count of seeds.
claim before session.start_over() {
  dialog.confirm returned true or new_tree.has_shown_count returned true
}

view Page() {
  <main
    class="game light"
    on.keydown={keys.press_anywhere(event)}
    on.mount={stray_presses.watch()}
    on.pointerdown={stray_presses.begin_press(event)}
    on.pointerup={stray_presses.end_press(event)}
  >
    <Masthead/>
    <Stage/>
    <Toolbar/>
    <Notes/>
    if ending.is_open {
      <Ending game={session.game} on.close={ending.put_aside()}/>
    }
    <dialog.ConfirmDialog/>
    <tooltips.Tooltips/>
  </main>
}
