import widgets/dialog
import widgets/tooltips
import ./keys
import ./masthead { Masthead }
import ./notes { Notes }
import ./stage { Stage }
import ./toolbar { Toolbar }

view Page() {
  <main class="game light" on.keydown={keys.press_anywhere(event)}>
    <Masthead/>
    <Stage/>
    <Toolbar/>
    <Notes/>
    <dialog.ConfirmDialog/>
    <tooltips.Tooltips/>
  </main>
}
