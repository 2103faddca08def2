import widgets/dialog
import widgets/tooltips
import ./masthead { Masthead }
import ./notes { Notes }
import ./stage { Stage }
import ./toolbar { Toolbar }

view Page() {
  <main class="game light">
    <Masthead/>
    <Stage/>
    <Toolbar/>
    <Notes/>
    <dialog.ConfirmDialog/>
    <tooltips.Tooltips/>
  </main>
}
