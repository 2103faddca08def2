import ./masthead { Masthead }
import ./stage { Stage }
import ./toolbar { Toolbar }

view Page() {
  <main class="game light">
    <Masthead/>
    <Stage/>
    <Toolbar/>
  </main>
}
