import ./stage { Stage }

view Page() {
  <main class="game light">
    <Stage/>
  </main>
}
