import ./board { Board }

view Page() {
  <main class="game">
    <h1>"Rails Under the Piggy Bank"</h1>
    <Board/>
  </main>
}
