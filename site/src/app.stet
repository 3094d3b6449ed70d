import ./stage { Stage }

view Page() {
  <main class="game dark">
    <header><h1>"Only the " <em>"Blue"</em> " One"</h1></header>
    <Stage/>
  </main>
}
