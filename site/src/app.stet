import ./cab { Cab }
import ./controls
import ./stage { Stage }

view Page() {
  <main class="game dark" on.keydown={controls.press(event)} on.keyup={controls.release(event)}>
    <header><h1>"Only the " <em>"Blue"</em> " One"</h1></header>
    <Stage/>
    <Cab/>
  </main>
}
