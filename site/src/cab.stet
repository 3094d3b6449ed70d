// The panel under the yard, where the current is set.
import ./controls
import ./game
import ./yard/readings { Reading }

live hanging = readings.hanging(game.yard)

pub view Cab() {
  <section class="cab" aria-label="The crane's cab">
    <div class="readout"><span>"Current"</span><strong>"{controls.current}%"</strong></div>
    <div class="fader" style.--level="{controls.current}%">
      for reading in @hanging key reading.piece.id { <Flag reading={reading}/> }
      <input
        type="range"
        aria-label="Current"
        min="0"
        max="100"
        value={Int(controls.current)}
        on.input={controls.set_current(value)}
      />
    </div>
    <button class="drop" on.click={controls.set_current(0)}>"Drop"</button>
    <p class="advice">{readings.advice(game.yard)}</p>
    <p class="swing">
      "Swing adds " <b>"{game.yard.magnet.chains.strain - 100}%"</b> " to the load"
    </p>
  </section>
}

// Marks the place on the fader below which a piece lets go.
view Flag(reading: Reading) {
  <span
    class="flag"
    class.blue={reading.piece.is_blue()}
    style.--need={reading.need}
    role="img"
    aria-label="{reading.piece.title()} lets go below {reading.need}%"
  >
    "{reading.need}"
  </span>
}
