// The panel under the yard, where the current is set.
import ./controls
import ./game
import ./rules/chains { Flag }
import ./yard/readings

live flags = game.yard.magnet.chains.flags()

pub view Cab() {
  <section class="cab" aria-label="The crane's cab">
    <div class="readout"><span>"Current"</span><strong>"{controls.current}%"</strong></div>
    <div class="fader" style.--level="{controls.current}%">
      for flag in @flags key flag.piece.id { <Pole flag={flag}/> }
      <input
        type="range"
        aria-label="Current"
        min="0"
        max="100"
        value={Int(controls.current)}
        on.input={controls.set_current(value)}
      />
    </div>
    <button class="drop" on.click={controls.set_current(0)}>"Drop"</button>
    <p class="advice">{readings.advice(game.yard)}</p>
    <p class="swing">
      "Swing adds " <b>"{game.yard.magnet.chains.strain - 100}%"</b> " to the load"
    </p>
  </section>
}

// Marks the place on the fader below which a piece lets go.
view Pole(flag: Flag) {
  <span
    class="flag"
    class.blue={flag.piece.is_blue()}
    style.--need={flag.need}
    role="img"
    aria-label="{flag.piece.title()} lets go below {flag.need}%"
  >
    "{flag.need}"
  </span>
}
