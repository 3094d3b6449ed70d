// The panel under the yard, where the current is set.
import browser
import ./controls
import ./fader
import ./game
import ./rules/chains { Flag }
import ./yard/readings

live flags = game.yard.magnet.chains.flags()

pub view Cab() {
  <section class="cab" aria-label="The crane's cab">
    <div class="readout"><span>"Current"</span><strong>"{controls.current}%"</strong></div>
    <div class="fader" style.--level="{controls.current}%">
      <Flags flags={@flags}/>
      <input
        type="range"
        aria-label="Current"
        min="0"
        max="100"
        value={Int(controls.current)}
        on.input={controls.set_current(value)}
      />
    </div>
    <button class="drop" on.click={controls.set_current(0)}>"Drop"</button>
    <p class="advice">{readings.advice(game.yard)}</p>
    <p class="swing">
      "Swing adds " <b>"{game.yard.magnet.chains.strain - 100}%"</b> " to the load"
    </p>
  </section>
}

// Each hanging piece has a pole at the current below which it lets go, which is what a screen
// reader hears. The poles carry as many of their numbers as there's room for.
view Flags(flags: [Flag]) {
  var number_width: Size = 0

  // The strip is as tall as a number is wide, whatever the font.
  fn measure(strip: HTMLElement) {
    box = strip.get_bounding_client_rect()
    @number_width = (1000.0 * box.height / box.width).ceil().to_int_clamped(low: 0, high: 1000)
  }

  <div class="flags" on.mount={ResizeObserver(_ => measure(element)).observe(element)}>
    for flag in flags key flag.piece.id {
      <span
        class="flag"
        class.blue={flag.piece.is_blue()}
        style.--need={flag.need}
        role="img"
        aria-label="{flag.piece.title()} lets go below {flag.need}%"
      ></span>
    }
    for number in fader.numbers(flags, @number_width) key number.need {
      <b class.blue={number.is_blue} style.--place={number.place} aria-hidden="true">
        "{number.need}"
      </b>
    }
  </div>
}
