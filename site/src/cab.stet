// The panel under the yard, where the current is set.
import ./controls

pub view Cab() {
  <section class="cab" aria-label="The crane's cab">
    <div class="readout"><span>"Current"</span><strong>"{controls.current}%"</strong></div>
    <div class="fader" style.--level="{controls.current}%">
      <input
        type="range"
        aria-label="Current"
        min="0"
        max="100"
        value={Int(controls.current)}
        on.input={controls.set_current(value)}
      />
    </div>
    <button class="drop" on.click={controls.set_current(0)}>"Drop"</button>
  </section>
}
