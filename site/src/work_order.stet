// The sheet that's shown before a job or a shift, and whenever it's paused.
import widgets/dialog
import ./game
import ./rules/receipt { Star }
import ./rules/shifts
import ./yard/job { Job }

pub view WorkOrder(job: Job, is_paused: Bool) {
  var is_number_refused = false

  fn start() {
    if not @is_number_refused { game.work() }
  }

  <dialog.AlertDialog class="order" aria-label="Work order" on.close={start()}>
    <div class="sheet">
      <section>
        <p class="heading">
          if is_paused { "Paused" } else { "Work order, from the manager" }
        </p>
        <h2>{job.title}</h2>
        <p class="brief">{job.brief}</p>
        if game.shift_number is some(number) {
          if not is_paused {
            <ShiftPicker first={number} is_refused={edit @is_number_refused} on.enter={start()}/>
          }
          <p class="best">{game.shift_records.value.describe(number)}</p>
        } else {
          <ul>
            for star in Star.all { <li>{star.goal(job.seconds_allowed)}</li> }
          </ul>
        }
      </section>
      <Instructions is_shift={game.shift_number is not none}/>
      <footer>
        <button class="primary" autofocus disabled={@is_number_refused} on.click={start()}>
          if is_paused { "Carry on" } else { "Start the {game.yard.noun()}" }
        </button>
        if is_paused and game.shift_number is not none {
          <button on.click={game.take_load_again()}>"Take this load again"</button>
        }
        if is_paused { <button on.click={game.clock_out()}>"Clock out"</button> }
        <button on.click={game.show_board()}>"All jobs"</button>
      </footer>
    </div>
  </dialog.AlertDialog>
}

// Opens each shift as its number is typed.
view ShiftPicker(first: Int, edit is_refused: Bool, on.enter) {
  var typed = "{first}"

  fn pick() {
    number = shifts.parse_number(@typed)
    @is_refused = number is none
    if number is some(picked) { game.open_shift(picked) }
  }

  <div class="picker">
    <label for="shift-number">"Shift number"</label>
    <input
      id="shift-number"
      inputmode="numeric"
      autocomplete="off"
      aria-invalid={@is_refused}
      aria-describedby="shift-refusal"
      value={edit @typed}
      on.input={pick()}
      on.keydown.enter.prevent={on.enter()}
    />
    <p id="shift-refusal" role="alert">
      if @is_refused { "Pick a shift from 1 to 9999." }
    </p>
  </div>
}

view Instructions(is_shift: Bool) {
  <dl>
    <dt>"Move the magnet"</dt>
    <dd>
      <span class="keys">
        <kbd>"←"</kbd><kbd>"→"</kbd><kbd>"↑"</kbd><kbd>"↓"</kbd>" or drag in the yard"
      </span>
      <span class="touch">"Drag in the yard."</span>
    </dd>
    <dt>"Feather the current"</dt>
    <dd>
      <span class="keys"><kbd>"W"</kbd><kbd>"S"</kbd>" or the wheel, or the fader"</span>
      <span class="touch">"Slide the fader."</span>
    </dd>
    <dt>"Drop everything"</dt>
    <dd>
      <span class="keys"><kbd>"Space"</kbd>" or the red button"</span>
      <span class="touch">"Press the red button."</span>
    </dd>
    <dt>"Catch a swing"</dt>
    <dd>"Move the way that the load leans."</dd>
    if is_shift {
      <dt>"Undo a mess"</dt>
      <dd>
        <span class="keys"><kbd>"L"</kbd>" takes this load again."</span>
        <span class="touch">"Pause, and take this load again."</span>
      </dd>
    }
  </dl>
}
