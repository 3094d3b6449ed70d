// The sheet that's shown before a job, and whenever it's paused.
import widgets/dialog
import ./game
import ./rules/receipt { Star }
import ./yard/job { Job }

pub view WorkOrder(job: Job, is_paused: Bool) {
  <dialog.AlertDialog class="order" aria-label="Work order" on.close={game.work()}>
    <div class="sheet">
      <section>
        <p class="heading">
          if is_paused { "Paused" } else { "Work order, from the manager" }
        </p>
        <h2>{job.title}</h2>
        <p class="brief">{job.brief}</p>
        <ul>
          for star in Star.all { <li>{star.goal(job.par)}</li> }
        </ul>
      </section>
      <Instructions/>
      <footer>
        <button class="primary" autofocus on.click={game.work()}>
          if is_paused { "Carry on" } else { "Start the job" }
        </button>
        if is_paused { <button on.click={game.clock_out()}>"Clock out"</button> }
        <button on.click={game.show_board()}>"All jobs"</button>
      </footer>
    </div>
  </dialog.AlertDialog>
}

view Instructions() {
  <dl>
    <dt>"Move the magnet"</dt>
    <dd>
      <span class="keys">
        <kbd>"←"</kbd><kbd>"→"</kbd><kbd>"↑"</kbd><kbd>"↓"</kbd>" or drag in the yard"
      </span>
      <span class="touch">"Drag in the yard."</span>
    </dd>
    <dt>"Feather the current"</dt>
    <dd>
      <span class="keys"><kbd>"W"</kbd><kbd>"S"</kbd>" or the wheel, or the fader"</span>
      <span class="touch">"Slide the fader."</span>
    </dd>
    <dt>"Drop everything"</dt>
    <dd>
      <span class="keys"><kbd>"Space"</kbd>" or the red button"</span>
      <span class="touch">"Press the red button."</span>
    </dd>
    <dt>"Catch a swing"</dt>
    <dd>"Move the way that the load leans."</dd>
  </dl>
}
