// The receipt, as it comes off the till.
import widgets/dialog
import ./game { ShiftOutcome }
import ./rules/receipt { Receipt, Star, dollars, minutes }
import ./rules/shifts { loads_in_a_shift }

// Does what the highlighted button does.
fn carry_on(paper: Receipt) {
  if paper.has_the_blue_one() { game.open_next() } else { game.start_again() }
}

pub view ReceiptSlip(paper: Receipt, shift: ShiftOutcome?) {
  <dialog.AlertDialog class="slip" aria-label="Receipt" on.close={game.show_board()}>
    // The receipt comes up by itself, perhaps while Space is being pressed to drop something. So
    // the focus starts here, and not on a button.
    <header tabindex="-1" autofocus on.keydown.enter.prevent={carry_on(paper)}>
      <h2>"Rusty's Salvage"</h2>
      <p>"{game.yard.job.title} · {minutes(paper.seconds)}"</p>
    </header>
    <ol class="lines" aria-label="What was crushed">
      for line in paper.lines key line.piece.id {
        <li class="line" class.blue={line.piece.is_blue()}>
          <span>{line.piece.title()}</span>" "<span>{dollars(line.amount)}</span>
        </li>
      }
    </ol>
    if paper.lines.is_empty() { <p class="nothing">"Nothing went in the crusher."</p> }
    <div class="sums">
      if paper.alarms > 0 {
        times = if shift is none { "" } else { " ×{paper.alarms}" }
        <p class="line">
          <span>"Upsetting the manager{times}"</span>" "
          <span>{dollars(paper.charge_for_alarms())}</span>
        </p>
      }
      <p class="line total"><span>"Total"</span>" "<span>{dollars(paper.total())}</span></p>
    </div>
    if shift is some(outcome) {
      <ShiftResult paper={paper} outcome={outcome}/>
    } else {
      <Stars paper={paper}/>
    }
    <footer>
      is_done = paper.has_the_blue_one()
      if is_done {
        <button class="primary" on.click={game.open_next()}>"Next {game.yard.noun()}"</button>
      }
      <button class.primary={not is_done} on.click={game.start_again()}>"Try again"</button>
      <button on.click={game.show_board()}>"All jobs"</button>
    </footer>
  </dialog.AlertDialog>
}

view Stars(paper: Receipt) {
  <ul class="goals">
    for star in Star.all {
      is_earned = paper.earns(star)
      <li class.earned={is_earned}>
        <span role="img" aria-label={if is_earned { "Earned" } else { "Missed" }}>
          if is_earned { "★" } else { "☆" }
        </span>
        " {star.goal(paper.seconds_allowed)}"
      </li>
    }
  </ul>
  <p class="remark">{paper.remark()}</p>
}

view ShiftResult(paper: Receipt, outcome: ShiftOutcome) {
  <div class="outcome">
    <p class="tally">"{paper.blue_ones()} of {loads_in_a_shift} blue ones"</p>
    <p>{game.shift_records.value.describe(outcome.number)}</p>
    if outcome.is_new_best { <p class="new-best">"New best"</p> }
  </div>
  <p class="remark">{paper.shift_remark()}</p>
}
