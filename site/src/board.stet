// The job board, with the best result for each job, and for the shift last started.
import widgets/dialog
import ./game
import ./rules/receipt { minutes }
import ./yard/jobs
import ./yard/night_shift
import ./yard/overtime

pub view Board() {
  <dialog.Dialog class="board" aria-label="Job board" on.close={game.close_board()}>
    <header>
      <h2>"Job board"</h2>
      <button on.click={game.close_board()}>"Back"</button>
    </header>
    <div class="tickets">
      for index, job in jobs.all key index {
        <JobTicket number="{index + 1}" title={job.title} on.choose={game.open(job)}/>
      }
      <JobTicket
        number="A new heap each time"
        title={overtime.title}
        on.choose={game.open(game.fresh_overtime())}
      />
      <ShiftTicket/>
    </div>
  </dialog.Dialog>
}

view JobTicket(number: Str, title: Str, on.choose) {
  live best = game.records.value.bests.get(title)

  <Ticket
    number={number}
    title={title}
    is_current={title == game.yard.job.title}
    on.choose={on.choose()}
  >
    if @best is some(best) {
      <span class="stars" role="img" aria-label="{best.stars} of 3 stars">
        {"★".repeat(best.stars) + "☆".repeat(3 - best.stars)}
      </span>
      " {minutes(best.seconds)}"
    } else {
      "Not done yet"
    }
  </Ticket>
}

view ShiftTicket() {
  live number = game.last_shift_started.value

  <Ticket
    number="Shift {@number}"
    title={night_shift.title}
    is_current={game.shift_number is not none}
    on.choose={game.open_shift(@number)}
  >
    {game.shift_records.value.bests.get(@number)?.summary() else "Not done yet"}
  </Ticket>
}

// The children are the best result.
view Ticket(number: Str, title: Str, is_current: Bool, on.choose, children: view()) {
  <button
    class="plain ticket"
    aria-current={is_current}
    autofocus={is_current}
    on.click={on.choose()}
  >
    <span class="number">{number}</span>
    <strong>{title}</strong>
    <span class="result">children()</span>
  </button>
}
