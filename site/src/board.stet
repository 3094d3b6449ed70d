// The job board, with the best result for each job.
import widgets/dialog
import ./game
import ./rules/receipt { minutes }
import ./yard/jobs
import ./yard/overtime

pub view Board() {
  <dialog.Dialog class="board" aria-label="Job board" on.close={game.close_board()}>
    <header>
      <h2>"Job board"</h2>
      <button on.click={game.close_board()}>"Back"</button>
    </header>
    <div class="tickets">
      for index, job in jobs.all key index {
        <Ticket number="{index + 1}" title={job.title} on.choose={game.open(job)}/>
      }
      <Ticket
        number="A new heap each time"
        title={overtime.title}
        on.choose={game.open(game.fresh_overtime())}
      />
    </div>
  </dialog.Dialog>
}

view Ticket(number: Str, title: Str, on.choose) {
  live best = game.records.value.bests.get(title)
  live is_current = title == game.yard.job.title

  <button
    class="plain ticket"
    aria-current={@is_current}
    autofocus={@is_current}
    on.click={on.choose()}
  >
    <span class="number">{number}</span>
    <strong>{title}</strong>
    <span class="result">
      if @best is some(best) {
        <span class="stars" role="img" aria-label="{best.stars} of 3 stars">
          {"★".repeat(best.stars) + "☆".repeat(3 - best.stars)}
        </span>
        " {minutes(best.seconds)}"
      } else {
        "Not done yet"
      }
    </span>
  </button>
}
