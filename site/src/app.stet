// The page: a bar along the top, the yard, the cab, and whichever sheet of paper is on top of them.
import icons { Icon }
import widgets/shortcuts
import widgets/tooltips
import ./board { Board }
import ./cab { Cab }
import ./controls
import ./game
import ./hotkeys
import ./receipt_slip { ReceiptSlip }
import ./rules/receipt { dollars, minutes }
import ./rules/shifts { loads_in_a_shift }
import ./sound
import ./stage { Stage }
import ./taps
import ./work_order { WorkOrder }

var listener = shortcuts.Listener()

fn press(event: KeyEvent) {
  if game.phase != :working { return }
  shortcut = hotkeys.find(edit @listener, event, hotkeys.commands) else return controls.press(event)
  if event.repeat { return }
  match shortcut {
    :drop => controls.set_current(0)
    :pause => game.pause()
    :start_again => game.start_again()
    :take_load_again => game.take_load_again()
    :board => game.show_board()
    :sound => sound.toggle()
  }
}

view Page() {
  <main
    class="game light"
    on.mount={
      hotkeys.ignore_repeats()
      taps.hear_every_finger()
    }
    on.keydown={press(event)}
    on.keyup={controls.release(event)}
  >
    <TopBar/>
    <Stage/>
    <Cab/>
    match game.phase {
      _ if game.is_board_open => <Board/>
      :working => {}
      :briefing | :paused => <WorkOrder job={game.yard.job} is_paused={game.phase == :paused}/>
      :finished(paper, shift) => <ReceiptSlip paper={paper} shift={shift}/>
    }
    <tooltips.Tooltips/>
  </main>
}

view TopBar() {
  live seconds = game.yard.seconds()
  live seconds_allowed = game.yard.job.seconds_allowed
  live loads_come = game.yard.shift?.loads_come

  <header>
    <h1>"Only the " <em>"Blue"</em> " One"</h1>
    <p class="job-title">{game.yard.job.title}</p>
    if @loads_come is some(count) {
      <p class="takings">
        <span class="load">"Load {count} of {loads_in_a_shift}"</span>" "
        <b class="pay">{dollars(game.yard.receipt().total())}</b>
      </p>
    }
    <p class="clock" class.late={@seconds > @seconds_allowed} role="timer">
      <b>{minutes(@seconds)}</b>" / {minutes(@seconds_allowed)}"
    </p>
    <Tool
      label={if sound.is_on.value { "Mute" } else { "Unmute" }}
      keys="M"
      on.press={sound.toggle()}
    >
      <Icon name={if sound.is_on.value { icons.volume_2 } else { icons.volume_x }}/>
    </Tool>
    <Tool label="Job board" keys="J" on.press={game.show_board()}>
      <Icon name={icons.clipboard_list}/>
    </Tool>
    <Tool label="Start again" keys="R" on.press={game.start_again()}>
      <Icon name={icons.rotate_ccw}/>
    </Tool>
    <Tool label="Pause" keys="P" on.press={game.pause()}><Icon name={icons.pause}/></Tool>
  </header>
}

view Tool(label: Str, keys: Str, on.press, children: view()) {
  <button
    class="ghost icon"
    aria-label={label}
    data-tip={label}
    data-tip-keys={keys}
    on.click={on.press()}
  >
    children()
  </button>
}
