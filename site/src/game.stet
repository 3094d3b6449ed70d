// The job in hand, and the clock that moves it on.
import ./controls
import ./physics/softness { step_seconds }
import ./picture/effects { Effects }
import ./rules/receipt { Receipt }
import ./yard/job { Job }
import ./yard/jobs
import ./yard/yard { Yard }

pub type Phase = briefing | working | paused | finished(Receipt)

pub var phase = Phase.briefing
pub var yard = Yard(jobs.all[0])
pub var effects = Effects()

// The time that has passed and hasn't been simulated yet. It starts at half a step, so that a
// screen with sixty frames a second gets one step in each, even if they come a little early or
// late.
var seconds_owed = step_seconds / 2.0

// Sets a job out afresh, and shows its work order.
pub fn open(job: Job) {
  @yard = Yard(job)
  @effects = Effects()
  controls.set_current(0)
  enter(:briefing)
}

pub fn start_again() {
  open(@yard.job)
  work()
}

pub fn work() { enter(:working) }

pub fn pause() {
  if @phase == :working { enter(:paused) }
}

// Ends the job early. The receipt still waits for anything that's on its way into the crusher.
pub fn clock_out() {
  @yard.clock_out()
  work()
}

// A dialog can take the release of a key or a pointer, so none is held from one phase to the next.
fn enter(take next: Phase) {
  controls.let_go()
  @phase = next
}

pub fn advance(seconds: F64) {
  @seconds_owed += seconds
  while @seconds_owed >= step_seconds {
    @seconds_owed -= step_seconds
    if @phase == :working { step() }
    if @phase != :paused { @effects.step(step_seconds) }
  }
}

fn step() {
  controls.step()
  events = @yard.step(controls.levers(@yard.world), controls.current)
  for event in events { @effects.add(event, @yard) }
  if @yard.is_over() { enter(:finished(@yard.receipt())) }
}

task pause_on_leaving {
  loop {
    await Window.wait_for(["blur"])
    pause()
  }
}
