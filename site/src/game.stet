// The job in hand, and the clock that moves it on.
import ./controls
import ./physics/softness { step_seconds }
import ./yard/jobs
import ./yard/yard { Yard }

pub var yard = Yard(jobs.all[0])

// The time that has passed and hasn't been simulated yet. It starts at half a step, so that a
// screen with sixty frames a second gets one step in each, even if they come a little early or
// late.
var seconds_owed = step_seconds / 2.0

pub fn advance(seconds: F64) {
  @seconds_owed += seconds
  while @seconds_owed >= step_seconds {
    @seconds_owed -= step_seconds
    controls.step()
    _ = @yard.step(controls.levers(@yard.world), controls.current)
  }
}

// A key that's let go in another window is never reported.
task notice_leaving {
  loop {
    await Window.wait_for(["blur"])
    controls.let_go()
  }
}
