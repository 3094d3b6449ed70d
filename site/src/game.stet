// The job or the shift in hand, and the clock that moves it on.
import router
import storage
import ./controls
import ./physics/softness { step_seconds }
import ./picture/effects { Effects }
import ./rules/receipt { Receipt }
import ./rules/records { Records, ShiftRecords }
import ./rules/shifts { ShiftNumber }
import ./sound
import ./yard/crane { Levers }
import ./yard/job { Job }
import ./yard/jobs
import ./yard/night_shift
import ./yard/overtime
import ./yard/yard { Yard }

// What a night shift's receipt tells, where a job's has its stars.
pub data ShiftOutcome { number: ShiftNumber, is_new_best: Bool }

pub type Phase = briefing | working | paused | finished(paper: Receipt, shift: ShiftOutcome?)

pub live records = storage.slot("records", Records {})
pub live shift_records = storage.slot("shift_records", ShiftRecords {})
pub live last_shift_started = storage.slot<ShiftNumber>("last_shift", 1)

pub var phase = Phase.briefing
pub var is_board_open = false
pub var yard = shift_in_address() else Yard(first_job_to_do(@records.value))
pub var effects = Effects()

// It's none unless the job in hand is a night shift.
pub live shift_number = @yard.shift?.number

// The time that has passed and hasn't been simulated yet. It starts at half a step, so that a
// screen with sixty frames a second gets one step in each, even if they come a little early or
// late.
var seconds_owed = step_seconds / 2.0

fn shift_in_address() -> Yard? {
  Yard.for_shift(night_shift.generate(try shifts.parse_number(try router.query("shift"))))
}

fn first_job_to_do(done: Records) -> Job {
  jobs.all.first_where(job => not done.bests.has(job.title)) else fresh_overtime()
}

pub fn fresh_overtime() -> Job { overtime.generate(Random.below(1_000_000_000)) }

// Whether the job has begun to end, and hasn't had its receipt.
fn is_receipt_due() -> Bool { @yard.is_ending() and @phase is not :finished(_, _) }

pub fn open(job: Job) { set_out(Yard(job)) }

pub fn open_shift(number: ShiftNumber) { set_out(Yard.for_shift(night_shift.generate(number))) }

// Takes up a new job or shift, and shows its work order.
fn set_out(take fresh: Yard) {
  if is_receipt_due() {
    panic("a job was about to be thrown away before its receipt")
  }

  @yard = fresh
  @effects = Effects()
  @is_board_open = false
  controls.set_current(0)
  enter(:briefing)
}

pub fn start_again() {
  if is_receipt_due() { return skip_to_receipt() }
  if @shift_number is some(number) { open_shift(number) } else { open(@yard.job) }
  work()
}

pub fn take_load_again() {
  if @shift_number is none { return }
  if is_receipt_due() { return skip_to_receipt() }
  @yard.take_load_again()
  controls.set_current(@yard.magnet.chains.current)
  work()
}

pub fn open_next() {
  if @shift_number is some(number) { return open_shift(shifts.number_after(number)) }
  index = jobs.all.find_where(job => job.title == @yard.job.title) else jobs.all.size
  open(jobs.all.get(index + 1) else fresh_overtime())
}

pub fn show_board() {
  if is_receipt_due() { return skip_to_receipt() }
  pause()
  @is_board_open = true
}

pub fn close_board() { @is_board_open = false }

pub fn work() {
  sound.wake()
  if @phase == :briefing and @shift_number is some(number) { @last_shift_started.set(number) }
  enter(:working)
}

pub fn pause() {
  if is_receipt_due() { return skip_to_receipt() }
  if @phase == :working { enter(:paused) }
}

// Ends the job early. The receipt still waits for anything that's on its way into the crusher.
pub fn clock_out() {
  @yard.clock_out()
  work()
}

// A dialog can take the release of a key or a pointer, so none is held from one phase to the next.
fn enter(take next: Phase) {
  controls.let_go()
  @phase = next
}

pub fn advance(seconds: F64) {
  @seconds_owed += seconds
  while @seconds_owed >= step_seconds {
    @seconds_owed -= step_seconds
    if @phase == :working { step() }
    if @phase != :paused { @effects.step(step_seconds) }
  }

  if @phase == :working { sound.follow(@yard) }
}

fn step() {
  controls.step()
  events = @yard.step(controls.levers(@yard.world), controls.current)
  for event in events {
    @effects.add(event, @yard)
    sound.play(event)
  }

  // The fader mustn't show a current that the magnet isn't getting.
  if not @yard.takes_orders() { controls.set_current(@yard.magnet.chains.current) }
  if @yard.is_over() { finish() }
}

// Plays out the rest of the ending at once, with no more orders for the crane.
fn skip_to_receipt() {
  while not @yard.is_over() { _ = @yard.step(Levers {}, controls.current) }
  finish()
}

fn finish() {
  proved require @yard.is_over()

  (title, paper) = (copy @yard.job.title, @yard.receipt())
  if @shift_number is some(number) {
    is_new_best = paper.has_the_blue_one() and @shift_records.change(it => it.note(number, paper))
    enter(:finished(paper, ShiftOutcome { number, is_new_best }))
  } else {
    @records.change(it => it.note(title, paper))
    enter(:finished(paper, none))
  }
}

task show_shift_in_address {
  restart on @shift_number

  if @shift_number is some(number) {
    router.replace("?shift={number}")
  } else if router.query("shift") is not none {
    router.replace("./")
  }
}

task pause_on_leaving {
  loop {
    await Window.wait_for(["blur", "visibilitychange"])
    pause()
  }
}
