// What a night shift adds to a job. Its loads come one after another, and its clock runs through
// them all.
part of yard

// `steps_waited` counts the steps since the crusher took the latest blue one, and `as_load_came` is
// what taking the present load again goes back to.
pub type Shift {
  pub readonly number: ShiftNumber,
  pub readonly loads_come: Size = 1,
  loads: List<Load>,
  steps_waited: Int = 0,
  as_load_came: Snapshot,
} where loads.size == loads_in_a_shift

// A blue one has come with each load, and there are never two in the yard.
spec fn Shift.has_brought_blue_ones(self, pieces: [Piece], world: World) -> Bool {
  1 <= @loads_come <= 6
    and pieces.count(piece => piece.is_blue()) == @loads_come
    and every one in pieces {
      every other in pieces {
        if one != other and one.is_blue() and other.is_blue() {
          is_gone(world, one.id) or is_gone(world, other.id)
        }
      }
    }
}

// Sets out a shift's job, and tips the first load into it.
pub fn Yard.for_shift(plan: ShiftPlan) -> Yard {
  claim identical(result.job, plan.job)
  claim result.shift is some(shift)
    and shift.number == plan.number
    and identical(shift.loads, plan.loads)
    and shift.loads_come == 1
    and shift.as_load_came.is_of(result)

  claim result.pieces[plan.job.heap.size..].map(piece => piece.kind)
    == [plan.loads[0].car] + plan.loads[0].clutter

  claim result.crusher.crushed.is_empty()
  claim not result.is_ending() and not result.alarm_went_off

  var yard = Yard(plan.job)
  tip(plan.loads[0], edit yard.pieces, edit yard.world)
  yard.parked_at = yard.world.bodies.map(body => body.position)
  as_load_came = Snapshot { world: yard.world, magnet: yard.magnet }
  yard.shift = Shift { number: plan.number, loads: plan.loads, as_load_came }
  yard
}

// What the page calls the work in hand.
pub fn Yard.noun(self) -> Str {
  if @shift is none { "job" } else { "shift" }
}

// This takes the place of a job's `run_clock` in each step.
fn Yard.run_shift(edit self, edit events: List<Event>) {
  proved require @shift is not none
  claim is_step_of_a_shift(old self, self)

  // No piece that's here already is moved or crushed.
  claim identical(@crusher, old @crusher)
  claim every piece in old @pieces { identical(@body(piece), (old self).body(piece)) }

  if not @has_shift_run_out() { @steps += 1 }
  is_sent_home = @crusher.crushed.any(piece => piece.kind == :managers_car)
  if @has_shift_run_out() or is_sent_home { @clock_out() }
  if @awaits_load() { @bring_next_load(edit events) }
}

// Whether it's 4:00, or the sixth blue one has been crushed.
fn Yard.has_shift_run_out(self) -> Bool {
  is_cleared = @shift?.loads_come == loads_in_a_shift and @blue_one() is none
  is_cleared or @steps >= seconds_in_a_shift * steps_a_second
}

// What `Yard.step` claims of a night shift.
spec fn is_step_of_a_shift(before: Yard, after: Yard) -> Bool {
  before.shift is some(was)
    and after.shift is some(shift)
    and shift.number == was.number
    and identical(shift.loads, was.loads)
    and keeps_a_shifts_time(before, after)
    and if shift.loads_come == was.loads_come {
      after.pieces == before.pieces
        and identical(shift.as_load_came, was.as_load_came)
        and after.alarm_went_off == (before.alarm_went_off or after.alarms > before.alarms)
    } else {
      // What comes is the next load, whatever has been done in the yard. It resets the alarm, and
      // is what the shift would now go back to.
      next = shift.loads[was.loads_come]
      shift.loads_come == was.loads_come + 1
        and not after.is_ending()
        and after.pieces[..before.pieces.size] == before.pieces
        and after.pieces[before.pieces.size..].map(piece => piece.kind) == [next.car] + next.clutter
        and not after.alarm_went_off
        and shift.as_load_came.is_of(after)
    }
}

// The clock is stopped only by 4:00 and the sixth blue one. Those begin the ending, and so does
// crushing the manager's car.
spec fn keeps_a_shifts_time(before: Yard, after: Yard) -> Bool {
  is_cleared = after.shift?.loads_come == 6 and every piece in after.pieces {
    if piece.is_blue() { after.crusher.has(piece.id) }
  }

  is_car_crushed = any piece in after.crusher.crushed { piece.kind == :managers_car }
  after.steps == (if is_cleared { before.steps } else { min(before.steps + 1, 4 * 60 * 60) })
    and after.is_ending()
      == (before.is_ending() or is_cleared or is_car_crushed or after.steps == 4 * 60 * 60)
}
