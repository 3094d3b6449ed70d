// What happens in a yard in each sixtieth of a second.
part of yard

// The manager's alarm goes off if the car is touched, or moves this many meters.
const alarm_distance = 0.2

// Something for the page to show or to sound. A bump's `speed` is how fast the two bodies met.
pub type Event =
  | clung(at: Vector)
  | bumped(at: Vector, speed: F64)
  | crushed(piece: Piece, at: Vector)
  | alarm

pub fn Yard.step(edit self, levers: Levers, current: Percent) -> List<Event> {
  claim identical(@job, old @job)
  claim crushes_what_fell_in(old self, self)
  claim keeps_to_its_ending(old self, self)
  claim if old @alarm_went_off { @alarms == old @alarms } else { 0 <= @alarms - old @alarms <= 1 }
  claim @magnet.chains.current
    == if (old self).takes_orders() { current } else { old @magnet.chains.current }

  claim if old @shift is none { is_step_of_a_job(old self, self) }
  claim if old @shift is not none { is_step_of_a_shift(old self, self) }

  // The only forces that the physics is given are the field's.
  claim World.step.calls.size == 1
  claim before World.step(_, forces) {
    last Magnet.step returned pulls and identical(pulls, forces)
  }

  claim before World.step(_, forces) { are_all_on_iron(forces, old @pieces) }

  var events = List<Event>()
  if @takes_orders() {
    @move(levers, current, edit events)
  } else {
    @move(Levers {}, @magnet.chains.current, edit events)
  }

  @crush(edit events)
  @sound_alarm_if_tripped(edit events)
  if @shift is none { @run_clock() } else { @run_shift(edit events) }
  @count_toward_the_end()
  events
}

fn Yard.move(edit self, levers: Levers, current: Percent, edit events: List<Event>) {
  held = @world.pins.map(pin => pin.held)
  crane.operate(edit @world, levers)
  forces = @magnet.step(@pieces, edit @world, current)
  for pin in @world.pins {
    if not held.has(pin.held) { events.push(:clung(pin.position(@world.bodies))) }
  }

  for bump in @world.step(forces) { events.push(:bumped(bump.at, bump.speed)) }
}

fn Yard.crush(edit self, edit events: List<Event>) {
  // The crusher takes every piece that's down among its teeth, and no other.
  claim every piece in @pieces {
    if (old self).is_in_teeth(piece) { @crusher.has(piece.id) }
  }

  claim every piece in @crusher.crushed {
    (old @crusher.crushed).has(piece) or (@pieces.has(piece) and (old self).is_in_teeth(piece))
  }

  for piece in @pieces.filter(piece => @is_in_teeth(piece)) {
    if @crusher.swallow(piece) {
      @world.bodies[piece.id].freedom = :gone
      events.push(:crushed(piece, @body(piece).position))
    }
  }
}

fn Yard.is_in_teeth(self, piece: Piece) -> Bool {
  position = @body(piece).position
  layout.is_over_pit(position) and position.y < layout.teeth_height
}

fn Yard.sound_alarm_if_tripped(edit self, edit events: List<Event>) {
  if not @alarm_went_off and @pieces.any(piece => @trips_alarm(piece)) {
    @alarm_went_off = true
    @alarms += 1
    events.push(:alarm)
  }
}

fn Yard.trips_alarm(self, piece: Piece) -> Bool {
  if piece.kind != :managers_car { return false }
  has_moved = (@body(piece).position - @parked_at[piece.id]).length() > alarm_distance
  has_moved or @world.contacts.any(contact => {
    other = contact.other(piece.id) else return false
    contact.is_touching() and @world.bodies[other].is_free()
  })
}

fn Yard.run_clock(edit self) {
  proved require @shift is none

  if @crusher.crushed.any(piece => piece.is_blue()) { @clock_out() } else { @steps += 1 }
}

// No force is on a piece without iron.
spec fn are_all_on_iron(forces: [Force], pieces: [Piece]) -> Bool {
  every force in forces {
    every piece in pieces {
      if force.body == piece.id { piece.kind.has_iron }
    }
  }
}

// The crusher takes every piece that ends the step among its teeth, and no other. It gives nothing
// back.
spec fn crushes_what_fell_in(before: Yard, after: Yard) -> Bool {
  (every piece in before.pieces {
    after.crusher.has(piece.id) == (before.crusher.has(piece.id) or after.is_in_teeth(piece))
  })
    and (every piece in after.crusher.crushed { before.pieces.has(piece) })
    and after.crusher.crushed[..before.crusher.crushed.size] == before.crusher.crushed
}

// No piece comes, and the alarm isn't reset. Only crushing the blue one stops the clock, and that
// begins the ending.
spec fn is_step_of_a_job(before: Yard, after: Yard) -> Bool {
  is_done = any piece in after.crusher.crushed { piece.is_blue() }
  after.shift is none
    and after.pieces == before.pieces
    and after.alarm_went_off == (before.alarm_went_off or after.alarms > before.alarms)
    and after.steps == before.steps + (if is_done { 0 } else { 1 })
    and after.is_ending() == (before.is_ending() or is_done)
}
