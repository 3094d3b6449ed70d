// One job, from its first step to its receipt.
import ../physics/body { Body }
import ../physics/vector { Vector }
import ../physics/world { World }
import ../rules/chains { Chains }
import ../rules/crusher { Crusher }
import ../rules/pieces { Percent, Piece }
import ../rules/receipt { Receipt }
import ../rules/shifts { ShiftNumber, loads_in_a_shift, seconds_in_a_shift }
import ./area
import ./crane { Levers }
import ./job { Job }
import ./layout
import ./load { Load }
import ./magnet { Magnet, is_gone, is_laid_out, is_pinned }
import ./night_shift { ShiftPlan }
import ./placement { Placement, heap_bodies, load_bodies }
import ./steadying { has_all_carried, is_still }

part shift
part tipping
part retaking

const steps_a_second = 60
const steps_to_settle = 120

// A job lingers after its end, so that whatever is still falling can reach the receipt. The crane
// takes orders only for the shortest ending, or a piece could be thrown too late to land.
const shortest_ending = 2 * steps_a_second
const longest_ending = 8 * steps_a_second

// A piece that's thrown up is still for an instant, so the yard has to stay still for a while.
const steps_to_come_to_rest = 15

// The manager's alarm goes off if the car is touched, or moves this many meters.
const alarm_distance = 0.2

// Something for the page to show or to sound. A bump's `speed` is how fast the two bodies met.
pub type Event =
  | clung(at: Vector)
  | bumped(at: Vector, speed: F64)
  | crushed(piece: Piece, at: Vector)
  | alarm

// The world's bodies are the pieces, then the magnet, and then the walls. `parked_at` is where each
// piece was when the alarm was last set, `ending` counts the steps since the job was finished or
// given up, and `steps_at_rest` counts those since a loose piece was last moving, or over the pit.
// It's a night shift just when it has a `shift`.
pub type Yard {
  pub readonly job: Job,
  pub readonly pieces: List<Piece>,
  pub readonly world: World,
  pub readonly magnet: Magnet = Magnet {},
  pub readonly crusher: Crusher = Crusher(),
  pub readonly alarm_went_off: Bool = false,
  alarms: Int = 0,
  parked_at: List<Vector>,
  steps: Int = 0,
  ending: Int? = none,
  steps_at_rest: Int = 0,
  pub readonly shift: Shift? = none,
}
  claim is_laid_out(@pieces, @world) and is_pinned(@pieces, @world, @magnet.chains)

  // A piece is out of the yard just when the crusher has it, and the crusher has nothing else.
  claim every piece in @pieces { is_gone(@world, piece.id) == @crusher.has(piece.id) }
  claim every piece in @crusher.crushed { @pieces.has(piece) }

  // The alarm is charged for once in a job, or once a load.
  claim 0 <= @alarms - (if @alarm_went_off { 1 } else { 0 }) < (@shift?.loads_come else 1)

  claim if @shift is some(shift) {
    @steps <= 4 * 60 * 60
      and shift.has_brought_blue_ones(@pieces, @world)
      and shift.as_load_came.fits(@pieces, @crusher)
  }

pub fn Yard.new(job: Job) -> Yard {
  claim result.shift is none and result.pieces.size == job.heap.size
  claim result.crusher.crushed.is_empty()
  claim not result.is_ending() and not result.alarm_went_off

  count = job.heap.size
  walls = job.walls()
  bodies = heap_bodies(job.heap, walls) + [crane.new_magnet()] + walls
  prove bodies.size > count
  var world = World { bodies, cable: crane.new_cable(count) }
  for _ in 0..steps_to_settle { world.step([]) }
  for id, placement in job.heap {
    if placement.is_in_mud { world.bodies[id].freedom = :fixed }
  }

  prove every id in 0..count { not is_gone(world, id) }
  parked_at = world.bodies.map(body => body.position)
  Yard { job, pieces: pieces_of(job.heap, 0), parked_at, world }
}

fn pieces_of(placements: [Placement], first_id: Size) -> List<Piece> {
  List.filled_by(placements.size, i => {
    Piece { id: first_id + i, kind: placements[i].kind, paint: placements[i].paint }
  })
}

pub fn Yard.body(self, piece: Piece) -> read Body { @world.bodies[piece.id] }
pub fn Yard.magnet_body(self) -> read Body { @world.bodies[@world.cable.body] }
pub fn Yard.seconds(self) -> Int { @steps / steps_a_second }

// The blue one that's still in the yard.
pub fn Yard.blue_one(self) -> Piece? {
  @pieces.first_where(piece => piece.is_blue() and not @crusher.has(piece.id))
}

// Moves everything on by a sixtieth of a second.
pub fn Yard.step(edit self, levers: Levers, current: Percent) -> List<Event> {
  claim identical(@job, old @job)
  claim if old @shift is none {
    is_step_of_a_job(old self, self)
  } else {
    is_step_of_a_shift(old self, self)
  }

  // The crusher takes every piece that ends the step among its teeth, and no other. It gives
  // nothing back.
  claim every piece in old @pieces {
    @crusher.has(piece.id) == ((old @crusher).has(piece.id) or @is_in_teeth(piece))
  }

  claim every piece in @crusher.crushed { (old @pieces).has(piece) }
  claim @crusher.crushed[..old @crusher.crushed.size] == old @crusher.crushed

  // The only forces that the physics is given are the field's, and none is on a piece without iron.
  claim World.step.calls.size == 1
  claim before World.step(_, forces) {
    last Magnet.step returned pulls and identical(pulls, forces)
  }

  claim before World.step(_, forces) {
    every force in forces {
      every piece in old @pieces {
        if force.body == piece.id { piece.kind.has_iron }
      }
    }
  }

  claim @magnet.chains.current
    == if (old self).takes_orders() { current } else { old @magnet.chains.current }

  // The alarm is charged for as it goes off.
  claim if old @alarm_went_off { @alarms == old @alarms } else { 0 <= @alarms - old @alarms <= 1 }

  // Nothing puts off an ending.
  claim if @is_ending() { @ending == some(((old @ending) else 0) + 1) }
  claim if (old self).is_ending() { @is_ending() }

  // A job isn't over before its time is up if a loose piece is moving, or is over the pit.
  claim if @is_over() and (@ending else 0) < 8 * 60 {
    every piece in @pieces {
      body = @world.bodies[piece.id]
      if body.is_free() and not @magnet.chains.holds(piece.id) {
        not body.is_moving() and not layout.is_over_pit(body.position)
      }
    }
  }

  held = @world.pins.map(pin => pin.held)
  crane.operate(edit @world, if @takes_orders() { levers } else { Levers {} })
  level = if @takes_orders() { current } else { @magnet.chains.current }
  forces = @magnet.step(@pieces, edit @world, level)
  var events = @world.pins
    .filter(pin => not held.has(pin.held))
    .map(pin => Event.clung(pin.position(@world.bodies)))
  for bump in @world.step(forces) { events.push(:bumped(bump.at, bump.speed)) }
  @crush(edit events)
  if not @alarm_went_off and @pieces.any(piece => @trips_alarm(piece)) {
    @alarm_went_off = true
    @alarms += 1
    events.push(:alarm)
  }

  if @shift is none { @run_clock() } else { @run_shift(edit events) }
  @count_toward_the_end()
  events
}

// No piece comes, and the alarm isn't reset. Only crushing the blue one stops the clock, and that
// begins the ending.
spec fn is_step_of_a_job(before: Yard, after: Yard) -> Bool {
  is_done = any piece in after.crusher.crushed { piece.is_blue() }
  after.shift is none
    and after.pieces == before.pieces
    and after.alarm_went_off == (before.alarm_went_off or after.alarms > before.alarms)
    and after.steps == before.steps + (if is_done { 0 } else { 1 })
    and after.is_ending() == (before.is_ending() or is_done)
}

fn Yard.crush(edit self, edit events: List<Event>) {
  // The crusher takes every piece that's down among its teeth, and no other.
  claim every piece in @pieces {
    if (old self).is_in_teeth(piece) { @crusher.has(piece.id) }
  }

  claim every piece in @crusher.crushed {
    (old @crusher.crushed).has(piece) or (@pieces.has(piece) and (old self).is_in_teeth(piece))
  }

  for piece in @pieces.filter(piece => @is_in_teeth(piece)) {
    if @crusher.swallow(piece) {
      @world.bodies[piece.id].freedom = :gone
      events.push(:crushed(piece, @body(piece).position))
    }
  }
}

fn Yard.is_in_teeth(self, piece: Piece) -> Bool {
  position = @body(piece).position
  layout.is_over_pit(position) and position.y < layout.teeth_height
}

fn Yard.trips_alarm(self, piece: Piece) -> Bool {
  if piece.kind != :managers_car { return false }
  has_moved = (@body(piece).position - @parked_at[piece.id]).length() > alarm_distance
  has_moved or @world.contacts.any(contact => {
    other = contact.other(piece.id) else return false
    contact.is_touching() and @world.bodies[other].is_free()
  })
}

fn Yard.run_clock(edit self) {
  proved require @shift is none

  if @crusher.crushed.any(piece => piece.is_blue()) { @clock_out() } else { @steps += 1 }
}

fn Yard.count_toward_the_end(edit self) {
  @ending = @ending.map(steps => steps + 1)
  @steps_at_rest = if @pieces.any(piece => @may_yet_fall_in(piece)) {
    0
  } else {
    @steps_at_rest + 1
  }
}

// Begins the end of the job, whether or not the blue one has been crushed.
pub fn Yard.clock_out(edit self) {
  claim identical(self, Yard { ..old self, ending: (old @ending) else 0 })

  @ending = @ending else 0
}

pub fn Yard.is_ending(self) -> Bool { @ending is not none }

// Once this is false, the motors stop and the current stays as it is.
pub fn Yard.takes_orders(self) -> Bool { (@ending else 0) < shortest_ending }

pub fn Yard.is_over(self) -> Bool {
  // An ending takes from two to eight seconds, whatever happens in the yard.
  claim if result { (@ending else 0) >= 2 * 60 }
  claim if (@ending else 0) >= 8 * 60 { result }

  steps = @ending else return false
  steps >= longest_ending or (steps >= shortest_ending and @steps_at_rest >= steps_to_come_to_rest)
}

// A piece can fly, slide or roll into the pit from anywhere in the yard.
fn Yard.may_yet_fall_in(self, piece: Piece) -> Bool {
  body = @body(piece)
  is_loose = body.is_free() and not @magnet.chains.holds(piece.id)
  is_loose and (body.is_moving() or layout.is_over_pit(body.position))
}

pub fn Yard.receipt(self) -> Receipt {
  // There's one line for each piece that has left the yard, and none for anything else.
  claim every piece in @pieces {
    result.lines.count(line => line.piece.id == piece.id)
      == if is_gone(@world, piece.id) { 1 } else { 0 }
  }

  claim every line in result.lines {
    @pieces.has(line.piece) and line.amount == receipt.price(line.piece)
  }

  claim result.lines.map(line => line.piece) == @crusher.crushed
  claim result.total() == @crusher.crushed.sum(receipt.price) - 150 * @alarms
  claim result.alarms == @alarms and result.seconds == @steps / 60 and result.par == @job.par

  receipt.write(@crusher, @alarms, @seconds(), @job.par)
}
