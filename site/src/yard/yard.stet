// One job, from its first step to its receipt. This file has the yard itself, `stepping` has how
// it moves on, and `ending` how it stops. A night shift is a job with a `Shift` added, and all of
// that is in the last three parts.
import ../physics/body { Body }
import ../physics/vector { Vector }
import ../physics/world { Force, World }
import ../rules/chains { Chains }
import ../rules/crusher { Crusher }
import ../rules/pieces { Percent, Piece }
import ../rules/receipt { Receipt }
import ../rules/shifts { ShiftNumber, loads_in_a_shift, seconds_in_a_shift }
import ./area
import ./carrying { has_all_carried, is_loose, magnet_and_hanging }
import ./crane { Levers }
import ./job { Job }
import ./layout
import ./load { Load }
import ./magnet { Magnet, is_gone, is_laid_out, is_pinned }
import ./night_shift { ShiftPlan }
import ./placement { Placement, heap_bodies, load_bodies }
import ./steadying { is_still }

part stepping
part ending
part shift
part tipping
part retaking

const steps_a_second = 60
const steps_to_settle = 120

// A piece's id is that of its body in the world. `parked_at` is where each piece was when the alarm
// was last set, and `steps` is the clock. `ending` counts the steps since the job was finished or
// given up, and `steps_at_rest` counts those since any piece might last have fallen in.
pub type Yard {
  pub readonly job: Job,
  pub readonly pieces: List<Piece>,
  pub readonly world: World,
  pub readonly magnet: Magnet = Magnet {},
  pub readonly crusher: Crusher = Crusher(),
  pub readonly alarm_went_off: Bool = false,
  alarms: Int = 0,
  parked_at: List<Vector>,
  steps: Int = 0,
  ending: Int? = none,
  steps_at_rest: Int = 0,
  pub readonly shift: Shift? = none,
}
  claim is_laid_out(@pieces, @world) and is_pinned(@pieces, @world, @magnet.chains)

  // A piece is out of the yard just when the crusher has it, and the crusher has nothing else.
  claim every piece in @pieces { is_gone(@world, piece.id) == @crusher.has(piece.id) }
  claim every piece in @crusher.crushed { @pieces.has(piece) }

  // The alarm is charged for once in a job, or once a load.
  claim 0 <= @alarms - (if @alarm_went_off { 1 } else { 0 }) < (@shift?.loads_come else 1)

  claim if @shift is some(shift) {
    @steps <= 4 * 60 * 60
      and shift.has_brought_blue_ones(@pieces, @world)
      and shift.as_load_came.fits(@pieces, @crusher)
  }

pub fn Yard.new(job: Job) -> Yard {
  claim identical(result.job, job) and result.shift is none
  claim result.pieces.size == job.heap.size
  claim every id, piece in result.pieces { piece.paint == job.heap[id].paint }
  claim result.crusher.crushed.is_empty() and result.steps == 0
  claim not result.is_ending() and not result.alarm_went_off

  count = job.heap.size
  walls = job.walls()
  bodies = heap_bodies(job.heap, walls) + [crane.new_magnet()] + walls
  prove bodies.size > count
  var world = World { bodies, cable: crane.new_cable(count) }
  for _ in 0..steps_to_settle { world.step([]) }
  for id, placement in job.heap {
    if placement.is_in_mud { world.bodies[id].freedom = :fixed }
  }

  prove every id in 0..count { not is_gone(world, id) }
  parked_at = world.bodies.map(body => body.position)
  Yard { job, pieces: pieces_of(job.heap, 0), parked_at, world }
}

fn pieces_of(placements: [Placement], first_id: Size) -> List<Piece> {
  List.filled_by(placements.size, i => {
    Piece { id: first_id + i, kind: placements[i].kind, paint: placements[i].paint }
  })
}

pub fn Yard.body(self, piece: Piece) -> read Body { @world.bodies[piece.id] }
pub fn Yard.magnet_body(self) -> read Body { @world.bodies[@world.cable.body] }
pub fn Yard.seconds(self) -> Int { @steps / steps_a_second }

// The blue one that's still in the yard.
pub fn Yard.blue_one(self) -> Piece? {
  @pieces.first_where(piece => piece.is_blue() and not @crusher.has(piece.id))
}

pub fn Yard.receipt(self) -> Receipt {
  // There's one line for each piece that has left the yard, and none for anything else.
  claim every piece in @pieces {
    result.lines.count(line => line.piece.id == piece.id)
      == if is_gone(@world, piece.id) { 1 } else { 0 }
  }

  claim every line in result.lines {
    @pieces.has(line.piece) and line.amount == receipt.price(line.piece)
  }

  claim result.lines.map(line => line.piece) == @crusher.crushed
  claim result.total() == @crusher.crushed.sum(receipt.price) - 150 * @alarms
  claim result.alarms == @alarms
    and result.seconds == @steps / 60
    and result.seconds_allowed == @job.seconds_allowed

  receipt.write(@crusher, @alarms, @seconds(), @job.seconds_allowed)
}
