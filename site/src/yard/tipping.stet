// How a night shift's loads come into the yard.
part of yard

// The least time from one blue one's crushing to the next load.
const steps_between_loads = 2 * steps_a_second

// A load is seen and heard to land as if it fell this fast, in meters a second.
const tipping_speed = 7.0

// Whether a night shift has had a blue one crushed, and has another to come.
pub fn Yard.awaits_load(self) -> Bool {
  @shift is not none and @blue_one() is none and not @is_ending()
}

fn Yard.bring_next_load(edit self, edit events: List<Event>) {
  proved require @awaits_load()

  edit shift = @shift else never
  if shift.steps_waited < steps_between_loads or not is_right_of_wall(@world, @magnet.chains) {
    shift.steps_waited += 1
    return
  }

  count = @pieces.size
  tip(shift.loads[shift.loads_come], edit @pieces, edit @world)
  shift.loads_come += 1
  shift.steps_waited = 0
  shift.as_load_came = Snapshot { world: @world, magnet: @magnet }

  // Each load resets the alarm, from where the manager's car now stands.
  @alarm_went_off = false
  @parked_at = @world.bodies.map(body => body.position)
  for body in @world.bodies[count..@pieces.size] {
    events.push(:bumped(body.position, tipping_speed))
  }
}

// A load doesn't wait for a rider that overhangs the wall.
fn is_right_of_wall(world: World, chains: Chains) -> Bool {
  magnet_and_hanging(world, chains)
    .all(id => area.around(world.bodies[id]).left >= layout.wall_right)
}

// Puts a load down left of the wall, on whatever lies there.
fn tip(next: Load, edit pieces: List<Piece>, edit world: World) {
  proved require is_laid_out(pieces, world)
  claim is_laid_out(pieces, world)

  // What was there stays, and the load comes after it. Only its car is blue.
  spec before = old pieces.size
  claim pieces[..before] == old pieces
  claim pieces[before..].map(piece => piece.kind) == [next.car] + next.clutter
  claim every id in before..pieces.size { pieces[id].is_blue() == (id == before) }
  claim pieces.count(piece => piece.is_blue()) == (old pieces).count(piece => piece.is_blue()) + 1
  claim every id in 0..pieces.size {
    is_gone(world, id) == (id < before and is_gone(old world, id))
  }

  claim identical(world.bodies[..before], old world.bodies[..before])
  claim every chains: Chains {
    if is_pinned(old pieces, old world, chains) { is_pinned(pieces, world, chains) }
  }

  count = pieces.size
  lying = world.bodies[..count].filter(body => body.freedom != :gone)
  placements = next.placements(lying.map(area.around))
  pieces.extend(pieces_of(placements, count))
  world.insert(count, load_bodies(placements, lying))
}
