// How a night shift's loads come into the yard.
part of yard

// The least time from one blue one's crushing to the next load.
const steps_between_loads = 2 * steps_a_second

// A load is seen and heard to land as if it fell this fast, in meters a second.
const tipping_speed = 7.0

// Whether a night shift has had a blue one crushed, and has another to come.
pub fn Yard.awaits_load(self) -> Bool {
  @job.shift is not none and @blue_one() is none and not @is_ending()
}

fn Yard.bring_next_load(edit self, edit events: List<Event>) {
  shift = @job.shift else return
  if not @awaits_load() { return }
  if @steps_waited >= steps_between_loads and @is_crane_right_of_wall() {
    count = @pieces.size
    @tip(shift.loads[@loads_come])
    for piece in @pieces[count..] { events.push(:bumped(@body(piece).position, tipping_speed)) }
  } else {
    @steps_waited += 1
  }
}

fn Yard.is_crane_right_of_wall(self) -> Bool {
  ids = [@world.cable.body] + @magnet.chains.links.map(link => link.piece.id)
  ids.all(id => area.around(@world.bodies[id]).left >= layout.wall_right)
}

// Puts a load down left of the wall, on whatever lies there, and resets the alarm.
fn Yard.tip(edit self, next: Load) {
  count = @pieces.size
  lying = @world.bodies[..count].filter(body => body.freedom != :gone)
  placements = next.placements(lying.map(area.around))
  for i, placement in placements {
    @pieces.push(Piece { id: count + i, kind: placement.kind, paint: placement.paint })
  }

  @world.insert(count, load.bodies(placements, lying))
  @loads_come += 1
  @steps_waited = 0
  @alarm_went_off = false
  @parked_at = @world.bodies.map(body => body.position)
}
