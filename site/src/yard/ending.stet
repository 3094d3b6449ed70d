// How a job or a shift comes from the beginning of its end to its receipt.
part of yard

// A job lingers after its end, so that whatever is still falling can reach the receipt. The crane
// takes orders only for the shortest ending, or a piece could be thrown too late to land.
const shortest_ending = 2 * steps_a_second
const longest_ending = 8 * steps_a_second

// A piece that's thrown up is still for an instant, so the yard has to stay still for a while.
const steps_to_come_to_rest = 15

fn Yard.count_toward_the_end(edit self) {
  @ending = @ending.map(steps => steps + 1)
  @steps_at_rest = if @pieces.any(piece => @may_yet_fall_in(piece)) {
    0
  } else {
    @steps_at_rest + 1
  }
}

// Begins the end of the job, whether or not the blue one has been crushed.
pub fn Yard.clock_out(edit self) {
  claim identical(self, Yard { ..old self, ending: (old @ending) else 0 })

  @ending = @ending else 0
}

pub fn Yard.is_ending(self) -> Bool { @ending is not none }

// Once this is false, the motors stop and the current stays as it is.
pub fn Yard.takes_orders(self) -> Bool { (@ending else 0) < shortest_ending }

pub fn Yard.is_over(self) -> Bool {
  // An ending takes from two to eight seconds, whatever happens in the yard.
  claim if result { (@ending else 0) >= 2 * 60 }
  claim if (@ending else 0) >= 8 * 60 { result }

  steps = @ending else return false
  steps >= longest_ending or (steps >= shortest_ending and @steps_at_rest >= steps_to_come_to_rest)
}

// A loose piece can fly, slide or roll into the pit from anywhere, unless it's stuck in the mud.
fn Yard.may_yet_fall_in(self, piece: Piece) -> Bool {
  body = @body(piece)
  body.is_free()
    and is_loose(piece.id, @world, @magnet.chains)
    and (body.is_moving() or layout.is_over_pit(body.position))
}

// What `Yard.step` claims of the ending. Nothing puts it off, and it isn't over before its time is
// up if a loose piece that's out of the mud is moving, or is over the pit.
spec fn keeps_to_its_ending(before: Yard, after: Yard) -> Bool {
  (if before.is_ending() { after.is_ending() })
    and (if after.is_ending() { after.ending == some((before.ending else 0) + 1) })
    and if after.is_over() and (after.ending else 0) < 8 * 60 {
      every piece in after.pieces {
        body = after.world.bodies[piece.id]
        if body.is_free() and not after.magnet.chains.holds(piece.id) {
          not body.is_moving() and not layout.is_over_pit(body.position)
        }
      }
    }
}
