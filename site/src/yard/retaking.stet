// How a night shift's load is taken again.
part of yard

// Where everything was and how it was moving, and what the magnet had.
data Snapshot { world: World, magnet: Magnet }

spec fn Snapshot.is_of(self, yard: Yard) -> Bool {
  identical(@world, yard.world) and identical(@magnet, yard.magnet)
}

// Whether it can be gone back to, which takes every piece that's still in play.
spec fn Snapshot.fits(self, pieces: [Piece], crusher: Crusher) -> Bool {
  is_laid_out(pieces, @world)
    and is_pinned(pieces, @world, @magnet.chains)
    and every piece in pieces {
      if is_gone(@world, piece.id) { crusher.has(piece.id) }
    }
}

// Puts the yard back as it was when the present load came, apart from what has been crushed since,
// and with the crane at rest.
pub fn Yard.take_load_again(edit self) {
  require @shift is not none and not @is_ending()

  // Only the bodies and the magnet go back. So no time is won, and nothing is paid, charged or
  // taken off the receipt.
  claim identical(self, Yard { ..old self, world: @world, magnet: @magnet })
  claim @seconds() == (old self).seconds() and identical(@receipt(), (old self).receipt())

  // The magnet has the current and the chains that it had, and holds back the same pieces for as
  // long.
  claim @shift?.as_load_came is some(then)
    and identical(@magnet.chains, then.magnet.chains)
    and identical(@magnet.fallen, then.magnet.fallen)
    and identical(@magnet.blocked, then.magnet.blocked)

  // The trolley is where it was, and so is every piece that's still in play and that the crane
  // wasn't carrying.
  claim @shift?.as_load_came is some(then)
    and identical(@world.cable.top, then.world.cable.top)
    and @world.bodies.size == then.world.bodies.size
    and every ids: List<Size> {
      if has_all_carried(ids, then.world, then.magnet.chains) {
        every id, body in then.world.bodies {
          @crusher.has(id) or ids.has(id) or identical(@world.bodies[id], body)
        }
      }
    }

  // The crane comes back still, and so does all that hangs.
  claim identical(@world.cable.top_velocity, Vector {}) and identical(@world.cable.payout, 0.0)
  claim is_still(@magnet_body())
  claim every link in @magnet.chains.links {
    is_still(@body(link.piece)) or any id in link.chain { @crusher.has(id) }
  }

  then = @shift?.as_load_came else never
  var world = then.world

  // The crusher gives nothing back.
  for piece in @crusher.crushed { world.bodies[piece.id] = @body(piece) }
  prove every piece in @pieces { is_gone(world, piece.id) == @crusher.has(piece.id) }
  prove every id, body in then.world.bodies {
    @crusher.has(id) or identical(world.bodies[id], body)
  }

  spec gone_back = world
  steadying.steady(edit world, @pieces, left_hanging(then.magnet.chains, @crusher))
  prove every piece in @pieces { is_gone(world, piece.id) == is_gone(gone_back, piece.id) }
  @world = world

  // The chains go back whole, even if some of their pieces have been crushed since. The next step
  // takes those off in the usual way, which also pulls out their pins and lets what's below fall
  // clear.
  @magnet = Magnet { ..then.magnet, tugs: [], swing_weight: 0.0 }
}

// What will still hang after that next step, and so is all that has to be steadied.
fn left_hanging(chains: Chains, crusher: Crusher) -> Chains {
  claim every link in result.links { chains.links.has(link) }
  claim every link in chains.links {
    result.links.has(link) or any id in link.chain { crusher.has(id) }
  }

  var left = copy chains
  for piece in crusher.crushed { left.cut(piece.id) }
  left
}
