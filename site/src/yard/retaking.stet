// How a night shift's load is taken again.
part of yard

// Where everything was and how it was moving, and what the magnet had.
data Snapshot { world: World, magnet: Magnet }

spec fn Snapshot.is_of(self, yard: Yard) -> Bool {
  identical(@world, yard.world) and identical(@magnet, yard.magnet)
}

// Whether it can be gone back to, which takes every piece that's still in play.
spec fn Snapshot.fits(self, pieces: [Piece], crusher: Crusher) -> Bool {
  is_laid_out(pieces, @world)
    and is_pinned(pieces, @world, @magnet.chains)
    and every piece in pieces {
      if is_gone(@world, piece.id) { crusher.has(piece.id) }
    }
}

// Puts the yard back as it was when the present load came, apart from what has been crushed since,
// and with the crane at rest.
pub fn Yard.take_load_again(edit self) {
  require @shift is not none and not @is_ending()

  // Only the bodies and the magnet go back. So no time is won, and nothing is paid, charged or
  // taken off the receipt.
  claim identical(self, Yard { ..old self, world: @world, magnet: @magnet })
  claim @seconds() == (old self).seconds() and identical(@receipt(), (old self).receipt())

  // The trolley, the current and the chains are as they were, and so is every piece that's still in
  // play and that the crane wasn't carrying.
  claim @shift?.as_load_came is some(then)
    and identical(@world.cable.top, then.world.cable.top)
    and identical(@magnet.chains, then.magnet.chains)
    and @world.bodies.size == then.world.bodies.size
    and every ids: List<Size> {
      if has_all_carried(ids, then.world, then.magnet.chains) {
        every id, body in then.world.bodies {
          @crusher.has(id) or ids.has(id) or identical(@world.bodies[id], body)
        }
      }
    }

  // The crane comes back still, and so does all that it holds.
  claim identical(@world.cable.top_velocity, Vector {}) and identical(@world.cable.payout, 0.0)
  claim is_still(@magnet_body())
  claim every link in @magnet.chains.links {
    is_still(@body(link.piece)) or any id in link.chain { @crusher.has(id) }
  }

  then = @shift?.as_load_came else never
  var world = then.world, hanging = copy then.magnet.chains

  // The crusher gives nothing back. If one of these was hanging, the next step takes it off.
  for piece in @crusher.crushed { world.bodies[piece.id] = @body(piece) }
  prove every piece in @pieces { is_gone(world, piece.id) == @crusher.has(piece.id) }
  prove every id, body in then.world.bodies {
    @crusher.has(id) or identical(world.bodies[id], body)
  }

  spec gone_back = world

  for piece in @crusher.crushed {
    invariant every link in hanging.links { then.magnet.chains.links.has(link) }
    invariant every link in then.magnet.chains.links {
      hanging.links.has(link) or any id in link.chain { @crusher.has(id) }
    }

    hanging.cut(piece.id)
  }

  steadying.steady(edit world, @pieces, hanging)
  prove every piece in @pieces { is_gone(world, piece.id) == is_gone(gone_back, piece.id) }
  @world = world
  @magnet = Magnet { ..then.magnet, tugs: [], swing_weight: 0.0 }
}
