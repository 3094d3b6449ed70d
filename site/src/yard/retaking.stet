// How a night shift's load is taken again.
part of yard

// Where everything was and how it was moving, and what the magnet had.
data Snapshot { world: World, magnet: Magnet }

spec fn Yard.would_go_back_to_now(self) -> Bool {
  @as_load_came is some(then) and identical(then.world, @world) and identical(then.magnet, @magnet)
}

spec fn is_still(body: Body) -> Bool {
  identical(body.velocity, Vector {}) and identical(body.spin, 0.0)
}

// Puts the yard back as it was when the present load came, apart from what has been crushed since.
pub fn Yard.take_load_again(edit self) {
  require @job.shift is not none and not @is_ending()

  // Only the bodies and the magnet go back. So no time is won, and nothing is paid, charged or
  // taken off the receipt.
  claim identical(self, Yard { ..old self, world: @world, magnet: @magnet })
  claim @seconds() == (old self).seconds() and identical(@receipt(), (old self).receipt())

  // The crane, and every piece that's still in play, are just as they were.
  claim @as_load_came is some(then)
    and identical(@magnet, then.magnet)
    and identical(@world, World { ..then.world, bodies: @world.bodies })
    and @world.bodies.size == then.world.bodies.size
    and every id, body in then.world.bodies {
      @crusher.has(id) or identical(@world.bodies[id], body)
    }

  // The crane comes back still, and so does all that it holds.
  claim identical(@world.cable.top_velocity, Vector {}) and identical(@world.cable.payout, 0.0)
  claim is_still(@magnet_body())
  claim every link in @magnet.chains.links {
    is_still(@body(link.piece)) or any id in link.chain { @crusher.has(id) }
  }

  then = @as_load_came else panic("a night shift has always had a load")
  var world = then.world

  // The crusher gives nothing back. If one of these was hanging, the next step takes it off.
  for piece in @crusher.crushed { world.bodies[piece.id] = @body(piece) }
  @world = world
  @magnet = then.magnet
}
