// How a piece can stand to the crane. It hangs if a chain joins it to the magnet, and any other
// that's in the yard is loose, even if it's stuck in the mud. A loose piece rides if it rests only
// on what the crane carries, which is the magnet, all that hangs and the other riders.
import ../physics/world { World }
import ../rules/chains { Chains }

pub fn is_loose(id: Size, world: World, chains: Chains) -> Bool {
  world.bodies[id].freedom != :gone and not chains.holds(id)
}

// The bodies of the magnet and all that hangs, with no riders.
pub fn magnet_and_hanging(world: World, chains: Chains) -> List<Size> {
  claim every id: Size {
    result.has(id) == (id == world.cable.body or chains.holds(id))
  }

  [world.cable.body] + chains.links.map(link => link.piece.id)
}

// Whether a piece rides on the magnet or what hangs, with no other rider under it.
pub fn is_lowest_rider(id: Size, world: World, chains: Chains) -> Bool {
  supports = magnet_and_hanging(world, chains)
  not supports.has(id) and world.rests_only_on(id, supports)
}

// Whether a list of bodies has the magnet, all that hangs, and whatever rests only on those in it.
pub spec fn has_all_carried(ids: [Size], world: World, chains: Chains) -> Bool {
  ids.has(world.cable.body)
    and (every link in chains.links { ids.has(link.piece.id) })
    and (every id: Size { ids.has(id) or not world.rests_only_on(id, ids) })
}

// The bodies of the magnet, all that hangs, and every rider.
pub fn carried(world: World, chains: Chains) -> List<Size> {
  claim result.has(world.cable.body) and every link in chains.links { result.has(link.piece.id) }
  claim every all: List<Size> {
    if has_all_carried(all, world, chains) {
      every id in result { all.has(id) }
    }
  }

  var ids = magnet_and_hanging(world, chains)
  loop {
    others = List.filled_by(world.bodies.size, id => id).filter(id => not ids.has(id))
    rider = others.first_where(id => world.bodies[id].is_free() and world.rests_only_on(id, ids))
    ids.push(rider else return ids)
  }
}
