// Brings the crane to rest where its trolley is, for a load that's taken again.
import ../physics/body { Body }
import ../physics/cable { Cable }
import ../physics/softness { step_seconds }
import ../physics/vector { Vector }
import ../physics/world { World, is_built_alike }
import ../rules/chains { Chains }
import ../rules/pieces { Piece }
import ./area
import ./carrying { carried, has_all_carried }
import ./crane
import ./field
import ./layout

// In meters.
const clearance = 0.5
const hoisting_stride = 0.1

// The share of its speed that a swing loses in a second. This stills the longest cable soonest, and
// leaves it about a centimeter out after these steps.
const drag = 1.7
const steps_to_hang_still = 720

pub spec fn is_still(body: Body) -> Bool {
  identical(body.velocity, Vector {}) and identical(body.spin, 0.0)
}

// Lets the magnet and what it carries hang still, and raises them until they're clear.
pub fn steady(edit world: World, pieces: [Piece], chains: Chains) {
  claim is_built_alike(world, old world) and identical(world.cable.top, old world.cable.top)
  claim identical(world.cable.top_velocity, Vector {}) and identical(world.cable.payout, 0.0)
  claim every id, body in world.bodies {
    if id == world.cable.body or chains.holds(id) { is_still(body) }
  }

  claim every ids: List<Size> {
    if has_all_carried(ids, old world, chains) {
      every id, body in old world.bodies { ids.has(id) or identical(world.bodies[id], body) }
    }
  }

  stop_motors(edit world.cable)
  at_first = carried(world, chains)
  hung = left_to_hang(world, at_first)

  // A rider that slid off meanwhile is left where it was.
  ids = carried(hung, chains).filter(id => at_first.has(id))
  put_at_rest(edit world, ids, hung)
  copy_pulls(edit world, hung)
  forget_contacts(edit world, ids)
  raise_until_clear(edit world, ids, pieces, chains)
}

fn stop_motors(edit cable: Cable) {
  cable.top_velocity = Vector {}
  cable.payout = 0.0
}

// A copy of the world in which these bodies have come to rest, with nothing else in their way. A
// lopsided piece tilts the magnet, and a chain dangles, so it's left to the physics to say how.
fn left_to_hang(take world: World, ids: [Size]) -> World {
  claim result.cable.body == old world.cable.body

  clear_the_way(edit world, ids)
  for _ in 0..steps_to_hang_still {
    world.step([])
    for id in ids {
      world.bodies[id].velocity *= 1.0 - drag * step_seconds
      world.bodies[id].spin *= 1.0 - drag * step_seconds
    }
  }

  world
}

// The walls are lowered and not set aside. That takes the ground and the blocks out of reach, and
// leaves the tall ends of the yard, which a wide piece may have to lean on.
fn clear_the_way(edit world: World, ids: [Size]) {
  world.pins.retain(pin => ids.has(pin.held))
  for id, edit body in world.bodies {
    if body.is_wall {
      body.position.y -= layout.rail_height
    } else if not ids.has(id) {
      body.freedom = :set_aside
    }
  }
}

// Puts these bodies where they are in `hung`, and stops them.
fn put_at_rest(edit world: World, ids: [Size], hung: World) {
  claim every id, body in old world.bodies { ids.has(id) or identical(world.bodies[id], body) }

  for id, edit body in world.bodies {
    if not ids.has(id) { continue }
    Body { position, angle, .. } = hung.bodies[id]
    body = Body { ..body, position, angle, velocity: Vector {}, spin: 0.0 }
  }
}

// Each step begins with the last one's pulls, and those of a swing would give what hangs a jolt.
fn copy_pulls(edit world: World, hung: World) {
  world.cable.pull = hung.cable.pull
  for edit pin in world.pins {
    if hung.pins.first_where(other => other.held == pin.held) is some(at_rest) {
      pin.pull = at_rest.pull
      pin.twist = at_rest.twist
    }
  }
}

// A piece that was touching the magnet would otherwise cling to it from afar.
fn forget_contacts(edit world: World, ids: [Size]) {
  world.contacts.retain(contact => not ids.has(contact.key.a) and not ids.has(contact.key.b))
}

// This stops at the top of the cable, clear or not.
fn raise_until_clear(edit world: World, ids: [Size], pieces: [Piece], chains: Chains) {
  claim every id, body in old world.bodies { ids.has(id) or identical(world.bodies[id], body) }

  while world.cable.length > crane.shortest_cable and not is_clear(world, ids, pieces, chains) {
    meters = min(hoisting_stride, world.cable.length - crane.shortest_cable)
    world.cable.length -= meters
    for id, edit body in world.bodies {
      if ids.has(id) { body.position.y += meters }
    }
  }
}

// Whether these bodies are well clear of the ground, the pit and all else, and pull on no steel.
fn is_clear(world: World, ids: [Size], pieces: [Piece], chains: Chains) -> Bool {
  parts = ids.map(id => area.around(world.bodies[id]))
  for id, body in world.bodies {
    if ids.has(id) or body.freedom == :gone { continue }
    obstacle = area.around(body)

    // No hoisting would clear the ends of the yard.
    if obstacle.top < layout.rail_height and parts.any(part => part.gap_to(obstacle) < clearance) {
      return false
    }
  }

  parts.all(part => part.bottom >= clearance)
    and field.tugs(pieces, world, chains, []).all(tug => ids.has(tug.piece.id))
}
