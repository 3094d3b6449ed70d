// How the magnet, and whatever hangs from it, pulls on the loose steel nearby.
import ../physics/body { Body }
import ../physics/vector { Vector, xy }
import ../physics/world { Force, World, gravity }
import ../rules/chains { Chains, Holder, Link }
import ../rules/pieces { Piece }

// The gaps, in meters, at which a pull has fallen to half. It's gone at seven times that.
const magnet_reach = 0.7
const chain_reach = 0.45

// The most that a piece is pulled, as a multiple of its weight. The field alone must never keep a
// piece in the air, so one that couldn't hang is pulled less than gravity pulls it.
const hardest_pull = 3.0
const hardest_idle_pull = 0.65

// A piece only clings with this much current to spare, so that it doesn't flicker on and off.
pub const spare_current = 3

// `from` is on the holder and `to` is on the piece. `force` is in newtons.
pub data Tug { piece: Piece, holder: Holder, from: Vector, to: Vector, force: F64 }

pub fn body_of(holder: Holder, world: World) -> Size {
  match holder {
    :magnet => world.cable.body
    :piece(id) => id
  }
}

// The current at which a piece would cling, given the link that it would make.
pub fn current_to_cling(chains: Chains, link: Link) -> Int {
  chains.need_with(link) + spare_current
}

// Steel that doesn't hang and hasn't been crushed, in the mud or out of it.
pub spec fn is_loose_steel(piece: Piece, world: World, chains: Chains) -> Bool {
  piece.kind.has_iron
    and not chains.holds(piece.id)
    and world.bodies.get(piece.id)?.freedom != :gone
}

// Whether some part of a piece is within 4.8 meters of the magnet's face.
pub spec fn is_nearby(piece: Piece, world: World) -> Bool {
  piece.id < world.bodies.size and 0.0 <= gap(:magnet, world, world.bodies[piece.id]) <= 4.8
}

spec fn gap(holder: Holder, world: World, body: Body) -> F64 {
  from = pole(holder, world, body.position)
  (from - body.nearest(from)).length()
}

pub spec fn is_live(holder: Holder, chains: Chains) -> Bool {
  match holder {
    :magnet => true
    :piece(id) => chains.holds(id)
  }
}

// The strongest pull on each loose piece. Those that are `held_back` get too little to lift them.
pub fn tugs(pieces: [Piece], world: World, chains: Chains, held_back: [Size]) -> List<Tug> {
  claim every tug in result { tug.piece.kind.has_iron }
  claim if chains.current == 0 { result.is_empty() }
  claim every tug in result {
    pieces.has(tug.piece)
      and is_loose_steel(tug.piece, world, chains)
      and is_live(tug.holder, chains)
  }

  // No steel nearby is left out, however much there is and however much already hangs.
  claim every piece in pieces {
    if chains.current > 0 and is_loose_steel(piece, world, chains) and is_nearby(piece, world) {
      any tug in result { tug.piece == piece }
    }
  }

  var found = List<Tug>()
  if chains.current == 0 { return found }
  for piece in pieces {
    if not piece.kind.has_iron or world.bodies[piece.id].freedom == :gone { continue }
    tug = strongest_tug(piece, world, chains) else continue
    can_lift = not held_back.has(piece.id) and could_hang(chains, piece, tug.holder)
    limit = F64(piece.kind.weight) * gravity
      * if can_lift { hardest_pull } else { hardest_idle_pull }
    found.push(Tug { ..tug, piece, force: min(tug.force, limit) })
  }

  found
}

fn could_hang(chains: Chains, piece: Piece, holder: Holder) -> Bool {
  link = chains.link_to(piece, holder) else return false
  current_to_cling(chains, link) <= chains.current
}

fn strongest_tug(piece: Piece, world: World, chains: Chains) -> Tug? {
  claim if result is some(tug) { not chains.holds(piece.id) and is_live(tug.holder, chains) }
  claim if is_loose_steel(piece, world, chains) and is_nearby(piece, world) { result is not none }

  holders = [Holder.magnet] + chains.links.map(link => Holder.piece(link.piece.id))
  holders.filter_map(holder => tug_from(holder, piece, world, chains)).max_by(tug => tug.force)
}

fn tug_from(holder: Holder, piece: Piece, world: World, chains: Chains) -> Tug? {
  claim if result is some(tug) { not chains.holds(piece.id) and is_live(tug.holder, chains) }
  claim if holder == :magnet and is_loose_steel(piece, world, chains) and is_nearby(piece, world) {
    result is not none
  }

  link = try chains.link_to(piece, holder)
  body = world.bodies[piece.id]
  from = pole(holder, world, body.position)
  to = body.nearest(from)
  distance = (from - to).length()
  prove if 0.0 <= distance <= 4.8 { 0.0 <= distance / magnet_reach <= 6.9 }
  share = falloff(distance / if holder == :magnet { magnet_reach } else { chain_reach })
  if share <= 0.0 { return none }
  kilograms = F64(min(link.strength, strength_of(holder, chains)) * chains.current) / 100.0
  Tug { piece, holder, from, to, force: kilograms * gravity * share }
}

// A small piece can't pull on a car any harder than it's held itself, or it would tear itself off.
fn strength_of(holder: Holder, chains: Chains) -> Int {
  chains.links.first_where(link => holder == :piece(link.piece.id))?.strength else Int.max_value()
}

// The point from which a holder pulls on something. For the magnet, it's near the middle of its
// face.
fn pole(holder: Holder, world: World, target: Vector) -> Vector {
  body = world.bodies[body_of(holder, world)]
  if holder != :magnet { return body.nearest(target) }
  body.point(xy(body.local(target).x.clamp(-0.45, 0.45), -0.25))
}

// This is an inverse square, lowered a little so that it ends.
fn falloff(reaches: F64) -> F64 {
  claim if 0.0 <= reaches <= 6.9 { 0.0 < result <= 1.01 }

  1.02 / (1.0 + reaches * reaches) - 0.02
}

// The pull on the piece, and its equal and opposite on the holder. It acts partway to the piece's
// near edge, which tips the piece toward the magnet.
pub fn Tug.forces(self, world: World) -> [Force; 2] {
  claim result[0].body == @piece.id and result[1].body == body_of(@holder, world)
  claim identical(result[1].force, -result[0].force)

  center = world.bodies[@piece.id].position
  at = center + (@to - center) * 0.4
  force = (@from - at).unit() * @force
  [
    Force { body: @piece.id, at, force },
    Force { body: body_of(@holder, world), at: @from, force: -force },
  ]
}
