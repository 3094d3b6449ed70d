// What the cab tells the player about the yard.
import ../physics/body { Body }
import ../physics/world { gravity }
import ../rules/chains { Chains, Flag }
import ../rules/pieces { Piece }
import ./area
import ./carrying { is_loose, is_lowest_rider }
import ./layout
import ./yard { Yard }

// How near the magnet has to be, in meters, for the cab to size a piece up.
const inspecting_distance = 1.3

// In meters, to the side of the crusher or the manager's car. Scrap that's left of the wall is
// further than this from where the manager parks.
const room_to_shed = 2.0

// One line about what to do next.
pub fn advice(yard: Yard) -> Text {
  if yard.is_ending() { return "That's the end of the {yard.noun()}." }
  if yard.awaits_load() { return "Keep right of the wall for the next load." }
  chains = yard.magnet.chains
  flags = chains.flags()
  if flags.first_where(flag => flag.piece.is_blue()) is some(blue) {
    return if flags.size == 1 {
      about_carrying(yard, blue)
    } else {
      about_clutter(chains, blue, flags, danger_below(yard))
    }
  }

  if flags.last_where(flag => chain_to(chains, flag.piece).size == 1) is some(held) {
    return yard.job.hint else "You have the {held.piece.name()}, which isn't the blue one."
  }

  if nearest_piece(yard) is some(piece) { return about_lifting(yard, piece) }
  yard.job.hint else "Lower the magnet to the blue one, and turn up the current."
}

// The ids of the pieces from the magnet down to this one.
fn chain_to(chains: Chains, piece: Piece) -> List<Size> {
  chains.links.first_where(link => link.piece == piece)?.chain else []
}

fn about_carrying(yard: Yard, blue: Flag) -> Text {
  chains = yard.magnet.chains
  if yard.pieces.first_where(piece => is_lowest_rider(piece.id, yard.world, chains))
      is some(rider) {
    return "The {rider.name()} is riding along on top. Swing it off, or it goes in too."
  }

  trolley = yard.world.cable.top
  if not layout.is_over_pit(trolley) { return "Only the blue one! Carry it to the crusher." }
  body = yard.body(blue.piece)
  swing = (body.position.x - trolley.x).hypot(body.velocity.x * 0.7)
  if swing > 1.0 {
    "Catch the swing: nudge the trolley the way that the load is leaning."
  } else if would_fall_clear(body) {
    "Drop it!"
  } else {
    "Steady it over the middle of the crusher."
  }
}

// Whether a body that's let go now would miss both edges of the pit, however it turns as it falls.
fn would_fall_clear(body: Body) -> Bool {
  rising = body.velocity.y
  seconds =
    (rising + (rising * rising + 2.0 * gravity * max(body.position.y, 0.0)).sqrt()) / gravity
  [body.position.x, body.position.x + body.velocity.x * seconds].all(x => {
    layout.pit_left + body.radius < x < layout.pit_right - body.radius
  })
}

table Danger   | warning: Str {
  crusher      | "Clutter could fall in the crusher. Move clear first."
  managers_car | "Clutter could hit the manager's car. Move clear first."
}

// Of those that a hanging piece is too close to, the one that it's most nearly over.
fn danger_below(yard: Yard) -> Danger? {
  var gaps: List<(Danger, F64)> = [
    (:crusher, gap_to_hanging(yard, layout.pit_left, layout.pit_right)),
  ]
  for piece in yard.pieces {
    if piece.kind == :managers_car and is_loose(piece.id, yard.world, yard.magnet.chains) {
      car = area.around(yard.body(piece))
      gaps.push((:managers_car, gap_to_hanging(yard, car.left, car.right)))
    }
  }

  gaps.filter(((_, gap)) => gap < room_to_shed).min_by(((_, gap)) => gap)?.0
}

// How far the nearest hanging piece is to the side of a stretch. It's negative if one is over it.
// The magnet and any riders don't count, since a dip sheds only what hangs.
fn gap_to_hanging(yard: Yard, left: F64, right: F64) -> F64 {
  hanging = yard.magnet.chains.links.map(link => area.around(yard.body(link.piece)))
  hanging.map(piece => max(left - piece.right, piece.left - right)).min() else F64.infinity()
}

fn about_clutter(chains: Chains, blue: Flag, flags: [Flag], danger: Danger?) -> Text {
  chain = chain_to(chains, blue.piece)
  clutter =
    flags.first_where(flag => not chain.has(flag.piece.id)) else return about_fishing(blue, flags)

  // If a piece above the blue one takes them both down, moving the clutter wouldn't help.
  first = flags[0].piece
  if clutter.need == blue.need and first != blue.piece and chain.has(first.id) {
    about_fishing(blue, flags)
  } else if danger is some(near) {
    near.warning
  } else if clutter.need > blue.need {
    "Ease the current below {clutter.need}% to shed the {clutter.piece.name()}."
  } else {
    "The {clutter.piece.name()} holds on better than the blue one. Set them down, and move it first."
  }
}

// The blue one hangs from another piece, and there's no clutter to deal with first.
fn about_fishing(blue: Flag, flags: [Flag]) -> Text {
  if flags.all(other => other.piece == blue.piece or other.need < blue.need) {
    "Over the crusher, ease below {blue.need}% to drop only the blue one."
  } else {
    "The whole chain would fall with the blue one. Set it down, and take it by itself."
  }
}

fn about_lifting(yard: Yard, piece: Piece) -> Text {
  needed = yard.magnet.current_to_take(piece, :magnet, yard.world)
    else return "The {piece.name()} has no iron in it, so the magnet can only shove it."

  if yard.body(piece).is_free() {
    "The {piece.name()} takes {needed}% to lift."
  } else {
    "The {piece.name()} is stuck in the mud, and takes {needed}% to pull out."
  }
}

fn nearest_piece(yard: Yard) -> Piece? {
  center = yard.magnet_body().position
  distances = yard.pieces
    .filter(piece => not yard.crusher.has(piece.id))
    .map(piece => (piece, (yard.body(piece).nearest(center) - center).length()))
  (piece, distance) = try distances.min_by(pair => pair.1)
  if distance < inspecting_distance { piece } else { none }
}
