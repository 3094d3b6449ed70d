// Ties the rule about chains to the moving bodies. The chains decide what hangs, and each step the
// world's pins are made to agree with them.
import ../physics/pin { Pin }
import ../physics/vector { Vector, xy }
import ../physics/world { Force, World, gravity, is_built_alike }
import ../rules/chains { Chains, Holder, Link, after_shedding }
import ../rules/pieces { Percent, Piece }
import ./crane
import ./field { Tug, body_of }

// A piece that's sunk in the mud is fixed until it's taken with this much current.
pub const mud_current = 75

// A pin that's dragged this far apart, as when a piece is scraped against a wall, has torn off.
const tearing_stretch = 0.35

const steps_to_fall_clear = 45

// The two maps count down the steps for pieces that have just fallen, which can't cling yet, and
// for those that have been stopped on their way up. Neither kind is pulled hard enough to lift it.
pub data Magnet {
  chains: Chains = Chains(),
  tugs: List<Tug> = [],
  swing_weight: F64 = 0.0,
  fallen: Map<Size, Int> = Map(),
  blocked: Map<Size, Int> = Map(),
}

// Each piece's id is that of its body, and the magnet's body comes next.
pub spec fn is_laid_out(pieces: [Piece], world: World) -> Bool {
  (every i, piece in pieces { piece.id == i })
    and world.cable.body == pieces.size < world.bodies.size
}

spec fn joins(pin: Pin, link: Link, magnet: Size) -> Bool {
  pin.held == link.piece.id
    and pin.holder == match link.holder() {
      :magnet => magnet
      :piece(id) => id
    }
}

// Every link has a pin to its holder, and there's no pin without a link.
spec fn are_pinned(world: World, chains: Chains) -> Bool {
  (every link in chains.links {
    any pin in world.pins { joins(pin, link, world.cable.body) }
  })
    and (every pin in world.pins {
      any link in chains.links { joins(pin, link, world.cable.body) }
    })
}

pub spec fn is_pinned(pieces: [Piece], world: World, chains: Chains) -> Bool {
  are_pinned(world, chains) and every link in chains.links { pieces.has(link.piece) }
}

pub spec fn is_gone(world: World, id: Int) -> Bool { world.bodies.get(id)?.freedom == :gone }

spec fn has_broken(pin: Pin, world: World) -> Bool {
  pin.stretch(world.bodies).length() > tearing_stretch or is_gone(world, pin.held)
}

// Sheds and gathers pieces, and returns the forces for the coming step.
pub fn Magnet.step(edit self, pieces: [Piece], edit world: World, current: Percent) -> List<Force> {
  proved require is_laid_out(pieces, world), is_pinned(pieces, world, @chains)
  claim is_laid_out(pieces, world) and is_pinned(pieces, world, @chains)
  claim @chains.current == current

  // No force lands on a piece without iron, either as a pull or as the pull's opposite.
  claim every force in result {
    every piece in pieces {
      if force.body == piece.id { piece.kind.has_iron }
    }
  }

  claim every piece in pieces {
    if current > 0
        and field.is_loose_steel(piece, world, @chains)
        and field.is_nearby(piece, world) {
      any force in result { force.body == piece.id }
    }
  }

  // The magnet takes nothing out of the yard, and keeps no hold on what the crusher has taken.
  claim every id in 0..pieces.size { is_gone(world, id) == is_gone(old world, id) }
  claim every link in @chains.links { not is_gone(world, link.piece.id) }

  // A piece that the dip or the swing spares stays on, unless its chain is torn or crushed.
  claim every link in after_shedding(old @chains.links, current, @chains.strain) {
    @chains.links.has(link)
      or any pin in old world.pins { link.chain.has(pin.held) and has_broken(pin, old world) }
  }

  count_down(edit @fallen)
  count_down(edit @blocked)
  @shed(edit world, current)
  @gather(pieces, edit world)
  @tighten_pins(edit world)
  @note_blocked(world)
  @tugs = field.tugs(pieces, world, @chains, @fallen.keys() + @blocked.keys())
  prove every tug in @tugs {
    every piece in pieces {
      if body_of(tug.holder, world) == piece.id or tug.piece.id == piece.id { piece.kind.has_iron }
    }
  }

  @tugs.flat_map(tug => tug.forces(world))
}

fn count_down(edit timers: Map<Size, Int>) {
  for _, edit steps in timers { steps -= 1 }
  timers.retain((_, steps) => steps > 0)
}

fn Magnet.shed(edit self, edit world: World, current: Percent) {
  proved require are_pinned(world, @chains)
  claim @chains.current == current
  claim identical(world, World { ..old world, pins: world.pins })
  claim every link in @chains.links { (old @chains.links).has(link) }
  claim every link in @chains.links { not is_gone(world, link.piece.id) }
  claim are_pinned(world, @chains)
  claim every link in after_shedding(old @chains.links, current, @chains.strain) {
    @chains.links.has(link)
      or any pin in old world.pins { link.chain.has(pin.held) and has_broken(pin, old world) }
  }

  // A single jolt is smoothed away, so that only a real swing counts.
  @swing_weight += (crane.swing_weight(world) - @swing_weight) * 0.15
  @chains.set_forces(current, (100.0 + 100.0 * @swing_weight).to_int_clamped(low: 100, high: 400))
  for at, pin in world.pins {
    invariant every done in world.pins[..at] {
      not (is_gone(world, done.held) and @chains.holds(done.held))
    }

    is_torn = pin.stretch(world.bodies).length() > tearing_stretch
    if is_torn or world.bodies[pin.held].freedom == :gone { @chains.cut(pin.held) }
  }

  for pin in world.pins {
    if not @chains.holds(pin.held) { @fallen[pin.held] = steps_to_fall_clear }
  }

  world.pins.retain(pin => @chains.holds(pin.held))
}

// The magnet has the first choice, and then each piece in the order that it was picked up.
fn Magnet.gather(edit self, pieces: [Piece], edit world: World) {
  proved require is_laid_out(pieces, world), is_pinned(pieces, world, @chains)
  claim is_laid_out(pieces, world) and is_pinned(pieces, world, @chains)
  claim @chains.current == old @chains.current and @chains.strain == old @chains.strain
  claim every id in 0..pieces.size { is_gone(world, id) == is_gone(old world, id) }
  claim every link in old @chains.links { @chains.links.has(link) }
  claim every link in @chains.links {
    (old @chains.links).has(link) or not is_gone(world, link.piece.id)
  }

  if @chains.current == 0 { return }
  for holder in [Holder.magnet] + @chains.links.map(link => Holder.piece(link.piece.id)) {
    for piece in pieces {
      at = meeting_point(world, holder, piece.id) else continue
      if @fallen.has(piece.id) or world.bodies[piece.id].freedom == :gone { continue }
      needed = @current_to_take(piece, holder, world) else continue
      if needed <= @chains.current and @chains.cling(piece, holder) {
        world.bodies[piece.id].freedom = :free
        world.pins.push(Pin(world.bodies, body_of(holder, world), piece.id, at))
      }
    }
  }
}

// The current that it would take to pick a piece up, or none if it can't be picked up that way.
pub fn Magnet.current_to_take(self, piece: Piece, holder: Holder, world: World) -> Int? {
  needed = field.current_to_cling(@chains, try @chains.link_to(piece, holder))
  if world.bodies[piece.id].freedom == :fixed { max(needed, mud_current) } else { needed }
}

// Where to pin a piece to a holder that it's touching. That's the middle of where they touch,
// except that a piece on the side of another is pinned low, so that it peels away and dangles.
fn meeting_point(world: World, holder: Holder, id: Size) -> Vector? {
  touches = world.contacts
    .filter(contact => contact.other(id) == body_of(holder, world) and contact.is_touching())
    .map(contact => contact.touch)
  lowest = try touches.min_by(touch => touch.at.y)
  if holder != :magnet and lowest.normal.y.abs() < 0.7 { return lowest.at }
  xy(touches.sum(touch => touch.at.x), touches.sum(touch => touch.at.y)) / F64(touches.size)
}

// The magnet's flat face holds a piece stiffly, and a piece further down is left to dangle.
fn Magnet.tighten_pins(self, edit world: World) {
  claim is_built_alike(world, old world)

  for link in @chains.links {
    hold = F64(link.strength * @chains.current) / 100.0 * gravity
    for edit pin in world.pins {
      if pin.held != link.piece.id { continue }
      pin.max_force = hold * 4.0
      pin.max_torque = hold * if link.holder() == :magnet { 0.3 } else { 0.03 }
    }
  }
}

// Without this, the field could clamp a piece against something that it doesn't cling to, such as a
// tire under the magnet, and carry it off with no chain at all.
fn Magnet.note_blocked(edit self, world: World) {
  for tug in @tugs {
    id = tug.piece.id
    for contact in world.contacts {
      if contact.other(id) is none or not contact.is_touching() { continue }
      outward = contact.normal_from(id)
      if outward.dot((tug.from - world.bodies[id].position).unit()) > 0.3 and outward.y > -0.3 {
        @blocked[id] = steps_to_fall_clear
      }
    }
  }
}
