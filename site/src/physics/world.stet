// Moves the bodies on through time. It knows nothing of magnets.
import ./body { Body }
import ./cable { Cable }
import ./contact { Contact }
import ./pin { Pin }
import ./softness { Pass, substep_seconds, substeps }
import ./vector { Vector }

pub const gravity = 9.8

// The share of its spin that a body loses in a second, so that round things stop rolling.
const spin_loss = 0.8

// A force in newtons that acts on a point of a body for one step.
pub data Force { body: Size, at: Vector, force: Vector }

pub data World {
  bodies: List<Body>,
  cable: Cable,
  pins: List<Pin> = [],
  contacts: List<Contact> = [],
}

// Two bodies meeting, at a speed in meters a second.
pub data Bump { at: Vector, speed: F64 }

const gentlest_bump = 1.5

// Whether two worlds have the same bodies in play, joined in the same way.
pub spec fn is_built_alike(one: World, other: World) -> Bool {
  one.cable.body == other.cable.body
    and one.bodies.size == other.bodies.size
    and (every i in 0..one.bodies.size { one.bodies[i].freedom == other.bodies[i].freedom })
    and one.pins.size == other.pins.size
    and (every i in 0..one.pins.size {
      one.pins[i].holder == other.pins[i].holder and one.pins[i].held == other.pins[i].held
    })
}

// Where a body goes in the list when `count` others are put in at `at`.
fn renumbered(body: Size, at: Size, count: Size) -> Size {
  if body < at { body } else { body + count }
}

// Puts bodies into the list. The cable, the pins and the contacts follow those that have to move
// up.
pub fn World.insert(edit self, at: Size, added: [Body]) {
  claim identical(@bodies, old @bodies[..at] + added + old @bodies[at..])
  claim @cable.body == renumbered(old @cable.body, at, added.size)
  claim @pins.size == old @pins.size and every i, pin in old @pins {
    @pins[i].holder == renumbered(pin.holder, at, added.size)
      and @pins[i].held == renumbered(pin.held, at, added.size)
  }

  @bodies = @bodies[..at] + added + @bodies[at..]
  @cable.body = renumbered(@cable.body, at, added.size)
  for edit pin in @pins {
    pin.holder = renumbered(pin.holder, at, added.size)
    pin.held = renumbered(pin.held, at, added.size)
  }

  for edit each in @contacts {
    each.key.a = renumbered(each.key.a, at, added.size)
    each.key.b = renumbered(each.key.b, at, added.size)
  }
}

// Whether a body is resting on some of these, and on nothing else.
pub fn World.rests_only_on(self, body: Size, others: [Size]) -> Bool {
  supports = @contacts
    .filter(each => each.is_touching() and each.normal_from(body).y < -0.5)
    .filter_map(each => each.other(body))
  not supports.is_empty() and supports.all(support => others.has(support))
}

pub fn World.step(edit self, forces: [Force]) -> ignorable List<Bump> {
  claim is_built_alike(self, old self)

  @contacts = contact.find(@bodies, @contacts)
  speeds = @contacts.map(each => each.closing_speed(@bodies))
  for _ in 0..substeps {
    @accelerate(forces)
    @warm_up()
    @solve(:correcting)
    @move()
    @solve(:relaxing)
  }

  var bumps = List<Bump>()
  for i, each in @contacts {
    if each.press > 0.0 and speeds[i] > gentlest_bump {
      bumps.push(Bump { at: each.touch.at, speed: speeds[i] })
    }
  }

  bumps
}

fn World.accelerate(edit self, forces: [Force]) {
  for edit body in @bodies {
    if not body.is_free() { continue }
    body.velocity.y -= gravity * substep_seconds
    body.spin *= 1.0 - spin_loss * substep_seconds
  }

  for applied in forces {
    edit body = @bodies[applied.body]
    body.push(applied.force * substep_seconds, applied.at - body.position)
  }
}

fn World.warm_up(edit self) {
  @cable.warm_up(edit @bodies)
  for each in @pins { each.warm_up(edit @bodies) }
  for each in @contacts { each.warm_up(edit @bodies) }
}

fn World.solve(edit self, pass: Pass) {
  @cable.solve(edit @bodies, pass)
  for edit each in @pins { each.solve(edit @bodies, pass) }
  for edit each in @contacts { each.solve(edit @bodies, pass) }
}

fn World.move(edit self) {
  @cable.move()
  for edit each in @contacts { each.follow(@bodies) }
  for edit body in @bodies {
    if not body.is_free() { continue }
    body.position += body.velocity * substep_seconds
    body.angle += body.spin * substep_seconds
  }
}
