// Joins two bodies at a point, about which they can turn.
import ./body { Body }
import ./softness { Pass, substep_seconds }
import ./vector { Vector, xy }

// `on_holder` and `on_held` are the same point, as each body sees it. A force above `max_force`
// stretches the pin, and a torque above `max_torque` turns it.
pub data Pin {
  holder: Size,
  held: Size,
  on_holder: Vector,
  on_held: Vector,
  max_force: F64 = 0.0,
  max_torque: F64 = 0.0,
  pull: Vector = Vector {},
  twist: F64 = 0.0,
}

pub fn Pin.new(bodies: [Body], holder: Size, held: Size, at: Vector) -> Pin {
  Pin { holder, held, on_holder: bodies[holder].local(at), on_held: bodies[held].local(at) }
}

pub fn Pin.position(self, bodies: [Body]) -> Vector { bodies[@held].point(@on_held) }

pub fn Pin.stretch(self, bodies: [Body]) -> Vector {
  @position(bodies) - bodies[@holder].point(@on_holder)
}

fn Pin.apply(self, edit bodies: [Body], pull: Vector, twist: F64) {
  for (index, local, sign) in [(@holder, @on_holder, -1.0), (@held, @on_held, 1.0)] {
    edit body = bodies[index]
    body.push(pull * sign, body.arm_to(local))
    body.spin += twist * sign / body.inertia
  }
}

pub fn Pin.warm_up(self, edit bodies: [Body]) { @apply(edit bodies, @pull, @twist) }

pub fn Pin.solve(edit self, edit bodies: [Body], pass: Pass) {
  @resist_turning(edit bodies)
  @hold_along(edit bodies, pass, xy(1.0, 0.0))
  @hold_along(edit bodies, pass, xy(0.0, 1.0))
}

fn Pin.resist_turning(edit self, edit bodies: [Body]) {
  limit = @max_torque * substep_seconds
  give = 1.0 / bodies[@holder].inertia + 1.0 / bodies[@held].inertia
  twist = (@twist - (bodies[@held].spin - bodies[@holder].spin) / give).clamp(-limit, limit)
  @apply(edit bodies, Vector {}, twist - @twist)
  @twist = twist
}

fn Pin.hold_along(edit self, edit bodies: [Body], pass: Pass, axis: Vector) {
  holder_arm = bodies[@holder].arm_to(@on_holder)
  held_arm = bodies[@held].arm_to(@on_held)
  velocity = bodies[@held].velocity_at(held_arm) - bodies[@holder].velocity_at(holder_arm)
  give = bodies[@holder].give(holder_arm, axis) + bodies[@held].give(held_arm, axis)
  extra = pass.impulse(@stretch(bodies).dot(axis), velocity.dot(axis), give, @pull.dot(axis))
  pull = (@pull + axis * extra).limited_to(@max_force * substep_seconds)
  @apply(edit bodies, pull - @pull, 0.0)
  @pull = pull
}
