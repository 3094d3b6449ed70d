// Keeps bodies from passing through each other.
import ./body { Body }
import ./polygon { Polygon, Touch }
import ./softness { Pass, step_seconds, substep_seconds }
import ./vector { Vector }

// Bodies that are this close count as touching.
const skin = 0.04

// `a` and `b` are bodies, and `spot` tells their contacts apart from one step to the next.
pub data Key { a: Size, b: Size, spot: Int }

// `press` and `drag` are the impulses along the normal and across it. Each step starts from the
// last one's, which is what lets a heap stand still.
pub data Contact {
  key: Key,
  touch: Touch,
  arm_a: Vector,
  arm_b: Vector,
  press: F64 = 0.0,
  drag: F64 = 0.0,
}

pub fn Contact.is_touching(self) -> Bool { @touch.gap < skin }

// The body that this contact puts against `one`, if it involves that one at all.
pub fn Contact.other(self, one: Size) -> Size? {
  if @key.a == one { @key.b } else if @key.b == one { @key.a } else { none }
}

// The direction from one of its two bodies toward the other.
pub fn Contact.normal_from(self, one: Size) -> Vector {
  if @key.a == one { @touch.normal } else { -@touch.normal }
}

// Finds every contact that exists or that could arise in the coming step.
pub fn find(bodies: [Body], previous: [Contact]) -> List<Contact> {
  impulses = Map.of(previous, contact => (contact.key, (contact.press, contact.drag)))
  parts = bodies.map(body => body.parts())
  var found = List<Contact>()
  for b, second in bodies {
    for a, first in bodies[..b] {
      margin = margin_for(first, second) else continue
      for (spot, touch) in all_touches(parts[a], parts[b], margin) {
        key = Key { a, b, spot }
        (press, drag) = impulses.get(key) else (0.0, 0.0)
        (arm_a, arm_b) = (touch.at - first.position, touch.at - second.position)
        found.push(Contact { key, touch, arm_a, arm_b, press, drag })
      }
    }
  }

  found
}

// How far two bodies could close in one step, or none if they can't meet.
fn margin_for(first: Body, second: Body) -> F64? {
  if not first.is_solid() or not second.is_solid() { return none }
  if not first.is_free() and not second.is_free() { return none }
  margin = skin + (first.velocity - second.velocity).length() * step_seconds
  distance = (first.position - second.position).length()
  if distance > first.radius + second.radius + margin { none } else { margin }
}

pub fn all_touches(first: [Polygon], second: [Polygon], margin: F64) -> List<(Int, Touch)> {
  var found = List<(Int, Touch)>()
  for i, one in first {
    for j, other in second {
      for k, touch in polygon.touches(one, other, margin) {
        found.push(((i * second.size + j) * 2 + k, touch))
      }
    }
  }

  found
}

fn Contact.apply(self, edit bodies: [Body], impulse: Vector) {
  bodies[@key.a].push(-impulse, @arm_a)
  bodies[@key.b].push(impulse, @arm_b)
}

fn Contact.speed(self, bodies: [Body], direction: Vector) -> F64 {
  (bodies[@key.b].velocity_at(@arm_b) - bodies[@key.a].velocity_at(@arm_a)).dot(direction)
}

pub fn Contact.closing_speed(self, bodies: [Body]) -> F64 { -@speed(bodies, @touch.normal) }

fn Contact.give(self, bodies: [Body], direction: Vector) -> F64 {
  bodies[@key.a].give(@arm_a, direction) + bodies[@key.b].give(@arm_b, direction)
}

pub fn Contact.warm_up(self, edit bodies: [Body]) {
  @apply(edit bodies, @touch.normal * @press + @touch.normal.across() * @drag)
}

pub fn Contact.solve(edit self, edit bodies: [Body], pass: Pass) {
  normal = @touch.normal
  extra = pass.one_way_impulse(@touch.gap, @speed(bodies, normal), @give(bodies, normal), @press)
  press = max(@press + extra, 0.0)
  @apply(edit bodies, normal * (press - @press))
  @press = press

  along = normal.across()
  limit = press * min(bodies[@key.a].friction, bodies[@key.b].friction)
  drag = (@drag - @speed(bodies, along) / @give(bodies, along)).clamp(-limit, limit)
  @apply(edit bodies, along * (drag - @drag))
  @drag = drag
}

// Keeps the gap up to date as the bodies move through a substep.
pub fn Contact.follow(edit self, bodies: [Body]) {
  @touch.gap += @speed(bodies, @touch.normal) * substep_seconds
}
