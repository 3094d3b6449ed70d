// The trolley, the winch and the magnet that swings below them.
import ../physics/body { Body }
import ../physics/cable { Cable }
import ../physics/polygon { through }
import ../physics/softness { step_seconds }
import ../physics/vector { Vector, xy }
import ../physics/world { World, gravity, is_built_alike }
import ./layout

pub const magnet_outline =
  through([(-0.85, -0.3), (0.85, -0.3), (0.85, 0.1), (0.5, 0.35), (-0.5, 0.35), (-0.85, 0.1)])

pub const eye = xy(0.0, 1.0)

const start = xy(3.0, 7.5)
const trolley_speed = 4.0
const trolley_acceleration = 4.5
const winch_speed = 3.2
const winch_acceleration = 9.0
const rail_margin = 1.2
pub const shortest_cable = 1.2
const longest_cable = layout.rail_height - 1.25
const most_slack = 0.25

// In radians. The magnet would fit down the safe's shaft at a little over twice this.
const steepest_landing = 0.35

// Each lever runs from -1 to 1. Positive is to the right for `drive`, and up for `hoist`.
pub data Levers { drive: F64 = 0.0, hoist: F64 = 0.0 }

pub fn new_magnet() -> Body { Body { ..Body([magnet_outline], 1400.0), position: start } }

pub fn new_cable(magnet: Size) -> Cable {
  top = xy(start.x, layout.rail_height)
  Cable { body: magnet, eye, top, length: top.y - start.y - eye.y }
}

// Sets the motors' speeds for the coming step.
pub fn operate(edit world: World, levers: Levers) {
  claim is_built_alike(world, old world)

  drive(edit world.cable, levers.drive)
  wind(edit world.cable, levers.hoist, world.cable.slack(world.bodies), is_toppling(world))
  damp_swing(edit world.bodies[world.cable.body], world.cable.top_velocity)
}

fn drive(edit cable: Cable, lever: F64) {
  wanted = (lever * trolley_speed).clamp(
    -stopping_speed(cable.top.x - rail_margin, trolley_acceleration),
    stopping_speed(layout.width - rail_margin - cable.top.x, trolley_acceleration),
  )
  cable.top_velocity.x = ease(cable.top_velocity.x, wanted, trolley_acceleration)
}

// The winch stops paying out once the magnet has landed, and slips when what hangs is snagged.
fn wind(edit cable: Cable, lever: F64, slack: F64, is_toppling: Bool) {
  wanted = (-lever * winch_speed).clamp(
    -stopping_speed(cable.length - shortest_cable, winch_acceleration),
    stopping_speed(longest_cable - cable.length, winch_acceleration),
  )
  cable.payout = ease(cable.payout, wanted, winch_acceleration)
  if slack > most_slack or is_toppling { cable.payout = min(cable.payout, 0.0) }
  if slack < -most_slack { cable.length -= slack + most_slack }
}

// A magnet that lands with one end on a wall keeps its cable taut, by turning on its side.
fn is_toppling(world: World) -> Bool {
  magnet = world.cable.body
  world.bodies[magnet].angle.cos() < steepest_landing.cos() and world.contacts.any(contact => {
    is_wall = contact.other(magnet) is some(other) and world.bodies[other].is_wall
    is_wall and contact.is_touching() and contact.normal_from(magnet).y < -0.3
  })
}

// A speed from which a motor can still stop comfortably within a distance.
fn stopping_speed(distance: F64, acceleration: F64) -> F64 {
  (acceleration * max(distance - 0.05, 0.0)).sqrt()
}

fn ease(speed: F64, wanted: F64, acceleration: F64) -> F64 {
  speed + (wanted - speed).clamp(-acceleration * step_seconds, acceleration * step_seconds)
}

// A swing dies away by itself, but slowly enough that it pays to catch it.
fn damp_swing(edit magnet: Body, trolley_velocity: Vector) {
  magnet.velocity.x -= (magnet.velocity.x - trolley_velocity.x) * 0.35 * step_seconds
  magnet.spin *= 1.0 - 12.0 * step_seconds
}

// How much heavier the swing makes things feel. It's 0 at rest, and 1 at twice their weight.
pub fn swing_weight(world: World) -> F64 {
  magnet = world.bodies[world.cable.body]
  radius = world.cable.top - magnet.position
  speed = (magnet.velocity - world.cable.top_velocity).cross(radius.unit())
  speed * speed / (gravity * max(radius.length(), shortest_cable))
}

// The levers that bring the magnet to a point.
pub fn levers_toward(world: World, target: Vector) -> Levers {
  rest_height = layout.rail_height - world.cable.length - eye.y
  Levers {
    drive: ((target.x - world.cable.top.x) * 0.35).clamp(-1.0, 1.0),
    hoist: ((target.y - rest_height) * 0.9).clamp(-1.0, 1.0),
  }
}
