// A rigid body. Its outline is made of convex parts, drawn around its center of mass.
import ./polygon { Polygon }
import ./vector { Vector }

// In meters a second. The bodies in a heap that's at rest tremble by less than this.
const slowest_movement = 0.05

// A fixed body is an obstacle that nothing moves. One that's set aside neither moves nor is met,
// which shows what the others would do without it. One that's gone has left for good.
pub type Freedom = free | fixed | set_aside | gone

// A wall is part of the place itself, as the ground is, and not a thing that lies about in it.
pub data Body {
  outline: List<Polygon>,
  radius: F64,
  mass: F64,
  inertia: F64,
  friction: F64,
  is_wall: Bool = false,
  freedom: Freedom = :free,
  position: Vector = Vector {},
  angle: F64 = 0.0,
  velocity: Vector = Vector {},
  spin: F64 = 0.0,
}

pub fn Body.new(outline: [Polygon], mass: F64, friction: F64 = 0.5) -> Body {
  radius = outline.flat_map(part => part.corners).map(corner => corner.length()).max() else 0.0

  // A box with the same diagonal is near enough.
  Body { outline, radius, mass, inertia: mass * radius * radius / 3.0, friction }
}

pub fn Body.wall(shape: Polygon) -> Body {
  Body { ..Body([shape], 1.0), is_wall: true, freedom: :fixed }
}

pub fn Body.is_free(self) -> Bool { @freedom == :free }
pub fn Body.is_solid(self) -> Bool { @freedom is :free | :fixed }

pub fn Body.is_moving(self) -> Bool {
  @velocity.length() + @spin.abs() * @radius > slowest_movement
}

pub fn Body.parts(self) -> List<Polygon> { @outline.map(part => part.placed(@position, @angle)) }

// An arm is the way from a body's center to some point of it.
pub fn Body.arm_to(self, local: Vector) -> Vector { local.turned(@angle) }
pub fn Body.point(self, local: Vector) -> Vector { @position + @arm_to(local) }
pub fn Body.local(self, point: Vector) -> Vector { (point - @position).turned(-@angle) }
pub fn Body.velocity_at(self, arm: Vector) -> Vector { @velocity + arm.across() * @spin }

pub fn Body.nearest(self, target: Vector) -> Vector {
  local = @local(target)
  points = @outline.map(part => part.nearest(local))
  @point(points.min_by(point => (point - local).length()) else Vector {})
}

// How much a unit of impulse along a direction changes the speed of the point where it lands.
pub fn Body.give(self, arm: Vector, direction: Vector) -> F64 {
  if not @is_free() { return 0.0 }
  leverage = arm.cross(direction)
  1.0 / @mass + leverage * leverage / @inertia
}

pub fn Body.push(edit self, impulse: Vector, arm: Vector) {
  if not @is_free() { return }
  @velocity += impulse / @mass
  @spin += arm.cross(impulse) / @inertia
}
