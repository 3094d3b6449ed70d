// Contacts and joints are solved as very stiff, well damped springs, many times in each step. This
// is the "soft step" that Erin Catto describes for Box2D.
import math { tau }

pub const step_seconds = 1.0 / 60.0
pub const substeps = 8
pub const substep_seconds = step_seconds / F64(substeps)

const frequency = tau * 70.0
const damping = 4.0
const resistance = 2.0 * damping + substep_seconds * frequency
const stiffness = substep_seconds * frequency * resistance
const fastest_correction = 3.0

// Each substep is solved twice. The first pass corrects errors of position, and the second takes
// back the speed that this added, so that a correction never becomes a bounce.
pub type Pass = correcting | relaxing

// The impulse to add so as to close an `error` that's growing at `speed`. `give` is the speed that
// a unit of impulse brings, and `so_far` is the impulse that's there already.
pub fn Pass.impulse(self, error: F64, speed: F64, give: F64, so_far: F64) -> F64 {
  if self == :relaxing { return -speed / give }
  correction = (error * frequency / resistance).clamp(-fastest_correction, fastest_correction)
  -(stiffness * (speed + correction) / give + so_far) / (1.0 + stiffness)
}

// The same for something that can only push, and so has to let a gap close freely.
pub fn Pass.one_way_impulse(self, gap: F64, speed: F64, give: F64, so_far: F64) -> F64 {
  if gap > 0.0 { return -(speed + gap / substep_seconds) / give }
  @impulse(gap, speed, give, so_far)
}
