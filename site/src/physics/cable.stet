// Hangs a body from a moving point. A cable can pull, and can't push.
import ./body { Body }
import ./softness { Pass, substep_seconds }
import ./vector { Vector }

// In newtons. This keeps a snagged body from being dragged through a wall.
const max_tension = 90_000.0

// `eye` is where the cable is tied, as the body sees it. `payout` is how fast it's getting longer.
pub data Cable {
  body: Size,
  eye: Vector,
  top: Vector,
  length: F64,
  top_velocity: Vector = Vector {},
  payout: F64 = 0.0,
  pull: F64 = 0.0,
}

// The way from the eye up to the top.
pub fn Cable.span(self, bodies: [Body]) -> Vector { @top - bodies[@body].point(@eye) }

pub fn Cable.slack(self, bodies: [Body]) -> F64 { @length - @span(bodies).length() }

fn Cable.apply(self, edit bodies: [Body], pull: F64) {
  bodies[@body].push(@span(bodies).unit() * pull, bodies[@body].arm_to(@eye))
}

pub fn Cable.warm_up(self, edit bodies: [Body]) { @apply(edit bodies, @pull) }

pub fn Cable.solve(edit self, edit bodies: [Body], pass: Pass) {
  up = @span(bodies).unit()
  arm = bodies[@body].arm_to(@eye)
  slackening = @payout + (bodies[@body].velocity_at(arm) - @top_velocity).dot(up)
  extra = pass.one_way_impulse(@slack(bodies), slackening, bodies[@body].give(arm, up), @pull)
  pull = (@pull + extra).clamp(0.0, max_tension * substep_seconds)
  @apply(edit bodies, pull - @pull)
  @pull = pull
}

pub fn Cable.move(edit self) {
  @top += @top_velocity * substep_seconds
  @length += @payout * substep_seconds
}
