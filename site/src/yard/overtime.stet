// A job that's different every time.
import random
import ../rules/pieces { Paint }
import ./draws
import ./job { Job }
import ./placement { Placement, at, in_mud }

pub const title = "Overtime"

const paints: List<Paint> = [:red, :green, :yellow]

pub fn generate(seed: Int) -> Job {
  var rng = random.new(seed)
  blue = at(draws.meters(edit rng, 7.5, 11.5), draws.car(edit rng), paint: :blue)
  var heap: List<Placement> = [
    if rng.chance(0.5) { in_mud(blue) } else { blue },
    draws.managers_car(edit rng),
  ]

  is_buried = rng.chance(0.4)
  if is_buried {
    heap.push(at(blue.x - 0.3, :hatchback, paint: draws.one_of(edit rng, paints)))
  }

  for _ in 0..rng.between(11, 15) {
    heap.push(at(draws.meters(edit rng, 1.2, 14.5), draws.clutter(edit rng)))
  }

  Job {
    title,
    brief: "A fresh load has just come in, and there's a blue {blue.kind.noun} in it. You know what to do.",
    seconds_allowed: if is_buried { 150 } else { 110 },
    heap,
    blocks: [draws.wall(edit rng)],
  }
}
