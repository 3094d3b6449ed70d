// A job that's different every time.
import random { Rng }
import ../rules/pieces { Kind, Paint }
import ./job { Block, Job, Placement }
import ./jobs { at, in_mud }
import ./layout { wall_left, wall_right }

pub const title = "Overtime"

pub const cars: List<Kind> = [:hatchback, :sedan, :van]
const paints: List<Paint> = [:red, :green, :yellow]

pub const clutter: List<Kind> = [
  :drum, :drum, :cog, :cog, :spring, :spring, :pipe, :radiator, :washer, :fridge, :tire, :crate,
  :boiler,
]

// The heap is kept behind a wall, so that nothing rolls out to the manager's car by itself.
pub fn generate(seed: Int) -> Job {
  var rng = random.new(seed)
  blue = at(between(edit rng, 7.5, 11.5), pick(edit rng, cars), paint: :blue)
  var heap: List<Placement> = [
    if rng.chance(0.5) { in_mud(blue) } else { blue },
    park_the_manager(edit rng),
  ]

  is_buried = rng.chance(0.4)
  if is_buried {
    heap.push(at(blue.x - 0.3, :hatchback, paint: pick(edit rng, paints)))
  }

  for _ in 0..rng.between(11, 15) {
    heap.push(at(between(edit rng, 1.2, 14.5), pick(edit rng, clutter)))
  }

  Job {
    title,
    brief: "A fresh load has just come in, and there's a blue {blue.kind.noun} in it. You know what to do.",
    par: if is_buried { 150 } else { 110 },
    heap,
    blocks: [build_wall(edit rng)],
  }
}

pub fn park_the_manager(edit rng: Rng) -> Placement {
  at(between(edit rng, 20.5, 22.8), :managers_car)
}

pub fn build_wall(edit rng: Rng) -> Block {
  Block { left: wall_left, right: wall_right, height: between(edit rng, 3.0, 5.0) }
}

pub fn between(edit rng: Rng, low: F64, high: F64) -> F64 { low + rng.float() * (high - low) }

pub fn pick<T: Copy>(edit rng: Rng, choices: [T]) -> T { choices[rng.below(choices.size)] }
