// What overtime and the night shift both draw at random. Each call moves the generator on, so a
// seed gives the same yard only for as long as the calls come in the same order.
import random { Rng }
import ../rules/pieces { Kind }
import ./job { Block }
import ./layout { wall_left, wall_right }
import ./placement { Placement, at }

const cars: List<Kind> = [:hatchback, :sedan, :van]

// A kind that's here twice is drawn twice as often.
pub const clutter_kinds: List<Kind> = [
  :drum, :drum, :cog, :cog, :spring, :spring, :pipe, :radiator, :washer, :fridge, :tire, :crate,
  :boiler,
]

const steel_kinds: List<Kind> = clutter_kinds.filter(kind => kind.has_iron)

pub fn one_of<T: Copy>(edit rng: Rng, choices: [T]) -> T { choices[rng.below(choices.size)] }

pub fn meters(edit rng: Rng, low: F64, high: F64) -> F64 { low + rng.float() * (high - low) }

pub fn car(edit rng: Rng) -> Kind { one_of(edit rng, cars) }
pub fn clutter(edit rng: Rng) -> Kind { one_of(edit rng, clutter_kinds) }
pub fn steel_clutter(edit rng: Rng) -> Kind { one_of(edit rng, steel_kinds) }

pub fn managers_car(edit rng: Rng) -> Placement { at(meters(edit rng, 20.5, 22.8), :managers_car) }

// The scrap is kept behind a wall, so that nothing rolls out to the manager's car by itself.
pub fn wall(edit rng: Rng) -> Block {
  Block { left: wall_left, right: wall_right, height: meters(edit rng, 3.0, 5.0) }
}
