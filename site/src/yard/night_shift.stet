// A job of six loads, which its number alone decides.
import random { Rng }
import ../rules/pieces { Kind }
import ../rules/shifts { ShiftNumber, loads_in_a_shift, seconds_in_a_shift }
import ./draws
import ./job { Job, Shift }
import ./load { Load }

pub const title = "Night shift"

pub fn generate(number: ShiftNumber) -> Job {
  var rng = random.new(number), loads = List<Load>()
  for _ in 0..loads_in_a_shift { loads.push(next_load(edit rng)) }
  Job {
    title: "{title} {number}",
    brief: "Six loads are coming tonight, with a blue one in each. Whatever you leave lying about stays there, and whatever else you crush comes out of your pay.",
    par: seconds_in_a_shift,
    heap: [draws.managers_car(edit rng)],
    blocks: [draws.wall(edit rng)],
    shift: Shift { number, loads },
  }
}

fn next_load(edit rng: Rng) -> Load {
  var kinds = List<Kind>()
  for _ in 0..3 { kinds.push(draws.steel_clutter(edit rng)) }
  for _ in 0..rng.between(1, 2) { kinds.push(draws.clutter(edit rng)) }
  Load { car: draws.car(edit rng), clutter: kinds, spot: draws.meters(edit rng, 6.5, 10.5) }
}
