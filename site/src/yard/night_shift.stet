// A job of six loads, which its number alone decides.
import random { Rng }
import ../rules/pieces { Kind }
import ../rules/shifts { ShiftNumber, loads_in_a_shift, seconds_in_a_shift }
import ./job { Job, Shift }
import ./load { Load }
import ./overtime { between, cars, clutter, pick }

pub const title = "Night shift"

const steel: List<Kind> = clutter.filter(kind => kind.has_iron)

pub fn generate(number: ShiftNumber) -> Job {
  var rng = random.new(number), loads = List<Load>()
  for _ in 0..loads_in_a_shift { loads.push(next_load(edit rng)) }
  Job {
    title: "{title} {number}",
    brief: "Six loads are coming tonight, with a blue one in each. Whatever you leave lying about stays there, and whatever else you crush comes out of your pay.",
    par: seconds_in_a_shift,
    heap: [overtime.park_the_manager(edit rng)],
    blocks: [overtime.build_wall(edit rng)],
    shift: Shift { number, loads },
  }
}

fn next_load(edit rng: Rng) -> Load {
  var kinds = List<Kind>()
  for _ in 0..3 { kinds.push(pick(edit rng, steel)) }
  for _ in 0..rng.between(1, 2) { kinds.push(pick(edit rng, clutter)) }
  Load { car: pick(edit rng, cars), clutter: kinds, spot: between(edit rng, 6.5, 10.5) }
}
