// The yard and the six loads of each night shift, which its number alone decides.
import random { Rng }
import ../rules/pieces { Kind }
import ../rules/shifts { ShiftNumber, loads_in_a_shift, seconds_in_a_shift }
import ./draws
import ./job { Job }
import ./load { Load }

pub const title = "Night shift"

// The job has only the manager's car and the wall. The scrap comes in the loads.
pub data ShiftPlan { number: ShiftNumber, job: Job, loads: List<Load> }
  where loads.size == loads_in_a_shift and job.heap.all(placement => placement.paint != :blue)

pub fn generate(number: ShiftNumber) -> ShiftPlan {
  var rng = random.new(number), loads = List<Load>()
  for _ in 0..loads_in_a_shift { loads.push(next_load(edit rng)) }
  job = Job {
    title: "{title} {number}",
    brief: "Six loads are coming tonight, with a blue one in each. Whatever you leave lying about stays there, and whatever else you crush comes out of your pay.",
    seconds_allowed: seconds_in_a_shift,
    heap: [draws.managers_car(edit rng)],
    blocks: [draws.wall(edit rng)],
  }

  ShiftPlan { number, job, loads }
}

fn next_load(edit rng: Rng) -> Load {
  var kinds = List<Kind>()
  for _ in 0..3 { kinds.push(draws.steel_clutter(edit rng)) }
  for _ in 0..rng.between(1, 2) { kinds.push(draws.clutter(edit rng)) }
  Load { car: draws.car(edit rng), clutter: kinds, spot: draws.meters(edit rng, 6.5, 10.5) }
}
