// Jobs that are made up for a test.

pub const blue_car = Placement { kind: :hatchback, x: 8.0, paint: :blue }

pub fn job_of(heap: [Placement], blocks: [Block] = []) -> Job {
  Job { title: "", brief: "", seconds_allowed: 30, heap, blocks }
}
