// A careful crane driver for the tests, who has just the levers and the dial that a player has.
import ../physics/vector { Vector, xy }
import ../rules/pieces { Percent }
import ../rules/shifts { ShiftNumber }
import ./crane { Levers }
import ./job { Job }
import ./night_shift
import ./placement { Placement }
import ./readings { advice }
import ./yard { Yard }

pub data Operator { yard: Yard, current: Percent = 0 }

pub fn Operator.new(job: Job) -> Operator { Operator { yard: Yard(job) } }

// With a `heap`, the shift has that in place of the manager's car.
pub fn Operator.on_shift(number: ShiftNumber, heap: List<Placement>? = none) -> Operator {
  var plan = night_shift.generate(number)
  if heap is some(placements) { plan.job.heap = placements }
  Operator { yard: Yard.for_shift(plan) }
}

// Takes the magnet to a point, catching its swing on the way, and gives up after 15 seconds.
pub fn Operator.go(edit self, x: F64, y: F64, within: F64 = 0.25) {
  for _ in 0..900 {
    if @has_arrived(xy(x, y), within) { return }
    _ = @yard.step(@levers_for(xy(x, y)), @current)
  }
}

fn Operator.levers_for(self, target: Vector) -> Levers {
  trolley = @yard.world.cable.top
  lean = @yard.magnet_body().position.x - trolley.x
  drive = ((target.x - trolley.x) * 0.14).clamp(-0.9, 0.9) + lean * 0.38
  Levers { ..crane.levers_toward(@yard.world, target), drive: drive.clamp(-1.0, 1.0) }
}

// A magnet that has landed is as low as it can get.
fn Operator.has_arrived(self, target: Vector, within: F64) -> Bool {
  magnet = @yard.magnet_body()
  has_landed = target.y < magnet.position.y and @yard.world.cable.slack(@yard.world.bodies) > 0.1
  is_steady =
    magnet.velocity.x.abs() < within and (@yard.world.cable.top.x - target.x).abs() < within
  has_landed or (is_steady and (magnet.position - target).length() < within * 2.0)
}

// Leaves the levers alone.
pub fn Operator.wait(edit self, seconds: Int) {
  for _ in 0..seconds * 60 { _ = @yard.step(Levers {}, @current) }
}

// Turns the dial at 60% a second, and then waits a moment.
pub fn Operator.dial(edit self, current: Percent) {
  while @current != current {
    @current += if current > @current { 1 } else { -1 }
    _ = @yard.step(Levers {}, @current)
  }

  for _ in 0..20 { _ = @yard.step(Levers {}, @current) }
}

// Waits for ten seconds, by when a small swing adds nothing to the weight.
pub fn Operator.steady(edit self) {
  @wait(10)
  expect @yard.magnet.chains.strain == 100
}

// Comes down on a place, and lifts whatever that current will take from there.
pub fn Operator.lift(edit self, x: F64, current: Percent, height: F64 = 6.0) {
  @go(x, height)
  @go(x, 0.3)
  @dial(current)
  @go(x, height, within: 0.6)
}

// Puts what hangs down at a place, and goes back up.
pub fn Operator.set_down(edit self, x: F64, height: F64 = 7.0) {
  @go(x, height, within: 0.5)
  @go(x, 0.3)
  @dial(0)
  @go(x, height, within: 0.6)
}

// Drops what hangs in the crusher, and waits for the receipt.
pub fn Operator.deliver(edit self, height: F64 = 7.0) {
  @go(28.0, height, within: 0.5)
  @dial(0)
  @await_receipt()
}

// Drops what hangs in the crusher, and waits until the blue one has gone.
pub fn Operator.drop_off(edit self, height: F64 = 8.0) {
  @go(28.0, height, within: 0.5)
  @dial(0)
  for _ in 0..600 {
    if @yard.blue_one() is not none { _ = @yard.step(Levers {}, @current) }
  }
}

// Waits up to ten seconds for a blue one to be in the yard.
pub fn Operator.await_load(edit self) {
  for _ in 0..600 {
    if @yard.blue_one() is none { _ = @yard.step(Levers {}, @current) }
  }
}

// Waits for the job to be over, which has to be within ten seconds.
pub fn Operator.await_receipt(edit self) {
  for _ in 0..600 {
    if not @yard.is_over() { _ = @yard.step(Levers {}, @current) }
  }

  expect @yard.is_over()
}

// Pulls the blue one out of the mud, and sheds what the cab says to.
pub fn Operator.lift_blue_one(edit self) {
  @lift(@blue_one_x() - 0.3, 85, height: 8.0)
  @dip_as_advised()
}

pub fn Operator.held(self) -> List<Text> {
  @yard.magnet.chains.links.map(link => link.piece.name())
}

pub fn Operator.blue_one_x(self) -> F64 {
  blue = @yard.blue_one() else panic("there's no blue one")
  @yard.body(blue).position.x
}

pub fn Operator.is_told(self, words: Str) -> Bool { advice(@yard).contains(words) }

// Eases the current below each number that the cab calls for.
pub fn Operator.dip_as_advised(edit self) {
  loop {
    said = advice(@yard)
    rest = said.strip_prefix("Ease the current below ") else return
    @dial((rest.cut('%').0.to_int() else panic("it named no current")) - 1)
  }
}
