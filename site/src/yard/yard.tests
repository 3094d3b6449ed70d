import ../rules/pieces { Kind }
import ./job { Block }
import ./field
import ./jobs
import ./night_shift { generate }
import ./operator { Operator }

fn yard_of(heap: [Placement]) -> Yard { Yard(Job { title: "", brief: "", par: 30, heap }) }

const blue_car = Placement { kind: :hatchback, x: 8.0, paint: :blue }
const spare_tire = Placement { kind: :tire, x: 1.0 }

fn Yard.idle(edit self, steps: Int) -> List<Event> {
  var events = List<Event>()
  for _ in 0..steps { events.extend(@step(Levers {}, 0)) }
  events
}

// Steps on until the job is over, and returns how many steps that took.
fn Yard.idle_to_the_end(edit self) -> Int {
  for steps in 0..600 {
    if @is_over() { return steps }
    _ = @idle(1)
  }

  panic("the job hasn't ended after ten seconds")
}

fn Yard.let_fall(edit self, id: Size, x: F64, y: F64) {
  @world.bodies[id].position = Vector { x, y }
}

fn kinds_on(yard: Yard) -> List<Kind> { yard.receipt().lines.map(line => line.piece.kind) }

// Takes a piece from wherever it lies, even in the mud, and lets it go over the crusher.
fn Yard.drop_in(edit self, take piece: Piece, height: F64) {
  @world.bodies[piece.id].freedom = :free
  @let_fall(piece.id, 28.0, height)
}

// This takes one step.
fn Yard.feed_crusher(edit self, take piece: Piece, current: Percent = 0) {
  @drop_in(piece, -2.0)
  _ = @step(Levers {}, current)
}

fn Yard.crush_blue_one(edit self, current: Percent = 0) {
  @feed_crusher(@blue_one() else panic("there's no blue one"), current: current)
}

fn shift_yard(number: ShiftNumber) -> Yard { Yard.for_shift(generate(number)) }

fn Yard.loads_come(self) -> Int { @shift?.loads_come else panic("it isn't a night shift") }

// The crane takes ten seconds to get over the crusher.
fn with_crane_clear(number: ShiftNumber) -> Yard {
  var yard = shift_yard(number)
  yard.head_for(28.0, 8.0, 0, 10)
  yard
}

// Crushes blue ones alone, and waits two seconds after each.
fn clear_loads(edit yard: Yard, count: Int) {
  for _ in 0..count {
    yard.crush_blue_one()
    _ = yard.idle(120)
  }
}

// Shoves the manager's car along, and returns how many times the alarm went off.
fn Yard.bump_the_manager(edit self, meters: F64) -> Int {
  @world.bodies[0].position.x += meters
  @idle(30).count(event => event == :alarm)
}

test "pieces are stacked in the order that they're listed" {
  yard = yard_of([blue_car, Placement { kind: :crate, x: 7.5 }])

  // The car is 1.45 meters tall, and the crate 0.95.
  expect yard.body(yard.pieces[1]).position.y.is_near(1.925, 0.02)
}

test "what falls in the pit is crushed once, and what lands beside it isn't" {
  var yard =
    yard_of([blue_car, Placement { kind: :drum, x: 12.0 }, Placement { kind: :cog, x: 14.0 }])
  yard.let_fall(1, 28.0, 3.0)
  yard.let_fall(2, 23.0, 3.0)
  events = yard.idle(300)
  expect events.count(event => event is :crushed(_, _)) == 1 and kinds_on(yard) == [:drum]
  expect events.any(event => event is :bumped(_, _))
  expect not yard.is_ending() and yard.seconds() == 5
}

test "the teeth are 1.3 meters down" {
  (height, is_taken) = each((-1.28, false), (-1.31, true))
  var yard = yard_of([spare_tire])
  yard.let_fall(0, each(25.7, 30.3), height)
  _ = yard.idle(1)
  expect yard.crusher.has(0) == is_taken
}

test "crushing the blue one stops the clock, and the job waits for what's still falling" {
  var yard = yard_of([blue_car, Placement { kind: :drum, x: 12.0 }])
  _ = yard.idle(180)
  yard.let_fall(0, 28.0, 0.0)
  yard.let_fall(1, 28.0, 39.0)
  _ = yard.idle_to_the_end()
  expect yard.is_over() and kinds_on(yard) == [:hatchback, :drum]
  expect yard.receipt().seconds == 3
}

test "the job waits for a car that's been thrown at the crusher from far off" {
  var operator = Operator(jobs.all[0])
  operator.lift(7.7, 42, height: 9.0)
  operator.go(17.0, 9.0)
  var yard = operator.yard
  yard.clock_out()
  for step in 0..480 {
    if not yard.is_over() {
      _ = yard.step(Levers { drive: 1.0 }, if step < 90 { 100 } else { 0 })
    }
  }

  expect yard.is_over() and kinds_on(yard) == [:hatchback]
}

test "the job waits for a piece that's sliding toward the pit" {
  var yard = yard_of([blue_car, Placement { kind: :dinghy, x: 21.0 }])
  yard.clock_out()
  _ = yard.idle(119)
  yard.world.bodies[1].velocity.x = 6.0
  _ = yard.idle_to_the_end()
  expect kinds_on(yard) == [:dinghy]
}

test "a piece at the top of its flight isn't taken to be at rest" {
  var yard = yard_of([blue_car])
  yard.clock_out()
  _ = yard.idle(60)

  // Gravity takes a second to stop it.
  yard.world.bodies[0].velocity.y = 9.8
  _ = yard.idle(60)
  expect not yard.body(yard.pieces[0]).is_moving() and not yard.is_over()
}

test "a piece that's lodged over the pit is given the whole eight seconds to fall" {
  var yard = Yard(Job {
    title: "",
    brief: "",
    par: 30,
    heap: [Placement { kind: :crate, x: 28.0 }],
    blocks: [Block { left: 27.0, right: 29.0, height: 1.0 }],
  })

  yard.clock_out()
  expect yard.idle_to_the_end() == 480 and kinds_on(yard).is_empty()
}

test "a job ends after eight seconds, even if a piece never stops falling" {
  var yard = yard_of([blue_car])
  yard.clock_out()
  for _ in 0..480 {
    expect not yard.is_over()
    yard.let_fall(0, 28.0, 30.0)
    _ = yard.idle(1)
  }

  expect yard.is_over() and kinds_on(yard).is_empty()
}

test "however late in the ending the current is cut, the car isn't left in mid-air" {
  var operator = Operator(Job { title: "", brief: "", par: 30, heap: [blue_car, spare_tire] })
  operator.lift(7.7, 60, height: 9.0)
  operator.go(28.0, 9.0)
  var yard = operator.yard
  yard.clock_out()
  cut_at = each(0, 119, 120, 470)
  for step in 0..480 {
    // The tire keeps the job open for as long as it can be.
    yard.let_fall(1, 1.0, 30.0)
    _ = yard.step(Levers {}, if step < cut_at { 60 } else { 0 })
  }

  expect yard.is_over() and yard.receipt().has_the_blue_one() == (cut_at < 120)
  expect yard.magnet.chains.holds(0) == (cut_at >= 120)
}

test "the trolley stops taking orders two seconds into the ending" {
  var yard = yard_of([blue_car])
  yard.clock_out()
  for _ in 0..300 { _ = yard.step(Levers { drive: 1.0 }, 0) }

  // It takes as long to stop as to start, so two seconds at 4 meters a second come to 8.
  expect yard.world.cable.top.x.is_near(11.0, 0.1)
}

test "clocking out twice doesn't put off the end" {
  var yard = yard_of([blue_car])
  yard.clock_out()
  _ = yard.idle(119)
  expect not yard.is_over()
  yard.clock_out()
  _ = yard.idle(1)
  expect yard.is_over() and kinds_on(yard).is_empty()
}

test "the alarm goes off once, when something lands on the manager's car" {
  var yard =
    yard_of([Placement { kind: :managers_car, x: 20.0 }, Placement { kind: :spring, x: 9.0 }])
  expect yard.idle(120).is_empty()
  yard.let_fall(1, 20.0, 3.0)
  expect yard.idle(120).count(event => event == :alarm) == 1 and yard.receipt().alarms == 1
}

test "the manager's car can roll 19 cm either way, and the alarm goes off at 21" {
  (meters, goes_off) = each((0.19, false), (-0.19, false), (0.21, true), (-0.21, true))
  var yard = yard_of([Placement { kind: :managers_car, x: 20.0 }])
  yard.world.bodies[0].position.x += meters
  expect yard.idle(60).has(:alarm) == goes_off
  expect yard.receipt().total() == if goes_off { -150 } else { 0 }
}

test "the magnet drags the manager's car from a distance, which sets off the alarm" {
  current: Percent = each(0, 100)
  var yard = yard_of([Placement { kind: :managers_car, x: 7.6 }])
  for _ in 0..300 {
    _ = yard.step(crane.levers_toward(yard.world, Vector { x: 3.0, y: 1.0 }), current)
  }

  expect yard.alarm_went_off == (current == 100)
}

test "a piece that's lowered into the teeth is taken off the magnet, and listed once" {
  heap: List<Placement> = [Placement { kind: :girder, x: 3.0, degrees: 90.0 }]
  var operator = Operator(Job { title: "", brief: "", par: 30, heap })
  operator.lift(3.0, 100)
  operator.go(28.0, 6.0)
  expect operator.held() == ["girder"]
  for _ in 0..300 {
    _ = operator.yard.step(Levers { hoist: -0.5 }, 100)
    if not kinds_on(operator.yard).is_empty() { break }
  }

  _ = operator.yard.step(Levers {}, 100)
  expect operator.held().is_empty() and kinds_on(operator.yard) == [:girder]
}

// Steers as a click in the yard does.
fn Yard.head_for(edit self, x: F64, y: F64, current: Percent, seconds: Int) {
  for _ in 0..seconds * 60 {
    _ = @step(crane.levers_toward(@world, Vector { x, y }), current)
  }
}

test "a magnet that's sent down after the blue safe stays out of the shaft, and comes back up" {
  var yard = Yard(jobs.all[4])
  x = each(12.5, 12.8, 13.5)
  yard.head_for(x, 6.0, 0, 15)
  yard.head_for(x, 0.5, 100, 8)
  yard.head_for(x, 8.0, 100, 8)
  expect yard.magnet_body().position.y > 7.0 and yard.magnet.chains.links.is_empty()
}

// Switches off, brings the trolley over the magnet and winds it in. Returns whether it came up.
fn Yard.hoist_clear(edit self) -> Bool {
  for _ in 0..40 {
    magnet = copy @magnet_body().position
    if magnet.y > 7.0 { return true }
    @head_for(magnet.x, 9.0, 0, 1)
  }

  false
}

test "a magnet that's lowered onto any part of any wall never gets between two, and comes back up" {
  set_time_limit(2m)
  job = each(jobs.all.filter(job => not job.blocks.is_empty()))
  block = each(job.blocks)
  var above = Yard(job)
  above.head_for(block.left - 0.75, 7.0, 0, 10)
  for quarter in -3..=6 {
    x = block.left + F64(quarter) / 4.0
    above.head_for(x, 7.0, 0, 3)
    var yard = copy above
    yard.head_for(x, 0.3, 0, 5)
    magnet = copy yard.magnet_body().position
    hemming = job.blocks.filter(wall => {
      wall.height > magnet.y + 0.5 and wall.left - 1.0 < magnet.x < wall.right + 1.0
    })

    expect hemming.size < 2
    expect yard.hoist_clear()
  }
}

test "a magnet that has been flung into the shaft on its side can be pulled out" {
  var yard = Yard(jobs.all[4])
  yard.head_for(13.0, 4.5, 0, 15)
  yard.let_fall(yard.world.cable.body, 13.0, 2.2)
  yard.world.bodies[yard.world.cable.body].angle = each(-1.2, 1.2)
  expect yard.hoist_clear()
}

// Two seconds of careless driving: somewhere to head for, and a current.
type Lurch { x: u8, y: u8, current: Percent }

fn is_supported(yard: Yard, piece: Piece) -> Bool {
  yard.world.contacts.any(contact => {
    other = contact.other(piece.id) else return false
    contact.is_touching()
      and yard.world.bodies[other].position.y < yard.body(piece).position.y + 0.3
  })
}

fn expect_sound(yard: Yard) {
  links = yard.magnet.chains.links
  expect yard.world.pins.map(pin => (pin.holder, pin.held))
    == links.map(link => (field.body_of(link.holder(), yard.world), link.piece.id))
  expect yard.world.pins.all(pin => pin.stretch(yard.world.bodies).length() < 0.7)
  for piece in yard.pieces {
    body = yard.body(piece)
    lines = yard.receipt().lines.count(line => line.piece == piece)
    expect lines == if body.position.y < layout.teeth_height { 1 } else { 0 }
    expect 0.0 < body.position.x < layout.width and body.velocity.length() < 30.0
    expect body.position.y > 0.0 or layout.is_over_pit(body.position)
  }
}

test "however it's driven, only a chain keeps a piece up, the receipt is right and the crane is free" (
  pick: u8,
  lurches: [Lurch; 12],
) {
  set_time_limit(2m)
  var yard = Yard(jobs.all[pick % 7])
  var steps_aloft = List.filled(yard.pieces.size, 0)
  for lurch in lurches {
    target = Vector { x: F64(lurch.x % 32), y: F64(lurch.y % 8) }
    for _ in 0..120 {
      _ = yard.step(crane.levers_toward(yard.world, target), lurch.current)
      expect_sound(yard)
      for piece in yard.pieces {
        is_loose = yard.body(piece).is_free() and not yard.magnet.chains.holds(piece.id)
        is_aloft = is_loose and not is_supported(yard, piece)
        steps_aloft[piece.id] = if is_aloft { steps_aloft[piece.id] + 1 } else { 0 }
        expect steps_aloft[piece.id] < 180
      }
    }
  }

  expect yard.is_ending() or yard.hoist_clear()
}
