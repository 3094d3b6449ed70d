import ../rules/pieces { Kind }
import ./job { Placement }

fn yard_of(heap: [Placement]) -> Yard { Yard(Job { title: "", brief: "", par: 30, heap }) }

const blue_car = Placement { kind: :hatchback, x: 8.0, paint: :blue }

fn Yard.idle(edit self, steps: Int) -> List<Event> {
  var events = List<Event>()
  for _ in 0..steps { events.extend(@step(Levers {}, 0)) }
  events
}

fn Yard.let_fall(edit self, id: Size, x: F64, y: F64) {
  @world.bodies[id].position = Vector { x, y }
}

fn kinds_on(yard: Yard) -> List<Kind> { yard.receipt().lines.map(line => line.piece.kind) }

test "pieces are stacked in the order that they're listed" {
  yard = yard_of([blue_car, Placement { kind: :crate, x: 7.5 }])

  // The car is 1.45 meters tall, and the crate 0.95.
  expect yard.body(yard.pieces[1]).position.y.is_near(1.925, 0.02)
}

test "what falls in the pit is crushed once, and what lands beside it isn't" {
  var yard =
    yard_of([blue_car, Placement { kind: :drum, x: 12.0 }, Placement { kind: :cog, x: 14.0 }])
  yard.let_fall(1, 28.0, 3.0)
  yard.let_fall(2, 23.0, 3.0)
  events = yard.idle(300)
  expect events.count(event => event is :crushed(_, _)) == 1 and kinds_on(yard) == [:drum]
  expect events.any(event => event is :bumped(_, _))
  expect not yard.is_ending() and yard.seconds() == 5
}

test "crushing the blue one stops the clock, and the job waits for what's still falling" {
  var yard = yard_of([blue_car, Placement { kind: :drum, x: 12.0 }])
  _ = yard.idle(180)
  yard.let_fall(0, 28.0, 0.0)
  yard.let_fall(1, 28.0, 39.0)
  for _ in 0..600 {
    if not yard.is_over() { _ = yard.idle(1) }
  }

  expect yard.is_over() and kinds_on(yard) == [:hatchback, :drum]
  expect yard.receipt().seconds == 3
}

test "clocking out twice doesn't put off the end" {
  var yard = yard_of([blue_car])
  yard.clock_out()
  _ = yard.idle(119)
  expect not yard.is_over()
  yard.clock_out()
  _ = yard.idle(1)
  expect yard.is_over() and kinds_on(yard).is_empty()
}

test "the alarm goes off once, when something lands on the manager's car" {
  var yard =
    yard_of([Placement { kind: :managers_car, x: 20.0 }, Placement { kind: :spring, x: 9.0 }])
  expect yard.idle(120).is_empty()
  yard.let_fall(1, 20.0, 3.0)
  expect yard.idle(120).count(event => event == :alarm) == 1 and yard.receipt().alarm_went_off
}

test "the magnet drags the manager's car from a distance, which sets off the alarm" {
  current: Percent = each(0, 100)
  var yard = yard_of([Placement { kind: :managers_car, x: 7.6 }])
  for _ in 0..300 {
    _ = yard.step(crane.levers_toward(yard.world, Vector { x: 3.0, y: 1.0 }), current)
  }

  expect yard.alarm_went_off == (current == 100)
}
