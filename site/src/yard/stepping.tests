import ./job { blue_car, job_of }
import ./jobs
import ./operator { Operator }

test "pieces are stacked in the order that they're listed" {
  yard = yard_of([blue_car, Placement { kind: :crate, x: 7.5 }])

  // The car is 1.45 meters tall, and the crate 0.95.
  expect yard.body(yard.pieces[1]).position.y.is_near(1.925, 0.02)
}

test "what falls in the pit is crushed once, and what lands beside it isn't" {
  var yard =
    yard_of([blue_car, Placement { kind: :drum, x: 12.0 }, Placement { kind: :cog, x: 14.0 }])
  yard.let_fall(1, 28.0, 3.0)
  yard.let_fall(2, 23.0, 3.0)
  events = yard.idle(300)
  expect events.count(event => event is :crushed(_, _)) == 1 and kinds_on(yard) == [:drum]
  expect events.any(event => event is :bumped(_, _))
  expect not yard.is_ending() and yard.seconds() == 5
}

test "the teeth are 1.3 meters down" {
  (height, is_taken) = each((-1.28, false), (-1.31, true))
  var yard = yard_of([spare_tire])
  yard.let_fall(0, each(25.7, 30.3), height)
  _ = yard.idle(1)
  expect yard.crusher.has(0) == is_taken
}

test "a piece that's lowered into the teeth is taken off the magnet, and listed once" {
  var operator = Operator(job_of([Placement { kind: :girder, x: 3.0, degrees: 90.0 }]))
  operator.lift(3.0, 100)
  operator.go(28.0, 6.0)
  expect operator.held() == ["girder"]
  for _ in 0..300 {
    _ = operator.yard.step(Levers { hoist: -0.5 }, 100)
    if not kinds_on(operator.yard).is_empty() { break }
  }

  _ = operator.yard.step(Levers {}, 100)
  expect operator.held().is_empty() and kinds_on(operator.yard) == [:girder]
}

test "the alarm goes off once, when something lands on the manager's car" {
  var yard =
    yard_of([Placement { kind: :managers_car, x: 20.0 }, Placement { kind: :spring, x: 9.0 }])
  expect yard.idle(120).is_empty()
  yard.let_fall(1, 20.0, 3.0)
  expect yard.idle(120).count(event => event == :alarm) == 1 and yard.receipt().alarms == 1
}

test "the manager's car can roll 19 cm either way, and the alarm goes off at 21" {
  (meters, goes_off) = each((0.19, false), (-0.19, false), (0.21, true), (-0.21, true))
  var yard = yard_of([Placement { kind: :managers_car, x: 20.0 }])
  yard.world.bodies[0].position.x += meters
  expect yard.idle(60).has(:alarm) == goes_off
  expect yard.receipt().total() == if goes_off { -150 } else { 0 }
}

test "the magnet drags the manager's car from a distance, which sets off the alarm" {
  current: Percent = each(0, 100)
  var yard = yard_of([Placement { kind: :managers_car, x: 7.6 }])
  for _ in 0..300 {
    _ = yard.step(crane.levers_toward(yard.world, Vector { x: 3.0, y: 1.0 }), current)
  }

  expect yard.alarm_went_off == (current == 100)
}

test "a magnet that's sent down after the blue safe stays out of the shaft, and comes back up" {
  var yard = Yard(jobs.gone_fishing)
  x = each(12.5, 12.8, 13.5)
  yard.head_for(x, 6.0, 0, 15)
  yard.head_for(x, 0.5, 100, 8)
  yard.head_for(x, 8.0, 100, 8)
  expect yard.magnet_body().position.y > 7.0 and yard.magnet.chains.links.is_empty()
}

// Switches off, brings the trolley over the magnet and winds it in. Returns whether it came up.
fn Yard.hoist_clear(edit self) -> Bool {
  for _ in 0..40 {
    magnet = copy @magnet_body().position
    if magnet.y > 7.0 { return true }
    @head_for(magnet.x, 9.0, 0, 1)
  }

  false
}

test "a magnet that's lowered onto any part of any wall never gets between two, and comes back up" {
  set_time_limit(2m)
  job = each(jobs.all.filter(job => not job.blocks.is_empty()))
  block = each(job.blocks)
  var above = Yard(job)
  above.head_for(block.left - 0.75, 7.0, 0, 10)
  for quarter in -3..=6 {
    x = block.left + F64(quarter) / 4.0
    above.head_for(x, 7.0, 0, 3)
    var yard = copy above
    yard.head_for(x, 0.3, 0, 5)
    magnet = copy yard.magnet_body().position
    hemming = job.blocks.filter(wall => {
      wall.height > magnet.y + 0.5 and wall.left - 1.0 < magnet.x < wall.right + 1.0
    })

    expect hemming.size < 2
    expect yard.hoist_clear()
  }
}

test "a magnet that has been flung into the shaft on its side can be pulled out" {
  var yard = Yard(jobs.gone_fishing)
  yard.head_for(13.0, 4.5, 0, 15)
  yard.let_fall(yard.world.cable.body, 13.0, 2.2)
  yard.world.bodies[yard.world.cable.body].angle = each(-1.2, 1.2)
  expect yard.hoist_clear()
}

test "however it's driven, only a chain keeps a piece up, the receipt is right and the crane is free" (
  pick: u8,
  lurches: [Lurch; 12],
) {
  set_time_limit(2m)
  var yard = Yard(jobs.all[pick % jobs.all.size])
  var steps_aloft = List.filled(yard.pieces.size, 0)
  for lurch in lurches {
    target = Vector { x: F64(lurch.x % 32), y: F64(lurch.y % 8) }
    for _ in 0..120 {
      _ = yard.step(crane.levers_toward(yard.world, target), lurch.current)
      expect_sound(yard)
      for piece in yard.pieces {
        is_aloft = is_free_to_fall(yard, piece) and not is_supported(yard, piece)
        steps_aloft[piece.id] = if is_aloft { steps_aloft[piece.id] + 1 } else { 0 }
        expect steps_aloft[piece.id] < 180
      }
    }
  }

  expect yard.is_ending() or yard.hoist_clear()
}
