import ./job { Block, blue_car, job_of }
import ./jobs
import ./operator { Operator }

test "crushing the blue one stops the clock, and the job waits for what's still falling" {
  var yard = yard_of([blue_car, Placement { kind: :drum, x: 12.0 }])
  _ = yard.idle(180)
  yard.let_fall(0, 28.0, 0.0)
  yard.let_fall(1, 28.0, 39.0)
  _ = yard.idle_to_the_end()
  expect yard.is_over() and kinds_on(yard) == [:hatchback, :drum]
  expect yard.receipt().seconds == 3
}

test "the job waits for a car that's been thrown at the crusher from far off" {
  var operator = Operator(jobs.first_day)
  operator.lift(7.7, 42, height: 9.0)
  operator.go(17.0, 9.0)
  var yard = operator.yard
  yard.clock_out()
  for step in 0..480 {
    if not yard.is_over() {
      _ = yard.step(Levers { drive: 1.0 }, if step < 90 { 100 } else { 0 })
    }
  }

  expect yard.is_over() and kinds_on(yard) == [:hatchback]
}

test "the job waits for a piece that's sliding toward the pit" {
  var yard = yard_of([blue_car, Placement { kind: :dinghy, x: 21.0 }])
  yard.clock_out()
  _ = yard.idle(119)
  yard.world.bodies[1].velocity.x = 6.0
  _ = yard.idle_to_the_end()
  expect kinds_on(yard) == [:dinghy]
}

test "a piece at the top of its flight isn't taken to be at rest" {
  var yard = yard_of([blue_car])
  yard.clock_out()
  _ = yard.idle(60)

  // Gravity takes a second to stop it.
  yard.world.bodies[0].velocity.y = 9.8
  _ = yard.idle(60)
  expect not yard.body(yard.pieces[0]).is_moving() and not yard.is_over()
}

test "a piece that's lodged over the pit is given the whole eight seconds to fall" {
  ledge = Block { left: 27.0, right: 29.0, height: 1.0 }
  var yard = Yard(job_of([Placement { kind: :crate, x: 28.0 }], blocks: [ledge]))
  yard.clock_out()
  expect yard.idle_to_the_end() == 480 and kinds_on(yard).is_empty()
}

test "a job ends after eight seconds, even if a piece never stops falling" {
  var yard = yard_of([blue_car])
  yard.clock_out()
  for _ in 0..480 {
    expect not yard.is_over()
    yard.let_fall(0, 28.0, 30.0)
    _ = yard.idle(1)
  }

  expect yard.is_over() and kinds_on(yard).is_empty()
}

test "however late in the ending the current is cut, the car isn't left in mid-air" {
  var operator = Operator(job_of([blue_car, spare_tire]))
  operator.lift(7.7, 60, height: 9.0)
  operator.go(28.0, 9.0)
  var yard = operator.yard
  yard.clock_out()
  cut_at = each(0, 119, 120, 470)
  for step in 0..480 {
    // The tire keeps the job open for as long as it can be.
    yard.let_fall(1, 1.0, 30.0)
    _ = yard.step(Levers {}, if step < cut_at { 60 } else { 0 })
  }

  expect yard.is_over() and yard.receipt().has_the_blue_one() == (cut_at < 120)
  expect yard.magnet.chains.holds(0) == (cut_at >= 120)
}

test "the trolley stops taking orders two seconds into the ending" {
  var yard = yard_of([blue_car])
  yard.clock_out()
  for _ in 0..300 { _ = yard.step(Levers { drive: 1.0 }, 0) }

  // It takes as long to stop as to start, so two seconds at 4 meters a second come to 8.
  expect yard.world.cable.top.x.is_near(11.0, 0.1)
}

test "clocking out twice doesn't put off the end" {
  var yard = yard_of([blue_car])
  yard.clock_out()
  _ = yard.idle(119)
  expect not yard.is_over()
  yard.clock_out()
  _ = yard.idle(1)
  expect yard.is_over() and kinds_on(yard).is_empty()
}
