fn empty_yard() -> World {
  World { bodies: [new_magnet()] + layout.bounds.map(Body.wall), cable: new_cable(0) }
}

fn run(edit world: World, seconds: F64, levers: Levers) {
  for _ in 0..(seconds * 60.0).to_int_clamped() {
    operate(edit world, levers)
    world.step([])
  }
}

fn offset(world: World) -> F64 { world.bodies[0].position.x - world.cable.top.x }

// The furthest that the magnet gets from below the trolley in the next five seconds.
fn swing(take world: World) -> F64 {
  var widest = 0.0
  for _ in 0..50 {
    run(edit world, 0.1, Levers {})
    widest = max(widest, offset(world).abs())
  }

  widest
}

test "the trolley stops at each end of its rail" {
  var world = empty_yard()
  run(edit world, 12.0, Levers { drive: 1.0 })
  expect world.cable.top.x.is_near(30.8, 0.1)
  run(edit world, 12.0, Levers { drive: -1.0 })
  expect world.cable.top.x.is_near(1.2, 0.1)
}

test "the magnet reaches the ground, and stays clear of the trolley" {
  var world = empty_yard()
  run(edit world, 5.0, Levers { hoist: -1.0 })
  expect world.bodies[0].position.y.is_near(0.3, 0.05)
  run(edit world, 6.0, Levers { hoist: 1.0 })
  expect world.bodies[0].position.y.is_near(10.2, 0.1)
}

test "a sharp move sets off a swing, and driving toward the magnet catches it" {
  var world = empty_yard()
  run(edit world, 2.0, Levers { drive: 1.0 })
  var caught = copy world
  run(edit world, 4.0, Levers {})
  for _ in 0..40 {
    run(edit caught, 0.1, Levers { drive: offset(caught) * 0.4 })
  }

  expect swing(world) > 1.0 and swing(caught) < 0.3
}

test "a swing adds to the weight as it passes the bottom" {
  var world = empty_yard()
  expect swing_weight(world) == 0.0

  // The magnet is 4.9 meters below the trolley, so this is 4.9² / (9.8 × 4.9).
  world.bodies[0].velocity = xy(4.9, 0.0)
  expect swing_weight(world).is_near(0.5, 0.001)
}

test "the magnet can be steered to a point" {
  var world = empty_yard()
  for _ in 0..250 { run(edit world, 0.1, levers_toward(world, xy(12.0, 5.0))) }
  expect (world.bodies[0].position - xy(12.0, 5.0)).length() < 0.2
}
