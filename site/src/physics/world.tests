import ./body { Freedom }
import ./polygon
import ./vector { xy }

fn floor() -> Body { Body.wall(polygon.between(-50.0, -1.0, 50.0, 0.0)) }

fn block(x: F64, y: F64, mass: F64 = 100.0) -> Body {
  Body { ..Body([polygon.box(1.0, 1.0)], mass), position: xy(x, y) }
}

// The first body is on a cable from 20 meters up, which is too long to matter unless it's given.
fn world_of(bodies: [Body], length: F64 = 1000.0) -> World {
  World { bodies, cable: Cable { body: 0, eye: Vector {}, top: xy(0.0, 20.0), length } }
}

fn World.run(edit self, seconds: Int, forces: [Force] = []) {
  for _ in 0..seconds * 60 { @step(forces) }
}

test "a body falls 4.9 meters in its first second" {
  var world = world_of([block(0.0, 10.0)])
  world.run(1)
  expect world.bodies[0].position.y.is_near(5.1, 0.02)
}

test "a fall from high up ends on the floor, and not through it" {
  var world = world_of([floor(), block(0.0, 40.0)])
  world.run(5)
  expect world.bodies[1].position.y.is_near(0.5, 0.01)
}

test "a stack stands still, even with a heavy block on light ones" {
  stack = [block(0.0, 0.5, mass: 30.0), block(0.1, 1.5, mass: 30.0), block(0.0, 2.5, mass: 1000.0)]
  var world = world_of([floor()] + stack)
  world.run(10)
  expect (world.bodies[3].position - xy(0.0, 2.5)).length() < 0.05
  expect world.bodies.all(body => body.velocity.length() < 0.01)
}

test "friction stops a slide in the distance that it should" {
  var world = world_of([floor(), Body { ..block(0.0, 0.5), velocity: xy(7.0, 0.0) }])
  world.run(3)

  // This is 7² / (2 × 0.5 × 9.8).
  expect world.bodies[1].position.x.is_near(5.0, 0.1)
}

test "a body counts as moving if it creeps or tips, and not if it only trembles" {
  expect Body { ..block(0.0, 0.5), velocity: xy(-0.06, 0.0) }.is_moving()
  expect Body { ..block(0.0, 0.5), spin: -0.1 }.is_moving()
  expect not Body { ..block(0.0, 0.5), velocity: xy(0.02, 0.0), spin: 0.02 }.is_moving()
}

test "a body that's gone or set aside is no obstacle, and doesn't fall" {
  absent = Body { ..floor(), freedom: each(Freedom.gone, :set_aside) }
  var world = world_of([absent, block(0.0, 0.5)])
  world.run(1)
  expect world.bodies[1].position.y < -4.0 and world.bodies[0] == absent
}

test "a body on a cable swings with a pendulum's period" {
  // A cable of 3.97 meters takes four seconds to swing there and back.
  var world = world_of([block(0.3, 16.04)], length: 3.97)
  world.run(2)
  expect world.bodies[0].position.x.is_near(-0.3, 0.01)
  world.run(2)
  expect world.bodies[0].position.x.is_near(0.3, 0.01)
}

test "winding a cable in lifts its body" {
  var world = world_of([block(0.0, 10.0)], length: 10.0)
  world.cable.payout = -2.0
  world.run(2)
  expect world.bodies[0].position.y.is_near(14.0, 0.02)
}

fn pinned_pair(max_force: F64) -> World {
  var world = world_of([block(0.0, 10.0, mass: 1000.0), block(0.0, 9.0)], length: 10.0)
  world.pins = [Pin { ..Pin(world.bodies, 0, 1, xy(0.0, 9.5)), max_force }]
  world.run(1)
  world
}

test "a pin carries a body, unless that takes more than its greatest force" {
  expect pinned_pair(1100.0).bodies[1].position.y.is_near(9.0, 0.02)
  expect pinned_pair(800.0).bodies[1].position.y < 8.5
}

test "a body that's put in anywhere in the list makes no difference to those far from it" {
  // The first block swings on the cable with the second pinned to it, and the last two are stacked.
  var plain = world_of(
    [block(3.0, 16.0), block(3.0, 15.0), floor(), block(9.0, 0.5), block(9.1, 1.5)],
    length: 5.0,
  )
  plain.pins.push(Pin { ..Pin(plain.bodies, 0, 1, xy(3.0, 15.5)), max_force: 9000.0 })
  plain.run(1)

  at = each(0..=5)
  var grown = copy plain
  grown.insert(at, [block(-30.0, 20.0), block(-40.0, 20.0)])
  plain.run(1)
  grown.run(1)
  expect grown.bodies[..at] + grown.bodies[at + 2..] == plain.bodies
  expect grown.bodies[at].position.y.is_near(15.1, 0.02)
}
