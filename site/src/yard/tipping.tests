import ./night_shift { loads_of }
import ./operator { Operator }
import ./placement { at }

test "crushing a blue one brings the next load two seconds later, and the clock runs on" {
  var yard = with_crane_clear(12)
  for load in 1..=5 {
    yard.crush_blue_one()
    _ = yard.idle(119)
    expect yard.loads_come() == load and yard.blue_one() is none
    expect yard.idle(1).count(event => event is :bumped(_, _)) >= 5
    expect yard.loads_come() == load + 1 and yard.blue_one()?.kind == loads_of(12)[load].car
  }

  expect not yard.is_ending() and yard.seconds() == 20 and yard.receipt().total() == 2500
}

test "a load waits until the whole magnet is right of the wall" {
  var yard = shift_yard(12)
  yard.crush_blue_one()
  yard.head_for(16.0, 8.0, 0, 20)
  expect yard.loads_come() == 1
  while yard.loads_come() == 1 {
    expect area.around(yard.magnet_body()).left < 17.3
    _ = yard.step(Levers { drive: 0.1 }, 0)
  }

  // The magnet is 1.7 meters wide.
  expect yard.magnet_body().position.x.is_near(18.15, 0.02)
}

test "a load waits for what hangs, too" {
  var operator = Operator.on_shift(12, heap: [at(21.0, :girder)])
  operator.lift(21.0, 60, height: 9.0)
  operator.go(18.8, 9.0)

  // The girder reaches 2.1 meters each way.
  var yard = operator.yard
  yard.crush_blue_one(current: 60)
  yard.head_for(18.8, 9.0, 60, 5)
  expect yard.loads_come() == 1 and area.around(yard.magnet_body()).left > 17.3
  yard.head_for(20.0, 9.0, 60, 8)
  expect yard.loads_come() == 2

  // It's still on the magnet, though the load's bodies have been put in between the two.
  expect yard.magnet.chains.holds(0) and yard.body(yard.pieces[0]).position.y > 8.0
}

test "the loads are the same whatever is done with the clutter, and what's left lying stays" {
  var careless = with_crane_clear(12), tidy = with_crane_clear(12)
  for _ in 0..5 {
    for piece in tidy.pieces[1..].filter(piece => not piece.is_blue()) { tidy.feed_crusher(piece) }
    clear_loads(edit tidy, 1)

    _ = careless.idle(240)
    careless.crush_blue_one()
    _ = careless.idle(119)
    var before = copy careless
    _ = careless.idle(1)
    for piece in before.pieces {
      expect (careless.body(piece).position - before.body(piece).position).length() < 0.1
    }
  }

  kinds = loads_of(12).flat_map(load => [load.car] + load.clutter)
  expect careless.pieces == tidy.pieces and tidy.pieces[1..].map(piece => piece.kind) == kinds
  expect careless.receipt().lines.size == 5
}

test "the sixth blue one stops the clock and ends the shift" {
  var yard = with_crane_clear(12)
  clear_loads(edit yard, 5)
  _ = yard.idle(60)
  yard.crush_blue_one()
  expect yard.is_ending() and yard.idle_to_the_end() >= 119
  expect yard.receipt().seconds == 21 and yard.receipt().total() == 3000 and yard.loads_come() == 6
}

test "at 4:00 the clock stops, and a blue one that falls in during the ending still counts" {
  set_time_limit(2m)
  var yard = with_crane_clear(12)
  clear_loads(edit yard, 3)
  _ = yard.idle(240 * 60 - 600 - 3 * 121 - 1)
  expect yard.seconds() == 239 and not yard.is_ending()
  _ = yard.idle(1)
  expect yard.seconds() == 240 and yard.is_ending()

  _ = yard.idle(60)
  yard.drop_in(yard.blue_one() else panic("there's no blue one"), 6.0)
  _ = yard.idle_to_the_end()
  paper = yard.receipt()
  expect paper.seconds == 240 and paper.total() == 2000 and yard.loads_come() == 4
}

test "clocking out ends a shift with the clock running, and calls off the load that was due" {
  var yard = with_crane_clear(12)
  yard.crush_blue_one()
  _ = yard.idle(119)
  yard.clock_out()
  expect yard.idle_to_the_end() == 120 and yard.loads_come() == 1 and yard.receipt().seconds == 14
}

test "crushing the manager's car ends a shift with the clock running" {
  var yard = with_crane_clear(12)
  yard.feed_crusher(yard.pieces[0])
  expect yard.is_ending()
  _ = yard.idle_to_the_end()
  expect yard.receipt().total() == -9150 and yard.receipt().seconds == 12
}

test "the alarm costs once a load, and each load resets it from where the car then stands" {
  var yard = with_crane_clear(12)
  expect yard.bump_the_manager(-0.5) == 1 and yard.bump_the_manager(-0.5) == 0
  expect yard.receipt().total() == -150
  clear_loads(edit yard, 1)
  expect yard.loads_come() == 2 and not yard.alarm_went_off
  expect yard.bump_the_manager(0.19) == 0 and yard.receipt().total() == 350
  expect yard.bump_the_manager(0.02) == 1 and yard.bump_the_manager(0.5) == 0
  yard.clock_out()
  _ = yard.idle_to_the_end()
  expect yard.receipt().alarms == 2 and yard.receipt().total() == 200
}

// How deep two convex parts are in each other, which is negative if there's a gap between them.
fn overlap(one: [Vector], other: [Vector]) -> F64 {
  var least = F64.infinity()
  for (first, second) in [(one, other), (other, one)] {
    for i, corner in first {
      inward = (first[(i + 1) % first.size] - corner).across().unit()
      least = min(least, second.map(point => (point - corner).dot(inward)).max() else 0.0)
    }
  }

  least
}

fn expect_tipped_clear(yard: Yard, first_id: Int) {
  for piece in yard.pieces[first_id..] {
    body = yard.body(piece)
    expect 0.0 < area.around(body).left and area.around(body).right < 16.4
    expect body.is_free() or (piece.is_blue() and area.around(body).bottom < 0.03)
    for id, other in yard.world.bodies {
      if id == piece.id or other.freedom == :gone { continue }
      for one in body.parts() {
        expect other.parts().all(part => overlap(one.corners, part.corners) < 0.000001)
      }
    }
  }
}

// A piece that's flung up left of the wall, some steps before a load comes.
type Toss { x: u8, height: u8, turn: u8, steps_before: u8 }

fn tip_among(number: ShiftNumber, tosses: [Toss]) {
  var yard = with_crane_clear(number)
  for toss in tosses {
    count = yard.pieces.size
    yard.crush_blue_one()
    _ = yard.idle(119 - toss.steps_before % 120)
    yard.let_fall(count - 1, 1.0 + F64(toss.x % 140) / 10.0, 7.0 + F64(toss.height % 8))
    yard.world.bodies[count - 1].angle = F64(toss.turn)
    while yard.pieces.size == count { _ = yard.idle(1) }
    expect_tipped_clear(yard, count)
  }
}

test "nothing appears inside anything else, whatever lies there or is still in the air" (
  number: ShiftNumber,
  tosses: [Toss; 5],
) {
  set_time_limit(2m)
  tip_among(number, tosses)
}

test "a piece isn't left with its corner just inside another's" {
  tosses: List<(u8, u8, u8, u8)> = [
    (117, 119, 3, 34), (70, 124, 209, 243), (148, 11, 168, 186), (252, 54, 18, 161), (0, 0, 0, 0),
  ]
  tip_among(5460, tosses.map(((x, height, turn, steps_before)) => Toss {
    x,
    height,
    turn,
    steps_before,
  }))
}

test "a yard that's never cleared leaves a car on top of the heap, and none of it reaches the manager" {
  set_time_limit(2m)
  var unsunk = 0
  for number in 1..=20 {
    var yard = with_crane_clear(number)
    for _ in 0..5 {
      clear_loads(edit yard, 1)
      if yard.blue_one() is some(car) and yard.body(car).is_free() { unsunk += 1 }
      _ = yard.idle(180)
    }

    left = yard.pieces[1..].filter(piece => not yard.crusher.has(piece.id))
    expect left.all(piece => yard.body(piece).position.x < 16.4) and yard.receipt().alarms == 0
  }

  expect unsunk > 0
}

test "however a shift is driven, its joints hold and each piece is in the yard or on the receipt" (
  number: ShiftNumber,
  lurches: [Lurch; 3],
) {
  set_time_limit(3m)
  var yard = shift_yard(number)
  for lurch in lurches {
    if yard.blue_one() is not none { yard.crush_blue_one(current: lurch.current) }

    // It goes on toward the crusher, so that a load comes with whatever it picked up still hanging.
    for target in [
      Vector { x: F64(lurch.x % 17), y: F64(lurch.y % 4) },
      Vector { x: 28.0, y: 9.0 },
    ] {
      for _ in 0..270 {
        _ = yard.step(crane.levers_toward(yard.world, target), lurch.current)
        expect_sound(yard)
      }
    }
  }
}
