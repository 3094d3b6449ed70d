import ./operator { Operator }

pub fn loads_of(number: ShiftNumber) -> List<Load> { generate(number).loads }

test "every shift has its own six loads, of a car and four or five pieces, three or more of steel" {
  var seen = Set<List<List<Kind>>>()
  for number in 1..=9999 {
    loads = loads_of(number)
    expect loads.size == 6 and loads == loads_of(number)
    for load in loads {
      expect load.car is :hatchback | :sedan | :van
      expect load.clutter.size is 4 | 5 and load.clutter.count(kind => kind.has_iron) >= 3
      expect load.clutter[0].has_iron and load.clutter[1].has_iron
    }

    seen.add(loads.map(load => [load.car] + load.clutter))
  }

  expect seen.size == 9999
}

test "a shift starts with its first car in the mud, and stays quiet while the crane is left alone" (
  number: ShiftNumber,
) {
  var operator = Operator.on_shift(number)
  operator.wait(10)
  (yard, load) = (operator.yard, loads_of(number)[0])
  expect yard.pieces.map(piece => piece.kind) == [Kind.managers_car, load.car] + load.clutter
  expect yard.pieces.filter(piece => piece.is_blue()) == [yard.pieces[1]]
  expect yard.body(yard.pieces[1]).freedom == :fixed
  expect yard.receipt().total() == 0 and yard.shift?.loads_come == 1
  expect yard.world.bodies.all(body => not body.is_moving())
}

// Lifts the first car straight up at 85%, this far from its middle, and does as the cab says.
fn needs_and_rewards_a_dip(number: ShiftNumber, offset: F64) -> Bool {
  var operator = Operator.on_shift(number)
  operator.lift(operator.blue_one_x() + offset, 85)
  brought = operator.held()
  operator.dip_as_advised()
  brought.size > 1 and operator.is_told("Only the blue one! Carry it to the crusher.")
}

test "in at least 90 of the first 100 shifts, the first car brings clutter that a dip sheds" {
  set_time_limit(2m)
  offset = each(-0.5, 0.0, 0.3)
  numbers = List.filled_by(100, i => i + 1)
  expect numbers.count(number => needs_and_rewards_a_dip(number, offset)) >= 90
}

test "with a player's controls, shift 1 can be cleared for $3,000 inside 4:00" {
  set_time_limit(2m)
  var operator = Operator.on_shift(1)
  for _ in 0..6 {
    operator.await_load()
    operator.lift_blue_one()
    operator.drop_off()
  }

  operator.await_receipt()
  paper = operator.yard.receipt()
  expect operator.yard.is_over() and paper.total() == 3000 and paper.lines.size == 6
  expect paper.seconds < 240
}
