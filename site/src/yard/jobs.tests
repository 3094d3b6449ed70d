// Each job is played through by the tests' operator, which shows that all its stars can be won.
import ./operator { Operator }
import ./readings { advice }

fn is_perfect(operator: Operator) -> Bool {
  operator.yard.is_over() and operator.yard.receipt().stars() == 3
}

test "First day" {
  var operator = Operator(first_day)
  operator.lift(7.7, 42)
  operator.deliver()
  expect is_perfect(operator)
}

test "Hangers-on" {
  var operator = Operator(hangers_on)
  operator.lift(8.7, 90)
  expect operator.yard.magnet.chains.links.any(link => link.chain.size == 3)
  operator.dial(40)
  operator.deliver()
  expect is_perfect(operator)
}

test "Bottom of the pile" {
  var operator = Operator(bottom_of_the_pile)
  operator.lift(10.0, 25)
  operator.set_down(15.5)
  operator.lift(10.1, 40)
  operator.set_down(4.0)
  operator.lift(10.3, 42)
  operator.deliver()
  expect is_perfect(operator)
}

test "Reserved parking" {
  var operator = Operator(reserved_parking)
  operator.lift(13.3, 45)
  operator.dial(52)
  operator.deliver()
  expect is_perfect(operator)
}

test "Reserved parking goes wrong at full current" {
  var operator = Operator(reserved_parking)
  operator.lift(13.3, 100)
  expect operator.yard.alarm_went_off
}

test "Gone fishing can't be done without the girder" {
  var operator = Operator(gone_fishing)
  operator.lift(13.0, 100)
  expect operator.held().is_empty()
}

test "Gone fishing" {
  var operator = Operator(gone_fishing)
  operator.lift(6.5, 60, height: 8.5)
  expect operator.held() == ["girder"] and advice(operator.yard).starts_with("Take the girder")
  operator.lift(13.0, 90, height: 10.0)
  operator.go(28.0, 10.0)
  expect advice(operator.yard) == "Over the crusher, ease below 52% to drop only the blue one."
  operator.dial(48)
  operator.await_receipt()
  expect is_perfect(operator)
}

test "No ferrous" {
  var operator = Operator(no_ferrous)
  operator.lift(22.0, 100)
  operator.set_down(10.5, height: 5.0)
  operator.go(13.2, 3.0)
  operator.go(13.2, 0.6)
  operator.go(26.0, 0.6)
  operator.await_receipt()
  expect is_perfect(operator)
}

test "Friday afternoon" {
  var operator = Operator(friday_afternoon)
  operator.lift(9.1, 40, height: 7.0)
  operator.set_down(2.8)

  // The cog is high enough to jump to the magnet, where no dip would shed it.
  operator.lift(12.3, 21)
  operator.set_down(15.0)
  operator.lift(9.3, 76, height: 8.5)
  operator.dial(40)
  operator.deliver(height: 8.5)
  expect is_perfect(operator)
}

test "each job has one blue piece, and stays quiet while the crane is left alone" {
  var operator = Operator(each(all))
  operator.wait(10)
  expect operator.yard.pieces.count(piece => piece.is_blue()) == 1
  expect not operator.yard.alarm_went_off and operator.yard.crusher.crushed.is_empty()
  expect operator.yard.world.bodies.all(body => body.velocity.length() < 0.02)
}

expect all.map(job => job.seconds_allowed) == [40, 55, 100, 50, 100, 90, 120]
