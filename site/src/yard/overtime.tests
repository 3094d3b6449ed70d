import ./operator { Operator }

test "a fresh heap has one blue car, and harms nothing while the crane is left alone" (seed: u32) {
  set_time_limit(2m)
  var operator = Operator(generate(seed))
  operator.wait(10)
  yard = operator.yard
  expect yard.pieces.count(piece => piece.is_blue() and piece.kind.has_iron) == 1
  expect not yard.alarm_went_off and yard.crusher.crushed.is_empty()
  expect (yard.magnet_body().position.x - 3.0).abs() < 0.01
}

expect generate(1) == generate(1) and generate(1) != generate(2)
