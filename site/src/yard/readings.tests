import ../rules/pieces { Kind }
import ./job { Job, Placement }
import ./operator { Operator }

const blue_car = Placement { kind: :hatchback, x: 8.0, paint: :blue }

fn operator_of(heap: [Placement]) -> Operator {
  Operator(Job { title: "", brief: "", par: 30, heap })
}

fn advice_over(placement: Placement) -> Text {
  var operator = operator_of([placement])
  operator.go(8.0, 5.0)
  operator.go(8.0, 1.9, within: 0.1)
  advice(operator.yard)
}

test "the cab says what a piece would take" {
  expect advice_over(blue_car) == "The blue hatchback takes 33% to lift."
  expect advice_over(Placement { ..blue_car, is_in_mud: true })
    == "The blue hatchback is stuck in the mud, and takes 75% to pull out."
  expect advice_over(Placement { kind: :crate, x: 8.0 })
    == "The wooden crate has no iron in it, so the magnet can only shove it."
}

test "following the advice gets the blue one to the crusher by itself" {
  var operator = operator_of([blue_car, Placement { kind: :drum, x: 10.2 }])
  expect advice(operator.yard) == "Lower the magnet to the blue one, and turn up the current."
  operator.lift(7.7, 80)
  expect hanging(operator.yard).map(reading => (reading.piece.kind, reading.need))
    == [(Kind.drum, 48), (Kind.hatchback, 33)]
  expect advice(operator.yard) == "Ease the current below 48% to shed the oil drum."
  operator.dial(47)
  expect advice(operator.yard) == "Only the blue one! Carry it to the crusher."
  operator.go(28.0, 6.0)
  expect advice(operator.yard) == "Drop it!"
}

test "the cab doesn't say to drop a car that would land on the manager's" {
  var operator = operator_of([blue_car, Placement { kind: :managers_car, x: 22.9 }])
  operator.lift(7.7, 60)
  operator.go(25.6, 6.0)
  expect advice(operator.yard) == "Steady it over the middle of the crusher."
  operator.dial(0)
  operator.finish()
  expect operator.yard.alarm_went_off
}

test "the cab says when the magnet has the wrong thing" {
  var operator = operator_of([blue_car, Placement { kind: :washer, x: 7.5 }])
  operator.lift(7.5, 30)
  expect advice(operator.yard) == "You have the washing machine, which isn't the blue one."
}

test "the cab warns of a piece that's lying on the car" {
  var operator =
    operator_of([Placement { ..blue_car, kind: :van }, Placement { kind: :crate, x: 6.6 }])
  operator.lift(8.1, 60)
  expect advice(operator.yard)
    == "The wooden crate is riding along on top. Swing it off, or it goes in too."
}
