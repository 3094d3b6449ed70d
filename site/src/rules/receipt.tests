import ./pieces { Paint }

const blue_car = Piece { id: 0, kind: :hatchback, paint: :blue }
const drum = Piece { id: 1, kind: :drum }
const other_drum = Piece { id: 2, kind: :drum }

fn receipt_for(pieces: [Piece], alarms: Int = 0, seconds: Int = 30) -> Receipt {
  var crusher = Crusher()
  for piece in pieces { _ = crusher.swallow(piece) }
  write(crusher, alarms, seconds, 30)
}

test "a piece that's reported twice gets one line, and two that look alike get one each" {
  receipt = receipt_for([drum, blue_car, drum, other_drum, blue_car])
  expect receipt.lines.map(line => (line.piece.id, line.amount)) == [(1, -40), (0, 500), (2, -40)]
  expect receipt.total() == 420
}

test "every kind has its charge, unless it's the blue one" {
  charges: List<(Int, List<Kind>)> = [
    (-9000, [:managers_car]),
    (-600, [:hatchback, :sedan, :van, :safe, :dinghy]),
    (-60, [:girder, :fridge, :washer, :boiler]),
    (-40, [:drum, :radiator, :cog]),
    (-25, [:pipe, :spring, :tire, :crate]),
  ]
  kind = Kind.all[each(0..Kind.all.size)]
  (amount, _) = charges.first_where(row => row.1.has(kind)) else panic("{kind.noun} isn't listed")
  paint = each(Paint.bare, Paint.red, Paint.green, Paint.yellow)
  expect receipt_for([Piece { id: 0, kind, paint }]).total() == amount
  expect receipt_for([Piece { id: 0, kind, paint: :blue }]).total() == 500
}

test "the alarm costs money, but isn't a crushed thing" {
  receipt = receipt_for([blue_car], alarms: 1)
  expect receipt.lines.size == 1 and receipt.total() == 350
  expect receipt_for([blue_car], alarms: 2).total() == 200
}

fn earned(receipt: Receipt) -> List<Star> { Star.all.filter(star => receipt.earns(star)) }

test "each star is lost by its own mistake" {
  expect receipt_for([blue_car]).stars() == 3
  expect earned(receipt_for([blue_car, drum])) == [:no_alarm, :on_time]
  expect earned(receipt_for([blue_car], alarms: 1)) == [:only_blue, :on_time]
  expect earned(receipt_for([blue_car], seconds: 31)) == [:only_blue, :no_alarm]
}

test "doing nothing earns nothing" {
  expect receipt_for([]).stars() == 0 and receipt_for([]).total() == 0
  expect receipt_for([drum]).stars() == 0
}

expect [dollars(0), dollars(500), dollars(-8500)] == ["$0", "$500", "−$8,500"]
expect [minutes(9), minutes(65)] == ["0:09", "1:05"]

test "the manager remarks on the worst thing that happened" {
  expect receipt_for([blue_car, Piece { id: 3, kind: :managers_car }]).remark()
    == "See me in my office."
  expect receipt_for([drum]).remark() == "And the blue one?"
  expect receipt_for([blue_car, drum], alarms: 1).remark() == "I said ONLY the blue one."
  expect receipt_for([blue_car], alarms: 1, seconds: 99).remark() == "I heard that alarm."
  expect receipt_for([blue_car], seconds: 99).remark() == "Tidy. Took your time, though."
}

test "the manager remarks on the worst thing in a night shift" {
  six = List.filled_by(6, i => Piece { ..blue_car, id: 10 + i })
  expect receipt_for(six + [Piece { id: 3, kind: :managers_car }]).shift_remark()
    == "See me in the morning."
  expect receipt_for([drum]).shift_remark() == "All night, and not one blue one?"
  expect receipt_for(six[..5] + [drum]).shift_remark() == "The day shift can finish up, I suppose."
  expect receipt_for(six + [drum], alarms: 1).shift_remark()
    == "All six. But I said ONLY the blue ones."
  expect receipt_for(six, alarms: 2).shift_remark() == "All six. But that alarm woke me up."
  expect receipt_for(six).shift_remark() == "A perfect night. Go home to bed."
}
