import ./pieces { Piece }
import ./receipt { Line }

fn paper(seconds: Int, alarms: Int) -> Receipt {
  line = Line { piece: Piece { id: 0, kind: :van, paint: :blue }, amount: 500 }
  Receipt { lines: [line], alarms, seconds, seconds_allowed: 60 }
}

test "stars come before time" {
  var records = Records {}
  records.note("a", paper(40, 1))
  records.note("a", paper(55, 0))
  records.note("a", paper(10, 1))
  expect records.bests.get("a") == Best { stars: 3, seconds: 55 }
  records.note("a", paper(50, 0))
  records.note("a", paper(58, 0))
  expect records.bests.get("a") == Best { stars: 3, seconds: 50 }
}

test "a job that was given up isn't recorded" {
  var records = Records {}
  records.note("a", Receipt { ..paper(5, 0), lines: [] })
  expect records.bests.is_empty()
}

fn paid(amount: Int, seconds: Int) -> Receipt {
  line = Line { piece: Piece { id: 0, kind: :van, paint: :blue }, amount }
  Receipt { lines: [line], alarms: 0, seconds, seconds_allowed: 240 }
}

test "in a night shift, more pay wins, and then less time" {
  var records = ShiftRecords {}
  expect records.note(12, paid(2935, 200)) and records.note(12, paid(2935, 185))
  expect not records.note(12, paid(2935, 185)) and not records.note(12, paid(2500, 160))
  expect records.bests.get(12)?.summary() == "$2,935 in 3:05"
  expect records.note(12, paid(3000, 239))

  saved = json.decode<ShiftRecords>(json.encode(records))
  expect saved.bests.get(12)?.summary() == "$3,000 in 3:59" and not saved.bests.has(13)
}

test "a shift with no blue one saves nothing, and one that made a loss can be a first best" {
  var records = ShiftRecords {}
  expect not records.note(12, Receipt { ..paid(0, 5), lines: [] }) and records.bests.is_empty()
  expect records.note(12, paid(-8650, 60))
  expect not records.note(12, Receipt { ..paid(0, 5), lines: [] })
  expect records.bests.get(12)?.summary() == "−$8,650 in 1:00"
}
