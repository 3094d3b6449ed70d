import ./pieces { Piece }
import ./receipt { Line }

fn paper(seconds: Int, alarms: Int) -> Receipt {
  line = Line { piece: Piece { id: 0, kind: :van, paint: :blue }, amount: 500 }
  Receipt { lines: [line], alarms, seconds, par: 60 }
}

test "stars come before time" {
  var records = Records {}
  records.note("a", paper(40, 1))
  records.note("a", paper(55, 0))
  records.note("a", paper(10, 1))
  expect records.bests.get("a") == Best { stars: 3, seconds: 55 }
  records.note("a", paper(50, 0))
  records.note("a", paper(58, 0))
  expect records.bests.get("a") == Best { stars: 3, seconds: 50 }
}

test "a job that was given up isn't recorded" {
  var records = Records {}
  records.note("a", Receipt { ..paper(5, 0), lines: [] })
  expect records.bests.is_empty()
}
