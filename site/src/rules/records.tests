import ./pieces { Piece }
import ./receipt { Line }

fn paper(seconds: Int, alarm_went_off: Bool) -> Receipt {
  line = Line { piece: Piece { id: 0, kind: :van, paint: :blue }, amount: 500 }
  Receipt { lines: [line], alarm_went_off, seconds, par: 60 }
}

test "stars come before time" {
  var records = Records {}
  records.note("a", paper(40, true))
  records.note("a", paper(55, false))
  records.note("a", paper(10, true))
  expect records.bests.get("a") == Best { stars: 3, seconds: 55 }
  records.note("a", paper(50, false))
  records.note("a", paper(58, false))
  expect records.bests.get("a") == Best { stars: 3, seconds: 50 }
}

test "a job that was given up isn't recorded" {
  var records = Records {}
  records.note("a", Receipt { ..paper(5, false), lines: [] })
  expect records.bests.is_empty()
}
