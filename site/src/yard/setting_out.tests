// Players know the jobs' heaps and share shifts by number, so no piece may land anywhere new.
import ../rules/shifts { ShiftNumber }
import ./jobs
import ./operator { Operator }
import ./overtime
import ./yard { Yard }

// A number that changes if any piece is of another kind, or lies a micrometer from where it did.
fn fingerprint(yards: [Yard]) -> Int {
  var hash = 0
  for yard in yards {
    for piece in yard.pieces {
      body = yard.body(piece)
      for figure in [F64(piece.kind.weight), body.position.x, body.position.y, body.angle] {
        hash = (hash * 31 + (figure * 1e6).round().to_int_clamped()).floor_mod(1_000_000_007)
      }
    }
  }

  hash
}

test "every job's heap lands where it always has" {
  expect jobs.all.map(job => fingerprint([Yard(job)]))
    == [445834427, 627599790, 213835014, 381746054, 170802347, 76027104, 101716263]
}

test "forty heaps of overtime land where they always have" {
  set_time_limit(2m)
  expect fingerprint(List.filled_by(40, seed => Yard(overtime.generate(seed)))) == 147623357
}

// Each car is lifted at full current and crushed with all that comes with it.
fn as_each_load_came(number: ShiftNumber) -> List<Yard> {
  var operator = Operator.on_shift(number), yards = List<Yard>()
  for _ in 0..6 {
    operator.await_load()
    yards.push(operator.yard)
    operator.lift(operator.blue_one_x() - 0.3, 100, height: 8.0)
    operator.drop_off()
  }

  yards
}

test "a shift's number gives the loads that it always has, and they land in the same places" {
  set_time_limit(2m)
  expect [1, 12, 9999].map(number => fingerprint(as_each_load_came(number)))
    == [886405267, 281544656, 652045804]
}
