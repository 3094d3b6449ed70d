import ../yard/jobs
import ../yard/operator { Operator }
import ./camera { Camera }

// The canvas is this tall in a window of 390 by 800.
const phone_height = 581.0

fn marked(yard: Yard, trolley_x: F64) -> List<(Subject, Side)> {
  view = Camera(390.0, phone_height, trolley_x).view()
  lay_out(yard, view).map(marker => (marker.subject, marker.side))
}

test "on a phone, First day marks what's out of view, and a wide canvas marks nothing" {
  yard = Yard(jobs.first_day)
  expect marked(yard, 3.0) == [(:managers_car, :right), (:crusher, :right)]
  expect marked(yard, 28.0) == [(:blue_one, :left)]
  expect lay_out(yard, Camera(1100.0, 414.0, each(3.0, 28.0)).view()).is_empty()
}

test "a marker goes as soon as any part of its subject is in view" {
  yard = Yard(jobs.first_day)

  // The view reaches 8.5 meters each way. The manager's car begins at 19.45, the crusher's wall is
  // at 24.6, and the blue one ends at 9.7.
  expect marked(yard, 10.9) == [(:managers_car, :right), (:crusher, :right)]
  expect marked(yard, 11.0) == [(:crusher, :right)] and marked(yard, 16.05) == [(:crusher, :right)]
  expect marked(yard, 16.15).is_empty() and marked(yard, 18.15).is_empty()
  expect marked(yard, 18.25) == [(:blue_one, :left)]
}

test "a marker follows its piece, and a crushed piece has none" {
  (x, subject, other) =
    each((7.7, Subject.blue_one, Subject.managers_car), (21.3, :managers_car, :blue_one))
  var operator = Operator(jobs.first_day)
  operator.lift(x, 60)
  operator.go(28.0, 7.0)
  expect marked(operator.yard, 3.0).has((subject, :right))
  operator.dial(0)
  operator.wait(10)
  left = marked(operator.yard, 3.0) + marked(operator.yard, 28.0)
  expect not left.any(marker => marker.0 == subject) and left.any(marker => marker.0 == other)
}

test "in a night shift, the blue one's marker goes between loads, and comes back for the next" {
  var operator = Operator.on_shift(12)
  operator.lift_blue_one()
  operator.drop_off()
  expect marked(operator.yard, 28.0).is_empty()
  operator.await_load()
  expect marked(operator.yard, 28.0) == [(:blue_one, :left)]
}

test "on any canvas, markers are in view at their own side, and cover no scrap and no other marker" {
  yard = Yard(each(jobs.all))
  scrap = yard.pieces.map(piece => area.around(yard.body(piece)))
  for height in 200..1000 by 10 {
    for trolley_x in 1..32 {
      view = Camera(390.0, F64(height), F64(trolley_x)).view()
      markers = lay_out(yard, view)
      for i, marker in markers {
        expect view.holds(marker.area)
        expect (marker.area.middle().x < view.middle().x) == (marker.side == :left)
        others = scrap + markers[..i].map(other => other.area)
        expect others.all(other => marker.area.gap_to(other) > 0.0)
      }
    }
  }
}
