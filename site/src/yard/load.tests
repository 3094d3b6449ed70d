import ../physics/vector { xy }

// The car is 3.4 meters long, the drum 0.72 and the spring 0.42.
const sample = Load { car: :hatchback, clutter: [:drum, :spring, :radiator, :crate], spot: 8.0 }

// Something lies on each of these stretches of the ground.
fn among(covered: [(F64, F64)]) -> List<Placement> {
  sample.placements(covered.map(((left, right)) => Area { left, bottom: 0.0, right, top: 1.0 }))
}

fn millimeters(placements: [Placement]) -> List<Int> {
  placements.map(placement => (placement.x * 1000.0).round().to_int_clamped())
}

test "in an empty yard the car sinks at its spot, with the clutter on each side in turn" {
  placements = among([])
  expect placements.map(placement => placement.kind)
    == [:hatchback, :drum, :spring, :radiator, :crate]
  expect placements.map(placement => placement.is_in_mud) == [true, false, false, false, false]
  expect millimeters(placements) == [8000, 5910, 9940, 4945, 10655]
}

test "the car goes to the nearest ground that has room for the steel at its ends too" {
  placements = among([(9.5, 10.0), (5.0, 6.0), (20.0, 24.0)])
  expect placements[0].is_in_mud and millimeters(placements)[..3] == [12465, 10375, 14405]
}

test "the car sinks wherever it fits, and lies on top at its spot if it fits nowhere" {
  (bare_to, is_in_mud, x) = each((15.45, true, 13715), (15.4, false, 8000))
  placements = among([(0.0, 12.0), (3.0, 4.0), (bare_to, 17.0)])
  expect placements[0].is_in_mud == is_in_mud and millimeters(placements)[0] == x
}

test "by the wall, the steel for that end goes on the car and the rest goes to the far side" {
  expect millimeters(among([(0.0, 12.9)])) == [14615, 12525, 16175, 11560, 10480]
}

test "whatever lies there, all of a load is left of the wall, and a car in the mud is under nothing" (
  heap: List<(u8, u8)>,
) {
  lying = heap.map(((x, width)) => Area(xy(F64(x) / 12.0, 1.0), xy(0.3 + F64(width) / 64.0, 1.0)))
  placements = sample.placements(lying)
  for placement in placements {
    half = area.around(shapes.body(placement.kind)).size().x / 2.0
    expect 0.0 < placement.x - half and placement.x + half < 16.4
  }

  car = placements[0]
  if car.is_in_mud {
    expect is_bare(lying, car.x - 1.7, car.x + 1.7)
  } else {
    for cm in 0..=1295 {
      expect not is_bare(lying, F64(cm) / 100.0, F64(cm + 345) / 100.0)
    }
  }
}

fn is_bare(lying: [Area], left: F64, right: F64) -> Bool {
  lying.all(piece => piece.right <= left or right <= piece.left)
}
