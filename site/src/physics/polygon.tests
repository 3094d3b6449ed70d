const floor = between(-5.0, -1.0, 5.0, 0.0)

fn is_at(point: Vector, x: F64, y: F64) -> Bool { (point - xy(x, y)).length() < 0.001 }

test "a box on the floor touches it at two corners" {
  [right, left] = touches(floor, between(1.0, -0.1, 3.0, 1.0), 0.0) else panic("not two touches")
  expect is_at(left.at, 1.0, -0.05) and is_at(right.at, 3.0, -0.05)
  expect is_at(left.normal, 0.0, 1.0) and left.gap.is_near(-0.1, 0.001)
}

test "a box that overhangs touches only as far as the edge" {
  found = touches(floor, between(4.0, 0.0, 8.0, 1.0), 0.01)
  expect found.map(touch => touch.at.x) == [5.0, 4.0]
}

test "a box on its corner touches once, and the normal points at the second polygon" {
  diamond = box(2.0, 2.0).placed(xy(2.0, 1.4), tau / 8.0)
  [touch] = touches(diamond, floor, 0.0) else panic("not one touch")
  expect is_at(touch.normal, 0.0, -1.0) and touch.at.x.is_near(2.0, 0.001)
}

test "a gap counts only within the margin" {
  hovering = between(0.0, 0.2, 1.0, 1.0)
  expect touches(floor, hovering, 0.1).is_empty() and touches(floor, hovering, 0.3).size == 2
}

test "the nearest point is on a side or at a corner" {
  expect is_at(floor.nearest(xy(2.0, 3.0)), 2.0, 0.0)
  expect is_at(floor.nearest(xy(9.0, 3.0)), 5.0, 0.0)
}
