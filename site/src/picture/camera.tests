test "a wide canvas shows the whole yard, in its middle" {
  camera = Camera(1720.0, 688.0, 3.0)
  expect camera.scale.is_near(40.0, 0.001)
  expect (camera.in_yard(xy(860.0, 560.0)) - xy(16.0, 0.0)).length() < 0.001
}

test "a phone's canvas follows the crane, as far as the ends of the yard" {
  expect Camera(340.0, 600.0, 15.0).in_yard(xy(170.0, 0.0)).x.is_near(15.0, 0.001)
  expect Camera(340.0, 600.0, 1.0).left.is_near(-0.7, 0.001)
  expect Camera(340.0, 600.0, 31.0).right().is_near(32.7, 0.001)
}
