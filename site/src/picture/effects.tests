import ../yard/jobs

test "however much happens at once, the sparks are limited and soon gone" {
  yard = Yard(jobs.first_day)
  var effects = Effects()
  for piece in yard.pieces { effects.add(:crushed(piece, xy(28.0, -1.3)), yard) }
  for _ in 0..100 { effects.add(:bumped(xy(5.0, 0.0), 9.0), yard) }
  expect effects.sparks.size == 300
  for _ in 0..180 { effects.step(1.0 / 60.0) }
  expect effects.sparks.is_empty() and effects.crushings.is_empty()
}
