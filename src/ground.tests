import ./samples { Almanac, beans, cabbage, corn, lettuce, planted }

with Crops = Almanac {}

// The openings of at least 2 feet in a bed of 20.
fn room_for(crop: Int, weeks: (Int, Int), plantings: [Planting]) -> List<(Int, Int)> {
  var ground = Ground.new(0, 20)
  for planting in plantings { ground.add(planting) }
  newcomer = Occupant { crop, sow_week: weeks.0, clear_week: weeks.1 }
  ground.openings(newcomer, 2).map(span => (span.from, span.to))
}

test "an opening is free for the whole stay" {
  plantings = [planted(beans, (5, 8), (3, 5, 6))]
  expect room_for(lettuce, each((0, 3), (6, 9)), plantings) == [(0, 20)]
  expect room_for(lettuce, each((0, 4), (3, 4), (5, 9), (0, 9)), plantings) == [(0, 5), (8, 20)]
}

test "a sliver isn't an opening" {
  plantings = [planted(beans, (1, 8), (0, 5, 6)), planted(beans, (10, 19), (0, 5, 6))]
  expect room_for(lettuce, (0, 3), plantings) == [(8, 10)]
}

test "an opening runs across different histories, as long as each of them suits" {
  plantings = [planted(beans, (2, 12), (-9, -6, -5)), planted(cabbage, (10, 15), (-30, -21, -20))]
  expect room_for(cabbage, (0, 7), plantings) == [(0, 10), (15, 20)]
  expect room_for(corn, (0, 5), plantings) == [(2, 12)]
}

test "an opening doesn't spoil the ground for any later crop" {
  plantings = [planted(lettuce, (0, 9), (8, 9, 10)), planted(cabbage, (0, 6), (12, 18, 19))]
  expect room_for(cabbage, (0, 7), plantings) == [(6, 20)]
}

test "a planting is lengthened at both ends, as far as the ground is free and suits it" {
  sown = planted(cabbage, (8, 12), (0, 6, 7))
  var ground = Ground.new(0, 20)
  ground.add(sown)
  ground.add(planted(beans, (6, 14), (-9, -6, -5)))
  expect ground.lengthened(sown) == Planting { ..sown, from_foot: 0, to_foot: 20 }

  ground.add(planted(lettuce, (2, 3), (6, 8, 9)))
  ground.add(planted(cabbage, (17, 18), each((-30, -21, -20), (12, 18, 19))))
  expect ground.lengthened(sown) == Planting { ..sown, from_foot: 3, to_foot: 17 }
}
