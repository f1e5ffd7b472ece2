import ./planting { Planting }
import ./samples { beans, planted }

// The waste of a planting in a bed of 30 feet, over 20 weeks, where a sliver is under 3 feet.
fn waste_of(feet: (Int, Int), weeks: (Int, Int), plantings: [Planting]) -> F64 {
  var ground = Ground.new(0, 30)
  for planting in plantings { ground.add(planting) }
  added_waste(ground, span(feet), span(weeks), span((0, 20)), 3)
}

fn span(ends: (Int, Int)) -> Span { Span { from: ends.0, to: ends.1 } }

test "a snug gap is best, then the end of a long one, then its middle, and a sliver is worst" {
  plantings = [planted(beans, (5, 10), (0, 5, 20))]
  wastes = [(0, 5), (10, 15), (17, 22), (11, 16)].map(feet => waste_of(feet, (0, 4), plantings))
  expect wastes[0] < wastes[1] < wastes[2] < wastes[3]
}

test "following straight on from another crop leaves the long spells for slow ones" {
  plantings = [planted(beans, (0, 10), (0, 5, 8))]
  expect waste_of((0, 10), (8, 12), plantings) < waste_of((20, 30), (8, 12), plantings)
}

test "a sliver counts even if the neighbor that makes it comes later" {
  plantings = [planted(beans, (6, 20), (2, 5, 8))]
  expect waste_of((25, 30), (0, 4), plantings) < waste_of((0, 5), (0, 4), plantings)
}
