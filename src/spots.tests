import ./crops { Crops }
import ./samples { Almanac, lettuce }

with Crops = Almanac {}

// The spots in an empty bed of 10 feet, where a sliver is under 3 feet, with the cheapest first.
fn spots_for(length: Int) -> List<(Int, Int)> {
  request = Request { weeks: 9, bed_feet: [10], min_feet: 3 }
  newcomer = Occupant { crop: lettuce, sow_week: 0, clear_week: 3 }
  lengths = Lengths { one_week: length, all_weeks: length }
  spots = find_spots(request, Ground.new(0, 10), newcomer, lengths)
  spots.sorted_by(spot => spot.cost).map(spot => (spot.feet.from, spot.feet.to))
}

test "a planting is tried at both ends of an opening" { expect spots_for(7) == [(0, 7), (3, 10)] }

test "taking in a sliver is cheaper than leaving it" {
  expect spots_for(8) == [(0, 10), (0, 8), (2, 10)]
}

test "an opening that's too short is offered whole" {
  expect spots_for(each(10, 11, Int.max_value())) == [(0, 10)]
}

test "lengths are rounded up, and are never slivers" {
  timing = Timing { sow_week: 0, harvest_week: 1, clear_week: 4, yields: [2, 0, 3] }
  expect Lengths.new(timing, [99, 7, 99, 19], 1, 3) == Lengths { one_week: 4, all_weeks: 7 }
  expect Lengths.new(timing, [99, 1, 99, 1], 1, 3) == Lengths { one_week: 3, all_weeks: 3 }
}
