import ./request { max_number }
import ./samples { planted }

fn one_per_bed(plantings: [Planting]) -> List<BedMap> {
  plantings.map(planting => BedMap { plantings: [planting], weeks: [] })
}

test "a shortfall is demand minus that crop's harvest in that week, and a surplus doesn't keep" {
  Crops.yield_per_foot.answer_next(2)
  beds = one_per_bed([
    planted(1, (0, 3), (-1, 1, 3)),
    planted(1, (2, 6), (0, 2, 3), bed: 1),
    planted(2, (0, 9), (0, 0, 4), bed: 2),
  ])

  demands = [Demand { crop: 1, weekly: [5, 10, 10, 1] }, Demand { crop: 2, weekly: [0, 18, 19, 0] }]
  expect find_shortfalls(demands, beds).map(each => (each.crop, each.week, each.amount))
    == [(1, 0, 5), (1, 1, 4), (1, 3, 1), (2, 2, 1)]
}

test "harvests may add up to more than 64 bits" {
  Crops.yield_per_foot.answer_next(max_number)
  beds = one_per_bed(List.filled_by(5, bed => planted(1, (0, max_number), (0, 0, 1), bed)))
  expect find_shortfalls([Demand { crop: 1, weekly: [Int.max_value()] }], beds).is_empty()
}

test "a yield that's out of range is refused" {
  Crops.yield_per_foot.answer_next(each(-1, max_number + 1))
  beds = one_per_bed([planted(1, (0, 3), (-2, 0, 1))])
  expect find_shortfalls([Demand { crop: 1, weekly: [1] }], beds) fails :yield_per_foot(Sowing {
    crop: 1,
    bed: 0,
    week: -2,
  })
}
