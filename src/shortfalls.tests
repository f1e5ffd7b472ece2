import ./calendar { list_jobs }
import ./crops { Crops, Sowing }
import ./planting { Planting }
import ./request { max_number }
import ./samples { planted }
import ./store_record { record_stores }

fn one_per_bed(plantings: [Planting]) -> List<BedMap> {
  plantings.map(planting => BedMap { plantings: [planting], weeks: [] })
}

fn shortfalls_of(demands: [Demand], beds: List<BedMap>) -> List<Shortfall> {
  stores = record_stores(demands, list_jobs(beds, demands[0].weekly.size), proof_only(beds))
  find_shortfalls(demands, stores, proof_only(beds))
}

test "a shortfall is demand minus that crop's harvest in that week, and a surplus doesn't keep" {
  Crops.yield_per_foot.answer_next(2)
  beds = one_per_bed([
    planted(1, (0, 3), (-1, 1, 3)),
    planted(1, (2, 6), (0, 2, 3), bed: 1),
    planted(2, (0, 9), (0, 0, 4), bed: 2),
  ])

  demands = [Demand { crop: 1, weekly: [5, 10, 10, 1] }, Demand { crop: 2, weekly: [0, 18, 19, 0] }]
  expect shortfalls_of(demands, beds).map(each => (each.crop, each.week, each.amount))
    == [(1, 0, 5), (1, 1, 4), (1, 3, 1), (2, 2, 1)]
}

test "a surplus that keeps meets later weeks, until it runs out or spoils" {
  Crops.yield_per_foot.answer_next(2)
  beds = one_per_bed([planted(1, (0, 5), (-2, -1, 1))])
  (keep_weeks, amount) = each((1, 4), (2, 2))
  expect shortfalls_of([Demand { crop: 1, weekly: [4, 4, 4], keep_weeks }], beds)
    == [Shortfall { crop: 1, week: 2, amount }]
}

test "harvests may add up to more than 64 bits" {
  Crops.yield_per_foot.answer_next(max_number)
  beds = one_per_bed(List.filled_by(5, bed => planted(1, (0, max_number), (0, 0, 1), bed)))
  expect shortfalls_of([Demand { crop: 1, weekly: [Int.max_value()] }], beds).is_empty()
}

test "a yield that's out of range is refused" {
  Crops.yield_per_foot.answer_next(each(-1, max_number + 1))
  beds = one_per_bed([planted(1, (0, 3), (-2, 0, 1))])
  expect shortfalls_of([Demand { crop: 1, weekly: [1] }], beds) fails :yield_per_foot(Sowing {
    crop: 1,
    bed: 0,
    week: -2,
  })
}
