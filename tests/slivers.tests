// A bed where the search sizes a planting for its best weeks, and leaves a sliver beside it that
// would help its first.

import /beds { plan }
import /src/crops { Crops, Growth, Occupant, Sowing }
import /src/request { Demand, Request }
import /src/shortfalls { Shortfall }

const peas = 1

data Grower {}

Grower is Crops {
  fn growth(self, _sowing: Sowing) -> Growth? { Growth { weeks_to_harvest: 1, harvest_weeks: 3 } }

  fn yield_per_foot(self, sowing: Sowing, week: Int) -> Int { [1, 4, 4][week - sowing.week - 1] }

  fn suits(self, _sowing: Sowing, history: [Occupant]) -> Bool { history.is_empty() }
}

with Crops = Grower {}

test "a short week's planting takes in the sliver beside it" {
  demands = [Demand { crop: peas, weekly: [0, 24, 25, 14, 4, 0, 20, 0, 0, 0] }]
  made = plan(Request { weeks: 10, bed_feet: [18], demands, min_feet: 6 })

  expect made.beds[0].plantings.map(each => (each.sow_week, each.to_foot - each.from_foot))
    == [(0, 12), (3, 6)]
  expect made.shortfalls == [Shortfall { crop: peas, week: 1, amount: 12 }]
}
