// Helpers that read a plan, for the tests that make one. The audit in model.tests doesn't use them.

import /beds { Plan }
import /src/planting { Planting }

// Every planting, old and new, by bed and then by sowing week.
pub fn all_plantings(made: Plan) -> List<Planting> { made.beds.flat_map(map => map.plantings) }

// The plantings that the plan added, by bed and then by foot.
pub fn new_plantings(made: Plan) -> List<Planting> {
  all_plantings(made).filter(each => each.is_new).sorted_by(each => (each.bed, each.from_foot))
}

pub fn total_feet(plantings: [Planting]) -> Int {
  plantings.sum(each => each.to_foot - each.from_foot)
}

// Each shortfall's week and amount.
pub fn short_weeks(made: Plan) -> List<(Int, Int)> {
  made.shortfalls.map(each => (each.week, each.amount))
}
