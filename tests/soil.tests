// Farms whose beds differ in length and in yield, and whose demand takes many of them.

import /beds { Plan, plan }
import /src/crops { Crops, Growth, Occupant, Sowing }
import /src/request { Demand, Request }

data Bed { feet: Int, gives: Int }

// The one crop is sown in week 0, and picked in week 2.
data Grower { beds: List<Bed> }

Grower is Crops {
  fn growth(self, sowing: Sowing) -> Growth? {
    if sowing.week == 0 { Growth { weeks_to_harvest: 2, harvest_weeks: 1 } } else { none }
  }

  fn yield_per_foot(self, sowing: Sowing, _week: Int) -> Int { @beds[sowing.bed].gives }

  fn suits(self, _sowing: Sowing, _history: [Occupant]) -> Bool { true }
}

fn plan_for(beds: [Bed], wanted: Int, keep_weeks: Int = 0, beam_width: Int = 16) -> Plan {
  demands = [Demand { crop: 1, weekly: [0, 0, wanted, 0], keep_weeks }]
  bed_feet = beds.map(bed => bed.feet)
  with Crops = Grower { beds } {
    plan(Request { weeks: 4, bed_feet, demands, min_feet: 5, beam_width })
  }
}

fn Plan.feet_by_bed(self) -> List<Int> {
  @beds.map(map => map.plantings.sum(each => each.to_foot - each.from_foot))
}

test "a large demand goes to the short, good beds, and leaves the long, poor ones bare" {
  (long_beds, long_feet, short_beds, short_feet, wanted) =
    each((50, 50, 50, 20, 2000), (100, 100, 30, 40, 2400))
  poor = List.filled(long_beds, Bed { feet: long_feet, gives: 1 })
  good = List.filled(short_beds, Bed { feet: short_feet, gives: 2 })
  beds = each(poor + good, good + poor)

  made = plan_for(beds, wanted)
  expect made.feet_by_bed() == beds.map(bed => if bed.gives == 2 { bed.feet } else { 0 })
  expect made.shortfalls.is_empty()
}
