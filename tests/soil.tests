// Farms whose beds differ in length and in yield, and whose demand takes many of them.

import random
import /beds { Plan, plan }
import /src/crops { Crops, Growth, Occupant, Sowing }
import /src/request { Demand, Request }
import ./plans { total_feet }

data Bed { feet: Int, gives: Int }

// The one crop is sown in week 0, and picked in week 2.
data Grower { beds: List<Bed> }

Grower is Crops {
  fn growth(self, sowing: Sowing) -> Growth? {
    if sowing.week == 0 { Growth { weeks_to_harvest: 2, harvest_weeks: 1 } } else { none }
  }

  fn yield_per_foot(self, sowing: Sowing, _week: Int) -> Int { @beds[sowing.bed].gives }

  fn suits(self, _sowing: Sowing, _history: [Occupant]) -> Bool { true }
}

fn plan_for(beds: [Bed], wanted: Int, keep_weeks: Int = 0, beam_width: Int = 16) -> Plan {
  demands = [Demand { crop: 1, weekly: [0, 0, wanted, 0], keep_weeks }]
  bed_feet = beds.map(bed => bed.feet)
  with Crops = Grower { beds } {
    plan(Request { weeks: 4, bed_feet, demands, min_feet: 5, beam_width })
  }
}

fn Plan.feet_by_bed(self) -> List<Int> { @beds.map(map => total_feet(map.plantings)) }

test "a large demand goes to the short, good beds, and leaves the long, poor ones bare" {
  (long_beds, long_feet, short_beds, short_feet, wanted) =
    each((50, 50, 50, 20, 2000), (100, 100, 30, 40, 2400))
  poor = List.filled(long_beds, Bed { feet: long_feet, gives: 1 })
  good = List.filled(short_beds, Bed { feet: short_feet, gives: 2 })
  beds = each(poor + good, good + poor)

  made = plan_for(beds, wanted)
  expect made.feet_by_bed() == beds.map(bed => if bed.gives == 2 { bed.feet } else { 0 })
  expect made.shortfalls.is_empty()
}

// Up to four kinds of bed, of any lengths and in any order.
fn random_beds(edit rng: random.Rng) -> List<Bed> {
  var beds = List<Bed>()
  for gives in 1..=2 + rng.below(3) {
    (count, shortest, spread) = (1 + rng.below(25), 15 + rng.below(86), 1 + 9 * rng.below(2))
    for _ in 0..count { beds.push(Bed { feet: shortest + rng.below(spread), gives }) }
  }

  rng.shuffle(edit beds)
  beds
}

test "a demand that the best beds would just meet takes no more feet than theirs" (seed: u32) {
  var rng = random.new(seed)
  beds = random_beds(edit rng)
  best = copy beds.sorted_by(bed => -bed.gives)[..1 + rng.below(beds.size)]
  wanted = best.sum(bed => bed.feet * bed.gives)

  made = plan_for(beds, wanted, keep_weeks: rng.below(2), beam_width: [1, 4, 16][rng.below(3)])
  expect made.shortfalls.is_empty()

  // The last planting may be stretched to take in a sliver, or so as not to be one.
  expect made.feet_by_bed().sum() < best.sum(bed => bed.feet) + 5
}

// The crop is picked in week 5. An early sowing gives 3 a foot, and a late one 2 in half the time.
data EarlyOrLate {}

EarlyOrLate is Crops {
  fn growth(self, sowing: Sowing) -> Growth? {
    if sowing.week != 0 and sowing.week != 3 { return none }
    Growth { weeks_to_harvest: 5 - sowing.week, harvest_weeks: 1 }
  }

  fn yield_per_foot(self, sowing: Sowing, _week: Int) -> Int {
    if sowing.week == 0 { 3 } else { 2 }
  }

  fn suits(self, _sowing: Sowing, _history: [Occupant]) -> Bool { true }
}

test "sparing ground never leaves a large demand short" with Crops = EarlyOrLate {} {
  demands = [Demand { crop: 1, weekly: [0, 0, 0, 0, 0, each(2400, 3000, 3600)] }]
  made = plan(Request { weeks: 6, bed_feet: List.filled(60, 20), demands, min_feet: 5 })
  expect made.shortfalls.is_empty()
}
