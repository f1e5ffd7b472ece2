// How far a partial plan meets one demand.

import ./crops { BadAnswer, blames, harvest_of }
import ./planting { Planting }
import ./request { Demand }
import ./shortfalls { picked }
import ./store { Store }

pub type Supply {
  // How much is still wanted in each week.
  pub readonly unmet: List<Int>,

  // A crop that's only used fresh has none, since a planting only changes the weeks it's picked in.
  pub readonly store: Store?,
}

// The supply before anything is planted.
pub fn Supply.new(demand: Demand) -> Supply {
  if not demand.is_stored() { return Supply { unmet: demand.weekly, store: none } }

  store = Store.new(demand, List.filled(demand.weekly.size, i128(0)))
  Supply { unmet: store.unmet(), store }
}

// Counts the harvest of one more planting of the crop.
pub fn Supply.add(edit self, planting: Planting) fails BadAnswer {
  if edit @store is some(store) {
    store.add(planting)
    @unmet = store.unmet()
  } else {
    subtract_harvest(edit @unmet, planting)
  }
}

spec fn is_less_harvest(after: [Int], before: [Int], planting: Planting) -> Bool {
  after.size == before.size and every week in 0..before.size {
    amount = picked(planting, planting.crop, week)
    amount >= 0 and (before[week] < 0 or after[week] == max(0, before[week] - amount))
  }
}

fn subtract_harvest(edit unmet: [Int], planting: Planting) fails BadAnswer {
  claim if succeeds and planting.from_foot < planting.to_foot {
    is_less_harvest(unmet, old unmet, planting)
  }

  claim if fails answer {
    any week in 0..unmet.size { blames(answer, planting, week) }
  }

  for week in max(planting.harvest_week, 0)..min(planting.clear_week, unmet.size) {
    unmet[week] -= min(unmet[week], harvest_of(planting, week))
  }
}
