// How far a partial plan meets one demand.

import ./crops { BadAnswer, blames, harvest_of, yield_of, yields_of }
import ./planting { Planting }
import ./request { Demand }
import ./stock { are_amounts, are_lacking, can_be_stocked, fresh_lacks_the_rest, lacking, plus }
import ./store { Store }

pub type Supply {
  // How much is still wanted in each week.
  pub readonly unmet: List<Int>,

  // A crop that's only used fresh has none, since a planting only changes the weeks it's picked in.
  pub readonly store: Store?,
}
  claim if @store is some(store) { store.picked.size == @unmet.size }

// It's what these pickings do for this demand.
pub spec fn Supply.is_for(self, demand: Demand, picked: [Int]) -> Bool {
  are_amounts(picked)
    and picked.size == demand.weekly.size
    and are_lacking(@unmet, demand, picked)
    and if @store is some(store) {
      demand.is_stored() and store.is_of(demand) and store.picked == picked
    } else {
      not demand.is_stored()
    }
}

// `after` is this supply with the harvest of one more planting.
pub spec fn Supply.grows_to(self, after: Supply, planting: Planting) -> Bool {
  opaque
  feet = planting.to_foot - planting.from_foot
  if @store is some(store) {
    yields = yields_of(planting, store.picked.size)
    after.store is some(fuller)
      and are_amounts(yields)
      and fuller.demand == store.demand
      and fuller.picked == plus(store.picked, yields, feet)
      and (not are_amounts(fuller.picked) or are_lacking(after.unmet, fuller.demand, fuller.picked))
  } else {
    after.store is none and is_less_harvest(after.unmet, @unmet, planting)
  }
}

// The supply before anything is planted.
pub fn Supply.new(demand: Demand) -> Supply {
  proved require can_be_stocked(demand)
  spec nothing = demand.weekly.map(_ => 0)
  claim result.is_for(demand, nothing)

  if not demand.is_stored() {
    prove every week, wanted in demand.weekly { wanted == lacking(demand, nothing, week) } by {
      fresh_lacks_the_rest(demand, nothing, week)
    }

    return Supply { unmet: demand.weekly, store: none }
  }

  store = Store.new(demand, List.filled(demand.weekly.size, i128(0)))
  Supply { unmet: store.unmet(), store }
}

// Counts the harvest of one more planting of the crop.
pub fn Supply.add(edit self, planting: Planting) fails BadAnswer {
  claim if succeeds and planting.from_foot < planting.to_foot {
    (old self).grows_to(self, planting)
  }

  claim if fails answer {
    any week in 0..(old @unmet).size { blames(answer, planting, week) }
  }

  if edit @store is some(store) {
    store.add(planting)
    @unmet = store.unmet()
  } else {
    subtract_harvest(edit @unmet, planting)
  }
}

// Whether two supplies of the same demand both have a store, with the same pickings.
pub fn Supply.stores_alike(self, other: Supply) -> Bool {
  @store is some(own) and other.store is some(theirs) and own.picked == theirs.picked
}

spec fn is_less_harvest(after: [Int], before: [Int], planting: Planting) -> Bool {
  after.size == before.size and every week in 0..before.size {
    amount = (planting.to_foot - planting.from_foot) * yield_of(planting, week)
    yield_of(planting, week) >= 0
      and (before[week] < 0 or after[week] == max(0, before[week] - amount))
  }
}

fn subtract_harvest(edit unmet: [Int], planting: Planting) fails BadAnswer {
  claim if succeeds and planting.from_foot < planting.to_foot {
    is_less_harvest(unmet, old unmet, planting)
  }

  claim if fails answer {
    any week in 0..unmet.size { blames(answer, planting, week) }
  }

  for week in max(planting.harvest_week, 0)..min(planting.clear_week, unmet.size) {
    unmet[week] -= min(unmet[week], harvest_of(planting, week))
  }
}

pub proof fn growth_is_counted(
  before: Supply,
  after: Supply,
  planting: Planting,
  demand: Demand,
  picked: [Int],
) {
  require can_be_stocked(demand), before.is_for(demand, picked), before.grows_to(after, planting)
  require planting.from_foot < planting.to_foot

  spec yields = yields_of(planting, demand.weekly.size)
  spec more = plus(picked, yields, planting.to_foot - planting.from_foot)

  claim are_amounts(yields) and after.is_for(demand, more)

  if not demand.is_stored() {
    prove every week in 0..picked.size { after.unmet[week] == lacking(demand, more, week) } by {
      fresh_lacks_the_rest(demand, picked, week)
    }
  }
}
