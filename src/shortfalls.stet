// The weeks when all that's on hand falls short of demand.

import ./bed_map { BedMap }
import ./harvests { planned_shortfall }
import ./request { Demand }
import ./stock { amount_in }
import ./store_record { StoreRecord, show_what_is_used }

pub data Shortfall {
  crop: Int,
  week: Int,

  // Demand minus what's used, which is at least 1.
  amount: Int,
}

// It's a positive amount, of a crop that's in demand, in a week of the season.
pub spec fn is_of_a_demand(shortfall: Shortfall, demands: [Demand]) -> Bool {
  shortfall.amount > 0 and any demand in demands {
    demand.crop == shortfall.crop and 0 <= shortfall.week < demand.weekly.size
  }
}

// The shortfalls are in the order of the demands, and then by week.
pub spec fn is_by_demand_and_week(shortfalls: [Shortfall], demands: [Demand]) -> Bool {
  every later in 0..shortfalls.size {
    every earlier in 0..later { precedes(shortfalls[earlier], shortfalls[later], demands) }
  }
}

spec fn precedes(a: Shortfall, b: Shortfall, demands: [Demand]) -> Bool {
  if a.crop == b.crop { return a.week < b.week }
  any second in 0..demands.size {
    any first in 0..second {
      demands[first].crop == a.crop and demands[second].crop == b.crop
    }
  }
}

// All that's reported as short of a crop in a week.
spec fn reported(shortfalls: [Shortfall], crop: Int, week: Int) -> Int {
  shortfalls.sum(each => if each.crop == crop and each.week == week { each.amount } else { 0 })
}

// A grower who buys in what's reported has just what she wants, unless she grew more.
pub spec fn adds_up(shortfalls: [Shortfall], demand: Demand, beds: [BedMap], week: Int) -> Bool {
  reported(shortfalls, demand.crop, week) == planned_shortfall(beds, demand, week)
}

// Each week's shortfall is what its record leaves of the demand.
spec fn follow_from(shortfalls: [Shortfall], demands: [Demand], stores: [StoreRecord]) -> Bool {
  every at, demand in demands {
    every week in 0..demand.weekly.size {
      reported(shortfalls, demand.crop, week) == left_short(stores, at, demand, week)
    }
  }
}

spec fn left_short(stores: [StoreRecord], at: Int, demand: Demand, week: Int) -> Int {
  record = stores.get(at) else return 0
  max(0, amount_in(demand.weekly, week) - (record.weeks.get(week)?.used else 0))
}

// `stores` are the records of `beds`.
pub fn find_shortfalls(
  demands: [Demand],
  stores: [StoreRecord],
  beds: ProofOnly<List<BedMap>>,
) -> List<Shortfall> uses nothing {
  proved require demands.all_distinct(demand => demand.crop)
  spec is_sane = show_what_is_used(stores, demands, beds)

  claim every shortfall in result { is_of_a_demand(shortfall, demands) }
  claim follow_from(result, demands, stores)
  claim is_by_demand_and_week(result, demands)
  claim if is_sane {
    every demand in demands {
      every week in 0..demand.weekly.size { adds_up(result, demand, beds, week) }
    }
  }

  var shortfalls = List<Shortfall>()
  for at, demand in demands {
    for week, wanted in demand.weekly {
      invariant every each in shortfalls {
        (each.crop == demand.crop and each.week < week)
          or any done in 0..at { demands[done].crop == each.crop }
      }

      invariant every earlier in 0..week {
        reported(shortfalls, demand.crop, earlier) == left_short(stores, at, demand, earlier)
      }

      amount = wanted - stores[at].weeks[week].used
      if amount > 0 {
        shortfalls.push(Shortfall { crop: demand.crop, week, amount })
      }
    }
  }

  shortfalls
}
