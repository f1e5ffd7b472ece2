// A plan's harvest, and the weeks when all that's on hand falls short of demand.

import ./bed_map { BedMap }
import ./crops { BadAnswer, blames, harvest_of }
import ./harvests { blames_a_bed, picked, planned_harvest, planned_pickings, planned_shortfall }
import ./planting { Planting, have_length }
import ./request { Demand }
import ./stock { amount_in, are_amounts }
import ./store_record { StoreRecord, show_what_is_used }

pub data Shortfall {
  crop: Int,
  week: Int,

  // Demand minus what's used, which is at least 1.
  amount: Int,
}

// Says that a shortfall is some demand minus all that's on hand for it.
pub spec fn is_real(shortfall: Shortfall, demands: [Demand], beds: [BedMap]) -> Bool {
  shortfall.amount > 0 and any demand in demands {
    demand.crop == shortfall.crop
      and 0 <= shortfall.week < demand.weekly.size
      and shortfall.amount == planned_shortfall(beds, demand, shortfall.week)
  }
}

pub spec fn is_met_or_reported(
  demand: Demand,
  week: Int,
  beds: [BedMap],
  shortfalls: [Shortfall],
) -> Bool {
  planned_shortfall(beds, demand, week) == 0
    or any shortfall in shortfalls { shortfall.crop == demand.crop and shortfall.week == week }
}

// The shortfalls are in the order of the demands, and then by week.
pub spec fn is_by_demand_and_week(shortfalls: [Shortfall], demands: [Demand]) -> Bool {
  every later in 0..shortfalls.size {
    every earlier in 0..later { precedes(shortfalls[earlier], shortfalls[later], demands) }
  }
}

spec fn precedes(a: Shortfall, b: Shortfall, demands: [Demand]) -> Bool {
  if a.crop == b.crop { return a.week < b.week }
  any second in 0..demands.size {
    any first in 0..second {
      demands[first].crop == a.crop and demands[second].crop == b.crop
    }
  }
}

// All that's reported as short of a crop in a week.
pub spec fn reported(shortfalls: [Shortfall], crop: Int, week: Int) -> Int {
  shortfalls.sum(each => if each.crop == crop and each.week == week { each.amount } else { 0 })
}

// A grower who buys in what's reported has just what she wants, unless she grew more.
pub spec fn adds_up(shortfalls: [Shortfall], demand: Demand, beds: [BedMap], week: Int) -> Bool {
  reported(shortfalls, demand.crop, week) == planned_shortfall(beds, demand, week)
}

// Each week's shortfall is what its record leaves of the demand.
pub spec fn follow_from(shortfalls: [Shortfall], demands: [Demand], stores: [StoreRecord]) -> Bool {
  every at, demand in demands {
    every week in 0..demand.weekly.size {
      reported(shortfalls, demand.crop, week) == left_short(stores, at, demand, week)
    }
  }
}

spec fn left_short(stores: [StoreRecord], at: Int, demand: Demand, week: Int) -> Int {
  record = stores.get(at) else return 0
  max(0, amount_in(demand.weekly, week) - (record.weeks.get(week)?.used else 0))
}

// `stores` are the records of `beds`.
pub fn find_shortfalls(
  demands: [Demand],
  stores: [StoreRecord],
  beds: ProofOnly<List<BedMap>>,
) -> List<Shortfall> uses nothing {
  proved require demands.all_distinct(demand => demand.crop)
  spec is_sane = show_what_is_used(stores, demands, beds)

  claim if is_sane {
    every shortfall in result { is_real(shortfall, demands, beds) }
  }

  claim if is_sane {
    every demand in demands {
      every week in 0..demand.weekly.size { is_met_or_reported(demand, week, beds, result) }
    }
  }

  claim follow_from(result, demands, stores)
  claim is_by_demand_and_week(result, demands)
  claim if is_sane {
    every demand in demands {
      every week in 0..demand.weekly.size { adds_up(result, demand, beds, week) }
    }
  }

  var shortfalls = List<Shortfall>()
  for at, demand in demands {
    for week, wanted in demand.weekly {
      invariant every each in shortfalls {
        (each.crop == demand.crop and each.week < week)
          or any done in 0..at { demands[done].crop == each.crop }
      }

      invariant follow_from(shortfalls, demands[..at], stores)
      invariant every earlier in 0..week {
        reported(shortfalls, demand.crop, earlier) == left_short(stores, at, demand, earlier)
      }

      amount = wanted - stores[at].weeks[week].used
      if amount > 0 {
        shortfalls.push(Shortfall { crop: demand.crop, week, amount })
      }
    }
  }

  shortfalls
}

pub fn weekly_harvest(beds: [BedMap], demand: Demand) -> List<i128> fails BadAnswer {
  claim if succeeds { result == planned_pickings(beds, demand) }
  claim if succeeds and beds.all(map => have_length(map.plantings)) {
    are_amounts(result) and every week in 0..demand.weekly.size {
      every map in beds {
        every planting in map.plantings {
          picked(planting, demand.crop, week) <= planned_harvest(beds, demand.crop, week)
        }
      }
    }
  }

  claim if fails answer {
    any week in 0..demand.weekly.size { blames_a_bed(answer, beds, week) }
  }

  var amounts = List.filled(demand.weekly.size, i128(0))
  for at, map in beds {
    invariant if beds.all(each => have_length(each.plantings)) {
      every week, amount in amounts {
        amount >= 0 and every done in beds[..at] {
          every planting in done.plantings { picked(planting, demand.crop, week) <= amount }
        }
      }
    }

    add_harvest(edit amounts, map.plantings, demand.crop)
  }

  amounts
}

// Adds what these plantings give of a crop to each week's amount.
fn add_harvest(edit amounts: [i128], plantings: [Planting], crop: Int) fails BadAnswer {
  claim if succeeds { has_added(amounts, old amounts, plantings, crop) }
  claim if fails answer {
    any week in 0..amounts.size {
      any planting in plantings { blames(answer, planting, week) }
    }
  }

  for at, planting in plantings {
    invariant has_added(amounts, old amounts, plantings[..at], crop)

    if planting.crop != crop { continue }
    for week in max(planting.harvest_week, 0)..min(planting.clear_week, amounts.size) {
      amounts[week] += harvest_of(planting, week)
    }
  }
}

spec fn has_added(after: [Int], before: [Int], plantings: [Planting], crop: Int) -> Bool {
  after.size == before.size and every week in 0..after.size {
    added = after[week] - before[week]
    added == plantings.sum(planting => picked(planting, crop, week))
      and (not have_length(plantings)
        or (added >= 0 and every planting in plantings { picked(planting, crop, week) <= added }))
  }
}

pub fn total_harvest(beds: [BedMap], crop: Int, week: Int) -> i128 fails BadAnswer {
  claim if succeeds { result == planned_harvest(beds, crop, week) }
  claim if succeeds and beds.all(map => have_length(map.plantings)) {
    result >= 0 and every map in beds {
      every planting in map.plantings { picked(planting, crop, week) <= result }
    }
  }

  claim if fails answer { blames_a_bed(answer, beds, week) }

  var total: i128 = 0
  for bed in beds { total += bed_harvest(bed.plantings, crop, week) }

  total
}

fn bed_harvest(plantings: [Planting], crop: Int, week: Int) -> i128 fails BadAnswer {
  claim if succeeds {
    result == plantings.sum(planting => picked(planting, crop, week))
  }

  claim if succeeds and have_length(plantings) {
    result >= 0 and every planting in plantings { picked(planting, crop, week) <= result }
  }

  claim if fails answer {
    any planting in plantings { blames(answer, planting, week) }
  }

  var total: i128 = 0
  for planting in plantings {
    if planting.crop == crop { total += harvest_of(planting, week) }
  }

  total
}
