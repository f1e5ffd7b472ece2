// The weeks when a plan's harvest falls short of demand.

import ./bed_map { BedMap }
import ./crops { BadAnswer, Crops, Sowing, blames, harvest_of }
import ./planting { Planting, have_length }
import ./request { Demand }

pub data Shortfall {
  crop: Int,
  week: Int,

  // Demand minus harvest, which is at least 1.
  amount: Int,
}

// What the caller says that a planting gives of a crop in a week.
pub spec fn picked(planting: Planting, crop: Int, week: Int) -> Int {
  if planting.crop != crop or not planting.harvest_week <= week < planting.clear_week { return 0 }
  sowing = Sowing { crop: planting.crop, bed: planting.bed, week: planting.sow_week }
  (planting.to_foot - planting.from_foot) * Crops.yield_per_foot(sowing, week)
}

pub spec fn planned_harvest(beds: [BedMap], crop: Int, week: Int) -> Int {
  beds.sum(bed => bed.plantings.sum(planting => picked(planting, crop, week)))
}

// Says that a shortfall is some demand minus its planned harvest.
pub spec fn is_real(shortfall: Shortfall, demands: [Demand], beds: [BedMap]) -> Bool {
  shortfall.amount > 0 and any demand in demands {
    demand.crop == shortfall.crop
      and demand.weekly.get(shortfall.week) is some(wanted)
      and shortfall.amount == wanted - planned_harvest(beds, shortfall.crop, shortfall.week)
  }
}

pub spec fn is_met_or_reported(
  demand: Demand,
  week: Int,
  beds: [BedMap],
  shortfalls: [Shortfall],
) -> Bool {
  wanted = demand.weekly.get(week) else return true
  wanted <= planned_harvest(beds, demand.crop, week)
    or any shortfall in shortfalls { shortfall.crop == demand.crop and shortfall.week == week }
}

// The shortfalls are in the order of the demands, and then by week.
pub spec fn is_by_demand_and_week(shortfalls: [Shortfall], demands: [Demand]) -> Bool {
  every later in 0..shortfalls.size {
    every earlier in 0..later { precedes(shortfalls[earlier], shortfalls[later], demands) }
  }
}

spec fn precedes(a: Shortfall, b: Shortfall, demands: [Demand]) -> Bool {
  if a.crop == b.crop { return a.week < b.week }
  any second in 0..demands.size {
    any first in 0..second {
      demands[first].crop == a.crop and demands[second].crop == b.crop
    }
  }
}

// All that's reported as short of a crop in a week.
pub spec fn reported(shortfalls: [Shortfall], crop: Int, week: Int) -> Int {
  shortfalls.sum(each => if each.crop == crop and each.week == week { each.amount } else { 0 })
}

// A grower who buys in what's reported has just what she wants, unless she grew more.
pub spec fn adds_up(shortfalls: [Shortfall], demand: Demand, beds: [BedMap], week: Int) -> Bool {
  wanted = demand.weekly.get(week) else return true
  reported(shortfalls, demand.crop, week)
    == max(0, wanted - planned_harvest(beds, demand.crop, week))
}

pub spec fn blames_a_bed(answer: BadAnswer, beds: [BedMap], week: Int) -> Bool {
  any map in beds {
    any planting in map.plantings { blames(answer, planting, week) }
  }
}

pub spec fn blames_a_week(answer: BadAnswer, demands: [Demand], beds: [BedMap]) -> Bool {
  any demand in demands {
    any week in 0..demand.weekly.size { blames_a_bed(answer, beds, week) }
  }
}

// Works the shortfalls out from the finished maps, so that they don't rely on the search's totals.
pub fn find_shortfalls(demands: [Demand], beds: [BedMap]) -> List<Shortfall> fails BadAnswer {
  proved require demands.all_distinct(demand => demand.crop)
  claim if succeeds {
    every shortfall in result { is_real(shortfall, demands, beds) }
  }

  claim if succeeds {
    every demand in demands {
      every week in 0..demand.weekly.size { is_met_or_reported(demand, week, beds, result) }
    }
  }

  claim if succeeds { is_by_demand_and_week(result, demands) }
  claim if succeeds and beds.all(map => have_length(map.plantings)) {
    every shortfall in result { planned_harvest(beds, shortfall.crop, shortfall.week) >= 0 }
  }

  claim if succeeds {
    every demand in demands {
      every week in 0..demand.weekly.size { adds_up(result, demand, beds, week) }
    }
  }

  claim if fails answer { blames_a_week(answer, demands, beds) }

  var shortfalls = List<Shortfall>()
  for at, demand in demands {
    invariant is_by_demand_and_week(shortfalls, demands)
    invariant every each in shortfalls {
      any done in 0..at { demands[done].crop == each.crop }
    }

    invariant every done in demands[..at] {
      every week in 0..done.weekly.size { adds_up(shortfalls, done, beds, week) }
    }

    for week, wanted in demand.weekly {
      invariant is_by_demand_and_week(shortfalls, demands)
      invariant every each in shortfalls {
        (each.crop == demand.crop and each.week < week)
          or any done in 0..at { demands[done].crop == each.crop }
      }

      invariant every done in demands[..at] {
        every other in 0..done.weekly.size { adds_up(shortfalls, done, beds, other) }
      }

      invariant every earlier in 0..week { adds_up(shortfalls, demand, beds, earlier) }

      prove reported(shortfalls, demand.crop, week) == 0
      missing = i128(wanted) - total_harvest(beds, demand.crop, week)
      if missing > 0 {
        shortfalls.push(Shortfall { crop: demand.crop, week, amount: Int(missing) })
      }
    }
  }

  shortfalls
}

pub fn total_harvest(beds: [BedMap], crop: Int, week: Int) -> i128 fails BadAnswer {
  claim if succeeds { result == planned_harvest(beds, crop, week) }
  claim if succeeds and beds.all(map => have_length(map.plantings)) { result >= 0 }

  claim if fails answer { blames_a_bed(answer, beds, week) }

  var total: i128 = 0
  for bed in beds { total += bed_harvest(bed.plantings, crop, week) }

  total
}

fn bed_harvest(plantings: [Planting], crop: Int, week: Int) -> i128 fails BadAnswer {
  claim if succeeds {
    result == plantings.sum(planting => picked(planting, crop, week))
  }

  claim if succeeds and have_length(plantings) { result >= 0 }

  claim if fails answer {
    any planting in plantings { blames(answer, planting, week) }
  }

  var total: i128 = 0
  for planting in plantings {
    if planting.crop == crop { total += harvest_of(planting, week) }
  }

  total
}
