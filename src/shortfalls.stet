// The weeks when a plan's harvest falls short of demand.

import ./bed_map { BedMap }
import ./crops { BadAnswer, Crops, Sowing, harvest_of }
import ./planting { Planting }
import ./request { Demand }

pub data Shortfall {
  crop: Int,
  week: Int,

  // Demand minus harvest, which is at least 1.
  amount: Int,
}

// What the caller says that a planting gives of a crop in a week.
pub spec fn picked(planting: Planting, crop: Int, week: Int) -> Int {
  if planting.crop != crop or not planting.harvest_week <= week < planting.clear_week { return 0 }
  sowing = Sowing { crop: planting.crop, bed: planting.bed, week: planting.sow_week }
  (planting.to_foot - planting.from_foot) * Crops.yield_per_foot(sowing, week)
}

pub spec fn planned_harvest(beds: [BedMap], crop: Int, week: Int) -> Int {
  beds.sum(bed => bed.plantings.sum(planting => picked(planting, crop, week)))
}

// Says that a shortfall is some demand minus its planned harvest.
pub spec fn is_real(shortfall: Shortfall, demands: [Demand], beds: [BedMap]) -> Bool {
  shortfall.amount > 0 and any demand in demands {
    demand.crop == shortfall.crop
      and demand.weekly.get(shortfall.week) is some(wanted)
      and shortfall.amount == wanted - planned_harvest(beds, shortfall.crop, shortfall.week)
  }
}

pub spec fn is_met_or_reported(
  demand: Demand,
  week: Int,
  beds: [BedMap],
  shortfalls: [Shortfall],
) -> Bool {
  wanted = demand.weekly.get(week) else return true
  wanted <= planned_harvest(beds, demand.crop, week)
    or any shortfall in shortfalls { shortfall.crop == demand.crop and shortfall.week == week }
}

// Works the shortfalls out from the finished maps, so that they don't rely on the search's totals.
pub fn find_shortfalls(demands: [Demand], beds: [BedMap]) -> List<Shortfall> fails BadAnswer {
  claim if succeeds {
    every shortfall in result { is_real(shortfall, demands, beds) }
  }

  claim if succeeds {
    every demand in demands {
      every week in 0..demand.weekly.size { is_met_or_reported(demand, week, beds, result) }
    }
  }

  var shortfalls = List<Shortfall>()
  for demand in demands {
    for week, wanted in demand.weekly {
      missing = i128(wanted) - total_harvest(beds, demand.crop, week)
      if missing > 0 {
        shortfalls.push(Shortfall { crop: demand.crop, week, amount: Int(missing) })
      }
    }
  }

  shortfalls
}

pub fn total_harvest(beds: [BedMap], crop: Int, week: Int) -> i128 fails BadAnswer {
  claim if succeeds { result == planned_harvest(beds, crop, week) }

  var total: i128 = 0
  for bed in beds { total += bed_harvest(bed.plantings, crop, week) }

  total
}

fn bed_harvest(plantings: [Planting], crop: Int, week: Int) -> i128 fails BadAnswer {
  claim if succeeds {
    result == plantings.sum(planting => picked(planting, crop, week))
  }

  var total: i128 = 0
  for planting in plantings {
    if planting.crop == crop { total += harvest_of(planting, week) }
  }

  total
}
