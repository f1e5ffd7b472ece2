// New plantings that neither a week's demand nor a following crop needs.

import ./bed_map { BedMap }
import ./crops { BadAnswer, harvest_of }
import ./planting { Planting }
import ./request { Demand }
import ./rules { rotates_from, stretch_passes }
import ./shortfalls { picked, planned_harvest, total_harvest }

// Striking this planting alone from the plan would make a shortfall appear or grow.
spec fn feeds_a_week(demands: [Demand], beds: [BedMap], planting: Planting) -> Bool {
  any demand in demands {
    any week, wanted in demand.weekly {
      missing = wanted - planned_harvest(beds, demand.crop, week)
      missing + picked(planting, demand.crop, week) > max(missing, 0)
    }
  }
}

// Something that's sown later on this planting's ground would fail the rotation check without it.
spec fn prepares_ground(bed: [Planting], planting: Planting) -> Bool {
  others = bed.filter(each => each != planting)
  any foot in planting.from_foot..planting.to_foot {
    not rotates_from(others, foot, planting.sow_week)
  }
}

spec fn would_be_missed(demands: [Demand], beds: [BedMap], planting: Planting) -> Bool {
  feeds_a_week(demands, beds, planting)
    or (beds.get(planting.bed) is some(map) and prepares_ground(map.plantings, planting))
}

pub spec fn has_nothing_needless(demands: [Demand], beds: [BedMap]) -> Bool {
  every map in beds {
    every planting in map.plantings {
      if planting.is_new { would_be_missed(demands, beds, planting) }
    }
  }
}

// Lists new plantings that can all be struck together. Once they're gone, one that only prepared
// their ground may be needless too.
pub fn find_needless(demands: [Demand], take beds: List<BedMap>) -> List<Planting> fails BadAnswer {
  claim if succeeds and result.is_empty() { has_nothing_needless(demands, old beds) }

  added = largest_first(beds)
  var needless = List<Planting>(), left = beds
  for at, planting in added {
    invariant if needless.is_empty() {
      left == old beds and every each in added[..at] { would_be_missed(demands, old beds, each) }
    }

    if is_needed(demands, left, planting) { continue }
    left[planting.bed].plantings.retain(each => each != planting)
    needless.push(planting)
  }

  needless
}

// The new plantings. If either of two could go, striking the larger frees more ground.
fn largest_first(beds: [BedMap]) -> List<Planting> {
  claim every map in beds {
    every each in map.plantings {
      if each.is_new { result.has(each) }
    }
  }

  added = beds.flat_map(map => map.plantings.filter(each => each.is_new))
  added.sorted_by(each => -(each.to_foot - each.from_foot) * (each.clear_week - each.sow_week))
}

fn is_needed(demands: [Demand], beds: [BedMap], planting: Planting) -> Bool fails BadAnswer {
  claim if succeeds { result == would_be_missed(demands, beds, planting) }

  for demand in demands {
    if demand.crop != planting.crop { continue }
    for week, wanted in demand.weekly {
      own = harvest_of(planting, week)
      if own > 0 and total_harvest(beds, demand.crop, week) - own < wanted { return true }
    }
  }

  not stretch_passes(beds[planting.bed].plantings.filter(each => each != planting), planting)
}
