// New plantings that neither a week's demand nor a following crop needs.

import ./bed_map { BedMap }
import ./planting { Planting }
import ./request { Demand }
import ./rules { rotates_from }
import ./shortfalls { picked, planned_harvest }

// Striking this planting alone from the plan would make a shortfall appear or grow.
spec fn feeds_a_week(demands: [Demand], beds: [BedMap], planting: Planting) -> Bool {
  any demand in demands {
    any week, wanted in demand.weekly {
      missing = wanted - planned_harvest(beds, demand.crop, week)
      missing + picked(planting, demand.crop, week) > max(missing, 0)
    }
  }
}

// Something that's sown later on this planting's ground would fail the rotation check without it.
spec fn prepares_ground(bed: [Planting], planting: Planting) -> Bool {
  others = bed.filter(each => each != planting)
  any foot in planting.from_foot..planting.to_foot {
    not rotates_from(others, foot, planting.sow_week)
  }
}

pub spec fn has_nothing_needless(demands: [Demand], beds: [BedMap]) -> Bool {
  every map in beds {
    every planting in map.plantings {
      if planting.is_new {
        feeds_a_week(demands, beds, planting) or prepares_ground(map.plantings, planting)
      }
    }
  }
}
