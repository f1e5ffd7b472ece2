// What a plan's beds give by the caller's yields, and what that leaves short, for proofs.

import ./bed_map { BedMap }
import ./crops { BadAnswer, Crops, Sowing, blames }
import ./planting { Planting }
import ./request { Demand }
import ./stock { lacking }

// What the caller says that a planting gives of a crop in a week.
pub spec fn picked(planting: Planting, crop: Int, week: Int) -> Int {
  if planting.crop != crop or not planting.harvest_week <= week < planting.clear_week { return 0 }
  sowing = Sowing { crop: planting.crop, bed: planting.bed, week: planting.sow_week }
  (planting.to_foot - planting.from_foot) * Crops.yield_per_foot(sowing, week)
}

pub spec fn planned_harvest(beds: [BedMap], crop: Int, week: Int) -> Int {
  beds.sum(bed => bed.plantings.sum(planting => picked(planting, crop, week)))
}

// What the plan picks of a demand's crop in each week.
pub spec fn planned_pickings(beds: [BedMap], demand: Demand) -> [Int] {
  opaque

  claim result.size == demand.weekly.size
  claim every week in 0..result.size { result[week] == planned_harvest(beds, demand.crop, week) }

  range_list(0, demand.weekly.size).map(week => planned_harvest(beds, demand.crop, week))
}

// A week's demand minus all that the plan has on hand for it, or 0 if that's enough.
pub spec fn planned_shortfall(beds: [BedMap], demand: Demand, week: Int) -> Int {
  lacking(demand, planned_pickings(beds, demand), week)
}

pub spec fn blames_a_bed(answer: BadAnswer, beds: [BedMap], week: Int) -> Bool {
  any map in beds {
    any planting in map.plantings { blames(answer, planting, week) }
  }
}

pub spec fn blames_a_week(answer: BadAnswer, demands: [Demand], beds: [BedMap]) -> Bool {
  any demand in demands {
    any week in 0..demand.weekly.size { blames_a_bed(answer, beds, week) }
  }
}
