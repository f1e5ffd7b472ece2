// Why striking a needless planting keeps the rotation, and leaves no week shorter, and why the
// stores that decide it stay true to the beds.

part of needless

proof fn history_ignores(bed: [Planting], struck: Planting, foot: Int, week: Int) {
  require not is_on(struck, foot) or struck.sow_week >= week
  claim bed
      .filter(each => each != struck)
      .filter(each => is_on(each, foot) and each.sow_week < week)
    == bed.filter(each => is_on(each, foot) and each.sow_week < week)

  if bed.size > 0 { history_ignores(bed[..bed.size - 1], struck, foot, week) }
}

proof fn striking_keeps_rotation(bed: [Planting], struck: Planting) {
  require keeps_rotation(bed), not prepares_ground(bed, struck)
  claim keeps_rotation(bed.filter(each => each != struck))

  others = bed.filter(each => each != struck)
  prove every planting in others {
    every foot: Int {
      if not is_on(struck, foot) or struck.sow_week >= planting.sow_week {
        suits_foot(others, planting, foot) == suits_foot(bed, planting, foot)
      }
    }
  } by {
    history_ignores(bed, struck, foot, planting.sow_week)
  }
}

pub proof fn striking_takes_one_harvest(
  plantings: [Planting],
  bed: Int,
  struck: Planting,
  crop: Int,
  week: Int,
) {
  require is_tidy(plantings, bed)
  claim plantings.filter(each => each != struck).sum(each => picked(each, crop, week))
    == plantings.sum(each => picked(each, crop, week))
      - if plantings.has(struck) { picked(struck, crop, week) } else { 0 }

  if plantings.size > 0 {
    striking_takes_one_harvest(plantings[..plantings.size - 1], bed, struck, crop, week)
  }
}

proof fn one_more_is_struck(plantings: [Planting], needless: [Planting], struck: Planting) {
  claim without(plantings, needless + [struck])
    == without(plantings, needless).filter(each => each != struck)

  if plantings.size > 0 {
    one_more_is_struck(plantings[..plantings.size - 1], needless, struck)
  }
}

proof fn striking_keeps_supply(
  demands: [Demand],
  before: [BedMap],
  after: [BedMap],
  struck: Planting,
) {
  require 0 <= struck.bed < before.size, after.size == before.size
  require is_tidy(before[struck.bed].plantings, struck.bed),
    not (before[struck.bed].plantings.has(struck) and feeds_a_week(demands, before, struck))
  require after[struck.bed].plantings == before[struck.bed].plantings.filter(each => each != struck)
  require every bed in 0..before.size {
    bed == struck.bed or after[bed].plantings == before[bed].plantings
  }

  claim every demand in demands {
    every week in 0..demand.weekly.size {
      planned_shortfall(after, demand, week) <= planned_shortfall(before, demand, week)
    }
  } by {
    striking_takes_its_pickings(before, after, struck, demand)
  }
}

proof fn striking_takes_its_pickings(
  before: [BedMap],
  after: [BedMap],
  struck: Planting,
  demand: Demand,
) {
  require 0 <= struck.bed < before.size, after.size == before.size

  spec bed = before[struck.bed].plantings

  require is_tidy(bed, struck.bed),
    after[struck.bed].plantings == bed.filter(each => each != struck)
  require every other in 0..before.size {
    other == struck.bed or after[other].plantings == before[other].plantings
  }

  claim planned_pickings(after, demand)
    == if bed.has(struck) and struck.crop == demand.crop {
      pickings_without(before, demand, struck)
    } else {
      planned_pickings(before, demand)
    }

  prove every week in 0..demand.weekly.size {
    planned_harvest(before, demand.crop, week) - planned_harvest(after, demand.crop, week)
      == if bed.has(struck) { picked(struck, demand.crop, week) } else { 0 }
  } by {
    striking_takes_one_harvest(bed, struck.bed, struck, demand.crop, week)
  }
}

// The store has what the beds give of the demand's crop, and none of those yields is negative.
spec fn is_store_of(store: Store, demand: Demand, beds: [BedMap]) -> Bool {
  store.is_of(demand) and has_harvest_of(store.picked, demand, beds)
}

spec fn has_harvest_of(amounts: [Int], demand: Demand, beds: [BedMap]) -> Bool {
  opaque
  amounts == planned_pickings(beds, demand)
    and every map in beds { yield_amounts(map.plantings, demand) }
}

spec fn yield_amounts(plantings: [Planting], demand: Demand) -> Bool {
  every each in plantings {
    if each.crop == demand.crop { are_amounts(yields_of(each, demand.weekly.size)) }
  }
}

spec fn are_stores_of(stores: [Store], demands: [Demand], beds: [BedMap]) -> Bool {
  stores.size == demands.size
    and every at, demand in demands { is_store_of(stores[at], demand, beds) }
}

proof fn store_has_the_planting(store: Store, demand: Demand, beds: [BedMap], planting: Planting) {
  require is_store_of(store, demand, beds), is_among(beds, planting), planting.crop == demand.crop
  claim store.picked == planned_pickings(beds, demand)
  claim are_amounts(store.picked) and are_amounts(pickings_without(beds, demand, planting))

  prove every map in beds {
    every each in map.plantings {
      every week in 0..demand.weekly.size { picked(each, demand.crop, week) >= 0 }
    }
  }
}

proof fn other_harvests_stay(plantings: [Planting], struck: Planting, crop: Int, week: Int) {
  require struck.crop != crop
  claim plantings.filter(each => each != struck).sum(each => picked(each, crop, week))
    == plantings.sum(each => picked(each, crop, week))

  if plantings.size > 0 {
    other_harvests_stay(plantings[..plantings.size - 1], struck, crop, week)
  }
}

proof fn other_stores_stay(
  stores: [Store],
  demands: [Demand],
  before: [BedMap],
  after: [BedMap],
  struck: Planting,
) {
  require are_stores_of(stores, demands, before),
    0 <= struck.bed < before.size,
    after.size == before.size
  require after[struck.bed].plantings == before[struck.bed].plantings.filter(each => each != struck)
  require every bed in 0..before.size {
    bed == struck.bed or after[bed].plantings == before[bed].plantings
  }

  claim every at, demand in demands {
    if demand.crop != struck.crop { is_store_of(stores[at], demand, after) }
  } by {
    prove every week in 0..demand.weekly.size {
      planned_harvest(after, demand.crop, week) == planned_harvest(before, demand.crop, week)
    } by {
      other_harvests_stay(before[struck.bed].plantings, struck, demand.crop, week)
    }
  }
}
