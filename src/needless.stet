// New plantings that neither a week's demand nor a following crop needs.

part proofs/needless

import ./bed_map { BedMap }
import ./crops { BadAnswer, blames, yields_of }
import ./harvests {
  blames_a_bed, blames_a_week, picked, planned_harvest, planned_pickings, planned_shortfall,
}
import ./history { is_tidy }
import ./layout { pickings, short }
import ./planting { Planting, have_length }
import ./request { Demand }
import ./rules { is_on, keeps_rotation, passes_with_later_crops, rotates_from, suits_foot }
import ./stock { are_amounts, can_be_stocked, lacking, plus }
import ./store { Store }

// Striking this planting alone from the plan would make a shortfall appear or grow.
spec fn feeds_a_week(demands: [Demand], beds: [BedMap], planting: Planting) -> Bool {
  any demand in demands {
    demand.crop == planting.crop and feeds_demand(demand, beds, planting)
  }
}

pub spec fn feeds_demand(demand: Demand, beds: [BedMap], planting: Planting) -> Bool {
  any week in 0..demand.weekly.size {
    lacking(demand, pickings_without(beds, demand, planting), week)
      > planned_shortfall(beds, demand, week)
  }
}

spec fn pickings_without(beds: [BedMap], demand: Demand, planting: Planting) -> [Int] {
  feet = planting.to_foot - planting.from_foot
  plus(planned_pickings(beds, demand), yields_of(planting, demand.weekly.size), -feet)
}

// Something that's sown later on this planting's ground would fail the rotation check without it.
pub spec fn prepares_ground(bed: [Planting], planting: Planting) -> Bool {
  others = bed.filter(each => each != planting)
  any foot in planting.from_foot..planting.to_foot {
    not rotates_from(others, foot, planting.sow_week)
  }
}

pub spec fn would_be_missed(demands: [Demand], beds: [BedMap], planting: Planting) -> Bool {
  feeds_a_week(demands, beds, planting)
    or (beds.get(planting.bed) is some(map) and prepares_ground(map.plantings, planting))
}

pub spec fn has_nothing_needless(demands: [Demand], beds: [BedMap]) -> Bool {
  every map in beds {
    every planting in map.plantings {
      if planting.is_new { would_be_missed(demands, beds, planting) }
    }
  }
}

pub spec fn without(plantings: [Planting], struck: [Planting]) -> [Planting] {
  plantings.filter(each => not struck.has(each))
}

// With these plantings gone, the rotation still holds, and no week is shorter.
pub spec fn can_be_struck(struck: [Planting], demands: [Demand], beds: [BedMap]) -> Bool {
  left = beds.map(map => without(map.plantings, struck))
  (every plantings in left { keeps_rotation(plantings) }) and every demand in demands {
    every week in 0..demand.weekly.size {
      short(left, demand, week) <= planned_shortfall(beds, demand, week)
    }
  }
}

// Lists new plantings that can all be struck together. Once they're gone, one that only prepared
// their ground may be needless too.
pub fn find_needless(demands: [Demand], take beds: List<BedMap>) -> List<Planting> fails BadAnswer {
  proved require every demand in demands { can_be_stocked(demand) }
  spec is_sane = every bed, map in old beds {
    is_tidy(map.plantings, bed) and keeps_rotation(map.plantings)
  }

  claim if succeeds and is_sane and result.is_empty() { has_nothing_needless(demands, old beds) }
  claim if succeeds and is_sane { can_be_struck(result, demands, old beds) }
  claim if succeeds {
    every each in result { is_new_in(old beds, each) }
  }

  claim if fails answer { blames_a_week(answer, demands, old beds) }

  added = largest_first(beds)
  var stores = List<Store>()
  for at, demand in demands {
    invariant are_stores_of(stores, demands[..at], beds)

    stores.push(fill_store(demand, beds))
  }

  var needless = List<Planting>(), left = beds
  for at, planting in added {
    invariant are_stores_of(stores, demands, left)
    invariant if is_sane and needless.is_empty() {
      left == old beds and every each in added[..at] { would_be_missed(demands, old beds, each) }
    }

    invariant every bed, map in left {
      bed < (old beds).size and every each in map.plantings { (old beds)[bed].plantings.has(each) }
    }

    invariant left.size == (old beds).size and every each in needless { is_new_in(old beds, each) }
    invariant if is_sane {
      every bed, map in left {
        map.plantings == without((old beds)[bed].plantings, needless)
          and is_tidy(map.plantings, bed)
          and keeps_rotation(map.plantings)
      }
    }

    invariant if is_sane {
      every demand in demands {
        every week in 0..demand.weekly.size {
          planned_shortfall(left, demand, week) <= planned_shortfall(old beds, demand, week)
        }
      }
    }

    if is_needed(demands, stores, left, planting) { continue }
    spec before = left
    left[planting.bed].plantings.retain(each => each != planting)
    proof if is_sane {
      if before[planting.bed].plantings.has(planting) {
        prove is_among(before, planting)
        striking_keeps_rotation(before[planting.bed].plantings, planting)
      } else {
        filter_all(before[planting.bed].plantings, each => each != planting)
      }

      striking_keeps_supply(demands, before, left, planting)
      prove every bed in 0..left.size {
        left[bed].plantings == without((old beds)[bed].plantings, needless + [planting])
      } by {
        one_more_is_struck((old beds)[bed].plantings, needless, planting)
      }
    }

    proof other_stores_stay(stores, demands, before, left, planting)
    refill_stores(edit stores, demands, left, planting.crop)
    needless.push(planting)
  }

  prove if is_sane {
    (old beds).map(map => without(map.plantings, needless)) == left.map(map => map.plantings)
  }

  prove every demand in demands {
    pickings(left.map(map => map.plantings), demand) == planned_pickings(left, demand)
  }

  needless
}

pub spec fn is_new_in(beds: [BedMap], planting: Planting) -> Bool {
  planting.is_new and any map in beds { map.plantings.has(planting) }
}

// The new plantings. If either of two could go, striking the larger frees more ground.
fn largest_first(beds: [BedMap]) -> List<Planting> {
  claim every map in beds {
    every each in map.plantings {
      if each.is_new { result.has(each) }
    }
  }

  claim every each in result { is_new_in(beds, each) }

  added = beds.flat_map(map => map.plantings.filter(each => each.is_new))
  added.sorted_by(each => -(each.to_foot - each.from_foot) * (each.clear_week - each.sow_week))
}

// A crop that doesn't keep gets a store too, from which each week's surplus spoils at once.
fn fill_store(demand: Demand, beds: [BedMap]) -> Store fails BadAnswer {
  proved require can_be_stocked(demand)
  claim if succeeds { is_store_of(result, demand, beds) }
  claim if fails answer {
    any week in 0..demand.weekly.size { blames_a_bed(answer, beds, week) }
  }

  var store = Store.new(demand, List.filled(demand.weekly.size, i128(0)))
  for bed, map in beds {
    invariant every done in beds[..bed] { yield_amounts(done.plantings, demand) }

    for at, planting in map.plantings {
      invariant store.is_of(demand) and yield_amounts(map.plantings[..at], demand)
      invariant every week, amount in store.picked {
        amount
          == planned_harvest(beds[..bed], demand.crop, week)
            + map.plantings[..at].sum(each => picked(each, demand.crop, week))
      }

      if planting.crop == demand.crop { store.add(planting) }
    }
  }

  store
}

// Brings the stores up to date, once a planting of this crop has been struck from the beds.
fn refill_stores(edit stores: [Store], demands: [Demand], beds: [BedMap], crop: Int)
    fails BadAnswer {
  proved require every demand in demands { can_be_stocked(demand) }
  spec is_sane = (old stores).size == demands.size and every at, demand in demands {
    demand.crop == crop or is_store_of((old stores)[at], demand, beds)
  }

  claim if succeeds and is_sane { are_stores_of(stores, demands, beds) }
  claim if fails answer { blames_a_week(answer, demands, beds) }

  for at, demand in demands {
    invariant if is_sane {
      every other, each in demands {
        if other < at or each.crop != crop { is_store_of(stores[other], each, beds) }
      }
    }

    if demand.crop == crop { stores[at] = fill_store(demand, beds) }
  }
}

spec fn is_among(beds: [BedMap], planting: Planting) -> Bool {
  beds.all(map => have_length(map.plantings)) and any map in beds { map.plantings.has(planting) }
}

fn is_needed(demands: [Demand], stores: [Store], beds: [BedMap], planting: Planting) -> Bool
    fails BadAnswer {
  spec is_sane = are_stores_of(stores, demands, beds)

  claim if succeeds and is_sane and is_among(beds, planting) {
    result == would_be_missed(demands, beds, planting)
  }

  claim if is_sane and fails answer {
    any demand in demands {
      any week in 0..demand.weekly.size { blames(answer, planting, week) }
    }
  }

  for at, demand in demands {
    invariant if is_sane and is_among(beds, planting) {
      not feeds_a_week(demands[..at], beds, planting)
    }

    if demand.crop != planting.crop { continue }
    proof if is_sane and is_among(beds, planting) {
      store_has_the_planting(stores[at], demand, beds, planting)
    }

    if feeds(stores[at], planting) { return true }
  }

  others = beds[planting.bed].plantings.filter(each => each != planting)
  not passes_with_later_crops(others, planting)
}

// Whether some week would be short, or shorter, without this planting of the store's crop.
fn feeds(store: Store, planting: Planting) -> Bool fails BadAnswer {
  spec weeks = store.picked.size
  spec feet = planting.to_foot - planting.from_foot
  spec rest = plus(store.picked, yields_of(planting, weeks), -feet)

  claim if succeeds and are_amounts(store.picked) and are_amounts(rest) {
    result == any week in 0..weeks {
      lacking(store.demand, rest, week) > lacking(store.demand, store.picked, week)
    }
  }

  claim if fails answer {
    any week in 0..weeks { blames(answer, planting, week) }
  }

  var smaller = copy store
  smaller.remove(planting)
  (unmet, unmet_after) = (store.unmet(), smaller.unmet())
  any week in 0..unmet.size { unmet_after[week] > unmet[week] }
}
