// What a sowing could do for one short week of one draft.

import ./request { max_number }
import ./spots { Lengths }
import ./stock {
  amount_in, are_amounts, are_lacking, helps, longer_lacks_no_more, more_lacks_no_more, plus,
}
import ./store { Store }
import ./supply { Supply }
import ./timings { Timing }

pub data Prospect {
  // A shorter planting wouldn't help the week, because earlier weeks would use all that it gives.
  shortest: Int,
  lengths: Lengths,
}

spec fn is_helped(store: Store, timing: Timing, feet: Int, week: Int) -> Bool {
  helps(store.demand, store.picked, timing.by_week(store.picked.size), feet, week)
}

spec fn is_reckoned(supply: Supply, store: Store) -> Bool {
  are_amounts(store.picked) and are_lacking(supply.unmet, store.demand, store.picked)
}

// Returns none if no planting of up to `most_feet` would make the week less short.
pub fn find_prospect(
  supply: Supply,
  timing: Timing,
  week: Int,
  min_feet: Int,
  most_feet: Int,
) -> Prospect? {
  claim if result is some(found) {
    min(found.shortest, min(found.lengths.one_week, found.lengths.all_weeks)) >= min_feet
  }

  claim if supply.store is none { result?.shortest == min_feet }

  // Its shortest planting helps, and no length is passed over if a single foot would help.
  claim if supply.store is some(store)
      and is_reckoned(supply, store)
      and min_feet >= 1
      and are_amounts(timing.by_week(store.picked.size)) {
    (if result is some(found) { is_helped(store, timing, found.shortest, week) } else { true })
      and (result?.shortest == min_feet or not is_helped(store, timing, 1, week))
  }

  store = supply.store else return Prospect {
    shortest: min_feet,
    lengths: Lengths.new(timing, supply.unmet, week, min_feet),
  }

  // This length stands for all those that no bed could take.
  too_long = max(most_feet + 1, min_feet)
  spec yields = timing.by_week(store.picked.size)
  proof if min_feet >= 1 and are_amounts(yields) {
    longer_lacks_no_more(store.demand, store.picked, yields, 1, min_feet, week)
    longer_lacks_no_more(store.demand, store.picked, yields, 1, too_long, week)
  }

  at_best = store.unmet_with(timing, too_long)
  if at_best[week] == supply.unmet[week] { return none }

  shortest = least_enough(
    min_feet,
    too_long,
    feet => store.unmet_with(timing, feet)[week] < supply.unmet[week],
  )
  one_week =
    least_enough(shortest, too_long, feet => store.unmet_with(timing, feet)[week] == at_best[week])
  all_weeks = least_enough(one_week, too_long, feet => store.unmet_with(timing, feet) == at_best)
  Prospect { shortest, lengths: Lengths { one_week, all_weeks } }
}

// Not even a glut in every week before `first` would help `week`.
pub spec fn is_too_early_before(store: Store, first: Int, week: Int) -> Bool {
  first <= 0
    or not helps(
      store.demand,
      store.picked,
      glut_before(first, store.picked.size),
      max_number,
      week,
    )
}

spec fn glut_before(first: Int, weeks: Size) -> [Int] {
  claim result.size == weeks
  claim every week in 0..weeks {
    result[week] == if week < first { max_number } else { 0 }
  }

  range_list(0, weeks).map(week => if week < first { max_number } else { 0 })
}

// Nothing that's picked before the week that this returns can help `week`, even by sparing stock.
pub fn first_helpful_week(supply: Supply, week: Int) -> Int {
  claim if supply.store is some(store) and is_reckoned(supply, store) and week >= 0 {
    is_too_early_before(store, result, week)
  }

  store = supply.store else return week
  least_enough(
    0,
    week,
    last => store.unmet_with(glut_until(last), max_number)[week] < supply.unmet[week],
  )
}

// A sowing that gives all that a foot can, in every week up to this one.
fn glut_until(last: Int) -> Timing {
  claim every weeks: Size { result.by_week(weeks) == glut_before(last + 1, weeks) }

  Timing {
    sow_week: 0,
    harvest_week: 0,
    clear_week: last + 1,
    yields: List.filled(last + 1, max_number),
  }
}

// Finds the smallest number from `least` to `most` that's enough, or else `most`.
fn least_enough(least: Int, most: Int, is_enough: pure fn(Int) -> Bool) -> Int {
  claim if least <= most { least <= result <= most }
  claim if least <= most { result == most or is_enough(result) }
  claim if least <= most {
    result == least or not (is_enough(least) or is_enough(result - 1))
  }

  // It's usually one of the ends.
  if least == most or is_enough(least) { return least }
  if not is_enough(most - 1) { return most }

  var too_small = least, enough = most - 1
  while enough - too_small > 1 {
    invariant is_enough(enough) and not is_enough(too_small)

    middle = (too_small + enough) / 2
    if is_enough(middle) { enough = middle } else { too_small = middle }
  }

  enough
}

pub proof fn early_sowing_is_no_help(store: Store, yields: [Int], first: Int, week: Int) {
  require is_too_early_before(store, first, week), 0 <= week < store.picked.size
  require every each in 0..week + 1 {
    amount_in(yields, each) <= if each < first { max_number } else { 0 }
  }

  claim not helps(store.demand, store.picked, yields, 1, week)

  glut = plus(store.picked, glut_before(first, store.picked.size), max_number)
  more_lacks_no_more(store.demand, plus(store.picked, yields, 1), glut, week)
}
