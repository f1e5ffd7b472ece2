// What a sowing could do for one short week of one draft.

import ./request { max_number }
import ./spots { Lengths }
import ./store { Store }
import ./supply { Supply }
import ./timings { Timing }

pub data Prospect {
  // A shorter planting wouldn't help the week, because earlier weeks would use all that it gives.
  shortest: Int,
  lengths: Lengths,
}

// Returns none if no planting of up to `most_feet` would make the week less short.
pub fn find_prospect(
  supply: Supply,
  timing: Timing,
  week: Int,
  min_feet: Int,
  most_feet: Int,
) -> Prospect? {
  store = supply.store else return Prospect {
    shortest: min_feet,
    lengths: Lengths.new(timing, supply.unmet, week, min_feet),
  }

  // This length stands for all those that no bed could take.
  too_long = max(most_feet + 1, min_feet)
  at_best = store.unmet_with(timing, too_long)
  if at_best[week] == supply.unmet[week] { return none }

  shortest = least_enough(
    min_feet,
    too_long,
    feet => store.unmet_with(timing, feet)[week] < supply.unmet[week],
  )
  one_week =
    least_enough(shortest, too_long, feet => store.unmet_with(timing, feet)[week] == at_best[week])
  all_weeks = least_enough(one_week, too_long, feet => store.unmet_with(timing, feet) == at_best)
  Prospect { shortest, lengths: Lengths { one_week, all_weeks } }
}

// Nothing that's picked before the week that this returns can help `week`, even by sparing stock.
pub fn first_helpful_week(supply: Supply, week: Int) -> Int {
  store = supply.store else return week
  least_enough(
    0,
    week,
    last => store.unmet_with(glut_until(last), max_number)[week] < supply.unmet[week],
  )
}

// A sowing that gives all that a foot can, in every week up to this one.
fn glut_until(last: Int) -> Timing {
  Timing {
    sow_week: 0,
    harvest_week: 0,
    clear_week: last + 1,
    yields: List.filled(last + 1, max_number),
  }
}

// Finds the smallest number from `least` to `most` that's enough, or else `most`.
fn least_enough(least: Int, most: Int, is_enough: fn(Int) -> Bool) -> Int {
  // It's usually one of the ends.
  if least == most or is_enough(least) { return least }
  if not is_enough(most - 1) { return most }

  var too_small = least, enough = most - 1
  while enough - too_small > 1 {
    middle = (too_small + enough) / 2
    if is_enough(middle) { enough = middle } else { too_small = middle }
  }

  enough
}
