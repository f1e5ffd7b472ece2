// What a sowing could do for one short week of one draft.

import ./spots { Lengths }
import ./store { Store }
import ./supply { Supply }
import ./timings { Timing }

pub data Prospect {
  // A shorter planting wouldn't help the week, because earlier weeks would use all that it gives.
  shortest: Int,
  lengths: Lengths,
}

// Returns none if no planting of up to `most_feet` would make the week less short.
pub fn find_prospect(
  supply: Supply,
  timing: Timing,
  week: Int,
  min_feet: Int,
  most_feet: Int,
) -> Prospect? {
  store = supply.store else return Prospect {
    shortest: min_feet,
    lengths: Lengths.new(timing, supply.unmet, week, min_feet),
  }

  // This length stands for all those that no bed could take.
  too_long = max(most_feet + 1, min_feet)
  at_best = store.unmet_with(timing, too_long)
  if at_best[week] == supply.unmet[week] { return none }

  shortest = least_feet(
    min_feet,
    too_long,
    feet => store.unmet_with(timing, feet)[week] < supply.unmet[week],
  )
  one_week =
    least_feet(shortest, too_long, feet => store.unmet_with(timing, feet)[week] == at_best[week])
  all_weeks = least_feet(one_week, too_long, feet => store.unmet_with(timing, feet) == at_best)
  Prospect { shortest, lengths: Lengths { one_week, all_weeks } }
}

// Finds the shortest length from `least` to `most` that's enough. `most` has to be.
fn least_feet(least: Int, most: Int, is_enough: fn(Int) -> Bool) -> Int {
  if is_enough(least) { return least }

  var too_short = least, enough = most
  while enough - too_short > 1 {
    middle = (too_short + enough) / 2
    if is_enough(middle) { enough = middle } else { too_short = middle }
  }

  enough
}
