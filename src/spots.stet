// The stretches of one bed that are worth trying for a sowing.

import ./crops { Occupant }
import ./ground { Ground, Span }
import ./request { Request }
import ./timings { Timing }
import ./waste { added_waste }

// The two lengths that the search tries: one meets the week in hand, and one meets every week that
// the sowing is picked in.
pub data Lengths { one_week: Int, all_weeks: Int }

// `timing` has to give something in `week`.
pub fn Lengths.new(timing: Timing, unmet: [Int], week: Int, min_feet: Int) -> Lengths {
  var all_weeks = min_feet
  for at, amount in timing.yields {
    if amount > 0 {
      all_weeks = max(all_weeks, unmet[timing.harvest_week + at].ceil_div(amount))
    }
  }

  Lengths { one_week: max(unmet[week].ceil_div(timing.yield_in(week)), min_feet), all_weeks }
}

pub data Spot {
  feet: Span,

  // The foot-weeks that a planting here would use and waste.
  cost: F64,
}

pub fn find_spots(
  request: Request,
  ground: Ground,
  newcomer: Occupant,
  lengths: Lengths,
) -> List<Spot> {
  var stretches = List<Span>()
  for opening in ground.openings(newcomer, request.min_feet) {
    add_stretches(edit stretches, opening, lengths.one_week, request.min_feet)
    add_stretches(edit stretches, opening, lengths.all_weeks, request.min_feet)
  }

  weeks = Span { from: newcomer.sow_week, to: newcomer.clear_week }
  season = Span { from: request.this_week, to: request.weeks }
  stretches.map(feet => {
    waste = added_waste(ground, feet, weeks, season, request.min_feet)
    Spot { feet, cost: F64(feet.length() * weeks.length()) + waste }
  })
}

// A planting goes at either end of an opening, or takes all of it if no more than a sliver is
// spare.
fn add_stretches(edit stretches: List<Span>, opening: Span, length: Int, min_feet: Int) {
  spare = opening.length() - length
  if spare < min_feet { stretches.push_unique(opening) }
  if spare > 0 {
    stretches.push_unique(Span { from: opening.from, to: opening.from + length })
    stretches.push_unique(Span { from: opening.to - length, to: opening.to })
  }
}
