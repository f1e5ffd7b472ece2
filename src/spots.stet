// The stretches of one bed that are worth trying for a sowing.

import ./crops { Occupant }
import ./ground { Ground, Span }
import ./history { is_tidy }
import ./request { Request }
import ./timings { Timing }
import ./waste { added_waste }

// The two lengths that the search tries: one meets the week in hand, and one meets every week that
// the sowing can help.
pub data Lengths { one_week: Int, all_weeks: Int }

// `timing` has to give something in `week`.
pub fn Lengths.new(timing: Timing, unmet: [Int], week: Int, min_feet: Int) -> Lengths {
  claim result.one_week >= min_feet and result.all_weeks >= min_feet

  var all_weeks = min_feet
  for at, amount in timing.yields {
    if amount > 0 {
      all_weeks = max(all_weeks, unmet[timing.harvest_week + at].ceil_div(amount))
    }
  }

  Lengths { one_week: max(unmet[week].ceil_div(timing.yield_in(week)), min_feet), all_weeks }
}

pub data Spot {
  feet: Span,

  // The foot-weeks that a planting here would use and waste.
  cost: F64,
}

pub fn Spot.new(request: Request, ground: Ground, newcomer: Occupant, feet: Span) -> Spot {
  weeks = Span { from: newcomer.sow_week, to: newcomer.clear_week }
  season = Span { from: request.this_week, to: request.weeks }
  waste = added_waste(ground, feet, weeks, season, request.min_feet)
  Spot { feet, cost: F64(feet.length() * weeks.length()) + waste }
}

// The newcomer fits each of these, and there are none only if it fits nowhere.
pub spec fn are_spots(spots: [Spot], ground: Ground, newcomer: Occupant, min_feet: Int) -> Bool {
  (spots.size > 0 or ground.has_no_room(newcomer, min_feet))
    and every spot in spots { ground.is_opening(spot.feet, newcomer, min_feet) }
}

pub fn find_spots(
  request: Request,
  ground: Ground,
  newcomer: Occupant,
  lengths: Lengths,
) -> List<Spot> {
  spec is_sane = is_tidy(ground.sown, ground.bed)
    and newcomer.sow_week < newcomer.clear_week
    and 1 <= request.min_feet <= min(lengths.one_week, lengths.all_weeks)

  claim if is_sane { are_spots(result, ground, newcomer, request.min_feet) }

  var stretches = List<Span>()
  for at, opening in ground.openings(newcomer, request.min_feet) {
    invariant if is_sane {
      (at == 0 or stretches.size > 0)
        and every span in stretches { ground.is_opening(span, newcomer, request.min_feet) }
    }

    add_stretches(edit stretches, opening, lengths.one_week, request.min_feet)
    add_stretches(edit stretches, opening, lengths.all_weeks, request.min_feet)
  }

  stretches.map(feet => Spot.new(request, ground, newcomer, feet))
}

// A planting goes at either end of an opening, or takes all of it if no more than a sliver is
// spare.
fn add_stretches(edit stretches: List<Span>, opening: Span, length: Int, min_feet: Int) {
  claim if min_feet >= 1 { stretches.size > 0 }
  claim every span in stretches {
    (old stretches).has(span)
      or span == opening
      or (opening.from <= span.from and span.to <= opening.to and span.to - span.from == length)
  }

  spare = opening.length() - length
  if spare < min_feet { stretches.push_unique(opening) }
  if spare > 0 {
    stretches.push_unique(Span { from: opening.from, to: opening.from + length })
    stretches.push_unique(Span { from: opening.to - length, to: opening.to })
  }
}
