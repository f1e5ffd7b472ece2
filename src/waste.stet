// Estimates how much bare ground a placement spoils by cutting it up, in foot-weeks.
//
// A gap's waste grows with the square root of its length. So one long gap costs less than two short
// ones, and the cheapest place for a planting is against its neighbors in the tightest gap that
// fits.

import ./ground { Ground, Span }

// How much a planting on these free feet and weeks adds to the bed's waste. It's negative if the
// planting fills a gap. Only the weeks of `season` count.
pub fn added_waste(ground: Ground, feet: Span, weeks: Span, season: Span, min_feet: Int) -> F64 {
  counted = Span { from: weeks.from, to: min(weeks.to, season.to) }
  waste_along_bed(ground, feet, counted, min_feet) + waste_over_time(ground, feet, counted, season)
}

fn waste_along_bed(ground: Ground, feet: Span, weeks: Span, min_feet: Int) -> F64 {
  var waste = 0.0, week = weeks.from
  while week < weeks.to {
    (gap, next_change) = gap_around(ground, feet, week)
    until = min(next_change, weeks.to)
    waste += F64(until - week) * cut(gap, feet, length => gap_waste(length, min_feet))
    week = until
  }

  waste
}

// Returns the bare stretch that has these feet in a week, and the next week when the bed changes.
fn gap_around(ground: Ground, feet: Span, week: Int) -> (Span, Int) {
  var gap = Span { from: 0, to: ground.feet }, next_change = Int.max_value()
  for planting in ground.plantings {
    if planting.sow_week > week { next_change = min(next_change, planting.sow_week) }
    if not planting.stands_in(week) { continue }
    next_change = min(next_change, planting.clear_week)
    if planting.to_foot <= feet.from { gap.from = max(gap.from, planting.to_foot) }
    if planting.from_foot >= feet.to { gap.to = min(gap.to, planting.from_foot) }
  }

  (gap, next_change)
}

fn waste_over_time(ground: Ground, feet: Span, weeks: Span, season: Span) -> F64 {
  var waste = 0.0
  for patch in ground.patches {
    covered = min(patch.to, feet.to) - max(patch.from, feet.from)
    if covered <= 0 { continue }
    spell = patch.bare_spell(weeks.from)
    counted = Span { from: max(spell.from, season.from), to: min(spell.to, season.to) }
    waste += F64(covered) * cut(counted, weeks, length => F64(length).sqrt())
  }

  waste
}

// The change in waste when `part` is cut out of `gap`.
fn cut(gap: Span, part: Span, waste: fn(Int) -> F64) -> F64 {
  waste(part.from - gap.from) + waste(gap.to - part.to) - waste(gap.length())
}

// A sliver costs more than sowing it would, so that a planting is stretched to take it in.
fn gap_waste(feet: Int, min_feet: Int) -> F64 {
  penalty = if 0 < feet < min_feet { F64(feet + min_feet) } else { 0.0 }
  F64(feet).sqrt() + penalty
}
