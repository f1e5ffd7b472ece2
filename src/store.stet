// One crop's store, reckoned by totals and not by lots, since the search does it very often.

import ./crops { BadAnswer, harvest_of }
import ./planting { Planting }
import ./request { Demand }
import ./timings { Timing }

pub data Store {
  keep_weeks: Int,
  wanted: List<Int>,
  picked: List<i128>,

  // How much of the opening store would still be good in each week, and after the final one.
  opening: List<i128>,
}

pub fn Store.new(demand: Demand, take picked: List<i128>) -> Store {
  opening = opening_by_week(demand)
  Store { keep_weeks: demand.keep_weeks, wanted: demand.weekly, picked, opening }
}

pub fn Store.add(edit self, planting: Planting) fails BadAnswer {
  for week in max(planting.harvest_week, 0)..min(planting.clear_week, @picked.size) {
    @picked[week] += harvest_of(planting, week)
  }
}

// Takes out the harvest of a planting that has been counted.
pub fn Store.remove(edit self, planting: Planting) fails BadAnswer {
  for week in max(planting.harvest_week, 0)..min(planting.clear_week, @picked.size) {
    @picked[week] -= harvest_of(planting, week)
  }
}

// How much of each week's demand the store can't meet.
pub fn Store.unmet(self) -> List<Int> { @unmet_for(@picked) }

// What would be unmet with one more planting, of this many feet.
pub fn Store.unmet_with(self, timing: Timing, feet: Int) -> List<Int> {
  var picked = copy @picked
  for at, amount in timing.yields { picked[timing.harvest_week + at] += amount * feet }
  @unmet_for(picked)
}

fn Store.unmet_for(self, picked: [i128]) -> List<Int> {
  levels = @levels(picked)
  List.filled_by(@wanted.size, week => Int(max(@wanted[week] - levels[week] - picked[week], 0)))
}

// What's in store as each week begins, and after the final one.
//
// That's what the week before didn't use, as far as it can still be good. What can be good is the
// recent pickings, and as much of the opening store as lasts and hasn't had to be used.
pub fn Store.levels(self, picked: [i128]) -> List<i128> {
  var level = @opening[0], lowest = @opening[0], recent: i128 = 0
  var levels = List.filled(@wanted.size + 1, level)
  for week, wanted in @wanted {
    recent += picked[week]
    if week >= @keep_weeks { recent -= picked[week - @keep_weeks] }

    unused = max(level + picked[week] - wanted, 0)
    level = min(unused, recent + min(@opening[week + 1], lowest))
    lowest = min(lowest, level)
    levels[week + 1] = level
  }

  levels
}

fn opening_by_week(demand: Demand) -> List<i128> {
  weeks = demand.weekly.size
  var amounts = List.filled(weeks + 1, i128(0))
  for lot in demand.opening_store { amounts[min(lot.last_good_week, weeks)] += lot.amount }
  for week in reverse 0..weeks { amounts[week] += amounts[week + 1] }
  amounts
}
