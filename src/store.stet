// One crop's store, reckoned by totals and not by lots, since the search does it very often.

import ./crops { BadAnswer, blames, harvest_of, yields_of }
import ./planting { Planting }
import ./request { Demand, Lot }
import ./stock {
  are_amounts, are_lacking, can_be_stocked, lowest_stock, next_stock_by_totals, opening_stock,
  picked_between, plus, stock,
}
import ./timings { Timing }

pub type Store {
  pub readonly demand: Frozen<Demand>,
  pub readonly picked: List<i128>,

  // How much of the opening store would still be good in each week, and after the final one.
  opening: List<i128>,
}
  claim can_be_stocked(@demand) and @picked.size == @demand.weekly.size
  claim is_opening_of(@opening, @demand)

spec fn is_opening_of(opening: [Int], demand: Demand) -> Bool {
  opening.size == demand.weekly.size + 1
    and every week, amount in opening { amount == opening_stock(demand, week) }
}

pub spec fn Store.is_of(self, demand: Demand) -> Bool {
  own: Demand = @demand
  own == demand
}

pub fn Store.new(demand: Demand, take picked: List<i128>) -> Store {
  proved require can_be_stocked(demand), picked.size == demand.weekly.size
  claim result.is_of(demand) and result.picked == old picked

  Store { demand: Frozen.of(demand), picked, opening: opening_by_week(demand) }
}

// Counts the harvest of one more planting.
pub fn Store.add(edit self, planting: Planting) fails BadAnswer { @count(planting, 1) }

// Takes out the harvest of a planting that has been counted.
pub fn Store.remove(edit self, planting: Planting) fails BadAnswer { @count(planting, -1) }

fn Store.count(edit self, planting: Planting, sign: Int) fails BadAnswer {
  proved require sign == 1 or sign == -1
  spec yields = yields_of(planting, (old @picked).size)
  spec feet = planting.to_foot - planting.from_foot

  claim @demand == old @demand
  claim if succeeds {
    are_amounts(yields) and @picked == plus(old @picked, yields, sign * feet)
  }

  claim if fails answer {
    any week in 0..@picked.size { blames(answer, planting, week) }
  }

  for week in max(planting.harvest_week, 0)..min(planting.clear_week, @picked.size) {
    @picked[week] += sign * harvest_of(planting, week)
  }
}

// How much of each week's demand the store can't meet.
pub fn Store.unmet(self) -> List<Int> {
  claim result.size == @picked.size
  claim if are_amounts(@picked) { are_lacking(result, @demand, @picked) }

  @unmet_for(@picked)
}

// What would be unmet with one more planting, of this many feet.
pub fn Store.unmet_with(self, timing: Timing, feet: Int) -> List<Int> {
  spec yields = timing.by_week(@picked.size)

  claim result.size == @picked.size
  claim if are_amounts(@picked) and are_amounts(yields) and feet >= 0 {
    are_lacking(result, @demand, plus(@picked, yields, feet))
  }

  var picked = copy @picked
  for at, amount in timing.yields { picked[timing.harvest_week + at] += amount * feet }
  @unmet_for(picked)
}

fn Store.unmet_for(self, picked: [i128]) -> List<Int> {
  claim result.size == @picked.size
  claim if are_amounts(picked) { are_lacking(result, @demand, picked) }

  (wanted, levels) = (@demand.weekly[..], @levels(picked))
  List.filled_by(wanted.size, week => Int(max(wanted[week] - levels[week] - picked[week], 0)))
}

// What's in store as each week begins, and after the final one.
//
// That's what the week before didn't use, as far as it can still be good. What can be good is the
// recent pickings, and as much of the opening store as lasts and hasn't had to be used.
pub fn Store.levels(self, picked: [i128]) -> List<i128> {
  spec demand = @demand

  claim result.size == demand.weekly.size + 1
  claim if are_amounts(picked) {
    every week, level in result { level == stock(demand, picked, week, week) }
  }

  keep_weeks = @demand.keep_weeks
  var level = @opening[0], lowest = @opening[0], recent: i128 = 0
  var levels = List.filled(@opening.size, level)
  for week, wanted in @demand.weekly {
    invariant if are_amounts(picked) {
      level == stock(demand, picked, week, week)
        and lowest == lowest_stock(demand, picked, week)
        and recent == picked_between(picked, week - keep_weeks, week)
        and every done in 0..week + 1 { levels[done] == stock(demand, picked, done, done) }
    }

    proof if are_amounts(picked) { next_stock_by_totals(demand, picked, week) }
    recent += picked[week]
    if week >= keep_weeks { recent -= picked[week - keep_weeks] }

    unused = max(level + picked[week] - wanted, 0)
    level = min(unused, recent + min(@opening[week + 1], lowest))
    lowest = min(lowest, level)
    levels[week + 1] = level
  }

  levels
}

fn opening_by_week(demand: Demand) -> List<i128> {
  claim is_opening_of(result, demand)

  weeks = demand.weekly.size
  var amounts = List.filled(weeks + 1, i128(0))
  for lot in demand.opening_store { amounts[min(lot.last_good_week, weeks)] += lot.amount }

  for week in reverse 0..weeks {
    invariant every each in 0..week {
      amounts[each] == ending_in(demand.opening_store, each, weeks)
    }

    invariant every each in week..weeks + 1 { amounts[each] == opening_stock(demand, each) }

    amounts[week] += amounts[week + 1]
  }

  amounts
}

// How much has this last good week, where `weeks` stands for every week after the season.
spec fn ending_in(lots: [Lot], week: Int, weeks: Int) -> Int {
  lots.sum(lot => if min(lot.last_good_week, weeks) == week { lot.amount } else { 0 })
}
