// What happens to each crop's store over a planned season.

part proofs/store_record

import ./bed_map { BedMap }
import ./calendar { Job, add_up_pickings, listed_harvest, lists_harvest_of }
import ./harvests { planned_pickings, planned_shortfall }
import ./request { Demand, Lot }
import ./stock {
  amount_in, are_amounts, can_be_stocked, lowest_stock, on_hand, only_good_stock_is_used,
  opening_stock, picked_between, stock, stock_by_totals, stock_falls, used_in,
}
import ./store { Store }

pub data StoreWeek {
  picked: Int,
  used: Int,
  spoiled: Int,

  // What's still good at the week's end.
  left: Int,
}

// An amount in it that's too large for 64 bits is given as the largest that fits.
pub data StoreRecord {
  crop: Int,

  // One for each week of the season.
  weeks: List<StoreWeek>,

  // What's left after the final week: a lot for each last good week, earliest first, and none
  // empty. The weeks are still counted from this season's start.
  closing_store: List<Lot>,
}

// A lot whose amount may not fit in 64 bits.
data Batch { amount: i128, last_good_week: Int }

spec fn is_shown_as(exact: Int, figure: Int) -> Bool { figure == min(exact, Int.max_value()) }

// Every figure is what the weekly steps give for these pickings.
pub spec fn StoreRecord.is_right(self, demand: Demand, picked: [Int]) -> Bool {
  @crop == demand.crop
    and @weeks.size == demand.weekly.size
    and is_closing_store(@closing_store, demand, picked)
    and every week, row in @weeks {
      left = stock(demand, picked, week + 1, week + 1)
      is_shown_as(amount_in(picked, week), row.picked)
        and row.used == used_in(demand, picked, week)
        and is_shown_as(on_hand(demand, picked, week) - row.used - left, row.spoiled)
        and is_shown_as(left, row.left)
    }
}

// How much of what's left after the final week has just this last good week.
spec fn closing_amount(demand: Demand, picked: [Int], until: Int) -> Int {
  if until < picked.size { return 0 }
  stock(demand, picked, picked.size, until) - stock(demand, picked, picked.size, until + 1)
}

spec fn is_closing_store(lots: [Lot], demand: Demand, picked: [Int]) -> Bool {
  opaque
  is_in_order = every at in 1..lots.size { lots[at - 1].last_good_week < lots[at].last_good_week }
  has_all = every until: Int {
    closing_amount(demand, picked, until) == 0 or any lot in lots { lot.last_good_week == until }
  }

  is_in_order and has_all and every lot in lots {
    lot.amount > 0 and is_shown_as(closing_amount(demand, picked, lot.last_good_week), lot.amount)
  }
}

pub spec fn StoreRecord.balances(self, demand: Demand) -> Bool {
  opaque
  every week, row in @weeks { row.balances(@stored_before(week, demand)) }
}

spec fn StoreRecord.stored_before(self, week: Int, demand: Demand) -> Int {
  @weeks.get(week - 1)?.left else demand.opening_store.sum(lot => lot.amount)
}

// What was on hand plus what's picked is what's used, spoiled and left, unless a figure is capped.
spec fn StoreWeek.balances(self, before: Int) -> Bool {
  is_capped = max(max(before, @picked), max(@spoiled, @left)) >= Int.max_value()
  min(min(@picked, @used), min(@spoiled, @left)) >= 0
    and (is_capped or before + @picked == @used + @spoiled + @left)
}

// No week uses more than it wants, or is short while any of the crop is on hand.
pub spec fn StoreRecord.holds_nothing_back(self, demand: Demand) -> Bool {
  every week, row in @weeks {
    wanted = amount_in(demand.weekly, week)
    row.used == wanted or (row.used < wanted and row.spoiled == 0 and row.left == 0)
  }
}

// No run of weeks uses more than was picked by its end and was still good at its start. So nothing
// is used before it's picked, after its last good week, or twice.
pub spec fn StoreRecord.uses_only_good_stock(self, demand: Demand, picked: [Int]) -> Bool {
  opaque
  every end in 0..@weeks.size + 1 {
    every first in 0..end {
      @weeks[first..end].sum(week => week.used)
        <= opening_stock(demand, first) + picked_between(picked, first - demand.keep_weeks, end)
    }
  }
}

pub spec fn StoreRecord.is_sound(self, demand: Demand, picked: [Int]) -> Bool {
  @is_right(demand, picked)
    and @balances(demand)
    and @holds_nothing_back(demand)
    and @uses_only_good_stock(demand, picked)
}

// The record's pickings are the calendar's, up to the 64-bit limit.
pub spec fn StoreRecord.agrees_with(self, calendar: [Job]) -> Bool {
  every week, row in @weeks {
    is_shown_as(listed_harvest(calendar, @crop, week), row.picked)
  }
}

// What each record leaves of a week's demand is what the beds leave short.
pub spec fn show_what_is_used(stores: [StoreRecord], demands: [Demand], beds: [BedMap]) -> Bool {
  stores.size == demands.size and every at, demand in demands {
    stores[at].weeks.size == demand.weekly.size and every week, wanted in demand.weekly {
      wanted - stores[at].weeks[week].used == planned_shortfall(beds, demand, week)
    }
  }
}

// Works the records out from the calendar of `beds`. It can't ask the caller anything, so they
// agree with the calendar even if the caller's answers change.
pub fn record_stores(
  demands: [Demand],
  calendar: [Job],
  beds: ProofOnly<List<BedMap>>,
) -> List<StoreRecord> uses nothing {
  proved require every demand in demands { can_be_stocked(demand) }
  spec is_sane = every demand in demands { lists_harvest_of(calendar, beds, demand.weekly.size) }

  claim result.size == demands.size
  claim every record in result { record.agrees_with(calendar) }
  claim if is_sane {
    every at, demand in demands { result[at].is_sound(demand, planned_pickings(beds, demand)) }
  }

  claim if is_sane { show_what_is_used(result, demands, beds) }

  var records = List<StoreRecord>()
  for demand in demands {
    picked = add_up_pickings(calendar, demand.crop, demand.weekly.size)
    prove if is_sane {
      are_amounts(picked) and picked == planned_pickings(beds, demand)
    }

    record = record_store(demand, picked)
    proof if is_sane {
      right_record_is_sound(record, demand, planned_pickings(beds, demand))
    }

    records.push(record)
  }

  records
}

fn record_store(demand: Demand, picked: [i128]) -> StoreRecord {
  proved require can_be_stocked(demand), picked.size == demand.weekly.size
  claim if are_amounts(picked) { result.is_right(demand, picked) }
  claim result.crop == demand.crop and result.weeks.size == picked.size
  claim every week, row in result.weeks { is_shown_as(picked[week], row.picked) }

  levels = Store.new(demand, picked).levels(picked)
  weeks = List.filled_by(demand.weekly.size, week => {
    record_week(levels[week], picked[week], demand.weekly[week], levels[week + 1])
  })

  StoreRecord { crop: demand.crop, weeks, closing_store: closing_store(demand, picked, levels) }
}

fn record_week(stored: i128, picked: i128, wanted: Int, left: i128) -> StoreWeek {
  used = min(stored + picked, wanted)
  spoiled = stored + picked - used - left
  StoreWeek {
    picked: capped(picked),
    used: Int(used),
    spoiled: capped(spoiled),
    left: capped(left),
  }
}

// No more of the opening store remains than the store had at its lowest.
fn closing_store(demand: Demand, picked: [i128], levels: [i128]) -> List<Lot> {
  spec is_sane = can_be_stocked(demand)
    and are_amounts(picked)
    and levels.size == picked.size + 1
    and every week, level in levels { level == stock(demand, picked, week, week) }

  claim if is_sane { is_closing_store(result, demand, picked) }

  opening = demand.opening_store.map(lot => {
    Batch { amount: lot.amount, last_good_week: lot.last_good_week }
  })

  pickings = List.filled_by(picked.size, week => {
    Batch { amount: picked[week], last_good_week: week + demand.keep_weeks }
  })

  spec fresh = pickings
  lowest = levels.min() else panic("a store has an opening level")
  left = longest_lasting(longest_lasting(opening, lowest) + pickings, levels[picked.size])
  proof if is_sane {
    prove every week in 0..levels.size { levels[week] >= 0 } by {
      stock_falls(demand, picked, week, week, week)
    }

    prove every until: Week {
      lasting(left, until.number)
        == stock(demand, picked, picked.size, max(until.number, picked.size))
    } by {
      pickings_last(fresh, picked, demand.keep_weeks, until.number)
      closing_by_totals(demand, picked, until.number)
    }

    prove every until: Int {
      ending = closing_amount(demand, picked, until)
      (every batch in left { batch.last_good_week != until or batch.amount == ending })
        and (ending == 0 or any batch in left { batch.last_good_week == until })
    } by {
      one_batch_ends(left, until)
    }
  }

  left.map(batch => Lot { amount: capped(batch.amount), last_good_week: batch.last_good_week })
}

// What remains of the batches once all but `amount` has gone, with one for each last good week.
fn longest_lasting(batches: [Batch], amount: i128) -> List<Batch> {
  spec is_sane = amount >= 0 and every batch in batches { batch.amount >= 0 }

  claim if is_sane {
    is_by_week(result) and every batch in result { batch.amount > 0 }
  }

  claim if is_sane {
    every until: Week {
      lasting(result, until.number) == min(amount, lasting(batches, until.number))
    }
  }

  latest_first = batches.sorted_by(each => -each.last_good_week)
  var kept = List<Batch>(), room = amount
  for at, batch in latest_first {
    spec done = latest_first[..at]

    invariant if is_sane { room == max(0, amount - done.sum(each => each.amount)) }
    invariant if is_sane {
      every each in kept { each.amount > 0 }
    }

    invariant every each in kept {
      at > 0 and each.last_good_week >= latest_first[at - 1].last_good_week
    }

    invariant every later in 0..kept.size {
      every earlier in 0..later { kept[earlier].last_good_week > kept[later].last_good_week }
    }

    invariant if is_sane {
      every until: Week {
        lasting(kept, until.number) == min(amount, lasting(done, until.number))
      }
    }

    prove every until: Week {
      if until.number <= batch.last_good_week {
        lasting(done, until.number) == done.sum(each => each.amount)
      }
    } by {
      all_last(done, until.number)
    }

    share = min(batch.amount, room)
    if share == 0 { continue }

    room -= share
    if kept.last()?.last_good_week == batch.last_good_week {
      kept[kept.size - 1].amount += share
    } else {
      kept.push(Batch { ..batch, amount: share })
    }
  }

  kept.reversed()
}

fn capped(amount: i128) -> Int { Int(min(amount, Int.max_value())) }
