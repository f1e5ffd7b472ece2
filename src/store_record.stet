// What happens to each crop's store over a planned season.

import ./bed_map { BedMap }
import ./crops { BadAnswer }
import ./request { Demand, Lot }
import ./shortfalls { weekly_harvest }
import ./store { Store }

pub data StoreWeek {
  picked: Int,
  used: Int,
  spoiled: Int,

  // What's still good at the week's end.
  left: Int,
}

// An amount in it that's too large for 64 bits is given as the largest that fits.
pub data StoreRecord {
  crop: Int,

  // One for each week of the season.
  weeks: List<StoreWeek>,

  // What's left after the final week: a lot for each last good week, earliest first, and none
  // empty. The weeks are still counted from this season's start.
  closing_store: List<Lot>,
}

// A lot whose amount may not fit in 64 bits.
data Batch { amount: i128, last_good_week: Int }

// Works the records out from the finished maps, so that they don't rely on the search's totals.
pub fn record_stores(demands: [Demand], beds: [BedMap]) -> List<StoreRecord> fails BadAnswer {
  var records = List<StoreRecord>()
  for demand in demands {
    records.push(record_store(demand, weekly_harvest(beds, demand)))
  }

  records
}

fn record_store(demand: Demand, picked: [i128]) -> StoreRecord {
  levels = Store.new(demand, picked).levels(picked)
  weeks = List.filled_by(demand.weekly.size, week => {
    record_week(levels[week], picked[week], demand.weekly[week], levels[week + 1])
  })

  StoreRecord { crop: demand.crop, weeks, closing_store: closing_store(demand, picked, levels) }
}

fn record_week(stored: i128, picked: i128, wanted: Int, left: i128) -> StoreWeek {
  used = min(stored + picked, wanted)
  spoiled = stored + picked - used - left
  StoreWeek {
    picked: capped(picked),
    used: Int(used),
    spoiled: capped(spoiled),
    left: capped(left),
  }
}

// No more of the opening store remains than the store had at its lowest.
fn closing_store(demand: Demand, picked: [i128], levels: [i128]) -> List<Lot> {
  opening = demand.opening_store.map(lot => {
    Batch { amount: lot.amount, last_good_week: lot.last_good_week }
  })

  pickings = List.filled_by(picked.size, week => {
    Batch { amount: picked[week], last_good_week: week + demand.keep_weeks }
  })

  lowest = levels.min() else panic("a store has an opening level")
  left = longest_lasting(longest_lasting(opening, lowest) + pickings, levels[picked.size])
  left.map(batch => Lot { amount: capped(batch.amount), last_good_week: batch.last_good_week })
}

// What remains of the batches once all but `amount` has gone, with one for each last good week.
fn longest_lasting(batches: [Batch], amount: i128) -> List<Batch> {
  var kept = List<Batch>(), room = amount
  for batch in batches.sorted_by(each => -each.last_good_week) {
    share = min(batch.amount, room)
    if share == 0 { continue }

    room -= share
    if kept.last()?.last_good_week == batch.last_good_week {
      kept[kept.size - 1].amount += share
    } else {
      kept.push(Batch { ..batch, amount: share })
    }
  }

  kept.reversed()
}

fn capped(amount: i128) -> Int { Int(min(amount, Int.max_value())) }
