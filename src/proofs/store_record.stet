// Why a record has the right closing store, and why a right record balances.

part of store_record

// A week whose number has no limit, so that there's always one after it.
spec data Week { number: Int }

spec fn lasting(batches: [Batch], until: Int) -> Int {
  batches.sum(batch => if batch.last_good_week >= until { batch.amount } else { 0 })
}

spec fn is_by_week(batches: [Batch]) -> Bool {
  every later in 0..batches.size {
    every earlier in 0..later {
      batches[earlier].last_good_week < batches[later].last_good_week
    }
  }
}

proof fn all_last(batches: [Batch], until: Int) {
  require every batch in batches { batch.last_good_week >= until }
  claim lasting(batches, until) == batches.sum(batch => batch.amount)
}

proof fn pickings_last(pickings: [Batch], picked: [Int], keep_weeks: Int, until: Int) {
  require every week, batch in pickings {
    batch.amount == amount_in(picked, week) and batch.last_good_week == week + keep_weeks
  }

  claim lasting(pickings, until) == picked_between(picked, until - keep_weeks, pickings.size)

  if pickings.size > 0 {
    pickings_last(pickings[..pickings.size - 1], picked, keep_weeks, until)
  }
}

proof fn one_batch_ends(batches: [Batch], until: Int) {
  require is_by_week(batches)

  spec ending = lasting(batches, until) - lasting(batches, until + 1)

  claim every batch in batches { batch.last_good_week != until or batch.amount == ending }
  claim ending == 0 or any batch in batches { batch.last_good_week == until }

  if batches.size > 0 { one_batch_ends(batches[..batches.size - 1], until) }
}

// What has spoiled by the season's end adds nothing to what's left.
proof fn closing_by_totals(demand: Demand, picked: [Int], until: Int) {
  require can_be_stocked(demand), are_amounts(picked)

  spec weeks = picked.size

  claim stock(demand, picked, weeks, max(until, weeks)) == min(
    stock(demand, picked, weeks, weeks),
    picked_between(picked, until - demand.keep_weeks, weeks)
      + min(opening_stock(demand, until), lowest_stock(demand, picked, weeks)),
  )

  stock_by_totals(demand, picked, weeks, max(until, weeks))
}

proof fn right_record_balances(record: StoreRecord, demand: Demand, picked: [Int]) {
  require can_be_stocked(demand), are_amounts(picked), record.is_right(demand, picked)
  claim record.balances(demand)

  prove every week, row in record.weeks { row.balances(record.stored_before(week, demand)) } by {
    stock_falls(demand, picked, week, week, week + 1)
  }
}

proof fn right_record_is_sound(record: StoreRecord, demand: Demand, picked: [Int]) {
  require can_be_stocked(demand), are_amounts(picked), record.is_right(demand, picked)
  claim record.balances(demand)
  claim record.holds_nothing_back(demand)
  claim record.uses_only_good_stock(demand, picked)

  right_record_balances(record, demand, picked)
  prove every week in 0..record.weeks.size {
    0 <= stock(demand, picked, week, week + 1) <= stock(demand, picked, week, week)
  } by {
    stock_falls(demand, picked, week, week, week + 1)
  }

  prove every end in 0..record.weeks.size + 1 {
    every first in 0..end {
      record.weeks[first..end].sum(week => week.used)
        <= opening_stock(demand, first) + picked_between(picked, first - demand.keep_weeks, end)
    }
  } by {
    only_good_stock_is_used(demand, picked, first, end)
  }
}
