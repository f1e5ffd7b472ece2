// How a crop's stock changes from week to week, for proofs. `picked` has each week's pickings.

part proofs/stock

import ./request { Demand, are_in_range, max_number, wants_picking }

// The demand's numbers are as a valid request has them.
pub spec fn can_be_stocked(demand: Demand) -> Bool {
  0 <= demand.keep_weeks <= max_number
    and are_in_range(demand.opening_store)
    and every amount in demand.weekly { amount >= 0 }
}

pub spec fn amount_in(amounts: [Int], week: Int) -> Int { amounts.get(week) else 0 }

pub spec fn are_amounts(amounts: [Int]) -> Bool {
  every amount in amounts { amount >= 0 }
}

// All that's picked in the season from `first` up to but not including `end`.
pub spec fn picked_between(picked: [Int], first: Int, end: Int) -> Int {
  claim if are_amounts(picked) { result >= 0 }

  if end <= first or end <= 0 {
    0
  } else {
    picked_between(picked, first, end - 1) + amount_in(picked, end - 1)
  }
}

// How much of the opening store has `until` or a later week as its last good one.
pub spec fn opening_stock(demand: Demand, until: Int) -> Int {
  demand.opening_store.sum(lot => if lot.last_good_week >= until { lot.amount } else { 0 })
}

// How much of what's in store as `week` begins has `until` or a later week as its last good one.
// `until` isn't before `week`, so this leaves out whatever has spoiled.
pub spec fn stock(demand: Demand, picked: [Int], week: Int, until: Int) -> Int {
  if week <= 0 { return opening_stock(demand, until) }

  last = week - 1
  joined = if last + demand.keep_weeks >= until { amount_in(picked, last) } else { 0 }
  all = stock(demand, picked, last, last) + amount_in(picked, last)

  // What lasts longest is used last, so it's only touched once nothing else remains.
  min(stock(demand, picked, last, until) + joined, max(0, all - amount_in(demand.weekly, last)))
}

// All that's on hand for a week, fresh or stored.
pub spec fn on_hand(demand: Demand, picked: [Int], week: Int) -> Int {
  stock(demand, picked, week, week) + amount_in(picked, week)
}

pub spec fn used_in(demand: Demand, picked: [Int], week: Int) -> Int {
  min(amount_in(demand.weekly, week), on_hand(demand, picked, week))
}

pub spec fn lacking(demand: Demand, picked: [Int], week: Int) -> Int {
  opaque

  claim result >= 0

  max(0, amount_in(demand.weekly, week) - on_hand(demand, picked, week))
}

pub spec fn are_lacking(unmet: [Int], demand: Demand, picked: [Int]) -> Bool {
  unmet.size == demand.weekly.size
    and every week in 0..unmet.size { unmet[week] == lacking(demand, picked, week) }
}

// The pickings with this many more feet, or fewer, of a sowing that gives `yields` a foot.
pub spec fn plus(picked: [Int], yields: [Int], feet: Int) -> [Int] {
  opaque

  claim result.size == picked.size
  claim every week in 0..picked.size {
    result[week] == picked[week] + feet * amount_in(yields, week)
  }

  range_list(0, picked.size).map(week => amount_in(picked, week) + feet * amount_in(yields, week))
}

// Those feet would make the week less short, whether directly or by sparing other stock.
pub spec fn helps(demand: Demand, picked: [Int], yields: [Int], feet: Int, week: Int) -> Bool {
  lacking(demand, plus(picked, yields, feet), week) < lacking(demand, picked, week)
}

// How much of what's in store as `week` begins has just this last good week.
spec fn stored_lot(demand: Demand, picked: [Int], week: Int, until: Int) -> Int {
  stock(demand, picked, week, until) - stock(demand, picked, week, until + 1)
}

// The same, once the week's pickings have joined it.
spec fn lot_on_hand(demand: Demand, picked: [Int], week: Int, until: Int) -> Int {
  fresh = if until == week + demand.keep_weeks { amount_in(picked, week) } else { 0 }
  stored_lot(demand, picked, week, until) + fresh
}

// `stock` is defined by totals, and this checks it against the weekly steps a lot at a time. Each
// lot gives what it can of the demand that the lots with earlier last good weeks leave.
pub proof fn earliest_lots_go_first(demand: Demand, picked: [Int], week: Int, until: Int) {
  require can_be_stocked(demand), are_amounts(picked), 0 <= week < until

  spec earlier = range_list(week, until).sum(each => lot_on_hand(demand, picked, week, each))
  spec lot = lot_on_hand(demand, picked, week, until)
  spec taken = min(lot, max(0, amount_in(demand.weekly, week) - earlier))

  claim stored_lot(demand, picked, week + 1, until) == lot - taken

  lots_add_up(demand, picked, week, until)
  stock_falls(demand, picked, week, until, until + 1)
}
