// What follows from the definition of `stock`. Most of it is by induction on the week.

part of stock

pub proof fn opening_stock_falls(demand: Demand, sooner: Int, later: Int) {
  require can_be_stocked(demand), sooner <= later
  claim 0 <= opening_stock(demand, later) <= opening_stock(demand, sooner)
}

pub proof fn stock_falls(demand: Demand, picked: [Int], week: Int, sooner: Int, later: Int) {
  require can_be_stocked(demand), are_amounts(picked), sooner <= later
  claim 0 <= stock(demand, picked, week, later) <= stock(demand, picked, week, sooner)

  if week > 0 { stock_falls(demand, picked, week - 1, sooner, later) }
}

proof fn fresh_has_no_stock(demand: Demand, picked: [Int], week: Int, until: Int) {
  require can_be_stocked(demand), not demand.is_stored(), week <= until
  claim stock(demand, picked, week, until) == 0

  if week > 0 { fresh_has_no_stock(demand, picked, week - 1, until) }
}

// Without a store, a shortfall is demand minus that week's harvest.
pub proof fn fresh_lacks_the_rest(demand: Demand, picked: [Int], week: Int) {
  require can_be_stocked(demand), not demand.is_stored()
  claim lacking(demand, picked, week)
    == max(0, amount_in(demand.weekly, week) - amount_in(picked, week))

  fresh_has_no_stock(demand, picked, week, week)
}

proof fn more_stocks_no_less(demand: Demand, picked: [Int], more: [Int], week: Int, until: Int) {
  require every each in 0..week { amount_in(picked, each) <= amount_in(more, each) }
  claim stock(demand, picked, week, until) <= stock(demand, more, week, until)

  if week > 0 {
    more_stocks_no_less(demand, picked, more, week - 1, until)
    more_stocks_no_less(demand, picked, more, week - 1, week - 1)
  }
}

pub proof fn more_lacks_no_more(demand: Demand, picked: [Int], more: [Int], week: Int) {
  require every each in 0..week + 1 { amount_in(picked, each) <= amount_in(more, each) }
  claim lacking(demand, more, week) <= lacking(demand, picked, week)

  more_stocks_no_less(demand, picked, more, week, week)
}

pub proof fn longer_lacks_no_more(
  demand: Demand,
  picked: [Int],
  yields: [Int],
  feet: Int,
  longer: Int,
  week: Int,
) {
  require are_amounts(yields), 0 <= feet <= longer
  claim lacking(demand, plus(picked, yields, longer), week)
    <= lacking(demand, plus(picked, yields, feet), week)
    <= lacking(demand, picked, week)

  more_lacks_no_more(demand, picked, plus(picked, yields, feet), week)
  more_lacks_no_more(demand, plus(picked, yields, feet), plus(picked, yields, longer), week)
}

// Until a short week takes it, a little extra gets wherever a lot would.
proof fn a_little_goes_as_far(
  demand: Demand,
  picked: [Int],
  little: [Int],
  much: [Int],
  week: Int,
  until: Int,
) {
  require every each in 0..week {
    amount_in(little, each) >= amount_in(picked, each)
      and (amount_in(much, each) <= amount_in(picked, each)
        or amount_in(little, each) > amount_in(picked, each))
  }

  require every each in 0..week {
    lacking(demand, little, each) >= lacking(demand, picked, each)
  }

  claim if stock(demand, much, week, until) > stock(demand, picked, week, until) {
    stock(demand, little, week, until) > stock(demand, picked, week, until)
  }

  if week > 0 {
    a_little_goes_as_far(demand, picked, little, much, week - 1, until)
    a_little_goes_as_far(demand, picked, little, much, week - 1, week - 1)
    more_stocks_no_less(demand, picked, little, week - 1, until)
    more_stocks_no_less(demand, picked, little, week - 1, week - 1)
    prove lacking(demand, little, week - 1) >= lacking(demand, picked, week - 1)
  }
}

// If a planting helps a week, then one foot of it helps that week or an earlier one.
pub proof fn one_foot_helps(demand: Demand, picked: [Int], yields: [Int], feet: Int, week: Int) {
  require are_amounts(yields), feet > 0, 0 <= week < picked.size
  require helps(demand, picked, yields, feet, week)
  claim any first in 0..week + 1 { helps(demand, picked, yields, 1, first) }

  if every each in 0..week { not helps(demand, picked, yields, 1, each) } {
    (little, much) = (plus(picked, yields, 1), plus(picked, yields, feet))
    a_little_goes_as_far(demand, picked, little, much, week, week)
    more_stocks_no_less(demand, picked, little, week, week)

    // No earlier week took what the one foot gives, so it gets to this one.
    prove helps(demand, picked, yields, 1, week)
  }
}

// Pickings that spoil before any week wants them don't change what lasts until a week that does.
proof fn unwanted_spares_nothing(
  demand: Demand,
  picked: [Int],
  more: [Int],
  week: Int,
  until: Int,
) {
  require can_be_stocked(demand),
    are_amounts(picked),
    week <= until,
    amount_in(demand.weekly, until) > 0
  require every each in 0..week {
    if wants_picking(demand, each) { amount_in(more, each) <= amount_in(picked, each) }
  }

  claim stock(demand, more, week, until) <= stock(demand, picked, week, until)

  if week > 0 {
    last = week - 1
    unwanted_spares_nothing(demand, picked, more, last, until)
    if amount_in(demand.weekly, last) > 0 {
      unwanted_spares_nothing(demand, picked, more, last, last)
    } else {
      stock_falls(demand, picked, last, last, until)
    }
  }
}

pub proof fn help_needs_a_wanted_picking(
  demand: Demand,
  picked: [Int],
  yields: [Int],
  feet: Int,
  week: Int,
) {
  require can_be_stocked(demand), are_amounts(picked), feet > 0, 0 <= week < picked.size
  require helps(demand, picked, yields, feet, week)
  claim amount_in(demand.weekly, week) > 0
  claim any each in 0..week + 1 {
    amount_in(yields, each) > 0
      and wants_picking(demand, each)
      and (demand.is_stored() or each == week)
  }

  more = plus(picked, yields, feet)
  stock_falls(demand, picked, week, week, week)
  if not demand.is_stored() {
    fresh_lacks_the_rest(demand, more, week)
  } else if every each in 0..week {
    amount_in(yields, each) <= 0 or not wants_picking(demand, each)
  } {
    unwanted_spares_nothing(demand, picked, more, week, week)
  }
}

// What's used from `first` on, and what's then left, was in store by then or has been picked since.
proof fn use_draws_on_stock(demand: Demand, picked: [Int], first: Int, end: Int) {
  require can_be_stocked(demand), are_amounts(picked), 0 <= first <= end
  claim range_list(first, end).sum(week => used_in(demand, picked, week))
      + stock(demand, picked, end, end)
    <= stock(demand, picked, first, first) + picked_between(picked, first, end)

  if end > first { use_draws_on_stock(demand, picked, first, end - 1) }
}

proof fn stock_is_still_good(demand: Demand, picked: [Int], week: Int, until: Int) {
  claim stock(demand, picked, week, until)
    <= opening_stock(demand, until) + picked_between(picked, until - demand.keep_weeks, week)

  if week > 0 { stock_is_still_good(demand, picked, week - 1, until) }
}

pub proof fn pickings_add_up(picked: [Int], first: Int, middle: Int, end: Int) {
  decreases end - middle
  require first <= middle <= end
  claim picked_between(picked, first, end)
    == picked_between(picked, first, middle) + picked_between(picked, middle, end)

  if end > middle { pickings_add_up(picked, first, middle, end - 1) }
}

pub proof fn only_good_stock_is_used(demand: Demand, picked: [Int], first: Int, end: Int) {
  require can_be_stocked(demand), are_amounts(picked), 0 <= first <= end
  claim range_list(first, end).sum(week => used_in(demand, picked, week))
    <= opening_stock(demand, first) + picked_between(picked, first - demand.keep_weeks, end)

  use_draws_on_stock(demand, picked, first, end)
  stock_falls(demand, picked, end, end, end)
  stock_is_still_good(demand, picked, first, first)
  pickings_add_up(picked, first - demand.keep_weeks, first, end)
}

// The least that's in store as any week begins, up to and including this one.
pub spec fn lowest_stock(demand: Demand, picked: [Int], week: Int) -> Int {
  claim every each in 0..week + 1 { result <= stock(demand, picked, each, each) }
  claim week < 0 or any each in 0..week + 1 { result == stock(demand, picked, each, each) }

  level = stock(demand, picked, week, week)
  if week <= 0 { level } else { min(level, lowest_stock(demand, picked, week - 1)) }
}

// Three totals are enough to say how long a store's stock lasts.
pub proof fn stock_by_totals(demand: Demand, picked: [Int], week: Int, until: Int) {
  require can_be_stocked(demand), are_amounts(picked), 0 <= week <= until
  claim stock(demand, picked, week, until) == min(
    stock(demand, picked, week, week),
    picked_between(picked, until - demand.keep_weeks, week)
      + min(opening_stock(demand, until), lowest_stock(demand, picked, week)),
  )

  if week > 0 {
    stock_by_totals(demand, picked, week - 1, until)
    stock_by_totals(demand, picked, week - 1, week)
  }
}

pub proof fn next_stock_by_totals(demand: Demand, picked: [Int], week: Int) {
  require can_be_stocked(demand), are_amounts(picked), 0 <= week
  claim stock(demand, picked, week + 1, week + 1) == min(
    max(0, on_hand(demand, picked, week) - amount_in(demand.weekly, week)),
    picked_between(picked, week + 1 - demand.keep_weeks, week + 1)
      + min(opening_stock(demand, week + 1), lowest_stock(demand, picked, week)),
  )

  claim picked_between(picked, week + 1 - demand.keep_weeks, week + 1)
    == picked_between(picked, week - demand.keep_weeks, week)
      + amount_in(picked, week)
      - amount_in(picked, week - demand.keep_weeks)

  stock_by_totals(demand, picked, week, week + 1)
  stock_falls(demand, picked, week, week, week)
}

proof fn lots_add_up(demand: Demand, picked: [Int], week: Int, until: Int) {
  require demand.keep_weeks >= 0, 0 <= week <= until

  spec fresh = if week + demand.keep_weeks < until { amount_in(picked, week) } else { 0 }

  claim range_list(week, until).sum(each => lot_on_hand(demand, picked, week, each))
    == stock(demand, picked, week, week) - stock(demand, picked, week, until) + fresh

  if until > week { lots_add_up(demand, picked, week, until - 1) }
}
