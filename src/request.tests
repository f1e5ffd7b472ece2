const kale = Planting {
  crop: 7,
  bed: 0,
  from_foot: 2,
  to_foot: 6,
  sow_week: -3,
  harvest_week: 1,
  clear_week: 4,
}

fn two_beds(planted: [Planting] = [], demands: [Demand] = []) -> Request {
  Request { weeks: 2, bed_feet: [10, 6], planted, demands }
}

test "settings that are out of range are refused" {
  expect two_beds().validate() succeeds
  expect Request { ..two_beds(), weeks: each(0, max_number + 1) }.validate() fails :weeks
  expect Request { ..two_beds(), this_week: each(-1, 2) }.validate() fails :this_week
  expect Request { ..two_beds(), min_feet: 0 }.validate() fails :min_feet
  expect Request { ..two_beds(), beam_width: 0 }.validate() fails :beam_width
  expect Request { ..two_beds(), bed_feet: [5, each(0, max_number + 1)] }.validate() fails :bed(1)
}

test "a demand needs a value, an amount for each week and a crop of its own" {
  good = Demand { crop: 1, weekly: [0, 5] }
  bad = each(
    Demand { crop: 2, weekly: [5] },
    Demand { crop: 2, weekly: [5, -1] },
    Demand { crop: 2, value: 0, weekly: [5, 5] },
    Demand { crop: 2, value: max_number + 1, weekly: [5, 5] },
  )
  expect two_beds(demands: [good]).validate() succeeds
  expect two_beds(demands: [good, bad]).validate() fails :demand(1)
  expect two_beds(demands: [good, good]).validate() fails :repeated_crop(1)
}

fn second_keeps(keep_weeks: Int, opening_store: [Lot]) -> Request {
  first = Demand { crop: 1, weekly: [0, 5] }
  two_beds(demands: [first, Demand { crop: 2, weekly: [5, 5], keep_weeks, opening_store }])
}

test "a keeping time has to be in range" {
  expect second_keeps(each(0, max_number), []).validate() succeeds
  expect second_keeps(each(-1, max_number + 1), []).validate() fails :keep_weeks(1)
}

test "each opening lot's amount and last good week have to be in range" {
  good = Lot { amount: each(0, max_number), last_good_week: each(0, max_number) }
  wrong = each(-1, max_number + 1)
  bad = each(Lot { ..good, amount: wrong }, Lot { ..good, last_good_week: wrong })

  expect second_keeps(0, [good, good]).validate() succeeds
  expect second_keeps(0, [good, bad]).validate() fails :opening_store(1)
}

test "a planting has to be on a bed" {
  stray = each(
    Planting { ..kale, bed: -1 },
    Planting { ..kale, bed: 2 },
    Planting { ..kale, from_foot: -1 },
    Planting { ..kale, to_foot: 2 },
    Planting { ..kale, to_foot: 11 },
  )
  expect two_beds([stray]).validate() fails :outside_bed(0)
}

test "a planting is sown, picked and cleared in that order" {
  muddled = each(
    Planting { ..kale, harvest_week: -4 },
    Planting { ..kale, harvest_week: 5 },
    Planting { ..kale, sow_week: 1, clear_week: 1 },
    Planting { ..kale, sow_week: Int.min_value() },
    Planting { ..kale, clear_week: Int.max_value() },
  )
  expect two_beds([muddled]).validate() fails :planting_weeks(0)
}

test "plantings may touch, but not share a foot for a week" {
  beside = Planting { ..kale, from_foot: 6, to_foot: 10 }
  next = Planting { ..kale, sow_week: 4, harvest_week: 9, clear_week: 9 }
  expect two_beds([kale, beside, next, Planting { ..kale, bed: 1 }]).validate() succeeds

  intruder = each(Planting { ..beside, from_foot: 5 }, Planting { ..next, sow_week: 3 })
  expect two_beds([kale, Planting { ..kale, bed: 1 }, intruder]).validate() fails :collision(
    Collision { first: 0, second: 2 }
  )
}
