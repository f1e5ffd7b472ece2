import ./src/crops { Crops }
import ./src/request { Demand, max_number }
import ./src/samples { Almanac, beans, cabbage, corn, lettuce, planted, wanted }
import ./tests/plans { all_plantings }

with Crops = Almanac {}

test "there's lettuce every week that it can be had, and room for the cabbage" {
  demands = [
    Demand { crop: lettuce, weekly: List.filled(12, 8) },
    wanted(cabbage, 16, week: 9, weeks: 12),
  ]

  growing = planted(lettuce, (0, 3), (-1, 1, 2))
  made = plan(Request { weeks: 12, bed_feet: [12, 8], planted: [growing], demands })
  expect made.shortfalls == [
    Shortfall { crop: lettuce, week: 0, amount: 8 },
    Shortfall { crop: lettuce, week: 1, amount: 2 },
  ]
}

test "when only one crop fits, it's the one that's worth more" {
  (cabbage_value, short_crop) = each((4, cabbage), (6, lettuce))
  demands = [
    Demand { ..wanted(lettuce, 20, week: 4, weeks: 7), value: 5 },
    Demand { ..wanted(cabbage, 20, week: 6, weeks: 7), value: cabbage_value },
  ]

  made = plan(Request { weeks: 7, bed_feet: [10], demands, beam_width: each(1, 16) })
  expect made.shortfalls.map(each => each.crop) == [short_crop]
}

test "a crop can follow one that the search only adds later" {
  demands = [wanted(corn, 20, week: 9, weeks: 10), wanted(beans, 20, week: 3, weeks: 10)]

  made = plan(Request { weeks: 10, bed_feet: [10], demands })
  expect all_plantings(made).map(each => each.crop) == [beans, corn]
}

test "planning again around a plan changes nothing" {
  demands = [Demand { crop: lettuce, weekly: List.filled(9, 7) }]
  request = Request { weeks: 9, bed_feet: [10], demands, min_feet: 2 }
  first = plan(request)
  second =
    plan(Request { ..request, planted: all_plantings(first).reversed(), this_week: each(0, 4) })

  expect all_plantings(second)
    == all_plantings(first).map(each => Planting { ..each, is_new: false })
  expect second.shortfalls == first.shortfalls
}

test "without a usable bed, all of the demand is short" {
  demands = [Demand { crop: lettuce, weekly: [0, 0, 5] }]
  made = plan(Request { weeks: 3, bed_feet: List.filled(each(0, 1), 2), demands, min_feet: 3 })
  expect made.calendar.is_empty()
  expect made.shortfalls == [Shortfall { crop: lettuce, week: 2, amount: 5 }]
}

test "the largest numbers don't overflow" {
  most = Int.max_value()
  made = plan(Request {
    weeks: 3,
    bed_feet: [max_number, max_number, max_number],
    planted: [planted(lettuce, (0, max_number), (-max_number, 2, max_number))],
    demands: [Demand { crop: lettuce, value: max_number, weekly: [0, 0, most] }],
    min_feet: each(1, max_number),
    beam_width: most,
  })

  expect made.shortfalls == [Shortfall { crop: lettuce, week: 2, amount: most - 6 * max_number }]
}

test "a bad request is refused before the caller is asked anything" {
  demands = [Demand { crop: lettuce, weekly: [1] }]
  expect plan(Request { weeks: 1, bed_feet: [0], demands }) fails :request(:bed(0))
  expect Crops.growth never called
}

test "a quick, cheap, late crop still gets the only ground that suits it" {
  made = plan(Request {
    weeks: 7,
    bed_feet: [5, 9],
    planted: [planted(beans, (0, 5), (-9, -6, -4))],
    demands: [
      Demand { ..wanted(cabbage, 10, week: 6, weeks: 7), value: 9 },
      wanted(corn, 10, week: 6, weeks: 7),
    ],
    beam_width: 1,
  })

  expect made.shortfalls.is_empty()
}

test "a planting is never a sliver, and takes in one that it would leave" {
  (amount, feet) = each((1, 3), (14, 7), (15, 10))
  demands = [Demand { crop: lettuce, weekly: [0, 0, amount] }]
  made = plan(Request { weeks: 3, bed_feet: [10], demands, min_feet: 3 })
  expect all_plantings(made).map(each => each.to_foot - each.from_foot) == [feet]
}

test "a week gets one planting, though two could fill a bed exactly" {
  demands = [wanted(lettuce, 31, week: 3, weeks: 4)]
  made = plan(Request { weeks: 4, bed_feet: [20, 26, 9], demands, min_feet: 6 })
  expect all_plantings(made).size == 1 and made.shortfalls.is_empty()
}

test "a week is split between beds if that's the only way to fit every week" {
  demands = [Demand { crop: lettuce, weekly: [0, 0, 0, 0, 0, 0, 0, 21, 23, 35] }]
  made = plan(Request { weeks: 10, bed_feet: [33, 9], demands, min_feet: 6 })
  expect made.shortfalls.is_empty()
}
