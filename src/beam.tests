import ./crops { Crops }
import ./needs { list_needs }
import ./request { Demand }
import ./samples { Almanac, beans, cabbage, lettuce, planted, wanted }

with Crops = Almanac {}

fn swept(request: Request) -> Draft { sweep(request, list_needs(request), Draft.new(request)) }

test "weekly lettuce goes round a bed that has just enough room" {
  demands = [Demand { crop: lettuce, weekly: List.filled(12, 8) }]
  draft = swept(Request { weeks: 12, bed_feet: [12], demands })
  expect draft.score.lost == 0 and draft.new_plantings().size == 10
}

test "a need that no one bed can meet is spread over several" {
  demands = [Demand { crop: lettuce, weekly: [0, 0, 46] }]
  draft = swept(Request { weeks: 3, bed_feet: [10, 10, 10, 10], demands })
  expect draft.new_plantings().map(each => each.to_foot - each.from_foot).sorted() == [3, 10, 10]
}

test "one sowing serves all the weeks that it's picked in" {
  demands = [Demand { crop: beans, weekly: [0, 0, 0, 0, 10, 12] }]
  draft = swept(Request { weeks: 6, bed_feet: [30], demands })
  expect draft.new_plantings().map(each => (each.sow_week, each.to_foot - each.from_foot))
    == [(1, 6)]
}

test "a wider beam keeps the only ground that a later crop can use" {
  request = Request {
    weeks: 7,
    bed_feet: [5, 9],
    planted: [planted(cabbage, (0, 9), (-20, -14, -13), bed: 1)],
    demands: [
      Demand { crop: lettuce, weekly: [0, 0, 10, 0, 0, 0, 0] },
      Demand { crop: cabbage, weekly: [0, 0, 0, 0, 0, 0, 10] },
    ],
  }

  expect swept(Request { ..request, beam_width: 1 }).score.lost == 10
  expect swept(Request { ..request, beam_width: 2 }).score.lost == 0
}

test "a stored crop goes on past the best choices, if it takes more than those to meet a week" {
  demands = [Demand { ..wanted(lettuce, 800, week: 119, weeks: 120), keep_weeks: 120 }]
  draft = swept(Request { weeks: 120, bed_feet: [10], demands, beam_width: 2 })
  expect draft.score.lost == 0 and draft.new_plantings().size > stored_choices
}

test "a choice is tried in only so many beds that could each meet the need" {
  demands = [Demand { crop: lettuce, weekly: [0, 0, 10] }]
  bed_feet = List.filled(ample_beds, 4) + List.filled(2 * ample_beds, 9)
  draft = swept(Request { weeks: 3, bed_feet, demands, min_feet: 3 })

  expect draft.score.lost == 0 and draft.new_plantings().size == 1
  expect Crops.suits.calls.all(call => call.args.sowing.bed < 2 * ample_beds)
}

test "a need that takes most of the beds doesn't look at them all again for each planting" {
  demands = [Demand { crop: lettuce, weekly: [0, 0, 1806], keep_weeks: each(0, 1) }]
  draft = swept(Request { weeks: 3, bed_feet: List.filled(100, 10), demands })

  expect draft.score.lost == 0 and draft.new_plantings().size == 91
  expect Crops.suits.calls.size < 1000
}
