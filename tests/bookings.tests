// Gardens of one bed, with a booking that passes or fails the rotation check.

import /beds { plan }
import /src/crops { Crops, Growth, Occupant, Sowing }
import /src/planting { Planting }
import /src/request { Demand, Request }
import /src/samples { planned, planted }
import /src/shortfalls { Shortfall }

const lettuce = 1
const tomato = 2
const peas = 3
const kale = 4

data Grower {}

Grower is Crops {
  fn growth(self, sowing: Sowing) -> Growth? {
    if sowing.crop == lettuce { return Growth { weeks_to_harvest: 5, harvest_weeks: 1 } }
    if sowing.week == 0 { Growth { weeks_to_harvest: 2, harvest_weeks: 1 } } else { none }
  }

  fn yield_per_foot(self, sowing: Sowing, _week: Int) -> Int {
    if sowing.crop == lettuce { 24 } else { 1 }
  }

  fn suits(self, sowing: Sowing, history: [Occupant]) -> Bool {
    if sowing.crop == kale { return history.last()?.crop == peas }
    sowing.crop != tomato
      or history.all(each => each.crop != tomato or sowing.week - each.clear_week >= 104)
  }
}

with Crops = Grower {}

const booked_tomatoes = planted(tomato, (0, 30), (22, 32, 40))

fn old_tomatoes(from_foot: Int) -> Planting { planted(tomato, (from_foot, 30), (-30, -20, -12)) }

fn lettuce_garden(plantings: [Planting], weeks: Int = 44) -> Request {
  weekly = List.filled_by(weeks, week => if 16 <= week <= 20 { 120 } else { 0 })
  demands = [Demand { crop: lettuce, weekly }]
  Request { weeks, bed_feet: [30], planted: plantings, demands, min_feet: 5 }
}

test "a booking that passes isn't listed" {
  made = plan(lettuce_garden([booked_tomatoes]))
  expect made.failing_bookings.is_empty() and made.shortfalls.is_empty()
}

test "a booking that fails is listed, stays, and has nothing sown ahead of it" {
  given = Planting { ..booked_tomatoes, is_new: each(false, true) }
  made = plan(lettuce_garden([given, old_tomatoes(0)]))

  expect made.failing_bookings == [booked_tomatoes]
  expect made.beds[0].plantings == [old_tomatoes(0), booked_tomatoes]
  expect made.shortfalls
    == List.filled_by(5, at => Shortfall { crop: lettuce, week: 16 + at, amount: 120 })
}

test "one bad foot lists the whole booking" {
  made = plan(lettuce_garden([booked_tomatoes, old_tomatoes(29)]))
  expect made.failing_bookings == [booked_tomatoes] and made.shortfalls.is_empty()
}

test "it's a booking until its week has passed, and even beyond the season" {
  (weeks, this_week, listed) = each((44, 22, 1), (44, 23, 0), (21, 0, 1))
  made = plan(Request { ..lettuce_garden([booked_tomatoes, old_tomatoes(29)], weeks), this_week })
  expect made.failing_bookings == List.filled(listed, booked_tomatoes)
}

test "a booking is judged after the new plantings ahead of it" {
  booked = planted(kale, (0, 30), (3, 5, 6))
  request = Request { weeks: 8, bed_feet: [30], planted: [booked], min_feet: 5 }
  bare = plan(request)
  expect bare.beds[0].plantings == [booked] and bare.failing_bookings == [booked]

  demands = [Demand { crop: peas, weekly: [0, 0, 30, 0, 0, 0, 0, 0] }]
  made = plan(Request { ..request, demands })
  expect made.beds[0].plantings == [planned(peas, (0, 30), (0, 2, 3)), booked]
  expect made.failing_bookings.is_empty()
}

test "they're listed by bed, sowing week and foot, and one that's only followed by a failure isn't" {
  listed: List<Planting> = [
    planted(kale, (20, 30), (1, 2, 3)),
    planted(kale, (0, 10), (4, 5, 6)),
    planted(kale, (10, 30), (4, 5, 6)),
    planted(kale, (0, 30), (0, 2, 3), bed: 1),
  ]

  given = listed.reversed() + [planted(lettuce, (0, 20), (0, 2, 3))]
  expect plan(Request { weeks: 8, bed_feet: [30, 30], planted: given }).failing_bookings == listed
}
