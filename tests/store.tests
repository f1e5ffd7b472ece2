// Small gardens whose onions keep. They're sown in week 0, and picked in week 2 at 4 a foot.

import /beds { plan }
import /src/crops { Crops, Growth, Occupant, Sowing }
import /src/request { Demand, Lot, Request, max_number }
import /src/samples { lot, planted }
import ./plans { new_plantings, short_weeks, total_feet }

const onion = 1
const lettuce = 2

data Grower {}

Grower is Crops {
  fn growth(self, sowing: Sowing) -> Growth? {
    if sowing.week == 0 { Growth { weeks_to_harvest: 2, harvest_weeks: 1 } } else { none }
  }

  // What was sown before the season gives 2 a foot.
  fn yield_per_foot(self, sowing: Sowing, _week: Int) -> Int {
    if sowing.crop == lettuce { 1 } else if sowing.week < 0 { 2 } else { 4 }
  }

  fn suits(self, _sowing: Sowing, _history: [Occupant]) -> Bool { true }
}

with Crops = Grower {}

fn garden(keep_weeks: Int, opening_store: [Lot] = []) -> Request {
  weekly: List<Int> = [0, 0, 10, 10, 10, 10, 10, 10]
  demands = [Demand { crop: onion, weekly, keep_weeks, opening_store }]
  Request { weeks: 8, bed_feet: [30], demands, min_feet: 5 }
}

test "onions are sown for all the weeks that they keep for" {
  made = plan(garden(5))
  expect total_feet(new_plantings(made)) >= 15 and made.shortfalls.is_empty()
  expect short_weeks(plan(garden(3))) == [(6, 10), (7, 10)]
  expect short_weeks(plan(garden(0))) == [(3, 10), (4, 10), (5, 10), (6, 10), (7, 10)]
}

test "a short bed is all sown, and its one picking lasts as long as it can" {
  made = plan(Request { ..garden(5), bed_feet: [8] })
  pickings = made.calendar.filter(job => job.action == :harvest)
  expect total_feet(new_plantings(made)) == 8
    and pickings.map(job => (job.week, job.amount)) == [(2, 32)]

  record = made.stores[0]
  expect record.weeks[2..6].map(week => (week.used, week.left))
    == [(10, 22), (10, 12), (10, 2), (2, 0)]
  expect record.weeks.all(week => week.spoiled == 0) and record.closing_store.is_empty()
  expect short_weeks(made) == [(5, 8), (6, 10), (7, 10)]
}

test "nothing is sown unless the opening store runs out" {
  enough = plan(garden(5, [lot(60, 7)]))
  expect new_plantings(enough).is_empty() and enough.shortfalls.is_empty()

  nearly = plan(garden(5, [lot(59, 7)]))
  expect new_plantings(nearly).size == 1
    and total_feet(new_plantings(nearly)) >= 5
    and nearly.shortfalls.is_empty()
}

test "a planting that doesn't last until a week helps it by sparing one that does" {
  made = plan(Request {
    ..garden(2),
    bed_feet: [30, 5],
    planted: [planted(onion, (0, 5), (-1, 4, 5), bed: 1)],
    demands: [Demand { crop: onion, weekly: [0, 0, 0, 0, 10, 0, 10, 0], keep_weeks: 2 }],
  })

  expect new_plantings(made).size == 1 and made.shortfalls.is_empty()
}

test "a crop that doesn't keep can still spare the opening store" {
  made = plan(garden(0, [lot(50, 7)]))
  expect new_plantings(made).size == 1 and made.shortfalls.is_empty()
}

test "a unit from store is worth as much as a fresh one" {
  (keep_weeks, winner) = each((3, onion), (1, lettuce))
  var request = Request {
    ..garden(keep_weeks),
    bed_feet: [10],
    min_feet: 10,
    beam_width: each(1, 16),
  }

  request.demands.insert(each(0, 1), Demand {
    crop: lettuce,
    value: 3,
    weekly: [0, 0, 10, 0, 0, 0, 0, 0],
  })

  expect new_plantings(plan(request)).map(each => each.crop) == [winner]
}

test "a week is short once the store has been used or has spoiled" {
  opening_store: List<Lot> = [lot(15, 4), lot(6, 0)]
  made = plan(Request {
    weeks: 6,
    bed_feet: [10],
    planted: [planted(onion, (0, 10), (-1, 1, 2))],
    demands: [Demand { crop: onion, weekly: [4, 8, 8, 8, 8, 8], keep_weeks: 1, opening_store }],
  })

  expect made.stores[0].weeks.map(week => (week.picked, week.used, week.spoiled, week.left))
    == [(0, 4, 2, 15), (20, 8, 0, 27), (0, 8, 4, 15), (0, 8, 0, 7), (0, 7, 0, 0), (0, 0, 0, 0)]
  expect short_weeks(made) == [(4, 1), (5, 8)]
}

test "the record starts in week 0, whatever the current week, and ends with the closing store" {
  made = plan(Request {
    weeks: 4,
    this_week: 3,
    bed_feet: [30],
    planted: [planted(onion, (0, 10), (-3, -1, 3))],
    demands: [Demand { crop: onion, weekly: [4, 4, 4, 4], keep_weeks: 4 }],
  })

  record = made.stores[0]
  expect record.weeks.map(week => (week.left, week.spoiled)) == [(16, 0), (32, 0), (48, 0), (44, 0)]
  expect record.closing_store == [lot(4, 4), lot(20, 5), lot(20, 6)] and made.shortfalls.is_empty()
}

test "onions may keep for the longest time that's allowed, and no longer" {
  expect plan(garden(max_number, [lot(0, 0)])).shortfalls.is_empty()
  expect plan(garden(max_number + 1)) fails :request(:keep_weeks(0))
}
