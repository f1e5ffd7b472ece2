// Whole plans of the simplest garden: eight weeks, and one bed of 30 feet. Each test follows one
// request through to its message, calendar or store record.

import /beds { Plan, plan }
import /src/calendar { Action }
import /src/crops { Crops, Growth, Occupant, Sowing }
import /src/planting { Planting }
import /src/request { Demand, Lot, Request }
import /src/samples { lot, planned, planted, wanted }
import ./plans { all_plantings, new_plantings, short_weeks }

const radish = 1
const onion = 2
const kale = 3
const rye = 4

// Kale is sown in week 3, straight after rye, and the rest in week 0. Onions rest their ground for
// two years.
data Grower { gives: Int = 1 }

Grower is Crops {
  fn growth(self, sowing: Sowing) -> Growth? {
    sow_week = if sowing.crop == kale { 3 } else { 0 }
    if sowing.week == sow_week { Growth { weeks_to_harvest: 2, harvest_weeks: 1 } } else { none }
  }

  fn yield_per_foot(self, _sowing: Sowing, _week: Int) -> Int { @gives }

  fn suits(self, sowing: Sowing, history: [Occupant]) -> Bool {
    if sowing.crop == kale { return history.last()?.crop == rye }
    sowing.crop != onion
      or history.all(each => each.crop != onion or sowing.week - each.clear_week >= 104)
  }
}

with Crops = Grower {}

fn garden(plantings: [Planting], demands: [Demand] = []) -> Request {
  Request { weeks: 8, bed_feet: [30], planted: plantings, demands, min_feet: 5 }
}

fn booked(crop: Int, feet: (Int, Int)) -> Planting { planted(crop, feet, (0, 2, 3)) }

fn refusal(request: Request) -> Text {
  _ = plan(request) catch problem { return problem.message() }
  "none"
}

// Each job's week, action, crop and amount.
fn Plan.jobs(self) -> List<(Int, Action, Int, Int)> {
  @calendar.map(job => (job.week, job.action, job.planting.crop, job.amount))
}

test "a request with several faults is refused for one at a time" {
  demand = wanted(radish, 10, week: 2, weeks: 8)
  var request = Request {
    ..garden([booked(radish, (0, 10)), booked(radish, (9, 31))], [demand, demand]),
    this_week: 8,
    min_feet: 0,
    bed_feet: [30, 0],
  }

  expect refusal(request) == "this_week is outside the season"
  request.this_week = 0
  expect refusal(request) == "min_feet has to be from 1 to 2147483647"
  request.min_feet = 5
  expect refusal(request) == "bed 1 has to be from 1 to 2147483647 feet long"
  request.bed_feet[1] = 30
  expect refusal(request) == "demand 1 is for the same crop as an earlier one"
  request.demands.truncate(1)
  expect refusal(request) == "planting 1 isn't on a stretch of any bed"
  request.planted[1].to_foot = 30
  expect refusal(request) == "plantings 0 and 1 are on the same ground at once"
}

test "a booking that nobody wants is in the calendar, and its yield has to be in range" {
  request = garden([booked(radish, (0, 10))])
  made = plan(request)
  expect made.jobs() == [(0, :sow, radish, 0), (2, :harvest, radish, 10), (3, :clear, radish, 0)]
  expect made.stores.is_empty() and made.shortfalls.is_empty()

  with Crops = Grower { gives: -1 } {
    expect refusal(request) == "the yield of crop 1, sown in bed 0 in week 0, is out of range"
  }
}

test "a failing booking's harvest still counts" {
  (earlier, booking) = (planted(onion, (0, 30), (-9, -7, -6)), booked(onion, (0, 30)))
  demand = Demand { crop: onion, weekly: [0, 0, 10, 10, 10, 0, 0, 0], keep_weeks: 1 }
  made = plan(garden([earlier, booking], [demand]))

  expect made.failing_bookings == [booking] and new_plantings(made).is_empty()
  expect made.stores[0].weeks[2..4].map(week => (week.picked, week.used, week.spoiled, week.left))
    == [(30, 10, 0, 20), (0, 10, 10, 0)]
  expect short_weeks(made) == [(4, 10)]
}

test "a crop that has to follow a cover crop is only sown where that's booked" {
  demands = [wanted(kale, 10, week: 5, weeks: 8)]
  bare = plan(garden([], demands))
  expect all_plantings(bare).is_empty() and short_weeks(bare) == [(5, 10)]

  made = plan(garden([planted(rye, (10, 20), (0, 3, 3))], demands))
  expect new_plantings(made) == [planned(kale, (10, 20), (3, 5, 6))] and made.shortfalls.is_empty()
  expect made.jobs() == [
    (0, :sow, rye, 0),
    (3, :clear, rye, 0),
    (3, :sow, kale, 0),
    (5, :harvest, kale, 10),
    (6, :clear, kale, 0),
  ]
}

test "a booking is neither lengthened nor joined to a new planting" {
  demands = [wanted(radish, 30, week: 2, weeks: 8)]
  cramped = plan(garden([booked(radish, (0, 26))], demands))
  expect new_plantings(cramped).is_empty() and short_weeks(cramped) == [(2, 4)]

  made = plan(garden([booked(radish, (0, 25))], demands))
  expect all_plantings(made) == [booked(radish, (0, 25)), planned(radish, (25, 30), (0, 2, 3))]
  expect made.beds[0].weeks[0].map(each => (each.from_foot, each.to_foot)) == [(0, 25), (25, 30)]
  expect made.shortfalls.is_empty()
}

fn plan_without_beds(opening_store: [Lot]) -> Plan {
  demands = [Demand { crop: radish, weekly: [5, 5, 5, 5], opening_store }]
  plan(Request { weeks: 4, bed_feet: [], demands, min_feet: 5 })
}

test "with no bed at all, one season's closing store opens the next" {
  first = plan_without_beds([lot(8, 0), lot(30, 5)])
  expect first.calendar.is_empty() and first.beds.is_empty() and first.shortfalls.is_empty()
  expect first.stores[0].weeks.map(week => (week.spoiled, week.left))
    == [(3, 30), (0, 25), (0, 20), (0, 15)]
  expect first.stores[0].closing_store == [lot(15, 5)]

  second = plan_without_beds([lot(15, 1)])
  expect second.stores[0].weeks.map(week => (week.used, week.spoiled))
    == [(5, 0), (5, 5), (0, 0), (0, 0)]
  expect short_weeks(second) == [(2, 5), (3, 5)] and second.stores[0].closing_store.is_empty()
}
