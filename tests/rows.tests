// Small gardens where the search sows a row in pieces, and others whose plantings only look alike.

import /beds { Plan, plan }
import /src/calendar { Action }
import /src/crops { Crops, Growth, Occupant, Sowing }
import /src/planting { Planting }
import /src/request { Demand, Request, max_number }
import /src/samples { planned, planted, wanted }
import /src/shortfalls { Shortfall }
import ./plans { new_plantings }

const beans = 1
const peas = 2
const radish = 3
const cress = 4
const kale = 5

data Grower {}

Grower is Crops {
  fn growth(self, sowing: Sowing) -> Growth? {
    Sowing { crop, week, .. } = sowing
    if crop == beans and week <= 1 { return Growth { weeks_to_harvest: 2, harvest_weeks: 3 } }
    if crop == peas and week <= 1 { return Growth { weeks_to_harvest: 1, harvest_weeks: 2 } }
    if week == 0 { Growth { weeks_to_harvest: 2, harvest_weeks: 1 } } else { none }
  }

  fn yield_per_foot(self, sowing: Sowing, week: Int) -> Int {
    if sowing.crop == beans { return [1, 3, 2][week - sowing.week - 2] }
    if sowing.crop == peas { [1, 3][week - sowing.week - 1] } else { 1 }
  }

  fn suits(self, _sowing: Sowing, _history: [Occupant]) -> Bool { true }
}

with Crops = Grower {}

fn garden(demands: [Demand]) -> Request {
  Request { weeks: 6, bed_feet: [30], demands, min_feet: 5 }
}

fn bean_garden() -> Request {
  garden([Demand { crop: beans, weekly: [0, 0, 0, 40, 30, 40] }])
}

fn Plan.jobs_of(self, planting: Planting) -> List<(Int, Action, Int)> {
  @calendar.filter(job => job.planting == planting).map(job => (job.week, job.action, job.amount))
}

test "two pieces of beans are one row, whatever grew there before" {
  var request = bean_garden()
  if each(false, true) { request.planted.push(planted(kale, (0, 10), (-8, -4, -2))) }
  made = plan(request)

  (row, earlier) = (planned(beans, (0, 20), (1, 3, 6)), planned(beans, (20, 30), (0, 2, 5)))
  expect new_plantings(made) == [row, earlier] and made.shortfalls.is_empty()
  expect made.jobs_of(row)
    == [(1, :sow, 0), (3, :harvest, 20), (4, :harvest, 60), (5, :harvest, 40)]
  expect made.beds[0].weeks[1].map(each => (each.from_foot, each.to_foot)) == [(0, 20), (20, 30)]
}

test "four pieces of peas that keep are one row" {
  made = plan(garden([Demand { crop: peas, weekly: [0, 40, 20, 10, 10, 20], keep_weeks: 2 }]))

  row = planned(peas, (0, 23), (0, 1, 3))
  expect new_plantings(made) == [row, planned(peas, (23, 30), (1, 2, 4))]
  expect made.jobs_of(row) == [(0, :sow, 0), (1, :harvest, 23), (2, :harvest, 69), (3, :clear, 0)]
  expect made.shortfalls == [Shortfall { crop: peas, week: 1, amount: 17 }]
}

test "two crops with the same dates stay apart" {
  demands = [radish, cress].map(crop => wanted(crop, 15, week: 2, weeks: 6))
  sown = new_plantings(plan(garden(demands)))
  expect sown.map(each => (each.crop, each.to_foot - each.from_foot)).sorted()
    == [(radish, 15), (cress, 15)]
}

test "a row doesn't cross a gap of one foot, or run into the next bed" {
  made = plan(Request {
    ..garden([wanted(radish, 59, week: 2, weeks: 6)]),
    bed_feet: [30, 30],
    planted: [planted(kale, (10, 11), (-1, 5, 6))],
  })

  expect new_plantings(made).map(each => (each.bed, each.from_foot, each.to_foot))
    == [(0, 0, 10), (0, 11, 30), (1, 0, 30)]
}

test "what's already planted joins nothing, even if it's passed back as new" {
  given = [planted(radish, (0, 5), (0, 2, 3)), planted(radish, (5, 10), (0, 2, 3))]
  is_new = each(false, true)
  made = plan(Request {
    ..garden([wanted(radish, 30, week: 2, weeks: 6)]),
    planted: given.map(each => Planting { ..each, is_new }),
  })

  expect made.beds[0].plantings == given[..] + [planned(radish, (10, 30), (0, 2, 3))]
}

test "the longest bed's pieces join too" {
  scale = max_number / 30
  var request = Request { ..bean_garden(), bed_feet: [30 * scale], min_feet: 5 * scale }
  for edit amount in request.demands[0].weekly { amount *= scale }

  expect new_plantings(plan(request)).map(each => each.to_foot) == [20 * scale, 30 * scale]
}
