// A garden where early tomatoes look like the cheapest way to meet weeks 4 and 5, until week 7
// calls for so many late ones that they meet every week.

import /beds { Plan, plan }
import /src/crops { Crops, Growth, Occupant, Sowing }
import /src/planting { Planting }
import /src/request { Demand, Request }
import /src/samples { planted }
import /src/shortfalls { Shortfall }
import ./plans { all_plantings, new_plantings, total_feet }

const tomato = 1
const lettuce = 2
const corn = 3

data Grower {}

Grower is Crops {
  fn growth(self, sowing: Sowing) -> Growth? {
    Sowing { crop, week, .. } = sowing
    if crop == tomato and week <= 1 { return Growth { weeks_to_harvest: 2, harvest_weeks: 5 } }
    if crop == lettuce and week == 2 { return Growth { weeks_to_harvest: 3, harvest_weeks: 1 } }
    if crop == corn and week == 7 { return Growth { weeks_to_harvest: 2, harvest_weeks: 1 } }
    none
  }

  fn yield_per_foot(self, sowing: Sowing, week: Int) -> Int {
    if sowing.crop == tomato { [1, 1, 4, 4, 1][week - sowing.week - 2] } else { 1 }
  }

  fn suits(self, sowing: Sowing, history: [Occupant]) -> Bool {
    sowing.crop != corn or history.last()?.crop == tomato
  }
}

with Crops = Grower {}

fn tomato_garden(weeks: Int = 8) -> Request {
  weekly = List.filled_by(weeks, week => if 4 <= week <= 7 { 40 } else { 0 })
  demands = [Demand { crop: tomato, value: 5, weekly }]
  Request { weeks, bed_feet: [30, 30, 30], demands, min_feet: 5, beam_width: 16 }
}

fn Plan.sowings_of(self, crop: Int, week: Int) -> List<Planting> {
  new_plantings(self).filter(each => each.crop == crop and each.sow_week == week)
}

// How many of a planting's feet one of `others` also uses.
fn shared_feet(planting: Planting, others: [Planting]) -> Int {
  others.filter(other => other.bed == planting.bed).sum(other => {
    max(0, min(planting.to_foot, other.to_foot) - max(planting.from_foot, other.from_foot))
  })
}

test "no early tomatoes are sown when the late ones meet every week" {
  made = plan(tomato_garden())
  expect total_feet(made.sowings_of(tomato, 0)) == 0
  expect total_feet(made.sowings_of(tomato, 1)) >= 40 and made.shortfalls.is_empty()
}

test "lettuce gets the ground that early tomatoes don't need" {
  var request = tomato_garden()
  request.demands.push(Demand { crop: lettuce, weekly: [0, 0, 0, 0, 0, 50, 0, 0] })
  made = plan(request)

  expect total_feet(made.sowings_of(tomato, 0)) == 0
  expect total_feet(made.sowings_of(tomato, 1)) == 40
    and total_feet(made.sowings_of(lettuce, 2)) == 50
  expect made.shortfalls.is_empty()
}

test "the lettuce is one row in each bed" {
  var request = tomato_garden()
  request.demands.push(Demand { crop: lettuce, weekly: [0, 0, 0, 0, 0, 50, 0, 0] })
  made = plan(request)

  pickings = made.calendar.filter(job => job.action == :harvest and job.planting.crop == lettuce)
  expect made.sowings_of(lettuce, 2).map(each => (each.bed, each.from_foot, each.to_foot))
    == [(0, 10, 30), (2, 0, 30)]
  expect pickings.map(job => job.amount) == [20, 30] and made.shortfalls.is_empty()
}

test "early tomatoes that are already planted stay, though no week needs them" {
  growing = planted(tomato, (0, 10), (0, 2, 7), bed: 1)
  made = plan(Request { ..tomato_garden(), planted: [growing] })

  expect all_plantings(made).filter(each => not each.is_new) == [growing]
  expect total_feet(made.sowings_of(tomato, 0)) == 0
  expect total_feet(made.sowings_of(tomato, 1)) >= 40 and made.shortfalls.is_empty()
}

test "one early planting stays for a week that only it can meet" {
  var request = Request { ..tomato_garden(), beam_width: each(1, 16) }
  request.demands[0].weekly[2] = 1
  made = plan(request)

  expect made.sowings_of(tomato, 0).size == 1
  expect made.shortfalls.is_empty()
}

test "early tomatoes stay only where corn has to follow them" {
  var request = tomato_garden(weeks: 10)
  request.demands.push(Demand { crop: corn, weekly: [0, 0, 0, 0, 0, 0, 0, 0, 0, 10] })
  made = plan(request)

  (early, following) = (made.sowings_of(tomato, 0), made.sowings_of(corn, 7))
  expect following.all(each => shared_feet(each, early) == each.to_foot - each.from_foot)
  expect early.all(each => shared_feet(each, following) > 0)

  missing = Shortfall { crop: corn, week: 9, amount: 10 - total_feet(made.sowings_of(corn, 7)) }
  expect made.shortfalls == [missing].filter(each => each.amount > 0)
}
