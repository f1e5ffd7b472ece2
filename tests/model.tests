// Plans generated gardens for a caller with arbitrary answers, and audits each plan a foot and a
// week at a time. The audit is written from the spec, and calls none of the library's functions.

import random
import /beds { Plan, plan }
import /src/crops { Crops, Growth, Occupant, Sowing }
import /src/planting { Planting }
import /src/request { Demand, Lot, Request }
import /src/store_record { StoreRecord, StoreWeek }

// Each answer is a hash of the whole question, so any mistake in a question is likely to show.
data FickleCaller { seed: u32 }

fn FickleCaller.roll(self, question: [Int], sides: Int) -> Int {
  var hash = Int(@seed)
  for number in question {
    hash = (hash * 48_271 + (number + 1000) * 69_621) % 2_147_483_647
  }

  hash * 48_271 % 2_147_483_647 % sides
}

FickleCaller is Crops {
  fn growth(self, sowing: Sowing) -> Growth? {
    roll = @roll([sowing.crop, sowing.bed / 2, sowing.week], 16)
    if roll >= 12 {
      none
    } else {
      Growth { weeks_to_harvest: roll % 4, harvest_weeks: roll / 4 + 1 }
    }
  }

  fn yield_per_foot(self, sowing: Sowing, week: Int) -> Int {
    @roll([sowing.crop, sowing.bed / 2, sowing.week, week], 5)
  }

  fn suits(self, sowing: Sowing, history: [Occupant]) -> Bool {
    var question: List<Int> = [sowing.crop, sowing.bed, sowing.week]
    for each in history { question.extend([each.crop, each.sow_week, each.clear_week]) }
    @roll(question, 4) > 0
  }
}

fn random_request(seed: u32) -> Request {
  var rng = random.new(seed)
  weeks = 3 + rng.below(10)
  bed_feet = List.filled_by(1 + rng.below(3), _ => 1 + rng.below(14))
  demands = List.filled_by(1 + rng.below(3), crop => {
    weekly = List.filled_by(weeks, _ => rng.below(2) * rng.below(20))
    Demand { crop: 5 - crop * 3, value: 1 + rng.below(5), weekly }
  })

  var planted = List<Planting>()
  for _ in 0..rng.below(9) {
    planting = random_planting(edit rng, bed_feet, weeks)
    if is_free(planted, planting) { planted.push(planting) }
  }

  (this_week, min_feet, beam_width) = (rng.below(3), 1 + rng.below(3), 1 + rng.below(6))
  Request { weeks, this_week, bed_feet, planted, demands, min_feet, beam_width }
}

// Some of the crops keep, some have an opening store, and some have both.
fn with_stores(take request: Request, seed: u32) -> Request {
  var rng = random.new(seed)
  for edit demand in request.demands {
    demand.keep_weeks = [0, 0, 1, 1, 2, 3, 5, 20][rng.below(8)]
    demand.opening_store = List.filled_by(rng.below(2) * rng.below(4), _ => {
      Lot { amount: rng.below(15), last_good_week: rng.below(request.weeks + 3) }
    })
  }

  request
}

// It may be long gone, growing, or booked for during or after the season.
fn random_planting(edit rng: random.Rng, bed_feet: [Int], weeks: Int) -> Planting {
  (crop, bed) = (5 - rng.below(4) * 3, rng.below(bed_feet.size))
  from_foot = rng.below(bed_feet[bed])
  to_foot = from_foot + 1 + rng.below(bed_feet[bed] - from_foot)
  sow_week = rng.below(weeks + 12) - 10
  clear_week = sow_week + 1 + rng.below(5)
  harvest_week = sow_week + rng.below(clear_week - sow_week + 1)
  Planting { crop, bed, from_foot, to_foot, sow_week, harvest_week, clear_week }
}

fn on_foot(plantings: [Planting], bed: Int, foot: Int) -> List<Planting> {
  plantings.filter(each => each.bed == bed and each.from_foot <= foot < each.to_foot)
}

fn in_cell(plantings: [Planting], bed: Int, foot: Int, week: Int) -> List<Planting> {
  on_foot(plantings, bed, foot).filter(each => each.sow_week <= week < each.clear_week)
}

fn is_free(others: [Planting], planting: Planting) -> Bool {
  every foot in planting.from_foot..planting.to_foot {
    every week in planting.sow_week..planting.clear_week {
      in_cell(others, planting.bed, foot, week).is_empty()
    }
  }
}

// Whether the caller accepts this planting, and all that follow it, on each of its feet.
fn rotates(plantings: [Planting], planting: Planting) -> Bool {
  for foot in planting.from_foot..planting.to_foot {
    var history = List<Occupant>()
    for each in on_foot(plantings, planting.bed, foot).sorted_by(other => other.sow_week) {
      sowing = Sowing { crop: each.crop, bed: each.bed, week: each.sow_week }
      if each.sow_week >= planting.sow_week and not Crops.suits(sowing, history) { return false }
      history.push(Occupant {
        crop: each.crop,
        sow_week: each.sow_week,
        clear_week: each.clear_week,
      })
    }
  }

  true
}

fn harvest(planting: Planting, week: Int) -> Int {
  if week < planting.harvest_week or week >= planting.clear_week { return 0 }
  sowing = Sowing { crop: planting.crop, bed: planting.bed, week: planting.sow_week }
  Crops.yield_per_foot(sowing, week) * (planting.to_foot - planting.from_foot)
}

// What the caller would make of a sowing on these feet.
fn sown(sowing: Sowing, from_foot: Int, to_foot: Int) -> Planting? {
  growth = try Crops.growth(sowing)
  Sowing { crop, bed, week } = sowing
  harvest_week = week + growth.weeks_to_harvest
  clear_week = harvest_week + growth.harvest_weeks
  Planting { crop, bed, from_foot, to_foot, sow_week: week, harvest_week, clear_week, is_new: true }
}

fn audit_plantings(request: Request, plantings: [Planting]) {
  expect plantings.count(each => not each.is_new) == request.planted.size
  expect request.planted.all(each => plantings.has(each))

  for at, planting in plantings {
    expect is_free(plantings[..at], planting)
    if not planting.is_new { continue }

    Planting { crop, bed, from_foot, to_foot, sow_week, .. } = planting
    expect rotates(plantings, planting)
    expect 0 <= from_foot and from_foot + request.min_feet <= to_foot <= request.bed_feet[bed]
    expect request.this_week <= sow_week < request.weeks
    expect sown(Sowing { crop, bed, week: sow_week }, from_foot, to_foot) == planting
  }
}

fn audit_maps(request: Request, made: Plan, plantings: [Planting]) {
  for bed, map in made.beds {
    expect map.weeks.size == request.weeks
    for week, stretches in map.weeks {
      var drawn = List<List<Planting>>()
      for stretch in stretches {
        expect drawn.size == stretch.from_foot and stretch.from_foot < stretch.to_foot
        cell: List<Planting> = if stretch.planting is some(at) { [map.plantings[at]] } else { [] }
        drawn.grow_to(stretch.to_foot, cell)
      }

      expect drawn
        == List.filled_by(request.bed_feet[bed], foot => in_cell(plantings, bed, foot, week))
    }
  }
}

fn audit_calendar(request: Request, made: Plan, plantings: [Planting]) {
  in_order = plantings.sorted_by(each => (each.bed, each.from_foot))
  var jobs = List<(Int, Str, Planting, Int)>()
  for week in 0..request.weeks {
    for each in in_order {
      if each.clear_week == week { jobs.push((week, "clear", each, 0)) }
    }

    for each in in_order {
      if each.sow_week == week { jobs.push((week, "sow", each, 0)) }
    }

    for each in in_order {
      if harvest(each, week) > 0 { jobs.push((week, "harvest", each, harvest(each, week))) }
    }
  }

  expect made.calendar.map(job => (job.week, job.action.name, job.planting, job.amount)) == jobs
}

// Keeps a crop's store a unit at a time, where each unit is its last good week.
fn kept_store(demand: Demand, plantings: [Planting]) -> StoreRecord {
  grown = plantings.filter(each => each.crop == demand.crop)
  var units = demand.opening_store.flat_map(lot => List.filled(lot.amount, lot.last_good_week))
  var weeks = List<StoreWeek>()
  for week, wanted in demand.weekly {
    picked = grown.sum(each => harvest(each, week))
    units.grow_by(picked, week + demand.keep_weeks)
    units.sort()
    used = min(wanted, units.size)
    units.remove_range(0, used)
    spoiled = units.count(unit => unit == week)
    units.remove_range(0, spoiled)
    weeks.push(StoreWeek { picked, used, spoiled, left: units.size })
  }

  closing_store = units
    .chunks_by(unit => unit)
    .map(alike => { Lot { amount: alike.size, last_good_week: alike[0] } })

  StoreRecord { crop: demand.crop, weeks, closing_store }
}

// Whether the week would be less short with the extra planting.
fn helps(extra: Planting, plantings: [Planting], demand: Demand, week: Int) -> Bool {
  kept_store(demand, plantings + [extra]).weeks[week].used
    > kept_store(demand, plantings).weeks[week].used
}

fn audit_shortfalls(request: Request, made: Plan, plantings: [Planting]) {
  stores = request.demands.map(demand => kept_store(demand, plantings))
  expect made.stores == stores

  var shortfalls = List<(Int, Int, Int)>()
  for at, demand in request.demands {
    for week, wanted in demand.weekly {
      used = stores[at].weeks[week].used
      if used == wanted { continue }
      shortfalls.push((demand.crop, week, wanted - used))
      expect missed_chance(request, plantings, demand, week) == none
      expect missed_length(request, plantings, demand, week) == none
    }
  }

  expect made.shortfalls.map(each => (each.crop, each.week, each.amount)) == shortfalls
}

fn has_room(plantings: [Planting], extra: Planting) -> Bool {
  is_free(plantings, extra) and rotates(plantings + [extra], extra)
}

// Tries every bed, week and stretch for one more planting that would help this week.
fn missed_chance(
  request: Request,
  plantings: [Planting],
  demand: Demand,
  short_week: Int,
) -> Planting? {
  for bed, feet in request.bed_feet {
    for week in request.this_week..=short_week {
      for foot in 0..=feet - request.min_feet {
        for end in foot + request.min_feet..=feet {
          extra = sown(Sowing { crop: demand.crop, bed, week }, foot, end) else break
          if not has_room(plantings, extra) { break }
          if helps(extra, plantings, demand, short_week) { return extra }
        }
      }
    }
  }

  none
}

// Tries every stretch at each end of every new planting, for one that would help this week.
fn missed_length(
  request: Request,
  plantings: [Planting],
  demand: Demand,
  short_week: Int,
) -> Planting? {
  for each in plantings {
    if not each.is_new or each.crop != demand.crop { continue }
    for foot in 0..request.bed_feet[each.bed] {
      extra = if foot < each.from_foot {
        Planting { ..each, from_foot: foot, to_foot: each.from_foot }
      } else {
        Planting { ..each, from_foot: each.to_foot, to_foot: foot + 1 }
      }

      if extra.from_foot >= extra.to_foot or not has_room(plantings, extra) { continue }
      if helps(extra, plantings, demand, short_week) { return extra }
    }
  }

  none
}

// All that's short, of every crop in every week.
fn total_shortfall(request: Request, plantings: [Planting]) -> Int {
  request.demands.sum(demand => {
    demand.weekly.sum() - kept_store(demand, plantings).weeks.sum(week => week.used)
  })
}

// Strikes each new planting in turn, and expects a week or a later crop to miss it.
fn audit_need(request: Request, plantings: [Planting]) {
  shortfall = total_shortfall(request, plantings)
  for planting in plantings.filter(each => each.is_new) {
    others = plantings.filter(each => each != planting)
    expect total_shortfall(request, others) > shortfall or not rotates(others, planting)
  }
}

// The foot just past a new planting doesn't have a new one of the same crop and week.
fn audit_rows(plantings: [Planting]) {
  added = plantings.filter(each => each.is_new)
  for row in added {
    beside = on_foot(added, row.bed, row.to_foot)
    expect not beside.any(each => each.crop == row.crop and each.sow_week == row.sow_week)
  }
}

fn suits_foot(plantings: [Planting], planting: Planting, foot: Int) -> Bool {
  history = on_foot(plantings, planting.bed, foot)
    .filter(each => each.sow_week < planting.sow_week)
    .sorted_by(each => each.sow_week)
    .map(each => Occupant { crop: each.crop, sow_week: each.sow_week, clear_week: each.clear_week })

  Crops.suits(Sowing { crop: planting.crop, bed: planting.bed, week: planting.sow_week }, history)
}

fn audit_bookings(request: Request, made: Plan, plantings: [Planting]) {
  failing = request.planted.filter(each => {
    each.sow_week >= request.this_week
      and any foot in each.from_foot..each.to_foot { not suits_foot(plantings, each, foot) }
  })

  expect made.failing_bookings
    == failing.sorted_by(each => (each.bed, each.sow_week, each.from_foot))
}

fn audit(request: Request) {
  made = plan(request)
  plantings = made.beds.flat_map(map => map.plantings)

  audit_plantings(request, plantings)
  audit_maps(request, made, plantings)
  audit_calendar(request, made, plantings)
  audit_shortfalls(request, made, plantings)
  audit_need(request, plantings)
  audit_rows(plantings)
  audit_bookings(request, made, plantings)
}

test "every plan passes the audit" (seed: u32, variation: u32) {
  with Crops = FickleCaller { seed: seed ^ variation } { audit(random_request(seed)) }
}

test "every plan with crops in store passes the audit" (seed: u32, variation: u32) {
  with Crops = FickleCaller { seed: seed ^ variation } {
    audit(with_stores(random_request(seed), variation))
  }
}

// A week's demand takes most of the beds, which is enough for the search to leave it to its runs.
fn with_many_beds(take request: Request, seed: u32) -> Request {
  var rng = random.new(seed)
  for _ in 0..50 { request.bed_feet.push(1 + rng.below(6)) }
  for edit demand in request.demands {
    for edit amount in demand.weekly { amount *= 20 }
  }

  request
}

test "plans of many beds pass the audit too" {
  set_time_limit(120s)
  seed = u32(each(0..12))
  with Crops = FickleCaller { seed } {
    audit(with_many_beds(with_stores(random_request(seed), seed), seed))
  }
}

fn value_short(request: Request) -> Int {
  shortfalls = plan(request).shortfalls
  request.demands.sum(demand => {
    demand.value * shortfalls.filter(each => each.crop == demand.crop).sum(each => each.amount)
  })
}

test "a store never leaves more value short than there is without one" (seed: u32, variation: u32) {
  with Crops = FickleCaller { seed: seed ^ variation } {
    request = random_request(seed)
    expect value_short(with_stores(request, variation)) <= value_short(request)
  }
}

test "planning again loses no value if the rest of the plan is booked" (seed: u32, variation: u32) {
  with Crops = FickleCaller { seed: seed ^ variation } {
    request = with_stores(random_request(seed), variation)
    planted = plan(request).beds.flat_map(map => map.plantings)
    this_week = Int(variation) % request.weeks
    expect value_short(Request { ..request, planted, this_week }) <= value_short(request)
  }
}
