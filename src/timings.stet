// The ways to time a crop, asked of the caller once before the search.

import ./crops {
  BadAnswer, Crops, Occupant, Sowing, is_growth_in_range, is_open, is_picked_in, is_wrong,
  yields_of,
}
import ./planting { Planting }
import ./request { Demand, Request, max_number, wants_picking }
import ./stock { are_amounts }

pub data Timing {
  sow_week: Int,
  harvest_week: Int,
  clear_week: Int,

  // What a foot gives in each week from `harvest_week`, until it's cleared or the season ends.
  yields: List<Int>,
}

pub fn Timing.duration(self) -> Int { @clear_week - @sow_week }

// What a sowing of this crop would add to the history of its ground.
pub fn Timing.occupant(self, crop: Int) -> Occupant {
  Occupant { crop, sow_week: @sow_week, clear_week: @clear_week }
}

// A new planting of this crop on these feet.
pub fn Timing.planting(self, crop: Int, bed: Int, from_foot: Int, to_foot: Int) -> Planting {
  Timing { sow_week, harvest_week, clear_week, .. } = self
  Planting { crop, bed, from_foot, to_foot, sow_week, harvest_week, clear_week, is_new: true }
}

pub fn Timing.yield_in(self, week: Int) -> Int { @yields.get(week - @harvest_week) else 0 }

pub spec fn Timing.gives_in(self, week: Int) -> Bool {
  0 <= week - @harvest_week < @yields.size and @yields[week - @harvest_week] > 0
}

// What a foot gives in each week of the season.
pub spec fn Timing.by_week(self, weeks: Size) -> [Int] {
  opaque

  claim result.size == weeks
  claim every week in 0..weeks { result[week] == (@yields.get(week - @harvest_week) else 0) }

  range_list(0, weeks).map(week => @yields.get(week - @harvest_week) else 0)
}

// A timing, and the beds where the crop grows that way. Most beds are alike, so grouping them lets
// the search size a planting once for all of them.
pub data Choice { timing: Timing, beds: List<Size> }

// The timing is what the caller says of this crop in this bed.
pub spec fn Timing.is_as_told(self, crop: Int, bed: Int, weeks: Int) -> Bool {
  sowing = Sowing { crop, bed, week: @sow_week }
  growth = Crops.growth(sowing) else return false

  is_growth_in_range(growth, @sow_week)
    and @harvest_week == @sow_week + growth.weeks_to_harvest
    and @clear_week == @harvest_week + growth.harvest_weeks
    and @yields.size == max(0, min(@clear_week, weeks) - @harvest_week)
    and every week in @harvest_week..min(@clear_week, weeks) {
      0 <= @yields[week - @harvest_week] <= max_number
        and @yields[week - @harvest_week] == Crops.yield_per_foot(sowing, week)
    }
}

pub spec fn is_timed_as(planting: Planting, timing: Timing) -> Bool {
  planting.sow_week == timing.sow_week
    and planting.harvest_week == timing.harvest_week
    and planting.clear_week == timing.clear_week
}

pub proof fn timing_has_yields(timing: Timing, planting: Planting, weeks: Size) {
  require is_timed_as(planting, timing), timing.is_as_told(planting.crop, planting.bed, weeks)
  claim timing.by_week(weeks) == yields_of(planting, weeks) and are_amounts(timing.by_week(weeks))
}

pub spec fn Choice.is_for(self, request: Request, crop: Int) -> Bool {
  request.this_week <= @timing.sow_week < request.weeks and @beds.size > 0 and every bed in @beds {
    bed < request.bed_feet.size and @timing.is_as_told(crop, bed, request.weeks)
  }
}

pub spec fn Choice.has(self, sowing: Sowing) -> Bool {
  @timing.sow_week == sowing.week and any bed in @beds { bed == sowing.bed }
}

// The sowing can still be made, and would give some of this demand's crop in this week, which is
// wanted before it spoils.
pub spec fn would_give(request: Request, demand: Demand, sowing: Sowing, week: Int) -> Bool {
  sowing.crop == demand.crop
    and 0 <= sowing.bed < request.bed_feet.size
    and request.this_week <= sowing.week
    and 0 <= week < demand.weekly.size
    and wants_picking(demand, week)
    and is_picked_in(sowing, week)
    and Crops.yield_per_foot(sowing, week) > 0
}

// The sowing would give something in a week that wants it, or else something earlier for the store.
pub spec fn could_help(request: Request, demand: Demand, sowing: Sowing, week: Int) -> Bool {
  (demand.weekly.get(week) else 0) > 0 and any picking in 0..week + 1 {
    (demand.is_stored() or picking == week) and would_give(request, demand, sowing, picking)
  }
}

spec fn is_useful(request: Request, demand: Demand, sowing: Sowing) -> Bool {
  any week in 0..demand.weekly.size { would_give(request, demand, sowing, week) }
}

// Lists the sowings that would give something that's wanted while it's good.
pub fn list_choices(request: Request, demand: Demand) -> List<Choice> fails BadAnswer {
  proved require demand.weekly.size == request.weeks
  claim if succeeds {
    every choice in result { choice.is_for(request, demand.crop) }
  }

  claim if succeeds {
    every sowing: Sowing {
      if is_useful(request, demand, sowing) {
        any choice in result { choice.has(sowing) }
      }
    }
  }

  claim if request.this_week >= 0 and request.demands.has(demand) and fails answer {
    is_wrong(request, answer)
  }

  last_wanted = demand.weekly.find_last_where(amount => amount > 0) else return []
  var beds_by_timing = Map<Timing, List<Size>>()
  for week in request.this_week..last_wanted + 1 {
    invariant every timing, beds in beds_by_timing {
      Choice { timing, beds }.is_for(request, demand.crop)
    }

    invariant every sowing: Sowing {
      if is_useful(request, demand, sowing) and sowing.week < week { lists(beds_by_timing, sowing) }
    }

    for bed, _ in request.bed_feet {
      invariant every timing, beds in beds_by_timing {
        Choice { timing, beds }.is_for(request, demand.crop)
      }

      invariant every sowing: Sowing {
        if is_useful(request, demand, sowing)
            and (sowing.week < week or (sowing.week == week and sowing.bed < bed)) {
          lists(beds_by_timing, sowing)
        }
      }

      timing = ask_timing(Sowing { crop: demand.crop, bed, week }, request.weeks) else continue
      if timing.count_useful_weeks(demand) > 0 {
        beds_by_timing.get_or_insert(timing, []).push(bed)
      }
    }
  }

  beds_by_timing.map((timing, beds) => Choice { timing, beds })
}

spec fn lists(beds_by_timing: Map<Timing, List<Size>>, sowing: Sowing) -> Bool {
  any timing, beds in beds_by_timing { Choice { timing, beds }.has(sowing) }
}

// The number of weeks in which it gives something that's wanted.
pub fn Timing.count_useful_weeks(self, demand: Demand) -> Int {
  claim (result > 0)
    == any at, amount in @yields { amount > 0 and wants_picking(demand, @harvest_week + at) }

  var count = 0
  for at, amount in @yields {
    if amount > 0 and demand.has_use_for(@harvest_week + at) { count += 1 }
  }

  count
}

// What a foot gives in all of those weeks.
pub fn Timing.useful_yield(self, demand: Demand) -> Int {
  var total = 0
  for at, amount in @yields {
    if demand.has_use_for(@harvest_week + at) { total += amount }
  }

  total
}

// Whether it could make this week less short. Any earlier picking of a stored crop might, since it
// can spare other stock even if it doesn't last.
pub fn Timing.may_help(self, demand: Demand, week: Int) -> Bool {
  if demand.is_stored() { @gives_between(0, week) } else { @yield_in(week) > 0 }
}

// Whether any of its own pickings is good in this week.
pub fn Timing.reaches(self, demand: Demand, week: Int) -> Bool {
  @gives_between(week - demand.keep_weeks, week)
}

pub fn Timing.gives_between(self, first: Int, last: Int) -> Bool {
  claim if @yields.size <= @clear_week - @harvest_week {
    result == any week in first..last + 1 { @gives_in(week) }
  }

  any week in max(first, @harvest_week)..min(last + 1, @clear_week) { @yield_in(week) > 0 }
}

fn ask_timing(sowing: Sowing, weeks: Int) -> Timing? fails BadAnswer {
  claim if succeeds {
    if result is some(timing) {
      timing.sow_week == sowing.week and timing.is_as_told(sowing.crop, sowing.bed, weeks)
    } else {
      Crops.growth(sowing) is none
    }
  }

  claim if fails answer {
    every request: Request {
      if request.weeks == weeks and sowing.week >= 0 and is_open(request, sowing) {
        is_wrong(request, answer)
      }
    }
  }

  growth = try sowing.growth()
  harvest_week = sowing.week + growth.weeks_to_harvest
  clear_week = harvest_week + growth.harvest_weeks

  var yields = List<Int>()
  for week in harvest_week..min(clear_week, weeks) { yields.push(sowing.yield_per_foot(week)) }
  Timing { sow_week: sowing.week, harvest_week, clear_week, yields }
}
