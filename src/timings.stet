// The ways to time a crop, asked of the caller once before the search.

import ./crops { BadAnswer, Sowing }
import ./request { Demand, Request }

pub data Timing {
  sow_week: Int,
  harvest_week: Int,
  clear_week: Int,

  // What a foot gives in each week from `harvest_week`, until it's cleared or the season ends.
  yields: List<Int>,
}

pub fn Timing.duration(self) -> Int { @clear_week - @sow_week }

pub fn Timing.yield_in(self, week: Int) -> Int { @yields.get(week - @harvest_week) else 0 }

// A timing, and the beds where the crop grows that way. Most beds are alike, so grouping them lets
// the search size a planting once for all of them.
pub data Choice { timing: Timing, beds: List<Size> }

// Lists the sowings that would give something in a week when the crop is wanted.
pub fn list_choices(request: Request, demand: Demand) -> List<Choice> fails BadAnswer {
  last_wanted = demand.weekly.find_last_where(amount => amount > 0) else return []
  var beds_by_timing = Map<Timing, List<Size>>()
  for week in request.this_week..=last_wanted {
    for bed, _ in request.bed_feet {
      timing = ask_timing(Sowing { crop: demand.crop, bed, week }, request.weeks) else continue
      if timing.count_useful_weeks(demand) > 0 {
        beds_by_timing.get_or_insert(timing, []).push(bed)
      }
    }
  }

  beds_by_timing.map((timing, beds) => Choice { timing, beds })
}

// The number of weeks in which it gives something that's wanted.
pub fn Timing.count_useful_weeks(self, demand: Demand) -> Int {
  var count = 0
  for at, amount in @yields {
    if amount > 0 and demand.weekly[@harvest_week + at] > 0 { count += 1 }
  }

  count
}

fn ask_timing(sowing: Sowing, weeks: Int) -> Timing? fails BadAnswer {
  growth = try sowing.growth()
  harvest_week = sowing.week + growth.weeks_to_harvest
  clear_week = harvest_week + growth.harvest_weeks

  var yields = List<Int>()
  for week in harvest_week..min(clear_week, weeks) { yields.push(sowing.yield_per_foot(week)) }
  Timing { sow_week: sowing.week, harvest_week, clear_week, yields }
}
