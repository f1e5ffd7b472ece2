// The steps of the search: one for each week in which a crop is wanted and could be grown.

import ./crops { BadAnswer }
import ./request { Demand, Request }
import ./timings { Choice, Timing, list_choices }

pub data Need {
  // A position in the request's demands.
  demand: Size,
  week: Int,

  // The sowings that give something in this week. There's at least one.
  choices: List<Frozen<Choice>>,

  // The fewest foot-weeks that a unit takes, if a sowing's ground is shared among its useful weeks.
  ground_per_unit: F64,
}

// The number of beds that have a sowing for this need, whatever is in them.
pub fn Need.count_beds(self) -> Int { Set.of(@choices.flat_map(choice => choice.beds)).size }

// The least that `measure` gives for any of the need's timings.
pub fn Need.least(self, measure: fn(Timing) -> Int) -> Int {
  @choices.map(choice => measure(choice.timing)).min() else panic("a need has a choice")
}

// Lists the needs by demand, and then by week.
pub fn list_needs(request: Request) -> List<Need> fails BadAnswer {
  var needs = List<Need>()
  for at, demand in request.demands {
    all_choices = list_choices(request, demand).map(choice => Frozen.of(choice))
    for week, wanted in demand.weekly {
      if wanted == 0 { continue }
      choices = all_choices.filter(choice => choice.timing.yield_in(week) > 0)
      rates = choices.map(choice => ground_per_unit(choice, demand, week))
      best = rates.min_by(rate => rate) else continue
      needs.push(Need { demand: at, week, choices, ground_per_unit: best })
    }
  }

  needs
}

fn ground_per_unit(choice: Choice, demand: Demand, week: Int) -> F64 {
  timing = choice.timing
  F64(timing.duration()) / F64(timing.count_useful_weeks(demand) * timing.yield_in(week))
}
