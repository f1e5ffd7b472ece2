// The steps of the search: one for each week in which a crop is wanted and could be grown.

import ./crops { BadAnswer, Sowing, is_wrong }
import ./request { Demand, Request, is_valid }
import ./timings { Choice, Timing, could_help, list_choices }

pub data Need {
  // A position in the request's demands.
  demand: Size,
  week: Int,

  // The sowings that may help this week, fresh or through the store. There's at least one. For a
  // stored crop, those that take the least ground for their harvest come first.
  choices: List<Frozen<Choice>>,

  // The fewest foot-weeks that a unit takes, if a sowing's ground is shared among its useful weeks.
  ground_per_unit: F64,
}

pub spec fn Need.is_for(self, request: Request) -> Bool {
  @demand < request.demands.size
    and 0 <= @week < request.weeks
    and @choices.size > 0
    and every choice in @choices {
      choice.is_for(request, request.demands[@demand].crop)
        and (request.demands[@demand].is_stored() or choice.timing.gives_in(@week))
    }
}

spec fn offers(needs: [Need], demand: Int, week: Int, sowing: Sowing) -> Bool {
  any need in needs {
    need.demand == demand
      and need.week == week
      and any choice in need.choices { choice.has(sowing) }
  }
}

pub spec fn are_distinct(needs: [Need]) -> Bool {
  needs.all_distinct(need => (need.demand, need.week))
}

pub spec fn are_real(needs: [Need], request: Request) -> Bool {
  are_distinct(needs) and every need in needs { need.is_for(request) }
}

// Each need is real, and every sowing that could help a week is among them.
pub spec fn are_the_needs(needs: [Need], request: Request) -> Bool {
  are_real(needs, request)
    and every at, demand in request.demands { covers(needs, request, at, demand.weekly.size) }
}

spec fn covers(needs: [Need], request: Request, at: Int, weeks: Int) -> Bool {
  demand = request.demands.get(at) else return true
  every week in 0..weeks {
    every sowing: Sowing {
      if could_help(request, demand, sowing, week) { offers(needs, at, week, sowing) }
    }
  }
}

// Whether some sowing is picked in the need's own week.
pub fn Need.could_be_fresh(self) -> Bool {
  @choices.any(choice => choice.timing.yield_in(@week) > 0)
}

// The number of beds that have one of the need's nearest sowings, whatever is in them.
pub fn Need.count_beds(self, demand: Demand) -> Int {
  Set.of(nearest(@choices, demand, @week).flat_map(choice => choice.beds)).size
}

// The least that `measure` gives for any of the need's nearest sowings.
pub fn Need.least(self, demand: Demand, measure: fn(Timing) -> Int) -> Int {
  nearest(@choices, demand, @week).map(choice => measure(choice.timing)).min()
    else panic("a need has a choice")
}

// A need is judged by the sowings whose own pickings reach it, if it has any. The others seldom
// turn out to help.
fn nearest(choices: [Frozen<Choice>], demand: Demand, week: Int) -> List<Frozen<Choice>> {
  claim result.is_empty() == choices.is_empty()

  reaching = choices.filter(choice => choice.timing.reaches(demand, week))
  if reaching.is_empty() { choices } else { reaching }
}

// Lists the needs by demand, and then by week.
pub fn list_needs(request: Request) -> List<Need> fails BadAnswer {
  proved require is_valid(request)
  claim if succeeds { are_the_needs(result, request) }

  claim if fails answer { is_wrong(request, answer) }

  var needs = List<Need>()
  for at, demand in request.demands {
    invariant are_distinct(needs)
      and every need in needs { need.is_for(request) and need.demand < at }

    var all_choices = list_choices(request, demand).map(choice => Frozen.of(choice))
    if demand.is_stored() {
      all_choices.sort_by(choice => ground_per_stored_unit(choice.timing, demand))
    }

    for week, wanted in demand.weekly {
      invariant are_distinct(needs) and every need in needs {
        need.is_for(request) and (need.demand < at or (need.demand == at and need.week < week))
      }

      invariant every done in 0..at { covers(needs, request, done, request.weeks) }
      invariant covers(needs, request, at, week)

      if wanted == 0 { continue }
      choices = all_choices.filter(choice => choice.timing.may_help(demand, week))
      rates =
        nearest(choices, demand, week).map(choice => ground_per_unit(choice.timing, demand, week))
      best = rates.min_by(rate => rate) else continue
      needs.push(Need { demand: at, week, choices, ground_per_unit: best })
    }
  }

  needs
}

fn ground_per_unit(timing: Timing, demand: Demand, week: Int) -> F64 {
  if demand.is_stored() { return ground_per_stored_unit(timing, demand) }
  F64(timing.duration()) / F64(timing.count_useful_weeks(demand) * timing.yield_in(week))
}

// A store evens out a sowing's better and worse weeks.
fn ground_per_stored_unit(timing: Timing, demand: Demand) -> F64 {
  F64(timing.duration()) / F64(timing.useful_yield(demand))
}
