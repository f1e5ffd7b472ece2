// The value that a layout leaves unmet, for proofs. A draft's score is proved to equal it.

import ./layout { fits, pickings, short }
import ./needs { Need }
import ./planting { Planting }
import ./request { Request, is_valid }
import ./stock { helps }
import ./timings { Timing }

pub spec fn shortage(request: Request, layout: [[Planting]], need: Need) -> Int {
  demand = request.demands.get(need.demand) else return 0
  short(layout, demand, need.week)
}

pub spec fn loss_in(request: Request, layout: [[Planting]], need: Need) -> Int {
  demand = request.demands.get(need.demand) else return 0
  short(layout, demand, need.week) * demand.value
}

pub spec fn loss(request: Request, layout: [[Planting]], needs: [Need]) -> Int {
  needs.sum(need => loss_in(request, layout, need))
}

// No week is shorter in `after` than it was in `before`.
pub spec fn gives_no_less(request: Request, after: [[Planting]], before: [[Planting]]) -> Bool {
  every demand in request.demands {
    every week in 0..request.weeks { short(after, demand, week) <= short(before, demand, week) }
  }
}

// The need is met, or no foot of its sowings that would help it fits anywhere. A planting that only
// helps it by being longer first helps an earlier week, so that week's need isn't settled.
pub spec fn is_settled(request: Request, layout: [[Planting]], need: Need) -> Bool {
  shortage(request, layout, need) == 0 or every choice in need.choices {
    every bed in choice.beds { is_ruled_out(request, layout, need, choice.timing, bed) }
  }
}

pub spec fn is_ruled_out(
  request: Request,
  layout: [[Planting]],
  need: Need,
  timing: Timing,
  bed: Int,
) -> Bool {
  demand = request.demands.get(need.demand) else return true
  not helps_need(request, layout, need, timing, 1)
    or has_no_room(request, layout, demand.crop, bed, timing.sow_week)
}

pub spec fn helps_need(
  request: Request,
  layout: [[Planting]],
  need: Need,
  timing: Timing,
  feet: Int,
) -> Bool {
  opaque
  demand = request.demands.get(need.demand) else return false
  helps(demand, pickings(layout, demand), timing.by_week(demand.weekly.size), feet, need.week)
}

pub spec fn all_settled(request: Request, layout: [[Planting]], needs: [Need]) -> Bool {
  every need in needs { is_settled(request, layout, need) }
}

pub spec fn has_no_room(
  request: Request,
  layout: [[Planting]],
  crop: Int,
  bed: Int,
  sow_week: Int,
) -> Bool {
  every planting: Planting {
    if planting.crop == crop and planting.bed == bed and planting.sow_week == sow_week {
      not fits(request, layout, planting)
    }
  }
}

// `after` is `before`, or has more plantings and loses less for them.
pub spec fn builds_on(
  request: Request,
  after: [[Planting]],
  before: [[Planting]],
  needs: [Need],
) -> Bool {
  after == before
    or (gives_no_less(request, after, before)
      and loss(request, after, needs) < loss(request, before, needs))
}

pub proof fn more_harvest_loses_no_more(
  request: Request,
  after: [[Planting]],
  before: [[Planting]],
  need: Need,
) {
  require is_valid(request), 0 <= need.week < request.weeks, gives_no_less(request, after, before)
  claim 0 <= loss_in(request, after, need) <= loss_in(request, before, need)
}

pub proof fn more_harvest_loses_less(
  request: Request,
  needs: [Need],
  after: [[Planting]],
  before: [[Planting]],
) {
  require is_valid(request), every need in needs { 0 <= need.week < request.weeks }
  require gives_no_less(request, after, before)
  claim 0 <= loss(request, after, needs) <= loss(request, before, needs)
  claim if any need in needs {
    shortage(request, after, need) < shortage(request, before, need)
  } {
    loss(request, after, needs) < loss(request, before, needs)
  }

  if needs.last() is some(last) {
    more_harvest_loses_less(request, needs[..needs.size - 1], after, before)
    more_harvest_loses_no_more(request, after, before, last)
  }
}

pub proof fn loss_is_zero_only_if_met(request: Request, layout: [[Planting]], needs: [Need]) {
  require is_valid(request)
  claim loss(request, layout, needs) >= 0
  claim if loss(request, layout, needs) == 0 { all_settled(request, layout, needs) }
}
