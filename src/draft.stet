// A partial plan.

import ./crops { BadAnswer, blames, is_wrong, yields_of }
import ./ground { Ground }
import ./layout {
  belongs, fit_keeps_sound, fits, is_sound, layout_of, pickings, planting_adds_pickings,
  with_planting, stored_yields_are_amounts,
}
import ./needs { Need }
import ./planting { Planting }
import ./request { Request, is_valid }
import ./shortlist { Score }
import ./stock { are_amounts }
import ./supply { Supply, growth_is_counted }

// The drafts in a beam differ in only a few beds and crops, and share the rest.
pub type Draft {
  pub readonly grounds: List<Frozen<Ground>>,

  // The number of the last change to each bed. Two drafts with the same one have the same ground.
  pub readonly versions: List<Int>,

  // One for each of the request's demands.
  pub readonly supplies: List<Frozen<Supply>>,

  pub score: Score = Score { lost: 0, effort: 0.0 },
}

pub spec fn Draft.layout(self) -> [[Planting]] { @grounds.map(ground => ground.sown) }

// The draft has the request's beds, and its `unmet` is what its plantings really leave short.
pub spec fn Draft.describes(self, request: Request) -> Bool {
  @grounds.size == request.bed_feet.size
    and @versions.size == request.bed_feet.size
    and @supplies.size == request.demands.size
    and (every bed, ground in @grounds {
      ground.bed == bed and ground.feet == request.bed_feet[bed]
    })
    and every at, demand in request.demands {
      @supplies[at].is_for(demand, pickings(@layout(), demand))
    }
}

// Each bed has what's already planted there, and then only new plantings.
pub spec fn starts_as_given(request: Request, layout: [[Planting]]) -> Bool {
  every bed, plantings in layout {
    plantings
      == request.given().filter(each => each.bed == bed) + plantings.filter(each => each.is_new)
  }
}

// What's true of every draft in the search.
pub spec fn Draft.is_sound(self, request: Request) -> Bool {
  @describes(request) and is_sound(request, @layout()) and starts_as_given(request, @layout())
}

// `after` is this draft with one more planting, whose harvest counts toward `demand`.
pub spec fn Draft.grows_to(self, after: Draft, planting: Planting, demand: Int?) -> Bool {
  after.layout() == with_planting(@layout(), planting)
    and after.versions.size == @versions.size
    and after.grounds.size == @grounds.size
    and (every bed, ground in @grounds {
      after.grounds[bed].bed == ground.bed and after.grounds[bed].feet == ground.feet
    })
    and after.supplies.size == @supplies.size
    and every at, supply in @supplies {
      if at == demand {
        supply.grows_to(after.supplies[at], planting)
      } else {
        after.supplies[at].value == supply.value
      }
    }
}

// The draft that has only what's already planted, and any new plantings that are being kept.
pub fn Draft.new(request: Request, kept: [Planting] = []) -> Draft fails BadAnswer {
  proved require is_valid(request)
  spec is_sane = every each in kept { belongs(request, each) }
  claim if succeeds and is_sane {
    result.describes(request) and result.layout() == layout_of(request, kept)
  }

  claim if succeeds and is_sane { stored_yields_are_amounts(request.demands, kept) }
  claim if is_sane and fails answer { is_wrong(request, answer) }

  beds = request.bed_feet.size
  var draft = Draft {
    grounds: List.filled_by(beds, bed => Frozen.of(Ground.new(bed, request.bed_feet[bed]))),
    versions: List.filled(beds, 0),
    supplies: request.demands.map(demand => Frozen.of(Supply.new(demand))),
  }

  prove every demand in request.demands {
    pickings(draft.layout(), demand) == demand.weekly.map(_ => 0)
  }

  plantings = request.plantings_with(kept)
  for at, planting in plantings {
    invariant if is_sane {
      draft.describes(request) and every bed in 0..beds {
        draft.layout()[bed] == plantings[..at].filter(each => each.bed == bed)
      }
    }

    invariant if is_sane { stored_yields_are_amounts(request.demands, plantings[..at]) }

    demand = request.demands.find_where(each => each.crop == planting.crop)
    spec before = draft
    draft.add(planting, demand, version: 0)
    proof if is_sane {
      growth_is_described(request, before, draft, planting, demand)
    }
  }

  draft
}

// Adds a planting, and counts its harvest toward the demand for its crop, if there is one.
pub fn Draft.add(edit self, planting: Planting, demand: Size?, version: Int) fails BadAnswer {
  claim if succeeds and planting.from_foot < planting.to_foot {
    (old self).grows_to(self, planting, demand)
  }

  claim if succeeds {
    @versions == (old @versions).with_item_at(planting.bed, version)
  }

  claim if succeeds {
    every bed in 0..@grounds.size {
      bed == planting.bed or @grounds[bed].value == (old @grounds)[bed].value
    }
  }

  claim if fails answer {
    any supply in old @supplies {
      any week in 0..supply.unmet.size { blames(answer, planting, week) }
    }
  }

  @grounds[planting.bed].edit_value(ground => ground.add(planting))
  @versions[planting.bed] = version
  if demand is some(at) { @supplies[at].edit_value(supply => supply.add(planting)) }
}

pub fn Draft.value_lost(self, request: Request, needs: [Need]) -> i128 {
  var lost: i128 = 0
  for need in needs { lost += @unmet_value(request, need) }
  lost
}

pub fn Draft.unmet_value(self, request: Request, need: Need) -> i128 {
  i128(@supplies[need.demand].unmet[need.week]) * request.demands[need.demand].value
}

pub fn Draft.new_plantings(self) -> List<Planting> {
  claim result == @layout()
    .flat_map(bed => bed.filter(each => each.clear_week > 0).filter(each => each.is_new))

  @grounds.flat_map(ground => ground.plantings.filter(planting => planting.is_new))
}

proof fn growth_is_described(
  request: Request,
  before: Draft,
  after: Draft,
  planting: Planting,
  demand: Int?,
) {
  require is_valid(request), before.describes(request), before.grows_to(after, planting, demand)
  require 0 <= planting.bed < request.bed_feet.size, planting.from_foot < planting.to_foot
  require every at, each in request.demands { (at == demand) == (each.crop == planting.crop) }
  claim after.describes(request) and stored_yields_are_amounts(request.demands, [planting])

  prove every at, each in request.demands {
    after.supplies[at].is_for(each, pickings(after.layout(), each))
      and (at != demand or are_amounts(yields_of(planting, each.weekly.size)))
  } by {
    planting_adds_pickings(before.layout(), planting, each)
    if at == demand {
      growth_is_counted(
        before.supplies[at],
        after.supplies[at],
        planting,
        each,
        pickings(before.layout(), each),
      )
    }
  }
}

pub proof fn growth_is_sound(
  request: Request,
  before: Draft,
  after: Draft,
  planting: Planting,
  demand: Int,
) {
  require is_valid(request), before.is_sound(request), before.grows_to(after, planting, demand)
  require fits(request, before.layout(), planting)
  require 0 <= demand < request.demands.size, request.demands[demand].crop == planting.crop
  claim after.is_sound(request)

  growth_is_described(request, before, after, planting, demand)
  fit_keeps_sound(request, before.layout(), planting)
}
