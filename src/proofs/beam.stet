// Why the beam's drafts stay sound, and why it overlooks no room.

part of beam

// What a sweep has done so far.
spec data Progress {
  start: List<List<Planting>>,
  reached: List<Need>,

  // A bed has its plantings from `start` up to this version, and those in `changed` after it.
  first_version: Int,
  changed: List<List<Planting>>,
}

spec fn Progress.bed_at(self, bed: Int, version: Int) -> [Planting] {
  (if version <= @first_version {
    @start.get(bed)
  } else {
    @changed.get(version - @first_version - 1)
  }) else []
}

spec fn Progress.has_versions_of(self, draft: Draft) -> Bool {
  draft.versions.size == draft.layout().size and every bed, version in draft.versions {
    version <= @first_version + @changed.size and draft.layout()[bed] == @bed_at(bed, version)
  }
}

// It's the same sweep at the same need, and has at most changed more beds.
spec fn Progress.continues(self, earlier: Progress) -> Bool {
  @start == earlier.start
    and identical(@reached, earlier.reached)
    and @first_version == earlier.first_version
    and earlier.changed.is_prefix_of(@changed)
}

// The draft is sound, was built from the start, and has the right score.
spec fn is_entrant(request: Request, start: [[Planting]], reached: [Need], draft: Draft) -> Bool {
  opaque
  draft.is_sound(request)
    and draft.score.lost == loss(request, draft.layout(), reached)
    and builds_on(request, draft.layout(), start, reached)
}

spec fn Progress.has(self, request: Request, draft: Draft) -> Bool {
  is_entrant(request, @start, @reached, draft) and @has_versions_of(draft)
}

spec fn Progress.starting_loss(self, request: Request) -> Int { loss(request, @start, @reached) }

// The draft loses less than the start, unless the start has settled all of these needs.
spec fn Progress.is_led_by(self, request: Request, draft: Draft, needs: [Need]) -> Bool {
  draft.score.lost < @starting_loss(request)
    or (draft.score.lost == @starting_loss(request) and all_settled(request, @start, needs))
}

spec fn marks(outlooks: [[Outlook]], request: Request, reached: [Need]) -> Bool {
  outlooks.size == request.demands.size and every demand, weeks in outlooks {
    weeks.size == request.weeks and every week, outlook in weeks {
      outlook.is_reached == any need in reached { need.demand == demand and need.week == week }
    }
  }
}

spec fn Search.is_in_order(self) -> Bool {
  is_valid(@request)
    and marks(@outlooks, @request, @progress.reached)
    and are_distinct(@progress.reached)
    and are_in_season(@progress.reached, @request)
    and @last_version == @progress.first_version + @progress.changed.size
}

// What's true of the beam between two needs.
spec fn Search.holds(self, beam: [Draft]) -> Bool {
  @is_in_order()
    and beam.size > 0
    and @progress.is_led_by(@request, beam[0], @progress.reached)
    and every draft in beam { @progress.has(@request, draft) }
}

spec fn Search.are_entered(self, best: Shortlist<Draft>) -> Bool {
  best.width >= 1 and every entry in best.entries {
    entry.score.lost == entry.item.score.lost and @progress.has(@request, entry.item)
  }
}

// Each draft has added to the start, and so loses less than it.
spec fn Search.are_gains(self, drafts: [Draft]) -> Bool {
  every draft in drafts {
    @progress.has(@request, draft) and draft.score.lost < @progress.starting_loss(@request)
  }
}

spec fn Search.rules_out(self, beds: [Size], parents: [Draft], need: Need, timing: Timing) -> Bool {
  every bed in beds {
    every parent in parents { is_ruled_out(@request, parent.layout(), need, timing, bed) }
  }
}

spec fn Search.is_meeting(self, need: Need) -> Bool {
  @is_in_order()
    and need.is_for(@request)
    and @progress.reached.size > 0
    and identical(@progress.reached[@progress.reached.size - 1], need)
}

spec fn Search.may_extend(self, parents: [Draft], need: Need) -> Bool {
  @is_meeting(need) and every parent in parents {
    @progress.has(@request, parent) and shortage(@request, parent.layout(), need) > 0
  }
}

// A step toward the need gave these drafts. It gives none only if no parent has room for help.
spec fn Search.is_step(self, drafts: [Draft], parents: [Draft], need: Need) -> Bool {
  @is_meeting(need)
    and @are_gains(drafts)
    and (drafts.size > 0 or every parent in parents { is_settled(@request, parent.layout(), need) })
}

// The planting fits this layout and helps the need.
spec fn is_good_step(
  request: Request,
  layout: [[Planting]],
  need: Need,
  planting: Planting,
) -> Bool {
  opaque
  demand = request.demands.get(need.demand) else return false
  yields = yields_of(planting, demand.weekly.size)
  fits(request, layout, planting)
    and planting.crop == demand.crop
    and are_amounts(yields)
    and helps(
      demand,
      pickings(layout, demand),
      yields,
      planting.to_foot - planting.from_foot,
      need.week,
    )
}

spec fn Search.are_good(self, moves: Moves, parents: [Draft], need: Need) -> Bool {
  moves.whole.width >= 1
    and moves.partial.width >= 1
    and (every entry in moves.whole.entries { @is_good(entry.item, parents, need) })
    and every entry in moves.partial.entries { @is_good(entry.item, parents, need) }
}

spec fn Search.is_good(self, move: Move, parents: [Draft], need: Need) -> Bool {
  move.parent < parents.size
    and is_good_step(@request, parents[move.parent].layout(), need, move.planting)
}

spec fn unmet_in(draft: Draft, need: Need) -> Int {
  supply = draft.supplies.get(need.demand) else return 0
  supply.unmet.get(need.week) else 0
}

// How much less is unmet in those of the first `count` weeks that have been reached.
spec fn units_met(outlooks: [Outlook], before: [Int], after: [Int], count: Int) -> Int {
  if count <= 0 { return 0 }
  is_reached = outlooks.get(count - 1) is some(outlook) and outlook.is_reached
  units_met(outlooks, before, after, count - 1)
    + if is_reached { fall_in(before, after, count - 1) } else { 0 }
}

spec fn fall_in(before: [Int], after: [Int], week: Int) -> Int {
  (before.get(week) else 0) - (after.get(week) else 0)
}

spec fn met_in(need: Need, demand: Int, before: [Int], after: [Int], count: Int) -> Int {
  if need.demand == demand and 0 <= need.week < count {
    fall_in(before, after, need.week)
  } else {
    0
  }
}

proof fn units_are_of_needs(
  outlooks: [Outlook],
  reached: [Need],
  demand: Int,
  before: [Int],
  after: [Int],
  count: Int,
) {
  require are_distinct(reached), 0 <= count <= outlooks.size
  require every week, outlook in outlooks {
    outlook.is_reached == any need in reached { need.demand == demand and need.week == week }
  }

  claim units_met(outlooks, before, after, count)
    == reached.sum(need => met_in(need, demand, before, after, count))

  if count > 0 {
    units_are_of_needs(outlooks, reached, demand, before, after, count - 1)
  }
}

proof fn score_is_loss(
  request: Request,
  outlooks: [[Outlook]],
  reached: [Need],
  parent: Draft,
  child: Draft,
  demand: Int,
) {
  require is_valid(request),
    parent.describes(request),
    child.describes(request),
    0 <= demand < request.demands.size
  require every at in 0..request.demands.size {
    at == demand or child.supplies[at].unmet == parent.supplies[at].unmet
  }

  require marks(outlooks, request, reached), are_distinct(reached), are_in_season(reached, request)

  spec before = parent.supplies[demand].unmet
  spec after = child.supplies[demand].unmet
  spec value = request.demands[demand].value

  claim loss(request, parent.layout(), reached) - loss(request, child.layout(), reached)
    == value * units_met(outlooks[demand], before, after, request.weeks)

  units_are_of_needs(outlooks[demand], reached, demand, before, after, request.weeks)

  sum_scaled(
    reached,
    value,
    need => met_in(need, demand, before, after, request.weeks),
    need => loss_in(request, parent.layout(), need) - loss_in(request, child.layout(), need),
  )
}

spec fn are_in_season(needs: [Need], request: Request) -> Bool {
  every need in needs {
    need.demand < request.demands.size and 0 <= need.week < request.weeks
  }
}

proof fn opening_fits(request: Request, draft: Draft, choice: Choice, planting: Planting) {
  require is_valid(request), draft.describes(request), choice.is_for(request, planting.crop)
  require any bed in choice.beds { bed == planting.bed }
  require any demand in request.demands { demand.crop == planting.crop }
  claim (fits(request, draft.layout(), planting) and planting.sow_week == choice.timing.sow_week)
    == (planting.is_new
      and is_timed_as(planting, choice.timing)
      and draft.grounds[planting.bed].is_opening(
        Span { from: planting.from_foot, to: planting.to_foot },
        occupant_of(planting),
        request.min_feet,
      ))
}

proof fn step_keeps_entrant(
  request: Request,
  outlooks: [[Outlook]],
  start: [[Planting]],
  reached: [Need],
  need: Need,
  parent: Draft,
  child: Draft,
  planting: Planting,
) {
  require is_valid(request),
    are_in_season(reached, request),
    reached.size > 0,
    identical(reached[reached.size - 1], need)
  require is_entrant(request, start, reached, parent), shortage(request, parent.layout(), need) > 0
  require is_good_step(request, parent.layout(), need, planting)
  require parent.grows_to(child, planting, need.demand)
  require marks(outlooks, request, reached), are_distinct(reached)
  require parent.score.lost - child.score.lost
    == request.demands[need.demand].value * units_met(
      outlooks[need.demand],
      parent.supplies.get(need.demand)?.unmet else [],
      child.supplies.get(need.demand)?.unmet else [],
      request.weeks,
    )
  claim is_entrant(request, start, reached, child)
  claim child.score.lost < loss(request, start, reached)
  claim shortage(request, child.layout(), need) < shortage(request, parent.layout(), need)

  growth_is_sound(request, parent, child, planting, need.demand)
  score_is_loss(request, outlooks, reached, parent, child, need.demand)
  step_gives_more(request, parent.layout(), need, planting)
  earlier = reached[..reached.size - 1]
  prove every each in earlier {
    loss_in(request, child.layout(), each) <= loss_in(request, parent.layout(), each)
  }

  prove loss(request, child.layout(), reached) < loss(request, parent.layout(), reached)
}

// `after` is the same draft, with this need counted in its score.
spec fn is_charged(request: Request, before: Draft, after: Draft, need: Need) -> Bool {
  identical(after.grounds, before.grounds)
    and identical(after.supplies, before.supplies)
    and after.versions == before.versions
    and after.score.lost == before.score.lost + loss_in(request, before.layout(), need)
}

proof fn charge_keeps_entrant(
  request: Request,
  start: [[Planting]],
  reached: [Need],
  before: Draft,
  after: Draft,
  need: Need,
) {
  require is_valid(request), 0 <= need.week < request.weeks
  require is_entrant(request, start, reached, before), is_charged(request, before, after, need)
  claim is_entrant(request, start, reached + [need], after)
  claim loss(request, start, reached + [need]) - after.score.lost
    >= loss(request, start, reached) - before.score.lost

  more_harvest_loses_no_more(request, before.layout(), start, need)
}

proof fn no_opening_is_no_room(
  request: Request,
  draft: Draft,
  choice: Choice,
  crop: Int,
  bed: Size,
) {
  require is_valid(request),
    draft.describes(request),
    choice.is_for(request, crop),
    choice.beds.has(bed)
  require any demand in request.demands { demand.crop == crop }
  require draft.grounds[bed].has_no_room(
    Occupant { crop, sow_week: choice.timing.sow_week, clear_week: choice.timing.clear_week },
    request.min_feet,
  )
  claim has_no_room(request, draft.layout(), crop, bed, choice.timing.sow_week)

  prove every planting: Planting {
    if planting.crop == crop
        and planting.bed == bed
        and planting.sow_week == choice.timing.sow_week {
      not fits(request, draft.layout(), planting)
    }
  } by {
    opening_fits(request, draft, choice, planting)
  }
}

proof fn step_gives_more(request: Request, layout: [[Planting]], need: Need, planting: Planting) {
  require is_valid(request), is_good_step(request, layout, need, planting)

  spec after = with_planting(layout, planting)

  claim gives_no_less(request, after, layout)
  claim shortage(request, after, need) < shortage(request, layout, need)

  planting_adds_pickings(layout, planting, request.demands[need.demand])
  prove every demand in request.demands {
    every week in 0..request.weeks { short(after, demand, week) <= short(layout, demand, week) }
  } by {
    (yields, feet) =
      (yields_of(planting, demand.weekly.size), planting.to_foot - planting.from_foot)
    planting_adds_pickings(layout, planting, demand)
    longer_lacks_no_more(demand, pickings(layout, demand), yields, feet, feet, week)
  }
}

proof fn spot_is_good_step(
  request: Request,
  need: Need,
  draft: Draft,
  choice: Choice,
  planting: Planting,
  shortest: Int,
) {
  require may_try(request, draft, need, choice), any bed in choice.beds { bed == planting.bed }
  require planting.crop == request.demands[need.demand].crop,
    planting.is_new,
    is_timed_as(planting, choice.timing)
  require draft.grounds[planting.bed].is_opening(
    Span { from: planting.from_foot, to: planting.to_foot },
    occupant_of(planting),
    request.min_feet,
  )

  spec feet = planting.to_foot - planting.from_foot

  require 0 <= shortest <= feet, helps_need(request, draft.layout(), need, choice.timing, shortest)

  claim is_good_step(request, draft.layout(), need, planting)

  demand = request.demands[need.demand]
  longer_lacks_no_more(
    demand,
    pickings(draft.layout(), demand),
    choice.timing.by_week(demand.weekly.size),
    shortest,
    feet,
    need.week,
  )
}

// The draft is short of the need, and this is one of the need's choices.
spec fn may_try(request: Request, draft: Draft, need: Need, choice: Choice) -> Bool {
  demand = request.demands.get(need.demand) else return false
  is_valid(request)
    and draft.describes(request)
    and 0 <= need.week < request.weeks
    and shortage(request, draft.layout(), need) > 0
    and choice.is_for(request, demand.crop)
    and (demand.is_stored() or choice.timing.gives_in(need.week))
}

spec fn Search.may_offer(self, parents: [Draft], need: Need, choice: Choice) -> Bool {
  @may_extend(parents, need)
    and choice.is_for(@request, @request.demands[need.demand].crop)
    and (@request.demands[need.demand].is_stored() or choice.timing.gives_in(need.week))
}

// The trial has its parents' real prospects, the bed is one of its choice's, and the moves so far
// are good.
spec fn Trial.may_offer_in(self, moves: Moves, bed: Size) -> Bool {
  request = @search.request
  @search.may_offer(@parents, @need, @choice)
    and @search.are_good(moves, @parents, @need)
    and @choice.beds.has(bed)
    and @prospects.size == @parents.size
    and every at, draft in @parents {
      draft.is_sound(request)
        and is_prospect(@prospects[at], request, draft.layout(), @need, @choice.timing)
    }
}

// The choice fits each of these spots, in one parent's bed.
spec fn Trial.fits(self, parent: Size, bed: Size, spots: [Spot]) -> Bool {
  ground = @parents.get(parent)?.grounds.get(bed) else return false
  demand = @search.request.demands.get(@need.demand) else return false
  are_spots(spots, ground.value, @choice.timing.occupant(demand.crop), @search.request.min_feet)
}

// The choice is of no use in this bed to any of the first `count` parents.
spec fn Trial.rules_out(self, bed: Size, count: Int) -> Bool {
  every at, parent in @parents {
    at >= count or is_ruled_out(@search.request, parent.layout(), @need, @choice.timing, bed)
  }
}

// Its shortest planting helps, and no length is passed over if a single foot would help.
spec fn is_prospect(
  prospect: Prospect?,
  request: Request,
  layout: [[Planting]],
  need: Need,
  timing: Timing,
) -> Bool {
  found = prospect else return not helps_need(request, layout, need, timing, 1)
  min(found.shortest, min(found.lengths.one_week, found.lengths.all_weeks)) >= request.min_feet
    and helps_need(request, layout, need, timing, found.shortest)
    and (found.shortest == request.min_feet or not helps_need(request, layout, need, timing, 1))
}

proof fn choice_gives_amounts(request: Request, draft: Draft, need: Need, choice: Choice) {
  require may_try(request, draft, need, choice)

  spec demand = request.demands[need.demand]
  spec yields = choice.timing.by_week(demand.weekly.size)

  claim are_amounts(yields)
  claim demand.is_stored()
    or helps_need(request, draft.layout(), need, choice.timing, request.min_feet)

  prove choice.timing.is_as_told(demand.crop, choice.beds[0], request.weeks)
  if not demand.is_stored() {
    picked = pickings(draft.layout(), demand)
    fresh_lacks_the_rest(demand, picked, need.week)
  }
}

spec fn is_twin(twin: Size?, parents: [Draft], at: Int, need: Need) -> Bool {
  earlier = twin else return true
  earlier < at
    and parents.get(earlier)?.supplies.get(need.demand) is some(first)
    and parents.get(at)?.supplies.get(need.demand) is some(second)
    and first.stores_alike(second)
}

proof fn twins_share_prospects(
  prospect: Prospect?,
  request: Request,
  twin: Draft,
  draft: Draft,
  need: Need,
  timing: Timing,
) {
  require twin.describes(request), draft.describes(request), need.demand < request.demands.size
  require twin.supplies[need.demand].stores_alike(draft.supplies[need.demand])
  require is_prospect(prospect, request, twin.layout(), need, timing)
  claim is_prospect(prospect, request, draft.layout(), need, timing)
}

// Nothing that's picked before `since` can help this draft's need through the store.
spec fn only_gains_from(draft: Draft, need: Need, since: Int) -> Bool {
  supply = draft.supplies.get(need.demand) else return true
  store = supply.store else return true
  any first: Int {
    first >= since and is_too_early_before(store, first, need.week)
  }
}

spec fn are_described(request: Request, drafts: [Draft], need: Need) -> Bool {
  is_valid(request) and need.is_for(request) and every draft in drafts { draft.describes(request) }
}

spec fn Screen.is_for(self, request: Request, drafts: [Draft], need: Need) -> Bool {
  demand = request.demands.get(need.demand) else return false
  @is_stored == demand.is_stored()
    and @last_week == need.week
    and every draft in drafts { only_gains_from(draft, need, @first_week) }
}

proof fn screen_misses_no_help(
  request: Request,
  screen: Screen,
  parents: [Draft],
  need: Need,
  choice: Choice,
) {
  require are_described(request, parents, need), screen.is_for(request, parents, need)
  require choice.is_for(request, request.demands[need.demand].crop)

  spec since = screen.first_week
  spec is_early = screen.is_stored
    and every week in since..need.week + 1 { not choice.timing.gives_in(week) }

  claim every draft in parents {
    if is_early {
      not helps_need(request, draft.layout(), need, choice.timing, 1)
    }
  } by {
    demand = request.demands[need.demand]
    yields = choice.timing.by_week(demand.weekly.size)
    prove choice.timing.is_as_told(demand.crop, choice.beds[0], request.weeks)
    if draft.supplies[need.demand].store is some(store) {
      prove every first: Int {
        if first >= since and is_too_early_before(store, first, need.week) {
          not helps(store.demand, store.picked, yields, 1, need.week)
        }
      } by {
        early_sowing_is_no_help(store, yields, first, need.week)
      }
    }
  }
}
