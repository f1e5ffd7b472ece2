// Why the beam's drafts stay sound, and why it overlooks no room.

part of beam

// What a sweep has done so far.
spec data Progress {
  start: List<List<Planting>>,
  reached: List<Need>,

  // A bed has its plantings from `start` up to this version, and those in `changed` after it.
  first_version: Int,
  changed: List<List<Planting>>,
}

spec fn Progress.bed_at(self, bed: Int, version: Int) -> [Planting] {
  (if version <= @first_version {
    @start.get(bed)
  } else {
    @changed.get(version - @first_version - 1)
  }) else []
}

spec fn Progress.has_versions_of(self, draft: Draft) -> Bool {
  draft.versions.size == draft.layout().size and every bed, version in draft.versions {
    version <= @first_version + @changed.size and draft.layout()[bed] == @bed_at(bed, version)
  }
}

spec fn Progress.continues(self, earlier: Progress) -> Bool {
  @first_version == earlier.first_version and earlier.changed.is_prefix_of(@changed)
}

// The draft is sound, was built from the start, and has the right score.
spec fn is_entrant(request: Request, start: [[Planting]], reached: [Need], draft: Draft) -> Bool {
  opaque
  draft.is_sound(request)
    and draft.score.lost == loss(request, draft.layout(), reached)
    and builds_on(request, draft.layout(), start, reached)
}

spec fn Progress.has(self, request: Request, draft: Draft) -> Bool {
  is_entrant(request, @start, @reached, draft) and @has_versions_of(draft)
}

spec fn Progress.starting_loss(self, request: Request) -> Int { loss(request, @start, @reached) }

// The draft loses less than the start, unless the start has settled all of these needs.
spec fn Progress.is_led_by(self, request: Request, draft: Draft, needs: [Need]) -> Bool {
  draft.score.lost < @starting_loss(request)
    or (draft.score.lost == @starting_loss(request) and all_settled(request, @start, needs))
}

spec fn marks(outlooks: [[Outlook]], request: Request, reached: [Need]) -> Bool {
  outlooks.size == request.demands.size and every demand, weeks in outlooks {
    weeks.size == request.weeks and every week, outlook in weeks {
      outlook.is_reached == any need in reached { need.demand == demand and need.week == week }
    }
  }
}

spec fn Search.is_in_order(self) -> Bool {
  is_valid(@request)
    and marks(@outlooks, @request, @progress.reached)
    and are_distinct(@progress.reached)
    and are_in_season(@progress.reached, @request)
    and @last_version == @progress.first_version + @progress.changed.size
}

// What's true of the beam between two needs.
spec fn Search.holds(self, beam: [Draft]) -> Bool {
  @is_in_order()
    and beam.size > 0
    and @progress.is_led_by(@request, beam[0], @progress.reached)
    and every draft in beam { @progress.has(@request, draft) }
}

spec fn Search.are_entered(self, best: Shortlist<Draft>) -> Bool {
  every entry in best.entries {
    entry.score.lost == entry.item.score.lost and @progress.has(@request, entry.item)
  }
}

spec fn Search.has_no_room_in(
  self,
  beds: [Size],
  parents: [Draft],
  need: Need,
  timing: Timing,
) -> Bool {
  demand = @request.demands.get(need.demand) else return true
  every bed in beds {
    every parent in parents {
      has_no_room(@request, parent.layout(), demand.crop, bed, timing.sow_week)
    }
  }
}

spec fn Search.is_meeting(self, need: Need) -> Bool {
  @is_in_order()
    and need.is_for(@request)
    and @progress.reached.size > 0
    and identical(@progress.reached[@progress.reached.size - 1], need)
}

spec fn Search.may_extend(self, parents: [Draft], need: Need) -> Bool {
  @is_meeting(need) and every parent in parents {
    @progress.has(@request, parent) and shortage(@request, parent.layout(), need) > 0
  }
}

// The planting fits this layout and helps the need, and `lost` is the loss with it.
spec fn is_good_step(
  request: Request,
  layout: [[Planting]],
  reached: [Need],
  need: Need,
  planting: Planting,
  lost: Int,
) -> Bool {
  opaque
  fits(request, layout, planting)
    and planting.crop == request.demands.get(need.demand)?.crop
    and picked(planting, planting.crop, need.week) > 0
    and lost == loss(request, with_planting(layout, planting), reached)
}

spec fn Search.are_good(self, moves: Shortlist<Move>, parents: [Draft], need: Need) -> Bool {
  moves.width >= 1 and every entry in moves.entries { @is_good(entry.item, parents, need) }
}

spec fn Search.is_good(self, move: Move, parents: [Draft], need: Need) -> Bool {
  move.parent < parents.size
    and is_good_step(
      @request,
      parents[move.parent].layout(),
      @progress.reached,
      need,
      move.planting,
      move.score.lost,
    )
}

spec fn unmet_in(draft: Draft, need: Need) -> Int {
  supply = draft.supplies.get(need.demand) else return 0
  supply.unmet.get(need.week) else 0
}

// What `feet` of a timing give toward the weeks that have been reached, in its first `count` weeks.
spec fn units_met(outlooks: [Outlook], unmet: [Int], timing: Timing, feet: Int, count: Int) -> Int {
  if count <= 0 { return 0 }
  week = timing.harvest_week + count - 1
  is_reached = outlooks.get(week) is some(outlook) and outlook.is_reached
  units_met(outlooks, unmet, timing, feet, count - 1)
    + if is_reached { useful_in(unmet, timing, feet, week) } else { 0 }
}

spec fn useful_in(unmet: [Int], timing: Timing, feet: Int, week: Int) -> Int {
  min((timing.yields.get(week - timing.harvest_week) else 0) * feet, unmet.get(week) else 0)
}

spec fn met_in(
  need: Need,
  demand: Int,
  unmet: [Int],
  timing: Timing,
  feet: Int,
  count: Int,
) -> Int {
  is_picked = need.demand == demand and 0 <= need.week - timing.harvest_week < count
  if is_picked { useful_in(unmet, timing, feet, need.week) } else { 0 }
}

proof fn units_are_of_needs(
  outlooks: [Outlook],
  reached: [Need],
  demand: Int,
  unmet: [Int],
  timing: Timing,
  feet: Int,
  count: Int,
) {
  require are_distinct(reached), count >= 0
  require count == 0 or (0 <= timing.harvest_week and timing.harvest_week + count <= outlooks.size)
  require every week, outlook in outlooks {
    outlook.is_reached == any need in reached { need.demand == demand and need.week == week }
  }

  claim units_met(outlooks, unmet, timing, feet, count)
    == reached.sum(need => met_in(need, demand, unmet, timing, feet, count))

  if count > 0 {
    units_are_of_needs(outlooks, reached, demand, unmet, timing, feet, count - 1)
  }
}

spec fn is_timed_as(planting: Planting, timing: Timing) -> Bool {
  planting.sow_week == timing.sow_week
    and planting.harvest_week == timing.harvest_week
    and planting.clear_week == timing.clear_week
}

proof fn one_need_gains(
  request: Request,
  draft: Draft,
  demand: Int,
  timing: Timing,
  planting: Planting,
  need: Need,
) {
  require is_valid(request), draft.describes(request), 0 <= demand < request.demands.size
  require planting.crop == request.demands[demand].crop, 0 <= planting.bed < request.bed_feet.size
  require planting.from_foot < planting.to_foot
  require is_timed_as(planting, timing),
    timing.is_as_told(planting.crop, planting.bed, request.weeks)
  require need.demand < request.demands.size, 0 <= need.week < request.weeks

  spec feet = planting.to_foot - planting.from_foot
  claim loss_in(request, draft.layout(), need)
      - loss_in(request, with_planting(draft.layout(), planting), need)
    == request.demands[demand].value
      * met_in(need, demand, draft.supplies[demand].unmet, timing, feet, timing.yields.size)

  wanted = request.demands[need.demand]
  prove short(draft.layout(), wanted, need.week)
      - short(with_planting(draft.layout(), planting), wanted, need.week)
    == met_in(need, demand, draft.supplies[demand].unmet, timing, feet, timing.yields.size)
}

proof fn score_is_loss(
  request: Request,
  outlooks: [[Outlook]],
  reached: [Need],
  draft: Draft,
  demand: Int,
  timing: Timing,
  planting: Planting,
) {
  require is_valid(request), draft.describes(request), 0 <= demand < request.demands.size
  require planting.crop == request.demands[demand].crop, 0 <= planting.bed < request.bed_feet.size
  require planting.from_foot < planting.to_foot, planting.sow_week >= 0
  require is_timed_as(planting, timing),
    timing.is_as_told(planting.crop, planting.bed, request.weeks)
  require marks(outlooks, request, reached), are_distinct(reached), are_in_season(reached, request)

  spec feet = planting.to_foot - planting.from_foot
  claim loss(request, draft.layout(), reached)
      - loss(request, with_planting(draft.layout(), planting), reached)
    == request.demands[demand].value
      * units_met(outlooks[demand], draft.supplies[demand].unmet, timing, feet, timing.yields.size)

  (before, after) = (draft.layout(), with_planting(draft.layout(), planting))
  (unmet, value, count) =
    (draft.supplies[demand].unmet, request.demands[demand].value, timing.yields.size)
  units_are_of_needs(outlooks[demand], reached, demand, unmet, timing, feet, count)
  prove every need in reached {
    loss_in(request, before, need) - loss_in(request, after, need)
      == value * met_in(need, demand, unmet, timing, feet, count)
  } by {
    one_need_gains(request, draft, demand, timing, planting, need)
  }

  sum_scaled(
    reached,
    value,
    need => met_in(need, demand, unmet, timing, feet, count),
    need => loss_in(request, before, need) - loss_in(request, after, need),
  )
}

spec fn are_in_season(needs: [Need], request: Request) -> Bool {
  every need in needs {
    need.demand < request.demands.size and 0 <= need.week < request.weeks
  }
}

proof fn opening_fits(request: Request, draft: Draft, choice: Choice, planting: Planting) {
  require is_valid(request), draft.describes(request), choice.is_for(request, planting.crop)
  require any bed in choice.beds { bed == planting.bed }
  require any demand in request.demands { demand.crop == planting.crop }
  claim (fits(request, draft.layout(), planting) and planting.sow_week == choice.timing.sow_week)
    == (planting.is_new
      and is_timed_as(planting, choice.timing)
      and draft.grounds[planting.bed].is_opening(
        Span { from: planting.from_foot, to: planting.to_foot },
        occupant_of(planting),
        request.min_feet,
      ))
}

proof fn step_keeps_entrant(
  request: Request,
  start: [[Planting]],
  reached: [Need],
  need: Need,
  parent: Draft,
  child: Draft,
  planting: Planting,
) {
  require is_valid(request),
    are_in_season(reached, request),
    reached.size > 0,
    identical(reached[reached.size - 1], need)
  require is_entrant(request, start, reached, parent), shortage(request, parent.layout(), need) > 0
  require is_good_step(request, parent.layout(), reached, need, planting, child.score.lost)
  require parent.grows_to(child, planting, need.demand)
  claim is_entrant(request, start, reached, child)
  claim child.score.lost < loss(request, start, reached)
  claim shortage(request, child.layout(), need) < shortage(request, parent.layout(), need)

  growth_is_sound(request, parent, child, planting, need.demand)
  prove every at in 0..request.demands.size {
    every week in 0..request.weeks {
      child.supplies[at].unmet[week] <= parent.supplies[at].unmet[week]
    }
  }

  prove gives_no_less(request, child.layout(), parent.layout())
  prove child.supplies[need.demand].unmet[need.week] < parent.supplies[need.demand].unmet[need.week]
  earlier = reached[..reached.size - 1]
  prove every each in earlier {
    loss_in(request, child.layout(), each) <= loss_in(request, parent.layout(), each)
  }

  prove loss(request, child.layout(), reached) < loss(request, parent.layout(), reached)
}

// `after` is the same draft, with this need counted in its score.
spec fn is_charged(request: Request, before: Draft, after: Draft, need: Need) -> Bool {
  identical(after.grounds, before.grounds)
    and identical(after.supplies, before.supplies)
    and after.versions == before.versions
    and after.score.lost == before.score.lost + loss_in(request, before.layout(), need)
}

proof fn charge_keeps_entrant(
  request: Request,
  start: [[Planting]],
  reached: [Need],
  before: Draft,
  after: Draft,
  need: Need,
) {
  require is_valid(request), 0 <= need.week < request.weeks
  require is_entrant(request, start, reached, before), is_charged(request, before, after, need)
  claim is_entrant(request, start, reached + [need], after)
  claim loss(request, start, reached + [need]) - after.score.lost
    >= loss(request, start, reached) - before.score.lost

  more_harvest_loses_no_more(request, before.layout(), start, need)
}

proof fn no_opening_is_no_room(
  request: Request,
  draft: Draft,
  choice: Choice,
  crop: Int,
  bed: Size,
) {
  require is_valid(request),
    draft.describes(request),
    choice.is_for(request, crop),
    choice.beds.has(bed)
  require any demand in request.demands { demand.crop == crop }
  require draft.grounds[bed].has_no_room(
    Occupant { crop, sow_week: choice.timing.sow_week, clear_week: choice.timing.clear_week },
    request.min_feet,
  )
  claim has_no_room(request, draft.layout(), crop, bed, choice.timing.sow_week)

  prove every planting: Planting {
    if planting.crop == crop
        and planting.bed == bed
        and planting.sow_week == choice.timing.sow_week {
      not fits(request, draft.layout(), planting)
    }
  } by {
    opening_fits(request, draft, choice, planting)
  }
}

proof fn spot_is_good_step(
  request: Request,
  outlooks: [[Outlook]],
  start: [[Planting]],
  reached: [Need],
  need: Need,
  draft: Draft,
  choice: Choice,
  planting: Planting,
  lost: Int,
) {
  require is_valid(request),
    marks(outlooks, request, reached),
    are_distinct(reached),
    are_in_season(reached, request)
  require is_entrant(request, start, reached, draft),
    draft.describes(request),
    need.demand < request.demands.size
  require planting.crop == request.demands[need.demand].crop,
    planting.is_new,
    is_timed_as(planting, choice.timing)
  require choice.is_for(request, planting.crop),
    choice.timing.gives_in(need.week),
    any bed in choice.beds { bed == planting.bed }
  require draft.grounds[planting.bed].is_opening(
    Span { from: planting.from_foot, to: planting.to_foot },
    occupant_of(planting),
    request.min_feet,
  )
  require lost
    == draft.score.lost
      - request.demands[need.demand].value * units_met(
        outlooks[need.demand],
        draft.supplies[need.demand].unmet,
        choice.timing,
        planting.to_foot - planting.from_foot,
        choice.timing.yields.size,
      )
  claim is_good_step(request, draft.layout(), reached, need, planting, lost)

  score_is_loss(request, outlooks, reached, draft, need.demand, choice.timing, planting)
}
