// The beam search. It takes the needs one at a time, and keeps the best few drafts after each.

part moves, runs, screen, trial, proofs/beam

import ./crops { BadAnswer, Occupant, is_wrong, occupant_of, yields_of }
import ./draft { Draft, growth_is_sound }
import ./ground { Span }
import ./layout { fits, pickings, planting_adds_pickings, short, with_planting }
import ./loss {
  all_settled, builds_on, gives_no_less, has_no_room, helps_need, is_ruled_out, is_settled, loss,
  loss_in, more_harvest_loses_no_more, shortage,
}
import ./needs { Need, are_distinct, are_real }
import ./planting { Planting }
import ./prospect {
  Prospect, early_sowing_is_no_help, find_prospect, first_helpful_week, is_too_early_before,
}
import ./request { Request, is_valid }
import ./shortlist { Score, Shortlist }
import ./spots { Lengths, Spot, are_spots, find_spots }
import ./stock { are_amounts, fresh_lacks_the_rest, helps, longer_lacks_no_more }
import ./supply { Supply }
import ./timings { Choice, Timing, is_timed_as }

// What the search knows about one crop in one week.
data Outlook { is_reached: Bool = false, ground_per_unit: F64 = 0.0 }

type Search {
  request: read Request,
  longest_bed: Int,

  // By demand, and then by week.
  outlooks: List<List<Outlook>>,
  last_version: Int,

  // What the proofs know of the sweep so far. It isn't stored.
  progress: ProofOnly<Progress>,
}

// Adds to a draft for each of the needs, in the order given, and returns the best result.
pub fn sweep(request: Request, needs: [Need], start: Draft) -> Draft fails BadAnswer {
  spec is_sane = is_valid(request) and are_real(needs, request) and start.is_sound(request)

  claim if succeeds and is_sane {
    result.is_sound(request)
      and result.score.lost == loss(request, result.layout(), needs)
      and builds_on(request, result.layout(), start.layout(), needs)
  }

  // It only comes back empty-handed if there's no room for anything that's short.
  claim if succeeds and is_sane and result.layout() == start.layout() {
    all_settled(request, start.layout(), needs)
  }

  claim if is_sane and fails answer { is_wrong(request, answer) }
  claim if is_sane { is_closer never returned false }

  var outlooks = List.filled(request.demands.size, List.filled(request.weeks, Outlook {}))
  for need in needs {
    invariant if is_sane { marks(outlooks, request, []) }

    outlooks[need.demand][need.week].ground_per_unit = need.ground_per_unit
  }

  last_version = start.versions.max() else 0
  spec progress = Progress {
    start: start.layout(),
    reached: [],
    first_version: last_version,
    changed: [],
  }

  longest_bed = request.bed_feet.max() else 0
  var search = Search {
    request,
    longest_bed,
    outlooks,
    last_version,
    progress: proof_only(progress),
  }

  var beam: List<Draft> = [start]
  beam[0].score.lost = 0  // No need has been reached yet.
  prove if is_sane { is_entrant(request, start.layout(), [], beam[0]) } by {
    unfold is_entrant(request, start.layout(), [], beam[0])
  }

  for at, need in needs {
    invariant if is_sane {
      identical(search.request, request)
        and search.progress.start == start.layout()
        and identical(search.progress.reached, needs[..at])
        and search.holds(beam)
    }

    beam = search.meet(need, beam)
  }

  beam[0]
}

// A need may take several plantings. A draft competes for the beam before each of them, since
// leaving a week short can keep ground for something better.
fn Search.meet(edit self, need: Need, take beam: List<Draft>) -> List<Draft> fails BadAnswer {
  spec was = old @progress
  spec is_sane =
    (old self).holds(old beam) and need.is_for(old @request) and are_distinct(was.reached + [need])

  claim if succeeds and is_sane {
    @holds(result)
      and @progress.start == was.start
      and identical(@progress.reached, was.reached + [need])
  }

  claim if is_sane and fails answer { is_wrong(@request, answer) }
  claim if is_sane { is_closer never returned false }

  var best = Shortlist<Draft>.new(@request.beam_width)
  entrants = @reach(need, beam)
  spec charged = entrants
  first_parents = @compete(edit best, entrants, need)

  // A draft that has added anything loses less than `par`, which is what the start loses.
  spec par = @progress.starting_loss(@request)
  spec reached = @progress.reached

  // Until something beats it, the start gets a chance to be extended.
  proof if is_sane { unfold is_entrant(@request, was.start, reached, charged[0]) }
  prove if is_sane {
    best.reaches(par - 1)
      or (best.reaches(par)
        and all_settled(@request, was.start, was.reached)
        and (is_settled(@request, was.start, need)
          or any parent in first_parents { parent.layout() == was.start }))
  }

  var drafts = @extend_or_run(first_parents, need)

  // Each round's drafts are closer to meeting the need than the last round's.
  spec var most = Int.max_value()
  while not drafts.is_empty() {
    decreases most - Int.min_value()
    invariant every draft in drafts { unmet_in(draft, need) <= most }
    invariant @progress.start == was.start and identical(@progress.reached, reached)
    invariant if is_sane {
      @is_meeting(need) and @are_entered(best) and @are_gains(drafts)
    }

    // Something has beaten the start, or is about to, or nothing more fits.
    invariant if is_sane {
      best.reaches(par - 1)
        or drafts.size > 0
        or (best.reaches(par) and all_settled(@request, was.start, reached))
    }

    parents = @compete(edit best, drafts, need)
    if parents.is_empty() { break }
    drafts = @extend(parents, need)
    spec most -= 1
  }

  best.best_first()
}

// Adds what each draft leaves short of the need to its score.
fn Search.reach(edit self, need: Need, take beam: List<Draft>) -> List<Draft> {
  spec was = old @progress
  spec is_sane =
    (old self).holds(old beam) and need.is_for(old @request) and are_distinct(was.reached + [need])

  claim @progress.start == was.start and identical(@progress.reached, was.reached + [need])
  claim if is_sane {
    @is_meeting(need)
      and result.size > 0
      and @progress.is_led_by(@request, result[0], was.reached)
      and every draft in result { @progress.has(@request, draft) }
  }

  @outlooks[need.demand][need.week].is_reached = true
  @progress = proof_only(Progress { ..@progress, reached: @progress.reached + [need] })
  var drafts = beam
  for at, edit draft in drafts {
    invariant every i in 0..at {
      if is_sane { is_charged(@request, (old beam)[i], drafts[i], need) }
    }

    invariant every i in at..drafts.size { identical(drafts[i], (old beam)[i]) }

    proof unfold is_entrant(@request, was.start, was.reached, draft)
    draft.score.lost += draft.unmet_value(@request, need)
  }

  proof if is_sane {
    prove every i in 0..drafts.size { @progress.has(@request, drafts[i]) } by {
      charge_keeps_entrant(@request, was.start, was.reached, (old beam)[i], drafts[i], need)
    }

    charge_keeps_entrant(@request, was.start, was.reached, (old beam)[0], drafts[0], need)
  }

  drafts
}

// Offers each draft a place among the best, and returns those that are worth another planting.
fn Search.compete(
  self,
  edit best: Shortlist<Draft>,
  take drafts: List<Draft>,
  need: Need,
) -> List<Draft> {
  spec is_sane = @is_meeting(need)
    and @are_entered(old best)
    and every draft in old drafts { @progress.has(@request, draft) }

  claim if is_sane { @are_entered(best) and @may_extend(result, need) }
  claim every parent in result {
    any draft in old drafts { identical(parent, draft) }
  }

  // The leader is only passed over if it meets the need, or something already beats it.
  claim if is_sane and (old drafts).first() is some(leader) {
    best.reaches(leader.score.lost)
      and (best.reaches(leader.score.lost - 1)
        or shortage(@request, leader.layout(), need) == 0
        or any parent in result { identical(parent, leader) })
  }

  for at, draft in drafts {
    invariant if is_sane and at > 0 { best.reaches(drafts[0].score.lost) }

    // Offering a draft copies it.
    if best.has_room_for(draft.score) { best.offer(draft.score, draft) }
  }

  proof if is_sane and drafts.size > 0 {
    unfold is_entrant(@request, @progress.start, @progress.reached, drafts[0])
  }

  var parents = drafts
  parents.retain(draft => @is_worth_extending(draft, need, best))
  prove if is_sane { @may_extend(parents, need) } by {
    prove every parent in parents { shortage(@request, parent.layout(), need) > 0 } by {
      unfold is_entrant(@request, @progress.start, @progress.reached, parent)
    }
  }

  parents
}

// Whether the draft is still short, and would earn a place if the rest of the need cost no ground.
fn Search.is_worth_extending(self, draft: Draft, need: Need, best: Shortlist<Draft>) -> Bool {
  at_stake = draft.unmet_value(@request, need)
  at_stake > 0 and best.has_room_for(draft.score.plus(Score { lost: -at_stake, effort: 0.0 }))
}

// Returns the best drafts that have one more planting than one of `parents`.
fn Search.extend(edit self, parents: [Draft], need: Need) -> List<Draft> fails BadAnswer {
  spec was = old @progress
  spec is_sane = (old self).may_extend(parents, need)

  claim @progress.continues(was)
  claim if succeeds and is_sane { @is_step(result, parents, need) }
  claim if is_sane and fails answer { is_wrong(@request, answer) }
  claim if succeeds {
    every child in result {
      any parent in parents { unmet_in(child, need) < unmet_in(parent, need) }
    }
  }

  claim if is_sane { is_closer never returned false }

  moves = @find_moves(parents, need)
  var children = List<Draft>()
  chosen = moves.whole.best_first() + moves.partial.best_first()
  prove if is_sane {
    every move in chosen { @is_good(move, parents, need) }
  }

  for at, move in chosen {
    invariant children.size == at
    invariant @progress.continues(was)
    invariant if is_sane { @is_meeting(need) and @are_gains(children) }

    child = @make_move(parents, need, move)
    prove if is_sane {
      every each in children { @progress.has_versions_of(each) }
    }

    children.push(child)
  }

  children
}

// Returns a copy of the move's parent that has its planting too.
fn Search.make_move(edit self, parents: [Draft], need: Need, move: Move) -> Draft fails BadAnswer {
  spec was = old @progress
  spec is_sane = (old self).may_extend(parents, need) and (old self).is_good(move, parents, need)

  claim @progress.continues(was)
  claim if succeeds and is_sane {
    @is_meeting(need)
      and @progress.has(@request, result)
      and result.score.lost < was.starting_loss(@request)
  }

  claim if is_sane and fails answer { is_wrong(@request, answer) }
  claim if succeeds {
    any parent in parents { unmet_in(result, need) < unmet_in(parent, need) }
  }

  claim if is_sane { is_closer never returned false }

  parent = parents[move.parent]
  proof unfold is_good_step(@request, parent.layout(), need, move.planting)
  var child = copy parent
  @last_version += 1
  child.add(move.planting, need.demand, @last_version)
  child.score.lost -= @value_met(parent, child, need.demand)
  child.score.effort = move.score.effort
  @progress = proof_only(
    Progress {
      ..@progress,
      changed: @progress.changed + [child.layout().get(move.planting.bed) else []],
    }
  )
  proof if is_sane {
    step_keeps_entrant(
      @request, @outlooks, was.start, was.reached, need, parent, child, move.planting,
    )
    prove @progress.has_versions_of(child)
  }

  if not is_closer(child, parent, need) {
    panic("a planting gave nothing, so `yield_per_foot` changed an answer")
  }

  child
}

// How much more of a demand's value the child meets, in the weeks that have been reached.
fn Search.value_met(self, parent: Draft, child: Draft, demand: Size) -> i128 {
  spec outlooks = @outlooks.get(demand) else []
  spec before = parent.supplies.get(demand)?.unmet else []
  spec after = child.supplies.get(demand)?.unmet else []

  claim result == @request.demands[demand].value * units_met(outlooks, before, after, outlooks.size)

  var units: i128 = 0
  for week, outlook in @outlooks[demand] {
    // This is what ties a draft's score to the value that it really loses.
    invariant units == units_met(outlooks, before, after, week)

    if outlook.is_reached {
      units += parent.supplies[demand].unmet[week] - child.supplies[demand].unmet[week]
    }
  }

  units * @request.demands[demand].value
}

// The search would never end if a planting could leave its need as it was.
fn is_closer(child: Draft, parent: Draft, need: Need) -> Bool {
  child.supplies[need.demand].unmet[need.week] < parent.supplies[need.demand].unmet[need.week]
}
