// The beam search. It takes the needs one at a time, and keeps the best few drafts after each.

part runs, proofs/beam

import ./crops { BadAnswer, Occupant, is_wrong, occupant_of, yields_of }
import ./draft { Draft, growth_is_sound }
import ./ground { Span }
import ./layout { fits, pickings, planting_adds_pickings, short, with_planting }
import ./loss {
  all_settled, builds_on, gives_no_less, has_no_room, helps_need, is_ruled_out, is_settled, loss,
  loss_in, more_harvest_loses_no_more, shortage,
}
import ./needs { Need, are_distinct, are_real }
import ./planting { Planting }
import ./prospect {
  Prospect, early_sowing_is_no_help, find_prospect, first_helpful_week, is_too_early_before,
}
import ./request { Request, is_valid }
import ./shortlist { Score, Shortlist }
import ./spots { Lengths, Spot, are_spots, find_spots }
import ./stock { are_amounts, fresh_lacks_the_rest, helps, longer_lacks_no_more }
import ./supply { Supply }
import ./timings { Choice, Timing, is_timed_as }

// What the work of one more planting is worth, in foot-weeks for each foot of `min_feet`.
const planting_cost = 2.0

// Demand that's left for later is unlikely to be met at its best rate. A higher markup gives fewer
// and longer plantings, with more surplus.
const later_markup = 1.1

// If every bed grows a stored crop differently, thousands of choices can help each of its weeks.
// A step compares this many of the best that there's room for, and more only if none of them helps.
const stored_choices = 32

// A choice isn't tried in any more beds once this many could each meet the need with it.
const ample_beds = 24

// What the search knows about one crop in one week.
data Outlook { is_reached: Bool = false, ground_per_unit: F64 = 0.0 }

// What a planting does for its crop: the units that it meets, and the ground that they'd take
// later.
data Gain { units: i128 = 0, ground_saved: F64 = 0.0 }

type Search {
  request: read Request,
  longest_bed: Int,

  // By demand, and then by week.
  outlooks: List<List<Outlook>>,
  last_version: Int,

  // What the proofs know of the sweep so far. It isn't stored.
  progress: ProofOnly<Progress>,
}

// A planting to add to one of the drafts, and the score that would give.
data Move { parent: Size, planting: Planting, score: Score }

// The moves that meet a need are kept apart from those that only meet some of it. Those always look
// worse, but may be better once the rest has been planted somewhere else.
type Moves { whole: Shortlist<Move>, partial: Shortlist<Move> }

fn Moves.is_empty(self) -> Bool { @whole.entries.is_empty() and @partial.entries.is_empty() }

// Adds to a draft for each of the needs, in the order given, and returns the best result.
pub fn sweep(request: Request, needs: [Need], start: Draft) -> Draft fails BadAnswer {
  spec is_sane = is_valid(request) and are_real(needs, request) and start.is_sound(request)

  claim if succeeds and is_sane {
    result.is_sound(request)
      and result.score.lost == loss(request, result.layout(), needs)
      and builds_on(request, result.layout(), start.layout(), needs)
  }

  // It only comes back empty-handed if there's no room for anything that's short.
  claim if succeeds and is_sane and result.layout() == start.layout() {
    all_settled(request, start.layout(), needs)
  }

  claim if is_sane and fails answer { is_wrong(request, answer) }
  claim if is_sane { is_closer never returned false }

  var outlooks = List.filled(request.demands.size, List.filled(request.weeks, Outlook {}))
  for need in needs {
    invariant if is_sane { marks(outlooks, request, []) }

    outlooks[need.demand][need.week].ground_per_unit = need.ground_per_unit
  }

  last_version = start.versions.max() else 0
  spec progress = Progress {
    start: start.layout(),
    reached: [],
    first_version: last_version,
    changed: [],
  }

  longest_bed = request.bed_feet.max() else 0
  var search = Search {
    request,
    longest_bed,
    outlooks,
    last_version,
    progress: proof_only(progress),
  }

  var beam: List<Draft> = [start]
  beam[0].score.lost = 0  // No need has been reached yet.
  prove if is_sane { is_entrant(request, start.layout(), [], beam[0]) } by {
    unfold is_entrant(request, start.layout(), [], beam[0])
  }

  for at, need in needs {
    invariant if is_sane {
      identical(search.request, request)
        and search.progress.start == start.layout()
        and identical(search.progress.reached, needs[..at])
        and search.holds(beam)
    }

    beam = search.meet(need, beam)
  }

  beam[0]
}

// A need may take several plantings. A draft competes for the beam before each of them, since
// leaving a week short can keep ground for something better.
fn Search.meet(edit self, need: Need, take beam: List<Draft>) -> List<Draft> fails BadAnswer {
  spec was = old @progress
  spec is_sane =
    (old self).holds(old beam) and need.is_for(old @request) and are_distinct(was.reached + [need])

  claim if succeeds and is_sane {
    @holds(result)
      and @progress.start == was.start
      and identical(@progress.reached, was.reached + [need])
  }

  claim if is_sane and fails answer { is_wrong(@request, answer) }
  claim if is_sane { is_closer never returned false }

  @outlooks[need.demand][need.week].is_reached = true
  @progress = proof_only(Progress { ..@progress, reached: @progress.reached + [need] })
  prove if is_sane { @is_meeting(need) }
  var drafts = beam, best = Shortlist<Draft>.new(@request.beam_width)
  for at, edit draft in drafts {
    invariant drafts.size == (old beam).size
    invariant every i in 0..at {
      if is_sane { is_charged(@request, (old beam)[i], drafts[i], need) }
    }

    invariant every i in at..drafts.size { identical(drafts[i], (old beam)[i]) }

    proof unfold is_entrant(@request, was.start, was.reached, draft)
    draft.score.lost += draft.unmet_value(@request, need)
  }

  proof if is_sane {
    prove every i in 0..drafts.size { @progress.has(@request, drafts[i]) } by {
      charge_keeps_entrant(@request, was.start, was.reached, (old beam)[i], drafts[i], need)
    }

    charge_keeps_entrant(@request, was.start, was.reached, (old beam)[0], drafts[0], need)
  }

  // A draft that has added anything loses less than `par`, which is what the start loses.
  spec par = @progress.starting_loss(@request)
  spec reached = @progress.reached

  // Each round's drafts are closer to meeting the need than the last round's.
  spec var most = Int.max_value()
  var is_begun = false
  while not drafts.is_empty() {
    decreases most - Int.min_value()
    invariant every draft in drafts { unmet_in(draft, need) <= most }
    invariant @progress.start == was.start and identical(@progress.reached, reached)
    invariant if is_sane { @is_meeting(need) and best.width >= 1 }
    invariant if is_sane {
      every draft in drafts { @progress.has(@request, draft) }
    }

    invariant if is_sane { @are_entered(best) }

    // Something has beaten the start, or the leader is yet to be offered, or nothing more fits.
    invariant if is_sane {
      best.reaches(par - 1)
        or (drafts.size > 0 and @progress.is_led_by(@request, drafts[0], was.reached))
        or (best.reaches(par) and all_settled(@request, was.start, reached))
    }

    spec earlier = best
    for at, draft in drafts {
      invariant best.width == earlier.width
      invariant if is_sane { @are_entered(best) }
      invariant if is_sane and earlier.entries.size > 0 {
        best.reaches(earlier.entries[0].score.lost)
      }

      invariant if is_sane and at > 0 { best.reaches(drafts[0].score.lost) }

      // Offering a draft copies it.
      if best.has_room_for(draft.score) { best.offer(draft.score, draft) }
    }

    spec leader = drafts[0]
    var parents = drafts
    parents.retain(draft => @is_worth_extending(draft, need, best))
    prove if is_sane { @may_extend(parents, need) } by {
      prove every parent in parents { shortage(@request, parent.layout(), need) > 0 } by {
        unfold is_entrant(@request, was.start, reached, parent)
      }
    }

    // Until something beats it, the start gets a chance to be extended.
    proof unfold is_entrant(@request, was.start, reached, leader)
    prove if is_sane {
      best.reaches(par - 1)
        or (best.reaches(par)
          and all_settled(@request, was.start, was.reached)
          and (is_settled(@request, was.start, need)
            or any parent in parents { parent.layout() == was.start }))
    }

    if parents.is_empty() { break }
    drafts = if is_begun { @extend(parents, need) } else { @begin(parents, need) }
    is_begun = true
    spec most -= 1
  }

  best.best_first()
}

// Whether the draft is still short, and would earn a place if the rest of the need cost no ground.
fn Search.is_worth_extending(self, draft: Draft, need: Need, best: Shortlist<Draft>) -> Bool {
  at_stake = draft.unmet_value(@request, need)
  at_stake > 0 and best.has_room_for(draft.score.plus(Score { lost: -at_stake, effort: 0.0 }))
}

// Returns the best drafts that have one more planting than one of `parents`.
fn Search.extend(edit self, parents: [Draft], need: Need) -> List<Draft> fails BadAnswer {
  spec was = old @progress
  spec is_sane = (old self).may_extend(parents, need)

  claim @progress.start == was.start and identical(@progress.reached, was.reached)
  claim @progress.continues(was)
  claim if succeeds and is_sane {
    @is_meeting(need) and every child in result {
      @progress.has(@request, child) and child.score.lost < was.starting_loss(@request)
    }
  }

  claim if succeeds and is_sane and result.is_empty() {
    every parent in parents { is_settled(@request, parent.layout(), need) }
  }

  claim if is_sane and fails answer { is_wrong(@request, answer) }
  claim if succeeds {
    every child in result {
      any parent in parents { unmet_in(child, need) < unmet_in(parent, need) }
    }
  }

  claim if is_sane { is_closer never returned false }

  moves = @find_moves(parents, need)
  var children = List<Draft>()
  chosen = moves.whole.best_first() + moves.partial.best_first()
  prove if is_sane {
    every move in chosen { @is_good(move, parents, need) }
  }

  for at, move in chosen {
    invariant children.size == at
    invariant @progress.start == was.start
      and identical(@progress.reached, was.reached)
      and @progress.continues(was)
    invariant if is_sane {
      @is_meeting(need) and every child in children {
        @progress.has(@request, child) and child.score.lost < was.starting_loss(@request)
      }
    }

    child = @make_move(parents, need, move)
    prove if is_sane {
      every each in children { @progress.has_versions_of(each) }
    }

    children.push(child)
  }

  children
}

// Returns a copy of the move's parent that has its planting too.
fn Search.make_move(edit self, parents: [Draft], need: Need, move: Move) -> Draft fails BadAnswer {
  spec was = old @progress
  spec is_sane = (old self).may_extend(parents, need) and (old self).is_good(move, parents, need)

  claim @progress.start == was.start and identical(@progress.reached, was.reached)
  claim @progress.continues(was)
  claim if succeeds and is_sane {
    @is_meeting(need)
      and @progress.has(@request, result)
      and result.score.lost < was.starting_loss(@request)
  }

  claim if is_sane and fails answer { is_wrong(@request, answer) }
  claim if succeeds {
    any parent in parents { unmet_in(result, need) < unmet_in(parent, need) }
  }

  claim if is_sane { is_closer never returned false }

  parent = parents[move.parent]
  proof unfold is_good_step(@request, parent.layout(), need, move.planting)
  var child = copy parent
  @last_version += 1
  child.add(move.planting, need.demand, @last_version)
  child.score.lost -= @value_met(parent, child, need.demand)
  child.score.effort = move.score.effort
  @progress = proof_only(
    Progress {
      ..@progress,
      changed: @progress.changed + [child.layout().get(move.planting.bed) else []],
    }
  )
  proof if is_sane {
    step_keeps_entrant(
      @request, @outlooks, was.start, was.reached, need, parent, child, move.planting,
    )
    prove @progress.has_versions_of(child)
  }

  if not is_closer(child, parent, need) {
    panic("a planting gave nothing, so `yield_per_foot` changed an answer")
  }

  child
}

// How much more of a demand's value the child meets, in the weeks that have been reached.
fn Search.value_met(self, parent: Draft, child: Draft, demand: Size) -> i128 {
  spec outlooks = @outlooks.get(demand) else []
  spec before = parent.supplies.get(demand)?.unmet else []
  spec after = child.supplies.get(demand)?.unmet else []

  claim result == @request.demands[demand].value * units_met(outlooks, before, after, outlooks.size)

  var units: i128 = 0
  for week, outlook in @outlooks[demand] {
    // This is what ties a draft's score to the value that it really loses.
    invariant units == units_met(outlooks, before, after, week)

    if outlook.is_reached {
      units += parent.supplies[demand].unmet[week] - child.supplies[demand].unmet[week]
    }
  }

  units * @request.demands[demand].value
}

// The search would never end if a planting could leave its need as it was.
fn is_closer(child: Draft, parent: Draft, need: Need) -> Bool {
  child.supplies[need.demand].unmet[need.week] < parent.supplies[need.demand].unmet[need.week]
}

fn Search.find_moves(self, parents: [Draft], need: Need) -> Moves {
  spec is_sane = @may_extend(parents, need)

  claim if is_sane {
    @are_good(result.whole, parents, need) and @are_good(result.partial, parents, need)
  }

  claim if is_sane and result.is_empty() {
    every choice in need.choices { @rules_out(choice.beds, parents, need, choice.timing) }
  }

  proof if is_sane {
    prove every draft in parents { draft.is_sound(@request) }
  }

  width = @request.beam_width
  is_stored = parents[0].supplies[need.demand].store is not none
  since = @first_helpful_to_any(parents, need)
  var moves = Moves { whole: Shortlist.new(width), partial: Shortlist.new(width) }, compared = 0
  for choice in need.choices {
    invariant if is_sane {
      @are_good(moves.whole, parents, need) and @are_good(moves.partial, parents, need)
    }

    if compared >= stored_choices and not moves.is_empty() { break }

    // It's slow to size a planting against a store, so these cheaper tests come first.
    if is_stored {
      if not choice.timing.gives_between(since, need.week) {
        proof if is_sane {
          early_choice_is_no_help(@request, parents, need, choice, since)
        }

        continue
      }

      parent = @find_parent_with_room(parents, need, choice) else continue
      if parent == 0 { compared += 1 }
    }

    @offer_moves(edit moves, parents, need, choice)
  }

  moves
}

fn Search.first_helpful_to_any(self, parents: [Draft], need: Need) -> Int {
  spec is_sane = is_valid(@request)
    and need.is_for(@request)
    and every draft in parents { draft.describes(@request) }

  claim if is_sane {
    every draft in parents { only_gains_from(draft, need, result) }
  }

  var first = need.week
  for at, draft in parents {
    invariant if is_sane {
      every done in parents[..at] { only_gains_from(done, need, first) }
    }

    first = min(first, first_helpful_week(draft.supplies[need.demand], need.week))
  }

  first
}

fn Search.find_parent_with_room(self, parents: [Draft], need: Need, choice: Choice) -> Size? {
  spec crop = @request.demands.get(need.demand)?.crop else 0
  spec is_sane = @may_extend(parents, need)
    and choice.is_for(@request, crop)
    and every draft in parents { draft.is_sound(@request) }

  claim if is_sane and result is none { @rules_out(choice.beds, parents, need, choice.timing) }

  Timing { sow_week, clear_week, .. } = choice.timing
  newcomer = Occupant { crop: @request.demands[need.demand].crop, sow_week, clear_week }
  for parent, draft in parents {
    invariant if is_sane {
      every tried in parents[..parent] {
        every bed in choice.beds { has_no_room(@request, tried.layout(), crop, bed, sow_week) }
      }
    }

    for done, bed in choice.beds {
      invariant if is_sane {
        every full in choice.beds[..done] {
          has_no_room(@request, draft.layout(), crop, full, sow_week)
        }
      }

      if parent > 0 and draft.versions[bed] == parents[parent - 1].versions[bed] { continue }
      if not draft.grounds[bed].openings(newcomer, @request.min_feet).is_empty() { return parent }
      proof if is_sane { no_opening_is_no_room(@request, draft, choice, crop, bed) }
    }
  }

  none
}

fn Search.offer_moves(self, edit moves: Moves, parents: [Draft], need: Need, choice: Choice) {
  spec is_sane = @may_extend(parents, need)
    and choice.is_for(@request, @request.demands[need.demand].crop)
    and (@request.demands[need.demand].is_stored() or choice.timing.gives_in(need.week))
    and @are_good(old moves.whole, parents, need)
    and @are_good(old moves.partial, parents, need)

  claim if is_sane {
    @are_good(moves.whole, parents, need) and @are_good(moves.partial, parents, need)
  }

  claim if is_sane and moves.is_empty() {
    (old moves).is_empty() and @rules_out(choice.beds, parents, need, choice.timing)
  }

  proof if is_sane {
    prove every draft in parents { draft.is_sound(@request) } by {
      unfold is_entrant(@request, @progress.start, @progress.reached, draft)
    }
  }

  crop = @request.demands[need.demand].crop
  Timing { sow_week, harvest_week, clear_week, .. } = choice.timing
  newcomer = Occupant { crop, sow_week, clear_week }
  prospects = @find_prospects(parents, need, choice)
  if prospects.all(prospect => prospect is none) { return }

  // It's slow to reckon a store, so that's done once for each store and length.
  twins = List.filled_by(parents.size, at => find_twin(parents, at, need) else at)
  var gains = Map<(Int, Int), Gain>()

  // Most parents have the same version of a bed, so its spots are found once for all of them.
  var known = Map<(Int, Lengths), List<Spot>>(), ample = List<Size>()
  for done, bed in choice.beds {
    invariant if is_sane and moves.is_empty() { ample.is_empty() }
    invariant if is_sane {
      @are_good(moves.whole, parents, need) and @are_good(moves.partial, parents, need)
    }

    invariant if is_sane and moves.is_empty() {
      (old moves).is_empty() and @rules_out(choice.beds[..done], parents, need, choice.timing)
    }

    if ample.size >= ample_beds { break }
    known.clear()
    for parent, draft in parents {
      invariant if is_sane and moves.is_empty() { ample.is_empty() }
      invariant if is_sane {
        @are_good(moves.whole, parents, need) and @are_good(moves.partial, parents, need)
      }

      invariant if is_sane and moves.is_empty() {
        (old moves).is_empty()
          and @rules_out(choice.beds[..done], parents, need, choice.timing)
          and every tried in parents[..parent] {
            is_ruled_out(@request, tried.layout(), need, choice.timing, bed)
          }
      }

      invariant if is_sane {
        every key, found in known {
          every each in parents {
            if each.versions[bed] == key.0 {
              are_spots(found, each.grounds[bed].value, newcomer, @request.min_feet)
            }
          }
        }
      }

      prospect = prospects[parent] else continue
      spots = known.get_or_insert_by((draft.versions[bed], prospect.lengths), () => {
        find_spots(@request, draft.grounds[bed], newcomer, prospect.lengths)
      })

      prove if is_sane {
        are_spots(spots, draft.grounds[bed].value, newcomer, @request.min_feet)
      }

      proof if is_sane and spots.size == 0 {
        no_opening_is_no_room(@request, draft, choice, crop, bed)
      }

      spec was_empty = moves.is_empty()
      for tried, spot in spots {
        invariant if is_sane and moves.is_empty() { ample.is_empty() }
        invariant if is_sane {
          @are_good(moves.whole, parents, need) and @are_good(moves.partial, parents, need)
        }

        invariant if is_sane and moves.is_empty() {
          was_empty and (tried == 0 or prospect.shortest != @request.min_feet)
        }

        feet = spot.feet.length()
        if feet < prospect.shortest { continue }
        supply = draft.supplies[need.demand]
        gain = if supply.store is none {
          @gain(supply, need, choice.timing, feet)
        } else {
          gains.get_or_insert_by(
            (twins[parent], feet),
            () => @gain(supply, need, choice.timing, feet),
          )
        }

        score = draft.score.plus(@score_change(need, spot, gain))
        (from_foot, to_foot) = (spot.feet.from, spot.feet.to)
        planting = Planting {
          crop,
          bed,
          from_foot,
          to_foot,
          sow_week,
          harvest_week,
          clear_week,
          is_new: true,
        }

        proof if is_sane {
          spot_is_good_step(@request, need, draft, choice, planting, prospect.shortest)
        }

        is_whole = feet >= prospect.lengths.one_week
        if is_whole and parent == 0 { ample.push_unique(bed) }
        edit shortlist = if is_whole { moves.whole } else { moves.partial }
        shortlist.offer(score, Move { parent, planting, score })
      }
    }
  }
}

// Parents often differ only in other crops or in where they sowed, and then share a prospect.
fn Search.find_prospects(self, parents: [Draft], need: Need, choice: Choice) -> List<Prospect?> {
  spec is_sane = every draft in parents { may_try(@request, draft, need, choice) }

  claim result.size == parents.size
  claim if is_sane {
    every at, draft in parents {
      is_prospect(result[at], @request, draft.layout(), need, choice.timing)
    }
  }

  var prospects = List<Prospect?>()
  for at, draft in parents {
    invariant if is_sane {
      every done in 0..at {
        is_prospect(prospects[done], @request, parents[done].layout(), need, choice.timing)
      }
    }

    proof if is_sane { choice_gives_amounts(@request, draft, need, choice) }
    supply = draft.supplies[need.demand]
    twin = find_twin(parents, at, need)
    proof if is_sane and twin is some(earlier) {
      twins_share_prospects(
        prospects[earlier],
        @request,
        parents[earlier],
        draft,
        need,
        choice.timing,
      )
    }

    prospects.push(
      if twin is some(earlier) {
        prospects[earlier]
      } else {
        find_prospect(supply, choice.timing, need.week, @request.min_feet, @longest_bed)
      }
    )
  }

  prospects
}

// The first of the earlier parents whose store has the same pickings as this one's.
fn find_twin(parents: [Draft], at: Int, need: Need) -> Size? {
  supply = parents[at].supplies[need.demand]
  parents[..at].find_where(each => each.supplies[need.demand].stores_alike(supply))
}

fn Search.score_change(self, need: Need, spot: Spot, gain: Gain) -> Score {
  Score {
    lost: -gain.units * @request.demands[need.demand].value,
    effort: spot.cost + planting_cost * F64(@request.min_feet) - later_markup * gain.ground_saved,
  }
}

fn Search.gain(self, supply: Supply, need: Need, timing: Timing, feet: Int) -> Gain {
  outlooks = @outlooks[need.demand]
  var gain = Gain {}
  if supply.store is some(store) {
    for week, unmet in store.unmet_with(timing, feet) {
      gain.count(supply.unmet[week] - unmet, outlooks[week])
    }
  } else {
    for at, amount in timing.yields {
      week = timing.harvest_week + at
      gain.count(min(amount * feet, supply.unmet[week]), outlooks[week])
    }
  }

  gain
}

// Harvest for a week that hasn't been reached only counts as ground that won't be needed later. As
// value, it would favor huge plantings that meet a later week with the tail of their harvest.
fn Gain.count(edit self, units: Int, outlook: Outlook) {
  if outlook.is_reached { @units += units }
  @ground_saved += F64(units) * outlook.ground_per_unit
}
