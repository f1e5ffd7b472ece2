// Chooses the new plantings. A beam can't undo an early choice, and no one order of the needs suits
// every farm, so this tries a few and keeps the best result.

part proofs/search

import ./beam { sweep }
import ./bed_map { BedMap, map_beds }
import ./crops { BadAnswer, is_wrong }
import ./draft { Draft, starts_as_given }
import ./joining {
  joining_keeps_hemmed_in, joining_keeps_needed, joining_keeps_settled, joining_keeps_sound,
  sound_pieces_are_apart,
}
import ./layout {
  are_new, belongs, is_sound, is_sound_bed, layout_of, picks_amounts, request_is_sound, short,
  stored_yields_are_amounts,
}
import ./lengthen {
  are_hemmed_in, find_lengthening, lengthening_is_progress, maps_miss_no_length, misses_no_length,
}
import ./loss { all_settled, builds_on, loss, loss_is_zero_only_if_met, more_harvest_loses_less }
import ./mapped {
  any_order_is_sound, are_maps_of, maps_are_sound, maps_have_the_pickings, pickings_agree,
  rotations_agree,
}
import ./needless { can_be_struck, find_needless, has_nothing_needless, is_new_in, without }
import ./needs { Need, are_real, are_the_needs, list_needs }
import ./planting { Planting, are_apart, is_in_sowing_order }
import ./request { Request, is_valid, is_without_stores }
import ./room { misses_no_chance, settled_misses_no_chance }
import ./rows { are_made_of, are_whole, give_the_same, grow_the_same, join_rows }
import ./rules { keeps_rotation }

type Order =
  // Slow crops, and sowings that few beds can take, go first, and the rest fit in around them.
  | hardest_first
  // When something has to go short, it should be what earns least from its ground.
  | most_valuable_first
  // Each sowing can follow straight on from the last.
  | earliest_first

// Where a round of the search ended: the value that it loses, and how many plantings it has.
data Standing { lost: i128, plantings: Int }

spec fn are_sound(request: Request, added: [Planting]) -> Bool {
  are_new(request, added) and is_sound(request, layout_of(request, added))
}

spec fn are_needed(request: Request, added: [Planting]) -> Bool {
  any maps: List<BedMap> {
    are_maps_of(maps, layout_of(request, added)) and has_nothing_needless(request.demands, maps)
  }
}

// No short week could be helped by adding a planting to these, or by lengthening one of them.
spec fn leave_no_room(request: Request, needs: [Need], added: [Planting]) -> Bool {
  layout = layout_of(request, added)
  picks_amounts(request, layout)
    and all_settled(request, layout, needs)
    and are_hemmed_in(request, layout, added)
}

// Rows are joined last, since the search can strike one piece of a row only while it's separate.
pub fn choose_plantings(request: Request) -> List<Planting> fails BadAnswer {
  proved require is_valid(request)
  claim if succeeds {
    has_nothing_needless(request.demands, map_beds(request, result))
  }

  claim if succeeds { are_sound(request, result) }
  claim if succeeds { misses_no_chance(request, map_beds(request, result)) }
  claim if succeeds { misses_no_length(request, map_beds(request, result)) }
  claim if succeeds { are_whole(result) }
  claim if fails answer { is_wrong(request, answer) }

  // Joining changes nothing about what grows on any foot in any week, or how much is picked.
  claim if succeeds {
    every choose_pieces returned chosen {
      grow_the_same(result, chosen) and give_the_same(result, chosen)
    }
  }

  claim beam.is_closer never returned false
  claim is_progress never returned false

  needs = list_needs(request)
  pieces = choose_pieces(request, needs)
  rows = join_rows(pieces)
  proof sound_pieces_are_apart(request, pieces)
  proof rows_obey_the_rules(request, needs, rows, pieces)
  rows
}

// A stored crop can take a whole bed at its first need, and crowd out a crop that smaller plantings
// would have left room for. So that a store never makes a plan worse, this also tries starting from
// the plan that has none.
fn choose_pieces(request: Request, needs: [Need]) -> List<Planting> fails BadAnswer {
  proved require is_valid(request)
  spec is_sane = are_the_needs(needs, request)

  claim if succeeds and is_sane { are_needed(request, result) }
  claim if succeeds and is_sane { are_sound(request, result) }
  claim if succeeds and is_sane { leave_no_room(request, needs, result) }
  claim if succeeds and is_sane { stored_yields_are_amounts(request.demands, result) }
  claim if is_sane and fails answer { is_wrong(request, answer) }

  claim if is_sane { beam.is_closer never returned false }
  claim if is_sane { is_progress never returned false }

  proof request_is_sound(request)
  added = search_from(request, needs, [])
  if not request.demands.any(demand => demand.is_stored()) { return added }

  fresh = request.without_stores()
  proof stores_change_no_rule(request, fresh)
  lost = Draft.new(request, added).value_lost(request, needs)
  only_stored = needs.filter(need => not need.could_be_fresh())
  if lost <= Draft.new(fresh).value_lost(fresh, only_stored) { return added }

  proof request_is_sound(fresh)
  fresh_plan = search_from(fresh, list_needs(fresh), [])
  proof fresh_plan_is_sound(request, fresh, fresh_plan)
  other = search_from(request, needs, fresh_plan)
  if Draft.new(request, other).value_lost(request, needs) < lost { other } else { added }
}

// A sweep never changes a planting, though later choices may make it needless, or leave a sliver
// beside it that a short week could use. So this strikes or lengthens such plantings and searches
// again around the result, until there are none. That ends, since each round either loses less
// value, or loses the same with fewer plantings.
fn search_from(request: Request, needs: [Need], first: [Planting]) -> List<Planting>
    fails BadAnswer {
  proved require is_valid(request)
  spec is_sane = are_the_needs(needs, request) and are_sound(request, first)

  claim if succeeds and is_sane { are_needed(request, result) }
  claim if succeeds and is_sane { are_sound(request, result) }
  claim if succeeds and is_sane { leave_no_room(request, needs, result) }
  claim if is_sane and fails answer { is_wrong(request, answer) }

  claim if is_sane { beam.is_closer never returned false }
  claim if is_sane { is_progress never returned false }

  var kept = copy first, last_round: Standing? = none
  loop {
    spec start = layout_of(request, kept)

    decreases (
      if last_round is none { 1 } else { 0 },
      (last_round?.lost else 0) - i128.min_value(),
      (last_round?.plantings else 0) - Int.min_value(),
    )
    invariant if is_sane { are_sound(request, kept) }
    invariant if is_sane and last_round is some(last) {
      loss(request, start, needs) < last.lost
        or (loss(request, start, needs) == last.lost and count_plantings(start) < last.plantings)
    }

    proof if is_sane { kept_start_as_given(request, kept) }
    best = best_draft(request, needs, Draft.new(request, kept))
    added = best.new_plantings()
    maps = map_beds(request, added)
    spec mapped = maps
    proof if is_sane {
      new_ones_give_layout(request, best.layout())
      maps_are_sound(request, maps, layout_of(request, added))
    }

    standing = Standing { lost: best.score.lost, plantings: maps.sum(map => map.plantings.size) }
    proof if is_sane { maps_have_the_count(maps, best.layout()) }
    if last_round is some(last) and not is_progress(last, standing) {
      panic("a round of the search gained nothing, so the caller changed an answer")
    }

    last_round = standing
    needless = find_needless(request.demands, maps)
    if not needless.is_empty() {
      kept = added.filter(planting => not needless.has(planting))
      proof if is_sane {
        striking_is_progress(request, needs, added, mapped, needless)
      }
    } else if find_lengthening(request, best, added) is some(found) {
      kept = added.filter(planting => planting != found.planting) + [found.longer]
      proof if is_sane {
        lengthening_is_progress(request, needs, added, found.planting, found.longer)
      }
    } else {
      return added
    }
  }
}

// If the answers changed, the same plantings could be struck and sown again forever.
fn is_progress(before: Standing, after: Standing) -> Bool {
  (after.lost, after.plantings) < (before.lost, before.plantings)
}

fn best_draft(request: Request, needs: [Need], start: Draft) -> Draft fails BadAnswer {
  spec is_sane = may_fill(request, needs, start)

  claim if succeeds and is_sane { is_filled(request, needs, start, result) }
  claim if is_sane and fails answer { is_wrong(request, answer) }

  claim if is_sane { beam.is_closer never returned false }

  // Of the drafts that are tried, none loses less value.
  claim if succeeds {
    every fill returned tried { result.score.lost <= tried.score.lost }
  }

  first = Order.all[0].arrange(needs, request)
  proof if is_sane { any_order_fills(request, needs, first, start) }
  var best = fill(request, first, start)
  proof if is_sane { any_order_is_filled(request, needs, first, start, best) }

  for order in Order.all[1..] {
    invariant if is_sane { is_filled(request, needs, start, best) }
    invariant every fill returned tried { best.score.lost <= tried.score.lost }

    arranged = order.arrange(needs, request)
    proof if is_sane {
      any_order_fills(request, needs, arranged, start)
      any_order_is_filled(request, arranged, needs, start, best)
    }

    improve(edit best, request, arranged, start)
    proof if is_sane { any_order_is_filled(request, needs, arranged, start, best) }
  }

  // What's still short often had few places to go, and lost them to a crop that had many.
  short_first = Order.most_valuable_first.arrange(needs, request)
    .sorted_by(need => best.supplies[need.demand].unmet[need.week] == 0)

  proof if is_sane {
    any_order_fills(request, needs, short_first, start)
    any_order_is_filled(request, short_first, needs, start, best)
  }

  improve(edit best, request, short_first, start)
  proof if is_sane {
    any_order_is_filled(request, needs, short_first, start, best)
  }

  best
}

// Unless the best draft already meets every need, starts again in this order, and keeps the better.
fn improve(edit best: Draft, request: Request, needs: [Need], start: Draft) fails BadAnswer {
  claim if succeeds
      and may_fill(request, needs, start)
      and is_filled(request, needs, start, old best) {
    is_filled(request, needs, start, best)
  }

  claim best.score.lost <= old best.score.lost
  claim every fill returned tried { best.score.lost <= tried.score.lost }
  claim if may_fill(request, needs, start) and fails answer { is_wrong(request, answer) }

  claim if may_fill(request, needs, start) { beam.is_closer never returned false }

  if best.score.lost == 0 { return }
  draft = fill(request, needs, start)
  if draft.score.beats(best.score) { best = draft }
}

fn Order.arrange(self, needs: [Need], request: Request) -> List<Need> {
  claim is_permutation(result, needs)

  needs.sorted_by(need => @rank(need, request))
}

fn Order.rank(self, need: Need, request: Request) -> F64 {
  demand = request.demands[need.demand]
  match self {
    :hardest_first =>
      F64(need.count_beds(demand)) / F64(need.least(demand, timing => timing.duration()))
    :most_valuable_first => need.ground_per_unit / F64(demand.value)
    :earliest_first => F64(need.least(demand, timing => timing.sow_week))
  }
}

// Sweeps until nothing more fits. A sweep may have kept ground for something that never used it, or
// planted the very crop that an earlier need had to follow.
fn fill(request: Request, needs: [Need], start: Draft) -> Draft fails BadAnswer {
  spec is_sane = may_fill(request, needs, start)

  claim if succeeds and is_sane { is_filled(request, needs, start, result) }
  claim if is_sane and fails answer { is_wrong(request, answer) }

  claim if is_sane { beam.is_closer never returned false }

  var draft = sweep(request, needs, start)
  while draft.score.lost > 0 {
    decreases draft.score.lost
    invariant if is_sane {
      draft.is_sound(request)
        and draft.score.lost == loss(request, draft.layout(), needs)
        and builds_on(request, draft.layout(), start.layout(), needs)
    }

    fuller = sweep(request, needs, draft)
    if fuller.score.lost >= draft.score.lost { break }
    draft = fuller
  }

  proof if is_sane { loss_is_zero_only_if_met(request, draft.layout(), needs) }
  draft
}
