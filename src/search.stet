// Chooses the new plantings. A beam can't undo an early choice, and no one order of the needs suits
// every farm, so this tries a few and keeps the best result.

import ./beam { sweep }
import ./bed_map { map_beds }
import ./crops { BadAnswer }
import ./draft { Draft }
import ./needless { find_needless, has_nothing_needless }
import ./needs { Need, list_needs }
import ./planting { Planting }
import ./request { Request, is_valid }

type Order =
  // Slow crops, and sowings that few beds can take, go first, and the rest fit in around them.
  | hardest_first
  // When something has to go short, it should be what earns least from its ground.
  | most_valuable_first
  // Each sowing can follow straight on from the last.
  | earliest_first

// What's sown for one week may also meet the weeks that an earlier choice was for. So this strikes
// what's needless and searches again around the rest, until there's nothing to strike. That ends,
// since each round either loses less value, or loses the same with fewer plantings.
pub fn choose_plantings(request: Request) -> List<Planting> fails BadAnswer {
  proved require is_valid(request)
  claim if succeeds {
    has_nothing_needless(request.demands, map_beds(request, result))
  }

  needs = list_needs(request)
  var kept = List<Planting>()
  loop {
    added = best_draft(request, needs, Draft.new(request, kept)).new_plantings()
    needless = find_needless(request.demands, map_beds(request, added))
    if needless.is_empty() { return added }
    kept = added.filter(planting => not needless.has(planting))
  }
}

fn best_draft(request: Request, needs: [Need], start: Draft) -> Draft fails BadAnswer {
  var best = fill(request, Order.all[0].arrange(needs, request), start)
  for order in Order.all[1..] {
    improve(edit best, request, order.arrange(needs, request), start)
  }

  // What's still short often had few places to go, and lost them to a crop that had many.
  short_first = Order.most_valuable_first.arrange(needs, request)
    .sorted_by(need => best.unmet[need.demand][need.week] == 0)

  improve(edit best, request, short_first, start)
  best
}

// Unless the best draft already meets every need, starts again in this order, and keeps the better.
fn improve(edit best: Draft, request: Request, needs: [Need], start: Draft) fails BadAnswer {
  if best.score.lost == 0 { return }
  draft = fill(request, needs, start)
  if draft.score.beats(best.score) { best = draft }
}

fn Order.arrange(self, needs: [Need], request: Request) -> List<Need> {
  needs.sorted_by(need => @rank(need, request))
}

fn Order.rank(self, need: Need, request: Request) -> F64 {
  match self {
    :hardest_first => F64(need.count_beds()) / F64(need.least(timing => timing.duration()))
    :most_valuable_first => need.ground_per_unit / F64(request.demands[need.demand].value)
    :earliest_first => F64(need.least(timing => timing.sow_week))
  }
}

// Sweeps until nothing more fits. A sweep may have kept ground for something that never used it, or
// planted the very crop that an earlier need had to follow.
fn fill(request: Request, needs: [Need], start: Draft) -> Draft fails BadAnswer {
  var draft = sweep(request, needs, start)
  while draft.score.lost > 0 {
    fuller = sweep(request, needs, draft)
    if fuller.score.lost == draft.score.lost { break }
    draft = fuller
  }

  draft
}
