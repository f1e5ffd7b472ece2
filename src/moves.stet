// The plantings that a step of the beam could add for a need, and how each would score.

part of beam

// What the work of one more planting is worth, in foot-weeks for each foot of `min_feet`.
const planting_cost = 2.0

// Demand that's left for later is unlikely to be met at its best rate. A higher markup gives fewer
// and longer plantings, with more surplus.
const later_markup = 1.1

// A choice isn't tried in any more beds once this many could each meet the need with it.
const ample_beds = 24

// A planting to add to one of the drafts, and the score that would give.
data Move { parent: Size, planting: Planting, score: Score }

// The moves that meet a need are kept apart from those that only meet some of it. Those always look
// worse, but may be better once the rest has been planted somewhere else.
type Moves { whole: Shortlist<Move>, partial: Shortlist<Move> }

fn Moves.new(width: Int) -> Moves {
  Moves { whole: Shortlist.new(width), partial: Shortlist.new(width) }
}

fn Moves.is_empty(self) -> Bool { @whole.entries.is_empty() and @partial.entries.is_empty() }

// What a planting does for its crop: the units that it meets, and the ground that they'd take
// later.
data Gain { units: i128 = 0, ground_saved: F64 = 0.0 }

fn Search.find_moves(self, parents: [Draft], need: Need) -> Moves {
  spec is_sane = @may_extend(parents, need)

  claim if is_sane { @are_good(result, parents, need) }

  claim if is_sane and result.is_empty() {
    every choice in need.choices { @rules_out(choice.beds, parents, need, choice.timing) }
  }

  proof if is_sane {
    prove every draft in parents { draft.is_sound(@request) }
  }

  screen = Screen.for_any(parents, need)
  var moves = Moves.new(@request.beam_width), compared = 0
  for choice in need.choices {
    if screen.may_stop(compared, has_found: not moves.is_empty()) { break }
    proof if is_sane {
      screen_misses_no_help(@request, screen, parents, need, choice)
    }

    if not screen.admits(choice) { continue }

    // It's slow to size a planting against a store, so that waits until there's room for one.
    if screen.is_stored {
      parent = @find_parent_with_room(parents, need, choice) else continue
      if parent == 0 { compared += 1 }
    }

    @offer_moves(edit moves, parents, need, choice)
  }

  moves
}

// Offers a choice's plantings in each of its beds, until enough of those could meet the need.
fn Search.offer_moves(self, edit moves: Moves, parents: [Draft], need: Need, choice: Choice) {
  spec is_sane = @may_offer(parents, need, choice) and @are_good(old moves, parents, need)

  claim if is_sane { @are_good(moves, parents, need) }
  claim if is_sane and moves.is_empty() {
    (old moves).is_empty() and @rules_out(choice.beds, parents, need, choice.timing)
  }

  proof if is_sane {
    prove every draft in parents { draft.is_sound(@request) } by {
      unfold is_entrant(@request, @progress.start, @progress.reached, draft)
    }
  }

  trial = @start_trial(parents, need, choice)
  if trial.prospects.all(prospect => prospect is none) { return }

  var memo = Memo {}, ample = 0
  for done, bed in choice.beds {
    invariant if is_sane { @are_good(moves, parents, need) }
    invariant if is_sane and moves.is_empty() {
      ample == 0
        and (old moves).is_empty()
        and @rules_out(choice.beds[..done], parents, need, choice.timing)
    }

    if ample >= ample_beds { break }
    if trial.offer_in_bed(edit moves, edit memo, bed) { ample += 1 }
  }
}

fn Search.score_change(self, need: Need, spot: Spot, gain: Gain) -> Score {
  Score {
    lost: -gain.units * @request.demands[need.demand].value,
    effort: spot.cost + planting_cost * F64(@request.min_feet) - later_markup * gain.ground_saved,
  }
}

// It's called for every spot, so it's inlined for speed.
inline fn Search.gain(self, supply: Supply, need: Need, timing: Timing, feet: Int) -> Gain {
  outlooks = @outlooks[need.demand]
  var gain = Gain {}
  if supply.store is some(store) {
    for week, unmet in store.unmet_with(timing, feet) {
      gain.count(supply.unmet[week] - unmet, outlooks[week])
    }
  } else {
    for at, amount in timing.yields {
      week = timing.harvest_week + at
      gain.count(min(amount * feet, supply.unmet[week]), outlooks[week])
    }
  }

  gain
}

// Harvest for a week that hasn't been reached only counts as ground that won't be needed later. As
// value, it would favor huge plantings that meet a later week with the tail of their harvest.
fn Gain.count(edit self, units: Int, outlook: Outlook) {
  if outlook.is_reached { @units += units }
  @ground_saved += F64(units) * outlook.ground_per_unit
}
