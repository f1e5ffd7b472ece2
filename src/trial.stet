// Tries one of a need's choices for the drafts that a step extends, a bed at a time.

part of beam

type Trial {
  search: read Search,
  parents: [Draft],
  need: read Need,
  choice: read Choice,

  // For each parent, what the choice could do for the need.
  prospects: List<Prospect?>,

  // For each parent, the first of the earlier ones whose store has the same pickings.
  twins: List<Size?>,
}

// What a trial has already worked out.
data Memo {
  // The spots of the bed in hand, by its version and the lengths. Most parents have the same one.
  spots: Map<(Int, Lengths), List<Spot>> = Map(),

  // It's slow to reckon a store, so that's done once for each store and length.
  gains: Gains = Map(),
}

type Gains = Map<(Int, Int), Gain>

fn Search.start_trial(self, parents: [Draft], need: Need, choice: Choice) -> Trial {
  twins = List.filled_by(parents.size, at => find_twin(parents, at, need))
  prospects = @find_prospects(parents, twins, need, choice)
  Trial { search: self, parents, need, choice, prospects, twins }
}

// Offers each parent's plantings in one of the choice's beds. Returns whether one of the leader's
// would meet the need.
fn Trial.offer_in_bed(self, edit moves: Moves, edit memo: Memo, bed: Size) -> Bool {
  spec is_sane = @may_offer_in(old moves, bed)

  claim if is_sane { @search.are_good(moves, @parents, @need) }
  claim if is_sane and moves.is_empty() {
    not result and (old moves).is_empty() and @rules_out(bed, @parents.size)
  }

  request = @search.request
  newcomer = @choice.timing.occupant(request.demands[@need.demand].crop)
  memo.spots.clear()
  var is_ample = false
  for parent, draft in @parents {
    invariant if is_sane { @search.are_good(moves, @parents, @need) }
    invariant if is_sane and moves.is_empty() {
      not is_ample and (old moves).is_empty() and @rules_out(bed, parent)
    }

    invariant if is_sane {
      every key, found in memo.spots {
        every each in @parents {
          if each.versions[bed] == key.0 {
            are_spots(found, each.grounds[bed].value, newcomer, request.min_feet)
          }
        }
      }
    }

    prospect = @prospects[parent] else continue
    spots = memo.spots.get_or_insert_by((draft.versions[bed], prospect.lengths), () => {
      find_spots(request, draft.grounds[bed], newcomer, prospect.lengths)
    })

    prove if is_sane {
      are_spots(spots, draft.grounds[bed].value, newcomer, request.min_feet)
    }

    if spots.is_empty() {
      proof if is_sane {
        no_opening_is_no_room(request, draft, @choice, newcomer.crop, bed)
      }

      continue
    }

    if @offer_spots(edit moves, edit memo.gains, parent, bed, spots) and parent == 0 {
      is_ample = true
    }
  }

  is_ample
}

// Offers a planting on each spot that's long enough to help one parent. Returns whether any of them
// would meet the need.
fn Trial.offer_spots(
  self,
  edit moves: Moves,
  edit gains: Gains,
  parent: Size,
  bed: Size,
  spots: [Spot],
) -> Bool {
  spec is_sane = @may_offer_in(old moves, bed) and @fits(parent, bed, spots)
  spec min_feet = @search.request.min_feet

  claim if is_sane { @search.are_good(moves, @parents, @need) }
  claim if is_sane and moves.is_empty() {
    not result
      and (old moves).is_empty()
      and (spots.size == 0 or @prospects[parent]?.shortest != min_feet)
  }

  prospect = @prospects[parent] else return false
  crop = @search.request.demands[@need.demand].crop
  var has_whole = false
  for spot in spots {
    invariant if is_sane { @search.are_good(moves, @parents, @need) }

    feet = spot.feet.length()
    if feet < prospect.shortest { continue }
    gain = @gain(edit gains, parent, feet)
    score = @parents[parent].score.plus(@search.score_change(@need, spot, gain))
    planting = @choice.timing.planting(crop, bed, spot.feet.from, spot.feet.to)
    proof if is_sane {
      spot_is_good_step(
        @search.request,
        @need,
        @parents[parent],
        @choice,
        planting,
        prospect.shortest,
      )
    }

    is_whole = feet >= prospect.lengths.one_week
    if is_whole { has_whole = true }
    edit shortlist = if is_whole { moves.whole } else { moves.partial }
    shortlist.offer(score, Move { parent, planting, score })
  }

  has_whole
}

fn Trial.gain(self, edit gains: Gains, parent: Size, feet: Int) -> Gain {
  supply = @parents[parent].supplies[@need.demand]
  if supply.store is none { return @search.gain(supply, @need, @choice.timing, feet) }
  gains.get_or_insert_by((@twins[parent] else parent, feet), () => {
    @search.gain(supply, @need, @choice.timing, feet)
  })
}

// Parents often differ only in other crops or in where they sowed, and then share a prospect.
fn Search.find_prospects(
  self,
  parents: [Draft],
  twins: [Size?],
  need: Need,
  choice: Choice,
) -> List<Prospect?> {
  spec is_sane = twins.size == parents.size and every at, draft in parents {
    may_try(@request, draft, need, choice) and is_twin(twins[at], parents, at, need)
  }

  claim result.size == parents.size
  claim if is_sane {
    every at, draft in parents {
      is_prospect(result[at], @request, draft.layout(), need, choice.timing)
    }
  }

  var prospects = List<Prospect?>()
  for at, draft in parents {
    invariant if is_sane {
      every done in 0..at {
        is_prospect(prospects[done], @request, parents[done].layout(), need, choice.timing)
      }
    }

    proof if is_sane { choice_gives_amounts(@request, draft, need, choice) }
    supply = draft.supplies[need.demand]
    twin = twins[at]
    proof if is_sane and twin is some(earlier) {
      twins_share_prospects(
        prospects[earlier],
        @request,
        parents[earlier],
        draft,
        need,
        choice.timing,
      )
    }

    prospects.push(
      if twin is some(earlier) {
        prospects[earlier]
      } else {
        find_prospect(supply, choice.timing, need.week, @request.min_feet, @longest_bed)
      }
    )
  }

  prospects
}

fn find_twin(parents: [Draft], at: Int, need: Need) -> Size? {
  claim is_twin(result, parents, at, need)

  supply = parents[at].supplies[need.demand]
  if supply.store is none { return none }
  parents[..at].find_where(each => each.supplies[need.demand].stores_alike(supply))
}
