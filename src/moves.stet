// The plantings that a step of the beam could add for a need, and how each would score.

part of beam

// What the work of one more planting is worth, in foot-weeks for each foot of `min_feet`.
const planting_cost = 2.0

// Demand that's left for later is unlikely to be met at its best rate. A higher markup gives fewer
// and longer plantings, with more surplus.
const later_markup = 1.1

// A choice isn't tried in any more beds once this many could each meet the need with it.
const ample_beds = 24

// A planting to add to one of the drafts, and the score that would give.
data Move { parent: Size, planting: Planting, score: Score }

// The moves that meet a need are kept apart from those that only meet some of it. Those always look
// worse, but may be better once the rest has been planted somewhere else.
type Moves { whole: Shortlist<Move>, partial: Shortlist<Move> }

fn Moves.is_empty(self) -> Bool { @whole.entries.is_empty() and @partial.entries.is_empty() }

// What a planting does for its crop: the units that it meets, and the ground that they'd take
// later.
data Gain { units: i128 = 0, ground_saved: F64 = 0.0 }

fn Search.find_moves(self, parents: [Draft], need: Need) -> Moves {
  spec is_sane = @may_extend(parents, need)

  claim if is_sane {
    @are_good(result.whole, parents, need) and @are_good(result.partial, parents, need)
  }

  claim if is_sane and result.is_empty() {
    every choice in need.choices { @rules_out(choice.beds, parents, need, choice.timing) }
  }

  proof if is_sane {
    prove every draft in parents { draft.is_sound(@request) }
  }

  width = @request.beam_width
  screen = Screen.for_any(parents, need)
  var moves = Moves { whole: Shortlist.new(width), partial: Shortlist.new(width) }, compared = 0
  for choice in need.choices {
    invariant if is_sane {
      @are_good(moves.whole, parents, need) and @are_good(moves.partial, parents, need)
    }

    if screen.may_stop(compared, has_found: not moves.is_empty()) { break }
    proof if is_sane {
      screen_misses_no_help(@request, screen, parents, need, choice)
    }

    if not screen.admits(choice) { continue }

    // It's slow to size a planting against a store, so that waits until there's room for one.
    if screen.is_stored {
      parent = @find_parent_with_room(parents, need, choice) else continue
      if parent == 0 { compared += 1 }
    }

    @offer_moves(edit moves, parents, need, choice)
  }

  moves
}

fn Search.offer_moves(self, edit moves: Moves, parents: [Draft], need: Need, choice: Choice) {
  spec is_sane = @may_extend(parents, need)
    and choice.is_for(@request, @request.demands[need.demand].crop)
    and (@request.demands[need.demand].is_stored() or choice.timing.gives_in(need.week))
    and @are_good(old moves.whole, parents, need)
    and @are_good(old moves.partial, parents, need)

  claim if is_sane {
    @are_good(moves.whole, parents, need) and @are_good(moves.partial, parents, need)
  }

  claim if is_sane and moves.is_empty() {
    (old moves).is_empty() and @rules_out(choice.beds, parents, need, choice.timing)
  }

  proof if is_sane {
    prove every draft in parents { draft.is_sound(@request) } by {
      unfold is_entrant(@request, @progress.start, @progress.reached, draft)
    }
  }

  crop = @request.demands[need.demand].crop
  Timing { sow_week, harvest_week, clear_week, .. } = choice.timing
  newcomer = choice.timing.occupant(crop)
  prospects = @find_prospects(parents, need, choice)
  if prospects.all(prospect => prospect is none) { return }

  // It's slow to reckon a store, so that's done once for each store and length.
  twins = List.filled_by(parents.size, at => find_twin(parents, at, need) else at)
  var gains = Map<(Int, Int), Gain>()

  // Most parents have the same version of a bed, so its spots are found once for all of them.
  var known = Map<(Int, Lengths), List<Spot>>(), ample = List<Size>()
  for done, bed in choice.beds {
    invariant if is_sane and moves.is_empty() { ample.is_empty() }
    invariant if is_sane {
      @are_good(moves.whole, parents, need) and @are_good(moves.partial, parents, need)
    }

    invariant if is_sane and moves.is_empty() {
      (old moves).is_empty() and @rules_out(choice.beds[..done], parents, need, choice.timing)
    }

    if ample.size >= ample_beds { break }
    known.clear()
    for parent, draft in parents {
      invariant if is_sane and moves.is_empty() { ample.is_empty() }
      invariant if is_sane {
        @are_good(moves.whole, parents, need) and @are_good(moves.partial, parents, need)
      }

      invariant if is_sane and moves.is_empty() {
        (old moves).is_empty()
          and @rules_out(choice.beds[..done], parents, need, choice.timing)
          and every tried in parents[..parent] {
            is_ruled_out(@request, tried.layout(), need, choice.timing, bed)
          }
      }

      invariant if is_sane {
        every key, found in known {
          every each in parents {
            if each.versions[bed] == key.0 {
              are_spots(found, each.grounds[bed].value, newcomer, @request.min_feet)
            }
          }
        }
      }

      prospect = prospects[parent] else continue
      spots = known.get_or_insert_by((draft.versions[bed], prospect.lengths), () => {
        find_spots(@request, draft.grounds[bed], newcomer, prospect.lengths)
      })

      prove if is_sane {
        are_spots(spots, draft.grounds[bed].value, newcomer, @request.min_feet)
      }

      proof if is_sane and spots.size == 0 {
        no_opening_is_no_room(@request, draft, choice, crop, bed)
      }

      spec was_empty = moves.is_empty()
      for tried, spot in spots {
        invariant if is_sane and moves.is_empty() { ample.is_empty() }
        invariant if is_sane {
          @are_good(moves.whole, parents, need) and @are_good(moves.partial, parents, need)
        }

        invariant if is_sane and moves.is_empty() {
          was_empty and (tried == 0 or prospect.shortest != @request.min_feet)
        }

        feet = spot.feet.length()
        if feet < prospect.shortest { continue }
        supply = draft.supplies[need.demand]
        gain = if supply.store is none {
          @gain(supply, need, choice.timing, feet)
        } else {
          gains.get_or_insert_by(
            (twins[parent], feet),
            () => @gain(supply, need, choice.timing, feet),
          )
        }

        score = draft.score.plus(@score_change(need, spot, gain))
        (from_foot, to_foot) = (spot.feet.from, spot.feet.to)
        planting = Planting {
          crop,
          bed,
          from_foot,
          to_foot,
          sow_week,
          harvest_week,
          clear_week,
          is_new: true,
        }

        proof if is_sane {
          spot_is_good_step(@request, need, draft, choice, planting, prospect.shortest)
        }

        is_whole = feet >= prospect.lengths.one_week
        if is_whole and parent == 0 { ample.push_unique(bed) }
        edit shortlist = if is_whole { moves.whole } else { moves.partial }
        shortlist.offer(score, Move { parent, planting, score })
      }
    }
  }
}

// Parents often differ only in other crops or in where they sowed, and then share a prospect.
fn Search.find_prospects(self, parents: [Draft], need: Need, choice: Choice) -> List<Prospect?> {
  spec is_sane = every draft in parents { may_try(@request, draft, need, choice) }

  claim result.size == parents.size
  claim if is_sane {
    every at, draft in parents {
      is_prospect(result[at], @request, draft.layout(), need, choice.timing)
    }
  }

  var prospects = List<Prospect?>()
  for at, draft in parents {
    invariant if is_sane {
      every done in 0..at {
        is_prospect(prospects[done], @request, parents[done].layout(), need, choice.timing)
      }
    }

    proof if is_sane { choice_gives_amounts(@request, draft, need, choice) }
    supply = draft.supplies[need.demand]
    twin = find_twin(parents, at, need)
    proof if is_sane and twin is some(earlier) {
      twins_share_prospects(
        prospects[earlier],
        @request,
        parents[earlier],
        draft,
        need,
        choice.timing,
      )
    }

    prospects.push(
      if twin is some(earlier) {
        prospects[earlier]
      } else {
        find_prospect(supply, choice.timing, need.week, @request.min_feet, @longest_bed)
      }
    )
  }

  prospects
}

// The first of the earlier parents whose store has the same pickings as this one's.
fn find_twin(parents: [Draft], at: Int, need: Need) -> Size? {
  supply = parents[at].supplies[need.demand]
  parents[..at].find_where(each => each.supplies[need.demand].stores_alike(supply))
}

fn Search.score_change(self, need: Need, spot: Spot, gain: Gain) -> Score {
  Score {
    lost: -gain.units * @request.demands[need.demand].value,
    effort: spot.cost + planting_cost * F64(@request.min_feet) - later_markup * gain.ground_saved,
  }
}

fn Search.gain(self, supply: Supply, need: Need, timing: Timing, feet: Int) -> Gain {
  outlooks = @outlooks[need.demand]
  var gain = Gain {}
  if supply.store is some(store) {
    for week, unmet in store.unmet_with(timing, feet) {
      gain.count(supply.unmet[week] - unmet, outlooks[week])
    }
  } else {
    for at, amount in timing.yields {
      week = timing.harvest_week + at
      gain.count(min(amount * feet, supply.unmet[week]), outlooks[week])
    }
  }

  gain
}

// Harvest for a week that hasn't been reached only counts as ground that won't be needed later. As
// value, it would favor huge plantings that meet a later week with the tail of their harvest.
fn Gain.count(edit self, units: Int, outlook: Outlook) {
  if outlook.is_reached { @units += units }
  @ground_saved += F64(units) * outlook.ground_per_unit
}
