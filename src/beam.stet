// The beam search. It takes the needs one at a time, and keeps the best few drafts after each.

import ./crops { BadAnswer, Occupant }
import ./draft { Draft }
import ./needs { Need }
import ./planting { Planting }
import ./request { Request }
import ./shortlist { Score, Shortlist }
import ./spots { Lengths, Spot, find_spots }
import ./timings { Choice, Timing }

// What the work of one more planting is worth, in foot-weeks for each foot of `min_feet`.
const planting_cost = 2.0

// Demand that's left for later is unlikely to be met at its best rate. A higher markup gives fewer
// and longer plantings, with more surplus.
const later_markup = 1.1

// What the search knows about one crop in one week.
data Outlook { is_reached: Bool = false, ground_per_unit: F64 = 0.0 }

type Search {
  request: read Request,

  // By demand, and then by week.
  outlooks: List<List<Outlook>>,
  last_version: Int,
}

// A planting to add to one of the drafts, and the score that would give.
data Move { parent: Size, planting: Planting, score: Score }

// The moves that meet a need are kept apart from those that only meet some of it. Those always look
// worse, but may be better once the rest has been planted somewhere else.
type Moves { whole: Shortlist<Move>, partial: Shortlist<Move> }

// Adds to a draft for each of the needs, in the order given, and returns the best result.
pub fn sweep(request: Request, needs: [Need], start: Draft) -> Draft fails BadAnswer {
  var outlooks = List.filled(request.demands.size, List.filled(request.weeks, Outlook {}))
  for need in needs {
    outlooks[need.demand][need.week].ground_per_unit = need.ground_per_unit
  }

  var search = Search { request, outlooks, last_version: start.versions.max() else 0 }
  var beam: List<Draft> = [start]
  beam[0].score.lost = 0  // No need has been reached yet.
  for need in needs { beam = search.meet(need, beam) }
  beam[0]
}

// A need may take several plantings. A draft competes for the beam before each of them, since
// leaving a week short can keep ground for something better.
fn Search.meet(edit self, need: Need, take beam: List<Draft>) -> List<Draft> fails BadAnswer {
  @outlooks[need.demand][need.week].is_reached = true
  var drafts = beam, best = Shortlist<Draft>.new(@request.beam_width)
  for edit draft in drafts { draft.score.lost += @unmet_value(draft, need) }

  while not drafts.is_empty() {
    for draft in drafts { best.offer(draft.score, draft) }
    parents = drafts.filter(draft => @is_worth_extending(draft, need, best))
    if parents.is_empty() { break }
    drafts = @extend(parents, need)
  }

  best.best_first()
}

fn Search.unmet_value(self, draft: Draft, need: Need) -> i128 {
  i128(draft.unmet[need.demand][need.week]) * @request.demands[need.demand].value
}

// Whether the draft is still short, and would earn a place if the rest of the need cost no ground.
fn Search.is_worth_extending(self, draft: Draft, need: Need, best: Shortlist<Draft>) -> Bool {
  at_stake = @unmet_value(draft, need)
  at_stake > 0 and best.has_room_for(draft.score.plus(Score { lost: -at_stake, effort: 0.0 }))
}

// Returns the best drafts that have one more planting than one of `parents`.
fn Search.extend(edit self, parents: [Draft], need: Need) -> List<Draft> fails BadAnswer {
  width = @request.beam_width
  var moves = Moves { whole: Shortlist.new(width), partial: Shortlist.new(width) }
  for choice in need.choices { @offer_moves(edit moves, parents, need, choice) }

  var children = List<Draft>()
  for move in moves.whole.best_first() + moves.partial.best_first() {
    var child = copy parents[move.parent]
    @last_version += 1
    child.add(move.planting, need.demand, @last_version)
    child.score = move.score
    children.push(child)
  }

  children
}

fn Search.offer_moves(self, edit moves: Moves, parents: [Draft], need: Need, choice: Choice) {
  crop = @request.demands[need.demand].crop
  Timing { sow_week, harvest_week, clear_week, .. } = choice.timing
  newcomer = Occupant { crop, sow_week, clear_week }
  lengths = parents.map(draft => {
    Lengths.new(choice.timing, draft.unmet[need.demand], need.week, @request.min_feet)
  })

  // Most parents have the same version of a bed, so its spots are found once for all of them.
  var known = Map<(Int, Lengths), List<Spot>>()
  for bed in choice.beds {
    known.clear()
    for parent, draft in parents {
      spots = known.get_or_insert_by((draft.versions[bed], lengths[parent]), () => {
        find_spots(@request, draft.grounds[bed], newcomer, lengths[parent])
      })

      for spot in spots {
        score = draft.score.plus(@score_change(draft, need, choice.timing, spot))
        (from_foot, to_foot) = (spot.feet.from, spot.feet.to)
        planting = Planting {
          crop,
          bed,
          from_foot,
          to_foot,
          sow_week,
          harvest_week,
          clear_week,
          is_new: true,
        }

        is_whole = spot.feet.length() >= lengths[parent].one_week
        edit shortlist = if is_whole { moves.whole } else { moves.partial }
        shortlist.offer(score, Move { parent, planting, score })
      }
    }
  }
}

// Harvest for a week that hasn't been reached only counts as ground that won't be needed later. As
// value, it would favor huge plantings that meet a later week with the tail of their harvest.
fn Search.score_change(self, draft: Draft, need: Need, timing: Timing, spot: Spot) -> Score {
  var units: i128 = 0, ground_saved = 0.0
  for at, amount in timing.yields {
    week = timing.harvest_week + at
    outlook = @outlooks[need.demand][week]
    useful = min(amount * spot.feet.length(), draft.unmet[need.demand][week])
    if outlook.is_reached { units += useful }
    ground_saved += F64(useful) * outlook.ground_per_unit
  }

  Score {
    lost: -units * @request.demands[need.demand].value,
    effort: spot.cost + planting_cost * F64(@request.min_feet) - later_markup * ground_saved,
  }
}
