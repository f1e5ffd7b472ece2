// The history of one foot of ground, for proofs. The rules read it from a bed's plantings in sowing
// order, while the search adds plantings in any order. This shows that the two agree.

import ./crops { Crops, Occupant, Sowing, occupant_of }
import ./planting { Planting, are_apart, is_in_sowing_order, overlap }
import ./rules { is_on, rotates_from, suits_foot }

// Where something that's sown in this week goes in a history.
pub spec fn position(history: [Occupant], week: Int) -> Int {
  opaque

  claim 0 <= result <= history.size
  claim every at in result..history.size { history[at].sow_week >= week }
  claim result == 0 or history[result - 1].sow_week < week

  last = history.last() else return 0
  if last.sow_week < week { history.size } else { position(history[..history.size - 1], week) }
}

pub spec fn with_occupant(history: [Occupant], newcomer: Occupant) -> [Occupant] {
  at = position(history, newcomer.sow_week)
  history[..at] + [newcomer] + history[at..]
}

// What a bed's plantings put on this foot, with the oldest first.
pub spec fn history_of(bed: [Planting], foot: Int) -> [Occupant] {
  opaque
  last = bed.last() else return []
  earlier = history_of(bed[..bed.size - 1], foot)
  if is_on(last, foot) { with_occupant(earlier, occupant_of(last)) } else { earlier }
}

// Each occupant is cleared before the next is sown.
pub spec fn is_succession(history: [Occupant]) -> Bool {
  every later, occupant in history {
    occupant.sow_week < occupant.clear_week
      and every earlier in 0..later { history[earlier].clear_week <= occupant.sow_week }
  }
}

// The caller accepts each occupant that's sown in this week or later.
pub spec fn rotates(history: [Occupant], bed: Int, week: Int) -> Bool {
  every at, occupant in history {
    occupant.sow_week < week or may_follow(occupant, bed, history[..at])
  }
}

// A proof's lists have no limit, but one of over 2^48 items can't exist to be asked about.
spec fn may_follow(occupant: Occupant, bed: Int, earlier: [Occupant]) -> Bool {
  earlier.size > 1 << 48
    or Crops.suits(Sowing { crop: occupant.crop, bed, week: occupant.sow_week }, earlier)
}

pub spec fn is_free(history: [Occupant], newcomer: Occupant) -> Bool {
  every each in history {
    each.clear_week <= newcomer.sow_week or newcomer.clear_week <= each.sow_week
  }
}

// The foot is free for the newcomer's whole stay, and the rotation would hold from then on.
pub spec fn accepts(history: [Occupant], newcomer: Occupant, bed: Int) -> Bool {
  is_free(history, newcomer) and rotates(with_occupant(history, newcomer), bed, newcomer.sow_week)
}

// The plantings are all in this bed, each takes some ground for some time, and none overlap.
pub spec fn is_tidy(plantings: [Planting], bed: Int) -> Bool {
  are_apart(plantings) and every each in plantings {
    each.bed == bed and each.from_foot < each.to_foot and each.sow_week < each.clear_week
  }
}

pub proof fn history_grows(bed: [Planting], planting: Planting, foot: Int) {
  claim history_of(bed + [planting], foot)
    == if is_on(planting, foot) {
      with_occupant(history_of(bed, foot), occupant_of(planting))
    } else {
      history_of(bed, foot)
    }
}

pub proof fn history_has_all_on_foot(bed: [Planting], foot: Int) {
  claim every each in bed {
    not is_on(each, foot) or history_of(bed, foot).has(occupant_of(each))
  }

  claim every occupant in history_of(bed, foot) {
    any each in bed { is_on(each, foot) and occupant_of(each) == occupant }
  }

  if bed.size > 0 { history_has_all_on_foot(bed[..bed.size - 1], foot) }
}

pub proof fn newcomer_keeps_succession(history: [Occupant], newcomer: Occupant) {
  require is_succession(history), is_free(history, newcomer)
  require newcomer.sow_week < newcomer.clear_week
  claim is_succession(with_occupant(history, newcomer))
}

pub proof fn history_is_succession(plantings: [Planting], bed: Int, foot: Int) {
  require is_tidy(plantings, bed)
  claim is_succession(history_of(plantings, foot))

  if plantings.last() is some(last) {
    earlier = plantings[..plantings.size - 1]
    history_is_succession(earlier, bed, foot)
    if is_on(last, foot) {
      history_has_all_on_foot(earlier, foot)
      prove every each in earlier { not overlap(each, last) }
      newcomer_keeps_succession(history_of(earlier, foot), occupant_of(last))
    }
  }
}

// A foot's history depends only on which plantings are on it.
pub proof fn order_is_ignored(a: [Planting], b: [Planting], bed: Int, foot: Int) {
  require is_tidy(a, bed), is_tidy(b, bed)
  require every each in a { b.has(each) }, every each in b { a.has(each) }
  claim history_of(a, foot) == history_of(b, foot)

  occupants_give_history(a, b, bed, foot)
}

// `a` puts every occupant on this foot that `b` does.
spec fn has_occupants_of(a: [Planting], b: [Planting], foot: Int) -> Bool {
  every each in b {
    not is_on(each, foot) or any other in a {
      is_on(other, foot) and occupant_of(other) == occupant_of(each)
    }
  }
}

// Nor does it matter how far those plantings run on either side of the foot.
pub proof fn occupants_give_history(a: [Planting], b: [Planting], bed: Int, foot: Int) {
  require is_tidy(a, bed), is_tidy(b, bed)
  require has_occupants_of(a, b, foot), has_occupants_of(b, a, foot)
  claim history_of(a, foot) == history_of(b, foot)

  history_is_succession(a, bed, foot)
  history_is_succession(b, bed, foot)
  history_has_all_on_foot(a, foot)
  history_has_all_on_foot(b, foot)
  prove every each in history_of(a, foot) { history_of(b, foot).has(each) }
  same_members_sorted(history_of(a, foot), history_of(b, foot), (x, y) => x.sow_week < y.sow_week)
}

pub proof fn newcomer_keeps_rotation(history: [Occupant], newcomer: Occupant, bed: Int, week: Int) {
  require rotates(history, bed, week), accepts(history, newcomer, bed)
  claim rotates(with_occupant(history, newcomer), bed, week)
}

proof fn history_in_sowing_order(plantings: [Planting], bed: Int, foot: Int) {
  require is_tidy(plantings, bed), is_in_sowing_order(plantings)
  claim history_of(plantings, foot) == plantings.filter(each => is_on(each, foot)).map(occupant_of)

  if plantings.last() is some(last) {
    earlier = plantings[..plantings.size - 1]
    history_in_sowing_order(earlier, bed, foot)
    if is_on(last, foot) {
      history_has_all_on_foot(earlier, foot)
      prove every each in earlier { each.sow_week <= last.sow_week and not overlap(each, last) }
      prove position(history_of(earlier, foot), last.sow_week) == history_of(earlier, foot).size
    }
  }
}

proof fn filters_agree(plantings: [Planting], foot: Int, week: Int) {
  claim plantings.filter(each => is_on(each, foot) and each.sow_week < week).map(occupant_of)
    == plantings
      .filter(each => is_on(each, foot))
      .map(occupant_of)
      .filter(each => each.sow_week < week)

  if plantings.size > 0 { filters_agree(plantings[..plantings.size - 1], foot, week) }
}

proof fn earlier_is_prefix(history: [Occupant], at: Int) {
  require is_succession(history), 0 <= at < history.size
  claim history.filter(each => each.sow_week < history[at].sow_week) == history[..at]

  week = history[at].sow_week
  filter_join(history[..at], history[at..], each => each.sow_week < week)
  filter_all(history[..at], each => each.sow_week < week)
  filter_none(history[at..], each => each.sow_week < week)
}

pub proof fn rules_agree(plantings: [Planting], bed: Int, foot: Int, week: Int) {
  require is_tidy(plantings, bed), is_in_sowing_order(plantings)
  claim rotates_from(plantings, foot, week) == rotates(history_of(plantings, foot), bed, week)

  history = history_of(plantings, foot)
  history_in_sowing_order(plantings, bed, foot)
  history_is_succession(plantings, bed, foot)
  history_has_all_on_foot(plantings, foot)
  prove every each in plantings {
    every at in 0..history.size {
      if history[at] == occupant_of(each) {
        suits_foot(plantings, each, foot) == may_follow(history[at], bed, history[..at])
      }
    }
  } by {
    filters_agree(plantings, foot, each.sow_week)
    earlier_is_prefix(history, at)
  }
}
