// The rules that a bed's plantings have to obey, stated a foot and a week at a time, and proved
// checks of them. `plan` runs the checks on its result, in case the caller's answers have changed.
// Those of the rotation also find the failing bookings, and the plantings that a later crop needs.

import ./crops { Crops, Sowing, occupant_of, sowing_of }
import ./planting { Planting, are_apart }
import ./request { Request }

pub spec fn is_on(planting: Planting, foot: Int) -> Bool {
  planting.from_foot <= foot < planting.to_foot
}

pub spec fn occupies(planting: Planting, foot: Int, week: Int) -> Bool {
  is_on(planting, foot) and planting.sow_week <= week < planting.clear_week
}

// No two plantings occupy the same foot in the same week.
pub spec fn shares_no_ground(bed: [Planting]) -> Bool {
  every second in 0..bed.size {
    every first in 0..second {
      every foot: Int, week: Int {
        not (occupies(bed[first], foot, week) and occupies(bed[second], foot, week))
      }
    }
  }
}

// The caller accepts this planting after all that was sown before it on this foot.
pub spec fn suits_foot(bed: [Planting], planting: Planting, foot: Int) -> Bool {
  sowing = Sowing { crop: planting.crop, bed: planting.bed, week: planting.sow_week }
  earlier = bed.filter(each => is_on(each, foot) and each.sow_week < planting.sow_week)
  Crops.suits(sowing, earlier.map(occupant_of))
}

// Whatever is sown on this foot, in this week or later, suits it.
pub spec fn rotates_from(bed: [Planting], foot: Int, week: Int) -> Bool {
  every planting in bed {
    if is_on(planting, foot) and planting.sow_week >= week { suits_foot(bed, planting, foot) }
  }
}

// Each new planting suits every foot that it covers, and so does whatever follows it there.
pub spec fn keeps_rotation(bed: [Planting]) -> Bool {
  every planting in bed {
    if planting.is_new {
      every foot in planting.from_foot..planting.to_foot {
        rotates_from(bed, foot, planting.sow_week)
      }
    }
  }
}

// A new planting is inside its bed, isn't a sliver, is sown in what's left of the season, and takes
// as long as the caller says.
pub spec fn is_allowed(request: Request, planting: Planting) -> Bool {
  Planting { crop, bed, from_foot, to_foot, sow_week, harvest_week, clear_week, .. } = planting
  feet = request.bed_feet.get(bed) else return false
  growth = Crops.growth(Sowing { crop, bed, week: sow_week }) else return false

  0 <= from_foot < to_foot <= feet
    and to_foot - from_foot >= request.min_feet
    and request.this_week <= sow_week < request.weeks
    and harvest_week == sow_week + growth.weeks_to_harvest
    and clear_week == harvest_week + growth.harvest_weeks
}

// No new planting begins where another of the same crop and week ends.
pub spec fn cuts_no_row(bed: [Planting]) -> Bool {
  every a in bed {
    every b in bed {
      if a.is_new and b.is_new and a.crop == b.crop and a.sow_week == b.sow_week {
        a.to_foot != b.from_foot
      }
    }
  }
}

pub fn may_be_added(request: Request, planting: Planting) -> Bool {
  claim result == (planting.is_new and is_allowed(request, planting))

  planting.is_new
    and request.has_ground_for(planting)
    and planting.to_foot - planting.from_foot >= request.min_feet
    and request.this_week <= planting.sow_week < request.weeks
    and Crops.growth(sowing_of(planting)) is some(growth)
    and planting.harvest_week - planting.sow_week == growth.weeks_to_harvest
    and planting.clear_week - planting.harvest_week == growth.harvest_weeks
}

pub fn has_no_collision(bed: [Planting]) -> Bool {
  claim if result { shares_no_ground(bed) }
  claim if are_apart(bed) and every a in bed {
    every b in bed { a.bed == b.bed }
  } {
    result
  }

  for second, planting in bed {
    for first in 0..second {
      if bed[first].collides_with(planting) { return false }
    }
  }

  true
}

pub fn passes_rotation(bed: [Planting]) -> Bool {
  claim result == keeps_rotation(bed)

  for planting in bed {
    if planting.is_new and not passes_with_later_crops(bed, planting) { return false }
  }

  true
}

// Whether the planting passes the rotation check on all of its feet, whatever follows it there.
pub fn passes_alone(bed: [Planting], planting: Planting) -> Bool {
  claim result
    == every foot in planting.from_foot..planting.to_foot { suits_foot(bed, planting, foot) }

  // This is why a few feet are enough to ask about.
  proof alike_feet_suit_alike(bed, planting)
  sample_feet(bed, planting).all(foot => passes_alone_on(bed, planting, foot))
}

// Whether all that the bed sows on the planting's feet passes the check, from its week on. If the
// bed doesn't have the planting, that's just the later crops.
pub fn passes_with_later_crops(bed: [Planting], planting: Planting) -> Bool {
  claim result == every foot in planting.from_foot..planting.to_foot {
    rotates_from(bed, foot, planting.sow_week)
  }

  proof alike_feet_rotate_alike(bed, planting.sow_week)
  sample_feet(bed, planting).all(foot => passes_with_later_crops_on(bed, planting, foot))
}

fn passes_alone_on(bed: [Planting], planting: Planting, foot: Int) -> Bool {
  claim result == suits_foot(bed, planting, foot)

  earlier = bed.filter(each => each.covers(foot) and each.sow_week < planting.sow_week)
  Crops.suits(sowing_of(planting), earlier.map(occupant_of))
}

fn passes_with_later_crops_on(bed: [Planting], planting: Planting, foot: Int) -> Bool {
  claim result == rotates_from(bed, foot, planting.sow_week)

  for each in bed {
    if not each.covers(foot) or each.sow_week < planting.sow_week { continue }
    if not passes_alone_on(bed, each, foot) { return false }
  }

  true
}

// The same plantings cover both feet.
spec fn are_alike(bed: [Planting], foot: Int, other: Int) -> Bool {
  every each in bed { is_on(each, other) == is_on(each, foot) }
}

// Walks along a planting from edge to edge. The feet between two edges have the same history, so
// the first of them answers for the rest.
fn sample_feet(bed: [Planting], planting: Planting) -> List<Int> {
  claim every sample in result { is_on(planting, sample) }
  claim every foot in planting.from_foot..planting.to_foot {
    any sample in result { are_alike(bed, sample, foot) }
  }

  var samples = List<Int>(), foot = planting.from_foot
  while foot < planting.to_foot {
    samples.push(foot)
    foot = next_edge(bed, foot)
  }

  samples
}

// The first foot after this one at which a planting starts or ends.
fn next_edge(bed: [Planting], foot: Int) -> Int {
  claim result >= foot
  claim every other in foot..result { are_alike(bed, foot, other) }

  var edge = Int.max_value()
  for planting in bed {
    if planting.from_foot > foot { edge = min(edge, planting.from_foot) }
    if planting.to_foot > foot { edge = min(edge, planting.to_foot) }
  }

  edge
}

proof fn alike_feet_suit_alike(bed: [Planting], planting: Planting) {
  claim every foot: Int, other: Int {
    if are_alike(bed, foot, other) {
      suits_foot(bed, planting, foot) == suits_foot(bed, planting, other)
    }
  } by {
    filter_same(
      bed,
      each => is_on(each, foot) and each.sow_week < planting.sow_week,
      each => is_on(each, other) and each.sow_week < planting.sow_week,
    )
  }
}

proof fn alike_feet_rotate_alike(bed: [Planting], week: Int) {
  claim every foot: Int, other: Int {
    if are_alike(bed, foot, other) and rotates_from(bed, foot, week) {
      rotates_from(bed, other, week)
    }
  } by {
    prove every planting in bed {
      suits_foot(bed, planting, foot) == suits_foot(bed, planting, other)
    } by {
      alike_feet_suit_alike(bed, planting)
    }
  }
}
