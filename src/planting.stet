// A crop's place in space and time.

// One crop on one stretch of a bed. It holds the feet from `from_foot` up to but not including
// `to_foot`, from `sow_week` up to but not including `clear_week`. Week 0 starts the season, so
// earlier years have negative weeks.
pub data Planting {
  // Any number that the caller knows the crop by.
  crop: Int,

  // A position in the request's `bed_feet`.
  bed: Int,
  from_foot: Int,
  to_foot: Int,
  sow_week: Int,

  // The first week of picking. It equals `clear_week` for a crop that's never picked.
  harvest_week: Int,

  // The first week in which the ground is free again.
  clear_week: Int,

  // Whether this plan added it. It's ignored in a request, so a plan's plantings can be passed
  // back.
  is_new: Bool = false,
}

pub fn Planting.covers(self, foot: Int) -> Bool { @from_foot <= foot < @to_foot }

pub fn Planting.stands_in(self, week: Int) -> Bool { @sow_week <= week < @clear_week }

// Whether two plantings of the same bed need some foot in the same week.
pub fn Planting.collides_with(self, other: Planting) -> Bool {
  max(@from_foot, other.from_foot) < min(@to_foot, other.to_foot)
    and max(@sow_week, other.sow_week) < min(@clear_week, other.clear_week)
}

// The two have a foot of the same bed, and a week, in common.
pub spec fn overlap(a: Planting, b: Planting) -> Bool {
  a.bed == b.bed
    and a.from_foot < b.to_foot
    and b.from_foot < a.to_foot
    and a.sow_week < b.clear_week
    and b.sow_week < a.clear_week
}

pub spec fn have_length(plantings: [Planting]) -> Bool {
  every planting in plantings { planting.from_foot < planting.to_foot }
}

pub spec fn are_apart(plantings: [Planting]) -> Bool {
  every second in 0..plantings.size {
    every first in 0..second { not overlap(plantings[first], plantings[second]) }
  }
}

pub spec fn is_in_sowing_order(plantings: [Planting]) -> Bool {
  every at in 1..plantings.size { plantings[at - 1].sow_week <= plantings[at].sow_week }
}

// Says that `listed` has one bed's share of `plantings`, in the order that they're sown.
pub spec fn lists_bed(listed: [Planting], plantings: [Planting], bed: Int) -> Bool {
  has_all = every planting in plantings { planting.bed != bed or listed.has(planting) }
  has_no_others = every planting in listed { planting.bed == bed and plantings.has(planting) }
  has_each_once = is_permutation(listed, plantings.filter(planting => planting.bed == bed))
  has_all and has_no_others and has_each_once and is_in_sowing_order(listed)
}

pub fn in_bed(plantings: [Planting], bed: Int) -> List<Planting> {
  claim lists_bed(result, plantings, bed)

  plantings.filter(planting => planting.bed == bed).sorted_by(planting => planting.sow_week)
}
