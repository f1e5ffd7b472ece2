// What the grower asks for, and the reasons to refuse it.

import ./planting { Planting }

// No length, week, yield or value may be further from zero than this, so that the product of two of
// them fits in 64 bits.
export const max_number = 2_147_483_647

// How much of one crop is wanted.
pub data Demand {
  crop: Int,

  // What it costs to be one unit short, at least 1. It decides between crops when ground is scarce.
  value: Int = 1,

  // An amount for each week of the season, in the same unit as the crop's yields.
  weekly: List<Int>,
}

pub data Request {
  // The length of the season, whose weeks are numbered from 0.
  weeks: Int,

  // Nothing new is sown before this week.
  this_week: Int = 0,

  // The length of each bed.
  bed_feet: List<Int>,

  // What the beds have grown, are growing or are booked for, in any order.
  planted: List<Planting> = [],

  // At most one for each crop.
  demands: List<Demand> = [],

  // The shortest stretch that's worth sowing, at least 1. A shorter gap is a sliver.
  min_feet: Int = 1,

  // How many partial plans the search keeps, at least 1. A wider beam takes longer.
  beam_width: Int = 16,
}

// A number in a case is a position in one of the request's lists.
pub type BadRequest =
  | weeks
  | this_week
  | min_feet
  | beam_width
  | bed(Size)
  | demand(Size)
  | repeated_crop(Size)
  | outside_bed(Size)
  | planting_weeks(Size)
  | collision(Collision)

// Two positions in the request's `planted`.
pub data Collision { first: Size, second: Size }

pub fn BadRequest.message(self) -> Text {
  match self {
    :weeks => "the season needs from 1 to {max_number} weeks"
    :this_week => "this_week is outside the season"
    :min_feet => "min_feet has to be from 1 to {max_number}"
    :beam_width => "beam_width has to be at least 1"
    :bed(at) => "bed {at} has to be from 1 to {max_number} feet long"
    :demand(at) => "demand {at} needs a value from 1 to {max_number}, and 0 or more for each week"
    :repeated_crop(at) => "demand {at} is for the same crop as an earlier one"
    :outside_bed(at) => "planting {at} isn't on a stretch of any bed"
    :planting_weeks(at) => "the weeks of planting {at} are out of order, or beyond {max_number}"
    :collision(pair) => "plantings {pair.first} and {pair.second} are on the same ground at once"
  }
}

pub fn Request.validate(self) fails BadRequest {
  if not 1 <= @weeks <= max_number { fail :weeks }
  if not 0 <= @this_week < @weeks { fail :this_week }
  if not 1 <= @min_feet <= max_number { fail :min_feet }
  if @beam_width < 1 { fail :beam_width }
  if @bed_feet.find_where(feet => not 1 <= feet <= max_number) is some(at) { fail :bed(at) }
  if @demands.find_where(demand => not demand.is_valid(@weeks)) is some(at) { fail :demand(at) }
  if find_repeated_crop(@demands) is some(at) { fail :repeated_crop(at) }
  if @planted.find_where(each => not @has_ground_for(each)) is some(at) { fail :outside_bed(at) }
  if @planted.find_where(each => not has_valid_weeks(each)) is some(at) { fail :planting_weeks(at) }
  if @find_collision() is some(pair) { fail :collision(pair) }
}

pub fn Request.has_ground_for(self, planting: Planting) -> Bool {
  @bed_feet.get(planting.bed) is some(feet) and 0 <= planting.from_foot < planting.to_foot <= feet
}

// All of a plan's plantings: what's already planted, which is never new, and then what's added.
pub fn Request.plantings_with(self, added: [Planting]) -> List<Planting> {
  @planted.map(planting => Planting { ..planting, is_new: false }) + added
}

fn Demand.is_valid(self, weeks: Int) -> Bool {
  1 <= @value <= max_number and @weekly.size == weeks and @weekly.all(amount => amount >= 0)
}

fn find_repeated_crop(demands: [Demand]) -> Size? {
  var seen = Set<Int>()
  for at, demand in demands {
    if seen.has(demand.crop) { return at }
    seen.add(demand.crop)
  }

  none
}

fn has_valid_weeks(planting: Planting) -> Bool {
  -max_number <= planting.sow_week < planting.clear_week <= max_number
    and planting.sow_week <= planting.harvest_week <= planting.clear_week
}

fn Request.find_collision(self) -> Collision? {
  var seen_by_bed = List.filled(@bed_feet.size, List<Size>())
  for second, planting in @planted {
    edit seen = seen_by_bed[planting.bed]
    for first in seen {
      if @planted[first].collides_with(planting) { return Collision { first, second } }
    }

    seen.push(second)
  }

  none
}
