// What the grower asks for, and the reasons to refuse it.

import ./planting { Planting, are_apart, overlap }

// No length, week, yield or value may be further from zero than this, so that the product of two of
// them fits in 64 bits.
export const max_number = 2_147_483_647

// An amount of a crop in store. What's left of it spoils at the end of its last good week.
pub data Lot { amount: Int, last_good_week: Int }

// How much of one crop is wanted, and how it keeps.
pub data Demand {
  crop: Int,

  // What it costs to be one unit short, at least 1. It decides between crops when ground is scarce.
  value: Int = 1,

  // An amount for each week of the season, in the same unit as the crop's yields.
  weekly: List<Int>,

  // A picking's last good week is its own week plus this, which is from 0 to `max_number`.
  keep_weeks: Int = 0,

  // What's on hand as week 0 begins, in any order. Each number is from 0 to `max_number`.
  opening_store: List<Lot> = [],
}

pub data Request {
  // The length of the season, whose weeks are numbered from 0.
  weeks: Int,

  // Nothing new is sown before this week.
  this_week: Int = 0,

  // The length of each bed.
  bed_feet: List<Int>,

  // What the beds have grown, are growing or are booked for, in any order.
  planted: List<Planting> = [],

  // At most one for each crop.
  demands: List<Demand> = [],

  // The shortest stretch that's worth sowing, at least 1. A shorter gap is a sliver.
  min_feet: Int = 1,

  // How many partial plans the search keeps, at least 1. A wider beam takes longer.
  beam_width: Int = 16,
}

// A number in a case is a position in one of the request's lists.
pub type BadRequest =
  | weeks
  | this_week
  | min_feet
  | beam_width
  | bed(Size)
  | demand(Size)
  | repeated_crop(Size)
  | outside_bed(Size)
  | planting_weeks(Size)
  | collision(Collision)
  | keep_weeks(Size)
  | opening_store(Size)

// Two positions in the request's `planted`.
pub data Collision { first: Size, second: Size }

pub fn BadRequest.message(self) -> Text {
  match self {
    :weeks => "the season needs from 1 to {max_number} weeks"
    :this_week => "this_week is outside the season"
    :min_feet => "min_feet has to be from 1 to {max_number}"
    :beam_width => "beam_width has to be at least 1"
    :bed(at) => "bed {at} has to be from 1 to {max_number} feet long"
    :demand(at) => "demand {at} needs a value from 1 to {max_number}, and 0 or more for each week"
    :repeated_crop(at) => "demand {at} is for the same crop as an earlier one"
    :outside_bed(at) => "planting {at} isn't on a stretch of any bed"
    :planting_weeks(at) => "the weeks of planting {at} are out of order, or beyond {max_number}"
    :collision(pair) => "plantings {pair.first} and {pair.second} are on the same ground at once"
    :keep_weeks(at) => "the keeping time of demand {at} has to be from 0 to {max_number} weeks"
    :opening_store(at) =>
      "the opening store of demand {at} needs amounts and last good weeks from 0 to {max_number}"
  }
}

pub spec fn is_well_formed(demand: Demand, weeks: Int) -> Bool {
  1 <= demand.value <= max_number
    and demand.weekly.size == weeks
    and every amount in demand.weekly { amount >= 0 }
}

pub spec fn are_in_range(lots: [Lot]) -> Bool {
  every lot in lots {
    0 <= lot.amount <= max_number and 0 <= lot.last_good_week <= max_number
  }
}

pub spec fn is_inside_a_bed(planting: Planting, bed_feet: [Int]) -> Bool {
  0 <= planting.bed < bed_feet.size
    and 0 <= planting.from_foot < planting.to_foot <= bed_feet[planting.bed]
}

pub spec fn is_well_dated(planting: Planting) -> Bool {
  -max_number <= planting.sow_week <= planting.harvest_week <= planting.clear_week <= max_number
    and planting.sow_week < planting.clear_week
}

// The requests that have to be planned.
pub spec fn is_valid(request: Request) -> Bool {
  Request { weeks, this_week, bed_feet, planted, demands, min_feet, beam_width } = request

  0 <= this_week < weeks <= max_number
    and 1 <= min_feet <= max_number
    and beam_width >= 1
    and bed_feet.all(feet => 1 <= feet <= max_number)
    and demands.all(demand => is_well_formed(demand, weeks))
    and demands.all(demand => 0 <= demand.keep_weeks <= max_number)
    and demands.all(demand => are_in_range(demand.opening_store))
    and demands.all_distinct(demand => demand.crop)
    and planted.all(each => is_inside_a_bed(each, bed_feet) and is_well_dated(each))
    and are_apart(planted)
}

// What the refusal says is true of the request.
pub spec fn has_fault(request: Request, fault: BadRequest) -> Bool {
  Request { weeks, this_week, bed_feet, planted, demands, min_feet, beam_width } = request

  match fault {
    :weeks => not 1 <= weeks <= max_number
    :this_week => not 0 <= this_week < weeks
    :min_feet => not 1 <= min_feet <= max_number
    :beam_width => beam_width < 1
    :bed(at) => at < bed_feet.size and not 1 <= bed_feet[at] <= max_number
    :demand(at) => at < demands.size and not is_well_formed(demands[at], weeks)
    :repeated_crop(at) => at < demands.size
      and any earlier in 0..at { demands[earlier].crop == demands[at].crop }
    :outside_bed(at) => at < planted.size and not is_inside_a_bed(planted[at], bed_feet)
    :planting_weeks(at) => at < planted.size and not is_well_dated(planted[at])
    :collision(pair) =>
      pair.first < pair.second < planted.size and overlap(planted[pair.first], planted[pair.second])
    :keep_weeks(at) => at < demands.size and not 0 <= demands[at].keep_weeks <= max_number
    :opening_store(at) => at < demands.size and not are_in_range(demands[at].opening_store)
  }
}

pub fn Request.validate(self) fails BadRequest {
  claim succeeds == is_valid(self)
  claim if fails fault { has_fault(self, fault) }

  if not 1 <= @weeks <= max_number { fail :weeks }
  if not 0 <= @this_week < @weeks { fail :this_week }
  if not 1 <= @min_feet <= max_number { fail :min_feet }
  if @beam_width < 1 { fail :beam_width }
  if @bed_feet.find_where(feet => not 1 <= feet <= max_number) is some(at) { fail :bed(at) }
  if @demands.find_where(demand => not demand.is_valid(@weeks)) is some(at) { fail :demand(at) }
  if @demands.find_where(demand => not 0 <= demand.keep_weeks <= max_number) is some(at) {
    fail :keep_weeks(at)
  }

  if @demands.find_where(demand => not demand.opening_store.all(is_valid_lot)) is some(at) {
    fail :opening_store(at)
  }

  if find_repeated_crop(@demands) is some(at) { fail :repeated_crop(at) }
  if @planted.find_where(each => not @has_ground_for(each)) is some(at) { fail :outside_bed(at) }
  if @planted.find_where(each => not has_valid_weeks(each)) is some(at) { fail :planting_weeks(at) }
  if @find_collision() is some(pair) { fail :collision(pair) }
}

pub fn Request.has_ground_for(self, planting: Planting) -> Bool {
  @bed_feet.get(planting.bed) is some(feet) and 0 <= planting.from_foot < planting.to_foot <= feet
}

// What's already planted, as a plan shows it.
pub spec fn Request.given(self) -> [Planting] {
  @planted.map(planting => Planting { ..planting, is_new: false })
}

// All of a plan's plantings: what's already planted, which is never new, and then what's added.
pub fn Request.plantings_with(self, added: [Planting]) -> List<Planting> {
  claim result == @given() + added

  @planted.map(planting => Planting { ..planting, is_new: false }) + added
}

pub spec fn is_without_stores(fresh: Request, request: Request) -> Bool {
  fresh == Request { ..request, demands: fresh.demands }
    and fresh.demands.size == request.demands.size
    and every at, demand in request.demands {
      fresh.demands[at] == Demand { ..demand, keep_weeks: 0, opening_store: [] }
    }
}

pub fn Request.without_stores(self) -> Request {
  claim is_without_stores(result, self)

  demands = @demands.map(demand => Demand { ..demand, keep_weeks: 0, opening_store: [] })
  Request { ..self, demands }
}

// Whether the crop can ever come from store. If not, a harvest counts only in its own week.
pub fn Demand.is_stored(self) -> Bool {
  @keep_weeks > 0 or @opening_store.any(lot => lot.amount > 0)
}

// Some of the crop is wanted while a picking from this week is still good.
pub spec fn wants_picking(demand: Demand, week: Int) -> Bool {
  any later, wanted in demand.weekly { wanted > 0 and week <= later <= week + demand.keep_weeks }
}

pub fn Demand.has_use_for(self, week: Int) -> Bool {
  claim result == wants_picking(self, week)

  any later in week..min(week + @keep_weeks + 1, @weekly.size) { @weekly[later] > 0 }
}

fn Demand.is_valid(self, weeks: Int) -> Bool {
  1 <= @value <= max_number and @weekly.size == weeks and @weekly.all(amount => amount >= 0)
}

fn is_valid_lot(lot: Lot) -> Bool {
  0 <= lot.amount <= max_number and 0 <= lot.last_good_week <= max_number
}

fn find_repeated_crop(demands: [Demand]) -> Size? {
  claim if result is some(at) {
    at < demands.size and any earlier in 0..at { demands[earlier].crop == demands[at].crop }
  } else {
    demands.all_distinct(demand => demand.crop)
  }

  var seen = Set<Int>()
  for at, demand in demands {
    invariant every crop: Int {
      seen.has(crop) == any earlier in 0..at { demands[earlier].crop == crop }
    }

    if seen.has(demand.crop) { return at }
    seen.add(demand.crop)
  }

  none
}

fn has_valid_weeks(planting: Planting) -> Bool {
  -max_number <= planting.sow_week < planting.clear_week <= max_number
    and planting.sow_week <= planting.harvest_week <= planting.clear_week
}

fn Request.find_collision(self) -> Collision? {
  proved require @planted.all(each => is_inside_a_bed(each, @bed_feet) and is_well_dated(each))
  claim if result is some(pair) { has_fault(self, :collision(pair)) } else { are_apart(@planted) }

  var seen_by_bed = List.filled(@bed_feet.size, List<Size>())
  for second, planting in @planted {
    invariant every first in 0..second { seen_by_bed[@planted[first].bed].has(first) }
    invariant every bed, firsts in seen_by_bed {
      every first in firsts { first < second and @planted[first].bed == bed }
    }

    edit seen = seen_by_bed[planting.bed]
    for first in seen {
      if @planted[first].collides_with(planting) { return Collision { first, second } }
    }

    seen.push(second)
  }

  none
}
