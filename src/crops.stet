// The questions that the library asks its caller, who keeps all the knowledge about crops.

import ./planting { Planting }
import ./request { Request, max_number }

// Putting a crop in a bed in a given week.
pub data Sowing { crop: Int, bed: Int, week: Int }

// How long a sowing holds its ground, which is the sum of these.
pub data Growth {
  // From sowing to the first picking, 0 or more.
  weeks_to_harvest: Int,

  // From the first picking until the ground is free again, at least 1.
  harvest_weeks: Int,
}

// An entry in the history of a foot of ground. It doesn't say how long the planting was, because
// the search asks where there's room before it chooses a length.
pub data Occupant { crop: Int, sow_week: Int, clear_week: Int }

// The C program defines these. It has to answer the same question the same way each time, since
// the search asks in no fixed order, and mostly about plantings that it won't choose.
pub port Crops {
  // How long the sowing takes, or none if the crop can't be sown in that bed in that week.
  growth(sowing: Sowing) pure -> Growth?

  // How much one foot of the sowing gives in one of its harvest weeks, from 0 to `max_number`.
  yield_per_foot(sowing: Sowing, week: Int) pure -> Int

  // The rotation check, which says whether the sowing may go on one foot of ground. `history` is
  // all that was sown on that foot before it, planted or only planned, with the oldest first.
  suits(sowing: Sowing, history: [Occupant]) pure -> Bool
}

// The caller's answer about this sowing was out of range.
pub type BadAnswer = growth(Sowing) | yield_per_foot(Sowing)

pub fn BadAnswer.message(self) -> Text {
  match self {
    :growth(sowing) => "the growing time of {sowing.describe()} is out of range"
    :yield_per_foot(sowing) => "the yield of {sowing.describe()} is out of range"
  }
}

fn Sowing.describe(self) -> Text { "crop {@crop}, sown in bed {@bed} in week {@week}," }

pub spec fn is_growth_in_range(growth: Growth, sow_week: Int) -> Bool {
  growth.weeks_to_harvest >= 0
    and growth.harvest_weeks >= 1
    and sow_week + growth.weeks_to_harvest + growth.harvest_weeks <= max_number
}

// The caller says that this week is one of the sowing's harvest weeks.
pub spec fn is_picked_in(sowing: Sowing, week: Int) -> Bool {
  growth = Crops.growth(sowing) else return false
  first = sowing.week + growth.weeks_to_harvest
  sowing.week <= first <= week < first + growth.harvest_weeks
}

// A plan could have this sowing, if the caller says that it grows.
pub spec fn is_open(request: Request, sowing: Sowing) -> Bool {
  0 <= sowing.bed < request.bed_feet.size
    and request.this_week <= sowing.week < request.weeks
    and any demand in request.demands { demand.crop == sowing.crop }
}

// The request has this sowing or could use it, and it's picked in this week.
spec fn has_harvest(request: Request, sowing: Sowing, week: Int) -> Bool {
  (is_open(request, sowing) and is_picked_in(sowing, week)) or any planting in request.planted {
    (planting.crop, planting.bed, planting.sow_week) == (sowing.crop, sowing.bed, sowing.week)
      and planting.harvest_week <= week < planting.clear_week
  }
}

// The answer really is out of range, and the request gives a reason to ask for it.
pub spec fn is_wrong(request: Request, answer: BadAnswer) -> Bool {
  match answer {
    :growth(sowing) => is_open(request, sowing)
      and Crops.growth(sowing) is some(growth)
      and not is_growth_in_range(growth, sowing.week)
    :yield_per_foot(sowing) => any week in 0..request.weeks {
      has_harvest(request, sowing, week)
        and not 0 <= Crops.yield_per_foot(sowing, week) <= max_number
    }
  }
}

// It's this planting's yield that's out of range, in this week of its harvest.
pub spec fn blames(answer: BadAnswer, planting: Planting, week: Int) -> Bool {
  answer == :yield_per_foot(sowing_of(planting))
    and planting.harvest_week <= week < planting.clear_week
    and not 0 <= Crops.yield_per_foot(sowing_of(planting), week) <= max_number
}

pub fn sowing_of(planting: Planting) -> Sowing {
  Sowing { crop: planting.crop, bed: planting.bed, week: planting.sow_week }
}

pub fn occupant_of(planting: Planting) -> Occupant {
  claim result.crop == planting.crop
  claim result.sow_week == planting.sow_week and result.clear_week == planting.clear_week

  Occupant { crop: planting.crop, sow_week: planting.sow_week, clear_week: planting.clear_week }
}

pub fn Sowing.growth(self) -> Growth? fails BadAnswer {
  claim fails == (Crops.growth(self) is some(growth) and not is_growth_in_range(growth, @week))
  claim if succeeds { result == Crops.growth(self) } else { fails :growth(self) }

  growth = try Crops.growth(self)
  weeks_left = max_number - @week
  is_in_range = 0 <= growth.weeks_to_harvest <= weeks_left
    and 1 <= growth.harvest_weeks <= weeks_left - growth.weeks_to_harvest
  if not is_in_range { fail :growth(self) }
  growth
}

pub fn Sowing.yield_per_foot(self, week: Int) -> Int fails BadAnswer {
  claim succeeds == (0 <= Crops.yield_per_foot(self, week) <= max_number)
  claim if succeeds {
    result == Crops.yield_per_foot(self, week)
  } else {
    fails :yield_per_foot(self)
  }

  amount = Crops.yield_per_foot(self, week)
  if not 0 <= amount <= max_number { fail :yield_per_foot(self) }
  amount
}

// What the caller says that one foot of a planting gives in each week of the season.
pub spec fn yields_of(planting: Planting, weeks: Size) -> [Int] {
  opaque

  claim result.size == weeks
  claim every week in 0..weeks { result[week] == yield_of(planting, week) }

  range_list(0, weeks).map(week => yield_of(planting, week))
}

pub spec fn yield_of(planting: Planting, week: Int) -> Int {
  if not planting.harvest_week <= week < planting.clear_week { return 0 }
  Crops.yield_per_foot(
    Sowing { crop: planting.crop, bed: planting.bed, week: planting.sow_week },
    week,
  )
}

// How much a whole planting gives in a week.
pub fn harvest_of(planting: Planting, week: Int) -> Int fails BadAnswer {
  claim if fails answer { blames(answer, planting, week) }

  if not planting.harvest_week <= week < planting.clear_week { return 0 }
  (planting.to_foot - planting.from_foot) * sowing_of(planting).yield_per_foot(week)
}
