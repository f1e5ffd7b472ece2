// Helpers that the tests share.

import ./crops { Crops, Growth, Occupant, Sowing }
import ./planting { Planting }
import ./request { Demand, Lot }

// `feet` is where it starts and ends, and `weeks` is when it's sown, first picked and cleared.
pub fn planted(crop: Int, feet: (Int, Int), weeks: (Int, Int, Int), bed: Int = 0) -> Planting {
  (from_foot, to_foot) = feet
  (sow_week, harvest_week, clear_week) = weeks
  Planting { crop, bed, from_foot, to_foot, sow_week, harvest_week, clear_week }
}

pub fn planned(crop: Int, feet: (Int, Int), weeks: (Int, Int, Int), bed: Int = 0) -> Planting {
  Planting { ..planted(crop, feet, weeks, bed), is_new: true }
}

pub fn lot(amount: Int, last_good_week: Int) -> Lot { Lot { amount, last_good_week } }

// A demand for just one week of a season.
pub fn wanted(crop: Int, amount: Int, week: Int, weeks: Int) -> Demand {
  Demand { crop, weekly: List.filled_by(weeks, each => if each == week { amount } else { 0 }) }
}

pub const lettuce = 1
pub const cabbage = 2
pub const beans = 3
pub const corn = 4

// A caller for whom cabbage never returns to the same ground, and corn only follows beans.
pub data Almanac {
  // Lettuce is a week quicker here.
  warm_bed: Int? = none,
}

pub Almanac is Crops {
  fn growth(self, sowing: Sowing) -> Growth? {
    if sowing.crop == beans { return Growth { weeks_to_harvest: 3, harvest_weeks: 2 } }
    if sowing.crop == cabbage { return Growth { weeks_to_harvest: 6, harvest_weeks: 1 } }
    if sowing.crop == corn { return Growth { weeks_to_harvest: 4, harvest_weeks: 1 } }
    if sowing.crop != lettuce { return none }
    Growth { weeks_to_harvest: if sowing.bed == @warm_bed { 1 } else { 2 }, harvest_weeks: 1 }
  }

  fn yield_per_foot(self, _sowing: Sowing, _week: Int) -> Int { 2 }

  fn suits(self, sowing: Sowing, history: [Occupant]) -> Bool {
    if sowing.crop == cabbage { return history.all(each => each.crop != cabbage) }
    if sowing.crop == corn { return history.last()?.crop == beans }
    true
  }
}
