// Helpers that the tests share.

import ./planting { Planting }

// `feet` is where it starts and ends, and `weeks` is when it's sown, first picked and cleared.
pub fn planted(crop: Int, feet: (Int, Int), weeks: (Int, Int, Int), bed: Int = 0) -> Planting {
  (from_foot, to_foot) = feet
  (sow_week, harvest_week, clear_week) = weeks
  Planting { crop, bed, from_foot, to_foot, sow_week, harvest_week, clear_week }
}
