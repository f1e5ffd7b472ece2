import ./request { Demand }
import ./samples { lot }

// Onions give 4 a foot in week 2, and keep until week 5. Each of weeks 2 to 7 wants 10.
fn lengths_for(week: Int, min_feet: Int, most_feet: Int) -> (Int, Int, Int)? {
  supply = Supply.new(Demand { crop: 1, weekly: [0, 0, 10, 10, 10, 10, 10, 10], keep_weeks: 3 })
  timing = Timing { sow_week: 0, harvest_week: 2, clear_week: 3, yields: [4] }
  found = try find_prospect(supply, timing, week, min_feet, most_feet)
  (found.shortest, found.lengths.one_week, found.lengths.all_weeks)
}

test "a planting only reaches a week once it has met the earlier ones" {
  expect lengths_for(2, 1, 30) == (1, 3, 10)
  expect lengths_for(4, 1, 30) == (6, 8, 10)
  expect lengths_for(4, 9, 30) == (9, 9, 10)
}

test "no length helps a week after the crop has spoiled, or if the beds are too short" {
  expect lengths_for(6, 1, 30) == none
  expect lengths_for(5, 1, 6) == none
}

test "an early picking can only help through a chain of stock that it spares" {
  (opening, first) = each((0, 5), (1, 1))
  weekly: List<Int> = [0, 0, 10, 0, 0, 0, 10]
  supply = Supply.new(Demand { crop: 1, weekly, keep_weeks: 1, opening_store: [lot(opening, 6)] })
  expect first_helpful_week(supply, 6) == first
}
