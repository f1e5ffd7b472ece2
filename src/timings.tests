import ./crops { Crops, Growth }
import ./request { max_number }
import ./samples { Almanac, beans, lettuce }

with Crops = Almanac { warm_bed: 1 }

fn choices_for(crop: Int, weekly: [Int], this_week: Int = 0) -> List<Choice> {
  request = Request { weeks: weekly.size, this_week, bed_feet: [9, 9, 9] }
  list_choices(request, Demand { crop, weekly })
}

test "beds that grow a crop alike share a choice" {
  choices = choices_for(lettuce, [0, 0, 0, 5, 0])
  expect choices.map(choice => choice.timing.sow_week) == [1, 2]
  expect choices[0].beds == [0, 2] and choices[1].beds == [1]
}

test "there's no choice in a week that has passed, or for a crop that the caller won't sow" {
  expect choices_for(lettuce, [0, 0, 0, 5, 0], this_week: 3).is_empty()
  expect choices_for(99, [5, 5, 5, 5, 5]).is_empty()
}

test "a harvest may run past the end of the season" {
  expect choices_for(beans, [0, 0, 0, 5]).map(choice => choice.timing)
    == [Timing { sow_week: 0, harvest_week: 3, clear_week: 5, yields: [2] }]
}

test "a growing time that's out of range is refused" {
  (weeks_to_harvest, harvest_weeks) = each((-1, 2), (2, 0), (max_number, 1), (1, Int.max_value()))
  Crops.growth.answer_next(Growth { weeks_to_harvest, harvest_weeks })
  expect choices_for(beans, [5]) fails :growth(Sowing { crop: beans, bed: 0, week: 0 })
}
