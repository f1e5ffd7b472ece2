import ./samples { Almanac, beans, cabbage, corn, lettuce, planned, planted }

with Crops = Almanac {}

test "one shared foot in one shared week is a collision" {
  first = planted(lettuce, (0, 5), (0, 2, 3))
  expect has_no_collision([first, planned(lettuce, (5, 9), (2, 4, 5))])
  expect has_no_collision([first, planned(lettuce, (4, 9), (3, 5, 6))])
  expect not has_no_collision([first, planned(lettuce, (4, 9), (2, 4, 5))])
}

test "one bad foot anywhere under a planting fails the rotation" {
  foot = each(0..10)
  bed = [planted(cabbage, (foot, foot + 1), (-9, -2, -1)), planned(cabbage, (2, 8), (0, 6, 7))]
  expect passes_rotation(bed) == (foot < 2 or foot >= 8)
}

test "a new planting mustn't spoil the ground for one that's booked after it" {
  earlier = planted(beans, (0, 5), (-5, -3, 0))
  booked = planted(corn, (0, 5), (6, 10, 11))
  expect passes_rotation([earlier, planned(lettuce, (5, 9), (0, 2, 3)), booked])
  expect not passes_rotation([earlier, planned(lettuce, (4, 9), (0, 2, 3)), booked])
}

test "what's already planted isn't judged" {
  expect passes_rotation([planted(corn, (0, 5), (0, 4, 5))])
}

test "a new planting has to fit its bed, the season and the caller's growing time" {
  request = Request { weeks: 9, this_week: 2, bed_feet: [10], min_feet: 3 }
  expect may_be_added(request, planned(lettuce, (7, 10), (2, 4, 5)))
  expect not may_be_added(request, planned(lettuce, each((7, 11), (8, 10), (-1, 5)), (2, 4, 5)))
  expect not may_be_added(request, planned(lettuce, (7, 10), each((1, 3, 4), (2, 3, 4), (2, 4, 6))))
}
