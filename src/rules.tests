import ./samples { Almanac, beans, cabbage, corn, lettuce, planned, planted }

with Crops = Almanac {}

test "one shared foot in one shared week is a collision" {
  first = planted(lettuce, (0, 5), (0, 2, 3))
  expect has_no_collision([first, planned(lettuce, (5, 9), (2, 4, 5))])
  expect has_no_collision([first, planned(lettuce, (4, 9), (3, 5, 6))])
  expect not has_no_collision([first, planned(lettuce, (4, 9), (2, 4, 5))])
}

test "one bad foot anywhere under a planting fails the rotation" {
  foot = each(0..10)
  bed = [planted(cabbage, (foot, foot + 1), (-9, -2, -1)), planned(cabbage, (2, 8), (0, 6, 7))]
  expect passes_rotation(bed) == (foot < 2 or foot >= 8)
}

test "a new planting mustn't spoil the ground for one that's booked after it" {
  earlier = planted(beans, (0, 5), (-5, -3, 0))
  booked = planted(corn, (0, 5), (6, 10, 11))
  expect passes_rotation([earlier, planned(lettuce, (5, 9), (0, 2, 3)), booked])
  expect not passes_rotation([earlier, planned(lettuce, (4, 9), (0, 2, 3)), booked])
}

test "what's already planted isn't judged" {
  expect passes_rotation([planted(corn, (0, 5), (0, 4, 5))])
}
