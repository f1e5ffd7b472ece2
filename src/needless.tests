import ./bed_map { map_beds }
import ./crops { Crops }
import ./request { Request }
import ./samples { Almanac, beans, corn, lettuce, lot, planned, planted, wanted }

with Crops = Almanac {}

fn needless_among(added: [Planting], demands: [Demand], booked: [Planting] = []) -> List<Planting> {
  find_needless(
    demands,
    map_beds(Request { weeks: 10, bed_feet: [10, 10], planted: booked }, added),
  )
}

test "if either of two plantings could go, only the larger does" {
  (small_bed, large_bed) = each((0, 1), (1, 0))
  small = planned(lettuce, (0, 3), (0, 2, 3), small_bed)
  large = planned(lettuce, (0, 5), (0, 2, 3), large_bed)

  expect needless_among([small, large], [wanted(lettuce, 6, week: 2, weeks: 10)]) == [large]
  expect needless_among([small, large], [wanted(lettuce, each(7, 10), week: 2, weeks: 10)])
    == [small]
  expect needless_among([small, large], [wanted(lettuce, each(11, 99), week: 2, weeks: 10)])
    .is_empty()
}

test "a planting stays if one foot of a later crop has to follow it, whether new or booked" {
  first = planned(beans, (0, 4), (0, 3, 5))
  second = planned(beans, (4, 7), (0, 3, 5))
  third = planned(beans, (7, 10), (0, 3, 5))
  following = planned(corn, (3, 7), (5, 9, 10))

  expect needless_among([first, second, third, following], [wanted(corn, 8, week: 9, weeks: 10)])
    == [third]
  expect needless_among([first, second, third], [], booked: [following]) == [third]
}

test "if a later crop could follow either of two plantings, one of them stays" {
  added = [planned(beans, (0, 4), (0, 3, 5)), planned(beans, (0, 4), (5, 8, 10))]
  expect needless_among(added, [], booked: [planted(corn, (0, 4), (10, 14, 15))]).size == 1
}

test "a planting that only prepares ground for a needless one goes after it" {
  (earlier, following) = (planned(beans, (0, 5), (0, 3, 5)), planned(corn, (0, 4), (5, 9, 10)))
  expect needless_among([earlier, following], []) == [following]
  expect needless_among([earlier], []) == [earlier]
}

test "a planting is needed for a later week that it keeps until, unless the store has enough" {
  early = planned(lettuce, (0, 3), (0, 2, 3))
  demand = Demand { ..wanted(lettuce, 6, week: 5, weeks: 10), keep_weeks: 3 }

  expect needless_among([early], [demand]).is_empty()
  expect needless_among([early], [Demand { ..demand, keep_weeks: 2 }]) == [early]
  expect needless_among([early], [Demand { ..demand, opening_store: [lot(5, 5)] }]).is_empty()
  expect needless_among([early], [Demand { ..demand, opening_store: [lot(6, 5)] }]) == [early]
}

test "a planting is needed if it only spares other stock" {
  early = planned(lettuce, (0, 3), (0, 2, 3))
  var demand = Demand { ..wanted(lettuce, 6, week: 2, weeks: 10), opening_store: [lot(6, 9)] }
  expect needless_among([early], [demand]) == [early]

  demand.weekly[9] = 1
  expect needless_among([early], [demand]).is_empty()
}
