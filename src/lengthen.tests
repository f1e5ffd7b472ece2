import ./crops { Crops }
import ./samples { Almanac, beans, lettuce, lot, planned, planted }

with Crops = Almanac {}

// A bed of 10 feet, where lettuce is picked in week 2 and beans in week 3.
fn garden(heads: Int, pods: Int, bean_value: Int = 1) -> Request {
  demands = [
    Demand { crop: lettuce, value: 2, weekly: [0, 0, heads, 0] },
    Demand { crop: beans, value: bean_value, weekly: [0, 0, 0, pods] },
  ]

  Request { weeks: 4, bed_feet: [10], demands, min_feet: 3 }
}

fn longer_among(request: Request, added: [Planting]) -> (Int, Int, Int)? {
  longer = try find_lengthening(request, Draft.new(request, added), added)?.longer
  (longer.crop, longer.from_foot, longer.to_foot)
}

test "a sliver goes to whichever neighbor meets more value with it" {
  added = [planned(lettuce, (0, 4), (0, 2, 3)), planned(beans, (6, 10), (0, 3, 5))]

  expect longer_among(garden(20, 20), added) == (lettuce, 0, 6)
  expect longer_among(garden(20, 20, bean_value: 3), added) == (beans, 4, 10)
  expect longer_among(garden(9, 20), added) == (beans, 4, 10)
  expect longer_among(garden(8, 8), added) == none
}

test "what's already planted is never lengthened" {
  request = Request { ..garden(20, 8), planted: [planted(lettuce, (0, 4), (0, 2, 3))] }
  expect longer_among(request, [planned(beans, (6, 10), (0, 3, 5))]) == none
}

test "a planting is lengthened for a later week that it keeps until, or spares other stock for" {
  added = [planned(lettuce, (0, 8), (0, 2, 3))]
  var request = garden(16, 0)
  request.demands[0].weekly[3] = 1
  expect longer_among(request, added) == none

  if each(true, false) {
    request.demands[0].keep_weeks = 1
  } else {
    request.demands[0].weekly[2] = 17
    request.demands[0].opening_store = [lot(1, 3)]
  }

  expect longer_among(request, added) == (lettuce, 0, 10)
}
