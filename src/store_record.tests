import ./request { max_number }
import ./samples { lot }

fn StoreRecord.rows(self) -> List<(Int, Int, Int, Int)> {
  @weeks.map(week => (week.picked, week.used, week.spoiled, week.left))
}

test "whatever has the earliest last good week is used first, even if it's fresh" {
  opening_store: List<Lot> = [lot(15, 4), lot(6, 0)]
  demand = Demand { crop: 1, weekly: [4, 8, 8, 8, 8, 8], keep_weeks: 1, opening_store }
  record = record_store(demand, [0, 20, 0, 0, 0, 0])

  expect record.rows()
    == [(0, 4, 2, 15), (20, 8, 0, 27), (0, 8, 4, 15), (0, 8, 0, 7), (0, 7, 0, 0), (0, 0, 0, 0)]
  expect record.closing_store.is_empty()
}

test "the closing store has one lot for each last good week, earliest first, and none empty" {
  opening_store: List<Lot> = [lot(1, 9), lot(0, 7), lot(2, 3), lot(4, 9), lot(1, 2)]
  demand = Demand { crop: 1, weekly: [1, 1], keep_weeks: 3, opening_store }
  expect record_store(demand, [10, 0]).closing_store == [lot(11, 3), lot(5, 9)]
}

test "a figure that's too large is capped, and the later ones are still exact" {
  most = Int.max_value()
  picked: List<i128> = [i128(most) * 3, 0, 0]
  demand = Demand { crop: 1, weekly: [most, most, most - 5], keep_weeks: max_number }
  expect record_store(demand, picked).rows()
    == [(most, most, 0, most), (0, most, 0, most), (0, most - 5, 0, 5)]

  unwanted = Demand { ..demand, weekly: [0, 0, 0] }
  expect record_store(unwanted, picked).closing_store == [lot(most, max_number)]
  expect record_store(Demand { ..unwanted, keep_weeks: 1 }, picked).weeks[1].spoiled == most
}

type Few = Int where 0 <= it <= 12

test "the record matches a store that's kept a unit at a time" (
  weeks: List<(Few, Few)>,
  keep_weeks: Few,
  opening: List<(Few, Few)>,
) {
  opening_store = opening.map(((amount, week)) => lot(amount, week))
  demand = Demand { crop: 1, weekly: weeks.map(each => Int(each.1)), keep_weeks, opening_store }
  record = record_store(demand, weeks.map(each => i128(each.0)))

  // Each unit is its last good week.
  var units = opening.flat_map(((amount, week)) => List.filled(amount, Int(week)))
  for week, (picked, wanted) in weeks {
    units.grow_by(picked, week + keep_weeks)
    units.sort()
    used = min(wanted, units.size)
    units.remove_range(0, used)
    spoiled = units.count(unit => unit == week)
    units.retain(unit => unit > week)
    expect record.weeks[week] == StoreWeek { picked, used, spoiled, left: units.size }
  }

  expect record.closing_store
    == units.sorted().chunks_by(unit => unit).map(alike => lot(alike.size, alike[0]))
}
