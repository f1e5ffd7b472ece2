import random
import ./samples { beans, lettuce, planned }

fn beans_on(from_foot: Int, to_foot: Int) -> Planting {
  planned(beans, (from_foot, to_foot), (0, 3, 5))
}

expect join_rows([]).is_empty()

test "any number of pieces join, in any order" (seed: u32) {
  var rng = random.new(seed)
  count = 1 + rng.below(8)
  var pieces = List.filled_by(count, at => beans_on(at * 3, at * 3 + 3))
  rng.shuffle(edit pieces)
  expect join_rows(pieces) == [beans_on(0, count * 3)]
}

test "a gap, or another bed, crop or date, keeps two stretches apart" {
  (first, next) = (beans_on(0, 5), beans_on(5, 9))
  other = each(
    beans_on(6, 9),
    Planting { ..next, bed: 1 },
    Planting { ..next, crop: lettuce },
    Planting { ..next, sow_week: 1 },
    Planting { ..next, harvest_week: 4 },
    Planting { ..next, clear_week: 6 },
  )

  expect join_rows([first, other]) == [first, other]
  expect join_rows([other, first]) == [other, first]
}

test "a row takes the place of its first piece, and the rest keep their order" {
  (near, far) = (planned(lettuce, (9, 12), (0, 2, 3)), beans_on(12, 20))
  expect join_rows([beans_on(5, 9), far, beans_on(0, 5), near, beans_on(21, 30)])
    == [beans_on(0, 9), far, near, beans_on(21, 30)]
}
