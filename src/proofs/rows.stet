// Why joining two pieces changes neither the ground that's sown nor what it gives.

part of rows

spec fn is_one_join(before: [Planting], after: [Planting], at: Int, other: Int) -> Bool {
  0 <= at < other < before.size
    and have_length(before)
    and adjoin(before[at], before[other])
    and after == before.with_item_at(at, joined(before[at], before[other])).without(other)
}

proof fn one_join_keeps_feet(
  before: [Planting],
  after: [Planting],
  at: Int,
  other: Int,
  pieces: [Planting],
) {
  require is_one_join(before, after, at, other), are_made_of(before, pieces)
  claim are_made_of(after, pieces)

  prove every place, row in before {
    is_piece_of(
      row,
      after[if place == other { at } else if place < other { place } else { place - 1 }],
    )
  }

  prove every foot in after[at].from_foot..after[at].to_foot {
    has_piece_on(after[at], foot, pieces)
  } by {
    prove has_piece_on(before[at], foot, pieces) or has_piece_on(before[other], foot, pieces)
  }
}

proof fn one_join_keeps_pickings(before: [Planting], after: [Planting], at: Int, other: Int) {
  require is_one_join(before, after, at, other)
  claim give_the_same(after, before)

  row = joined(before[at], before[other])
  prove every crop: Int, week: Int {
    total_picked(after, crop, week) == total_picked(before, crop, week)
  } by {
    prove picked(row, crop, week)
      == picked(before[at], crop, week) + picked(before[other], crop, week)
    sum_with(before, at, row, each => picked(each, crop, week))
    sum_without(before.with_item_at(at, row), other, each => picked(each, crop, week))
  }
}

proof fn one_join_keeps_apart(before: [Planting], after: [Planting], at: Int, other: Int) {
  require is_one_join(before, after, at, other)
  claim if are_apart(before) { are_apart(after) }

  if are_apart(before) {
    prove every place, each in before {
      if place != at and place != other { not overlap(each, after[at]) }
    } by {
      prove not overlap(each, before[at]) and not overlap(each, before[other])
    }
  }
}

proof fn rows_grow_the_same(rows: [Planting], pieces: [Planting]) {
  require are_made_of(rows, pieces)
  claim grow_the_same(rows, pieces)
}
