// Joins the pieces of a row, since the search sows only as much of one as each week calls for.

import ./planting { Planting }

// Gives one planting for each unbroken row, in the order of the rows' first pieces.
pub fn join_rows(pieces: [Planting]) -> List<Planting> {
  var rows = copy pieces, at = 0
  while at < rows.size {
    row = rows[at]
    if rows.find_where(each => can_join(row, each)) is some(other) {
      rows[at] = joined(row, rows[other])
      _ = rows.remove(other)
    } else {
      at += 1
    }
  }

  rows
}

// They differ only in their feet, which touch. One sowing can only have two sets of dates if the
// caller changed an answer, and then a join could make a collision.
fn can_join(a: Planting, b: Planting) -> Bool {
  a == Planting { ..b, from_foot: a.from_foot, to_foot: a.to_foot }
    and (a.to_foot == b.from_foot or b.to_foot == a.from_foot)
}

fn joined(a: Planting, b: Planting) -> Planting {
  Planting { ..a, from_foot: min(a.from_foot, b.from_foot), to_foot: max(a.to_foot, b.to_foot) }
}
