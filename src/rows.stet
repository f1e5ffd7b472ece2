// Joins the pieces of a row, since the search sows only as much of one as each week calls for.

import ./harvests { picked }
import ./planting { Planting, are_apart, have_length }
import ./rules { is_on, occupies }

// The two differ at most in their feet.
pub spec fn are_alike(a: Planting, b: Planting) -> Bool {
  (a.crop, a.bed, a.is_new) == (b.crop, b.bed, b.is_new)
    and (a.sow_week, a.harvest_week, a.clear_week) == (b.sow_week, b.harvest_week, b.clear_week)
}

spec fn adjoin(a: Planting, b: Planting) -> Bool {
  are_alike(a, b) and (a.to_foot == b.from_foot or b.to_foot == a.from_foot)
}

pub spec fn is_piece_of(piece: Planting, row: Planting) -> Bool {
  are_alike(piece, row) and row.from_foot <= piece.from_foot and piece.to_foot <= row.to_foot
}

pub spec fn has_piece_on(row: Planting, foot: Int, pieces: [Planting]) -> Bool {
  any piece in pieces { is_piece_of(piece, row) and is_on(piece, foot) }
}

// Each piece lies in a row, and each foot of a row comes from a piece.
pub spec fn are_made_of(rows: [Planting], pieces: [Planting]) -> Bool {
  has_all = every piece in pieces {
    any row in rows { is_piece_of(piece, row) }
  }

  has_no_more = every row in rows {
    every foot in row.from_foot..row.to_foot { has_piece_on(row, foot, pieces) }
  }

  has_all and has_no_more and have_length(rows)
}

spec fn grows(plantings: [Planting], crop: Int, bed: Int, foot: Int, week: Int) -> Bool {
  any each in plantings {
    each.crop == crop and each.bed == bed and occupies(each, foot, week)
  }
}

pub spec fn grow_the_same(rows: [Planting], pieces: [Planting]) -> Bool {
  every crop: Int, bed: Int, foot: Int, week: Int {
    grows(rows, crop, bed, foot, week) == grows(pieces, crop, bed, foot, week)
  }
}

pub spec fn total_picked(plantings: [Planting], crop: Int, week: Int) -> Int {
  plantings.sum(each => picked(each, crop, week))
}

pub spec fn give_the_same(rows: [Planting], pieces: [Planting]) -> Bool {
  every crop: Int, week: Int {
    total_picked(rows, crop, week) == total_picked(pieces, crop, week)
  }
}

pub spec fn are_whole(rows: [Planting]) -> Bool {
  every a in rows {
    every b in rows { not adjoin(a, b) }
  }
}

// Gives one planting for each unbroken row, in the order of the rows' first pieces.
pub fn join_rows(pieces: [Planting]) -> List<Planting> {
  spec is_sane = have_length(pieces)

  claim if is_sane { are_whole(result) and are_made_of(result, pieces) }
  claim if is_sane {
    grow_the_same(result, pieces) and give_the_same(result, pieces)
  }

  claim if is_sane and are_apart(pieces) { are_apart(result) }
  claim terminates

  var rows = copy pieces, at = 0
  while at < rows.size {
    decreases rows.size - at
    invariant if is_sane { are_made_of(rows, pieces) and give_the_same(rows, pieces) }
    invariant if is_sane {
      at <= rows.size and every done in 0..at {
        every each in rows { not adjoin(rows[done], each) }
      }
    }

    row = rows[at]
    if rows.find_where(each => can_join(row, each)) is some(other) {
      spec before = rows
      rows[at] = joined(row, rows[other])
      _ = rows.remove(other)
      proof if is_sane { one_join_keeps_feet(before, rows, at, other, pieces) }
    } else {
      at += 1
    }
  }

  rows
}

// They differ only in their feet, which touch. One sowing can only have two sets of dates if the
// caller changed an answer, and then a join could make a collision.
fn can_join(a: Planting, b: Planting) -> Bool {
  a == Planting { ..b, from_foot: a.from_foot, to_foot: a.to_foot }
    and (a.to_foot == b.from_foot or b.to_foot == a.from_foot)
}

fn joined(a: Planting, b: Planting) -> Planting {
  Planting { ..a, from_foot: min(a.from_foot, b.from_foot), to_foot: max(a.to_foot, b.to_foot) }
}

proof fn one_join_keeps_feet(
  before: [Planting],
  after: [Planting],
  at: Int,
  other: Int,
  pieces: [Planting],
) {
  require are_made_of(before, pieces), 0 <= at < other < before.size
  require adjoin(before[at], before[other])
  require after == before.with_item_at(at, joined(before[at], before[other])).without(other)
  claim are_made_of(after, pieces)
}
