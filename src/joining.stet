// Why all that the search ensures of its pieces is true of the rows that they make, for proofs.

import ./bed_map { BedMap }
import ./crops { yields_of }
import ./harvests { planned_pickings }
import ./history { history_of, is_tidy, occupants_give_history, rules_agree }
import ./layout {
  are_new, belongs, harvest, is_sound, is_sound_bed, layout_of, pickings, stored_yields_are_amounts,
}
import ./lengthen { are_hemmed_in, is_hemmed_in, is_long_enough }
import ./loss { all_settled }
import ./mapped { are_maps_of, maps_are_sound, maps_have_the_pickings }
import ./needless { feeds_demand, has_nothing_needless, prepares_ground, would_be_missed }
import ./needs { Need }
import ./planting { Planting, are_apart, have_length, is_in_sowing_order, lists_bed, overlap }
import ./request { Demand, Request, is_valid }
import ./rows { are_made_of, are_whole, give_the_same, has_piece_on, is_piece_of, total_picked }
import ./rules { cuts_no_row, is_on, rotates_from }
import ./stock {
  are_amounts, can_be_stocked, fresh_lacks_the_rest, lacking, more_lacks_no_more, plus,
}

// Each foot has the same history in both layouts, and each week has the same pickings.
pub spec fn are_equivalent(request: Request, after: [[Planting]], before: [[Planting]]) -> Bool {
  after.size == before.size
    and (every bed in 0..after.size {
      every foot: Int {
        history_of(after[bed], foot) == history_of(before[bed], foot)
      }
    })
    and every demand in request.demands { pickings(after, demand) == pickings(before, demand) }
}

proof fn apart_by_bed(plantings: [Planting], beds: Int) {
  require every each in plantings { 0 <= each.bed < beds }
  require every bed in 0..beds { are_apart(plantings.filter(each => each.bed == bed)) }
  claim are_apart(plantings)

  if plantings.last() is some(last) {
    earlier = plantings[..plantings.size - 1]
    apart_by_bed(earlier, beds)
    neighbors = earlier.filter(each => each.bed == last.bed)
    prove plantings.filter(each => each.bed == last.bed) == neighbors + [last]
  }
}

pub proof fn sound_pieces_are_apart(request: Request, pieces: [Planting]) {
  require is_valid(request), are_new(request, pieces), is_sound(request, layout_of(request, pieces))
  claim are_apart(request.given() + pieces) and are_apart(pieces)

  apart_by_bed(request.given() + pieces, request.bed_feet.size)
}

proof fn rows_keep_clear(given: [Planting], rows: [Planting], pieces: [Planting]) {
  require are_made_of(rows, pieces), are_apart(rows), are_apart(given + pieces), have_length(given)
  claim are_apart(given + rows)

  prove every each in given {
    every row in rows { not overlap(each, row) }
  } by {
    if overlap(each, row) {
      prove has_piece_on(row, max(each.from_foot, row.from_foot), pieces)
    }
  }
}

proof fn beds_are_made_of(given: [Planting], rows: [Planting], pieces: [Planting], bed: Int) {
  require are_made_of(rows, pieces), have_length(given)
  claim are_made_of(
    (given + rows).filter(each => each.bed == bed),
    (given + pieces).filter(each => each.bed == bed),
  )

  prove are_made_of(given + rows, given + pieces)
}

proof fn joining_keeps_history(rows: [Planting], pieces: [Planting], bed: Int, foot: Int) {
  require are_made_of(rows, pieces), is_tidy(rows, bed), is_tidy(pieces, bed)
  claim history_of(rows, foot) == history_of(pieces, foot)

  occupants_give_history(rows, pieces, bed, foot)
}

proof fn rows_are_new(request: Request, rows: [Planting], pieces: [Planting]) {
  require are_made_of(rows, pieces), are_new(request, pieces)
  claim are_new(request, rows)
}

proof fn joining_keeps_bed_sound(request: Request, rows: [Planting], pieces: [Planting], bed: Int) {
  require are_made_of(rows, pieces), is_sound_bed(request, pieces, bed), are_apart(rows)
  require every row in rows { row.bed == bed and belongs(request, row) }
  claim is_sound_bed(request, rows, bed)
  claim every foot: Int { history_of(rows, foot) == history_of(pieces, foot) }

  prove every foot: Int { history_of(rows, foot) == history_of(pieces, foot) } by {
    joining_keeps_history(rows, pieces, bed, foot)
  }
}

proof fn beds_add_up(layout: [[Planting]], plantings: [Planting], crop: Int, week: Int) {
  require every each in plantings { each.bed >= 0 }
  require every bed in 0..layout.size { layout[bed] == plantings.filter(each => each.bed == bed) }
  claim harvest(layout, crop, week)
    == total_picked(plantings.filter(each => each.bed < layout.size), crop, week)

  if layout.size > 0 {
    beds_add_up(layout[..layout.size - 1], plantings, crop, week)
  }
}

proof fn harvest_is_total(request: Request, added: [Planting], crop: Int, week: Int) {
  require is_valid(request), are_new(request, added)
  claim harvest(layout_of(request, added), crop, week)
    == total_picked(request.given(), crop, week) + total_picked(added, crop, week)

  layout = layout_of(request, added)
  beds_add_up(layout, request.given() + added, crop, week)
  filter_all(request.given() + added, each => each.bed < layout.size)
}

proof fn joining_keeps_pickings(
  request: Request,
  rows: [Planting],
  pieces: [Planting],
  demand: Demand,
) {
  spec before = layout_of(request, pieces)
  spec after = layout_of(request, rows)

  require is_valid(request),
    are_new(request, rows),
    are_new(request, pieces),
    give_the_same(rows, pieces)

  claim pickings(after, demand) == pickings(before, demand)

  prove every week in 0..demand.weekly.size {
    pickings(after, demand)[week] == pickings(before, demand)[week]
  } by {
    harvest_is_total(request, rows, demand.crop, week)
    harvest_is_total(request, pieces, demand.crop, week)
  }
}

pub proof fn joining_keeps_sound(request: Request, rows: [Planting], pieces: [Planting]) {
  spec before = layout_of(request, pieces)
  spec after = layout_of(request, rows)

  require is_valid(request), are_new(request, pieces), is_sound(request, before)
  require are_made_of(rows, pieces), give_the_same(rows, pieces), are_apart(rows)

  claim are_new(request, rows)
    and is_sound(request, after)
    and are_equivalent(request, after, before)

  sound_pieces_are_apart(request, pieces)
  rows_keep_clear(request.given(), rows, pieces)
  rows_are_new(request, rows, pieces)
  prove every bed in 0..after.size {
    is_sound_bed(request, after[bed], bed) and every foot: Int {
      history_of(after[bed], foot) == history_of(before[bed], foot)
    }
  } by {
    beds_are_made_of(request.given(), rows, pieces, bed)
    joining_keeps_bed_sound(request, after[bed], before[bed], bed)
  }

  prove every demand in request.demands { pickings(after, demand) == pickings(before, demand) } by {
    joining_keeps_pickings(request, rows, pieces, demand)
  }
}

pub proof fn joining_keeps_settled(
  request: Request,
  needs: [Need],
  after: [[Planting]],
  before: [[Planting]],
) {
  require are_equivalent(request, after, before), all_settled(request, before, needs)
  claim all_settled(request, after, needs)
}

// A row could only grow where one of its end pieces could.
pub proof fn joining_keeps_hemmed_in(
  request: Request,
  rows: [Planting],
  pieces: [Planting],
  after: [[Planting]],
  before: [[Planting]],
) {
  require are_made_of(rows, pieces),
    are_equivalent(request, after, before),
    are_hemmed_in(request, before, pieces)
  claim are_hemmed_in(request, after, rows)

  prove every row in rows {
    is_long_enough(request, after, row) or is_hemmed_in(request, after.get(row.bed) else [], row)
  } by {
    prove has_piece_on(row, row.from_foot, pieces) and has_piece_on(row, row.to_foot - 1, pieces)
  }
}

proof fn row_feeds_too(
  demand: Demand,
  after: [BedMap],
  before: [BedMap],
  row: Planting,
  piece: Planting,
) {
  spec yields = yields_of(piece, demand.weekly.size)
  spec all = planned_pickings(before, demand)

  require is_piece_of(piece, row), can_be_stocked(demand), planned_pickings(after, demand) == all
  require feeds_demand(demand, before, piece),
    piece.from_foot < piece.to_foot,
    not demand.is_stored() or are_amounts(yields)

  claim feeds_demand(demand, after, row)

  less_piece = plus(all, yields, -(piece.to_foot - piece.from_foot))
  less_row = plus(all, yields, -(row.to_foot - row.from_foot))
  prove every week in 0..demand.weekly.size {
    if lacking(demand, less_piece, week) > lacking(demand, all, week) {
      lacking(demand, less_row, week) > lacking(demand, all, week)
    }
  } by {
    if demand.is_stored() {
      more_lacks_no_more(demand, less_row, less_piece, week)
    } else {
      // Only this week's yield matters, and it's positive, since the week misses the piece.
      fresh_lacks_the_rest(demand, all, week)
      fresh_lacks_the_rest(demand, less_piece, week)
      fresh_lacks_the_rest(demand, less_row, week)
    }
  }
}

// On the piece's own feet, striking the row leaves just what striking the piece would.
proof fn striking_leaves_the_same(
  rows: [Planting],
  pieces: [Planting],
  row: Planting,
  piece: Planting,
  foot: Int,
) {
  spec other_rows = rows.filter(each => each != row)
  spec other_pieces = pieces.filter(each => each != piece)

  require are_made_of(rows, pieces), is_tidy(rows, row.bed), is_tidy(pieces, row.bed)
  require rows.has(row), pieces.has(piece), is_piece_of(piece, row), is_on(piece, foot)

  claim history_of(other_rows, foot) == history_of(other_pieces, foot)

  prove every each in other_rows { not overlap(each, row) }
  prove every each in other_pieces { not overlap(each, piece) }
  occupants_give_history(other_rows, other_pieces, row.bed, foot)
}

proof fn striking_keeps_order(plantings: [Planting], struck: Planting, bed: Int) {
  spec others = plantings.filter(each => each != struck)

  require is_tidy(plantings, bed), is_in_sowing_order(plantings)

  claim is_tidy(others, bed) and is_in_sowing_order(others)

  prove every later in 0..plantings.size {
    every earlier in 0..later { plantings[earlier].sow_week <= plantings[later].sow_week }
  }
}

proof fn row_prepares_too(rows: [Planting], pieces: [Planting], row: Planting, piece: Planting) {
  require are_made_of(rows, pieces), is_tidy(rows, row.bed), is_tidy(pieces, row.bed)
  require is_in_sowing_order(rows), is_in_sowing_order(pieces)
  require rows.has(row), pieces.has(piece), is_piece_of(piece, row), prepares_ground(pieces, piece)
  claim prepares_ground(rows, row)

  other_rows = rows.filter(each => each != row)
  other_pieces = pieces.filter(each => each != piece)

  // In both beds, the rotation check reads nothing but the foot's history.
  striking_keeps_order(rows, row, row.bed)
  striking_keeps_order(pieces, piece, row.bed)
  prove every foot in piece.from_foot..piece.to_foot {
    rotates_from(other_rows, foot, row.sow_week) == rotates_from(other_pieces, foot, row.sow_week)
  } by {
    striking_leaves_the_same(rows, pieces, row, piece, foot)
    rules_agree(other_rows, row.bed, foot, row.sow_week)
    rules_agree(other_pieces, row.bed, foot, row.sow_week)
  }
}

proof fn any_order_is_made_of(
  rows: [Planting],
  pieces: [Planting],
  listed_rows: [Planting],
  listed_pieces: [Planting],
) {
  require are_made_of(rows, pieces),
    is_permutation(listed_rows, rows),
    is_permutation(listed_pieces, pieces)
  claim are_made_of(listed_rows, listed_pieces)
}

// Whatever needs a piece needs its row.
proof fn row_would_be_missed(demands: [Demand], after: [BedMap], before: [BedMap], row: Planting) {
  require after.size == before.size, 0 <= row.bed < after.size

  spec rows = after[row.bed].plantings
  spec pieces = before[row.bed].plantings

  require are_made_of(rows, pieces), is_tidy(rows, row.bed), is_tidy(pieces, row.bed)
  require is_in_sowing_order(rows), is_in_sowing_order(pieces), rows.has(row), row.is_new
  require has_nothing_needless(demands, before), stored_yields_are_amounts(demands, pieces)
  require every demand in demands {
    can_be_stocked(demand) and planned_pickings(after, demand) == planned_pickings(before, demand)
  }

  claim would_be_missed(demands, after, row)

  prove has_piece_on(row, row.from_foot, pieces)
  if pieces.first_where(each => is_piece_of(each, row)) is some(piece) {
    prove would_be_missed(demands, before, piece)
    if prepares_ground(pieces, piece) { row_prepares_too(rows, pieces, row, piece) }
    prove every demand in demands {
      if demand.crop == piece.crop and feeds_demand(demand, before, piece) {
        feeds_demand(demand, after, row)
      }
    } by {
      row_feeds_too(demand, after, before, row, piece)
    }
  }
}

pub proof fn joining_keeps_needed(
  request: Request,
  rows: [Planting],
  pieces: [Planting],
  after: [BedMap],
  before: [BedMap],
) {
  spec joined = layout_of(request, rows)
  spec cut = layout_of(request, pieces)

  require is_valid(request), is_sound(request, joined), is_sound(request, cut)
  require are_maps_of(after, joined), are_maps_of(before, cut)
  require are_made_of(rows, pieces), are_equivalent(request, joined, cut)
  require has_nothing_needless(request.demands, before),
    stored_yields_are_amounts(request.demands, pieces)

  claim has_nothing_needless(request.demands, after)

  maps_are_sound(request, after, joined)
  maps_are_sound(request, before, cut)
  prove every demand in request.demands {
    planned_pickings(after, demand) == planned_pickings(before, demand)
  } by {
    // Each set of maps has its own layout's pickings, and those are equal.
    maps_have_the_pickings(after, joined, demand)
    maps_have_the_pickings(before, cut, demand)
  }

  prove every bed, map in after {
    every row in map.plantings {
      if row.is_new { would_be_missed(request.demands, after, row) }
    }
  } by {
    beds_are_made_of(request.given(), rows, pieces, bed)
    any_order_is_made_of(joined[bed], cut[bed], map.plantings, before[bed].plantings)
    row_would_be_missed(request.demands, after, before, row)
  }
}

// The caller gives a sowing just one set of dates, so all of its new plantings are alike.
pub proof fn maps_cut_no_row(request: Request, rows: [Planting], maps: [BedMap]) {
  require are_new(request, rows), are_whole(rows)
  require every bed, map in maps { lists_bed(map.plantings, request.given() + rows, bed) }
  claim every map in maps { cuts_no_row(map.plantings) }
}
