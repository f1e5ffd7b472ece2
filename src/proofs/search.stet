// Why each round of the search starts from a sound layout, and comes closer to the end.

part of search

// The draft is sound and rightly scored, and has no room for anything that's short.
spec fn is_filled(request: Request, needs: [Need], start: Draft, draft: Draft) -> Bool {
  draft.is_sound(request)
    and draft.score.lost == loss(request, draft.layout(), needs)
    and builds_on(request, draft.layout(), start.layout(), needs)
    and all_settled(request, draft.layout(), needs)
}

spec fn may_fill(request: Request, needs: [Need], start: Draft) -> Bool {
  is_valid(request) and are_real(needs, request) and start.is_sound(request)
}

proof fn any_order_fills(request: Request, needs: [Need], arranged: [Need], start: Draft) {
  require may_fill(request, needs, start), is_permutation(arranged, needs)
  claim may_fill(request, arranged, start)
}

proof fn any_order_is_filled(
  request: Request,
  needs: [Need],
  arranged: [Need],
  start: Draft,
  draft: Draft,
) {
  require is_filled(request, arranged, start, draft), is_permutation(arranged, needs)
  claim is_filled(request, needs, start, draft)
}

spec fn new_ones(layout: [[Planting]]) -> [Planting] {
  layout.flat_map(bed => bed.filter(each => each.clear_week > 0).filter(each => each.is_new))
}

proof fn new_ones_by_bed(layout: [[Planting]], bed: Int) {
  require every at, plantings in layout {
    every each in plantings { each.bed == at and (each.clear_week > 0 or not each.is_new) }
  }

  claim new_ones(layout).filter(each => each.bed == bed)
    == if 0 <= bed < layout.size { layout[bed].filter(each => each.is_new) } else { [] }

  if layout.last() is some(last) {
    new_ones_by_bed(layout[..layout.size - 1], bed)
    new_ones_of_bed(last, layout.size - 1, bed)
  }
}

proof fn new_ones_of_bed(plantings: [Planting], own_bed: Int, bed: Int) {
  require every each in plantings {
    each.bed == own_bed and (each.clear_week > 0 or not each.is_new)
  }

  claim plantings
      .filter(each => each.clear_week > 0)
      .filter(each => each.is_new)
      .filter(each => each.bed == bed)
    == if bed == own_bed { plantings.filter(each => each.is_new) } else { [] }

  if plantings.size > 0 {
    new_ones_of_bed(plantings[..plantings.size - 1], own_bed, bed)
  }
}

proof fn new_ones_give_layout(request: Request, layout: [[Planting]]) {
  require is_valid(request), is_sound(request, layout), starts_as_given(request, layout)
  claim layout_of(request, new_ones(layout)) == layout
  claim are_new(request, new_ones(layout))

  prove every bed in 0..layout.size {
    layout_of(request, new_ones(layout))[bed] == layout[bed]
  } by {
    new_ones_by_bed(layout, bed)
  }
}

proof fn kept_start_as_given(request: Request, kept: [Planting]) {
  require every each in kept { each.is_new }
  claim starts_as_given(request, layout_of(request, kept))

  prove every bed in 0..request.bed_feet.size {
    layout_of(request, kept)[bed].filter(each => each.is_new)
      == kept.filter(each => each.bed == bed)
  } by {
    filter_all(kept.filter(each => each.bed == bed), each => each.is_new)
  }
}

proof fn striking_by_bed(plantings: [Planting], struck: [Planting], bed: Int) {
  claim without(plantings, struck).filter(each => each.bed == bed)
    == without(plantings.filter(each => each.bed == bed), struck)

  if plantings.size > 0 {
    striking_by_bed(plantings[..plantings.size - 1], struck, bed)
  }
}

proof fn striking_in_layout(request: Request, added: [Planting], struck: [Planting]) {
  require every each in struck { each.is_new }
  claim every bed in 0..request.bed_feet.size {
    layout_of(request, without(added, struck))[bed]
      == without(layout_of(request, added)[bed], struck)
  } by {
    filter_all(request.given(), each => not struck.has(each))
    striking_by_bed(request.given() + added, struck, bed)
  }
}

proof fn striking_keeps_bed_sound(
  request: Request,
  bed: Int,
  plantings: [Planting],
  in_order: [Planting],
  struck: [Planting],
) {
  require is_sound_bed(request, in_order, bed),
    is_in_sowing_order(in_order),
    is_permutation(plantings, in_order)
  require keeps_rotation(without(in_order, struck))
  claim is_sound_bed(request, without(plantings, struck), bed)
  claim is_permutation(without(plantings, struck), without(in_order, struck))

  permutation_filter(plantings, in_order, each => not struck.has(each))
  prove every later in 0..in_order.size {
    every earlier in 0..later { in_order[earlier].sow_week <= in_order[later].sow_week }
  }

  rotations_agree(without(in_order, struck), bed)
  any_order_is_sound(request, without(in_order, struck), without(plantings, struck), bed)
}

spec fn count_plantings(layout: [[Planting]]) -> Int { layout.sum(plantings => plantings.size) }

proof fn maps_have_the_count(maps: [BedMap], layout: [[Planting]]) {
  require are_maps_of(maps, layout)
  claim maps.sum(map => map.plantings.size) == count_plantings(layout)

  if maps.size > 0 {
    maps_have_the_count(maps[..maps.size - 1], layout[..layout.size - 1])
  }
}

proof fn striking_leaves_fewer(before: [[Planting]], after: [[Planting]], struck: [Planting]) {
  require after.size == before.size,
    every bed in 0..before.size { after[bed] == without(before[bed], struck) }
  claim 0 <= count_plantings(after) <= count_plantings(before)
  claim if any plantings in before {
    any each in plantings { struck.has(each) }
  } {
    count_plantings(after) < count_plantings(before)
  }

  if before.size > 0 {
    striking_leaves_fewer(before[..before.size - 1], after[..after.size - 1], struck)
  }
}

proof fn striking_is_progress(
  request: Request,
  needs: [Need],
  added: [Planting],
  maps: [BedMap],
  struck: [Planting],
) {
  spec before = layout_of(request, added)
  spec after = layout_of(request, without(added, struck))

  require is_valid(request),
    are_real(needs, request),
    is_sound(request, before),
    are_maps_of(maps, before)
  require can_be_struck(struck, request.demands, maps),
    struck.size > 0,
    every each in struck { is_new_in(maps, each) }

  claim is_sound(request, after)
  claim 0 <= loss(request, after, needs) <= loss(request, before, needs)
  claim 0 <= count_plantings(after) < count_plantings(before)

  left = maps.map(map => without(map.plantings, struck))
  striking_in_layout(request, added, struck)
  prove every bed in 0..after.size {
    is_sound_bed(request, after[bed], bed) and is_permutation(after[bed], left[bed])
  } by {
    striking_keeps_bed_sound(request, bed, before[bed], maps[bed].plantings, struck)
  }

  prove every demand in request.demands {
    every week in 0..request.weeks { short(after, demand, week) <= short(before, demand, week) }
  } by {
    pickings_agree(after, left, demand)
    maps_have_the_pickings(maps, before, demand)
  }

  more_harvest_loses_less(request, needs, after, before)
  prove is_new_in(maps, struck[0])
  prove any plantings in before { plantings.has(struck[0]) }
  striking_leaves_fewer(before, after, struck)
}

// Stores have no bearing on which requests, answers and plantings are valid.
proof fn stores_change_no_rule(request: Request, fresh: Request) {
  require is_valid(request), is_without_stores(fresh, request)
  claim is_valid(fresh)
  claim every answer: BadAnswer {
    if is_wrong(fresh, answer) { is_wrong(request, answer) }
  }

  claim every planting: Planting { belongs(fresh, planting) == belongs(request, planting) }
}

proof fn fresh_plan_is_sound(request: Request, fresh: Request, added: [Planting]) {
  require is_valid(request), is_without_stores(fresh, request), are_sound(fresh, added)
  claim are_sound(request, added)

  stores_change_no_rule(request, fresh)
}

proof fn rows_obey_the_rules(
  request: Request,
  needs: [Need],
  rows: [Planting],
  pieces: [Planting],
) {
  spec before = layout_of(request, pieces)
  spec after = layout_of(request, rows)

  require is_valid(request), are_the_needs(needs, request), are_sound(request, pieces)
  require leave_no_room(request, needs, pieces), are_needed(request, pieces)
  require stored_yields_are_amounts(request.demands, pieces)
  require are_made_of(rows, pieces), give_the_same(rows, pieces), are_apart(rows)

  claim are_sound(request, rows)
  claim every maps: List<BedMap> {
    if are_maps_of(maps, after) {
      has_nothing_needless(request.demands, maps)
        and misses_no_chance(request, maps)
        and misses_no_length(request, maps)
    }
  } by {
    settled_misses_no_chance(request, needs, after, maps)
    maps_miss_no_length(request, rows, maps)
    prove every piece_maps: List<BedMap> {
      if are_maps_of(piece_maps, before) and has_nothing_needless(request.demands, piece_maps) {
        has_nothing_needless(request.demands, maps)
      }
    } by {
      joining_keeps_needed(request, rows, pieces, maps, piece_maps)
    }
  }

  joining_keeps_sound(request, rows, pieces)
  joining_keeps_settled(request, needs, after, before)
  joining_keeps_hemmed_in(request, rows, pieces, after, before)
}
