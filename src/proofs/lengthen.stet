// Why lengthening keeps a layout sound and loses less, and why no room for it is overlooked.

part of lengthen

proof fn history_ignores(bed: [Planting], planting: Planting, foot: Int) {
  require not is_on(planting, foot)
  claim history_of(bed.filter(each => each != planting), foot) == history_of(bed, foot)

  if bed.last() is some(last) { history_ignores(bed[..bed.size - 1], planting, foot) }
}

proof fn lengthened_history(bed: [Planting], planting: Planting, longer: Planting, foot: Int) {
  require is_tidy(bed, planting.bed), bed.has(planting), is_lengthened(planting, longer)
  claim history_of(replaced(bed, planting, longer), foot)
    == if is_on(longer, foot) and not is_on(planting, foot) {
      with_occupant(history_of(bed, foot), occupant_of(planting))
    } else {
      history_of(bed, foot)
    }

  others = bed.filter(each => each != planting)
  if is_on(planting, foot) {
    order_is_ignored(others + [planting], bed, planting.bed, foot)
  } else {
    history_ignores(bed, planting, foot)
  }
}

proof fn lengthening_keeps_bed_sound(
  request: Request,
  bed: [Planting],
  planting: Planting,
  longer: Planting,
) {
  require is_sound_bed(request, bed, planting.bed), bed.has(planting), planting.is_new
  require may_lengthen(request, bed, planting, longer)
  claim is_sound_bed(request, replaced(bed, planting, longer), planting.bed)

  others = bed.filter(each => each != planting)
  prove every each in others { not overlap(each, planting) }
  prove every each in others { not overlap(each, longer) } by {
    history_has_all_on_foot(bed, max(each.from_foot, longer.from_foot))
  }

  prove every each in others + [longer] {
    every foot in each.from_foot..each.to_foot {
      if each.is_new {
        rotates(history_of(others + [longer], foot), planting.bed, each.sow_week)
      }
    }
  } by {
    lengthened_history(bed, planting, longer, foot)
    if is_on(longer, foot) and not is_on(planting, foot) and each != longer {
      newcomer_keeps_rotation(
        history_of(bed, foot),
        occupant_of(planting),
        planting.bed,
        each.sow_week,
      )
    }
  }
}

proof fn lengthening_in_layout(
  request: Request,
  added: [Planting],
  planting: Planting,
  longer: Planting,
) {
  require planting.is_new, longer.bed == planting.bed
  claim every bed in 0..request.bed_feet.size {
    before = layout_of(request, added)[bed]
    layout_of(request, replaced(added, planting, longer))[bed]
      == if bed == planting.bed { replaced(before, planting, longer) } else { before }
  } by {
    filter_all(request.given(), each => each != planting)
    removal_by_bed(request.given() + added, planting, bed)
  }
}

proof fn removal_by_bed(plantings: [Planting], planting: Planting, bed: Int) {
  spec in_bed = plantings.filter(each => each.bed == bed)
  claim plantings.filter(each => each != planting).filter(each => each.bed == bed)
    == if bed == planting.bed { in_bed.filter(each => each != planting) } else { in_bed }

  if plantings.size > 0 {
    removal_by_bed(plantings[..plantings.size - 1], planting, bed)
  }
}

proof fn lengthening_adds_harvest(
  layout: [[Planting]],
  planting: Planting,
  longer: Planting,
  crop: Int,
  week: Int,
) {
  require 0 <= planting.bed < layout.size

  spec bed = layout[planting.bed]

  require is_tidy(bed, planting.bed), bed.has(planting)

  claim harvest(layout.with_item_at(planting.bed, replaced(bed, planting, longer)), crop, week)
    == harvest(layout, crop, week) + picked(longer, crop, week) - picked(planting, crop, week)

  striking_takes_one_harvest(bed, planting.bed, planting, crop, week)
}

proof fn fall_shows_help(
  layout: [[Planting]],
  planting: Planting,
  feet: Int,
  demand: Demand,
  before: [Int],
  after: [Int],
) {
  spec supplied = pickings(layout, demand)
  spec yields = yields_of(planting, demand.weekly.size)

  require are_amounts(yields), feet > 0
  require are_lacking(before, demand, supplied),
    are_lacking(after, demand, plus(supplied, yields, feet))

  claim every week in 0..before.size { after[week] <= before[week] }
  claim if after != before { more_would_help(layout, planting, feet, demand) }
  claim if after == before { not more_would_help(layout, planting, 1, demand) }

  prove every week in 0..before.size {
    if after[week] == before[week] {
      not helps(demand, supplied, yields, 1, week)
    } else {
      helps(demand, supplied, yields, feet, week)
    }
  } by {
    longer_lacks_no_more(demand, supplied, yields, 1, feet, week)
  }
}

proof fn lengthening_adds_pickings(
  layout: [[Planting]],
  planting: Planting,
  longer: Planting,
  demand: Demand,
) {
  require 0 <= planting.bed < layout.size, is_lengthened(planting, longer)

  spec bed = layout[planting.bed]
  spec after = layout.with_item_at(planting.bed, replaced(bed, planting, longer))

  require is_tidy(bed, planting.bed), bed.has(planting)

  claim pickings(after, demand)
    == if planting.crop == demand.crop {
      plus(
        pickings(layout, demand),
        yields_of(planting, demand.weekly.size),
        extra_feet(planting, longer),
      )
    } else {
      pickings(layout, demand)
    }

  prove every week in 0..demand.weekly.size {
    harvest(after, demand.crop, week)
      == harvest(layout, demand.crop, week)
        + picked(longer, demand.crop, week)
        - picked(planting, demand.crop, week)
  } by {
    lengthening_adds_harvest(layout, planting, longer, demand.crop, week)
  }
}

pub proof fn lengthening_is_progress(
  request: Request,
  needs: [Need],
  added: [Planting],
  planting: Planting,
  longer: Planting,
) {
  spec before = layout_of(request, added)
  spec after = layout_of(request, replaced(added, planting, longer))

  require is_valid(request), are_the_needs(needs, request), is_sound(request, before)
  require are_new(request, added), added.has(planting)
  require may_lengthen(request, before[planting.bed], planting, longer)
  require gains(request, before, planting, longer), picks_amounts(request, before)

  claim are_new(request, replaced(added, planting, longer)) and is_sound(request, after)
  claim 0 <= loss(request, after, needs) < loss(request, before, needs)

  lengthening_in_layout(request, added, planting, longer)
  lengthening_keeps_bed_sound(request, before[planting.bed], planting, longer)
  feet = extra_feet(planting, longer)
  prove every demand in request.demands {
    every week in 0..request.weeks { short(after, demand, week) <= short(before, demand, week) }
  } by {
    lengthening_adds_pickings(before, planting, longer, demand)
    longer_lacks_no_more(
      demand,
      pickings(before, demand),
      yields_of(planting, demand.weekly.size),
      feet,
      feet,
      week,
    )
  }

  // A week that gains is one of the needs, since this sowing helps it.
  prove every at, demand in request.demands {
    every week in 0..request.weeks {
      if demand.crop == planting.crop
          and helps(
            demand,
            pickings(before, demand),
            yields_of(planting, demand.weekly.size),
            feet,
            week,
          ) {
        any need in needs {
          shortage(request, after, need) < shortage(request, before, need)
        }
      }
    }
  } by {
    lengthening_adds_pickings(before, planting, longer, demand)
    help_is_offered(request, needs, at, pickings(before, demand), planting, feet, week)
  }

  more_harvest_loses_less(request, needs, after, before)
}

proof fn hemmed_in_is_full_length(
  request: Request,
  bed: [Planting],
  planting: Planting,
  longer: Planting,
  together: [Planting],
) {
  require is_tidy(bed, planting.bed), bed.has(planting), is_hemmed_in(request, bed, planting)
  require is_lengthened(planting, longer)
  claim not may_be_sown_among(request, bed.filter(each => each != planting), longer, together)

  others = bed.filter(each => each != planting)
  if may_be_sown_among(request, others, longer, together) {
    every_foot_accepts(others, longer, together)
    history_ignores(bed, planting, planting.from_foot - 1)
    history_ignores(bed, planting, planting.to_foot)
  }
}

proof fn mapped_is_full_length(
  request: Request,
  bed: [Planting],
  mapped: [Planting],
  planting: Planting,
) {
  require is_tidy(bed, planting.bed), is_permutation(mapped, bed), mapped.has(planting)
  require is_hemmed_in(request, bed, planting)
  claim is_at_full_length(request, mapped, planting)

  // The foot beyond each end has the same history in the map as in the layout.
  order_is_ignored(mapped, bed, planting.bed, planting.from_foot - 1)
  order_is_ignored(mapped, bed, planting.bed, planting.to_foot)
  prove every longer: Planting, together: List<Planting> {
    if is_lengthened(planting, longer) {
      not may_be_sown_among(request, mapped.filter(each => each != planting), longer, together)
    }
  } by {
    hemmed_in_is_full_length(request, mapped, planting, longer, together)
  }
}

pub proof fn maps_miss_no_length(request: Request, added: [Planting], maps: [BedMap]) {
  spec layout = layout_of(request, added)

  require is_valid(request), is_sound(request, layout), are_maps_of(maps, layout)
  require are_hemmed_in(request, layout, added)

  claim misses_no_length(request, maps)

  prove every demand in request.demands {
    every week in 0..request.weeks {
      every bed, map in maps {
        every planting in map.plantings {
          every feet: Int {
            if planting.is_new and feet > 0 and would_help(maps, planting, feet, demand, week) {
              is_at_full_length(request, map.plantings, planting)
            }
          }
        }
      }
    }
  } by {
    maps_have_the_pickings(maps, layout, demand)
    prove layout[bed].has(planting) and added.has(planting)
    if is_long_enough(request, layout, planting) {
      one_foot_helps(
        demand,
        pickings(layout, demand),
        yields_of(planting, demand.weekly.size),
        feet,
        week,
      )
    }

    mapped_is_full_length(request, layout[bed], map.plantings, planting)
  }
}
