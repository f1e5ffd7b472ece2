// Why a layout whose needs are all settled has no room by the rules either.

part of room

proof fn sharing_nothing_is_tidy(plantings: [Planting], bed: Int) {
  require shares_no_ground(plantings)
  require every each in plantings {
    each.bed == bed and each.from_foot < each.to_foot and each.sow_week < each.clear_week
  }

  claim is_tidy(plantings, bed)

  prove every second in 0..plantings.size {
    every first in 0..second { not overlap(plantings[first], plantings[second]) }
  } by {
    (a, b) = (plantings[first], plantings[second])
    (foot, week) = (max(a.from_foot, b.from_foot), max(a.sow_week, b.sow_week))
    prove not (occupies(a, foot, week) and occupies(b, foot, week))
  }
}

pub proof fn every_foot_accepts(plantings: [Planting], extra: Planting, together: [Planting]) {
  require is_tidy(plantings, extra.bed),
    extra.is_new,
    extra.from_foot < extra.to_foot,
    extra.sow_week < extra.clear_week
  require is_permutation(together, plantings + [extra])
  require is_in_sowing_order(together), shares_no_ground(together), keeps_rotation(together)
  claim every foot in extra.from_foot..extra.to_foot {
    accepts(history_of(plantings, foot), occupant_of(extra), extra.bed)
  }

  sharing_nothing_is_tidy(together, extra.bed)
  rotations_agree(together, extra.bed)
  prove every foot in extra.from_foot..extra.to_foot {
    accepts(history_of(plantings, foot), occupant_of(extra), extra.bed)
  } by {
    order_is_ignored(together, plantings + [extra], extra.bed, foot)
    history_has_all_on_foot(plantings, foot)
  }
}

proof fn one_chance_is_not_missed(
  request: Request,
  needs: [Need],
  layout: [[Planting]],
  beds: [BedMap],
  at: Int,
  week: Int,
  extra: Planting,
  together: [Planting],
) {
  require is_valid(request), are_the_needs(needs, request), is_sound(request, layout)
  require all_settled(request, layout, needs), are_maps_of(beds, layout)
  require 0 <= at < request.demands.size, 0 <= week < request.weeks

  spec demand = request.demands[at]

  require demand.weekly[week] > max(0, planned_harvest(beds, demand.crop, week))
  require picked(extra, demand.crop, week) > 0

  claim not has_room(request, beds, extra, together)

  if has_room(request, beds, extra, together) {
    maps_have_the_harvest(beds, layout, demand.crop, week)
    prove would_give(request, demand, sowing_of(extra), week)
    prove any need in needs {
      need.demand == at
        and need.week == week
        and any choice in need.choices { choice.has(sowing_of(extra)) }
    }

    every_foot_accepts(layout[extra.bed], extra, together)
    prove fits(request, layout, extra)
  }
}

pub proof fn settled_misses_no_chance(
  request: Request,
  needs: [Need],
  layout: [[Planting]],
  beds: [BedMap],
) {
  require is_valid(request), are_the_needs(needs, request), is_sound(request, layout)
  require all_settled(request, layout, needs), are_maps_of(beds, layout)
  claim misses_no_chance(request, beds)

  prove every at, demand in request.demands {
    every week, wanted in demand.weekly {
      every extra: Planting, together: List<Planting> {
        if wanted > max(0, planned_harvest(beds, demand.crop, week))
            and picked(extra, demand.crop, week) > 0 {
          not has_room(request, beds, extra, together)
        }
      }
    }
  } by {
    one_chance_is_not_missed(request, needs, layout, beds, at, week, extra, together)
  }
}
