// Why a layout whose needs are all settled has no room by the rules either.

part of room

proof fn sharing_nothing_is_tidy(plantings: [Planting], bed: Int) {
  require shares_no_ground(plantings)
  require every each in plantings {
    each.bed == bed and each.from_foot < each.to_foot and each.sow_week < each.clear_week
  }

  claim is_tidy(plantings, bed)

  prove every second in 0..plantings.size {
    every first in 0..second { not overlap(plantings[first], plantings[second]) }
  } by {
    (a, b) = (plantings[first], plantings[second])
    (foot, week) = (max(a.from_foot, b.from_foot), max(a.sow_week, b.sow_week))
    prove not (occupies(a, foot, week) and occupies(b, foot, week))
  }
}

pub proof fn every_foot_accepts(plantings: [Planting], extra: Planting, together: [Planting]) {
  require is_tidy(plantings, extra.bed),
    extra.is_new,
    extra.from_foot < extra.to_foot,
    extra.sow_week < extra.clear_week
  require is_permutation(together, plantings + [extra])
  require is_in_sowing_order(together), shares_no_ground(together), keeps_rotation(together)
  claim every foot in extra.from_foot..extra.to_foot {
    accepts(history_of(plantings, foot), occupant_of(extra), extra.bed)
  }

  sharing_nothing_is_tidy(together, extra.bed)
  rotations_agree(together, extra.bed)
  prove every foot in extra.from_foot..extra.to_foot {
    accepts(history_of(plantings, foot), occupant_of(extra), extra.bed)
  } by {
    order_is_ignored(together, plantings + [extra], extra.bed, foot)
    history_has_all_on_foot(plantings, foot)
  }
}

// A sowing that would help a week is one of the choices of that week's need.
pub proof fn help_is_offered(
  request: Request,
  needs: [Need],
  at: Int,
  picked: [Int],
  planting: Planting,
  feet: Int,
  week: Int,
) {
  require is_valid(request), are_the_needs(needs, request), 0 <= at < request.demands.size

  spec demand = request.demands[at]
  spec yields = yields_of(planting, demand.weekly.size)

  require are_amounts(picked), picked.size == request.weeks, feet > 0, 0 <= week < request.weeks
  require planting.crop == demand.crop,
    is_allowed(request, planting),
    planting.sow_week <= planting.harvest_week
  require helps(demand, picked, yields, feet, week)

  claim are_amounts(yields)
  claim any need in needs {
    need.demand == at and need.week == week and any choice in need.choices {
      choice.has(sowing_of(planting)) and choice.timing.by_week(demand.weekly.size) == yields
    }
  }

  help_needs_a_wanted_picking(demand, picked, yields, feet, week)

  prove could_help(request, demand, sowing_of(planting), week)
  prove every need in needs {
    every choice in need.choices {
      if need.demand == at and choice.has(sowing_of(planting)) {
        choice.timing.by_week(demand.weekly.size) == yields and are_amounts(yields)
      }
    }
  } by {
    timing_has_yields(choice.timing, planting, demand.weekly.size)
  }
}

proof fn no_foot_helps(
  request: Request,
  needs: [Need],
  layout: [[Planting]],
  at: Int,
  week: Int,
  extra: Planting,
) {
  require is_valid(request), are_the_needs(needs, request), all_settled(request, layout, needs)
  require picks_amounts(request, layout), 0 <= at < request.demands.size, 0 <= week < request.weeks

  spec demand = request.demands[at]
  spec yields = yields_of(extra, demand.weekly.size)

  require extra.crop == demand.crop, fits(request, layout, extra)

  claim not helps(demand, pickings(layout, demand), yields, 1, week)

  if helps(demand, pickings(layout, demand), yields, 1, week) {
    help_is_offered(request, needs, at, pickings(layout, demand), extra, 1, week)
  }
}

proof fn one_chance_is_not_missed(
  request: Request,
  needs: [Need],
  layout: [[Planting]],
  beds: [BedMap],
  at: Int,
  week: Int,
  extra: Planting,
  together: [Planting],
) {
  require is_valid(request), are_the_needs(needs, request), is_sound(request, layout)
  require all_settled(request, layout, needs),
    are_maps_of(beds, layout),
    picks_amounts(request, layout)
  require 0 <= at < request.demands.size, 0 <= week < request.weeks

  spec demand = request.demands[at]
  spec feet = extra.to_foot - extra.from_foot

  require would_help(beds, extra, feet, demand, week)

  claim not has_room(request, beds, extra, together)

  if has_room(request, beds, extra, together) {
    (picked, yields) = (pickings(layout, demand), yields_of(extra, demand.weekly.size))
    maps_have_the_pickings(beds, layout, demand)
    help_is_offered(request, needs, at, picked, extra, feet, week)
    every_foot_accepts(layout[extra.bed], extra, together)
    prove fits(request, layout, extra)
    prove every first in 0..week + 1 { not helps(demand, picked, yields, 1, first) } by {
      no_foot_helps(request, needs, layout, at, first, extra)
    }

    one_foot_helps(demand, picked, yields, feet, week)
  }
}

pub proof fn settled_misses_no_chance(
  request: Request,
  needs: [Need],
  layout: [[Planting]],
  beds: [BedMap],
) {
  require is_valid(request), are_the_needs(needs, request), is_sound(request, layout)
  require all_settled(request, layout, needs),
    are_maps_of(beds, layout),
    picks_amounts(request, layout)
  claim misses_no_chance(request, beds)

  prove every at, demand in request.demands {
    every week in 0..request.weeks {
      every extra: Planting, together: List<Planting> {
        if would_help(beds, extra, extra.to_foot - extra.from_foot, demand, week) {
          not has_room(request, beds, extra, together)
        }
      }
    }
  } by {
    one_chance_is_not_missed(request, needs, layout, beds, at, week, extra, together)
  }
}
