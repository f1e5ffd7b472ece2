// What the search keeps true, for proofs. A layout has each bed's plantings, in any order.

import ./crops { BadAnswer, blames, is_wrong, occupant_of, yields_of }
import ./harvests { picked }
import ./history {
  accepts, history_grows, history_has_all_on_foot, history_of, is_tidy, newcomer_keeps_rotation,
  rotates,
}
import ./planting { Planting, overlap }
import ./request { Demand, Request, is_inside_a_bed, is_valid, is_well_dated }
import ./rules { is_allowed, is_on }
import ./stock { are_amounts, lacking, plus }

pub spec fn layout_of(request: Request, added: [Planting]) -> [[Planting]] {
  claim result.size == request.bed_feet.size
  claim every bed in 0..result.size {
    result[bed] == (request.given() + added).filter(each => each.bed == bed)
  }

  range_list(0, request.bed_feet.size)
    .map(bed => (request.given() + added).filter(each => each.bed == bed))
}

pub spec fn with_planting(layout: [[Planting]], planting: Planting) -> [[Planting]] {
  if not 0 <= planting.bed < layout.size { return layout }
  layout.with_item_at(planting.bed, layout[planting.bed] + [planting])
}

// It's already planted, or it's a wanted crop that fits its bed, the season and the caller's
// times, and isn't a sliver.
pub spec fn belongs(request: Request, planting: Planting) -> Bool {
  is_inside_a_bed(planting, request.bed_feet)
    and is_well_dated(planting)
    and if planting.is_new {
      is_allowed(request, planting)
        and any demand in request.demands { demand.crop == planting.crop }
    } else {
      request.given().has(planting)
    }
}

pub spec fn are_new(request: Request, added: [Planting]) -> Bool {
  every planting in added { planting.is_new and belongs(request, planting) }
}

pub spec fn new_ones_rotate(plantings: [Planting], bed: Int) -> Bool {
  every planting in plantings {
    if planting.is_new {
      every foot in planting.from_foot..planting.to_foot {
        rotates(history_of(plantings, foot), bed, planting.sow_week)
      }
    }
  }
}

pub spec fn is_sound_bed(request: Request, plantings: [Planting], bed: Int) -> Bool {
  is_tidy(plantings, bed)
    and new_ones_rotate(plantings, bed)
    and every planting in plantings { belongs(request, planting) }
}

// No plantings share ground, the new ones keep the rotation, and each one `belongs`.
pub spec fn is_sound(request: Request, layout: [[Planting]]) -> Bool {
  layout.size == request.bed_feet.size
    and every bed, plantings in layout { is_sound_bed(request, plantings, bed) }
}

// The layout has room for this new planting.
pub spec fn fits(request: Request, layout: [[Planting]], planting: Planting) -> Bool {
  planting.is_new
    and belongs(request, planting)
    and planting.bed < layout.size
    and every foot in planting.from_foot..planting.to_foot {
      accepts(history_of(layout[planting.bed], foot), occupant_of(planting), planting.bed)
    }
}

pub spec fn harvest(layout: [[Planting]], crop: Int, week: Int) -> Int {
  layout.sum(plantings => plantings.sum(planting => picked(planting, crop, week)))
}

pub spec fn pickings(layout: [[Planting]], demand: Demand) -> [Int] {
  opaque

  claim result.size == demand.weekly.size
  claim every week in 0..result.size { result[week] == harvest(layout, demand.crop, week) }

  range_list(0, demand.weekly.size).map(week => harvest(layout, demand.crop, week))
}

pub spec fn picks_amounts(request: Request, layout: [[Planting]]) -> Bool {
  every demand in request.demands { are_amounts(pickings(layout, demand)) }
}

// No new planting of a stored crop has a negative yield.
pub spec fn stored_yields_are_amounts(demands: [Demand], plantings: [Planting]) -> Bool {
  every demand in demands {
    every each in plantings {
      if each.is_new and each.crop == demand.crop and demand.is_stored() {
        are_amounts(yields_of(each, demand.weekly.size))
      }
    }
  }
}

pub spec fn short(layout: [[Planting]], demand: Demand, week: Int) -> Int {
  lacking(demand, pickings(layout, demand), week)
}

pub proof fn planting_adds_harvest(layout: [[Planting]], planting: Planting, crop: Int, week: Int) {
  require 0 <= planting.bed < layout.size
  claim harvest(with_planting(layout, planting), crop, week)
    == harvest(layout, crop, week) + picked(planting, crop, week)
}

pub proof fn planting_adds_pickings(layout: [[Planting]], planting: Planting, demand: Demand) {
  require 0 <= planting.bed < layout.size
  claim pickings(with_planting(layout, planting), demand)
    == if planting.crop == demand.crop {
      plus(
        pickings(layout, demand),
        yields_of(planting, demand.weekly.size),
        planting.to_foot - planting.from_foot,
      )
    } else {
      pickings(layout, demand)
    }

  prove every week in 0..demand.weekly.size {
    harvest(with_planting(layout, planting), demand.crop, week)
      == harvest(layout, demand.crop, week) + picked(planting, demand.crop, week)
  } by {
    planting_adds_harvest(layout, planting, demand.crop, week)
  }
}

pub proof fn blame_is_fair(request: Request, answer: BadAnswer, planting: Planting, week: Int) {
  require belongs(request, planting), 0 <= week < request.weeks, blames(answer, planting, week)

  about belongs(request, planting), blames(answer, planting, week)
  claim is_wrong(request, answer)
}

pub proof fn request_is_sound(request: Request) {
  require is_valid(request)
  claim is_sound(request, layout_of(request, []))

  prove every bed in 0..request.bed_feet.size {
    is_sound_bed(request, request.given().filter(each => each.bed == bed), bed)
  }
}

proof fn fit_keeps_bed_sound(request: Request, plantings: [Planting], planting: Planting) {
  require is_sound_bed(request, plantings, planting.bed), belongs(request, planting)
  require every foot in planting.from_foot..planting.to_foot {
    accepts(history_of(plantings, foot), occupant_of(planting), planting.bed)
  }

  claim is_sound_bed(request, plantings + [planting], planting.bed)

  prove every each in plantings { not overlap(each, planting) } by {
    foot = max(each.from_foot, planting.from_foot)
    history_has_all_on_foot(plantings, foot)
  }

  // On its feet, what's sown earlier keeps its history, and the rest has been asked again.
  prove every each in plantings + [planting] {
    every foot in each.from_foot..each.to_foot {
      if each.is_new {
        rotates(history_of(plantings + [planting], foot), planting.bed, each.sow_week)
      }
    }
  } by {
    history_grows(plantings, planting, foot)
    if is_on(planting, foot) and each != planting {
      newcomer_keeps_rotation(
        history_of(plantings, foot),
        occupant_of(planting),
        planting.bed,
        each.sow_week,
      )
    }
  }
}

pub proof fn fit_keeps_sound(request: Request, layout: [[Planting]], planting: Planting) {
  require is_sound(request, layout), fits(request, layout, planting)
  claim is_sound(request, with_planting(layout, planting))

  fit_keeps_bed_sound(request, layout[planting.bed], planting)
}
