// New plantings that could help a short week by taking in the bare ground beside them.

part proofs/lengthen

import ./bed_map { BedMap }
import ./crops { BadAnswer, is_wrong, occupant_of, yields_of }
import ./draft { Draft }
import ./harvests { picked }
import ./history {
  accepts, history_has_all_on_foot, history_of, is_tidy, newcomer_keeps_rotation, order_is_ignored,
  rotates, with_occupant,
}
import ./layout {
  are_new, belongs, harvest, is_sound, is_sound_bed, layout_of, pickings, picks_amounts, short,
}
import ./loss { loss, more_harvest_loses_less, shortage }
import ./mapped { are_maps_of, maps_have_the_pickings }
import ./needless { striking_takes_one_harvest }
import ./needs { Need, are_the_needs }
import ./planting { Planting, overlap }
import ./request { Demand, Request, is_valid }
import ./room { every_foot_accepts, help_is_offered, may_be_sown_among, would_help }
import ./rules { is_on }
import ./stock { are_amounts, are_lacking, helps, longer_lacks_no_more, one_foot_helps, plus }
import ./supply { growth_is_counted }

// `longer` is the same sowing, on the same feet and some more.
spec fn is_lengthened(planting: Planting, longer: Planting) -> Bool {
  longer == Planting { ..planting, from_foot: longer.from_foot, to_foot: longer.to_foot }
    and longer.from_foot <= planting.from_foot
    and planting.to_foot <= longer.to_foot
    and longer != planting
}

spec fn extra_feet(planting: Planting, longer: Planting) -> Int {
  (longer.to_foot - longer.from_foot) - (planting.to_foot - planting.from_foot)
}

// Any longer, and it would leave its bed, share ground with another planting or break the rotation.
spec fn is_at_full_length(request: Request, bed: [Planting], planting: Planting) -> Bool {
  others = bed.filter(each => each != planting)
  every longer: Planting, together: List<Planting> {
    not (is_lengthened(planting, longer) and may_be_sown_among(request, others, longer, together))
  }
}

// No new planting has room to be longer, if any more feet of it would make a week less short.
pub spec fn misses_no_length(request: Request, beds: [BedMap]) -> Bool {
  every demand in request.demands {
    every week in 0..request.weeks {
      every map in beds {
        every planting in map.plantings {
          every feet: Int {
            if planting.is_new and feet > 0 and would_help(beds, planting, feet, demand, week) {
              is_at_full_length(request, map.plantings, planting)
            }
          }
        }
      }
    }
  }
}

// The foot is in the planting's bed, and is free and suitable for it.
spec fn could_cover(request: Request, bed: [Planting], planting: Planting, foot: Int) -> Bool {
  0 <= foot < (request.bed_feet.get(planting.bed) else 0)
    and accepts(history_of(bed, foot), occupant_of(planting), planting.bed)
}

spec fn may_lengthen(
  request: Request,
  bed: [Planting],
  planting: Planting,
  longer: Planting,
) -> Bool {
  is_lengthened(planting, longer)
    and belongs(request, longer)
    and every foot in longer.from_foot..longer.to_foot {
      is_on(planting, foot) or could_cover(request, bed, planting, foot)
    }
}

pub spec fn is_hemmed_in(request: Request, bed: [Planting], planting: Planting) -> Bool {
  not could_cover(request, bed, planting, planting.from_foot - 1)
    and not could_cover(request, bed, planting, planting.to_foot)
}

spec fn more_would_help(
  layout: [[Planting]],
  planting: Planting,
  feet: Int,
  demand: Demand,
) -> Bool {
  opaque
  yields = yields_of(planting, demand.weekly.size)
  any week in 0..demand.weekly.size { helps(demand, pickings(layout, demand), yields, feet, week) }
}

// Its yields are in range, and one more foot of it wouldn't help any week.
pub spec fn is_long_enough(request: Request, layout: [[Planting]], planting: Planting) -> Bool {
  every demand in request.demands {
    if demand.crop == planting.crop {
      are_amounts(yields_of(planting, demand.weekly.size))
        and not more_would_help(layout, planting, 1, demand)
    }
  }
}

// Each of these plantings that could help a short week is hemmed in.
pub spec fn are_hemmed_in(request: Request, layout: [[Planting]], plantings: [Planting]) -> Bool {
  every planting in plantings {
    is_long_enough(request, layout, planting)
      or is_hemmed_in(request, layout.get(planting.bed) else [], planting)
  }
}

// `longer` makes some week less short, and never gives less.
spec fn gains(
  request: Request,
  layout: [[Planting]],
  planting: Planting,
  longer: Planting,
) -> Bool {
  any demand in request.demands {
    demand.crop == planting.crop
      and are_amounts(yields_of(planting, demand.weekly.size))
      and more_would_help(layout, planting, extra_feet(planting, longer), demand)
  }
}

pub spec fn replaced(plantings: [Planting], planting: Planting, longer: Planting) -> [Planting] {
  plantings.filter(each => each != planting) + [longer]
}

pub data Lengthening { planting: Planting, longer: Planting }

spec fn Lengthening.is_worthwhile(
  self,
  request: Request,
  layout: [[Planting]],
  added: [Planting],
) -> Bool {
  bed = layout.get(@planting.bed) else return false
  added.has(@planting)
    and may_lengthen(request, bed, @planting, @longer)
    and gains(request, layout, @planting, @longer)
}

// Finds which of the draft's new plantings would meet the most value by being longer, if any would.
pub fn find_lengthening(request: Request, draft: Draft, added: [Planting]) -> Lengthening?
    fails BadAnswer {
  spec layout = draft.layout()
  spec is_sane = is_valid(request) and draft.is_sound(request) and are_new(request, added)

  claim if succeeds and is_sane {
    if result is some(found) {
      found.is_worthwhile(request, layout, added)
    } else {
      are_hemmed_in(request, layout, added)
    }
  }

  claim if is_sane and fails answer { is_wrong(request, answer) }

  var best: Lengthening? = none, most: i128 = 0
  for at, planting in added {
    invariant most >= 0
    invariant if is_sane {
      if best is some(found) {
        found.is_worthwhile(request, layout, added)
      } else {
        most == 0 and are_hemmed_in(request, layout, added[..at])
      }
    }

    longer = draft.grounds[planting.bed].lengthened(planting)
    if longer == planting { continue }
    value = value_gained(request, draft, planting, longer)
    if value > most {
      best = Lengthening { planting, longer }
      most = value
    }
  }

  best
}

fn value_gained(request: Request, draft: Draft, planting: Planting, longer: Planting) -> i128
    fails BadAnswer {
  spec is_sane = is_valid(request)
    and draft.describes(request)
    and belongs(request, planting)
    and is_lengthened(planting, longer)

  claim if succeeds and is_sane and result > 0 { gains(request, draft.layout(), planting, longer) }
  claim if succeeds and is_sane and result <= 0 {
    is_long_enough(request, draft.layout(), planting)
  }

  claim if is_sane and fails answer { is_wrong(request, answer) }

  at = request.demands.find_where(each => each.crop == planting.crop)
    else panic("a new planting is for a demand")
  demand = request.demands[at]
  supply = draft.supplies[at]

  // The extra feet give the same wherever they are.
  feet = (longer.to_foot - longer.from_foot) - (planting.to_foot - planting.from_foot)
  var fuller = copy supply.value
  fuller.add(Planting { ..planting, from_foot: 0, to_foot: feet })

  units = total_fall(supply.unmet, fuller.unmet)
  proof if is_sane {
    extra = Planting { ..planting, from_foot: 0, to_foot: feet }
    growth_is_counted(supply, fuller, extra, demand, pickings(draft.layout(), demand))
    fall_shows_help(draft.layout(), planting, feet, demand, supply.unmet, fuller.unmet)
  }

  units * demand.value
}

fn total_fall(before: [Int], after: [Int]) -> i128 {
  claim if after.size == before.size
      and every week in 0..before.size { after[week] <= before[week] } {
    (result > 0) == (after != before)
  }

  var units: i128 = 0
  for week, unmet in before {
    invariant if after.size == before.size
        and every each in 0..before.size { after[each] <= before[each] } {
      units >= 0 and (units == 0) == every done in 0..week { after[done] == before[done] }
    }

    units += unmet - after[week]
  }

  units
}
