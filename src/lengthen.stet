// New plantings that could help a short week by taking in the bare ground beside them.

part proofs/lengthen

import ./bed_map { BedMap }
import ./crops { BadAnswer, is_wrong, occupant_of, sowing_of }
import ./draft { Draft }
import ./history {
  accepts, history_grows, history_has_all_on_foot, history_of, is_tidy, newcomer_keeps_rotation,
  order_is_ignored, rotates, with_occupant,
}
import ./layout { are_new, belongs, harvest, is_sound, is_sound_bed, layout_of, short }
import ./loss { loss, more_harvest_loses_less }
import ./mapped { are_maps_of, maps_have_the_harvest }
import ./needless { striking_takes_one_harvest }
import ./needs { Need, are_the_needs }
import ./planting { Planting, overlap }
import ./request { Demand, Request, is_valid }
import ./room { every_foot_accepts, may_join }
import ./rules { is_on }
import ./shortfalls { picked, planned_harvest }
import ./timings { would_give }

// `longer` is the same sowing, on the same feet and some more.
spec fn is_lengthened(planting: Planting, longer: Planting) -> Bool {
  longer == Planting { ..planting, from_foot: longer.from_foot, to_foot: longer.to_foot }
    and longer.from_foot <= planting.from_foot
    and planting.to_foot <= longer.to_foot
    and longer != planting
}

// Any longer, and it would break rule 1, 2 or 5.
spec fn is_at_full_length(request: Request, bed: [Planting], planting: Planting) -> Bool {
  others = bed.filter(each => each != planting)
  every longer: Planting, together: List<Planting> {
    not (is_lengthened(planting, longer) and may_join(request, others, longer, together))
  }
}

// No new planting that gives any of this crop in this week has room to be longer.
pub spec fn cannot_be_lengthened(request: Request, beds: [BedMap], crop: Int, week: Int) -> Bool {
  every map in beds {
    every planting in map.plantings {
      if planting.is_new and picked(planting, crop, week) > 0 {
        is_at_full_length(request, map.plantings, planting)
      }
    }
  }
}

pub spec fn misses_no_length(request: Request, beds: [BedMap]) -> Bool {
  every demand in request.demands {
    every week, wanted in demand.weekly {
      if wanted > max(0, planned_harvest(beds, demand.crop, week)) {
        cannot_be_lengthened(request, beds, demand.crop, week)
      }
    }
  }
}

// The foot is in the planting's bed, and is free and suitable for it.
spec fn could_cover(request: Request, bed: [Planting], planting: Planting, foot: Int) -> Bool {
  0 <= foot < (request.bed_feet.get(planting.bed) else 0)
    and accepts(history_of(bed, foot), occupant_of(planting), planting.bed)
}

spec fn may_lengthen(
  request: Request,
  bed: [Planting],
  planting: Planting,
  longer: Planting,
) -> Bool {
  is_lengthened(planting, longer)
    and belongs(request, longer)
    and every foot in longer.from_foot..longer.to_foot {
      is_on(planting, foot) or could_cover(request, bed, planting, foot)
    }
}

spec fn is_hemmed_in(request: Request, bed: [Planting], planting: Planting) -> Bool {
  not could_cover(request, bed, planting, planting.from_foot - 1)
    and not could_cover(request, bed, planting, planting.to_foot)
}

spec fn is_short(layout: [[Planting]], demand: Demand, week: Int) -> Bool {
  (demand.weekly.get(week) else 0) > 0 and short(layout, demand, week) > 0
}

// Each of these plantings that feeds a short week is hemmed in.
spec fn are_hemmed_in(request: Request, layout: [[Planting]], plantings: [Planting]) -> Bool {
  every planting in plantings {
    every demand in request.demands {
      every week in 0..request.weeks {
        if is_short(layout, demand, week) and picked(planting, demand.crop, week) > 0 {
          is_hemmed_in(request, layout.get(planting.bed) else [], planting)
        }
      }
    }
  }
}

// `longer` gives more in some short week, and never less.
spec fn gains(
  request: Request,
  layout: [[Planting]],
  planting: Planting,
  longer: Planting,
) -> Bool {
  (every demand in request.demands {
    every week in 0..request.weeks {
      picked(longer, demand.crop, week) >= picked(planting, demand.crop, week)
    }
  })
    and any demand in request.demands {
      any week in 0..request.weeks {
        is_short(layout, demand, week)
          and picked(longer, demand.crop, week) > picked(planting, demand.crop, week)
      }
    }
}

pub spec fn replaced(plantings: [Planting], planting: Planting, longer: Planting) -> [Planting] {
  plantings.filter(each => each != planting) + [longer]
}

pub data Lengthening { planting: Planting, longer: Planting }

spec fn Lengthening.is_worthwhile(
  self,
  request: Request,
  layout: [[Planting]],
  added: [Planting],
) -> Bool {
  bed = layout.get(@planting.bed) else return false
  added.has(@planting)
    and may_lengthen(request, bed, @planting, @longer)
    and gains(request, layout, @planting, @longer)
}

// Finds which of the draft's new plantings would meet the most value by being longer, if any would.
pub fn find_lengthening(request: Request, draft: Draft, added: [Planting]) -> Lengthening?
    fails BadAnswer {
  spec layout = draft.layout()
  spec is_sane = is_valid(request) and draft.is_sound(request) and are_new(request, added)

  claim if succeeds and is_sane {
    if result is some(found) {
      found.is_worthwhile(request, layout, added)
    } else {
      are_hemmed_in(request, layout, added)
    }
  }

  claim if is_sane and fails answer { is_wrong(request, answer) }

  var best: Lengthening? = none, most: i128 = 0
  for at, planting in added {
    invariant most >= 0
    invariant if is_sane {
      if best is some(found) {
        found.is_worthwhile(request, layout, added)
      } else {
        most == 0 and are_hemmed_in(request, layout, added[..at])
      }
    }

    longer = draft.grounds[planting.bed].lengthened(planting)
    if longer == planting { continue }
    value = value_gained(request, draft, planting, longer)
    if value > most {
      best = Lengthening { planting, longer }
      most = value
    }
  }

  best
}

fn value_gained(request: Request, draft: Draft, planting: Planting, longer: Planting) -> i128
    fails BadAnswer {
  spec is_sane = is_valid(request)
    and draft.describes(request)
    and belongs(request, planting)
    and is_lengthened(planting, longer)

  claim if succeeds and is_sane and result > 0 { gains(request, draft.layout(), planting, longer) }
  claim if succeeds and is_sane and result <= 0 {
    every demand in request.demands {
      every week in 0..request.weeks {
        not is_short(draft.layout(), demand, week) or picked(planting, demand.crop, week) <= 0
      }
    }
  }

  claim if is_sane and fails answer { is_wrong(request, answer) }

  at = request.demands.find_where(each => each.crop == planting.crop)
    else panic("a new planting is for a demand")
  demand = request.demands[at]
  supply = draft.supplies[at]

  // The extra feet give the same wherever they are.
  feet = (longer.to_foot - longer.from_foot) - (planting.to_foot - planting.from_foot)
  var fuller = copy supply.value
  fuller.add(Planting { ..planting, from_foot: 0, to_foot: feet })

  var units: i128 = 0
  for week, unmet in supply.unmet { units += unmet - fuller.unmet[week] }
  units * demand.value
}
