// New plantings that could help a short week by taking in the bare ground beside them.

import ./bed_map { BedMap }
import ./planting { Planting }
import ./request { Request }
import ./room { may_join }
import ./shortfalls { picked }

// `longer` is the same sowing, on the same feet and some more.
spec fn is_lengthened(planting: Planting, longer: Planting) -> Bool {
  longer == Planting { ..planting, from_foot: longer.from_foot, to_foot: longer.to_foot }
    and longer.from_foot <= planting.from_foot
    and planting.to_foot <= longer.to_foot
    and longer != planting
}

// Any longer, and it would break rule 1, 2 or 5.
spec fn is_at_full_length(request: Request, bed: [Planting], planting: Planting) -> Bool {
  others = bed.filter(each => each != planting)
  every longer: Planting, together: List<Planting> {
    not (is_lengthened(planting, longer) and may_join(request, others, longer, together))
  }
}

// No new planting that gives any of this crop in this week has room to be longer.
pub spec fn cannot_be_lengthened(request: Request, beds: [BedMap], crop: Int, week: Int) -> Bool {
  every map in beds {
    every planting in map.plantings {
      if planting.is_new and picked(planting, crop, week) > 0 {
        is_at_full_length(request, map.plantings, planting)
      }
    }
  }
}
