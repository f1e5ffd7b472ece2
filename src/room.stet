// The rule that a week isn't left short while there's room for a planting that would help it.

part proofs/room

import ./bed_map { BedMap }
import ./crops { occupant_of, sowing_of }
import ./history {
  accepts, history_grows, history_has_all_on_foot, history_of, is_free, is_tidy, order_is_ignored,
  rotates,
}
import ./layout { fits, is_sound, short }
import ./loss { all_settled, has_no_room, is_settled }
import ./mapped { are_maps_of, maps_have_the_harvest, rotations_agree }
import ./needs { Need, are_the_needs }
import ./planting { Planting, are_apart, is_in_sowing_order, overlap }
import ./request { Demand, Request, is_valid }
import ./rules { is_allowed, keeps_rotation, occupies, shares_no_ground }
import ./shortfalls { picked, planned_harvest }
import ./timings { would_give }

// `together` is a bed's plantings and this new one, and it obeys rules 1, 2, 5 and 6.
pub spec fn may_join(
  request: Request,
  plantings: [Planting],
  extra: Planting,
  together: [Planting],
) -> Bool {
  extra.is_new
    and is_allowed(request, extra)
    and extra.sow_week <= extra.harvest_week
    and is_permutation(together, plantings + [extra])
    and is_in_sowing_order(together)
    and shares_no_ground(together)
    and keeps_rotation(together)
}

spec fn has_room(request: Request, beds: [BedMap], extra: Planting, together: [Planting]) -> Bool {
  beds.get(extra.bed) is some(map) and may_join(request, map.plantings, extra, together)
}

// No planting that there's room for would give any of this crop in this week.
pub spec fn cannot_be_helped(request: Request, beds: [BedMap], crop: Int, week: Int) -> Bool {
  every extra: Planting, together: List<Planting> {
    not (picked(extra, crop, week) > 0 and has_room(request, beds, extra, together))
  }
}

pub spec fn misses_no_chance(request: Request, beds: [BedMap]) -> Bool {
  every demand in request.demands {
    every week, wanted in demand.weekly {
      if wanted > max(0, planned_harvest(beds, demand.crop, week)) {
        cannot_be_helped(request, beds, demand.crop, week)
      }
    }
  }
}
