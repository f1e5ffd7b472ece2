// The rule that a week isn't left short while there's room for a planting that would help it.

part proofs/room

import ./bed_map { BedMap }
import ./crops { occupant_of, sowing_of, yields_of }
import ./harvests { planned_pickings }
import ./history { accepts, history_has_all_on_foot, history_of, is_tidy, order_is_ignored }
import ./layout { fits, is_sound, pickings, picks_amounts }
import ./loss { all_settled }
import ./mapped { are_maps_of, maps_have_the_pickings, rotations_agree }
import ./needs { Need, are_the_needs }
import ./planting { Planting, is_in_sowing_order, overlap }
import ./request { Demand, Request, is_valid }
import ./rules { is_allowed, keeps_rotation, occupies, shares_no_ground }
import ./stock { are_amounts, help_needs_a_wanted_picking, helps, one_foot_helps }
import ./timings { could_help, timing_has_yields }

// `together` is a bed's plantings and this new one, which is allowed there, shares no ground with
// them, and keeps the rotation.
pub spec fn may_be_sown_among(
  request: Request,
  plantings: [Planting],
  extra: Planting,
  together: [Planting],
) -> Bool {
  extra.is_new
    and is_allowed(request, extra)
    and extra.sow_week <= extra.harvest_week
    and is_permutation(together, plantings + [extra])
    and is_in_sowing_order(together)
    and shares_no_ground(together)
    and keeps_rotation(together)
}

spec fn has_room(request: Request, beds: [BedMap], extra: Planting, together: [Planting]) -> Bool {
  beds.get(extra.bed) is some(map) and may_be_sown_among(request, map.plantings, extra, together)
}

// This many more feet of the planting's sowing would make a week of the plan less short.
pub spec fn would_help(
  beds: [BedMap],
  planting: Planting,
  feet: Int,
  demand: Demand,
  week: Int,
) -> Bool {
  yields = yields_of(planting, demand.weekly.size)
  planting.crop == demand.crop and helps(demand, planned_pickings(beds, demand), yields, feet, week)
}

// No planting that there's room for would make any week less short.
pub spec fn misses_no_chance(request: Request, beds: [BedMap]) -> Bool {
  every demand in request.demands {
    every week in 0..request.weeks {
      every extra: Planting, together: List<Planting> {
        not (would_help(beds, extra, extra.to_foot - extra.from_foot, demand, week)
          and has_room(request, beds, extra, together))
      }
    }
  }
}
