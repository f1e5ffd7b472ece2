// A partial plan.

import ./crops { BadAnswer, harvest_of }
import ./ground { Ground }
import ./planting { Planting }
import ./request { Request }
import ./shortlist { Score }

// The drafts in a beam differ in only a few beds and crops, and share the rest.
pub type Draft {
  pub readonly grounds: List<Frozen<Ground>>,

  // The number of the last change to each bed. Two drafts with the same one have the same ground.
  pub readonly versions: List<Int>,

  // For each of the request's demands, how much is still wanted in each week.
  pub readonly unmet: List<Frozen<List<Int>>>,

  pub score: Score = Score { lost: 0, effort: 0.0 },
}

// The draft that has only what's already planted, and any new plantings that are being kept.
pub fn Draft.new(request: Request, kept: [Planting] = []) -> Draft fails BadAnswer {
  beds = request.bed_feet.size
  var draft = Draft {
    grounds: List.filled_by(beds, bed => Frozen.of(Ground.new(bed, request.bed_feet[bed]))),
    versions: List.filled(beds, 0),
    unmet: request.demands.map(demand => Frozen.of(demand.weekly)),
  }

  for planting in request.plantings_with(kept) {
    demand = request.demands.find_where(each => each.crop == planting.crop)
    draft.add(planting, demand, version: 0)
  }

  draft
}

// Adds a planting, and counts its harvest toward the demand for its crop, if there is one.
pub fn Draft.add(edit self, planting: Planting, demand: Size?, version: Int) fails BadAnswer {
  @grounds[planting.bed].edit_value(ground => ground.add(planting))
  @versions[planting.bed] = version
  if demand is some(at) {
    @unmet[at].edit_value(unmet => subtract_harvest(edit unmet, planting))
  }
}

pub fn Draft.new_plantings(self) -> List<Planting> {
  @grounds.flat_map(ground => ground.plantings.filter(planting => planting.is_new))
}

fn subtract_harvest(edit unmet: [Int], planting: Planting) fails BadAnswer {
  for week in max(planting.harvest_week, 0)..min(planting.clear_week, unmet.size) {
    unmet[week] -= min(unmet[week], harvest_of(planting, week))
  }
}
