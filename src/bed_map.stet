// What grows where in one bed, week by week.

import ./planting { Planting, are_apart, in_bed, lists_bed }
import ./request { Request }
import ./rules { occupies }

pub data Stretch {
  from_foot: Int,
  to_foot: Int,

  // A position in the map's `plantings`, or none for bare ground.
  planting: Size?,
}

pub data BedMap {
  // All of the bed's plantings, old and new, in the order that they're sown. An unbroken row of
  // one new sowing is one planting.
  plantings: List<Planting>,

  // For each week of the season, the stretches from one end of the bed to the other.
  weeks: List<List<Stretch>>,
}

// The stretches run end to end, from foot 0 to this foot, and bare ground isn't split.
spec fn run_to(stretches: [Stretch], foot: Int) -> Bool {
  foot == (stretches.last()?.to_foot else 0) and every at, stretch in stretches {
    stretch.from_foot < stretch.to_foot
      and if at == 0 {
        stretch.from_foot == 0
      } else {
        stretch.from_foot == stretches[at - 1].to_foot
          and (stretch.planting is not none or stretches[at - 1].planting is not none)
      }
  }
}

// The stretch is all of a planting that stands in this week, or else has nothing on it.
spec fn is_true(stretch: Stretch, plantings: [Planting], week: Int) -> Bool {
  if stretch.planting is some(at) {
    plantings.get(at) is some(planting)
      and planting.sow_week <= week < planting.clear_week
      and (stretch.from_foot, stretch.to_foot) == (planting.from_foot, planting.to_foot)
  } else {
    every planting in plantings {
      every foot in stretch.from_foot..stretch.to_foot { not occupies(planting, foot, week) }
    }
  }
}

spec fn draw_week(stretches: [Stretch], plantings: [Planting], feet: Int, week: Int) -> Bool {
  shows_all = every at, planting in plantings {
    not planting.sow_week <= week < planting.clear_week
      or any stretch in stretches { stretch.planting == at }
  }

  run_to(stretches, feet)
    and shows_all
    and every stretch in stretches { is_true(stretch, plantings, week) }
}

// Each week of the season shows the whole bed, with every planting on its own feet.
pub spec fn BedMap.is_drawn_right(self, feet: Int, weeks: Int) -> Bool {
  @weeks.size == weeks
    and every week, stretches in @weeks { draw_week(stretches, @plantings, feet, week) }
}

// The plantings are inside one bed of this length, and none overlap.
pub spec fn can_be_drawn(plantings: [Planting], feet: Int) -> Bool {
  feet > 0 and are_apart(plantings) and every planting in plantings {
    planting.bed == plantings[0].bed and 0 <= planting.from_foot < planting.to_foot <= feet
  }
}

// Maps each of the request's beds, with what's already planted and what's added.
pub fn map_beds(request: Request, added: [Planting]) -> List<BedMap> {
  claim result.size == request.bed_feet.size
  claim every bed, map in result { lists_bed(map.plantings, request.given() + added, bed) }
  claim every bed, map in result {
    if can_be_drawn(map.plantings, request.bed_feet[bed]) {
      map.is_drawn_right(request.bed_feet[bed], request.weeks)
    }
  }

  plantings = request.plantings_with(added)
  var maps = List<BedMap>()
  for bed, feet in request.bed_feet {
    maps.push(BedMap.new(in_bed(plantings, bed), feet, request.weeks))
  }

  maps
}

pub fn BedMap.new(take plantings: List<Planting>, feet: Int, weeks: Int) -> BedMap {
  claim result.plantings == old plantings
  claim if can_be_drawn(old plantings, feet) { result.is_drawn_right(feet, weeks) }

  along_bed =
    List.filled_by(plantings.size, at => Size(at)).sorted_by(at => plantings[at].from_foot)
  rows = List.filled_by(weeks, week => stretches_in(week, plantings, along_bed, feet))
  BedMap { plantings, weeks: rows }
}

// It has the position of each planting once, from one end of the bed to the other.
spec fn is_along_bed(positions: [Size], plantings: [Planting]) -> Bool {
  (every at in positions { at < plantings.size })
    and (every at in 0..plantings.size {
      any position in positions { position == at }
    })
    and every later in 0..positions.size {
      every earlier in 0..later {
        positions[earlier] != positions[later]
          and plantings[positions[earlier]].from_foot <= plantings[positions[later]].from_foot
      }
    }
}

fn stretches_in(week: Int, plantings: [Planting], along_bed: [Size], feet: Int) -> List<Stretch> {
  spec is_sane = can_be_drawn(plantings, feet) and is_along_bed(along_bed, plantings)

  claim if is_sane { draw_week(result, plantings, feet, week) }

  var stretches = List<Stretch>(), foot = 0
  for done, at in along_bed {
    invariant if is_sane {
      0 <= foot <= feet
        and run_to(stretches, foot)
        and (stretches.size == 0 or stretches[stretches.size - 1].planting is not none)
        and every stretch in stretches { is_true(stretch, plantings, week) }
    }

    invariant if is_sane {
      every place, other in along_bed {
        if plantings[other].sow_week <= week < plantings[other].clear_week {
          if place < done {
            plantings[other].to_foot <= foot
              and any stretch in stretches { stretch.planting == other }
          } else {
            foot <= plantings[other].from_foot
          }
        }
      }
    }

    planting = plantings[at]
    if not planting.stands_in(week) { continue }
    if foot < planting.from_foot { stretches.push(bare(foot, planting.from_foot)) }
    stretches.push(Stretch {
      from_foot: planting.from_foot,
      to_foot: planting.to_foot,
      planting: at,
    })

    foot = planting.to_foot
  }

  if foot < feet { stretches.push(bare(foot, feet)) }
  stretches
}

fn bare(from_foot: Int, to_foot: Int) -> Stretch { Stretch { from_foot, to_foot, planting: none } }
