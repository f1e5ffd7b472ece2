// What grows where in one bed, week by week.

import ./planting { Planting, in_bed, lists_bed }
import ./request { Request }

pub data Stretch {
  from_foot: Int,
  to_foot: Int,

  // A position in the map's `plantings`, or none for bare ground.
  planting: Size?,
}

pub data BedMap {
  // All of the bed's plantings, old and new, in the order that they're sown.
  plantings: List<Planting>,

  // For each week of the season, the stretches from one end of the bed to the other.
  weeks: List<List<Stretch>>,
}

// Maps each of the request's beds, with what's already planted and what's added.
pub fn map_beds(request: Request, added: [Planting]) -> List<BedMap> {
  claim result.size == request.bed_feet.size
  claim every bed, map in result { lists_bed(map.plantings, request.given() + added, bed) }

  plantings = request.plantings_with(added)
  var maps = List<BedMap>()
  for bed, feet in request.bed_feet {
    maps.push(BedMap.new(in_bed(plantings, bed), feet, request.weeks))
  }

  maps
}

pub fn BedMap.new(take plantings: List<Planting>, feet: Int, weeks: Int) -> BedMap {
  claim result.plantings == old plantings

  along_bed =
    List.filled_by(plantings.size, at => Size(at)).sorted_by(at => plantings[at].from_foot)
  rows = List.filled_by(weeks, week => stretches_in(week, plantings, along_bed, feet))
  BedMap { plantings, weeks: rows }
}

fn stretches_in(week: Int, plantings: [Planting], along_bed: [Size], feet: Int) -> List<Stretch> {
  var stretches = List<Stretch>(), foot = 0
  for at in along_bed {
    planting = plantings[at]
    if not planting.stands_in(week) { continue }
    if foot < planting.from_foot { stretches.push(bare(foot, planting.from_foot)) }
    stretches.push(Stretch {
      from_foot: planting.from_foot,
      to_foot: planting.to_foot,
      planting: at,
    })

    foot = planting.to_foot
  }

  if foot < feet { stretches.push(bare(foot, feet)) }
  stretches
}

fn bare(from_foot: Int, to_foot: Int) -> Stretch { Stretch { from_foot, to_foot, planting: none } }
