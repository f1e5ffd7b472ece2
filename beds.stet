// Fits successive plantings into garden beds, for a planner that's written in C.

import ./src/bed_map { BedMap }
import ./src/planting { Planting, in_bed, lists_bed }
import ./src/request { BadRequest, Request }

pub data Plan {
  // A map of each of the request's beds.
  beds: List<BedMap>,
}

// Plans a season.
export fn plan(request: Request) -> Plan fails BadRequest {
  // **Nothing moves.** What's already planted is in the plan, just where and when it was.
  claim if succeeds {
    result.beds.size == request.bed_feet.size and every planting in request.planted {
      0 <= planting.bed < result.beds.size
        and result.beds[planting.bed].plantings.has(Planting { ..planting, is_new: false })
    }
  }

  request.validate()
  planted = request.planted.map(planting => Planting { ..planting, is_new: false })
  Plan { beds: map_beds(request, planted) }
}

fn map_beds(request: Request, plantings: [Planting]) -> List<BedMap> {
  claim result.size == request.bed_feet.size
  claim every bed, map in result { lists_bed(map.plantings, plantings, bed) }

  var maps = List<BedMap>()
  for bed, feet in request.bed_feet {
    invariant maps.size == bed
    invariant every done, map in maps { lists_bed(map.plantings, plantings, done) }

    maps.push(BedMap.new(in_bed(plantings, bed), feet, request.weeks))
  }

  maps
}
