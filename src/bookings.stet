// The bookings that fail the rotation check, which a plan keeps but warns of.

import ./bed_map { BedMap }
import ./history { is_tidy }
import ./planting { Planting }
import ./rules { passes_alone, suits_foot }

// It's yet to be sown, and the caller refuses it after all that's sown earlier on one of its feet.
spec fn is_failing_booking(bed: [Planting], planting: Planting, this_week: Int) -> Bool {
  not planting.is_new
    and planting.sow_week >= this_week
    and any foot in planting.from_foot..planting.to_foot { not suits_foot(bed, planting, foot) }
}

// Every booking that fails is listed, and nothing else is.
pub spec fn are_the_failing_bookings(listed: [Planting], beds: [BedMap], this_week: Int) -> Bool {
  has_all = every map in beds {
    every planting in map.plantings {
      if is_failing_booking(map.plantings, planting, this_week) { listed.has(planting) }
    }
  }

  has_all and every planting in listed {
    any map in beds {
      map.plantings.has(planting) and is_failing_booking(map.plantings, planting, this_week)
    }
  }
}

spec fn place_of(planting: Planting) -> (Int, Int, Int) {
  (planting.bed, planting.sow_week, planting.from_foot)
}

// The order is strict, so none is there twice.
pub spec fn is_by_bed_week_and_foot(listed: [Planting]) -> Bool {
  every later in 0..listed.size {
    every earlier in 0..later { place_of(listed[earlier]) < place_of(listed[later]) }
  }
}

pub fn find_failing_bookings(beds: [BedMap], this_week: Int) -> List<Planting> {
  spec is_sane = every bed, map in beds { is_tidy(map.plantings, bed) }

  claim are_the_failing_bookings(result, beds, this_week)
  claim if is_sane { is_by_bed_week_and_foot(result) }

  var failing = List<Planting>()
  for map in beds { failing.append(failing_in_bed(map.plantings, this_week)) }

  failing
}

fn failing_in_bed(bed: [Planting], this_week: Int) -> List<Planting> {
  claim every each in bed {
    if is_failing_booking(bed, each, this_week) { result.has(each) }
  }

  claim every each in result { bed.has(each) and is_failing_booking(bed, each, this_week) }
  claim if is_tidy(bed, bed.first()?.bed else 0) { is_by_bed_week_and_foot(result) }

  bed
    .filter(each => not each.is_new and each.sow_week >= this_week and not passes_alone(bed, each))
    .sorted_by(each => (each.sow_week, each.from_foot))
}
