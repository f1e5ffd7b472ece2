// Fits successive plantings into garden beds, for a planner that's written in C.

import ./src/beam
import ./src/bed_map { BedMap, map_beds }
import ./src/bookings { are_the_failing_bookings, find_failing_bookings, is_by_bed_week_and_foot }
import ./src/calendar { Job, has_jobs_of, is_due, is_in_working_order, list_jobs }
import ./src/crops { BadAnswer, is_wrong }
import ./src/harvests { planned_pickings }
import ./src/joining { maps_cut_no_row }
import ./src/layout { layout_of }
import ./src/lengthen { misses_no_length }
import ./src/mapped { given_are_mapped_once, maps_are_sound }
import ./src/needless { has_nothing_needless }
import ./src/planting { Planting, is_in_sowing_order }
import ./src/request { BadRequest, Request, has_fault, is_valid }
import ./src/room { misses_no_chance }
import ./src/rules
import ./src/search { choose_plantings }
import ./src/shortfalls {
  Shortfall, adds_up, find_shortfalls, is_by_demand_and_week, is_of_a_demand,
}
import ./src/store_record { StoreRecord, record_stores }

pub data Plan {
  // The season's jobs, by week, action, bed and foot.
  calendar: List<Job>,

  // A map of each of the request's beds.
  beds: List<BedMap>,

  // In the order of the request's demands, and then by week.
  shortfalls: List<Shortfall>,

  // A record for each of the request's demands, whether or not its crop keeps.
  stores: List<StoreRecord>,

  // A warning of the bookings that fail the rotation check on some foot, by bed, sowing week and
  // foot. A booking is anything in `planted` that's sown in `this_week` or later.
  failing_bookings: List<Planting>,
}

pub type Problem = request(BadRequest) | answer(BadAnswer)

export fn Problem.message(self) -> Text {
  match self {
    :request(problem) => problem.message()
    :answer(problem) => problem.message()
  }
}

// Plans a season, asking the caller's `Crops` about each sowing that it considers.
export fn plan(request: Request) -> Plan fails Problem {
  // **No sharing.** No two plantings occupy the same foot of a bed in the same week.
  claim if succeeds {
    every map in result.beds { rules.shares_no_ground(map.plantings) }
  }

  claim if succeeds {
    every bed, map in result.beds { map.plantings.all(each => each.bed == bed) }
  }

  // **Rotation.** A new planting suits all of its ground, and so does whatever follows it there.
  claim if succeeds {
    every map in result.beds {
      is_in_sowing_order(map.plantings) and rules.keeps_rotation(map.plantings)
    }
  }

  // **Failing bookings.** Just the bookings that fail the rotation check are listed, each once.
  claim if succeeds {
    are_the_failing_bookings(result.failing_bookings, result.beds, request.this_week)
      and is_by_bed_week_and_foot(result.failing_bookings)
  }

  // **Nothing moves.** Each bed has a map, whose old plantings are just those that the request
  // gives it, each once and where and when it was.
  claim if succeeds {
    result.beds.size == request.bed_feet.size and every bed, map in result.beds {
      is_permutation(
        map.plantings.filter(each => not each.is_new),
        request.given().filter(each => each.bed == bed),
      )
    }
  }

  // **As asked.** Every new planting fits its bed, the season and the caller's times.
  claim if succeeds {
    every map in result.beds {
      every planting in map.plantings {
        if planting.is_new { rules.is_allowed(request, planting) }
      }
    }
  }

  // **Shortfalls.** What's reported for a week is its demand minus all that's on hand, fresh or
  // stored.
  claim if succeeds {
    every demand in request.demands {
      every week in 0..request.weeks { adds_up(result.shortfalls, demand, result.beds, week) }
    }
  }

  // Only short weeks are listed, each once and in order.
  claim if succeeds {
    is_by_demand_and_week(result.shortfalls, request.demands)
      and every shortfall in result.shortfalls { is_of_a_demand(shortfall, request.demands) }
  }

  // **Stores.** Each demand's record is what the weekly steps give for the plan's pickings.
  claim if succeeds {
    result.stores.size == request.demands.size and every at, demand in request.demands {
      result.stores[at].is_right(demand, planned_pickings(result.beds, demand))
    }
  }

  // Nothing is used before it's picked, after its last good week, or twice.
  claim if succeeds {
    every at, demand in request.demands {
      result.stores[at].uses_only_good_stock(demand, planned_pickings(result.beds, demand))
    }
  }

  // The store balances every week.
  claim if succeeds {
    every at, demand in request.demands { result.stores[at].balances(demand) }
  }

  // No week is short while any of the crop is on hand.
  claim if succeeds {
    every at, demand in request.demands { result.stores[at].holds_nothing_back(demand) }
  }

  // **Calendar.** It has each job that the plantings call for in the season, once, and no other.
  claim if succeeds {
    every map in result.beds {
      every planting in map.plantings { has_jobs_of(result.calendar, planting, request.weeks) }
    }
  }

  claim if succeeds {
    is_in_working_order(result.calendar) and every job in result.calendar {
      is_due(job, request.weeks) and any map in result.beds { map.plantings.has(job.planting) }
    }
  }

  // **Agreement.** The records pick what the calendar does.
  claim if succeeds {
    result.stores.all(record => record.agrees_with(result.calendar))
  }

  // **Maps.** Each week shows the whole bed, with just what stands there, on the right feet.
  claim if succeeds {
    every bed, feet in request.bed_feet { result.beds[bed].is_drawn_right(feet, request.weeks) }
  }

  // **No chance missed.** There's no room for one more planting that would help a short week.
  claim if succeeds { misses_no_chance(request, result.beds) }

  // Nor is there room to help one by making a new planting longer.
  claim if succeeds { misses_no_length(request, result.beds) }

  // **Nothing needless.** A week's demand or a following crop needs each new planting.
  claim if succeeds { has_nothing_needless(request.demands, result.beds) }

  // **One row, one planting.** An unbroken row of one new sowing is never cut into pieces.
  claim if succeeds {
    every map in result.beds { rules.cuts_no_row(map.plantings) }
  }

  // **Refusals.** A request is refused just if it's invalid, and for a fault that it really has.
  claim (fails :request(_)) == not is_valid(request)
  claim if fails :request(fault) { has_fault(request, fault) }

  // An answer is refused only if it's out of range, so a valid request with valid answers is
  // planned.
  claim if fails :answer(answer) { is_wrong(request, answer) }
  claim if is_valid(request) and every answer: BadAnswer { not is_wrong(request, answer) } {
    succeeds
  }

  // **It ends,** as long as the caller's functions return.
  claim terminates

  // **The checks pass.** They can only stop a caller whose answers change.
  claim beam.is_closer never returned false
  claim search.is_progress never returned false
  claim rules.may_be_added never returned false
  claim rules.has_no_collision never returned false
  claim rules.passes_rotation never returned false

  request.validate() catch problem { fail :request(problem) }
  added = choose_plantings(request) catch problem { fail :answer(problem) }
  if not added.all(planting => rules.may_be_added(request, planting)) {
    panic("a planting isn't allowed, so `growth` changed an answer")
  }

  beds = map_beds(request, added)
  proof given_are_mapped_once(request, added, beds)
  proof maps_are_sound(request, beds, layout_of(request, added))
  proof maps_cut_no_row(request, added, beds)
  if not beds.all(map => rules.has_no_collision(map.plantings)) {
    panic("two plantings collide, so the search has a bug")
  }

  if not beds.all(map => rules.passes_rotation(map.plantings)) {
    panic("the rotation is broken, so `suits` changed an answer")
  }

  calendar = list_jobs(beds, request.weeks) catch problem { fail :answer(problem) }
  stores = record_stores(request.demands, calendar, proof_only(beds))
  shortfalls = find_shortfalls(request.demands, stores, proof_only(beds))
  failing_bookings = find_failing_bookings(beds, request.this_week)
  Plan { calendar, beds, shortfalls, stores, failing_bookings }
}
