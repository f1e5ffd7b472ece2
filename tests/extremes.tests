// Plans valid requests whose numbers, and whose caller's answers, are at the ends of their ranges.
// The proofs are about calls that return, so they wouldn't notice an overflow or a bad index.

import random
import /beds { plan }
import /src/crops { Crops, Growth, Occupant, Sowing }
import /src/planting { Planting }
import /src/request { Demand, Lot, Request, max_number }

const amounts: List<Int> = [1, 2, 3, max_number / 2, max_number - 1, max_number]
const demanded: List<Int> = [0, 1, 7, max_number, Int.max_value() - 1, Int.max_value()]
const crop_ids: List<Int> = [Int.min_value(), 0, Int.max_value()]

fn pick(edit rng: random.Rng, choices: [Int]) -> Int { choices[rng.below(choices.size)] }

data ExtremeCaller { seed: u32 }

// The same question always gets the same numbers.
fn ExtremeCaller.dice(self, sowing: Sowing, detail: Int) -> random.Rng {
  crop = crop_ids.find(sowing.crop) else panic("the library asked about a crop of its own")
  random.new(@seed +% u32.wrap(((sowing.week * 31 + detail) * 5 + sowing.bed) * 3 + crop))
}

ExtremeCaller is Crops {
  fn growth(self, sowing: Sowing) -> Growth? {
    var rng = @dice(sowing, 0)
    weeks_left = max_number - sowing.week
    weeks_to_harvest = pick(edit rng, [0, 0, 1, 2, weeks_left - 1])
    most = weeks_left - weeks_to_harvest
    Growth { weeks_to_harvest, harvest_weeks: min(pick(edit rng, amounts), most) }
  }

  fn yield_per_foot(self, sowing: Sowing, week: Int) -> Int {
    var rng = @dice(sowing, week + 1)
    if rng.below(6) == 0 { 0 } else { pick(edit rng, amounts) }
  }

  fn suits(self, sowing: Sowing, history: [Occupant]) -> Bool {
    var rng = @dice(sowing, history.size + 10)
    rng.below(6) > 0
  }
}

fn extreme_request(seed: u32) -> Request {
  var rng = random.new(seed)
  weeks = 1 + rng.below(4)
  bed_feet = List.filled_by(rng.below(4), _ => pick(edit rng, amounts))
  demands = crop_ids[..rng.below(4)].map(crop => {
    weekly = List.filled_by(weeks, _ => pick(edit rng, demanded))
    Demand { crop, value: pick(edit rng, amounts), weekly }
  })

  var planted = List<Planting>()
  for bed, feet in bed_feet { planted.append(extreme_plantings(edit rng, bed, feet)) }

  min_feet = pick(edit rng, [1, 1, 2, max_number / 2, max_number])
  (this_week, beam_width) = (rng.below(weeks), pick(edit rng, [1, 2, 5]))
  Request { weeks, this_week, bed_feet, planted, demands, min_feet, beam_width }
}

// Some of the spells from the earliest week to the latest are planted.
fn extreme_plantings(edit rng: random.Rng, bed: Int, feet: Int) -> List<Planting> {
  ends = [-max_number, 1 - max_number, pick(edit rng, [-1, 0, 1]), 3, max_number - 1, max_number]
  var plantings = List<Planting>()
  for at in 1..ends.size {
    if rng.below(2) == 0 { continue }
    (sow_week, clear_week) = (ends[at - 1], ends[at])
    from_foot = pick(edit rng, [0, feet / 2, feet - 1])
    to_foot = pick(edit rng, [from_foot + 1, feet])
    (crop, harvest_week) = (pick(edit rng, crop_ids), pick(edit rng, [sow_week, clear_week]))
    plantings.push(Planting { crop, bed, from_foot, to_foot, sow_week, harvest_week, clear_week })
  }

  plantings
}

test "extreme numbers get a plan, and the same one each time" (seed: u32, variation: u32) {
  with Crops = ExtremeCaller { seed: seed ^ variation } {
    request = extreme_request(seed)
    made = plan(request)
    expect made.beds.size == request.bed_feet.size
    expect plan(request) == made
  }
}

test "extreme stores get a plan, whose shortfalls are exact" (seed: u32, variation: u32) {
  var request = extreme_request(seed), rng = random.new(variation)
  numbers = amounts + [0]
  for edit demand in request.demands {
    demand.keep_weeks = pick(edit rng, numbers)
    demand.opening_store = List.filled_by(rng.below(4), _ => {
      Lot { amount: pick(edit rng, numbers), last_good_week: pick(edit rng, numbers) }
    })
  }

  with Crops = ExtremeCaller { seed: seed ^ variation } {
    made = plan(request)
    for at, demand in request.demands {
      for week, wanted in demand.weekly {
        short = made.shortfalls.filter(each => each.crop == demand.crop and each.week == week)
        expect short.sum(each => each.amount) == wanted - made.stores[at].weeks[week].used
      }
    }

    expect plan(request) == made
  }
}
