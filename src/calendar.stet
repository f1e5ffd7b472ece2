// The season's jobs, in the order to do them.

import ./bed_map { BedMap }
import ./crops { BadAnswer, blames, harvest_of }
import ./harvests { blames_a_bed, picked, planned_harvest }
import ./history { is_tidy }
import ./planting { Planting, overlap }

// A week's jobs come in this order, so ground is cleared before it's sown again.
pub type Action = clear | sow | harvest

pub data Job {
  week: Int,
  action: Action,
  planting: Planting,

  // How much there is to pick from the whole planting. It's 0 for the other actions.
  amount: Int = 0,
}

// The job is in the season, in the right week for its planting, and has the right amount.
pub spec fn is_due(job: Job, weeks: Int) -> Bool {
  0 <= job.week < weeks and match job.action {
    :clear => job.week == job.planting.clear_week and job.amount == 0
    :sow => job.week == job.planting.sow_week and job.amount == 0
    :harvest => job.amount == picked(job.planting, job.planting.crop, job.week) and job.amount > 0
  }
}

spec fn has_job(jobs: [Job], week: Int, action: Action, planting: Planting) -> Bool {
  any job in jobs {
    job.week == week and job.action == action and job.planting == planting
  }
}

// The planting's sowing, its clearing and each picking are there, if they fall in the season.
pub spec fn has_jobs_of(jobs: [Job], planting: Planting, weeks: Int) -> Bool {
  every week in 0..weeks {
    (week != planting.clear_week or has_job(jobs, week, :clear, planting))
      and (week != planting.sow_week or has_job(jobs, week, :sow, planting))
      and (picked(planting, planting.crop, week) <= 0 or has_job(jobs, week, :harvest, planting))
  }
}

// All that the calendar says to pick of a crop in a week.
pub spec fn listed_harvest(jobs: [Job], crop: Int, week: Int) -> Int {
  jobs.sum(job => amount_of(job, crop, week))
}

spec fn amount_of(job: Job, crop: Int, week: Int) -> Int {
  if job.planting.crop == crop and job.week == week { job.amount } else { 0 }
}

// Each week's pickings add up to what the plantings give, and none is negative.
pub spec fn lists_harvest_of(jobs: [Job], beds: [BedMap], weeks: Int) -> Bool {
  jobs.all(job => job.amount >= 0) and every crop: Int {
    every week in 0..weeks {
      listed_harvest(jobs, crop, week) == planned_harvest(beds, crop, week)
    }
  }
}

spec fn place_of(job: Job) -> (Int, Int, Int, Int) {
  step = match job.action {
    :clear => 0
    :sow => 1
    :harvest => 2
  }

  (job.week, step, job.planting.bed, job.planting.from_foot)
}

// The order is strict, so no job is there twice.
pub spec fn is_in_working_order(jobs: [Job]) -> Bool {
  every later in 0..jobs.size {
    every earlier in 0..later { place_of(jobs[earlier]) < place_of(jobs[later]) }
  }
}

// Lists the jobs that fall in the season, by week, action, bed and foot.
pub fn list_jobs(beds: [BedMap], weeks: Int) -> List<Job> fails BadAnswer {
  spec is_sane = every bed, map in beds {
    is_tidy(map.plantings, bed) and map.plantings.all(each => each.sow_week <= each.harvest_week)
  }

  claim if succeeds {
    every job in result {
      is_due(job, weeks) and any map in beds { map.plantings.has(job.planting) }
    }
  }

  claim if succeeds {
    every map in beds {
      every planting in map.plantings { has_jobs_of(result, planting, weeks) }
    }
  }

  claim if succeeds and is_sane { is_in_working_order(result) }
  claim if succeeds and is_sane { lists_harvest_of(result, beds, weeks) }

  claim if fails answer {
    any week in 0..weeks { blames_a_bed(answer, beds, week) }
  }

  var jobs = List<Job>()
  for bed, map in beds {
    invariant every job in jobs {
      is_due(job, weeks) and any done in beds[..bed] { done.plantings.has(job.planting) }
    }

    invariant every done in beds[..bed] {
      every planting in done.plantings { has_jobs_of(jobs, planting, weeks) }
    }

    invariant if is_sane { jobs.all_distinct(place_of) }
    invariant if is_sane { lists_harvest_of(jobs, beds[..bed], weeks) }

    for at, planting in map.plantings {
      invariant every job in jobs {
        is_due(job, weeks)
          and (map.plantings[..at].has(job.planting)
            or any done in beds[..bed] { done.plantings.has(job.planting) })
      }

      invariant every done in beds[..bed] {
        every each in done.plantings { has_jobs_of(jobs, each, weeks) }
      }

      invariant every each in map.plantings[..at] { has_jobs_of(jobs, each, weeks) }
      invariant if is_sane { jobs.all_distinct(place_of) }
      invariant if is_sane {
        every crop: Int {
          every week in 0..weeks {
            listed_harvest(jobs, crop, week)
              == planned_harvest(beds[..bed], crop, week)
                + map.plantings[..at].sum(each => picked(each, crop, week))
          }
        }
      }

      prove if is_sane {
        every job in jobs {
          not overlap(job.planting, planting)
            and job.planting.from_foot < job.planting.to_foot
            and job.planting.sow_week < job.planting.clear_week
            and job.planting.sow_week <= job.planting.harvest_week
        }
      }

      jobs.append(jobs_for(planting, weeks))
    }
  }

  jobs.sorted_by(job => (job.week, Int(job.action), job.planting.bed, job.planting.from_foot))
}

// How much of a crop a season's calendar picks in each week.
pub fn add_up_pickings(jobs: [Job], crop: Int, weeks: Size) -> List<i128> {
  claim result.size == weeks
  claim every week, amount in result { amount == listed_harvest(jobs, crop, week) }

  var amounts = List.filled(weeks, i128(0))
  for job in jobs {
    if job.planting.crop == crop { amounts[job.week] += job.amount }
  }

  amounts
}

fn jobs_for(planting: Planting, weeks: Int) -> List<Job> fails BadAnswer {
  claim if succeeds {
    every job in result { is_due(job, weeks) and job.planting == planting }
  }

  claim if succeeds {
    has_jobs_of(result, planting, weeks) and result.all_distinct(place_of)
  }

  claim if succeeds and planting.from_foot < planting.to_foot {
    every crop: Int {
      every week in 0..weeks {
        listed_harvest(result, crop, week) == picked(planting, crop, week)
      }
    }
  }

  claim if fails answer {
    any week in 0..weeks { blames(answer, planting, week) }
  }

  var jobs = [
    Job { week: planting.sow_week, action: :sow, planting },
    Job { week: planting.clear_week, action: :clear, planting },
  ].filter(job => 0 <= job.week < weeks)

  for week in max(planting.harvest_week, 0)..min(planting.clear_week, weeks) {
    invariant every job in jobs {
      is_due(job, weeks)
        and job.planting == planting
        and (job.action != :harvest or job.week < week)
    }

    invariant every other in 0..weeks {
      (other != planting.clear_week or has_job(jobs, other, :clear, planting))
        and (other != planting.sow_week or has_job(jobs, other, :sow, planting))
        and (other >= week
          or picked(planting, planting.crop, other) <= 0
          or has_job(jobs, other, :harvest, planting))
    }

    invariant if planting.from_foot < planting.to_foot {
      every crop: Int {
        every other in 0..weeks {
          listed_harvest(jobs, crop, other)
            == if other < week { picked(planting, crop, other) } else { 0 }
        }
      }
    }

    amount = harvest_of(planting, week)
    if amount > 0 { jobs.push(Job { week, action: :harvest, planting, amount }) }
  }

  jobs
}
