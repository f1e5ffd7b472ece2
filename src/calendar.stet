// The season's jobs, in the order to do them.

import ./bed_map { BedMap }
import ./crops { BadAnswer, harvest_of }
import ./planting { Planting }

// A week's jobs come in this order, so ground is cleared before it's sown again.
pub type Action = clear | sow | harvest

pub data Job {
  week: Int,
  action: Action,
  planting: Planting,

  // How much there is to pick from the whole planting. It's 0 for the other actions.
  amount: Int = 0,
}

// Lists the jobs that fall in the season, by week, action, bed and foot.
pub fn list_jobs(beds: [BedMap], weeks: Int) -> List<Job> fails BadAnswer {
  var jobs = List<Job>()
  for bed in beds {
    for planting in bed.plantings { jobs.append(jobs_for(planting, weeks)) }
  }

  jobs.sorted_by(job => (job.week, Int(job.action), job.planting.bed, job.planting.from_foot))
}

fn jobs_for(planting: Planting, weeks: Int) -> List<Job> fails BadAnswer {
  var jobs = [
    Job { week: planting.sow_week, action: :sow, planting },
    Job { week: planting.clear_week, action: :clear, planting },
  ].filter(job => 0 <= job.week < weeks)

  for week in max(planting.harvest_week, 0)..min(planting.clear_week, weeks) {
    amount = harvest_of(planting, week)
    if amount > 0 { jobs.push(Job { week, action: :harvest, planting, amount }) }
  }

  jobs
}
