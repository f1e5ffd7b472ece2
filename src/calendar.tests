import ./crops { Crops }
import ./samples { planted }

test "the calendar has only the season's jobs, and clears ground before sowing it" {
  Crops.yield_per_foot.answer_next(2)
  last_year = planted(1, (0, 9), (-40, -30, -20))
  overwintered = planted(2, (0, 3), (-9, -1, 2))
  late = planted(3, (0, 5), (2, 3, 9))

  jobs = list_jobs([BedMap.new([last_year, overwintered, late], 9, 4)], 4)
  expect jobs.map(job => (job.week, job.action, job.planting.crop, job.amount)) == [
    (0, :harvest, 2, 6),
    (1, :harvest, 2, 6),
    (2, :clear, 2, 0),
    (2, :sow, 3, 0),
    (3, :harvest, 3, 10),
  ]
}

test "a week with nothing to pick has no harvest job" {
  Crops.yield_per_foot.answer_next(0)
  expect jobs_for(planted(1, (0, 3), (0, 1, 2)), 3).map(job => job.action) == [:sow, :clear]
}
