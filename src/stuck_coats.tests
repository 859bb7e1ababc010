import time { Date }
import ./calendar { Hours }
import ./helpers { coat, job_of, short_days, with_pause }

test "a coat of more than two weeks' hours is allowed just if it may stop for the longest gap" {
  hours: List<Hours> = [Hours { weekday: :monday, start: 0, end: 60 }]
  calendar = Calendar { first_day: try Date.of(2027, 1, 11), hours }
  gap = 7 * 24 * 60 - 60
  expect in_ordinary_weeks(job_of([[with_pause(coat(500, 0), gap)]]), calendar) is none
  expect in_ordinary_weeks(job_of([[with_pause(coat(500, 0), gap - 1)]]), calendar)?.labor == 500
}

test "a coat isn't stuck in shifts that are too few for it anyway" {
  job = job_of([[with_pause(coat(9, 0), 0)]])
  expect in_shifts(job, short_days(1)) is none
  expect in_shifts(job, short_days(2))?.labor == 9
}
