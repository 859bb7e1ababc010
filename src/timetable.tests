import ./helpers { coat, job_of, sand, short_days }

test "the rows are the work, and the waits between its first shift and its end" {
  job = job_of([[coat(10, 49), sand(1)]])
  shifts = short_days(9)
  var plan = Plan.new(job, shifts, 3)
  expect rows(plan).is_empty()
  expect plan.add(0) and plan.add(0)
  expect rows(plan).map(row => (row.span.start, row.span.end, row.activity)) == [
    (0, 3, :wait),
    (3, 8, :work(0, 0)),
    (24, 29, :work(0, 1)),
    (29, 32, :wait),
    (48, 56, :wait),
    (72, 78, :wait),
    (78, 79, :work(1, 0)),
  ]
}
