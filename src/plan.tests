import ./job { Step }
import ./helpers { begun, coat, done_coat, job_of, sand, short_days, with_pause }

// Returns when each task starts, if the rooms are taken in this order.
fn starts(job: Job, order: [Size]) -> List<Int> {
  shifts = short_days(9)
  var plan = Plan.new(job, shifts, 0)
  for room in order { expect plan.add(room) }
  expect plan.is_complete()
  plan.tasks.map(task => Int(task.time.start))
}

test "a step starts the minute that the coat before it is dry" {
  expect starts(job_of([[coat(2, 3), sand(1)]]), [0, 0]) == [0, 5]
}

test "the night counts as drying time" {
  expect starts(job_of([[coat(2, 22), sand(1)]]), [0, 0]) == [0, 24]
  expect starts(job_of([[coat(2, 23), sand(1)]]), [0, 0]) == [0, 25]
}

test "a coat that takes two days dries from its last minute" {
  expect starts(job_of([[coat(10, 3), sand(1)]]), [0, 0]) == [0, 29]
}

test "sanding waits for an adjoining room, and not for the room beyond it" {
  job = job_of([[sand(1)], [coat(1, 3)], [coat(1, 50)]], [each((0, 1), (1, 0)), (1, 2)])
  expect starts(job, [2, 1, 0]) == [0, 1, 5]
}

test "a coat doesn't wait for an adjoining room" {
  expect starts(job_of([[coat(1, 9)], [coat(1, 9)]], [(0, 1)]), [0, 1]) == [0, 1]
}

test "a step that doesn't fit in the shifts isn't added" {
  job = job_of([[sand(9)]])
  shifts = short_days(1)
  var plan = Plan.new(job, shifts, 0)
  expect not plan.add(0)
  expect plan.tasks.is_empty() and not plan.is_complete()
}

test "a done coat isn't planned, and holds up its room even under one that's dry" {
  expect starts(job_of([[done_coat(5), done_coat(each(-1, 2)), coat(1, 1)]]), [0]) == [5]
}

test "a done coat holds up sanding next door, though its room has no work left" {
  job = job_of([[done_coat(5)], [coat(1, 0), sand(1)], [sand(1)]], [(0, 1), (1, 2)])
  expect starts(job, [2, 1, 1]) == [0, 1, 5]
}

fn can_begin_in(job: Job, room: Size) -> Bool {
  shifts = short_days(9)
  var plan = Plan.new(job, shifts, 0)
  plan.add(room)
}

test "nobody sands next to a begun coat until it's finished and dry" {
  job = job_of([[done_coat(3), begun(coat(1, 2))], [sand(1)]], [(0, 1)])
  expect not can_begin_in(job, 1)
  expect starts(job, [0, 1]) == [3, 6]
}

test "the first begun coat that's ready comes before any other step" {
  coats: List<Step> = [begun(coat(1, 1))]
  job = job_of([[begun(sand(1))], [done_coat(1)] + coats, coats, coats])
  expect [0, 1, 2, 3].map(room => can_begin_in(job, room)) == [false, true, true, false]
  expect starts(job, [2, 1, 3, 0]) == [0, 1, 2, 3]
}

test "a coat waits for the morning, unless it ends in time or may be left for the night" {
  expect starts(job_of([[sand(5), with_pause(coat(4, 0), 15)]]), [0, 0]) == [0, 24]
  expect starts(job_of([[sand(5), with_pause(coat(4, 0), 16)]]), [0, 0]) == [0, 5]
  expect starts(job_of([[sand(5), with_pause(coat(3, 0), 0)]]), [0, 0]) == [0, 5]
}

test "a coat that no day is long enough for isn't added, unless it's begun" {
  long = with_pause(coat(9, 0), 15)
  expect not can_begin_in(job_of([[long]]), 0)
  expect starts(job_of([[begun(long)]]), [0]) == [0]
}
