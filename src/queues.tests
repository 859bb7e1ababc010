import ./helpers { coat, done_coat, job_of, sand, short_days, with_pause }
import ./job { Job }

// Returns each task's room and start, if the crew has this one habit for a step of the first room.
fn visits(job: Job, step: Size, habit: Habit) -> List<(Size, Int)> {
  shifts = short_days(9)
  var habits = Habits.new()
  habits.set(kind_of(job.rooms[0], step), habit)
  var plan = Plan.new(job, shifts, 0)
  var queues = Queues.new(plan, habits, WorkClock.new(shifts))
  while queues.next(plan) is some(room) {
    expect plan.add(room)
    queues.follow(plan)
  }

  plan.tasks.map(task => (task.room, Int(task.time.start)))
}

test "the crew waits for a step only within its patience" {
  job = job_of([[done_coat(2), with_pause(coat(6, 0), 0)], [sand(3)]])
  expect visits(job, 1, Habit { patience: 1.5 }) == [(1, 0), (0, 24)]
  expect visits(job, 1, Habit { patience: 2.5 }) == [(0, 2), (1, 24)]
}

test "a night takes no patience, and work that fits in the wait is done first" {
  job = job_of([[done_coat(7), with_pause(coat(8, 0), 0)], [sand(9)], [sand(8)]])
  expect visits(job, 1, Habit { patience: 8.5 }) == [(2, 0), (0, 24), (1, 48)]
}

test "a habit holds once a batch of rooms is at its step, and until they're done" {
  job = job_of(List.filled(4, [coat(1, 0), sand(1)]))
  expect visits(job, 1, Habit { patience: 0.5, batch: 2 }).map(visit => visit.0)
    == [0, 1, 0, 1, 2, 3, 2, 3]
}
