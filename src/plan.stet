// A plan that grows one task at a time, and can't be made to break a rule. So a search is free to
// try the rooms in any order.
import ./booking
import ./job { Job }
import ./rules { Task }
import ./units { Span, Time, are_in_order }

// This counts what was done before the start, as well as the plan's tasks.
data Progress { steps_done: Size, dry_at: Time }

pub type Plan {
  pub readonly job: read Job,
  pub readonly shifts: [Span],
  pub readonly tasks: List<Task>,
  pub readonly end: Time,          // when the crew is next free
  pub readonly begun: List<Size>,  // the rooms with a begun coat to finish, in the file's order
  progress: List<Progress>,        // for each room
}
  claim rules.no_dust_on_wet_compound(@job, @tasks)
  claim rules.coats_dry_before_later_steps(@job, @tasks)
  claim rules.one_task_at_a_time(@tasks)
  claim rules.only_in_working_hours(@shifts, @tasks)
  claim rules.tasks_get_their_labor(@job, @tasks)
  claim rules.no_coat_left_too_long(@job, @tasks)
  claim rules.no_step_twice(@tasks)
  claim rules.no_done_step_planned(@job, @tasks)
  claim rules.no_harm_to_done_coats(@job, @tasks)
  claim rules.no_dust_on_begun_coats(@job, @tasks)
  claim rules.begun_coats_come_first(@job, @tasks)

  // Booking and printing both rely on this.
  claim are_in_order(@shifts)

  // `end` and `progress` sum up the tasks.
  claim @tasks.size == 0 or @tasks[@tasks.size - 1].time.end == @end
  claim @progress.size == @job.rooms.size
  claim every task in @tasks {
    task.time.end <= @end
      and task.room < @progress.size
      and task.step < @progress[task.room].steps_done
      and rules.dry_at(@job, task) <= @progress[task.room].dry_at
  }
  claim every room in 0..@progress.size {
    every step in 0..@progress[room].steps_done {
      rules.is_done(@job, room, step) or rules.has_step(@tasks, room, step)
    }
  }

  // `progress` also sums up the steps that were done or begun at the start.
  claim every room in 0..@progress.size {
    steps = @job.rooms[room].steps
    next = @progress[room].steps_done
    rules.done_coats_are_dry(@job.rooms[room], @progress[room].dry_at)
      and not rules.is_done(@job, room, next)
      and every later in next + 1..steps.size { steps[later].state is :to_do }
  }

  // `begun` has each room whose next step is a begun coat. Only its done coats hold that up.
  claim every room in 0..@progress.size {
    rules.is_begun_coat(@job, room, @progress[room].steps_done) == @begun.has(room)
  }
  claim every j in 0..@begun.size {
    every i in 0..j { @begun[i] < @begun[j] }
  }
  claim every room in @begun {
    room < @progress.size
      and (@progress[room].dry_at <= @end
        or not rules.done_coats_are_dry(@job.rooms[room], @progress[room].dry_at - 1))
  }

pub fn Plan.new(job: Job, shifts: [Span], start: Time) -> Plan {
  proved require are_in_order(shifts)

  progress = job.rooms.map(room => {
    Progress { steps_done: room.done_count(), dry_at: room.dry_at(start) }
  })

  var begun = List<Size>(), steps_left = 0
  for room in 0..progress.size {
    if is_begun_coat(job, room, progress[room].steps_done) { begun.push(room) }
    steps_left += job.rooms[room].steps.size - progress[room].steps_done
  }

  var tasks = List<Task>()
  tasks.reserve(steps_left)
  Plan { job, shifts, tasks, end: start, begun, progress }
}

fn is_begun_coat(job: Job, room: Size, step: Size) -> Bool {
  job.rooms[room].steps.get(step) is some(found) and found.is_begun_coat()
}

pub fn Plan.steps_done(self, room: Size) -> Size { @progress[room].steps_done }

pub fn Plan.has_work_in(self, room: Size) -> Bool {
  @steps_done(room) < @job.rooms[room].steps.size
}

pub fn Plan.is_complete(self) -> Bool {
  claim if result { rules.no_step_left_out(@job, @tasks) }

  for room in 0..@job.rooms.size {
    if @has_work_in(room) { return false }
  }

  true
}

// Returns when the crew is free and the room is dry enough for its next step, which may be outside
// the hours. There's no such time yet for sanding next to a begun coat.
pub inline fn Plan.free_at(self, room: Size) -> Time? {
  require @has_work_in(room)
  claim if result is some(ready) { @is_free_at(room, ready) }

  var ready = max(@end, @progress[room].dry_at)
  if @job.rooms[room].steps[@steps_done(room)].work is :sand {
    for neighbor in @job.neighbors[room] {
      if not @begun.is_empty() and is_begun_coat(@job, neighbor, @steps_done(neighbor)) {
        return none
      }

      ready = max(ready, @progress[neighbor].dry_at)
    }
  }

  ready
}

spec fn Plan.is_free_at(self, room: Size, ready: Int) -> Bool {
  ready >= @end
    and ready >= @progress[room].dry_at
    and if @job.rooms[room].steps[@steps_done(room)].work is :sand {
      every neighbor in @job.neighbors[room] {
        ready >= @progress[neighbor].dry_at
          and not is_begun_coat(@job, neighbor, @steps_done(neighbor))
      }
    }
}

// Returns the working minute when the room's next step would start, if it were added now.
pub inline fn Plan.start_in(self, room: Size) -> Time? {
  require @has_work_in(room)
  claim if result is some(start) { @is_free_at(room, start) }
  claim if result is some(start) {
    next = @job.rooms[room].steps[@steps_done(room)]
    if next.longest_stop() is some(pause) { booking.can_finish(@shifts, start, next.labor, pause) }
  }

  step = @job.rooms[room].steps[@steps_done(room)]
  booking.earliest_start(@shifts, try @free_at(room), step.labor, step.longest_stop())
}

// Returns the position in `begun` of the coat that the crew has to go back to, if it starts a step
// at this time. That's the first whose room's earlier coats are dry.
pub fn Plan.find_due_coat(self, start: Time) -> Size? {
  @begun.find_where(room => @progress[room].dry_at <= start)
}

// Adds the room's next step after all the others, as early as the rules allow. Returns false, and
// adds nothing, if any of these is true.
// - It's a sanding, and a room next door has a begun coat to finish.
// - It's a coat that can't keep to its pause in any of the shifts that are left.
// - The shifts run out before its labor is done.
// - It would be dry only after the last Time.
// - Another room's begun coat is due by the time that it would start.
pub fn Plan.add(edit self, room: Size) -> Bool {
  require @has_work_in(room)
  claim identical(@job, old @job) and @shifts == old @shifts

  index = @steps_done(room)
  step = @job.rooms[room].steps[index]

  // With no pause, start_in would only repeat `book`'s search for a working minute, and slow it.
  soonest = if step.longest_stop() is none { @free_at(room) } else { @start_in(room) }
  ready = soonest else return false
  time = booking.book(@shifts, ready, step.labor) else return false
  dry_at = Time.of(time.end + step.drying()) else return false
  if @find_due_coat(time.start) is some(due) {
    if @begun[due] != room { return false }
    _ = @begun.remove(due)
  }

  @end = time.end
  @progress[room] = Progress { steps_done: index + 1, dry_at }
  @tasks.push(Task { room, step: index, time })
  true
}
