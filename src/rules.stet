// What a plan has to be, in the words of the spec. Only claims use these rules.
import ./booking { Booking, has_no_stop_over, is_in_a_shift, minutes_in }
import ./job { Job, Room }
import ./units { Span }

// One step of one room, and when it's done.
pub data Task { room: Size, step: Size, time: Booking }

pub spec fn is_of_job(job: Job, task: Task) -> Bool {
  task.room < job.rooms.size and task.step < job.rooms[task.room].steps.size
}

spec fn is_sanding(job: Job, task: Task) -> Bool {
  is_of_job(job, task) and job.rooms[task.room].steps[task.step].work is :sand
}

// A coat is wet from its first minute until its drying time has passed after its last.
pub spec fn dry_at(job: Job, task: Task) -> Int {
  if is_of_job(job, task) and job.rooms[task.room].steps[task.step].work is :coat(_, drying) {
    task.time.end + drying
  } else {
    task.time.end
  }
}

spec fn share_air(job: Job, a: Size, b: Size) -> Bool {
  a == b
    or (a < job.neighbors.size and job.neighbors[a].has(b))
    or (b < job.neighbors.size and job.neighbors[b].has(a))
}

pub spec fn no_dust_on_wet_compound(job: Job, tasks: [Task]) -> Bool {
  every sanding in tasks {
    every coat in tasks {
      if is_sanding(job, sanding)
          and not is_sanding(job, coat)
          and share_air(job, sanding.room, coat.room) {
        sanding.time.end <= coat.time.start or dry_at(job, coat) <= sanding.time.start
      }
    }
  }
}

pub spec fn coats_dry_before_later_steps(job: Job, tasks: [Task]) -> Bool {
  every earlier in tasks {
    every later in tasks {
      if earlier.room == later.room and earlier.step < later.step {
        dry_at(job, earlier) <= later.time.start
      }
    }
  }
}

pub spec fn one_task_at_a_time(tasks: [Task]) -> Bool {
  every j in 0..tasks.size {
    every i in 0..j { tasks[i].time.end <= tasks[j].time.start }
  }
}

pub spec fn only_in_working_hours(shifts: [Span], tasks: [Task]) -> Bool {
  every task in tasks {
    every stint in task.time.stints { is_in_a_shift(stint, shifts) }
  }
}

pub spec fn tasks_get_their_labor(job: Job, tasks: [Task]) -> Bool {
  every task in tasks {
    is_of_job(job, task)
      and minutes_in(task.time.stints) == job.rooms[task.room].steps[task.step].labor
  }
}

// The harm: a coat's edge dries while it's left partway, and the join shows.
pub spec fn no_coat_left_too_long(job: Job, tasks: [Task]) -> Bool {
  every task in tasks {
    if is_of_job(job, task)
        and not is_begun_coat(job, task.room, task.step)
        and job.rooms[task.room].steps[task.step].work is not :sand
        and job.rooms[task.room].steps[task.step].pause is some(pause) {
      has_no_stop_over(task.time.stints, pause)
    }
  }
}

pub spec fn no_step_twice(tasks: [Task]) -> Bool {
  every j in 0..tasks.size {
    every i in 0..j {
      tasks[i].room != tasks[j].room or tasks[i].step != tasks[j].step
    }
  }
}

pub spec fn has_step(tasks: [Task], room: Int, step: Int) -> Bool {
  any task in tasks { task.room == room and task.step == step }
}

pub spec fn is_done(job: Job, room: Int, step: Int) -> Bool {
  0 <= room < job.rooms.size and job.rooms[room].steps.get(step)?.state is some(:done(_))
}

pub spec fn no_step_left_out(job: Job, tasks: [Task]) -> Bool {
  every room in 0..job.rooms.size {
    every step in 0..job.rooms[room].steps.size {
      is_done(job, room, step) or has_step(tasks, room, step)
    }
  }
}

pub spec fn no_done_step_planned(job: Job, tasks: [Task]) -> Bool {
  every task in tasks { not is_done(job, task.room, task.step) }
}

pub spec fn done_coats_are_dry(room: Room, time: Int) -> Bool {
  every step in room.steps {
    if step.state is :done(dry_at) { dry_at <= time }
  }
}

pub spec fn no_harm_to_done_coats(job: Job, tasks: [Task]) -> Bool {
  every task in tasks {
    every room in 0..job.rooms.size {
      if task.room == room or (is_sanding(job, task) and share_air(job, task.room, room)) {
        done_coats_are_dry(job.rooms[room], task.time.start)
      }
    }
  }
}

pub spec fn is_begun_coat(job: Job, room: Int, step: Int) -> Bool {
  0 <= room < job.rooms.size
    and job.rooms[room].steps.get(step) is some(found)
    and found.state is :begun
    and found.work is not :sand
}

spec fn is_finished_by(tasks: [Task], room: Int, step: Int, time: Int) -> Bool {
  any task in tasks {
    task.room == room and task.step == step and task.time.end <= time
  }
}

spec fn is_dry_by(job: Job, tasks: [Task], room: Int, step: Int, time: Int) -> Bool {
  any task in tasks {
    task.room == room and task.step == step and dry_at(job, task) <= time
  }
}

// A begun coat is wet from before the start, so sanding can't get in ahead of it.
pub spec fn no_dust_on_begun_coats(job: Job, tasks: [Task]) -> Bool {
  every sanding in tasks {
    every room in 0..job.rooms.size {
      every step in 0..job.rooms[room].steps.size {
        if is_sanding(job, sanding)
            and share_air(job, sanding.room, room)
            and is_begun_coat(job, room, step) {
          is_dry_by(job, tasks, room, step, sanding.time.start)
        }
      }
    }
  }
}

// Once a begun coat's room is dry, only one that's earlier in the file may start ahead of it.
pub spec fn begun_coats_come_first(job: Job, tasks: [Task]) -> Bool {
  every task in tasks {
    every room in 0..job.rooms.size {
      every step in 0..job.rooms[room].steps.size {
        if is_begun_coat(job, room, step) and done_coats_are_dry(job.rooms[room], task.time.start) {
          is_finished_by(tasks, room, step, task.time.start)
            or (is_begun_coat(job, task.room, task.step) and task.room <= room)
        }
      }
    }
  }
}
