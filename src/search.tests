import ./job { Step }
import ./helpers { begun, coat, done_coat, job_of, sand, short_days, with_pause }

type SmallLabor = Int where 1 <= it <= 10
type SmallDrying = Int where 0 <= it <= 40
type SmallStep = coat(SmallLabor, SmallDrying) | sand(SmallLabor)
type SmallRoom = List<SmallStep> where 1 <= it.size <= 3

// When each coat that was done before a room's other steps is dry.
type SmallTime = Int where -10 <= it <= 40
type DoneCoats = List<SmallTime> where it.size <= 2

// A night is 16 minutes long.
type SmallPause = Int where 14 <= it <= 17

// Three rooms in a ring, with or without each door.
data SmallJob {
  rooms: [SmallRoom; 3],
  doors: [Bool; 3],
  done: [DoneCoats; 3] = [[], [], []],
  is_begun: [Bool; 3] = [false; 3],               // for the first step that isn't done
  pauses: [SmallPause?; 3] = [none, none, none],  // for each room's coats
}

fn SmallJob.job(self) -> Job {
  var doors = List<(Size, Size)>()
  for room, has_door in @doors {
    if has_door { doors.push((room, (room + 1) % 3)) }
  }

  job_of(List.filled_by(3, room => @steps(room)), doors)
}

fn SmallJob.steps(self, room: Int) -> List<Step> {
  var left = @rooms[room].map(step => match step {
    :coat(labor, drying) => Step { ..coat(labor, drying), pause: @pauses[room] }
    :sand(labor) => sand(labor)
  })

  if @is_begun[room] { left[0] = begun(left[0]) }
  @done[room].map(dry_at => done_coat(dry_at)) + left
}

// `next` counts each room's steps from the start on.
fn SmallJob.has_begun_coat(self, room: Int, next: [Int; 3]) -> Bool {
  @is_begun[room] and next[room] == 0 and @rooms[room][0] is :coat(_, _)
}

fn SmallJob.must_end_by_night(self, room: Int, step: Int) -> Bool {
  @rooms[room][step] is :coat(_, _)
    and not (@is_begun[room] and step == 0)
    and @pauses[room] is some(pause)
    and pause < 16
}

fn SmallJob.has_a_plan(self) -> Bool {
  for room, steps in @rooms {
    for at, step in steps {
      if step is :coat(labor, _) and labor > 8 and @must_end_by_night(room, at) { return false }
    }
  }

  true
}

fn SmallJob.due_room(self, next: [Int; 3], wet_until: [Int; 3], minute: Int) -> Int? {
  [0, 1, 2].find_where(room => @has_begun_coat(room, next) and wet_until[room] <= minute)
}

fn SmallJob.wet_until(self) -> [Int; 3] {
  var latest = [0; 3]
  for room, coats in @done { latest[room] = coats.max() else 0 }
  latest
}

fn SmallJob.adjoins(self, a: Int, b: Int) -> Bool {
  (b == (a + 1) % 3 and @doors[a]) or (a == (b + 1) % 3 and @doors[b])
}

// Walks the site each minute as an inspector would, with none of the planner's code or rules.
fn inspect(small: SmallJob, plan: Plan) {
  var next = [0; 3], worked = [0; 3], wet_until = small.wet_until()
  for minute in 0..plan.end {
    busy = plan.tasks.filter(task => task.time.stints.any(it => it.start <= minute < it.end))
    due = small.due_room(next, wet_until, minute)
    if busy.is_empty() {
      expect due is none or minute % 24 >= 8
      continue
    }

    expect busy.size == 1 and minute % 24 < 8

    room = busy[0].room
    expect busy[0].step == small.done[room].size + next[room]
    if worked[room] == 0 { expect wet_until[room] <= minute and (due else room) == room }
    worked[room] += 1
    needed = match small.rooms[room][next[room]] {
      :coat(labor, drying) => {
        wet_until[room] = minute + 1 + drying
        labor
      }
      :sand(labor) => {
        for other in 0..3 {
          if other == room or small.adjoins(room, other) {
            expect wet_until[other] <= minute and not small.has_begun_coat(other, next)
          }
        }

        labor
      }
    }

    if worked[room] == needed {
      worked[room] = 0
      next[room] += 1
    } else if minute % 24 == 7 {
      expect not small.must_end_by_night(room, next[room])
    }
  }

  for room, steps in small.rooms { expect next[room] == steps.size }
}

test "the first plan passes inspection" (small: SmallJob) {
  job = small.job()
  shifts = short_days(50)
  if not small.has_a_plan() {
    expect first_plan(job, shifts) is none
    return
  }

  inspect(small, try first_plan(job, shifts))
}

test "each step of the first plan is the earliest of all, in the room with the most ahead" (
  small: SmallJob,
) {
  job = small.job()
  shifts = short_days(50)
  first = first_plan(job, shifts) else return
  var plan = Plan.new(job, shifts, 0)
  for task in first.tasks {
    wanted = try openings(plan).min_by(opening => {
      left = job.rooms[opening.room].steps[plan.steps_done(opening.room)..]
      (opening.start, -left.sum(step => step.labor + step.drying()))
    })

    expect task.room == next_room(plan, wanted.room)
    expect plan.add(task.room)
  }
}

test "any habits give a plan that passes inspection" (small: SmallJob, habit_seed: u64) {
  job = small.job()
  shifts = short_days(50)
  var rng = random.new(habit_seed), drawn = habits.long_coats_first(job, 1.0), looks = 0
  for _ in 0..5 { drawn.vary(edit rng) }
  plan = plan_by(job, shifts, drawn, edit looks)
  expect (plan is not none) == small.has_a_plan()
  if plan is some(found) { inspect(small, found) }
}

test "the short plan passes inspection, and ends no later than the first" (small: SmallJob) {
  job = small.job()
  shifts = short_days(50)
  if not small.has_a_plan() {
    expect short_plan(job, shifts) is none
    return
  }

  plan = try short_plan(job, shifts)
  inspect(small, plan)
  expect plan.end <= (try first_plan(job, shifts)).end
}

// Tries every order of the steps that are left, a minute at a time, and returns the earliest end.
fn earliest_end(small: SmallJob, next: [Int; 3], wet_until: [Int; 3], now: Int) -> Int {
  var ends = List<Int>()
  for room in 0..3 {
    step = small.rooms[room].get(next[room]) else continue
    (labor, drying) = match step {
      :coat(labor, drying) => (labor, drying)
      :sand(labor) => (labor, 0)
    }

    if step is :sand(_)
        and [0, 1, 2].any(
          other => small.adjoins(room, other) and small.has_begun_coat(other, next)
        ) {
      continue
    }

    var minute = now, worked = 0, is_allowed = true
    while worked < labor {
      is_blocked = [0, 1, 2].any(other => {
        minute < wet_until[other]
          and (other == room or (step is :sand(_) and small.adjoins(room, other)))
      })

      if minute % 24 < 8 and worked == 0 and small.due_room(next, wet_until, minute) is some(due) {
        if due != room { is_allowed = false }
      }

      is_too_late = small.must_end_by_night(room, next[room]) and minute % 24 + labor - worked > 8
      if minute % 24 < 8 and not is_blocked and not is_too_late { worked += 1 }
      minute += 1
    }

    if not is_allowed { continue }
    var later_next = next, later_wet_until = wet_until
    later_next[room] += 1
    later_wet_until[room] = minute + drying
    ends.push(earliest_end(small, later_next, later_wet_until, minute))
  }

  ends.min() else now
}

fn two_coats(edit rng: Rng) -> SmallRoom {
  var steps = List<SmallStep>()
  for _ in 0..2 { steps.push(:coat(rng.between(1, 5), rng.between(0, 30))) }
  steps.push(:sand(rng.between(1, 5)))
  steps
}

// The search doesn't promise the best plan, so these jobs are fixed and not generated. `vary` is
// called for each room of each.
fn sixty_jobs(job_seed: Int, vary: fn(edit SmallJob, Int, edit Rng)) -> List<SmallJob> {
  var rng = random.new(job_seed), jobs = List<SmallJob>()
  for _ in 0..60 {
    rooms = [two_coats(edit rng), two_coats(edit rng), two_coats(edit rng)]
    var small = SmallJob { rooms, doors: [rng.chance(0.5), rng.chance(0.5), rng.chance(0.5)] }
    for room in 0..3 { vary(edit small, room, edit rng) }
    jobs.push(small)
  }

  jobs
}

// Returns how many of the first plans weren't the best.
fn expect_best_plans(jobs: [SmallJob]) -> Int {
  shifts = short_days(50)
  var improved = 0
  for small in jobs {
    job = small.job()
    best = earliest_end(small, [0; 3], small.wet_until(), 0)
    expect short_plan(job, shifts)?.end == best
    if first_plan(job, shifts) is some(first) and first.end > best { improved += 1 }
  }

  improved
}

test "on 60 small jobs the search finds the best plan, which the first often isn't" {
  set_time_limit(120s)
  improved = expect_best_plans(sixty_jobs(7, (edit _small, _room, edit _rng) => {}))
  expect improved >= 20
}

test "on 60 small jobs that are under way, the search finds the best plan for what's left" {
  set_time_limit(120s)
  jobs = sixty_jobs(8, (edit small, room, edit rng) => {
    if rng.chance(0.5) { small.done[room] = [rng.between(0, 30)] }
    small.is_begun[room] = rng.chance(0.5)
  })

  _ = expect_best_plans(jobs)
}

test "on 60 small jobs with coats that can't be left overnight, the search finds the best plan" {
  set_time_limit(120s)
  jobs = sixty_jobs(9, (edit small, room, edit rng) => {
    if rng.chance(0.7) { small.pauses[room] = 15 }
    if rng.chance(0.3) { small.done[room] = [rng.between(0, 30)] }
    small.is_begun[room] = rng.chance(0.3)
  })

  _ = expect_best_plans(jobs)
}

test "a begun coat doesn't wait behind a coat that's put off until morning" {
  job = job_of([[sand(5), with_pause(coat(4, 0), 0)], [done_coat(6), begun(coat(1, 0))]])
  shifts = short_days(9)
  plan = try lay_out(job, shifts, [0, 0, 1])
  expect plan.tasks.map(task => (task.room, task.time.start)) == [(0, 0), (1, 6), (0, 24)]
}

test "the crew may wait for a begun coat, if another step would hold that up for too long" {
  job = job_of([[sand(8)], [done_coat(1), begun(coat(1, 30)), sand(1)]])
  shifts = short_days(9)
  expect order_of(try first_plan(job, shifts)) == [0, 1, 1]
  expect order_of(try short_plan(job, shifts)) == [1, 0, 1]
}

test "the room with the most ahead of it goes first, and the others fill its wait" {
  job = job_of([[coat(1, 1), sand(1)], [coat(1, 5), sand(1)]])
  shifts = short_days(1)
  plan = try first_plan(job, shifts)
  expect plan.tasks.map(task => (task.room, task.time.start)) == [(1, 0), (0, 1), (0, 3), (1, 6)]
}

test "work that's ready moves into a wait" {
  job = job_of([[coat(1, 30), sand(1)], [coat(1, 1), sand(1)]])
  shifts = short_days(3)
  plan = fill_waits(try lay_out(job, shifts, [0, 0, 1, 1]), effort.unlimited)
  expect plan.tasks.map(task => (task.room, task.time.start)) == [(0, 0), (1, 1), (1, 3), (0, 31)]
}

test "a wait stays once the allowance for filling is spent" {
  job = job_of([[coat(1, 30), sand(1)], [coat(1, 1), sand(1)]])
  shifts = short_days(3)
  expect order_of(fill_waits(try lay_out(job, shifts, [0, 0, 1, 1]), each(0, 1))) == [0, 0, 1, 1]
}

test "a wait stays if filling it would make the job end later" {
  // A coat in the second room would hold up the sanding next door, and the long coat after that.
  job = job_of([[coat(1, 2), sand(1), coat(1, 40), sand(1)], [coat(1, 30)]], [(0, 1)])
  shifts = short_days(9)
  plan = fill_waits(try lay_out(job, shifts, [0, 0, 0, 1, 0]), effort.unlimited)
  expect order_of(plan) == [0, 0, 0, 1, 0]
}

test "there's no plan if the shifts run out" {
  expect short_plan(job_of([[coat(1, 24), sand(1)]]), short_days(each(0, 1))) is none
}

test "work that's done doesn't count as ahead of a room" {
  job = job_of([[Step { ..coat(9, 99), state: :done(0) }, sand(1)], [sand(2)]])
  shifts = short_days(1)
  expect order_of(try first_plan(job, shifts)) == [1, 0]
}
