// Looks for a short plan. Plan keeps the rules, so all that's decided here is the order of rooms.
import random { Rng }
import ./booking
import ./effort { Looks }
import ./habits { Habits }
import ./job { Job }
import ./plan { Plan }
import ./queues { Queues }
import ./rules
import ./units { Span, Time, are_in_order }
import ./work_clock { WorkClock }

// The seed is fixed, so that a job always gets the same plan.
const seed = 1

// The heat is a share of a step's labor. This did best on made-up houses of 4 to 16 rooms.
const heat_per_step = 0.3

// How much of its own labor a coat with a pause is worth waiting for. The first only breaks ties.
const likely_shares = [0.001, 0.25, 1.0]

// What the search does for each sort of job. It anneals the first plan for `rounds`, and then fills
// its waits for up to `filling`. Pauses change that in three ways.
// - A coat with a pause may fit only part of the day. Keeping that part for it takes the same
//   choice every day, which small changes to one order don't add up to. So habits are tried too.
// - The crew may wait every day while most rooms are ready, which is too many moves to try. Other
//   jobs have few such waits, so all of theirs are tried.
// - With many steps, rounds after the first gain far less than the same time spent on habits.
table Strategy      | rounds: Int         | filling: Looks           | tries_habits: Bool {
  no_pauses         | effort.usual_rounds | effort.unlimited         | false
  pauses            | effort.usual_rounds | effort.filling_allowance | true
  large_with_pauses | 1                   | effort.filling_allowance | true
}

const steps_in_a_large_job = 1000

// Habits settle most of a plan's order, so annealing has little left to do.
const rounds_after_habits = 1

fn strategy_for(first: Plan) -> Strategy {
  if not first.job.has_pauses() { return :no_pauses }
  if first.tasks.size < steps_in_a_large_job { :pauses } else { :large_with_pauses }
}

spec fn is_whole_plan(plan: Plan, job: Job, shifts: [Span]) -> Bool {
  identical(plan.job, job) and plan.shifts == shifts and rules.no_step_left_out(job, plan.tasks)
}

// Returns the shortest plan that it finds, or none if its first try doesn't fit in the shifts.
pub fn short_plan(job: Job, shifts: [Span]) -> Plan? {
  proved require are_in_order(shifts)
  claim if result is some(plan) { is_whole_plan(plan, job, shifts) }

  var rng = random.new(seed)
  first = try first_plan(job, shifts)
  strategy = strategy_for(first)
  best = improve(first, strategy.rounds, strategy.filling, edit rng)
  if not strategy.tries_habits or never_waits(best) { return best }

  by_habit = plan_by_best_habits(job, shifts, edit rng) else return best
  other = improve(by_habit, rounds_after_habits, strategy.filling, edit rng)
  if other.end < best.end { other } else { best }
}

// Tries other orders, and then fills what waits it can.
fn improve(take first: Plan, rounds: Int, filling: Looks, edit rng: Rng) -> Plan {
  proved require rules.no_step_left_out(first.job, first.tasks)
  claim is_whole_plan(result, old first.job, old first.shifts)

  tries = effort.orders_per_round(first)
  var best = first
  for _ in 0..rounds { best = anneal(best, tries, edit rng) }

  fill_waits(best, filling)
}

// Plans as a foreman would by eye. Whenever the crew is free, it goes to the room that's ready and
// has the most labor and drying still ahead of it. Returns none if the shifts run out.
fn first_plan(job: Job, shifts: [Span]) -> Plan? {
  proved require are_in_order(shifts)
  claim if result is some(plan) { is_whole_plan(plan, job, shifts) }

  var looks = 0
  plan_by(job, shifts, Habits.new(), edit looks)
}

// Adds the work that it took to `looks`.
fn plan_by(job: Job, shifts: [Span], habits: Habits, edit looks: Looks) -> Plan? {
  from job, shifts
  proved require are_in_order(shifts)
  claim if result is some(plan) { is_whole_plan(plan, job, shifts) }

  var plan = Plan.new(job, shifts, (try shifts.first()).start)
  var queues = Queues.new(plan, habits, WorkClock.new(shifts))
  while queues.next(plan) is some(wanted) and plan.add(next_room(plan, wanted)) {
    queues.follow(plan)
  }

  looks += queues.looks + effort.of_laying_out(plan)
  if plan.is_complete() { plan } else { none }
}

// Tries a few likely habits, and then varies the best so far. Returns none if no plan by any of
// them fits in the shifts.
fn plan_by_best_habits(job: Job, shifts: [Span], edit rng: Rng) -> Plan? {
  proved require are_in_order(shifts)
  claim if result is some(plan) { is_whole_plan(plan, job, shifts) }

  var best: Plan? = none, best_habits = habits.long_coats_first(job, 0.0), looks = 0
  for attempt in 0..effort.max_habits_to_try(job) {
    var tried = copy best_habits
    if likely_shares.get(attempt) is some(share) {
      tried = habits.long_coats_first(job, share)
    } else if looks < effort.habits_allowance {
      tried.vary(edit rng)
    } else {
      break
    }

    plan = plan_by(job, shifts, tried, edit looks) else continue
    if plan.end <= (best?.end else plan.end) {
      best = plan
      best_habits = tried
    }
  }

  best
}

data Opening { room: Size, start: Time }

// Returns the rooms that the crew could go to next, and when it could start in each.
fn openings(plan: Plan) -> List<Opening> {
  var found = List<Opening>()
  for room in 0..plan.job.rooms.size {
    if not plan.has_work_in(room) { continue }
    if plan.start_in(room) is some(start) { found.push(Opening { room, start }) }
  }

  found
}

// Returns `wanted`, unless the crew can get back to a begun coat by the time that it could start
// there.
inline fn next_room(plan: Plan, wanted: Size) -> Size {
  if plan.begun.is_empty() { return wanted }
  begun = next_begun_coat(plan) else return wanted
  if plan.start_in(wanted) is some(start) and start < begun.start { wanted } else { begun.room }
}

// Returns the first begun coat that the crew can get back to. Those aren't held to a pause.
fn next_begun_coat(plan: Plan) -> Opening? {
  var start = try booking.first_working_minute(plan.shifts, plan.end)
  if plan.find_due_coat(start) is none {
    soonest = try plan.begun.filter_map(room => plan.free_at(room)).min()
    start = try booking.first_working_minute(plan.shifts, soonest)
  }

  Opening { room: plan.begun[try plan.find_due_coat(start)], start }
}

// Lays out a step for each time that a room is in `order`. A begun coat may have to come before its
// turn, and that turn is then skipped. Returns none if the shifts run out.
fn lay_out(job: Job, shifts: [Span], order: [Size]) -> Plan? {
  proved require are_in_order(shifts)
  claim if result is some(plan) { is_whole_plan(plan, job, shifts) }

  var plan = Plan.new(job, shifts, (try shifts.first()).start)
  var turns = List.filled_by(job.rooms.size, room => plan.steps_done(room))
  for room in order {
    turns[room] += 1
    while plan.steps_done(room) < turns[room] {
      if not plan.add(next_room(plan, room)) { return none }
    }
  }

  if not plan.is_complete() { panic("an order has a place for every step") }
  plan
}

fn order_of(plan: Plan) -> List<Size> { plan.tasks.map(task => task.room) }

fn never_waits(plan: Plan) -> Bool {
  WorkClock.new(plan.shifts).minutes_before(plan.end) == plan.job.labor_left()
}

// Simulated annealing: it makes small changes to the order, and at first keeps some that make the
// plan a little longer, to get out of dead ends.
fn anneal(take first: Plan, tries: Int, edit rng: Rng) -> Plan {
  proved require rules.no_step_left_out(first.job, first.tasks)
  claim is_whole_plan(result, old first.job, old first.shifts)
  claim result.end <= old first.end

  labor = first.job.labor_left()
  first_heat = heat_per_step * F64(labor) / F64(first.tasks.size)
  clock = WorkClock.new(first.shifts)
  var order = order_of(first), length = clock.minutes_before(first.end), best = first
  for left in reverse 0..tries {
    if length == labor { break }  // The crew never waits, so no plan is shorter.
    var changed = copy order
    change(edit changed, edit rng)
    plan = lay_out(best.job, best.shifts, changed) else continue
    changed_length = clock.minutes_before(plan.end)
    heat = first_heat * F64(left) / F64(tries)
    if F64(changed_length - length) > -heat * (1.0 - rng.float()).ln() { continue }
    order = changed
    length = changed_length
    if plan.end < best.end { best = plan }
  }

  best
}

// Swaps two visits, or moves one. A room's steps stay in order, since a visit does the next one.
fn change(edit order: List<Size>, edit rng: Rng) {
  from = rng.below(order.size)
  to = rng.below(order.size)
  if rng.chance(0.5) {
    order.swap(from, to)
  } else {
    room = order.remove(from)
    order.insert(to, room)
  }
}

// Annealing only cares when the job ends, so it may leave the crew waiting while a room is ready.
// This goes through the plan, and moves such work forward wherever the job then ends no later.
fn fill_waits(take first: Plan, allowance: Looks) -> Plan {
  proved require rules.no_step_left_out(first.job, first.tasks)
  claim is_whole_plan(result, old first.job, old first.shifts)
  claim result.end <= old first.end

  cost = effort.of_laying_out(first)
  var best = first, looks_left = allowance
  var so_far = Plan.new(best.job, best.shifts, best.shifts[0].start)
  for position in 0..best.tasks.size {
    if looks_left <= 0 { break }
    if booking.first_working_minute(best.shifts, so_far.end) != best.tasks[position].time.start {
      found = openings(so_far)
      looks_left -= effort.of_finding_starts(so_far, found.map(opening => opening.start))
      for opening in found.sorted_by(opening => opening.start) {
        if opening.start >= best.tasks[position].time.start or looks_left <= 0 { break }
        looks_left -= cost
        order = moved_forward(order_of(best), opening.room, position)
        if lay_out(best.job, best.shifts, order) is some(plan) and plan.end <= best.end {
          best = plan
        }
      }
    }

    if not so_far.add(best.tasks[position].room) { panic("this step fitted in the whole plan") }
  }

  best
}

// Moves the room's first visit after `position` to there.
fn moved_forward(take order: List<Size>, room: Size, position: Size) -> List<Size> {
  distance = order[position..].find(room) else panic("the room has a step left")
  _ = order.remove(position + distance)
  order.insert(position, room)
  order
}
