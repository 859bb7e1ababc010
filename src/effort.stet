// How much work the search may do. Work is counted and not timed, so that a job gets the same plan
// on any machine. A change to any of these numbers can change that plan.
import ./calendar { minutes_per_day }
import ./job { Job }
import ./plan { Plan }
import ./units { Time }

// All work is counted in looks. One is about the time that it takes to look at a room or a door.
pub type Looks = Int

// Laying out a step, and finding a queue's place in the shifts, take about this long.
const looks_per_step: Looks = 8
pub const looks_per_queue: Looks = 16

// Each stage of the search has its own allowance, so a job with more stages takes longer. README.md
// has the times that they come to. Annealing's is spread over its usual number of rounds.
const annealing_allowance: Looks = 320_000_000
pub const habits_allowance: Looks = 320_000_000

// Filling the waits only puts the last touches to a plan, so it gets far less.
pub const filling_allowance: Looks = 40_000_000

pub const unlimited: Looks = Int.max_value()

// This did best on made-up houses of 4 to 16 rooms.
pub const usual_rounds = 6

// A small job has only so many orders and habits, so it stops before its allowance is spent. Each
// change to an order picks two of its steps, and each new habit is drawn for one.
const orders_per_pair_of_steps = 100
const habits_per_step = 50

// Returns how many orders to try in a round of annealing.
pub fn orders_per_round(plan: Plan) -> Int {
  steps = plan.tasks.size
  affordable = annealing_allowance / usual_rounds / of_laying_out(plan)
  min(affordable, orders_per_pair_of_steps * steps * steps)
}

pub fn max_habits_to_try(job: Job) -> Int { habits_per_step * job.step_count() }

// Returns the work of laying out one order of this plan's steps. That's a step's worth for each of
// them and one for the empty plan, and the other looks are rounded down to whole steps.
pub fn of_laying_out(plan: Plan) -> Looks {
  steps = plan.tasks.size
  done = plan.job.step_count() - steps
  doors = plan.job.neighbors.sum(list => list.size)
  other_looks = done + plan.shifts.size + doors + looks_at_begun_coats(plan)
  looks_per_step * (1 + steps + other_looks / looks_per_step)
}

// A begun coat may be looked at for each step that comes before it.
fn looks_at_begun_coats(plan: Plan) -> Looks {
  var looks = 0
  for position, task in plan.tasks {
    if plan.job.rooms[task.room].steps[task.step].is_begun_coat() { looks += position }
  }

  looks
}

// Returns the work of finding when each room could start next, which is a step's worth for each.
// A start is found by walking the shifts, and days off can put it years away, so each week until
// then costs as much again.
pub fn of_finding_starts(plan: Plan, starts: [Time]) -> Looks {
  weeks_walked = starts.sum(start => (start - plan.end) / (7 * minutes_per_day))
  looks_per_step * (plan.job.rooms.size + weeks_walked)
}
