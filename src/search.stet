// Looks for a short plan. Plan keeps the rules, so all that's decided here is the order of rooms.
import ./booking
import ./job { Job }
import ./plan { Plan }
import ./rules
import ./units { Span, Time }

// Plans as a foreman would by eye. Whenever the crew is free, it goes to the room that's ready and
// has the most labor and drying still ahead of it. Returns none if the shifts run out.
pub fn first_plan(job: Job, shifts: [Span]) -> Plan? {
  claim if result is some(plan) { rules.no_step_left_out(plan.job, plan.tasks) }

  var plan = Plan.new(job, shifts, (try shifts.first()).start)
  var ahead = job.rooms.map(room => room.steps.sum(step => step.labor + step.drying()))
  while not plan.is_complete() {
    room = (try openings(plan).min_by(opening => (opening.start, -ahead[opening.room]))).room
    step = job.rooms[room].steps[plan.steps_done(room)]
    ahead[room] -= step.labor + step.drying()
    if not plan.add(room) { return none }
  }

  plan
}

data Opening { room: Size, start: Time }

// Returns the rooms that the crew could go to next, and when it could start in each.
fn openings(plan: Plan) -> List<Opening> {
  var found = List<Opening>()
  for room in 0..plan.job.rooms.size {
    if not plan.has_work_in(room) { continue }
    if booking.earliest_start(plan.shifts, plan.ready_at(room)) is some(start) {
      found.push(Opening { room, start })
    }
  }

  found
}
