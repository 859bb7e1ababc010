// Picks the crew's next room. Rooms whose next steps are alike wait in one queue, and it's seldom
// necessary to look far down it.
import ./booking
import ./job { Job, Room }
import ./plan { Plan }
import ./units { Labor, Minutes, Time }

// Steps of one kind fit the same parts of the day, and are equally far from the end of their rooms.
data Kind { labor: Labor, pause: Minutes?, steps_after: Size }

fn kind_of(room: Room, step: Size) -> Kind {
  Kind {
    labor: room.steps[step].labor,
    pause: room.steps[step].longest_stop(),
    steps_after: room.steps.size - step - 1,
  }
}

// `ahead` is the labor and drying that the room has left.
data Entry { room: Size, ahead: Int }

// The room with the most ahead of it comes first.
fn Entry.rank(self) -> (Int, Size) { (-@ahead, @room) }

// No room in the queue can start before `soonest`, even if it's dry.
data Queue { entries: List<Entry>, soonest: Time? = none }

data Choice { entry: Entry, start: Time }

// Returns the first of the rooms that can start earliest.
fn Queue.choice(edit self, kind: Kind, plan: Plan) -> Choice? {
  soonest = if @soonest is some(known) and known >= plan.end {
    known
  } else {
    try kind.earliest_start(plan, plan.end)
  }

  @soonest = soonest
  var first_free: Time? = none
  for entry in @entries {
    free = plan.free_at(entry.room) else continue
    if free <= soonest { return Choice { entry, start: soonest } }
    first_free = min(free, first_free else free)
  }

  start = try kind.earliest_start(plan, try first_free)
  entry = try @entries.first_where(it => plan.free_at(it.room) is some(free) and free <= start)
  Choice { entry, start }
}

fn Kind.earliest_start(self, plan: Plan, ready: Time) -> Time? {
  pause = @pause else return booking.earliest_start(plan.shifts, ready)
  booking.earliest_start_to_finish(plan.shifts, ready, @labor, pause)
}

// Has each room that has work left in a plan.
pub type Queues { by_kind: Map<Kind, Queue> }

pub fn Queues.new(job: Job) -> Queues {
  var queues = Queues { by_kind: Map() }
  for number, room in job.rooms {
    ahead = room.steps_left().sum(step => step.labor + step.drying())
    queues.join(room, room.done_count(), Entry { room: number, ahead })
  }

  queues
}

fn Queues.join(edit self, room: Room, step: Size, entry: Entry) {
  if step == room.steps.size { return }
  edit entries = @by_kind.get_or_insert(kind_of(room, step), Queue { entries: [] }).entries
  entries.insert(entries.partition_point(other => other.rank() < entry.rank()), entry)
}

// Moves the room of the plan's last task to the queue for its next step.
pub fn Queues.follow(edit self, plan: Plan) {
  task = plan.tasks.last() else panic("a step was just added")
  room = plan.job.rooms[task.room]
  step = room.steps[task.step]
  kind = kind_of(room, task.step)

  edit entries = @by_kind[kind].entries
  at = entries.find_where(entry => entry.room == task.room) else panic("the room was in its queue")
  ahead = entries.remove(at).ahead - step.labor - step.drying()
  if entries.is_empty() { @by_kind.swap_remove(kind) }
  @join(room, task.step + 1, Entry { room: task.room, ahead })
}

// Returns the room that can start earliest, or none if the shifts have run out.
pub fn Queues.next(edit self, plan: Plan) -> Size? {
  var choices = List<Choice>()
  for kind, edit queue in @by_kind {
    if queue.choice(kind, plan) is some(choice) { choices.push(choice) }
  }

  choices.min_by(choice => (choice.start, choice.entry.rank()))?.entry.room
}
