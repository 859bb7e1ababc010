// Picks the crew's next room. Rooms whose next steps are alike wait in one queue, and it's seldom
// necessary to look far down it.
import ./booking
import ./effort { Looks }
import ./habits { Habit, Habits, Kind, kind_of }
import ./job { Room }
import ./plan { Plan }
import ./units { Labor, Time }
import ./work_clock { WorkClock }

// `ahead` is the labor and drying that the room has left.
data Entry { room: Size, ahead: Int }

// The room with the most ahead of it comes first.
fn Entry.rank(self) -> (Int, Size) { (-@ahead, @room) }

// `soonest` is when a room in the queue could start if it were dry. That holds until the crew has
// passed it.
data Queue { habit: Habit, entries: List<Entry> = [], soonest: Time = units.first_minute }

// Returns the first of the rooms that can start earliest, and when.
fn Queue.front(self, kind: Kind, plan: Plan, edit looks: Looks) -> (Entry, Time)? {
  var first_free: Time? = none
  for entry in @entries {
    looks += 1 + plan.job.neighbors[entry.room].size
    free = plan.free_at(entry.room) else continue
    if free <= @soonest { return (entry, @soonest) }
    first_free = min(free, first_free else free)
  }

  start = try booking.earliest_start(plan.shifts, try first_free, kind.labor, kind.pause)
  entry = try @entries.first_where(it => plan.free_at(it.room) is some(free) and free <= start)
  (entry, start)
}

// Has each room that has work left in a plan.
pub type Queues {
  habits: read Habits,
  by_kind: Map<Kind, Queue> = Map(),
  last_kind: Kind? = none,
  clock: WorkClock,
  pub readonly looks: Looks = 0,  // the work that picking rooms has taken so far
}

// `clock` has to be for the plan's shifts.
pub fn Queues.new(plan: Plan, habits: Habits, take clock: WorkClock) -> Queues {
  from habits, clock

  var queues = Queues { habits, clock }
  for number, room in plan.job.rooms {
    ahead = room.steps[plan.steps_done(number)..].sum(step => step.labor + step.drying())
    queues.join(room, plan.steps_done(number), Entry { room: number, ahead })
  }

  queues
}

fn Queues.join(edit self, room: Room, step: Size, entry: Entry) {
  if step == room.steps.size { return }
  kind = kind_of(room, step)
  edit entries = @by_kind.get_or_insert(kind, Queue { habit: @habits.of(kind) }).entries
  entries.insert(entries.partition_point(other => other.rank() < entry.rank()), entry)
}

// Moves the room of the plan's last task to the queue for its next step.
pub fn Queues.follow(edit self, plan: Plan) {
  task = plan.tasks.last() else panic("a step was just added")
  room = plan.job.rooms[task.room]
  step = room.steps[task.step]
  kind = kind_of(room, task.step)
  @last_kind = kind

  edit entries = @by_kind[kind].entries
  at = entries.find_where(entry => entry.room == task.room) else panic("the room was in its queue")
  ahead = entries.remove(at).ahead - step.labor - step.drying()
  if entries.is_empty() { @by_kind.swap_remove(kind) }
  @join(room, task.step + 1, Entry { room: task.room, ahead })
}

// `start` is by the work clock, so that a night isn't a wait.
data Choice { entry: Entry, start: Int, labor: Labor, patience: F64 }

fn Choice.rank(self) -> (F64, Int, (Int, Size)) { (F64(@start) - @patience, @start, @entry.rank()) }

// Returns the room that the habits favor, or none if the work or the shifts have run out.
pub fn Queues.next(edit self, plan: Plan) -> Size? {
  var choices = List<Choice>()
  for kind, edit queue in @by_kind {
    @looks += effort.looks_per_queue
    if queue.soonest <= plan.end {
      queue.soonest = try booking.earliest_start(plan.shifts, plan.end, kind.labor, kind.pause)
    }

    (entry, time) = queue.front(kind, plan, edit @looks) else continue
    start = @clock.minutes_before(time)
    has_batch = queue.entries.size >= queue.habit.batch or @last_kind == kind
    patience = if has_batch { queue.habit.patience } else { 0.0 }
    choices.push(Choice { entry, start, labor: kind.labor, patience })
  }

  // Work that can be finished while the crew would be waiting comes first.
  loop {
    best = copy (try choices.min_by(choice => choice.rank()))
    choices.retain(choice => choice.start + choice.labor <= best.start)
    if choices.is_empty() { return best.entry.room }
  }
}
