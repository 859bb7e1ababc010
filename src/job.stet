// The rooms to finish, the steps that each needs, and which ones adjoin.
import ./units { Labor, Minutes, Time }

// A coat's drying time is the one for its room's humidity.
pub type Work = coat(name: Text, drying: Minutes) | sand

// How far a step had got at the start. Sanding is dry as soon as it's done.
pub type State = to_do | begun | done(dry_at: Time)

// A begun step's labor is what it has left. `pause` is how long its type of coat may be left
// partway.
pub data Step { work: Work, labor: Labor, state: State = :to_do, pause: Minutes? = none }

pub fn Step.drying(self) -> Minutes {
  match @work {
    :coat(_, drying) => drying
    :sand => 0
  }
}

// Only a step that the plan starts is held to its pause.
pub fn Step.longest_stop(self) -> Minutes? {
  if @state is :to_do { @pause } else { none }
}

pub fn Step.is_begun_coat(self) -> Bool { @state is :begun and @work is :coat(_, _) }

// The steps that are done come first, and only the one after them can be begun.
pub data Room { name: Text, steps: List<Step> }
  where every at in 1..steps.size { steps[at].state is :to_do or steps[at - 1].state is :done(_) }

pub fn Room.done_count(self) -> Size {
  claim result <= @steps.size
  claim every at in 0..@steps.size { (@steps[at].state is :done(_)) == (at < result) }
  claim every at in result + 1..@steps.size { @steps[at].state is :to_do }

  @steps.find_where(step => step.state is not :done(_)) else @steps.size
}

pub fn Room.steps_left(self) -> [Step] { @steps[@done_count()..] }

// Returns when all of the coats that are done are dry, or `start` if that's later.
pub fn Room.dry_at(self, start: Time) -> Time {
  claim result == start or any step in @steps { step.state == :done(result) }
  claim every step in @steps {
    if step.state is :done(dry_at) { dry_at <= result }
  }

  var latest = start
  for step in @steps {
    if step.state is :done(dry_at) { latest = max(latest, dry_at) }
  }

  latest
}

// A room is known by its position in `rooms`.
pub type Job { pub readonly rooms: List<Room>, pub readonly neighbors: List<List<Size>> }
  claim @neighbors.size == @rooms.size
  // Dust goes both ways through a doorway.
  claim every a in 0..@neighbors.size {
    every b in @neighbors[a] { b < @neighbors.size and @neighbors[b].has(a) }
  }

pub fn Job.new(take rooms: List<Room>) -> Job {
  Job { neighbors: List.filled(rooms.size, List<Size>()), rooms }
}

pub fn Job.adjoin(edit self, a: Size, b: Size) {
  require a < @neighbors.size and b < @neighbors.size
  claim @neighbors[a].has(b) and @neighbors[b].has(a)

  @neighbors[a].push_unique(b)
  @neighbors[b].push_unique(a)
}

pub fn Job.step_count(self) -> Int { @rooms.sum(room => room.steps.size) }

pub fn Job.is_done(self) -> Bool {
  claim result == every room in @rooms {
    every step in room.steps { step.state is :done(_) }
  }

  @rooms.all(room => room.done_count() == room.steps.size)
}

// Whether any step is held to a pause.
pub fn Job.has_pauses(self) -> Bool {
  @rooms.any(room => room.steps.any(step => step.longest_stop() is not none))
}

pub fn Job.labor_left(self) -> Int {
  @rooms.sum(room => room.steps_left().sum(step => Int(step.labor)))
}

test "rooms adjoin both ways, however often it's said" {
  var job = Job.new(List.filled(3, Room { name: "", steps: [] }))
  job.adjoin(0, 1)
  job.adjoin(2, 1)
  job.adjoin(1, 0)
  expect job.neighbors == [[1], [0, 2], [1]]
}
