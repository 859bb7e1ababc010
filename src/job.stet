// The rooms to finish, the steps that each needs, and which ones adjoin.
import ./units { Labor, Minutes }

// A coat's drying time is the one for its room's humidity.
pub type Work = coat(name: Text, drying: Minutes) | sand
pub data Step { work: Work, labor: Labor }

pub fn Step.drying(self) -> Minutes {
  match @work {
    :coat(_, drying) => drying
    :sand => 0
  }
}

pub data Room { name: Text, steps: List<Step> }

// A room is known by its position in `rooms`.
pub type Job { pub readonly rooms: List<Room>, pub readonly neighbors: List<List<Size>> }
  claim @neighbors.size == @rooms.size
  // Dust goes both ways through a doorway.
  claim every a in 0..@neighbors.size {
    every b in @neighbors[a] { b < @neighbors.size and @neighbors[b].has(a) }
  }

pub fn Job.new(take rooms: List<Room>) -> Job {
  Job { neighbors: List.filled(rooms.size, List<Size>()), rooms }
}

pub fn Job.adjoin(edit self, a: Size, b: Size) {
  require a < @neighbors.size and b < @neighbors.size
  claim @neighbors[a].has(b) and @neighbors[b].has(a)

  @neighbors[a].push_unique(b)
  @neighbors[b].push_unique(a)
}

pub fn Job.step_count(self) -> Int { @rooms.sum(room => room.steps.size) }

pub fn Job.labor(self) -> Int { @rooms.sum(room => room.steps.sum(step => Int(step.labor))) }

test "rooms adjoin both ways, however often it's said" {
  var job = Job.new(List.filled(3, Room { name: "", steps: [] }))
  job.adjoin(0, 1)
  job.adjoin(2, 1)
  job.adjoin(1, 0)
  expect job.neighbors == [[1], [0, 2], [1]]
}
