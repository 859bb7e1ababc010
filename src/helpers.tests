// Small jobs for the tests. Their minutes are few, so that a test can look at each one.
import ./job { Job, Room, Step }
import ./units { Labor, Minutes, Span }

pub fn coat(labor: Labor, drying: Minutes) -> Step { Step { work: :coat("mud", drying), labor } }

pub fn sand(labor: Labor) -> Step { Step { work: :sand, labor } }

pub fn job_of(rooms: [List<Step>], doors: [(Size, Size)] = []) -> Job {
  var job = Job.new(rooms.map(steps => Room { name: "room", steps }))
  for (a, b) in doors { job.adjoin(a, b) }
  job
}

// A day is 24 minutes long, and the crew works the first 8.
pub fn short_days(count: Size) -> List<Span> {
  List.filled_by(count, day => Span { start: day * 24, end: day * 24 + 8 })
}
