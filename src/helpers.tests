// What the modules' tests share. The jobs' minutes are few, so that a test can look at each one.
import ./job { Job, Room, Step }
import ./units { Labor, Minutes, Span, Time }

pub fn coat(labor: Labor, drying: Minutes) -> Step { Step { work: :coat("mud", drying), labor } }

pub fn sand(labor: Labor) -> Step { Step { work: :sand, labor } }

pub fn done_coat(dry_at: Time) -> Step { Step { ..coat(1, 1), state: :done(dry_at) } }

pub fn begun(step: Step) -> Step { Step { ..step, state: :begun } }

pub fn with_pause(step: Step, pause: Minutes) -> Step { Step { ..step, pause } }

pub fn job_of(rooms: [List<Step>], doors: [(Size, Size)] = []) -> Job {
  var job = Job.new(rooms.map(steps => Room { name: "room", steps }))
  for (a, b) in doors { job.adjoin(a, b) }
  job
}

// A day is 24 minutes long, and the crew works the first 8.
pub fn short_days(count: Size) -> List<Span> {
  List.filled_by(count, day => Span { start: day * 24, end: day * 24 + 8 })
}

// A value for TZ. In 2027 these clocks go forward on 14 March, and back on 7 November.
pub const new_york = "EST5EDT,M3.2.0,M11.1.0"
