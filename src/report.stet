// Writes a plan out day by day.
import time { Date }
import unicode
import zone { Zone }
import ./calendar { MinuteOfDay, wall_time }
import ./job { Job }
import ./plan { Plan }
import ./rules { Task }
import ./timetable { Row }
import ./units { Time }
import ./values { clock_text, minutes_text }

// The first `count` lines, each indented below its heading.
spec fn listing(headings: [Text], lines: [Str], count: Int) -> [u8] {
  if not (0 < count <= min(headings.size, lines.size)) { return [] }
  listing(headings, lines, count - 1) + "{headings[count - 1]}  {lines[count - 1]}\n".bytes
}

// Lists the done coats that dry after the start, and then a blank line if there are any.
pub fn still_wet(job: Job, start: Time, local: Zone) -> Text {
  var lines = List<List<Text>>()
  for room in job.rooms {
    for step in room.steps {
      if step.work is :coat(name, _) and step.state is :done(dry_at) and dry_at > start {
        lines.push(["Still wet: {room.name} {name}, until {time_text(dry_at, local)}"])
      }
    }
  }

  // As a table of one column, these have their names made safe to print just as the rows do.
  if lines.is_empty() { "" } else { unicode.format_table(lines, []) + "\n" }
}

pub const no_work = "No work is left.\n"

pub fn text(plan: Plan, local: Zone) -> Text {
  // A Plan keeps the other rules by itself.
  proved require rules.no_step_left_out(plan.job, plan.tasks)
  claim any rows: List<Row> {
    timetable.shows_plan(rows, plan) and result == rows_text(plan, rows, local)
  }

  rows_text(plan, timetable.rows(plan), local)
}

fn rows_text(plan: Plan, rows: [Row], local: Zone) -> Text {
  // Every row's line is printed once, in order, and then only the summary.
  claim aligned(plan, rows, local).lines().size == rows.size
  claim day_headings(rows, local).size == rows.size
  claim result.bytes
    == listing(day_headings(rows, local), aligned(plan, rows, local).lines(), rows.size)
      + summary(plan, rows, local).bytes

  headings = day_headings(rows, local)
  lines = aligned(plan, rows, local).lines()
  if lines.size != rows.size { panic("a table has a line for each row") }
  var out = ""
  for at, line in lines { out.add("{headings[at]}  {line}\n") }

  out + summary(plan, rows, local)
}

// Returns what goes above each row, which is nothing unless it's the first of its day.
fn day_headings(rows: [Row], local: Zone) -> List<Text> {
  dates = rows.map(row => wall_time(row.span.start, local).date)
  List.filled_by(rows.size, at => {
    if at == 0 { return "{date_text(dates[at])}\n" }
    if dates[at] == dates[at - 1] { "" } else { "\n{date_text(dates[at])}\n" }
  })
}

fn summary(plan: Plan, rows: [Row], local: Zone) -> Text {
  labor = plan.job.labor_left()
  waiting = rows.sum(row => row.span.minutes()) - labor
  "\nWork ends {time_text(plan.end, local)}, "
    + "after {minutes_text(labor)} of labor and {minutes_text(waiting)} of waiting.\n"
}

// Returns a line for each row.
fn aligned(plan: Plan, rows: [Row], local: Zone) -> Text {
  unicode.format_table(rows.map(row => cells(plan, row, local)), [:left, :right])
}

fn cells(plan: Plan, row: Row, local: Zone) -> List<Text> {
  hours = "{time_of_day_text(row.span.start, local)}-{end_text(row.span.end, local)}"
  [hours, minutes_text(row.span.minutes())] + match row.activity {
    :wait => ["(wait)"]
    :work(task, part) => work_cells(plan, plan.tasks[task], part, local)
  }
}

fn work_cells(plan: Plan, task: Task, part: Size, local: Zone) -> List<Text> {
  room = plan.job.rooms[task.room]
  (work, outcome) = match room.steps[task.step].work {
    :sand => ("sand", "")
    :coat(name, drying) => {
      (name, "dries {minutes_text(drying)}, until {time_text(task.time.end + drying, local)}")
    }
  }

  parts = task.time.stints.size
  label = if parts == 1 { work } else { "{work} ({part + 1} of {parts})" }
  [room.name, label, if part == parts - 1 { outcome } else { "" }]
}

fn minute_of_day(at: Time, local: Zone) -> MinuteOfDay {
  clock = wall_time(at, local).time
  clock.hour * 60 + clock.minute
}

// When the clocks go back they show an hour twice, and a crew that took the wrong one could sand
// wet compound.
fn repeat_mark(at: Time, local: Zone) -> Str {
  match local.to_moment(wall_time(at, local)) {
    :ambiguous(first, _) => if first.seconds() == at * 60 { " (1st)" } else { " (2nd)" }
    :unique(_) | :skipped(_, _) => ""
  }
}

fn time_of_day_text(at: Time, local: Zone) -> Text {
  clock_text(minute_of_day(at, local)) + repeat_mark(at, local)
}

// A row that runs to midnight ends at 24:00.
fn end_text(at: Time, local: Zone) -> Text {
  minute = minute_of_day(at, local)
  clock_text(if minute == 0 { calendar.minutes_per_day } else { minute }) + repeat_mark(at, local)
}

fn date_text(date: Date) -> Text {
  name = calendar.weekday_of(date).name
  "{name[..1].upper_ascii()}{name[1..3]} {date}"
}

fn time_text(at: Time, local: Zone) -> Text {
  "{date_text(wall_time(at, local).date)} {time_of_day_text(at, local)}"
}
