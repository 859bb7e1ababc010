// Writes a plan out day by day.
import time { Date }
import unicode
import zone { Zone }
import ./calendar { MinuteOfDay, wall_time }
import ./plan { Plan }
import ./rules { Task }
import ./units { Span, Time }
import ./values { clock_text, minutes_text }

// A stretch of one shift, and the columns that say what the crew does in it.
data Row { span: Span, activity: List<Text> }

pub fn text(plan: Plan, local: Zone) -> Text {
  // A Plan keeps the other rules by itself.
  proved require rules.no_step_left_out(plan.job, plan.tasks)

  rows = with_waits(plan.tasks.flat_map(task => task_rows(plan, task, local)), plan.shifts)
  table = unicode.format_table(rows.map(row => row.cells(local)), [:left, :right])
  var out = "", day: Date? = none
  for index, line in table.lines() {
    date = wall_time(rows[index].span.start, local).date
    if date != day {
      if day is not none { out.add("\n") }
      out.add("{date_text(date)}\n")
      day = date
    }

    out.add("  {line}\n")
  }

  labor = plan.job.labor()
  waiting = rows.sum(row => row.span.minutes()) - labor
  out.add("\nWork ends {time_text(plan.end, local)}, ")
  out.add("after {minutes_text(labor)} of labor and {minutes_text(waiting)} of waiting.\n")
  out
}

fn task_rows(plan: Plan, task: Task, local: Zone) -> List<Row> {
  room = plan.job.rooms[task.room]
  (work, outcome) = match room.steps[task.step].work {
    :sand => ("sand", "")
    :coat(name, drying) => {
      (name, "dries {minutes_text(drying)}, until {time_text(task.time.end + drying, local)}")
    }
  }

  parts = task.time.stints.size
  List.filled_by(parts, index => {
    label = if parts == 1 { work } else { "{work} ({index + 1} of {parts})" }
    note = if index == parts - 1 { outcome } else { "" }
    Row { span: task.time.stints[index], activity: [room.name, label, note] }
  })
}

// Adds a row for each stretch of a shift that has no work, up to the last of the work.
fn with_waits(work: [Row], shifts: [Span]) -> List<Row> {
  var rows = List<Row>(), next = 0
  for shift in shifts {
    var now = shift.start
    while now < shift.end {
      row = work.get(next) else return rows
      if row.span.start <= now {
        rows.push(row)
        now = row.span.end
        next += 1
      } else {
        end = min(row.span.start, shift.end)
        rows.push(Row { span: Span { start: now, end }, activity: ["(wait)"] })
        now = end
      }
    }
  }

  rows
}

fn Row.cells(self, local: Zone) -> List<Text> {
  start = clock_text(minute_of_day(@span.start, local))
  end = minute_of_day(@span.end, local)
  hours = "{start}-{clock_text(if end == 0 { calendar.minutes_per_day } else { end })}"
  [hours, minutes_text(@span.minutes())] + @activity
}

fn minute_of_day(at: Time, local: Zone) -> MinuteOfDay {
  clock = wall_time(at, local).time
  clock.hour * 60 + clock.minute
}

fn date_text(date: Date) -> Text {
  name = calendar.weekday_of(date).name
  "{name[..1].upper_ascii()}{name[1..3]} {date}"
}

fn time_text(at: Time, local: Zone) -> Text {
  "{date_text(wall_time(at, local).date)} {clock_text(minute_of_day(at, local))}"
}
