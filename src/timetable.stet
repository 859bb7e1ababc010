// Turns a plan into the rows that are printed: its work, and the waits between.
import ./booking { is_in_a_shift }
import ./plan { Plan }
import ./rules { Task }
import ./units { Span, Time }

// `task` is a position in the plan's tasks, and `part` one in that task's stints.
pub type Activity = wait | work(task: Size, part: Size)

// A stretch of one shift, and what the crew does in it.
pub data Row { span: Span, activity: Activity }

spec fn has_row(rows: [Row], task: Int, part: Int) -> Bool {
  any row in rows { row.activity is :work(a, b) and a == task and b == part }
}

spec fn shows_all_work(tasks: [Task], rows: [Row]) -> Bool {
  every task in 0..tasks.size {
    every part in 0..tasks[task].time.stints.size { has_row(rows, task, part) }
  }
}

spec fn shows_only_planned_work(tasks: [Task], rows: [Row]) -> Bool {
  every row in rows {
    if row.activity is :work(task, part) {
      task < tasks.size and tasks[task].time.stints.get(part) == row.span
    }
  }
}

// This also rules out a second row for the same work.
spec fn one_row_at_a_time(rows: [Row]) -> Bool {
  every j in 0..rows.size {
    every i in 0..j { rows[i].span.end <= rows[j].span.start }
  }
}

spec fn covers(rows: [Row], minute: Int) -> Bool {
  any row in rows { row.span.start <= minute < row.span.end }
}

// The rows take up all of the working time before `end`, and no other.
spec fn fill_shifts(rows: [Row], shifts: [Span], end: Int) -> Bool {
  (every row in rows { is_in_a_shift(row.span, shifts) and row.span.end <= end })
    and every shift in shifts {
      every minute in shift.start..min(shift.end, end) { covers(rows, minute) }
    }
}

pub spec fn shows_plan(rows: [Row], plan: Plan) -> Bool {
  shows_all_work(plan.tasks, rows)
    and shows_only_planned_work(plan.tasks, rows)
    and one_row_at_a_time(rows)
    and (plan.tasks.size == 0 or fill_shifts(rows, plan.shifts, plan.end))
}

pub fn rows(plan: Plan) -> List<Row> {
  claim shows_plan(result, plan)

  var found = List<Row>(), now = (plan.shifts.first() else return []).start
  for index, task in plan.tasks {
    invariant shows_only_planned_work(plan.tasks, found)
    invariant one_row_at_a_time(found) and fill_shifts(found, plan.shifts, now)
    invariant now == if index == 0 { plan.shifts[0].start } else { plan.tasks[index - 1].time.end }

    for part, stint in task.time.stints {
      invariant every done in 0..part { has_row(found, index, done) }

      // The rows so far leave no working time before `now` uncovered.
      invariant one_row_at_a_time(found) and fill_shifts(found, plan.shifts, now)
      invariant if part == 0 {
        now <= task.time.start
      } else {
        now == task.time.stints[part - 1].end
      }

      add_after_waits(edit found, plan.shifts, now, Row {
        span: stint,
        activity: :work(index, part),
      })

      now = stint.end
    }
  }

  found
}

// Adds a wait for the working time from `now` until the row starts, and then the row.
fn add_after_waits(edit found: List<Row>, shifts: [Span], now: Time, row: Row) {
  proved require units.are_in_order(shifts) and is_in_a_shift(row.span, shifts)
  proved require now <= row.span.start
  proved require one_row_at_a_time(found) and fill_shifts(found, shifts, now)
  claim one_row_at_a_time(found)
  claim fill_shifts(found, shifts, row.span.end)
  claim (old found).is_prefix_of(found) and found.has(row)
  claim every at in old found.size..found.size { found[at] == row or found[at].activity is :wait }

  waits = booking.working_time(shifts, now, row.span.start)
  found.append(waits.map(span => Row { span, activity: :wait }))
  found.push(row)
}
