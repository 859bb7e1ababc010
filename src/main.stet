// jointcoat FILE
import cli
import io
import system
import zone { Zone }
import ./booking
import ./job_file { JobFile }
import ./report
import ./search
import ./stuck_coats
import ./units
import ./values { Mistake }

// Plans one drywall crew's taping, coating and sanding, day by day.
//
// A job file has lines like these, with times on a 24-hour clock:
//
//   start 2027-01-11
//   hours mon-fri 07:00-12:00 12:30-15:30
//   off 2027-01-18
//   dry tape 40% 12h, 60% 18h, 80% 36h
//   pause tape 30m
//
//   room Kitchen
//     humidity 55%
//     adjoins Hall, Dining room
//     coat tape 1h30m
//     sand 45m
//
// A pause line says how long a type of coat may be left partway, as for lunch or for the night.
//
// To plan again from partway through, give the start a time, as in "start 2027-01-12 10:00". Then
// write "done 2027-01-11 11:00" under each finished step, and "left 30m" under a begun one.
data Options {
  file: cli.FileOrDash,  // the job file, or - for standard input
}

Options is cli.Cli { file as "FILE" }

// Nobody knows how many days a job takes until it's planned, so this tries ever more of them.
// Fails if the calendar ends first, or if more days can't help a coat keep to its pause line.
fn daily_plan(file: JobFile, local: Zone) -> Text {
  claim before report.text(plan, shown_in) {
    identical(plan.job, file.job) and identical(shown_in, local)
  }

  // The harm: the crew is sent to work at a time that the file doesn't allow.
  claim before report.text(plan, _) {
    every task in plan.tasks {
      every stint in task.time.stints { file.calendar.is_working_time(local, stint) }
    }
  }

  // Every row is in a shift, so neither work nor waiting comes before the start.
  claim before report.text(plan, _) {
    every shift in plan.shifts { file.start <= shift.start }
  }

  claim before report.still_wet(job, start, shown_in) {
    identical(job, file.job) and start == file.start and identical(shown_in, local)
  }

  claim if succeeds {
    any report.still_wet(_, _, _) returned wet {
      (file.job.is_done() and result.bytes == wet.bytes + report.no_work.bytes)
        or any report.text(_, _) returned written { result.bytes == wet.bytes + written.bytes }
    }
  }

  still_wet = report.still_wet(file.job, file.start, local)
  if file.job.is_done() { return still_wet + report.no_work }

  if stuck_coats.in_ordinary_weeks(file.job, file.calendar) is some(coat) { fail coat.refusal() }

  var days: Size = 32
  loop {
    shifts = booking.working_time(file.calendar.shifts(local, days), file.start, units.last_minute)
    if stuck_coats.in_shifts(file.job, shifts) is some(coat) {
      // Days off or a change of the clocks are in the coat's way. Later days may not have those,
      // unless they only repeat these.
      if file.calendar.repeats_after(days) { fail coat.refusal() }
    } else if search.short_plan(file.job, shifts) is some(plan) {
      return still_wet + report.text(plan, local)
    }

    if file.calendar.first_day.plus_days(days) is none { fail Mistake { message: units.too_late } }
    days *= 2
  }
}

fn complain(exit_code: u8, message: Str) -> u8 {
  io.report(exit_code, "jointcoat: {system.unquoted_line(message)}")
}

fn main() -> u8 {
  // What's printed is the plan for the file that was read, and success means that it's all out.
  claim before job_file.parse(parsed, _) {
    any io.Reader.read_all(_, _) returned input { parsed == input }
  }

  claim before daily_plan(planned, planned_in) {
    any job_file.parse(_, read_in) returned parsed {
      identical(planned, parsed) and identical(planned_in, read_in)
    }
  }

  claim before io.write_stdout(printed) {
    any daily_plan(_, _) returned plan { printed == plan.bytes }
  }

  claim io.write_stdout.calls.size <= 1
  claim never uses Stdout except [io.write_stdout, cli.read, cli.report]  // cli prints --help.
  claim if result == 0 {
    after daily_plan(_, _) returned _ { io.write_stdout returned _ }
  }

  options = cli.read<Options>("jointcoat") catch e { return cli.report(e) }
  local = zone.local(system.time_zone()) catch e { return complain(2, "{e}") }
  bytes = io.reader_or_stdin(options.file.path()).read_all() catch e { return complain(2, "{e}") }
  file = job_file.parse(bytes, local) catch bad {
    place = if bad.line is some(line) { "line {line}: " } else { "" }
    return complain(1, "{place}{bad.message}")
  }

  text = daily_plan(file, local) catch mistake { return complain(1, mistake.message) }
  io.write_stdout(text) catch e { return complain(3, "the plan wasn't fully written: {e}") }
  0
}
