// These tests run the real main on a simulated machine. This file has those of the command itself,
// and what they all share. The others are in end_to_end/, by subject.
import server/scenarios { CommandResult, run_command }

pub fn with_tool(scene: fn()) { scenarios.run(main, autostart: false, scene) }

// Plans a file that has just these parts, each of one line or more.
pub fn run_job(parts: [Str], zone: Str = "UTC0") -> CommandResult {
  run_command("TZ={zone} -", input: parts.join("\n"))
}

pub fn refusal(exit_code: u8, message: Str) -> CommandResult {
  CommandResult { exit_code, stderr: "jointcoat: {message}\n" }
}

// This is a Monday.
pub const usual_start = "start 2027-01-11"
pub const usual_hours = "hours mon-fri 07:00-12:00 12:30-15:30"
pub const usual_top = "{usual_start}\n{usual_hours}"

// New York's clocks go forward on the Sunday after this.
pub const friday_start = "start 2027-03-12"

pub const tape_table = "dry tape 60% 18h"

pub const hours_and_table = """
  {usual_hours}
  dry tape 40% 12h, 60% 18h, 80% 36h
  dry finish 40% 4h, 60% 6h, 80% 20h
  """

pub const closet = """
  dry tape 50% 63h, 90% 70h
  room Closet
    humidity 50%
    coat tape 6h
    sand 1h
  """

// A room that has no steps yet, and whose skim coats may not stop at all.
pub const den_to_skim = "dry skim 60% 4h\npause skim 0m\nroom Den\nhumidity 50%"

test "a plan shows each day's work, and when each coat is dry" with scenarios {
  job = "{friday_start}\n{usual_hours}\n{closet}"
  expected = """
    Fri 2027-03-12
      07:00-12:00  5h  Closet  tape (1 of 2)
      12:30-13:30  1h  Closet  tape (2 of 2)  dries 63h, until Mon 2027-03-15 04:30
      13:30-15:30  2h  (wait)

    Mon 2027-03-15
      07:00-08:00  1h  Closet  sand

    Work ends Mon 2027-03-15 08:00, after 7h of labor and 2h of waiting.

    """
  with_tool(() => {
    scenarios.write_file("closet.job", job)
    expect run_command("closet.job") == CommandResult { stdout: expected }
    expect run_command("-", input: job) == CommandResult { stdout: expected }
  })
}

test "a job file with a day off gets its plan, by the table for each room's humidity"
    with scenarios {
  house = """
    # Two rooms, and Wednesday off.
    {usual_top}
    off 2027-01-13
    dry tape 40% 12h, 60% 18h, 80% 36h
    dry finish 40% 4h, 60% 6h, 80% 20h
    room Bedroom
      humidity 30%
      adjoins Bath
      coat tape 5h
      coat finish 2h
      sand 2h
    room Bath
      humidity 41%
      coat tape 5h
      coat finish 4h
      sand 3h

    """

  expected = """
    Mon 2027-01-11
      07:00-12:00  5h  Bath     tape             dries 18h, until Tue 2027-01-12 06:00
      12:30-15:30  3h  Bedroom  tape (1 of 2)

    Tue 2027-01-12
      07:00-09:00  2h  Bedroom  tape (2 of 2)    dries 12h, until Tue 2027-01-12 21:00
      09:00-12:00  3h  Bath     finish (1 of 2)
      12:30-13:30  1h  Bath     finish (2 of 2)  dries 6h, until Tue 2027-01-12 19:30
      13:30-15:30  2h  (wait)

    Thu 2027-01-14
      07:00-10:00  3h  Bath     sand
      10:00-12:00  2h  Bedroom  finish           dries 4h, until Thu 2027-01-14 16:00
      12:30-15:30  3h  (wait)

    Fri 2027-01-15
      07:00-09:00  2h  Bedroom  sand

    Work ends Fri 2027-01-15 09:00, after 21h of labor and 5h of waiting.

    """
  with_tool(() => {
    scenarios.write_file("house.job", house)
    expect run_command("house.job") == CommandResult { stdout: expected }
  })
}

test "a job that can't be planned prints why, and no plan" with scenarios {
  with_tool(() => {
    expect run_job([friday_start, usual_hours, closet, "adjoins Hall"])
      == refusal(1, `line 8: there's no room named "Hall"`)
    expect run_command("-") == refusal(1, `the job file has no "start" line`)
    expect run_job(["start 9999-12-24", usual_hours, closet])
      == refusal(1, "the job runs to the end of the year 9999")
    expect run_command("x") == refusal(2, `"x": no such file or folder`)
    expect run_job([friday_start, usual_hours, closet], "Nowhere").exit_code == 2
    expect run_command("").exit_code == 2
  })
}

test "the help lists the pause line" with scenarios {
  with_tool(() => {
    expect run_command("--help").stdout.contains("pause tape 30m")
  })
}
