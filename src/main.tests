// These tests run the real main on a simulated machine.
import server/scenarios { CommandResult, run_command }
import ./helpers { new_york }
import ./values { minutes_text }

fn with_tool(scene: fn()) { scenarios.run(main, autostart: false, scene) }

// Plans a file that has just these parts, each of one line or more.
fn run_job(parts: [Str], zone: Str = "UTC0") -> CommandResult {
  run_command("TZ={zone} -", input: parts.join("\n"))
}

fn refusal(exit_code: u8, message: Str) -> CommandResult {
  CommandResult { exit_code, stderr: "jointcoat: {message}\n" }
}

// This is a Monday.
const usual_start = "start 2027-01-11"
const usual_hours = "hours mon-fri 07:00-12:00 12:30-15:30"
const usual_top = "{usual_start}\n{usual_hours}"

// New York's clocks go forward on the Sunday after this.
const friday_start = "start 2027-03-12"

const tape_table = "dry tape 60% 18h"

const hours_and_table = """
  {usual_hours}
  dry tape 40% 12h, 60% 18h, 80% 36h
  dry finish 40% 4h, 60% 6h, 80% 20h
  """

const closet = """
  dry tape 50% 63h, 90% 70h
  room Closet
    humidity 50%
    coat tape 6h
    sand 1h
  """

test "a plan shows each day's work, and when each coat is dry" with scenarios {
  job = "{friday_start}\n{usual_hours}\n{closet}"
  expected = """
    Fri 2027-03-12
      07:00-12:00  5h  Closet  tape (1 of 2)
      12:30-13:30  1h  Closet  tape (2 of 2)  dries 63h, until Mon 2027-03-15 04:30
      13:30-15:30  2h  (wait)

    Mon 2027-03-15
      07:00-08:00  1h  Closet  sand

    Work ends Mon 2027-03-15 08:00, after 7h of labor and 2h of waiting.

    """
  with_tool(() => {
    scenarios.write_file("closet.job", job)
    expect run_command("closet.job") == CommandResult { stdout: expected }
    expect run_command("-", input: job) == CommandResult { stdout: expected }
  })
}

test "a coat gets its full time when the clocks go forward" with scenarios {
  damp = closet.replace("humidity 50%", "humidity 90%")
  with_tool(() => {
    expect run_job([friday_start, usual_hours, damp]).stdout.contains("11:30-12:00")
    expect run_job([friday_start, usual_hours, damp], new_york).stdout
      .contains("12:30-13:30  1h  Closet  sand")
  })
}

test "a time that the clocks show twice says which it is" with scenarios {
  night = """
    start 2027-11-07
    hours sun 00:00-04:00
    dry tape 50% 1h
    room Closet
      humidity 50%
      coat tape 1h
      sand 1h
    """

  // Without the marks, this would send the crew to sand an hour early.
  expected = """
    Sun 2027-11-07
      00:00-01:00 (1st)        1h  Closet  tape  dries 1h, until Sun 2027-11-07 01:00 (2nd)
      01:00 (1st)-01:00 (2nd)  1h  (wait)
      01:00 (2nd)-02:00        1h  Closet  sand

    Work ends Sun 2027-11-07 02:00, after 2h of labor and 1h of waiting.

    """
  with_tool(() => {
    expect run_job([night], new_york) == CommandResult { stdout: expected }
  })
}

test "a comment that ends with a lone CR doesn't hide the door on the next line" with scenarios {
  suite = """
    start 2027-01-11
    hours mon-fri 07:00-15:00
    dry tape 50% 20h
    room Den
      humidity 50%
      coat tape 1h
      sand 1h
    room Hall
      humidity 50%
      # It has no door yet.
      adjoins Den
      coat tape 1h
      coat tape 1h
    """

  with_tool(() => {
    expect run_job([suite.replace("yet.\n", "yet.\r")]) == run_job([suite])
  })
}

test "a night shift runs through midnight" with scenarios {
  nights = "hours mon-sun 00:00-04:00 22:00-24:00"
  with_tool(() => {
    expect run_job([friday_start, nights, closet]).stdout
      .contains("22:00-24:00  2h  Closet  tape (2 of 2)")
  })
}

test "the calendar's first morning is printed as it is, east of Greenwich too" with scenarios {
  every_day = usual_hours.replace("mon-fri", "mon-sun")
  with_tool(() => {
    expect run_job(["start 0000-01-01", every_day, closet], "JST-9").stdout
      .starts_with("Sat 0000-01-01\n  07:00-12:00  5h")
  })
}

test "a job may take months" with scenarios {
  with_tool(() => {
    expect run_job([friday_start, usual_hours, closet.replace("63h", "4800h")]).stdout
      .ends_with("Work ends Tue 2027-09-28 14:30, after 7h of labor and 1136h of waiting.\n")
  })
}

test "a job that can't be planned prints why, and no plan" with scenarios {
  with_tool(() => {
    expect run_job([friday_start, usual_hours, closet, "adjoins Hall"])
      == refusal(1, `line 8: there's no room named "Hall"`)
    expect run_command("-") == refusal(1, `the job file has no "start" line`)
    expect run_job(["start 9999-12-24", usual_hours, closet])
      == refusal(1, "the job runs to the end of the year 9999")
    expect run_command("x") == refusal(2, `"x": no such file or folder`)
    expect run_job([friday_start, usual_hours, closet], "Nowhere").exit_code == 2
    expect run_command("").exit_code == 2
  })
}

const den_job = "{tape_table}\nroom Den\nhumidity 50%\ncoat tape 2h\nsand 1h"

test "a time that could be morning or afternoon gets no plan" with scenarios {
  with_tool(() => {
    expect run_job([usual_start, "hours mon-fri 7:00-12:00 1:00-3:30", den_job])
      == refusal(1, "line 2: 1:00 could be morning or afternoon. Write 01:00 or 13:00")
    expect run_job([usual_start, "hours mon-fri 7:00-3:30", den_job])
      == refusal(1, "line 2: 3:30 could be morning or afternoon. Write 03:30 or 15:30")
    expect run_job([usual_start, "hours mon-fri 7:00-12:00\nhours sat 5:59-8:00", den_job])
      == refusal(1, "line 3: 5:59 could be morning or afternoon. Write 05:59 or 17:59")
  })
}

test "hours from 6:00 on need no leading zero, and ranges may touch" with scenarios {
  expected = """
    Mon 2027-01-11
      06:00-08:00  2h  Den     tape  dries 18h, until Tue 2027-01-12 02:00
      08:00-09:00  1h  (wait)
      09:00-12:00  3h  (wait)

    Tue 2027-01-12
      06:00-07:00  1h  Den     sand

    Work ends Tue 2027-01-12 07:00, after 3h of labor and 4h of waiting.

    """
  with_tool(() => {
    expect run_job([usual_start, "hours mon-fri 6:00-9:00 9:00-12:00", den_job])
      == CommandResult { stdout: expected }
  })
}

test "hours that are out of order get no plan" with scenarios {
  advice = "Write hours in order on a 24-hour clock, and give those after midnight to the next day"
  with_tool(() => {
    expect run_job([usual_start, "hours mon-fri 22:00-24:00 00:00-06:00", den_job])
      == refusal(1, "line 2: 00:00-06:00 comes before 22:00-24:00. {advice}")
    expect run_job([usual_start, "hours mon-fri 07:00-12:00 01:00-03:30", den_job])
      == refusal(1, "line 2: 01:00-03:30 comes before 07:00-12:00. {advice}")
    expect run_job([usual_start, "hours mon-fri 07:00-12:00 06:00-08:00", den_job])
      == refusal(1, "line 2: 06:00-08:00 overlaps other hours on monday")
  })
}

test "a night shift on two lines begins in the evening, whichever line is first" with scenarios {
  expected = """
    Mon 2027-01-11
      22:00-24:00  2h  Den     tape  dries 18h, until Tue 2027-01-12 18:00

    Tue 2027-01-12
      00:00-05:00  5h  (wait)
      22:00-23:00  1h  Den     sand

    Work ends Tue 2027-01-12 23:00, after 3h of labor and 5h of waiting.

    """
  (evenings, mornings) = ("hours mon-fri 22:00-24:00", "hours tue-sat 0:00-05:00")
  with_tool(() => {
    expect run_job([usual_start, evenings, mornings, den_job]) == CommandResult { stdout: expected }
    expect run_job([usual_start, mornings, evenings, den_job]) == CommandResult { stdout: expected }
  })
}

test "no work or waiting comes before the start's time" with scenarios {
  expected = """
    Fri 2027-03-12
      11:00-12:00  1h  Closet  tape (1 of 3)
      12:30-15:30  3h  Closet  tape (2 of 3)

    Mon 2027-03-15
    """
  with_tool(() => {
    from_midnight = run_job([friday_start, usual_hours, closet])
    expect run_job(["start 2027-03-12 11:00", usual_hours, closet]).stdout.starts_with(expected)
    expect run_job(["start 2027-03-12 {each("00:00", "7:00")}", usual_hours, closet])
      == from_midnight
    expect run_job(["start 2027-03-11 {each("15:30", "24:00")}", usual_hours, closet])
      == from_midnight
  })
}

test "a start's time is written as in hours" with scenarios {
  with_tool(() => {
    expect run_job(["start 2027-03-12 2:30", usual_hours, closet])
      == refusal(1, "line 1: 2:30 could be morning or afternoon. Write 02:30 or 14:30")
    expect run_job(["start 2027-03-12 24:01", usual_hours, closet])
      == refusal(1, `line 1: expected a time on a 24-hour clock such as 15:30, but found "24:01"`)
    expect run_job(["start 2027-03-12 10:00 am", usual_hours, closet])
      == refusal(1, "line 1: write this as: start 2027-01-11")
    expect run_job(["start 9999-12-31{each("", " 24:00")}", usual_hours, closet])
      == refusal(1, "the job runs to the end of the year 9999")
  })
}

const quick_sanding = "room Den\nhumidity 50%\nsand 10m"

// Returns the times of the first row, in a plan of `quick_sanding`.
fn first_times(result: CommandResult) -> Text {
  result.stdout.lines()[1].cut_text("  10m").0.trim()
}

test "a start that the clocks skip or show twice is the later moment" with scenarios {
  (always_open, havana) = ("hours mon-sun 00:00-24:00", "CST5CDT,M3.2.0/0,M11.1.0/1")
  (zone, start, times) = each(
    (new_york, "start 2027-03-14 02:30", "03:30-03:40"),
    (new_york, "start 2027-11-07 01:30", "01:30 (2nd)-01:40 (2nd)"),
    (havana, "start 2027-11-07", "00:00 (2nd)-00:10 (2nd)"),
  )

  with_tool(() => {
    expect first_times(run_job([start, always_open, quick_sanding], zone)) == times
  })
}

test "a start with no time has the whole day, even if the clocks skip midnight" with scenarios {
  // On 10 April these clocks go from 23:30 to 00:30.
  zone = "AAA0BBB,J100/23:30,J300"
  hours = "hours mon-sun 00:30-08:00"
  with_tool(() => {
    expect first_times(run_job(["start 2027-04-11", hours, quick_sanding], zone)) == "00:30-00:40"
    expect first_times(run_job(["start 2027-04-11 00:00", hours, quick_sanding], zone))
      == "01:00-01:10"
  })
}

test "a done coat holds up sanding next door, and the days may begin with waits" with scenarios {
  rooms = """
    room Bedroom
      humidity 40%
      adjoins Bath
      coat tape 3h
        done 2027-01-11 10:00
      sand 1h30m
    room Bath
      humidity 70%
      coat tape 1h
        done 2027-01-11 11:00
    """

  expected = """
    Still wet: Bath tape, until Tue 2027-01-12 23:00

    Tue 2027-01-12
      10:00-12:00     2h  (wait)
      12:30-15:30     3h  (wait)

    Wed 2027-01-13
      07:00-08:30  1h30m  Bedroom  sand

    Work ends Wed 2027-01-13 08:30, after 1h30m of labor and 5h of waiting.

    """
  with_tool(() => {
    expect run_job(["start 2027-01-12 10:00", hours_and_table, rooms])
      == CommandResult { stdout: expected }
  })
}

test "a done coat holds up its room, though the coat on top of it is dry" with scenarios {
  rooms = """
    room Cellar
      humidity 80%
      coat tape 2h
        done 2027-01-11 09:00
      coat finish 1h
        done 2027-01-11 15:00
      sand 1h
    """

  expected = """
    Still wet: Cellar tape, until Tue 2027-01-12 21:00

    Tue 2027-01-12
      12:30-15:30  3h  (wait)

    Wed 2027-01-13
      07:00-08:00  1h  Cellar  sand

    Work ends Wed 2027-01-13 08:00, after 1h of labor and 3h of waiting.

    """
  with_tool(() => {
    expect run_job(["start 2027-01-12 12:15", hours_and_table, rooms])
      == CommandResult { stdout: expected }
  })
}

test "a job that's all done lists what's still wet, and no days" with scenarios {
  rooms = """
    room Den
      humidity 40%
      coat tape 2h
        done 2027-01-11 24:00
    room Cellar
      humidity 80%
      coat tape 2h
        done 2027-01-11 10:00
      coat finish 1h
        done 2027-01-12 08:00
      sand 30m
        done 2027-01-12 12:00
    """

  expected = """
    Still wet: Cellar tape, until Tue 2027-01-12 22:00
    Still wet: Cellar finish, until Wed 2027-01-13 04:00

    No work is left.

    """
  with_tool(() => {
    expect run_job(["start 2027-01-12 12:00", hours_and_table, rooms])
      == CommandResult { stdout: expected }
  })
}

const den = "room Den\nhumidity 60%\ncoat tape 2h"

test "with nothing wet and no work left, that's all that's printed" with scenarios {
  with_tool(() => {
    expect run_job(["start 2027-01-12 06:00", hours_and_table, den, "done 2027-01-11 12:00"])
      == CommandResult { stdout: "No work is left.\n" }
  })
}

test "a mistake in a done line gets no plan" with scenarios {
  with_tool(() => {
    expect run_job(["start 2027-01-11", hours_and_table, den, "done 2027-01-11 09:00\nsand 1h"])
      == refusal(1, "line 8: 2027-01-11 09:00 is after the start, which is 2027-01-11 00:00")
    expect run_job(["start 2027-01-12", hours_and_table, den, "done 2027-01-11 2:30\nsand 1h"])
      == refusal(1, "line 8: 2:30 could be morning or afternoon. Write 02:30 or 14:30")
    expect run_job(["start 9999-12-24 12:00", hours_and_table, den, "done 9999-12-24 12:00"])
      == refusal(1, "the job runs to the end of the year 9999")
  })
}

test "a begun coat comes first, and a begun sanding is like any other" with scenarios {
  rooms = """
    room Hall
      humidity 40%
      adjoins Den
      sand 1h
    room Porch
      humidity 50%
      sand 3h
        left 2h
    room Den
      humidity 40%
      coat finish 20m
        left 30m
    """

  expected = """
    Tue 2027-01-12
      07:00-07:30  30m  Den     finish         dries 4h, until Tue 2027-01-12 11:30
      07:30-09:30   2h  Porch   sand
      09:30-11:30   2h  (wait)
      11:30-12:00  30m  Hall    sand (1 of 2)
      12:30-13:00  30m  Hall    sand (2 of 2)

    Work ends Tue 2027-01-12 13:00, after 3h30m of labor and 2h of waiting.

    """
  with_tool(() => {
    expect run_job(["start 2027-01-12", hours_and_table, rooms])
      == CommandResult { stdout: expected }
  })
}

test "begun coats go in the file's order, each as soon as its room is dry" with scenarios {
  rooms = """
    room Hall
      humidity 40%
      adjoins Den
      sand 30m
    room Den
      humidity 40%
      coat tape 2h
        done 2027-01-11 21:00
      coat finish 2h
        left 1h
    room Porch
      humidity 60%
      coat finish 1h
      sand 30m
    room Bath
      humidity 40%
      coat finish 1h
        left 20m
    room Closet
      humidity 80%
      coat tape 1h
        left 40m
    """

  expected = """
    Still wet: Den tape, until Tue 2027-01-12 09:00

    Tue 2027-01-12
      07:00-07:20    20m  Bath    finish  dries 4h, until Tue 2027-01-12 11:20
      07:20-08:00    40m  Closet  tape    dries 36h, until Wed 2027-01-13 20:00
      08:00-09:00     1h  Porch   finish  dries 6h, until Tue 2027-01-12 15:00
      09:00-10:00     1h  Den     finish  dries 4h, until Tue 2027-01-12 14:00
      10:00-12:00     2h  (wait)
      12:30-14:00  1h30m  (wait)
      14:00-14:30    30m  Hall    sand
      14:30-15:00    30m  (wait)
      15:00-15:30    30m  Porch   sand

    Work ends Tue 2027-01-12 15:30, after 4h of labor and 4h of waiting.

    """
  with_tool(() => {
    expect run_job(["start 2027-01-12 07:00", hours_and_table, rooms])
      == CommandResult { stdout: expected }
  })
}

test "a begun step's rows count only the parts that are left" with scenarios {
  with_tool(() => {
    expect run_job(["start 2027-01-12 11:30", hours_and_table, den, "left 1h"]).stdout
      .contains("30m  Den  tape (2 of 2)")
  })
}

test "a step can't be done while the one before it is only begun" with scenarios {
  lines = "left 30m\nsand 1h\ndone 2027-01-12 09:00"
  with_tool(() => {
    expect run_job(["start 2027-01-13", hours_and_table, den, lines])
      == refusal(1, `line 10: an earlier step of "Den", on line 7, isn't done`)
  })
}

test "a coat that can't be finished today waits for the next working day" with scenarios {
  job = """
    off 2027-01-18
    dry skim 60% 4h
    pause skim 30m
    room Den
    humidity 50%
    coat skim 2h
    sand 1h
    """

  expected = """
    Fri 2027-01-15
      14:00-15:30  1h30m  (wait)

    Tue 2027-01-19
      07:00-09:00     2h  Den     skim  dries 4h, until Tue 2027-01-19 13:00
      09:00-12:00     3h  (wait)
      12:30-13:00    30m  (wait)
      13:00-14:00     1h  Den     sand

    Work ends Tue 2027-01-19 14:00, after 3h of labor and 5h of waiting.

    """
  with_tool(() => {
    expect run_job(["start 2027-01-15 14:00", usual_hours, job])
      == CommandResult { stdout: expected }
  })
}

test "a coat may stop for exactly as long as its pause line says" with scenarios {
  job = """
    dry skim 60% 4h
    pause skim 30m
    room Den
    humidity 50%
    coat skim 4h
    """

  expected = """
    Mon 2027-01-11
      11:00-12:00  1h  Den  skim (1 of 2)
      12:30-15:30  3h  Den  skim (2 of 2)  dries 4h, until Mon 2027-01-11 19:30

    Work ends Mon 2027-01-11 15:30, after 4h of labor and 0m of waiting.

    """
  with_tool(() => {
    expect run_job(["start 2027-01-11 11:00", usual_hours, job])
      == CommandResult { stdout: expected }
  })
}

test "a coat waits for the end of a lunch that's a minute too long, and other types don't"
    with scenarios {
  job = """
    dry hot mud 60% 30m
    dry tape 60% 18h
    room Den
    humidity 50%
    coat hot mud 90m
    coat tape 2h
    Pause Hot  Mud 29m
    """

  expected = """
    Mon 2027-01-11
      11:00-12:00     1h  (wait)
      12:30-14:00  1h30m  Den     hot mud        dries 30m, until Mon 2027-01-11 14:30
      14:00-14:30    30m  (wait)
      14:30-15:30     1h  Den     tape (1 of 2)

    Tue 2027-01-12
      07:00-08:00     1h  Den     tape (2 of 2)  dries 18h, until Wed 2027-01-13 02:00

    Work ends Tue 2027-01-12 08:00, after 3h30m of labor and 1h30m of waiting.

    """
  with_tool(() => {
    expect run_job(["start 2027-01-11 11:00", usual_hours, job])
      == CommandResult { stdout: expected }
  })
}

test "a coat that's put off isn't wet, so the crew may sand next door" with scenarios {
  job = """
    dry skim 60% 1h
    pause skim 1h
    room Den
    humidity 50%
    adjoins Hall
    coat skim 2h
    sand 30m
    room Hall
    humidity 50%
    sand 1h
    """

  expected = """
    Mon 2027-01-11
      14:00-15:00   1h  Hall    sand
      15:00-15:30  30m  (wait)

    Tue 2027-01-12
      07:00-09:00   2h  Den     skim  dries 1h, until Tue 2027-01-12 10:00
      09:00-10:00   1h  (wait)
      10:00-10:30  30m  Den     sand

    Work ends Tue 2027-01-12 10:30, after 3h30m of labor and 1h30m of waiting.

    """
  with_tool(() => {
    expect run_job(["start 2027-01-11 14:00", usual_hours, job])
      == CommandResult { stdout: expected }
  })
}

test "ranges that touch at midnight have no stop between them" with scenarios {
  job = """
    start 2027-01-12 04:00
    hours mon-fri 22:00-24:00
    hours tue-sat 00:00-06:00
    dry skim 60% 4h
    pause skim 0m
    room Shop
    humidity 50%
    coat skim 3h
    """

  expected = """
    Tue 2027-01-12
      04:00-06:00  2h  (wait)
      22:00-24:00  2h  Shop    skim (1 of 2)

    Wed 2027-01-13
      00:00-01:00  1h  Shop    skim (2 of 2)  dries 4h, until Wed 2027-01-13 05:00

    Work ends Wed 2027-01-13 01:00, after 3h of labor and 2h of waiting.

    """
  with_tool(() => { expect run_job([job]) == CommandResult { stdout: expected } })
}

test "a begun coat may still stop for the night, but the next coat may not" with scenarios {
  job = """
    dry skim 60% 3h
    pause skim 0m
    room Den
    humidity 50%
    coat skim 2h
    left 1h
    coat skim 2h
    """

  expected = """
    Mon 2027-01-11
      15:00-15:30    30m  Den     skim (1 of 2)

    Tue 2027-01-12
      07:00-07:30    30m  Den     skim (2 of 2)  dries 3h, until Tue 2027-01-12 10:30
      07:30-12:00  4h30m  (wait)
      12:30-14:30     2h  Den     skim           dries 3h, until Tue 2027-01-12 17:30

    Work ends Tue 2027-01-12 14:30, after 3h of labor and 4h30m of waiting.

    """
  with_tool(() => {
    expect run_job(["start 2027-01-11 15:00", usual_hours, job])
      == CommandResult { stdout: expected }
  })
}

test "a mistake in a pause line gets no plan" with scenarios {
  (dry, room) = ("dry skim 60% 4h", "room Den\nhumidity 50%\ncoat skim 2h\n")
  with_tool(() => {
    expect run_job([usual_top, dry, "pause skin 30m", room])
      == refusal(1, `line 4: there's no dry line for "skin"`)
    expect run_job([usual_top, "pause skim 30m", dry, "pause SKIM 30m", room])
      == refusal(1, `line 5: "SKIM" already has a pause, on line 3`)
  })
}

// A room that has no steps yet, and whose skim coats may not stop at all.
const den_to_skim = "dry skim 60% 4h\npause skim 0m\nroom Den\nhumidity 50%"

const every_night = "hours mon-sun 00:00-06:00 22:00-24:00"

fn skim_refusal(labor: Str, pause: Str = "0m") -> CommandResult {
  message = "\"skim\" takes {labor} in \"Den\", and the hours never allow that without a stop of "
    + "more than {pause}. Change the hours or its pause line"
  refusal(1, message)
}

test "a coat that the hours never let the crew finish gets no plan" with scenarios {
  set_time_limit(120s)
  mondays = usual_hours.replace("mon-fri", "mon")
  mornings = "hours mon-sun 07:00-12:00"
  with_tool(() => {
    expect run_job([usual_start, mondays, den_to_skim, "coat skim 5h", "coat skim 5h1m"])
      == skim_refusal("5h01m")
    expect run_job(["start 9999-12-24 11:00", mornings, den_to_skim, "coat skim 2h"])
      == refusal(1, "the job runs to the end of the year 9999")
  })
}

test "a coat that's done or begun needn't fit between two stops" with scenarios {
  steps = "coat skim 9h\ndone 2027-01-08 12:00\ncoat skim 9h\nleft 6h"
  with_tool(() => {
    expect run_job([usual_start, "hours mon-fri 07:00-12:00", den_to_skim, steps]).stdout
      .ends_with("Work ends Tue 2027-01-12 08:00, after 6h of labor and 0m of waiting.\n")
  })
}

test "a coat that only a change of the clocks would allow gets no plan" with scenarios {
  days = "hours mon-sun 07:00-15:30\ndry skim 60% 6h\npause skim 15h\nroom Den\nhumidity 60%"
  start = each(usual_start, "start 2027-03-13", "start 2027-11-06 22:00")
  with_tool(() => {
    expect run_job([start, "hours sun 00:00-04:00", den_to_skim, "coat skim 5h"], new_york)
      == skim_refusal("5h")
    expect run_job([start, every_night, den_to_skim, "coat skim 8h30m"], new_york)
      == skim_refusal("8h30m")
    expect run_job([start, days, "coat skim 10h"], new_york) == skim_refusal("10h", "15h")
  })
}

// A week is 28 blocks of six hours from Monday 00:00, and the crew works some of them.
type Block = Int where 0 <= it < 28
type Blocks = List<Block> where 1 <= it.size <= 28
type Hour = Int where 0 <= it <= 170
type Change = no_change | forward | back

// Walks the endless week from each of its hours, as the crew would.
fn some_week_allows(blocks: [Block], labor: Int, pause: Int) -> Bool {
  for first in 0..168 {
    var hour = first, worked = 0, stopped = 0
    while stopped <= pause {
      if blocks.has(hour / 6 % 28) {
        worked += 1
        stopped = 0
      } else {
        stopped += 1
      }

      if worked == labor { return true }
      hour += 1
    }
  }

  false
}

test "the longest coat that ordinary weeks allow gets a plan, and a longer one never does" (
  blocks: Blocks,
  pause: Hour,
  change: Change,
) with scenarios {
  set_time_limit(120s)

  // The clocks change in the first block of a Sunday.
  worked = Set.of(blocks + [24]).keys()
  hours = worked.map(block => {
    day = ["mon", "tue", "wed", "thu", "fri", "sat", "sun"][block / 4]
    "hours {day} {block % 4 * 6}:00-{block % 4 * 6 + 6}:00"
  })

  start = ["2027-01-11", "2027-03-13", "2027-11-06"][Int(change)]
  job = "start {start}\n{hours.join("\n")}\noff 2027-01-12 2027-01-17\ndry skim 60% 6h\n"
    + "pause skim {pause}h\nroom Den\nhumidity 60%\ncoat skim"
  longest = List
    .filled_by(400, at => at + 1)
    .partition_point(labor => some_week_allows(worked, labor, pause))
  with_tool(() => {
    expect run_job(["{job} {longest}h"], new_york).exit_code == 0
    if longest < 400 {
      expect run_job(["{job} {longest}h1m"], new_york)
        == skim_refusal("{longest}h01m", minutes_text(pause * 60))
    }
  })
}

test "of the coats that ordinary weeks never allow, the first in the file is named" with scenarios {
  steps = "coat skim 8h\ncoat skim 8h30m\nroom Shop\nhumidity 60%\ncoat skim 12h"
  with_tool(() => {
    expect run_job([usual_start, every_night, den_to_skim, steps], each(new_york, "UTC0"))
      == skim_refusal("8h30m")
  })
}

test "a coat may take a whole night shift, and a begun one may take more" with scenarios {
  steps = "coat skim 10h\nleft 8h30m\ncoat skim 8h"
  with_tool(() => {
    expect run_job([usual_start, every_night, den_to_skim, steps]).stdout
      .ends_with("Work ends Wed 2027-01-13 06:00, after 16h30m of labor and 5h30m of waiting.\n")
  })
}

test "a coat that ordinary weeks allow gets no plan if the clocks always stop it" with scenarios {
  set_time_limit(120s)
  hours = "hours mon-sun 00:00-01:30 01:30-24:00"
  with_tool(() => {
    expect run_job([usual_start, hours, den_to_skim, "coat skim 9000h"], new_york)
      == skim_refusal("9000h")
  })
}

test "an hour that's lost between two ranges when the clocks change is a stop" with scenarios {
  hours = "hours sun 00:00-01:30 01:30-04:00"
  with_tool(() => {
    expect run_job(["start 2027-11-07", hours, den_to_skim, "coat skim 2h"], new_york).stdout
      .contains("01:30 (2nd)-03:30     2h  Den     skim")
  })
}

test "the help lists the pause line" with scenarios {
  with_tool(() => {
    expect run_command("--help").stdout.contains("pause tape 30m")
  })
}

const taped_den = "room Den\nhumidity 60%\ncoat tape 1h"

test "a door that's written in a room's name gets no plan" with scenarios {
  (message, sanded) = (`put "adjoins" on a line of its own`, "humidity 60%\nsand 1h")
  with_tool(() => {
    expect run_job([usual_top, tape_table, taped_den, "room Hall adjoins Den", sanded])
      == refusal(1, "line 7: {message}")
    expect run_job([usual_top, tape_table, "room Hall (Adjoins Den, Bath)", sanded, taped_den])
      == refusal(1, "line 4: {message}")
  })
}

test "sanding that's written as a coat gets no plan" with scenarios {
  message = "sanding isn't a coat. Write it under its room as: sand 45m"
  hall = "room Hall\nadjoins Den\nhumidity 60%\ncoat sand 1h"
  with_tool(() => {
    expect run_job([usual_top, tape_table, "dry sand 100% 0m", taped_den, hall])
      == refusal(1, "line 4: {message}")
    expect run_job([usual_top, tape_table, taped_den, "coat Sanding 1h"])
      == refusal(1, "line 7: {message}")
  })
}

test "a sand finish is a coat, and an adjoining bath is a room" with scenarios {
  job = """
    dry sand finish 60% 2h
    pause sand finish 0m
    room Adjoining bath
      humidity 60%
      coat sand finish 1h
      sand 30m
    """

  expected = """
    Mon 2027-01-11
      07:00-08:00   1h  Adjoining bath  sand finish  dries 2h, until Mon 2027-01-11 10:00
      08:00-10:00   2h  (wait)
      10:00-10:30  30m  Adjoining bath  sand

    Work ends Mon 2027-01-11 10:30, after 1h30m of labor and 2h of waiting.

    """
  with_tool(() => {
    expect run_job([usual_top, job]) == CommandResult { stdout: expected }
  })
}

// A room whose first coat is done, and is still wet on the morning of 12 January.
fn half_coated(room: Str, coat: Str) -> Text {
  """
    dry {coat} 60% 18h
    room {room}
    humidity 60%
    coat {coat} 2h
    done 2027-01-11 15:00
    coat {coat} 1h
    """
}

test "an escape or a bell in a name doesn't reach the terminal" with scenarios {
  expected = """
    Still wet: D\u{fffd}[2Jen ta\u{fffd}pe, until Tue 2027-01-12 09:00

    Tue 2027-01-12
      07:00-09:00  2h  (wait)
      09:00-10:00  1h  D\u{fffd}[2Jen  ta\u{fffd}pe  dries 18h, until Wed 2027-01-13 04:00

    Work ends Tue 2027-01-12 10:00, after 1h of labor and 2h of waiting.

    """
  room = half_coated("D\u{1b}[2Jen", "ta\u{7}pe")
  with_tool(() => {
    expect run_job(["start 2027-01-12", hours_and_table, room])
      == CommandResult { stdout: expected }
  })
}

test "a name is the same in a Still wet line as in a row, and is safe in a message" with scenarios {
  odd = each("\u{0}", "\u{1b}", "\u{7f}", "\u{9b}", "\u{61c}", "\u{200e}", "\u{202e}", "\u{2066}")
  with_tool(() => {
    planned = run_job(["start 2027-01-12", hours_and_table, half_coated("D{odd}en", "m{odd}ud")])
    lines = planned.stdout.lines()
    row = lines[4].words().list()
    expect lines[0].starts_with("Still wet: {row[2]} {row[3]}, until")
    expect not lines.any(line => line.contains(odd))

    refused = run_job([usual_top, tape_table, "room D{odd}en"])
    expect refused.exit_code == 1 and not refused.stderr.contains(odd)
  })
}

test "the crew skims each morning and tapes each afternoon" with scenarios {
  var job = "dry skim 60% 6h\npause tape 0m\npause skim 0m"
  for room in 0..10 {
    job.add("\nroom R{room}\nhumidity 60%\ncoat tape 3h\ncoat skim 5h")
  }

  with_tool(() => {
    expect run_job([usual_top, tape_table, job]).stdout.contains("Work ends Mon 2027-01-25 12:00")
  })
}

test "a job file with a day off gets its plan, by the table for each room's humidity"
    with scenarios {
  house = """
    # Two rooms, and Wednesday off.
    {usual_top}
    off 2027-01-13
    dry tape 40% 12h, 60% 18h, 80% 36h
    dry finish 40% 4h, 60% 6h, 80% 20h
    room Bedroom
      humidity 30%
      adjoins Bath
      coat tape 5h
      coat finish 2h
      sand 2h
    room Bath
      humidity 41%
      coat tape 5h
      coat finish 4h
      sand 3h

    """

  expected = """
    Mon 2027-01-11
      07:00-12:00  5h  Bath     tape             dries 18h, until Tue 2027-01-12 06:00
      12:30-15:30  3h  Bedroom  tape (1 of 2)

    Tue 2027-01-12
      07:00-09:00  2h  Bedroom  tape (2 of 2)    dries 12h, until Tue 2027-01-12 21:00
      09:00-12:00  3h  Bath     finish (1 of 2)
      12:30-13:30  1h  Bath     finish (2 of 2)  dries 6h, until Tue 2027-01-12 19:30
      13:30-15:30  2h  (wait)

    Thu 2027-01-14
      07:00-10:00  3h  Bath     sand
      10:00-12:00  2h  Bedroom  finish           dries 4h, until Thu 2027-01-14 16:00
      12:30-15:30  3h  (wait)

    Fri 2027-01-15
      07:00-09:00  2h  Bedroom  sand

    Work ends Fri 2027-01-15 09:00, after 21h of labor and 5h of waiting.

    """
  with_tool(() => {
    scenarios.write_file("house.job", house)
    expect run_command("house.job") == CommandResult { stdout: expected }
  })
}

test "coats that may not stop each get a morning or an afternoon of their own" with scenarios {
  job = """
    dry tape 40% 12h, 60% 18h, 80% 36h
    dry skim 40% 2h, 60% 6h, 80% 10h
    pause tape 0m
    pause skim 0m
    room Den
      humidity 80%
      coat tape 2h
      coat skim 4h30m
    room Hall
      humidity 60%
      coat tape 2h
      coat skim 2h30m
    room Shop
      humidity 40%
      coat tape 4h
      coat skim 4h30m
    """

  expected = """
    Mon 2027-01-11
      07:00-11:00     4h  Shop    tape  dries 12h, until Mon 2027-01-11 23:00
      11:00-12:00     1h  (wait)
      12:30-14:30     2h  Den     tape  dries 36h, until Wed 2027-01-13 02:30
      14:30-15:30     1h  (wait)

    Tue 2027-01-12
      07:00-11:30  4h30m  Shop    skim  dries 2h, until Tue 2027-01-12 13:30
      11:30-12:00    30m  (wait)
      12:30-14:30     2h  Hall    tape  dries 18h, until Wed 2027-01-13 08:30
      14:30-15:30     1h  (wait)

    Wed 2027-01-13
      07:00-11:30  4h30m  Den     skim  dries 10h, until Wed 2027-01-13 21:30
      11:30-12:00    30m  (wait)
      12:30-15:00  2h30m  Hall    skim  dries 6h, until Wed 2027-01-13 21:00

    Work ends Wed 2027-01-13 15:00, after 19h30m of labor and 4h of waiting.

    """
  with_tool(() => {
    expect run_job([usual_top, job]) == CommandResult { stdout: expected }
  })
}

test "a coat that fits only on a Saturday waits until one isn't a day off" with scenarios {
  job = """
    start 2027-01-11
    hours mon 07:00-12:00
    hours sat 07:00-14:00
    off 2027-01-16
    off 2027-01-23
    off 2027-01-30
    off 2027-02-06
    off 2027-02-13
    dry skim 60% 6h
    pause skim 0m
    room Den
      humidity 60%
      coat skim 6h
    """

  expected = """
    Mon 2027-01-11
      07:00-12:00  5h  (wait)

    Mon 2027-01-18
      07:00-12:00  5h  (wait)

    Mon 2027-01-25
      07:00-12:00  5h  (wait)

    Mon 2027-02-01
      07:00-12:00  5h  (wait)

    Mon 2027-02-08
      07:00-12:00  5h  (wait)

    Mon 2027-02-15
      07:00-12:00  5h  (wait)

    Sat 2027-02-20
      07:00-13:00  6h  Den     skim  dries 6h, until Sat 2027-02-20 19:00

    Work ends Sat 2027-02-20 13:00, after 6h of labor and 30h of waiting.

    """
  with_tool(() => { expect run_job([job]) == CommandResult { stdout: expected } })
}

const short_tape_table = "dry tape 40% 12h, 60% 18h"

test "a room that's damper than its coat's table gets no plan" with scenarios {
  bath = "room Bath\nhumidity 61%\ncoat tape 1h"
  message = `the table for "tape" doesn't reach 61%. Add a time for that or above`
  with_tool(() => {
    expect run_job([usual_top, short_tape_table, bath]) == refusal(1, "line 6: {message}")
  })
}

test "of an unknown pause and an unknown door, the earlier is reported" with scenarios {
  room = "room Den\nhumidity 50%\nadjoins Hall\ncoat tape 1h"
  with_tool(() => {
    expect run_job([usual_top, short_tape_table, "pause skim 30m", room])
      == refusal(1, `line 4: there's no dry line for "skim"`)
    expect run_job([usual_top, short_tape_table, room, "pause skim 30m"])
      == refusal(1, `line 6: there's no room named "Hall"`)
  })
}

test "a repeated humidity is reported before its type being sanding" with scenarios {
  lines = "dry sand 60% 1h, 60% 2h\nroom Den\nhumidity 50%\ncoat tape 1h"
  with_tool(() => {
    expect run_job([usual_top, short_tape_table, lines])
      == refusal(1, `line 4: "sand" already has a drying time for 60%`)
  })
}
