// The start, the working hours, and how far the calendar reaches.
import server/scenarios { CommandResult }
import ../main {
  closet, friday_start, refusal, run_job, tape_table, usual_hours, usual_start, with_tool,
}

const den_job = "{tape_table}\nroom Den\nhumidity 50%\ncoat tape 2h\nsand 1h"

test "no work or waiting comes before the start's time" with scenarios {
  expected = """
    Fri 2027-03-12
      11:00-12:00  1h  Closet  tape (1 of 3)
      12:30-15:30  3h  Closet  tape (2 of 3)

    Mon 2027-03-15
    """
  with_tool(() => {
    from_midnight = run_job([friday_start, usual_hours, closet])
    expect run_job(["start 2027-03-12 11:00", usual_hours, closet]).stdout.starts_with(expected)
    expect run_job(["start 2027-03-12 {each("00:00", "7:00")}", usual_hours, closet])
      == from_midnight
    expect run_job(["start 2027-03-11 {each("15:30", "24:00")}", usual_hours, closet])
      == from_midnight
  })
}

test "a start's time is written as in hours" with scenarios {
  with_tool(() => {
    expect run_job(["start 2027-03-12 2:30", usual_hours, closet])
      == refusal(1, "line 1: 2:30 could be morning or afternoon. Write 02:30 or 14:30")
    expect run_job(["start 2027-03-12 24:01", usual_hours, closet])
      == refusal(1, `line 1: expected a time on a 24-hour clock such as 15:30, but found "24:01"`)
    expect run_job(["start 2027-03-12 10:00 am", usual_hours, closet])
      == refusal(1, "line 1: write this as: start 2027-01-11")
    expect run_job(["start 9999-12-31{each("", " 24:00")}", usual_hours, closet])
      == refusal(1, "the job runs to the end of the year 9999")
  })
}

test "a time that could be morning or afternoon gets no plan" with scenarios {
  with_tool(() => {
    expect run_job([usual_start, "hours mon-fri 7:00-12:00 1:00-3:30", den_job])
      == refusal(1, "line 2: 1:00 could be morning or afternoon. Write 01:00 or 13:00")
    expect run_job([usual_start, "hours mon-fri 7:00-3:30", den_job])
      == refusal(1, "line 2: 3:30 could be morning or afternoon. Write 03:30 or 15:30")
    expect run_job([usual_start, "hours mon-fri 7:00-12:00\nhours sat 5:59-8:00", den_job])
      == refusal(1, "line 3: 5:59 could be morning or afternoon. Write 05:59 or 17:59")
  })
}

test "hours from 6:00 on need no leading zero, and ranges may touch" with scenarios {
  expected = """
    Mon 2027-01-11
      06:00-08:00  2h  Den     tape  dries 18h, until Tue 2027-01-12 02:00
      08:00-09:00  1h  (wait)
      09:00-12:00  3h  (wait)

    Tue 2027-01-12
      06:00-07:00  1h  Den     sand

    Work ends Tue 2027-01-12 07:00, after 3h of labor and 4h of waiting.

    """
  with_tool(() => {
    expect run_job([usual_start, "hours mon-fri 6:00-9:00 9:00-12:00", den_job])
      == CommandResult { stdout: expected }
  })
}

test "hours that are out of order get no plan" with scenarios {
  advice = "Write hours in order on a 24-hour clock, and give those after midnight to the next day"
  with_tool(() => {
    expect run_job([usual_start, "hours mon-fri 22:00-24:00 00:00-06:00", den_job])
      == refusal(1, "line 2: 00:00-06:00 comes before 22:00-24:00. {advice}")
    expect run_job([usual_start, "hours mon-fri 07:00-12:00 01:00-03:30", den_job])
      == refusal(1, "line 2: 01:00-03:30 comes before 07:00-12:00. {advice}")
    expect run_job([usual_start, "hours mon-fri 07:00-12:00 06:00-08:00", den_job])
      == refusal(1, "line 2: 06:00-08:00 overlaps other hours on monday")
  })
}

test "a night shift runs through midnight" with scenarios {
  nights = "hours mon-sun 00:00-04:00 22:00-24:00"
  with_tool(() => {
    expect run_job([friday_start, nights, closet]).stdout
      .contains("22:00-24:00  2h  Closet  tape (2 of 2)")
  })
}

test "a night shift on two lines begins in the evening, whichever line is first" with scenarios {
  expected = """
    Mon 2027-01-11
      22:00-24:00  2h  Den     tape  dries 18h, until Tue 2027-01-12 18:00

    Tue 2027-01-12
      00:00-05:00  5h  (wait)
      22:00-23:00  1h  Den     sand

    Work ends Tue 2027-01-12 23:00, after 3h of labor and 5h of waiting.

    """
  (evenings, mornings) = ("hours mon-fri 22:00-24:00", "hours tue-sat 0:00-05:00")
  with_tool(() => {
    expect run_job([usual_start, evenings, mornings, den_job]) == CommandResult { stdout: expected }
    expect run_job([usual_start, mornings, evenings, den_job]) == CommandResult { stdout: expected }
  })
}

test "a job may take months" with scenarios {
  with_tool(() => {
    expect run_job([friday_start, usual_hours, closet.replace("63h", "4800h")]).stdout
      .ends_with("Work ends Tue 2027-09-28 14:30, after 7h of labor and 1136h of waiting.\n")
  })
}

test "the calendar's first morning is printed as it is, east of Greenwich too" with scenarios {
  every_day = usual_hours.replace("mon-fri", "mon-sun")
  with_tool(() => {
    expect run_job(["start 0000-01-01", every_day, closet], "JST-9").stdout
      .starts_with("Sat 0000-01-01\n  07:00-12:00  5h")
  })
}
