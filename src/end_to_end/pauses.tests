// When a coat with a pause line is planned. stuck_coats.tests has the coats that never fit.
import server/scenarios { CommandResult }
import ../helpers { new_york }
import ../main { den_to_skim, run_job, tape_table, usual_hours, usual_top, with_tool }

test "a coat that can't be finished today waits for the next working day" with scenarios {
  job = """
    off 2027-01-18
    dry skim 60% 4h
    pause skim 30m
    room Den
    humidity 50%
    coat skim 2h
    sand 1h
    """

  expected = """
    Fri 2027-01-15
      14:00-15:30  1h30m  (wait)

    Tue 2027-01-19
      07:00-09:00     2h  Den     skim  dries 4h, until Tue 2027-01-19 13:00
      09:00-12:00     3h  (wait)
      12:30-13:00    30m  (wait)
      13:00-14:00     1h  Den     sand

    Work ends Tue 2027-01-19 14:00, after 3h of labor and 5h of waiting.

    """
  with_tool(() => {
    expect run_job(["start 2027-01-15 14:00", usual_hours, job])
      == CommandResult { stdout: expected }
  })
}

test "a coat may stop for exactly as long as its pause line says" with scenarios {
  job = """
    dry skim 60% 4h
    pause skim 30m
    room Den
    humidity 50%
    coat skim 4h
    """

  expected = """
    Mon 2027-01-11
      11:00-12:00  1h  Den  skim (1 of 2)
      12:30-15:30  3h  Den  skim (2 of 2)  dries 4h, until Mon 2027-01-11 19:30

    Work ends Mon 2027-01-11 15:30, after 4h of labor and 0m of waiting.

    """
  with_tool(() => {
    expect run_job(["start 2027-01-11 11:00", usual_hours, job])
      == CommandResult { stdout: expected }
  })
}

test "a coat waits for the end of a lunch that's a minute too long, and other types don't"
    with scenarios {
  job = """
    dry hot mud 60% 30m
    dry tape 60% 18h
    room Den
    humidity 50%
    coat hot mud 90m
    coat tape 2h
    Pause Hot  Mud 29m
    """

  expected = """
    Mon 2027-01-11
      11:00-12:00     1h  (wait)
      12:30-14:00  1h30m  Den     hot mud        dries 30m, until Mon 2027-01-11 14:30
      14:00-14:30    30m  (wait)
      14:30-15:30     1h  Den     tape (1 of 2)

    Tue 2027-01-12
      07:00-08:00     1h  Den     tape (2 of 2)  dries 18h, until Wed 2027-01-13 02:00

    Work ends Tue 2027-01-12 08:00, after 3h30m of labor and 1h30m of waiting.

    """
  with_tool(() => {
    expect run_job(["start 2027-01-11 11:00", usual_hours, job])
      == CommandResult { stdout: expected }
  })
}

test "a coat that's put off isn't wet, so the crew may sand next door" with scenarios {
  job = """
    dry skim 60% 1h
    pause skim 1h
    room Den
    humidity 50%
    adjoins Hall
    coat skim 2h
    sand 30m
    room Hall
    humidity 50%
    sand 1h
    """

  expected = """
    Mon 2027-01-11
      14:00-15:00   1h  Hall    sand
      15:00-15:30  30m  (wait)

    Tue 2027-01-12
      07:00-09:00   2h  Den     skim  dries 1h, until Tue 2027-01-12 10:00
      09:00-10:00   1h  (wait)
      10:00-10:30  30m  Den     sand

    Work ends Tue 2027-01-12 10:30, after 3h30m of labor and 1h30m of waiting.

    """
  with_tool(() => {
    expect run_job(["start 2027-01-11 14:00", usual_hours, job])
      == CommandResult { stdout: expected }
  })
}

test "ranges that touch at midnight have no stop between them" with scenarios {
  job = """
    start 2027-01-12 04:00
    hours mon-fri 22:00-24:00
    hours tue-sat 00:00-06:00
    dry skim 60% 4h
    pause skim 0m
    room Shop
    humidity 50%
    coat skim 3h
    """

  expected = """
    Tue 2027-01-12
      04:00-06:00  2h  (wait)
      22:00-24:00  2h  Shop    skim (1 of 2)

    Wed 2027-01-13
      00:00-01:00  1h  Shop    skim (2 of 2)  dries 4h, until Wed 2027-01-13 05:00

    Work ends Wed 2027-01-13 01:00, after 3h of labor and 2h of waiting.

    """
  with_tool(() => { expect run_job([job]) == CommandResult { stdout: expected } })
}

test "a begun coat may still stop for the night, but the next coat may not" with scenarios {
  job = """
    dry skim 60% 3h
    pause skim 0m
    room Den
    humidity 50%
    coat skim 2h
    left 1h
    coat skim 2h
    """

  expected = """
    Mon 2027-01-11
      15:00-15:30    30m  Den     skim (1 of 2)

    Tue 2027-01-12
      07:00-07:30    30m  Den     skim (2 of 2)  dries 3h, until Tue 2027-01-12 10:30
      07:30-12:00  4h30m  (wait)
      12:30-14:30     2h  Den     skim           dries 3h, until Tue 2027-01-12 17:30

    Work ends Tue 2027-01-12 14:30, after 3h of labor and 4h30m of waiting.

    """
  with_tool(() => {
    expect run_job(["start 2027-01-11 15:00", usual_hours, job])
      == CommandResult { stdout: expected }
  })
}

test "an hour that's lost between two ranges when the clocks change is a stop" with scenarios {
  hours = "hours sun 00:00-01:30 01:30-04:00"
  with_tool(() => {
    expect run_job(["start 2027-11-07", hours, den_to_skim, "coat skim 2h"], new_york).stdout
      .contains("01:30 (2nd)-03:30     2h  Den     skim")
  })
}

test "a coat that fits only on a Saturday waits until one isn't a day off" with scenarios {
  job = """
    start 2027-01-11
    hours mon 07:00-12:00
    hours sat 07:00-14:00
    off 2027-01-16
    off 2027-01-23
    off 2027-01-30
    off 2027-02-06
    off 2027-02-13
    dry skim 60% 6h
    pause skim 0m
    room Den
      humidity 60%
      coat skim 6h
    """

  expected = """
    Mon 2027-01-11
      07:00-12:00  5h  (wait)

    Mon 2027-01-18
      07:00-12:00  5h  (wait)

    Mon 2027-01-25
      07:00-12:00  5h  (wait)

    Mon 2027-02-01
      07:00-12:00  5h  (wait)

    Mon 2027-02-08
      07:00-12:00  5h  (wait)

    Mon 2027-02-15
      07:00-12:00  5h  (wait)

    Sat 2027-02-20
      07:00-13:00  6h  Den     skim  dries 6h, until Sat 2027-02-20 19:00

    Work ends Sat 2027-02-20 13:00, after 6h of labor and 30h of waiting.

    """
  with_tool(() => { expect run_job([job]) == CommandResult { stdout: expected } })
}

test "coats that may not stop each get a morning or an afternoon of their own" with scenarios {
  job = """
    dry tape 40% 12h, 60% 18h, 80% 36h
    dry skim 40% 2h, 60% 6h, 80% 10h
    pause tape 0m
    pause skim 0m
    room Den
      humidity 80%
      coat tape 2h
      coat skim 4h30m
    room Hall
      humidity 60%
      coat tape 2h
      coat skim 2h30m
    room Shop
      humidity 40%
      coat tape 4h
      coat skim 4h30m
    """

  expected = """
    Mon 2027-01-11
      07:00-11:00     4h  Shop    tape  dries 12h, until Mon 2027-01-11 23:00
      11:00-12:00     1h  (wait)
      12:30-14:30     2h  Den     tape  dries 36h, until Wed 2027-01-13 02:30
      14:30-15:30     1h  (wait)

    Tue 2027-01-12
      07:00-11:30  4h30m  Shop    skim  dries 2h, until Tue 2027-01-12 13:30
      11:30-12:00    30m  (wait)
      12:30-14:30     2h  Hall    tape  dries 18h, until Wed 2027-01-13 08:30
      14:30-15:30     1h  (wait)

    Wed 2027-01-13
      07:00-11:30  4h30m  Den     skim  dries 10h, until Wed 2027-01-13 21:30
      11:30-12:00    30m  (wait)
      12:30-15:00  2h30m  Hall    skim  dries 6h, until Wed 2027-01-13 21:00

    Work ends Wed 2027-01-13 15:00, after 19h30m of labor and 4h of waiting.

    """
  with_tool(() => {
    expect run_job([usual_top, job]) == CommandResult { stdout: expected }
  })
}

test "the crew skims each morning and tapes each afternoon" with scenarios {
  var job = "dry skim 60% 6h\npause tape 0m\npause skim 0m"
  for room in 0..10 {
    job.add("\nroom R{room}\nhumidity 60%\ncoat tape 3h\ncoat skim 5h")
  }

  with_tool(() => {
    expect run_job([usual_top, tape_table, job]).stdout.contains("Work ends Mon 2027-01-25 12:00")
  })
}
