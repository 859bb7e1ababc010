// Planning again from partway through, with done and left lines.
import server/scenarios { CommandResult }
import ../main { hours_and_table, refusal, run_job, with_tool }

const den = "room Den\nhumidity 60%\ncoat tape 2h"

test "a done coat holds up sanding next door, and the days may begin with waits" with scenarios {
  rooms = """
    room Bedroom
      humidity 40%
      adjoins Bath
      coat tape 3h
        done 2027-01-11 10:00
      sand 1h30m
    room Bath
      humidity 70%
      coat tape 1h
        done 2027-01-11 11:00
    """

  expected = """
    Still wet: Bath tape, until Tue 2027-01-12 23:00

    Tue 2027-01-12
      10:00-12:00     2h  (wait)
      12:30-15:30     3h  (wait)

    Wed 2027-01-13
      07:00-08:30  1h30m  Bedroom  sand

    Work ends Wed 2027-01-13 08:30, after 1h30m of labor and 5h of waiting.

    """
  with_tool(() => {
    expect run_job(["start 2027-01-12 10:00", hours_and_table, rooms])
      == CommandResult { stdout: expected }
  })
}

test "a done coat holds up its room, though the coat on top of it is dry" with scenarios {
  rooms = """
    room Cellar
      humidity 80%
      coat tape 2h
        done 2027-01-11 09:00
      coat finish 1h
        done 2027-01-11 15:00
      sand 1h
    """

  expected = """
    Still wet: Cellar tape, until Tue 2027-01-12 21:00

    Tue 2027-01-12
      12:30-15:30  3h  (wait)

    Wed 2027-01-13
      07:00-08:00  1h  Cellar  sand

    Work ends Wed 2027-01-13 08:00, after 1h of labor and 3h of waiting.

    """
  with_tool(() => {
    expect run_job(["start 2027-01-12 12:15", hours_and_table, rooms])
      == CommandResult { stdout: expected }
  })
}

test "a job that's all done lists what's still wet, and no days" with scenarios {
  rooms = """
    room Den
      humidity 40%
      coat tape 2h
        done 2027-01-11 24:00
    room Cellar
      humidity 80%
      coat tape 2h
        done 2027-01-11 10:00
      coat finish 1h
        done 2027-01-12 08:00
      sand 30m
        done 2027-01-12 12:00
    """

  expected = """
    Still wet: Cellar tape, until Tue 2027-01-12 22:00
    Still wet: Cellar finish, until Wed 2027-01-13 04:00

    No work is left.

    """
  with_tool(() => {
    expect run_job(["start 2027-01-12 12:00", hours_and_table, rooms])
      == CommandResult { stdout: expected }
  })
}

test "with nothing wet and no work left, that's all that's printed" with scenarios {
  with_tool(() => {
    expect run_job(["start 2027-01-12 06:00", hours_and_table, den, "done 2027-01-11 12:00"])
      == CommandResult { stdout: "No work is left.\n" }
  })
}

test "a begun coat comes first, and a begun sanding is like any other" with scenarios {
  rooms = """
    room Hall
      humidity 40%
      adjoins Den
      sand 1h
    room Porch
      humidity 50%
      sand 3h
        left 2h
    room Den
      humidity 40%
      coat finish 20m
        left 30m
    """

  expected = """
    Tue 2027-01-12
      07:00-07:30  30m  Den     finish         dries 4h, until Tue 2027-01-12 11:30
      07:30-09:30   2h  Porch   sand
      09:30-11:30   2h  (wait)
      11:30-12:00  30m  Hall    sand (1 of 2)
      12:30-13:00  30m  Hall    sand (2 of 2)

    Work ends Tue 2027-01-12 13:00, after 3h30m of labor and 2h of waiting.

    """
  with_tool(() => {
    expect run_job(["start 2027-01-12", hours_and_table, rooms])
      == CommandResult { stdout: expected }
  })
}

test "begun coats go in the file's order, each as soon as its room is dry" with scenarios {
  rooms = """
    room Hall
      humidity 40%
      adjoins Den
      sand 30m
    room Den
      humidity 40%
      coat tape 2h
        done 2027-01-11 21:00
      coat finish 2h
        left 1h
    room Porch
      humidity 60%
      coat finish 1h
      sand 30m
    room Bath
      humidity 40%
      coat finish 1h
        left 20m
    room Closet
      humidity 80%
      coat tape 1h
        left 40m
    """

  expected = """
    Still wet: Den tape, until Tue 2027-01-12 09:00

    Tue 2027-01-12
      07:00-07:20    20m  Bath    finish  dries 4h, until Tue 2027-01-12 11:20
      07:20-08:00    40m  Closet  tape    dries 36h, until Wed 2027-01-13 20:00
      08:00-09:00     1h  Porch   finish  dries 6h, until Tue 2027-01-12 15:00
      09:00-10:00     1h  Den     finish  dries 4h, until Tue 2027-01-12 14:00
      10:00-12:00     2h  (wait)
      12:30-14:00  1h30m  (wait)
      14:00-14:30    30m  Hall    sand
      14:30-15:00    30m  (wait)
      15:00-15:30    30m  Porch   sand

    Work ends Tue 2027-01-12 15:30, after 4h of labor and 4h of waiting.

    """
  with_tool(() => {
    expect run_job(["start 2027-01-12 07:00", hours_and_table, rooms])
      == CommandResult { stdout: expected }
  })
}

test "a begun step's rows count only the parts that are left" with scenarios {
  with_tool(() => {
    expect run_job(["start 2027-01-12 11:30", hours_and_table, den, "left 1h"]).stdout
      .contains("30m  Den  tape (2 of 2)")
  })
}

test "a mistake in a done line gets no plan" with scenarios {
  with_tool(() => {
    expect run_job(["start 2027-01-11", hours_and_table, den, "done 2027-01-11 09:00\nsand 1h"])
      == refusal(1, "line 8: 2027-01-11 09:00 is after the start, which is 2027-01-11 00:00")
    expect run_job(["start 2027-01-12", hours_and_table, den, "done 2027-01-11 2:30\nsand 1h"])
      == refusal(1, "line 8: 2:30 could be morning or afternoon. Write 02:30 or 14:30")
    expect run_job(["start 9999-12-24 12:00", hours_and_table, den, "done 9999-12-24 12:00"])
      == refusal(1, "the job runs to the end of the year 9999")
  })
}

test "a step can't be done while the one before it is only begun" with scenarios {
  lines = "left 30m\nsand 1h\ndone 2027-01-12 09:00"
  with_tool(() => {
    expect run_job(["start 2027-01-13", hours_and_table, den, lines])
      == refusal(1, `line 10: an earlier step of "Den", on line 7, isn't done`)
  })
}
