// The nights when the clocks go forward or back.
import server/scenarios { CommandResult }
import ../helpers { new_york }
import ../main { closet, friday_start, run_job, usual_hours, with_tool }

test "a coat gets its full time when the clocks go forward" with scenarios {
  damp = closet.replace("humidity 50%", "humidity 90%")
  with_tool(() => {
    expect run_job([friday_start, usual_hours, damp]).stdout.contains("11:30-12:00")
    expect run_job([friday_start, usual_hours, damp], new_york).stdout
      .contains("12:30-13:30  1h  Closet  sand")
  })
}

test "a time that the clocks show twice says which it is" with scenarios {
  night = """
    start 2027-11-07
    hours sun 00:00-04:00
    dry tape 50% 1h
    room Closet
      humidity 50%
      coat tape 1h
      sand 1h
    """

  // Without the marks, this would send the crew to sand an hour early.
  expected = """
    Sun 2027-11-07
      00:00-01:00 (1st)        1h  Closet  tape  dries 1h, until Sun 2027-11-07 01:00 (2nd)
      01:00 (1st)-01:00 (2nd)  1h  (wait)
      01:00 (2nd)-02:00        1h  Closet  sand

    Work ends Sun 2027-11-07 02:00, after 2h of labor and 1h of waiting.

    """
  with_tool(() => {
    expect run_job([night], new_york) == CommandResult { stdout: expected }
  })
}

const quick_sanding = "room Den\nhumidity 50%\nsand 10m"

// Returns the times of the first row, in a plan of `quick_sanding`.
fn first_times(result: CommandResult) -> Text {
  result.stdout.lines()[1].cut_text("  10m").0.trim()
}

test "a start that the clocks skip or show twice is the later moment" with scenarios {
  (always_open, havana) = ("hours mon-sun 00:00-24:00", "CST5CDT,M3.2.0/0,M11.1.0/1")
  (zone, start, times) = each(
    (new_york, "start 2027-03-14 02:30", "03:30-03:40"),
    (new_york, "start 2027-11-07 01:30", "01:30 (2nd)-01:40 (2nd)"),
    (havana, "start 2027-11-07", "00:00 (2nd)-00:10 (2nd)"),
  )

  with_tool(() => {
    expect first_times(run_job([start, always_open, quick_sanding], zone)) == times
  })
}

test "a start with no time has the whole day, even if the clocks skip midnight" with scenarios {
  // On 10 April these clocks go from 23:30 to 00:30.
  zone = "AAA0BBB,J100/23:30,J300"
  hours = "hours mon-sun 00:30-08:00"
  with_tool(() => {
    expect first_times(run_job(["start 2027-04-11", hours, quick_sanding], zone)) == "00:30-00:40"
    expect first_times(run_job(["start 2027-04-11 00:00", hours, quick_sanding], zone))
      == "01:00-01:10"
  })
}
