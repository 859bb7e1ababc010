// Slips in the rooms, the table and the pause lines, and which of them is reported.
import server/scenarios { CommandResult }
import ../main { refusal, run_job, tape_table, usual_top, with_tool }

const taped_den = "room Den\nhumidity 60%\ncoat tape 1h"

const short_tape_table = "dry tape 40% 12h, 60% 18h"

test "a door that's written in a room's name gets no plan" with scenarios {
  (message, sanded) = (`put "adjoins" on a line of its own`, "humidity 60%\nsand 1h")
  with_tool(() => {
    expect run_job([usual_top, tape_table, taped_den, "room Hall adjoins Den", sanded])
      == refusal(1, "line 7: {message}")
    expect run_job([usual_top, tape_table, "room Hall (Adjoins Den, Bath)", sanded, taped_den])
      == refusal(1, "line 4: {message}")
  })
}

test "sanding that's written as a coat gets no plan" with scenarios {
  message = "sanding isn't a coat. Write it under its room as: sand 45m"
  hall = "room Hall\nadjoins Den\nhumidity 60%\ncoat sand 1h"
  with_tool(() => {
    expect run_job([usual_top, tape_table, "dry sand 100% 0m", taped_den, hall])
      == refusal(1, "line 4: {message}")
    expect run_job([usual_top, tape_table, taped_den, "coat Sanding 1h"])
      == refusal(1, "line 7: {message}")
  })
}

test "a sand finish is a coat, and an adjoining bath is a room" with scenarios {
  job = """
    dry sand finish 60% 2h
    pause sand finish 0m
    room Adjoining bath
      humidity 60%
      coat sand finish 1h
      sand 30m
    """

  expected = """
    Mon 2027-01-11
      07:00-08:00   1h  Adjoining bath  sand finish  dries 2h, until Mon 2027-01-11 10:00
      08:00-10:00   2h  (wait)
      10:00-10:30  30m  Adjoining bath  sand

    Work ends Mon 2027-01-11 10:30, after 1h30m of labor and 2h of waiting.

    """
  with_tool(() => {
    expect run_job([usual_top, job]) == CommandResult { stdout: expected }
  })
}

test "a comment that ends with a lone CR doesn't hide the door on the next line" with scenarios {
  suite = """
    start 2027-01-11
    hours mon-fri 07:00-15:00
    dry tape 50% 20h
    room Den
      humidity 50%
      coat tape 1h
      sand 1h
    room Hall
      humidity 50%
      # It has no door yet.
      adjoins Den
      coat tape 1h
      coat tape 1h
    """

  with_tool(() => {
    expect run_job([suite.replace("yet.\n", "yet.\r")]) == run_job([suite])
  })
}

test "a room that's damper than its coat's table gets no plan" with scenarios {
  bath = "room Bath\nhumidity 61%\ncoat tape 1h"
  message = `the table for "tape" doesn't reach 61%. Add a time for that or above`
  with_tool(() => {
    expect run_job([usual_top, short_tape_table, bath]) == refusal(1, "line 6: {message}")
  })
}

test "a mistake in a pause line gets no plan" with scenarios {
  (dry, room) = ("dry skim 60% 4h", "room Den\nhumidity 50%\ncoat skim 2h\n")
  with_tool(() => {
    expect run_job([usual_top, dry, "pause skin 30m", room])
      == refusal(1, `line 4: there's no dry line for "skin"`)
    expect run_job([usual_top, "pause skim 30m", dry, "pause SKIM 30m", room])
      == refusal(1, `line 5: "SKIM" already has a pause, on line 3`)
  })
}

test "of an unknown pause and an unknown door, the earlier is reported" with scenarios {
  room = "room Den\nhumidity 50%\nadjoins Hall\ncoat tape 1h"
  with_tool(() => {
    expect run_job([usual_top, short_tape_table, "pause skim 30m", room])
      == refusal(1, `line 4: there's no dry line for "skim"`)
    expect run_job([usual_top, short_tape_table, room, "pause skim 30m"])
      == refusal(1, `line 6: there's no room named "Hall"`)
  })
}

test "a repeated humidity is reported before its type being sanding" with scenarios {
  lines = "dry sand 60% 1h, 60% 2h\nroom Den\nhumidity 50%\ncoat tape 1h"
  with_tool(() => {
    expect run_job([usual_top, short_tape_table, lines])
      == refusal(1, `line 4: "sand" already has a drying time for 60%`)
  })
}
