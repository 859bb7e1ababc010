// Names with characters that aren't safe to print.
import server/scenarios { CommandResult }
import ../main { hours_and_table, run_job, tape_table, usual_top, with_tool }

// A room whose first coat is done, and is still wet on the morning of 12 January.
fn half_coated(room: Str, coat: Str) -> Text {
  """
    dry {coat} 60% 18h
    room {room}
    humidity 60%
    coat {coat} 2h
    done 2027-01-11 15:00
    coat {coat} 1h
    """
}

test "an escape or a bell in a name doesn't reach the terminal" with scenarios {
  expected = """
    Still wet: D\u{fffd}[2Jen ta\u{fffd}pe, until Tue 2027-01-12 09:00

    Tue 2027-01-12
      07:00-09:00  2h  (wait)
      09:00-10:00  1h  D\u{fffd}[2Jen  ta\u{fffd}pe  dries 18h, until Wed 2027-01-13 04:00

    Work ends Tue 2027-01-12 10:00, after 1h of labor and 2h of waiting.

    """
  room = half_coated("D\u{1b}[2Jen", "ta\u{7}pe")
  with_tool(() => {
    expect run_job(["start 2027-01-12", hours_and_table, room])
      == CommandResult { stdout: expected }
  })
}

test "a name is the same in a Still wet line as in a row, and is safe in a message" with scenarios {
  odd = each("\u{0}", "\u{1b}", "\u{7f}", "\u{9b}", "\u{61c}", "\u{200e}", "\u{202e}", "\u{2066}")
  with_tool(() => {
    planned = run_job(["start 2027-01-12", hours_and_table, half_coated("D{odd}en", "m{odd}ud")])
    lines = planned.stdout.lines()
    row = lines[4].words().list()
    expect lines[0].starts_with("Still wet: {row[2]} {row[3]}, until")
    expect not lines.any(line => line.contains(odd))

    refused = run_job([usual_top, tape_table, "room D{odd}en"])
    expect refused.exit_code == 1 and not refused.stderr.contains(odd)
  })
}
