// Which coats are refused because they can't keep to their pause lines, and which just aren't.
import server/scenarios { CommandResult }
import ../helpers { new_york }
import ../main { den_to_skim, refusal, run_job, usual_hours, usual_start, with_tool }
import ../values { minutes_text }

const every_night = "hours mon-sun 00:00-06:00 22:00-24:00"

fn skim_refusal(labor: Str, pause: Str = "0m") -> CommandResult {
  message = "\"skim\" takes {labor} in \"Den\", and the hours never allow that without a stop of "
    + "more than {pause}. Change the hours or its pause line"
  refusal(1, message)
}

test "a coat that the hours never let the crew finish gets no plan" with scenarios {
  set_time_limit(120s)
  mondays = usual_hours.replace("mon-fri", "mon")
  mornings = "hours mon-sun 07:00-12:00"
  with_tool(() => {
    expect run_job([usual_start, mondays, den_to_skim, "coat skim 5h", "coat skim 5h1m"])
      == skim_refusal("5h01m")
    expect run_job(["start 9999-12-24 11:00", mornings, den_to_skim, "coat skim 2h"])
      == refusal(1, "the job runs to the end of the year 9999")
  })
}

test "of the coats that ordinary weeks never allow, the first in the file is named" with scenarios {
  steps = "coat skim 8h\ncoat skim 8h30m\nroom Shop\nhumidity 60%\ncoat skim 12h"
  with_tool(() => {
    expect run_job([usual_start, every_night, den_to_skim, steps], each(new_york, "UTC0"))
      == skim_refusal("8h30m")
  })
}

test "a coat that only a change of the clocks would allow gets no plan" with scenarios {
  days = "hours mon-sun 07:00-15:30\ndry skim 60% 6h\npause skim 15h\nroom Den\nhumidity 60%"
  start = each(usual_start, "start 2027-03-13", "start 2027-11-06 22:00")
  with_tool(() => {
    expect run_job([start, "hours sun 00:00-04:00", den_to_skim, "coat skim 5h"], new_york)
      == skim_refusal("5h")
    expect run_job([start, every_night, den_to_skim, "coat skim 8h30m"], new_york)
      == skim_refusal("8h30m")
    expect run_job([start, days, "coat skim 10h"], new_york) == skim_refusal("10h", "15h")
  })
}

test "a coat that ordinary weeks allow gets no plan if the clocks always stop it" with scenarios {
  set_time_limit(120s)
  hours = "hours mon-sun 00:00-01:30 01:30-24:00"
  with_tool(() => {
    expect run_job([usual_start, hours, den_to_skim, "coat skim 9000h"], new_york)
      == skim_refusal("9000h")
  })
}

test "a coat that's done or begun needn't fit between two stops" with scenarios {
  steps = "coat skim 9h\ndone 2027-01-08 12:00\ncoat skim 9h\nleft 6h"
  with_tool(() => {
    expect run_job([usual_start, "hours mon-fri 07:00-12:00", den_to_skim, steps]).stdout
      .ends_with("Work ends Tue 2027-01-12 08:00, after 6h of labor and 0m of waiting.\n")
  })
}

test "a coat may take a whole night shift, and a begun one may take more" with scenarios {
  steps = "coat skim 10h\nleft 8h30m\ncoat skim 8h"
  with_tool(() => {
    expect run_job([usual_start, every_night, den_to_skim, steps]).stdout
      .ends_with("Work ends Wed 2027-01-13 06:00, after 16h30m of labor and 5h30m of waiting.\n")
  })
}

// A week is 28 blocks of six hours from Monday 00:00, and the crew works some of them.
type Block = Int where 0 <= it < 28
type Blocks = List<Block> where 1 <= it.size <= 28
type Hour = Int where 0 <= it <= 170
type Change = no_change | forward | back

// Walks the endless week from each of its hours, as the crew would.
fn some_week_allows(blocks: [Block], labor: Int, pause: Int) -> Bool {
  for first in 0..168 {
    var hour = first, worked = 0, stopped = 0
    while stopped <= pause {
      if blocks.has(hour / 6 % 28) {
        worked += 1
        stopped = 0
      } else {
        stopped += 1
      }

      if worked == labor { return true }
      hour += 1
    }
  }

  false
}

test "the longest coat that ordinary weeks allow gets a plan, and a longer one never does" (
  blocks: Blocks,
  pause: Hour,
  change: Change,
) with scenarios {
  set_time_limit(120s)

  // The clocks change in the first block of a Sunday.
  worked = Set.of(blocks + [24]).keys()
  hours = worked.map(block => {
    day = ["mon", "tue", "wed", "thu", "fri", "sat", "sun"][block / 4]
    "hours {day} {block % 4 * 6}:00-{block % 4 * 6 + 6}:00"
  })

  start = ["2027-01-11", "2027-03-13", "2027-11-06"][Int(change)]
  job = "start {start}\n{hours.join("\n")}\noff 2027-01-12 2027-01-17\ndry skim 60% 6h\n"
    + "pause skim {pause}h\nroom Den\nhumidity 60%\ncoat skim"
  longest = List
    .filled_by(400, at => at + 1)
    .partition_point(labor => some_week_allows(worked, labor, pause))
  with_tool(() => {
    expect run_job(["{job} {longest}h"], new_york).exit_code == 0
    if longest < 400 {
      expect run_job(["{job} {longest}h1m"], new_york)
        == skim_refusal("{longest}h01m", minutes_text(pause * 60))
    }
  })
}
