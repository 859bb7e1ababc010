// Finds a coat that can't keep to its pause line, whatever the order of the rooms.
//
// That takes two checks. A coat is judged by ordinary weeks first, so that it doesn't wait months
// for the one night that a change of the clocks makes long enough. One that passes may still be
// stopped by the real calendar's days off or changes of the clocks, so it's judged by the shifts
// too.
import ./booking
import ./calendar { Calendar }
import ./job { Job }
import ./units { Labor, Minutes, Span, are_in_order }
import ./values { Mistake, minutes_text }

pub data StuckCoat { room: Text, name: Text, labor: Labor, pause: Minutes }

pub fn StuckCoat.refusal(self) -> Mistake {
  message = "\"{@name}\" takes {minutes_text(@labor)} in \"{@room}\", and the hours never "
    + "allow that without a stop of more than {minutes_text(@pause)}. "
    + "Change the hours or its pause line"
  Mistake { message }
}

// Finds the first coat that ordinary weeks never allow. Two of them show every stop that there is.
// If one is too long it comes each week, so they also show all of each stretch between such stops.
pub fn in_ordinary_weeks(job: Job, calendar: Calendar) -> StuckCoat? {
  fortnight = calendar.ordinary_fortnight()
  start = (try fortnight.first()).start
  all_hours = Labor.of(fortnight.sum(shift => shift.minutes())) else panic("two weeks are short")
  first_coat_where(job, (labor, pause) => {
    // A longer coat would run out of these shifts even if no stop were too long. If the crew can
    // work through all of them then none is, and it can go on for any number of weeks.
    judged_labor = min(labor, all_hours)
    booking.earliest_start_to_finish(fortnight, start, judged_labor, pause) is none
  })
}

// Finds the first coat that these shifts have time for, but only with a longer stop than it may
// have. Later shifts may yet allow it. One that they haven't time for at all doesn't count, since
// its pause line isn't to blame.
pub fn in_shifts(job: Job, shifts: [Span]) -> StuckCoat? {
  proved require are_in_order(shifts)

  start = (try shifts.first()).start
  first_coat_where(job, (labor, pause) => {
    booking.earliest_start_to_finish(shifts, start, labor, pause) is none
      and booking.book(shifts, start, labor) is not none
  })
}

// Looks only at the coats that are held to a pause.
fn first_coat_where(job: Job, is_stuck: fn(Labor, Minutes) -> Bool) -> StuckCoat? {
  for room in job.rooms {
    for step in room.steps {
      if step.work is :coat(name, _)
          and step.longest_stop() is some(pause)
          and is_stuck(step.labor, pause) {
        return StuckCoat { room: room.name, name, labor: step.labor, pause }
      }
    }
  }

  none
}
