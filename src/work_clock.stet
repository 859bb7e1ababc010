// A clock that runs only during the shifts. The search compares times by it, so that a night
// doesn't look like a far worse delay than it is.
import ./booking
import ./units { Span, Time, are_in_order }

pub type WorkClock {
  shifts: [Span],
  totals: List<Int>,  // the working minutes before each shift, and then those of all the shifts
}
  claim are_in_order(@shifts)

pub fn WorkClock.new(shifts: [Span]) -> WorkClock {
  proved require are_in_order(shifts)

  var totals: List<Int> = [0], total = 0
  for shift in shifts {
    total += shift.minutes()
    totals.push(total)
  }

  WorkClock { shifts, totals }
}

pub fn WorkClock.minutes_before(self, time: Time) -> Int {
  open = booking.first_open_shift(@shifts, time)
  shift = @shifts.get(open) else return @totals[open]
  @totals[open] + max(time - shift.start, 0)
}
