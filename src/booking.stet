// Fits one step's labor into the crew's shifts.
import ./units { Labor, Span, Time }

// The time that one step takes. It has a stint for each shift that it's in.
pub type Booking {
  pub readonly start: Time,
  pub readonly end: Time,
  pub readonly stints: List<Span>,
}
  claim @start < @end
  claim every stint in @stints { @start <= stint.start and stint.end <= @end }
  claim every j in 0..@stints.size {
    every i in 0..j { @stints[i].end <= @stints[j].start }
  }

pub spec fn minutes_in(stints: [Span]) -> Int { stints.sum(stint => stint.end - stint.start) }

pub spec fn is_in_a_shift(stint: Span, shifts: [Span]) -> Bool {
  any shift in shifts { shift.start <= stint.start and stint.end <= shift.end }
}

// Returns the position of the first shift that has time left at `ready`. Shifts come in order.
fn first_open_shift(shifts: [Span], ready: Time) -> Size {
  shifts.partition_point(shift => shift.end <= ready)
}

// Returns the first working minute from `ready` on, or none if the shifts have run out.
pub fn earliest_start(shifts: [Span], ready: Time) -> Time? {
  max((try shifts.get(first_open_shift(shifts, ready))).start, ready)
}

// Books the first working minutes from `ready` on, or returns none if the shifts run out.
pub fn book(shifts: [Span], ready: Time, labor: Labor) -> Booking? {
  claim if result is some(booking) {
    ready <= booking.start
      and minutes_in(booking.stints) == labor
      and every stint in booking.stints { is_in_a_shift(stint, shifts) }
  }

  first = try earliest_start(shifts, ready)
  var stints = List<Span>(), now = first, left: Int = labor
  for index in first_open_shift(shifts, ready)..shifts.size {
    invariant first <= now and left > 0 and minutes_in(stints) + left == labor
    invariant every stint in stints { first <= stint.start and stint.end <= now }

    shift = shifts[index]
    start = max(shift.start, now)
    if start >= shift.end { continue }
    now = min(shift.end, start + left)
    stints.push(Span { start, end: now })
    left -= now - start
    if left == 0 { return Booking { start: first, end: now, stints } }
  }

  none
}
