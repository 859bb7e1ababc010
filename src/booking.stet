// Fits one step's labor into the crew's shifts.
import ./units { Labor, Minutes, Span, Time, are_in_order }

// The time that one step takes. It has a stint for each shift that it's in.
pub type Booking {
  pub readonly start: Time,
  pub readonly end: Time,
  pub readonly stints: List<Span>,
}
  claim @start < @end
  claim every stint in @stints { @start <= stint.start and stint.end <= @end }
  claim are_in_order(@stints)
  claim @stints.size > 0 and @stints[0].start == @start and @stints[@stints.size - 1].end == @end

pub spec fn minutes_in(stints: [Span]) -> Int { stints.sum(stint => stint.end - stint.start) }

pub spec fn is_in_a_shift(stint: Span, shifts: [Span]) -> Bool {
  any shift in shifts { shift.start <= stint.start and stint.end <= shift.end }
}

spec fn minutes_from(shifts: [Span], ready: Int) -> Int {
  shifts.sum(shift => max(0, shift.end - max(shift.start, ready)))
}

proof fn more_shifts_have_more(shifts: [Span], count: Int, time: Int) {
  require 0 <= count <= shifts.size
  claim minutes_from(shifts[..count], time) <= minutes_from(shifts, time)
  claim every at in count..shifts.size {
    minutes_from(shifts[..count], time) <= minutes_from(shifts[..at], time)
  }
}

spec fn is_working(shifts: [Span], minute: Int) -> Bool {
  any shift in shifts { shift.start <= minute < shift.end }
}

pub spec fn has_no_stop_over(stints: [Span], pause: Int) -> Bool {
  every at in 1..stints.size { stints[at].start - stints[at - 1].end <= pause }
}

// Whether the shifts have enough time from `start` on, before any break that's longer than `pause`.
pub spec fn can_finish(shifts: [Span], start: Int, labor: Int, pause: Int) -> Bool {
  minutes_from(shifts, start) >= labor and every at in 1..shifts.size {
    if start < shifts[at - 1].end and shifts[at].start - shifts[at - 1].end > pause {
      minutes_from(shifts[..at], start) >= labor
    }
  }
}

// Whether one of the stints takes all that the shift has between two times.
spec fn is_filled(shift: Span, from: Int, to: Int, stints: [Span]) -> Bool {
  start = max(shift.start, from)
  end = min(shift.end, to)
  start >= end or any stint in stints { stint.start == start and stint.end == end }
}

// Returns the position of the first shift that has time left at `ready`.
pub fn first_open_shift(shifts: [Span], ready: Time) -> Size {
  proved require are_in_order(shifts)
  claim result <= shifts.size
  claim every at in 0..shifts.size { (shifts[at].end <= ready) == (at < result) }

  shifts.partition_point(shift => shift.end <= ready)
}

// Returns the first working minute from `ready` on, or none if the shifts have run out.
pub fn first_working_minute(shifts: [Span], ready: Time) -> Time? {
  proved require are_in_order(shifts)

  max((try shifts.get(first_open_shift(shifts, ready))).start, ready)
}

// Returns the working minute when a step would start, if the crew and its room are free from
// `ready` on. One that's held to a pause waits until it can keep to that. Returns none if the
// shifts run out first.
pub inline fn earliest_start(shifts: [Span], ready: Time, labor: Labor, pause: Minutes?) -> Time? {
  proved require are_in_order(shifts)
  claim if result is some(start) { ready <= start }
  claim if result is some(start) and pause is some(limit) {
    can_finish(shifts, start, labor, limit)
  }

  limit = pause else return first_working_minute(shifts, ready)
  earliest_start_to_finish(shifts, ready, labor, limit)
}

// Returns the first working minute from `ready` on from which the labor can be finished with no
// stop longer than `pause`, or none if the shifts run out.
pub fn earliest_start_to_finish(
  shifts: [Span],
  ready: Time,
  labor: Labor,
  pause: Minutes,
) -> Time? {
  proved require are_in_order(shifts)
  claim if result is some(start) { ready <= start and can_finish(shifts, start, labor, pause) }

  // The work isn't put off for nothing.
  claim every minute: Int {
    if ready <= minute and is_working(shifts, minute) and can_finish(shifts, minute, labor, pause) {
      result is some(start) and start <= minute
    }
  }

  first = first_open_shift(shifts, ready)
  var start = max((try shifts.get(first)).start, ready), left: Int = labor
  for index in first..shifts.size {
    invariant ready <= start and left > 0
    invariant if index == first {
      start == max(shifts[first].start, ready)
    } else {
      start < shifts[index - 1].end
    }

    invariant minutes_from(shifts[..index], start) + left == labor
    invariant every at in 1..index {
      shifts[at - 1].end <= start or shifts[at].start - shifts[at - 1].end <= pause
    }

    invariant every minute in ready..start {
      not (is_working(shifts, minute) and can_finish(shifts, minute, labor, pause))
    }

    shift = shifts[index]
    if index > first and shift.start - shifts[index - 1].end > pause {
      start = shift.start
      left = labor
    }

    left -= shift.end - max(shift.start, start)
    proof more_shifts_have_more(shifts, index + 1, start)
    if left <= 0 { return start }
  }

  none
}

// Books the first working minutes from `ready` on, or returns none if the shifts run out.
pub fn book(shifts: [Span], ready: Time, labor: Labor) -> Booking? {
  proved require are_in_order(shifts)
  claim (result is none) == (minutes_from(shifts, ready) < labor)
  claim if result is some(booking) {
    ready <= booking.start
      and minutes_in(booking.stints) == labor
      and every stint in booking.stints { is_in_a_shift(stint, shifts) }
  }

  // No working minute is passed over.
  claim if result is some(booking) {
    every shift in shifts { is_filled(shift, ready, booking.end, booking.stints) }
  }

  claim every pause: Int {
    if result is some(booking) and can_finish(shifts, ready, labor, pause) {
      has_no_stop_over(booking.stints, pause)
    }
  }

  first_shift = first_open_shift(shifts, ready)
  first = max((try shifts.get(first_shift)).start, ready)
  var stints = List<Span>(), now = first, left: Int = labor
  for index in first_shift..shifts.size {
    invariant first <= now and left > 0 and minutes_in(stints) + left == labor
    invariant every stint in stints { first <= stint.start and stint.end <= now }

    invariant every shift in shifts[..index] {
      is_filled(shift, ready, shift.end, stints) and shift.end <= now
    }

    invariant minutes_from(shifts[..index], ready) + left == labor
    invariant index == shifts.size
      or max(shifts[index].start, now) == max(shifts[index].start, ready)

    // The first stint begins on the first working minute.
    invariant if stints.size == 0 {
      now == first and index == first_shift
    } else {
      stints[0].start == first
    }

    // Each stint runs to the end of its shift, so the work's only stops are the shifts' own.
    invariant stints.size == 0
      or (index > 0 and stints[stints.size - 1].end == shifts[index - 1].end)
    invariant every pause: Int {
      if can_finish(shifts, ready, labor, pause) { has_no_stop_over(stints, pause) }
    }

    shift = shifts[index]
    start = max(shift.start, now)
    if start >= shift.end { continue }
    now = min(shift.end, start + left)
    stints.push(Span { start, end: now })
    left -= now - start
    if left == 0 { return Booking { start: first, end: now, stints } }
  }

  none
}

// Returns the parts of the shifts that lie between two times.
pub fn working_time(shifts: [Span], from: Time, to: Time) -> List<Span> {
  proved require are_in_order(shifts)
  claim are_in_order(result)
  claim every span in result {
    from <= span.start and span.end <= to and is_in_a_shift(span, shifts)
  }

  claim every shift in shifts { is_filled(shift, from, to, result) }

  var spans = List<Span>()
  for index in first_open_shift(shifts, from)..shifts.size {
    invariant every span in spans { index > 0 and span.end <= shifts[index - 1].end }

    start = max(shifts[index].start, from)
    if start >= to { break }
    spans.push(Span { start, end: min(shifts[index].end, to) })
  }

  spans
}
