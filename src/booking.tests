const shifts = [
  Span { start: 10, end: 15 },
  Span { start: 17, end: 20 },
  Span { start: 20, end: 21 },
  Span { start: 30, end: 40 },
]

fn minutes_of(spans: [Span]) -> List<Int> {
  spans.flat_map(span => List.filled_by(span.minutes(), at => span.start + at))
}

test "a step stops for a break and carries on after it" {
  booking = try book(shifts, 13, 4)
  expect booking.stints == [Span { start: 13, end: 15 }, Span { start: 17, end: 19 }]
}

test "a booking is the first working minutes, and there's none only if they run out" {
  for ready in 0..45 {
    open = minutes_of(shifts).filter(minute => minute >= ready)
    expect first_working_minute(shifts, ready) == open.first()
    for labor in 1..25 {
      expect earliest_start(shifts, ready, labor, none) == open.first()
      booked = book(shifts, ready, labor)
      expect (booked is none) == (open.size < labor)
      if booked is some(booking) {
        expect minutes_of(booking.stints) == open[..labor]
        expect booking.start == open[0] and booking.end == open[labor - 1] + 1
      }
    }
  }
}

// Whether the first `labor` of these working minutes have no more than `pause` between any two.
fn stops_briefly(minutes: [Int], labor: Int, pause: Int) -> Bool {
  if minutes.size < labor { return false }
  for at in 1..labor {
    if minutes[at] - minutes[at - 1] - 1 > pause { return false }
  }

  true
}

test "work with a limit on its stops starts at the first minute from which it can keep to that" {
  pause = each(0, 1, 2, 8, 9)
  for ready in 0..45 {
    open = minutes_of(shifts).filter(minute => minute >= ready)
    for labor in 1..25 {
      expected = open.first_where(start => {
        stops_briefly(open.filter(minute => minute >= start), labor, pause)
      })

      expect earliest_start_to_finish(shifts, ready, labor, pause) == expected
      expect earliest_start(shifts, ready, labor, pause) == expected
    }
  }
}
