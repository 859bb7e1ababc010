import ./helpers { short_days }

test "the clock counts just the working minutes before a time" {
  days = each(0, 1, 3)
  shifts = short_days(days)
  clock = WorkClock.new(shifts)
  var worked = 0
  for minute in -5..100 {
    expect clock.minutes_before(minute) == worked
    if 0 <= minute < days * 24 and minute % 24 < 8 { worked += 1 }
  }
}
