fn date(text: Str) -> Date { Date.parse(text) else panic("not a date") }

fn new_york() -> Zone {
  zone.parse_posix("EST5EDT,M3.2.0,M11.1.0") else panic("not a zone")
}

fn in_utc(shifts: [Span]) -> List<Text> {
  shifts.map(shift => {
    start = wall_time(shift.start, Zone.new_utc())
    "{start.date} {start.time.hour.zero_pad(2)}:{start.time.minute.zero_pad(2)} +{shift.minutes()}"
  })
}

const week: List<Hours> = [
  Hours { weekday: :monday, start: 750, end: 930 },
  Hours { weekday: :monday, start: 420, end: 720 },
  Hours { weekday: :saturday, start: 1320, end: 1440 },
]

test "shifts repeat each week, in order, from the first day" {
  calendar = Calendar { first_day: date("2027-01-06"), hours: week }
  expect in_utc(calendar.shifts(Zone.new_utc(), 11)) == [
    "2027-01-09 22:00 +120",
    "2027-01-11 07:00 +300",
    "2027-01-11 12:30 +180",
    "2027-01-16 22:00 +120",
  ]
}

test "a day off has no shifts" {
  days_off = Set.of([date("2027-01-11")])
  calendar = Calendar { first_day: date("2027-01-10"), hours: week, days_off }
  expect in_utc(calendar.shifts(Zone.new_utc(), 7)) == ["2027-01-16 22:00 +120"]
}

test "the weekend when the clocks go forward is an hour short" {
  calendar = Calendar { first_day: date("2027-03-13"), hours: week }
  shifts = calendar.shifts(new_york(), 3)
  expect shifts[1].start - shifts[0].end == 30 * 60
  expect wall_time(shifts[1].start, new_york()).time.hour == 7
}

fn sunday_shifts(day: Str, start: MinuteOfDay, end: MinuteOfDay) -> List<Text> {
  require start < end

  calendar = Calendar { first_day: date(day), hours: [Hours { weekday: :sunday, start, end }] }
  in_utc(calendar.shifts(new_york(), 1))
}

test "a shift that starts or ends as the clocks change stays inside the hours" {
  expect sunday_shifts("2027-03-14", 150, 300) == ["2027-03-14 07:30 +90"]
  expect sunday_shifts("2027-03-14", 0, 150) == ["2027-03-14 05:00 +90"]
  expect sunday_shifts("2027-11-07", 90, 300) == ["2027-11-07 06:30 +210"]
  expect sunday_shifts("2027-11-07", 0, 90) == ["2027-11-07 04:00 +90"]
  expect sunday_shifts("2027-11-07", 75, 105) == []
  expect sunday_shifts("2027-11-07", 0, 1440) == ["2027-11-07 04:00 +1500"]
}

test "shifts reach both ends of the calendar" {
  expect Calendar { first_day: date("0000-01-01"), hours: week }.shifts(new_york(), 3).size == 3
  expect Calendar { first_day: date("9999-12-19"), hours: week }.shifts(new_york(), 99).size == 2
}
