import ./helpers { new_york }

fn date(text: Str) -> Date { Date.parse(text) else panic("not a date") }

fn in_new_york() -> Zone { zone.parse_posix(new_york) else panic("not a zone") }

fn in_utc(shifts: [Span]) -> List<Text> {
  shifts.map(shift => {
    start = wall_time(shift.start, Zone.new_utc())
    "{start.date} {start.time.hour.zero_pad(2)}:{start.time.minute.zero_pad(2)} +{shift.minutes()}"
  })
}

const week: List<Hours> = [
  Hours { weekday: :monday, start: 750, end: 930 },
  Hours { weekday: :monday, start: 420, end: 720 },
  Hours { weekday: :saturday, start: 1320, end: 1440 },
]

test "shifts repeat each week, in order, from the first day" {
  calendar = Calendar { first_day: date("2027-01-06"), hours: week }
  expect in_utc(calendar.shifts(Zone.new_utc(), 11)) == [
    "2027-01-09 22:00 +120",
    "2027-01-11 07:00 +300",
    "2027-01-11 12:30 +180",
    "2027-01-16 22:00 +120",
  ]
}

test "a day off has no shifts" {
  days_off = Set.of([date("2027-01-11")])
  calendar = Calendar { first_day: date("2027-01-10"), hours: week, days_off }
  expect in_utc(calendar.shifts(Zone.new_utc(), 7)) == ["2027-01-16 22:00 +120"]
}

test "the weekend when the clocks go forward is an hour short" {
  calendar = Calendar { first_day: date("2027-03-13"), hours: week }
  shifts = calendar.shifts(in_new_york(), 3)
  expect shifts[1].start - shifts[0].end == 30 * 60
  expect wall_time(shifts[1].start, in_new_york()).time.hour == 7
}

fn sunday_shifts(day: Str, start: MinuteOfDay, end: MinuteOfDay) -> List<Text> {
  require start < end

  calendar = Calendar { first_day: date(day), hours: [Hours { weekday: :sunday, start, end }] }
  in_utc(calendar.shifts(in_new_york(), 1))
}

test "a shift that starts or ends as the clocks change stays inside the hours" {
  expect sunday_shifts("2027-03-14", 150, 300) == ["2027-03-14 07:30 +90"]
  expect sunday_shifts("2027-03-14", 0, 150) == ["2027-03-14 05:00 +90"]
  expect sunday_shifts("2027-11-07", 90, 300) == ["2027-11-07 06:30 +210"]
  expect sunday_shifts("2027-11-07", 0, 90) == ["2027-11-07 04:00 +90"]
  expect sunday_shifts("2027-11-07", 75, 105) == []
  expect sunday_shifts("2027-11-07", 0, 1440) == ["2027-11-07 04:00 +1500"]
}

test "a shift stops if the clocks jump out of its hours and back" {
  // On 10 April these clocks go from 02:00 to 03:00, and ten minutes later to 02:10.
  local = try zone.parse_posix("AAA0BBB,J100/2,J100/3:10")
  hours: List<Hours> = [Hours { weekday: :saturday, start: 0, end: 150 }]
  expect in_utc(Calendar { first_day: date("2027-04-10"), hours }.shifts(local, 1))
    == ["2027-04-10 00:00 +120"]
}

test "shifts reach both ends of the calendar" {
  expect Calendar { first_day: date("0000-01-01"), hours: week }.shifts(in_new_york(), 3).size == 3
  expect Calendar { first_day: date("9999-12-19"), hours: week }.shifts(in_new_york(), 99).size == 2
}

// Zones, each with a date to look around. All but the first two change their clocks that day.
table Place        | rule: Str                          | change: Str {
  utc              | "UTC0"                             | "2028-02-29"
  kathmandu        | "NPT-5:45"                         | "1970-01-01"
  new_york_spring  | new_york                           | "2027-03-14"
  new_york_fall    | new_york                           | "2027-11-07"
  havana_spring    | "CST5CDT,M3.2.0/0,M11.1.0/1"       | "2027-03-14"
  havana_fall      | "CST5CDT,M3.2.0/0,M11.1.0/1"       | "2027-11-07"
  santiago_fall    | "CLT4CLST,M9.1.6/24,M4.1.6/24"     | "2027-04-03"
  nuuk_spring      | "WGT2WGST,M3.5.0/-1,M10.5.0/0"     | "2027-03-27"
  lord_howe_spring | "LHST-10:30LHDT-11,M10.1.0,M4.1.0" | "2027-10-03"
  lord_howe_fall   | "LHST-10:30LHDT-11,M10.1.0,M4.1.0" | "2027-04-04"
}

type HalfHours = Int where 0 <= it <= 48
type DayOfJob = Int where 0 <= it < 9

test "the shifts are all of the hours, less an hour at most around a change of the clocks" (
  place: Place,
  ranges: List<(Weekday, HalfHours, HalfHours)>,
  days_before_change: DayOfJob,
  offs: [DayOfJob?; 2],
) {
  var hours = List<Hours>()
  for (weekday, a, b) in ranges {
    if a == b { continue }
    range = Hours { weekday, start: min(a, b) * 30, end: max(a, b) * 30 }
    if not hours.any(other => other.overlaps(range)) { hours.push(range) }
  }

  local = try zone.parse_posix(place.rule)
  first_day = try date(place.change).plus_days(-days_before_change)
  days_off = Set.of(offs.filter_map(off => first_day.plus_days(try off)))
  shifts = Calendar { first_day, hours, days_off }.shifts(local, 9)
  expect every at in 1..shifts.size { shifts[at - 1].end <= shifts[at].start }

  for quarter in -96..10 * 96 {
    moment = first_day.start_of_day() + 15m * quarter
    wall = local.to_local(moment)
    is_allowed = 0 <= wall.date.day_number() - first_day.day_number() < 9
      and not days_off.has(wall.date)
      and hours.any(range => {
        range.weekday.name == local.format("%A", moment).lower_ascii()
          and range.start <= wall.time.hour * 60 + wall.time.minute < range.end
      })

    if shifts.any(shift => shift.start * 60 <= moment.seconds() < shift.end * 60) {
      expect is_allowed
    } else if local.offset_at(moment - 1h) == local.offset_at(moment + 1h) {
      expect not is_allowed
    }
  }
}

test "a calendar repeats 400 years after its first day or its last day off" {
  (early, first_day, late) =
    (try Date.of(2026, 1, 1), try Date.of(2027, 1, 1), try Date.of(2028, 1, 1))
  (off, days) = each((early, 146_097), (late, 146_097 + 365))
  calendar = Calendar { first_day, hours: [], days_off: Set.of([off, early]) }
  expect not calendar.repeats_after(days) and calendar.repeats_after(days + 1)
}
