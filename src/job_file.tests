const header = """
  start 2027-01-11
  hours mon-tue 07:00-12:00 12:30-15:30
  dry tape 40% 10h, 60% 18h

  """

const whole = header + """
  # Every kind of line.
  off 2027-01-12 2027-01-18
  room Bedroom #2
    humidity 50%
    adjoins  main   HALL
    coat tape 2h
    coat Hot mud 1h
    sand 30m
  Room Main hall
    coat tape 45m
    humidity 40%
  dry hot mud 90% 1h30m
  """

test "a file becomes a job and a calendar" {
  file = parse(each(whole, "\u{feff}" + whole.replace("\n", "\r\n")))
  expect file.job.rooms == [
    Room {
      name: "Bedroom #2",
      steps: [
        Step { work: :coat("tape", 18 * 60), labor: 120 },
        Step { work: :coat("Hot mud", 90), labor: 60 },
        Step { work: :sand, labor: 30 },
      ],
    },
    Room { name: "Main hall", steps: [Step { work: :coat("tape", 10 * 60), labor: 45 }] },
  ]

  expect file.job.neighbors == [[1], [0]]
  expect "{file.calendar.first_day}" == "2027-01-11" and file.calendar.days_off.size == 2
  expect file.calendar.hours.map(hours => (hours.weekday, hours.start, hours.end))
    == [(:monday, 420, 720), (:monday, 750, 930), (:tuesday, 420, 720), (:tuesday, 750, 930)]
}

// Returns what's wrong with a file that has these lines from line 4 on.
fn problem(lines: Str) -> Text {
  _ = parse(header + lines) catch bad { return "{bad.line else 0}: {bad.message}" }
  "none"
}

test "a mistake in the calendar or the table is reported with its line" {
  expect problem("start 2027-01-12") == "4: the job already has a start date"
  expect problem("hours sun-mon 11:00-12:15") == "4: 11:00-12:15 overlaps other hours on monday"
  expect problem("hours sat 22:00-06:00")
    == "4: 22:00-06:00 has to end after it starts. Split a night shift at 24:00"
  expect problem("dry Tape 60% 1h") == `4: "Tape" already has a drying time for 60%`
  expect problem(each("dry 60% 1h", "dry fill", "dry fill 60%", "dry fill 40% 1h 60% 2h"))
    == "4: write this as: dry tape 40% 12h, 60% 18h"
  expect problem("\npaint").starts_with(`5: "paint" isn't one of`)
}

test "a mistake in a room is reported with its line" {
  room = "room A\nhumidity 60%\nsand 1h\n"
  expect problem(room) == "none"
  expect problem("sand 1h") == "4: this line has to come after a room line"
  expect problem("room A\nsand 1h") == `4: "A" has no humidity`
  expect problem("room A\nhumidity 5%") == `4: "A" has no coats or sanding`
  expect problem("room A, B") == "4: a room's name can't have a comma"
  expect problem(room + "room a") == `7: there's already a room named "a"`
  expect problem(room + "humidity 5%") == `7: "A" already has a humidity`
  expect problem(room + "adjoins B") == `7: there's no room named "B"`
  expect problem(room + "adjoins A") == `7: "A" can't adjoin itself`
  expect problem(room + "coat fill 1h") == `7: there's no dry line for "fill"`
  expect problem("room A\nhumidity 61%\ncoat tape 1h")
    == `6: the table for "tape" doesn't reach 61%. Add a time for that or above`
}

test "a file needs a start, hours and a room, in UTF-8" {
  expect parse("") fails missing("start")
  expect parse("start 2027-01-11") fails missing("hours")
  expect parse(header) fails missing("room")
  expect parse([0xff]) fails BadFile { line: none, message: "the job file isn't UTF-8 text" }
}

test "a damaged file is read or refused, and never crashes" (position: u16, new_byte: u8?) {
  var bytes = copy whole.bytes
  index = Int(position) % bytes.size
  if new_byte is some(byte) { bytes[index] = byte } else { bytes.truncate(index) }
  _ = parse(bytes) catch bad {
    expect not bad.message.is_empty()
    return
  }
}
