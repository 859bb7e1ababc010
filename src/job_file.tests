import random
import ./helpers { new_york }
import ./units { Minutes }

const header = """
  start 2027-01-11
  hours mon-tue 07:00-12:00 12:30-15:30
  dry tape 40% 10h, 60% 18h

  """

const whole = header + """
  # Every kind of line.
  off 2027-01-12 2027-01-18
  room Bedroom #2
    humidity 50%
    adjoins  main   HALL
    coat tape 2h
    coat Hot mud 1h
    Pause hot  MUD 5m
    sand 30m
  Room Main hall
    coat tape 45m
    humidity 40%
  dry hot mud 90% 1h30m
  """

fn parse_in_utc(bytes: [u8]) -> JobFile { parse(bytes, Zone.new_utc()) }

test "a file becomes a job and a calendar" {
  file = parse_in_utc(each(whole, "\u{feff}" + whole.replace("\n", "\r\n")))
  expect file.job.rooms == [
    Room {
      name: "Bedroom #2",
      steps: [
        Step { work: :coat("tape", 18 * 60), labor: 120 },
        Step { work: :coat("Hot mud", 90), labor: 60, pause: 5 },
        Step { work: :sand, labor: 30 },
      ],
    },
    Room { name: "Main hall", steps: [Step { work: :coat("tape", 10 * 60), labor: 45 }] },
  ]

  expect file.job.neighbors == [[1], [0]]
  expect "{file.calendar.first_day}" == "2027-01-11" and file.calendar.days_off.size == 2
  expect file.calendar.hours.map(hours => (hours.weekday, hours.start, hours.end))
    == [(:monday, 420, 720), (:tuesday, 420, 720), (:monday, 750, 930), (:tuesday, 750, 930)]
}

// All that Unicode says must end a line. Text that's pasted from other programs may mix them.
const line_breaks = ["\n", "\r\n", "\r", "\u{b}", "\u{c}", "\u{85}", "\u{2028}", "\u{2029}"]

test "every line counts, however the lines end and whatever notes are among them" (seed: Int) {
  var rng = random.new(seed), text = ""
  for line in whole.lines() {
    note = try rng.choice(["", "#", "# sand 1h"])
    for written in [note, line] { text.add(written + try rng.choice(line_breaks)) }
  }

  (file, plain) = (parse_in_utc(text), parse_in_utc(whole))
  expect file.job == plain.job and file.calendar == plain.calendar
}

test "a no-break space, as in text from an e-mail, is a space like any other" {
  space = each("\u{a0}", "\u{202f}", "\u{3000}")
  pasted = each(
    whole.replace("dry hot mud 90% 1h30m", "dry hot{space}mud 50% 1h30m\ndry hot mud 90% 9h"),
    whole.replace("\n  ", "\n{space} "),
    whole.replace(" ", space),
  )

  expect parse_in_utc(pasted).job == parse_in_utc(whole).job
}

// A table may have entries at 20%, 40%, 60% and 80%, and its times needn't rise.
type MadeUpTable = [Minutes?; 4]
type MadeUpWork = tape | hot_mud | sand
data MadeUpStep { work: MadeUpWork, labor: Labor }
type MadeUpSteps = List<MadeUpStep> where 1 <= it.size <= 4
type Tenths = Int where 1 <= it <= 9
data MadeUpRoom { tenths: Tenths, steps: MadeUpSteps, adjoins: [Bool; 3] }

const room_names = ["Den", "Main hall", "Küche"]
const coat_names = ["tape", "hot mud"]

// Looks up and then down from the humidity, as a foreman would with a finger on the table.
fn time_by_hand(times: MadeUpTable, humidity: Int) -> Minutes? {
  var above: Minutes? = none, below: Minutes? = none
  for at, minutes in times {
    if (at + 1) * 20 >= humidity { above = above else minutes }
    if (at + 1) * 20 <= humidity { below = minutes else below }
  }

  max(try above, below else 0)
}

// Each line of the table may be anywhere in the file, and a room's other lines among its steps.
fn written(rooms: [MadeUpRoom; 3], tables: [MadeUpTable; 2], seed: Int) -> Text {
  var rng = random.new(seed), lines: List<Text> = ["start 2027-01-11", "hours mon 07:00-08:00"]
  for at, room in rooms {
    var own = room.steps.map(step => match step.work {
      :sand => "sand {step.labor}m"
      else => "coat {coat_names[Int(step.work)]} {step.labor}m"
    })

    own.insert(rng.below(own.size + 1), "Humidity {room.tenths * 10}%")
    names = [0, 1, 2]
      .filter(other => other != at and room.adjoins[other])
      .map(other => unicode.upper(room_names[other]))
    for some_names in names.chunks(rng.between(1, 2)) {
      own.insert(rng.below(own.size + 1), "ADJOINS {some_names.join(" ,  ")}")
    }

    lines += ["room {room_names[at]}"] + own
  }

  for coat, times in tables {
    var entries = List<Text>()
    for at, time in times {
      if time is some(minutes) { entries.push("{(at + 1) * 20}% {minutes}m") }
    }

    rng.shuffle(edit entries)
    for pairs in entries.chunks(rng.between(1, 4)) {
      line = "dry {coat_names[coat].upper_ascii()} {pairs.join(", ")}"
      lines.insert(rng.below(lines.size + 1), line)
    }
  }

  lines.join("\n")
}

test "a job reads back as it's written, unless its table falls short" (
  rooms: [MadeUpRoom; 3],
  tables: [MadeUpTable; 2],
  seed: Int,
) {
  text = written(rooms, tables, seed)
  var expected = List<Room>()
  for at, room in rooms {
    var steps = List<Step>()
    for step in room.steps {
      if step.work is :sand {
        steps.push(Step { work: :sand, labor: step.labor })
      } else if time_by_hand(tables[Int(step.work)], room.tenths * 10) is some(minutes) {
        steps.push(Step { work: :coat(coat_names[Int(step.work)], minutes), labor: step.labor })
      } else {
        expect parse_in_utc(text) fails BadFile { .. }
        return
      }
    }

    expected.push(Room { name: room_names[at], steps })
  }

  job = parse_in_utc(text).job
  expect job.rooms == expected
  for a in 0..3 {
    expect job.neighbors[a].sorted()
      == [0, 1, 2].filter(b => a != b and (rooms[a].adjoins[b] or rooms[b].adjoins[a]))
  }
}

// Returns what's wrong with a file that has these lines from line 4 on.
fn problem(lines: Str) -> Text {
  _ = parse_in_utc(header + lines) catch bad { return "{bad.line else 0}: {bad.message}" }
  "none"
}

test "a mistake in the calendar or the table is reported with its line" {
  expect problem("start 2027-01-12") == "4: the job already has a start date"
  expect problem("hours sun-mon 11:00-12:15") == "4: 11:00-12:15 overlaps other hours on monday"
  expect problem("hours sat 22:00-06:00")
    == "4: 22:00-06:00 has to end after it starts. Split a night shift at 24:00"
  expect problem("dry Tape 60% 1h") == `4: "Tape" already has a drying time for 60%`
  expect problem(each("dry 60% 1h", "dry fill", "dry fill 60%", "dry fill 40% 1h 60% 2h"))
    == "4: write this as: dry tape 40% 12h, 60% 18h"
  expect problem(each("dry", "dry fill, light 40% 1h", "dry fill 40% 1h,"))
    == "4: write this as: dry tape 40% 12h, 60% 18h"
  expect problem("dry fill 40% 1h, 40% 2h") == `4: "fill" already has a drying time for 40%`
  expect problem("off") == "4: write this as: off 2027-01-18"
  expect problem("\npaint").starts_with(`5: "paint" isn't one of`)
}

test "a line of three ranges is accepted just if its times are in the order of the day" {
  times = ["00:00", "06:00", "12:00", "22:00", "24:00"]
  picked = List.filled_by(6, _ => each(times))
  ranges = picked.chunks(2).map(ends => ends.join("-"))
  is_in_order = picked.is_sorted() and picked.chunks(2).all(ends => ends[0] != ends[1])
  found = problem("hours wed-fri {ranges.join(" ")}\nroom A\nhumidity 60%\nsand 1h")
  expect (found == "none") == is_in_order
}

test "a range that's out of order and also overlaps or runs backward is reported for that" {
  expect problem("hours wed 07:00-09:00 13:00-15:00 08:00-10:00")
    == "4: 08:00-10:00 overlaps other hours on wednesday"
  expect problem("hours sun-mon 22:00-24:00 06:00-08:00")
    == "4: 06:00-08:00 overlaps other hours on monday"
  expect problem("hours wed 13:00-15:00 09:00-08:00").starts_with("4: 09:00-08:00 has to end after")
}

test "a line with a doubtful time or a range out of order is judged from left to right" {
  // The first range overlaps only on the line's second day.
  expect problem("hours sun-mon 08:00-09:00 {each("1:00-3:30", "06:00-07:00", "noon 1:00-3:30")}")
    == "4: 08:00-09:00 overlaps other hours on monday"
  expect problem("hours wed 09:00-08:00 1:00-3:30").starts_with("4: 09:00-08:00 has to end after")
  expect problem("hours wed 12:00-15:00 07:00-12:00 1:00-3:30")
    .starts_with("4: 07:00-12:00 comes before 12:00-15:00.")
  expect problem("hours wed 1:00-3:30 00:00-00:30").starts_with("4: 1:00 could be")
  expect problem("hours wed 07:00-12:00 06:00-5:00").starts_with("4: 5:00 could be")
}

test "any other hours line is judged from left to right too" {
  expect problem("hours sun-mon 08:00-09:00 {each("08:30-10:00", "07:00-06:00", "noon")}")
    == "4: 08:00-09:00 overlaps other hours on monday"
}

test "a slip in a dry line's first pair is reported, and isn't taken for part of the name" {
  first_pair = each("70 40h", "70%40h", "70%: 40h")
  room = "room A\nhumidity 70%\ncoat tape 1h"
  expect problem("dry tape {first_pair}, 80% 36h\ndry tape 90% 30h\n{room}")
    == "4: write this as: dry tape 40% 12h, 60% 18h"
}

test "a mistake in a room is reported with its line" {
  room = "room A\nhumidity 60%\nsand 1h\n"
  expect problem(room) == "none"
  expect problem("sand 1h") == "4: this line has to come after a room line"
  expect problem("room A\nsand 1h") == `4: "A" has no humidity`
  expect problem("room A\nhumidity 5%") == `4: "A" has no coats or sanding`
  expect problem("room A, B") == "4: a room's name can't have a comma"
  expect problem("room") == "4: write this as: room Kitchen"
  expect problem(room + each("adjoins", "adjoins A,"))
    == "7: write this as: adjoins Hall, Dining room"
  expect problem(room + each("sand", "sand 1h 30m")) == "7: write this as: sand 45m"
  expect problem(room + "room a") == `7: there's already a room named "a"`
  expect problem(room + "humidity 5%") == `7: "A" already has a humidity`
  expect problem(room + "adjoins B") == `7: there's no room named "B"`
  expect problem(room + "adjoins A") == `7: "A" can't adjoin itself`
  expect problem(room + "coat fill 1h") == `7: there's no dry line for "fill"`
  expect problem("room A\nhumidity 61%\ncoat tape 1h")
    == `6: the table for "tape" doesn't reach 61%. Add a time for that or above`
}

const taped = "room A\nhumidity 60%\ncoat tape 1h\n"

test "adjoins in a room's name is reported as the line is read, wherever and however it's written" {
  name = "{each("", "Hall", "Hall, ")}{each("adjoins", "ADJOINS")}{each("", ":Den", " A, B")}"
  expect problem("{taped}adjoins B\nroom {name}\npaint") == `8: put "adjoins" on a line of its own`
}

test "sanding as a type of coat is reported as the line is read, however it's written" {
  name = each("sand", "SAND", "Sanding", "\u{a0}sanding ")
  line = each("coat {name} 1h", "dry {name} 60% 1h, 100% 0m", "pause {name} 0m")
  expect problem("{taped}adjoins B\n{line}\npaint")
    == "8: sanding isn't a coat. Write it under its room as: sand 45m"
}

test "a line's other mistakes come before its type being sanding" {
  expect problem(taped + each("coat sand 0m", "dry sand 60% soon", "pause sand soon"))
    .starts_with("7: expected")
  expect problem(taped + each("coat sand", "dry sand", "pause sand"))
    .starts_with("7: write this as")
  expect problem("coat sand 1h") == "4: this line has to come after a room line"
}

test "a done coat dries from its time, even if other lines come between or it came too soon" {
  lines = "adjoins B\nDONE 2027-01-10 6:00\nsand 1h\ndone 2027-01-10 06:00\nsand 2h\n"
  file = parse_in_utc(header + taped + lines + "room B\nhumidity 40%\nsand 1h")
  expect file.job.rooms.map(room => room.steps.map(step => step.state))
    == [[:done(file.start), :done(file.start - 18 * 60), :to_do], [:to_do]]
}

fn parse_in_new_york(start: Str, lines: Str) -> JobFile {
  local = zone.parse_posix(new_york) else panic("not a zone")
  parse(header.replace("2027-01-11", start) + taped + lines, local)
}

test "a done time that the clocks show twice is the later moment" {
  file = parse_in_new_york("2027-11-07 02:00", "done 2027-11-07 01:30")
  expect file.job.rooms[0].steps[0].state == :done(file.start - 30 + 18 * 60)
}

test "a done time of 02:30 that the clocks skip is 03:30, and so comes after 03:29" {
  done = "done 2027-03-14 02:30"
  file = parse_in_new_york("2027-03-14 03:30", done)
  expect file.job.rooms[0].steps[0].state == :done(file.start + 18 * 60)
  expect parse_in_new_york("2027-03-14 03:29", done) fails BadFile { line: 7, .. }
  expect parse_in_new_york("2027-03-15", "{done}\nsand 1h\ndone 2027-03-14 03:29") fails BadFile {
    line: 9,
    ..,
  }
}

test "a mistake in a done line is reported with its line" {
  done = "done 2027-01-10 09:00\n"
  expect problem(taped + each(done, "done 2027-01-10 24:00", "done 2027-01-11 0:00")) == "none"
  expect problem(taped + each("done", "done 2027-01-10", "done 2027-01-10 9:00 am"))
    == "7: write this as: done 2027-01-11 15:30"
  expect problem(taped + each("done monday 09:00", "done 2027-01-10 9")).starts_with("7: expected")
  expect problem(done) == "4: this line has to come after a room line"
  expect problem(taped + "room B\n" + done) == `8: "B" has no coat or sanding above this line`
  expect problem(taped + done + done) == "8: the step above already has a done line"
  expect problem(taped + "sand 1h\n" + done) == `8: an earlier step of "A", on line 6, isn't done`
  expect problem(taped + done + "sand 1h\ndone 2027-01-10 08:59")
    == "9: 2027-01-10 08:59 is before the previous step was done, at 2027-01-10 09:00"
  expect problem("room A\nhumidity 60%\ncoat fill 1h\n" + done)
    == `6: there's no dry line for "fill"`
}

test "a left line gives its step's labor, which may be more than was first written" {
  lines = "done 2027-01-10 06:00\nsand 1h\nLeft 3h\nsand 2h"
  expect parse_in_utc(header + taped + lines).job.rooms[0].steps_left()
    == [Step { work: :sand, labor: 180, state: :begun }, Step { work: :sand, labor: 120 }]
}

test "a mistake in a left line is reported with its line" {
  (left, done) = ("left 5m\n", "done 2027-01-10 09:00\n")
  expect problem(taped + each("left", "left 1h 30m")) == "7: write this as: left 45m"
  expect problem(taped + "left 0m") == `7: expected at least a minute of labor, but found "0m"`
  expect problem(left) == "4: this line has to come after a room line"
  expect problem(taped + "room B\n" + left) == `8: "B" has no coat or sanding above this line`
  expect problem(taped + done + left) == "8: the step above already has a done line"
  expect problem(taped + left + each(left, done)) == "8: the step above already has a left line"
  expect problem(taped + each("#\n", left) + "sand 1h\n" + left)
    == `9: an earlier step of "A", on line 6, isn't done`
}

test "a pause line applies to its type in every room, wherever it is" {
  var lines = "{taped}left 5m\ncoat fill 1h\nsand 1h\nroom B\nhumidity 9%\ncoat TAPE 1h".lines()
  lines.insert(each(0..=lines.size), "pause Tape 0m\npause unused 1h")
  job = parse_in_utc("{header}{lines.join("\n")}\ndry fill 60% 1h\ndry unused 60% 1h").job
  expect job.rooms.map(room => room.steps.map(step => step.pause)) == [[0, none, none], [0]]
}

test "a mistake in a pause line is reported with its line" {
  expect problem(each("pause", "pause 30m", "pause tape")) == "4: write this as: pause skim 30m"
  expect problem("pause tape {each("30", "-5m", "1d", "soon")}")
    .starts_with("4: expected a length of time")
  expect problem("pause tape 30m\npause TAPE 30m") == `5: "TAPE" already has a pause, on line 4`
  expect problem("{taped}pause fill 1h\npause cap 1h") == `7: there's no dry line for "fill"`
}

test "of a pause line with no dry line and a room's mistake, the earlier is reported" {
  expect problem("pause cap 1h\n{taped}{each("coat cap 1h", "adjoins B", "room B")}")
    == `4: there's no dry line for "cap"`
  expect problem("{taped}coat cap 1h\npause cap 1h") == `7: there's no dry line for "cap"`
  expect problem("{taped}adjoins B\npause cap 1h") == `7: there's no room named "B"`
}

test "a file with no room is reported for that, and not for a pause line with no dry line" {
  expect parse_in_utc(header + "pause cap 1h") fails missing("room")
}

test "the message for an unknown keyword lists them all" {
  expect problem("paint")
    == `4: "paint" isn't one of start, hours, off, dry, pause, room, humidity, `
      + "adjoins, coat, sand, done or left"
}

test "a done time after the start is reported, wherever the start line is" {
  late = each("2027-01-11 00:01", "9999-12-31 24:00")
  message = "{late} is after the start, which is 2027-01-11 00:00"
  expect problem(taped + "done {late}\nsand 1h\ndone 2027-01-10 09:00") == "7: {message}"
  expect parse_in_utc(
    header.replace("start", "#") + taped + "done {late}\nstart 2027-01-11"
  ) fails BadFile { line: 7, message }
}

test "each kind of line break counts as one line in a mistake's place" {
  expect problem("# A note{each(line_breaks)}off") == "5: write this as: off 2027-01-18"
}

test "a file needs a start, hours and a room, in UTF-8" {
  expect parse_in_utc("") fails missing("start")
  expect parse_in_utc("start 2027-01-11") fails missing("hours")
  expect parse_in_utc(header) fails missing("room")
  expect parse_in_utc([0xff]) fails BadFile { line: none, message: "the job file isn't UTF-8 text" }
}

test "a damaged file is read or refused, and never crashes" (position: u16, new_byte: u8?) {
  var bytes = copy whole.bytes
  index = Int(position) % bytes.size
  if new_byte is some(byte) { bytes[index] = byte } else { bytes.truncate(index) }
  _ = parse_in_utc(bytes) catch bad {
    expect not bad.message.is_empty()
    return
  }
}
