// Reads the foreman's job file. README.md describes its lines.
part job_file_rules

import time { Date }
import unicode
import zone { Zone }
import ./calendar { Calendar, Hours, MinuteOfDay, Start, WallTime }
import ./drying { Entry, Humidity }
import ./job { Job, Room, Step, Work }
import ./units { Labor, Minutes, Time }
import ./values { Mistake, wall_time_text }

pub data JobFile { job: Job, calendar: Calendar, start: Time }

// `line` is none if something is missing from the whole file.
pub data BadFile { line: Int?, message: Text }

// A line may name a room or a coat that comes later, so names are looked up once all are read.
data StepDraft { line: Int, coat: Text?, labor: Labor }

data DoneLine { line: Int, at: WallTime }
data LeftLine { line: Int, labor: Labor }
data PauseLine { line: Int, name: Text, minutes: Minutes }

data RoomDraft {
  line: Int,
  name: Text,
  humidity: Humidity? = none,
  steps: List<StepDraft> = [],
  done: List<DoneLine> = [],        // one for each of its first steps
  left: LeftLine? = none,           // for the step after those
  adjoins: List<(Int, Text)> = [],  // each name with its line
}

// The maps' keys come from unicode.name_key.
data Draft {
  start: Start? = none,
  hours: List<Hours> = [],
  days_off: Set<Date> = Set(),
  drying: Map<Text, List<Entry>> = Map(),
  pauses: Map<Text, PauseLine> = Map(),
  rooms: List<RoomDraft> = [],
  room_positions: Map<Text, Size> = Map(),
}

pub fn parse(bytes: [u8], local: Zone) -> JobFile {
  claim if succeeds {
    words_by_line(bytes) returns lines
      and any draft: Draft { draft.is_record_of(lines) and draft.gives(result, local) }
  }

  claim if succeeds {
    words_by_line(bytes) returns lines and every words in lines { not hides_dust(words) }
  }

  draft = read_lines(words_by_line(bytes), local)
  calendar = draft.calendar()
  draft.check_pause_types(local)
  JobFile { calendar, job: draft.job(local), start: draft.real_start(local) }
}

fn words_by_line(bytes: [u8]) -> List<List<Str>> {
  text = bytes.utf8() else fail BadFile { line: none, message: "the job file isn't UTF-8 text" }
  text.lines()
    .flat_map(line => unicode.split_where(line, is_other_line_break))
    .map(line => unicode.words(line))
}

// Str.lines knows only LF and CR LF. If these didn't end a line, a comment would take the next one.
fn is_other_line_break(char: Char) -> Bool {
  char is '\r' | '\u{b}' | '\u{c}' | '\u{85}' | '\u{2028}' | '\u{2029}'
}

fn read_lines(lines: [List<Str>], local: Zone) -> Draft {
  claim if succeeds { result.is_record_of(lines) and result.knows_positions() }
  claim if succeeds {
    every words in lines { not hides_dust(words) }
  }

  var draft = Draft {}
  for index, words in lines {
    invariant draft.has_lines(lines[..index])
    invariant draft.has_only_steps_of(lines[..index])
    invariant draft.has_only_progress_of(lines[..index])
    invariant draft.has_only_humidities_of(lines[..index])
    invariant draft.has_only_hours_of(lines[..index])
    invariant draft.has_only_entries_of(lines[..index])
    invariant draft.has_only_pauses_of(lines[..index])

    draft.read_line(index + 1, words, local) catch mistake {
      fail BadFile { line: index + 1, message: mistake.message }
    }
  }

  draft
}

fn mistake(message: Str) -> Mistake { Mistake { message } }

fn Draft.read_line(edit self, line: Int, words: [Str], local: Zone) {
  claim if succeeds { not hides_dust(words) }
  claim if succeeds { @keeps(old self) }
  claim if succeeds { @has_line(line, words, @rooms.size - 1) }
  claim if succeeds { @adds_only_step_of(old self, line, words) }
  claim if succeeds { @adds_only_progress_of(old self, line, words) }
  claim if succeeds { @adds_only_humidity_of(old self, words) }
  claim if succeeds { @adds_only_hours_of(old self, words) }
  claim if succeeds { @adds_only_entries_of(old self, words) }
  claim if succeeds { @adds_only_pause_of(old self, words) }
  claim if succeeds {
    @rooms.size == old @rooms.size + Int(begins_with(words, "room"))
  }

  claim if succeeds and (old self).knows_positions() { @knows_positions() }

  keyword = words.first() else return
  if keyword.starts_with("#") { return }
  rest = words[1..]
  match keyword.lower_ascii() {
    "start" => @read_start(rest)
    "hours" => @read_hours(rest)
    "off" => @read_days_off(rest)
    "dry" => @read_drying(rest)
    "pause" => @read_pause(line, rest)
    "room" => @read_room(line, rest.join(" "))
    "humidity" => @room().read_humidity(rest)
    "adjoins" => @room().read_adjoins(line, rest.join(" "))
    "coat" => @room().read_coat(line, rest)
    "sand" => @room().read_sand(line, rest)
    "done" => @room().read_done(line, rest, @start, local)
    "left" => @room().read_left(line, rest)
    else => fail mistake(
      "\"{keyword}\" isn't one of start, hours, off, dry, pause, room, humidity, adjoins, coat, "
        + "sand, done or left"
    )
  }
}

fn Draft.read_start(edit self, words: [Str]) {
  claim if succeeds { (old @start) is none and @has_start(words) }

  if not (1 <= words.size <= 2) { fail mistake("write this as: start 2027-01-11") }
  if @start is not none { fail mistake("the job already has a start date") }
  date = values.date(words[0])
  minute = if words.get(1) is some(clock) { values.time_of_day(clock) } else { none }
  @start = Start { date, minute }
}

fn Draft.read_hours(edit self, words: [Str]) {
  claim every hours in @hours { (old @hours).has(hours) or says_hours(words, hours) }
  claim if succeeds { words.size >= 2 and are_clear_ranges(words[1..]) }

  if words.size < 2 {
    fail mistake("write this as: hours mon-fri 07:00-12:00 12:30-15:30")
  }

  weekdays = values.weekdays(words[0])
  ranges = words[1..]
  var previous_end: MinuteOfDay = 0
  for at, range in ranges {
    invariant every done in ranges[..at] {
      values.clock_range(done) returns times and times.1 <= previous_end
    }

    (start, end) = values.clock_range(range)
    if start >= end {
      fail mistake("{range} has to end after it starts. Split a night shift at 24:00")
    }

    for weekday in weekdays {
      hours = Hours { weekday, start, end }
      if @hours.any(other => other.overlaps(hours)) {
        fail mistake("{range} overlaps other hours on {weekday.name}")
      }

      @hours.push(hours)
    }

    // This comes after the overlaps, so here the range lies wholly before the last one.
    if start < previous_end {
      fail mistake(
        "{range} comes before {ranges[at - 1]}. Write hours in order on a 24-hour clock, "
          + "and give those after midnight to the next day"
      )
    }

    previous_end = end
  }
}

fn Draft.read_days_off(edit self, words: [Str]) {
  claim every date in old @days_off { @days_off.has(date) }
  claim if succeeds {
    every word in words { values.date(word) returns date and @days_off.has(date) }
  }

  if words.is_empty() { fail mistake("write this as: off 2027-01-18") }
  for word in words { @days_off.add(values.date(word)) }
}

data DryingLine { name: Text, entries: List<Entry> }

fn drying_line(words: [Str]) -> DryingLine {
  // No pair is passed over: there's an entry for each piece between the commas.
  claim if succeeds { result.entries.size == words.join(" ").parts(',').size }

  usage = "write this as: dry tape 40% 12h, 60% 18h"
  line = words.join(" ")
  var pairs = line.split(',').map(piece => piece.words().list())
  name_size = pairs[0].find_where(word => word.ends_with("%")) else fail mistake(usage)
  if name_size == 0 { fail mistake(usage) }
  name = pairs[0][..name_size].join(" ")
  pairs[0].remove_range(0, name_size)
  entries = pairs.map(pair => {
    [percent, length] = pair else fail mistake(usage)
    Entry { humidity: values.humidity(percent), minutes: values.minutes(length) }
  })

  DryingLine { name, entries }
}

fn Draft.read_drying(edit self, words: [Str]) {
  claim if succeeds { @has_drying_line(words) }
  claim every key, entries in old @drying {
    every entry in entries { @has_entry(key, entry) }
  }

  claim if succeeds {
    drying_line(words) returns row and every key, entries in @drying {
      every entry in entries {
        (old self).has_entry(key, entry)
          or (unicode.name_key(row.name) == key and row.entries.has(entry))
      }
    }
  }

  row = drying_line(words)
  edit entries = @drying.get_or_insert(unicode.name_key(row.name), [])
  for at, entry in row.entries {
    invariant every done in row.entries[..at] { entries.has(done) }

    if entries.any(other => other.humidity == entry.humidity) {
      fail mistake("\"{row.name}\" already has a drying time for {entry.humidity}%")
    }

    entries.push(entry)
  }

  // This comes last, since any other mistake in the line, even a repeated entry, is reported first.
  check_not_sanding(row.name)
}

// As a coat, sanding would be planned beside wet compound.
fn check_not_sanding(coat: Str) {
  if unicode.name_key(coat) is "sand" | "sanding" {
    fail mistake("sanding isn't a coat. Write it under its room as: sand 45m")
  }
}

// Splits the words of a coat or a pause line, such as: hot mud 30m
fn name_and_length(words: [Str], usage: Str) -> (Text, Str) {
  from words

  if words.size < 2 { fail mistake(usage) }
  last = words.size - 1
  (words[..last].join(" "), words[last])
}

fn Draft.read_pause(edit self, line: Int, words: [Str]) {
  (name, length) = name_and_length(words, "write this as: pause skim 30m")
  minutes = values.minutes(length)
  check_not_sanding(name)
  key = unicode.name_key(name)
  if @pauses.get(key) is some(earlier) {
    fail mistake("\"{name}\" already has a pause, on line {earlier.line}")
  }

  @pauses[key] = PauseLine { line, name, minutes }
}

fn Draft.read_room(edit self, line: Int, name: Str) {
  key = unicode.name_key(name)
  if key.is_empty() { fail mistake("write this as: room Kitchen") }
  if key.contains("adjoins") { fail mistake("put \"adjoins\" on a line of its own") }
  if name.has(',') { fail mistake("a room's name can't have a comma") }
  if @room_positions.has(key) { fail mistake("there's already a room named \"{name}\"") }
  @room_positions[key] = @rooms.size
  @rooms.push(RoomDraft { line, name })
}

// Returns the room that's being described.
fn Draft.room(self) -> edit RoomDraft fails Mistake {
  if @rooms.is_empty() { fail mistake("this line has to come after a room line") }
  @rooms[@rooms.size - 1]
}

fn RoomDraft.read_humidity(edit self, words: [Str]) {
  [percent] = words else fail mistake("write this as: humidity 55%")
  if @humidity is not none { fail mistake("\"{@name}\" already has a humidity") }
  @humidity = values.humidity(percent)
}

fn RoomDraft.read_adjoins(edit self, line: Int, names: Str) {
  claim @keeps(old self) and @steps == old @steps and @humidity == old @humidity
  claim if succeeds {
    every name in names.parts(',') { @has_door(name.trim()) }
  }

  for name in names.split(',') {
    if name.is_blank() { fail mistake("write this as: adjoins Hall, Dining room") }
    @adjoins.push((line, name.trim()))
  }
}

fn RoomDraft.read_coat(edit self, line: Int, words: [Str]) {
  (name, length) = name_and_length(words, "write this as: coat tape 1h30m")
  labor = values.labor(length)
  check_not_sanding(name)
  @steps.push(StepDraft { line, coat: name, labor })
}

fn RoomDraft.read_sand(edit self, line: Int, words: [Str]) {
  [length] = words else fail mistake("write this as: sand 45m")
  @steps.push(StepDraft { line, coat: none, labor: values.labor(length) })
}

fn RoomDraft.read_done(edit self, line: Int, words: [Str], start: Start?, local: Zone) {
  [date, clock] = words else fail mistake("write this as: done 2027-01-11 15:30")
  at = WallTime { date: values.date(date), minute: values.time_of_day(clock) }
  @check_latest_step()
  check_not_after(start, at, local)
  if @done.last()?.at is some(previous) and at.real_minute(local) < previous.real_minute(local) {
    fail mistake(
      "{wall_time_text(at)} is before the previous step was done, at {wall_time_text(previous)}"
    )
  }

  @done.push(DoneLine { line, at })
}

fn RoomDraft.read_left(edit self, line: Int, words: [Str]) {
  [length] = words else fail mistake("write this as: left 45m")
  labor = values.labor(length)
  @check_latest_step()
  @left = LeftLine { line, labor }
}

// Fails unless the latest step may be given a done or a left line.
fn RoomDraft.check_latest_step(self) {
  claim succeeds == (@steps.size == @done.size + 1 and @left is none)

  if @steps.is_empty() {
    fail mistake("\"{@name}\" has no coat or sanding above this line")
  }

  if @done.size >= @steps.size { fail mistake("the step above already has a done line") }
  if @done.size < @steps.size - 1 {
    fail mistake("an earlier step of \"{@name}\", on line {@steps[@done.size].line}, isn't done")
  }

  if @left is not none { fail mistake("the step above already has a left line") }
}

// The start may be further down the file, so this is asked again once all of it is read.
fn check_not_after(start: Start?, at: WallTime, local: Zone) {
  if start is some(known) and at.real_minute(local) > known.real_minute(local) {
    fail mistake(
      "{wall_time_text(at)} is after the start, which is {wall_time_text(known.wall_time())}"
    )
  }
}

fn missing(keyword: Str) -> BadFile {
  BadFile { line: none, message: "the job file has no \"{keyword}\" line" }
}

fn too_late() -> BadFile { BadFile { line: none, message: units.too_late } }

fn no_dry_line(line: Int, name: Str) -> BadFile {
  BadFile { line, message: "there's no dry line for \"{name}\"" }
}

// Fails if a pause line's type of coat isn't in the table. The rooms may have a mistake too, and
// that's the one to report unless it's on a later line.
fn Draft.check_pause_types(self, local: Zone) {
  proved require @knows_positions()

  pause = @first_unknown_pause() else return
  _ = @job(local) catch bad {
    is_on_a_later_line = bad.line is some(line) and line > pause.line
    if not is_on_a_later_line { fail bad }
  }

  fail no_dry_line(pause.line, pause.name)
}

fn Draft.first_unknown_pause(self) -> PauseLine? {
  for key, pause in @pauses {
    if not @drying.has(key) { return pause }
  }

  none
}

fn Draft.calendar(self) -> Calendar {
  first_day = @start?.date else fail missing("start")
  if @hours.is_empty() { fail missing("hours") }
  Calendar { first_day, hours: @hours, days_off: @days_off }
}

fn Draft.real_start(self, local: Zone) -> Time {
  start = @start else fail missing("start")
  Time.of(start.real_minute(local)) else fail too_late()
}

fn Draft.job(self, local: Zone) -> Job {
  proved require @knows_positions()
  claim if succeeds { @gives_rooms(result, local) }
  claim if succeeds { @gives_doors(result) }

  if @rooms.is_empty() { fail missing("room") }
  var job = Job.new(@rooms.map(room => @resolve_room(room, local)))
  for position, room in @rooms {
    for (line, name) in room.adjoins {
      other = @room_positions.get(unicode.name_key(name))
        else fail BadFile { line, message: "there's no room named \"{name}\"" }

      if other == position {
        fail BadFile { line, message: "\"{name}\" can't adjoin itself" }
      }

      job.adjoin(position, other)
    }
  }

  job
}

// Makes the room that was written, now that the whole file has been read.
fn Draft.resolve_room(self, room: RoomDraft, local: Zone) -> Room {
  claim if succeeds { @gives_room(room, result, local) }

  humidity = room.humidity
    else fail BadFile { line: room.line, message: "\"{room.name}\" has no humidity" }

  if room.steps.is_empty() {
    fail BadFile { line: room.line, message: "\"{room.name}\" has no coats or sanding" }
  }

  steps = List.filled_by(room.steps.size, at => {
    @step_at_start(room, at, @resolve_step(room.steps[at], humidity), local)
  })

  Room { name: room.name, steps }
}

// Adds how far the step at this position of the room has got.
fn Draft.step_at_start(self, room: RoomDraft, at: Int, take step: Step, local: Zone) -> Step {
  if at == room.done.size and room.left is some(left) {
    return Step { ..step, labor: left.labor, state: :begun }
  }

  done = room.done.get(at) else return step
  check_not_after(@start, done.at, local) catch mistake {
    fail BadFile { line: done.line, message: mistake.message }
  }

  done_at = Time.of(done.at.real_minute(local)) else fail too_late()
  Step { ..step, state: :done(Time.of(done_at + step.drying()) else fail too_late()) }
}

// Looks up a coat's drying time and its pause.
fn Draft.resolve_step(self, step: StepDraft, humidity: Humidity) -> Step {
  claim if succeeds {
    @gives_work(step, humidity, result.work) and @gives_pause(step, result)
  }

  claim if succeeds { result.labor == step.labor and result.state is :to_do }

  name = step.coat else return Step { work: :sand, labor: step.labor }
  key = unicode.name_key(name)
  entries = @drying.get(key) else fail no_dry_line(step.line, name)
  minutes = drying.drying_time(entries, humidity) else {
    message = "the table for \"{name}\" doesn't reach {humidity}%. Add a time for that or above"
    fail BadFile { line: step.line, message }
  }

  Step { work: :coat(name, minutes), labor: step.labor, pause: @pauses.get(key)?.minutes }
}
