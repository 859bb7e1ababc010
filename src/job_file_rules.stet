// What reading a job file has to give. Only claims use these rules.
//
// They come in two halves: the draft records the file's lines, and the job is what the draft says.
// A line is a list of words. The rules share the code that reads one value, such as 1h30m, and
// drying_line. So they say where each value goes, and not that it's read correctly.
part of job_file

spec fn begins_with(words: [Str], keyword: Str) -> Bool {
  words.size > 0 and words[0].lower_ascii() == keyword
}

// The position of the room that these lines end in, or -1 if they have none.
spec fn latest_room(lines: [List<Str>]) -> Int {
  lines.count(words => begins_with(words, "room")) - 1
}

spec fn is_step_line(words: [Str]) -> Bool {
  begins_with(words, "coat") or begins_with(words, "sand")
}

spec fn says_step(words: [Str], step: StepDraft) -> Bool {
  words.size >= 2
    and values.labor(words[words.size - 1]) returns labor
    and step.labor == labor
    and if step.coat is some(name) {
      begins_with(words, "coat") and name == words[1..words.size - 1].join(" ")
    } else {
      begins_with(words, "sand")
    }
}

spec fn says_done(words: [Str], done: DoneLine) -> Bool {
  begins_with(words, "done")
    and words.size == 3
    and values.date(words[1]) returns date
    and values.time_of_day(words[2]) returns minute
    and done.at == WallTime { date, minute }
}

spec fn says_left(words: [Str], left: LeftLine) -> Bool {
  begins_with(words, "left")
    and words.size == 2
    and values.labor(words[1]) returns labor
    and left.labor == labor
}

// These words come after the keyword, as in: mon-fri 07:00-12:00 12:30-15:30
spec fn says_hours(words: [Str], hours: Hours) -> Bool {
  words.size >= 2
    and values.weekdays(words[0]) returns weekdays
    and weekdays.has(hours.weekday)
    and any word in words[1..] {
      values.clock_range(word) returns range and range.0 == hours.start and range.1 == hours.end
    }
}

// No range could be the afternoon written as the morning, or the next day written as this one.
spec fn are_clear_ranges(ranges: [Str]) -> Bool {
  (every range in ranges { values.has_clear_times(range) }) and every at in 0..ranges.size {
    every left in 0..at { ends_by_start_of(ranges[left], ranges[at]) }
  }
}

spec fn ends_by_start_of(left: Str, right: Str) -> Bool {
  values.clock_range(left) returns earlier
    and values.clock_range(right) returns later
    and earlier.1 <= later.0
}

spec fn is_named_sanding(name: Str) -> Bool {
  unicode.name_key(name) == "sand" or unicode.name_key(name) == "sanding"
}

// The harm: the foreman wrote a door or a sanding, and the plan takes it for a mere name.
spec fn hides_dust(words: [Str]) -> Bool {
  if begins_with(words, "room") {
    unicode.name_key(words[1..].join(" ")).contains("adjoins")
  } else if begins_with(words, "coat") or begins_with(words, "pause") {
    words.size >= 2 and is_named_sanding(words[1..words.size - 1].join(" "))
  } else {
    begins_with(words, "dry") and drying_line(words[1..]) returns row and is_named_sanding(row.name)
  }
}

spec fn says_entry(words: [Str], key: Str, entry: Entry) -> Bool {
  begins_with(words, "dry")
    and drying_line(words[1..]) returns row
    and unicode.name_key(row.name) == key
    and row.entries.has(entry)
}

// These words come after the keyword, as in: hot mud 30m
spec fn says_pause(words: [Str], key: Str, pause: PauseLine) -> Bool {
  words.size >= 2
    and pause.name == words[..words.size - 1].join(" ")
    and unicode.name_key(pause.name) == key
    and values.minutes(words[words.size - 1]) returns minutes
    and pause.minutes == minutes
}

spec fn RoomDraft.has_door(self, name: [u8]) -> Bool {
  any door in @adjoins { door.1.bytes == name }
}

spec fn Draft.has_entry(self, key: Str, entry: Entry) -> Bool {
  @drying.get(key) is some(entries) and entries.has(entry)
}

spec fn Draft.has_drying_line(self, words: [Str]) -> Bool {
  drying_line(words) returns row
    and every entry in row.entries { @has_entry(unicode.name_key(row.name), entry) }
}

spec fn Draft.has_start(self, words: [Str]) -> Bool {
  1 <= words.size <= 2
    and values.date(words[0]) returns date
    and @start is some(start)
    and start.date == date
    and if words.size == 1 {
      start.minute is none
    } else {
      values.time_of_day(words[1]) returns minute and start.minute == minute
    }
}

spec fn Draft.has_line(self, line: Int, words: [Str], room: Int) -> Bool {
  is_in_a_room = 0 <= room < @rooms.size
  if begins_with(words, "room") {
    is_in_a_room and @rooms[room].name == words[1..].join(" ")
  } else if begins_with(words, "humidity") {
    is_in_a_room
      and words.size == 2
      and values.humidity(words[1]) returns humidity
      and @rooms[room].humidity == humidity
  } else if begins_with(words, "adjoins") {
    is_in_a_room
      and every name in words[1..].join(" ").parts(',') { @rooms[room].has_door(name.trim()) }
  } else if is_step_line(words) {
    is_in_a_room and any step in @rooms[room].steps { step.line == line }
  } else if begins_with(words, "done") {
    is_in_a_room and any done in @rooms[room].done { done.line == line }
  } else if begins_with(words, "left") {
    is_in_a_room and @rooms[room].left?.line == line
  } else if begins_with(words, "start") {
    @has_start(words[1..])
  } else if begins_with(words, "hours") {
    words.size >= 3 and are_clear_ranges(words[2..])
  } else if begins_with(words, "off") {
    every word in words[1..] { values.date(word) returns date and @days_off.has(date) }
  } else if begins_with(words, "dry") {
    @has_drying_line(words[1..])
  } else if begins_with(words, "pause") {
    any key, pause in @pauses { says_pause(words[1..], key, pause) }
  } else {
    true
  }
}

// No line is lost, or given to the wrong room.
spec fn Draft.has_lines(self, lines: [List<Str>]) -> Bool {
  @rooms.size == latest_room(lines) + 1
    and every at in 0..lines.size { @has_line(at + 1, lines[at], latest_room(lines[..at + 1])) }
}

// Each step is the one on a line of its own room, and they're in the file's order.
spec fn Draft.has_only_steps_of(self, lines: [List<Str>]) -> Bool {
  every room in 0..@rooms.size {
    steps = @rooms[room].steps
    every at in 0..steps.size {
      line = steps[at].line
      1 <= line <= lines.size
        and latest_room(lines[..line]) == room
        and says_step(lines[line - 1], steps[at])
        and (at == 0 or steps[at - 1].line < line)
    }
  }
}

// Whether the step at this position is the room's last one above the line.
spec fn RoomDraft.is_step_above(self, at: Int, line: Int) -> Bool {
  0 <= at < @steps.size
    and @steps[at].line < line
    and (at + 1 == @steps.size or line < @steps[at + 1].line)
}

// A step is done or begun only if a line below it says so.
spec fn Draft.has_only_progress_of(self, lines: [List<Str>]) -> Bool {
  every room in 0..@rooms.size {
    own = @rooms[room]
    (every at in 0..own.done.size {
      line = own.done[at].line
      1 <= line <= lines.size
        and latest_room(lines[..line]) == room
        and says_done(lines[line - 1], own.done[at])
        and own.is_step_above(at, line)
    })
      and if own.left is some(left) {
        1 <= left.line <= lines.size
          and latest_room(lines[..left.line]) == room
          and says_left(lines[left.line - 1], left)
          and own.is_step_above(own.done.size, left.line)
      }
  }
}

// No room is given a humidity by default.
spec fn Draft.has_only_humidities_of(self, lines: [List<Str>]) -> Bool {
  every room in 0..@rooms.size {
    @rooms[room].humidity is none or any at in 0..lines.size {
      begins_with(lines[at], "humidity") and latest_room(lines[..at + 1]) == room
    }
  }
}

spec fn Draft.has_only_hours_of(self, lines: [List<Str>]) -> Bool {
  every hours in @hours {
    any words in lines {
      begins_with(words, "hours") and says_hours(words[1..], hours)
    }
  }
}

spec fn Draft.has_only_entries_of(self, lines: [List<Str>]) -> Bool {
  every key, entries in @drying {
    every entry in entries {
      any words in lines { says_entry(words, key, entry) }
    }
  }
}

spec fn Draft.has_only_pauses_of(self, lines: [List<Str>]) -> Bool {
  every key, pause in @pauses {
    any words in lines {
      begins_with(words, "pause") and says_pause(words[1..], key, pause)
    }
  }
}

spec fn Draft.is_record_of(self, lines: [List<Str>]) -> Bool {
  @has_lines(lines)
    and @has_only_steps_of(lines)
    and @has_only_progress_of(lines)
    and @has_only_humidities_of(lines)
    and @has_only_hours_of(lines)
    and @has_only_entries_of(lines)
    and @has_only_pauses_of(lines)
}

// The next few say what reading one line may do. To begin with, it loses nothing.
spec fn Draft.keeps(self, earlier: Draft) -> Bool {
  (earlier.start is none or @start == earlier.start)
    and (every date in earlier.days_off { @days_off.has(date) })
    and (every key, entries in earlier.drying {
      every entry in entries { @has_entry(key, entry) }
    })
    and (every key, pause in earlier.pauses { @pauses.get(key) == pause })
    and earlier.rooms.size <= @rooms.size
    and every at in 0..earlier.rooms.size { @rooms[at].keeps(earlier.rooms[at]) }
}

spec fn RoomDraft.keeps(self, earlier: RoomDraft) -> Bool {
  @name == earlier.name
    and (earlier.humidity is none or @humidity == earlier.humidity)
    and earlier.adjoins.is_prefix_of(@adjoins)
    and earlier.steps.is_prefix_of(@steps)
    and earlier.done.is_prefix_of(@done)
    and (earlier.left is none or (@left == earlier.left and @done == earlier.done))
}

// The only step that a line may add is its own, in the latest room.
spec fn Draft.adds_only_step_of(self, earlier: Draft, line: Int, words: [Str]) -> Bool {
  every room in 0..@rooms.size {
    steps = @rooms[room].steps
    had = if room < earlier.rooms.size { earlier.rooms[room].steps.size } else { 0 }
    steps.size == had
      or (steps.size == had + 1
        and room == @rooms.size - 1
        and steps[had].line == line
        and says_step(words, steps[had]))
  }
}

// The only step that a line may mark as done or begun is the latest.
spec fn Draft.adds_only_progress_of(self, earlier: Draft, line: Int, words: [Str]) -> Bool {
  every room in 0..@rooms.size {
    own = @rooms[room]
    had_done = if room < earlier.rooms.size { earlier.rooms[room].done.size } else { 0 }
    had_left = room < earlier.rooms.size and earlier.rooms[room].left is not none
    is_latest = room == @rooms.size - 1 and own.steps.size == had_done + 1
    (own.done.size == had_done
        or (is_latest
          and own.done.size == had_done + 1
          and own.done[had_done].line == line
          and says_done(words, own.done[had_done])))
      and if not had_left and own.left is some(left) {
        is_latest and left.line == line and says_left(words, left)
      }
  }
}

spec fn Draft.adds_only_humidity_of(self, earlier: Draft, words: [Str]) -> Bool {
  every room in 0..@rooms.size {
    @rooms[room].humidity is none
      or (room < earlier.rooms.size and earlier.rooms[room].humidity is not none)
      or (room == @rooms.size - 1 and begins_with(words, "humidity"))
  }
}

spec fn Draft.adds_only_hours_of(self, earlier: Draft, words: [Str]) -> Bool {
  every hours in @hours {
    earlier.hours.has(hours) or (begins_with(words, "hours") and says_hours(words[1..], hours))
  }
}

spec fn Draft.adds_only_entries_of(self, earlier: Draft, words: [Str]) -> Bool {
  every key, entries in @drying {
    every entry in entries {
      earlier.has_entry(key, entry) or says_entry(words, key, entry)
    }
  }
}

spec fn Draft.adds_only_pause_of(self, earlier: Draft, words: [Str]) -> Bool {
  every key, pause in @pauses {
    earlier.pauses.has(key) or (begins_with(words, "pause") and says_pause(words[1..], key, pause))
  }
}

// The rest say what a draft gives. This is the work that was written, in a room of this humidity.
spec fn Draft.gives_work(self, written: StepDraft, humidity: Humidity, work: Work) -> Bool {
  match work {
    :sand => written.coat is none
    :coat(name, minutes) => {
      written.coat == name
        and @drying.get(unicode.name_key(name)) is some(entries)
        and drying.is_drying_time(entries, humidity, minutes)
    }
  }
}

spec fn Draft.gives_pause(self, written: StepDraft, step: Step) -> Bool {
  if written.coat is some(name) and @pauses.get(unicode.name_key(name)) is some(pause) {
    step.pause == pause.minutes
  } else {
    step.pause is none
  }
}

// A done coat dries from the time that was written, and a begun step needs the labor that's left.
spec fn RoomDraft.gives_labor_and_state(self, at: Int, step: Step, local: Zone) -> Bool {
  if @done.get(at) is some(done) {
    step.labor == @steps.get(at)?.labor
      and step.state is :done(dry_at)
      and dry_at == done.at.real_minute(local) + step.drying()
  } else if at == @done.size and @left is some(left) {
    step.labor == left.labor and step.state is :begun
  } else {
    step.labor == @steps.get(at)?.labor and step.state is :to_do
  }
}

spec fn Draft.gives_room(self, written: RoomDraft, room: Room, local: Zone) -> Bool {
  room.name == written.name
    and room.steps.size == written.steps.size
    and written.humidity is some(humidity)
    and every at in 0..room.steps.size {
      @gives_work(written.steps[at], humidity, room.steps[at].work)
        and @gives_pause(written.steps[at], room.steps[at])
        and written.gives_labor_and_state(at, room.steps[at], local)
    }
}

spec fn Draft.gives_rooms(self, job: Job, local: Zone) -> Bool {
  job.rooms.size == @rooms.size
    and every at in 0..@rooms.size { @gives_room(@rooms[at], job.rooms[at], local) }
}

// Whether the room at `position` has a neighbor of this name.
spec fn adjoins_by_name(job: Job, position: Int, name: Str) -> Bool {
  0 <= position < job.neighbors.size and any other in job.neighbors[position] {
    other < job.rooms.size and unicode.name_key(job.rooms[other].name) == unicode.name_key(name)
  }
}

spec fn Draft.gives_doors(self, job: Job) -> Bool {
  every at in 0..@rooms.size {
    every door in @rooms[at].adjoins { adjoins_by_name(job, at, door.1) }
  }
}

spec fn Draft.knows_positions(self) -> Bool {
  every key, position in @room_positions {
    position < @rooms.size and unicode.name_key(@rooms[position].name) == key
  }
}

spec fn Draft.gives(self, file: JobFile, local: Zone) -> Bool {
  @gives_rooms(file.job, local)
    and @gives_doors(file.job)
    and @start is some(start)
    and start.date == file.calendar.first_day
    and start.real_minute(local) == file.start
    and @hours == file.calendar.hours
    and identical(@days_off, file.calendar.days_off)
}
