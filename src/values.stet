// Reads and writes the single values of a job file, such as 1h30m, 55% and mon-fri.
import time { Date }
import ./calendar { MinuteOfDay, WallTime, Weekday }
import ./drying { Humidity }
import ./units { Labor, Minutes }

// What's wrong with a line, in words for the foreman.
pub data Mistake { message: Text }

fn expected(what: Str, found: Str) -> Mistake {
  Mistake { message: "expected {what}, but found \"{found}\"" }
}

// Days aren't a unit, since a day of labor and a day of drying aren't the same length.
pub fn minutes(text: Str) -> Minutes {
  is_in_hours_or_minutes = text.bytes.all(byte => byte is '0'..='9' | '.' | 'h' | 'm')
    and (text.ends_with("h") or text.ends_with("m"))
  if is_in_hours_or_minutes and time.parse_duration(text) is some(duration) {
    if duration.micros() % 60_000_000 != 0 { fail expected("a whole number of minutes", text) }
    return Minutes.of(duration.seconds() / 60) else fail expected("less than 10,000 years", text)
  }

  fail expected("a length of time such as 2h, 45m or 1h30m", text)
}

pub fn labor(text: Str) -> Labor {
  Labor.of(minutes(text)) else fail expected("at least a minute of labor", text)
}

pub fn minutes_text(minutes: Int) -> Text {
  match (minutes / 60, minutes % 60) {
    (0, rest) => "{rest}m"
    (hours, 0) => "{hours}h"
    (hours, rest) => "{hours}h{rest.zero_pad(2)}m"
  }
}

pub fn humidity(text: Str) -> Humidity {
  if text.strip_suffix("%")?.parse_digits(10) is some(number) and Humidity.of(number) is some(it) {
    return it
  }

  fail expected("a whole percentage from 0% to 100%", text)
}

pub fn date(text: Str) -> Date {
  Date.parse(text) else fail expected("a date such as 2027-01-11", text)
}

// Reads one day, such as sat, or a range, such as mon-fri or sun-thu.
pub fn weekdays(text: Str) -> List<Weekday> {
  claim if succeeds { result.size > 0 }

  (first_name, last_name) = text.cut('-')
  (some(first), some(last)) = (weekday(first_name), weekday(last_name else first_name))
    else fail expected("days such as mon-fri or sat", text)

  count = (Int(last) - Int(first)).floor_mod(7) + 1
  List.filled_by(count, offset => Weekday.all[(Int(first) + offset) % 7])
}

fn weekday(text: Str) -> Weekday? {
  name = text.lower_ascii()
  Weekday.all.first_where(day => name == day.name or name == day.name[..3])
}

// As in 1:00 or 5:59. This goes by the spelling alone, and not by the code that reads a time.
spec fn could_be_afternoon(clock: [u8]) -> Bool {
  clock.size >= 2 and '1' <= clock[0] <= '5' and clock[1] == ':'
}

pub spec fn has_clear_times(range: [u8]) -> Bool {
  (start, end) = range.cut('-')
  not could_be_afternoon(start) and end is some(rest) and not could_be_afternoon(rest)
}

// Reads a start and an end, such as 7:00-15:30.
pub fn clock_range(text: Str) -> (MinuteOfDay, MinuteOfDay) {
  claim if succeeds { has_clear_times(text) }

  if doubt(text) is some(mistake) { fail mistake }
  (start_text, end_text) = text.cut('-')
  if clock(start_text) is some(start) and end_text is some(rest) and clock(rest) is some(end) {
    return (start, end)
  }

  fail expected("times on a 24-hour clock such as 07:00-15:30", text)
}

// Reads one time, such as 15:30.
pub fn time_of_day(text: Str) -> MinuteOfDay {
  claim if succeeds { not could_be_afternoon(text) }

  if clock_doubt(text) is some(mistake) { fail mistake }
  clock(text) else fail expected("a time on a 24-hour clock such as 15:30", text)
}

// Says so if a range's start, or else its end, is a time such as 1:00.
fn doubt(range: Str) -> Mistake? {
  (start, end) = range.cut('-')
  clock_doubt(start) else clock_doubt(try end)
}

fn clock_doubt(text: Str) -> Mistake? {
  morning = try clock(text)
  if text.find(':') != 1 or not (60 <= morning < 6 * 60) { return none }
  choices = "{clock_text(morning)} or {clock_text(morning + 12 * 60)}"
  Mistake { message: "{text} could be morning or afternoon. Write {choices}" }
}

fn clock(text: Str) -> MinuteOfDay? {
  (hour_text, some(minute_text)) = text.cut(':') else return none
  hour = try hour_text.parse_digits(10)
  minute = try minute_text.parse_digits(10)
  if hour > 24 or minute > 59 or minute_text.size != 2 { return none }
  MinuteOfDay.of(hour * 60 + minute)
}

pub fn clock_text(minute: MinuteOfDay) -> Text {
  "{(minute / 60).zero_pad(2)}:{(minute % 60).zero_pad(2)}"
}

pub fn wall_time_text(at: WallTime) -> Text { "{at.date} {clock_text(at.minute)}" }
