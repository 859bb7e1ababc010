// Turns the crew's weekly hours into shifts in real time, and back into the times on the wall.
import time { Date, TimeOfDay }
import zone { LocalTime, Zone }
import ./units { Span, Time, are_in_order }

pub const minutes_per_day = 24 * 60
pub type MinuteOfDay = Int where 0 <= it <= minutes_per_day
pub type Weekday = monday | tuesday | wednesday | thursday | friday | saturday | sunday

// One stretch of work with no break, every week.
pub data Hours { weekday: Weekday, start: MinuteOfDay, end: MinuteOfDay } where start < end

pub fn Hours.overlaps(self, other: Hours) -> Bool {
  @weekday == other.weekday and @start < other.end and other.start < @end
}

pub data Calendar { first_day: Date, hours: List<Hours>, days_off: Set<Date> = Set() }

pub fn weekday_of(date: Date) -> Weekday { Weekday.all[date.weekday() - 1] }

pub fn Calendar.is_working_day(self, date: Date) -> Bool {
  not @days_off.has(date) and @hours.any(hours => hours.weekday == weekday_of(date))
}

// Dates, weekdays and so the yearly changes of the clocks all repeat after 400 years.
const days_per_cycle = 146_097

// Whether all that comes after the first `days` days is a repeat of some of them.
pub fn Calendar.repeats_after(self, days: Size) -> Bool {
  last_off = max(@days_off.keys().max() else @first_day, @first_day)
  days > last_off.day_number() - @first_day.day_number() + days_per_cycle
}

// What the clock on the wall shows at a real second. Both count from the start of 1970.
pub spec fn wall_second(local: Zone, second: Int) -> Int {
  if Moment.checked_from_seconds(second) is some(moment) {
    second + local.offset_at(moment).seconds
  } else {
    second
  }
}

// Whether the crew may work while the wall clock shows this. 1 January 1970 was a Thursday.
spec fn Calendar.allows(self, wall: Int) -> Bool {
  day = wall.floor_div(86_400)
  day >= time.epoch_day(@first_day)
    and (every off in @days_off { time.epoch_day(off) != day })
    and any hours in @hours {
      Int(hours.weekday) == (day + Int(Weekday.thursday)).floor_mod(7)
        and hours.start * 60 <= wall - day * 86_400 < hours.end * 60
    }
}

pub spec fn Calendar.is_working_time(self, local: Zone, span: Span) -> Bool {
  every second in span.start * 60..span.end * 60 { @allows(wall_second(local, second)) }
}

// Returns the shifts of the first `days` days, leaving out any after the last Time.
pub fn Calendar.shifts(self, local: Zone, days: Size) -> List<Span> {
  claim are_in_order(result)
  claim every shift in result { @is_working_time(local, shift) }

  in_order = @hours.sorted_by(hours => hours.start)
  var shifts = List<Span>()
  for offset in 0..days {
    date = @first_day.plus_days(offset) else break
    if not @is_working_day(date) { continue }
    for hours in in_order {
      if hours.weekday != weekday_of(date) { continue }
      proof @allows_its_hours(date, hours)
      if shift_on(date, hours, local, shifts.last()?.end) is some(shift) { shifts.push(shift) }
    }
  }

  shifts
}

// Returns the shifts of two weeks that have no days off and no change of the clocks.
pub fn Calendar.ordinary_fortnight(self) -> List<Span> {
  claim are_in_order(result)

  Calendar { first_day: time.date(Moment.epoch()), hours: @hours }.shifts(Zone.new_utc(), 14)
}

spec fn Hours.cover(self, date: Date, wall: Int) -> Bool {
  @start * 60 <= wall - time.epoch_day(date) * 86_400 < @end * 60
}

proof fn Calendar.allows_its_hours(self, date: Date, hours: Hours) {
  require time.epoch_day(date) >= time.epoch_day(@first_day) and not @days_off.has(date)
  require @hours.has(hours) and hours.weekday == weekday_of(date)
  claim every wall: Int {
    if hours.cover(date, wall) { @allows(wall) }
  }

  // The code and the rule find a date's weekday in different ways, which agree.
  prove Int(hours.weekday) == (time.epoch_day(date) + Int(Weekday.thursday)).floor_mod(7)
}

// If a change of the clocks leaves it unclear when a shift starts or ends, it gets the later start
// and the earlier end, so that it's never outside the hours.
fn shift_on(date: Date, hours: Hours, local: Zone, previous_end: Time?) -> Span? {
  claim if result is some(shift) and previous_end is some(end) { end <= shift.start }
  claim if result is some(shift) {
    every second in shift.start * 60..shift.end * 60 {
      hours.cover(date, wall_second(local, second))
    }
  }

  (_, latest_start) = try readings(date, hours.start, local)
  (earliest_end, _) = try readings(date, hours.end, local)
  opening = try Time.of(latest_start.seconds().ceil_div(60))
  start = max(opening, previous_end else opening)
  closing = min(earliest_end.seconds(), first_second_outside(date, hours, start, local))
  end = try Time.of(closing.floor_div(60))
  if start < end { Span { start, end } } else { none }
}

// Follows the wall clock from `start`, and returns the real second when it first leaves the hours.
// A shift's two ends don't settle that, since the clocks could jump out of the hours and back.
fn first_second_outside(date: Date, hours: Hours, start: Time, local: Zone) -> Int {
  claim every second in start * 60..result { hours.cover(date, wall_second(local, second)) }

  midnight = date.start_of_day().seconds()
  var now: Int = start * 60
  loop {
    invariant every second in start * 60..now { hours.cover(date, wall_second(local, second)) }

    moment = Moment.from_seconds(now)
    clock = now + local.offset_at(moment).seconds - midnight
    if not (hours.start * 60 <= clock < hours.end * 60) { return now }
    closing = now + hours.end * 60 - clock
    change = local.next_change(moment) else return closing
    now = change.micros().ceil_div(1_000_000)
    if now >= closing { return closing }
  }
}

// A date and a time, as the foreman wrote them.
pub data WallTime { date: Date, minute: MinuteOfDay }

// If the clocks skip this time or show it twice, it means the later moment. The result may be after
// the last Time.
pub fn WallTime.real_minute(self, local: Zone) -> Int {
  // Only 24:00 on the last day of 9999 has no reading, and that's after every other time.
  (_, latest) = readings(@date, @minute, local) else return Int.max_value()
  latest.seconds().ceil_div(60)
}

pub data Start { date: Date, minute: MinuteOfDay? }

pub fn Start.wall_time(self) -> WallTime { WallTime { date: @date, minute: @minute else 0 } }

// A start with no time is 00:00. But if the clocks go from 23:30 to 00:30, that would mean 01:00,
// and the crew would lose the start of its day.
pub fn Start.real_minute(self, local: Zone) -> Int {
  if @minute is none and local.to_moment(midnight_of(@date)) is :skipped(_, _) {
    return local.start_of_day(@date).seconds().ceil_div(60)
  }

  @wall_time().real_minute(local)
}

fn midnight_of(date: Date) -> LocalTime {
  LocalTime { date, time: TimeOfDay.from_ms_since_midnight(0) }
}

// Returns the earliest and the latest moment that a time on the wall could mean.
fn readings(date: Date, minute: MinuteOfDay, local: Zone) -> (Moment, Moment)? {
  match local.to_moment(try midnight_of(date).plus(1m * minute)) {
    :unique(moment) => (moment, moment)
    :ambiguous(early, late) | :skipped(early, late) => (early, late)
  }
}

// Times are printed by the same clock that the shifts are held to.
pub fn wall_time(at: Time, local: Zone) -> LocalTime {
  spec wall = wall_second(local, at * 60)
  claim if time.min_millis <= wall * 1000 <= time.max_millis {
    time.epoch_day(result.date) * 86_400_000 + result.time.ms_since_midnight() == wall * 1000
  }

  // Zone.to_local would clamp a moment that's in the year 0000 here, but not yet in UTC.
  moment = Moment.from_seconds(at * 60)
  shown = moment + 1s * local.offset_at(moment).seconds
  LocalTime { date: time.date(shown), time: time.time_of_day(shown) }
}
