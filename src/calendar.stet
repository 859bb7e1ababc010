// Turns the crew's weekly hours into shifts in real time, and back into the times on the wall.
import time { Date, TimeOfDay }
import zone { LocalTime, Zone }
import ./units { Span, Time }

pub const minutes_per_day = 24 * 60
pub type MinuteOfDay = Int where 0 <= it <= minutes_per_day
pub type Weekday = monday | tuesday | wednesday | thursday | friday | saturday | sunday

// One stretch of work with no break, every week.
pub data Hours { weekday: Weekday, start: MinuteOfDay, end: MinuteOfDay } where start < end

pub fn Hours.overlaps(self, other: Hours) -> Bool {
  @weekday == other.weekday and @start < other.end and other.start < @end
}

pub data Calendar { first_day: Date, hours: List<Hours>, days_off: Set<Date> = Set() }

pub fn weekday_of(date: Date) -> Weekday { Weekday.all[date.weekday() - 1] }

pub fn Calendar.is_working_day(self, date: Date) -> Bool {
  not @days_off.has(date) and @hours.any(hours => hours.weekday == weekday_of(date))
}

// Returns the shifts of the first `days` days in order, leaving out any after the last Time.
pub fn Calendar.shifts(self, local: Zone, days: Size) -> List<Span> {
  in_order = @hours.sorted_by(hours => hours.start)
  var shifts = List<Span>()
  for offset in 0..days {
    date = @first_day.plus_days(offset) else break
    if not @is_working_day(date) { continue }
    for hours in in_order {
      if hours.weekday == weekday_of(date) and shift_on(date, hours, local) is some(shift) {
        shifts.push(shift)
      }
    }
  }

  shifts
}

// If a change of the clocks leaves it unclear when a shift starts or ends, it gets the later start
// and the earlier end, so that it's never outside the hours.
fn shift_on(date: Date, hours: Hours, local: Zone) -> Span? {
  (_, latest_start) = try readings(date, hours.start, local)
  (earliest_end, _) = try readings(date, hours.end, local)
  start = try Time.of(latest_start.seconds().ceil_div(60))
  end = try Time.of(earliest_end.seconds().floor_div(60))
  if start < end { Span { start, end } } else { none }
}

// Returns the earliest and the latest moment that a time on the wall could mean.
fn readings(date: Date, minute: MinuteOfDay, local: Zone) -> (Moment, Moment)? {
  midnight = LocalTime { date, time: TimeOfDay.from_ms_since_midnight(0) }
  match local.to_moment(try midnight.plus(1m * minute)) {
    :unique(moment) => (moment, moment)
    :ambiguous(early, late) | :skipped(early, late) => (early, late)
  }
}

pub fn wall_time(at: Time, local: Zone) -> LocalTime {
  local.to_local(Moment.from_seconds(at * 60))
}
