// Times and lengths of time, in whole minutes.

// The only limit on a job is that its dates can be written. So times run from just before the
// year 0000 to just before the end of 9999, which leaves room for any time zone's offset.
pub const first_minute = -1_036_131_840
pub const last_minute = 4_223_361_600

pub const too_late = "the job runs to the end of the year 9999"

// Real minutes since 1970 in UTC, so that a difference is elapsed time even if the clocks change.
pub type Time = Int where first_minute <= it <= last_minute

pub type Minutes = Int where 0 <= it <= last_minute - first_minute
pub type Labor = Minutes where it > 0

// From `start` up to, but not including, `end`.
pub data Span { start: Time, end: Time } where start < end

pub fn Span.minutes(self) -> Int { @end - @start }

pub spec fn are_in_order(spans: [Span]) -> Bool {
  every j in 0..spans.size {
    every i in 0..j { spans[i].end <= spans[j].start }
  }
}

expect "{Moment.from_seconds(last_minute * 60)}".starts_with("9999-12-25T00:00")
