// A stretch of time off, which begins and ends at a whole or a half day.
import time

// Days are counted from 1 January 1970, so that the rules can step through them.
pub type Day = time.DayNumber

pub const last_calendar_day: Day = 2_932_896  // 31 December 9999

pub type Half = morning | afternoon

// Each is named as its list is in her file.
pub table Status | noun: Str {
  approved       | "approved vacation"
  waiting        | "waiting request"
}

pub data Leave {
  first: Day,
  last: Day,
  starts_at_midday: Bool = false,
  ends_at_midday: Bool = false,
} where first < last or (first == last and not (starts_at_midday and ends_at_midday))

pub fn date_of(day: Day) -> time.Date {
  claim result.day_number() == day

  time.Date.from_day_number(day)
}

pub fn Leave.includes(self, day: Day, half: Half) -> Bool {
  // Counted in half days, a leave is one unbroken stretch.
  claim result
    == (2 * @first + (if @starts_at_midday { 1 } else { 0 })
      <= 2 * day + (if half is :afternoon { 1 } else { 0 })
      <= 2 * @last + (if @ends_at_midday { 0 } else { 1 }))

  is_worked = match half {
    :morning => day == @first and @starts_at_midday
    :afternoon => day == @last and @ends_at_midday
  }

  @first <= day <= @last and not is_worked
}

// Returns the same break, on the same weekdays, or none if it would run off the calendar.
pub fn Leave.weeks_later(self, weeks: u16) -> Leave? {
  claim (result is none) == (@last + 7 * weeks > last_calendar_day)
  claim if result is some(moved) {
    moved.first == @first + 7 * weeks
      and moved.last == @last + 7 * weeks
      and moved.starts_at_midday == @starts_at_midday
      and moved.ends_at_midday == @ends_at_midday
  }

  shift = 7 * Int(weeks)
  last = try Day.of(@last + shift)
  Leave { ..self, first: @first + shift, last }
}
