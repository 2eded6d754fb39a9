// A stretch of time off, which begins and ends at a whole or a half day.
import time

// Days are counted from 1 January 1970, so that the rules can step through them.
pub type Day = time.DayNumber

pub const last_calendar_day: Day = 2_932_896  // 31 December 9999

pub type Half = morning | afternoon

pub data Leave {
  first: Day,
  last: Day,
  starts_at_midday: Bool = false,
  ends_at_midday: Bool = false,
} where first < last or (first == last and not (starts_at_midday and ends_at_midday))

pub fn date_of(day: Day) -> time.Date { time.Date.from_day_number(day) }

pub fn Leave.includes(self, day: Day, half: Half) -> Bool {
  claim if day < @first or day > @last { not result }
  claim if @first < day < @last { result }

  is_worked = match half {
    :morning => day == @first and @starts_at_midday
    :afternoon => day == @last and @ends_at_midday
  }

  @first <= day <= @last and not is_worked
}
