// What the tests of several modules share.
import time
import ./leave { Day, Leave }
import ./schedule { Schedule, Workday }

pub fn day(text: Str) -> Day {
  (time.Date.parse(text) else panic("that's a date")).day_number()
}

pub fn days(first: Str, last: Str) -> Leave { Leave { first: day(first), last: day(last) } }

// Eight hours from Monday to Thursday, and four on Friday morning. Monday 15 February 2027 is a
// holiday.
pub fn usual_schedule() -> Schedule {
  full = Workday { morning: 4, afternoon: 4 }
  Schedule {
    week: [full, full, full, full, Workday { morning: 4 }, Workday {}, Workday {}],
    holidays: Map.of_pairs([(day("2027-02-15"), "Presidents' Day")]),
  }
}
