// The projection month by month, to show her where the hours come from and where they go.
import time
import ./account { Account }
import ./balance { Balance }
import ./hours { Hours }
import ./leave { Day, Half, Leave, date_of, last_calendar_day }

pub data Month {
  month: time.YearMonth,
  earned: Hours = 0,
  over_cap: Hours = 0,  // earnings that the cap stopped
  approved: Hours = 0,
  requested: Hours = 0,
  short: Hours = 0,  // the part of the approved and requested hours that she doesn't have
  expired: Hours = 0,
  closing: Balance = Balance {},
}

pub data Forecast {
  months: List<Month> = [],
  carryover_used: Hours = 0,  // by the request
}

// Runs from the date of her balance until a year after her last leave.
pub fn Forecast.new(account: Account, request: Leave) -> Forecast {
  a_year_on = min(account.end_of_plans(request, account.as_of) + 365, last_calendar_day)
  end = date_of(a_year_on).year_month().last_day().day_number()
  var forecast = Forecast {}
  var row = Month { month: date_of(account.as_of).year_month(), closing: account.opening }
  for day in account.as_of..=end {
    forecast.carryover_used += row.take_leave(account, request, day)
    if day == last_calendar_day { break }

    // Hours expire overnight, and are shown in the month in which they could last be used.
    tomorrow = date_of(day + 1)
    kept = row.closing.after_expiry(account.policy, tomorrow)
    row.expired += row.closing.total() - kept.total()
    row.closing = kept
    if tomorrow.day == 1 and day < end {
      forecast.months.push(row)
      row = begin_month(account, tomorrow, kept)
    }
  }

  forecast.months.push(row)
  forecast
}

fn begin_month(account: Account, first: time.Date, opening: Balance) -> Month {
  closing = opening.after_earning(account.policy, first)
  earned = closing.total() - opening.total()
  over_cap = account.policy.earnings_on(first) - earned
  Month { month: first.year_month(), earned, over_cap, closing }
}

// Pays for a day's leave, and returns the carryover that the request took.
fn Month.take_leave(edit self, account: Account, request: Leave, day: Day) -> Hours {
  var carryover_used: Hours = 0
  for half in Half.all {
    is_approved = account.is_approved(day, half)
    if not is_approved and not request.includes(day, half) { continue }

    hours: Hours = account.schedule.hours(day, half)
    left = @closing.after_spending(hours)
    if is_approved {
      @approved += hours
    } else {
      @requested += hours
      carryover_used += @closing.carryover - left.carryover
    }

    @short += hours - (@closing.total() - left.total())
    @closing = left
  }

  carryover_used
}

// Returns all the hours that she's missing for her plans.
pub fn Forecast.short(self) -> Hours { @months.sum(month => month.short) }
