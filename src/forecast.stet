// The projection month by month, to show her where the hours come from and where they go.
import time
import ./account { Account, balance_on, is_covered }
import ./balance { Balance }
import ./hours { Hours }
import ./leave { Day, Half, Leave, date_of, last_calendar_day }

pub data Month {
  month: time.YearMonth,
  earned: Hours = 0,
  over_cap: Hours = 0,  // earnings that the cap stopped
  approved: Hours = 0,
  requested: Hours = 0,
  short: Hours = 0,  // the part of the approved and requested hours that she doesn't have
  expired: Hours = 0,
  closing: Balance = Balance {},
}

pub data Forecast {
  months: List<Month> = [],
  carryover_used: Hours = 0,  // by the request
}

// What's left of a day's balance once its leave is paid for.
spec fn evening_balance(account: Account, request: Leave, day: Day) -> Balance {
  balance_on(account, request, day).after_spending(account.hours_off(request, day))
}

// The same, once the night's expiry has passed too. The calendar's last day has no night.
spec fn closing_balance(account: Account, request: Leave, day: Day) -> Balance {
  evening = evening_balance(account, request, day)
  if day == last_calendar_day {
    evening
  } else {
    evening.after_expiry(account.policy, date_of(day + 1))
  }
}

// Her opening balance already has whatever she earned that day.
spec fn earned_on(account: Account, request: Leave, day: Day) -> Hours {
  if day <= account.as_of { return 0 }
  balance_on(account, request, day).total() - closing_balance(account, request, day - 1).total()
}

// The hours that the request takes, apart from any that are approved already.
spec fn requested_on(account: Account, request: Leave, day: Day) -> Hours {
  account.hours_off(request, day) - account.hours_off(none, day)
}

// Carryover pays for the request as far as it goes, but an approved morning has it first.
spec fn carryover_share(account: Account, request: Leave, day: Day, carryover: Hours) -> Hours {
  before: Hours = if account.is_approved(day, :morning) {
    account.schedule.hours(day, :morning)
  } else {
    0
  }

  min(requested_on(account, request, day), max(carryover - before, 0))
}

spec type Figure = earned | over_cap | approved | requested | short | expired | carryover_used

// What one day adds to a figure. It's all read off `balance_on`, by which requests are decided.
spec fn figure_on(account: Account, request: Leave, figure: Figure, day: Day) -> Hours {
  balance = balance_on(account, request, day)
  match figure {
    :earned => earned_on(account, request, day)
    :over_cap => if day > account.as_of and date_of(day).day == 1 {
      account.policy.monthly_hours - earned_on(account, request, day)
    } else {
      0
    }
    :approved => account.hours_off(none, day)
    :requested => requested_on(account, request, day)
    :short => max(account.hours_off(request, day) - balance.total(), 0)
    :expired => evening_balance(account, request, day).total()
      - closing_balance(account, request, day).total()
    :carryover_used => carryover_share(account, request, day, balance.carryover)
  }
}

// A figure's total over the days in `first..end`, in hundredths of an hour.
spec fn total(account: Account, request: Leave, figure: Figure, first: Day, end: Int) -> Int {
  decreases max(end - first, 0)

  if end <= first or end > last_calendar_day + 1 { return 0 }
  total(account, request, figure, first, end - 1)
    + figure_on(account, request, figure, end - 1).units
}

spec fn first_day_of(account: Account, month: time.YearMonth) -> Day {
  max(month.first_day().day_number(), account.as_of)
}

spec fn last_day_of(month: time.YearMonth) -> Day { month.last_day().day_number() }

// Whether a row has its month's earnings before `earned_end`, and its other figures before `end`.
spec fn has_totals(
  account: Account,
  request: Leave,
  row: Month,
  earned_end: Int,
  end: Int,
) -> Bool {
  first = first_day_of(account, row.month)
  row.earned.units == total(account, request, :earned, first, earned_end)
    and row.over_cap.units == total(account, request, :over_cap, first, earned_end)
    and row.approved.units == total(account, request, :approved, first, end)
    and row.requested.units == total(account, request, :requested, first, end)
    and row.short.units == total(account, request, :short, first, end)
    and row.expired.units == total(account, request, :expired, first, end)
}

spec fn is_true_row(account: Account, request: Leave, row: Month) -> Bool {
  last = last_day_of(row.month)
  has_totals(account, request, row, last + 1, last + 1)
    and row.closing == closing_balance(account, request, last)
}

// The rows are the months in order, from that of her balance to that of `end`.
spec fn has_each_month(account: Account, rows: [Month], end: Day) -> Bool {
  first = date_of(account.as_of).year_month()
  rows.size == first.months_until(date_of(end).year_month()) + 1
    and every at, row in rows { first.months_until(row.month) == at }
}

pub spec fn is_true_forecast(account: Account, request: Leave, forecast: Forecast) -> Bool {
  has_each_month(
    account,
    forecast.months,
    min(account.end_of_plans(request, account.as_of) + 365, last_calendar_day),
  )
    and (every row in forecast.months { is_true_row(account, request, row) })
    and forecast.carryover_used.units
      == total(account, request, :carryover_used, account.as_of, request.last + 1)
}

// Runs from the date of her balance until a year after her last leave.
pub fn Forecast.new(account: Account, request: Leave) -> Forecast {
  claim is_true_forecast(account, request, result)

  a_year_on = min(account.end_of_plans(request, account.as_of) + 365, last_calendar_day)
  end = date_of(a_year_on).year_month().last_day().day_number()
  proof month_turns_on_the_first(a_year_on)
  proof time.epoch_day_round_trip(date_of(a_year_on).year_month().last_day())
  var forecast = Forecast {}
  var row = Month { month: date_of(account.as_of).year_month(), closing: account.opening }
  for day in account.as_of..=end {
    invariant row.month == date_of(day).year_month()
    invariant row.closing == balance_on(account, request, day)
    invariant has_totals(account, request, row, day + 1, day)
    invariant every done in forecast.months { is_true_row(account, request, done) }
    invariant has_each_month(account, forecast.months + [row], day)
    invariant forecast.carryover_used.units
      == total(account, request, :carryover_used, account.as_of, min(day, request.last + 1))

    proof month_turns_on_the_first(day)
    forecast.carryover_used += row.take_leave(account, request, day)
    if day == last_calendar_day { break }

    // Hours expire overnight, and are shown in the month in which they could last be used.
    tomorrow = date_of(day + 1)
    kept = row.closing.after_expiry(account.policy, tomorrow)
    row.expired += row.closing.total() - kept.total()
    row.closing = kept
    if tomorrow.day == 1 and day < end {
      forecast.months.push(row)
      row = begin_month(account, tomorrow, kept)
    }
  }

  forecast.months.push(row)
  forecast
}

fn begin_month(account: Account, first: time.Date, opening: Balance) -> Month {
  closing = opening.after_earning(account.policy, first)
  earned = closing.total() - opening.total()
  over_cap = account.policy.earnings_on(first) - earned
  Month { month: first.year_month(), earned, over_cap, closing }
}

// Pays for a day's leave, and returns the carryover that the request took.
fn Month.take_leave(edit self, account: Account, request: Leave, day: Day) -> Hours {
  spec hours_off = account.hours_off(request, day)
  claim @closing == (old @closing).after_spending(hours_off)
  claim @approved == old @approved + account.hours_off(none, day)
  claim @requested == old @requested + requested_on(account, request, day)
  claim @short == old @short + max(hours_off - (old @closing).total(), 0)
  claim result == carryover_share(account, request, day, old @closing.carryover)

  var carryover_used: Hours = 0
  for half in Half.all {
    is_approved = account.is_approved(day, half)
    if not is_approved and not request.includes(day, half) { continue }

    hours: Hours = account.schedule.hours(day, half)
    left = @closing.after_spending(hours)
    if is_approved {
      @approved += hours
    } else {
      @requested += hours
      carryover_used += @closing.carryover - left.carryover
    }

    @short += hours - (@closing.total() - left.total())
    @closing = left
  }

  carryover_used
}

// Returns all the hours that she's missing for her plans.
pub fn Forecast.short(self) -> Hours { @months.sum(month => month.short) }

proof fn month_turns_on_the_first(day: Day) {
  spec month = date_of(day).year_month()
  claim month.first_day().day_number() <= day <= last_day_of(month)
  claim if day == last_calendar_day {
    day == last_day_of(month)
  } else {
    next = date_of(day + 1).year_month()
    if date_of(day + 1).day == 1 {
      day == last_day_of(month)
        and next.first_day().day_number() == day + 1
        and month.months_until(next) == 1
    } else {
      day < last_day_of(month) and next == month
    }
  }
}
