// The projection month by month, to show her where the hours come from and where they go.
import time
import ./account { Account, balance_on }
import ./balance { Balance }
import ./figures {
  approved_on, carryover_share, closing_balance, leave_ends_with_her_plans, overall, requested_on,
  total, total_before, waiting_on,
}
import ./hours { Hours }
import ./leave { Day, Half, Leave, date_of, last_calendar_day }

pub data Month {
  month: time.YearMonth,
  earned: Hours = 0,
  over_cap: Hours = 0,  // earnings that the cap stopped
  approved: Hours = 0,
  waiting: Hours = 0,
  requested: Hours = 0,
  short: Hours = 0,  // the part of the approved, waiting and requested hours that she doesn't have
  expired: Hours = 0,
  closing: Balance = Balance {},
}

pub data Forecast {
  months: List<Month> = [],
  carryover_used: Hours = 0,  // by the request
}

spec fn first_day_of(account: Account, month: time.YearMonth) -> Day {
  max(month.first_day().day_number(), account.as_of)
}

spec fn last_day_of(month: time.YearMonth) -> Day { month.last_day().day_number() }

// Whether a row has its month's earnings before `earned_end`, and its other figures before `end`.
spec fn has_totals(
  account: Account,
  request: Leave,
  row: Month,
  earned_end: Int,
  end: Int,
) -> Bool {
  first = first_day_of(account, row.month)
  row.earned.units == total(account, request, :earned, first, earned_end)
    and row.over_cap.units == total(account, request, :over_cap, first, earned_end)
    and row.approved.units == total(account, request, :approved, first, end)
    and row.waiting.units == total(account, request, :waiting, first, end)
    and row.requested.units == total(account, request, :requested, first, end)
    and row.short.units == total(account, request, :short, first, end)
    and row.expired.units == total(account, request, :expired, first, end)
}

spec fn is_true_row(account: Account, request: Leave, row: Month) -> Bool {
  last = last_day_of(row.month)
  has_totals(account, request, row, last + 1, last + 1)
    and row.closing == closing_balance(account, request, last)
}

// The rows are the months in order, from that of her balance to that of `end`.
spec fn has_each_month(account: Account, rows: [Month], end: Day) -> Bool {
  first = date_of(account.as_of).year_month()
  rows.size == first.months_until(date_of(end).year_month()) + 1
    and every at, row in rows { first.months_until(row.month) == at }
}

// These two are in hundredths of an hour.
pub spec fn hours_short(rows: [Month]) -> Int { rows.sum(row => row.short.units) }
pub spec fn hours_requested(rows: [Month]) -> Int { rows.sum(row => row.requested.units) }

pub spec fn is_true_forecast(account: Account, request: Leave, forecast: Forecast) -> Bool {
  a_year_on = min(account.end_of_plans(request, account.as_of) + 365, last_calendar_day)
  has_each_month(account, forecast.months, a_year_on)
    and (every row in forecast.months { is_true_row(account, request, row) })
    and forecast.carryover_used.units == overall(account, request, :carryover_used)
    and hours_short(forecast.months) == overall(account, request, :short)
    and hours_requested(forecast.months) == overall(account, request, :requested)
}

// Runs from the date of her balance until a year after her last leave.
pub fn Forecast.new(account: Account, request: Leave) -> Forecast {
  claim is_true_forecast(account, request, result)

  a_year_on = min(account.end_of_plans(request, account.as_of) + 365, last_calendar_day)
  end = date_of(a_year_on).year_month().last_day().day_number()
  proof month_turns_on_the_first(a_year_on)
  proof time.epoch_day_round_trip(date_of(a_year_on).year_month().last_day())
  var forecast = Forecast {}
  var row = Month { month: date_of(account.as_of).year_month(), closing: account.opening }
  for day in account.as_of..=end {
    invariant row.month == date_of(day).year_month()
    invariant row.closing == balance_on(account, request, day)
    invariant has_totals(account, request, row, day + 1, day)
    invariant every done in forecast.months { is_true_row(account, request, done) }
    invariant has_each_month(account, forecast.months + [row], day)
    invariant forecast.carryover_used.units == total_before(account, request, :carryover_used, day)
    invariant hours_short(forecast.months) + row.short.units
      == total_before(account, request, :short, day)
    invariant hours_requested(forecast.months) + row.requested.units
      == total_before(account, request, :requested, day)

    proof month_turns_on_the_first(day)
    forecast.carryover_used += row.take_leave(account, request, day)
    if day == last_calendar_day { break }

    // Hours expire overnight, and are shown in the month in which they could last be used.
    tomorrow = date_of(day + 1)
    kept = row.closing.after_expiry(account.policy, tomorrow)
    row.expired += row.closing.total() - kept.total()
    row.closing = kept
    if tomorrow.day == 1 and day < end {
      forecast.months.push(row)
      row = begin_month(account, tomorrow, kept)
    }
  }

  proof leave_ends_with_her_plans(account, request, end, last_calendar_day + 1)
  forecast.months.push(row)
  forecast
}

fn begin_month(account: Account, first: time.Date, opening: Balance) -> Month {
  closing = opening.after_earning(account.policy, first)
  earned = closing.total() - opening.total()
  over_cap = account.policy.earnings_on(first) - earned
  Month { month: first.year_month(), earned, over_cap, closing }
}

// Pays for a day's leave, and returns the carryover that the request took.
fn Month.take_leave(edit self, account: Account, request: Leave, day: Day) -> Hours {
  spec hours_off = account.hours_off(request, day)
  claim @closing == (old @closing).after_spending(hours_off)
  claim @approved == old @approved + approved_on(account, day)
  claim @waiting == old @waiting + waiting_on(account, day)
  claim @requested == old @requested + requested_on(account, request, day)
  claim @short == old @short + max(hours_off - (old @closing).total(), 0)
  claim result == carryover_share(account, request, day, old @closing.carryover)

  var carryover_used: Hours = 0
  for half in Half.all {
    is_planned = account.is_planned(day, half)
    if not is_planned and not request.includes(day, half) { continue }

    hours: Hours = account.schedule.hours(day, half)
    left = @closing.after_spending(hours)
    if not is_planned {
      @requested += hours
      carryover_used += @closing.carryover - left.carryover
    } else if account.is_approved(day, half) {
      @approved += hours
    } else {
      @waiting += hours
    }

    @short += hours - (@closing.total() - left.total())
    @closing = left
  }

  carryover_used
}

// Returns all the hours that she's missing for her plans.
pub fn Forecast.short(self) -> Hours {
  claim result.units == hours_short(@months)

  @months.sum(month => month.short)
}

proof fn month_turns_on_the_first(day: Day) {
  spec month = date_of(day).year_month()
  claim month.first_day().day_number() <= day <= last_day_of(month)
  claim if day == last_calendar_day {
    day == last_day_of(month)
  } else {
    next = date_of(day + 1).year_month()
    if date_of(day + 1).day == 1 {
      day == last_day_of(month)
        and next.first_day().day_number() == day + 1
        and month.months_until(next) == 1
    } else {
      day < last_day_of(month) and next == month
    }
  }
}
