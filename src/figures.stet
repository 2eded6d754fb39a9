// What the forecast's figures mean. They're all read off `balance_on`, by which requests are
// decided. This module has no code, and only claims use it.
import ./account { Account, balance_on, is_short_on, planned }
import ./balance { Balance }
import ./decision { has_valid_dates }
import ./hours { Hours }
import ./leave { Day, Half, Leave, date_of, last_calendar_day }
import ./schedule { price_before }

// What's left of a day's balance once its leave is paid for.
spec fn evening_balance(account: Account, request: Leave, day: Day) -> Balance {
  balance_on(account, request, day).after_spending(account.hours_off(request, day))
}

// The same, once the night's expiry has passed too. The calendar's last day has no night.
pub spec fn closing_balance(account: Account, request: Leave, day: Day) -> Balance {
  evening = evening_balance(account, request, day)
  if day == last_calendar_day {
    evening
  } else {
    evening.after_expiry(account.policy, date_of(day + 1))
  }
}

// Her opening balance already has whatever she earned that day.
spec fn earned_on(account: Account, request: Leave, day: Day) -> Hours {
  if day <= account.as_of { return 0 }
  balance_on(account, request, day).total() - closing_balance(account, request, day - 1).total()
}

spec fn approved_in(account: Account, day: Day, half: Half) -> Hours {
  is_approved = any vacation in account.approved { vacation.includes(day, half) }
  if is_approved { account.schedule.hours(day, half) } else { 0 }
}

pub spec fn approved_on(account: Account, day: Day) -> Hours {
  approved_in(account, day, :morning) + approved_in(account, day, :afternoon)
}

// The rest of her planned leave. So a half day that's in both lists only counts as approved.
pub spec fn waiting_on(account: Account, day: Day) -> Hours {
  account.hours_off(none, day) - approved_on(account, day)
}

// The hours that the request takes, apart from any that are planned already.
pub spec fn requested_on(account: Account, request: Leave, day: Day) -> Hours {
  account.hours_off(request, day) - account.hours_off(none, day)
}

// Carryover pays for the request as far as it goes, but a planned morning has it first.
pub spec fn carryover_share(account: Account, request: Leave, day: Day, carryover: Hours) -> Hours {
  before: Hours = if planned(account).any(other => other.includes(day, :morning)) {
    account.schedule.hours(day, :morning)
  } else {
    0
  }

  min(requested_on(account, request, day), max(carryover - before, 0))
}

pub spec type Figure =
  | earned
  | over_cap
  | approved
  | waiting
  | requested
  | short
  | expired
  | carryover_used

// What one day adds to a figure.
spec fn figure_on(account: Account, request: Leave, figure: Figure, day: Day) -> Hours {
  balance = balance_on(account, request, day)
  match figure {
    :earned => earned_on(account, request, day)
    :over_cap => if day > account.as_of and date_of(day).day == 1 {
      account.policy.monthly_hours - earned_on(account, request, day)
    } else {
      0
    }
    :approved => approved_on(account, day)
    :waiting => waiting_on(account, day)
    :requested => requested_on(account, request, day)
    :short => max(account.hours_off(request, day) - balance.total(), 0)
    :expired => evening_balance(account, request, day).total()
      - closing_balance(account, request, day).total()
    :carryover_used => carryover_share(account, request, day, balance.carryover)
  }
}

// A figure's total over the days in `first..end`, in hundredths of an hour.
pub spec fn total(account: Account, request: Leave, figure: Figure, first: Day, end: Int) -> Int {
  claim result >= 0
  decreases max(end - first, 0)

  if end <= first or end > last_calendar_day + 1 { return 0 }
  total(account, request, figure, first, end - 1)
    + figure_on(account, request, figure, end - 1).units
}

// A figure's total from the date of her balance until before `end`.
pub spec fn total_before(account: Account, request: Leave, figure: Figure, end: Int) -> Int {
  total(account, request, figure, account.as_of, end)
}

pub spec fn overall(account: Account, request: Leave, figure: Figure) -> Int {
  total_before(account, request, figure, last_calendar_day + 1)
}

// The figures that are about leave stop growing once all her leave is over.
pub proof fn leave_ends_with_her_plans(account: Account, request: Leave, last: Day, end: Int) {
  require account.end_of_plans(request, account.as_of) <= last < end <= last_calendar_day + 1
  claim every figure: Figure {
    if figure is :requested | :short | :carryover_used {
      total_before(account, request, figure, end)
        == total_before(account, request, figure, last + 1)
    }
  }

  decreases end - last

  if end > last + 1 { leave_ends_with_her_plans(account, request, last, end - 1) }
}

pub proof fn every_shortage_counts(account: Account, request: Leave, end: Int) {
  require account.as_of <= end <= last_calendar_day + 1
  claim (total_before(account, request, :short, end) == 0)
    == every day in account.as_of..end { not is_short_on(account, request, day) }
  decreases end - account.as_of

  if end > account.as_of { every_shortage_counts(account, request, end - 1) }
}

pub proof fn request_takes_its_price(account: Account, request: Leave, today: Day, end: Int) {
  require account.as_of <= end <= last_calendar_day + 1

  spec price = price_before(account.schedule, request, min(end, request.last + 1))
  claim if has_valid_dates(account, request, today) {
    total_before(account, request, :requested, end) == price
      and total_before(account, request, :carryover_used, end) <= price
  }

  decreases end - account.as_of

  if end > account.as_of { request_takes_its_price(account, request, today, end - 1) }
}
