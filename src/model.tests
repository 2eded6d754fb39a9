// A plain model of the rules, which shares none of their code. It keeps each grant of hours by
// itself, with the date on which it expires, and always draws on the soonest.
import time { Date }
import ./account { Account }
import ./balance { Balance, Policy }
import ./decision { Refusal }
import ./forecast { Month }
import ./hours { Hours }
import ./leave { Day, Leave, last_calendar_day }
import ./schedule { Workday }

type Grant { hours: Hours, expires: Date }

pub data Outcome {
  short: Hours = 0,
  requested: Hours = 0,
  is_booked_twice: Bool = false,
  months: List<Month> = [],   // those that have ended
  from_carryover: Hours = 0,  // for the request
  back_to: Hours = 0,
  // These are half days, numbered as in has_half.
  back_in: Int? = none,
  requested_halves: List<Int> = [],  // those that have working hours
  first_short: Int? = none,
  unpaid_planned_halves: List<Int> = [],  // even if they came before the request on that day
}

pub fn expiry(policy: Policy, year: Int) -> Date {
  day = min(policy.expiry_day, time.days_in_month(year, policy.expiry_month))
  Date.of(year, policy.expiry_month, day) else panic("that's a date")
}

pub fn has_half(leave: Leave, half: Int) -> Bool {
  first = 2 * leave.first + if leave.starts_at_midday { 1 } else { 0 }
  last = 2 * leave.last + if leave.ends_at_midday { 0 } else { 1 }
  first <= half <= last
}

pub fn last_planned_day(account: Account) -> Int {
  (account.approved + account.waiting).map(leave => leave.last).max() else 0
}

// Goes on until her plans are over and she's back at work, and at least to `until`.
pub fn live_through(account: Account, request: Leave?, until: Int = 0) -> Outcome {
  policy = account.policy
  year = Date.from_day_number(account.as_of).year
  var outcome = Outcome {}
  var grants: List<Grant> = [
    Grant { hours: account.opening.current, expires: expiry(policy, year + 1) },
    Grant { hours: account.opening.carryover, expires: expiry(policy, year) },
  ]

  last_planned = max(request?.last else 0, last_planned_day(account))
  var is_break_over = false
  var month = Month { month: Date.from_day_number(account.as_of).year_month() }
  for day in account.as_of..=last_calendar_day {
    date = Date.from_day_number(day)
    month.expired += grants.filter(grant => grant.expires < date).sum(grant => grant.hours)
    grants.retain(grant => grant.expires >= date and grant.hours > 0)
    if date.day == 1 and day > account.as_of {
      held = grants.sum(grant => grant.hours)
      carryover = expiring_in(grants, date.year)
      outcome.months.push(Month {
        ..month,
        closing: Balance { carryover, current: held - carryover },
      })

      earned = (policy.cap - held).clamp(0, policy.monthly_hours)
      grants.push(Grant { hours: earned, expires: expiry(policy, date.year + 1) })
      month = Month { month: date.year_month(), earned, over_cap: policy.monthly_hours - earned }
    }

    workday = if account.schedule.holidays.has(day) {
      Workday {}
    } else {
      account.schedule.week[(day + 3) % 7]
    }

    var left_for_planned = grants.sum(grant => grant.hours)
    for half, hours in [workday.morning, workday.afternoon] {
      is_approved = account.approved.any(vacation => has_half(vacation, 2 * day + half))
      is_waiting = account.waiting.any(sent => has_half(sent, 2 * day + half))
      is_taken = is_approved or is_waiting
      is_requested = request is some(leave) and has_half(leave, 2 * day + half)
      if is_requested { outcome.requested += hours }
      if is_requested and is_taken and hours > 0 { outcome.is_booked_twice = true }
      carryover = expiring_in(grants, date.year)
      missing: Hours = if is_requested or is_taken { draw(edit grants, hours) } else { 0 }
      outcome.short += missing
      month.short += missing
      if is_approved {
        month.approved += hours
      } else if is_waiting {
        month.waiting += hours
      } else if is_requested {
        month.requested += hours
        outcome.from_carryover += carryover - expiring_in(grants, date.year)
      }

      if is_requested and hours > 0 { outcome.requested_halves.push(2 * day + half) }
      if outcome.short > 0 and outcome.first_short is none { outcome.first_short = 2 * day + half }
      if is_taken and hours > 0 {
        left_for_planned -= hours
        if left_for_planned < 0 { outcome.unpaid_planned_halves.push(2 * day + half) }
      }

      if is_requested and day == request?.last { is_break_over = true }
      if outcome.back_in is none {
        outcome.back_to = grants.sum(grant => grant.hours)
        if is_break_over and hours > 0 and not is_requested and not is_taken {
          outcome.back_in = 2 * day + half
        }
      }
    }

    // A break that costs nothing is never granted, and she may have no work to come back to.
    if day >= max(last_planned, until) and (outcome.back_in is not none or outcome.requested == 0) {
      break
    }
  }

  outcome
}

// The hours that expire this year are last year's.
fn expiring_in(grants: [Grant], year: Int) -> Hours {
  grants.filter(grant => grant.expires.year == year).sum(grant => grant.hours)
}

// Returns the hours that no grant could pay for.
fn draw(edit grants: List<Grant>, hours: Hours) -> Hours {
  grants.sort_by(grant => grant.expires)
  var owed = hours
  for edit grant in grants {
    paid = min(owed, grant.hours)
    grant.hours -= paid
    owed -= paid
  }

  owed
}

// Returns the working hours that the leave takes before the day `end`.
pub fn hours_before(account: Account, leave: Leave, end: Int) -> Hours {
  if end <= leave.first { return 0 }

  part = if end > leave.last {
    leave
  } else {
    Leave { ..leave, last: end - 1, ends_at_midday: false }
  }

  live_through(Account { ..account, as_of: leave.first, opening: Balance {} }, part).requested
}

pub fn is_granted(account: Account, request: Leave) -> Bool {
  outcome = live_through(account, request)
  outcome.short == 0 and outcome.requested > 0 and not outcome.is_booked_twice
}

fn planned_leave_with(account: Account, half: Int) -> Leave {
  (account.approved + account.waiting).first_where(leave => has_half(leave, half))
    else panic("it's approved or waiting")
}

pub fn reason_to_refuse(account: Account, request: Leave, today: Day) -> Refusal? {
  if request.first < today or request.first < account.as_of {
    return :too_early(max(today, account.as_of))
  }

  outcome = live_through(account, request)
  if outcome.requested == 0 { return :no_working_hours }
  for other in account.approved + account.waiting {
    if outcome.requested_halves.any(half => has_half(other, half)) { return :overlaps(other) }
  }

  short = try outcome.first_short
  for half in live_through(account, none).unpaid_planned_halves {
    if outcome.unpaid_planned_halves.has(half) {
      return :already_short(planned_leave_with(account, half), half / 2)
    }
  }

  if outcome.requested_halves.any(half => half / 2 == short / 2) { return :runs_out(short / 2) }
  :uncovers(planned_leave_with(account, short), short / 2)
}
