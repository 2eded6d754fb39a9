// Compares the rules with a plain model that shares none of their code. The model keeps each grant
// of hours by itself, with the date on which it expires, and always draws on the soonest.
import random
import time { Date }
import ./account { Account }
import ./balance { Balance, Policy }
import ./decision
import ./forecast { Forecast }
import ./hours { Hours }
import ./leave { Leave, last_calendar_day }
import ./quote { Quote }
import ./schedule { Schedule, Workday }

type Grant { hours: Hours, expires: Date }

type Outcome {
  short: Hours = 0,
  requested: Hours = 0,
  is_booked_twice: Bool = false,
  closings: List<Hours> = [],  // what's left as each month ends
  back_in: Int? = none,        // a half day, numbered as in has_half
  back_to: Hours = 0,
}

fn expiry(policy: Policy, year: Int) -> Date {
  day = min(policy.expiry_day, time.days_in_month(year, policy.expiry_month))
  Date.of(year, policy.expiry_month, day) else panic("that's a date")
}

fn has_half(leave: Leave, half: Int) -> Bool {
  first = 2 * leave.first + if leave.starts_at_midday { 1 } else { 0 }
  last = 2 * leave.last + if leave.ends_at_midday { 0 } else { 1 }
  first <= half <= last
}

fn live_through(account: Account, request: Leave) -> Outcome {
  policy = account.policy
  year = Date.from_day_number(account.as_of).year
  var outcome = Outcome {}
  var grants: List<Grant> = [
    Grant { hours: account.opening.current, expires: expiry(policy, year + 1) },
    Grant { hours: account.opening.carryover, expires: expiry(policy, year) },
  ]

  last_planned = max(request.last, account.approved.map(v => v.last).max() else 0)
  var is_break_over = false
  for day in account.as_of..=last_calendar_day {
    date = Date.from_day_number(day)
    grants.retain(grant => grant.expires >= date and grant.hours > 0)
    if date.day == 1 and day > account.as_of {
      outcome.closings.push(grants.sum(grant => grant.hours))
    }

    room = policy.cap - grants.sum(grant => grant.hours)
    if date.day == 1 and day > account.as_of and room > 0 {
      grants.push(Grant {
        hours: min(room, policy.monthly_hours),
        expires: expiry(policy, date.year + 1),
      })
    }

    workday = if account.schedule.holidays.has(day) {
      Workday {}
    } else {
      account.schedule.week[(day + 3) % 7]
    }

    for half, hours in [workday.morning, workday.afternoon] {
      is_approved = account.approved.any(vacation => has_half(vacation, 2 * day + half))
      is_requested = has_half(request, 2 * day + half)
      if is_requested { outcome.requested += hours }
      if is_requested and is_approved and hours > 0 { outcome.is_booked_twice = true }
      if is_requested or is_approved { outcome.short += draw(edit grants, hours) }
      if is_requested and day == request.last { is_break_over = true }
      if outcome.back_in is none {
        outcome.back_to = grants.sum(grant => grant.hours)
        if is_break_over and hours > 0 and not is_requested and not is_approved {
          outcome.back_in = 2 * day + half
        }
      }
    }

    // A break that costs nothing is never granted, and she may have no work to come back to.
    if day >= last_planned and (outcome.back_in is not none or outcome.requested == 0) { break }
  }

  outcome
}

// Returns the hours that no grant could pay for.
fn draw(edit grants: List<Grant>, hours: Hours) -> Hours {
  grants.sort_by(grant => grant.expires)
  var owed = hours
  for edit grant in grants {
    paid = min(owed, grant.hours)
    grant.hours -= paid
    owed -= paid
  }

  owed
}

fn is_granted(account: Account, request: Leave) -> Bool {
  outcome = live_through(account, request)
  outcome.short == 0 and outcome.requested > 0 and not outcome.is_booked_twice
}

fn random_leave(edit rng: random.Rng, from: Int) -> Leave {
  first = from + rng.below(400)
  random_halves(edit rng, first, first + rng.below(12))
}

fn random_halves(edit rng: random.Rng, first: Int, last: Int) -> Leave {
  starts_at_midday = rng.below(3) == 0
  ends_at_midday = rng.below(3) == 0 and not (first == last and starts_at_midday)
  Leave { first, last, starts_at_midday, ends_at_midday }
}

fn quarter_hours(edit rng: random.Rng, most: Int) -> Hours {
  Hours.units(25 * rng.below(4 * most + 1))
}

// The amounts are close to what a leave costs, so that each rule often decides the answer.
fn random_account(edit rng: random.Rng) -> Account {
  as_of = 20_800 + rng.below(730)
  var schedule = Schedule { week: [Workday {}; 7] }
  for edit workday in schedule.week {
    if rng.below(4) > 0 {
      workday = Workday {
        morning: quarter_hours(edit rng, 5),
        afternoon: quarter_hours(edit rng, 5),
      }
    }
  }

  for _ in 0..rng.below(40) { schedule.holidays[as_of + rng.below(600)] = "Holiday" }
  policy = Policy {
    monthly_hours: quarter_hours(edit rng, 14),
    cap: 15 + quarter_hours(edit rng, 80),
    expiry_month: 1 + rng.below(12),
    expiry_day: 1 + rng.below(31),
  }

  date = Date.from_day_number(as_of)
  carryover: Hours = if date <= expiry(policy, date.year) { quarter_hours(edit rng, 40) } else { 0 }
  opening = Balance { carryover, current: quarter_hours(edit rng, 40) }
  var approved = List<Leave>()
  for _ in 0..rng.below(4) { approved.push(random_leave(edit rng, as_of - 10)) }
  Account { name: "Maya", schedule, policy, as_of, opening, approved }
}

fn expect_same_comeback(account: Account, request: Leave) {
  outcome = live_through(account, request)
  comeback = Quote.new(account, account.as_of, request).comeback
  expect (comeback is not none) == is_granted(account, request)
  if comeback is some(back) {
    expect back.start.map(start => 2 * start.day + Int(start.half)) == outcome.back_in
    expect back.hours == outcome.back_to
  }
}

test "prices, decisions and forecasts agree with the model" (seed: u64) {
  var rng = random.new(seed)
  account = random_account(edit rng)
  request = random_leave(edit rng, account.as_of)
  outcome = live_through(account, request)
  forecast = Forecast.new(account, request)
  expect account.schedule.price(request) == outcome.requested
  expect (decision.refusal(account, request, account.as_of) is none) == is_granted(account, request)
  expect forecast.short() == outcome.short
  for month, closing in outcome.closings {
    expect forecast.months[month].closing.total() == closing
  }

  expect_same_comeback(account, request)

  // Every month's row adds up.
  var total = account.opening.total()
  for row in forecast.months {
    total += row.earned - row.approved - row.requested + row.short - row.expired
    expect row.closing.total() == total
  }
}

// Breaks end close to an expiry, a new year or another 1st, with approved leave close behind.
test "the balance that she comes back to agrees with the model" (seed: u64) {
  var rng = random.new(seed)
  var account = random_account(edit rng)
  account.opening.current += 60
  year = Date.from_day_number(account.as_of).year + rng.below(2)
  turn = match rng.below(3) {
    0 => expiry(account.policy, year)
    1 => Date.of(year, 1, 1) else panic("that's a date")
    else => Date.of(year, 1 + rng.below(12), 1) else panic("that's a date")
  }

  last = max(turn.day_number() + 1 - rng.below(5), account.as_of + 3)
  request = Leave { first: last - 1 - rng.below(3), last, ends_at_midday: rng.below(2) == 0 }
  for _ in 0..rng.below(3) {
    first = last + rng.below(4)
    account.approved.push(random_halves(edit rng, first, first + rng.below(3)))
  }

  expect_same_comeback(account, request)
}

test "the later week is the first that the model grants" {
  var rng = random.new(each(0..60))
  account = random_account(edit rng)
  request = random_leave(edit rng, account.as_of)
  var expected: Int? = none
  for weeks in 1..=260 {
    moved = Leave { ..request, first: request.first + 7 * weeks, last: request.last + 7 * weeks }
    if is_granted(account, moved) {
      expected = weeks
      break
    }
  }

  expect decision.weeks_to_wait(account, request, account.as_of).map(weeks => Int(weeks))
    == expected
}
