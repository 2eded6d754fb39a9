import random
import time { Date }
import ./helpers { account_with, day, days }
import ./model { expiry, is_granted, live_through }
import ./quote { Quote }
import ./random_accounts { random_account, random_halves, with_some_waiting }

fn back_on(date: Str, half: Half, hours: Hours) -> Comeback {
  Comeback { start: HalfDay { day: day(date), half }, hours }
}

test "a break can span the expiry" {
  account = account_with(30, 65, [days("2027-02-16", "2027-02-16")])
  expect Comeback.new(account, days("2027-03-31", "2027-04-01"))
    == back_on("2027-04-02", :morning, 80)
}

test "she isn't back in a half day that she doesn't work, or that's before the break" {
  friday = Leave { ..days("2027-01-08", "2027-01-08"), ends_at_midday: true }
  expect Comeback.new(account_with(0, 20), friday) == back_on("2027-01-11", :morning, 16)

  monday = Leave { ..days("2027-01-11", "2027-01-11"), starts_at_midday: true }
  expect Comeback.new(account_with(0, 20), monday) == back_on("2027-01-12", :morning, 16)
}

test "approved leave is paid for up to the half day that she's back, and no further" {
  tuesday = days("2027-01-12", "2027-01-12")
  monday = days("2027-01-11", "2027-01-11")
  expect Comeback.new(account_with(0, 20, [Leave { ..tuesday, ends_at_midday: true }]), monday)
    == back_on("2027-01-12", :afternoon, 8)
  expect Comeback.new(account_with(0, 20, [Leave { ..tuesday, starts_at_midday: true }]), monday)
    == back_on("2027-01-12", :morning, 12)
}

test "holidays can keep her away for longer than the forecast runs" {
  var account = account_with(0, 20)
  for closed in day("2027-01-12")..day("2029-04-02") {
    account.schedule.holidays[closed] = "Closed"
  }

  // The 90 hours that she earned in 2028 have expired. In 2029 she earns in January and April,
  // and is at the cap in between.
  expect Comeback.new(account, days("2027-01-11", "2027-01-11"))
    == back_on("2029-04-02", :morning, 20)
}

test "if the calendar ends before she's back, she gets the balance at its end" {
  var account = Account { ..account_with(0, 20), as_of: day("9999-12-30") }
  thursday = days("9999-12-30", "9999-12-30")
  friday = days("9999-12-31", "9999-12-31")
  expect Comeback.new(account, thursday) == back_on("9999-12-31", :morning, 12)
  expect Comeback.new(account, friday) == Comeback { start: none, hours: 16 }
  account.approved.push(friday)
  expect Comeback.new(account, thursday) == Comeback { start: none, hours: 8 }
}

test "a break on the calendar's last afternoon doesn't take its morning" {
  var account = Account { ..account_with(0, 20), as_of: last_calendar_day }
  account.schedule.week[4].afternoon = 3
  request = Leave { ..days("9999-12-31", "9999-12-31"), starts_at_midday: true }
  expect Comeback.new(account, request) == Comeback { start: none, hours: 17 }
}

pub fn expect_same_comeback(account: Account, request: Leave) {
  outcome = live_through(account, request)
  comeback = Quote.new(account, account.as_of, request).comeback
  expect (comeback is not none) == is_granted(account, request)
  if comeback is some(back) {
    expect back.start.map(start => 2 * start.day + Int(start.half)) == outcome.back_in
    expect back.hours == outcome.back_to
  }
}

// Breaks end close to an expiry, a new year or another 1st, with approved leave close behind.
test "the balance that she comes back to agrees with the model" (seed: u64) {
  var rng = random.new(seed)
  var account = random_account(edit rng)
  account.opening.current += 60
  year = Date.from_day_number(account.as_of).year + rng.below(2)
  turn = match rng.below(3) {
    0 => expiry(account.policy, year)
    1 => Date.of(year, 1, 1) else panic("that's a date")
    else => Date.of(year, 1 + rng.below(12), 1) else panic("that's a date")
  }

  last = max(turn.day_number() + 1 - rng.below(5), account.as_of + 3)
  request = Leave { first: last - 1 - rng.below(3), last, ends_at_midday: rng.below(2) == 0 }
  for _ in 0..rng.below(3) {
    first = last + rng.below(4)
    account.approved.push(random_halves(edit rng, first, first + rng.below(3)))
  }

  expect_same_comeback(with_some_waiting(edit rng, account), request)
}
