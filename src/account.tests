import ./helpers { account_with, day, days }

fn projected(account: Account, date: Str) -> Balance {
  account.project(none, account.first_morning(), day(date)).balance
}

fn short_day(account: Account, request: Leave? = none) -> Day? {
  account.first_short_day(request, account.first_morning())?.day
}

test "the balance goes through earnings, expiry, the cap and the new year" {
  account = account_with(20, 5)
  expect projected(account, "2027-03-31") == Balance { carryover: 20, current: 25 }
  expect projected(account, "2027-04-01") == Balance { current: 35 }
  expect projected(account, "2027-12-31") == Balance { current: 100 }
  expect projected(account, "2028-03-31") == Balance { carryover: 100 }
  expect projected(account, "2028-04-01") == Balance { current: 10 }
}

test "approved vacations that overlap are paid for once" {
  account =
    account_with(0, 50, [days("2027-01-11", "2027-01-13"), days("2027-01-12", "2027-01-14")])
  expect projected(account, "2027-01-20").total() == 18
}

test "a vacation is only charged from the date of the balance" {
  account = account_with(0, 50, [days("2026-12-21", "2027-01-04")])
  expect projected(account, "2027-01-20").total() == 38
}

test "a waiting request's days before the date of the balance are taken as paid for" {
  account = Account { ..account_with(0, 50), waiting: [days("2026-12-21", "2027-01-04")] }
  expect projected(account, "2027-01-20").total() == 38
}

test "hours that are earned during a leave pay for its later days, but not its earlier ones" {
  request = days("2027-06-30", "2027-07-01")
  var account = Account { ..account_with(0, 8), as_of: day("2027-06-10") }
  expect short_day(account, request) is none
  account.opening.current = 7.99
  expect short_day(account, request) == day("2027-06-30")
}

test "carryover pays for a leave only up to its expiry" {
  account = Account { ..account_with(80, 0), as_of: day("2027-03-10") }
  expect short_day(account, days("2027-03-22", "2027-04-01")) is none
  expect short_day(account, days("2027-03-22", "2027-04-02")) == day("2027-04-02")
}

test "the calendar's last day is checked too" {
  account = Account { ..account_with(0, 8), as_of: day("9999-12-29") }
  expect short_day(account, days("9999-12-30", "9999-12-31")) == last_calendar_day
}
