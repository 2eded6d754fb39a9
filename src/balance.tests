const usual = Policy { monthly_hours: 10, cap: 100, expiry_month: 3, expiry_day: 31 }

fn morning(date: Str, carryover: Amount, current: Amount, policy: Policy = usual) -> Balance {
  parsed = time.Date.parse(date) else panic("that's a date")
  Balance { carryover, current }.on_morning_of(policy, parsed)
}

test "carryover is spent before this year's hours" {
  balance = Balance { carryover: 6, current: 10 }
  expect balance.after_spending(4) == Balance { carryover: 2, current: 10 }
  expect balance.after_spending(8) == Balance { current: 8 }
  expect balance.after_spending(17) == Balance {}
}

test "hours are earned on the first of the month" {
  expect morning("2027-06-01", 0, 5) == Balance { current: 15 }
  expect morning("2027-06-02", 0, 5) == Balance { current: 5 }
}

test "earnings stop at the cap, which counts carryover and takes nothing away" {
  expect morning("2027-02-01", 60, 37) == Balance { carryover: 60, current: 40 }
  expect morning("2027-02-01", 60, 70) == Balance { carryover: 60, current: 70 }
}

test "carryover lasts through its last day, and its expiry makes room under the cap" {
  expect morning("2027-03-31", 60, 40) == Balance { carryover: 60, current: 40 }
  expect morning("2027-04-01", 60, 40) == Balance { current: 50 }
}

test "the year's remainder is carried over once" {
  all_year = Policy { ..usual, expiry_month: 12 }
  expect morning("2028-01-01", 7, 30, all_year) == Balance { carryover: 30, current: 10 }
}

test "an expiry on 29 February ends with February in any year" {
  leap = Policy { ..usual, expiry_month: 2, expiry_day: 29 }
  expect morning(each("2027-02-28", "2028-02-29"), 7, 0, leap).carryover == 7
  expect morning("2027-03-01", 7, 0, leap).carryover == 0
}

test "old carryover that's gone on 1 January makes room under the cap" {
  all_year = Policy { ..usual, expiry_month: 12 }
  expect morning("2028-01-01", 60, 40, all_year) == Balance { carryover: 40, current: 10 }
}
