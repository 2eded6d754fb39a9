import ./helpers { account_with, day, days }

fn back_on(date: Str, half: Half, hours: Hours) -> Comeback {
  Comeback { start: HalfDay { day: day(date), half }, hours }
}

test "a break can span the expiry" {
  account = account_with(30, 65, [days("2027-02-16", "2027-02-16")])
  expect Comeback.new(account, days("2027-03-31", "2027-04-01"))
    == back_on("2027-04-02", :morning, 80)
}

test "she isn't back in a half day that she doesn't work, or that's before the break" {
  friday = Leave { ..days("2027-01-08", "2027-01-08"), ends_at_midday: true }
  expect Comeback.new(account_with(0, 20), friday) == back_on("2027-01-11", :morning, 16)

  monday = Leave { ..days("2027-01-11", "2027-01-11"), starts_at_midday: true }
  expect Comeback.new(account_with(0, 20), monday) == back_on("2027-01-12", :morning, 16)
}

test "approved leave is paid for up to the half day that she's back, and no further" {
  tuesday = days("2027-01-12", "2027-01-12")
  monday = days("2027-01-11", "2027-01-11")
  expect Comeback.new(account_with(0, 20, [Leave { ..tuesday, ends_at_midday: true }]), monday)
    == back_on("2027-01-12", :afternoon, 8)
  expect Comeback.new(account_with(0, 20, [Leave { ..tuesday, starts_at_midday: true }]), monday)
    == back_on("2027-01-12", :morning, 12)
}

test "holidays can keep her away for longer than the forecast runs" {
  var account = account_with(0, 20)
  for closed in day("2027-01-12")..day("2029-04-02") {
    account.schedule.holidays[closed] = "Closed"
  }

  // The 90 hours that she earned in 2028 have expired. In 2029 she earns in January and April,
  // and is at the cap in between.
  expect Comeback.new(account, days("2027-01-11", "2027-01-11"))
    == back_on("2029-04-02", :morning, 20)
}

test "if the calendar ends before she's back, she gets the balance at its end" {
  var account = Account { ..account_with(0, 20), as_of: day("9999-12-30") }
  thursday = days("9999-12-30", "9999-12-30")
  friday = days("9999-12-31", "9999-12-31")
  expect Comeback.new(account, thursday) == back_on("9999-12-31", :morning, 12)
  expect Comeback.new(account, friday) == Comeback { start: none, hours: 16 }
  account.approved.push(friday)
  expect Comeback.new(account, thursday) == Comeback { start: none, hours: 8 }
}

test "a break on the calendar's last afternoon doesn't take its morning" {
  var account = Account { ..account_with(0, 20), as_of: last_calendar_day }
  account.schedule.week[4].afternoon = 3
  request = Leave { ..days("9999-12-31", "9999-12-31"), starts_at_midday: true }
  expect Comeback.new(account, request) == Comeback { start: none, hours: 17 }
}
