import ./helpers { account_with, day, days }

fn on_6_january(account: Account, request: Leave) -> Refusal? {
  refusal(account, request, day("2027-01-06"))
}

test "a request can rely on hours that she hasn't earned yet" {
  expect on_6_january(account_with(0, 6), days("2027-04-05", "2027-04-09")) is none
  expect on_6_january(account_with(0, 5.99), days("2027-04-05", "2027-04-09"))
    == :runs_out(day("2027-04-09"))
}

test "a request can't rely on carryover that will have expired" {
  expect on_6_january(account_with(40, 0), days("2027-03-22", "2027-03-26")) is none
  expect on_6_january(account_with(40, 0), days("2027-04-05", "2027-04-09"))
    == :runs_out(day("2027-04-08"))
}

test "a request that she could pay for is refused if an approved vacation needs the hours" {
  may = days("2027-05-03", "2027-05-07")
  expect on_6_january(account_with(0, 0, [may]), days("2027-03-02", "2027-03-02"))
    == :uncovers(may, day("2027-05-07"))
}

test "carryover that would expire before an approved vacation is free to use" {
  may = days("2027-05-03", "2027-05-07")
  expect on_6_january(account_with(8, 0, [may]), days("2027-03-02", "2027-03-02")) is none
}

test "a request isn't blamed for a vacation that was short already" {
  march = days("2027-03-01", "2027-03-05")
  expect on_6_january(account_with(0, 0, [march]), days("2027-11-02", "2027-11-02"))
    == :already_short(march, day("2027-03-03"))
}

test "a request can share a day with a vacation, but not working hours" {
  vacation = Leave { ..days("2027-02-06", "2027-02-09"), ends_at_midday: true }
  account = account_with(0, 80, [vacation])
  tuesday = days("2027-02-09", "2027-02-09")
  expect on_6_january(account, tuesday) == :overlaps(vacation)
  expect on_6_january(account, Leave { ..tuesday, starts_at_midday: true }) is none
  expect on_6_january(account, days("2027-02-05", "2027-02-07")) is none
}

test "there's nothing to ask for on days that are free" {
  expect on_6_january(account_with(0, 80), days("2027-02-13", "2027-02-15")) == :no_working_hours
}

test "a request can't begin before today, or before her balance is known" {
  account = account_with(0, 80)
  expect on_6_january(account, days("2027-01-05", "2027-01-07")) == :too_early(day("2027-01-06"))
  expect on_6_january(account, days("2027-01-06", "2027-01-07")) is none
  expect refusal(account, days("2026-12-31", "2027-01-07"), day("2026-12-01"))
    == :too_early(day("2027-01-01"))
}
