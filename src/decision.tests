import ./helpers { account_with, day, days }
import ./model { is_granted, reason_to_refuse }
import ./random_accounts { Plans, random_plans }

fn on_6_january(account: Account, request: Leave) -> Refusal? {
  refusal(account, request, day("2027-01-06"))
}

test "a request can rely on hours that she hasn't earned yet" {
  expect on_6_january(account_with(0, 6), days("2027-04-05", "2027-04-09")) is none
  expect on_6_january(account_with(0, 5.99), days("2027-04-05", "2027-04-09"))
    == :runs_out(day("2027-04-09"))
}

test "a request can't rely on carryover that will have expired" {
  expect on_6_january(account_with(40, 0), days("2027-03-22", "2027-03-26")) is none
  expect on_6_january(account_with(40, 0), days("2027-04-05", "2027-04-09"))
    == :runs_out(day("2027-04-08"))
}

test "a request that she could pay for is refused if an approved vacation needs the hours" {
  may = days("2027-05-03", "2027-05-07")
  expect on_6_january(account_with(0, 0, [may]), days("2027-03-02", "2027-03-02"))
    == :uncovers(may, day("2027-05-07"))
}

test "carryover that would expire before an approved vacation is free to use" {
  may = days("2027-05-03", "2027-05-07")
  expect on_6_january(account_with(8, 0, [may]), days("2027-03-02", "2027-03-02")) is none
}

test "a request isn't blamed for a vacation that was short already" {
  march = days("2027-03-01", "2027-03-05")
  expect on_6_january(account_with(0, 0, [march]), days("2027-11-02", "2027-11-02"))
    == :already_short(march, day("2027-03-03"))
}

// She's at the cap, so she earns nothing until April unless she first uses some carryover.
test "a vacation that's only short without the request isn't the reason for refusing it" {
  april = days("2027-04-05", "2027-04-07")
  account = account_with(100, 0, [april])
  expect on_6_january(account, days("2027-11-02", "2027-11-02"))
    == :already_short(april, day("2027-04-06"))
  expect on_6_january(account, days("2027-01-11", "2027-01-27")) is none
  expect on_6_january(account, days("2027-01-11", "2027-01-28")) == :runs_out(day("2027-01-28"))
}

test "a request that covers one short vacation is still refused for another" {
  may = days("2027-05-03", "2027-05-07")
  account = account_with(100, 0, [days("2027-04-05", "2027-04-07"), may])
  expect on_6_january(account, days("2027-01-11", "2027-01-27"))
    == :already_short(may, day("2027-05-05"))
}

test "if two vacations share the day that's short, the one that runs out is named" {
  earlier = Leave { ..days("2027-01-18", "2027-01-19"), ends_at_midday: true }
  later = Leave { ..days("2027-01-19", "2027-01-20"), starts_at_midday: true }
  approved: List<Leave> = each([earlier, later], [later, earlier])
  request = days("2027-01-11", "2027-01-12")
  tuesday = day("2027-01-19")
  expect on_6_january(account_with(0, 28, approved), request) == :uncovers(later, tuesday)
  expect on_6_january(account_with(0, 27.99, approved), request) == :uncovers(earlier, tuesday)

  november = days("2027-11-02", "2027-11-02")
  expect on_6_january(account_with(0, 12, approved), november) == :already_short(later, tuesday)
  expect on_6_january(account_with(0, 11.99, approved), november)
    == :already_short(earlier, tuesday)
}

test "a request can share a day with a vacation, but not working hours" {
  vacation = Leave { ..days("2027-02-06", "2027-02-09"), ends_at_midday: true }
  account = account_with(0, 80, [vacation])
  tuesday = days("2027-02-09", "2027-02-09")
  expect on_6_january(account, tuesday) == :overlaps(vacation)
  expect on_6_january(account, Leave { ..tuesday, starts_at_midday: true }) is none
  expect on_6_january(account, days("2027-02-05", "2027-02-07")) is none
}

test "there's nothing to ask for on days that are free" {
  expect on_6_january(account_with(0, 80), days("2027-02-13", "2027-02-15")) == :no_working_hours
}

test "a request can't begin before today, or before her balance is known" {
  account = account_with(0, 80)
  expect on_6_january(account, days("2027-01-05", "2027-01-07")) == :too_early(day("2027-01-06"))
  expect on_6_january(account, days("2027-01-06", "2027-01-07")) is none
  expect refusal(account, days("2026-12-31", "2027-01-07"), day("2026-12-01"))
    == :too_early(day("2027-01-01"))
}

test "an approved vacation is named before a waiting request, and then the first in her file" {
  (early, middle, late) = (
    days("2027-03-01", "2027-03-03"),
    days("2027-03-02", "2027-03-03"),
    days("2027-03-03", "2027-03-03"),
  )

  var account = Account { ..account_with(0, 0, [late]), waiting: [middle, early] }
  (week, january) = (days("2027-03-01", "2027-03-05"), days("2027-01-11", "2027-01-11"))
  account.opening.current = 8
  expect on_6_january(account, week) == :overlaps(late)
  expect on_6_january(account, january) == :uncovers(late, late.first)

  account.approved = []
  expect on_6_january(account, week) == :overlaps(middle)
  expect on_6_january(account, january) == :uncovers(middle, late.first)
}

test "a waiting request goes on counting after its dates have passed" {
  account = Account { ..account_with(0, 15), waiting: [days("2027-01-04", "2027-01-04")] }
  expect on_6_january(account, days("2027-01-11", "2027-01-11")) == :runs_out(day("2027-01-11"))
}

test "the reason for a refusal agrees with the model" (seed: u64, days_on: i8) {
  (account, request) = random_plans(each(Plans.all), seed)
  today = account.as_of + days_on
  expect refusal(account, request, today) == reason_to_refuse(account, request, today)
}

fn wait(account: Account, request: Leave) -> u16? {
  weeks_to_wait(account, request, day("2027-01-06"))
}

test "she waits for the first week in which she has earned enough" {
  // She has 30 hours from 1 April, and 40 from Saturday 1 May.
  expect wait(account_with(0, 0), days("2027-04-05", "2027-04-09")) == 4
}

test "a later week can fit because a holiday makes it cheaper" {
  expect wait(account_with(0, 18), days("2027-02-01", "2027-02-05")) == 2
}

test "a week in which the whole break is a holiday isn't suggested" {
  expect wait(
    Account { ..account_with(0, 0), as_of: day("2027-02-02") },
    days("2027-02-08", "2027-02-08"),
  ) == 3
}

test "the later week leaves an approved vacation alone, and covered" {
  account = account_with(0, 0, [days("2027-05-03", "2027-05-07")])
  expect wait(account, days("2027-03-02", "2027-03-02")) == 13
  expect wait(account, days("2027-05-04", "2027-05-04")) == 4
}

test "no week is suggested for a break that's more than she can ever hold" {
  expect wait(account_with(0, 100), days("2027-02-01", "2027-03-31")) is none
}

test "the search stops at the end of the calendar" {
  account = Account { ..account_with(0, 0), as_of: day("9999-12-02") }
  expect wait(account, days("9999-12-06", "9999-12-06")) is none
}

test "the later week is the first that the model grants" {
  (account, request) = random_plans(each(Plans.all), u64(each(0..60)))
  var expected: Int? = none
  for weeks in 1..=260 {
    moved = Leave { ..request, first: request.first + 7 * weeks, last: request.last + 7 * weeks }
    if is_granted(account, moved) {
      expected = weeks
      break
    }
  }

  expect weeks_to_wait(account, request, account.as_of).map(weeks => Int(weeks)) == expected
}
