import time { Date }
import ./comeback { expect_same_comeback }
import ./decision
import ./helpers { account_with, days }
import ./model { is_granted, last_planned_day, live_through }
import ./random_accounts { Plans, random_plans }

test "each month shows what was earned, taken and lost" {
  account = account_with(30, 65, [days("2027-02-16", "2027-02-16")])
  forecast = Forecast.new(account, days("2027-03-31", "2027-04-01"))
  rows = forecast.months.map(row => {
    (
      "{row.month}",
      [row.earned, row.over_cap, row.approved, row.requested, row.expired, row.closing.total()],
    )
  })

  expect rows[0] == ("2027-01", [0, 0, 0, 0, 0, 95])
  expect rows[1] == ("2027-02", [5, 5, 8, 0, 0, 92])
  expect rows[2] == ("2027-03", [8, 2, 0, 8, 14, 78])
  expect rows[3] == ("2027-04", [10, 0, 0, 8, 0, 80])
  expect rows.last()?.0 == "2028-03"
  expect forecast.carryover_used == 8 and forecast.short() == 0
}

test "missing hours are added up" {
  expect Forecast.new(account_with(0, 5), days("2027-01-11", "2027-01-15")).short() == 31
}

test "the forecast stops at the end of the calendar" {
  account = Account { ..account_with(0, 8), as_of: last_calendar_day }
  forecast = Forecast.new(account, days("9999-12-31", "9999-12-31"))
  expect forecast.months.size == 1 and forecast.months[0].closing.total() == 4
}

test "the request's share of carryover follows the order of the half days" {
  monday = days("2027-01-11", "2027-01-11")
  morning = Leave { ..monday, ends_at_midday: true }
  afternoon = Leave { ..monday, starts_at_midday: true }
  expect Forecast.new(account_with(5, 20, [afternoon]), morning).carryover_used == 4
  expect Forecast.new(account_with(5, 20, [morning]), afternoon).carryover_used == 1
}

test "a break over the new year draws on the hours that have just been carried over" {
  forecast = Forecast.new(account_with(0, 0), days("2027-12-30", "2028-01-03"))
  expect forecast.carryover_used == 8
  expect forecast.months[11].requested == 12 and forecast.months[12].requested == 8
}

test "a half day that's both approved and waiting is charged once, as approved" {
  approved = Leave { ..days("2027-01-11", "2027-01-12"), ends_at_midday: true }
  account = Account {
    ..account_with(0, 40, [approved]),
    waiting: [days("2027-01-12", "2027-01-13")],
  }

  january = Forecast.new(account, days("2027-03-01", "2027-03-01")).months[0]
  expect (january.approved, january.waiting, january.closing.total()) == (12, 12, 16)
}

test "prices, decisions and forecasts agree with the model" (seed: u64) {
  (account, request) = random_plans(each(Plans.all), seed)
  a_year_on = max(request.last, last_planned_day(account)) + 365
  month_after = Date.from_day_number(a_year_on).year_month().last_day().day_number() + 1
  outcome = live_through(account, request, until: month_after)
  forecast = Forecast.new(account, request)
  expect account.schedule.price(request) == outcome.requested
  expect (decision.refusal(account, request, account.as_of) is none) == is_granted(account, request)
  expect forecast.short() == outcome.short
  expect forecast.carryover_used == outcome.from_carryover
  expect forecast.months == outcome.months
  expect_same_comeback(account, request)

  // Every month's row adds up.
  var total = account.opening.total()
  for row in forecast.months {
    total += row.earned - row.approved - row.waiting - row.requested + row.short - row.expired
    expect row.closing.total() == total
  }
}
