import ./helpers { account_with, days }

test "each month shows what was earned, taken and lost" {
  account = account_with(30, 65, [days("2027-02-16", "2027-02-16")])
  forecast = Forecast.new(account, days("2027-03-31", "2027-04-01"))
  rows = forecast.months.map(row => {
    (
      "{row.month}",
      [row.earned, row.over_cap, row.approved, row.requested, row.expired, row.closing.total()],
    )
  })

  expect rows[0] == ("2027-01", [0, 0, 0, 0, 0, 95])
  expect rows[1] == ("2027-02", [5, 5, 8, 0, 0, 92])
  expect rows[2] == ("2027-03", [8, 2, 0, 8, 14, 78])
  expect rows[3] == ("2027-04", [10, 0, 0, 8, 0, 80])
  expect rows.last()?.0 == "2028-03"
  expect forecast.carryover_used == 8 and forecast.short() == 0
}

test "missing hours are added up" {
  expect Forecast.new(account_with(0, 5), days("2027-01-11", "2027-01-15")).short() == 31
}

test "the forecast stops at the end of the calendar" {
  account = Account { ..account_with(0, 8), as_of: last_calendar_day }
  forecast = Forecast.new(account, days("9999-12-31", "9999-12-31"))
  expect forecast.months.size == 1 and forecast.months[0].closing.total() == 4
}
