import ./account { Account }
import ./balance { Policy }
import ./helpers { FakeStore, account_with, days }
import ./screen_driver { Screen, escape, forecast_row, screen_after }
import ./store { Store }

with Store = FakeStore {}

test "the forecast shows earnings, expiry and missing hours" {
  screen = screen_after(["2027-04-05\r"])
  expect screen.contains("Forecast in hours: cap 100, carryover good through 31 March")
  expect forecast_row(screen, "Mar 2027") == "Mar 2027 +10 -24 30 ■■■■"
  expect forecast_row(screen, "Apr 2027") == "Apr 2027 +10 -36 4 ■"
  expect forecast_row(screen, "May 2027") == "May 2027 +10 -44 0 30 short"
}

test "each figure of the forecast stands under its own heading" {
  account = account_with(50, 45, [days("2027-03-02", "2027-03-02")])
  screen = screen_after(["2027-03-31\r2027-03-31\rh"], Account {
    ..account,
    policy: Policy { ..account.policy, cap: 107 },
    waiting: [days("2027-03-03", "2027-03-05")],
  })

  expect screen.contains("Month    Earned Over cap Approved Waiting Request Expired Balance")
  expect screen.contains("Mar 2027     +2        8       -8     -20      -4     -18      57")
}

test "the most that a month can be short fits 80 columns" {
  var account = Account { ..account_with(0, 0.25), waiting: [days("2027-01-01", "2027-01-31")] }
  for edit workday in account.schedule.week { (workday.morning, workday.afternoon) = (12, 12) }
  expect forecast_row(screen_after([], account), "Jan 2027") == "Jan 2027 -744 0 743.75 short"
}

test "the forecast scrolls, and stops at each end" {
  expect forecast_row(screen_after(["]"]), "Jan 2027") is none
  expect forecast_row(screen_after(["][["]), "Jan 2027") is not none
  expect forecast_row(screen_after(["]".repeat(40)]), "May 2028") is not none
}

test "the forecast can be drawn after the months that it was scrolled to are gone" {
  var screen = Screen.new(account_with(0, 80, [days("2030-05-06", "2030-05-06")]))
  _ = screen.press("{"]".repeat(60)}vxy")
  expect screen.press(escape).contains("│Jan 2027")
}
