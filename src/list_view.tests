import ./account { Account }
import ./balance { Balance }
import ./helpers { FakeStore, account_with, day, days, with_february_waiting }
import ./leave { Leave, Status }
import ./model { has_half, live_through }
import ./random_accounts { Plans, random_plans }
import ./screen_driver { Screen, chosen, down, escape, march, pasted, rows, up }
import ./store { Store }

with Store = FakeStore {}

test "v lists her leave, earliest first, and Esc goes back" {
  var screen = Screen.new(with_february_waiting())
  before = screen.press(march)
  expect rows(screen.press("v")) == [
    ">Thu 21 Jan to Fri 22 Jan 2027 from midday 8 h approved",
    "Tue 16 Feb to Thu 18 Feb 2027 24 h waiting",
    "Mon 24 May to Wed 2 Jun 2027 52 h approved",
  ]

  // The form's own keys, and a paste, do nothing here.
  _ = screen.press("h5w\r{pasted("20270802")}")
  expect screen.press(escape) == before and Store.changes.is_empty()
}

test "the list opens on the first row that isn't over, or else the last" {
  (today, row) = each(("01-22", ">Thu 21 Jan"), ("01-23", ">Tue 16 Feb"), ("06-03", ">Mon 24 May"))
  var screen = Screen.new(with_february_waiting(), "2027-{today}")
  expect chosen(screen.press("v")).starts_with(row)
}

test "Up and Down choose a row, and stop at each end" {
  var screen = Screen.new(with_february_waiting())
  expect chosen(screen.press("v{up}{down}")).starts_with(">Tue 16 Feb")
  expect chosen(screen.press(down.repeat(3))).starts_with(">Mon 24 May")
  expect chosen(screen.press(up.repeat(2))).starts_with(">Thu 21 Jan")
}

test "a long list scrolls to the chosen row" {
  mondays = List.filled_by(50, weeks => day("2027-01-04") + 7 * weeks)
  account = account_with(0, 500, mondays.map(monday => Leave { first: monday, last: monday }))
  var screen = Screen.new(account, "2027-09-01")
  expect chosen(screen.press("v")).starts_with(">Mon 6 Sep 2027")
  expect chosen(screen.press(down.repeat(20))).starts_with(">Mon 13 Dec 2027")
  expect chosen(screen.press(up.repeat(49))).starts_with(">Mon 4 Jan 2027")
}

test "an empty list says so" {
  var screen = Screen.new(account_with(0, 0))
  expect screen.press("v{down}ax").contains("You have no approved or waiting leave.")
}

test "of two leaves that share a day, only one that goes unpaid is short" {
  monday = days("2027-01-11", "2027-01-11")
  account = Account {
    ..account_with(0, 4, [Leave { ..monday, starts_at_midday: true }]),
    waiting: [Leave { ..monday, ends_at_midday: true }],
  }

  var screen = Screen.new(account)
  expect rows(screen.press("v")) == [
    ">Mon 11 Jan 2027 until midday 4 h waiting",
    "Mon 11 Jan 2027 from midday 4 h approved short",
  ]
}

test "her list agrees with the model" (seed: u64) {
  (planned, request) = random_plans(each(Plans.all), seed)

  // Once it's waiting too, the request often leaves something short.
  account = Account { ..planned, waiting: planned.waiting + [request] }
  unpaid = live_through(account, none).unpaid_planned_halves
  var expected = List<Booking>()
  for status in Status.all {
    for at, leave in if status is :approved { account.approved } else { account.waiting } {
      alone = Account { ..account, as_of: leave.first, opening: Balance {} }
      price = live_through(alone, leave).requested
      is_short = unpaid.any(half => has_half(leave, half))
      expected.push(Booking { leave, status, at, price, is_short })
    }
  }

  expect bookings.all(account) == expected.sorted_by(row => {
    (
      2 * row.leave.first + (if row.leave.starts_at_midday { 1 } else { 0 }),
      Int(row.status),
      row.at,
    )
  })
}

test "the widest row fits 80 columns, beside a scrollbar" {
  long = Leave { ..days("2027-12-27", "2028-10-25"), starts_at_midday: true, ends_at_midday: true }
  var account = account_with(0, 0, List.filled(30, long))
  account.schedule.week[0].afternoon = 4.01
  var screen = Screen.new(account)
  expect screen.press("v")
    .contains("Mon 27 Dec 2027 to Wed 25 Oct 2028 midday to midday 1564.44 h approved short")
}
