import ./account { Account }
import ./balance { Balance }
import ./helpers {
  FakeStore, account_with, day, days, example_account, with_february_waiting, with_may_vacation,
}
import ./hours { Hours }
import ./screen_driver { Screen, down, forecast_row, left, page_down, screen_after, up }
import ./store { Store }

with Store = FakeStore {}

test "a covered request shows its price, its holiday and what it takes from carryover" {
  screen = screen_after([down.repeat(5), "h"])
  expect screen.contains("Covered") and screen.contains("afternoon only")
  expect screen.contains("Cost      28 h") and screen.contains("Holidays  Presidents' Day")
  expect screen.contains("It takes 28 h, with 24 h from carryover.")
  expect screen.contains("You'd come back to 16 h on Mon 22 Feb 2027, in the morning.")
}

test "the form and the request say when she's back at work, and her balance then" {
  (carryover, keys, cost, back, balance) = each(
    (60, "2027-03-29\r2027-03-31\r", 24, "Thu 1 Apr 2027, in the morning", 44),
    (24, "2027-03-31\r2027-03-31\r", 8, "Thu 1 Apr 2027, in the morning", 44),
    (24, "2027-03-31\r2027-03-31\rh", 4, "Wed 31 Mar 2027, in the afternoon", 46),
    (24, "2027-04-30\r2027-04-30\r", 4, "Mon 3 May 2027, in the morning", 50),
    (24, "2027-05-21\r2027-05-21\r", 4, "Thu 3 Jun 2027, in the morning", 8),
    (24, "2027-12-30\r2027-12-30\r", 8, "Mon 3 Jan 2028, in the morning", 74),
    (24, "2027-02-15\r2027-02-19\r", 28, "Mon 22 Feb 2027, in the morning", 12),
  )

  var account = example_account()
  account.opening.carryover = Hours.units(100 * carryover)
  screen = screen_after([keys], account)
  expect screen.contains("Covered") and screen.contains("Cost      {cost} h")
  expect screen.contains("You'd come back to {balance} h on {back}.")

  review = screen_after([keys, "\r"], account)
  expect review.contains("Back at work:  {back}") and review.contains("Balance then:  {balance} h,")
}

test "no day is named if the calendar ends before she's back" {
  account = Account { ..account_with(0, 20), as_of: day("9999-12-30") }
  expect screen_after(["\t9999-12-31\r"], account)
    .contains("The calendar ends before you're back. You'd have 8 h at its end.")

  review = screen_after(["\t9999-12-31\r\r"], account)
  expect review.contains("Back at work:  Not before the calendar ends")
    and review.contains("Balance then:  8 h,")
}

test "the longest figures can be read at 80 by 24, and take no row from the forecast" {
  account = Account {
    ..with_may_vacation(),
    opening: Balance { carryover: 999_999.75, current: 999_999.5 },
  }

  keys = "2027-02-16\r2027-03-24\rh"
  screen = screen_after([keys], account)
  expect screen.contains("You'd come back to 1999807.25 h on Wed 24 Mar 2027, in the afternoon.")
  expect screen.contains("Your approved vacations are still covered. Press Enter for the request.")
  expect forecast_row(screen, "May 2027") is not none

  review = screen_after([keys, "\r"], account)
  expect review.contains("Back at work:  Wed 24 Mar 2027, in the afternoon")
  expect review.contains("Balance then:  1999807.25 h,") and review.contains("Esc go back")
}

test "a request that runs out gets a later week, which w takes" {
  screen = screen_after([])
  expect screen.contains("Not covered")
    and screen.contains("You'd run out of leave on Fri 15 Jan 2027.")
  expect screen.contains("Earliest later week: Mon 15 Feb to Fri 19 Feb 2027.")
  expect screen_after(["w"]).contains("Your approved vacations are still covered.")
}

test "the approved vacation that would be uncovered is named" {
  screen = screen_after([down.repeat(4)])
  expect screen.contains("Your approved vacation, Mon 24 May to Tue 1 Jun 2027, needs the hours.")
  expect screen.contains("It would run out on Mon 31 May 2027. Your plans would be 6 h short.")
}

test "each other refusal is explained" {
  expect screen_after([up]).contains("The earliest day that you can ask for is Wed 6 Jan 2027.")
  expect screen_after([down.repeat(19)]).contains("It overlaps your approved vacation, Mon 24 May")
  expect screen_after([down.repeat(5), "\t", left.repeat(4)]).contains("nothing to ask for")
  expect screen_after(["\t", page_down.repeat(3)]).contains("in any of the next 260 weeks")
  expect screen_after([page_down.repeat(9)], account_with(0, 0, [days("2027-03-01", "2027-03-05")]))
    .contains("It runs out on Wed 3 Mar 2027 even without this request.")
}

test "a waiting request keeps its hours from a second request" {
  screen = screen_after(["2027-03-02\r2027-03-04\r"], with_february_waiting())
  expect screen.contains("Your approved vacation, Mon 24 May to Wed 2 Jun 2027, needs the hours.")
  expect screen.contains("It would run out on Wed 26 May 2027. Your plans would be 20 h short.")
  expect screen.contains("Earliest later week: Tue 3 Aug to Thu 5 Aug 2027.")
  expect screen.contains("Feb 2027    +10                       -24                      16")
}

test "a waiting request can't be overlapped, and she isn't back until it's over" {
  thursday = screen_after(["2027-02-18\r2027-02-18\r"], with_february_waiting())
  expect thursday.contains("It overlaps your waiting request, Tue 16 Feb to Thu 18 Feb 2027.")
  expect thursday.contains("Earliest later week: Thu 1 Jul 2027.")
  expect thursday.contains("15** 16?? 17?? 18!! 19· ")
  expect thursday.contains("█request ▒approved ?waiting *holiday")

  friday = screen_after(["2027-02-12\r2027-02-12\r"], with_february_waiting())
  expect friday.contains("Covered") and friday.contains("Cost      4 h")
  expect friday.contains("You'd come back to 12 h on Fri 19 Feb 2027, in the morning.")
  expect friday.contains(
    "Approved and waiting leave is still covered. Press Enter for the request."
  )
}

test "a waiting request that would run out is called that" {
  var account = example_account()
  account.waiting.push(account.approved.remove(1))
  screen = screen_after(["2027-05-03\r"], account)
  expect screen.contains("Your waiting request, Mon 24 May to Wed 2 Jun 2027, needs the hours.")
  expect screen.contains("It would run out on Wed 26 May 2027. Your plans would be 24 h short.")
  expect screen.contains("Earliest later week: Mon 30 Aug to Fri 3 Sep 2027.")
  expect screen_after(["w"], account).contains("Your waiting requests are still covered.")

  account.policy.monthly_hours = 0
  expect screen_after([], account)
    .contains("Your waiting request, Mon 24 May to Wed 2 Jun 2027, isn't covered.")
}

test "leave that's in both lists is named and marked as approved" {
  account = Account { ..with_may_vacation(), waiting: with_may_vacation().approved }
  screen = screen_after(["2027-05-21\r"], account)
  expect screen.contains("It overlaps your approved vacation") and screen.contains("26▒▒ 27▒▒")
}

test "a vacation of one day is named by that day" {
  account = account_with(0, 80, [days("2027-01-13", "2027-01-13")])
  expect screen_after([], account).contains("It overlaps your approved vacation, Wed 13 Jan 2027.")
}

test "only the holidays that save her hours are counted" {
  var account = account_with(0, 80)
  for date in ["02-13", "02-17", "02-19", "02-22"] {
    account.schedule.holidays[day("2027-{date}")] = "Closed"
  }

  screen = screen_after(["2027-02-12\r2027-02-19\r"], account)
  expect screen.contains("Cost      20 h") and screen.contains("Holidays  3 are free")
}

test "a screen of any size can be drawn" (columns: u8, rows: u8) {
  var screen = Screen.new(with_may_vacation(), size: (Int(columns), Int(rows)))
  _ = screen.draw()
}

test "the complaint about a key is gone once another key works" {
  keys = ["w\t", up, each("\r", "]")]
  expect screen_after(keys[..2]).contains("can't be before the first")
  expect not screen_after(keys).contains("can't be before the first")
}

test "the form's keys fit on one line" {
  expect screen_after([]).lines().last()
    == " 0-9/arrows date  PgUp/Dn month  Tab switch  h half  [ ] scroll  v list  q quit"
}

test "no keys break the screen" (choices: List<u8>) {
  var screen = Screen.new(with_may_vacation())
  _ = screen.draw()
  for choice in choices.first_items(40) {
    events = screen.session.active_events()
    screen.session.send_event(events[choice % events.size])
    expect screen.draw().contains("Time off for Maya")
    if screen.session.has_quit() { break }
  }
}
