import random
import ./account { Account }
import ./balance { Balance, Policy }
import ./helpers {
  FakeStore, account_with, day, days, example_account, with_february_waiting, with_may_vacation,
}
import ./hours { Hours }
import ./screen_driver {
  Screen, backspace, down, escape, forecast_row, left, page_down, page_up, pasted, right,
  screen_after, shift_tab, up,
}
import ./store { Store }

with Store = FakeStore {}

test "the arrows and page keys move the date that Tab has chosen" {
  screen = screen_after([page_down, page_down, page_up, down, right, "\t", down, down, up, left])
  expect screen.contains(" First day Fri 19 Feb 2027")
    and screen.contains(">Last day  Mon 1 Mar 2027")
}

test "a covered request shows its price, its holiday and what it takes from carryover" {
  screen = screen_after([down.repeat(5), "h"])
  expect screen.contains("Covered") and screen.contains("afternoon only")
  expect screen.contains("Cost      28 h") and screen.contains("Holidays  Presidents' Day")
  expect screen.contains("It takes 28 h, with 24 h from carryover.")
  expect screen.contains("You'd come back to 16 h on Mon 22 Feb 2027, in the morning.")
}

test "the form and the request say when she's back at work, and her balance then" {
  (carryover, keys, cost, back, balance) = each(
    (60, "2027-03-29\r2027-03-31\r", 24, "Thu 1 Apr 2027, in the morning", 44),
    (24, "2027-03-31\r2027-03-31\r", 8, "Thu 1 Apr 2027, in the morning", 44),
    (24, "2027-03-31\r2027-03-31\rh", 4, "Wed 31 Mar 2027, in the afternoon", 46),
    (24, "2027-04-30\r2027-04-30\r", 4, "Mon 3 May 2027, in the morning", 50),
    (24, "2027-05-21\r2027-05-21\r", 4, "Thu 3 Jun 2027, in the morning", 8),
    (24, "2027-12-30\r2027-12-30\r", 8, "Mon 3 Jan 2028, in the morning", 74),
    (24, "2027-02-15\r2027-02-19\r", 28, "Mon 22 Feb 2027, in the morning", 12),
  )

  var account = example_account()
  account.opening.carryover = Hours.units(100 * carryover)
  screen = screen_after([keys], account)
  expect screen.contains("Covered") and screen.contains("Cost      {cost} h")
  expect screen.contains("You'd come back to {balance} h on {back}.")

  review = screen_after([keys, "\r"], account)
  expect review.contains("Back at work:  {back}") and review.contains("Balance then:  {balance} h,")
}

test "no day is named if the calendar ends before she's back" {
  account = Account { ..account_with(0, 20), as_of: day("9999-12-30") }
  expect screen_after(["\t9999-12-31\r"], account)
    .contains("The calendar ends before you're back. You'd have 8 h at its end.")

  review = screen_after(["\t9999-12-31\r\r"], account)
  expect review.contains("Back at work:  Not before the calendar ends")
    and review.contains("Balance then:  8 h,")
}

test "the longest figures can be read at 80 by 24, and take no row from the forecast" {
  account = Account {
    ..with_may_vacation(),
    opening: Balance { carryover: 999_999.75, current: 999_999.5 },
  }

  keys = "2027-02-16\r2027-03-24\rh"
  screen = screen_after([keys], account)
  expect screen.contains("You'd come back to 1999807.25 h on Wed 24 Mar 2027, in the afternoon.")
  expect screen.contains("Your approved vacations are still covered. Press Enter for the request.")
  expect forecast_row(screen, "May 2027") is not none

  review = screen_after([keys, "\r"], account)
  expect review.contains("Back at work:  Wed 24 Mar 2027, in the afternoon")
  expect review.contains("Balance then:  1999807.25 h,") and review.contains("Esc go back")
}

test "a request that runs out gets a later week, which w takes" {
  screen = screen_after([])
  expect screen.contains("Not covered")
    and screen.contains("You'd run out of leave on Fri 15 Jan 2027.")
  expect screen.contains("Earliest later week: Mon 15 Feb to Fri 19 Feb 2027.")
  expect screen_after(["w"]).contains("Your approved vacations are still covered.")
}

test "the approved vacation that would be uncovered is named" {
  screen = screen_after([down.repeat(4)])
  expect screen.contains("Your approved vacation, Mon 24 May to Tue 1 Jun 2027, needs the hours.")
  expect screen.contains("It would run out on Mon 31 May 2027. Your plans would be 6 h short.")
}

test "each other refusal is explained" {
  expect screen_after([up]).contains("The earliest day that you can ask for is Wed 6 Jan 2027.")
  expect screen_after([down.repeat(19)]).contains("It overlaps your approved vacation, Mon 24 May")
  expect screen_after([down.repeat(5), "\t", left.repeat(4)]).contains("nothing to ask for")
  expect screen_after(["\t", page_down.repeat(3)]).contains("in any of the next 260 weeks")
  expect screen_after([page_down.repeat(9)], account_with(0, 0, [days("2027-03-01", "2027-03-05")]))
    .contains("It runs out on Wed 3 Mar 2027 even without this request.")
}

test "a waiting request keeps its hours from a second request" {
  screen = screen_after(["2027-03-02\r2027-03-04\r"], with_february_waiting())
  expect screen.contains("Your approved vacation, Mon 24 May to Wed 2 Jun 2027, needs the hours.")
  expect screen.contains("It would run out on Wed 26 May 2027. Your plans would be 20 h short.")
  expect screen.contains("Earliest later week: Tue 3 Aug to Thu 5 Aug 2027.")
  expect screen.contains("Feb 2027    +10                       -24                      16")
}

test "a waiting request can't be overlapped, and she isn't back until it's over" {
  thursday = screen_after(["2027-02-18\r2027-02-18\r"], with_february_waiting())
  expect thursday.contains("It overlaps your waiting request, Tue 16 Feb to Thu 18 Feb 2027.")
  expect thursday.contains("Earliest later week: Thu 1 Jul 2027.")
  expect thursday.contains("15** 16?? 17?? 18!! 19· ")
  expect thursday.contains("█request ▒approved ?waiting *holiday")

  friday = screen_after(["2027-02-12\r2027-02-12\r"], with_february_waiting())
  expect friday.contains("Covered") and friday.contains("Cost      4 h")
  expect friday.contains("You'd come back to 12 h on Fri 19 Feb 2027, in the morning.")
  expect friday.contains(
    "Approved and waiting leave is still covered. Press Enter for the request."
  )
}

test "a waiting request that would run out is called that" {
  var account = example_account()
  account.waiting.push(account.approved.remove(1))
  screen = screen_after(["2027-05-03\r"], account)
  expect screen.contains("Your waiting request, Mon 24 May to Wed 2 Jun 2027, needs the hours.")
  expect screen.contains("It would run out on Wed 26 May 2027. Your plans would be 24 h short.")
  expect screen.contains("Earliest later week: Mon 30 Aug to Fri 3 Sep 2027.")
  expect screen_after(["w"], account).contains("Your waiting requests are still covered.")

  account.policy.monthly_hours = 0
  expect screen_after([], account)
    .contains("Your waiting request, Mon 24 May to Wed 2 Jun 2027, isn't covered.")
}

test "leave that's in both lists is named and marked as approved" {
  account = Account { ..with_may_vacation(), waiting: with_may_vacation().approved }
  screen = screen_after(["2027-05-21\r"], account)
  expect screen.contains("It overlaps your approved vacation") and screen.contains("26▒▒ 27▒▒")
}

test "a vacation of one day is named by that day" {
  account = account_with(0, 80, [days("2027-01-13", "2027-01-13")])
  expect screen_after([], account).contains("It overlaps your approved vacation, Wed 13 Jan 2027.")
}

test "only the holidays that save her hours are counted" {
  var account = account_with(0, 80)
  for date in ["02-13", "02-17", "02-19", "02-22"] {
    account.schedule.holidays[day("2027-{date}")] = "Closed"
  }

  screen = screen_after(["2027-02-12\r2027-02-19\r"], account)
  expect screen.contains("Cost      20 h") and screen.contains("Holidays  3 are free")
}

test "a screen of any size can be drawn" (columns: u8, rows: u8) {
  var screen = Screen.new(with_may_vacation(), size: (Int(columns), Int(rows)))
  _ = screen.draw()
}

test "both dates can be typed, with or without dashes" {
  screen = screen_after(["2027-08-02", each("\r", "\t"), "20270811\r"])
  expect screen.contains("First day Mon 2 Aug 2027")
    and screen.contains("Last day  Wed 11 Aug 2027")
}

test "Tab sets a typed last day, and goes back to the first" {
  screen = screen_after(["2027-08-02\t2027-08-06\t", "2027-09-06\r"])
  expect screen.contains("First day Mon 6 Sep 2027")
    and screen.contains("Last day  Fri 10 Sep 2027")
}

test "a date can be pasted" {
  screen = screen_after(["w", pasted("2027-08-02"), "\r"])
  expect screen.contains("First day Mon 2 Aug 2027") and not screen.contains("Ready to submit")
}

// It can be a whole date or a part of one, and has the form's own keys and line endings around it.
test "a paste does just what typing its digits would" (choices: List<u8>, state: u8) {
  characters = "0123456789012202-/ hwq[]\t\r\né٣".char_list()
  var text = "", digits = ""
  for choice in choices.first_items(24) {
    char = characters[choice % characters.size]
    text.push_char(char)
    if char is '0'..='9' { digits.push_char(char) }
  }

  before = ["", "w", "\t", "2027", "w\r"][state % 5]
  expect screen_after([before, pasted(text)]) == screen_after([before, digits])
}

test "a date that's half typed can be corrected or dropped" {
  expect screen_after(["202711{backspace}"]).contains("First day 2027-1_-__")
  expect screen_after(["202711", escape]).contains("First day Mon 11 Jan 2027")
}

test "a date that's refused stays on the screen" {
  expect screen_after(["2027-02-30\r"]).contains("2027-02-30 isn't a date.")
  expect screen_after(["2027-2-3\r"]).contains("2027-23-__ isn't a date.")

  screen = screen_after(["\t2027-01-10\r"])
  expect screen.contains("Last day  2027-01-10") and screen.contains("can't be before the first")
}

test "the complaint about a key is gone once another key works" {
  keys = ["w\t", up, each("\r", "]")]
  expect screen_after(keys[..2]).contains("can't be before the first")
  expect not screen_after(keys).contains("can't be before the first")
}

test "the calendar marks each half day" {
  screen = screen_after(["2027-02-11\r\th\t"])
  expect screen.contains("Feb  1··  2··  3··  4··  5·   6    7 ")
  expect screen.contains("     8··  9·· 10·· 11·█ 12█  13   14 ")
  expect screen.contains("    15** 16·· 17··")
  expect screen_after(["2027-05-21\r"]).contains("24!! 25!! 26▒▒ 27▒▒ 28▒ ")
}

test "a week that spans two months is labeled by its Monday" {
  screen = screen_after(["2027-04-05\r"])
  expect screen.contains("Mar 29·· 30·· 31··  1··") and screen.contains("Apr  5██")
}

test "the calendar follows the last day of a long break" {
  expect screen_after(["\t2027-04-01\r"]).contains("    29██ 30██ 31██  1██  2· ")
}

test "the calendar can show the first and last days that there are" {
  expect screen_after(["0000-01-01\r"]).contains("Sat 1 Jan 0000")
  expect screen_after(["9999-12-27\r"]).contains("31█ ")
}

test "the forecast shows earnings, expiry and missing hours" {
  screen = screen_after(["2027-04-05\r"])
  expect screen.contains("Forecast in hours: cap 100, carryover good through 31 March")
  expect forecast_row(screen, "Mar 2027") == "Mar 2027 +10 -24 30 ■■■■"
  expect forecast_row(screen, "Apr 2027") == "Apr 2027 +10 -36 4 ■"
  expect forecast_row(screen, "May 2027") == "May 2027 +10 -44 0 30 short"
}

test "each figure of the forecast stands under its own heading" {
  account = account_with(50, 45, [days("2027-03-02", "2027-03-02")])
  screen = screen_after(["2027-03-31\r2027-03-31\rh"], Account {
    ..account,
    policy: Policy { ..account.policy, cap: 107 },
    waiting: [days("2027-03-03", "2027-03-05")],
  })

  expect screen.contains("Month    Earned Over cap Approved Waiting Request Expired Balance")
  expect screen.contains("Mar 2027     +2        8       -8     -20      -4     -18      57")
}

test "the most that a month can be short fits 80 columns" {
  var account = Account { ..account_with(0, 0.25), waiting: [days("2027-01-01", "2027-01-31")] }
  for edit workday in account.schedule.week { (workday.morning, workday.afternoon) = (12, 12) }
  expect forecast_row(screen_after([], account), "Jan 2027") == "Jan 2027 -744 0 743.75 short"
}

test "the forecast scrolls, and stops at each end" {
  expect forecast_row(screen_after(["]"]), "Jan 2027") is none
  expect forecast_row(screen_after(["][["]), "Jan 2027") is not none
  expect forecast_row(screen_after(["]".repeat(40)]), "May 2028") is not none
}

test "a request that isn't saved stays under review, with the reason" {
  Store.save.answer_next(:changed)
  screen = screen_after(["w\r\r"])
  expect screen.contains("Ready to submit") and screen.contains("q quit")
  expect screen.contains("Your file has changed") and screen.contains("open it again")
}

test "the form's keys fit on one line" {
  expect screen_after([]).lines().last()
    == " 0-9/arrows date  PgUp/Dn month  Tab switch  h half  [ ] scroll  v list  q quit"
}

test "no keys break the screen" (choices: List<u8>) {
  var screen = Screen.new(with_may_vacation())
  _ = screen.draw()
  for choice in choices.first_items(40) {
    events = screen.session.active_events()
    screen.session.send_event(events[choice % events.size])
    expect screen.draw().contains("Time off for Maya")
    if screen.session.has_quit() { break }
  }
}

// Whole dates are among the steps, since random digits seldom make one.
fn random_keys(seed: u64) -> List<Text> {
  dates: List<Text> = ["2027-01-08", "2027-08-04", "2027-02-30", "2"]
  keys: List<Text> = [backspace, escape, "\t", "\r", "h", "w", "[", "]", up, down, left, page_down]
  steps = dates + keys
  var rng = random.new(seed), chosen = List<Text>()
  for _ in 0..25 { chosen.push(steps[rng.below(steps.size)]) }
  chosen
}

test "Tab always switches to the other day, unless it says why the typed date is refused" {
  tab = each("\t", shift_tab)
  var screen = Screen.new(with_may_vacation())
  for keys in random_keys(u64(each(0..30))) {
    screen = screen.fork()  // The keys go on, even after a request is submitted.
    _ = screen.press(keys)
    if screen.form.stage is not :choosing { continue }

    var after = screen.fork()
    _ = after.press(tab)
    is_refused = after.form.is_typing() and not after.form.notice.is_empty()
    expect (after.form.editing == screen.form.editing) == is_refused
  }
}
