// The warnings about a year that has no holidays in her file.
import random
import ./helpers { FakeStore, account_with, day, days, example_account, with_waiting }
import ./hours { Hours }
import ./leave { Leave }
import ./postpone { refused_postponement }
import ./schedule { Schedule }
import ./screen_driver { Screen, page_down, rows, screen_after }
import ./store { Store }
import ./wording

with Store = FakeStore {}

test "it says so if her file has no holidays for the year" {
  expect screen_after([page_down.repeat(12)]).contains("None on file for 2028")
}

test "it warns of a waiting request's year that has no holidays" {
  account = Account { ..account_with(0, 80), waiting: [days("2029-02-05", "2029-02-05")] }
  expect screen_after([], account).contains("No holidays on file for 2029")
}

// 1 January 2029 is a Monday, and would be a holiday if her file went that far.
test "the form and the request say so if the day that she's back has no holidays on file" {
  var account = example_account()
  account.schedule.holidays[day("2028-12-25")] = "Christmas"
  keys = "2028-12-25\r2028-12-29\r"
  screen = screen_after([keys], account)
  expect screen.contains("on Mon 1 Jan 2029, in the morning.")
  expect screen.contains("No holidays on file for 2029") and screen.contains("Holidays  Christmas")

  review = screen_after([keys, "\r"], account)
  expect review.contains("Holidays:      Christmas")
  expect review.contains("Note:          No holidays on file for 2029")
}

// With Presidents' Day on file, the week of 21 February 2028 would be covered.
test "it says so if the later week was sought in a year with no holidays on file" {
  screen =
    screen_after(["2027-11-01\r"], Account { ..account_with(0, 2), as_of: day("2027-11-01") })
  expect screen.contains("Earliest later week: Mon 28 Feb to Fri 3 Mar 2028.")
  expect screen.contains("No holidays on file for 2028")
}

test "there's no warning for a year that the answer doesn't reach, or that's paid for already" {
  account =
    account_with(0, 80, [days("2025-08-04", "2025-08-08"), days("2026-12-28", "2027-01-04")])
  expect not screen_after([each("", "2027-12-20\r", "2027-12-20\r\r")], account)
    .contains("on file for")
}

// Leave of up to ten days that begins in 2027, 2028 or 2029, and often just before the year's end.
fn random_year_end_leave(edit rng: random.Rng) -> Leave {
  first = day("{2027 + rng.below(3)}-12-31") - rng.below(if rng.below(2) == 0 { 12 } else { 350 })
  Leave { first, last: first + rng.below(10) }
}

// The harm that must never happen: she's given an answer with no warning, and it changes when she
// adds the holidays of a year that her file had none for.
test "an answer that would change with a missing year's holidays says so" {
  var rng = random.new(u64(each(0..300)))
  var account = account_with(0, Hours.units(100 * rng.below(60)))
  account.policy.monthly_hours = Hours.units(100 * rng.below(8))
  for _ in 0..rng.below(2) { account.approved.push(random_year_end_leave(edit rng)) }
  request = random_year_end_leave(edit rng)

  // With little time to save up, she often has to wait for a week in the next year.
  if rng.below(2) == 0 { account.as_of = request.first - rng.below(10) }
  if rng.below(3) == 0 { account.waiting.push(random_year_end_leave(edit rng)) }
  keys = "{date_of(request.first)}\r{date_of(request.last)}\r"

  var completed = account, missing = List<Int>()
  for year in 2028..=2035 {
    if rng.below(2) == 0 {
      account.schedule.holidays[day("{year}-12-25")] = "Christmas"
      completed.schedule.holidays[day("{year}-12-25")] = "Christmas"
    } else {
      missing.push(year)
      for at in day("{year}-01-01")..=day("{year}-12-31") {
        if rng.below(2) == 0 { completed.schedule.holidays[at] = "Closed" }
      }
    }
  }

  told = Quote.new(account, day("2027-01-06"), request)
  full = Quote.new(completed, day("2027-01-06"), request)
  screen = screen_after([keys], account)
  is_warned = missing.any(year => screen.contains("on file for {year}"))
  expect is_warned
    or (told.price, told.refusal, told.later, told.comeback, told.forecast)
      == (full.price, full.refusal, full.later, full.comeback, full.forecast)

  // No warning names a year that has holidays.
  expect is_warned == screen.contains("on file for")
  expect not screen_after([keys], completed).contains("on file for")
}

test "the request names a missing year just once" {
  review = screen_after(["2028-02-07\r\r"])
  expect review.contains("Holidays:      None on file for 2028") and not review.contains("Note:")
}

test "a request that runs into a year with no holidays still gives those that it skips" {
  keys = "2027-12-23\r2028-01-03\r"
  screen = screen_after([keys], example_account())
  expect screen.contains("Cost      48 h") and screen.contains("Holidays  2 are free")
  expect screen.contains("No holidays on file for 2028")

  review = screen_after([keys, "\r"], example_account())
  expect review.contains("Holidays:      2 are free")
  expect review.contains("Note:          No holidays on file for 2028")

  alone = screen_after(["2028-01-17\r2028-01-17\r\r"], example_account())
  expect alone.contains("Holidays:      None on file for 2028") and not alone.contains("Note:")
}

test "an earlier year of her other leave has a Note of its own, before the request's" {
  var account = Account { ..example_account(), approved: [days("2028-06-05", "2028-06-05")] }
  account.schedule.holidays[day("2029-12-25")] = "Christmas"
  var screen = Screen.new(account)
  form = screen.press("2029-12-24\r2030-01-02\r")
  expect form.contains("Covered. No holidays on file for 2028")
  expect form.contains("You'd come back to 58 h")

  _ = screen.press("\r\r")
  expect screen.letter()[3..] == [
    "Leave used:    52 h, with 16 h from carryover",
    "Holidays:      Christmas",
    "Back at work:  Thu 3 Jan 2030, in the morning",
    "Balance then:  58 h, as projected on Wed 6 Jan 2027",
    "Note:          No holidays on file for 2028",
    "Note:          No holidays on file for 2030",
  ]
}

// The harms that must never happen: her manager can't tell that a holiday lowered the price, or
// that the price rests on a year with none. Her other leave can be in an earlier such year.
test "a printed request hides neither a holiday that it skips nor its year that has none" {
  var rng = random.new(u64(each(0..200)))
  var account = account_with(0, 500)
  (account.policy.monthly_hours, account.policy.cap) = (100, 500)
  if rng.below(2) == 0 { account.approved.push(days("2028-06-05", "2028-06-05")) }

  var missing = List<Int>()
  for year in 2027..=2030 {
    if year > 2027 and rng.below(2) == 0 {
      missing.push(year)
    } else {
      for date in ["01-02", "12-27", "12-31"] {
        account.schedule.holidays[day("{year}-{date}")] = "Closed"
      }
    }
  }

  first = day("{2027 + rng.below(3)}-12-24") + rng.below(10)
  request = Leave { first, last: first + 4 + rng.below(8) }
  quote = Quote.new(account, day("2027-01-06"), request)
  expect quote.refusal is none

  letter = wording.letter(quote)
  skips_a_holiday = quote.price < Schedule { week: account.schedule.week }.price(request)
  expect letter.any(line => line.starts_with("Holidays:      None")) != skips_a_holiday

  years = [Int(date_of(request.first).year), Int(date_of(request.last).year)]
  for unlisted in [missing.filter(year => years.has(year)).min(), in_answer(quote)] {
    if unlisted is some(year) {
      expect letter.count(line => line.ends_with("on file for {year}")) == 1
    }
  }
}

test "the list warns of a year with no holidays" {
  var account = Account { ..example_account(), approved: [days("2028-01-17", "2028-01-20")] }
  account.policy.monthly_hours = 1
  var screen = Screen.new(account)
  list = screen.press("v")
  expect rows(list) == [">Mon 17 Jan to Thu 20 Jan 2028 32 h approved short"]
  expect list.contains("No holidays on file for 2028")
}

test "the list doesn't warn of days before her balance's date, or of the dates on the form" {
  var screen = Screen.new(with_waiting([days("2026-12-30", "2026-12-30")]))
  list = screen.press("{each("", "2028-01-17\r")}v")
  expect rows(list).size == 3 and not list.contains("on file")
}

test "the list names the first year with no holidays that any row has from her balance's date on" {
  var rng = random.new(u64(each(0..100)))
  var account = Account { ..account_with(0, 100), as_of: day("2027-12-28") + rng.below(8) }
  account.schedule.holidays = Map()
  for year in 2026..=2030 {
    if rng.below(2) == 0 { account.schedule.holidays[day("{year}-07-04")] = "Closed" }
  }

  var missing = List<Int>()
  for _ in 0..rng.below(4) {
    first = day("{2026 + rng.below(4)}-12-26") + rng.below(10)
    leave = Leave { first, last: first + rng.below(8) }
    if rng.below(2) == 0 { account.approved.push(leave) } else { account.waiting.push(leave) }
    for taken in leave.first..=leave.last {
      year = date_of(taken).year
      is_listed = account.schedule.holidays.has(day("{year}-07-04"))
      if taken >= account.as_of and not is_listed { missing.push(year) }
    }
  }

  var screen = Screen.new(account)
  list = screen.press("v")
  expect match missing.min() {
    some(year) => list.contains("No holidays on file for {year}")
    none => not list.contains("on file")
  }
}

test "p warns if the new dates are in a year with no holidays" {
  account = Account { ..account_with(0, 0), waiting: [days("2027-12-27", "2027-12-30")] }
  expect refused_postponement(Account { ..account, as_of: day("2027-12-01") })
    .contains("No holidays on file for 2028.")

  var screen = Screen.new(account)
  expect screen.press("vp").contains("No holidays on file for 2028.")
}
