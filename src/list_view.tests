import random
import ./account { Account }
import ./balance { Balance }
import ./change { Change }
import ./helpers {
  FakeStore, account_with, at_the_cap, day, days, example_account, short_in_january, with_balance,
  with_february_waiting, with_waiting,
}
import ./hours { Hours }
import ./leave { Leave, Status, date_of }
import ./model { has_half, live_through }
import ./postpone { refused_postponement }
import ./random_accounts { Plans, random_halves, random_plans }
import ./screen_driver { Screen, chosen, down, escape, march, pasted, rows, up }
import ./store { Store }

with Store = FakeStore {}

test "v lists her leave, earliest first, and Esc goes back" {
  var screen = Screen.new(with_february_waiting())
  before = screen.press(march)
  expect rows(screen.press("v")) == [
    ">Thu 21 Jan to Fri 22 Jan 2027 from midday 8 h approved",
    "Tue 16 Feb to Thu 18 Feb 2027 24 h waiting",
    "Mon 24 May to Wed 2 Jun 2027 52 h approved",
  ]

  // The form's own keys, and a paste, do nothing here.
  _ = screen.press("h5w\r{pasted("20270802")}")
  expect screen.press(escape) == before and Store.changes.is_empty()
}

test "the list opens on the first row that isn't over, or else the last" {
  (today, row) = each(("01-22", ">Thu 21 Jan"), ("01-23", ">Tue 16 Feb"), ("06-03", ">Mon 24 May"))
  var screen = Screen.new(with_february_waiting(), "2027-{today}")
  expect chosen(screen.press("v")).starts_with(row)
}

test "Up and Down choose a row, and stop at each end" {
  var screen = Screen.new(with_february_waiting())
  expect chosen(screen.press("v{up}{down}")).starts_with(">Tue 16 Feb")
  expect chosen(screen.press(down.repeat(3))).starts_with(">Mon 24 May")
  expect chosen(screen.press(up.repeat(2))).starts_with(">Thu 21 Jan")
}

test "a long list scrolls to the chosen row" {
  mondays = List.filled_by(50, weeks => day("2027-01-04") + 7 * weeks)
  account = account_with(0, 500, mondays.map(monday => Leave { first: monday, last: monday }))
  var screen = Screen.new(account, "2027-09-01")
  expect chosen(screen.press("v")).starts_with(">Mon 6 Sep 2027")
  expect chosen(screen.press(down.repeat(20))).starts_with(">Mon 13 Dec 2027")
  expect chosen(screen.press(up.repeat(49))).starts_with(">Mon 4 Jan 2027")
}

test "an empty list says so" {
  var screen = Screen.new(account_with(0, 0))
  expect screen.press("v{down}ax").contains("You have no approved or waiting leave.")
}

test "of two leaves that share a day, only one that goes unpaid is short" {
  monday = days("2027-01-11", "2027-01-11")
  account = Account {
    ..account_with(0, 4, [Leave { ..monday, starts_at_midday: true }]),
    waiting: [Leave { ..monday, ends_at_midday: true }],
  }

  var screen = Screen.new(account)
  expect rows(screen.press("v")) == [
    ">Mon 11 Jan 2027 until midday 4 h waiting",
    "Mon 11 Jan 2027 from midday 4 h approved short",
  ]
}

test "her list agrees with the model" (seed: u64) {
  (planned, request) = random_plans(each(Plans.all), seed)

  // Once it's waiting too, the request often leaves something short.
  account = Account { ..planned, waiting: planned.waiting + [request] }
  unpaid = live_through(account, none).unpaid_vacation_halves
  var expected = List<Booking>()
  for status in Status.all {
    for at, leave in if status is :approved { account.approved } else { account.waiting } {
      alone = Account { ..account, as_of: leave.first, opening: Balance {} }
      price = live_through(alone, leave).requested
      is_short = unpaid.any(half => has_half(leave, half))
      expected.push(Booking { leave, status, at, price, is_short })
    }
  }

  expect bookings.all(account) == expected.sorted_by(row => {
    (
      2 * row.leave.first + (if row.leave.starts_at_midday { 1 } else { 0 }),
      Int(row.status),
      row.at,
    )
  })
}

test "the widest row fits 80 columns, beside a scrollbar" {
  long = Leave { ..days("2027-12-27", "2028-10-25"), starts_at_midday: true, ends_at_midday: true }
  var account = account_with(0, 0, List.filled(30, long))
  account.schedule.week[0].afternoon = 4.01
  var screen = Screen.new(account)
  expect screen.press("v")
    .contains("Mon 27 Dec 2027 to Wed 25 Oct 2028 midday to midday 1564.44 h approved short")
}

test "the list warns of a year with no holidays" {
  var account = Account { ..example_account(), approved: [days("2028-01-17", "2028-01-20")] }
  account.policy.monthly_hours = 1
  var screen = Screen.new(account)
  list = screen.press("v")
  expect rows(list) == [">Mon 17 Jan to Thu 20 Jan 2028 32 h approved short"]
  expect list.contains("No holidays on file for 2028")
}

test "the list doesn't warn of days before her balance's date, or of the dates on the form" {
  var screen = Screen.new(with_waiting([days("2026-12-30", "2026-12-30")]))
  list = screen.press("{each("", "2028-01-17\r")}v")
  expect rows(list).size == 3 and not list.contains("on file")
}

test "the list names the first year with no holidays that any row has from her balance's date on" {
  var rng = random.new(u64(each(0..100)))
  var account = Account { ..account_with(0, 100), as_of: day("2027-12-28") + rng.below(8) }
  account.schedule.holidays = Map()
  for year in 2026..=2030 {
    if rng.below(2) == 0 { account.schedule.holidays[day("{year}-07-04")] = "Closed" }
  }

  var missing = List<Int>()
  for _ in 0..rng.below(4) {
    first = day("{2026 + rng.below(4)}-12-26") + rng.below(10)
    leave = Leave { first, last: first + rng.below(8) }
    if rng.below(2) == 0 { account.approved.push(leave) } else { account.waiting.push(leave) }
    for taken in leave.first..=leave.last {
      year = date_of(taken).year
      is_listed = account.schedule.holidays.has(day("{year}-07-04"))
      if taken >= account.as_of and not is_listed { missing.push(year) }
    }
  }

  var screen = Screen.new(account)
  list = screen.press("v")
  expect match missing.min() {
    some(year) => list.contains("No holidays on file for {year}")
    none => not list.contains("on file")
  }
}

test "x asks first, and only y removes a waiting request" {
  var screen = Screen.new(with_february_waiting())
  list = screen.press("{march}v{down}")
  expect rows(list).all(row => not row.contains("short"))

  question = screen.press("x")
  expect question.contains("Remove this waiting request?") and not question.contains("left short")
  expect question.contains("│  Tue 16 Feb to Thu 18 Feb 2027  ")
  expect screen.press("\r{down}a{pasted("y")}") == question
  expect screen.press(each("n", escape)) == list and screen.press("y") == list
  expect Store.changes.is_empty()

  expect rows(screen.press("xy")).size == 2 and Store.changes == [:remove(:waiting, 0)]
  form = screen.press(escape)
  expect form.contains("It takes 24 h, with 16 h from carryover.")
  expect form.contains("You'd come back to 26 h on Fri 5 Mar 2027, in the morning.")
}

test "an approval changes no answer, and cancelling a vacation frees its hours" {
  var screen = Screen.new(with_february_waiting())
  expect screen.press("{march}v{down}a").contains("Was this waiting request approved?")
  expect chosen(screen.press("y")) == ">Tue 16 Feb to Thu 18 Feb 2027 24 h approved"
  account = screen.form.quote.account
  expect account.approved == example_account().approved + [days("2027-02-16", "2027-02-18")]
  expect account.waiting.is_empty()

  approved = screen.press(escape)
  expect approved.contains("20 h short") and approved.contains("Tue 3 Aug to Thu 5 Aug 2027")
  expect approved.contains("Feb 2027    +10               -24                              16")

  expect screen.press("v{down}{down}x").contains("Cancel this approved vacation?")
  expect chosen(screen.press("y")).starts_with(">Tue 16 Feb")
  expect screen.press(escape).contains("You'd come back to 2 h on Fri 5 Mar 2027, in the morning.")
  expect Store.changes == [:approve(0), :remove(:approved, 1)]
}

test "a on an approved row only says why it does nothing" {
  var screen = Screen.new(example_account())
  expect screen.press("vay").contains("approved already") and Store.changes.is_empty()
  expect screen.press("").contains("a approve  x remove or cancel  Esc back")
  expect not screen.press(down).contains("approved already")
}

test "a vacation can be cancelled on its first day, and no later" {
  var late = Screen.new(example_account(), "2027-01-22")
  expect late.press("vxy").contains("began before today") and Store.changes.is_empty()

  var in_time = Screen.new(example_account(), "2027-01-21")
  expect in_time.press("vx").contains("Thu 21 Jan to Fri 22 Jan 2027, from midday")
  expect rows(in_time.press("y")).size == 1 and Store.changes == [:remove(:approved, 0)]
}

test "a vacation that starts before her balance's date can't be cancelled" {
  var late = Screen.new(Account { ..example_account(), as_of: day("2027-01-22") })
  expect late.press("vxy").contains("before your balance's date") and Store.changes.is_empty()

  var in_time = Screen.new(Account { ..example_account(), as_of: day("2027-01-21") })
  expect rows(in_time.press("vxy")).size == 1
}

test "a waiting request that's over still takes its hours, and can be approved or removed" {
  var account = example_account()
  account.waiting.push(account.approved.remove(0))
  var screen = Screen.new(account, "2027-02-01")
  expect screen.press("")
    .contains("Jan 2027                               -8                      30")

  (key, change) = each(("a", Change.approve(0)), ("x", Change.remove(:waiting, 0)))
  _ = screen.press("v{up}{key}y")
  expect Store.changes == [change]
}

test "x warns of leave that would be left short, whatever dates are on the form" {
  var screen = Screen.new(at_the_cap())
  expect not screen.press("v").contains("short")

  question = screen.press("x")
  expect question.contains("this approved vacation would be left short:")
  expect question.contains("│  Mon 5 Apr to Wed 7 Apr 2027  ")
  expect rows(screen.press("y")) == [">Mon 5 Apr to Wed 7 Apr 2027 24 h approved short"]
  expect screen.form.quote.request == days("2027-01-11", "2027-01-15")
  expect screen.press("xy").contains("You have no approved or waiting leave.")
}

// She has 30 hours on 1 April with January's leave, and 10 without it.
test "the warning names the earliest leave that's covered now, and not one that's short already" {
  var account = at_the_cap()
  account.approved = [days("2027-05-03", "2027-05-03"), days("2027-04-07", "2027-04-07")]
  account.waiting.append([days("2027-04-05", "2027-04-06"), days("2027-04-08", "2027-04-09")])
  var screen = Screen.new(account)
  question = screen.press("vx")
  expect question.contains("this waiting request would be left short:")
  expect question.contains("│  Mon 5 Apr to Tue 6 Apr 2027  ")

  var short_already =
    Screen.new(Account { ..at_the_cap(), approved: [days("2027-04-05", "2027-04-09")] })
  expect not short_already.press("vx").contains("left short")
}

test "a short request can be approved, and stays chosen" {
  (long, monday) = (days("2027-01-11", "2027-01-15"), days("2027-01-11", "2027-01-11"))
  var screen = Screen.new(Account { ..account_with(0, 8), waiting: [monday, long] })
  expect chosen(screen.press("v{down}ay")) == ">Mon 11 Jan to Fri 15 Jan 2027 36 h approved short"
}

test "a change that isn't saved changes nothing on the form, and can be tried again" {
  var screen = Screen.new(with_february_waiting())
  (form, list) = (screen.press(march), screen.press("v{down}"))
  Store.save.answer_next(:failed("the disk is full"))
  expect screen.press(each("ay", "xy")).contains("Your file couldn't be saved: the disk is full.")
  if each(true, false) {
    expect screen.press("n") == list and screen.press(escape) == form
  } else {
    expect not screen.press("y").contains("couldn't be saved") and Store.changes.size == 1
  }
}

test "the forecast can be drawn after the months that it was scrolled to are gone" {
  var screen = Screen.new(account_with(0, 80, [days("2030-05-06", "2030-05-06")]))
  _ = screen.press("{"]".repeat(60)}vxy")
  expect screen.press(escape).contains("│Jan 2027")
}

test "p gives advice for a shortage that has passed" {
  (today, has_passed) = each(("2027-01-11", false), ("2027-01-12", true), ("2027-06-01", true))
  account = Account { ..short_in_january(), waiting: [days("2027-10-12", "2027-10-12")] }
  screen = refused_postponement(account, today)
  expect screen.contains("run out on Mon 11 Jan 2027") and not screen.contains("2028")
  expect screen.contains("That day has passed. Put today's balance and date in your file.")
    == has_passed
}

test "p warns if the new dates are in a year with no holidays" {
  account = Account { ..account_with(0, 0), waiting: [days("2027-12-27", "2027-12-30")] }
  expect refused_postponement(Account { ..account, as_of: day("2027-12-01") })
    .contains("No holidays on file for 2028.")

  var screen = Screen.new(account)
  expect screen.press("vp").contains("No holidays on file for 2028.")
}

test "if a postponement isn't saved, the question stays open, and she can try again" {
  var screen = Screen.new(with_february_waiting())
  (form, list) = (screen.press(march), screen.press("v{down}"))
  Store.save.answer_next(:failed("the disk is full"))
  question = screen.press("py")
  expect question.contains("Postpone this") and question.contains("saved: the disk is full.")
  expect not screen.session.has_quit()
  if each(true, false) {
    expect screen.press("n") == list and screen.press(escape) == form
  } else {
    _ = screen.press("y")
    expect screen.letter().has("First day:     Tue 23 Feb 2027, whole day")
  }
}

test "x says that hours before her balance's date aren't given back" {
  account = with_balance(16, "2027-02-19", days("2027-02-16", "2027-02-18"))
  var screen = Screen.new(account, "2027-02-19")
  question = screen.press("vx")
  expect question.contains("│  24 h are before your balance's date.")
  expect question.contains("They're taken as paid for. Removing it doesn't give them back.")
  expect not question.contains("passed") and not question.contains("short")
  expect rows(screen.press("y")).is_empty()
}

test "x doesn't warn of a holiday that has passed" {
  account = with_balance(40, "2027-02-16", days("2027-02-15", "2027-02-17"))
  var screen = Screen.new(account, "2027-02-16")
  question = screen.press("vx")
  expect question.contains("Remove this waiting request?") and not question.contains("Removing it")
}

test "x says that hours that have passed are given back, and that a is the key if she went" {
  var screen = Screen.new(with_february_waiting(), "2027-02-22")
  question = screen.press("{march}v{up}x")
  expect question.contains("│  24 h have passed. Removing it gives them back.")
  expect question.contains("If you went, answer n and press a.")
  expect not question.contains("paid for")

  _ = screen.press("n")
  expect screen.press(escape).contains("20 h short") and Store.changes.is_empty()
  _ = screen.press("v{up}xy")
  expect screen.press(escape).contains("Covered") and Store.changes == [:remove(:waiting, 0)]
}

test "today's hours haven't passed" {
  var begun = Screen.new(with_february_waiting(), "2027-02-17")
  expect begun.press("vx").contains("│  8 h have passed.")

  var first_day = Screen.new(with_february_waiting(), "2027-02-16")
  question = first_day.press("vx")
  expect question.contains("Remove this waiting request?") and not question.contains("Removing it")
}

test "a request can have hours that are paid for, and others that have passed" {
  account = with_balance(40, "2027-02-17", days("2027-02-16", "2027-02-19"))
  var screen = Screen.new(account, "2027-02-19")
  question = screen.press("vx")
  expect question.contains("│  8 h are before your balance's date.")
  expect question.contains("│  Another 16 h have passed. Removing it gives them back.")
  expect refused_postponement(account, "2027-02-19").contains("because 8 h are before")
}

// The harm that must never happen: she removes hours that are behind her, and isn't told what
// becomes of them. Today and her balance's date fall before, in and after the request, in any
// order.
test "x accounts for every working hour before today or her balance's date" {
  var rng = random.new(u64(each(0..200)))
  first = day("2027-02-10") + rng.below(8)  // So the request often has Presidents' Day.
  request = random_halves(edit rng, first, first + rng.below(9), one_in: 2)
  (as_of, today) = (request.first - 2 + rng.below(12), request.first - 2 + rng.below(12))
  account = Account { ..account_with(0, 40), as_of, waiting: [request] }

  var paid_for: Hours = 0, passed: Hours = 0
  for taken in request.first..=request.last {
    hours = account.schedule.price_on(request, taken)
    if taken < as_of { paid_for += hours } else if taken < today { passed += hours }
  }

  var screen = Screen.new(account, "{date_of(today)}")
  question = screen.press("vx")
  expect question.contains("doesn't give them back") == (paid_for > 0)
  expect question.contains(" {wording.in_hours(paid_for)} are before") == (paid_for > 0)
  expect question.contains("gives them back") == (passed > 0)
  expect question.contains(" {wording.in_hours(passed)} have passed") == (passed > 0)
  expect rows(screen.press("y")).is_empty()
}

test "every warning, a failed save and the keys show together at 80 by 24" {
  var screen = Screen.new(Account { ..at_the_cap(), as_of: day("2027-01-12") }, "2027-01-14")
  Store.save.answer_next(:failed("the disk is full"))
  for question in [screen.press("vx"), screen.press("y")] {
    expect question.contains("Remove this waiting request?")
    expect question.contains("8 h are before") and question.contains("doesn't give them back.")
    expect question.contains("16 h have passed") and question.contains("answer n and press a.")
    expect question.contains("left short:") and question.contains("│  Mon 5 Apr to Wed 7 Apr 2027")
    expect question.contains("y yes  n/Esc no")
  }

  expect screen.press("").contains("the disk is full")
}
