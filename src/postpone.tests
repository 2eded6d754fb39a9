// Postponing a waiting request, by p in her list.
import server/scenarios
import ./account { Account }
import ./bookings
import ./form { Form }
import ./helpers {
  FakeStore, account_with, at_the_cap, day, days, example_account, with_balance,
  with_february_waiting, with_waiting,
}
import ./hours { Amount }
import ./leave { Day, Leave }
import ./main
import ./model { hours_before, live_through, reason_to_refuse }
import ./process_driver { open_form, press, shows, submit, waiting, write_example_with }
import ./random_accounts { random_plans }
import ./screen_driver { Screen, down, escape, march, rows, up }
import ./store { Store }

with Store = FakeStore {}

test "p asks first, and only y postpones, whatever dates are on the form" {
  var screen = Screen.new(with_february_waiting())
  list = screen.press("{each("", march, "2027-02-23\r2027-02-25\r", "2027")}v{down}")
  expect list.contains(
    "Up/Down choose  p postpone  a approve  x remove or cancel  Esc back  q quit"
  )

  question = screen.press("p")
  expect question.contains("Postpone this waiting request by a week?")
  expect question.contains("│  Tue 16 Feb to Thu 18 Feb 2027  ")
  expect question.contains("The new dates take 24 h, with 16 h from carryover:")
  expect question.contains("│  Tue 23 Feb to Thu 25 Feb 2027  ")
  expect not question.contains("paid for") and not question.contains("No holidays")
  expect screen.press("p\r{down}ax") == question
  expect screen.press(each("n", escape)) == list and Store.changes.is_empty()

  _ = screen.press("py")
  expect Store.changes == [:postpone(0, days("2027-02-23", "2027-02-25"))]
  expect screen.letter() == [
    "Time off request from Maya Okafor",
    "Replaces:      Tue 16 Feb to Thu 18 Feb 2027",
    "First day:     Tue 23 Feb 2027, whole day",
    "Last day:      Thu 25 Feb 2027, whole day",
    "Leave used:    24 h, with 16 h from carryover",
    "Holidays:      None",
    "Back at work:  Fri 26 Feb 2027, in the morning",
    "Balance then:  16 h, as projected on Wed 6 Jan 2027",
  ]
}

// Postpones the request in this row of her list, and returns the lines that are printed.
fn postpone(row: Size) -> List<Text> {
  form = open_form()
  press(form, "v{down.repeat(row)}p", "Postpone this")
  expect submit(form, "y")
  output = form.terminal_output()
  printed = output.cut_text("Time off request from Maya Okafor").1 else panic("it has no title")
  printed.trim().lines().map(line => copy line)
}

test "a postponed request is printed, and its old dates are free the next time" with scenarios {
  scenarios.run(main.main, autostart: false, () => {
    write_example_with([days("2027-02-16", "2027-02-18")])
    expect postpone(row: 1) == [
      "Replaces:      Tue 16 Feb to Thu 18 Feb 2027",
      "First day:     Tue 23 Feb 2027, whole day",
      "Last day:      Thu 25 Feb 2027, whole day",
      "Leave used:    24 h, with 16 h from carryover",
      "Holidays:      None",
      "Back at work:  Fri 26 Feb 2027, in the morning",
      "Balance then:  16 h, as projected on Wed 6 Jan 2027",
      "",
      "This request is saved in your file as waiting.",
    ]
    expect waiting() == [days("2027-02-23", "2027-02-25")]

    form = open_form()
    press(form, "2027-02-16\r2027-02-16\rh", "It takes 4 h")
    expect shows(form, "You'd come back to 36 h on Tue 16 Feb 2027, in the afternoon.")
  })
}

test "a postponed request is priced again" with scenarios {
  scenarios.run(main.main, autostart: false, () => {
    write_example_with([days("2027-08-30", "2027-09-03")])
    expect postpone(row: 2)[3..7] == [
      "Leave used:    28 h",
      "Holidays:      Labor Day",
      "Back at work:  Mon 13 Sep 2027, in the morning",
      "Balance then:  14 h, as projected on Wed 6 Jan 2027",
    ]
    expect waiting() == [days("2027-09-06", "2027-09-10")]
  })
}

fn midday_to_midday(first: Str, last: Str) -> Leave {
  Leave { ..days(first, last), starts_at_midday: true, ends_at_midday: true }
}

test "a postponed request keeps its half days and its place, and can overlap itself"
    with scenarios {
  scenarios.run(main.main, autostart: false, () => {
    friday = days("2027-02-12", "2027-02-12")
    write_example_with([midday_to_midday("2027-10-06", "2027-10-14"), friday])
    expect postpone(row: 3)[..7] == [
      "Replaces:      Wed 6 Oct to Thu 14 Oct 2027, midday to midday",
      "First day:     Wed 13 Oct 2027, afternoon only",
      "Last day:      Thu 21 Oct 2027, morning only",
      "Leave used:    44 h",
      "Holidays:      None",
      "Back at work:  Thu 21 Oct 2027, in the afternoon",
      "Balance then:  8 h, as projected on Wed 6 Jan 2027",
    ]
    expect waiting() == [midday_to_midday("2027-10-13", "2027-10-21"), friday]
  })
}

test "a postponed morning doesn't replace that day's afternoon" {
  tuesday = days("2027-02-16", "2027-02-16")
  afternoon = Leave { ..tuesday, starts_at_midday: true }
  morning = Leave { ..tuesday, ends_at_midday: true }
  var screen = Screen.new(with_waiting([afternoon, morning]))
  _ = screen.press("v{down}py")
  expect screen.letter()[1] == "Replaces:      Tue 16 Feb 2027, until midday"
}

// The harm that must never happen: her manager can't tell which request to drop. This tries every
// stretch of the half days in three days.
test "no two requests have the same Replaces line, and each reads as its question did" {
  start = 2 * day("2027-02-16")
  var seen = Set<Text>()
  for first in start..start + 6 {
    for last in first..start + 6 {
      request = Leave {
        first: first / 2,
        last: last / 2,
        starts_at_midday: first % 2 == 1,
        ends_at_midday: last % 2 == 0,
      }

      var screen = Screen.new(Account { ..account_with(0, 40), waiting: [request] })
      question = screen.press("vp")
      _ = screen.press("y")
      replaced: Text = screen.letter()[1].trim_prefix("Replaces:      ")
      expect not seen.has(replaced) and question.contains("│  {replaced}  ")
      seen.add(replaced)
    }
  }
}

// Presses p and y on the first waiting request, expects no change, and returns the screen.
pub fn refused_postponement(account: Account, today: Str = "2027-01-06") -> Text {
  var screen = Screen.new(account, today)
  list = rows(screen.press("v"))
  at = list.find_where(row => row.contains("waiting")) else panic("nothing is waiting")
  shown = screen.press("{up.repeat(list.size)}{down.repeat(at)}py")
  expect Store.changes.is_empty() and not screen.session.has_quit()
  shown
}

test "p does nothing on an approved row, or in an empty list" {
  var screen = Screen.new(example_account())
  expect screen.press("v{down}py").contains("Only a waiting request can be postponed.")

  var empty = Screen.new(account_with(0, 0))
  list = empty.press("v")
  expect empty.press("py") == list and Store.changes.is_empty()
}

test "a request can be postponed to today, and no earlier" {
  expect refused_postponement(with_february_waiting(), "2027-02-24")
    .contains("The earliest day that you can ask for is Wed 24 Feb 2027.")

  var screen = Screen.new(with_february_waiting(), "2027-02-23")
  _ = screen.press("v{up}py")
  expect screen.letter()[4..] == [
    "Leave used:    24 h, with 16 h from carryover",
    "Holidays:      None",
    "Back at work:  Fri 26 Feb 2027, in the morning",
    "Balance then:  16 h, as projected on Tue 23 Feb 2027",
  ]
}

test "p gives back old hours that have passed, and says nothing of them" {
  var screen = Screen.new(with_february_waiting(), "2027-02-22")
  question = screen.press("v{up}p")
  expect question.contains("Postpone this") and not question.contains("passed")

  _ = screen.press("y")
  letter = screen.letter()
  expect letter.has("First day:     Tue 23 Feb 2027, whole day")
  expect letter.has("Last day:      Thu 25 Feb 2027, whole day")
  expect letter.has("Balance then:  16 h, as projected on Mon 22 Feb 2027")
}

test "a request that cost nothing can be postponed to her balance's date, and no earlier" {
  var account = with_february_waiting()
  for closed in day("2027-02-16")..=day("2027-02-18") {
    account.schedule.holidays[closed] = "Closed"
  }

  expect refused_postponement(Account { ..account, as_of: day("2027-02-24") })
    .contains("The earliest day that you can ask for is Wed 24 Feb 2027.")

  as_of = day(each("2027-02-16", "2027-02-17", "2027-02-23"))
  var screen = Screen.new(Account { ..account, as_of })
  expect not screen.press("v{down}p").contains("paid for")
  _ = screen.press("y")
  expect screen.letter().has("Balance then:  14 h, as projected on Wed 6 Jan 2027")
}

test "a request can be postponed if it starts on her balance's date, and no earlier" {
  (as_of, hours) = each(("2027-02-17", 8), ("2027-02-23", 24), ("2027-02-24", 24))
  expect refused_postponement(Account { ..with_february_waiting(), as_of: day(as_of) })
    .contains("because {hours} h are before your balance's date.")

  var screen = Screen.new(Account { ..with_february_waiting(), as_of: day("2027-02-16") })
  expect not screen.press("v{down}p").contains("paid for")
  _ = screen.press("y")
  expect screen.letter().has("Balance then:  14 h, as projected on Wed 6 Jan 2027")
}

test "p refuses a request that her balance has paid for, whether or not she could pay again" {
  hours: Amount = each(16, 60)
  account = with_balance(hours, "2027-02-19", days("2027-02-16", "2027-02-18"))
  screen = refused_postponement(account, each("2027-02-19", "2027-02-24"))
  expect screen.contains("It can't be postponed, because 24 h are before your balance's date.")
  expect screen.contains("They're taken as paid for.")
  expect screen.contains("If you didn't go, check your balance, remove the request and ask again.")
  expect not screen.contains("short") and not screen.contains("earliest day")
}

test "hours that are paid for are the reason even if the new dates are off the calendar" {
  expect refused_postponement(with_balance(40, "9999-12-24", days("9999-12-23", "9999-12-27")))
    .contains("because 8 h are before your balance's date.")
}

test "a holiday before her balance's date doesn't stop p, and gets no warning" {
  account = with_balance(40, "2027-02-16", days("2027-02-15", "2027-02-17"))
  var screen = Screen.new(account, "2027-02-16")
  question = screen.press("vp")
  expect question.contains("Postpone this") and not question.contains("paid for")
  _ = screen.press("y")
  expect screen.letter()[2..] == [
    "First day:     Mon 22 Feb 2027, whole day",
    "Last day:      Wed 24 Feb 2027, whole day",
    "Leave used:    24 h",
    "Holidays:      None",
    "Back at work:  Thu 25 Feb 2027, in the morning",
    "Balance then:  16 h, as projected on Tue 16 Feb 2027",
  ]
}

test "p refuses dates that cost nothing, or are off the calendar" {
  expect refused_postponement(with_waiting([days("2027-02-08", "2027-02-08")]))
    .contains("You aren't due to work then")
  expect refused_postponement(Account {
    ..account_with(0, 40),
    as_of: day("9999-12-01"),
    waiting: [days("9999-12-24", "9999-12-25")],
  }).contains("The calendar has only the years 0 to 9999.")
}

test "p refuses dates that overlap other leave" {
  expect refused_postponement(with_waiting([days("2027-01-15", "2027-01-15")]))
    .contains("It overlaps your approved vacation, Thu 21 Jan to Fri 22 Jan 2027.")

  // Only the chosen entry gives up its hours.
  long = days("2027-02-12", "2027-02-19")
  expect refused_postponement(Account { ..account_with(0, 100), waiting: [long, long] })
    .contains("It overlaps your waiting request, Fri 12 Feb to Fri 19 Feb 2027.")
}

// Carryover pays for the old dates, and has expired by the new ones.
test "p refuses dates that aren't covered, or that would leave a vacation uncovered" {
  request = days("2027-03-29", "2027-03-31")
  uncovers = refused_postponement(with_waiting([request]))
  expect uncovers.contains("It can't be postponed to Mon 5 Apr to Wed 7 Apr 2027.")
  expect uncovers.contains("Your approved vacation, Mon 24 May to Wed 2 Jun 2027, needs the hours.")
  expect uncovers.contains("It would run out on Thu 27 May 2027. Your plans would be 12 h short.")
  expect refused_postponement(Account { ..account_with(100, 0), waiting: [request] })
    .contains("You'd run out of leave on Tue 6 Apr 2027.")
}

test "p refuses if a vacation needs the room that the old dates make under the cap" {
  account = Account { ..at_the_cap(), waiting: [days("2027-01-25", "2027-01-28")] }
  screen = refused_postponement(account)
  expect screen.contains("vacation, Mon 5 Apr to Wed 7 Apr 2027, wouldn't be covered.")
  expect screen.contains("It would run out on Wed 7 Apr 2027, even if you removed this request.")
  expect not screen.contains("short") and not screen.contains("No holidays")
}

pub fn with_waiting_chosen(account: Account, today: Day, at: Int) -> Form {
  var form = Form.new(account, today)
  form.open_list()
  row = bookings.all(account).find_where(listed => listed.status is :waiting and listed.at == at)
  form.choose_row(row else panic("it's listed"))
  form
}

test "a request is postponed just if the model grants its new dates" {
  for seed in u64(0)..400 {
    (others, moved) = random_plans(if seed % 2 == 0 { :loose } else { :tight }, seed)
    request = Leave { ..moved, first: moved.first - 7, last: moved.last - 7 }
    at = Int(seed / 2) % (others.waiting.size + 1)
    var account = copy others
    account.waiting.insert(at, request)

    today = moved.first + 1 - Int(seed % 11)
    var form = with_waiting_chosen(account, today, at)
    form.ask_to_postpone()
    form.confirm()

    is_paid_for = hours_before(account, request, account.as_of) > 0
    expect form.notice.contains("taken as paid for") == is_paid_for

    is_refused = is_paid_for or reason_to_refuse(others, moved, today) is not none
    expect (form.stage is :listing(_)) == is_refused and form.notice.is_empty() != is_refused
    :postponed(replaced, replacement) = form.stage else continue
    expect replaced == request and replacement.request == moved
    expect Store.changes.last() == :postpone(at, moved)

    outcome = live_through(others, moved)
    expect replacement.price == outcome.requested and replacement.comeback?.hours == outcome.back_to
    expect replacement.forecast.carryover_used == outcome.from_carryover
  }

  expect 50 <= Store.changes.size <= 350  // So both answers are often tried.
}

// The harm that must never happen: she brings her balance up to date, postpones, and is left with
// less than if she had asked for the new dates in the first place.
test "a postponed request is paid for once, whatever her balance's date" {
  for seed in u64(0)..400 {
    (others, moved) = random_plans(:loose, seed)
    request = Leave { ..moved, first: moved.first - 7, last: moved.last - 7 }
    if request.first < others.as_of { continue }

    asked = Account { ..others, waiting: others.waiting + [request] }
    updated = asked.project(none, asked.first_morning(), request.first + Int(seed % 8))
    account = Account { ..asked, as_of: updated.day, opening: updated.balance }
    var form = with_waiting_chosen(account, updated.day, others.waiting.size)
    form.ask_to_postpone()
    form.confirm()
    if form.stage is :postponed(_, replacement) {
      expect replacement.comeback?.hours == live_through(others, moved).back_to
    }
  }

  expect Store.changes.size >= 20  // Refusing them all mustn't pass.
}
