// Removing a waiting request or cancelling a vacation, by x in her list.
import random
import ./account { Account }
import ./change { Change }
import ./helpers {
  FakeStore, account_with, at_the_cap, day, days, example_account, with_balance,
  with_february_waiting, with_waiting,
}
import ./hours { Hours }
import ./leave { date_of }
import ./postpone { refused_postponement }
import ./random_accounts { random_halves }
import ./screen_driver { Screen, down, escape, march, pasted, rows, up }
import ./store { Store }
import ./wording

with Store = FakeStore {}

test "x asks first, and only y removes a waiting request" {
  var screen = Screen.new(with_february_waiting())
  list = screen.press("{march}v{down}")
  expect rows(list).all(row => not row.contains("short"))

  question = screen.press("x")
  expect question.contains("Remove this waiting request?") and not question.contains("left short")
  expect question.contains("│  Tue 16 Feb to Thu 18 Feb 2027  ")
  expect screen.press("\r{down}a{pasted("y")}") == question
  expect screen.press(each("n", escape)) == list and screen.press("y") == list
  expect Store.changes.is_empty()

  expect rows(screen.press("xy")).size == 2 and Store.changes == [:remove(:waiting, 0)]
  form = screen.press(escape)
  expect form.contains("It takes 24 h, with 16 h from carryover.")
  expect form.contains("You'd come back to 26 h on Fri 5 Mar 2027, in the morning.")
}

test "a vacation can be cancelled on its first day, and no later" {
  var late = Screen.new(example_account(), "2027-01-22")
  expect late.press("vxy").contains("began before today") and Store.changes.is_empty()

  var in_time = Screen.new(example_account(), "2027-01-21")
  expect in_time.press("vx").contains("Thu 21 Jan to Fri 22 Jan 2027, from midday")
  expect rows(in_time.press("y")).size == 1 and Store.changes == [:remove(:approved, 0)]
}

test "a vacation that starts before her balance's date can't be cancelled" {
  var late = Screen.new(Account { ..example_account(), as_of: day("2027-01-22") })
  expect late.press("vxy").contains("before your balance's date") and Store.changes.is_empty()

  var in_time = Screen.new(Account { ..example_account(), as_of: day("2027-01-21") })
  expect rows(in_time.press("vxy")).size == 1
}

test "a waiting request that's over still takes its hours, and can be approved or removed" {
  var account = example_account()
  account.waiting.push(account.approved.remove(0))
  var screen = Screen.new(account, "2027-02-01")
  expect screen.press("")
    .contains("Jan 2027                               -8                      30")

  (key, change) = each(("a", Change.approve(0)), ("x", Change.remove(:waiting, 0)))
  _ = screen.press("v{up}{key}y")
  expect Store.changes == [change]
}

test "x warns of leave that would be left short, whatever dates are on the form" {
  var screen = Screen.new(at_the_cap())
  expect not screen.press("v").contains("short")

  question = screen.press("x")
  expect question.contains("this approved vacation would be left short:")
  expect question.contains("│  Mon 5 Apr to Wed 7 Apr 2027  ")
  expect rows(screen.press("y")) == [">Mon 5 Apr to Wed 7 Apr 2027 24 h approved short"]
  expect screen.form.quote.request == days("2027-01-11", "2027-01-15")
  expect screen.press("xy").contains("You have no approved or waiting leave.")
}

// She has 30 hours on 1 April with January's leave, and 10 without it.
test "the warning names the earliest leave that's covered now, and not one that's short already" {
  var account = at_the_cap()
  account.approved = [days("2027-05-03", "2027-05-03"), days("2027-04-07", "2027-04-07")]
  account.waiting.append([days("2027-04-05", "2027-04-06"), days("2027-04-08", "2027-04-09")])
  var screen = Screen.new(account)
  question = screen.press("vx")
  expect question.contains("this waiting request would be left short:")
  expect question.contains("│  Mon 5 Apr to Tue 6 Apr 2027  ")

  var short_already =
    Screen.new(Account { ..at_the_cap(), approved: [days("2027-04-05", "2027-04-09")] })
  expect not short_already.press("vx").contains("left short")
}

test "x says that hours before her balance's date aren't given back" {
  account = with_balance(16, "2027-02-19", days("2027-02-16", "2027-02-18"))
  var screen = Screen.new(account, "2027-02-19")
  question = screen.press("vx")
  expect question.contains("│  24 h are before your balance's date.")
  expect question.contains("They're taken as paid for. Removing it doesn't give them back.")
  expect not question.contains("passed") and not question.contains("short")
  expect rows(screen.press("y")).is_empty()
}

test "x doesn't warn of a holiday that has passed" {
  account = with_balance(40, "2027-02-16", days("2027-02-15", "2027-02-17"))
  var screen = Screen.new(account, "2027-02-16")
  question = screen.press("vx")
  expect question.contains("Remove this waiting request?") and not question.contains("Removing it")
}

test "x says that hours that have passed are given back, and that a is the key if she went" {
  var screen = Screen.new(with_february_waiting(), "2027-02-22")
  question = screen.press("{march}v{up}x")
  expect question.contains("│  24 h have passed. Removing it gives them back.")
  expect question.contains("If you went, answer n and press a.")
  expect not question.contains("paid for")

  _ = screen.press("n")
  expect screen.press(escape).contains("20 h short") and Store.changes.is_empty()
  _ = screen.press("v{up}xy")
  expect screen.press(escape).contains("Covered") and Store.changes == [:remove(:waiting, 0)]
}

test "hours that x gives back may since have expired" {
  var screen = Screen.new(with_waiting([days("2027-02-16", "2027-02-17")]), "2027-04-05")
  before = screen.press("2027-04-12\r2027-04-12\r")
  expect before.contains("Covered") and before.contains("You'd come back to 36 h")
  expect screen.press("v{up}x").contains("16 h have passed. Removing it gives them back.")

  _ = screen.press("y")
  after = screen.press(escape)
  expect after.contains("You'd come back to 36 h")
  expect after.contains("Mar 2027    +10                                       -16      34")
}

test "today's hours haven't passed" {
  var begun = Screen.new(with_february_waiting(), "2027-02-17")
  expect begun.press("vx").contains("│  8 h have passed.")

  var first_day = Screen.new(with_february_waiting(), "2027-02-16")
  question = first_day.press("vx")
  expect question.contains("Remove this waiting request?") and not question.contains("Removing it")
}

test "a request can have hours that are paid for, and others that have passed" {
  account = with_balance(40, "2027-02-17", days("2027-02-16", "2027-02-19"))
  var screen = Screen.new(account, "2027-02-19")
  question = screen.press("vx")
  expect question.contains("│  8 h are before your balance's date.")
  expect question.contains("│  Another 16 h have passed. Removing it gives them back.")
  expect refused_postponement(account, "2027-02-19").contains("because 8 h are before")
}

// The harm that must never happen: she removes hours that are behind her, and isn't told what
// becomes of them. Today and her balance's date fall before, in and after the request, in any
// order.
test "x accounts for every working hour before today or her balance's date" {
  var rng = random.new(u64(each(0..200)))
  first = day("2027-02-10") + rng.below(8)  // So the request often has Presidents' Day.
  request = random_halves(edit rng, first, first + rng.below(9), one_in: 2)
  (as_of, today) = (request.first - 2 + rng.below(12), request.first - 2 + rng.below(12))
  account = Account { ..account_with(0, 40), as_of, waiting: [request] }

  var paid_for: Hours = 0, passed: Hours = 0
  for taken in request.first..=request.last {
    hours = account.schedule.price_on(request, taken)
    if taken < as_of { paid_for += hours } else if taken < today { passed += hours }
  }

  var screen = Screen.new(account, "{date_of(today)}")
  question = screen.press("vx")
  expect question.contains("doesn't give them back") == (paid_for > 0)
  expect question.contains(" {wording.in_hours(paid_for)} are before") == (paid_for > 0)
  expect question.contains("gives them back") == (passed > 0)
  expect question.contains(" {wording.in_hours(passed)} have passed") == (passed > 0)
  expect rows(screen.press("y")).is_empty()
}

test "every warning, a failed save and the keys show together at 80 by 24" {
  var screen = Screen.new(Account { ..at_the_cap(), as_of: day("2027-01-12") }, "2027-01-14")
  Store.save.answer_next(:failed("the disk is full"))
  for question in [screen.press("vx"), screen.press("y")] {
    expect question.contains("Remove this waiting request?")
    expect question.contains("8 h are before") and question.contains("doesn't give them back.")
    expect question.contains("16 h have passed") and question.contains("answer n and press a.")
    expect question.contains("left short:") and question.contains("│  Mon 5 Apr to Wed 7 Apr 2027")
    expect question.contains("y yes  n/Esc no")
  }

  expect screen.press("").contains("the disk is full")
}
