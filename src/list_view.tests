// These tests open her list from the form, in a Session that runs the view with no terminal.
import ./account { Account }
import ./change { Change }
import ./helpers { FakeStore, account_with, day, days, example_account, with_february_waiting }
import ./leave { Leave }
import ./store { Store }
import ./view

with Store = FakeStore {}

const up = "\x1b[A"
const down = "\x1b[B"
const escape = "\x1b"
const march = "2027-03-02\r2027-03-04\r"

type Screen { form: Form, session: ui.Session }

fn Screen.new(take account: Account, today: Str = "2027-01-06") -> Screen {
  Screen { form: Form.new(account, day(today)), session: ui.Session.new((80, 24)) }
}

// Returns the text on the screen after these keys.
fn Screen.press(edit self, keys: Str) -> Text {
  @session.send_keys(keys)
  edit form = @form
  @session.render((edit provider) => with ui.View = edit provider { view.show(edit form) }).text()
}

// Returns the words in each row of the list.
fn rows(screen: Str) -> List<Text> {
  screen.lines()
    .filter(line => line.contains(" h approved") or line.contains(" h waiting"))
    .map(line => line.replace("│", "").words().list().join(" "))
}

fn chosen(screen: Str) -> Text {
  rows(screen).first_where(row => row.starts_with(">")) else panic("no row is chosen")
}

test "v lists her leave, earliest first, and Esc goes back" {
  var screen = Screen.new(with_february_waiting())
  before = screen.press(march)
  expect rows(screen.press("v")) == [
    ">Thu 21 Jan to Fri 22 Jan 2027 from midday 8 h approved",
    "Tue 16 Feb to Thu 18 Feb 2027 24 h waiting",
    "Mon 24 May to Wed 2 Jun 2027 52 h approved",
  ]

  // The form's own keys, and a paste, do nothing here.
  _ = screen.press("h5w\r\x1b[200~20270802\x1b[201~")
  expect screen.press(escape) == before and Store.changes.is_empty()
}

test "the list opens on the first row that isn't over, or else the last" {
  (today, row) = each(("01-22", ">Thu 21 Jan"), ("01-23", ">Tue 16 Feb"), ("06-03", ">Mon 24 May"))
  var screen = Screen.new(with_february_waiting(), "2027-{today}")
  expect chosen(screen.press("v")).starts_with(row)
}

test "Up and Down choose a row, and stop at each end" {
  var screen = Screen.new(with_february_waiting())
  expect chosen(screen.press("v{up}{down}")).starts_with(">Tue 16 Feb")
  expect chosen(screen.press(down.repeat(3))).starts_with(">Mon 24 May")
  expect chosen(screen.press(up.repeat(2))).starts_with(">Thu 21 Jan")
}

test "a long list scrolls to the chosen row" {
  mondays = List.filled_by(50, weeks => day("2027-01-04") + 7 * weeks)
  account = account_with(0, 500, mondays.map(monday => Leave { first: monday, last: monday }))
  var screen = Screen.new(account, "2027-09-01")
  expect chosen(screen.press("v")).starts_with(">Mon 6 Sep 2027")
  expect chosen(screen.press(down.repeat(20))).starts_with(">Mon 13 Dec 2027")
  expect chosen(screen.press(up.repeat(49))).starts_with(">Mon 4 Jan 2027")
}

test "an empty list says so" {
  var screen = Screen.new(account_with(0, 0))
  expect screen.press("v{down}ax").contains("You have no approved or waiting leave.")
}

test "of two leaves that share a day, only one that goes unpaid is short" {
  monday = days("2027-01-11", "2027-01-11")
  account = Account {
    ..account_with(0, 4, [Leave { ..monday, starts_at_midday: true }]),
    waiting: [Leave { ..monday, ends_at_midday: true }],
  }

  var screen = Screen.new(account)
  expect rows(screen.press("v")) == [
    ">Mon 11 Jan 2027 until midday 4 h waiting",
    "Mon 11 Jan 2027 from midday 4 h approved short",
  ]
}

test "the widest row fits 80 columns, beside a scrollbar" {
  long = Leave { ..days("2027-12-27", "2028-10-25"), starts_at_midday: true, ends_at_midday: true }
  var account = account_with(0, 0, List.filled(30, long))
  account.schedule.week[0].afternoon = 4.01
  var screen = Screen.new(account)
  expect screen.press("v")
    .contains("Mon 27 Dec 2027 to Wed 25 Oct 2028 midday to midday 1564.44 h approved short")
}

test "x asks first, and only y removes a waiting request" {
  var screen = Screen.new(with_february_waiting())
  list = screen.press("{march}v{down}")
  expect rows(list).all(row => not row.contains("short"))

  question = screen.press("x")
  expect question.contains("Remove this waiting request?") and not question.contains("left short")
  expect question.contains("│  Tue 16 Feb to Thu 18 Feb 2027  ")
  expect screen.press("\r{down}a\x1b[200~y\x1b[201~") == question
  expect screen.press(each("n", escape)) == list and screen.press("y") == list
  expect Store.changes.is_empty()

  expect rows(screen.press("xy")).size == 2 and Store.changes == [:remove(:waiting, 0)]
  form = screen.press(escape)
  expect form.contains("It takes 24 h, with 16 h from carryover.")
  expect form.contains("You'd come back to 26 h on Fri 5 Mar 2027, in the morning.")
}

test "an approval changes no answer, and cancelling a vacation frees its hours" {
  var screen = Screen.new(with_february_waiting())
  expect screen.press("{march}v{down}a").contains("Was this waiting request approved?")
  expect chosen(screen.press("y")) == ">Tue 16 Feb to Thu 18 Feb 2027 24 h approved"
  account = screen.form.quote.account
  expect account.approved == example_account().approved + [days("2027-02-16", "2027-02-18")]
  expect account.waiting.is_empty()

  approved = screen.press(escape)
  expect approved.contains("20 h short") and approved.contains("Tue 3 Aug to Thu 5 Aug 2027")
  expect approved.contains("Feb 2027    +10               -24                              16")

  expect screen.press("v{down}{down}x").contains("Cancel this approved vacation?")
  expect chosen(screen.press("y")).starts_with(">Tue 16 Feb")
  expect screen.press(escape).contains("You'd come back to 2 h on Fri 5 Mar 2027, in the morning.")
  expect Store.changes == [:approve(0), :remove(:approved, 1)]
}

test "a on an approved row only says why it does nothing" {
  var screen = Screen.new(example_account())
  expect screen.press("vay").contains("approved already") and Store.changes.is_empty()
  expect screen.press("").contains("a approve  x remove or cancel  Esc back")
  expect not screen.press(down).contains("approved already")
}

test "a vacation can be cancelled on its first day, and no later" {
  var late = Screen.new(example_account(), "2027-01-22")
  expect late.press("vxy").contains("began before today") and Store.changes.is_empty()

  var in_time = Screen.new(example_account(), "2027-01-21")
  expect in_time.press("vx").contains("Thu 21 Jan to Fri 22 Jan 2027, from midday")
  expect rows(in_time.press("y")).size == 1 and Store.changes == [:remove(:approved, 0)]
}

test "a vacation that starts before her balance's date can't be cancelled" {
  var late = Screen.new(Account { ..example_account(), as_of: day("2027-01-22") })
  expect late.press("vxy").contains("before your balance's date") and Store.changes.is_empty()

  var in_time = Screen.new(Account { ..example_account(), as_of: day("2027-01-21") })
  expect rows(in_time.press("vxy")).size == 1
}

test "a waiting request that's over still takes its hours, and can be approved or removed" {
  var account = example_account()
  account.waiting.push(account.approved.remove(0))
  var screen = Screen.new(account, "2027-02-01")
  expect screen.press("")
    .contains("Jan 2027                               -8                      30")

  (key, change) = each(("a", Change.approve(0)), ("x", Change.remove(:waiting, 0)))
  _ = screen.press("v{up}{key}y")
  expect Store.changes == [change]
}

// She's at the cap, and only earns in February and March if she takes leave in January.
fn at_the_cap() -> Account {
  var account = account_with(40, 0, [days("2027-04-05", "2027-04-07")])
  account.policy.cap = 40
  account.waiting.push(days("2027-01-11", "2027-01-15"))
  account
}

test "x warns of leave that would be left short, whatever dates are on the form" {
  var screen = Screen.new(at_the_cap())
  expect not screen.press("v").contains("short")

  question = screen.press("x")
  expect question.contains("this approved vacation would be left short:")
  expect question.contains("│  Mon 5 Apr to Wed 7 Apr 2027  ")
  expect rows(screen.press("y")) == [">Mon 5 Apr to Wed 7 Apr 2027 24 h approved short"]
  expect screen.form.quote.request == days("2027-01-11", "2027-01-15")
  expect screen.press("xy").contains("You have no approved or waiting leave.")
}

// She has 30 hours on 1 April with January's leave, and 10 without it.
test "the warning names the earliest leave that's covered now, and not one that's short already" {
  var account = at_the_cap()
  account.approved = [days("2027-05-03", "2027-05-03"), days("2027-04-07", "2027-04-07")]
  account.waiting.append([days("2027-04-05", "2027-04-06"), days("2027-04-08", "2027-04-09")])
  var screen = Screen.new(account)
  question = screen.press("vx")
  expect question.contains("this waiting request would be left short:")
  expect question.contains("│  Mon 5 Apr to Tue 6 Apr 2027  ")

  var short_already =
    Screen.new(Account { ..at_the_cap(), approved: [days("2027-04-05", "2027-04-09")] })
  expect not short_already.press("vx").contains("left short")
}

test "a short request can be approved, and stays chosen" {
  (long, monday) = (days("2027-01-11", "2027-01-15"), days("2027-01-11", "2027-01-11"))
  var screen = Screen.new(Account { ..account_with(0, 8), waiting: [monday, long] })
  expect chosen(screen.press("v{down}ay")) == ">Mon 11 Jan to Fri 15 Jan 2027 36 h approved short"
}

test "a change that isn't saved changes nothing on the form, and can be tried again" {
  var screen = Screen.new(with_february_waiting())
  (form, list) = (screen.press(march), screen.press("v{down}"))
  Store.save.answer_next(:failed("the disk is full"))
  expect screen.press(each("ay", "xy")).contains("Your file couldn't be saved: the disk is full.")
  if each(true, false) {
    expect screen.press("n") == list and screen.press(escape) == form
  } else {
    expect not screen.press("y").contains("couldn't be saved") and Store.changes.size == 1
  }
}

test "the forecast can be drawn after the months that it was scrolled to are gone" {
  var screen = Screen.new(account_with(0, 80, [days("2030-05-06", "2030-05-06")]))
  _ = screen.press("{"]".repeat(60)}vxy")
  expect screen.press(escape).contains("│Jan 2027")
}
