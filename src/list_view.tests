// These tests open her list from the form, in a Session that runs the view with no terminal.
import ./account { Account }
import ./helpers { FakeStore, account_with, day, days, example_account, with_february_waiting }
import ./leave { Leave }
import ./store { Store }
import ./view

with Store = FakeStore {}

const up = "\x1b[A"
const down = "\x1b[B"
const escape = "\x1b"
const march = "2027-03-02\r2027-03-04\r"

type Screen { form: Form, session: ui.Session }

fn Screen.new(take account: Account, today: Str = "2027-01-06") -> Screen {
  Screen { form: Form.new(account, day(today)), session: ui.Session.new((80, 24)) }
}

// Returns the text on the screen after these keys.
fn Screen.press(edit self, keys: Str) -> Text {
  @session.send_keys(keys)
  edit form = @form
  @session.render((edit provider) => with ui.View = edit provider { view.show(edit form) }).text()
}

// Returns the words in each row of the list.
fn rows(screen: Str) -> List<Text> {
  screen.lines()
    .filter(line => line.contains(" h approved") or line.contains(" h waiting"))
    .map(line => line.replace("│", "").words().list().join(" "))
}

fn chosen(screen: Str) -> Text {
  rows(screen).first_where(row => row.starts_with(">")) else panic("no row is chosen")
}

test "v lists her leave, earliest first, and Esc goes back" {
  var screen = Screen.new(with_february_waiting())
  before = screen.press(march)
  expect rows(screen.press("v")) == [
    ">Thu 21 Jan to Fri 22 Jan 2027 from midday 8 h approved",
    "Tue 16 Feb to Thu 18 Feb 2027 24 h waiting",
    "Mon 24 May to Wed 2 Jun 2027 52 h approved",
  ]

  // The form's own keys, and a paste, do nothing here.
  _ = screen.press("h5w\r\x1b[200~20270802\x1b[201~")
  expect screen.press(escape) == before and Store.changes.is_empty()
}

test "the list opens on the first row that isn't over, or else the last" {
  (today, row) = each(("01-22", ">Thu 21 Jan"), ("01-23", ">Tue 16 Feb"), ("06-03", ">Mon 24 May"))
  var screen = Screen.new(with_february_waiting(), "2027-{today}")
  expect chosen(screen.press("v")).starts_with(row)
}

test "Up and Down choose a row, and stop at each end" {
  var screen = Screen.new(with_february_waiting())
  expect chosen(screen.press("v{up}{down}")).starts_with(">Tue 16 Feb")
  expect chosen(screen.press(down.repeat(3))).starts_with(">Mon 24 May")
  expect chosen(screen.press(up.repeat(2))).starts_with(">Thu 21 Jan")
}

test "a long list scrolls to the chosen row" {
  mondays = List.filled_by(50, weeks => day("2027-01-04") + 7 * weeks)
  account = account_with(0, 500, mondays.map(monday => Leave { first: monday, last: monday }))
  var screen = Screen.new(account, "2027-09-01")
  expect chosen(screen.press("v")).starts_with(">Mon 6 Sep 2027")
  expect chosen(screen.press(down.repeat(20))).starts_with(">Mon 13 Dec 2027")
  expect chosen(screen.press(up.repeat(49))).starts_with(">Mon 4 Jan 2027")
}

test "an empty list says so" {
  var screen = Screen.new(account_with(0, 0))
  expect screen.press("v{down}ax").contains("You have no approved or waiting leave.")
}

test "of two leaves that share a day, only one that goes unpaid is short" {
  monday = days("2027-01-11", "2027-01-11")
  account = Account {
    ..account_with(0, 4, [Leave { ..monday, starts_at_midday: true }]),
    waiting: [Leave { ..monday, ends_at_midday: true }],
  }

  var screen = Screen.new(account)
  expect rows(screen.press("v")) == [
    ">Mon 11 Jan 2027 until midday 4 h waiting",
    "Mon 11 Jan 2027 from midday 4 h approved short",
  ]
}

test "the widest row fits 80 columns, beside a scrollbar" {
  long = Leave { ..days("2027-12-27", "2028-10-25"), starts_at_midday: true, ends_at_midday: true }
  var account = account_with(0, 0, List.filled(30, long))
  account.schedule.week[0].afternoon = 4.01
  var screen = Screen.new(account)
  expect screen.press("v")
    .contains("Mon 27 Dec 2027 to Wed 25 Oct 2028 midday to midday 1564.44 h approved short")
}
