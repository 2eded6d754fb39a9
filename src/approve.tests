// Recording that a waiting request was approved, by a in her list.
import server/scenarios { becomes_true, read_file }
import ./account { Account }
import ./helpers { FakeStore, account_with, days, example_account, with_february_waiting }
import ./main
import ./process_driver { open_form, press, shows, write_example_with }
import ./screen_driver { Screen, chosen, down, escape, march, up }
import ./store { Store }

with Store = FakeStore {}

test "an approval changes no answer, and cancelling a vacation frees its hours" {
  var screen = Screen.new(with_february_waiting())
  expect screen.press("{march}v{down}a").contains("Was this waiting request approved?")
  expect chosen(screen.press("y")) == ">Tue 16 Feb to Thu 18 Feb 2027 24 h approved"
  account = screen.form.quote.account
  expect account.approved == example_account().approved + [days("2027-02-16", "2027-02-18")]
  expect account.waiting.is_empty()

  approved = screen.press(escape)
  expect approved.contains("20 h short") and approved.contains("Tue 3 Aug to Thu 5 Aug 2027")
  expect approved.contains("Feb 2027    +10               -24                              16")

  expect screen.press("v{down}{down}x").contains("Cancel this approved vacation?")
  expect chosen(screen.press("y")).starts_with(">Tue 16 Feb")
  expect screen.press(escape).contains("You'd come back to 2 h on Fri 5 Mar 2027, in the morning.")
  expect Store.changes == [:approve(0), :remove(:approved, 1)]
}

test "a on an approved row only says why it does nothing" {
  var screen = Screen.new(example_account())
  expect screen.press("vay").contains("approved already") and Store.changes.is_empty()
  expect screen.press("").contains("a approve  x remove or cancel  Esc back")
  expect not screen.press(down).contains("approved already")
}

test "a says nothing of hours that have passed" {
  var screen = Screen.new(with_february_waiting(), "2027-02-22")
  question = screen.press("v{up}a")
  expect question.contains("Was this waiting request approved?") and not question.contains("passed")
}

test "a short request can be approved, and stays chosen" {
  (long, monday) = (days("2027-01-11", "2027-01-15"), days("2027-01-11", "2027-01-11"))
  var screen = Screen.new(Account { ..account_with(0, 8), waiting: [monday, long] })
  expect chosen(screen.press("v{down}ay")) == ">Mon 11 Jan to Fri 15 Jan 2027 36 h approved short"
}

test "q does nothing while the question is open, and quits from the list" with scenarios {
  scenarios.run(main.main, autostart: false, () => {
    write_example_with([days("2027-02-16", "2027-02-18")])
    before = read_file("maya.json")
    form = open_form()
    press(form, "v{down}a", "Was this waiting request approved?")
    form.type_text("q")
    expect not becomes_true(1s, () => form.exit_code() is not none)
    expect shows(form, "Was this waiting request approved?")

    form.type_text("nq")
    expect form.wait_for_exit(1s) == 0
    expect not form.terminal_output().contains("Time off request")
    expect read_file("maya.json") == before
  })
}
