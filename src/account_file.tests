import ./helpers { account_json, account_with, days }

// Returns the complaint about the usual file after one edit.
fn complaint(from: Str, to: Str) -> Text {
  _ = parse(account_json.replace(from, to)) catch e { return "{e.message}" }
  "none"
}

test "a file is read into an account" {
  vacation = Leave { ..days("2027-05-24", "2027-05-28"), starts_at_midday: true }
  expect parse(account_json) == account_with(24, 10, [vacation])
}

test "a misspelled name isn't skipped" {
  expect complaint("approved", "aproved").contains("aproved")
  expect complaint("friday", "fri").contains("fri")
}

test "numbers out of range, or too precise, are refused" {
  expect complaint(`"cap": 100`, each(`"cap": -1`, `"cap": 1000001`, `"cap": 1.005`))
    .contains("policy.cap")
  expect complaint(`{"morning": 4}`, `{"morning": 13}`).contains("schedule.friday.morning")
}

test "dates that make no sense are refused" {
  expect complaint("03-31", each("02-30", "3-31", "")).contains("must be a month and a day")
  expect complaint("03-31", "02-29") == "none"
  expect complaint("05-28", "05-23").contains("must end after it starts")
  expect complaint(`05-28"`, `05-24", "ends_at_midday": true`).contains("must end after it starts")
  expect complaint("2027-02-15", "2027-02-29").contains("holidays")
}

test "carryover that has already expired is refused" {
  expect complaint("2027-01-01", "2027-03-31") == "none"
  expect complaint("2027-01-01", "2027-04-01")
    == "the balance has carryover, but that expired before 2027-04-01"
}

test "a name can't control the terminal" {
  expect complaint(each("Maya", "Presidents"), `\u001b[2J`).contains("control character")
}

test "the entry for a request reads back as that leave" (leave: Leave) {
  edited = account_json.replace(`"approved": [`, `"approved": [` + approved_entry(leave) + ",")
  expect parse(edited).approved[0] == leave
}
