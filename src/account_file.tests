import ./helpers { account_json, account_with, day, days }
import ./hours { Hours }

// Returns the complaint about the usual file after one edit.
fn complaint(from: Str, to: Str) -> Text {
  _ = parse(account_json.replace(from, to)) catch e { return "{e.message}" }
  "none"
}

test "a file is read into an account" {
  vacation = Leave { ..days("2027-05-24", "2027-05-28"), starts_at_midday: true }
  expect parse(account_json) == account_with(24, 10, [vacation])
}

test "each figure of the file goes to its own place" {
  account = parse(`
    {
      "name": "Ana",
      "schedule": {
        "sunday": {"morning": 7, "afternoon": 7.5}, "saturday": {"morning": 6, "afternoon": 6.5},
        "friday": {"morning": 5, "afternoon": 5.5}, "thursday": {"morning": 4, "afternoon": 4.5},
        "wednesday": {"morning": 3, "afternoon": 3.5}, "tuesday": {"morning": 2, "afternoon": 2.5},
        "monday": {"morning": 1, "afternoon": 1.5}
      },
      "policy": {"monthly_hours": 13.33, "cap": 160, "carryover_expires": "06-09"},
      "balance": {"as_of": "2027-02-03", "this_year": 0.07, "carryover": 1000000},
      "approved": [
        {"first": "2027-08-02", "last": "2027-08-04", "ends_at_midday": true},
        {"first": "2026-12-28", "last": "2026-12-28"}
      ],
      "holidays": {"2028-01-01": "New Year", "2027-05-01": "May Day"}
    }
    `)

  for at in 0..7 {
    expect account.schedule.workday(day("2027-01-04") + at)
      == Workday { morning: Hours(at + 1), afternoon: Hours(at + 1) + 0.5 }
  }

  expect account.name == "Ana" and account.as_of == day("2027-02-03")
  expect account.policy == Policy { monthly_hours: 13.33, cap: 160, expiry_month: 6, expiry_day: 9 }
  expect account.opening == Balance { carryover: 1_000_000, current: 0.07 }
  expect account.approved == [
    Leave { ..days("2027-08-02", "2027-08-04"), ends_at_midday: true },
    days("2026-12-28", "2026-12-28"),
  ]
  expect account.schedule.holidays
    == Map.of_pairs([(day("2027-05-01"), "May Day"), (day("2028-01-01"), "New Year")])
}

test "waiting requests are read as strictly as approved vacations" {
  list =
    `"waiting": [{"first": "2027-02-16", "last": "2027-02-18", "ends_at_midday": true}], "name"`
  expect parse(account_json.replace(`"name"`, list)).waiting
    == [Leave { ..days("2027-02-16", "2027-02-18"), ends_at_midday: true }]
  expect complaint(`"name"`, list.replace("02-18", "02-15")).contains("must end after it starts")
  expect complaint(`"name"`, list.replace("waiting", "wating")).contains("Did you mean waiting?")
}

test "a list or a figure that's given twice doesn't replace the first" {
  expect complaint(`"holidays"`, `"approved": [], "holidays"`).contains("approved")
  expect complaint(`"cap": 100`, `"cap": 100, "cap": 200`).contains("cap")
}

test "a misspelled name isn't skipped" {
  expect complaint("starts_at_midday", "starts_at_noon").contains("Did you mean starts_at_midday?")
  expect complaint(`"carryover":`, `"carry_over":`).contains("Did you mean carryover?")
  expect complaint(`{"morning": 4}`, `{"mornings": 4}`).contains("Did you mean morning?")
  expect complaint("approved", "aproved").contains("aproved")
  expect complaint("friday", "fri").contains("fri")
}

test "numbers out of range, or too precise, are refused" {
  expect complaint(`"cap": 100`, each(`"cap": -1`, `"cap": 1000001`, `"cap": 1.005`))
    .contains("policy.cap")
  expect complaint(`{"morning": 4}`, `{"morning": 13}`).contains("schedule.friday.morning")
  expect complaint(`{"morning": 4}`, `{"afternoon": -1}`).contains("schedule.friday.afternoon")
  expect complaint(`"monthly_hours": 10`, `"monthly_hours": -1`).contains("policy.monthly_hours")
  expect complaint(`"this_year": 10`, `"this_year": -1`).contains("balance.this_year")
  expect complaint(`"carryover": 24`, `"carryover": -1`).contains("balance.carryover")
}

test "dates that make no sense are refused" {
  expect complaint("03-31", each("02-30", "3-31", "")).contains("must be a month and a day")
  expect complaint("03-31", "02-29") == "none"
  expect complaint("05-28", "05-23").contains("must end after it starts")
  expect complaint(`05-28"`, `05-24", "ends_at_midday": true`).contains("must end after it starts")
  expect complaint("2027-02-15", "2027-02-29").contains("holidays")
}

test "carryover that has already expired is refused" {
  expect complaint("2027-01-01", "2027-03-31") == "none"
  expect complaint("2027-01-01", "2027-04-01")
    == "the balance has carryover, but that expired before 2027-04-01"
}

test "a name can't control the terminal" {
  expect complaint(each("Maya", "Presidents"), `\u001b[2J`).contains("control character")
}

test "the entry for a request reads back as that leave" (leave: Leave) {
  edited = account_json.replace(`"approved": [`, `"approved": [` + entry_for(leave) + ",")
  expect parse(edited).approved[0] == leave
}

// She has her own order, spelling and spacing, and the same request is waiting twice.
const handwritten = `
  {
    "holidays": {"2027-12-24": "No\u00ebl", "2027-01-01": "New Year"},
    "waiting": [
      {"last": "2027-03-02", "first": "2027-03-02"},
      {"first": "2027-02-01", "last": "2027-02-02", "ends_at_midday": false},
      {"first": "2027-03-02", "last": "2027-03-02"}
    ],
    "name": "Zoë \"Z\" Ng",
    "schedule": {"monday": {"morning": 3.50, "afternoon": 0}, "sunday": {}},
    "approved": [ {"first":"2027-05-24","last":"2027-05-28"} ],
    "policy": {"monthly_hours": 13.30, "cap": 100, "carryover_expires": "02-29"},
    "balance": {
      "as_of": "2027-01-01",
      "this_year": 10
    }
  }
  `

test "a change leaves the rest of the file as she wrote it" {
  first = `    {"last": "2027-03-02", "first": "2027-03-02"},` + "\n"
  expect edited(handwritten, :remove(:waiting, 0)) == handwritten.replace(first, "") + "\n"

  may = `{"first":"2027-05-24","last":"2027-05-28"}`
  expect edited(handwritten, :remove(:approved, 0)) == handwritten.replace(" {may} ", "") + "\n"

  february = `{"first": "2027-02-01", "last": "2027-02-02", "ends_at_midday": false}`
  expect edited(handwritten, :approve(1))
    == handwritten
        .replace("    {february},\n", "")
        .replace(" {may} ", "\n    {may},\n    {february}\n  ")
      + "\n"
}

test "postponing changes only the dates of one entry, even if another has the same" {
  expect edited(handwritten, :postpone(0, days("2027-03-09", "2027-03-09")))
    == handwritten.replace(`03-02", "first": "2027-03-02`, `03-09", "first": "2027-03-09`) + "\n"
  expect edited(handwritten, :postpone(1, days("2027-02-08", "2027-02-09")))
    == handwritten.replace("02-01", "02-08").replace("02-02", "02-09") + "\n"
}

test "a request can be postponed to its own last day, however its entry is spelled" {
  long = handwritten.replace("02-02", "02-08")
  contents = each(long, long.replace("2027-02", `2027\u002d02`), long.replace("last", `l\u0061st`))
  moved = days("2027-02-08", "2027-02-15")
  expect parse(edited(contents, :postpone(1, moved))).waiting[1] == moved
}

test "a file only gets a waiting list once she submits" {
  expect not edited(account_json, :remove(:approved, 0)).contains("waiting")

  request = days("2027-02-16", "2027-02-18")
  expect parse(edited(account_json, :submit(request))).waiting == [request]
}

test "a file can be changed however its editor wrote it" {
  contents = each(
    "\u{feff}{handwritten}",
    handwritten.replace("\n", "\r\n"),
    " \t{handwritten.replace("\n", "")}\n\n",
    handwritten.replace("waiting", `w\u0061iting`),
  )

  expect parse(edited(contents, :approve(1))) == parse(edited(handwritten, :approve(1)))
}

test "after any changes, the file opens as the changed account" (steps: List<(u8, u8, Leave)>) {
  var contents: Text = each(account_json, handwritten), account = parse(contents)
  for (kind, at, leave) in steps.first_items(12) {
    change: Change = match kind % 5 {
      0 => :submit(leave)
      1 => :approve(at % 3)
      2 => :remove(:waiting, at % 3)
      3 => :remove(:approved, at % 3)
      else => {
        moved = account.waiting.get(at % 3)?.weeks_later(1) else continue
        :postpone(at % 3, moved)
      }
    }

    if not change.fits(account) { continue }
    (contents, account) = (edited(contents, change), change.made_to(account))
    expect parse(contents) == account
  }
}
