// What the tests of several modules share.
import system { FakeDisk }
import time
import ./account { Account }
import ./account_file
import ./balance { Balance, Policy }
import ./change { Change }
import ./hours { Amount }
import ./leave { Day, Leave }
import ./schedule { Schedule, Workday }
import ./store { Store }

pub fn day(text: Str) -> Day {
  (time.Date.parse(text) else panic("that's a date")).day_number()
}

pub fn days(first: Str, last: Str) -> Leave { Leave { first: day(first), last: day(last) } }

// Eight hours from Monday to Thursday, and four on Friday morning. Monday 15 February 2027 is a
// holiday.
pub fn usual_schedule() -> Schedule {
  full = Workday { morning: 4, afternoon: 4 }
  Schedule {
    week: [full, full, full, full, Workday { morning: 4 }, Workday {}, Workday {}],
    holidays: Map.of_pairs([(day("2027-02-15"), "Presidents' Day")]),
  }
}

// An account as of 1 January 2027. It earns 10 hours a month up to 100, and its carryover expires
// after 31 March.
pub fn account_with(
  carryover: Amount,
  current: Amount,
  take approved: List<Leave> = [],
) -> Account {
  Account {
    name: "Maya",
    schedule: usual_schedule(),
    policy: Policy { monthly_hours: 10, cap: 100, expiry_month: 3, expiry_day: 31 },
    as_of: day("2027-01-01"),
    opening: Balance { carryover, current },
    approved,
  }
}

// An account whose one vacation needs most of the hours that she'll have by then.
pub fn with_may_vacation() -> Account { account_with(24, 10, [days("2027-05-24", "2027-06-01")]) }

pub const example_json: [u8] = embed "../examples/maya.json"

pub fn example_account() -> Account { account_file.parse(example_json) }

pub fn with_waiting(take waiting: List<Leave>) -> Account {
  Account { ..example_account(), waiting }
}

pub fn with_february_waiting() -> Account { with_waiting([days("2027-02-16", "2027-02-18")]) }

// The example account with this balance, no carryover, nothing approved and one waiting request.
pub fn with_balance(hours: Amount, as_of: Str, request: Leave) -> Account {
  Account {
    ..with_waiting([request]),
    as_of: day(as_of),
    opening: Balance { current: hours },
    approved: [],
  }
}

// She's at the cap, and only earns in February and March if she takes leave in January.
pub fn at_the_cap() -> Account {
  var account = account_with(40, 0, [days("2027-04-05", "2027-04-07")])
  account.policy.cap = 40
  account.waiting.push(days("2027-01-11", "2027-01-15"))
  account
}

// The file for `account_with(24, 10)`, with a vacation from midday on 24 May to 28 May.
pub const account_json = `
  {
    "name": "Maya",
    "schedule": {
      "monday": {"morning": 4, "afternoon": 4}, "tuesday": {"morning": 4, "afternoon": 4},
      "wednesday": {"morning": 4, "afternoon": 4}, "thursday": {"morning": 4, "afternoon": 4},
      "friday": {"morning": 4}
    },
    "policy": {"monthly_hours": 10, "cap": 100, "carryover_expires": "03-31"},
    "balance": {"as_of": "2027-01-01", "this_year": 10, "carryover": 24},
    "approved": [{"first": "2027-05-24", "last": "2027-05-28", "starts_at_midday": true}],
    "holidays": {"2027-02-15": "Presidents' Day"}
  }
  `

pub fn disk_with_account() -> FakeDisk {
  var disk = FakeDisk.new()
  disk.files["account.json"] = copy account_json.bytes
  disk
}

// Stands in for her file, and takes every change.
pub data FakeStore { changes: List<Change> = [] }

pub FakeStore is Store {
  fn save(edit self, change: Change, _after: Account) -> Store.save {
    @changes.push(change)
    :saved
  }
}
