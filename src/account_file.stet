// The JSON file that describes her account. She writes it by hand, so it's read strictly: a
// misspelled "approved" mustn't make her vacations disappear.
import json { Json, RawJson }
import time
import ./account { Account }
import ./balance { Balance, Policy }
import ./change { Change }
import ./hours { Amount }
import ./leave { Leave, Status, date_of }
import ./schedule { Schedule, Workday }

// Names are printed on her terminal.
type Name = Text
  where not it.char_list().any(char => char.is_unsafe_to_print()), "has a control character"

type MonthAndDay = Text
  where in_leap_year(it) is not none, "must be a month and a day, such as 03-31"

data File {
  name: Name,
  schedule: Week,
  policy: PolicyEntry,
  balance: BalanceEntry,
  approved: List<LeaveEntry>,
  waiting: List<LeaveEntry> = [],
  holidays: Map<time.Date, Name>,
}

data Week {
  monday: Workday = Workday {},
  tuesday: Workday = Workday {},
  wednesday: Workday = Workday {},
  thursday: Workday = Workday {},
  friday: Workday = Workday {},
  saturday: Workday = Workday {},
  sunday: Workday = Workday {},
}

data PolicyEntry { monthly_hours: Amount, cap: Amount, carryover_expires: MonthAndDay }
data BalanceEntry { as_of: time.Date, this_year: Amount, carryover: Amount = 0 }

data LeaveEntry {
  first: time.Date,
  last: time.Date,
  starts_at_midday: Bool = false,
  ends_at_midday: Bool = false,
}
  where first < last or (first == last and not (starts_at_midday and ends_at_midday)),
    "must end after it starts"

File is Json { is_saved = true }
LeaveEntry is Json

pub data Invalid { message: LogLine }

fn in_leap_year(month_and_day: Str) -> time.Date? { time.Date.parse("2000-{month_and_day}") }

pub fn parse(contents: [u8]) -> Account {
  file = json.decode_strict<File>(contents) catch e { fail Invalid { message: "{e}" } }
  policy = file.policy.to_policy()
  if file.balance.carryover > 0 and policy.is_past_expiry(file.balance.as_of) {
    fail Invalid {
      message: "the balance has carryover, but that expired before {file.balance.as_of}",
    }
  }

  var schedule = Schedule { week: file.schedule.to_workdays() }
  for date, name in file.holidays { schedule.holidays[date.day_number()] = name }

  Account {
    name: file.name,
    schedule,
    policy,
    as_of: file.balance.as_of.day_number(),
    opening: Balance { carryover: file.balance.carryover, current: file.balance.this_year },
    approved: file.approved.map(entry => entry.to_leave()),
    waiting: file.waiting.map(entry => entry.to_leave()),
  }
}

fn Week.to_workdays(self) -> [Workday; 7] {
  [@monday, @tuesday, @wednesday, @thursday, @friday, @saturday, @sunday]
}

fn PolicyEntry.to_policy(self) -> Policy {
  expiry = in_leap_year(@carryover_expires) else panic("its type has checked it")
  Policy {
    monthly_hours: @monthly_hours,
    cap: @cap,
    expiry_month: expiry.month,
    expiry_day: expiry.day,
  }
}

fn LeaveEntry.to_leave(self) -> Leave {
  Leave {
    first: @first.day_number(),
    last: @last.day_number(),
    starts_at_midday: @starts_at_midday,
    ends_at_midday: @ends_at_midday,
  }
}

// Returns the entry for this leave in either of the file's lists.
fn entry_for(leave: Leave) -> Text {
  json.encode(LeaveEntry {
    first: date_of(leave.first),
    last: date_of(leave.last),
    starts_at_midday: leave.starts_at_midday,
    ends_at_midday: leave.ends_at_midday,
  })
}

// The fields of the file or of an entry, in her order, each as she wrote it.
type Fields = Map<Text, RawJson>

// Returns the file with this change made. Only the lists that it touches are laid out afresh.
pub fn edited(contents: [u8], change: Change) -> Text {
  var fields = json.decode<Fields>(contents)
  match change {
    :submit(request) => add_entry(edit fields, :waiting, entry_for(request))
    :approve(at) => {
      entry = remove_entry(edit fields, :waiting, at)
      add_entry(edit fields, :approved, entry)
    }
    :remove(status, at) => _ = remove_entry(edit fields, status, at)
    :postpone(at, moved) => {
      var entries = entries_of(fields, :waiting)
      entries[at] = with_later_dates(entries[at], moved)
      set_entries(edit fields, :waiting, entries)
    }
  }

  lines = fields.map((name, value) => "  {json.quote(name)}: {value.text()}")
  "\{\n{lines.join(",\n")}\n}\n"
}

// The rest of the entry stays as she wrote it. The last day is replaced first, since the new first
// day can be the old last one.
fn with_later_dates(entry: Str, moved: Leave) -> Text {
  written = json.decode<Fields>(entry)
  entry
    .replace(written["last"].text(), json.encode(date_of(moved.last)))
    .replace(written["first"].text(), json.encode(date_of(moved.first)))
}

fn add_entry(edit fields: Fields, list: Status, entry: Str) {
  var entries = entries_of(fields, list)
  entries.push(entry)
  set_entries(edit fields, list, entries)
}

fn remove_entry(edit fields: Fields, list: Status, at: Size) -> Text {
  var entries = entries_of(fields, list)
  entry = entries.remove(at)
  set_entries(edit fields, list, entries)
  entry
}

fn entries_of(fields: Fields, list: Status) -> List<Text> {
  written = fields.get(list.name) else return []
  written.decode<List<RawJson>>().map(entry => copy entry.text())
}

fn set_entries(edit fields: Fields, list: Status, entries: [Text]) {
  text = if entries.is_empty() { "[]" } else { "[\n    {entries.join(",\n    ")}\n  ]" }
  fields[list.name] = json.decode<RawJson>(text)
}
