// The changes that she can make to her approved and waiting leave.
import ./account { Account, balance_on, is_covered, is_short_on, planned }
import ./decision { is_acceptable }
import ./leave { Day, Half, Leave, Status }

// `at` is a position in one of her two lists, since the same dates can be there more than once.
pub type Change =
  | submit(Leave)
  | approve(at: Size)
  | remove(status: Status, at: Size)
  | postpone(at: Size, moved: Leave)

// Whether the entry that it's about is there, and any new dates are that entry's, a week later.
pub fn Change.fits(self, account: Account) -> Bool {
  match self {
    :submit(_) => true
    :approve(at) | :remove(:waiting, at) => at < account.waiting.size
    :remove(:approved, at) => at < account.approved.size
    :postpone(at, moved) =>
      at < account.waiting.size and account.waiting[at].weeks_later(1) == moved
  }
}

spec fn without(list: [Leave], at: Int) -> [Leave] {
  if 0 <= at < list.size { list[..at] + list[at + 1..] } else { list }
}

// One entry is added, moved, removed or given new dates, and all else stays as it was.
pub spec fn is_made(change: Change, before: Account, after: Account) -> Bool {
  change.fits(before)
    and identical(after, Account { ..before, approved: after.approved, waiting: after.waiting })
    and match change {
      :submit(request) =>
        after.approved == before.approved and after.waiting == before.waiting + [request]
      :approve(at) => after.approved == before.approved + [before.waiting[at]]
        and after.waiting == without(before.waiting, at)
      :remove(:waiting, at) =>
        after.approved == before.approved and after.waiting == without(before.waiting, at)
      :remove(:approved, at) =>
        after.approved == without(before.approved, at) and after.waiting == before.waiting
      :postpone(at, moved) => after.approved == before.approved
        and after.waiting == before.waiting[..at] + [moved] + before.waiting[at + 1..]
    }
}

pub fn Change.made_to(self, account: Account) -> Account {
  require @fits(account)
  claim is_made(self, account, result)

  var after = copy account
  match self {
    :submit(request) => after.waiting.push(request)
    :approve(at) => after.approved.push(after.waiting.remove(at))
    :remove(:waiting, at) => _ = after.waiting.remove(at)
    :remove(:approved, at) => _ = after.approved.remove(at)
    :postpone(at, moved) => after.waiting[at] = moved
  }

  after
}

// Recording an approval changes no balance, with any request or with none.
pub proof fn approval_keeps_balances(
  before: Account,
  at: Size,
  after: Account,
  request: Leave?,
  day: Day,
) {
  require is_made(:approve(at), before, after)
  claim after.hours_off(request, day) == before.hours_off(request, day)
  claim balance_on(after, request, day) == balance_on(before, request, day)
  decreases max(day - before.as_of, 0)

  if day > before.as_of { approval_keeps_balances(before, at, after, request, day - 1) }
}

// Nor does it change whether any request is accepted, and so which later week is suggested.
pub proof fn approval_keeps_decisions(
  before: Account,
  at: Size,
  after: Account,
  request: Leave,
  today: Day,
) {
  require is_made(:approve(at), before, after)
  claim is_acceptable(after, request, today) == is_acceptable(before, request, today)

  prove every day: Day {
    is_short_on(after, request, day) == is_short_on(before, request, day)
  } by {
    approval_keeps_balances(before, at, after, request, day)
  }
}

// A postponed request is paid for as a new one would be in `rest`, which hasn't got its old dates.
pub proof fn old_dates_hold_no_hours(
  before: Account,
  at: Size,
  moved: Leave,
  after: Account,
  rest: Account,
  day: Day,
) {
  require is_made(:postpone(at, moved), before, after), is_made(:remove(:waiting, at), before, rest)
  claim after.hours_off(none, day) == rest.hours_off(moved, day)
  claim balance_on(after, none, day) == balance_on(rest, moved, day)
  decreases max(day - before.as_of, 0)

  if day > before.as_of {
    old_dates_hold_no_hours(before, at, moved, after, rest, day - 1)
  }
}

// The harms that must never happen: once the new dates are accepted and saved, some day takes more
// or less than they and her other leave cost, or she doesn't have the hours for it.
pub proof fn postponed_leave_is_paid_once(
  before: Account,
  at: Size,
  moved: Leave,
  after: Account,
  rest: Account,
  today: Day,
  day: Day,
) {
  require is_made(:postpone(at, moved), before, after), is_made(:remove(:waiting, at), before, rest)
  require is_acceptable(rest, moved, today), day >= before.as_of
  claim after.hours_off(none, day)
    == rest.hours_off(none, day) + after.schedule.price_on(moved, day)
  claim not is_short_on(after, none, day)

  old_dates_hold_no_hours(before, at, moved, after, rest, day)
}
