// Whether a request can be submitted, and if not, when it could be.
import ./account {
  Account, Morning, balance_on, earlier_days_are_unchanged, is_covered, is_projected, is_short_on,
  planned, stays_short_on,
}
import ./hours { Hours }
import ./leave { Day, Half, Leave, last_calendar_day }
import ./schedule { takes_hours }

pub type Refusal =
  | too_early(Day)  // the first day that she can ask for
  | no_working_hours
  | overlaps(Leave)            // some planned leave, which is approved or waiting
  | runs_out(Day)              // a day of the request
  | uncovers(Leave, Day)       // some planned leave, and the day on which it would run out
  | already_short(Leave, Day)  // the same, but it runs out even without the request

// Whether to look for a later week. Dates that are past, or that cost nothing, are just a mistake.
pub fn Refusal.may_pass_with_time(self) -> Bool {
  match self {
    :too_early(_) | :no_working_hours => false
    :overlaps(_) | :runs_out(_) | :uncovers(_, _) | :already_short(_, _) => true
  }
}

// Whether two leaves take the same working hours on this day.
fn both_take(account: Account, a: Leave, b: Leave, day: Day) -> Bool {
  (a.includes(day, :morning)
      and b.includes(day, :morning)
      and account.schedule.hours(day, :morning) > 0)
    or (a.includes(day, :afternoon)
      and b.includes(day, :afternoon)
      and account.schedule.hours(day, :afternoon) > 0)
}

spec fn clashes(account: Account, a: Leave, b: Leave) -> Bool {
  any day in a.first..=a.last {
    any half: Half {
      a.includes(day, half) and b.includes(day, half) and account.schedule.hours(day, half) > 0
    }
  }
}

fn has_clash(account: Account, a: Leave, b: Leave) -> Bool {
  claim result == clashes(account, a, b)

  for day in max(a.first, b.first)..min(a.last, b.last) + 1 {
    if both_take(account, a, b, day) { return true }
  }

  false
}

fn overlapped_leave(account: Account, request: Leave) -> Leave? {
  claim (result is none) == every other in planned(account) { not clashes(account, request, other) }
  claim if result is some(other) {
    planned(account).has(other) and clashes(account, request, other)
  }

  for other in account.planned_leave() {
    if has_clash(account, request, other) { return other }
  }

  none
}

// The request isn't too early, and asks for working hours that she doesn't have off yet.
pub spec fn has_valid_dates(account: Account, request: Leave, today: Day) -> Bool {
  request.first >= max(today, account.as_of)
    and takes_hours(account.schedule, request)
    and every other in planned(account) { not clashes(account, request, other) }
}

pub spec fn is_acceptable(account: Account, request: Leave, today: Day) -> Bool {
  has_valid_dates(account, request, today) and is_covered(account, request)
}

// Whether this planned leave takes working hours on `day` that `hours` don't stretch to. The
// morning is paid for first.
pub spec fn goes_unpaid(account: Account, leave: Leave, day: Day, hours: Hours) -> Bool {
  planned(account).has(leave) and any half: Half {
    leave.includes(day, half)
      and account.schedule.hours(day, half) > 0
      and hours
        < if half is :morning {
          account.schedule.hours(day, :morning)
        } else {
          account.hours_off(none, day)
        }
  }
}

// `short` is the first day that she can't pay for, and no planned leave is short either way.
spec fn is_to_blame(account: Account, request: Leave, short: Day) -> Bool {
  short >= account.as_of
    and is_short_on(account, request, short)
    and (every day in account.as_of..short { not is_short_on(account, request, day) })
    and every day in account.as_of..=last_calendar_day { not stays_short_on(account, request, day) }
}

// Whether all that `reason` tells her is true. Only one kind of reason is true of any request.
pub spec fn is_true_reason(account: Account, request: Leave, today: Day, reason: Refusal) -> Bool {
  earliest = max(today, account.as_of)
  match reason {
    :too_early(day) => day == earliest and request.first < earliest
    :no_working_hours => request.first >= earliest and not takes_hours(account.schedule, request)
    :overlaps(other) =>
      request.first >= earliest and planned(account).has(other) and clashes(account, request, other)
    :runs_out(day) => has_valid_dates(account, request, today)
      and is_to_blame(account, request, day)
      and account.schedule.price_on(request, day) > 0
    :uncovers(other, day) => has_valid_dates(account, request, today)
      and is_to_blame(account, request, day)
      and account.schedule.price_on(request, day) == 0
      and goes_unpaid(account, other, day, balance_on(account, request, day).total())
    :already_short(other, short) => has_valid_dates(account, request, today)
      and short >= account.as_of
      and goes_unpaid(account, other, short, balance_on(account, none, short).total())
      and goes_unpaid(account, other, short, balance_on(account, request, short).total())
      and every day in account.as_of..short { not stays_short_on(account, request, day) }
  }
}

// Returns why she can't submit this request, or none if she can.
pub fn refusal(account: Account, request: Leave, today: Day) -> Refusal? {
  claim (result is none) == is_acceptable(account, request, today)
  claim if result is some(reason) { is_true_reason(account, request, today, reason) }

  // The harms that must never happen: she's told of a shortage on a day that she could pay for, or
  // her request is blamed for a day that's short without it.
  claim if result is some(:runs_out(day) | :uncovers(_, day) | :already_short(_, day)) {
    is_short_on(account, request, day)
  }

  claim if result is some(:uncovers(_, day)) { not is_short_on(account, none, day) }

  earliest = max(today, account.as_of)
  if request.first < earliest { return :too_early(earliest) }
  if not account.schedule.has_work_in(request) { return :no_working_hours }
  if overlapped_leave(account, request) is some(other) { return :overlaps(other) }

  short = try account.first_short_day(request, account.first_morning())
  explain_shortage(account, request, short)
}

fn explain_shortage(account: Account, request: Leave, short: Morning) -> Refusal {
  proved require is_projected(account, request, short) and is_short_on(account, request, short.day)

  if account.first_day_short_either_way(request) is some(anyway) {
    return :already_short(unpaid_leave(account, anyway), anyway.day)
  }

  if account.schedule.price_on(request, short.day) > 0 { return :runs_out(short.day) }
  :uncovers(unpaid_leave(account, short), short.day)
}

// One leave can end at midday as another begins, so it matters which half she can't pay for.
fn unpaid_leave(account: Account, short: Morning) -> Leave {
  proved require account.hours_off(none, short.day) > short.balance.total()
  claim goes_unpaid(account, result, short.day, short.balance.total())
  claim never panics

  is_morning_short = account.is_planned(short.day, :morning)
    and account.schedule.hours(short.day, :morning) > short.balance.total()
  half: Half = if is_morning_short { :morning } else { :afternoon }
  account.planned_leave().first_where(leave => leave.includes(short.day, half))
    else panic("a day is only short if some leave takes hours from it")
}

// The harm that must never happen: with a request that wasn't refused, she comes to a day of an
// approved vacation, a waiting request or this one, and doesn't have the hours for it.
pub proof fn no_leave_is_left_unpaid(account: Account, request: Leave, today: Day, day: Day) {
  require refusal(account, request, today) is none, day >= account.as_of
  claim every other in account.approved + account.waiting {
    account.schedule.price_on(other, day) <= balance_on(account, request, day).total()
  }

  claim account.schedule.price_on(request, day) <= balance_on(account, request, day).total()
}

// The harm that must never happen: a request that wasn't refused asks again for working hours that
// she has been given, or is waiting for.
pub proof fn no_hour_is_promised_twice(
  account: Account,
  request: Leave,
  today: Day,
  day: Day,
  half: Half,
) {
  require refusal(account, request, today) is none
  require request.includes(day, half), account.schedule.hours(day, half) > 0
  claim every other in account.approved + account.waiting { not other.includes(day, half) }
}

// Some breaks are never covered, so the search for a later week stops after five years.
pub const weeks_searched = 260

pub spec fn fits_later(account: Account, request: Leave, today: Day, weeks: u16) -> Bool {
  request.weeks_later(weeks) is some(moved) and is_acceptable(account, moved, today)
}

// Returns the fewest weeks by which she can put off the break and have it accepted.
pub fn weeks_to_wait(account: Account, request: Leave, today: Day) -> u16? {
  require request.first >= max(today, account.as_of)
  claim match result {
    some(found) => 1 <= found <= 260
      and fits_later(account, request, today, found)
      and every weeks in 1..found { not fits_later(account, request, today, weeks) }
    none => every weeks: u16 {
      if 1 <= weeks <= 260 { not fits_later(account, request, today, weeks) }
    }
  }

  // The days before the request are the same for every week, so they're projected only once.
  start = account.project(none, account.first_morning(), request.first)
  for weeks in u16(1)..weeks_searched + 1 {
    moved = request.weeks_later(weeks) else continue
    if is_covered_from(account, moved, start)
        and account.schedule.has_work_in(moved)
        and overlapped_leave(account, moved) is none {
      return weeks
    }
  }

  none
}

// `start` is a morning that she reaches without the request, and without running short.
fn is_covered_from(account: Account, request: Leave, start: Morning) -> Bool {
  proved require is_projected(account, none, start) and start.day <= request.first
  proved require every day in account.as_of..start.day { not is_short_on(account, none, day) }
  claim result == is_covered(account, request)

  proof earlier_days_are_unchanged(account, request, start.day)

  account.first_short_day(request, start) is none
}
