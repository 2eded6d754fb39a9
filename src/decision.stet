// Whether a request can be submitted.
import ./account { Account, balance_on, is_covered }
import ./leave { Day, Leave }
import ./schedule { takes_hours }

pub type Refusal =
  | too_early(Day)  // the first day that she can ask for
  | no_working_hours
  | overlaps(Leave)            // an approved vacation
  | runs_out(Day)              // a day of the request
  | uncovers(Leave, Day)       // an approved vacation, and the day on which it would run out
  | already_short(Leave, Day)  // the same, but it runs out even without the request

// Whether two leaves take the same working hours on this day.
fn both_take(account: Account, a: Leave, b: Leave, day: Day) -> Bool {
  (a.includes(day, :morning)
      and b.includes(day, :morning)
      and account.schedule.hours(day, :morning) > 0)
    or (a.includes(day, :afternoon)
      and b.includes(day, :afternoon)
      and account.schedule.hours(day, :afternoon) > 0)
}

spec fn clashes(account: Account, a: Leave, b: Leave) -> Bool {
  any day in a.first..=a.last { both_take(account, a, b, day) }
}

fn has_clash(account: Account, a: Leave, b: Leave) -> Bool {
  claim result == clashes(account, a, b)

  for day in max(a.first, b.first)..min(a.last, b.last) + 1 {
    if both_take(account, a, b, day) { return true }
  }

  false
}

fn overlapped_vacation(account: Account, request: Leave) -> Leave? {
  claim (result is none)
    == every vacation in account.approved { not clashes(account, request, vacation) }

  for vacation in account.approved {
    if has_clash(account, request, vacation) { return vacation }
  }

  none
}

// A request asks for working hours that she doesn't have off yet, and everything is covered with
// it.
pub spec fn is_acceptable(account: Account, request: Leave, today: Day) -> Bool {
  request.first >= max(today, account.as_of)
    and takes_hours(account.schedule, request)
    and (every vacation in account.approved { not clashes(account, request, vacation) })
    and is_covered(account, request)
}

// Returns why she can't submit this request, or none if she can.
pub fn refusal(account: Account, request: Leave, today: Day) -> Refusal? {
  claim (result is none) == is_acceptable(account, request, today)

  earliest = max(today, account.as_of)
  if request.first < earliest { return :too_early(earliest) }
  if not account.schedule.has_work_in(request) { return :no_working_hours }
  if overlapped_vacation(account, request) is some(vacation) { return :overlaps(vacation) }

  short = try account.first_short_day(request, account.first_morning())
  explain_shortage(account, request, short)
}

fn explain_shortage(account: Account, request: Leave, short: Day) -> Refusal {
  if account.first_short_day(none, account.first_morning()) is some(day) {
    return :already_short(vacation_on(account, day), day)
  }

  if account.schedule.price_on(request, short) > 0 { return :runs_out(short) }
  :uncovers(vacation_on(account, short), short)
}

fn vacation_on(account: Account, day: Day) -> Leave {
  account.approved.first_where(vacation => account.schedule.price_on(vacation, day) > 0)
    else panic("a day is only short if some leave takes hours from it")
}

// The harm that must never happen: with a request that wasn't refused, she comes to a day of an
// approved vacation, or of the request, and doesn't have the hours for it.
pub proof fn no_vacation_is_left_unpaid(account: Account, request: Leave, today: Day, day: Day) {
  require refusal(account, request, today) is none, day >= account.as_of
  claim every vacation in account.approved {
    account.schedule.price_on(vacation, day) <= balance_on(account, request, day).total()
  }

  claim account.schedule.price_on(request, day) <= balance_on(account, request, day).total()
}
