// Her leave account, and its projection through the days to come.
import ./balance { Balance, Policy }
import ./hours { Hours }
import ./leave { Day, Half, Leave, date_of, last_calendar_day }
import ./schedule { DayHours, Schedule }

pub data Account {
  name: Text,
  schedule: Schedule,
  policy: Policy,
  // `opening` is her balance on the morning of `as_of`, so earlier leave is already paid for.
  as_of: Day,
  opening: Balance,
  approved: List<Leave> = [],
  waiting: List<Leave> = [],  // requests that she has sent, which count as if they were approved
} where opening.carryover == 0 or not policy.is_past_expiry(date_of(as_of))

// Her planned leave: her approved vacations and her waiting requests, which count alike.
pub spec fn planned(account: Account) -> [Leave] { account.approved + account.waiting }

// The approved vacations come first, so they're the first to be named.
pub fn Account.planned_leave(self) -> List<Leave> {
  claim result == planned(self)

  @approved + @waiting
}

pub fn Account.is_approved(self, day: Day, half: Half) -> Bool {
  @approved.any(vacation => vacation.includes(day, half))
}

pub fn Account.is_planned(self, day: Day, half: Half) -> Bool {
  claim result == any leave in planned(self) { leave.includes(day, half) }

  @is_approved(day, half) or @waiting.any(sent => sent.includes(day, half))
}

pub fn Account.is_at_work(self, day: Day, half: Half) -> Bool {
  @schedule.hours(day, half) > 0 and not @is_planned(day, half)
}

fn Account.is_off(self, request: Leave?, day: Day, half: Half) -> Bool {
  @is_planned(day, half) or (request is some(leave) and leave.includes(day, half))
}

// Returns the leave that a day takes. A half day is paid for once, however many leaves have it.
pub fn Account.hours_off(self, request: Leave?, day: Day) -> DayHours {
  claim result <= @schedule.hours(day, :morning) + @schedule.hours(day, :afternoon)
  claim if request is some(leave) { result >= @schedule.price_on(leave, day) }
  claim every other in planned(self) { result >= @schedule.price_on(other, day) }

  // A half day is never charged unless some leave takes it.
  claim every half: Half {
    if not (any other in planned(self) { other.includes(day, half) })
        and not (request is some(leave) and leave.includes(day, half)) {
      result
        <= @schedule.hours(day, :morning)
          + @schedule.hours(day, :afternoon)
          - @schedule.hours(day, half)
    }
  }

  claim if (every other in planned(self) { @schedule.price_on(other, day) == 0 }) {
    result == if request is some(leave) { @schedule.price_on(leave, day) } else { 0 }
  }

  // Two leaves that meet at midday are both paid for.
  claim if (every half: Half {
    (any other in planned(self) { other.includes(day, half) })
      or (request is some(leave) and leave.includes(day, half))
  }) {
    result == @schedule.hours(day, :morning) + @schedule.hours(day, :afternoon)
  }

  var total: Hours = 0
  if @is_off(request, day, :morning) { total += @schedule.hours(day, :morning) }
  if @is_off(request, day, :afternoon) { total += @schedule.hours(day, :afternoon) }
  total
}

// Her balance on the morning of a day, if she takes the request and her planned leave.
pub spec fn balance_on(account: Account, request: Leave?, day: Day) -> Balance {
  decreases max(day - account.as_of, 0)

  if day <= account.as_of { return account.opening }
  balance_on(account, request, day - 1)
    .after_spending(account.hours_off(request, day - 1))
    .on_morning_of(account.policy, date_of(day))
}

pub spec fn is_short_on(account: Account, request: Leave?, day: Day) -> Bool {
  account.hours_off(request, day) > balance_on(account, request, day).total()
}

// No day, however far ahead, takes more hours than she has that morning.
pub spec fn is_covered(account: Account, request: Leave?) -> Bool {
  every day in account.as_of..=last_calendar_day { not is_short_on(account, request, day) }
}

// Whatever leave she takes, she has no carryover to spend after its expiry.
pub proof fn expired_hours_are_gone(account: Account, request: Leave?, day: Day) {
  require day >= account.as_of, account.policy.is_past_expiry(date_of(day))
  claim balance_on(account, request, day).carryover == 0
}

// However long she saves, her balance never grows past the cap.
pub proof fn balance_stays_under_cap(account: Account, request: Leave?, day: Day) {
  claim balance_on(account, request, day).total()
    <= max(account.policy.cap, account.opening.total())
  decreases max(day - account.as_of, 0)

  if day > account.as_of { balance_stays_under_cap(account, request, day - 1) }
}

// Days before her balance's date are taken as paid for: with any other waiting requests that have
// the same half days from then on, every balance is the same.
pub proof fn earlier_waiting_days_are_paid_for(
  account: Account,
  other: Account,
  request: Leave?,
  day: Day,
) {
  require identical(other, Account { ..account, waiting: other.waiting })
  require every later in account.as_of..=last_calendar_day {
    every half: Half {
      (any sent in account.waiting { sent.includes(later, half) })
        == any sent in other.waiting { sent.includes(later, half) }
    }
  }

  claim balance_on(other, request, day) == balance_on(account, request, day)
  decreases max(day - account.as_of, 0)

  if day > account.as_of {
    earlier_waiting_days_are_paid_for(account, other, request, day - 1)
  }
}

// A point that a projection has reached, from which it can go on.
pub data Morning { day: Day, balance: Balance }

pub fn Account.first_morning(self) -> Morning { Morning { day: @as_of, balance: @opening } }

pub spec fn is_projected(account: Account, request: Leave?, morning: Morning) -> Bool {
  morning.day >= account.as_of and morning.balance == balance_on(account, request, morning.day)
}

// Projects from `start` to the morning of `end`, but stops at a day that she can't pay for.
pub fn Account.project(self, request: Leave?, start: Morning, end: Day) -> Morning {
  proved require is_projected(self, request, start) and start.day <= end
  claim is_projected(self, request, result) and start.day <= result.day <= end
  claim every day in start.day..result.day { not is_short_on(self, request, day) }
  claim result.day == end or is_short_on(self, request, result.day)

  var balance = start.balance
  for day in start.day..end {
    // The loop computes the same balances that the rules are stated in.
    invariant balance == balance_on(self, request, day)

    hours = @hours_off(request, day)
    if hours > balance.total() { return Morning { day, balance } }
    balance = balance.after_spending(hours).on_morning_of(@policy, date_of(day + 1))
  }

  Morning { day: end, balance }
}

// Returns a day, `from` or later, after which she has no leave planned.
pub fn Account.end_of_plans(self, request: Leave?, from: Day) -> Day {
  claim result >= from and every other in planned(self) { other.last <= result }
  claim if request is some(leave) { leave.last <= result }
  claim result == from
    or result == request?.last
    or any other in planned(self) { other.last == result }

  var end = max(from, request?.last else from)
  for other in @planned_leave() { end = max(end, other.last) }
  end
}

// Returns the morning of the first day from `start` on that she can't pay for.
pub fn Account.first_short_day(self, request: Leave?, start: Morning) -> Morning? {
  proved require is_projected(self, request, start)
  claim match result {
    some(short) => short.day >= start.day
      and is_projected(self, request, short)
      and is_short_on(self, request, short.day)
      and every day in start.day..short.day { not is_short_on(self, request, day) }
    none => every day in start.day..=last_calendar_day { not is_short_on(self, request, day) }
  }

  reached = @project(request, start, @end_of_plans(request, start.day))
  if @hours_off(request, reached.day) > reached.balance.total() { reached } else { none }
}

// Whether her planned leave on this day is more than she has, with the request and without it.
pub spec fn stays_short_on(account: Account, request: Leave, day: Day) -> Bool {
  is_short_on(account, none, day)
    and account.hours_off(none, day) > balance_on(account, request, day).total()
}

// Returns the first day of planned leave that she can't pay for either way, with the larger of her
// two balances. That can be the one with the request, since it makes room under the cap.
pub fn Account.first_day_short_either_way(self, request: Leave) -> Morning? {
  claim match result {
    some(short) => short.day >= @as_of
      and stays_short_on(self, request, short.day)
      and short.balance.total() == max(
        balance_on(self, none, short.day).total(),
        balance_on(self, request, short.day).total(),
      )
      and every day in @as_of..short.day { not stays_short_on(self, request, day) }
    none => every day in @as_of..=last_calendar_day { not stays_short_on(self, request, day) }
  }

  // Usually nothing is short without the request, and one projection is enough to see that.
  if @first_short_day(none, @first_morning()) is none { return none }

  var with_request = @opening, without = @opening
  end = @end_of_plans(none, @as_of)
  for day in @as_of..=end {
    invariant with_request == balance_on(self, request, day)
      and without == balance_on(self, none, day)

    needed = @hours_off(none, day)
    balance = if with_request.total() > without.total() { with_request } else { without }
    if needed > balance.total() { return Morning { day, balance } }
    if day == end { break }

    tomorrow = date_of(day + 1)
    without = without.after_spending(needed).on_morning_of(@policy, tomorrow)
    with_request =
      with_request.after_spending(@hours_off(request, day)).on_morning_of(@policy, tomorrow)
  }

  none
}

// A request changes nothing before it begins.
pub proof fn earlier_days_are_unchanged(account: Account, request: Leave, day: Day) {
  require day <= request.first
  claim balance_on(account, request, day) == balance_on(account, none, day)
  decreases max(day - account.as_of, 0)

  if day > account.as_of { earlier_days_are_unchanged(account, request, day - 1) }
}
