// The hours that she holds, and the three things that change them: leave, earnings and expiry.
import time
import ./hours { Amount, Hours }

pub data Policy {
  monthly_hours: Amount,
  cap: Amount,
  // Each year's carryover can be used up to and including this day.
  expiry_month: time.Month,
  expiry_day: time.Day,
}

pub data Balance {
  carryover: Amount = 0,  // last year's remainder
  current: Amount = 0,    // earned this year
}

pub fn Policy.is_past_expiry(self, date: time.Date) -> Bool {
  claim result == ((date.month, date.day) > (@expiry_month, @expiry_day))

  date.month > @expiry_month or (date.month == @expiry_month and date.day > @expiry_day)
}

pub fn Balance.total(self) -> Hours { @carryover + @current }

// Returns what's left after paying for some leave. If there isn't enough, nothing is left.
pub fn Balance.after_spending(self, hours: Hours) -> Balance {
  require hours >= 0
  claim result.total() == max(@total() - hours, 0)

  // This year's hours are only touched once the carryover is gone.
  claim result.current == @current or result.carryover == 0
  claim result.current <= @current and result.carryover <= @carryover

  from_carryover = min(hours, @carryover)
  from_current = min(hours - from_carryover, @current)
  Balance { carryover: @carryover - from_carryover, current: @current - from_current }
}

// Returns what's left of yesterday's balance as `date` begins.
pub fn Balance.after_expiry(self, policy: Policy, date: time.Date) -> Balance {
  // Carryover lasts until its expiry, and never into a second year.
  claim if date.month == 1 and date.day == 1 {
    result.carryover == @current and result.current == 0
  } else {
    result.current == @current
      and result.carryover == if policy.is_past_expiry(date) { 0 } else { @carryover }
  }

  if date.month == 1 and date.day == 1 { return Balance { carryover: @current } }
  if policy.is_past_expiry(date) { return Balance { current: @current } }
  self
}

pub fn Policy.earnings_on(self, date: time.Date) -> Amount {
  if date.day == 1 { @monthly_hours } else { 0 }
}

// Adds the earnings that are due on `date`, as far as the cap allows.
pub fn Balance.after_earning(self, policy: Policy, date: time.Date) -> Balance {
  // The cap stops earnings, but takes nothing from a balance that's already above it.
  claim result.total()
    == if date.day == 1 {
      max(@total(), min(@total() + policy.monthly_hours, policy.cap))
    } else {
      @total()
    }

  claim result.carryover == @carryover

  room = max(policy.cap - @total(), 0)
  Balance { ..self, current: @current + min(policy.earnings_on(date), room) }
}

// Returns what yesterday's closing balance has become by the morning of `date`.
pub fn Balance.on_morning_of(self, policy: Policy, date: time.Date) -> Balance {
  spec is_new_year = date.month == 1 and date.day == 1
  spec has_expired = is_new_year or policy.is_past_expiry(date)

  // The hours of 1 January belong to the new year, so they never become its carryover.
  claim result.carryover
    == if is_new_year { @current } else if has_expired { 0 } else { @carryover }

  // Expiry comes first, so hours that have just expired don't count toward the cap.
  spec kept = @current + if has_expired { 0 } else { @carryover }
  claim result.carryover + result.current
    == if date.day == 1 { max(kept, min(kept + policy.monthly_hours, policy.cap)) } else { kept }

  // The harm that must never happen: she wakes up without some hours that were still good.
  claim result.total() >= if has_expired { @current } else { @total() }

  @after_expiry(policy, date).after_earning(policy, date)
}
