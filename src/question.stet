// Which rows of her list can be approved, removed or postponed, and what she's asked first.
import ./account { Account }
import ./bookings { Booking, is_true_booking }
import ./change { Change, is_made }
import ./decision { Refusal }
import ./hours { Hours }
import ./leave { Day, Leave }
import ./quote { Quote }
import ./schedule { price_before }

pub data Question { row: Booking, action: Action }

pub type Action =
  | approve
  | remove(Warnings)
  | postpone(replacement: Quote)  // the request that's printed if she goes ahead

// What she has to know before she removes a row.
pub data Warnings {
  paid_for: Hours,  // its hours before her balance's date, which aren't given back
  passed: Hours,    // its other hours before today, which are
  left_short: Booking?,
}

// Why a row can't be changed as she asked.
pub type Obstacle =
  | approved_already
  | began_before_today
  | starts_before_balance
  | not_waiting
  | partly_paid_for(Hours)
  | end_of_calendar
  | new_dates_refused(Quote, Refusal)

// Her balance has paid for the working hours before its date, and no change gives those back.
pub spec fn is_partly_paid_for(account: Account, leave: Leave) -> Bool {
  any day in leave.first..account.as_of { account.schedule.price_on(leave, day) > 0 }
}

// Each of the leave's working hours before her balance's date or today is counted, just once.
spec fn has_past_hours(warnings: Warnings, leave: Leave, account: Account, today: Day) -> Bool {
  end = leave.last + 1
  warnings.paid_for.units == price_before(account.schedule, leave, min(account.as_of, end))
    and warnings.paid_for.units + warnings.passed.units
      == price_before(account.schedule, leave, min(max(account.as_of, today), end))
}

// It never offers to cancel a vacation that has begun. New dates are a request that's accepted,
// along with all her other leave, and only replace dates that her balance hasn't paid for.
pub spec fn is_fair(question: Question, account: Account, today: Day) -> Bool {
  row = question.row
  is_true_booking(account, row) and match question.action {
    :approve => row.status is :waiting
    :remove(warnings) => (row.status is :waiting or row.leave.first >= max(today, account.as_of))
      and has_past_hours(warnings, row.leave, account, today)
    :postpone(replacement) => row.status is :waiting
      and not is_partly_paid_for(account, row.leave)
      and is_made(:remove(:waiting, row.at), account, replacement.account)
      and replacement.today == today
      and replacement.refusal is none
  }
}

pub fn Question.to_approve(row: Booking) -> Question {
  if row.status is :approved { fail Obstacle.approved_already }
  Question { row, action: :approve }
}

pub fn Question.to_remove(row: Booking, account: Account, today: Day) -> Question {
  proved require is_true_booking(account, row)
  claim if succeeds { is_fair(result, account, today) }

  if row.status is :approved {
    if row.leave.first < today { fail Obstacle.began_before_today }
    if row.leave.first < account.as_of { fail Obstacle.starts_before_balance }
  }

  without_row = Change.remove(row.status, row.at).made_to(account)
  left_short = bookings.first_left_short(account, without_row)
  paid_for = account.schedule.price_until(row.leave, account.as_of)
  passed = account.schedule.price_until(row.leave, max(account.as_of, today)) - paid_for
  Question { row, action: :remove(Warnings { paid_for, passed, left_short }) }
}

// The new dates are a request like any other, made as if she had first removed the old ones.
pub fn Question.to_postpone(row: Booking, account: Account, today: Day) -> Question {
  proved require is_true_booking(account, row)
  claim if succeeds { is_fair(result, account, today) }

  if row.status is :approved { fail Obstacle.not_waiting }

  paid_for = account.schedule.price_until(row.leave, account.as_of)
  if paid_for > 0 { fail Obstacle.partly_paid_for(paid_for) }

  moved = row.leave.weeks_later(1) else fail Obstacle.end_of_calendar
  without_row = Change.remove(:waiting, row.at).made_to(account)
  replacement = Quote.new(without_row, today, moved)
  if replacement.refusal is some(reason) { fail Obstacle.new_dates_refused(replacement, reason) }
  Question { row, action: :postpone(replacement) }
}

// Returns what's saved if she says yes.
pub fn Question.change(self) -> Change {
  // It's the change that she's asked about, to the row that's named, with the dates that are shown.
  claim match result {
    :submit(_) => false
    :approve(at) => @action is :approve and at == @row.at
    :remove(status, at) => @action is :remove(_) and status == @row.status and at == @row.at
    :postpone(at, moved) =>
      @action is :postpone(replacement) and at == @row.at and moved == replacement.request
  }

  match @action {
    :approve => :approve(@row.at)
    :remove(_) => :remove(@row.status, @row.at)
    :postpone(replacement) => :postpone(@row.at, replacement.request)
  }
}
