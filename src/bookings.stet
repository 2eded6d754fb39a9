// Her list of all her approved and waiting leave. It knows nothing of the dates on the form.
import ./account { Account, balance_on }
import ./decision { goes_unpaid }
import ./hours { Hours }
import ./leave { Day, Leave, Status, date_of }

pub data Booking {
  leave: Leave,
  status: Status,
  at: Size,  // its position in the list for its status
  price: Hours,
  is_short: Bool,
}

pub spec fn has_unpaid_hours(account: Account, leave: Leave) -> Bool {
  any day in max(leave.first, account.as_of)..=leave.last {
    goes_unpaid(account, leave, day, balance_on(account, none, day).total())
  }
}

spec fn list_for(account: Account, status: Status) -> [Leave] {
  if status is :approved { account.approved } else { account.waiting }
}

pub spec fn is_true_booking(account: Account, row: Booking) -> Bool {
  list_for(account, row.status).get(row.at) == row.leave
    and row.price == account.schedule.price(row.leave)
    and row.is_short == has_unpaid_hours(account, row.leave)
}

// Returns them earliest first. In a tie, approved leave comes first, and then the file's order.
pub fn all(account: Account) -> List<Booking> {
  claim every row in result { is_true_booking(account, row) }
  claim result.size == account.approved.size + account.waiting.size

  balances = morning_balances(account)
  var rows = List<Booking>()
  for at, leave in account.approved { rows.push(booking(account, balances, leave, :approved, at)) }
  for at, leave in account.waiting { rows.push(booking(account, balances, leave, :waiting, at)) }
  rows.sort_by(row => (row.leave.first, row.leave.starts_at_midday))
  rows
}

// Returns the earliest of her `rows` that's covered now, and is short once her account is `after`.
pub fn first_left_short(rows: [Booking], after: Account) -> Booking? {
  for row in all(after) {
    if row.is_short and rows.any(was => was.leave == row.leave and not was.is_short) { return row }
  }

  none
}

spec fn has_each_morning(account: Account, balances: [Hours]) -> Bool {
  balances.size == account.end_of_plans(none, account.as_of) - account.as_of + 1
    and every at, hours in balances {
      hours == balance_on(account, none, account.as_of + at).total()
    }
}

// Returns her hours on each morning, from that of her balance to the end of her plans.
fn morning_balances(account: Account) -> List<Hours> {
  claim has_each_morning(account, result)

  var balance = account.opening, balances: List<Hours> = [balance.total()]
  for day in account.as_of..account.end_of_plans(none, account.as_of) {
    invariant balance == balance_on(account, none, day)

    balance = balance.after_spending(account.hours_off(none, day))
      .on_morning_of(account.policy, date_of(day + 1))
    balances.push(balance.total())
  }

  balances
}

fn booking(account: Account, balances: [Hours], leave: Leave, status: Status, at: Size) -> Booking {
  proved require has_each_morning(account, balances) and list_for(account, status).get(at) == leave
  claim is_true_booking(account, result)

  is_short = is_ever_unpaid(account, balances, leave)
  Booking { leave, status, at, price: account.schedule.price(leave), is_short }
}

fn is_ever_unpaid(account: Account, balances: [Hours], leave: Leave) -> Bool {
  for day in max(leave.first, account.as_of)..leave.last + 1 {
    if is_unpaid_on(account, leave, day, balances[day - account.as_of]) { return true }
  }

  false
}

// The morning is paid for first, so the afternoon needs enough for all of the day's leave.
fn is_unpaid_on(account: Account, leave: Leave, day: Day, hours: Hours) -> Bool {
  (leave.includes(day, :morning) and account.schedule.hours(day, :morning) > hours)
    or (leave.includes(day, :afternoon)
      and account.schedule.hours(day, :afternoon) > 0
      and account.hours_off(none, day) > hours)
}
