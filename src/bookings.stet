// Her list of all her approved and waiting leave. It knows nothing of the dates on the form.
import ./account { Account, balance_on, planned }
import ./decision { goes_unpaid }
import ./hours { Hours }
import ./leave { Day, Leave, Status, date_of }

pub data Booking {
  leave: Leave,
  status: Status,
  at: Size,  // its position in the list for its status
  price: Hours,
  is_short: Bool,
}

pub spec fn has_unpaid_hours(account: Account, leave: Leave) -> Bool {
  any day in max(leave.first, account.as_of)..=leave.last {
    goes_unpaid(account, leave, day, balance_on(account, none, day).total())
  }
}

spec fn list_for(account: Account, status: Status) -> [Leave] {
  if status is :approved { account.approved } else { account.waiting }
}

pub spec fn is_true_booking(account: Account, row: Booking) -> Bool {
  list_for(account, row.status).get(row.at) == row.leave
    and row.price == account.schedule.price(row.leave)
    and row.is_short == has_unpaid_hours(account, row.leave)
}

spec fn start_of(leave: Leave) -> Int {
  2 * leave.first + if leave.starts_at_midday { 1 } else { 0 }
}

// There's one row for each entry in her file, and they're in order of their first half days.
pub spec fn is_true_list(account: Account, rows: [Booking]) -> Bool {
  rows.size == account.approved.size + account.waiting.size
    and (every row in rows { is_true_booking(account, row) })
    and (every at in 0..account.approved.size {
      any row in rows { row.status is :approved and row.at == at }
    })
    and (every at in 0..account.waiting.size {
      any row in rows { row.status is :waiting and row.at == at }
    })
    and every i in 0..rows.size {
      every j in i..rows.size { start_of(rows[i].leave) <= start_of(rows[j].leave) }
    }
}

// Returns them earliest first. In a tie, approved leave comes first, and then the file's order.
pub fn all(account: Account) -> List<Booking> {
  claim is_true_list(account, result)

  balances = morning_balances(account)
  var rows = rows_for(account, balances, :approved) + rows_for(account, balances, :waiting)
  rows.sort_by(row => (row.leave.first, row.leave.starts_at_midday))
  rows
}

spec fn is_left_short(before: Account, after: Account, leave: Leave) -> Bool {
  not has_unpaid_hours(before, leave) and has_unpaid_hours(after, leave)
}

// Returns the earliest leave that's covered before some other is removed, and is short afterward.
pub fn first_left_short(before: Account, after: Account) -> Booking? {
  proved require every leave in planned(after) { planned(before).has(leave) }
  claim if result is some(row) {
    is_true_booking(after, row) and is_left_short(before, after, row.leave)
  }

  claim every leave in planned(after) {
    if is_left_short(before, after, leave) {
      result is some(row) and start_of(row.leave) <= start_of(leave)
    }
  }

  balances = morning_balances(before)
  rows = all(after)
  prove every leave in planned(after) {
    any row in rows { row.leave == leave }
  }

  for at, row in rows {
    invariant every earlier in rows[..at] { not is_left_short(before, after, earlier.leave) }

    if row.is_short and not is_ever_unpaid(before, balances, row.leave) { return row }
  }

  none
}

spec fn has_each_morning(account: Account, balances: [Hours]) -> Bool {
  balances.size == account.end_of_plans(none, account.as_of) - account.as_of + 1
    and every at, hours in balances {
      hours == balance_on(account, none, account.as_of + at).total()
    }
}

// Returns her hours on each morning, from that of her balance to the end of her plans.
fn morning_balances(account: Account) -> List<Hours> {
  claim has_each_morning(account, result)

  var balance = account.opening, balances: List<Hours> = [balance.total()]
  for day in account.as_of..account.end_of_plans(none, account.as_of) {
    invariant balance == balance_on(account, none, day)

    balance = balance.after_spending(account.hours_off(none, day))
      .on_morning_of(account.policy, date_of(day + 1))
    balances.push(balance.total())
  }

  balances
}

fn rows_for(account: Account, balances: [Hours], status: Status) -> List<Booking> {
  proved require has_each_morning(account, balances)
  claim result.size == list_for(account, status).size
  claim every at, row in result {
    row.status == status and row.at == at and is_true_booking(account, row)
  }

  var rows = List<Booking>()
  for at, leave in if status is :approved { account.approved } else { account.waiting } {
    is_short = is_ever_unpaid(account, balances, leave)
    rows.push(Booking { leave, status, at, price: account.schedule.price(leave), is_short })
  }

  rows
}

fn is_ever_unpaid(account: Account, balances: [Hours], leave: Leave) -> Bool {
  proved require has_each_morning(account, balances) and planned(account).has(leave)
  claim result == has_unpaid_hours(account, leave)

  for day in max(leave.first, account.as_of)..leave.last + 1 {
    if is_unpaid_on(account, leave, day, balances[day - account.as_of]) { return true }
  }

  false
}

// The morning is paid for first, so the afternoon needs enough for all of the day's leave.
fn is_unpaid_on(account: Account, leave: Leave, day: Day, hours: Hours) -> Bool {
  proved require planned(account).has(leave) and hours >= 0
  claim result == goes_unpaid(account, leave, day, hours)

  (leave.includes(day, :morning) and account.schedule.hours(day, :morning) > hours)
    or (leave.includes(day, :afternoon)
      and account.schedule.hours(day, :afternoon) > 0
      and account.hours_off(none, day) > hours)
}
