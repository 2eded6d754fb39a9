// Her list of leave while it's open, and which row of it is chosen.
import ./account { Account }
import ./bookings { Booking }
import ./change { Change }
import ./leave { Day }
import ./question { Question }

// `chosen` is 0 if the list is empty.
pub data Listing { rows: List<Booking>, chosen: Size, question: Question? = none }

// It opens on the first row that isn't over yet, or else on the last.
pub fn Listing.new(account: Account, today: Day) -> Listing {
  rows = bookings.all(account)
  chosen = rows.find_where(row => row.leave.last >= today) else max(rows.size - 1, 0)
  Listing { rows, chosen }
}

// Returns the list for `account`, in which the change has just been made to the row `was_chosen`.
pub fn Listing.after(change: Change, account: Account, was_chosen: Size) -> Listing {
  rows = bookings.all(account)

  // An approved request stays chosen, though it can move among rows that start when it does.
  chosen = if change is :approve(_) {
    rows.find_where(row => row.status is :approved and row.at == account.approved.size - 1)
      else panic("it has just become the last approved vacation")
  } else {
    min(was_chosen, max(rows.size - 1, 0))
  }

  Listing { rows, chosen }
}
