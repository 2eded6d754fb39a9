// The state of the form, and the claims that hold whatever she does to it. Its parts have most of
// what she can do. This module knows nothing about the screen.
part form_dates, form_list, form_saving, form_typing

import time
import ./account { Account }
import ./bookings { Booking, is_true_list }
import ./change { Change, is_made }
import ./leave { Day, Leave, date_of }
import ./listing { Listing }
import ./question { Obstacle, Question, is_fair, is_partly_paid_for }
import ./quote { Quote }
import ./store { Store }
import ./wording

pub type End = first | last

pub type Stage =
  | choosing
  | reviewing
  | submitted
  | listing(Listing)
  | postponed(replaced: Leave, replacement: Quote)

pub type Form {
  pub readonly quote: Quote,
  pub readonly stage: Stage = :choosing,
  pub readonly editing: End = :first,
  pub readonly top_month: Size,    // the first row of the forecast that's shown
  pub readonly typed: Text = "",   // the digits of a date that she hasn't entered yet
  pub readonly notice: Text = "",  // why her last key did nothing
}
  // Whatever keys she presses, only a request that wasn't refused is reviewed or submitted.
  claim if @stage is :reviewing | :submitted { @quote.refusal is none }
  claim if @stage is :postponed(_, replacement) { replacement.refusal is none }

  // Her list, and any question about it, are those of her account as it is now.
  claim if @stage is :listing(listing) {
    is_true_list(@quote.account, listing.rows)
      and if listing.question is some(question) { is_fair(question, @quote.account, @quote.today) }
  }

  // Her account only changes when she confirms a change.
  claim every method except [confirm] { identical(@quote.account, old @quote.account) }

  // Nothing else leads to a printed request.
  claim every method except [submit] { @stage is not :submitted or (old @stage) is :submitted }
  claim every method except [confirm] {
    @stage is not :postponed(_, _) or identical(@stage, old @stage)
  }

  // No key changes today's date. A request is only submitted from its review, which ends if the
  // dates change.
  claim every method {
    @quote.today == old @quote.today
      and (@stage is :choosing or @quote.request == old @quote.request)
      and (@stage is not :submitted or (old @stage) is :reviewing | :submitted)
  }

  // A notice is only shown after a key that did nothing.
  claim every method {
    @notice.is_empty()
      or (@stage, @editing, @top_month, @quote.request, @typed.size)
        == old (@stage, @editing, @top_month, @quote.request, @typed.size)
  }

// It opens on next week, from Monday to Friday.
pub fn Form.new(take account: Account, today: Day) -> Form {
  claim identical(result.quote.account, account) and result.quote.today == today

  earliest = max(today, account.as_of)
  monday = earliest + 8 - date_of(earliest).weekday()
  request = if Day.of(monday + 4) is some(friday) {
    Leave { first: monday, last: friday }
  } else {
    Leave { first: earliest, last: earliest }
  }

  quote = Quote.new(account, today, request)
  Form { quote, top_month: month_before_request(quote) }
}

fn month_before_request(quote: Quote) -> Size {
  max(
    date_of(quote.account.as_of)
        .year_month()
        .months_until(date_of(quote.request.first).year_month())
      - 1,
    0,
  )
}

pub fn Form.scroll_forecast(edit self, months: Int) {
  @top_month = (@top_month + months).clamp(0, @quote.forecast.months.size - 1)
  @notice = ""
}

pub fn Form.review(edit self) {
  claim (@stage is :reviewing) == (@quote.refusal is none)

  if @quote.refusal is none {
    (@stage, @notice) = (:reviewing, "")
  } else {
    @notice = "These dates can't be requested."
  }
}

pub fn Form.go_back(edit self) { (@stage, @notice) = (:choosing, "") }
