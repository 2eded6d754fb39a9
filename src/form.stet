// The state of the form, and what she can do to it. This module knows nothing about the screen.
import time
import ./account { Account }
import ./bookings { Booking, is_true_list }
import ./change { Change, is_made }
import ./leave { Day, Leave, date_of }
import ./listing { Listing }
import ./question { Obstacle, Question, is_fair, is_partly_paid_for }
import ./quote { Quote }
import ./store { Store }
import ./wording

pub type End = first | last

pub type Stage =
  | choosing
  | reviewing
  | submitted
  | listing(Listing)
  | postponed(replaced: Leave, replacement: Quote)

const date_digits = 8

pub type Form {
  pub readonly quote: Quote,
  pub readonly stage: Stage = :choosing,
  pub readonly editing: End = :first,
  pub readonly top_month: Size,    // the first row of the forecast that's shown
  pub readonly typed: Text = "",   // the digits of a date that she hasn't entered yet
  pub readonly notice: Text = "",  // why her last key did nothing
}
  // Whatever keys she presses, only a request that wasn't refused is reviewed or submitted.
  claim if @stage is :reviewing | :submitted { @quote.refusal is none }
  claim if @stage is :postponed(_, replacement) { replacement.refusal is none }

  // Her list, and any question about it, are those of her account as it is now.
  claim if @stage is :listing(listing) {
    is_true_list(@quote.account, listing.rows)
      and if listing.question is some(question) { is_fair(question, @quote.account, @quote.today) }
  }

  // Her account only changes when she confirms a change.
  claim every method except [confirm] { identical(@quote.account, old @quote.account) }

  // Nothing else leads to a printed request.
  claim every method except [submit] { @stage is not :submitted or (old @stage) is :submitted }
  claim every method except [confirm] {
    @stage is not :postponed(_, _) or identical(@stage, old @stage)
  }

  // No key changes today's date. A request is only submitted from its review, which ends if the
  // dates change.
  claim every method {
    @quote.today == old @quote.today
      and (@stage is :choosing or @quote.request == old @quote.request)
      and (@stage is not :submitted or (old @stage) is :reviewing | :submitted)
  }

  // A notice is only shown after a key that did nothing.
  claim every method {
    @notice.is_empty()
      or (@stage, @editing, @top_month, @quote.request, @typed.size)
        == old (@stage, @editing, @top_month, @quote.request, @typed.size)
  }

// It opens on next week, from Monday to Friday.
pub fn Form.new(take account: Account, today: Day) -> Form {
  claim identical(result.quote.account, account) and result.quote.today == today

  earliest = max(today, account.as_of)
  monday = earliest + 8 - date_of(earliest).weekday()
  request = if Day.of(monday + 4) is some(friday) {
    Leave { first: monday, last: friday }
  } else {
    Leave { first: earliest, last: earliest }
  }

  quote = Quote.new(account, today, request)
  Form { quote, top_month: month_before_request(quote) }
}

fn month_before_request(quote: Quote) -> Size {
  max(
    date_of(quote.account.as_of)
        .year_month()
        .months_until(date_of(quote.request.first).year_month())
      - 1,
    0,
  )
}

pub fn Form.scroll_forecast(edit self, months: Int) {
  @top_month = (@top_month + months).clamp(0, @quote.forecast.months.size - 1)
  @notice = ""
}

pub fn Form.edited_day(self) -> Day {
  match @editing {
    :first => @quote.request.first
    :last => @quote.request.last
  }
}

// A date that she has typed is set first. If it's refused, she stays to correct it.
pub fn Form.switch_end(edit self) {
  if @is_typing() and not @set_typed_day() { return }
  @editing = if @editing is :first { :last } else { :first }
  @cancel_typing()
}

pub fn Form.move_days(edit self, days: Int) { _ = @set_day(@edited_day() + days) }

pub fn Form.move_months(edit self, months: Int) {
  date = date_of(@edited_day()).plus_months(months) else return @refuse_end_of_calendar()
  _ = @set_day(date.day_number())
}

// Moving the first day moves the whole break, and moving the last changes its length. Returns false
// if the day is refused.
fn Form.set_day(edit self, day: Int) -> Bool {
  request = @quote.request
  (first, last) = match @editing {
    :first => (day, day + request.last - request.first)
    :last => (request.first, day)
  }

  if last < first {
    @notice = "The last day can't be before the first."
    return false
  }

  (some(first_day), some(last_day)) = (Day.of(first), Day.of(last)) else {
    @refuse_end_of_calendar()
    return false
  }

  // One day can't both start and end at midday.
  ends_at_midday = request.ends_at_midday and not (first == last and request.starts_at_midday)
  @set_request(Leave { ..request, first: first_day, last: last_day, ends_at_midday })
  true
}

fn Form.refuse_end_of_calendar(edit self) { @notice = wording.end_of_calendar }

// On a break of one day, choosing one half gives up the other.
pub fn Form.toggle_half_day(edit self) {
  request = @quote.request
  is_longer = request.first < request.last
  @set_request(match @editing {
    :first => Leave {
      ..request,
      starts_at_midday: not request.starts_at_midday,
      ends_at_midday: request.ends_at_midday and is_longer,
    }
    :last => Leave {
      ..request,
      starts_at_midday: request.starts_at_midday and is_longer,
      ends_at_midday: not request.ends_at_midday,
    }
  })
}

pub fn Form.take_later_week(edit self) {
  claim if (old @quote).later is some(moved) { @quote.request == moved and @quote.refusal is none }

  if @quote.later is some(moved) { @set_request(moved) }
}

pub fn Form.review(edit self) {
  claim (@stage is :reviewing) == (@quote.refusal is none)

  if @quote.refusal is none {
    (@stage, @notice) = (:reviewing, "")
  } else {
    @notice = "These dates can't be requested."
  }
}

pub fn Form.go_back(edit self) { (@stage, @notice) = (:choosing, "") }

pub fn Form.submit(edit self) {
  // Only the request under review is saved, and it isn't submitted unless it has been.
  claim before Store.save(change, after) {
    (old @stage) is :reviewing
      and change == :submit(old @quote.request)
      and is_made(change, old @quote.account, after)
  }

  claim if @stage != old @stage { Store.save returned :saved }

  if @stage is :reviewing and @save(:submit(@quote.request)) is not none { @stage = :submitted }
}

// Returns the account with the change made, or none if it couldn't be saved.
fn Form.save(edit self, change: Change) -> Account? {
  after = change.made_to(@quote.account)
  match Store.save(change, after) {
    :saved => {
      @notice = ""
      return after
    }
    :changed => @notice = "Not saved. Your file has changed, so open it again."
    :failed(reason) => @notice = "Your file couldn't be saved: {reason}."
    :timed_out | :canceled | :malformed => @notice = "Saving your file was interrupted."
  }

  none
}

pub fn Form.open_list(edit self) {
  (@stage, @notice) = (:listing(Listing.new(@quote.account, @quote.today)), "")
}

pub fn Form.choose_row(edit self, row: Size) {
  if edit @stage is :listing(listing) { (listing.chosen, @notice) = (row, "") }
}

fn Form.chosen_row(self) -> Booking? {
  :listing(listing) = @stage else return none
  listing.rows.get(listing.chosen)
}

pub fn Form.ask_to_approve(edit self) {
  row = @chosen_row() else return
  @set_question(Question.to_approve(row)) catch e { @explain(e) }
}

pub fn Form.ask_to_remove(edit self) {
  row = @chosen_row() else return
  @set_question(Question.to_remove(row, @quote.account, @quote.today)) catch e { @explain(e) }
}

pub fn Form.ask_to_postpone(edit self) {
  row = @chosen_row() else return
  @set_question(Question.to_postpone(row, @quote.account, @quote.today)) catch e { @explain(e) }
}

fn Form.explain(edit self, obstacle: Obstacle) { @notice = wording.why_not(obstacle) }

pub fn Form.decline(edit self) { @set_question(none) }

fn Form.set_question(edit self, question: Question?) {
  proved require if question is some(asked) { is_fair(asked, @quote.account, @quote.today) }

  if edit @stage is :listing(listing) { (listing.question, @notice) = (question, "") }
}

// Makes the change that she was asked about, and answers afresh for the dates on the form. After
// postponing there's no need to, since the form closes.
pub fn Form.confirm(edit self) {
  claim before Store.save(change, after) {
    (old @stage) is :listing(listing)
      and listing.question?.change() == change
      and is_made(change, old @quote.account, after)
  }

  // The harm that must never happen: she's charged for new dates when she has paid for the old.
  claim before Store.save(change, _) {
    if change is :postpone(at, _) {
      not is_partly_paid_for(old @quote.account, (old @quote.account).waiting[at])
    }
  }

  // The form goes by what was saved, or closes to print it. If nothing was, it stays as it is.
  claim every Store.save(change, after) returned answer {
    if answer is :saved {
      if change is :postpone(_, _) {
        @stage is :postponed(_, _)
      } else {
        identical(@quote.account, after)
      }
    }
  }

  claim Store.save returned :saved or (identical(@quote, old @quote) and @stage == old @stage)

  // What's printed is the postponement that she was asked about.
  claim if @stage is :postponed(replaced, replacement) and (old @stage) is :listing(listing) {
    listing.question is some(asked)
      and replaced == asked.row.leave
      and asked.action is :postpone(offered)
      and identical(replacement, offered)
  }

  :listing(Listing { chosen, question: some(question), .. }) = copy @stage else return
  change = question.change()
  account = @save(change) else return
  if question.action is :postpone(replacement) {
    @stage = :postponed(question.row.leave, replacement)
    return
  }

  @stage = :listing(Listing.after(change, account, chosen))
  @quote = Quote.new(account, @quote.today, @quote.request)
  @top_month = month_before_request(@quote)
}

fn Form.set_request(edit self, request: Leave) {
  @stage = :choosing
  @quote = Quote.new(@quote.account, @quote.today, request)
  @top_month = month_before_request(@quote)
  @cancel_typing()
}

pub fn Form.is_typing(self) -> Bool { not @typed.is_empty() }

pub fn Form.type_digit(edit self, digit: Char) {
  if @typed.size < date_digits { @typed.push_char(digit) }
  @notice = ""
}

pub fn Form.delete_digit(edit self) {
  _ = @typed.pop()
  @notice = ""
}

pub fn Form.cancel_typing(edit self) { (@typed, @notice) = ("", "") }

// The digits so far, as in 2027-0_-__.
pub fn Form.typed_date(self) -> Text {
  digits = @typed.pad_end(date_digits, '_')
  "{digits[..4]}-{digits[4..6]}-{digits[6..]}"
}

// After the first day, she goes on to the last.
pub fn Form.enter_typed_date(edit self) {
  if @set_typed_day() { @editing = :last }
}

// Returns false if the date is refused. It then stays, to be corrected.
fn Form.set_typed_day(edit self) -> Bool {
  date = time.Date.parse(@typed_date()) else {
    @notice = "{@typed_date()} isn't a date. Type a year, a month and a day, as in 2027-07-05."
    return false
  }

  @set_day(date.day_number())
}
