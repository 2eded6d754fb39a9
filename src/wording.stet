// How dates, hours and answers are put into words.
import zone
import ./account { Account }
import ./comeback { Comeback, HalfDay }
import ./decision { Refusal, is_acceptable }
import ./hours { Hours }
import ./leave { Day, Leave, Status, date_of }
import ./missing_holidays
import ./question { Obstacle, Question, Warnings }
import ./quote { Quote }

pub fn number(amount: Hours) -> Text { amount.text().without_trailing_zeros() }

pub fn in_hours(amount: Hours) -> Text { "{number(amount)} h" }

pub fn format_day(pattern: Str, day: Day) -> Text {
  zone.format(pattern, date_of(day).start_of_day())
}

pub fn date(day: Day) -> Text { format_day("%a %-d %b %Y", day) }

// Such as "Mon 24 May to Wed 2 Jun 2027".
pub fn dates(leave: Leave) -> Text {
  if leave.first == leave.last { return date(leave.first) }

  is_one_year = date_of(leave.first).year == date_of(leave.last).year
  first = if is_one_year { format_day("%a %-d %b", leave.first) } else { date(leave.first) }
  "{first} to {date(leave.last)}"
}

// Says how much of one day she takes off. `day` is the leave's first or last.
pub fn part_taken_off(leave: Leave, day: Day) -> Str {
  if not leave.includes(day, :morning) { return "afternoon only" }
  if not leave.includes(day, :afternoon) { return "morning only" }
  "whole day"
}

// Says which ends of the leave are at midday, and is empty if neither is.
pub fn midday_ends(leave: Leave) -> Str {
  match (leave.starts_at_midday, leave.ends_at_midday) {
    (true, true) => "midday to midday"
    (true, false) => "from midday"
    (false, true) => "until midday"
    (false, false) => ""
  }
}

fn dates_and_midday_ends(leave: Leave) -> Text {
  if midday_ends(leave).is_empty() { dates(leave) } else { "{dates(leave)}, {midday_ends(leave)}" }
}

// The dates have lines of their own, so that they aren't broken in two.
pub fn question_lines(asked: Question) -> List<Text> {
  row_dates = dates_and_midday_ends(asked.row.leave)
  match asked.action {
    :approve => ["Was this waiting request approved?", row_dates]
    :remove(warnings) if asked.row.status is :approved =>
      ["Cancel this approved vacation?", row_dates] + warning_lines(warnings)
    :remove(warnings) => ["Remove this waiting request?", row_dates] + warning_lines(warnings)
    :postpone(replacement) =>
      ["Postpone this waiting request by a week?", row_dates] + new_dates(replacement)
  }
}

fn warning_lines(warnings: Warnings) -> List<Text> {
  var lines = List<Text>()
  if warnings.paid_for > 0 {
    lines.append([
      "",
      "{in_hours(warnings.paid_for)} are before your balance's date.",
      "They're taken as paid for. Removing it doesn't give them back.",
    ])
  }

  if warnings.passed > 0 {
    another = if warnings.paid_for > 0 { "Another " } else { "" }
    lines.append([
      "",
      "{another}{in_hours(warnings.passed)} have passed. Removing it gives them back.",
      "If you went, answer n and press a.",
    ])
  }

  if warnings.left_short is some(other) {
    lines.append([
      "",
      "Because of the cap, this {other.status.noun} would be left short:",
      dates_and_midday_ends(other.leave),
    ])
  }

  lines
}

fn new_dates(quote: Quote) -> List<Text> {
  var lines: List<Text> = [
    "",
    "The new dates take {price(quote)}:",
    dates_and_midday_ends(quote.request),
  ]
  if missing_holidays.in_answer(quote) is some(year) { lines.push("{no_holidays(year)}.") }
  lines
}

pub const end_of_calendar = "The calendar has only the years 0 to 9999."

// Says why a row of her list can't be approved, removed or postponed.
pub fn why_not(obstacle: Obstacle) -> Text {
  match obstacle {
    :approved_already => "This vacation is approved already."
    :began_before_today => "This vacation began before today, so it can't be cancelled."
    :starts_before_balance =>
      "This vacation starts before your balance's date, so it can't be cancelled."
    :not_waiting => "Only a waiting request can be postponed."
    :partly_paid_for(hours) => paid_for_already(hours)
    :end_of_calendar => end_of_calendar
    :new_dates_refused(quote, reason) => not_postponed(quote, reason)
  }
}

fn paid_for_already(hours: Hours) -> Text {
  """
    It can't be postponed, because {in_hours(hours)} are before your balance's date.
    They're taken as paid for.
    If you didn't go, check your balance, remove the request and ask again.
    """
}

// Her file can't tell how an old shortage was settled, so only a newer balance ends it.
const update_balance = "That day has passed. Put today's balance and date in your file."

// No later week is offered, so the holidays of later weeks don't matter.
fn not_postponed(quote: Quote, reason: Refusal) -> Text {
  var lines: List<Text> = ["It can't be postponed to {dates(quote.request)}."]
  if reason is :already_short(other, day) {
    // That leave may be covered now, if the old dates make room under the cap.
    lines.append([
      "Your {named(quote.account, other)}, wouldn't be covered.",
      "It would run out on {date(day)}, even if you removed this request.",
    ])
  } else {
    lines.append(explanation(quote.account, reason, quote.forecast.short()))
  }

  if quote.has_past_shortage() { lines.push(update_balance) }
  if missing_holidays.in_decision(quote) is some(year) { lines.push("{no_holidays(year)}.") }

  lines.join("\n")
}

// Returns the sentences that tell her whether she can go, and what to do if she can't.
pub fn answer(quote: Quote) -> List<Text> {
  reason = quote.refusal else return good_news(quote)
  var lines = explanation(quote.account, reason, quote.forecast.short())
  if quote.later is some(moved) {
    lines.push("Earliest later week: {dates(moved)}. Press w to take it.")
  } else if quote.has_past_shortage() {
    lines.push(update_balance)
  } else if reason.may_pass_with_time() {
    lines.push("The same break isn't covered in any of the next {decision.weeks_searched} weeks.")
  }

  lines
}

fn price(quote: Quote) -> Text {
  carryover = quote.forecast.carryover_used
  if carryover == 0 { return in_hours(quote.price) }
  "{in_hours(quote.price)}, with {in_hours(carryover)} from carryover"
}

fn comeback_of(quote: Quote) -> Comeback {
  quote.comeback else panic("a request that wasn't refused has one")
}

// Such as "Wed 31 Mar 2027, in the afternoon".
fn back_at_work(start: HalfDay) -> Text { "{date(start.day)}, in the {start.half.name}" }

// These are three lines at 80 columns, so that they take no row from the forecast.
fn good_news(quote: Quote) -> List<Text> {
  back = comeback_of(quote)
  balance = match back.start {
    some(start) => "You'd come back to {in_hours(back.hours)} on {back_at_work(start)}."
    none => "The calendar ends before you're back. You'd have {in_hours(back.hours)} at its end."
  }

  has_approved = quote.account.approved.any(vacation => vacation.last >= quote.request.first)
  has_waiting = quote.account.waiting.any(sent => sent.last >= quote.request.first)
  still_covered = match (has_approved, has_waiting) {
    (true, true) => "Approved and waiting leave is still covered. "
    (true, false) => "Your approved vacations are still covered. "
    (false, true) => "Your waiting requests are still covered. "
    (false, false) => ""
  }

  ["It takes {price(quote)}.", balance, "{still_covered}Press Enter for the request."]
}

// Such as "waiting request, Tue 16 Feb to Thu 18 Feb 2027". Leave that's in both lists is approved.
fn named(account: Account, leave: Leave) -> Text {
  status: Status = if account.approved.has(leave) { :approved } else { :waiting }
  "{status.noun}, {dates(leave)}"
}

fn explanation(account: Account, reason: Refusal, short: Hours) -> List<Text> {
  shortage = "Your plans would be {in_hours(short)} short."
  match reason {
    :too_early(day) => ["The earliest day that you can ask for is {date(day)}."]
    :no_working_hours => ["You aren't due to work then, so there's nothing to ask for."]
    :overlaps(other) => ["It overlaps your {named(account, other)}."]
    :runs_out(day) => ["You'd run out of leave on {date(day)}.", shortage]
    :uncovers(other, day) => [
      "Your {named(account, other)}, needs the hours.",
      "It would run out on {date(day)}. {shortage}",
    ]
    :already_short(other, day) => [
      "Your {named(account, other)}, isn't covered.",
      "It runs out on {date(day)} even without this request.",
    ]
  }
}

fn no_holidays(year: Int) -> Text { "No holidays on file for {year}" }

// A panel's title has the warning, so that it takes no row.
pub fn title(words: Str, year_without_holidays: Int?) -> Text {
  if year_without_holidays is some(year) { "{words}. {no_holidays(year)}" } else { words }
}

pub data HolidaysLine {
  text: Text,
  missing_year: Int? = none,  // the year without holidays that the text names
}

// Says which holidays the break skips, or else whether her file has none for its year.
pub fn holidays(quote: Quote) -> HolidaysLine {
  names = quote.account.schedule.holidays_in(quote.request)
  match names {
    [] => match missing_holidays.in_request(quote) {
      some(year) => HolidaysLine { text: "None on file for {year}", missing_year: year }
      none => HolidaysLine { text: "None" }
    }
    [name] => HolidaysLine { text: name }
    else => HolidaysLine { text: "{names.size} are free" }
  }
}

// The request that she sends to whoever approves her leave.
pub fn letter(quote: Quote, replaced: Leave? = none) -> List<Text> {
  proved require is_acceptable(quote.account, quote.request, quote.today)

  request = quote.request
  back = comeback_of(quote)
  back_at = back.start.map(start => back_at_work(start)) else "Not before the calendar ends"
  holidays_line = holidays(quote)
  var lines: List<Text> = [
    "Time off request from {quote.account.name}",
    "First day:     {date(request.first)}, {part_taken_off(request, request.first)}",
    "Last day:      {date(request.last)}, {part_taken_off(request, request.last)}",
    "Leave used:    {price(quote)}",
    "Holidays:      {holidays_line.text}",
    "Back at work:  {back_at}",
    "Balance then:  {in_hours(back.hours)}, as projected on {date(quote.today)}",
  ]

  if replaced is some(earlier) {
    lines.insert(1, "Replaces:      {dates_and_midday_ends(earlier)}")
  }

  for year in years_to_note(quote, holidays_line) {
    lines.push("Note:          {no_holidays(year)}")
  }

  lines
}

// A letter names the answer's year without holidays and the request's own, each just once.
fn years_to_note(quote: Quote, holidays_line: HolidaysLine) -> List<Int> {
  var years = List<Int>()
  for missing in [missing_holidays.in_answer(quote), missing_holidays.in_request(quote)] {
    if missing is some(year) and year != holidays_line.missing_year { years.push_unique(year) }
  }

  years
}
