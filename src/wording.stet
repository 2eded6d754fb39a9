// How dates, hours and answers are put into words.
import zone
import ./decision { Refusal }
import ./hours { Hours }
import ./leave { Day, Leave, date_of }
import ./quote { Quote }

pub fn number(amount: Hours) -> Text { amount.text().without_trailing_zeros() }

pub fn in_hours(amount: Hours) -> Text { "{number(amount)} h" }

pub fn format_day(pattern: Str, day: Day) -> Text {
  zone.format(pattern, date_of(day).start_of_day())
}

pub fn date(day: Day) -> Text { format_day("%a %-d %b %Y", day) }

// Such as "Mon 24 May to Wed 2 Jun 2027".
pub fn dates(leave: Leave) -> Text {
  if leave.first == leave.last { return date(leave.first) }

  is_one_year = date_of(leave.first).year == date_of(leave.last).year
  first = if is_one_year { format_day("%a %-d %b", leave.first) } else { date(leave.first) }
  "{first} to {date(leave.last)}"
}

// `day` is the leave's first or last.
pub fn part_of_day(leave: Leave, day: Day) -> Str {
  if not leave.includes(day, :morning) { return "afternoon only" }
  if not leave.includes(day, :afternoon) { return "morning only" }
  "whole day"
}

// Returns the sentences that tell her whether she can go, and what to do if she can't.
pub fn answer(quote: Quote) -> List<Text> {
  reason = quote.refusal else return good_news(quote)
  var lines = explanation(reason, quote.forecast.short())
  if quote.later is some(moved) {
    lines.push("Earliest later week: {dates(moved)}. Press w to take it.")
  } else if reason.may_pass_with_time() {
    lines.push("The same break isn't covered in any of the next {decision.weeks_searched} weeks.")
  }

  lines
}

fn good_news(quote: Quote) -> List<Text> {
  carryover = quote.forecast.carryover_used
  share = if carryover > 0 { ", with {in_hours(carryover)} from carryover" } else { "" }
  var lines: List<Text> = [
    "It takes {in_hours(quote.price)}{share}. You'd come back to {in_hours(quote.forecast.left_after)}.",
  ]

  if quote.account.approved.any(vacation => vacation.last >= quote.request.first) {
    lines.push("Your approved vacations are still covered.")
  }

  lines
}

fn explanation(reason: Refusal, short: Hours) -> List<Text> {
  shortage = "Your plans would be {in_hours(short)} short."
  match reason {
    :too_early(day) => ["The earliest day that you can ask for is {date(day)}."]
    :no_working_hours => ["You aren't due to work then, so there's nothing to ask for."]
    :overlaps(vacation) => ["It overlaps your approved vacation, {dates(vacation)}."]
    :runs_out(day) => ["You'd run out of leave on {date(day)}.", shortage]
    :uncovers(vacation, day) => [
      "Your approved vacation, {dates(vacation)}, needs the hours.",
      "It would run out on {date(day)}. {shortage}",
    ]
    :already_short(vacation, day) => [
      "Your approved vacation, {dates(vacation)}, isn't covered.",
      "It runs out on {date(day)} even without this request.",
    ]
  }
}

// Says which holidays the break skips. Her file may not list every year's yet, and then the price
// may be too high.
pub fn holidays(quote: Quote) -> Text {
  schedule = quote.account.schedule
  for year in date_of(quote.request.first).year..=date_of(quote.request.last).year {
    if not schedule.holidays.any((day, _) => date_of(day).year == year) {
      return "None on file for {year}"
    }
  }

  names = schedule.holidays_in(quote.request)
  match names {
    [] => "None"
    [name] => name
    else => "{names.size} are free"
  }
}
