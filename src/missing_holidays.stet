// Her file may not list every year's holidays yet, and a price in such a year may be too high. Each
// public function returns the first such year, and they differ only in which days they look at.
import ./account { Account }
import ./decision
import ./leave { Day, date_of, last_calendar_day }
import ./quote { Quote }

type Span { first: Day, last: Day }

// The request's own days, on which its price rests.
pub fn in_request(quote: Quote) -> Int? { first_year(quote.account, [request_span(quote)]) }

// The days that she has yet to pay for, on which her list rests.
pub fn in_planned_leave(account: Account) -> Int? { first_year(account, planned_spans(account)) }

// Both of those, which decide whether the request is accepted.
pub fn in_decision(quote: Quote) -> Int? {
  first_year(quote.account, planned_spans(quote.account) + [request_span(quote)])
}

// The same, and the days after the request on which the rest of the form's answer depends.
pub fn in_answer(quote: Quote) -> Int? {
  considered = Span { first: quote.request.first, last: last_day_considered(quote) }
  first_year(quote.account, planned_spans(quote.account) + [considered])
}

fn request_span(quote: Quote) -> Span {
  Span { first: quote.request.first, last: quote.request.last }
}

fn planned_spans(account: Account) -> List<Span> {
  account.planned_leave()
    .filter(leave => leave.last >= account.as_of)
    .map(leave => Span { first: max(leave.first, account.as_of), last: leave.last })
}

// The answer looks past the request, for the day that she's back or for a later week.
fn last_day_considered(quote: Quote) -> Day {
  if quote.comeback is some(back) and back.start is some(start) { return start.day }
  if quote.later is some(moved) { return moved.last }
  if quote.refusal is some(reason)
      and reason.may_pass_with_time()
      and not quote.has_past_shortage() {
    return min(quote.request.last + 7 * decision.weeks_searched, last_calendar_day)
  }

  quote.request.last
}

// One holiday is enough for a year to count as listed.
fn first_year(account: Account, spans: [Span]) -> Int? {
  on_file = Set.of(account.schedule.holidays.map((day, _) => Int(date_of(day).year)))
  var missing = List<Int>()
  for span in spans {
    var year: Int = date_of(span.first).year
    while on_file.has(year) { year += 1 }
    if year <= date_of(span.last).year { missing.push(year) }
  }

  missing.min()
}
