// All that the form says about one request. It's worked out once for each change of dates, and
// can't be changed afterward, so an answer is never shown beside the wrong dates.
import ./account { Account, balance_on, earlier_days_are_unchanged, is_covered, is_short_on }
import ./comeback { Comeback, hours_at, is_back_at }
import ./decision { Refusal, fits_later, has_valid_dates, is_acceptable, is_true_reason }
import ./figures
import ./forecast { Forecast, hours_requested, hours_short, is_true_forecast }
import ./hours { Hours }
import ./leave { Day, Leave, date_of, last_calendar_day }
import ./schedule { takes_hours }

pub type Quote {
  pub readonly account: Account,
  pub readonly today: Day,
  pub readonly request: Leave,
  pub readonly price: Hours,
  pub readonly refusal: Refusal?,
  pub readonly later: Leave?,
  pub readonly comeback: Comeback?,
  pub readonly forecast: Forecast,
}
  claim @price == @account.schedule.price(@request)
  claim (@refusal is none) == is_acceptable(@account, @request, @today)
  claim if @refusal is some(reason) { is_true_reason(@account, @request, @today, reason) }
  claim if @later is some(moved) { is_acceptable(@account, moved, @today) }

  // A request that's accepted, too early or free of cost gets no later week.
  claim if @refusal is none or @request.first < max(@today, @account.as_of) or @price == 0 {
    @later is none
  }

  // The forecast shows the same projection by which the request is decided.
  claim is_true_forecast(@account, @request, @forecast)

  // The harms that must never happen: the forecast hides a shortage or makes one up, charges the
  // request something other than its price, or says that more than its price came from carryover.
  claim (hours_short(@forecast.months) == 0) == is_covered(@account, @request)
  claim if has_valid_dates(@account, @request, @today) {
    hours_requested(@forecast.months) == @price.units and 0 <= @forecast.carryover_used <= @price
  }

  // The balance that she's told she'll come back to is the one that she has when she's back.
  claim (@comeback is none) == (@refusal is not none)
  claim if @comeback is some(back) {
    is_back_at(@account, @request, back.start)
      and back.hours == hours_at(@account, @request, back.start)
  }

  // The harm that must never happen: she's promised last year's hours after they've expired.
  claim if @comeback is some(back) and back.start is some(start) {
    if @account.policy.is_past_expiry(date_of(start.day)) {
      back.hours <= balance_on(@account, @request, start.day).current
    }
  }

pub fn Quote.new(take account: Account, today: Day, request: Leave) -> Quote {
  claim identical(result.account, account) and result.today == today and result.request == request

  // What's suggested is the same break, up to 260 whole weeks later.
  claim if result.later is some(moved) {
    request.first < moved.first <= request.first + 7 * 260
      and (moved.first - request.first) % 7 == 0
      and moved.last - moved.first == request.last - request.first
      and moved.starts_at_midday == request.starts_at_midday
      and moved.ends_at_midday == request.ends_at_midday
  }

  // If a real request is refused and some week in five years would do, that week or an earlier one
  // is suggested.
  claim if result.refusal is not none
      and request.first >= max(today, account.as_of)
      and takes_hours(account.schedule, request) {
    every weeks: u16 {
      if 1 <= weeks <= 260 and fits_later(account, request, today, weeks) {
        result.later is some(moved) and moved.first <= request.first + 7 * weeks
      }
    }
  }

  refusal = decision.refusal(account, request, today)
  later = if refusal is some(reason) and reason.may_pass_with_time() {
    later_week(account, request, today)
  } else {
    none
  }

  price = account.schedule.price(request)
  comeback = if refusal is none { Comeback.new(account, request) } else { none }
  forecast = Forecast.new(account, request)
  proof figures.every_shortage_counts(account, request, last_calendar_day + 1)
  proof figures.request_takes_its_price(account, request, today, last_calendar_day + 1)
  Quote { account, today, request, price, refusal, later, comeback, forecast }
}

fn later_week(account: Account, request: Leave, today: Day) -> Leave? {
  request.weeks_later(try decision.weeks_to_wait(account, request, today))
}

// Whether it's refused for a shortage on a day before today. No later week can help with that.
pub fn Quote.has_past_shortage(self) -> Bool {
  claim result
    == (has_valid_dates(@account, @request, @today)
      and any day in @account.as_of..@today { is_short_on(@account, none, day) })

  prove every day in @account.as_of..@request.first {
    is_short_on(@account, @request, day) == is_short_on(@account, none, day)
  } by {
    earlier_days_are_unchanged(@account, @request, day)
  }

  @refusal is some(:already_short(_, day)) and day < @today
}
