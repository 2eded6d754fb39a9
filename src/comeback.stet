// When she's back at work after a break, and the hours that she has then.
import ./account { Account, balance_on }
import ./hours { Hours }
import ./leave { Day, Half, Leave, last_calendar_day }

pub data HalfDay { day: Day, half: Half }

// Whether this half day is after the break, and she's due at work in it.
spec fn is_due_back(account: Account, request: Leave, day: Day, half: Half) -> Bool {
  (day > request.last or (day == request.last and request.ends_at_midday and half is :afternoon))
    and account.schedule.hours(day, half) > 0
    and every vacation in account.approved { not vacation.includes(day, half) }
}

spec fn is_away_before(account: Account, request: Leave, end: Int) -> Bool {
  every day in request.last..min(end, last_calendar_day + 1) {
    not is_due_back(account, request, day, :morning)
      and not is_due_back(account, request, day, :afternoon)
  }
}

// She's back in the first half day that she's due, which is none if the calendar ends before that.
pub spec fn is_back_at(account: Account, request: Leave, start: HalfDay?) -> Bool {
  back = start else return is_away_before(account, request, last_calendar_day + 1)
  is_due_back(account, request, back.day, back.half)
    and is_away_before(account, request, back.day)
    and (back.half is :morning or not is_due_back(account, request, back.day, :morning))
}

// Her hours as she comes back. She was away for any earlier part of that day, or for the whole of
// the calendar's last day, and has paid for the hours that she was to work in it.
pub spec fn hours_at(account: Account, request: Leave, start: HalfDay?) -> Hours {
  day = start?.day else last_calendar_day
  missed: Hours = match start?.half {
    some(:morning) => 0
    some(:afternoon) => account.schedule.hours(day, :morning)
    none => account.schedule.hours(day, :morning) + account.schedule.hours(day, :afternoon)
  }

  balance_on(account, request, day).total() - missed
}
