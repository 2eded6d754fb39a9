// When she's back at work after a break, and the hours that she has then.
import ./account { Account, balance_on, is_covered, planned }
import ./hours { Hours }
import ./leave { Day, Half, Leave, last_calendar_day }

pub data HalfDay { day: Day, half: Half }

pub data Comeback {
  start: HalfDay?,  // none if the calendar ends before she's back
  hours: Hours,
}

// Whether this half day is after the break, and she's due at work in it.
spec fn is_due_back(account: Account, request: Leave, day: Day, half: Half) -> Bool {
  (day > request.last or (day == request.last and request.ends_at_midday and half is :afternoon))
    and account.schedule.hours(day, half) > 0
    and every other in planned(account) { not other.includes(day, half) }
}

spec fn is_away_before(account: Account, request: Leave, end: Int) -> Bool {
  every day in request.last..min(end, last_calendar_day + 1) {
    not is_due_back(account, request, day, :morning)
      and not is_due_back(account, request, day, :afternoon)
  }
}

// She's back in the first half day that she's due, which is none if the calendar ends before that.
pub spec fn is_back_at(account: Account, request: Leave, start: HalfDay?) -> Bool {
  back = start else return is_away_before(account, request, last_calendar_day + 1)
  is_due_back(account, request, back.day, back.half)
    and is_away_before(account, request, back.day)
    and (back.half is :morning or not is_due_back(account, request, back.day, :morning))
}

// Her hours as she comes back. If that's at midday, she has paid for the morning, and if it's
// never, for all her leave on the calendar's last day.
pub spec fn hours_at(account: Account, request: Leave, start: HalfDay?) -> Hours {
  day = start?.day else last_calendar_day
  paid: Hours = match start?.half {
    some(:morning) => 0
    some(:afternoon) => account.schedule.hours(day, :morning)
    none => account.hours_off(request, day)
  }

  balance_on(account, request, day).total() - paid
}

fn first_half_day_back(account: Account, request: Leave) -> HalfDay? {
  claim is_back_at(account, request, result)

  for day in request.last..last_calendar_day + 1 {
    if day > request.last and account.is_at_work(day, :morning) {
      return HalfDay { day, half: :morning }
    }

    if not request.includes(day, :afternoon) and account.is_at_work(day, :afternoon) {
      return HalfDay { day, half: :afternoon }
    }
  }

  none
}

pub fn Comeback.new(account: Account, request: Leave) -> Comeback {
  proved require request.last >= account.as_of and is_covered(account, request)
  claim is_back_at(account, request, result.start)
  claim result.hours == hours_at(account, request, result.start)

  start = first_half_day_back(account, request)
  day = start?.day else last_calendar_day
  hours = account.project(request, account.first_morning(), day).balance.total()
  if start?.half == :morning { return Comeback { start, hours } }

  // Otherwise all of that day's leave is behind her.
  Comeback { start, hours: hours - account.hours_off(request, day) }
}
