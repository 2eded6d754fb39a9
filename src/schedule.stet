// When she works, and so what time off costs.
import ./hours { Hours }
import ./leave { Day, Half, Leave, date_of }

pub type HalfDayHours = Hours where 0 <= it <= 12
pub data Workday { morning: HalfDayHours = 0, afternoon: HalfDayHours = 0 }

pub data Schedule {
  week: [Workday; 7],  // from Monday
  holidays: Map<Day, Text> = Map(),
}

pub fn Schedule.workday(self, day: Day) -> Workday {
  // Day 4 is Monday 5 January 1970, and the week repeats from there in both directions.
  claim result == @week[(day - 4).floor_mod(7)]

  @week[date_of(day).weekday() - 1]
}

// Returns the hours that she's due to work in this half of the day.
pub fn Schedule.hours(self, day: Day, half: Half) -> HalfDayHours {
  claim if @holidays.has(day) {
    result == 0
  } else {
    result == if half is :morning { @workday(day).morning } else { @workday(day).afternoon }
  }

  if @holidays.has(day) { return 0 }
  match half {
    :morning => @workday(day).morning
    :afternoon => @workday(day).afternoon
  }
}

pub type DayHours = Hours where 0 <= it <= 24

// Returns the scheduled hours that this leave takes out of one day.
pub fn Schedule.price_on(self, leave: Leave, day: Day) -> DayHours {
  // Holidays and days that she doesn't work are free, and so are days outside the leave.
  claim if @holidays.has(day) or @workday(day) == Workday {} { result == 0 }
  claim if day < leave.first or day > leave.last { result == 0 }

  // Any other day costs its usual hours, less a half that she still works.
  claim if leave.first <= day <= leave.last and not @holidays.has(day) {
    result
      == (if day == leave.first and leave.starts_at_midday { 0 } else { @workday(day).morning })
        + (if day == leave.last and leave.ends_at_midday { 0 } else { @workday(day).afternoon })
  }

  morning: Hours = if leave.includes(day, :morning) { @hours(day, :morning) } else { 0 }
  afternoon: Hours = if leave.includes(day, :afternoon) { @hours(day, :afternoon) } else { 0 }
  morning + afternoon
}

// The price of the leave's days before `end`, in hundredths of an hour.
pub spec fn price_before(schedule: Schedule, leave: Leave, end: Int) -> Int {
  claim result >= 0
  decreases max(end - leave.first, 0)

  if end <= leave.first or end > leave.last + 1 { return 0 }
  price_before(schedule, leave, end - 1) + schedule.price_on(leave, end - 1).units
}

pub fn Schedule.price(self, leave: Leave) -> Hours {
  claim result.units == price_before(self, leave, leave.last + 1)
  claim (result > 0) == takes_hours(self, leave)

  @price_until(leave, leave.last + 1)
}

// Returns the price of the leave's days before `end`, which can be outside it.
pub fn Schedule.price_until(self, leave: Leave, end: Int) -> Hours {
  claim result.units == price_before(self, leave, min(end, leave.last + 1))
  claim (result > 0)
    == any day in leave.first..min(end, leave.last + 1) { @price_on(leave, day) > 0 }

  var total: Hours = 0
  for day in leave.first..min(end, leave.last + 1) { total += @price_on(leave, day) }

  total
}

pub spec fn takes_hours(schedule: Schedule, leave: Leave) -> Bool {
  any day in leave.first..=leave.last { schedule.price_on(leave, day) > 0 }
}

pub fn Schedule.has_work_in(self, leave: Leave) -> Bool {
  claim result == takes_hours(self, leave)

  for day in leave.first..leave.last + 1 {
    if @price_on(leave, day) > 0 { return true }
  }

  false
}

// Returns the names of the holidays that save her hours in this leave.
pub fn Schedule.holidays_in(self, leave: Leave) -> List<Text> {
  without_holidays = Schedule { week: @week }
  @holidays.filter_map((day, name) => if without_holidays.price_on(leave, day) > 0 {
    name
  } else {
    none
  })
}
