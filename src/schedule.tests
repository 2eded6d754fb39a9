import ./helpers { day, days, usual_schedule }

fn price(leave: Leave) -> Hours { usual_schedule().price(leave) }

test "a week costs its scheduled hours, with or without the weekends around it" {
  expect price(days("2027-02-01", "2027-02-05")) == 36
  expect price(days("2027-01-30", "2027-02-07")) == 36
}

test "holidays and days that she doesn't work are free" {
  expect price(days("2027-02-13", "2027-02-15")) == 0
  expect price(days("2027-02-15", "2027-02-19")) == 28
}

test "a half day costs the hours of that half" {
  var schedule = usual_schedule()
  schedule.week[0] = Workday { morning: 3.25, afternoon: 4.5 }
  monday = days("2027-02-01", "2027-02-01")
  expect schedule.price(Leave { ..monday, ends_at_midday: true }) == 3.25
  expect schedule.price(Leave { ..monday, starts_at_midday: true }) == 4.5
}

test "only the first and last days are halved" {
  leave = Leave { ..days("2027-02-01", "2027-02-03"), starts_at_midday: true, ends_at_midday: true }
  expect price(leave) == 16
}

test "an afternoon that she never works is free" {
  expect price(Leave { ..days("2027-02-05", "2027-02-05"), starts_at_midday: true }) == 0
}

test "each weekday has its own hours, in any year" {
  var schedule = Schedule { week: [Workday {}; 7] }
  for at, edit workday in schedule.week { workday.morning = Hours(at + 1) }
  monday = day(each("0000-01-03", "1969-12-29", "2027-01-04", "9999-12-20"))
  for at in 0..7 {
    expect schedule.hours(monday + at, :morning) == Hours(at + 1)
  }
}
