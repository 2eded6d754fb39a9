import ./helpers { FakeStore, account_with, day, days, example_account }
import ./screen_driver { Screen, down, left, page_down, page_up, right, screen_after, up }

with Store = FakeStore {}

fn new_form(today: Str = "2027-01-06") -> Form { Form.new(account_with(0, 0), day(today)) }

test "it opens on next week" {
  expect new_form(each("2027-01-04", "2027-01-10")).quote.request
    == days("2027-01-11", "2027-01-15")
}

test "the arrows and page keys move the date that Tab has chosen" {
  screen = screen_after([page_down, page_down, page_up, down, right, "\t", down, down, up, left])
  expect screen.contains(" First day Fri 19 Feb 2027")
    and screen.contains(">Last day  Mon 1 Mar 2027")
}

test "the first day moves the whole break, and the last day stretches it" {
  var form = new_form()
  form.move_days(7)
  form.switch_end()
  form.move_months(1)
  expect form.quote.request == days("2027-01-18", "2027-02-22")
}

test "PgDn stops at the end of a shorter month, and goes on from that day" {
  var screen = Screen.new(example_account())
  september = screen.press("2027-08-31\r2027-08-31\r\t{page_down}")
  expect september.contains(">First day Thu 30 Sep 2027")
  expect september.contains("Last day  Thu 30 Sep 2027")

  october = screen.press(page_down)
  expect october.contains(">First day Sat 30 Oct 2027")
  expect october.contains("Last day  Sat 30 Oct 2027") and october.contains("nothing to ask for")
}

test "the last day stops at the first" {
  var form = new_form()
  form.switch_end()
  form.move_days(-5)
  expect form.quote.request == days("2027-01-11", "2027-01-15")
  expect form.notice == "The last day can't be before the first."
}

test "a single day keeps only one half" {
  var form = new_form()
  form.toggle_half_day()
  form.switch_end()
  form.toggle_half_day()
  expect form.quote.price == 32

  monday = days("2027-01-11", "2027-01-11")
  form.move_days(-4)
  expect form.quote.request == Leave { ..monday, starts_at_midday: true }
  form.toggle_half_day()
  expect form.quote.request == Leave { ..monday, ends_at_midday: true }
  form.switch_end()
  form.toggle_half_day()
  expect form.quote.request == Leave { ..monday, starts_at_midday: true }
}

test "the suggested week can be taken, and is then covered" {
  var form = new_form()
  expect form.quote.refusal is not none
  form.take_later_week()
  expect form.quote.request == days("2027-05-03", "2027-05-07")
  expect form.quote.refusal is none and form.quote.later is none
}

test "no week is suggested for dates that are past" {
  var form = new_form()
  form.move_days(-7)
  expect form.quote.refusal == :too_early(day("2027-01-06")) and form.quote.later is none
}

test "no week is suggested for a break that costs nothing, even if the next would be covered" {
  var form = Form.new(account_with(0, 40), day("2027-02-08"))
  form.switch_end()
  form.move_days(-4)
  expect form.quote.request == days("2027-02-15", "2027-02-15")
  expect form.quote.refusal == :no_working_hours and form.quote.later is none
}

test "the break can't be moved off the calendar" {
  end = day("9999-12-31")
  var form = Form.new(Account { ..account_with(0, 0), as_of: end }, end)
  if each(true, false) { form.move_days(1) } else { form.move_months(1) }
  expect form.quote.request == Leave { first: end, last: end } and form.notice.contains("9999")
}
