// Changing the request's dates and half days.
part of form

pub fn Form.edited_day(self) -> Day {
  match @editing {
    :first => @quote.request.first
    :last => @quote.request.last
  }
}

// A date that she has typed is set first. If it's refused, she stays to correct it.
pub fn Form.switch_end(edit self) {
  if @is_typing() and not @set_typed_day() { return }
  @editing = if @editing is :first { :last } else { :first }
  @cancel_typing()
}

pub fn Form.move_days(edit self, days: Int) { _ = @set_day(@edited_day() + days) }

pub fn Form.move_months(edit self, months: Int) {
  date = date_of(@edited_day()).plus_months(months) else return @refuse_end_of_calendar()
  _ = @set_day(date.day_number())
}

// Moving the first day moves the whole break, and moving the last changes its length. Returns false
// if the day is refused.
fn Form.set_day(edit self, day: Int) -> Bool {
  request = @quote.request
  (first, last) = match @editing {
    :first => (day, day + request.last - request.first)
    :last => (request.first, day)
  }

  if last < first {
    @notice = "The last day can't be before the first."
    return false
  }

  (some(first_day), some(last_day)) = (Day.of(first), Day.of(last)) else {
    @refuse_end_of_calendar()
    return false
  }

  // One day can't both start and end at midday.
  ends_at_midday = request.ends_at_midday and not (first == last and request.starts_at_midday)
  @set_request(Leave { ..request, first: first_day, last: last_day, ends_at_midday })
  true
}

fn Form.refuse_end_of_calendar(edit self) { @notice = wording.end_of_calendar }

// On a break of one day, choosing one half gives up the other.
pub fn Form.toggle_half_day(edit self) {
  request = @quote.request
  is_longer = request.first < request.last
  @set_request(match @editing {
    :first => Leave {
      ..request,
      starts_at_midday: not request.starts_at_midday,
      ends_at_midday: request.ends_at_midday and is_longer,
    }
    :last => Leave {
      ..request,
      starts_at_midday: request.starts_at_midday and is_longer,
      ends_at_midday: not request.ends_at_midday,
    }
  })
}

pub fn Form.take_later_week(edit self) {
  claim if (old @quote).later is some(moved) { @quote.request == moved and @quote.refusal is none }

  if @quote.later is some(moved) { @set_request(moved) }
}

fn Form.set_request(edit self, request: Leave) {
  @stage = :choosing
  @quote = Quote.new(@quote.account, @quote.today, request)
  @top_month = month_before_request(@quote)
  @cancel_typing()
}
