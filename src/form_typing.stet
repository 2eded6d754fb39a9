// Typing a date, a digit at a time.
part of form

const date_digits = 8

pub fn Form.is_typing(self) -> Bool { not @typed.is_empty() }

pub fn Form.type_digit(edit self, digit: Char) {
  if @typed.size < date_digits { @typed.push_char(digit) }
  @notice = ""
}

pub fn Form.delete_digit(edit self) {
  _ = @typed.pop()
  @notice = ""
}

pub fn Form.cancel_typing(edit self) { (@typed, @notice) = ("", "") }

// The digits so far, as in 2027-0_-__.
pub fn Form.typed_date(self) -> Text {
  digits = @typed.pad_end(date_digits, '_')
  "{digits[..4]}-{digits[4..6]}-{digits[6..]}"
}

// After the first day, she goes on to the last.
pub fn Form.enter_typed_date(edit self) {
  if @set_typed_day() { @editing = :last }
}

// Returns false if the date is refused. It then stays, to be corrected.
fn Form.set_typed_day(edit self) -> Bool {
  date = time.Date.parse(@typed_date()) else {
    @notice = "{@typed_date()} isn't a date. Type a year, a month and a day, as in 2027-07-05."
    return false
  }

  @set_day(date.day_number())
}
