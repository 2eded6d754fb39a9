import random
import ./helpers { FakeStore, days, example_account, with_may_vacation }
import ./screen_driver {
  Screen, backspace, down, escape, left, page_down, pasted, screen_after, shift_tab, up,
}
import ./store { Store }

with Store = FakeStore {}

test "both dates can be typed, with or without dashes" {
  screen = screen_after(["2027-08-02", each("\r", "\t"), "20270811\r"])
  expect screen.contains("First day Mon 2 Aug 2027")
    and screen.contains("Last day  Wed 11 Aug 2027")
}

test "Tab sets a typed last day, and goes back to the first" {
  screen = screen_after(["2027-08-02\t2027-08-06\t", "2027-09-06\r"])
  expect screen.contains("First day Mon 6 Sep 2027")
    and screen.contains("Last day  Fri 10 Sep 2027")
}

test "a date can be pasted" {
  screen = screen_after(["w", pasted("2027-08-02"), "\r"])
  expect screen.contains("First day Mon 2 Aug 2027") and not screen.contains("Ready to submit")
}

// It can be a whole date or a part of one, and has the form's own keys and line endings around it.
test "a paste does just what typing its digits would" (choices: List<u8>, state: u8) {
  characters = "0123456789012202-/ hwq[]\t\r\né٣".char_list()
  var text = "", digits = ""
  for choice in choices.first_items(24) {
    char = characters[choice % characters.size]
    text.push_char(char)
    if char is '0'..='9' { digits.push_char(char) }
  }

  before = ["", "w", "\t", "2027", "w\r"][state % 5]
  expect screen_after([before, pasted(text)]) == screen_after([before, digits])
}

test "a date that's half typed can be corrected or dropped" {
  expect screen_after(["202711{backspace}"]).contains("First day 2027-1_-__")
  expect screen_after(["202711", escape]).contains("First day Mon 11 Jan 2027")
}

test "digits after a date's eighth are ignored, and h drops a date that's half typed" {
  var screen = Screen.new(example_account())
  expect screen.press("202708029").contains("First day 2027-08-02 ")
  expect screen.press("\r").contains("Cost      36 h")
  expect screen.form.quote.request == days("2027-08-02", "2027-08-06")

  expect screen.press("2027").contains("Last day  2027-__-__")
  form = screen.press("h")
  expect form.contains("Last day  Fri 6 Aug 2027") and form.contains("morning only")
  expect form.contains("Cost      36 h")
}

test "a date that's refused stays on the screen" {
  expect screen_after(["2027-02-30\r"]).contains("2027-02-30 isn't a date.")
  expect screen_after(["2027-2-3\r"]).contains("2027-23-__ isn't a date.")

  screen = screen_after(["\t2027-01-10\r"])
  expect screen.contains("Last day  2027-01-10") and screen.contains("can't be before the first")
}

// Whole dates are among the steps, since random digits seldom make one.
fn random_keys(seed: u64) -> List<Text> {
  dates: List<Text> = ["2027-01-08", "2027-08-04", "2027-02-30", "2"]
  keys: List<Text> = [backspace, escape, "\t", "\r", "h", "w", "[", "]", up, down, left, page_down]
  steps = dates + keys
  var rng = random.new(seed), chosen = List<Text>()
  for _ in 0..25 { chosen.push(steps[rng.below(steps.size)]) }
  chosen
}

test "Tab always switches to the other day, unless it says why the typed date is refused" {
  tab = each("\t", shift_tab)
  var screen = Screen.new(with_may_vacation())
  for keys in random_keys(u64(each(0..30))) {
    screen = screen.fork()  // The keys go on, even after a request is submitted.
    _ = screen.press(keys)
    if screen.form.stage is not :choosing { continue }

    var after = screen.fork()
    _ = after.press(tab)
    is_refused = after.form.is_typing() and not after.form.notice.is_empty()
    expect (after.form.editing == screen.form.editing) == is_refused
  }
}
