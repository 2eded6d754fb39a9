import ./helpers { FakeStore, with_february_waiting }
import ./screen_driver { Screen, down, escape, march, screen_after }
import ./store { Store }

with Store = FakeStore {}

test "a request that isn't saved stays under review, with the reason" {
  Store.save.answer_next(:changed)
  screen = screen_after(["w\r\r"])
  expect screen.contains("Ready to submit") and screen.contains("q quit")
  expect screen.contains("Your file has changed") and screen.contains("open it again")
}

test "a change that isn't saved changes nothing on the form, and can be tried again" {
  var screen = Screen.new(with_february_waiting())
  (form, list) = (screen.press(march), screen.press("v{down}"))
  Store.save.answer_next(:failed("the disk is full"))
  expect screen.press(each("ay", "xy")).contains("Your file couldn't be saved: the disk is full.")
  if each(true, false) {
    expect screen.press("n") == list and screen.press(escape) == form
  } else {
    expect not screen.press("y").contains("couldn't be saved") and Store.changes.size == 1
  }
}

test "if a postponement isn't saved, the question stays open, and she can try again" {
  var screen = Screen.new(with_february_waiting())
  (form, list) = (screen.press(march), screen.press("v{down}"))
  Store.save.answer_next(:failed("the disk is full"))
  question = screen.press("py")
  expect question.contains("Postpone this") and question.contains("saved: the disk is full.")
  expect not screen.session.has_quit()
  if each(true, false) {
    expect screen.press("n") == list and screen.press(escape) == form
  } else {
    _ = screen.press("y")
    expect screen.letter().has("First day:     Tue 23 Feb 2027, whole day")
  }
}
