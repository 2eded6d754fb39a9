import ./helpers { FakeStore, example_account }
import ./screen_driver { Screen, screen_after }
import ./store { Store }

with Store = FakeStore {}

test "the calendar marks each half day" {
  screen = screen_after(["2027-02-11\r\th\t"])
  expect screen.contains("Feb  1··  2··  3··  4··  5·   6    7 ")
  expect screen.contains("     8··  9·· 10·· 11·█ 12█  13   14 ")
  expect screen.contains("    15** 16·· 17··")
  expect screen_after(["2027-05-21\r"]).contains("24!! 25!! 26▒▒ 27▒▒ 28▒ ")
}

test "a week that spans two months is labeled by its Monday" {
  screen = screen_after(["2027-04-05\r"])
  expect screen.contains("Mar 29·· 30·· 31··  1··") and screen.contains("Apr  5██")
}

test "the calendar follows the last day of a long break" {
  expect screen_after(["\t2027-04-01\r"]).contains("    29██ 30██ 31██  1██  2· ")
}

test "the calendar can show the first and last days that there are" {
  expect screen_after(["0000-01-01\r"]).contains("Sat 1 Jan 0000")
  expect screen_after(["9999-12-27\r"]).contains("31█ ")
}

test "the calendar is beside the request at 76 columns, and is left out at 75" {
  columns = each(75, 76)
  var screen = Screen.new(example_account(), size: (columns, 24))
  form = screen.draw()
  expect form.contains("Mo   Tu   We") == (columns == 76)
  expect form.lines().any(line => line.contains("First day") and line.contains("Mo   Tu"))
    == (columns == 76)
  expect form.contains("First day Mon 11 Jan 2027") and form.contains("Last day  Fri 15 Jan 2027")
  expect form.contains("Cost      36 h") and form.contains("Not covered")
}
