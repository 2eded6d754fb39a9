// These tests run the real main as two processes, which have one disk and a terminal each.
import json
import sim
import extra/tui
import server/scenarios { HostProcess, becomes_true, read_file, start_command, write_file }
import ./account_file
import ./helpers { days, example_json }
import ./leave { Leave }
import ./main
import ./screen_driver { down }

fn shows(form: HostProcess, text: Str) -> Bool {
  var pane = tui.Pane.new(80, 24, 0)
  _ = pane.push(form.terminal_output().bytes)
  pane.frame(0).text().contains(text)
}

fn press(form: HostProcess, keys: Str, expected: Str) {
  form.type_text(keys)
  expect becomes_true(1s, () => shows(form, expected))
}

fn open_form() -> HostProcess {
  start_command("maya.json --today 2027-01-06", has_terminal: true)
}

// Either request is covered by itself, but not with the other.
fn review_both() -> (HostProcess, HostProcess) {
  write_file("maya.json", example_json)
  (first, second) = (open_form(), open_form())
  press(first, "2027-02-16\r2027-02-18\r\r", "Ready to submit")
  press(second, "2027-03-02\r2027-03-04\r\r", "Ready to submit")
  (first, second)
}

// Returns whether the request is printed. Otherwise the form has to say why not.
fn submit(form: HostProcess, keys: Str = "\r") -> Bool {
  form.type_text(keys)
  expect becomes_true(
    1m,
    () => form.exit_code() == 0 or shows(form, "has changed, so open it again"),
  )
  form.terminal_output().contains("This request is saved")
}

fn waiting() -> List<Leave> {
  account_file.parse(read_file("maya.json") else panic("it's gone")).waiting
}

test "a request is printed, and counts the next time that the form is opened" with scenarios {
  scenarios.run(main.main, autostart: false, () => {
    write_file("maya.json", example_json)
    form = open_form()
    press(form, "2027-02-16\r2027-02-18\r\r", "Ready to submit")
    expect submit(form) and waiting() == [days("2027-02-16", "2027-02-18")]
    expect form.terminal_output().contains("Leave used:    24 h, with 16 h from carryover")

    var others = json.parse(read_file("maya.json") else panic("it's gone")).tree()
    _ = others.remove("waiting")
    expect others == json.parse(example_json).tree()
    press(open_form(), "2027-03-02\r2027-03-04\r", "Your plans would be 20 h short.")
  })
}

test "the second of two forms is told that the file has changed" with scenarios {
  scenarios.run(main.main, autostart: false, () => {
    (first, second) = review_both()
    expect submit(first) and not submit(second)
    expect waiting() == [days("2027-02-16", "2027-02-18")]

    second.type_text("q")
    expect second.wait_for_exit(1s) == 0
    expect not second.terminal_output().contains("This request is saved")
  })
}

test "if two forms submit at once, just one request is saved and printed" with scenarios {
  scenarios.run(main.main, autostart: false, () => {
    (first, second) = review_both()

    // The second form submits before each of the first's file operations in turn.
    operation = each(1..=40)
    (is_first_printed, interruption) =
      sim.pause_at_file_operation(operation, 1s, () => submit(first), _ => submit(second))

    if operation == 40 { expect interruption is none }  // So no operation was left out.
    expect (interruption else submit(second)) != is_first_printed
    expect waiting()
      == if is_first_printed {
        [days("2027-02-16", "2027-02-18")]
      } else {
        [days("2027-03-02", "2027-03-04")]
      }
  })
}

fn write_example_with(requests: [Leave]) {
  var contents = copy example_json
  for request in requests {
    contents = account_file.edited(contents, :submit(request)).into_bytes()
  }

  write_file("maya.json", contents)
}

// Postpones the request in this row of her list, and returns the lines that are printed.
fn postpone(row: Size) -> List<Text> {
  form = open_form()
  press(form, "v{down.repeat(row)}p", "Postpone this")
  expect submit(form, "y")
  output = form.terminal_output()
  printed = output.cut_text("Time off request from Maya Okafor").1 else panic("it has no title")
  printed.trim().lines().map(line => copy line)
}

test "a postponed request is printed, and its old dates are free the next time" with scenarios {
  scenarios.run(main.main, autostart: false, () => {
    write_example_with([days("2027-02-16", "2027-02-18")])
    expect postpone(row: 1) == [
      "Replaces:      Tue 16 Feb to Thu 18 Feb 2027",
      "First day:     Tue 23 Feb 2027, whole day",
      "Last day:      Thu 25 Feb 2027, whole day",
      "Leave used:    24 h, with 16 h from carryover",
      "Holidays:      None",
      "Back at work:  Fri 26 Feb 2027, in the morning",
      "Balance then:  16 h, as projected on Wed 6 Jan 2027",
      "",
      "This request is saved in your file as waiting.",
    ]
    expect waiting() == [days("2027-02-23", "2027-02-25")]

    form = open_form()
    press(form, "2027-02-16\r2027-02-16\rh", "It takes 4 h")
    expect shows(form, "You'd come back to 36 h on Tue 16 Feb 2027, in the afternoon.")
  })
}

test "a postponed request is priced again" with scenarios {
  scenarios.run(main.main, autostart: false, () => {
    write_example_with([days("2027-08-30", "2027-09-03")])
    expect postpone(row: 2)[3..7] == [
      "Leave used:    28 h",
      "Holidays:      Labor Day",
      "Back at work:  Mon 13 Sep 2027, in the morning",
      "Balance then:  14 h, as projected on Wed 6 Jan 2027",
    ]
    expect waiting() == [days("2027-09-06", "2027-09-10")]
  })
}

fn midday_to_midday(first: Str, last: Str) -> Leave {
  Leave { ..days(first, last), starts_at_midday: true, ends_at_midday: true }
}

test "a postponed request keeps its half days and its place, and can overlap itself"
    with scenarios {
  scenarios.run(main.main, autostart: false, () => {
    friday = days("2027-02-12", "2027-02-12")
    write_example_with([midday_to_midday("2027-10-06", "2027-10-14"), friday])
    expect postpone(row: 3)[..7] == [
      "Replaces:      Wed 6 Oct to Thu 14 Oct 2027, midday to midday",
      "First day:     Wed 13 Oct 2027, afternoon only",
      "Last day:      Thu 21 Oct 2027, morning only",
      "Leave used:    44 h",
      "Holidays:      None",
      "Back at work:  Thu 21 Oct 2027, in the afternoon",
      "Balance then:  8 h, as projected on Wed 6 Jan 2027",
    ]
    expect waiting() == [midday_to_midday("2027-10-13", "2027-10-21"), friday]
  })
}

// Both forms have a question open about the same waiting request.
fn ask_to_approve_and_postpone() -> (HostProcess, HostProcess) {
  write_example_with([days("2027-02-16", "2027-02-18")])
  (approving, postponing) = (open_form(), open_form())
  press(approving, "v{down}a", "Was this waiting request approved?")
  press(postponing, "v{down}p", "Postpone this")
  (approving, postponing)
}

// Returns whether the approval is saved. Otherwise the form has to say why not.
fn approve(form: HostProcess) -> Bool {
  form.type_text("y")
  expect becomes_true(1m, () => shows(form, "24 h approved") or shows(form, "has changed"))
  not shows(form, "has changed")
}

fn is_february_approved() -> Bool {
  account = account_file.parse(read_file("maya.json") else panic("it's gone"))
  account.approved.has(days("2027-02-16", "2027-02-18"))
}

test "a request that another form has approved isn't postponed" with scenarios {
  scenarios.run(main.main, autostart: false, () => {
    (approving, postponing) = ask_to_approve_and_postpone()
    expect approve(approving) and not submit(postponing, "y") and shows(postponing, "Postpone this")

    postponing.type_text("q")
    expect postponing.wait_for_exit(1s) == 0
    expect not postponing.terminal_output().contains("Time off request")
    expect is_february_approved() and waiting().is_empty()
  })
}

test "if one form approves a request as another postpones it, just one does" with scenarios {
  scenarios.run(main.main, autostart: false, () => {
    (approving, postponing) = ask_to_approve_and_postpone()
    operation = each(1..=40)
    (is_postponed, interruption) = sim.pause_at_file_operation(
      operation,
      1s,
      () => submit(postponing, "y"),
      _ => approve(approving),
    )

    if operation == 40 { expect interruption is none }  // So no operation was left out.
    expect (interruption else approve(approving)) != is_postponed
    expect is_february_approved() != is_postponed
    expect if is_postponed {
      waiting() == [days("2027-02-23", "2027-02-25")]
    } else {
      waiting().is_empty()
    }
  })
}
