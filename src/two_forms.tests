// These tests run the real main as two processes, which have one disk and a terminal each.
import json
import sim
import extra/tui
import server/scenarios { HostProcess, becomes_true, read_file, start_command, write_file }
import ./account_file
import ./helpers { days }
import ./leave { Leave }
import ./main

const example: [u8] = embed "../examples/maya.json"

fn shows(form: HostProcess, text: Str) -> Bool {
  var pane = tui.Pane.new(80, 24, 0)
  _ = pane.push(form.terminal_output().bytes)
  pane.frame(0).text().contains(text)
}

fn press(form: HostProcess, keys: Str, expected: Str) {
  form.type_text(keys)
  expect becomes_true(1s, () => shows(form, expected))
}

fn open_form() -> HostProcess {
  start_command("maya.json --today 2027-01-06", has_terminal: true)
}

// Either request is covered by itself, but not with the other.
fn review_both() -> (HostProcess, HostProcess) {
  write_file("maya.json", example)
  (first, second) = (open_form(), open_form())
  press(first, "2027-02-16\r2027-02-18\r\r", "Ready to submit")
  press(second, "2027-03-02\r2027-03-04\r\r", "Ready to submit")
  (first, second)
}

// Returns whether the request is printed. Otherwise the form has to say why not.
fn submit(form: HostProcess) -> Bool {
  form.type_text("\r")
  expect becomes_true(
    1m,
    () => form.exit_code() == 0 or shows(form, "has changed, so open it again"),
  )
  form.terminal_output().contains("This request is saved")
}

fn waiting() -> List<Leave> {
  account_file.parse(read_file("maya.json") else panic("it's gone")).waiting
}

test "a request is printed, and counts the next time that the form is opened" with scenarios {
  scenarios.run(main.main, autostart: false, () => {
    write_file("maya.json", example)
    form = open_form()
    press(form, "2027-02-16\r2027-02-18\r\r", "Ready to submit")
    expect submit(form) and waiting() == [days("2027-02-16", "2027-02-18")]
    expect form.terminal_output().contains("Leave used:    24 h, with 16 h from carryover")

    var others = json.parse(read_file("maya.json") else panic("it's gone")).tree()
    _ = others.remove("waiting")
    expect others == json.parse(example).tree()
    press(open_form(), "2027-03-02\r2027-03-04\r", "Your plans would be 20 h short.")
  })
}

test "the second of two forms is told that the file has changed" with scenarios {
  scenarios.run(main.main, autostart: false, () => {
    (first, second) = review_both()
    expect submit(first) and not submit(second)
    expect waiting() == [days("2027-02-16", "2027-02-18")]

    second.type_text("q")
    expect second.wait_for_exit(1s) == 0
    expect not second.terminal_output().contains("This request is saved")
  })
}

test "if two forms submit at once, just one request is saved and printed" with scenarios {
  scenarios.run(main.main, autostart: false, () => {
    (first, second) = review_both()

    // The second form submits before each of the first's file operations in turn.
    operation = each(1..=40)
    (is_first_printed, interruption) =
      sim.pause_at_file_operation(operation, 1s, () => submit(first), _ => submit(second))

    if operation == 40 { expect interruption is none }  // So no operation was left out.
    expect (interruption else submit(second)) != is_first_printed
    expect waiting()
      == if is_first_printed {
        [days("2027-02-16", "2027-02-18")]
      } else {
        [days("2027-03-02", "2027-03-04")]
      }
  })
}
