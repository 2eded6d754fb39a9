// These tests run the real main as two processes, which have one disk and a terminal each.
import sim
import server/scenarios { HostProcess, becomes_true, read_file, write_file }
import ./account_file
import ./helpers { days, example_json }
import ./main
import ./process_driver { open_form, press, shows, submit, waiting, write_example_with }
import ./screen_driver { down }

// Either request is covered by itself, but not with the other.
fn review_both() -> (HostProcess, HostProcess) {
  write_file("maya.json", example_json)
  (first, second) = (open_form(), open_form())
  press(first, "2027-02-16\r2027-02-18\r\r", "Ready to submit")
  press(second, "2027-03-02\r2027-03-04\r\r", "Ready to submit")
  (first, second)
}

test "the second of two forms is told that the file has changed" with scenarios {
  scenarios.run(main.main, autostart: false, () => {
    (first, second) = review_both()
    expect submit(first) and not submit(second)
    expect waiting() == [days("2027-02-16", "2027-02-18")]

    second.type_text("q")
    expect second.wait_for_exit(1s) == 0
    expect not second.terminal_output().contains("This request is saved")
  })
}

test "if two forms submit at once, just one request is saved and printed" with scenarios {
  scenarios.run(main.main, autostart: false, () => {
    (first, second) = review_both()

    // The second form submits before each of the first's file operations in turn.
    operation = each(1..=40)
    (is_first_printed, interruption) =
      sim.pause_at_file_operation(operation, 1s, () => submit(first), _ => submit(second))

    if operation == 40 { expect interruption is none }  // So no operation was left out.
    expect (interruption else submit(second)) != is_first_printed
    expect waiting()
      == if is_first_printed {
        [days("2027-02-16", "2027-02-18")]
      } else {
        [days("2027-03-02", "2027-03-04")]
      }
  })
}

// Both forms have a question open about the same waiting request.
fn ask_to_approve_and_postpone() -> (HostProcess, HostProcess) {
  write_example_with([days("2027-02-16", "2027-02-18")])
  (approving, postponing) = (open_form(), open_form())
  press(approving, "v{down}a", "Was this waiting request approved?")
  press(postponing, "v{down}p", "Postpone this")
  (approving, postponing)
}

// Returns whether the approval is saved. Otherwise the form has to say why not.
fn approve(form: HostProcess) -> Bool {
  form.type_text("y")
  expect becomes_true(1m, () => shows(form, "24 h approved") or shows(form, "has changed"))
  not shows(form, "has changed")
}

fn is_february_approved() -> Bool {
  account = account_file.parse(read_file("maya.json") else panic("it's gone"))
  account.approved.has(days("2027-02-16", "2027-02-18"))
}

test "a request that another form has approved isn't postponed" with scenarios {
  scenarios.run(main.main, autostart: false, () => {
    (approving, postponing) = ask_to_approve_and_postpone()
    expect approve(approving) and not submit(postponing, "y") and shows(postponing, "Postpone this")

    postponing.type_text("q")
    expect postponing.wait_for_exit(1s) == 0
    expect not postponing.terminal_output().contains("Time off request")
    expect is_february_approved() and waiting().is_empty()
  })
}

test "if one form approves a request as another postpones it, just one does" with scenarios {
  scenarios.run(main.main, autostart: false, () => {
    (approving, postponing) = ask_to_approve_and_postpone()
    operation = each(1..=40)
    (is_postponed, interruption) = sim.pause_at_file_operation(
      operation,
      1s,
      () => submit(postponing, "y"),
      _ => approve(approving),
    )

    if operation == 40 { expect interruption is none }  // So no operation was left out.
    expect (interruption else approve(approving)) != is_postponed
    expect is_february_approved() != is_postponed
    expect if is_postponed {
      waiting() == [days("2027-02-23", "2027-02-25")]
    } else {
      waiting().is_empty()
    }
  })
}
