// Drives the real main as a process, with a terminal of its own, on a simulated machine.
import extra/tui
import server/scenarios { HostProcess, becomes_true, read_file, start_command, write_file }
import ./account_file
import ./helpers { example_json }
import ./leave { Leave }

pub fn write_example_with(requests: [Leave]) {
  var contents = copy example_json
  for request in requests {
    contents = account_file.edited(contents, :submit(request)).into_bytes()
  }

  write_file("maya.json", contents)
}

pub fn open_form() -> HostProcess {
  start_command("maya.json --today 2027-01-06", has_terminal: true)
}

pub fn shows(form: HostProcess, text: Str) -> Bool {
  var pane = tui.Pane.new(80, 24, 0)
  _ = pane.push(form.terminal_output().bytes)
  pane.frame(0).text().contains(text)
}

pub fn press(form: HostProcess, keys: Str, expected: Str) {
  form.type_text(keys)
  expect becomes_true(1s, () => shows(form, expected))
}

// Returns whether the request is printed. Otherwise the form has to say why not.
pub fn submit(form: HostProcess, keys: Str = "\r") -> Bool {
  form.type_text(keys)
  expect becomes_true(
    1m,
    () => form.exit_code() == 0 or shows(form, "has changed, so open it again"),
  )
  form.terminal_output().contains("This request is saved")
}

pub fn waiting() -> List<Leave> {
  account_file.parse(read_file("maya.json") else panic("it's gone")).waiting
}
