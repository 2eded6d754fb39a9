// timeoff FILE
//
// Shows a leave form for the account in FILE, and saves and prints the request that she settles on.
import cli
import io
import screen_io { ScreenIo }
import system
import terminal
import time
import zone
import extra/term_ui as ui
import ./account_file
import ./form { Form }
import ./store { OpenFile, Store }
import ./view
import ./wording

// Her file is only written when she submits a request or confirms a change.
claim never uses files except [files.read, OpenFile.save]
claim never uses Store.save except [Form.submit, Form.confirm]

// Prices a request for time off, and checks it against the leave account in FILE.
data Options {
  file: cli.File,
  today: time.Date?,  // plan as if it were this day, such as 2027-01-06
}

Options is cli.Cli { file as "FILE", today as "--today DATE" }

// How long the program has to finish after a signal such as SIGTERM.
const time_to_stop = 5s

// They're kept together, so that if a panic puts the form back, it can't save over a newer file.
type App { form: Form, file: OpenFile }

// Takes over the terminal, runs the view until it ends, and then puts the terminal back.
fn run_on_screen(edit app: App) -> ui.Ending {
  (ending, received) = terminal.full_screen(time_to_stop, screen => with ScreenIo = screen.io() {
    ui.run(edit app, (edit draft, edit provider) => with ui.View = edit provider {
      with Store = edit draft.file { view.show(edit draft.form) }
    })
  })

  // If a signal stopped the program, it exits by that signal once main has returned.
  if received is some(signal) { Signals.exit_with_signal(signal) }
  ending
}

fn local_date() -> time.Date { zone.local(system.time_zone()).to_local(Clock.now()).date }

fn print_request(letter: [Text]) {
  for line in letter { Console.print(line) }
  Console.print("\nThis request is saved in your file as waiting.")
}

fn main() -> u8 {
  options = cli.read<Options>("timeoff") catch e { return cli.report(e) }
  path = options.file.path()
  contents = io.read(path) catch e { return io.report(1, "timeoff: {e}") }
  account = account_file.parse(contents) catch e {
    return io.report(1, "timeoff: that isn't a valid account: {e.message}")
  }

  today = (options.today else local_date()) catch e {
    return io.report(1, "timeoff: can't tell the date, so give --today: {e}")
  }

  var app = App { form: Form.new(account, today.day_number()), file: OpenFile { path, contents } }
  ending = run_on_screen(edit app) catch e {
    return io.report(1, "timeoff: can't use the terminal: {e}")
  }

  match app.form.stage {
    :submitted => print_request(wording.letter(app.form.quote))
    :postponed(replaced, replacement) => print_request(wording.letter(replacement, replaced))
    :choosing | :reviewing | :listing(_) => {}
  }

  match ending {
    :quit => 0
    :interrupted => 130  // as a shell reports Ctrl-C
  }
}
