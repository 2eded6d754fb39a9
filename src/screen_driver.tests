// Drives the form by its keys, in a Session that runs the view with no terminal.
import extra/term_ui as ui
import ./account { Account }
import ./form { Form }
import ./helpers { day, with_may_vacation }
import ./view
import ./wording

pub const up = "\x1b[A"
pub const down = "\x1b[B"
pub const right = "\x1b[C"
pub const left = "\x1b[D"
pub const page_up = "\x1b[5~"
pub const page_down = "\x1b[6~"
pub const shift_tab = "\x1b[Z"
pub const escape = "\x1b"
pub const backspace = "\x7f"

// Types a request that the example account covers, unless February is waiting.
pub const march = "2027-03-02\r2027-03-04\r"

// A terminal sends pasted text between these marks, and not as keys.
pub fn pasted(text: Str) -> Text { "\x1b[200~{text}\x1b[201~" }

const usual_size = (80, 24)

pub data Screen { form: Form, session: ui.Session }

pub fn Screen.new(
  take account: Account,
  today: Str = "2027-01-06",
  size: (Int, Int) = usual_size,
) -> Screen {
  Screen { form: Form.new(account, day(today)), session: ui.Session.new(size) }
}

// Returns a copy of the form in a new session, which hasn't quit.
pub fn Screen.fork(self) -> Screen { Screen { form: @form, session: ui.Session.new(usual_size) } }

pub fn Screen.draw(edit self) -> Text {
  edit form = @form
  @session.render((edit provider) => with ui.View = edit provider { view.show(edit form) }).text()
}

// Returns the text on the screen after these keys.
pub fn Screen.press(edit self, keys: Str) -> Text {
  @session.send_keys(keys)
  @draw()
}

// The same, on a new form. Each item is sent by itself, so that an Esc isn't joined to the next
// key.
pub fn screen_after(
  keys: [Str],
  take account: Account = with_may_vacation(),
  today: Str = "2027-01-06",
) -> Text {
  var screen = Screen.new(account, today)
  for key in keys { screen.session.send_keys(key) }
  screen.draw()
}

// Returns the request that's printed once the form has closed.
pub fn Screen.letter(self) -> List<Text> {
  expect @session.has_quit()
  match @form.stage {
    :submitted => wording.letter(@form.quote)
    :postponed(replaced, replacement) => wording.letter(replacement, replaced)
    else => panic("nothing is printed")
  }
}

fn words_in(line: Str) -> Text { line.replace("│", "").words().list().join(" ") }

// Returns the words in each row of the list.
pub fn rows(screen: Str) -> List<Text> {
  screen.lines()
    .filter(line => line.contains(" h approved") or line.contains(" h waiting"))
    .map(line => words_in(line))
}

pub fn chosen(screen: Str) -> Text {
  rows(screen).first_where(row => row.starts_with(">")) else panic("no row is chosen")
}

// Returns the words in the forecast's row for a month.
pub fn forecast_row(screen: Str, month: Str) -> Text? {
  line = try screen.lines().first_where(line => line.starts_with("│{month}"))
  words_in(line)
}
