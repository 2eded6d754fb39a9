// What the form and her list both draw.
import extra/term_ui as ui
import extra/tui { Run, Style }

pub const muted = Style { dim: true }
pub const complaint = Style { color: :red, bold: true }

pub fn hints(keys: [(Str, Str)]) {
  var runs = List<Run>()
  for (key, action) in keys {
    runs.push(Run { text: " {key} ", style: Style { bold: true } })
    runs.push(Run { text: "{action} ", style: muted })
  }

  ui.styled_text(runs)
}

// A dialog stays open if its change isn't saved, and she can then try again or quit.
pub fn dialog_keys(notice: Str, keys: [(Str, Str)]) {
  if notice.is_empty() { return hints(keys) }

  ui.column(padding: (1, 0), () => ui.text(notice, style: complaint))
  hints(keys + [("q", "quit")])
  if ui.is_pressed(:char('q')) { ui.quit() }
}
