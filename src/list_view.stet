// The screen for her list of leave, and what each key does there.
import extra/term_ui as ui
import extra/tui { Run, Style }
import ./bookings { Booking }
import ./form { Form }
import ./listing { Listing }
import ./missing_holidays
import ./question { Question }
import ./widgets { complaint, dialog_keys, hints, muted }
import ./wording

pub fn show(listing: Listing, edit form: Form) {
  year = missing_holidays.in_planned_leave(form.quote.account)
  ui.panel(wording.title("My leave", year), height: :fill, () => {
    if listing.rows.is_empty() { return ui.label(" You have no approved or waiting leave.") }

    ui.label(" {columns("Dates", "Half days", "Cost", "Status")}", style: muted)
    chosen = ui.list("leave", listing.rows.size, listing.chosen, at => {
      row(listing.rows[at], is_chosen: at == listing.chosen)
    })

    if chosen != listing.chosen { form.choose_row(chosen) }
  })

  if not form.notice.is_empty() and listing.question is none {
    ui.column(padding: (1, 0), () => ui.text(form.notice, style: complaint))
  }

  hints([
    ("Up/Down", "choose"),
    ("p", "postpone"),
    ("a", "approve"),
    ("x", "remove or cancel"),
    ("Esc", "back"),
    ("q", "quit"),
  ])

  if ui.is_pressed(:char('p')) { form.ask_to_postpone() }
  if ui.is_pressed(:char('a')) { form.ask_to_approve() }
  if ui.is_pressed(:char('x')) { form.ask_to_remove() }
  if ui.is_pressed(:escape) { form.go_back() }
  if ui.is_pressed(:char('q')) { ui.quit() }
  if listing.question is some(question) { question_dialog(question, edit form) }
}

fn question_dialog(question: Question, edit form: Form) {
  ui.dialog("question", "Change your file", width: :fixed(70), () => {
    ui.column(padding: (1, 1), () => for line in wording.question_lines(question) { ui.text(line) })
    dialog_keys(form.notice, [("y", "yes"), ("n/Esc", "no")])
    if ui.is_pressed(:char('y')) {
      form.confirm()
      if form.stage is :postponed(_, _) { ui.quit() }
    }

    if ui.is_pressed(:char('n')) or ui.is_pressed(:escape) { form.decline() }
  })
}

fn row(booking: Booking, is_chosen: Bool) {
  marker = if is_chosen { ">" } else { " " }
  text = columns(
    wording.dates(booking.leave),
    wording.midday_ends(booking.leave),
    wording.in_hours(booking.price),
    booking.status.name,
  )

  var runs: List<Run> = [Run { text: "{marker}{text}" }]
  if booking.is_short { runs.push(Run { text: " short", style: complaint }) }
  ui.styled_text(runs, wraps: false)
}

// With a marker, "short" and a scrollbar, these fill 80 columns.
fn columns(dates: Str, half_days: Str, cost: Str, status: Str) -> Text {
  "{dates.pad_end(34)} {half_days.pad_end(16)} {cost.pad_start(9)} {status.pad_end(8)}"
}
