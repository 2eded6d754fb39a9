// What the screen shows, and what each key does.
import extra/term_ui as ui
import extra/tui { Key, Run, Style }
import ./calendar
import ./forecast_table
import ./form { End, Form }
import ./list_view
import ./missing_holidays
import ./quote { Quote }
import ./widgets { complaint, dialog_keys, hints, muted }
import ./wording

const min_request_width = 34

const day_steps: [(Key, Int); 4] = [(:left, -1), (:right, 1), (:up, -7), (:down, 7)]

pub fn show(edit form: Form) {
  heading(form.quote)
  if form.stage is :listing(listing) { return list_view.show(listing, edit form) }

  ui.with_size((columns, _) => {
    ui.row(height: :fit, () => {
      request_panel(form)
      if columns >= min_request_width + calendar.width { calendar.show(form) }
    })

    answer_panel(form.quote)
    forecast_table.show(form)
    status_line(form)
  })

  handle_keys(edit form)
  if form.stage is :reviewing { review_dialog(wording.letter(form.quote), edit form) }
}

fn review_dialog(letter: [Text], edit form: Form) {
  ui.dialog("review", "Ready to submit", width: :fixed(62), () => {
    ui.column(padding: (1, 1), () => for line in letter { ui.text(line) })
    dialog_keys(form.notice, [("Enter", "save it, print it and leave"), ("Esc", "go back")])
    if ui.is_pressed(:escape) { form.go_back() }
    if ui.is_pressed(:enter) {
      form.submit()
      if form.stage is :submitted { ui.quit() }
    }
  })
}

fn handle_keys(edit form: Form) {
  for (key, days) in day_steps {
    if ui.is_pressed(key) { form.move_days(days) }
  }

  if ui.is_pressed(:page_up) { form.move_months(-1) }
  if ui.is_pressed(:page_down) { form.move_months(1) }
  if ui.is_pressed(:tab) or ui.is_pressed(:tab, mods: :shift) { form.switch_end() }

  if ui.is_pressed(:char('h')) { form.toggle_half_day() }
  if ui.is_pressed(:char('w')) { form.take_later_week() }
  if ui.is_pressed(:char('v')) { form.open_list() }
  if ui.is_pressed(:char('[')) { form.scroll_forecast(-1) }
  if ui.is_pressed(:char(']')) { form.scroll_forecast(1) }
  if ui.is_pressed(:char('q')) { ui.quit() }

  // The form supplies a date's dashes, so typing them does nothing.
  for digit in "0123456789".chars {
    if ui.is_pressed(:char(digit)) { form.type_digit(digit) }
  }

  // Only a paste's digits count, so that a line ending in it can't submit a request.
  ui.on_event(event => {
    :paste(text) = event else return false
    for char in text.chars {
      if char is '0'..='9' { form.type_digit(char) }
    }

    true
  })

  if ui.is_pressed(:backspace) { form.delete_digit() }
  if ui.is_pressed(:escape) { form.cancel_typing() }
  if ui.is_pressed(:enter) {
    if form.is_typing() { form.enter_typed_date() } else { form.review() }
  }
}

fn heading(quote: Quote) {
  ui.row(gap: 2, padding: (1, 0), () => {
    ui.label("Time off for {quote.account.name}", style: Style { bold: true }, width: :fill)
    ui.label("Today is {wording.date(quote.today)}", style: muted)
  })
}

fn request_panel(form: Form) {
  request = form.quote.request
  ui.panel("Request", width: :fill, () => {
    date_field(form, :first, "First day", wording.date(request.first))
    field("", wording.part_taken_off(request, request.first))
    date_field(form, :last, "Last day", wording.date(request.last))
    field("", wording.part_taken_off(request, request.last))
    ui.label("")
    field("Cost", wording.in_hours(form.quote.price), Style { bold: true })
    field("Holidays", wording.holidays(form.quote).text)
  })
}

fn date_field(form: Form, end: End, title: Str, value: Str) {
  is_edited = form.editing == end
  shown: Text = if is_edited and form.is_typing() { form.typed_date() } else { value }
  field(title, shown, Style { bold: true, reverse: is_edited }, is_marked: is_edited)
}

fn field(title: Str, value: Str, style: Style = Style {}, is_marked: Bool = false) {
  marker = if is_marked { ">" } else { " " }
  ui.styled_text(
    [Run { text: "{marker}{title.pad_end(10)}" }, Run { text: value, style }],
    wraps: false,
  )
}

fn answer_panel(quote: Quote) {
  (verdict, style) = match quote.refusal {
    none => ("Covered", Style { color: :green })
    some(:too_early(_) | :no_working_hours | :overlaps(_)) =>
      ("Check the dates", Style { color: :yellow })
    some(_) => ("Not covered", Style { color: :red })
  }

  title = wording.title(verdict, missing_holidays.in_answer(quote))

  // There are always three rows or more, so that what's below doesn't jump as she moves the dates.
  lines = wording.answer(quote)
  ui.panel(title, padding: (1, 0), border_style: style, () => {
    for line in lines { ui.text(line) }
    for _ in lines.size..3 { ui.label("") }
  })
}

fn status_line(form: Form) {
  if not form.notice.is_empty() and form.stage is not :reviewing {
    return ui.label(" {form.notice}", style: complaint)
  }

  if form.is_typing() {
    return hints([("0-9", "year, month and day"), ("Enter", "set the date"), ("Esc", "cancel")])
  }

  hints([
    ("0-9/arrows", "date"),
    ("PgUp/Dn", "month"),
    ("Tab", "switch"),
    ("h", "half"),
    ("[ ]", "scroll"),
    ("v", "list"),
    ("q", "quit"),
  ])
}
