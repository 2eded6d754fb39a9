// Six weeks of days around the date that she's choosing. Each day has a mark for its morning and
// one for its afternoon, which differ in shape as well as in color.
import extra/term_ui as ui
import extra/tui { Run, Style }
import ./form { Form }
import ./leave { Day, Half, date_of }
import ./quote { Quote }
import ./wording

const weeks_shown = 6
pub const width = 42

table Mark  | glyph: Str | style: Style {
  requested | "█"        | Style { color: :cyan }
  approved  | "▒"        | Style { color: :green }
  waiting   | "?"        | Style { color: :magenta }
  clash     | "!"        | Style { color: :red, bold: true }
  holiday   | "*"        | Style { color: :yellow }
  working   | "·"        | Style { dim: true }
  free      | " "        | Style {}
}

fn mark(quote: Quote, day: Day, half: Half) -> Mark {
  if quote.account.schedule.holidays.has(day) { return :holiday }
  if quote.account.schedule.hours(day, half) == 0 { return :free }

  match (quote.request.includes(day, half), quote.account.is_planned(day, half)) {
    (true, true) => :clash
    (true, false) => :requested
    (false, true) => if quote.account.is_approved(day, half) { :approved } else { :waiting }
    (false, false) => :working
  }
}

pub fn show(form: Form) {
  // It starts a week before the break, unless that would hide the end that she's moving.
  top = max(
    monday_of(form.quote.request.first) - 7,
    monday_of(form.edited_day()) - 7 * (weeks_shown - 1),
  )
  ui.panel("█request ▒approved ?waiting *holiday", width: :fixed(width), () => {
    ui.label("     Mo   Tu   We   Th   Fr   Sa   Su", style: Style { dim: true })
    for row in 0..weeks_shown { week(form, top + 7 * row, is_top: row == 0) }
  })
}

fn monday_of(day: Day) -> Int { day + 1 - date_of(day).weekday() }

fn week(form: Form, monday: Int, is_top: Bool) {
  var month = "", cells = List<Run>()
  for number in monday..monday + 7 {
    day = Day.of(number) else {
      cells.push(Run { text: "     " })
      continue
    }

    // The label stands beside Monday, so it's Monday's month.
    if number == monday and (is_top or date_of(day).day <= 7) {
      month = wording.format_day("%b", day)
    }

    cells.append(day_cell(form, day))
  }

  cells.insert(0, Run { text: " {month.pad_end(3)}", style: Style { bold: true } })
  ui.styled_text(cells, wraps: false)
}

fn day_cell(form: Form, day: Day) -> List<Run> {
  is_requested = form.quote.request.first <= day <= form.quote.request.last
  style = Style {
    bold: is_requested,
    dim: day < form.quote.today,
    underline: day == form.quote.today,
    reverse: day == form.edited_day(),
  }

  var runs: List<Run> = [Run { text: " " }, Run { text: "{date_of(day).day}".pad_start(2), style }]
  for half in Half.all {
    shown = mark(form.quote, day, half)
    runs.push(Run { text: shown.glyph, style: shown.style })
  }

  runs
}
