// The forecast as a table, with a row for each month.
import time
import extra/term_ui as ui
import extra/tui { Run, Style }
import ./forecast { Month }
import ./form { Form }
import ./hours { Hours }
import ./wording

// Each column is as wide as its title and a space. At 80 columns, that leaves just enough room for
// the bar, or for the most hours that a month can be short.
table Column | title: Str | sign: Str | style: Style {
  earned     | "Earned"   | "+"       | Style {}
  over_cap   | "Over cap" | ""        | Style { color: :yellow }
  approved   | "Approved" | "-"       | Style { color: :green }
  waiting    | "Waiting"  | "-"       | Style { color: :magenta }
  requested  | "Request"  | "-"       | Style { color: :cyan }
  expired    | "Expired"  | "-"       | Style { color: :yellow }
  balance    | "Balance"  | ""        | Style { bold: true }
}

const bar_width = 12

pub fn show(form: Form) {
  policy = form.quote.account.policy
  expiry = "{policy.expiry_day} {time.month_names[policy.expiry_month - 1]}"
  title = "Forecast in hours: cap {wording.number(policy.cap)}, carryover good through {expiry}"
  ui.panel(title, height: :fill, () => ui.with_size((_, rows) => {
    heading = Column.all.map(column => " {column.title}").join("")
    ui.label("Month   {heading}", style: Style { dim: true })
    months = form.quote.forecast.months[form.top_month..]
    for month in months.first_items(max(rows - 1, 0)) { month_row(month, policy.cap) }
  }))
}

fn month_row(month: Month, cap: Hours) {
  name = wording.format_day("%b %Y", month.month.first_day().day_number())
  last = if month.short > 0 {
    hours = wording.number(month.short).pad_start(6)
    Run { text: " {hours} short", style: Style { color: :red, bold: true } }
  } else {
    Run { text: " {bar(month.closing.total(), cap)}", style: Style { color: :blue } }
  }

  runs: List<Run> = [
    Run { text: name, style: Style { bold: month.requested > 0 } },
    cell(:earned, month.earned),
    cell(:over_cap, month.over_cap),
    cell(:approved, month.approved),
    cell(:waiting, month.waiting),
    cell(:requested, month.requested),
    cell(:expired, month.expired),
    cell(:balance, month.closing.total()),
    last,
  ]

  ui.styled_text(runs, wraps: false)
}

fn cell(column: Column, amount: Hours) -> Run {
  is_blank = amount == 0 and column is not :balance
  text = if is_blank { "" } else { "{column.sign}{wording.number(amount)}" }
  Run { text: " {text.pad_start(column.title.size)}", style: column.style }
}

// The bar is full at the cap.
fn bar(balance: Hours, cap: Hours) -> Text {
  if balance == 0 { return "" }
  "■".repeat((balance.units * bar_width).ceil_div(max(cap, balance).units))
}
