// The forecast as a table, with a row for each month.
import time
import extra/term_ui as ui
import extra/tui { Run, Style }
import ./forecast { Month }
import ./form { Form }
import ./hours { Hours }
import ./wording

const titles = ["Earned", "Over cap", "Approved", "Request", "Expired", "Balance"]
const column_width = 9
const bar_width = 12

pub fn show(form: Form) {
  policy = form.quote.account.policy
  expiry = "{policy.expiry_day} {time.month_names[policy.expiry_month - 1]}"
  title = "Forecast in hours: cap {wording.number(policy.cap)}, carryover good through {expiry}"
  ui.panel(title, height: :fill, padding: (1, 0), () => ui.with_size((_, rows) => {
    heading = titles.map(name => name.pad_start(column_width)).join("")
    ui.label("Month   {heading}", style: Style { dim: true })
    months = form.quote.forecast.months[form.top_month..]
    for month in months.first_items(max(rows - 1, 0)) { month_row(month, policy.cap) }
  }))
}

fn month_row(month: Month, cap: Hours) {
  name = wording.format_day("%b %Y", month.month.first_day().day_number())
  balance = wording.number(month.closing.total()).pad_start(column_width)
  last = if month.short > 0 {
    Run { text: "  {wording.number(month.short)} short", style: Style { color: :red, bold: true } }
  } else {
    Run { text: "  {bar(month.closing.total(), cap)}", style: Style { color: :blue } }
  }

  runs: List<Run> = [
    Run { text: name, style: Style { bold: month.requested > 0 } },
    change("+", month.earned, :usual),
    change("", month.over_cap, :yellow),
    change("-", month.approved, :green),
    change("-", month.requested, :cyan),
    change("-", month.expired, :yellow),
    Run { text: balance, style: Style { bold: true } },
    last,
  ]

  ui.styled_text(runs, wraps: false)
}

fn change(sign: Str, amount: Hours, color: tui.Color) -> Run {
  text = if amount == 0 { "" } else { "{sign}{wording.number(amount)}" }
  Run { text: text.pad_start(column_width), style: Style { color } }
}

// The bar is full at the cap.
fn bar(balance: Hours, cap: Hours) -> Text {
  if balance == 0 { return "" }
  "■".repeat((balance.units * bar_width).ceil_div(max(cap, balance).units))
}
