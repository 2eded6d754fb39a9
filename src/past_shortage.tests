// A shortage before today blocks every request, until she updates her balance.
import time { Date }
import ./account { Account }
import ./balance { Balance }
import ./helpers { FakeStore, day, days, example_account }
import ./leave { Leave }
import ./missing_holidays
import ./model { last_planned_day, live_through, reason_to_refuse }
import ./postpone { refused_postponement, with_waiting_chosen }
import ./quote { Quote }
import ./random_accounts { random_plans }
import ./screen_driver { screen_after }
import ./store { Store }
import ./wording

with Store = FakeStore {}

// The example account with just one vacation, which is 6 hours short on 11 January.
fn short_in_january() -> Account {
  Account { ..example_account(), approved: [days("2027-01-04", "2027-01-11")] }
}

const october = "2027-10-12\r2027-10-12\r"

test "a shortage that has passed gets advice, and nothing about later weeks" {
  screen = screen_after([october], short_in_january(), each("2027-01-12", "2027-06-01"))
  expect screen.contains("Not covered") and screen.contains("It runs out on Mon 11 Jan 2027")
  expect screen.contains("That day has passed. Put today's balance and date in your file.")
  expect not screen.contains("260 weeks") and not screen.contains("on file for")
}

test "today's balance and date put an end to an old shortage" {
  account = Account {
    ..short_in_january(),
    as_of: day("2027-06-01"),
    opening: Balance { current: 44 },
  }

  screen = screen_after([october], account, "2027-06-01")
  expect screen.contains("Covered") and screen.contains("You'd come back to 76 h")
}

test "a shortage today hasn't passed" {
  screen = screen_after([october], short_in_january(), "2027-01-11")
  expect screen.contains("It runs out on Mon 11 Jan 2027") and not screen.contains("has passed")
  expect screen.contains("next 260 weeks") and screen.contains("No holidays on file for 2028")
}

test "dates that overlap other leave get no advice, though a shortage has passed" {
  account = Account { ..short_in_january(), waiting: [days("2027-10-12", "2027-10-12")] }
  screen = screen_after([october], account, "2027-06-01")
  expect screen.contains("It overlaps your waiting request, Tue 12 Oct 2027.")
  expect screen.contains("The same break isn't covered in any of the next 260 weeks.")
  expect not screen.contains("today's balance")
}

test "p gives advice for a shortage that has passed" {
  (today, has_passed) = each(("2027-01-11", false), ("2027-01-12", true), ("2027-06-01", true))
  account = Account { ..short_in_january(), waiting: [days("2027-10-12", "2027-10-12")] }
  screen = refused_postponement(account, today)
  expect screen.contains("run out on Mon 11 Jan 2027") and not screen.contains("2028")
  expect screen.contains("That day has passed. Put today's balance and date in your file.")
    == has_passed
}

// The harms that must never happen: a day that's behind her blocks every request and she isn't told
// the way out, or she's sent to edit her file for a shortage that's still to come.
test "she's told to update her balance just if she was short before today" {
  advice = "Put today's balance and date in your file."
  var advised = 0, not_advised = 0
  for seed in u64(0)..300 {
    (account, drawn) = random_plans(:tight, seed)
    first_short = live_through(account, none).first_short.map(half => half / 2)
    today = (first_short else drawn.first) + [-9, 0, 1, 150][seed % 4]
    request = Leave { ..drawn, first: today + 20, last: today + 20 + drawn.last - drawn.first }
    is_shortage = reason_to_refuse(account, request, today)
      is some(:runs_out(_) | :uncovers(_, _) | :already_short(_, _))
    is_stuck = is_shortage and first_short is some(short) and short < today
    if is_stuck { advised += 1 } else if is_shortage { not_advised += 1 }

    quote = Quote.new(account, today, request)
    answer = wording.answer(quote).join(" ")
    expect answer.contains(advice) == is_stuck
    if is_stuck {
      last_year = Date.from_day_number(max(request.last, last_planned_day(account))).year
      expect not answer.contains("week")
      expect not (missing_holidays.in_answer(quote) is some(year) and year > last_year)
    }

    earlier = Leave { ..request, first: request.first - 7, last: request.last - 7 }
    asked = Account { ..account, waiting: account.waiting + [earlier] }
    var form = with_waiting_chosen(asked, today, account.waiting.size)
    form.ask_to_postpone()
    expect form.notice.contains(advice) == is_stuck
  }

  expect advised >= 20 and not_advised >= 20
}
