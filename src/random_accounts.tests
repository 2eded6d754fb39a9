// Draws the accounts and requests on which the rules are compared with the model.
import random
import time { Date }
import ./account { Account }
import ./balance { Balance, Policy }
import ./decision
import ./hours { Hours }
import ./leave { Leave }
import ./model { expiry, live_through, reason_to_refuse }
import ./schedule { Schedule, Workday }

fn random_leave(edit rng: random.Rng, from: Int) -> Leave {
  first = from + rng.below(400)
  random_halves(edit rng, first, first + rng.below(12))
}

// Each end is at midday about one time in `one_in`.
pub fn random_halves(edit rng: random.Rng, first: Int, last: Int, one_in: Int = 3) -> Leave {
  starts_at_midday = rng.below(one_in) == 0
  ends_at_midday = rng.below(one_in) == 0 and not (first == last and starts_at_midday)
  Leave { first, last, starts_at_midday, ends_at_midday }
}

fn quarter_hours(edit rng: random.Rng, most: Int) -> Hours {
  Hours.units(25 * rng.below(4 * most + 1))
}

// The amounts are close to what a leave costs, so that each rule often decides the answer.
pub fn random_account(edit rng: random.Rng) -> Account {
  as_of = 20_800 + rng.below(730)
  var schedule = Schedule { week: [Workday {}; 7] }
  for edit workday in schedule.week {
    if rng.below(4) > 0 {
      workday = Workday {
        morning: quarter_hours(edit rng, 5),
        afternoon: quarter_hours(edit rng, 5),
      }
    }
  }

  for _ in 0..rng.below(40) { schedule.holidays[as_of + rng.below(600)] = "Holiday" }
  policy = Policy {
    monthly_hours: quarter_hours(edit rng, 14),
    cap: 15 + quarter_hours(edit rng, 80),
    expiry_month: 1 + rng.below(12),
    expiry_day: 1 + rng.below(31),
  }

  date = Date.from_day_number(as_of)
  carryover: Hours = if date <= expiry(policy, date.year) { quarter_hours(edit rng, 40) } else { 0 }
  opening = Balance { carryover, current: quarter_hours(edit rng, 40) }
  var approved = List<Leave>()
  for _ in 0..rng.below(4) { approved.push(random_leave(edit rng, as_of - 10)) }
  Account { name: "Maya", schedule, policy, as_of, opening, approved }
}

// Returns an account whose approved leave takes about all that she'll have, and a request shortly
// before that. Plans that are drawn one by one seldom compete for the same hours.
fn tight_plans(edit rng: random.Rng) -> (Account, Leave) {
  var account = Account { ..random_account(edit rng), approved: [] }
  if account.opening.carryover > 0 and rng.below(3) == 0 {
    account.opening = Balance { carryover: account.policy.cap }
  }

  first = account.as_of + rng.below(300)
  request = random_halves(edit rng, first, first + rng.below(8))
  start = request.last + if rng.below(5) == 0 { 0 } else { rng.below(100) }
  long = Account { ..account, approved: [Leave { first: start, last: start + 90 }] }
  short = live_through(long, none).first_short else (2 * start)
  vacation = random_halves(edit rng, start, max(short / 2 + 1 - rng.below(5), start))
  account.approved = [vacation]

  // Half of the vacations are booked in two parts that meet at midday, in either order.
  midday = vacation.last - rng.below(2)
  if rng.below(2) == 0 and vacation.first < midday and not vacation.ends_at_midday {
    account.approved = [
      Leave { ..vacation, last: midday, ends_at_midday: true },
      Leave { first: midday, last: vacation.last, starts_at_midday: true },
    ]

    rng.shuffle(edit account.approved)
  }

  (account, request)
}

fn loose_plans(edit rng: random.Rng) -> (Account, Leave) {
  account = random_account(edit rng)
  (account, random_leave(edit rng, account.as_of))
}

pub type Plans = loose | tight

pub fn random_plans(plans: Plans, seed: u64) -> (Account, Leave) {
  var rng = random.new(seed)
  (account, request) = match plans {
    :loose => loose_plans(edit rng)
    :tight => tight_plans(edit rng)
  }

  (with_some_waiting(edit rng, account), request)
}

// Each vacation stays approved, is waiting instead, or has its last day in both lists.
pub fn with_some_waiting(edit rng: random.Rng, account: Account) -> Account {
  var mixed = Account { ..account, approved: [] }
  for vacation in account.approved {
    kind = rng.below(5)
    if kind < 2 { mixed.waiting.push(vacation) } else { mixed.approved.push(vacation) }
    if kind == 2 and vacation.first < vacation.last {
      mixed.waiting.push(Leave { ..vacation, first: vacation.last, starts_at_midday: false })
    }
  }

  mixed
}

// If a change to the drawing made some answer rare, the comparisons would pass without trying it.
test "the drawn plans often reach each answer, and agree with the model there" {
  var counts = Map<Text, Int>()
  for seed in u64(0)..600 {
    (account, request) = random_plans(:tight, seed)
    reason = reason_to_refuse(account, request, account.as_of)
    expect decision.refusal(account, request, account.as_of) == reason
    answer: Text = if reason is some(refusal) { "{refusal}" } else { "accepted" }
    counts.increment(answer.cut('(').0)
    if live_through(account, none).short > 0
        and reason is not some(:already_short(_, _) | :overlaps(_) | :no_working_hours) {
      counts.increment("covers short leave")
    }
  }

  expect counts["uncovers"] >= 100 and counts["accepted"] >= 100
  for answer in ["runs_out", "already_short", "overlaps", "no_working_hours"] {
    expect counts[answer] >= 25
  }

  expect counts["covers short leave"] >= 5
}
