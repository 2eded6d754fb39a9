// These tests run the real main on a fake terminal. Time is simulated, so waiting takes no time.
import clock { FakeClock }
import sockets { FakeSignals }
import system { FakeEnv, FakeLog, FakeStdin, FakeStdout }
import unix { FakeTerminal }
import ./helpers { account_json, days, disk_with_account }
import ./leave { Leave }

with Env = FakeEnv { vars: Map(), arguments: ["account.json", "--today", "2027-01-06"] },
  Fs, Disk, FileInfo, FileControl = disk_with_account(),
  Log = FakeLog.new(),
  Signals = FakeSignals.new(),
  Stdin = FakeStdin { input: [], stays_open: true },
  Stdout, Console = FakeStdout.new(),
  Terminal = FakeTerminal.new()

fn was_printed() -> Bool { Stdout.out.contains("This request is saved") }

test "q quits, and the terminal is put back" {
  // If the q were lost, the program would rightly keep running.
  run_as_written()
  Stdin.after(1s, "h")
  Stdin.after(2s, "q")
  expect main() == 0 and Terminal.mode is :normal
  expect Stdout.out.contains("Time off for Maya")
}

test "Ctrl-C isn't a success" {
  run_as_written()
  Stdin.after(1s, "\x03")
  expect main() == 130
}

test "the terminal is put back after SIGTERM" {
  run_as_written()  // If the signal were lost, the program would rightly keep running.
  Signals.after(1s, :term)
  _ = main()
  expect Terminal.mode is :normal and Signals.exit_signal == :term
}

test "it says so if there's no terminal" {
  Terminal.attached = false
  expect main() == 1 and Log.lines.any(line => line.contains("can't use the terminal"))
}

test "it says so if the file is missing" {
  _ = Fs.files.swap_remove("account.json")
  expect main() == 1 and Log.lines.any(line => line.contains("no such file"))
}

test "it says what's wrong with a file" {
  run_as_written()
  Fs.files["account.json"] = copy account_json.replace("100", "-1").bytes
  expect main() == 1 and Log.lines.any(line => line.contains("policy.cap"))
}

test "the request is printed after the screen is put back" {
  run_as_written()
  Stdin.after(1s, "2027-02-12\r2027-02-18\rh\r\r")
  expect main() == 0
  expect Stdout.out.ends_with(
    `
      Time off request from Maya
      First day:     Fri 12 Feb 2027, whole day
      Last day:      Thu 18 Feb 2027, morning only
      Leave used:    24 h, with 24 h from carryover
      Holidays:      Presidents' Day
      Back at work:  Thu 18 Feb 2027, in the afternoon
      Balance then:  20 h, as projected on Wed 6 Jan 2027

      This request is saved in your file as waiting.
      `
      + "\n"
  )

  expect account_file.parse(Fs.files["account.json"]).waiting
    == [Leave { ..days("2027-02-12", "2027-02-18"), ends_at_midday: true }]
}

test "nothing is printed or saved for a refused request, or one that she didn't confirm" {
  run_as_written()
  Stdin.after(1s, each("\r\rq", "wq", "w\r\x03"))
  _ = main()
  expect not was_printed() and Fs.changes_tried == 0
}

test "if the file can't be saved, the form says why, and she can try again" {
  run_as_written()
  Stdin.after(1s, "w\r\r")
  Stdin.after(2s, each("q", "\rq"))
  Fs.free_bytes = 0
  expect main() == 0 and Stdout.out.contains("Your file couldn't be saved")
  expect not was_printed() and Fs.files["account.json"] == account_json.bytes
}

test "whichever step of a save fails, the request is printed just if it's in the file" {
  run_as_written()
  Stdin.after(1s, "w\r\r")
  Stdin.after(1m, "q")
  step = each(0..20)
  Fs.failing_changes = [step]
  expect main() == 0 and Fs.changes_tried < 20
  if was_printed() {
    expect account_file.parse(Fs.files["account.json"]).waiting.size == 1
  } else {
    expect Fs.files["account.json"] == account_json.bytes
    expect Stdout.out.contains("Your file couldn't be saved")
  }
}

test "whichever step of a save fails, a postponement is printed just if it's in the file" {
  run_as_written()
  before = account_file.edited(account_json, :submit(days("2027-02-16", "2027-02-18")))
  Fs.files["account.json"] = copy before.bytes
  Stdin.after(1s, "vpy\r\r")  // The Enters mustn't reach the form.
  Stdin.after(1m, "q")
  step = each(0..20)
  Fs.failing_changes = [step]
  expect main() == 0 and Fs.changes_tried < 20
  if was_printed() {
    expect Fs.files["account.json"]
      == before.replace("02-16", "02-23").replace("02-18", "02-25").bytes
  } else {
    expect Fs.files["account.json"] == before.bytes and not Stdout.out.contains("Time off request")
    expect Stdout.out.contains("Your file couldn't be saved")
  }
}

// The clock says 09:00 UTC on 1 March 2027.
test "without --today, it goes by the date where she is" with Clock = FakeClock.new() {
  run_as_written()
  (rule, today) = each(("HST10", "Sun 28 Feb 2027"), ("JST-9", "Mon 1 Mar 2027"))
  Env.arguments = ["account.json"]
  Env.vars["TZ"] = rule
  Stdin.after(1s, "q")
  expect main() == 0 and Stdout.out.contains("Today is {today}")
}

test "it doesn't guess the date in a time zone that it doesn't know" {
  run_as_written()
  Env.arguments = ["account.json"]
  Env.vars["TZ"] = "Nowhere/Land"
  expect main() == 1 and Log.lines.any(line => line.contains("give --today"))
}

test "a --today that isn't a date is refused" {
  Env.arguments = ["account.json", "--today", "2027-02-30"]
  expect main() == 2
}
