// These tests run the real main on a fake terminal. Time is simulated, so waiting takes no time.
import sockets { FakeSignals }
import system { FakeDisk, FakeEnv, FakeLog, FakeStdin, FakeStdout }
import unix { FakeTerminal }
import ./helpers { account_json }

fn disk_with_account() -> FakeDisk {
  var disk = FakeDisk.new()
  disk.files["maya.json"] = copy account_json.bytes
  disk
}

with Env = FakeEnv { vars: Map(), arguments: ["maya.json", "--today", "2027-01-06"] },
  Fs, Disk = disk_with_account(),
  Log = FakeLog.new(),
  Signals = FakeSignals.new(),
  Stdin = FakeStdin { input: [], stays_open: true },
  Stdout, Console = FakeStdout.new(),
  Terminal = FakeTerminal.new()

test "q quits, and the terminal is put back" {
  // If the q were lost, the program would rightly keep running.
  run_as_written()
  Stdin.after(1s, "h")
  Stdin.after(2s, "q")
  expect main() == 0 and Terminal.mode is :normal
  expect Stdout.out.contains("Time off for Maya")
}

test "Ctrl-C isn't a success" {
  run_as_written()
  Stdin.after(1s, "\x03")
  expect main() == 130
}

test "the terminal is put back after SIGTERM" {
  run_as_written()  // If the signal were lost, the program would rightly keep running.
  Signals.after(1s, :term)
  _ = main()
  expect Terminal.mode is :normal and Signals.exit_signal == :term
}

test "it says so if there's no terminal" {
  Terminal.attached = false
  expect main() == 1 and Log.lines.any(line => line.contains("can't use the terminal"))
}

test "it says so if the file is missing" {
  _ = Fs.files.swap_remove("maya.json")
  expect main() == 1 and Log.lines.any(line => line.contains("no such file"))
}

test "it says what's wrong with a file" {
  run_as_written()
  Fs.files["maya.json"] = copy account_json.replace("100", "-1").bytes
  expect main() == 1 and Log.lines.any(line => line.contains("policy.cap"))
}
