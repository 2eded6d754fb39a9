import random
import ./helpers { account_json, days, disk_with_account }
import ./screen_driver { Screen, down, escape, up }

with Fs, Disk, FileInfo, FileControl = disk_with_account()

fn open_file() -> OpenFile {
  OpenFile { path: "account.json", contents: copy account_json.bytes }
}

fn OpenFile.make(edit self, change: Change) -> Store.save {
  after = change.made_to(account_file.parse(@contents))
  with Store = edit self { Store.save(change, after) }
}

fn february() -> Change { :submit(days("2027-02-16", "2027-02-18")) }

test "her own saves don't count as the file changing" {
  var file = open_file()
  for change in [february(), :approve(0), :remove(:approved, 0)] {
    expect file.make(change) is :saved
  }

  expect account_file.parse(Fs.files["account.json"]).approved == [days("2027-02-16", "2027-02-18")]
}

test "a file that was edited, emptied or removed meanwhile is left as it is" {
  var file = open_file()
  contents: Text? = each(account_json.replace("100", "101"), "{account_json}\n", "", none)
  if contents is some(text) { io.save("account.json", text) } else { io.remove("account.json") }
  expect file.make(february()) is :changed
  expect Fs.files.get("account.json").map(bytes => bytes.utf8_lossy()) == contents
}

test "a second form can't make the same change again" {
  var first = open_file(), second = open_file()
  expect first.make(february()) is :saved and second.make(february()) is :changed
}

test "after a power cut the file is the old one or the new, and the new if it was saved" {
  var file = open_file()
  steps = each(0..12)
  Disk.power_loss_after = steps
  is_saved = file.make(february()) is :saved
  Disk.restart(each(0..10))

  found = io.read_text("account.json")
  expect found == account_file.edited(account_json, february())
    or (found == account_json and not is_saved)
  if steps == 11 { expect is_saved }  // So no step was left out.
}

// The harms that must never happen: her file changes with no question on the screen, or the form
// answers for an account other than the file's.
test "whatever keys she presses, the file only changes when she confirms" {
  steps = [
    "v",
    "v",
    "a",
    "x",
    "x",
    "y",
    "y",
    "n",
    escape,
    escape,
    "\r",
    "\r",
    "w",
    down,
    up,
    "p",
    "p",
  ]
  var rng = random.new(u64(each(0..20)))
  var file = open_file(), screen = Screen.new(account_file.parse(account_json)), shown = ""
  for _ in 0..120 {
    keys = steps[rng.below(steps.size)]
    confirms = (keys == "y" and shown.contains("Change your file"))
      or (keys == "\r" and shown.contains("Ready to submit"))
    before = io.read("account.json")
    shown = with Store = edit file { screen.press(keys) }

    after = io.read("account.json")
    expect (after != before) == confirms
    if screen.session.has_quit() {
      waiting = account_file.parse(after).waiting
      if screen.form.stage is :postponed(replaced, replacement) {
        expect waiting.has(replacement.request) and not waiting.has(replaced)
      } else {
        expect waiting.last() == screen.form.quote.request
      }

      file = OpenFile { path: "account.json", contents: after }
      (screen, shown) = (Screen.new(account_file.parse(after)), "")
    }

    expect screen.form.quote.account == account_file.parse(after)
  }
}
