// Saves each change to her file, unless something else has changed the file first.
import file_changes { Snapshot }
import io
import ./account { Account }
import ./account_file
import ./change { Change }

pub port Store {
  // `after` is the account with the change made. Unless it's saved, the file stays as it was.
  save(change: Change, after: Account) keeps within forever -> saved | changed | failed(Text)
}

pub data OpenFile {
  path: Path,
  contents: List<u8>,  // as they were last read or saved
}

pub OpenFile is Store {
  fn save(edit self, change: Change, after: Account) -> Store.save {
    // What's written opens again, as the changed account.
    claim before Snapshot.replace_if_unchanged(seen, _, written) {
      seen.bytes == old @contents
        and last account_file.parse(parsed) returned account
        and parsed == written
        and account == after
    }

    // Reading a named pipe again, to see whether it has changed, would never end.
    found = io.stat(@path) catch e { return :failed("{e.reason}") }
    if found is some(stat) and stat.kind is not :file { return :failed("it isn't a plain file") }

    contents = checked_edit(@contents, change, after) catch e { panic("it was read before: {e}") }
    Snapshot { bytes: copy @contents }.replace_if_unchanged(@path, contents) catch e {
      if e.reason is :changed { return :changed }

      // A disk can fail after the new file has taken the old one's place. The change is made then.
      if not has_contents(@path, contents) { return :failed("{e.reason}") }
    }

    @contents = copy contents.bytes
    :saved
  }
}

// The edit is read back, so that a bug can't leave her with a file that's wrong or won't open.
fn checked_edit(contents: [u8], change: Change, after: Account) -> Text {
  edited = account_file.edited(contents, change)
  if account_file.parse(edited) != after { panic("the file and the form disagree") }
  edited
}

fn has_contents(path: Path, contents: [u8]) -> Bool {
  found = io.read(path) catch _ { return false }
  found == contents
}
