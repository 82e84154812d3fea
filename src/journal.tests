import file_details
import system { FakeDisk }

with Fs, Disk, FileInfo, FileControl = FakeDisk.new()

const file = "book/{file_name}"

fn Journal.texts(self) -> List<Text> { @read().map(record => record.utf8_lossy()) }

fn journal_of(texts: [Str]) -> Journal {
  io.make_folders("book")
  var journal = Journal.open("book")
  journal.rewrite(texts[0])
  for text in texts[1..] { expect journal.append(text) }
  journal
}

test "records read back in order, from the last rewrite on" {
  var journal = journal_of(["one", "", "three"])
  expect journal.texts() == ["one", "", "three"]
  journal.rewrite("four")
  expect journal.append("five") and journal.texts() == ["four", "five"]
}

test "a new folder has no records, and begins with a rewrite" {
  io.make_folders("book")
  var journal = Journal.open("book")
  expect not journal.append("one") and journal.texts().is_empty()
}

test "a folder has one journal open at a time" {
  journal = journal_of(["one"])
  expect Journal.open("book") fails InUse {}
  _ = take journal
  expect Journal.open("book").texts() == ["one"]
}

test "any byte that changes is damage, unless it's in a mark that has a spare" {
  journal = journal_of(["one", "two", "three"])
  whole = Fs.files[file]
  for at in 0..whole.size {
    var changed = copy whole
    changed[at] ^= 1
    Fs.files[file] = changed
    if title.size <= at < header_size {
      expect journal.texts() == ["one", "two", "three"]
    } else {
      expect journal.read() fails Damaged {}
    }
  }
}

test "a file that has lost its end is damaged" {
  journal = journal_of(["one", "two", "three"])
  whole = Fs.files[file]
  for size in 0..whole.size {
    Fs.files[file] = copy whole[..size]
    expect journal.read() fails Damaged {}
  }
}

test "a kill or a power cut at any instant leaves what was written, and at most one more" {
  var journal = journal_of(["first"])
  var before: List<Text> = ["first"], after = before
  Disk.garbles_torn_writes = true
  Disk.power_loss_after = each(0..28)
  for step in 0..6 {
    record = "{step}".repeat(700)
    after = if step == 3 { [record] } else { before + [record] }
    (if step == 3 or not journal.append(record) { journal.rewrite(record) }) catch _ { break }
    before = after
  }

  _ = take journal
  Disk.restart(each(0..12))
  expect [before, after].has(Journal.open("book").texts())
}

test "after a write fails, nothing is added until the file has been rewritten" {
  var journal = journal_of(["one"])
  Fs.failing_changes = [each(0..3)]
  expect journal.append("two") fails io.Error { .. }
  expect not journal.append("three")
  journal.rewrite("four")
  expect journal.texts() == ["four"]
}

test "a rewrite that fails leaves the old records or the new, and touches no other file" {
  var journal = journal_of(["one"])
  Fs.files["book/report.txt"] = copy "a saved sequence".bytes
  Fs.failing_changes = [each(0..8)]
  journal.rewrite("two") catch _ {}
  expect journal.texts() is [text] and ["one", "two"].has(text)
  Fs.failing_changes = []
  journal.rewrite("three")
  expect io.list_names("book") == [file_name, "report.txt"]
  expect Fs.files["book/report.txt"] == "a saved sequence".bytes
}

test "a file that's read-only isn't rewritten" {
  var journal = journal_of(["one"])
  file_details.set_metadata(journal.folder, file_name, mode: 0o444)
  expect journal.rewrite("two") fails io.Error { reason: :denied, .. }
  expect io.list_names("book") == [file_name] and journal.texts() == ["one"]
}

test "nothing is added to a file that someone has removed, cut or overwritten" {
  var journal = journal_of(["one"])
  size = Fs.files[file].size
  match each(0, 1, 2) {
    0 => io.remove("book/{file_name}")
    1 => Fs.files[file].truncate(size - 1)
    else => Fs.files[file] = List.filled(size, u8(7))
  }

  expect not journal.append("two")
}

test "if a journal's folder is replaced, it locks the new one before it writes there" {
  var journal = journal_of(["one"])
  io.rename("book", "moved")
  expect not journal.append("two")
  expect journal.rewrite("two") fails io.Error { reason: :missing, .. }

  other = journal_of(["another panel's"])
  expect journal.rewrite("two") fails InUse {}
  _ = take other
  journal.rewrite("two")
  expect journal.texts() == ["two"]
  expect Journal.open("book") fails InUse {}
}
