import system { FakeDisk, FakeStdin }

with Fs, Disk, FileInfo, FileControl = FakeDisk.new(),
  Stdin = FakeStdin { input: [] },
  Inbox = new_inbox()

fn lines(text: Str) -> News { :lines(copy text.bytes) }

// Returns the news of the next second.
fn news() -> List<News> {
  _ = tasks.sleep(1s)
  take_news()
}

fn append(path: Path, text: Str) { io.open_to_write(path).add(text) }

// Runs the script while a task follows a file that starts with this text.
fn while_following(text: Str, script: fn() fails io.Error) {
  io.save("log", text)
  tasks.cancel_when(script, () => follow_file("log"))
}

test "half a line waits for the rest" {
  while_following("a,1\nb,12", () => {
    expect news() == [lines("a,1\n")]
    append("log", "5\n")
    expect news() == [lines("b,125\n")]
  })
}

test "a file that's written afresh is read from its start" {
  fresh = each("c\n", "c,3\nd,4\ne,5\n")
  while_following("a,1\nb", () => {
    _ = news()
    io.open_to_write("log").resize(0)
    append("log", fresh)
    expect news() == [:cut_off, lines(fresh)]
  })
}

test "a rotated file is read to its end, and then the new one" {
  while_following("a\n", () => {
    _ = news()
    io.rename("log", "log.1")
    io.save("log", "")
    expect news().is_empty()
    append("log.1", "b\n")
    append("log", "c\n")
    expect news() == [lines("b\n"), lines("c\n")]
  })
}

test "a read that fails is reported, and tried again" {
  while_following("a\n", () => {
    _ = news()
    append("log", "b\n")
    Disk.read_at.answer_next(:failed(:denied))
    expect news() is [:failed(_), :lines(_), :resumed]
  })
}

test "a pipe that ends partway through a line drops it" {
  Stdin.input = copy "a,1\nb,12".bytes
  follow_stdin()
  expect take_news() == [lines("a,1\n"), :cut_off, :ended]
}
