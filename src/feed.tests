import system { FakeDisk, FakeStdin }
import ./helpers { monotonic }

with Fs, Disk, FileInfo, FileControl = FakeDisk.new(),
  Stdin = FakeStdin { input: [] },
  Inbox = new_inbox()

fn lines(text: Str) -> News { :lines(copy text.bytes, monotonic(0)) }

fn without_times(all: [News]) -> List<News> {
  all.filter_map(item => match item {
    :lines(bytes, _) => some(News.lines(bytes, monotonic(0)))
    :caught_up(_) | :reading_from(_) => none
    else => some(item)
  })
}

// Returns the news of the next second.
fn timed_news() -> List<News> {
  _ = tasks.sleep(1s)
  take_news()
}

fn news() -> List<News> { without_times(timed_news()) }

fn append(path: Path, text: Str) { io.open_to_write(path).add(text) }

// Runs the script while a task follows a file that starts with this text.
fn while_following(text: Str, script: fn() fails io.Error) {
  io.save("log", text)
  tasks.cancel_when(script, () => follow_file("log"))
}

test "half a line waits for the rest" {
  while_following("a,1\nb,12", () => {
    expect news() == [lines("a,1\n")]
    append("log", "5\n")
    expect news() == [lines("b,125\n")]
  })
}

test "a file that's written afresh is read from its start" {
  fresh = each("c\n", "c,3\nd,4\ne,5\n")
  while_following("a,1\nb", () => {
    _ = news()
    io.open_to_write("log").resize(0)
    append("log", fresh)
    expect news() == [:cut_off, lines(fresh)]
  })
}

test "a file that's written afresh is read again, though it keeps its size and one of its ends" {
  comment = "{"#".repeat(300)}\n"
  (before, after) = each(("", comment), (comment, ""))
  while_following("{before}a,1\n{after}", () => {
    _ = news()
    io.open_to_write("log").resize(0)
    append("log", "{before}a,2\n{after}")
    expect news() == [lines("{before}a,2\n{after}")]
  })
}

test "a rotated file is read to its end, and then the new one" {
  while_following("a\n", () => {
    _ = news()
    io.rename("log", "log.1")
    io.save("log", "")
    expect news().is_empty()
    append("log.1", "b\n")
    append("log", "c\n")
    expect news() == [lines("b\n"), lines("c\n")]
  })
}

test "a read that fails is reported, and tried again" {
  while_following("a\n", () => {
    _ = news()
    append("log", "b\n")
    Disk.read_at.answer_next(:failed(:denied))
    expect news() is [:failed(_), :lines(_, _), :resumed]
  })
}

test "a pipe that ends partway through a line drops it" {
  Stdin.input = copy "a,1\nb,12".bytes
  follow_stdin()
  expect without_times(take_news()) == [lines("a,1\n"), :cut_off, :ended]
}

fn bytes_before_catching_up() -> Int {
  var size = 0
  loop {
    for item in timed_news() {
      if item is :caught_up(_) { return size }
      if item is :lines(bytes, _) { size += bytes.size }
    }
  }
}

test "a file hasn't caught up until all of its backlog is passed on" {
  backlog = "a,1\n".repeat(each(0, 1, 250_000))
  while_following(backlog, () => { expect bytes_before_catching_up() == backlog.size })
}

test "a pipe hasn't caught up while its writer keeps filling it" {
  piece = "a,1\n".repeat(20_000)
  Stdin.stays_open = true
  for count in 0..10 { Stdin.after(count * 20ms, piece) }
  tasks.cancel_when(
    () => { expect bytes_before_catching_up() == 10 * piece.size },
    () => follow_stdin(),
  )
}

test "a live pipe keeps catching up, whether it's quiet or busy" {
  Stdin.stays_open = true
  for count in 0..each(0, 1000) { Stdin.after(count * 1ms, "a,1\n") }
  tasks.cancel_when(
    () => for _ in 0..10 {
      _ = tasks.sleep(100ms)
      now = Clock.monotonic()
      expect take_news().any(item => item is :caught_up(time) and now - 110ms <= time <= now)
    },
    () => follow_stdin(),
  )
}

test "a file that can't be read counts as silent" {
  while_following("", () => {
    _ = news()
    Disk.read_at.answer_next(:failed(:denied))
    all = timed_news()
    failure = all.find_where(item => item is :failed(_)) else panic("the read fails")
    expect all[failure + 1] is :caught_up(_)
  })
}

test "a file hasn't caught up at the moment of a rotation" {
  // The old file is shorter than the new one, longer, or empty.
  while_following(each("a\n", "a\n".repeat(100), ""), () => {
    _ = tasks.sleep(25ms)  // This is between two looks at the file.
    _ = take_news()
    io.rename("log", "log.1")
    io.save("log", "b,2\n")
    expect bytes_before_catching_up() == 4
  })
}

type Write = line | backlog | rotate | rewrite | pause
type Writes = List<Write> where it.size <= 10

// Writes numbered lines to the file, and checks the feed's news against them.
type Logger { written: Text = "", sizes: List<(MonotonicTime, Int)> = [], passed_on: List<u8> = [] }

fn Logger.write(edit self, padding: Int = 0) {
  line = "{@sizes.size}{" ".repeat(padding)}\n"
  append("log", line)
  @written.add(line)
  @sizes.push((Clock.monotonic(), @written.size))
}

// Returns true if the feed said that it had caught up.
fn Logger.listen(edit self, time: Duration) -> Bool {
  _ = tasks.sleep(time)
  var has_caught_up = false
  for item in take_news() {
    if item is :caught_up(until) {
      expect @sizes.all(((at, size)) => at >= until or size <= @passed_on.size)
      has_caught_up = true
    } else if item is not :reading_from(_) {
      :lines(bytes, _) = item else panic("nothing goes wrong")
      @passed_on.extend(bytes)
    }
  }

  has_caught_up
}

test "however a file is written, the feed never catches up ahead of its lines" (writes: Writes) {
  while_following("", () => {
    var logger = Logger {}, is_replaced = false
    _ = logger.listen(1ms)
    for write in writes {
      match write {
        :line => logger.write()
        :backlog => logger.write(100_000)
        :pause => _ = logger.listen(70ms)
        :rotate | :rewrite => {
          // Lines that are wiped before the feed has had a look at them can't be read by anyone.
          if replace(edit is_replaced, true) or write is :rewrite { _ = logger.listen(70ms) }
          if write is :rotate { io.rename("log", "log.1") }
          io.open_to_write("log").resize(0)
          logger.write()
        }
      }
    }

    expect logger.listen(1s) and logger.passed_on == logger.written.bytes
  })
}

// Follows the file for a second, and moves the bookmark as the panel does. Returns the lines.
fn read_on(edit bookmark: Bookmark) -> Text {
  start = copy bookmark
  var text = ""
  for item in tasks.cancel_when(timed_news, () => follow_file("log", start)) {
    if item is :reading_from(place) { bookmark = place }
    if item is :lines(bytes, _) {
      bookmark.add(bytes)
      text.add(bytes.utf8_lossy())
    }
  }

  _ = take_news()
  text
}

test "a file is read on from the end of its last whole line" {
  var bookmark = Bookmark {}
  io.save("log", "a,1\nb,12")
  expect read_on(edit bookmark) == "a,1\n"
  append("log", "5\n")
  expect read_on(edit bookmark) == "b,125\n" and read_on(edit bookmark) == ""
}

test "a file that was replaced between runs is read from its start, unless it's by a copy" {
  comment = "{"#".repeat(300)}\n"
  first = "{comment}a,1\n{comment}"
  var bookmark = Bookmark {}
  io.save("log", first)
  expect read_on(edit bookmark) == first

  second = each("", "b,2\n", "{comment}a,2\n{comment}b,2\n", "{first}b,2\n")
  io.rename("log", "log.1")
  io.save("log", second)
  expect read_on(edit bookmark) == second.trim_prefix(first)
  append("log", "c,3\n")
  expect read_on(edit bookmark) == "c,3\n"
}

test "a file that was written afresh between runs is read from its start" {
  var bookmark = Bookmark {}
  io.save("log", "a,1\n")
  _ = read_on(edit bookmark)
  io.open_to_write("log").write_at(0, "a,2\nb,2\n")
  expect read_on(edit bookmark) == "a,2\nb,2\n"
}

test "what a pipe had when the task was canceled is passed on, even if the inbox was full" {
  Stdin.stays_open = true
  for _ in 0..each(0, inbox_size) { send(:resumed) }
  Stdin.after(1ms, "a,1\n")
  Stdin.after(10ms, "b,2\n")
  first = tasks.cancel_when(
    () => {
      _ = tasks.sleep(10ms)
      take_news()
    },
    () => follow_stdin(),
  )

  sent = (first + take_news()).filter_map(item => if item is :lines(bytes, _) {
    some(bytes)
  } else {
    none
  })

  expect sent.join([]) == "a,1\nb,2\n".bytes
}
