// Follows a file or a pipe of readings in a task of its own, and passes on what it reads.
import io
import queue
import tasks
import ./bookmark { Bookmark, Progress }

pub type News =
  // Whole lines only, since the first half of 125 would read as 12.
  | lines(List<u8>, arrived: MonotonicTime)
  // The lines that follow are from this place in a file. A pipe has no such news.
  | reading_from(Bookmark)
  // Every line that had come by this time has been passed on. Only this shows that a sensor has
  // been silent, since its next reading could otherwise be waiting in a backlog.
  | caught_up(MonotonicTime)
  // The input stopped partway through a line, which is dropped.
  | cut_off
  | ended
  | failed(Text)
  | resumed

// How many chunks may wait for the screen's next tick.
const inbox_size = 32

// How often a quiet feed is looked at. An alarm that silence raises can wait for two of these.
const poll_interval = 50ms

// How long a look at a pipe waits, when it's only for what has already arrived.
const look_time = 5ms

pub shared port Inbox = queue.Queue<News> { handle }

pub fn new_inbox() -> queue.Queue<News> { queue.Queue<News>.new(inbox_size) }

fn inbox(take request: queue.Request<News>) -> queue.Response<News> { Inbox.handle(request) }

// Returns the news that's waiting, and doesn't wait for more.
pub fn take_news() -> List<News> { queue.drain(inbox) }

// What's been read from a pipe can't be read again, so this delivers even once the task has been
// canceled. Whoever cancels it has to make room, by taking the news first.
fn send(take news: News) {
  var unsent: News? = news  // The closure would otherwise copy it.
  as_cleanup(() => if unsent.take() is some(item) { _ = queue.put(inbox, item) })
}

// Holds the start of a line until the rest arrives.
type LineBuffer { unfinished: List<u8> = [] }

fn LineBuffer.add(edit self, chunk: [u8]) {
  last = chunk.find_last('\n') else return @unfinished.extend(chunk)
  @unfinished.extend(chunk[..=last])
  send(:lines(replace(edit @unfinished, copy chunk[last + 1..]), Clock.monotonic()))
}

fn LineBuffer.finish(edit self) {
  if not @unfinished.is_empty() { send(:cut_off) }
  @unfinished.clear()
}

// Returns a chunk that has already arrived. It works even as the panel stops.
fn look(read_chunk: fn() -> List<u8>? fails io.Error) -> List<u8>? {
  // This fails if nothing has arrived.
  tasks.uncanceled(look_time, read_chunk) catch _ { none }
}

// A pipe holds 64 KB, less what its pages have no room for.
const full_pipe_size = 48 * 1024

// A pipe doesn't say how much its writer has left. But a writer with a backlog soon fills it again,
// so the feed has caught up once no read has found it full for `poll_interval`.
type PipeWatch { report_at: MonotonicTime = MonotonicTime.distant_past() }

// Returns the next chunk, which is empty if nothing comes for a while, or none at the pipe's end.
fn PipeWatch.read(
  edit self,
  full_size: Int,
  read_chunk: fn() -> List<u8>? fails io.Error,
) -> List<u8>? {
  began = Clock.monotonic()
  chunk = tasks.limit_waits(poll_interval, read_chunk) catch io.Error {
    reason: :busy | :canceled,
    ..,
  } {
    some(List<u8>())
  }

  now = Clock.monotonic()
  if chunk is some(bytes) and bytes.size >= full_size {
    @report_at = now + poll_interval
  } else if now >= @report_at {
    @report_at = now + poll_interval
    send(:caught_up(began))
  }

  chunk
}

pub fn follow_stdin() {
  var buffer = LineBuffer {}, pipe = PipeWatch {}
  while not tasks.is_canceled() {
    chunk = pipe.read(full_pipe_size, () => io.read_stdin_chunk()) catch e {
      return send(:failed("{e}"))
    }

    buffer.add(chunk else break)
  }

  if tasks.is_canceled() and look(() => io.read_stdin_chunk()) is some(last) { buffer.add(last) }
  buffer.finish()
  send(:ended)
}

// Once there's nothing left to follow, this goes on reporting the silence until it's canceled.
pub fn report_silence() {
  while tasks.sleep(poll_interval) is :woke { send(:caught_up(Clock.monotonic())) }
}

// Fails if there's plainly nothing to follow. It doesn't open a named pipe, since closing that
// again would stop its writer.
pub fn check_file(path: Path) {
  match (io.stat(path) else fail io.error(path, :missing)).kind {
    :folder => fail io.error(path, :is_folder)
    :file => _ = io.open(path)
    else => {}
  }
}

// Reads the file from the bookmark, and then whatever is added to it, until the task is canceled.
pub fn follow_file(path: Path, bookmark: Bookmark = Bookmark {}) {
  file = io.open(path) catch e { return send(:failed("{e}")) }
  var follower = Follower { file, start_at: bookmark }, is_failing = false
  while not tasks.is_canceled() {
    has_more = follower.step(path) catch e {
      if tasks.is_canceled() { break }
      is_failing = true
      send(:failed("{e}"))
      send(:caught_up(Clock.monotonic()))  // An alarm can't wait for lines that may never be read.
      _ = tasks.sleep(poll_interval)
      continue
    }

    if replace(edit is_failing, false) { send(:resumed) }
    if not has_more { _ = tasks.sleep(poll_interval) }
  }

  last = look(() => {
    is_pipe = follower.file.stat().kind is not :file
    if is_pipe { read_chunk_at(follower.file, follower.progress.offset) } else { none }
  })

  if last is some(chunk) { follower.pass_on(chunk) }
  _ = follower.move_to_new_pipe()
}

// `start_at` is none once its place in the file has been found.
type Follower {
  file: io.File,
  start_at: Bookmark?,
  // A named pipe that has taken the file's name, and has had nothing in it yet.
  new_pipe: io.File? = none,
  progress: Progress = Progress {},
  buffer: LineBuffer = LineBuffer {},
  pipe: PipeWatch = PipeWatch {},
}

// Even from a full pipe, `read_more` takes no more than this or its offset, whichever is larger.
const first_chunk_size = 8 * 1024

fn read_chunk_at(file: io.File, offset: Int) -> List<u8>? {
  var chunk = List<u8>()
  if file.read_more(offset, edit chunk) { chunk } else { none }
}

// Reads one chunk. Returns false if there's nothing more for now.
fn Follower.step(edit self, path: Path) -> Bool {
  began = Clock.monotonic()
  opened = @file.stat()
  is_pipe = opened.kind is not :file
  if not is_pipe { @find_place() }
  if @move_to_new_pipe() { return true }

  // This is asked before the read, so that a rotated file's last lines aren't missed. Its writer
  // may keep to it for a while, so the new one has to have something in it.
  var is_rotated = false
  if io.stat(path) is some(named) and not named.is_same_file(opened) {
    is_rotated = named.size > 0

    // A pipe has no size, and its writer can't begin until it has been opened.
    is_open = @new_pipe is some(known) and named.is_same_file(known.stat())
    if not is_rotated and named.kind is not :file and not is_open { @new_pipe = io.open(path) }
  }

  // A pipe has no end for as long as a writer keeps it open.
  if is_rotated and is_pipe {
    @move_to(io.open(path))
    return true
  }

  offset = @progress.offset
  next = if is_pipe {
    @pipe.read(offset.clamp(first_chunk_size, full_pipe_size), () => read_chunk_at(@file, offset))
  } else {
    read_chunk_at(@file, offset)
  }

  if next is some(chunk) {
    @pass_on(chunk)
  } else if is_rotated {
    @move_to(io.open(path))
  } else if is_pipe {
    // Its writer has gone, and the next one mustn't finish that one's line.
    @buffer.finish()
  }

  if not is_pipe and not is_rotated and @progress.offset >= opened.size { send(:caught_up(began)) }
  next is not none or is_rotated
}

fn Follower.pass_on(edit self, chunk: [u8]) {
  @progress.add(chunk)
  @buffer.add(chunk)
}

// Returns false unless there's a new pipe with something in it.
fn Follower.move_to_new_pipe(edit self) -> Bool {
  pipe = @new_pipe.take() else return false
  first = look(() => read_chunk_at(pipe, 0)) else {
    @new_pipe = pipe
    return false
  }

  @move_to(pipe)
  @pass_on(first)
  true
}

// Passes on what's left in the old file or pipe, and leaves it for the new one.
fn Follower.move_to(edit self, take file: io.File) {
  while look(() => read_chunk_at(@file, @progress.offset)) is some(chunk) {
    @pass_on(chunk)
    if chunk.size < first_chunk_size or tasks.is_canceled() { break }
  }

  (@file, @new_pipe) = (file, none)
  @rewind()
}

fn Follower.find_place(edit self) {
  if @progress.is_written_afresh(@file) { @rewind() }
  place = (@start_at else return).find_in(@file)
  (@progress, @start_at) = (place.progress, none)
  send(:reading_from(place))
}

fn Follower.rewind(edit self) {
  @progress = Progress {}
  @start_at = Bookmark {}
  @buffer.finish()
}
