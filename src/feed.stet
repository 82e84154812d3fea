// Follows a file or a pipe of readings in a task of its own, and passes on what it reads.
import io
import queue
import tasks
import ./bookmark { Bookmark, Progress }

pub type News =
  // Whole lines only, since the first half of 125 would read as 12.
  | lines(List<u8>, arrived: MonotonicTime)
  // The lines that follow are from this place in a file. A pipe has no such news.
  | reading_from(Bookmark)
  // Every line that had come by this time has been passed on. Only this shows that a sensor has
  // been silent, since its next reading could otherwise be waiting in a backlog.
  | caught_up(MonotonicTime)
  // The input stopped partway through a line, which is dropped.
  | cut_off
  | ended
  | failed(Text)
  | resumed

// How many chunks may wait for the screen's next tick.
const inbox_size = 32

// How often a quiet feed is looked at. An alarm that silence raises can wait for two of these.
const poll_interval = 50ms

// How long a look at a pipe waits, when it's only for what has already arrived.
const look_time = 5ms

pub shared port Inbox = queue.Queue<News> { handle }

pub fn new_inbox() -> queue.Queue<News> { queue.Queue<News>.new(inbox_size) }

fn inbox(take request: queue.Request<News>) -> queue.Response<News> { Inbox.handle(request) }

// Returns the news that's waiting, and doesn't wait for more.
pub fn take_news() -> List<News> { queue.drain(inbox) }

// What's been read from a pipe can't be read again, so this delivers even once the task has been
// canceled. Whoever cancels it has to make room, by taking the news first.
fn send(take news: News) {
  var unsent: News? = news  // The closure would otherwise copy it.
  as_cleanup(() => if unsent.take() is some(item) { _ = queue.put(inbox, item) })
}

// Holds the start of a line until the rest arrives.
type LineBuffer { unfinished: List<u8> = [] }

fn LineBuffer.add(edit self, chunk: [u8]) {
  last = chunk.find_last('\n') else return @unfinished.extend(chunk)
  @unfinished.extend(chunk[..=last])
  send(:lines(replace(edit @unfinished, copy chunk[last + 1..]), Clock.monotonic()))
}

fn LineBuffer.finish(edit self) {
  if not @unfinished.is_empty() { send(:cut_off) }
  @unfinished.clear()
}

// Returns a chunk that has already arrived. It works even as the panel stops.
fn look(read_chunk: fn() -> List<u8>? fails io.Error) -> List<u8>? {
  // This fails if nothing has arrived.
  tasks.uncanceled(look_time, read_chunk) catch _ { none }
}

// A pipe holds 64 KB, less what its pages have no room for.
const full_pipe_size = 48 * 1024

// A pipe doesn't say how much its writer has left. But a writer with a backlog soon fills it again,
// so the feed has caught up once no read has found it full for `poll_interval`.
type PipeWatch { report_at: MonotonicTime = MonotonicTime.distant_past() }

// Returns the next chunk, which is empty if nothing comes for a while, or none at the pipe's end.
fn PipeWatch.read(
  edit self,
  full_size: Int,
  read_chunk: fn() -> List<u8>? fails io.Error,
) -> List<u8>? {
  began = Clock.monotonic()
  chunk = tasks.limit_waits(poll_interval, read_chunk) catch io.Error {
    reason: :busy | :canceled,
    ..,
  } {
    some(List<u8>())
  }

  now = Clock.monotonic()
  if chunk is some(bytes) and bytes.size >= full_size {
    @report_at = now + poll_interval
  } else if now >= @report_at {
    @report_at = now + poll_interval
    send(:caught_up(began))
  }

  chunk
}

pub fn follow_stdin() {
  var buffer = LineBuffer {}, pipe = PipeWatch {}
  while not tasks.is_canceled() {
    chunk = pipe.read(full_pipe_size, () => io.read_stdin_chunk()) catch e {
      return send(:failed("{e}"))
    }

    buffer.add(chunk else break)
  }

  if tasks.is_canceled() and look(() => io.read_stdin_chunk()) is some(last) { buffer.add(last) }
  buffer.finish()
  send(:ended)
}

// Once there's nothing left to follow, this goes on reporting the silence until it's canceled.
pub fn report_silence() {
  while tasks.sleep(poll_interval) is :woke { send(:caught_up(Clock.monotonic())) }
}

// Fails if there's plainly nothing to follow. It doesn't open a named pipe, since closing that
// again would stop its writer.
pub fn check_file(path: Path) {
  match (io.stat(path) else fail io.error(path, :missing)).kind {
    :folder => fail io.error(path, :is_folder)
    :file => _ = io.open(path)
    else => {}
  }
}

// Reads the file from the bookmark, and then whatever is added to it, until the task is canceled.
pub fn follow_file(path: Path, bookmark: Bookmark = Bookmark {}) {
  file = io.open(path) catch e { return send(:failed("{e}")) }
  var follower = Follower { file, start_at: bookmark }, is_failing = false
  while not tasks.is_canceled() {
    has_more = follower.step(path) catch e {
      if tasks.is_canceled() { break }
      is_failing = true
      send(:failed("{e}"))
      send(:caught_up(Clock.monotonic()))  // An alarm can't wait for lines that may never be read.
      _ = tasks.sleep(poll_interval)
      continue
    }

    if replace(edit is_failing, false) { send(:resumed) }
    if not has_more { _ = tasks.sleep(poll_interval) }
  }

  follower.finish()
}

// `start_at` is none once its place in the file has been found.
type Follower {
  file: io.File,
  start_at: Bookmark?,
  // A named pipe that has taken the file's name, and has had nothing in it yet.
  new_pipe: io.File? = none,
  progress: Progress = Progress {},
  buffer: LineBuffer = LineBuffer {},
  pipe: PipeWatch = PipeWatch {},
}

// Even from a full pipe, `read_more` takes no more than this or its offset, whichever is larger.
const first_chunk_size = 8 * 1024

fn read_chunk_at(file: io.File, offset: Int) -> List<u8>? {
  var chunk = List<u8>()
  if file.read_more(offset, edit chunk) { chunk } else { none }
}

type Kind = file | pipe

fn kind_of(stat: io.Stat) -> Kind {
  if stat.kind is :file { :file } else { :pipe }
}

// What has taken the name of the file or pipe that's being read. The old one's writer may keep to
// it for a while, so a successor counts only once it has something in it.
type Successor = not_yet | file | pipe(Source)

// A file or a pipe to move on to, and what has been read from it already.
type Source { file: io.File, first_chunk: List<u8> = [] }

// Reads one chunk, or moves on to a successor. Returns false if there's nothing more for now.
fn Follower.step(edit self, path: Path) -> Bool {
  began = Clock.monotonic()
  opened = @file.stat()
  kind = kind_of(opened)
  if kind is :file { @find_place() }

  // This is asked before the read, so that a rotated file's last lines aren't missed.
  next = match (kind, @find_successor(path, opened)) {
    (:pipe, :not_yet) => return @read_pipe()
    (:file, :not_yet) => {
      has_more = @read_file()
      if @progress.offset >= opened.size { send(:caught_up(began)) }
      return has_more
    }
    // A rotated file is read to its end first.
    (:file, :file) => if @read_file() { return true } else { Source { file: io.open(path) } }
    // A pipe has no end for as long as a writer keeps it open.
    (:pipe, :file) => Source { file: io.open(path) }
    (_, :pipe(source)) => source
  }

  @move_to(next)
  true
}

fn Follower.find_successor(edit self, path: Path, opened: io.Stat) -> Successor {
  if @take_new_pipe() is some(source) { return :pipe(source) }

  named = io.stat(path) else return :not_yet
  if named.is_same_file(opened) { return :not_yet }
  if named.size > 0 { return :file }

  // A pipe has no size, and its writer can't begin until it has been opened.
  is_open = @new_pipe is some(known) and named.is_same_file(known.stat())
  if kind_of(named) is :pipe and not is_open { @new_pipe = io.open(path) }
  :not_yet
}

// Returns none unless there's a new pipe with something in it.
fn Follower.take_new_pipe(edit self) -> Source? {
  pipe = try @new_pipe.take()
  first_chunk = look(() => read_chunk_at(pipe, 0)) else {
    @new_pipe = pipe
    return none
  }

  Source { file: pipe, first_chunk }
}

// Returns false at the file's end.
fn Follower.read_file(edit self) -> Bool {
  @pass_on(read_chunk_at(@file, @progress.offset) else return false)
  true
}

// Returns false while the pipe has no writer.
fn Follower.read_pipe(edit self) -> Bool {
  offset = @progress.offset
  full_size = offset.clamp(first_chunk_size, full_pipe_size)
  chunk = @pipe.read(full_size, () => read_chunk_at(@file, offset)) else {
    // The next writer mustn't finish the last one's line.
    @buffer.finish()
    return false
  }

  @pass_on(chunk)
  true
}

fn Follower.pass_on(edit self, chunk: [u8]) {
  @progress.add(chunk)
  @buffer.add(chunk)
}

// Passes on what's left in the old file or pipe, and leaves it for the new one.
fn Follower.move_to(edit self, take next: Source) {
  while look(() => read_chunk_at(@file, @progress.offset)) is some(chunk) {
    @pass_on(chunk)
    if chunk.size < first_chunk_size or tasks.is_canceled() { break }
  }

  (@file, @new_pipe) = (take next.file, none)
  @rewind()
  @pass_on(next.first_chunk)
}

// Passes on what has already arrived by any pipe, since a restart couldn't read that again.
fn Follower.finish(edit self) {
  last = look(() => match kind_of(@file.stat()) {
    :pipe => read_chunk_at(@file, @progress.offset)
    :file => none
  })

  if last is some(chunk) { @pass_on(chunk) }
  if @take_new_pipe() is some(source) { @move_to(source) }
}

fn Follower.find_place(edit self) {
  if @progress.is_written_afresh(@file) { @rewind() }
  place = (@start_at else return).find_in(@file)
  (@progress, @start_at) = (place.progress, none)
  send(:reading_from(place))
}

fn Follower.rewind(edit self) {
  @progress = Progress {}
  @start_at = Bookmark {}
  @buffer.finish()
}
