// A file of records that survives a kill or a power cut, in a folder that one panel has locked.
//
// It has a title, two marks and then the records. A mark says how much of the file has been synced,
// so a bad record before that is damage, and one after it is a write that was cut short. The marks
// are overwritten in turn, so a power cut can spoil only one.
import crc
import io

pub const file_name = "first-fault.logbook"
pub const draft_name = "first-fault.logbook.new"

const title = "first-fault logbook 1\n"

// A mark is a size and its checksum, and so is the start of a record.
const mark_size = 12
const header_size = title.size + 2 * mark_size

// A panel that has just been killed may take a moment to let go of its lock.
const lock_wait = 500ms

pub data Damaged {}
pub data InUse {}

// How this panel left the file. Each record's checksum goes on from the one before, so that a block
// of an earlier file can't pass for a record.
data End { header: List<u8>, size: Size, checksum: u32, next_mark: Mark = 0 }

type Mark = Int where 0 <= it <= 1

// `end` is none until the file has been rewritten, and again once a write has failed.
pub type Journal { path: Path, folder: io.Folder, lock: io.Lock, end: End? = none }

pub fn Journal.open(take path: Path) -> Journal {
  folder = io.Folder.open_to_edit(path)
  lock = folder.lock(lock_wait) catch io.Error { reason: :busy, .. } { fail InUse {} }
  Journal { path, folder, lock }
}

// Returns the records, of which there are none only if there's no file.
pub fn Journal.read(self) -> List<List<u8>> {
  contents = @folder.read(file_name) catch io.Error { reason: :missing, .. } { return [] }
  if not contents.starts_with(title) { fail Damaged {} }
  synced = [0, 1].filter_map(mark => read_mark(contents, mark)).max() else fail Damaged {}

  var records = List<List<u8>>(), at = header_size, checksum = u32(0)
  while record_at(contents, at, checksum) is some((record, next_checksum)) {
    records.push(copy record)
    at += mark_size + record.size
    checksum = next_checksum
  }

  if records.is_empty() or u64(at) < synced { fail Damaged {} }
  records
}

fn mark_for(size: Size, checksum: u32) -> List<u8> {
  concat([u64(size).be_bytes(), checksum.be_bytes()])
}

fn size_checksum(earlier: u32, size: u64) -> u32 { crc.crc32c(earlier, size.be_bytes()) }

fn synced_mark(size: Size) -> List<u8> { mark_for(size, size_checksum(0, u64(size))) }

fn read_mark(contents: [u8], mark: Int) -> u64? {
  at = title.size + mark * mark_size
  size = try contents.be64(at)
  if contents.be32(at + 8) == size_checksum(0, size) { size } else { none }
}

fn record_checksum(earlier: u32, record: [u8]) -> u32 {
  crc.crc32c(size_checksum(earlier, u64(record.size)), record)
}

fn record_at(contents: [u8], at: Int, earlier: u32) -> ([u8], u32)? {
  size = try Size.of(try contents.be64(at))
  record = try contents.slice(at + mark_size, at + mark_size + size)
  checksum = record_checksum(earlier, record)
  if contents.be32(at + 8) == checksum { (record, checksum) } else { none }
}

// Replaces the file, all at once, with one that has only this record.
pub fn Journal.rewrite(edit self, record: [u8]) {
  @end = none
  if @has_moved() { self = Journal.open(@path) }

  size = header_size + mark_size + record.size
  checksum = record_checksum(0, record)
  header = concat([title, synced_mark(size), synced_mark(size)])
  write_draft(@folder, concat([header, mark_for(record.size, checksum)]), record) catch e {
    @folder.remove(draft_name, durable: false) catch _ {}  // `e` is the failure to report.
    fail e
  }

  @folder.rename(draft_name, file_name)
  @end = End { header, size, checksum }
}

fn write_draft(folder: io.Folder, start: [u8], rest: [u8]) {
  // A rename would replace even a file that can't be written.
  if folder.exists(file_name) { _ = folder.open_to_write(file_name, create: false) }

  folder.remove(draft_name, durable: false)
  draft = folder.create_new(draft_name, replacing: file_name)

  // Linux caches a large write in large pages. If the marks were in one, as they would be after
  // `save`, then each new mark would count as a write of up to 2 MB.
  draft.add(start)
  draft.write_at_yielding(start.size, rest)
  draft.sync()
  draft.close()
}

// Returns false, and writes nothing, if the file has to be rewritten instead.
pub fn Journal.append(edit self, record: [u8]) -> Bool {
  var end = @end.take() else return false
  if @has_moved() { return false }

  // It's opened each time, since writes to a file that's been removed would seem to succeed.
  file = @folder.open_to_write(file_name, create: false) catch io.Error { reason: :missing, .. } {
    return false
  }

  if file.size() != end.size or file.read_exact(0, header_size) != end.header { return false }

  end.checksum = record_checksum(end.checksum, record)
  file.write_at_yielding(end.size, concat([mark_for(record.size, end.checksum), record]))
  file.sync()
  end.size += mark_size + record.size

  // The next sync makes this durable. Until then the other mark is true, though it's behind.
  at = title.size + end.next_mark * mark_size
  mark = synced_mark(end.size)
  file.write_at(at, mark)
  end.header = concat([end.header[..at], mark, end.header[at + mark_size..]])
  end.next_mark = 1 - end.next_mark
  @end = end
  true
}

// Returns true if the folder that's locked isn't the one that a restart would find.
fn Journal.has_moved(self) -> Bool {
  not (io.stat(@path) is some(named) and @folder.stat() is some(held) and named.is_same_file(held))
}
