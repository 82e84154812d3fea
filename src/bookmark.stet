// How far a file of readings has been read, and whether it's still the file that was read.
import crc
import io

const kept_size = 256

// `head` and `tail` are the first and last bytes that were read.
pub data Progress { offset: Size = 0, head: List<u8> = [], tail: List<u8> = [] }

pub fn Progress.add(edit self, chunk: [u8]) {
  @offset += chunk.size
  @head.extend(chunk.first_items(kept_size - @head.size))
  @tail = copy (@tail + chunk.last_items(kept_size)).last_items(kept_size)
}

pub fn Progress.is_written_afresh(self, file: io.File) -> Bool {
  file.read_exact(0, @head.size) != @head
    or file.read_exact(@offset - @tail.size, @tail.size) != @tail
}

// Where a restart reads on from. `checksum` covers all that was read.
pub data Bookmark { progress: Progress = Progress {}, inode: Int = 0, checksum: u32 = 0 }

pub fn Bookmark.add(edit self, lines: [u8]) {
  @progress.add(lines)
  @checksum = crc.crc32c(@checksum, lines)
}

// Returns this place if the file has what was read, and otherwise the file's start.
pub fn Bookmark.find_in(self, file: io.File) -> Bookmark {
  inode = file.stat().inode
  if @progress.is_written_afresh(file) { return Bookmark { inode } }

  // Some disks number their files anew each time that they're mounted.
  if inode != @inode {
    var checksum = u32(0)
    file.read_with(max_bytes: @progress.offset, chunk => { checksum = crc.crc32c(checksum, chunk) })
    if checksum != @checksum { return Bookmark { inode } }
  }

  Bookmark { ..self, inode }
}
