// Names the file of a report, and saves it without replacing another.
import io
import zone { Zone }

// Returns the name of a report that's made at this time, without a number or an extension.
pub fn stem_at(local: Zone, date: Moment) -> Text {
  local.format("first-fault-%Y%m%d-%H%M%S", date)
}

// Adds a number to the name if it's taken, as it is by another save in the same second. But a try
// that failed may still have left the whole file, so a report that's tried again settles for that.
pub fn save_under_new_name(folder: Path, stem: Str, text: Str, may_be_there: Bool = false) -> Path {
  var name = "{stem}.txt", number = 1
  loop {
    path: Path = "{folder}/{name}"
    io.save_new(path, text) catch io.Error { reason: :exists, .. } {
      if may_be_there and has_text(path, text) {
        io.sync(folder)
        return path
      }

      number += 1
      name = "{stem}-{number}.txt"
      continue
    }

    return path
  }
}

fn has_text(path: Path, text: Str) -> Bool {
  io.stat(path) is some(found) and found.size == text.size and io.read(path) == text.bytes
}
