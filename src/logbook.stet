// Keeps all that a restart needs in a journal. Its first record has all of it, and each later one
// has what has changed, since the kept readings are too many to write every time.
import bytes { Bytes }
import cores
import io
import ./archive { Archive }
import ./bookmark { Bookmark }
import ./journal { Damaged, Journal }
import ./latch { Latch }
import ./layout { Layout }
import ./panel { SavedPanel }
import ./sensor { SavedSensor }

// The journal is rewritten once its changes outweigh its first record, and are more than this.
const min_rewrite_size = 1 << 20

pub data Contents {
  panel: SavedPanel,
  bookmark: Bookmark = Bookmark {},
  archive: Archive = Archive {},
}

pub Contents is Bytes { is_saved = true }

fn Contents.empty() -> Contents {
  Contents {
    panel: SavedPanel { date: Moment.epoch(), layout: Layout {}, sensors: [], latches: [] },
  }
}

// The panel's state, as it's handed over to be written. A long upset keeps too many readings to
// copy each time, so it may leave out each sensor's first few, if the last update had them.
pub data Update { contents: Contents, skipped: List<Size> = [] }

// It's between two contents with the same layout. Latches and the archive are in it only if they've
// changed.
data Change {
  date: Moment,
  sensors: List<SensorChange>,
  latches: List<(Size, Latch)>,
  bookmark: Bookmark,
  archive: Archive?,
}

Change is Bytes { is_saved = true }

// The first `kept` of the sensor's readings are as they were, and `rest` has only the others.
data SensorChange { kept: Size, rest: SavedSensor }

fn SensorChange.between(before: SavedSensor, after: SavedSensor, skipped: Size) -> SensorChange {
  earlier = before.samples[skipped..]
  most = min(earlier.size, after.samples.size)
  var same = 0
  while same < most and earlier[same] == after.samples[same] { same += 1 }
  rest = SavedSensor { ..after, samples: copy after.samples[same..] }
  SensorChange { kept: skipped + same, rest }
}

fn Change.between(before: Contents, update: Update) -> Change {
  after = update.contents
  var latches = List<(Size, Latch)>()
  for position, latch in after.panel.latches {
    if latch != before.panel.latches[position] { latches.push((position, latch)) }
  }

  Change {
    date: after.panel.date,
    sensors: List.filled_by(
      after.panel.sensors.size,
      i => SensorChange.between(
        before.panel.sensors[i],
        after.panel.sensors[i],
        update.skipped.get(i) else 0,
      ),
    ),
    latches,
    bookmark: after.bookmark,
    archive: if after.archive == before.archive { none } else { after.archive },
  }
}

fn Contents.apply(edit self, change: Change) {
  if change.sensors.size != @panel.sensors.size { fail Damaged {} }
  for position, SensorChange { kept, rest } in change.sensors {
    edit sensor = @panel.sensors[position]
    if kept > sensor.samples.size { fail Damaged {} }
    var samples = replace(edit sensor.samples, [])
    samples.truncate(kept)
    samples.extend(rest.samples)
    sensor = SavedSensor { ..rest, samples }
  }

  for (position, latch) in change.latches {
    if position >= @panel.latches.size { fail Damaged {} }
    @panel.latches[position] = latch
  }

  @panel.date = change.date
  @bookmark = change.bookmark
  if change.archive is some(changed) { @archive = changed }
}

fn replay(records: [List<u8>]) -> Contents {
  first = records.first() else return Contents.empty()
  var contents = bytes.try_decode<Contents>(first) else fail Damaged {}
  for record in records[1..] {
    contents.apply(bytes.try_decode<Change>(record) else fail Damaged {})
  }

  contents
}

// `contents` is what was read, with every update since, and `room` is how many more bytes of
// changes may follow it.
pub type Logbook { journal: Journal, pub readonly contents: Contents, room: Int = 0 }

// Locks the logbook and reads it. It changes nothing, except to make a folder that's missing.
pub fn Logbook.open(folder: Path) -> Logbook {
  io.make_folders(folder)
  journal = Journal.open(folder)
  contents = replay(journal.read())
  Logbook { journal, contents }
}

// Once this has returned, a restart finds the update. If it fails, the next makes up for it.
pub fn Logbook.write(edit self, take update: Update) {
  if update.contents.panel.layout != @contents.panel.layout {
    if update.skipped.any(count => count > 0) { panic("a run's first update is whole") }
    @contents = take update.contents
    return @rewrite()
  }

  change = Change.between(@contents, update)
  @contents.apply(change) catch _ { panic("it's a change from these contents") }
  record = encode(change).value
  @room -= record.size
  if @room < 0 or not @journal.append(record) { @rewrite() }
}

pub fn Logbook.rewrite(edit self) {
  record = encode(@contents).value
  @journal.rewrite(record)
  @room = max(record.size, min_rewrite_size)
}

// A long sequence has so many readings that this would hold up the screen, unless it's about to go.
fn encode<T: Bytes<bytes.Anywhere>>(value: T) -> Frozen<List<u8>> {
  cores.compute(() => Frozen.of(bytes.encode(value))) else Frozen.of(bytes.encode(value))
}
