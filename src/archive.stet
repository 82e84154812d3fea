// Notices when a sequence ends, and holds its report until that has been saved.
//
// Apart from `n`, alarms leave the list only when its first crossing moves later. That takes an
// alarm that's raised while none is waiting to be acknowledged, or an acknowledged one that clears.
import zone { Zone }
import ./clocks { Now }
import ./panel { Panel, SavedPanel, Tile, sequence_of }
import ./reading { Reading }
import ./report

// `stem` is its file's name, without a number or an extension. A long sequence takes seconds to
// write out, so it waits as a `draft`. Only one from an older logbook has `text` instead.
pub data Report { stem: Text, text: Text = "", draft: Frozen<Draft>? = none }

pub data Draft { panel: SavedPanel, warnings: List<Text> }

pub fn Report.written_out(self, local: Zone) -> Text {
  draft = @draft else return @text

  // A saved panel has only lengths of time by the monotonic clock, so any reading of that will do.
  now = Now { date: draft.panel.date, monotonic: MonotonicTime.distant_future() }
  report.text(Panel.restored(draft.panel, now), draft.warnings, local, now)
}

// The alarms that crossed before `saved_until` have had their report. One of them is listed again
// while it has resumed, and then mustn't have another for each line that's resent.
pub data Archive { waiting: List<Report> = [], saved_until: Moment? = none }

pub fn start_of(tiles: [Tile]) -> Moment? {
  sequence_of(tiles).entries.first().map(entry => entry.crossed_at())
}

// Returns true if a change from the first tiles to the second calls for a report.
pub fn Archive.notice_ending(edit self, before: [Tile], after: [Tile]) -> Bool {
  (some(old_start), some(new_start)) = (start_of(before), start_of(after)) else return false
  if new_start <= max(old_start, @saved_until else old_start) { return false }
  @saved_until = new_start
  true
}

// Returns false if raising an alarm couldn't end the sequence.
pub fn may_be_over(panel: Panel) -> Bool { not panel.tiles.any(tile => tile.latch.has_new_alarm()) }

// Returns the tiles as this reading would leave them, or none if it couldn't end the sequence. It's
// asked of every line of a backlog, so it seldom gets as far as copying them.
pub fn try_reading(panel: Panel, reading: Reading, now: Now) -> List<Tile>? {
  sample = reading.sample
  position = try panel.sensors.find_where(known => known.spec.name == reading.sensor)
  may_end = panel.tiles.any(
    tile => tile.sensor == position
      and (tile.latch.would_finish_alarm(sample)
        or (tile.latch.may_raise_alarm(sample) and may_be_over(panel)))
  )

  if not may_end or panel.sensors[position].arrival_of(sample, now) != :newest { return none }

  var tiles = copy panel.tiles
  for edit tile in tiles {
    if tile.sensor == position { tile.latch.read(sample) }
  }

  tiles
}
