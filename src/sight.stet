// What the operator has been shown. A key may acknowledge nothing else.
import ./latch { AlarmId }
import ./sequence { Entry, Sequence }

// Some of the panel's alarms.
pub type Alarms { by_tile: Map<Size, Set<AlarmId>> = Map() }

pub fn Alarms.new() -> Alarms { Alarms {} }

pub fn Alarms.add(edit self, entry: Entry) {
  @by_tile.get_or_insert_by(entry.tile, () => Set()).add(entry.alarm.id())
}

pub fn Alarms.has(self, entry: Entry) -> Bool {
  @by_tile.get(entry.tile) is some(ids) and ids.has(entry.alarm.id())
}

pub fn Alarms.of_tile(self, tile: Size) -> Set<AlarmId> { @by_tile.get(tile) else Set() }

// What one frame has on it. The totals count every alarm that's waiting to be acknowledged, and
// `sequence` has them all. `tiles` are the positions of the tiles that are in view, and `rows` is
// the range of the list that is.
pub data Picture {
  sequence: Sequence = Sequence.new([]),
  tiles: List<Size> = [],
  rows: (Size, Size) = (0, 0),
  selection_moves: Int = 0,
}

// It has only alarms that were waiting to be acknowledged in the last frame.
pub data Sight {
  counted: Alarms = Alarms {},
  // Those that have been on a tile or in the list, even if they've since scrolled away.
  drawn: Alarms = Alarms {},
  selection_moves: Int = 0,
}

// Returns what has been shown once this frame is on the screen too.
pub fn Sight.after(self, picture: Picture) -> Sight {
  var sight = Sight { selection_moves: picture.selection_moves }
  (first, end) = picture.rows
  for row, entry in picture.sequence.entries {
    if entry.alarm.acknowledged is not none { continue }
    sight.counted.add(entry)
    if first <= row < end or picture.tiles.has(entry.tile) or @drawn.has(entry) {
      sight.drawn.add(entry)
    }
  }

  sight
}
