// Notices when a sequence ends, and keeps what its report needs of the panel.
//
// Apart from `n`, alarms leave the list only when its first crossing moves later. That takes an
// alarm that's raised while none is waiting to be acknowledged, or an acknowledged one that clears.
// So the tiles are copied before a change that could do either, and compared after it.
import ./clocks { Now }
import ./limit { Sample }
import ./panel { Panel, SavedPanel, Tile, excerpt, sequence_of }
import ./sensor { Sensor }

pub type Lookout {
  is_on: Bool,
  // The alarms that crossed before this have had their report. One of them is listed again while it
  // has resumed, and then mustn't have another for each line that's resent.
  pub readonly saved_until: Moment? = none,
  // It's empty, except during a reading that may end the sequence.
  tiles_before: List<Tile> = [],
  ended: List<SavedPanel> = [],
}

pub fn Lookout.new(saved_until: Moment?) -> Lookout { Lookout { is_on: true, saved_until } }

// Without a logbook no sequence saves itself, so this one notices nothing.
pub fn Lookout.off() -> Lookout { Lookout { is_on: false } }

pub fn Lookout.has_ended(self) -> Bool { not @ended.is_empty() }

// Returns the panel as it was just before each ending since the last call.
pub fn Lookout.take_ended(edit self) -> List<SavedPanel> { replace(edit @ended, []) }

// The tiles have changed from `before` to `after`, and the sensors are as a report should have
// them.
pub fn Lookout.compare(edit self, before: [Tile], after: [Tile], sensors: [Sensor], now: Now) {
  (some(old_start), some(new_start)) = (start_of(before), start_of(after)) else return
  if new_start <= max(old_start, @saved_until else old_start) { return }
  @saved_until = new_start
  @ended.push(excerpt(before, sensors, now))
}

// The tiles are about to have this sensor's newest reading. That happens for every line of a
// backlog, so it seldom gets as far as copying them.
pub fn Lookout.before_reading(edit self, tiles: [Tile], sensor: Size, sample: Sample) {
  if @is_on and may_end_with(tiles, sensor, sample) { @tiles_before = copy tiles }
}

// The tiles have had that reading, and the sensors haven't.
pub fn Lookout.after_reading(edit self, tiles: [Tile], sensors: [Sensor], now: Now) {
  if not @tiles_before.is_empty() {
    @compare(replace(edit @tiles_before, []), tiles, sensors, now)
  }
}

// Makes a change that may raise alarms, and alters nothing else that's in a report.
pub fn Lookout.watch_raising(edit self, edit panel: Panel, now: Now, change: fn(edit Panel)) {
  if not @is_on or not may_be_over(panel.tiles) { return change(edit panel) }

  before = copy panel.tiles
  change(edit panel)
  if panel.needs_acknowledging() { @compare(before, panel.tiles, panel.sensors, now) }
}

// The operator is about to start a new sequence.
pub fn Lookout.end_sequence(edit self, panel: Panel, now: Now) {
  if @is_on and start_of(panel.tiles) is not none {
    @ended.push(excerpt(panel.tiles, panel.sensors, now))
  }

  @saved_until = none
}

fn start_of(tiles: [Tile]) -> Moment? {
  sequence_of(tiles).entries.first().map(entry => entry.crossed_at())
}

// Returns false if raising an alarm couldn't end the sequence.
fn may_be_over(tiles: [Tile]) -> Bool {
  not tiles.any(tile => tile.latch.plainly_needs_acknowledging())
}

// Returns false if this newest reading couldn't end the sequence.
fn may_end_with(tiles: [Tile], sensor: Size, sample: Sample) -> Bool {
  tiles.any(
    tile => tile.sensor == sensor
      and (tile.latch.would_finish_alarm(sample)
        or (tile.latch.may_raise_alarm(sample) and may_be_over(tiles)))
  )
}
