// The whole panel, which passes each reading to its tiles. It knows nothing about the screen.
import ./clocks { Now }
import ./latch { Alarm, Latch }
import ./late { ClockTime }
import ./layout { Layout, TileSpec }
import ./limit { Limit, Sample }
import ./lookout { Lookout }
import ./reading { Reading }
import ./sensor { SavedSensor, Sensor, WrongDate }
import ./sequence { Entry, Sequence, begins_upset }
import ./sight { Alarms }

// How long a tile waits after its delay, for a reading that's on its way.
const transit_time = 1s

// `sensor` is a position in the panel's sensors. What's left of a delay counts from `quiet_since`.
pub data Tile {
  name: Text,
  sensor: Size,
  latch: Latch,
  quiet_since: MonotonicTime = MonotonicTime.distant_past(),
}

pub type Panel { pub readonly sensors: List<Sensor>, pub readonly tiles: List<Tile> }
  claim every tile in @tiles { tile.sensor < @sensors.size }
  claim every j in 0..@sensors.size {
    every i in 0..j { @sensors[i].spec.name != @sensors[j].spec.name }
  }

  // A tile is in its delay or in alarm while its sensor's newest reading is beyond its limit.
  claim every tile in @tiles {
    if @sensors[tile.sensor].newest is some(newest)
        and tile.latch.limit.is_crossed_by(newest.sample.value) {
      tile.latch.condition is not :normal
    }
  }

  // Only the operator can stop a tile's flashing, and only a reading can clear its alarm.
  claim every method except [acknowledge, acknowledge_all] {
    @tiles.size == old @tiles.size and every i, tile in old @tiles {
      if tile.latch.needs_acknowledging() { @tiles[i].latch.needs_acknowledging() }
    }
  }

  claim every method except [read] {
    @tiles.size == old @tiles.size and every i, tile in old @tiles {
      if tile.latch.is_tripped() { @tiles[i].latch.is_tripped() }
    }
  }

  // A tile always watches the same sensor, with the same limit.
  claim every method {
    @tiles.size == old @tiles.size and every i, tile in old @tiles {
      @tiles[i].sensor == tile.sensor and identical(@tiles[i].latch.limit, tile.latch.limit)
    }
  }

  // Only a reading changes when a sensor was last heard from or what it said, or puts off an alarm.
  claim every method except [read] {
    @sensors.size == old @sensors.size and every i, sensor in old @sensors {
      identical(@sensors[i].newest, sensor.newest)
        and identical(@sensors[i].out_of_step, sensor.out_of_step)
        and @sensors[i].spec == sensor.spec
    }
  }

  claim every method except [read] {
    @tiles.size == old @tiles.size
      and every i, tile in old @tiles { @tiles[i].quiet_since == tile.quiet_since }
  }

pub type Outcome = taken | no_such_sensor | refused(WrongDate)

pub fn Panel.new(layout: Layout) -> Panel {
  Panel {
    sensors: layout.sensors.map(spec => Sensor.new(spec)),
    tiles: layout.tiles.map(spec => Tile {
      name: spec.name,
      sensor: spec.sensor,
      latch: Latch.new(spec.limit),
    }),
  }
}

pub fn Panel.layout(self) -> Layout { layout_from(@tiles, @sensors) }

fn layout_from(tiles: [Tile], sensors: [Sensor]) -> Layout {
  Layout {
    sensors: sensors.map(sensor => sensor.spec),
    tiles: tiles.map(tile => TileSpec {
      name: tile.name,
      sensor: tile.sensor,
      limit: tile.latch.limit,
    }),
  }
}

// What a restart keeps of the panel, as it was at `date`. The lists are in the layout's order.
pub data SavedPanel {
  date: Moment,
  layout: Layout,
  sensors: List<SavedSensor>,
  latches: List<Latch>,
} where sensors.size == layout.sensors.size, latches.size == layout.tiles.size

// Returns how many of each sensor's first samples haven't changed since the last call.
pub fn Panel.take_unchanged(edit self) -> List<Size> {
  var counts = List<Size>()
  for edit sensor in @sensors { counts.push(sensor.take_unchanged()) }
  counts
}

// If `skipped` is given, it leaves out that many of each sensor's first samples.
pub fn Panel.saved(self, now: Now, skipped: [Size] = []) -> SavedPanel {
  SavedPanel {
    date: now.date,
    layout: @layout(),
    sensors: List.filled_by(@sensors.size, i => @sensors[i].saved(now, skipped.get(i) else 0)),
    latches: @tiles.map(tile => tile.latch),
  }
}

// Time spent stopped counts toward going stale, but runs no delay out.
pub fn Panel.restored(saved: SavedPanel, now: Now) -> Panel {
  require every i, spec in saved.layout.tiles {
    if saved.sensors[spec.sensor].newest is some(newest)
        and saved.latches[i].limit.is_crossed_by(newest.value) {
      saved.latches[i].condition is not :normal
    }
  }

  layout = saved.layout
  time_stopped = max(now.date - saved.date, 0s)
  Panel {
    sensors: List.filled_by(
      layout.sensors.size,
      i => Sensor.restored(layout.sensors[i], saved.sensors[i], time_stopped, now),
    ),
    tiles: List.filled_by(layout.tiles.size, i => Tile {
      name: layout.tiles[i].name,
      sensor: layout.tiles[i].sensor,
      latch: saved.latches[i],
      quiet_since: now.monotonic,
    }),
  }
}

// Whatever the clocks say, a restart keeps each tile's alarms and delay, and each sensor's readings
// and doubt. What's left of a delay counts from the restart.
pub proof fn restart_changes_no_alarm(panel: Panel, stopped: Now, started: Now) {
  claim if panel.saved(stopped) returns saved {
    if Panel.restored(saved, started) returns after {
      after.tiles.size == panel.tiles.size
        and (every i, tile in panel.tiles {
          identical(after.tiles[i], Tile { ..tile, quiet_since: started.monotonic })
        })
        and after.sensors.size == panel.sensors.size
        and every i, sensor in panel.sensors {
          identical(after.sensors[i].samples, sensor.samples)
            and identical(after.sensors[i].newest?.sample, sensor.newest?.sample)
            and identical(after.sensors[i].out_of_step, sensor.out_of_step)
            and after.sensors[i].listening_since == started.monotonic
        }
    }
  }
}

// Claims use this, since they can't call a method that edits.
fn after_reading(take latch: Latch, sample: Sample) -> Latch {
  latch.read(sample)
  latch
}

// Returns true if the reading is for this sensor, and is neither repeated, late nor refused.
spec fn is_news_for(sensor: Sensor, reading: Reading, now: Now) -> Bool {
  sensor.spec.name == reading.sensor and sensor.takes_as_newest(reading.sample, now)
}

// Gives the reading to its sensor and its tiles, and judges any swapped crossings that it leaves
// behind. Either step can end the sequence, so `lookout` sees each.
pub fn Panel.read(
  edit self,
  reading: Reading,
  now: Now,
  arrived: MonotonicTime,
  edit lookout: Lookout,
) -> Outcome {
  claim @tiles.size == old @tiles.size and @sensors.size == old @sensors.size

  // Its own sensor notes it, whatever its date. It changes no other, and none of their tiles.
  claim every i, sensor in old @sensors {
    if sensor.spec.name == reading.sensor {
      @sensors[i].has_noted(reading.sample, sensor)
    } else {
      identical(@sensors[i], sensor)
    }
  }

  claim every i, tile in old @tiles {
    if (old @sensors)[tile.sensor].spec.name != reading.sensor { identical(@tiles[i], tile) }
  }

  // Each of its own tiles reads it, if it's the newest, and swapped crossings take nothing back. A
  // late one can only restart a delay, and any other changes nothing.
  claim every i, tile in old @tiles {
    sensor = (old @sensors)[tile.sensor]
    if is_news_for(sensor, reading, now) {
      if sensor.late.has_swaps_due(reading.sample.at) {
        @tiles[i].latch.takes_nothing_back(after_reading(tile.latch, reading.sample))
      } else {
        identical(@tiles[i].latch, after_reading(tile.latch, reading.sample))
      }
    } else if sensor.is_late(reading.sample)
        and not sensor.refuses(reading.sample, now)
        and tile.latch.condition is :delaying(_) {
      @tiles[i].latch.condition is :delaying(_)
        and identical(@tiles[i].latch.cleared, tile.latch.cleared)
    } else {
      identical(@tiles[i].latch, tile.latch)
    }
  }

  // Only the newest reading puts off an alarm, and it needs a later time to do so during a delay.
  claim every i, tile in old @tiles {
    sensor = (old @sensors)[tile.sensor]
    if not is_news_for(sensor, reading, now) {
      @tiles[i].quiet_since == tile.quiet_since
    } else if sensor.newest?.sample.at != reading.sample.at {
      @tiles[i].quiet_since == arrived
    } else {
      @tiles[i].quiet_since == tile.quiet_since or tile.latch.condition is not :delaying(_)
    }
  }

  claim (result == :no_such_sensor) == @sensors.all(sensor => sensor.spec.name != reading.sensor)
  claim (result is :refused(_)) == (old @sensors).any(
    sensor => sensor.spec.name == reading.sensor and sensor.refuses(reading.sample, now)
  )

  position =
    @sensors.find_where(known => known.spec.name == reading.sensor) else return :no_such_sensor

  sample = reading.sample
  arrival = @sensors[position].arrival_of(sample, now)

  // The tiles go first, since the report of a sequence that this reading ends mustn't have it.
  if arrival is :newest {
    lookout.before_reading(@tiles, position, sample)
    for edit tile in @tiles {
      if tile.sensor == position { tile.read_newest(sample, @sensors[position], arrived) }
    }

    lookout.after_reading(@tiles, @sensors, now)
  }

  is_late_crossing = arrival is :late(_)
    and @tiles.any(tile => tile.sensor == position and tile.latch.limit.is_crossed_by(sample.value))

  @sensors[position].record(sample, arrival, now, is_late_crossing)
  match arrival {
    :newest => if @sensors[position].late.has_swaps_due(sample.at) {
      // This step makes the proof of what the judging leaves much quicker.
      prove every i, tile in old @tiles {
        if tile.sensor == position {
          identical(@tiles[i].latch, after_reading(tile.latch, sample))
        }
      }

      lookout.watch_raising(edit self, now, (edit panel) => {
        panel.judge_late_readings(position, :sensor(sample.at))
      })
    }
    :late(index) => for edit tile in @tiles {
      if tile.sensor == position {
        tile.latch.interrupt_delay(@sensors[position].samples, index)
      }
    }
    :repeated => {}
    :refused(reason) => return :refused(reason)
  }

  :taken
}

// `sensor` has yet to record this reading.
fn Tile.read_newest(edit self, sample: Sample, sensor: Sensor, arrived: MonotonicTime) {
  was_delaying = @latch.condition is :delaying(_)
  @latch.read(sample)

  // A sensor whose clock is stuck can start a delay, but can't keep putting off its end. Nor can a
  // logger that resends the readings which started it.
  starts_delay = not was_delaying and @latch.condition is :delaying(_)
  if sensor.newest?.sample.at != sample.at or (starts_delay and not sensor.has(sample)) {
    @quiet_since = arrived
  }
}

// A tile trips exactly when the rest of its delay and a second more have passed, whatever its stale
// time. This leaves out the ends of a Moment's range, 18,000 years away, where sums are clamped.
spec fn trips_on_time(before: Tile, after: Tile, sensor: Sensor, time: MonotonicTime) -> Bool {
  :delaying(crossing) = before.latch.condition else return true
  newest = sensor.newest else return true
  end = crossing.at + before.latch.limit.delay
  if end.micros().abs() >= 1 << 59 { return true }

  if time - before.quiet_since - 1s >= end - newest.sample.at {
    identical(after.latch.condition, :tripped(Alarm { crossing }))
  } else {
    identical(after.latch.condition, before.latch.condition)
  }
}

// Raises the alarms whose delays have run out. The panel has to have been given every reading that
// had arrived by this time.
pub fn Panel.catch_up(edit self, time: MonotonicTime) {
  claim @tiles.size == old @tiles.size
  claim every i in 0..@tiles.size {
    trips_on_time((old @tiles)[i], @tiles[i], @sensors[(old @tiles)[i].sensor], time)
  }

  // Silence never lights a tile that isn't in its delay, and never changes an alarm.
  claim every i, tile in old @tiles { @tiles[i].latch.takes_nothing_back(tile.latch) }
  claim every i, tile in old @tiles {
    if tile.latch.condition is :normal { @tiles[i].latch == tile.latch }
  }

  for edit tile in @tiles {
    newest = @sensors[tile.sensor].newest else continue
    tile.latch.hold_until(newest.sample.at + (time - tile.quiet_since - transit_time))
  }
}

// Returns true if the sensor has been silent both for more than its stale time and for the rest of
// this crossing's delay.
spec fn is_overdue(crossing: Sample, delay: Duration, sensor: Sensor, now: Now) -> Bool {
  newest = sensor.newest else return false
  silence = now.monotonic - max(newest.received, sensor.listening_since)
  silence > sensor.spec.stale_after and newest.sample.at + silence - crossing.at >= delay
}

// A tile in its delay trips exactly when it's overdue, and silence changes no other.
spec fn trips_when_stale(before: Latch, after: Latch, sensor: Sensor, now: Now) -> Bool {
  if before.condition is :delaying(crossing)
      and is_overdue(crossing, before.limit.delay, sensor, now) {
    identical(after.condition, :tripped(Alarm { crossing }))
      and identical(after.cleared, before.cleared)
  } else {
    identical(after, before)
  }
}

// Call this often, since some alarms depend on time passing.
pub fn Panel.advance(edit self, now: Now) {
  // Neither time nor a late reading withdraws an alarm, or moves its crossing later.
  claim @tiles.size == old @tiles.size
  claim every i, tile in old @tiles { @tiles[i].latch.takes_nothing_back(tile.latch) }

  // Unless there are late readings to judge, all that it does to a tile is trip one that's overdue.
  claim every i, tile in old @tiles {
    sensor = (old @sensors)[tile.sensor]
    sensor.late.has_settling() or trips_when_stale(tile.latch, @tiles[i].latch, sensor, now)
  }

  for position in 0..@sensors.size {
    invariant every i, tile in old @tiles {
      (old @sensors)[tile.sensor].late.has_settling() or identical(@tiles[i], tile)
    }

    invariant every i in position..@sensors.size { identical(@sensors[i], (old @sensors)[i]) }

    @judge_late_readings(position, :panel(now.monotonic))
  }

  @notice_silence(now)
  @trim_history()
}

// Returns the time of every crossing that's remembered, or is still in its delay, in order.
fn Panel.crossing_times(self) -> List<Moment> {
  var times = List<Moment>()
  for tile in @tiles {
    for alarm in tile.latch.alarms() { times.push(alarm.crossing.at) }
    if tile.latch.condition is :delaying(crossing) { times.push(crossing.at) }
  }

  times.sort()
  times
}

fn Panel.trim_history(edit self) {
  if not @sensors.any(sensor => sensor.needs_trimming()) { return }

  // Without the reading that cleared an alarm, a very late crossing would seem to be part of it.
  var times = @crossing_times()
  for tile in @tiles {
    times.extend(tile.latch.cleared.filter_map(alarm => alarm.recovery?.at))

    // A late reading that has yet to be judged may turn out to be a crossing.
    for sample in @sensor_of(tile).late.settling() {
      if tile.latch.limit.is_crossed_by(sample.value) { times.push(sample.at) }
    }
  }

  times.sort()
  for position, edit sensor in @sensors {
    if not sensor.needs_trimming() { continue }
    var limits = List<Limit>()
    for tile in @tiles {
      if tile.sensor == position { limits.push(tile.latch.limit) }
    }

    sensor.trim(times, limits)
  }
}

// Judges those of this sensor's late readings that are due by this clock.
fn Panel.judge_late_readings(edit self, position: Size, time: ClockTime) {
  require position < @sensors.size

  claim @tiles.size == old @tiles.size
  claim every i, tile in old @tiles { @tiles[i].latch.takes_nothing_back(tile.latch) }
  claim every i, tile in old @tiles {
    is_idle = time is :panel(_) and not (old @sensors)[position].late.has_settling()
    if tile.sensor != position or is_idle { identical(@tiles[i], tile) }
  }

  claim every i, sensor in old @sensors {
    if i != position { identical(@sensors[i], sensor) }
  }

  due = @sensors[position].take_due(time)
  for edit tile in @tiles {
    if tile.sensor == position { judge(edit tile.latch, @sensors[position].samples, due) }
  }
}

// `late` has positions in `samples`, in order.
fn judge(edit latch: Latch, samples: [Sample], late: [Size]) {
  claim latch.takes_nothing_back(old latch)
  claim if late.is_empty() { identical(latch, old latch) }

  var judged = 0
  for index in late {
    if index >= judged { judged = index + latch.read_late(samples, index) }
  }
}

// Raises the alarms of sensors that went stale while they were beyond their limits. Unlike
// `catch_up`, this waits neither for a reading that's on its way nor for a backlog to end.
fn Panel.notice_silence(edit self, now: Now) {
  // However long a sensor is silent, all that can happen is that a tile in its delay trips.
  claim @tiles.size == old @tiles.size
  claim every i, tile in old @tiles {
    trips_when_stale(tile.latch, @tiles[i].latch, @sensors[tile.sensor], now)
  }

  for edit tile in @tiles {
    if @sensors[tile.sensor].silent_until(now) is some(time) { tile.latch.hold_until(time) }
  }
}

// Acknowledges those of the tile's alarms that have been shown.
pub fn Panel.acknowledge(edit self, tile: Size, shown: Alarms, now: Moment) {
  require tile < @tiles.size

  claim @tiles[tile].latch.needs_acknowledging()
    == not (old @tiles)[tile].latch.is_all_among(shown.of_tile(tile))
  claim @tiles[tile].latch.spares_all_but(shown.of_tile(tile), (old @tiles)[tile].latch)

  // It acknowledges no other tile.
  claim every i, before in old @tiles {
    i == tile or @tiles[i].latch.shows_the_same_as(before.latch)
  }

  latest_crossing = @crossing_times().last()
  @tiles[tile].latch.acknowledge(shown.of_tile(tile), now, latest_crossing)
  @forget_earlier_upsets()
}

// Acknowledges every alarm that has been shown.
pub fn Panel.acknowledge_all(edit self, shown: Alarms, now: Moment) {
  claim every i, before in old @tiles {
    @tiles[i].latch.needs_acknowledging() == not before.latch.is_all_among(shown.of_tile(i))
  }

  claim every i, before in old @tiles {
    @tiles[i].latch.spares_all_but(shown.of_tile(i), before.latch)
  }

  latest_crossing = @crossing_times().last()
  for position, edit tile in @tiles {
    tile.latch.acknowledge(shown.of_tile(position), now, latest_crossing)
  }

  @forget_earlier_upsets()
}

// A panel runs for months, so it can't keep every alarm.
fn Panel.forget_earlier_upsets(edit self) {
  claim every i, tile in old @tiles {
    @tiles[i].latch.shows_the_same_as(tile.latch) and @tiles[i].latch.lamp() == tile.latch.lamp()
  }

  // A crossing that's still in its delay may yet join an earlier upset to this one.
  if @tiles.any(tile => tile.latch.condition is :delaying(_)) { return }

  start = @sequence().entries.first().map(entry => entry.crossed_at()) else return
  for edit tile in @tiles { tile.latch.forget_before(start) }
}

// Empties the sequence, so that an alarm that stays lit for days doesn't hide the next first fault.
// Returns false, and does nothing, if an alarm hasn't been acknowledged.
pub fn Panel.start_new_sequence(edit self) -> Bool {
  claim result == (old @tiles).all(tile => not tile.latch.needs_acknowledging())
  claim result or identical(self, old self)
  claim every i, tile in old @tiles { @tiles[i].latch.lamp() == tile.latch.lamp() }

  if @needs_acknowledging() { return false }
  for edit tile in @tiles { tile.latch.set_aside() }
  true
}

// Returns all that a report needs of a panel with these tiles and sensors.
pub fn excerpt(tiles: [Tile], sensors: [Sensor], now: Now) -> SavedPanel {
  times = sequence_of(tiles).crossing_times()
  SavedPanel {
    date: now.date,
    layout: layout_from(tiles, sensors),
    sensors: sensors.map(sensor => sensor.excerpt(times, now)),
    latches: tiles.map(tile => tile.latch),
  }
}

pub fn Panel.is_dark(self) -> Bool { @tiles.all(tile => tile.latch.lamp() == :dark) }

pub fn Panel.needs_acknowledging(self) -> Bool {
  @tiles.any(tile => tile.latch.needs_acknowledging())
}

pub fn Panel.sensor_of(self, tile: Tile) -> read Sensor { @sensors[tile.sensor] }

// Returns the names of the tiles that are in doubt, and have no lasting alarm.
pub fn Panel.names_in_doubt(self) -> List<Text> {
  var names = List<Text>()
  for tile in @tiles {
    if @sensor_of(tile).casts_doubt_on(tile.latch.limit) and not tile.latch.is_tripped() {
      names.push(tile.name)
    }
  }

  names
}

// How many times a list of all the panel's alarms should have this entry.
spec fn times_due(tiles: [Tile], entry: Entry) -> Int {
  tile = tiles.get(entry.tile) else return 0
  if entry.alarm.is_set_aside { 0 } else { tile.latch.remembered().count_of(entry.alarm) }
}

// Returns every alarm that's remembered and wasn't set aside.
fn entries_of(tiles: [Tile]) -> List<Entry> {
  claim every entry: Entry { result.count_of(entry) == times_due(tiles, entry) }

  var entries = List<Entry>()
  for position, tile in tiles {
    invariant every entry: Entry {
      entries.count_of(entry) == if entry.tile < position { times_due(tiles, entry) } else { 0 }
    }

    alarms = tile.latch.alarms()
    for done, alarm in alarms {
      invariant every entry: Entry {
        entries.count_of(entry)
          == if entry.tile < position {
            times_due(tiles, entry)
          } else if entry.tile == position and not entry.alarm.is_set_aside {
            alarms[..done].count_of(entry.alarm)
          } else {
            0
          }
      }

      if not alarm.is_set_aside { entries.push(Entry { tile: position, alarm }) }
    }
  }

  entries
}

// Returns the alarms of the latest upset.
pub fn sequence_of(tiles: [Tile]) -> Sequence {
  // It has only real alarms, under their own tiles, and lists none twice.
  claim every entry: Entry { result.entries.count_of(entry) <= times_due(tiles, entry) }

  // It has every visible alarm that wasn't set aside, so the first fault is chosen among them all.
  claim every entry: Entry {
    if entry.alarm.is_visible() { result.entries.count_of(entry) == times_due(tiles, entry) }
  }

  claim every i in 1..result.entries.size { not begins_upset(result.entries, i) }

  // An alarm is left out only if it was set aside, or had cleared and been acknowledged before the
  // first fault crossed.
  claim every position, tile in tiles {
    every alarm in tile.latch.remembered() {
      alarm.is_set_aside
        or result.entries.count_of(Entry { tile: position, alarm }) > 0
        or (alarm.finished_at() is some(time)
          and result.entries.first() is some(first)
          and time < first.crossed_at())
    }
  }

  var sequence = Sequence.new(entries_of(tiles))
  sequence.keep_latest_upset()
  sequence
}

pub fn Panel.sequence(self) -> Sequence {
  claim identical(result, sequence_of(@tiles))

  sequence_of(@tiles)
}

// Returns a tile that will share or take the first fault if its crossing outlasts its delay.
pub fn Panel.contender(self, sequence: Sequence) -> read Tile? {
  first = try sequence.entries.first()
  @tiles.first_where(
    tile => tile.latch.condition is :delaying(crossing) and crossing.at <= first.crossed_at()
  )
}

// Returns the names of the tiles that crossed first.
pub fn Panel.first_fault_names(self, sequence: Sequence) -> List<Text> {
  sequence.first_tiles().map(tile => @tiles[tile].name)
}
