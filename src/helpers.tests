// Short ways to write times, readings and panels in tests.
import ./clocks { Now }
import ./latch { Lamp }
import ./layout { Layout }
import ./limit { Limit, Sample, Value }
import ./lookout { Lookout }
import ./panel { Outcome, Panel }
import ./reading { Reading }
import ./sequence { Entry }
import ./sight { Alarms }

// The time that is this many seconds after 2027-01-06 07:00:00 UTC.
pub fn second(count: Int) -> Moment { Moment.from_seconds(1_799_218_800) + count * 1s }

// What the monotonic clock says at that second.
pub fn monotonic(count: Int) -> MonotonicTime { MonotonicTime.distant_past() + count * 1s }

// Both clocks at that second.
pub fn clocks_at(count: Int) -> Now { Now { date: second(count), monotonic: monotonic(count) } }

pub fn sample(at: Int, value: Value) -> Sample { Sample { at: second(at), value } }

// Trips above 10, and recovers at 8.
pub fn high_limit(delay: Duration = 0s) -> Limit {
  Limit { direction: :above, level: 10.0, recovery: 8.0, delay }
}

// Returns a PANEL file with these rows.
pub fn layout_csv(rows: [Text]) -> Text {
  "tile,sensor,unit,trips,limit,recovery,delay,stale\n{rows.join("\n")}"
}

pub fn layout_of(rows: [Text]) -> Layout { Layout.parse(layout_csv(rows)) }

pub const small_rows: List<Text> = [
  "Pressure high,pressure,bar,above,10,8,0s,10s",
  "Level low,level,%,below,30,35,3s,10s",
  "Level high,level,%,above,80,75,0s,10s",
  "Flame out,flame,,below,1,1,0s,10s",
]

pub fn small_layout() -> Layout { layout_of(small_rows) }

pub fn drum_rows(delay: Duration = 2s, stale: Duration = 60s) -> List<Text> {
  ["Drum level low,drum_level,%,below,30,40,{delay},{stale}", "Flame out,flame,,below,1,1,0s,60s"]
}

// T1 to T48 watch s1 to s48, and only T40 may have a delay.
pub fn large_rows(t40_delay: Duration = 0s) -> List<Text> {
  List.filled_by(48, i => {
    "T{i + 1}, s{i + 1}, , above, 90, 80, {if i + 1 == 40 { t40_delay } else { 0s }}, 1h"
  })
}

// Offers the panel a reading that arrives now, and returns what became of it.
pub fn offer(edit panel: Panel, sensor: Str, measured: Sample, now: Now) -> Outcome {
  var lookout = Lookout.off()
  panel.read(Reading { sensor, sample: measured }, now, now.monotonic, edit lookout)
}

// Gives the panel a reading that was measured at second `at`, and arrives then or `lag` later.
pub fn give(edit panel: Panel, sensor: Str, at: Int, value: Value, lag: Int = 0) {
  expect offer(edit panel, sensor, sample(at, value), clocks_at(at + lag)) == :taken
}

// Gives the panel readings that were measured at these seconds, and all arrive at second 10.
pub fn give_batch(edit panel: Panel, sensor: Str, readings: [(Int, Value)]) {
  for (at, value) in readings { give(edit panel, sensor, at, value, lag: 10 - at) }
}

pub fn lamps(panel: Panel) -> List<Lamp> { panel.tiles.map(tile => tile.latch.lamp()) }

// These two acknowledge as an operator would who had been shown every alarm.

pub fn acknowledge(edit panel: Panel, tile: Size, now: Moment) {
  panel.acknowledge(tile, every_alarm(panel), now)
}

pub fn acknowledge_all(edit panel: Panel, now: Moment) {
  panel.acknowledge_all(every_alarm(panel), now)
}

fn every_alarm(panel: Panel) -> Alarms {
  var alarms = Alarms.new()
  for position, tile in panel.tiles {
    for alarm in tile.latch.alarms() { alarms.add(Entry { tile: position, alarm }) }
  }

  alarms
}
