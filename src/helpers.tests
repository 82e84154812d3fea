// Short ways to write times, readings and a small panel in tests.
import ./clocks { Now }
import ./layout { Layout }
import ./limit { Limit, Sample, Value }
import ./panel { Panel }
import ./sequence { Entry }
import ./sight { Alarms }

// The time that is this many seconds after 2027-01-06 07:00:00 UTC.
pub fn second(count: Int) -> Moment { Moment.from_seconds(1_799_218_800) + count * 1s }

// What the monotonic clock says at that second.
pub fn monotonic(count: Int) -> MonotonicTime { MonotonicTime.distant_past() + count * 1s }

// Both clocks at that second.
pub fn clocks_at(count: Int) -> Now { Now { date: second(count), monotonic: monotonic(count) } }

pub fn sample(at: Int, value: Value) -> Sample { Sample { at: second(at), value } }

// Trips above 10, and recovers at 8.
pub fn high_limit(delay: Duration = 0s) -> Limit {
  Limit { direction: :above, level: 10.0, recovery: 8.0, delay }
}

pub const small_layout_csv = """
  tile,sensor,unit,trips,limit,recovery,delay,stale
  Pressure high,pressure,bar,above,10,8,0s,10s
  Level low,level,%,below,30,35,3s,10s
  Level high,level,%,above,80,75,0s,10s
  Flame out,flame,,below,1,1,0s,10s
  """

pub fn small_layout() -> Layout { Layout.parse(small_layout_csv) }

pub fn drum_layout_csv(delay: Duration = 2s, stale: Duration = 60s) -> Text {
  """
    tile,sensor,unit,trips,limit,recovery,delay,stale
    Drum level low,drum_level,%,below,30,40,{delay},{stale}
    Flame out,flame,,below,1,1,0s,60s
    """
}

// T1 to T48 watch s1 to s48, and only T40 has a delay.
pub fn large_layout_csv() -> Text {
  var rows = "tile,sensor,unit,trips,limit,recovery,delay,stale\n"
  for number in 1..=48 {
    rows.add("T{number}, s{number}, , above, 90, 80, {if number == 40 { 10s } else { 0s }}, 1h\n")
  }

  rows
}

// These two acknowledge as an operator would who had been shown every alarm.

pub fn acknowledge(edit panel: Panel, tile: Size, now: Moment) {
  panel.acknowledge(tile, every_alarm(panel), now)
}

pub fn acknowledge_all(edit panel: Panel, now: Moment) {
  panel.acknowledge_all(every_alarm(panel), now)
}

fn every_alarm(panel: Panel) -> Alarms {
  var alarms = Alarms.new()
  for position, tile in panel.tiles {
    for alarm in tile.latch.alarms() { alarms.add(Entry { tile: position, alarm }) }
  }

  alarms
}
