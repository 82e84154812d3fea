// When a tile trips or goes stale in the running program, whatever its sensor and the clocks do.
import sim
import server/scenarios { move_clock, wait }
import ./helpers { drum_rows }
import ./main { run_scenario }
import ./room { Room }

with scenarios

type ClockStep = Int where -20 <= it <= 20

type Seconds = Int where 1 <= it <= 6

// A reading of the level, and how long it is until the next one.
data Report { is_low: Bool, gap: Seconds }

type Reports = List<Report> where it.size <= 4

table Span | length: Duration {
  long     | 1h
  medium   | 20s
  short    | 1s
}

// Returns the second at which the level first fell, and then stayed low for more than the delay.
// After the reports, it's low for good.
fn first_lasting_crossing(reports: [Report], delay: Seconds) -> Int {
  is_low = reports.flat_map(report => List.filled(report.gap, report.is_low))
  var start = 0
  while is_low[start..].first_items(delay + 1).has(false) { start += 1 }
  start
}

// A stale sensor's tile trips as its delay ends, and doesn't wait for a reading that's unread. So a
// blip that ends just then is a race, which a few milliseconds can decide.
fn has_photo_finish(reports: [Report], delay: Seconds, stale: Span) -> Bool {
  reports
    .chunks_by(report => report.is_low)
    .any(
      run => run[0].is_low
        and run.sum(report => report.gap) == delay
        and run[run.size - 1].gap * 1s >= stale.length
    )
}

fn Room.lists_crossing_at(self, time: Duration) -> Bool {
  @has("★ 1 {@stamp(time)} Drum level low 20 %")
}

test "one low reading raises its alarm long before the stale time" {
  run_scenario(() => {
    room = Room.new(drum_rows())
    room.send(0s, "drum_level,20")
    expect room.level_at(2.5s) == "20 % / in delay"
    expect room.level_at(3.2s) == "20 % / NEW ALARM ★ FIRST" and room.lists_crossing_at(0s)
    expect room.level_at(59.9s) == "20 % / NEW ALARM ★ FIRST"
    expect room.level_at(61s) == "20 % STALE / NEW ALARM ★ FIRST"
  })
}

test "a second low reading leaves only the rest of the delay" {
  run_scenario(() => {
    room = Room.new(drum_rows(10s))
    room.send(0s, "drum_level,20")
    room.send(4s, "drum_level,18")
    expect room.level_at(10.5s) == "18 % / in delay"
    expect room.level_at(11.2s) == "18 % / NEW ALARM ★ FIRST" and room.lists_crossing_at(0s)
  })
}

test "a logger that resends its last line doesn't hold the alarm back" {
  run_scenario(() => {
    room = Room.new(drum_rows())
    for time in [0s, 1s, 2s] { room.send(time, "drum_level,20", lag: time) }
    expect room.level_at(2.5s) == "20 % / in delay"
    expect room.level_at(3.2s) == "20 % / NEW ALARM ★ FIRST" and room.lists_crossing_at(0s)
  })
}

test "when every reading lags, the delay counts from its arrival" {
  run_scenario(() => {
    is_blip = each(true, false)
    room = Room.new(drum_rows())
    room.send(0s, "drum_level,20", lag: 20s)
    if is_blip {
      room.send(1s, "drum_level,50", lag: 20s)
      expect room.level_at(10s) == "50 % / normal"
    } else {
      expect room.level_at(2.5s) == "20 % / in delay"
      expect room.level_at(3.2s) == "20 % / NEW ALARM ★ FIRST" and room.lists_crossing_at(-20s)
    }
  })
}

test "a stale sensor's alarm doesn't wait the extra second" {
  run_scenario(() => {
    room = Room.new(drum_rows(10s, 5s))
    room.send(0s, "drum_level,20")
    expect room.level_at(6s) == "20 % STALE / in delay"
    expect room.level_at(10.2s) == "20 % STALE / NEW ALARM ★ FIRST"
  })
}

test "a silent crossing takes the first fault from a later one with no delay" {
  run_scenario(() => {
    room = Room.new(drum_rows())
    room.send(0s, "drum_level,20")
    room.send(1s, "flame,0")
    expect room.screen_at(2.5s).contains("FIRST SO FAR  1 Mar {room.stamp(1s)}  Flame out")
    expect room.screen_at(3.2s).contains("FIRST FAULT  1 Mar {room.stamp(0s)}  Drum level low")
    expect room.has("2 {room.stamp(1s)} +1s Flame out")
  })
}

test "a blip may last exactly the delay, and its end may be on its way" {
  run_scenario(() => {
    (measured, arrived) = each((1.8s, 2.5s), (2s, 2s), (2s, 2.95s))
    room = Room.new(drum_rows())
    room.send(0s, "drum_level,20")
    room.send(arrived, "drum_level,50", lag: arrived - measured)
    expect room.level_at(10s) == "50 % / normal"
  })
}

test "a feed that stalls in a blip raises an alarm, which has to be acknowledged" {
  run_scenario(() => {
    room = Room.new(drum_rows())
    room.send(0s, "drum_level,20")
    expect room.level_at(3.2s) == "20 % / NEW ALARM ★ FIRST"
    room.send(5s, "drum_level,50", lag: 4s)
    expect room.level_at(5.2s) == "50 % / CLEARED ★ FIRST"
    expect room.level_at(10s) == "50 % / CLEARED ★ FIRST"
    room.app.type_text("a")
    expect room.level_at(10.2s) == "50 % / normal"
  })
}

test "a blip raises no alarm because the panel itself was held up" {
  run_scenario(() => {
    room = Room.new(drum_rows())
    room.send(0s, "drum_level,20")
    expect room.level_at(0.5s) == "20 % / in delay"
    room.app.signal(:stop)
    room.send(1s, "drum_level,50")
    room.wait_until(10s)
    room.app.signal(:cont)
    expect room.level_at(11s) == "50 % / normal"
  })
}

test "however seldom a sensor reports, its alarm is on time and its blips raise none" (
  reports: Reports,
  delay: Seconds,
  stale: Span,
  lag: Span?,
  is_feed_busy: Bool,
) {
  set_time_limit(120s)
  run_scenario(() => {
    if has_photo_finish(reports, delay, stale) { sim.set_max_delay(0ms) }

    var levels = Map<Int, Int>(), next = 0
    for report in reports {
      levels[next] = if report.is_low { 20 } else { 50 }
      next += report.gap
    }

    levels[next] = 20
    due = first_lasting_crossing(reports, delay) + delay
    room = Room.new(drum_rows(delay * 1s, stale.length))
    for now in 0..=due + 1 {
      if is_feed_busy { room.send(now * 1s, "flame,1") }
      if levels.get(now) is some(level) {
        room.send(now * 1s, "drum_level,{level}", lag?.length else 0s)
      }

      // For the second after it's due, the panel may be waiting for a reading that's on its way.
      has_alarm = room.screen_at(now * 1s + 300ms).contains("FIRST FAULT")
      if now != due { expect has_alarm == (now > due) }
    }
  })
}

test "setting the panel's clock neither hurries an alarm nor holds it back" {
  run_scenario(() => {
    room = Room.new(drum_rows())
    room.send(0s, "drum_level,20")
    wait(1s)
    move_clock(each(-30s, -3s, 30s))
    wait(1.5s)
    expect room.has("in delay")
    wait(0.7s)
    expect room.has("NEW ALARM")
  })
}

test "a stale tile isn't normal again because the panel's clock is set back" {
  run_scenario(() => {
    room = Room.new(drum_rows(2s, 10s))
    room.send(0s, "drum_level,50")
    expect room.level_at(30s).starts_with("50 % STALE")
    move_clock(-25s)
    wait(1s)
    expect room.has("50 % STALE") and not room.has("normal")
  })
}

test "a blip raises no alarm because the panel's clock is set forward" {
  run_scenario(() => {
    room = Room.new(drum_rows())
    room.send(0s, "drum_level,20")
    wait(0.5s)
    move_clock(1h)
    wait(0.5s)
    room.add("drum_level,50", room.start + 1s)
    wait(5s)
    expect room.has("No alarms")
  })
}

test "however the panel's clock is set, silence marks a tile and trips it on time" (
  steps: [ClockStep; 6],
) {
  set_time_limit(120s)
  run_scenario(() => {
    room = Room.new(drum_rows(10s, 5s))
    var silence = 0.5s
    room.send(0s, "drum_level,20")
    wait(silence)
    for step in steps {
      move_clock(step * 1s)
      wait(2s)
      silence += 2s
      expect silence <= 5s or room.has("20 % STALE")
      expect room.has("NEW ALARM") == (silence > 10s)
    }
  })
}
