import ./helpers {
  clocks_at, give, lamps, layout_of, monotonic, offer, sample, second, small_layout,
}
import ./limit { Value }

fn new_panel() -> Panel { Panel.new(small_layout()) }

fn Panel.first_names(self) -> List<Text> { @first_fault_names(@sequence()) }

test "a reading reaches every tile of its sensor, and no other" {
  var panel = new_panel()
  give(edit panel, "level", 0, 90.0)
  expect lamps(panel) == [:dark, :dark, :flashing, :dark]
  give(edit panel, "level", 1, 20.0)
  give(edit panel, "level", 4, 20.0)
  expect lamps(panel) == [:dark, :flashing, :passed, :dark]
}

test "the first fault goes by when it was measured, and not when it arrived" {
  var panel = new_panel()
  give(edit panel, "pressure", 5, 11.0)
  give(edit panel, "flame", 4, 0.0, lag: 3)
  expect panel.first_names() == ["Flame out"]
}

test "a tile with a long delay is first if it crossed first" {
  var panel = new_panel()
  give(edit panel, "level", 0, 20.0)
  give(edit panel, "pressure", 1, 11.0)
  expect panel.first_names() == ["Pressure high"]
  give(edit panel, "level", 3, 20.0)
  expect panel.first_names() == ["Level low"]
}

test "crossings at the same time are both first" {
  var panel = new_panel()
  give(edit panel, "flame", 1, 0.0)
  give(edit panel, "pressure", 1, 11.0, lag: 2)
  expect panel.first_names() == ["Pressure high", "Flame out"]
}

test "a silent sensor's alarm stays lit, even once it's acknowledged" {
  var panel = new_panel()
  give(edit panel, "pressure", 0, 11.0)
  helpers.acknowledge(edit panel, 0, second(1))
  panel.advance(clocks_at(100_000))
  expect lamps(panel)[0] == :steady and panel.sensors[0].is_stale(clocks_at(100_000))
}

test "a sensor that crosses its limit and then dies raises its alarm" {
  var panel = new_panel()
  give(edit panel, "level", 0, 20.0)
  panel.catch_up(monotonic(4) - 1us)
  expect lamps(panel)[1] == :dark
  panel.catch_up(monotonic(4))
  expect lamps(panel)[1] == :flashing and panel.sequence().entries[0].crossed_at() == second(0)
}

test "a sensor whose clock is stuck gets its whole delay, and no more" {
  var panel = new_panel()
  give(edit panel, "level", 0, 50.0)
  give(edit panel, "level", 0, 20.0, lag: 2)
  give(edit panel, "level", 0, 19.0, lag: 5)
  panel.catch_up(monotonic(6) - 1us)
  expect lamps(panel)[1] == :dark
  panel.catch_up(monotonic(6))
  expect lamps(panel)[1] == :flashing
}

test "a repeated, late or refused reading doesn't put off a silent tile's alarm" {
  (name, at, value, outcome) = each(
    ("level", 0, 20.0, Outcome.taken),
    ("level", -1, 50.0, Outcome.taken),
    ("level", 99, 20.0, Outcome.refused(:too_far_ahead)),
    ("level", -600_000_000, 50.0, Outcome.refused(:too_old)),
    ("flame", 3, 1.0, Outcome.taken),
    ("oil", 3, 1.0, Outcome.no_such_sensor),
  )

  var panel = new_panel()
  give(edit panel, "level", 0, 20.0)
  expect offer(edit panel, name, sample(at, value), clocks_at(3)) == outcome
  panel.catch_up(monotonic(4) - 1us)
  expect lamps(panel)[1] == :dark
  panel.catch_up(monotonic(4))
  expect lamps(panel)[1] == :flashing
}

test "a logger that resends two lines with one time doesn't put off a silent tile's alarm" {
  var panel = new_panel()
  for lag in 0..4 {
    give(edit panel, "level", 0, 50.0, lag: lag)
    give(edit panel, "level", 0, 20.0, lag: lag)
  }

  panel.catch_up(monotonic(4) - 1us)
  expect lamps(panel)[1] == :dark
  panel.catch_up(monotonic(4))
  expect lamps(panel)[1] == :flashing
}

test "a flame that goes out twice within one tick of its clock is still out" {
  var panel = new_panel()
  for value in [0.0, 1.0, 0.0] { give(edit panel, "flame", 0, value) }
  expect lamps(panel)[3] == :flashing
}

test "a swing resumes an alarm though a late one has been raised since" {
  var panel = new_panel()
  for value in [0.0, 1.0] { give(edit panel, "flame", 5, value) }
  for at, value in [0.0, 1.0] { give(edit panel, "flame", at, value, lag: 5 - at) }
  panel.advance(clocks_at(6))
  for value in [0.0, 1.0] { give(edit panel, "flame", 5, value, lag: 1) }
  expect panel.sequence().crossing_times() == [second(0), second(5)]
}

test "a late reading can show that an alarm which has resumed began earlier" {
  var panel = new_panel()
  for value in [0.0, 1.0, 0.0] { give(edit panel, "flame", 5, value) }
  helpers.acknowledge_all(edit panel, second(5))
  has_cleared = each(true, false)
  if has_cleared { give(edit panel, "flame", 6, 1.0) }
  give(edit panel, "flame", 4, 0.0, lag: 2)
  panel.advance(clocks_at(7))
  expect panel.sequence().crossing_times() == [second(4)]
  expect lamps(panel)[3] == if has_cleared { :dark } else { :steady }
}

test "an alarm that a new sequence left out is still left out when it resumes" {
  var panel = new_panel()
  for value in [0.0, 1.0] { give(edit panel, "flame", 0, value) }
  helpers.acknowledge_all(edit panel, second(1))
  if each(true, false) {
    give(edit panel, "pressure", 2, 11.0)
    helpers.acknowledge_all(edit panel, second(3))
  }

  expect panel.start_new_sequence()
  give(edit panel, "flame", 0, 0.0, lag: 4)
  expect lamps(panel)[3] == :steady and panel.sequence().entries.is_empty()
}

test "a feed that never catches up holds an alarm back only until the stale time" {
  var panel = new_panel()
  give(edit panel, "level", 0, 20.0)
  panel.advance(clocks_at(10))
  expect lamps(panel)[1] == :dark
  panel.advance(clocks_at(11))
  expect lamps(panel)[1] == :flashing and panel.sequence().entries[0].crossed_at() == second(0)
}

test "a short pause in a backlog doesn't turn a blip into an alarm" {
  var panel = new_panel()
  give(edit panel, "level", 0, 20.0, lag: 1000)
  panel.catch_up(monotonic(1001))
  panel.advance(clocks_at(1001))
  give(edit panel, "level", 1, 50.0, lag: 1000)
  expect panel.sequence().entries.is_empty()
}

test "one tile can be acknowledged, or all of them" {
  var panel = new_panel()
  give(edit panel, "pressure", 0, 11.0)
  give(edit panel, "flame", 0, 0.0)
  helpers.acknowledge(edit panel, 3, second(1))
  expect lamps(panel) == [:flashing, :dark, :dark, :steady]
  helpers.acknowledge_all(edit panel, second(2))
  expect lamps(panel) == [:steady, :dark, :dark, :steady]
}

test "readings that the panel can't use change no tile" {
  var panel = new_panel()
  give(edit panel, "pressure", 0, 11.0)
  expect offer(edit panel, "oil", sample(1, 0.0), clocks_at(1)) == :no_such_sensor
  expect offer(edit panel, "pressure", sample(99, 0.0), clocks_at(1)) == :refused(:too_far_ahead)
  expect lamps(panel) == [:flashing, :dark, :dark, :dark]
}

test "a spike that arrives after newer readings still raises its alarm" {
  var panel = new_panel()
  give(edit panel, "flame", 2, 0.0)
  give(edit panel, "pressure", 3, 5.0)
  give(edit panel, "pressure", 1, 11.0, lag: 3)
  panel.advance(clocks_at(5))
  expect lamps(panel)[0] == :passed and panel.first_names() == ["Pressure high"]
}

test "a late reading can show that an alarm began earlier" {
  var panel = new_panel()
  give(edit panel, "flame", 2, 0.0)
  give(edit panel, "pressure", 3, 11.0)
  give(edit panel, "pressure", 1, 11.0, lag: 3)
  panel.advance(clocks_at(5))
  expect panel.sequence().entries.map(entry => entry.crossed_at()) == [second(1), second(2)]
}

test "late readings with one time raise one alarm, which isn't tied with itself" {
  var panel = new_panel()
  give(edit panel, "pressure", 3, 5.0)
  for value in [12.0, 11.0, 8.0] { give(edit panel, "pressure", 1, value, lag: 3) }
  panel.advance(clocks_at(5))
  expect panel.first_names() == ["Pressure high"]

  // A still earlier reading shows when that alarm began.
  give(edit panel, "pressure", 0, 11.0, lag: 5)
  panel.advance(clocks_at(6))
  expect panel.sequence().crossing_times() == [second(0)]
}

test "a late spike is an alarm of its own, if it ended in the tick in which another began" {
  var panel = new_panel()
  for value in [11.0, 5.0] { give(edit panel, "pressure", 1, value) }
  helpers.acknowledge_all(edit panel, second(1))
  for value in [11.0, 4.0, 12.0] { give(edit panel, "pressure", 0, value, lag: 1) }
  panel.advance(clocks_at(2))
  expect panel.tiles[0].latch.alarms().map(alarm => (alarm.crossing, alarm.acknowledged is none))
    == [(sample(0, 12.0), false), (sample(0, 11.0), true)]
}

test "readings that fill a gap are judged together" {
  var panel = new_panel()
  give(edit panel, "level", 60, 20.0)
  give(edit panel, "level", 63, 20.0)

  // By itself, this blip would seem to last until second 60.
  give(edit panel, "level", 10, 20.0, lag: 54)
  panel.advance(clocks_at(64))
  give(edit panel, "level", 11, 50.0, lag: 53)
  panel.advance(clocks_at(65))
  expect panel.sequence().entries.map(entry => entry.crossed_at()) == [second(60)]
}

test "an old healthy reading doesn't clear an alarm" {
  var panel = new_panel()
  give(edit panel, "pressure", 3, 11.0)
  give(edit panel, "pressure", 2, 5.0, lag: 2)
  panel.advance(clocks_at(5))
  expect lamps(panel)[0] == :flashing
}

test "a late healthy reading starts the delay again" {
  var panel = new_panel()
  give(edit panel, "level", 0, 20.0)
  give(edit panel, "level", 2, 20.0)
  give(edit panel, "level", 1, 50.0, lag: 1)
  give(edit panel, "level", 3, 20.0)
  expect panel.tiles[1].latch.condition == :delaying(sample(2, 20.0))
}

test "the first fault keeps its place after it's over, while the alarms that it set off last" {
  var panel = new_panel()
  give(edit panel, "flame", 0, 0.0)
  give(edit panel, "pressure", 1, 11.0)
  give(edit panel, "flame", 2, 1.0)
  helpers.acknowledge_all(edit panel, second(3))
  give(edit panel, "level", 4, 90.0)
  expect panel.first_names() == ["Flame out"] and panel.sequence().entries.size == 3
}

test "a crossing on a dark panel starts a new sequence, and the old one is then forgotten" {
  var panel = new_panel()
  give(edit panel, "flame", 0, 0.0)
  give(edit panel, "flame", 1, 1.0)
  helpers.acknowledge_all(edit panel, second(2))
  expect panel.first_names() == ["Flame out"]
  give(edit panel, "pressure", 3, 11.0)
  expect panel.first_names() == ["Pressure high"]
  helpers.acknowledge_all(edit panel, second(4))
  expect panel.tiles[3].latch.cleared.is_empty() and panel.first_names() == ["Pressure high"]
}

test "a crossing that was in its delay while the panel was dark belongs to the same upset" {
  var panel = new_panel()
  give(edit panel, "flame", 0, 0.0)
  give(edit panel, "level", 1, 20.0)
  give(edit panel, "flame", 1, 1.0)
  helpers.acknowledge_all(edit panel, second(2))
  give(edit panel, "pressure", 3, 11.0)
  helpers.acknowledge_all(edit panel, second(3))
  give(edit panel, "level", 4, 20.0)
  expect panel.sequence().entries.map(entry => entry.tile) == [3, 1, 0]
}

test "acknowledging keeps the first fault, even if the sensors' clock is ahead of the panel's" {
  var panel = new_panel()
  give(edit panel, "flame", 5, 0.0, lag: -5)
  give(edit panel, "flame", 6, 1.0, lag: -5)

  // This crosses while the flame's tile is still flashing. It trips at once, or after its delay.
  level = each(90.0, 20.0)
  give(edit panel, "level", 8, level, lag: -5)
  if each(true, false) {
    helpers.acknowledge_all(edit panel, second(4))
  } else {
    helpers.acknowledge(edit panel, 3, second(4))
  }

  give(edit panel, "level", 11, level, lag: -5)
  expect panel.first_names() == ["Flame out"]
  expect panel.sequence().entries[0].alarm.acknowledged == second(4)
}

test "a new sequence leaves a lasting alarm lit, and lets the next one be first" {
  var panel = new_panel()
  give(edit panel, "flame", 0, 0.0)
  expect not panel.start_new_sequence() and panel.first_names() == ["Flame out"]
  helpers.acknowledge_all(edit panel, second(1))
  expect panel.start_new_sequence() and panel.sequence().entries.is_empty()
  give(edit panel, "pressure", 2, 11.0)
  expect lamps(panel) == [:flashing, :dark, :dark, :steady]
  expect panel.first_names() == ["Pressure high"]

  // When the same tile trips afresh, that's a new alarm.
  give(edit panel, "flame", 3, 1.0)
  give(edit panel, "flame", 4, 0.0)
  expect panel.sequence().entries.map(entry => entry.crossed_at()) == [second(2), second(4)]
}

test "a day later, the readings around an alarm are still there, and the rest aren't" {
  var panel = new_panel()
  for at in 0..86_400 {
    give(edit panel, "pressure", at, 5.0)
    if at == 5000 { give(edit panel, "flame", at, 0.0) }
    panel.advance(clocks_at(at))
  }

  pressure = panel.sensors[0]
  expect pressure.samples_around([second(5000)]) == List.filled_by(122, i => sample(4939 + i, 5.0))
  expect pressure.samples.size < 8000
}

test "the readings around a crossing are kept through a long delay" {
  var panel = Panel.new(layout_of(["T,s,,above,10,8,5h,10s"]))
  for at in 0..20_000 {
    give(edit panel, "s", at, if at < 100 { 5.0 } else { 11.0 })
    panel.advance(clocks_at(at))
  }

  expect panel.sensors[0].samples_around(panel.sequence().crossing_times()).size == 122
}

test "a very late reading is kept until it has been judged" {
  var panel = new_panel()
  for at in 10_000..12_000 { give(edit panel, "pressure", at, 5.0) }
  give(edit panel, "pressure", 0, 11.0, lag: 12_000)
  panel.advance(clocks_at(12_000))
  panel.advance(clocks_at(12_001))
  expect panel.first_names() == ["Pressure high"]
}

test "a very late spike isn't taken for part of an alarm that had cleared before it" {
  var panel = new_panel()
  for at in 0..20_000 {
    give(edit panel, "pressure", at, if 100 <= at < 1000 { 11.0 } else { 5.0 })
    panel.advance(clocks_at(at))
  }

  helpers.acknowledge_all(edit panel, second(20_000))
  give(edit panel, "pressure", 2000, 12.0, lag: 18_000)
  panel.advance(clocks_at(20_001))
  expect lamps(panel)[0] == :passed
  expect panel.sequence().crossing_times() == [second(100), second(2000)]
}

test "a late reading from the middle of an alarm that's been forgotten doesn't bring it back" {
  var panel = new_panel()
  give(edit panel, "pressure", 0, 11.0)
  give(edit panel, "pressure", 4, 5.0)
  helpers.acknowledge_all(edit panel, second(5))
  if each(true, false) { expect panel.start_new_sequence() }
  give(edit panel, "flame", 10, 0.0)
  helpers.acknowledge_all(edit panel, second(11))

  give(edit panel, "pressure", 2, 12.0, lag: 10)
  panel.advance(clocks_at(13))
  expect lamps(panel)[0] == :dark and panel.first_names() == ["Flame out"]
}

// That happens when a file is replaced by a copy of itself.
test "a log that's read again doesn't bring back a forgotten alarm whose readings were dropped" {
  values = List.filled_by(20_000, at => if 100 <= at < 110 { 11.0 } else { 5.0 })
  var panel = new_panel()
  for at, value in values {
    give(edit panel, "pressure", at, value)
    if at == 1000 { give(edit panel, "flame", at, 0.0) }
    if at % 500 == 0 { helpers.acknowledge_all(edit panel, second(at)) }
    panel.advance(clocks_at(at))
  }

  for at, value in values { give(edit panel, "pressure", at, value, lag: 20_000 - at) }
  panel.advance(clocks_at(20_001))
  expect lamps(panel)[0] == :dark and panel.first_names() == ["Flame out"]
}

type Step =
  | pressure(Zone)
  | flame(is_lit: Bool)
  | pause
  | acknowledge(is_flame: Bool)
  | new_sequence

test "whatever happens, an alarm shows until it's cleared and acknowledged" (steps: List<Step>) {
  var panel = new_panel()
  var now = 0
  var is_bad = [false; 4]
  var unacknowledged = List.filled(4, List<Moment>())
  for step in steps {
    now += if step is :pause { 60 } else { 1 }
    var trouble: (Int, Bool)? = none
    match step {
      :pressure(zone) => {
        give(edit panel, "pressure", now, zone.value)
        if zone != :between { trouble = (0, zone == :beyond) }
      }
      :flame(is_lit) => {
        give(edit panel, "flame", now, if is_lit { 1.0 } else { 0.0 })
        trouble = (3, not is_lit)
      }
      :pause => panel.advance(clocks_at(now))
      :acknowledge(is_flame) => {
        tile = if is_flame { 3 } else { 0 }
        helpers.acknowledge(edit panel, tile, second(now))
        unacknowledged[tile].clear()
      }
      :new_sequence =>
        expect panel.start_new_sequence() == unacknowledged.all(times => times.is_empty())
    }

    if trouble is some((tile, is_now_bad)) {
      if is_now_bad and not is_bad[tile] { unacknowledged[tile].push(second(now)) }
      is_bad[tile] = is_now_bad
    }

    listed = panel.sequence().entries.map(entry => (entry.tile, entry.crossed_at()))
    for tile, lamp in lamps(panel) {
      expect (lamp is :flashing | :steady) == is_bad[tile]
      expect (lamp is :flashing | :passed) == not unacknowledged[tile].is_empty()
      expect unacknowledged[tile].all(time => listed.has((tile, time)))
    }
  }
}

// The rest compares the panel with a plain model, which looks at all of a sensor's readings at
// once.

table Zone | value: Value {
  healthy  | 8.0
  between  | 10.0
  beyond   | 10.5
}

// There's one reading each second. Returns the seconds at which each alarm crossed and recovered.
fn model_alarms(zones: [Zone], delay: Int) -> List<(Int, Int?)> {
  var alarms = List<(Int, Int?)>(), free_from = 0
  for start in 0..zones.size {
    if start < free_from or zones[start] != :beyond { continue }
    if start + delay >= zones.size or zones[start..=start + delay].any(zone => zone != :beyond) {
      continue
    }

    recovery = zones[start..].find(:healthy).map(offset => start + offset)
    alarms.push((start, recovery))
    free_from = recovery else zones.size
  }

  alarms
}

// Gives a one-tile panel the readings in this order, `pace` seconds apart, and returns its alarms
// as the model does.
fn panel_alarms(zones: [Zone], delay: Int, order: [Int], pace: Int = 0) -> List<(Int, Int?)> {
  var panel = Panel.new(layout_of(["T,s,,above,10,8,{delay}s,10s"]))
  var now = zones.size
  for at in order {
    give(edit panel, "s", at, zones[at].value, lag: now - at)
    now += pace
    panel.advance(clocks_at(now))
  }

  panel.advance(clocks_at(now + 1))
  panel.sequence().entries.map(
    entry => (
      (entry.crossed_at() - second(0)) / 1s,
      entry.alarm.recovery.map(recovery => (recovery.at - second(0)) / 1s),
    )
  )
}

type Delay = Int where 0 <= it <= 3

test "readings in order give exactly the model's alarms" (zones: List<Zone>, delay: Delay) {
  expect panel_alarms(zones, delay, List.filled_by(zones.size, at => at))
    == model_alarms(zones, delay)
}

// Every run of five readings, in every order of arrival.
test "no order of arrival loses an alarm, dates it late or clears it early" {
  set_time_limit(120s)
  pace = each(0, 1)
  for code in 0..243 {
    zones = List.filled_by(5, at => Zone.all[code / 3.pow(at) % 3])
    for delay in 0..=2 {
      expected = model_alarms(zones, delay)
      for shuffle in 0..120 {
        actual = panel_alarms(zones, delay, nth_order(5, shuffle), pace)
        for (crossed, recovered) in expected {
          expect actual.any(((from, to)) => from <= crossed and (to else 9) >= (recovered else 9))
        }

        expect actual.all(((from, _)) => zones[from] == :beyond)
        for i in 1..actual.size { expect (actual[i - 1].1 else 9) < actual[i].0 }
      }
    }
  }
}

fn nth_order(count: Int, number: Int) -> List<Int> {
  var order = List<Int>(), rest = number
  for item in 0..count {
    order.insert(rest % (item + 1), item)
    rest /= item + 1
  }

  order
}

// Stops the panel at one second, and starts it at another, on a machine that has just booted.
fn Panel.restart(edit self, stopped: Int, started: Int) {
  self = Panel.restored(@saved(clocks_at(stopped)), since_boot(started, 0s))
}

fn since_boot(booted: Int, time: Duration) -> Now {
  Now { date: second(booted) + time, monotonic: monotonic(1000) + time }
}

test "time spent stopped counts toward going stale, but runs no delay out" {
  var panel = new_panel()
  give(edit panel, "level", 0, 20.0)
  panel.restart(2, 70)
  expect panel.sensors[1].is_stale(since_boot(70, 0s))
  for time in [0s, 4s - 1us, 4s] {
    now = since_boot(70, time)
    panel.catch_up(now.monotonic)
    panel.advance(now)
    expect panel.tiles[1].latch.is_tripped() == (time == 4s)
  }

  expect panel.sequence().crossing_times() == [second(0)]
}

test "after a restart, a backlog holds an alarm back for the whole stale time" {
  var panel = new_panel()
  give(edit panel, "level", 0, 20.0)
  panel.restart(2, 70)
  panel.advance(since_boot(70, 10s))
  expect panel.is_dark()
  panel.advance(since_boot(70, 10s + 1us))
  expect lamps(panel)[1] == :flashing
}

test "a sensor whose clock is ahead goes stale on time across a restart" {
  var panel = new_panel()
  give(edit panel, "level", 8, 50.0, lag: -8)
  panel.restart(3, 7)
  expect not panel.sensors[1].is_stale(since_boot(7, 3s))
  expect panel.sensors[1].is_stale(since_boot(7, 3s + 1us))
}

test "a stale sensor isn't fresh again because the clock was set back while stopped" {
  var panel = new_panel()
  give(edit panel, "level", 0, 50.0)
  panel.restart(30, 5)
  expect panel.sensors[1].is_stale(since_boot(5, 0s))
}

test "a late reading that was waiting to be judged is judged after a restart" {
  var panel = new_panel()
  give(edit panel, "flame", 5, 1.0)
  give(edit panel, "flame", 3, 0.0, lag: 2)
  panel.restart(5, 70)
  expect panel.names_in_doubt() == ["Flame out"]
  panel.advance(since_boot(70, 1s))
  expect lamps(panel)[3] == :passed
}

test "a delay that resent lines start counts from the restart, and not from their first arrival" {
  var panel = new_panel()
  give(edit panel, "level", 0, 20.0)
  give(edit panel, "level", 0, 50.0)
  panel.restart(24, 24)
  expect offer(edit panel, "level", sample(0, 20.0), since_boot(24, 1s)) == :taken
  for time in [4s - 1us, 4s] {
    panel.catch_up(since_boot(24, time).monotonic)
    expect panel.tiles[1].latch.is_tripped() == (time == 4s)
  }
}
