// Compares the panel with a plain model, which works each alarm out afresh from all of the
// readings. Times are uneven and may be equal, and two tiles share a sensor.
import ./clocks { Now }
import ./helpers { layout_of, monotonic, offer, second }
import ./latch { Alarm, Lamp }
import ./limit { Sample, Value }
import ./panel { Panel }

pub table Source | unit: Str {
  level          | "%"
  flow           | "t/h"
}

// A high tile trips above 10 and recovers at 8. A low one trips below 2 and recovers at 4.
pub table Watch | title: Str | source: Source | is_high: Bool {
  high          | "High"     | :level         | true
  low           | "Low"      | :level         | false
  slow          | "Slow"     | :flow          | false
}

pub table Level | value: Value {
  very_low      | 0.5
  low           | 1.0
  low_limit     | 2.0
  low_recovery  | 4.0
  high_recovery | 8.0
  high_limit    | 10.0
  high          | 11.0
  very_high     | 12.0
}

pub fn Watch.is_beyond(self, sample: Sample) -> Bool {
  if @is_high { sample.value > 10.0 } else { sample.value < 2.0 }
}

fn Watch.is_back(self, sample: Sample) -> Bool {
  if @is_high { sample.value <= 8.0 } else { sample.value >= 4.0 }
}

pub table Gap | length: Duration {
  nothing     | 0s
  instant     | 1us
  short       | 1s
  medium      | 2s
  long        | 11s
}

// The delay of each tile.
pub type Delays = [Gap; 3]

pub fn new_panel(delays: Delays) -> Panel {
  rows = Watch.all.map(watch => {
    rule = if watch.is_high { "above,10,8" } else { "below,2,4" }
    delay = delays[Int(watch)].length
    "{watch.title},{watch.source.name},{watch.source.unit},{rule},{delay},20s"
  })

  Panel.new(layout_of(rows))
}

// One alarm of the model. `start` is the position, among its sensor's readings, of the one that
// began it or last resumed it.
data Spell { watch: Watch, start: Int, crossing: Sample, recovery: Sample? }

// A tile has only one alarm with each crossing time.
type SpellId = (Watch, Moment)

fn Spell.id(self) -> SpellId { (@watch, @crossing.at) }

// The panel, and all that it has been sent. The sensors' clock says `time`, and the panel's is
// `lag` later.
pub type Plant {
  pub panel: Panel,
  delays: Delays,
  lag: Duration,
  time: Moment = second(0),
  sent: List<List<Sample>> = [[], []],
}

pub fn Plant.new(delays: Delays, lag: Duration = 0s) -> Plant {
  Plant { panel: new_panel(delays), delays, lag }
}

pub fn Plant.now(self) -> Now { Now { date: @time + @lag, monotonic: @monotonic() } }

fn Plant.monotonic(self) -> MonotonicTime { monotonic(0) + (@time - second(0)) }

pub fn Plant.wait(edit self, time: Duration) {
  @time += time
  @panel.catch_up(@monotonic())
  @panel.advance(@now())
}

// No test runs for long enough to reach `far_ahead`.
table BadClock | at: Moment {
  unset        | Moment.epoch()
  end_of_2009  | Moment.from_seconds(1_262_304_000) - 1us
  far_ahead    | second(0) + 1000h
}

fn is_refused(sample: Sample) -> Bool { BadClock.all.any(date => date.at == sample.at) }

fn Plant.send(edit self, source: Source, sample: Sample) {
  expect (offer(edit @panel, source.name, sample, @now()) == :taken) != is_refused(sample)
  @sent[Int(source)].push(sample)
}

// A line that wasn't a repeat. It's out of step if it was late or refused.
pub data News { sample: Sample, is_out_of_step: Bool }

// Returns the readings that count, in order of measurement, and the last news to arrive.
fn Plant.sort_out(self, source: Source) -> (List<Sample>, News?) {
  var kept = List<Sample>(), news: News? = none

  // After an earlier line has come again, so may those with the newest time, in their order. This
  // is how far they've got.
  var reached: Int? = none
  for sample in @sent[Int(source)] {
    is_late = kept.any(known => known.at > sample.at)
    tick = kept.filter(known => known.at == kept.last()?.at)
    if reached is some(place) and tick[place..].first_items(2).find(sample) is some(step) {
      reached = if place + step + 1 < tick.size { some(place + step) } else { none }
      continue
    }

    is_repeat = if is_late { kept.has(sample) } else { kept.last() == sample }
    if is_repeat and is_late and tick.size > 1 { reached = reached else 0 }
    if is_repeat { continue }
    if not is_late and not is_refused(sample) { reached = none }
    news = News { sample, is_out_of_step: is_late or is_refused(sample) }
    if not is_refused(sample) {
      kept.insert(kept.count(known => known.at <= sample.at), sample)
    }
  }

  (kept, news)
}

pub fn Plant.readings(self, source: Source) -> List<Sample> { @sort_out(source).0 }

pub fn Plant.last_news(self, source: Source) -> News? { @sort_out(source).1 }

fn Plant.spells(self, watch: Watch) -> List<Spell> {
  samples = @readings(watch.source)
  delay = @delays[Int(watch)].length
  var spells = List<Spell>(), free_from = 0
  for start, crossing in samples {
    if start < free_from or not watch.is_beyond(crossing) { continue }
    rest = samples[start..]
    beyond = rest.find_where(sample => not watch.is_beyond(sample)) else rest.size
    has_lasted = rest[beyond - 1].at - crossing.at >= delay or match rest.get(beyond) {
      some(end) => end.at - crossing.at > delay
      none => @time - crossing.at >= delay + 1s
    }

    if not has_lasted { continue }
    recovery = rest.first_where(sample => watch.is_back(sample))
    resumed = if spells.last()?.crossing.at == crossing.at { spells.pop() } else { none }
    spells.push(Spell { watch, start, crossing: resumed?.crossing else crossing, recovery })
    free_from = start + (rest.find_where(sample => watch.is_back(sample)) else rest.size)
  }

  spells
}

// What the operator has done to the model's alarms.
type Desk {
  acknowledged: Map<SpellId, Moment> = Map(),
  set_aside: Set<SpellId> = Set(),
  // These go by `start`, so an alarm is remembered again when it resumes.
  forgotten: Set<(Watch, Int)> = Set(),
}

fn Desk.acknowledged_at(self, spell: Spell) -> Moment? { @acknowledged.get(spell.id()) }

fn Desk.acknowledge(edit self, spells: [Spell], now: Moment) {
  for spell in spells { _ = @acknowledged.get_or_insert(spell.id(), now) }
}

fn Desk.lamp(self, spells: [Spell]) -> Lamp {
  is_new = spells.any(spell => @acknowledged_at(spell) is none)
  if spells.any(spell => spell.recovery is none) {
    if is_new { :flashing } else { :steady }
  } else {
    if is_new { :passed } else { :dark }
  }
}

// Returns the alarms from the last one that crossed on a dark panel.
fn Desk.sequence(self, spells: [Spell]) -> List<Spell> {
  var listed = spells.filter(
    spell => not @set_aside.has(spell.id()) and not @forgotten.has((spell.watch, spell.start))
  )
  listed.sort_by(spell => spell.crossing.at)
  for start in reverse 0..listed.size {
    at = listed[start].crossing.at
    was_dark = listed[..start].all(
      spell => (spell.recovery?.at else at) < at and (@acknowledged_at(spell) else at) < at
    )

    if was_dark { return copy listed[start..] }
  }

  []
}

fn Desk.forget_earlier_upsets(edit self, spells: [Spell]) {
  start = @sequence(spells).first()?.crossing.at else return
  earlier = spells.filter(spell => spell.crossing.at < start and spell.recovery is not none)
  @forgotten.extend(earlier.map(spell => (spell.watch, spell.start)))
}

fn Plant.is_delaying(self, watch: Watch) -> Bool {
  @readings(watch.source).last() is some(last)
    and watch.is_beyond(last)
    and @spells(watch).all(spell => spell.recovery is not none)
}

// Sends the last line again, or the last few that have its time.
fn Plant.resend(edit self, source: Source, is_whole_tick: Bool) {
  lines = @sent[Int(source)]
  last = lines.last() else return
  tick = lines.filter(line => line.at == last.at)
  for line in tick.last_items(if is_whole_tick { 8 } else { 1 }) { @send(source, line) }
}

type Step =
  | measure(Gap, Source, Level)
  | resend(Gap, Source, is_whole_tick: Bool)
  | acknowledge(Watch?)
  | new_sequence

test "readings in order give exactly the model's lamps and sequence" (
  steps: List<Step>,
  delays: Delays,
  lag: Gap,
) {
  var plant = Plant.new(delays, lag.length), desk = Desk {}, spells = List<Spell>()
  for step in steps {
    match step {
      :measure(gap, source, level) => {
        plant.wait(gap.length)
        plant.send(source, Sample { at: plant.time, value: level.value })
      }
      :resend(gap, source, is_whole_tick) => {
        plant.wait(gap.length)
        plant.resend(source, is_whole_tick)
      }
      :acknowledge(choice) => {
        plant.acknowledge(choice)
        desk.acknowledge(
          spells.filter(spell => spell.watch == (choice else spell.watch)),
          plant.now().date,
        )

        if not Watch.all.any(watch => plant.is_delaying(watch)) {
          desk.forget_earlier_upsets(spells)
        }
      }
      :new_sequence => {
        is_allowed = spells.all(spell => desk.acknowledged_at(spell) is not none)
        expect plant.panel.start_new_sequence() == is_allowed
        if is_allowed { desk.set_aside.extend(spells.map(spell => spell.id())) }
      }
    }

    plant.wait(0s)
    spells = Watch.all.flat_map(watch => plant.spells(watch))
    expect plant.panel.tiles.map(tile => tile.latch.lamp())
      == Watch.all.map(watch => desk.lamp(plant.spells(watch)))

    expected = desk.sequence(spells)
    sequence = plant.panel.sequence()
    expect sequence.entries.map(
      entry => (
        Int(entry.tile),
        entry.alarm.crossing,
        entry.alarm.recovery,
        entry.alarm.acknowledged,
      )
    )
      == expected.map(
        spell => (Int(spell.watch), spell.crossing, spell.recovery, desk.acknowledged_at(spell))
      )

    firsts = expected.filter(spell => spell.crossing.at == expected[0].crossing.at)
    expect plant.panel.first_fault_names(sequence)
      == Watch.all
        .filter(watch => firsts.any(spell => spell.watch == watch))
        .map(watch => Text(watch.title))
  }
}

// The level's clock is stuck, while the flow's runs on and has upsets of its own.
type StuckStep = level(Level) | flow_upset | wait(Gap) | acknowledge(Watch?) | new_sequence

test "a sensor whose clock is stuck raises each tile's alarm only once" (
  steps: List<StuckStep>,
  delays: Delays,
) {
  var plant = Plant.new(delays), raised: Alarm? = none
  for step in steps {
    match step {
      :level(level) => plant.send(:level, Sample { at: second(0), value: level.value })
      :flow_upset => for level in [Level.low, Level.high] {
        plant.wait(12s)
        plant.apply(:measure(:flow, level, 0))
      }
      :wait(gap) => plant.wait(gap.length)
      :acknowledge(choice) => plant.acknowledge(choice)
      :new_sequence => plant.apply(:new_sequence)
    }

    alarms = plant.alarms(:high)
    expect alarms.size <= 1 and plant.alarms(:low).size <= 1
    if raised is some(known) {
      // It keeps its first reading and its acknowledgment, and is lit while the limit is crossed.
      for alarm in alarms {
        expect alarm.crossing == known.crossing
        expect alarm.acknowledged == (known.acknowledged else alarm.acknowledged)
      }

      if plant.readings(:level).last() is some(last) and Watch.high.is_beyond(last) {
        expect alarms.any(alarm => alarm.recovery is none)
      }
    }

    raised = alarms.first() else raised
  }
}

// With no tile, this acknowledges them all.
fn Plant.acknowledge(edit self, choice: Watch?) {
  match choice {
    some(watch) => helpers.acknowledge(edit @panel, Int(watch), @now().date)
    none => helpers.acknowledge_all(edit @panel, @now().date)
  }
}

// With readings out of order the panel can't give the model's exact alarms, since it takes none
// back. The rest checks what has to hold even so.

// A reading is measured `age` before it's sent. A resend is of any earlier line.
pub type Event =
  | measure(Source, Level, age: Age)
  | misdate(Source, Level, BadClock)
  | resend(Source, choice: u8)
  | wait(Gap)
  | acknowledge(Watch?)
  | new_sequence

type Age = Int where 0 <= it <= 5

pub fn Plant.apply(edit self, event: Event) {
  match event {
    :measure(source, level, age) =>
      @send(source, Sample { at: @time - age * 1s, value: level.value })
    :misdate(source, level, date) => @send(source, Sample { at: date.at, value: level.value })
    :resend(source, choice) => {
      lines = @sent[Int(source)]
      if not lines.is_empty() { @send(source, lines[choice % lines.size]) }
    }
    :wait(gap) => @wait(gap.length)
    :acknowledge(choice) => @acknowledge(choice)
    :new_sequence => _ = @panel.start_new_sequence()
  }
}

fn Plant.alarms(self, watch: Watch) -> List<Alarm> { @panel.tiles[Int(watch)].latch.alarms() }

fn Plant.listed(self) -> List<(Size, Sample)> {
  @panel.sequence().entries.map(entry => (entry.tile, entry.alarm.crossing))
}

// Returns true if the alarm began no later than this crossing, and cleared no sooner.
fn spans(alarm: Alarm, crossing: Sample, recovery: Sample?) -> Bool {
  alarm.crossing.at <= crossing.at and match alarm.recovery {
    some(cleared) => recovery is some(needed) and cleared.at >= needed.at
    none => true
  }
}

fn Plant.check_alarms_are_real(self, watch: Watch) {
  readings = @readings(watch.source)
  alarms = @alarms(watch)
  for alarm in alarms {
    expect readings.has(alarm.crossing) and watch.is_beyond(alarm.crossing)
    if alarm.recovery is some(recovery) {
      expect readings.has(recovery) and watch.is_back(recovery) and recovery.at >= alarm.crossing.at

      // One spell of trouble is one alarm, or else a tile could be tied with itself.
      expect alarms.count(other => other.recovery == recovery)
        <= readings.count(known => known == recovery)
    } else {
      expect not watch.is_back(readings[readings.size - 1])
    }
  }
}

fn Plant.check_nothing_is_lost(self, before: Plant, event: Event, watch: Watch) {
  is_acknowledged = event is :acknowledge(choice) and watch == (choice else watch)
  for earlier in before.alarms(watch) {
    is_unacknowledged = earlier.acknowledged is none and not is_acknowledged
    if not is_unacknowledged and earlier.recovery is not none { continue }
    expect @alarms(watch).any(
      alarm => spans(alarm, earlier.crossing, earlier.recovery else earlier.crossing)
        and (alarm.acknowledged is none or not is_unacknowledged)
    )
  }
}

// The operator is never asked again about trouble that they've seen the end of.
fn Plant.check_nothing_comes_back(self, watch: Watch, raised: [Alarm]) {
  for earlier in raised {
    ended = earlier.recovery?.at else continue
    if earlier.acknowledged is none { continue }
    for alarm in @alarms(watch) {
      // Another alarm can begin and end within the tick in which that one began.
      is_over_first = alarm.recovery?.at == earlier.crossing.at
      is_during = earlier.crossing.at <= alarm.crossing.at < ended and not is_over_first
      expect alarm.acknowledged is not none or not is_during
    }
  }
}

// `lead` is how far the sensors' clock is ahead of the panel's.
fn check_disorder(events: [Event], delays: Delays, lead: Duration) {
  var plant = Plant.new(delays, -lead), raised = List.filled(3, List<Alarm>())
  for event in events + [Event.wait(:short)] {
    before = plant
    plant.apply(event)
    if event is :acknowledge(_) { expect plant.listed() == before.listed() }
    for watch in Watch.all {
      plant.check_alarms_are_real(watch)
      plant.check_nothing_is_lost(before, event, watch)
      plant.check_nothing_comes_back(watch, raised[Int(watch)])

      // An alarm is replaced here when it clears.
      raised[Int(watch)].retain(alarm => alarm.recovery is not none)
      raised[Int(watch)].extend(plant.alarms(watch))
    }
  }

  // Once every delay has had time to run out, each of the model's alarms has been raised.
  plant.wait(12s)
  for watch in Watch.all {
    alarms = raised[Int(watch)].filter(alarm => alarm.recovery is not none) + plant.alarms(watch)
    for spell in plant.spells(watch) {
      expect alarms.any(alarm => spans(alarm, spell.crossing, spell.recovery))
    }
  }
}

test "no mix of late readings, resends and keys loses an alarm or doubles one" (
  events: List<Event>,
  delays: Delays,
  lead: Gap,
) {
  check_disorder(events, delays, lead.length)
}

// Each reading has one of three times and one of three values, and something may follow it.
test "no run of four readings with few times among them loses an alarm or doubles one" {
  set_time_limit(120s)
  delay = each(Gap.nothing, Gap.short)
  between =
    [Event.wait(:short), Event.acknowledge(none), Event.new_sequence].first_items(each(0..=3))
  levels = [Level.high_recovery, Level.high_limit, Level.high]
  for code in 0..9.pow(4) {
    var events = List<Event>()
    for position in 0..4 {
      digit = code / 9.pow(position) % 9
      waited = if between.is_empty() { 0 } else { position }
      events.push(:measure(:level, levels[digit % 3], digit / 3 + waited))
      events.extend(between)
    }

    check_disorder(events, [delay; 3], 0s)
  }
}

// A restart puts off the end of a delay, and the judging of late readings. With time for those
// after each batch of events, a panel that's restarted has to match one that never stopped.
test "restarts change no alarm, acknowledgment, doubt or reading" (
  batches: List<(List<Event>, Bool)>,
  delays: Delays,
) {
  var steady = Plant.new(delays), restarted = Plant.new(delays)
  for (events, waits) in batches {
    for event in events {
      steady.apply(event)
      restarted.apply(event)
    }

    restarted.panel = Panel.restored(restarted.panel.saved(restarted.now()), restarted.now())
    is_idle = steady.panel.saved(steady.now()).sensors.all(sensor => sensor.unsettled.is_empty())
      and steady.panel.tiles.all(tile => tile.latch.condition is not :delaying(_))

    // Resent lines from the newest tick can start a delay that counts from when they first arrived,
    // and a restart puts that off too.
    has_busy_tick = steady.panel.sensors.any(
      sensor => sensor.samples.count(sample => sample.at == sensor.newest?.sample.at) > 1
    )

    if waits or not is_idle or has_busy_tick {
      for _ in 0..2 {
        steady.wait(12s)
        restarted.wait(12s)
      }
    }

    expect restarted.panel.saved(restarted.now()) == steady.panel.saved(steady.now())
    expect restarted.panel.sensors.map(
      sensor => (sensor.newest, sensor.samples, sensor.out_of_step)
    ) == steady.panel.sensors.map(sensor => (sensor.newest, sensor.samples, sensor.out_of_step))
  }
}
