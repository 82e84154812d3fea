// Gives the panel logs that are long enough for old readings to be dropped while they're read.
import zone { Zone }
import ./app { App }
import ./clocks { Now }
import ./helpers { layout_of, monotonic, sample, second }
import ./latch { Alarm }
import ./limit { Sample, Value }
import ./panel { Panel }

table Level | value: Value {
  healthy   | 50.0
  high      | 95.0
  between   | 85.0
  very_high | 99.0
}

// It's in readings, which are 10 s apart.
table Length | count: Int {
  blip       | 30
  one        | 1
  delay      | 60
  longer     | 61
  hours      | 700
}

data Run { level: Level, length: Length }

table Delay | time: Duration {
  minutes   | 10m
  hours     | 3h
  nothing   | 0s
}

// `s` goes through the runs again and again, with a healthy reading after the last. `t` is high
// once.
data Log { runs: Runs, hot_at: Position, delay: Delay }

type Runs = List<Run> where 1 <= it.size <= 5
type Position = Int where 0 <= it < log_size

const log_size = 2600

data Line { sensor: Text, sample: Sample }

// The sensors' clock moves on after every `per_time` readings.
fn Log.lines(self, per_time: Int = 1) -> List<Line> {
  levels = @runs.flat_map(run => List.filled(run.length.count, run.level.value)) + [50.0]
  var lines = List<Line>()
  for step in 0..log_size {
    at = 10 * (step - step % per_time)
    lines.push(Line { sensor: "t", sample: sample(at, if step == @hot_at { 95.0 } else { 50.0 }) })

    lines.push(Line { sensor: "s", sample: sample(at, levels[step % levels.size]) })
  }

  lines
}

// A panel that's reading a log which has ended.
type Reader { app: App, ticks: Int = 0 }

fn Reader.new(delay: Delay) -> Reader {
  layout = layout_of([
    "Hot,t,,above,90,80,0s,1h",
    "Slow,s,,above,90,80,{delay.time},1h",
    "Very high,s,,above,97,80,5m,1h",
  ])

  Reader { app: App.new(Panel.new(layout), Zone.new_utc(), ".") }
}

fn Reader.now(self) -> Now {
  Now { date: second(10 * log_size + 60), monotonic: monotonic(0) + @ticks * 100ms }
}

fn Reader.give(edit self, lines: [Line]) {
  text = lines.map(line => "{line.sample.at},{line.sensor},{line.sample.value}\n").join("")
  @app.receive(:lines(text.into_bytes(), @now().monotonic), @now())
  expect @app.warnings().is_empty()
}

// Lets the late readings be judged.
fn Reader.settle(edit self) {
  @ticks += 10
  @app.advance(@now())
}

table Pace | lines_per_tick: Int {
  steady   | 100
  slow     | 4
  fast     | 1500
}

fn Reader.load(edit self, lines: [Line], pace: Pace) {
  for batch in lines.chunks(pace.lines_per_tick) {
    @ticks += 1
    @give(batch)
    @app.advance(@now())
  }

  @settle()
}

fn Reader.alarms(self) -> List<List<Alarm>> {
  @app.panel.tiles.map(tile => tile.latch.alarms().sorted_by(alarm => alarm.crossing.at))
}

fn Reader.readings_to_save(self) -> List<List<Sample>> {
  times = @app.panel.sequence().crossing_times()
  @app.panel.sensors.map(sensor => sensor.samples_around(times))
}

type Period = Int where 2 <= it <= 400

// Every so often a sensor's line changes places with its next, and so does `t`'s crossing.
fn with_swaps(log: Log, period: Period) -> List<Line> {
  var lines = log.lines()
  for step in 0..log_size - 1 {
    if step == log.hot_at { lines.swap(2 * step, 2 * step + 2) }
    if step % period == 0 { lines.swap(2 * step + 1, 2 * step + 3) }
  }

  lines
}

fn check_backlog(log: Log, period: Period, pace: Pace) {
  lines = with_swaps(log, period)

  // This one judges the late readings before it has dropped any.
  var short = Reader.new(log.delay), long = Reader.new(log.delay)
  short.give(lines)
  short.settle()
  long.load(lines, pace)
  expect long.alarms() == short.alarms()
  expect long.readings_to_save() == short.readings_to_save()
}

test "lines that are just out of order give one answer, however long the log takes to read" (
  log: Log,
  period: Period,
  pace: Pace,
) {
  set_time_limit(120s)
  check_backlog(log, period, pace)
}

test "a crossing that's swapped with the next line gives one answer, however long the log" {
  runs: Runs = [Run { level: :between, length: :one }]
  check_backlog(Log { runs, hot_at: 7, delay: :minutes }, 2, :fast)
}

test "spells whose start and end are both swapped give one answer, however long the log" {
  blip: Runs = [Run { level: :very_high, length: :delay }]
  check_backlog(Log { runs: blip, hot_at: 0, delay: :minutes }, 2, :slow)

  held: Runs = [
    Run { level: :high, length: :one },
    Run { level: :between, length: :one },
    Run { level: :between, length: :longer },
  ]

  check_backlog(Log { runs: held, hot_at: 0, delay: :nothing }, 3, :slow)
}

type PerTime = Int where 1 <= it <= 3

type Meanwhile = nothing | acknowledge | new_sequence | restart

fn check_second_reading(lines: [Line], delay: Delay, meanwhile: Meanwhile, pace: Pace) {
  var reader = Reader.new(delay)
  reader.load(lines, :steady)
  if meanwhile != :nothing {
    helpers.acknowledge_all(edit reader.app.panel, reader.now().date)
  }

  if meanwhile == :new_sequence { expect reader.app.panel.start_new_sequence() }
  if meanwhile == :restart {
    reader.app.panel = Panel.restored(reader.app.panel.saved(reader.now()), reader.now())
  }

  before = copy reader
  reader.load(lines, pace)
  expect reader.alarms() == before.alarms()
  expect reader.app.panel.tiles.map(tile => tile.latch.condition)
    == before.app.panel.tiles.map(tile => tile.latch.condition)
}

test "a log that's read again changes no alarm or delay" (
  log: Log,
  per_time: PerTime,
  swaps: Period?,
  meanwhile: Meanwhile,
  pace: Pace,
) {
  set_time_limit(120s)
  lines = if swaps is some(period) { with_swaps(log, period) } else { log.lines(per_time) }
  check_second_reading(lines, log.delay, meanwhile, pace)
}

test "a log that's read again changes no alarm, though its last lines have one time and end one" {
  values = [(0, 95.0), (1, 95.0), (1, 95.0), (1, 85.0), (1, 50.0)]
  lines = values.map(((at, value)) => Line { sensor: "t", sample: sample(at, value) })
  check_second_reading(lines, :minutes, each(Meanwhile.all), :slow)

  // A line that's been added since still counts, though it's like one of those.
  var reader = Reader.new(:minutes)
  reader.load(lines + lines + [lines[1]], :slow)
  expect reader.app.panel.tiles[0].latch.is_tripped()
}

test "however late a backfill is, it raises the alarms that it has" (
  log: Log,
  from: Position,
  length: Length,
) {
  set_time_limit(120s)
  lines = log.lines()
  missing = lines[2 * from..].first_items(2 * length.count)
  var whole = Reader.new(log.delay), filled = Reader.new(log.delay)
  whole.load(lines, :steady)
  filled.load(lines[..2 * from] + lines[2 * from + missing.size..], :steady)
  filled.load(missing, :fast)
  for position, alarms in whole.alarms() {
    found = filled.alarms()[position]
    for alarm in alarms {
      at = alarm.crossing.at
      expect found.any(other => other.crossing.at <= at <= (other.recovery?.at else at))
    }
  }
}
