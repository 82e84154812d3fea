import io
import sim
import system { FakeDisk }
import ./helpers { clocks_at, layout_of, monotonic, second, small_layout, small_rows }
import ./model { Delays, Gap, Level, Source, Watch }
import ./sequence { Entry }

with Fs, Disk, FileInfo, FileControl = FakeDisk.new()

fn app_after(lines: Str) -> App {
  var app = App.new(Panel.new(small_layout()), Zone.new_utc(), ".")
  app.receive(:lines(copy lines.bytes, monotonic(0)), clocks_at(0))
  app
}

test "a damaged line is reported, and the lines after it still count" {
  app = app_after("time,sensor,value\n1799218800,level,ERR\n1799218800,flame,0\n")
  expect app.panel.tiles[3].latch.lamp() == :flashing
  expect app.panel.sensors[1].is_stale(clocks_at(0))
  expect app.warnings()
    == ["Skipped 1 line. Latest: its value isn't a number: 1799218800,level,ERR"]
}

test "readings from the future and from other sensors are reported apart" {
  expect app_after("1799219999,flame,0\n1799218800,oil,1\n1799218800,gas,1\n").warnings() == [
    "Skipped 1 line. Latest: it's dated in the future: 1799219999,flame,0",
    "No tile for 2 readings. Latest sensor: gas",
  ]
}

// A log has such a hole if it's emptied while its writer keeps its place.
test "a warning quotes only the start of a line that begins with a megabyte of zeros" {
  app = app_after("{"\x00".repeat(1_000_000)}1799218800,level,50\n1799218800,flame,0\n")
  expect app.warnings()[0].size < 300
  expect app.warnings()[0].starts_with("Skipped 1 line. Latest: its time isn't")
  expect app.panel.tiles[3].latch.lamp() == :flashing
}

test "trouble with the feed is reported until it's over" {
  var app = app_after("")
  app.receive(:failed("log: denied"), clocks_at(0))
  expect app.warnings() == ["Can't read log: denied"]
  app.receive(:resumed, clocks_at(1))
  expect app.warnings().is_empty()
}

test "a line that was cut off is reported, and so is all such trouble in what's saved" {
  var app = app_after("")
  app.receive(:cut_off, clocks_at(0))
  expect app.warnings() == ["Skipped 1 line. Latest: it was cut off"]
  app.save(clocks_at(0))
  expect io.read_text("first-fault-20270106-070000.txt").contains(app.warnings()[0])
}

test "whatever the disk does, a save harms no file, and says Saved only of a whole report" {
  var app = app_after("1799218800,flame,0\n")
  whole = report.text(app.panel, [], app.zone, clocks_at(0))
  io.save("first-fault-20270106-070000.txt", "an earlier report")
  simulate(() => app.save(clocks_at(0)))
  Disk.restart(Sim.below(9))

  expect io.read_text("first-fault-20270106-070000.txt") == "an earlier report"
  if app.notice is some(notice) {
    expect Fs.files[notice.trim_prefix("Saved ./")] == whole.bytes and app.warnings().is_empty()
  } else {
    expect app.warnings()[0].starts_with("NOT SAVED")
  }
}

fn app_with_logbook(panel: Panel) -> App {
  var app = App.new(panel, Zone.new_utc(), ".")
  app.resume(app.take_update(clocks_at(0)).contents, clocks_at(0))
  app
}

fn App.give(edit self, now: Int, readings: [(Int, Str)]) {
  for (at, reading) in readings {
    @receive(:lines(concat(["{second(at)},{reading}\n"]), monotonic(now)), clocks_at(now))
  }
}

fn App.reports_kept(self) -> List<(Text, Text)> {
  @waiting_reports.map(kept => (kept.stem, kept.written_out(@zone)))
}

// Returns the name and the text that `s` would save.
fn App.report_by_key(self, now: Int) -> (Text, Text) {
  (stem_at(@zone, second(now)), report.text(@panel, @feed_warnings(), @zone, clocks_at(now)))
}

fn App.first_faults_kept(self) -> List<Text> {
  @reports_kept().map(((_, text)) => Text(text.lines()[1].trim_prefix("First fault: ")))
}

test "a sequence is kept when a lagging recovery shows that the next had begun" {
  var app = app_with_logbook(Panel.new(small_layout()))
  app.give(0, [(0, "flame,0")])
  helpers.acknowledge_all(edit app.panel, second(1))
  app.give(5, [(5, "pressure,11")])
  expect app.first_faults_kept().is_empty()
  app.give(6, [(2, "flame,1")])
  expect app.first_faults_kept() == ["Flame out"] and app.panel.sequence().entries.size == 1
}

test "resent lines that resume a saved alarm don't save it again" {
  var app = app_with_logbook(Panel.new(small_layout()))
  app.give(0, [(0, "flame,0"), (0, "flame,1")])
  helpers.acknowledge_all(edit app.panel, second(1))
  app.give(5, [(5, "pressure,11")])
  for now in 6..9 { app.give(now, [(0, "flame,0"), (0, "flame,1")]) }
  expect app.first_faults_kept() == ["Flame out"]
}

test "a sequence is kept when a swapped crossing begins the next, with no tick between the lines" {
  var app = app_with_logbook(Panel.new(small_layout()))
  app.give(1, [(0, "flame,0"), (1, "flame,1")])
  helpers.acknowledge_all(edit app.panel, second(2))
  app.give(200, [(11, "pressure,5"), (10, "pressure,11"), (129, "pressure,5")])
  expect app.reports_kept().is_empty()

  // The report has the reading that left the crossing behind, and not the crossing's alarm.
  app.give(200, [(130, "pressure,5")])
  expect app.panel.first_fault_names(app.panel.sequence()) == ["Pressure high"]
  expect app.first_faults_kept() == ["Flame out"]
  expect app.reports_kept()[0].1.contains("pressure  2027-01-06T07:02:10")
}

test "a sequence is kept when a new tile's alarm begins the next" {
  var app = app_with_logbook(Panel.new(small_layout()))
  app.give(1, [(0, "flame,0"), (1, "flame,1")])
  helpers.acknowledge_all(edit app.panel, second(2))
  app.give(5, [(5, "level,70")])

  layout = layout_of(small_rows + ["Level up,level,%,above,60,55,0s,10s"])
  var edited = App.new(Panel.new(layout), Zone.new_utc(), ".")
  edited.resume(app.take_update(clocks_at(6)).contents, clocks_at(6))
  expect edited.panel.first_fault_names(edited.panel.sequence()) == ["Level up"]
  expect edited.reports_kept() == [app.report_by_key(6)]
}

test "a report that an older logbook holds as text is saved as it is" {
  expect Report { stem: "older", text: "its text" }.written_out(Zone.new_utc()) == "its text"
}

// A reading's age is negative if the sensor's clock is ahead. `calm` ends a sequence's alarms.
type Move =
  | measure(Source, Level, age: Age)
  | calm(Source, age: Age)
  | wait(Gap)
  | catch_up
  | advance
  | acknowledge(Watch?)
  | new_sequence
  | restart

type Age = Int where -2 <= it <= 4

fn App.play(edit self, move: Move, now: Int) {
  match move {
    :measure(source, level, age) => @give(now, [(now - age, "{source.name},{level.value}")])
    :calm(source, age) => @give(now, [(now - age, "{source.name},5")])
    :wait(_) => {}
    :catch_up => @receive(:caught_up(monotonic(now)), clocks_at(now))
    :advance => @advance(clocks_at(now))
    :acknowledge(some(watch)) => helpers.acknowledge(edit @panel, Int(watch), second(now))
    :acknowledge(none) => helpers.acknowledge_all(edit @panel, second(now))
    :new_sequence => @start_new_sequence(clocks_at(now))
    :restart => @resume(@take_update(clocks_at(now)).contents, clocks_at(now))
  }
}

// A late reading may move an alarm's crossing earlier, but it's still the same alarm.
fn is_among(entry: Entry, entries: [Entry]) -> Bool {
  entries.any(
    other => other.tile == entry.tile
      and other.crossed_at() <= entry.crossed_at()
      and (other.alarm.recovery?.at else entry.crossed_at()) >= entry.crossed_at()
  )
}

fn App.leaves_swaps_behind(self, move: Move, now: Int) -> Bool {
  match move {
    :measure(source, _, age) | :calm(source, age) =>
      @panel.sensors[Int(source)].late.has_swaps_due(second(now - age))
    else => false
  }
}

// `reported` has the alarms that have left the list with a report.
fn check_step(before: App, after: App, now: Int, edit reported: List<Entry>) {
  listed = before.panel.sequence().entries
  gone = listed.filter(entry => not is_among(entry, after.panel.sequence().entries))
  if after.waiting_reports == before.waiting_reports {
    expect gone.all(entry => is_among(entry, reported))
  } else {
    expect not gone.is_empty()
    expect after.reports_kept() == before.reports_kept() + [before.report_by_key(now)]
    reported.extend(gone)
  }
}

// Each round ends as an operator would end it, so that the next may begin a sequence.
fn check_reports(rounds: [(List<Move>, Gap)], delays: Delays) {
  var app = app_with_logbook(model.new_panel(delays)), now = 0, reported = List<Entry>()
  for (moves, gap) in rounds {
    ending: List<Move> = [:acknowledge(none), :calm(:level, 0), :calm(:flow, 0), :wait(gap)]
    for move in moves + ending {
      if move is :wait(time) { now += time.length / 1s }
      before = copy app
      app.play(move, now)

      // A reading that leaves swapped crossings behind takes two steps, and either can end the
      // sequence. A restart forgets which were swapped, so it stops after the first.
      if before.leaves_swaps_behind(move, now) {
        var halfway = copy before
        halfway.play(:restart, now)
        halfway.play(move, now)
        check_step(before, halfway, now, edit reported)
        check_step(halfway, app, now, edit reported)
      } else {
        check_step(before, app, now, edit reported)
      }
    }
  }
}

test "no alarm leaves the list without a report, which is what s would have saved just before" (
  rounds: List<(List<Move>, Gap)>,
  delays: Delays,
) {
  check_reports(rounds, delays)
}

test "a sequence that a swapped crossing ends is saved with the reading that left that behind" {
  rounds: List<(List<Move>, Gap)> = [
    ([:measure(:flow, :very_low, 0)], :long),
    ([], :nothing),
    ([:measure(:level, :very_low, 1)], :medium),
    (List.filled(11, Move.wait(:long)), :long),
  ]

  check_reports(rounds, [:nothing; 3])
}
