// These tests run the real main on a simulated machine, so waiting takes no time.
import sim
import extra/tui
import server/scenarios {
  HostProcess, becomes_true, main_host, move_clock, power_loss, read_file, read_file_bytes,
  set_disk_fault, run_command, start_command, wait, write_file,
}
import ./helpers { drum_rows, large_rows, layout_csv, small_rows }

fn screen(app: HostProcess) -> Text {
  var pane = tui.Pane.new(80, 24, 0)
  _ = pane.push(app.terminal_output().bytes)
  pane.frame(0).text()
}

fn shows(app: HostProcess, text: Str) -> Bool { becomes_true(1s, () => screen(app).contains(text)) }

// Starts the panel on a file that holds these readings.
fn start_panel(readings: Str, options: Str = "") -> HostProcess {
  write_tiles(small_rows)
  write_file("log", readings)
  app = start_command("panel.csv log {options}", has_terminal: true)
  expect shows(app, "Pressure high")
  app
}

test "the panel follows a file, and q quits" with scenarios {
  scenarios.run(main, autostart: false, () => {
    first = "{Clock.now()},pressure,5\n"
    app = start_panel(first)
    expect shows(app, "5 bar")
    write_file("log", first + "{Clock.now()},pressure,6\n")
    expect shows(app, "6 bar")
    app.type_text("q")
    expect app.wait_for_exit(1s) == 0
  })
}

test "the panel stays up after its pipe ends, and a dead sensor raises its alarm" with scenarios {
  scenarios.run(main, autostart: false, () => {
    write_tiles(small_rows)
    app = start_command("panel.csv", piped_input: "{Clock.now()},level,20\n", has_terminal: true)
    expect shows(app, "The input has ended") and shows(app, "in delay")
    _ = tasks.sleep(3.5s)
    expect shows(app, "NEW ALARM")
    app.type_text("\x03")
    expect app.wait_for_exit(1s) == 130
  })
}

test "two panels that save to one folder at the same moment both keep their files" with scenarios {
  scenarios.run(main, autostart: false, () => {
    readings = "{Clock.now()},flame,0\n"
    apps = List.filled_by(2, _ => start_panel(readings, "--save-to saved"))
    expect apps.all(app => shows(app, "FIRST FAULT"))
    for app in apps { app.type_text("s") }
    expect apps.all(app => shows(app, "Saved saved/"))

    names = apps.filter_map(
      app => screen(app)
        .words()
        .first_where(word => word.starts_with("saved/"))
        .map(word => Text(word))
    )
    expect names[0] != names[1]
    expect names.all(name => read_file(name) is some(text) and text.contains("<- 1 Flame out"))
  })
}

test "SIGTERM puts the terminal back" with scenarios {
  scenarios.run(main, autostart: false, () => {
    app = start_panel("")
    app.signal(:term)
    expect app.wait_for_exit(1s) == 143 and not screen(app).contains("Pressure high")
  })
}

test "the panel says why it can't start" with scenarios {
  scenarios.run(main, autostart: false, () => {
    write_tiles(small_rows)
    write_file("bad.csv", layout_csv(small_rows).replace("above,10,8", "above,10,12"))
    write_file("log", "")
    (arguments, message) = each(
      ("none.csv log", "can't read \"none.csv\""),
      ("bad.csv log", "line 2: the recovery level can't be above the limit"),
      ("panel.csv none", "can't read \"none\""),
      ("panel.csv .", "folder"),
      ("panel.csv log --save-to log", "can't save to"),
      ("panel.csv log", "can't use the terminal"),
    )

    result = run_command(arguments)
    expect result.exit_code == 1 and result.stderr.contains(message)
  })
}

// A running panel of `drum_rows`. Its times count from `start`.
type Boiler { app: HostProcess, start: Moment, log: Text = "" }

fn Boiler.new(delay: Duration = 2s, stale: Duration = 60s) -> Boiler {
  write_tiles(drum_rows(delay, stale))
  write_file("log", "")
  app = start_command("panel.csv log", has_terminal: true)
  expect shows(app, "Drum level low")
  Boiler { app, start: Clock.now() }
}

fn Boiler.wait_until(self, time: Duration) { wait(@start + time - Clock.now()) }

// Adds a reading such as "flame,0" to the file at this time, which is `lag` after it was measured.
fn Boiler.send(edit self, time: Duration, reading: Str, lag: Duration = 0s) {
  @wait_until(time)
  @add("{@start + time - lag},{reading}")
}

fn Boiler.add(edit self, line: Str) {
  @log.add("{line}\n")
  write_file("log", @log)
}

fn Boiler.screen_at(self, time: Duration) -> Text {
  @wait_until(time)
  screen(@app)
}

// Returns the words on the drum level's tile, below its name.
fn Boiler.tile_at(self, time: Duration) -> Text {
  var text = ""
  for row in @screen_at(time).lines()[3..5] {
    for char in row.char_list()[1..40] { text.push_char(char) }
  }

  text.words().list().join(" ")
}

fn Boiler.has_words(self, words: Str) -> Bool {
  screen(@app).words().list().join(" ").contains(words)
}

fn Boiler.stamp(self, time: Duration) -> Text {
  zone.Zone.new_utc().format("%T%.3f", @start + time)
}

fn Boiler.lists_crossing_at(self, time: Duration) -> Bool {
  @has_words("★ 1 {@stamp(time)} Drum level low 20 %")
}

test "one low reading raises its alarm long before the stale time" with scenarios {
  scenarios.run(main, autostart: false, () => {
    var boiler = Boiler.new()
    boiler.send(0s, "drum_level,20")
    expect boiler.tile_at(2.5s) == "20 % in delay"
    expect boiler.tile_at(3.2s) == "20 % NEW ALARM ★ FIRST" and boiler.lists_crossing_at(0s)
    expect boiler.tile_at(59.9s) == "20 % NEW ALARM ★ FIRST"
    expect boiler.tile_at(61s) == "20 % STALE NEW ALARM ★ FIRST"
  })
}

test "a second low reading leaves only the rest of the delay" with scenarios {
  scenarios.run(main, autostart: false, () => {
    var boiler = Boiler.new(10s)
    boiler.send(0s, "drum_level,20")
    boiler.send(4s, "drum_level,18")
    expect boiler.tile_at(10.5s) == "18 % in delay"
    expect boiler.tile_at(11.2s) == "18 % NEW ALARM ★ FIRST" and boiler.lists_crossing_at(0s)
  })
}

test "a logger that resends its last line doesn't hold the alarm back" with scenarios {
  scenarios.run(main, autostart: false, () => {
    var boiler = Boiler.new()
    for time in [0s, 1s, 2s] { boiler.send(time, "drum_level,20", lag: time) }
    expect boiler.tile_at(2.5s) == "20 % in delay"
    expect boiler.tile_at(3.2s) == "20 % NEW ALARM ★ FIRST" and boiler.lists_crossing_at(0s)
  })
}

test "a blip may last exactly the delay, and its end may be on its way" with scenarios {
  scenarios.run(main, autostart: false, () => {
    (measured, arrived) = each((1.8s, 2.5s), (2s, 2s), (2s, 2.95s))
    var boiler = Boiler.new()
    boiler.send(0s, "drum_level,20")
    boiler.send(arrived, "drum_level,50", lag: arrived - measured)
    expect boiler.tile_at(10s) == "50 % normal"
  })
}

test "when every reading lags, the delay counts from its arrival" with scenarios {
  scenarios.run(main, autostart: false, () => {
    is_blip = each(true, false)
    var boiler = Boiler.new()
    boiler.send(0s, "drum_level,20", lag: 20s)
    if is_blip {
      boiler.send(1s, "drum_level,50", lag: 20s)
      expect boiler.tile_at(10s) == "50 % normal"
    } else {
      expect boiler.tile_at(2.5s) == "20 % in delay"
      expect boiler.tile_at(3.2s) == "20 % NEW ALARM ★ FIRST" and boiler.lists_crossing_at(-20s)
    }
  })
}

test "a feed that stalls in a blip raises an alarm, which has to be acknowledged" with scenarios {
  scenarios.run(main, autostart: false, () => {
    var boiler = Boiler.new()
    boiler.send(0s, "drum_level,20")
    expect boiler.tile_at(3.2s) == "20 % NEW ALARM ★ FIRST"
    boiler.send(5s, "drum_level,50", lag: 4s)
    expect boiler.tile_at(5.2s) == "50 % CLEARED ★ FIRST"
    expect boiler.tile_at(10s) == "50 % CLEARED ★ FIRST"
    boiler.app.type_text("a")
    expect boiler.tile_at(10.2s) == "50 % normal"
  })
}

test "a stale sensor's alarm doesn't wait the extra second" with scenarios {
  scenarios.run(main, autostart: false, () => {
    var boiler = Boiler.new(10s, 5s)
    boiler.send(0s, "drum_level,20")
    expect boiler.tile_at(6s) == "20 % STALE in delay"
    expect boiler.tile_at(10.2s) == "20 % STALE NEW ALARM ★ FIRST"
  })
}

test "a silent crossing takes the first fault from a later one with no delay" with scenarios {
  scenarios.run(main, autostart: false, () => {
    var boiler = Boiler.new()
    boiler.send(0s, "drum_level,20")
    boiler.send(1s, "flame,0")
    expect boiler.screen_at(2.5s).contains("FIRST SO FAR  1 Mar {boiler.stamp(1s)}  Flame out")
    expect boiler.screen_at(3.2s).contains("FIRST FAULT  1 Mar {boiler.stamp(0s)}  Drum level low")
    expect boiler.has_words("2 {boiler.stamp(1s)} +1s Flame out")
  })
}

test "a blip raises no alarm because the panel itself was held up" with scenarios {
  scenarios.run(main, autostart: false, () => {
    var boiler = Boiler.new()
    boiler.send(0s, "drum_level,20")
    expect boiler.tile_at(0.5s) == "20 % in delay"
    boiler.app.signal(:stop)
    boiler.send(1s, "drum_level,50")
    boiler.wait_until(10s)
    boiler.app.signal(:cont)
    expect boiler.tile_at(11s) == "50 % normal"
  })
}

test "setting the panel's clock neither hurries an alarm nor holds it back" with scenarios {
  scenarios.run(main, autostart: false, () => {
    var boiler = Boiler.new()
    boiler.send(0s, "drum_level,20")
    wait(1s)
    move_clock(each(-30s, -3s, 30s))
    wait(1.5s)
    expect boiler.has_words("in delay")
    wait(0.7s)
    expect boiler.has_words("NEW ALARM")
  })
}

test "a stale tile isn't normal again because the panel's clock is set back" with scenarios {
  scenarios.run(main, autostart: false, () => {
    var boiler = Boiler.new(2s, 10s)
    boiler.send(0s, "drum_level,50")
    expect boiler.tile_at(30s).starts_with("50 % STALE")
    move_clock(-25s)
    wait(1s)
    expect boiler.has_words("50 % STALE") and not boiler.has_words("normal")
  })
}

test "a blip raises no alarm because the panel's clock is set forward" with scenarios {
  scenarios.run(main, autostart: false, () => {
    var boiler = Boiler.new()
    boiler.send(0s, "drum_level,20")
    wait(0.5s)
    move_clock(1h)
    wait(0.5s)
    boiler.add("{boiler.start + 1s},drum_level,50")
    wait(5s)
    expect boiler.has_words("No alarms")
  })
}

type ClockStep = Int where -20 <= it <= 20

test "however the panel's clock is set, silence marks a tile and trips it on time" (
  steps: [ClockStep; 6],
) with scenarios {
  set_time_limit(120s)
  scenarios.run(main, autostart: false, () => {
    var boiler = Boiler.new(10s, 5s), silence = 0.5s
    boiler.send(0s, "drum_level,20")
    wait(silence)
    for step in steps {
      move_clock(step * 1s)
      wait(2s)
      silence += 2s
      expect silence <= 5s or boiler.has_words("20 % STALE")
      expect boiler.has_words("NEW ALARM") == (silence > 10s)
    }
  })
}

type Seconds = Int where 1 <= it <= 6

// A reading of the level, and how long it is until the next one.
data Report { is_low: Bool, gap: Seconds }

type Reports = List<Report> where it.size <= 4

table Span | length: Duration {
  long     | 1h
  medium   | 20s
  short    | 1s
}

// Returns the second at which the level first fell, and then stayed low for more than the delay.
// After the reports, it's low for good.
fn first_lasting_crossing(reports: [Report], delay: Seconds) -> Int {
  is_low = reports.flat_map(report => List.filled(report.gap, report.is_low))
  var start = 0
  while is_low[start..].first_items(delay + 1).has(false) { start += 1 }
  start
}

// A stale sensor's tile trips as its delay ends, and doesn't wait for a reading that's unread. So a
// blip that ends just then is a race, which a few milliseconds can decide.
fn has_photo_finish(reports: [Report], delay: Seconds, stale: Span) -> Bool {
  reports
    .chunks_by(report => report.is_low)
    .any(
      run => run[0].is_low
        and run.sum(report => report.gap) == delay
        and run[run.size - 1].gap * 1s >= stale.length
    )
}

test "however seldom a sensor reports, its alarm is on time and its blips raise none" (
  reports: Reports,
  delay: Seconds,
  stale: Span,
  lag: Span?,
  is_feed_busy: Bool,
) with scenarios {
  set_time_limit(120s)
  scenarios.run(main, autostart: false, () => {
    if has_photo_finish(reports, delay, stale) { sim.set_max_delay(0ms) }

    var levels = Map<Int, Int>(), next = 0
    for report in reports {
      levels[next] = if report.is_low { 20 } else { 50 }
      next += report.gap
    }

    levels[next] = 20
    due = first_lasting_crossing(reports, delay) + delay
    var boiler = Boiler.new(delay * 1s, stale.length)
    for now in 0..=due + 1 {
      if is_feed_busy { boiler.send(now * 1s, "flame,1") }
      if levels.get(now) is some(level) {
        boiler.send(now * 1s, "drum_level,{level}", lag?.length else 0s)
      }

      // For the second after it's due, the panel may be waiting for a reading that's on its way.
      has_alarm = boiler.screen_at(now * 1s + 300ms).contains("FIRST FAULT")
      if now != due { expect has_alarm == (now > due) }
    }
  })
}

// The rest has a logbook.

const level_low = "Level low, l, %, below, 30, 40, 2s, 60s"
const flame_out = "Flame out, f,  , below, 1,  1,  0s, 60s"
const logbook_file = "book/{journal.file_name}"

fn write_tiles(rows: [Text]) { write_file("panel.csv", layout_csv(rows)) }

// A panel that's stopped and started. The trip's times count from `start`, which is 10 s ago.
type Room { app: HostProcess, start: Moment }

const room_options = "--save-to saved --logbook book"

// Both sensors begin within their limits. The lines come by a pipe, or else are in the file.
fn Room.new(is_piped: Bool, readings: [(Duration, Str)]) -> Room {
  write_tiles([level_low, flame_out])
  start = Clock.now() - 10s
  lines = dated(start, [(-2s, "l,50"), (-2s, "f,1")]) + dated(start, readings)
  write_file("log", if is_piped { "" } else { lines })
  Room { app: start_room(if is_piped { some(lines) } else { none }), start }
}

const trip: [(Duration, Str)] = [(0s, "l,20"), (3s, "l,20"), (4s, "f,0"), (6s, "l,50")]

fn dated(start: Moment, readings: [(Duration, Str)]) -> Text {
  readings.map(((time, reading)) => "{start + time},{reading}\n").join("")
}

fn start_room(piped: Str?) -> HostProcess {
  app = match piped {
    some(lines) => start_command("panel.csv {room_options}", piped_input: lines, has_terminal: true)
    none => start_command("panel.csv log {room_options}", has_terminal: true)
  }

  expect becomes_true(10s, () => screen(app).contains("unacknowledged"))
  wait(250ms)
  app
}

fn Room.reopen(edit self, piped: Str? = none) { @app = start_room(piped) }

fn Room.add(self, reading: Str, at: Moment? = none) {
  line = "{at else Clock.now()},{reading}\n"
  main_host().edit_disk(disk => disk.files["log"].extend(line))
}

fn Room.press(self, keys: Str) {
  @app.type_text(keys)
  wait(250ms)
}

fn Room.quit(self) {
  @app.type_text("qy")
  expect @app.wait_for_exit(5s) == 0
}

fn Room.kill(self) {
  @app.signal(:kill)
  expect @app.wait_for_exit(1s) is not none
}

fn Room.has(self, words: Str) -> Bool { screen(@app).words().list().join(" ").contains(words) }

// Returns the words on a tile, below its name.
fn Room.tile(self, position: Int, width: Int = 40) -> Text {
  var text = ""
  for row in screen(@app).lines()[3..5] {
    chars = row.pad_end(80).char_list()
    for char in chars[position * width + 1..(position + 1) * width] { text.push_char(char) }
    text.push(' ')
  }

  text.words().list().join(" ")
}

fn saved_files() -> List<Text> {
  main_host()
    .edit_disk(disk => disk.files.filter_map((name, text) => if name.starts_with("saved/first") {
      some(text.utf8_lossy())
    } else {
      none
    }))
}

// Returns the line with which the panel refuses to start.
fn refusal() -> Text {
  before = read_file_bytes(logbook_file)
  result = run_command("panel.csv log {room_options}", has_terminal: true)
  expect result.exit_code == 1 and read_file_bytes(logbook_file) == before
  [line] = (result.stdout + result.stderr).lines() else panic("it's one line")
  line
}

test "a piped trip and its acknowledgment outlast a kill or a power cut" with scenarios {
  scenarios.run(main, autostart: false, () => {
    var room = Room.new(true, trip)
    room.press("\x1b[C\r")
    room.press("s")
    wait(1.5s)
    if each(true, false) { room.kill() } else { power_loss() }

    // It's started on a silent pipe, then with the same lines, and then with a late one.
    again = dated(room.start, [(-2s, "l,50"), (-2s, "f,1")]) + dated(room.start, trip)
    for piped in ["", again, dated(room.start, [(3s, "f,1")])] {
      room.reopen(piped)
      wait(2s)
      expect room.tile(0) == "50 % CLEARED ★ FIRST" and room.tile(1) == "0 ALARM"
      expect room.has("+4s Flame out 0 alarm") and room.has("1 in alarm 1 unacknowledged")
      if saved_files().size < 3 { room.press("s") }
      room.quit()
    }

    reports = saved_files().map(report => report.lines()[1..].join("\n"))
    expect reports == [reports[0], reports[0], reports[0]]
    room.reopen("{Clock.now()},f,1\n")
    expect room.tile(1) == "1 normal"
  })
}

test "quitting or a signal loses nothing, however slow the disk" with scenarios {
  scenarios.run(main, autostart: false, () => {
    var room = Room.new(true, trip)
    set_disk_fault(:slow(each(1ms, 900ms)))
    wait(600ms)
    room.app.type_text("a")
    expect shows(room.app, "0 unacknowledged")
    code = each(0, 129, 130, 143)
    match code {
      0 => room.app.type_text("qy")
      129 => room.app.signal(:hup)
      130 => room.app.type_text("\x03")
      else => room.app.signal(:term)
    }

    expect room.app.wait_for_exit(5s) == code
    set_disk_fault(:ok)
    power_loss()
    room.reopen("")
    expect room.tile(0) == "50 % normal ★ FIRST" and room.tile(1) == "0 ALARM"
  })
}

test "a tile in its delay waits for the rest of it after a restart" with scenarios {
  scenarios.run(main, autostart: false, () => {
    is_blip = each(true, false)
    var room = Room.new(false, [(10s, "l,20")])
    room.quit()
    if is_blip { room.add("l,50", room.start + 11s) }
    wait(room.start + 81s - Clock.now())
    room.reopen()
    expect room.tile(0) == if is_blip { "50 % STALE 70s old" } else { "20 % STALE in delay" }
    wait(2s)
    expect room.has("No alarms") and room.has("2 stale")
    wait(1.5s)
    crossed = zone.Zone.new_utc().format("%T%.3f", room.start + 10s)
    expect room.has(if is_blip { "No alarms" } else { "★ 1 {crossed} Level low 20 % alarm, new" })
  })
}

test "rows may be swapped and added between runs" with scenarios {
  scenarios.run(main, autostart: false, () => {
    var room = Room.new(true, trip)
    room.quit()
    write_tiles([flame_out, level_low, "Level high, l, %, above, 45, 40, 0s, 60s"])
    room.reopen("")
    expect [0, 1, 2].map(position => room.tile(position, 26))
      == ["0 NEW ALARM", "50 % CLEARED ★ FIRST", "50 % NEW ALARM"]
    expect room.has("+4s Flame out 0 alarm, new 3") and room.has("+6s Level high 50 % alarm, new")
    expect not room.has("new 4")
  })
}

test "a tile can't be renamed while it has an alarm in the sequence" with scenarios {
  scenarios.run(main, autostart: false, () => {
    var room = Room.new(true, trip)
    room.quit()
    renamed = flame_out.replace("Flame out", "No flame")
    write_tiles([level_low, renamed])
    expect refusal().ends_with("Flame out; put it back, acknowledge and press n")

    write_tiles([level_low, flame_out])
    room.reopen("")
    room.press("any")
    room.quit()
    write_tiles([level_low, renamed])
    room.reopen("")
    expect room.tile(1) == "0 NEW ALARM ★ FIRST"
  })
}

test "a logbook has one panel at a time" with scenarios {
  scenarios.run(main, autostart: false, () => {
    var room = Room.new(false, [])
    second = run_command("panel.csv log {room_options}")
    expect second.exit_code == 1 and second.stderr.contains("book is in use by another panel")
    room.add("f,0")
    wait(2s)
    expect room.has("FIRST FAULT")
    room.kill()
    room.reopen("")
    expect room.has("FIRST FAULT")
  })
}

test "the panel refuses a logbook that's damaged, or can't be read or written" with scenarios {
  scenarios.run(main, autostart: false, () => {
    Room.new(true, trip).quit()
    reason =
      each("the logbook book is damaged", "can't open the logbook", "can't write the logbook")
    if reason.ends_with("damaged") {
      write_file(logbook_file, Random.bytes(2000))
    } else if reason.contains("open") {
      main_host().edit_disk(disk => disk.denied.push(logbook_file))
    } else {
      set_disk_fault(:full)
    }

    expect refusal().contains(reason)
  })
}

test "while the logbook can't be written, the panel says so and goes on working" with scenarios {
  scenarios.run(main, autostart: false, () => {
    var room = Room.new(false, [])
    set_disk_fault(each(scenarios.DiskFault.full, :error, :slow(5s)))
    wait(2.5s)
    expect room.has("NOT LOGGED: ")
    room.press("q")
    expect room.has("Quit, though the logbook is behind?")
    room.press("n")
    room.add("f,0")
    wait(250ms)
    room.press("a")
    expect room.tile(1) == "0 ALARM ★ FIRST" and room.has("NOT LOGGED: ")

    set_disk_fault(:ok)
    expect becomes_true(15s, () => not room.has("NOT LOGGED"))
    power_loss()
    room.reopen("")
    expect room.tile(1) == "0 ALARM ★ FIRST"
  })
}

test "if the last write fails, the panel says so as it quits" with scenarios {
  scenarios.run(main, autostart: false, () => {
    room = Room.new(false, [])
    set_disk_fault(:full)
    room.quit()
    expect room.app.terminal_output().contains("first-fault: NOT LOGGED: ")
  })
}

test "a file is read on from where it was, even after a rotation or a run on a pipe"
    with scenarios {
  scenarios.run(main, autostart: false, () => {
    var room = Room.new(false, trip)
    if each(true, false) { write_file("log", "") }
    wait(250ms)
    room.add("unwatched,1")
    wait(2s)
    expect room.has("No tile for 1 reading")
    room.kill()
    room.reopen("{Clock.now()},f,1\n")
    room.quit()
    room.add("l,ERR")
    room.reopen()
    expect room.has("Skipped 1 line") and not room.has("No tile for")
  })
}

test "piped lines that were read just before the panel stopped aren't lost" with scenarios {
  scenarios.run(main, autostart: false, () => {
    write_tiles([level_low, flame_out])
    lines = "{Clock.now()},f,0\n"
    app = start_command("panel.csv {room_options}", piped_input: lines, has_terminal: true)
    while not app.terminal_output().contains("No alarms") { wait(10ms) }
    if each(true, false) { app.type_text("q") } else { app.signal(:term) }
    expect app.wait_for_exit(1s) is not none and not app.terminal_output().contains("FIRST")
    expect screen(start_room("")).contains("FIRST FAULT")
  })
}

fn has_row(report: Str, words: Str) -> Bool {
  report.lines().any(line => line.words().list().join(" ").contains(words))
}

fn stamp(time: Moment) -> Text { zone.Zone.new_utc().format("%FT%T%.6f%:z", time) }

test "last week's acknowledged alarm stays dark, and is saved when today's begins" with scenarios {
  scenarios.run(main, autostart: false, () => {
    failed = Clock.now() - 7 * 24h
    write_tiles([level_low, flame_out])
    write_file("log", dated(failed, [(0s, "f,0"), (30s, "f,1")]))
    var room = Room { app: start_room(none), start: failed }
    room.press("a")
    room.quit()
    room.add("l,20")
    wait(3s)
    room.add("l,20")
    for _ in 0..2 {
      room.reopen()
      expect room.tile(0) == "20 % NEW ALARM ★ FIRST" and room.tile(1) == "1 STALE 6d old"
      expect not room.has("cleared")
      room.quit()
      [report] = saved_files() else panic("one file is saved")
      expect has_row(report, "1 {stamp(failed)} Flame out 0 {stamp(failed + 30s)} 2027")
      expect has_row(report, "{stamp(failed)} f 0") and has_row(report, "{stamp(failed + 30s)} f 1")
    }
  })
}

// The trip has cleared and been acknowledged, and the flame is about to fail again.
fn room_before_relight() -> Room {
  room = Room.new(false, trip)
  room.add("f,1")
  wait(250ms)
  room.press("a")
  wait(2s)
  expect saved_files().is_empty()
  room
}

fn Room.is_trip_report(self, report: Str) -> Bool {
  report.contains("First fault: Level low\n")
    and has_row(report, "1 {stamp(@start)} Level low 20 % {stamp(@start + 6s)} 2027")
    and has_row(report, "2 {stamp(@start + 4s)} +4s Flame out 0 2027")
    and not report.contains("  no\n")
    and has_row(report, "{stamp(@start + 3s)} l 20 %")
    and has_row(report, "f 0 <- 2 Flame out")
}

test "a failed relight saves the trip, and so does n, unless the sequence is empty" with scenarios {
  scenarios.run(main, autostart: false, () => {
    room = room_before_relight()
    room.add("f,0")
    expect shows(room.app, "Saved saved/first-fault-")
    expect room.tile(1) == "0 NEW ALARM ★ FIRST" and not room.has("cleared")
    expect saved_files() is [report] and room.is_trip_report(report)

    for keys in ["any", "ny"] {
      room.press(keys)
      wait(1s)
      expect saved_files() is [_, second] and second.contains("First fault: Flame out\n")
      expect not saved_files()[1].contains("Level low  20")
    }
  })
}

test "without a logbook, no sequence saves itself" with scenarios {
  scenarios.run(main, autostart: false, () => {
    write_tiles([level_low, flame_out])
    write_file("log", dated(Clock.now() - 10s, trip))
    app = start_command("panel.csv log --save-to saved", has_terminal: true)
    room = Room { app, start: Clock.now() }
    for (reading, keys) in [("f,1", "a"), ("f,0", "any")] {
      wait(2s)
      room.add(reading)
      wait(250ms)
      room.press(keys)
    }

    expect room.has("Started a new sequence")
    room.quit()
    expect saved_files().is_empty()
  })
}

test "a sequence that can't be saved is kept until it can be, even across a restart"
    with scenarios {
  scenarios.run(main, autostart: false, () => {
    var room = room_before_relight()
    main_host().run_function(() => io.remove("saved") catch _ { panic("it's empty") })
    write_file("saved", "a plain file")
    room.add("f,0")
    expect shows(room.app, "NOT SAVED") and room.tile(1) == "0 NEW ALARM ★ FIRST"

    is_restarted = each(true, false)
    if is_restarted { room.quit() } else { wait(5s) }
    main_host()
      .run_function(
        () => {
          io.remove("saved")
          io.make_folders("saved")
        } catch _ {
          panic("the disk works")
        }
      )

    if is_restarted { room.reopen() }
    wait(1s)
    expect room.has("Saved saved/first-fault-") and not room.has("NOT SAVED")
    expect saved_files() is [report] and room.is_trip_report(report)
  })
}

test "whatever fails as a sequence ends, it's saved, and the next isn't lost" with scenarios {
  set_time_limit(300s)
  scenarios.run(main, autostart: false, () => {
    var room = room_before_relight()
    room.add("f,0")
    simulate(() => wait(1.2s))
    wait(5s)
    if room.app.exit_code() is none { room.kill() }
    power_loss()

    // The power cut may have taken that line too, and the simulation may have outlasted the stale
    // time.
    room.add("l,50")
    room.add("f,0")
    room.reopen()
    wait(1s)
    expect room.tile(0) == "50 % normal" and room.tile(1) == "0 NEW ALARM ★ FIRST"
    expect 1 <= saved_files().size <= 2 and saved_files().all(report => room.is_trip_report(report))
  })
}

test "a restart turns hiding off, and an h that answers a question hides nothing" with scenarios {
  scenarios.run(main, autostart: false, () => {
    write_tiles(large_rows())
    write_file("log", List.filled_by(48, i => "{Clock.now()},s{i + 1},50\n").join(""))
    var room = Room { app: start_room(none), start: Clock.now() }
    room.add("s47,95")
    wait(250ms)
    room.press("h")
    expect room.has("47 hidden")
    room.quit()

    room.reopen()
    expect room.has("▐ T1 T2 T3 T4") and not room.has("hidden")
    room.press("q")
    expect room.has("Quit, though")
    room.press("h")
    expect room.has("▐ T1 T2 T3 T4") and not room.has("hidden") and not room.has("Quit, though")
    room.press("h")
    expect room.has("47 hidden") and room.has("▐ T47 ▐ 95 ▐ NEW ALARM ★ FIRST T47: above")
  })
}

// The rest is about keys that wait, while readings come and the panel is held up.

type TileNumber = Int where 1 <= it <= 3
type Pause = Int where 1 <= it <= 120

table Keypress | bytes: Str {
  all          | "a"
  enter        | "\r"
  space        | " "
  right        | "\x1b[C"
  hide         | "h"
}

// A tile trips, and may clear at once. After a pause, the keys are typed.
data Incident {
  tile: TileNumber,
  clears: Bool,
  pause: Pause,
  is_held_up: Bool,
  keys: [Keypress; 2],
}

type Incidents = List<Incident> where it.size <= 6

// Returns the readings of the alarms that are listed as new.
fn new_alarms(app: HostProcess) -> List<Int> {
  screen(app).lines().filter_map(line => if line.words().list() is [.., value, _, "new"] {
    value.to_int()
  } else {
    none
  })
}

test "whenever keys are handled, they acknowledge only what was shown when they were typed" (
  incidents: Incidents,
) with scenarios {
  set_time_limit(120s)
  scenarios.run(main, autostart: false, () => {
    // Otherwise a key that's waiting takes 2 ms to read, just like one that's typed 2 ms later.
    sim.set_max_delay(0ms)
    write_tiles(["T1,1,,above,90,80,0s,1h", "T2,2,,above,90,80,0s,1h", "T3,3,,above,90,80,0s,1h"])
    write_file("log", "")
    room = Room { app: start_command("panel.csv log", has_terminal: true), start: Clock.now() }
    expect shows(room.app, "T1")

    // Each alarm has its own reading.
    for index, incident in incidents {
      room.add("{incident.tile},50", Clock.now() - 1us)
      room.add("{incident.tile},{100 + index}")
      if incident.clears { room.add("{incident.tile},50") }
      wait(incident.pause * 1ms)
      if incident.is_held_up { room.app.signal(:stop) }
      wait(1ms)
      shown = new_alarms(room.app)
      room.app.type_text(incident.keys.map(key => key.bytes).join(""))
      wait(300ms)
      if incident.is_held_up { room.app.signal(:cont) }
      wait(300ms)

      flashing = new_alarms(room.app)
      expect shown.has(100 + index) or flashing.has(100 + index)
      if incident.keys.has(:all) { expect not shown.any(value => flashing.has(value)) }
    }
  })
}
