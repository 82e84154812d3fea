// These tests run the real main on a simulated machine, so waiting takes no time.
import sim
import server/scenarios {
  becomes_true, main_host, move_clock, power_loss, read_file, read_file_bytes, set_disk_fault,
  run_command, wait, write_file,
}
import ./console { Keypress, words_of }
import ./helpers { drum_rows, large_rows, layout_csv, small_rows }
import ./room { Room, dated, healthy_start, logbook_options, saved_files, trip, write_tiles }

test "the panel follows a file, and q quits" with scenarios {
  scenarios.run(main, autostart: false, () => {
    room = Room.new(small_rows, "{Clock.now()},pressure,5\n")
    expect room.shows("5 bar")
    room.add("pressure,6")
    expect room.shows("6 bar")
    room.app.type_text("q")
    expect room.app.wait_for_exit(1s) == 0
  })
}

test "the panel stays up after its pipe ends, and a dead sensor raises its alarm" with scenarios {
  scenarios.run(main, autostart: false, () => {
    write_tiles(small_rows)
    room = Room.launch("", piped: "{Clock.now()},level,20\n")
    expect room.shows("The input has ended") and room.shows("in delay")
    _ = tasks.sleep(3.5s)
    expect room.shows("NEW ALARM")
    room.app.type_text("\x03")
    expect room.app.wait_for_exit(1s) == 130
  })
}

test "two panels that save to one folder at the same moment both keep their files" with scenarios {
  scenarios.run(main, autostart: false, () => {
    readings = "{Clock.now()},flame,0\n"
    rooms = List.filled_by(2, _ => Room.new(small_rows, readings, "--save-to saved"))
    expect rooms.all(room => room.shows("FIRST FAULT"))
    for room in rooms { room.app.type_text("s") }
    expect rooms.all(room => room.shows("Saved saved/"))

    names = rooms.filter_map(
      room => room.screen()
        .words()
        .first_where(word => word.starts_with("saved/"))
        .map(word => Text(word))
    )
    expect names[0] != names[1]
    expect names.all(name => read_file(name) is some(text) and text.contains("<- 1 Flame out"))
  })
}

test "SIGTERM puts the terminal back" with scenarios {
  scenarios.run(main, autostart: false, () => {
    room = Room.new(small_rows)
    room.app.signal(:term)
    expect room.app.wait_for_exit(1s) == 143 and not room.has("Pressure high")
  })
}

test "the panel says why it can't start" with scenarios {
  scenarios.run(main, autostart: false, () => {
    write_tiles(small_rows)
    write_file("bad.csv", layout_csv(small_rows).replace("above,10,8", "above,10,12"))
    write_file("log", "")
    (arguments, message) = each(
      ("none.csv log", "can't read \"none.csv\""),
      ("bad.csv log", "line 2: the recovery level can't be above the limit"),
      ("panel.csv none", "can't read \"none\""),
      ("panel.csv .", "folder"),
      ("panel.csv log --save-to log", "can't save to"),
      ("panel.csv log", "can't use the terminal"),
    )

    result = run_command(arguments)
    expect result.exit_code == 1 and result.stderr.contains(message)
  })
}

fn Room.lists_crossing_at(self, time: Duration) -> Bool {
  @has("★ 1 {@stamp(time)} Drum level low 20 %")
}

test "one low reading raises its alarm long before the stale time" with scenarios {
  scenarios.run(main, autostart: false, () => {
    room = Room.new(drum_rows())
    room.send(0s, "drum_level,20")
    expect room.level_at(2.5s) == "20 % / in delay"
    expect room.level_at(3.2s) == "20 % / NEW ALARM ★ FIRST" and room.lists_crossing_at(0s)
    expect room.level_at(59.9s) == "20 % / NEW ALARM ★ FIRST"
    expect room.level_at(61s) == "20 % STALE / NEW ALARM ★ FIRST"
  })
}

test "a second low reading leaves only the rest of the delay" with scenarios {
  scenarios.run(main, autostart: false, () => {
    room = Room.new(drum_rows(10s))
    room.send(0s, "drum_level,20")
    room.send(4s, "drum_level,18")
    expect room.level_at(10.5s) == "18 % / in delay"
    expect room.level_at(11.2s) == "18 % / NEW ALARM ★ FIRST" and room.lists_crossing_at(0s)
  })
}

test "a logger that resends its last line doesn't hold the alarm back" with scenarios {
  scenarios.run(main, autostart: false, () => {
    room = Room.new(drum_rows())
    for time in [0s, 1s, 2s] { room.send(time, "drum_level,20", lag: time) }
    expect room.level_at(2.5s) == "20 % / in delay"
    expect room.level_at(3.2s) == "20 % / NEW ALARM ★ FIRST" and room.lists_crossing_at(0s)
  })
}

test "a blip may last exactly the delay, and its end may be on its way" with scenarios {
  scenarios.run(main, autostart: false, () => {
    (measured, arrived) = each((1.8s, 2.5s), (2s, 2s), (2s, 2.95s))
    room = Room.new(drum_rows())
    room.send(0s, "drum_level,20")
    room.send(arrived, "drum_level,50", lag: arrived - measured)
    expect room.level_at(10s) == "50 % / normal"
  })
}

test "when every reading lags, the delay counts from its arrival" with scenarios {
  scenarios.run(main, autostart: false, () => {
    is_blip = each(true, false)
    room = Room.new(drum_rows())
    room.send(0s, "drum_level,20", lag: 20s)
    if is_blip {
      room.send(1s, "drum_level,50", lag: 20s)
      expect room.level_at(10s) == "50 % / normal"
    } else {
      expect room.level_at(2.5s) == "20 % / in delay"
      expect room.level_at(3.2s) == "20 % / NEW ALARM ★ FIRST" and room.lists_crossing_at(-20s)
    }
  })
}

test "a feed that stalls in a blip raises an alarm, which has to be acknowledged" with scenarios {
  scenarios.run(main, autostart: false, () => {
    room = Room.new(drum_rows())
    room.send(0s, "drum_level,20")
    expect room.level_at(3.2s) == "20 % / NEW ALARM ★ FIRST"
    room.send(5s, "drum_level,50", lag: 4s)
    expect room.level_at(5.2s) == "50 % / CLEARED ★ FIRST"
    expect room.level_at(10s) == "50 % / CLEARED ★ FIRST"
    room.app.type_text("a")
    expect room.level_at(10.2s) == "50 % / normal"
  })
}

test "a stale sensor's alarm doesn't wait the extra second" with scenarios {
  scenarios.run(main, autostart: false, () => {
    room = Room.new(drum_rows(10s, 5s))
    room.send(0s, "drum_level,20")
    expect room.level_at(6s) == "20 % STALE / in delay"
    expect room.level_at(10.2s) == "20 % STALE / NEW ALARM ★ FIRST"
  })
}

test "a silent crossing takes the first fault from a later one with no delay" with scenarios {
  scenarios.run(main, autostart: false, () => {
    room = Room.new(drum_rows())
    room.send(0s, "drum_level,20")
    room.send(1s, "flame,0")
    expect room.screen_at(2.5s).contains("FIRST SO FAR  1 Mar {room.stamp(1s)}  Flame out")
    expect room.screen_at(3.2s).contains("FIRST FAULT  1 Mar {room.stamp(0s)}  Drum level low")
    expect room.has("2 {room.stamp(1s)} +1s Flame out")
  })
}

test "a blip raises no alarm because the panel itself was held up" with scenarios {
  scenarios.run(main, autostart: false, () => {
    room = Room.new(drum_rows())
    room.send(0s, "drum_level,20")
    expect room.level_at(0.5s) == "20 % / in delay"
    room.app.signal(:stop)
    room.send(1s, "drum_level,50")
    room.wait_until(10s)
    room.app.signal(:cont)
    expect room.level_at(11s) == "50 % / normal"
  })
}

test "setting the panel's clock neither hurries an alarm nor holds it back" with scenarios {
  scenarios.run(main, autostart: false, () => {
    room = Room.new(drum_rows())
    room.send(0s, "drum_level,20")
    wait(1s)
    move_clock(each(-30s, -3s, 30s))
    wait(1.5s)
    expect room.has("in delay")
    wait(0.7s)
    expect room.has("NEW ALARM")
  })
}

test "a stale tile isn't normal again because the panel's clock is set back" with scenarios {
  scenarios.run(main, autostart: false, () => {
    room = Room.new(drum_rows(2s, 10s))
    room.send(0s, "drum_level,50")
    expect room.level_at(30s).starts_with("50 % STALE")
    move_clock(-25s)
    wait(1s)
    expect room.has("50 % STALE") and not room.has("normal")
  })
}

test "a blip raises no alarm because the panel's clock is set forward" with scenarios {
  scenarios.run(main, autostart: false, () => {
    room = Room.new(drum_rows())
    room.send(0s, "drum_level,20")
    wait(0.5s)
    move_clock(1h)
    wait(0.5s)
    room.add("drum_level,50", room.start + 1s)
    wait(5s)
    expect room.has("No alarms")
  })
}

type ClockStep = Int where -20 <= it <= 20

test "however the panel's clock is set, silence marks a tile and trips it on time" (
  steps: [ClockStep; 6],
) with scenarios {
  set_time_limit(120s)
  scenarios.run(main, autostart: false, () => {
    room = Room.new(drum_rows(10s, 5s))
    var silence = 0.5s
    room.send(0s, "drum_level,20")
    wait(silence)
    for step in steps {
      move_clock(step * 1s)
      wait(2s)
      silence += 2s
      expect silence <= 5s or room.has("20 % STALE")
      expect room.has("NEW ALARM") == (silence > 10s)
    }
  })
}

type Seconds = Int where 1 <= it <= 6

// A reading of the level, and how long it is until the next one.
data Report { is_low: Bool, gap: Seconds }

type Reports = List<Report> where it.size <= 4

table Span | length: Duration {
  long     | 1h
  medium   | 20s
  short    | 1s
}

// Returns the second at which the level first fell, and then stayed low for more than the delay.
// After the reports, it's low for good.
fn first_lasting_crossing(reports: [Report], delay: Seconds) -> Int {
  is_low = reports.flat_map(report => List.filled(report.gap, report.is_low))
  var start = 0
  while is_low[start..].first_items(delay + 1).has(false) { start += 1 }
  start
}

// A stale sensor's tile trips as its delay ends, and doesn't wait for a reading that's unread. So a
// blip that ends just then is a race, which a few milliseconds can decide.
fn has_photo_finish(reports: [Report], delay: Seconds, stale: Span) -> Bool {
  reports
    .chunks_by(report => report.is_low)
    .any(
      run => run[0].is_low
        and run.sum(report => report.gap) == delay
        and run[run.size - 1].gap * 1s >= stale.length
    )
}

test "however seldom a sensor reports, its alarm is on time and its blips raise none" (
  reports: Reports,
  delay: Seconds,
  stale: Span,
  lag: Span?,
  is_feed_busy: Bool,
) with scenarios {
  set_time_limit(120s)
  scenarios.run(main, autostart: false, () => {
    if has_photo_finish(reports, delay, stale) { sim.set_max_delay(0ms) }

    var levels = Map<Int, Int>(), next = 0
    for report in reports {
      levels[next] = if report.is_low { 20 } else { 50 }
      next += report.gap
    }

    levels[next] = 20
    due = first_lasting_crossing(reports, delay) + delay
    room = Room.new(drum_rows(delay * 1s, stale.length))
    for now in 0..=due + 1 {
      if is_feed_busy { room.send(now * 1s, "flame,1") }
      if levels.get(now) is some(level) {
        room.send(now * 1s, "drum_level,{level}", lag?.length else 0s)
      }

      // For the second after it's due, the panel may be waiting for a reading that's on its way.
      has_alarm = room.screen_at(now * 1s + 300ms).contains("FIRST FAULT")
      if now != due { expect has_alarm == (now > due) }
    }
  })
}

// The rest has a logbook.

const level_low = drum_rows()[0]
const flame_out = drum_rows()[1]
const logbook_file = "book/{journal.file_name}"

// Returns the line with which the panel refuses to start.
fn refusal() -> Text {
  before = read_file_bytes(logbook_file)
  result = run_command("panel.csv log {logbook_options}", has_terminal: true)
  expect result.exit_code == 1 and read_file_bytes(logbook_file) == before
  [line] = (result.stdout + result.stderr).lines() else panic("it's one line")
  line
}

test "a piped trip and its acknowledgment outlast a kill or a power cut" with scenarios {
  scenarios.run(main, autostart: false, () => {
    var room = Room.with_logbook(true, trip)
    room.press("\x1b[C\r")
    room.press("s")
    wait(1.5s)
    if each(true, false) { room.kill() } else { power_loss() }

    // It's started on a silent pipe, then with the same lines, and then with a late one.
    again = dated(room.start, healthy_start) + dated(room.start, trip)
    for piped in ["", again, dated(room.start, [(3s, "flame,1")])] {
      room.reopen(piped)
      wait(2s)
      expect room.level() == "50 % / CLEARED ★ FIRST" and room.flame() == "0 / ALARM"
      expect room.has("+4s Flame out 0 alarm") and room.has("1 in alarm 1 unacknowledged")
      if saved_files().size < 3 { room.press("s") }
      room.quit()
    }

    reports = saved_files().map(report => report.lines()[1..].join("\n"))
    expect reports == [reports[0], reports[0], reports[0]]
    room.reopen("{Clock.now()},flame,1\n")
    expect room.flame() == "1 / normal"
  })
}

test "quitting or a signal loses nothing, however slow the disk" with scenarios {
  scenarios.run(main, autostart: false, () => {
    var room = Room.with_logbook(true, trip)
    set_disk_fault(:slow(each(1ms, 900ms)))
    wait(600ms)
    room.app.type_text("a")
    expect room.shows("0 unacknowledged")
    code = each(0, 129, 130, 143)
    match code {
      0 => room.app.type_text("qy")
      129 => room.app.signal(:hup)
      130 => room.app.type_text("\x03")
      else => room.app.signal(:term)
    }

    expect room.app.wait_for_exit(5s) == code
    set_disk_fault(:ok)
    power_loss()
    room.reopen("")
    expect room.level() == "50 % / normal ★ FIRST" and room.flame() == "0 / ALARM"
  })
}

test "a tile in its delay waits for the rest of it after a restart" with scenarios {
  scenarios.run(main, autostart: false, () => {
    is_blip = each(true, false)
    var room = Room.with_logbook(false, [(10s, "drum_level,20")])
    room.quit()
    if is_blip { room.add("drum_level,50", room.start + 11s) }
    wait(room.start + 81s - Clock.now())
    room.reopen()
    expect room.level() == if is_blip { "50 % STALE / 70s old" } else { "20 % STALE / in delay" }
    wait(2s)
    expect room.has("No alarms") and room.has("2 stale")
    wait(1.5s)
    crossed = room.stamp(10s)
    expect room.has(
      if is_blip { "No alarms" } else { "★ 1 {crossed} Drum level low 20 % alarm, new" }
    )
  })
}

test "rows may be swapped and added between runs" with scenarios {
  scenarios.run(main, autostart: false, () => {
    var room = Room.with_logbook(true, trip)
    room.quit()
    write_tiles([flame_out, level_low, "Level high, drum_level, %, above, 45, 40, 0s, 60s"])
    room.reopen("")
    expect [0, 1, 2].map(place => room.tile(place, 26)) == [
      "Flame out / 0 / NEW ALARM",
      "Drum level low / 50 % / CLEARED ★ FIRST",
      "Level high / 50 % / NEW ALARM",
    ]

    expect room.has("+4s Flame out 0 alarm, new 3") and room.has("+6s Level high 50 % alarm, new")
    expect not room.has("new 4")
  })
}

test "a tile can't be renamed while it has an alarm in the sequence" with scenarios {
  scenarios.run(main, autostart: false, () => {
    var room = Room.with_logbook(true, trip)
    room.quit()
    renamed = flame_out.replace("Flame out", "No flame")
    write_tiles([level_low, renamed])
    expect refusal().ends_with("Flame out; put it back, acknowledge and press n")

    write_tiles(drum_rows())
    room.reopen("")
    room.press("any")
    room.quit()
    write_tiles([level_low, renamed])
    room.reopen("")
    expect room.tile(1, 40) == "No flame / 0 / NEW ALARM ★ FIRST"
  })
}

test "a logbook has one panel at a time" with scenarios {
  scenarios.run(main, autostart: false, () => {
    var room = Room.with_logbook(false, [])
    second = run_command("panel.csv log {logbook_options}")
    expect second.exit_code == 1 and second.stderr.contains("book is in use by another panel")
    room.add("flame,0")
    wait(2s)
    expect room.has("FIRST FAULT")
    room.kill()
    room.reopen("")
    expect room.has("FIRST FAULT")
  })
}

test "the panel refuses a logbook that's damaged, or can't be read or written" with scenarios {
  scenarios.run(main, autostart: false, () => {
    Room.with_logbook(true, trip).quit()
    reason =
      each("the logbook book is damaged", "can't open the logbook", "can't write the logbook")
    if reason.ends_with("damaged") {
      write_file(logbook_file, Random.bytes(2000))
    } else if reason.contains("open") {
      main_host().edit_disk(disk => disk.denied.push(logbook_file))
    } else {
      set_disk_fault(:full)
    }

    expect refusal().contains(reason)
  })
}

test "while the logbook can't be written, the panel says so and goes on working" with scenarios {
  scenarios.run(main, autostart: false, () => {
    var room = Room.with_logbook(false, [])
    set_disk_fault(each(scenarios.DiskFault.full, :error, :slow(5s)))
    wait(2.5s)
    expect room.has("NOT LOGGED: ")
    room.press("q")
    expect room.has("Quit, though the logbook is behind?")
    room.press("n")
    room.add("flame,0")
    wait(250ms)
    room.press("a")
    expect room.flame() == "0 / ALARM ★ FIRST" and room.has("NOT LOGGED: ")

    set_disk_fault(:ok)
    expect becomes_true(15s, () => not room.has("NOT LOGGED"))
    power_loss()
    room.reopen("")
    expect room.flame() == "0 / ALARM ★ FIRST"
  })
}

test "if the last write fails, the panel says so as it quits" with scenarios {
  scenarios.run(main, autostart: false, () => {
    room = Room.with_logbook(false, [])
    set_disk_fault(:full)
    room.quit()
    expect room.app.terminal_output().contains("first-fault: NOT LOGGED: ")
  })
}

test "a file is read on from where it was, even after a rotation or a run on a pipe"
    with scenarios {
  scenarios.run(main, autostart: false, () => {
    var room = Room.with_logbook(false, trip)
    if each(true, false) { write_file("log", "") }
    wait(250ms)
    room.add("unwatched,1")
    wait(2s)
    expect room.has("No tile for 1 reading")
    room.kill()
    room.reopen("{Clock.now()},flame,1\n")
    room.quit()
    room.add("drum_level,ERR")
    room.reopen()
    expect room.has("Skipped 1 line") and not room.has("No tile for")
  })
}

test "piped lines that were read just before the panel stopped aren't lost" with scenarios {
  scenarios.run(main, autostart: false, () => {
    write_tiles(drum_rows())
    app = Room.launch(logbook_options, piped: "{Clock.now()},flame,0\n").app
    while not app.terminal_output().contains("No alarms") { wait(10ms) }
    if each(true, false) { app.type_text("q") } else { app.signal(:term) }
    expect app.wait_for_exit(1s) is not none and not app.terminal_output().contains("FIRST")
    expect Room.open_logbook("").has("FIRST FAULT")
  })
}

fn has_row(report: Str, words: Str) -> Bool {
  report.lines().any(line => words_of(line).contains(words))
}

fn stamp(time: Moment) -> Text { zone.Zone.new_utc().format("%FT%T%.6f%:z", time) }

test "last week's acknowledged alarm stays dark, and is saved when today's begins" with scenarios {
  scenarios.run(main, autostart: false, () => {
    failed = Clock.now() - 7 * 24h
    write_tiles(drum_rows())
    write_file("log", dated(failed, [(0s, "flame,0"), (30s, "flame,1")]))
    var room = Room.open_logbook()
    room.press("a")
    room.quit()
    room.add("drum_level,20")
    wait(3s)
    room.add("drum_level,20")
    for _ in 0..2 {
      room.reopen()
      expect room.level() == "20 % / NEW ALARM ★ FIRST" and room.flame() == "1 STALE / 6d old"
      expect not room.has("cleared")
      room.quit()
      [report] = saved_files() else panic("one file is saved")
      expect has_row(report, "1 {stamp(failed)} Flame out 0 {stamp(failed + 30s)} 2027")
      expect has_row(report, "{stamp(failed)} flame 0")
        and has_row(report, "{stamp(failed + 30s)} flame 1")
    }
  })
}

// The trip has cleared and been acknowledged, and the flame is about to fail again.
fn room_before_relight() -> Room {
  room = Room.with_logbook(false, trip)
  room.add("flame,1")
  wait(250ms)
  room.press("a")
  wait(2s)
  expect saved_files().is_empty()
  room
}

fn Room.is_trip_report(self, report: Str) -> Bool {
  report.contains("First fault: Drum level low\n")
    and has_row(report, "1 {stamp(@start)} Drum level low 20 % {stamp(@start + 6s)} 2027")
    and has_row(report, "2 {stamp(@start + 4s)} +4s Flame out 0 2027")
    and not report.contains("  no\n")
    and has_row(report, "{stamp(@start + 3s)} drum_level 20 %")
    and has_row(report, "flame 0 <- 2 Flame out")
}

test "a failed relight saves the trip, and so does n, unless the sequence is empty" with scenarios {
  scenarios.run(main, autostart: false, () => {
    room = room_before_relight()
    room.add("flame,0")
    expect room.shows("Saved saved/first-fault-")
    expect room.flame() == "0 / NEW ALARM ★ FIRST" and not room.has("cleared")
    expect saved_files() is [report] and room.is_trip_report(report)

    for keys in ["any", "ny"] {
      room.press(keys)
      wait(1s)
      expect saved_files() is [_, second] and second.contains("First fault: Flame out\n")
      expect not saved_files()[1].contains("Drum level low  20")
    }
  })
}

test "without a logbook, no sequence saves itself" with scenarios {
  scenarios.run(main, autostart: false, () => {
    room = Room.new(drum_rows(), dated(Clock.now() - 10s, trip), "--save-to saved")
    for (reading, keys) in [("flame,1", "a"), ("flame,0", "any")] {
      wait(2s)
      room.add(reading)
      wait(250ms)
      room.press(keys)
    }

    expect room.has("Started a new sequence")
    room.quit()
    expect saved_files().is_empty()
  })
}

test "a sequence that can't be saved is kept until it can be, even across a restart"
    with scenarios {
  scenarios.run(main, autostart: false, () => {
    var room = room_before_relight()
    main_host().run_function(() => io.remove("saved") catch _ { panic("it's empty") })
    write_file("saved", "a plain file")
    room.add("flame,0")
    expect room.shows("NOT SAVED") and room.flame() == "0 / NEW ALARM ★ FIRST"

    is_restarted = each(true, false)
    if is_restarted { room.quit() } else { wait(5s) }
    main_host()
      .run_function(
        () => {
          io.remove("saved")
          io.make_folders("saved")
        } catch _ {
          panic("the disk works")
        }
      )

    if is_restarted { room.reopen() }
    wait(1s)
    expect room.has("Saved saved/first-fault-") and not room.has("NOT SAVED")
    expect saved_files() is [report] and room.is_trip_report(report)
  })
}

test "whatever fails as a sequence ends, it's saved, and the next isn't lost" with scenarios {
  set_time_limit(300s)
  scenarios.run(main, autostart: false, () => {
    var room = room_before_relight()
    room.add("flame,0")
    simulate(() => wait(1.2s))
    wait(5s)
    if room.app.exit_code() is none { room.kill() }
    power_loss()

    // The power cut may have taken that line too, and the simulation may have outlasted the stale
    // time.
    room.add("drum_level,50")
    room.add("flame,0")
    room.reopen()
    wait(1s)
    expect room.level() == "50 % / normal" and room.flame() == "0 / NEW ALARM ★ FIRST"
    expect 1 <= saved_files().size <= 2 and saved_files().all(report => room.is_trip_report(report))
  })
}

test "a restart turns hiding off, and an h that answers a question hides nothing" with scenarios {
  scenarios.run(main, autostart: false, () => {
    write_tiles(large_rows())
    write_file("log", List.filled_by(48, i => "{Clock.now()},s{i + 1},50\n").join(""))
    var room = Room.open_logbook()
    room.add("s47,95")
    wait(250ms)
    room.press("h")
    expect room.has("47 hidden")
    room.quit()

    room.reopen()
    expect room.has("▐ T1 T2 T3 T4") and not room.has("hidden")
    room.press("q")
    expect room.has("Quit, though")
    room.press("h")
    expect room.has("▐ T1 T2 T3 T4") and not room.has("hidden") and not room.has("Quit, though")
    room.press("h")
    expect room.has("47 hidden") and room.has("▐ T47 ▐ 95 ▐ NEW ALARM ★ FIRST T47: above")
  })
}

// The rest is about keys that wait, while readings come and the panel is held up.

type TileNumber = Int where 1 <= it <= 3
type Pause = Int where 1 <= it <= 120

// A tile trips, and may clear at once. After a pause, the keys are typed.
data Incident {
  tile: TileNumber,
  clears: Bool,
  pause: Pause,
  is_held_up: Bool,
  keys: [Keypress; 2],
}

type Incidents = List<Incident> where it.size <= 6

// Returns the readings of the alarms that are listed as new.
fn new_alarms(room: Room) -> List<Int> {
  room.screen().lines().filter_map(line => if line.words().list() is [.., value, _, "new"] {
    value.to_int()
  } else {
    none
  })
}

test "whenever keys are handled, they acknowledge only what was shown when they were typed" (
  incidents: Incidents,
) with scenarios {
  set_time_limit(120s)
  scenarios.run(main, autostart: false, () => {
    // Otherwise a key that's waiting takes 2 ms to read, just like one that's typed 2 ms later.
    sim.set_max_delay(0ms)
    room = Room.new(large_rows()[..3])

    // Each alarm has its own reading.
    for index, incident in incidents {
      room.add("s{incident.tile},50", Clock.now() - 1us)
      room.add("s{incident.tile},{100 + index}")
      if incident.clears { room.add("s{incident.tile},50") }
      wait(incident.pause * 1ms)
      if incident.is_held_up { room.app.signal(:stop) }
      wait(1ms)
      shown = new_alarms(room)
      room.app.type_text(incident.keys.map(key => key.bytes).join(""))
      wait(300ms)
      if incident.is_held_up { room.app.signal(:cont) }
      wait(300ms)

      flashing = new_alarms(room)
      expect shown.has(100 + index) or flashing.has(100 + index)
      if incident.keys.has(:all) { expect not shown.any(value => flashing.has(value)) }
    }
  })
}
