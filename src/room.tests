// Drives the running program, in a scene of main.tests' `run_scenario`.
import zone { Zone }
import extra/tui
import server/scenarios { HostProcess, becomes_true, main_host, start_command, wait, write_file }
import ./console { flame_words, level_words, tile_words, words_of }
import ./helpers { drum_rows, large_rows, layout_csv }

// A running panel on a terminal of 80x24. A test's times count from `start`.
pub data Room { app: HostProcess, start: Moment }

pub fn write_tiles(rows: [Text]) { write_file("panel.csv", layout_csv(rows)) }

// Returns a line for each reading, such as "flame,0", that was measured this long after `start`.
pub fn dated(start: Moment, readings: [(Duration, Str)]) -> Text {
  readings.map(((time, reading)) => "{start + time},{reading}\n").join("")
}

// Starts the panel on a pipe that has these lines, or else on the file `log`.
pub fn Room.launch(options: Str, piped: Str? = none) -> Room {
  app = match piped {
    some(lines) => start_command("panel.csv {options}", piped_input: lines, has_terminal: true)
    none => start_command("panel.csv log {options}", has_terminal: true)
  }

  Room { app, start: Clock.now() }
}

// Starts a panel with these tiles on a file with these lines, and waits until it's on the screen.
pub fn Room.new(rows: [Text], log: Str = "", options: Str = "") -> Room {
  write_tiles(rows)
  write_file("log", log)
  room = Room.launch(options)
  expect room.shows(rows[0].cut(',').0)
  Room { ..room, start: Clock.now() }
}

// A panel of `large_rows`, whose sensors all read 50 a minute ago. Since then these have read 95, a
// second apart.
pub fn Room.large(high_sensors: [Int]) -> Room {
  start = Clock.now() - 1m
  var log = ""
  for number in 1..=48 { log.add("{start},s{number},50\n") }
  for index, number in high_sensors { log.add("{start + (index + 1) * 1s},s{number},95\n") }
  room = Room.new(large_rows(), log)
  expect room.shows("{high_sensors.size} unacknowledged 0 stale")
  room
}

pub const logbook_options = "--save-to saved --logbook book"

// Starts the panel with its logbook, and gives it time to take in its first lines.
pub fn Room.open_logbook(piped: Str? = none) -> Room {
  room = Room.launch(logbook_options, piped)
  expect becomes_true(10s, () => room.has("unacknowledged"))
  wait(250ms)
  room
}

pub const healthy_start: [(Duration, Str)] = [(-2s, "drum_level,50"), (-2s, "flame,1")]

// The level trips first and recovers. The flame goes out and stays out.
pub const trip: [(Duration, Str)] = [
  (0s, "drum_level,20"),
  (3s, "drum_level,20"),
  (4s, "flame,0"),
  (6s, "drum_level,50"),
]

// A panel of `drum_rows` with a new logbook. Its times count from 10 s ago, and the readings follow
// a healthy start. They come by a pipe, or else are in the file.
pub fn Room.with_logbook(is_piped: Bool, readings: [(Duration, Str)]) -> Room {
  write_tiles(drum_rows())
  start = Clock.now() - 10s
  lines = dated(start, healthy_start) + dated(start, readings)
  write_file("log", if is_piped { "" } else { lines })
  Room { ..Room.open_logbook(if is_piped { some(lines) } else { none }), start }
}

pub fn Room.reopen(edit self, piped: Str? = none) { @app = Room.open_logbook(piped).app }

pub fn Room.quit(self) {
  @app.type_text("qy")
  expect @app.wait_for_exit(5s) == 0
}

pub fn Room.kill(self) {
  @app.signal(:kill)
  expect @app.wait_for_exit(1s) is not none
}

pub fn Room.wait_until(self, time: Duration) { wait(@start + time - Clock.now()) }

// Adds a reading such as "flame,0" to the file. It was measured now, unless `at` says otherwise.
pub fn Room.add(self, reading: Str, at: Moment? = none) {
  line = "{at else Clock.now()},{reading}\n"
  main_host().edit_disk(disk => disk.files["log"].extend(line))
}

// Adds a reading at this time, which is `lag` after it was measured.
pub fn Room.send(self, time: Duration, reading: Str, lag: Duration = 0s) {
  @wait_until(time)
  @add(reading, @start + time - lag)
}

pub fn Room.press(self, keys: Str) {
  @app.type_text(keys)
  wait(250ms)
}

pub fn Room.screen(self) -> Text {
  var pane = tui.Pane.new(80, 24, 0)
  _ = pane.push(@app.terminal_output().bytes)
  pane.frame(0).text()
}

pub fn Room.has(self, words: Str) -> Bool { words_of(@screen()).contains(words) }

// Returns true if the screen has these words within a second.
pub fn Room.shows(self, words: Str) -> Bool { becomes_true(1s, () => @has(words)) }

pub fn Room.tile(self, place: Int, width: Int = 20) -> Text { tile_words(@screen(), place, width) }
pub fn Room.level(self) -> Text { level_words(@screen()) }
pub fn Room.flame(self) -> Text { flame_words(@screen()) }

pub fn Room.screen_at(self, time: Duration) -> Text {
  @wait_until(time)
  @screen()
}

pub fn Room.level_at(self, time: Duration) -> Text { level_words(@screen_at(time)) }

// Returns the time as the banner and the list write it.
pub fn Room.stamp(self, time: Duration) -> Text { Zone.new_utc().format("%T%.3f", @start + time) }

// Returns the text of each sequence that has been saved.
pub fn saved_files() -> List<Text> {
  main_host()
    .edit_disk(disk => disk.files.filter_map((name, text) => if name.starts_with("saved/first") {
      some(text.utf8_lossy())
    } else {
      none
    }))
}
