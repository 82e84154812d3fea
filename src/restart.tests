// What the running program keeps in its logbook, and when it refuses to start from one.
import server/scenarios {
  becomes_true, main_host, power_loss, read_file_bytes, run_command, set_disk_fault, wait,
  write_file,
}
import ./helpers { drum_rows, large_rows }
import ./journal
import ./main { run_scenario }
import ./room { Room, dated, healthy_start, logbook_options, saved_files, trip, write_tiles }

with scenarios

const level_low = drum_rows()[0]
const flame_out = drum_rows()[1]
const logbook_file = "book/{journal.file_name}"

// Returns the line with which the panel refuses to start.
fn refusal() -> Text {
  before = read_file_bytes(logbook_file)
  result = run_command("panel.csv log {logbook_options}", has_terminal: true)
  expect result.exit_code == 1 and read_file_bytes(logbook_file) == before
  [line] = (result.stdout + result.stderr).lines() else panic("it's one line")
  line
}

test "a piped trip and its acknowledgment outlast a kill or a power cut" {
  run_scenario(() => {
    var room = Room.with_logbook(true, trip)
    room.press("\x1b[C\r")
    room.press("s")
    wait(1.5s)
    if each(true, false) { room.kill() } else { power_loss() }

    // It's started on a silent pipe, then with the same lines, and then with a late one.
    again = dated(room.start, healthy_start) + dated(room.start, trip)
    for piped in ["", again, dated(room.start, [(3s, "flame,1")])] {
      room.reopen(piped)
      wait(2s)
      expect room.level() == "50 % / CLEARED ★ FIRST" and room.flame() == "0 / ALARM"
      expect room.has("+4s Flame out 0 alarm") and room.has("1 in alarm 1 unacknowledged")
      if saved_files().size < 3 { room.press("s") }
      room.quit()
    }

    reports = saved_files().map(report => report.lines()[1..].join("\n"))
    expect reports == [reports[0], reports[0], reports[0]]
    room.reopen("{Clock.now()},flame,1\n")
    expect room.flame() == "1 / normal"
  })
}

test "quitting or a signal loses nothing, however slow the disk" {
  run_scenario(() => {
    var room = Room.with_logbook(true, trip)
    set_disk_fault(:slow(each(1ms, 900ms)))
    wait(600ms)
    room.app.type_text("a")
    expect room.shows("0 unacknowledged")
    code = each(0, 129, 130, 143)
    match code {
      0 => room.app.type_text("qy")
      129 => room.app.signal(:hup)
      130 => room.app.type_text("\x03")
      else => room.app.signal(:term)
    }

    expect room.app.wait_for_exit(5s) == code
    set_disk_fault(:ok)
    power_loss()
    room.reopen("")
    expect room.level() == "50 % / normal ★ FIRST" and room.flame() == "0 / ALARM"
  })
}

test "piped lines that were read just before the panel stopped aren't lost" {
  run_scenario(() => {
    write_tiles(drum_rows())
    app = Room.launch(logbook_options, piped: "{Clock.now()},flame,0\n").app
    while not app.terminal_output().contains("No alarms") { wait(10ms) }
    if each(true, false) { app.type_text("q") } else { app.signal(:term) }
    expect app.wait_for_exit(1s) is not none and not app.terminal_output().contains("FIRST")
    expect Room.open_logbook("").has("FIRST FAULT")
  })
}

test "a tile in its delay waits for the rest of it after a restart" {
  run_scenario(() => {
    is_blip = each(true, false)
    var room = Room.with_logbook(false, [(10s, "drum_level,20")])
    room.quit()
    if is_blip { room.add("drum_level,50", room.start + 11s) }
    wait(room.start + 81s - Clock.now())
    room.reopen()
    expect room.level() == if is_blip { "50 % STALE / 70s old" } else { "20 % STALE / in delay" }
    wait(2s)
    expect room.has("No alarms") and room.has("2 stale")
    wait(1.5s)
    crossed = room.stamp(10s)
    expect room.has(
      if is_blip { "No alarms" } else { "★ 1 {crossed} Drum level low 20 % alarm, new" }
    )
  })
}

test "a file is read on from where it was, even after a rotation or a run on a pipe" {
  run_scenario(() => {
    var room = Room.with_logbook(false, trip)
    if each(true, false) { write_file("log", "") }
    wait(250ms)
    room.add("unwatched,1")
    wait(2s)
    expect room.has("No tile for 1 reading")
    room.kill()
    room.reopen("{Clock.now()},flame,1\n")
    room.quit()
    room.add("drum_level,ERR")
    room.reopen()
    expect room.has("Skipped 1 line") and not room.has("No tile for")
  })
}

test "a restart turns hiding off, and an h that answers a question hides nothing" {
  run_scenario(() => {
    write_tiles(large_rows())
    write_file("log", List.filled_by(48, i => "{Clock.now()},s{i + 1},50\n").join(""))
    var room = Room.open_logbook()
    room.add("s47,95")
    wait(250ms)
    room.press("h")
    expect room.has("47 hidden")
    room.quit()

    room.reopen()
    expect room.has("▐ T1 T2 T3 T4") and not room.has("hidden")
    room.press("q")
    expect room.has("Quit, though")
    room.press("h")
    expect room.has("▐ T1 T2 T3 T4") and not room.has("hidden") and not room.has("Quit, though")
    room.press("h")
    expect room.has("47 hidden") and room.has("▐ T47 ▐ 95 ▐ NEW ALARM ★ FIRST T47: above")
  })
}

test "rows may be swapped and added between runs" {
  run_scenario(() => {
    var room = Room.with_logbook(true, trip)
    room.quit()
    write_tiles([flame_out, level_low, "Level high, drum_level, %, above, 45, 40, 0s, 60s"])
    room.reopen("")
    expect [0, 1, 2].map(place => room.tile(place, 26)) == [
      "Flame out / 0 / NEW ALARM",
      "Drum level low / 50 % / CLEARED ★ FIRST",
      "Level high / 50 % / NEW ALARM",
    ]

    expect room.has("+4s Flame out 0 alarm, new 3") and room.has("+6s Level high 50 % alarm, new")
    expect not room.has("new 4")
  })
}

test "a tile can't be renamed while it has an alarm in the sequence" {
  run_scenario(() => {
    var room = Room.with_logbook(true, trip)
    room.quit()
    renamed = flame_out.replace("Flame out", "No flame")
    write_tiles([level_low, renamed])
    expect refusal().ends_with("Flame out; put it back, acknowledge and press n")

    write_tiles(drum_rows())
    room.reopen("")
    room.press("any")
    room.quit()
    write_tiles([level_low, renamed])
    room.reopen("")
    expect room.tile(1, 40) == "No flame / 0 / NEW ALARM ★ FIRST"
  })
}

test "a logbook has one panel at a time" {
  run_scenario(() => {
    var room = Room.with_logbook(false, [])
    second = run_command("panel.csv log {logbook_options}")
    expect second.exit_code == 1 and second.stderr.contains("book is in use by another panel")
    room.add("flame,0")
    wait(2s)
    expect room.has("FIRST FAULT")
    room.kill()
    room.reopen("")
    expect room.has("FIRST FAULT")
  })
}

test "the panel refuses a logbook that's damaged, or can't be read or written" {
  run_scenario(() => {
    Room.with_logbook(true, trip).quit()
    reason =
      each("the logbook book is damaged", "can't open the logbook", "can't write the logbook")
    if reason.ends_with("damaged") {
      write_file(logbook_file, Random.bytes(2000))
    } else if reason.contains("open") {
      main_host().edit_disk(disk => disk.denied.push(logbook_file))
    } else {
      set_disk_fault(:full)
    }

    expect refusal().contains(reason)
  })
}

test "while the logbook can't be written, the panel says so and goes on working" {
  run_scenario(() => {
    var room = Room.with_logbook(false, [])
    set_disk_fault(each(scenarios.DiskFault.full, :error, :slow(5s)))
    wait(2.5s)
    expect room.has("NOT LOGGED: ")
    room.press("q")
    expect room.has("Quit, though the logbook is behind?")
    room.press("n")
    room.add("flame,0")
    wait(250ms)
    room.press("a")
    expect room.flame() == "0 / ALARM ★ FIRST" and room.has("NOT LOGGED: ")

    set_disk_fault(:ok)
    expect becomes_true(15s, () => not room.has("NOT LOGGED"))
    power_loss()
    room.reopen("")
    expect room.flame() == "0 / ALARM ★ FIRST"
  })
}

test "if the last write fails, the panel says so as it quits" {
  run_scenario(() => {
    room = Room.with_logbook(false, [])
    set_disk_fault(:full)
    room.quit()
    expect room.app.terminal_output().contains("first-fault: NOT LOGGED: ")
  })
}
