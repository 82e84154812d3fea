// How the running program saves sequences, by `s` and as they end.
import io
import zone
import server/scenarios { main_host, power_loss, read_file, wait, write_file }
import ./console { words_of }
import ./helpers { drum_rows, small_rows }
import ./main { run_scenario }
import ./room { Room, dated, saved_files, trip, write_tiles }

with scenarios

fn has_row(report: Str, words: Str) -> Bool {
  report.lines().any(line => words_of(line).contains(words))
}

fn stamp(time: Moment) -> Text { zone.Zone.new_utc().format("%FT%T%.6f%:z", time) }

// The trip has cleared and been acknowledged, and the flame is about to fail again.
fn room_before_relight() -> Room {
  room = Room.with_logbook(false, trip)
  room.add("flame,1")
  wait(250ms)
  room.press("a")
  wait(2s)
  expect saved_files().is_empty()
  room
}

fn Room.is_trip_report(self, report: Str) -> Bool {
  report.contains("First fault: Drum level low\n")
    and has_row(report, "1 {stamp(@start)} Drum level low 20 % {stamp(@start + 6s)} 2027")
    and has_row(report, "2 {stamp(@start + 4s)} +4s Flame out 0 2027")
    and not report.contains("  no\n")
    and has_row(report, "{stamp(@start + 3s)} drum_level 20 %")
    and has_row(report, "flame 0 <- 2 Flame out")
}

test "two panels that save to one folder at the same moment both keep their files" {
  run_scenario(() => {
    readings = "{Clock.now()},flame,0\n"
    rooms = List.filled_by(2, _ => Room.new(small_rows, readings, "--save-to saved"))
    expect rooms.all(room => room.shows("FIRST FAULT"))
    for room in rooms { room.app.type_text("s") }
    expect rooms.all(room => room.shows("Saved saved/"))

    names = rooms.filter_map(
      room => room.screen()
        .words()
        .first_where(word => word.starts_with("saved/"))
        .map(word => Text(word))
    )
    expect names[0] != names[1]
    expect names.all(name => read_file(name) is some(text) and text.contains("<- 1 Flame out"))
  })
}

test "a failed relight saves the trip, and so does n, unless the sequence is empty" {
  run_scenario(() => {
    room = room_before_relight()
    room.add("flame,0")
    expect room.shows("Saved saved/first-fault-")
    expect room.flame() == "0 / NEW ALARM ★ FIRST" and not room.has("cleared")
    expect saved_files() is [report] and room.is_trip_report(report)

    for keys in ["any", "ny"] {
      room.press(keys)
      wait(1s)
      expect saved_files() is [_, second] and second.contains("First fault: Flame out\n")
      expect not saved_files()[1].contains("Drum level low  20")
    }
  })
}

test "last week's acknowledged alarm stays dark, and is saved when today's begins" {
  run_scenario(() => {
    failed = Clock.now() - 7 * 24h
    write_tiles(drum_rows())
    write_file("log", dated(failed, [(0s, "flame,0"), (30s, "flame,1")]))
    var room = Room.open_logbook()
    room.press("a")
    room.quit()
    room.add("drum_level,20")
    wait(3s)
    room.add("drum_level,20")
    for _ in 0..2 {
      room.reopen()
      expect room.level() == "20 % / NEW ALARM ★ FIRST" and room.flame() == "1 STALE / 6d old"
      expect not room.has("cleared")
      room.quit()
      [report] = saved_files() else panic("one file is saved")
      expect has_row(report, "1 {stamp(failed)} Flame out 0 {stamp(failed + 30s)} 2027")
      expect has_row(report, "{stamp(failed)} flame 0")
        and has_row(report, "{stamp(failed + 30s)} flame 1")
    }
  })
}

test "without a logbook, no sequence saves itself" {
  run_scenario(() => {
    room = Room.new(drum_rows(), dated(Clock.now() - 10s, trip), "--save-to saved")
    for (reading, keys) in [("flame,1", "a"), ("flame,0", "any")] {
      wait(2s)
      room.add(reading)
      wait(250ms)
      room.press(keys)
    }

    expect room.has("Started a new sequence")
    room.quit()
    expect saved_files().is_empty()
  })
}

test "a sequence that can't be saved is kept until it can be, even across a restart" {
  run_scenario(() => {
    var room = room_before_relight()
    main_host().run_function(() => io.remove("saved") catch _ { panic("it's empty") })
    write_file("saved", "a plain file")
    room.add("flame,0")
    expect room.shows("NOT SAVED") and room.flame() == "0 / NEW ALARM ★ FIRST"

    is_restarted = each(true, false)
    if is_restarted { room.quit() } else { wait(5s) }
    main_host()
      .run_function(
        () => {
          io.remove("saved")
          io.make_folders("saved")
        } catch _ {
          panic("the disk works")
        }
      )

    if is_restarted { room.reopen() }
    wait(1s)
    expect room.has("Saved saved/first-fault-") and not room.has("NOT SAVED")
    expect saved_files() is [report] and room.is_trip_report(report)
  })
}

test "whatever fails as a sequence ends, it's saved, and the next isn't lost" {
  set_time_limit(300s)
  run_scenario(() => {
    var room = room_before_relight()
    room.add("flame,0")
    simulate(() => wait(1.2s))
    wait(5s)
    if room.app.exit_code() is none { room.kill() }
    power_loss()

    // The power cut may have taken that line too, and the simulation may have outlasted the stale
    // time.
    room.add("drum_level,50")
    room.add("flame,0")
    room.reopen()
    wait(1s)
    expect room.level() == "50 % / normal" and room.flame() == "0 / NEW ALARM ★ FIRST"
    expect 1 <= saved_files().size <= 2 and saved_files().all(report => room.is_trip_report(report))
  })
}
