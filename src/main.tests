// How the program starts and stops.
import server/scenarios { run_command, write_file }
import ./helpers { layout_csv, small_rows }
import ./room { Room, write_tiles }

with scenarios

// Runs the scene on a simulated machine that has the real main, so waiting takes no time.
pub fn run_scenario(scene: fn()) { scenarios.run(main, autostart: false, scene) }

test "the panel follows a file, and q quits" {
  run_scenario(() => {
    room = Room.new(small_rows, "{Clock.now()},pressure,5\n")
    expect room.shows("5 bar")
    room.add("pressure,6")
    expect room.shows("6 bar")
    room.app.type_text("q")
    expect room.app.wait_for_exit(1s) == 0
  })
}

test "the panel stays up after its pipe ends, and a dead sensor raises its alarm" {
  run_scenario(() => {
    write_tiles(small_rows)
    room = Room.launch("", piped: "{Clock.now()},level,20\n")
    expect room.shows("The input has ended") and room.shows("in delay")
    _ = tasks.sleep(3.5s)
    expect room.shows("NEW ALARM")
    room.app.type_text("\x03")
    expect room.app.wait_for_exit(1s) == 130
  })
}

test "Ctrl-L leaves the question of quitting on the screen, and Ctrl-C then ends the program" {
  run_scenario(() => {
    room = Room.large([6])
    room.press("q")
    expect room.has("Quit, though there are alarms on the panel?")
    room.press("\x0c")
    expect room.has("Quit, though there are alarms on the panel?")
    room.app.type_text("\x03")
    expect room.app.wait_for_exit(1s) == 130
  })
}

test "SIGTERM puts the terminal back" {
  run_scenario(() => {
    room = Room.new(small_rows)
    room.app.signal(:term)
    expect room.app.wait_for_exit(1s) == 143 and not room.has("Pressure high")
  })
}

test "the panel says why it can't start" {
  run_scenario(() => {
    write_tiles(small_rows)
    write_file("bad.csv", layout_csv(small_rows).replace("above,10,8", "above,10,12"))
    write_file("log", "")
    (arguments, message) = each(
      ("none.csv log", "can't read \"none.csv\""),
      ("bad.csv log", "line 2: the recovery level can't be above the limit"),
      ("panel.csv none", "can't read \"none\""),
      ("panel.csv .", "folder"),
      ("panel.csv log --save-to log", "can't save to"),
      ("panel.csv log", "can't use the terminal"),
    )

    result = run_command(arguments)
    expect result.exit_code == 1 and result.stderr.contains(message)
  })
}
