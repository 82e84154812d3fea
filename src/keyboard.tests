// What keys and clicks acknowledge in the running program, even while it's held up.
import sim
import server/scenarios { wait }
import ./console { Keypress }
import ./helpers { large_rows }
import ./main { run_scenario }
import ./room { Room }

with scenarios

type TileNumber = Int where 1 <= it <= 3
type Pause = Int where 1 <= it <= 120

// A tile trips, and may clear at once. After a pause, the keys are typed.
data Incident {
  tile: TileNumber,
  clears: Bool,
  pause: Pause,
  is_held_up: Bool,
  keys: [Keypress; 2],
}

type Incidents = List<Incident> where it.size <= 6

// Returns the readings of the alarms that are listed as new.
fn new_alarms(room: Room) -> List<Int> {
  room.screen().lines().filter_map(line => if line.words().list() is [.., value, _, "new"] {
    value.to_int()
  } else {
    none
  })
}

test "an Enter that waited acknowledges the list's last row, and not the one just below it" {
  run_scenario(() => {
    (presses, place, tile) = each((41, 1, "T42 / 95 / ALARM"), (40, 0, "T41 / 95 / NEW ALARM"))
    room = Room.large(List.filled_by(48, i => 48 - i))
    expect room.has("T9 T10 T11 T12") and not room.has("T13")
    expect (every number in 42..=48 { room.has("T{number} 95 alarm, new") }) and not room.has("T41")

    room.app.signal(:stop)
    room.press(Keypress.right.bytes.repeat(presses) + Keypress.enter.bytes)
    room.app.signal(:cont)
    wait(1s)
    expect room.tile(place) == tile
  })
}

test "a click selects a tile, and leaves it for Enter to acknowledge" {
  run_scenario(() => {
    room = Room.large([6])
    expect room.has("T1: above 90")

    // The left button goes down and up in column 25 of row 8.
    room.press("\x1b[<0;25;8M\x1b[<0;25;8m")
    expect room.has("T6: above 90") and room.tile(1) == "T6 / 95 / NEW ALARM ★ FIRST"
    room.press(Keypress.enter.bytes)
    expect room.tile(1) == "T6 / 95 / ALARM ★ FIRST"
  })
}

test "whenever keys are handled, they acknowledge only what was shown when they were typed" (
  incidents: Incidents,
) {
  set_time_limit(120s)
  run_scenario(() => {
    // Otherwise a key that's waiting takes 2 ms to read, just like one that's typed 2 ms later.
    sim.set_max_delay(0ms)
    room = Room.new(large_rows()[..3])

    // Each alarm has its own reading.
    for index, incident in incidents {
      room.add("s{incident.tile},50", Clock.now() - 1us)
      room.add("s{incident.tile},{100 + index}")
      if incident.clears { room.add("s{incident.tile},50") }
      wait(incident.pause * 1ms)
      if incident.is_held_up { room.app.signal(:stop) }
      wait(1ms)
      shown = new_alarms(room)
      room.app.type_text(incident.keys.map(key => key.bytes).join(""))
      wait(300ms)
      if incident.is_held_up { room.app.signal(:cont) }
      wait(300ms)

      flashing = new_alarms(room)
      expect shown.has(100 + index) or flashing.has(100 + index)
      if incident.keys.has(:all) { expect not shown.any(value => flashing.has(value)) }
    }
  })
}
