// Keys that wait in the running program, while readings come and the panel is held up.
import sim
import server/scenarios { wait }
import ./console { Keypress }
import ./helpers { large_rows }
import ./main { run_scenario }
import ./room { Room }

with scenarios

type TileNumber = Int where 1 <= it <= 3
type Pause = Int where 1 <= it <= 120

// A tile trips, and may clear at once. After a pause, the keys are typed.
data Incident {
  tile: TileNumber,
  clears: Bool,
  pause: Pause,
  is_held_up: Bool,
  keys: [Keypress; 2],
}

type Incidents = List<Incident> where it.size <= 6

// Returns the readings of the alarms that are listed as new.
fn new_alarms(room: Room) -> List<Int> {
  room.screen().lines().filter_map(line => if line.words().list() is [.., value, _, "new"] {
    value.to_int()
  } else {
    none
  })
}

test "whenever keys are handled, they acknowledge only what was shown when they were typed" (
  incidents: Incidents,
) {
  set_time_limit(120s)
  run_scenario(() => {
    // Otherwise a key that's waiting takes 2 ms to read, just like one that's typed 2 ms later.
    sim.set_max_delay(0ms)
    room = Room.new(large_rows()[..3])

    // Each alarm has its own reading.
    for index, incident in incidents {
      room.add("s{incident.tile},50", Clock.now() - 1us)
      room.add("s{incident.tile},{100 + index}")
      if incident.clears { room.add("s{incident.tile},50") }
      wait(incident.pause * 1ms)
      if incident.is_held_up { room.app.signal(:stop) }
      wait(1ms)
      shown = new_alarms(room)
      room.app.type_text(incident.keys.map(key => key.bytes).join(""))
      wait(300ms)
      if incident.is_held_up { room.app.signal(:cont) }
      wait(300ms)

      flashing = new_alarms(room)
      expect shown.has(100 + index) or flashing.has(100 + index)
      if incident.keys.has(:all) { expect not shown.any(value => flashing.has(value)) }
    }
  })
}
