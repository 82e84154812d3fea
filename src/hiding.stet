// Which tiles remain when the healthy ones are hidden, and where that leaves the selection. A tile
// is known by its position in the panel.
import ./clocks { Now }
import ./panel { Panel, Tile }
import ./wording

fn is_healthy(panel: Panel, tile: Tile, now: Now) -> Bool {
  wording.status(tile.latch, panel.sensor_of(tile), now) == "normal"
}

// Returns true if the operator has any reason to look at this tile.
pub spec fn needs_a_look(panel: Panel, tile: Tile, now: Now) -> Bool {
  sensor = panel.sensors[tile.sensor]
  tile.latch.remembered().any(alarm => alarm.is_visible())
    or tile.latch.condition is :delaying(_)
    or sensor.is_stale(now)
    or (sensor.last_value() is some(value) and tile.latch.limit.is_crossed_by(value))
}

// Returns the tiles that aren't healthy, in order.
pub fn remaining_tiles(panel: Panel, now: Now) -> List<Size> {
  claim every position, tile in panel.tiles {
    result.has(position) == needs_a_look(panel, tile, now)
  }

  claim every position in result { position < panel.tiles.size }
  claim every j in 0..result.size {
    every i in 0..j { result[i] < result[j] }
  }

  var remaining = List<Size>()
  for position, tile in panel.tiles {
    if not is_healthy(panel, tile, now) { remaining.push(position) }
  }

  remaining
}

// Returns the index in `remaining` of the selected tile, or else of the next one, or else of the
// last.
pub fn place_of_selection(remaining: [Size], selected: Size) -> Size? {
  claim (result is none) == remaining.is_empty()
  claim if result is some(place) {
    place < remaining.size
      and (every tile in remaining[..place] { tile < selected })
      and (remaining[place] >= selected or place == remaining.size - 1)
  }

  if remaining.is_empty() { return none }
  remaining.find_where(tile => tile >= selected) else remaining.size - 1
}

expect [0, 4, 5, 19, 47].map(selected => place_of_selection([4, 19, 32], selected))
  == [0, 0, 1, 1, 2]

expect place_of_selection([], 0) is none
