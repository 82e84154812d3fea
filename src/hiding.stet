// Which tiles remain when the healthy ones are hidden, and where that leaves the selection. A tile
// is known by its position in the panel.
import ./clocks { Now }
import ./panel { Panel, Tile }
import ./wording

fn is_healthy(panel: Panel, tile: Tile, now: Now) -> Bool {
  wording.status(tile.latch, panel.sensor_of(tile), now) == "normal"
}

// Returns the tiles that aren't healthy, in order.
pub fn remaining_tiles(panel: Panel, now: Now) -> List<Size> {
  var remaining = List<Size>()
  for position, tile in panel.tiles {
    if not is_healthy(panel, tile, now) { remaining.push(position) }
  }

  remaining
}

// Returns the index in `shown` of the selected tile, or else of the next one, or else of the last.
pub fn place_of_selection(shown: [Size], selected: Size) -> Size? {
  if shown.is_empty() { return none }
  shown.find_where(tile => tile >= selected) else shown.size - 1
}

expect [0, 4, 5, 19, 47].map(selected => place_of_selection([4, 19, 32], selected))
  == [0, 0, 1, 1, 2]

expect place_of_selection([], 0) is none
