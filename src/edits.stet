// Carries a saved panel over to a PANEL file that has been edited since.
import ./latch { Latch }
import ./layout { Layout, TileSpec }
import ./limit { Direction }
import ./panel { Panel, SavedPanel }
import ./sensor { SavedSensor }

// A tile is the same one if all of these are, wherever its row is.
data Identity { name: Text, sensor: Text, unit: Text, direction: Direction }

fn identity(layout: Layout, position: Size) -> Identity {
  tile = layout.tiles[position]
  sensor = layout.sensors[tile.sensor]
  Identity {
    name: tile.name,
    sensor: sensor.name,
    unit: sensor.unit,
    direction: tile.limit.direction,
  }
}

fn identities(layout: Layout) -> List<Identity> {
  List.filled_by(layout.tiles.size, position => identity(layout, position))
}

// Returns the names of the tiles that have an alarm in the sequence, and aren't in `edited`.
pub fn missing_tiles(panel: Panel, edited: Layout) -> List<Text> {
  before = identities(panel.layout())
  after = identities(edited)
  var names = List<Text>()
  for entry in panel.sequence().entries {
    if not after.has(before[entry.tile]) { names.push_unique(before[entry.tile].name) }
  }

  names
}

// `Layout.parse` gives each tile its own name.
spec fn is_same_tile(before: Layout, known: Int, after: Layout, position: Int) -> Bool {
  (first, second) = (before.tiles[known], after.tiles[position])
  first.name == second.name
    and (every i in 0..known { before.tiles[i].name != first.name })
    and before.sensors[first.sensor].name == after.sensors[second.sensor].name
    and before.sensors[first.sensor].unit == after.sensors[second.sensor].unit
    and first.limit.direction == second.limit.direction
}

// A tile that's gone takes its alarms with it, so see that none is missing first.
pub fn carry_over(saved: SavedPanel, edited: Layout) -> SavedPanel {
  // A tile that wasn't edited keeps just what it had, wherever its row is.
  claim every position, tile in edited.tiles {
    every known, latch in saved.latches {
      if is_same_tile(saved.layout, known, edited, position) and latch.limit == tile.limit {
        identical(result.latches[position], latch)
      }
    }
  }

  // One whose limit was edited is judged by the new one, on its sensor's newest reading.
  claim every position, tile in edited.tiles {
    every known, latch in saved.latches {
      if is_same_tile(saved.layout, known, edited, position) and latch.limit != tile.limit {
        newest = result.sensors[tile.sensor].newest
        identical(result.latches[position], latch.with_limit(tile.limit, newest))
      }
    }
  }

  sensors = edited.sensors.map(
    spec => match saved.layout.sensors.find_where(known => known.name == spec.name) {
      some(position) => saved.sensors[position]
      none => SavedSensor {}
    }
  )

  before = identities(saved.layout)
  latches = List.filled_by(edited.tiles.size, position => {
    tile = edited.tiles[position]
    newest = sensors[tile.sensor].newest
    match before.find(identity(edited, position)) {
      some(known) if saved.latches[known].limit == tile.limit => saved.latches[known]
      some(known) => saved.latches[known].with_limit(tile.limit, newest)
      none => Latch.new(tile.limit).with_limit(tile.limit, newest)
    }
  })

  SavedPanel { date: saved.date, layout: edited, sensors, latches }
}
