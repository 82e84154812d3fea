// Carries a saved panel over to a PANEL file that has been edited since.
import ./latch { Latch }
import ./layout { Layout, TileSpec }
import ./limit { Direction }
import ./panel { Panel, SavedPanel }
import ./sensor { SavedSensor }

// A tile is the same one if all of these are, wherever its row is.
data Identity { name: Text, sensor: Text, unit: Text, direction: Direction }

fn identity(layout: Layout, position: Size) -> Identity {
  tile = layout.tiles[position]
  sensor = layout.sensors[tile.sensor]
  Identity {
    name: tile.name,
    sensor: sensor.name,
    unit: sensor.unit,
    direction: tile.limit.direction,
  }
}

fn identities(layout: Layout) -> List<Identity> {
  List.filled_by(layout.tiles.size, position => identity(layout, position))
}

// Returns the names of the tiles that have an alarm in the sequence, and aren't in `edited`.
pub fn missing_tiles(panel: Panel, edited: Layout) -> List<Text> {
  before = identities(panel.layout())
  after = identities(edited)
  var names = List<Text>()
  for entry in panel.sequence().entries {
    if not after.has(before[entry.tile]) { names.push_unique(before[entry.tile].name) }
  }

  names
}

// A tile that's gone takes its alarms with it, so see that none is missing first.
pub fn carry_over(saved: SavedPanel, edited: Layout) -> SavedPanel {
  sensors = edited.sensors.map(
    spec => match saved.layout.sensors.find_where(known => known.name == spec.name) {
      some(position) => saved.sensors[position]
      none => SavedSensor {}
    }
  )

  before = identities(saved.layout)
  latches = List.filled_by(edited.tiles.size, position => {
    tile = edited.tiles[position]
    newest = sensors[tile.sensor].newest
    match before.find(identity(edited, position)) {
      some(known) if saved.latches[known].limit == tile.limit => saved.latches[known]
      some(known) => saved.latches[known].with_limit(tile.limit, newest)
      none => Latch.new(tile.limit).with_limit(tile.limit, newest)
    }
  })

  SavedPanel { date: saved.date, layout: edited, sensors, latches }
}
