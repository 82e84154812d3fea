// Reads the CSV file that lists a panel's tiles.
import csv
import time
import ./limit { Direction, Limit, parse_value }

pub data SensorSpec { name: Text, unit: Text, stale_after: Duration }

// `sensor` is a position in the layout's sensors. Several tiles may watch the same one.
pub data TileSpec { name: Text, sensor: Size, limit: Limit }

pub data Layout { sensors: List<SensorSpec> = [], tiles: List<TileSpec> = [] }
  where tiles.all(tile => tile.sensor < sensors.size),
    every j in 0..sensors.size {
      every i in 0..j { sensors[i].name != sensors[j].name }
    }

pub data LayoutError { message: Text }

data Row {
  tile: Text,
  sensor: Text,
  unit: Text,
  trips: Text,
  limit: Text,
  recovery: Text,
  delay: Text,
  stale: Text,
}

Row is csv.Csv

pub fn Layout.parse(text: Str) -> Layout {
  var sensors = List<SensorSpec>(), tiles = List<TileSpec>()
  var rows = csv.named_reader(text, ',') catch e { fail LayoutError { message: "{e}" } }
  rows.rename_columns(name => name.trim().lower_ascii()) catch e {
    fail LayoutError { message: "{e}" }
  }

  while (rows.next() catch e { fail LayoutError { message: "{e}" } }) {
    row = rows.decode<Row>(csv.RecordOptions { trim_cells: true }) catch e {
      fail LayoutError { message: "{e}" }
    }

    add_tile(edit sensors, edit tiles, row) catch e {
      fail LayoutError { message: "line {rows.line}: {e.message}" }
    }
  }

  if tiles.is_empty() { refuse("it lists no tiles") }
  Layout { sensors, tiles }
}

fn add_tile(edit sensors: List<SensorSpec>, edit tiles: List<TileSpec>, row: Row) {
  if row.tile.is_empty() { refuse("the tile has no name") }
  if tiles.any(tile => tile.name == row.tile) { refuse("there's already a tile named {row.tile}") }

  limit = row.parse_limit()
  sensor = row.parse_sensor()
  position = sensors.find_where(known => known.name == sensor.name) else sensors.size
  if position == sensors.size {
    sensors.push(sensor)
  } else if sensors[position] != sensor {
    refuse("an earlier tile gives {sensor.name} another unit or stale time")
  }

  tiles.push(TileSpec { name: row.tile, sensor: position, limit })
}

fn Row.parse_limit(self) -> Limit {
  direction = Direction.from_name(@trips) else refuse("trips has to be above or below")
  level = parse_value(@limit) else refuse("the limit has to be a number")
  recovery = parse_value(@recovery) else refuse("the recovery level has to be a number")
  if (if direction == :above { recovery > level } else { recovery < level }) {
    refuse("the recovery level can't be {direction.name} the limit")
  }

  delay = time.parse_duration(@delay) else refuse("the delay has to be a time, such as 0s or 2s")
  if delay < 0s { refuse("the delay can't be negative") }
  Limit { direction, level, recovery, delay }
}

fn Row.parse_sensor(self) -> SensorSpec {
  // No line of readings could name such a sensor.
  if @sensor.is_empty() or @sensor.has(',') { refuse("the sensor needs a name with no comma") }

  stale_after = time.parse_duration(@stale) else refuse("stale has to be a time, such as 10s")
  if stale_after <= 0s { refuse("the stale time has to be more than 0s") }
  SensorSpec { name: @sensor, unit: @unit, stale_after }
}

fn refuse(message: Str) -> never { fail LayoutError { message } }
