import ./helpers { layout_csv }

fn problem(rows: Str) -> Text {
  _ = Layout.parse(layout_csv([rows])) catch e { return e.message }
  "accepted"
}

test "tiles can share a sensor, and cells can be lined up with spaces" {
  layout = Layout.parse("""
    Tile,     Sensor, Unit, Trips, Limit, Recovery, Delay, Stale
    Drum low,  level,    %, below,    30,       35,    2s,   10s
    Flame out, flame,     , below,     1,        1,    0s, 500ms
    Drum high, level,    %, above,  80.5,       75,    1m,   10s
    """)

  expect layout.sensors == [
    SensorSpec { name: "level", unit: "%", stale_after: 10s },
    SensorSpec { name: "flame", unit: "", stale_after: 500ms },
  ]

  expect layout.tiles.map(tile => tile.sensor) == [0, 1, 0]
  expect layout.tiles[2].limit
    == Limit { direction: :above, level: 80.5, recovery: 75.0, delay: 1m }
}

test "a mistake in a row is refused, with its line" {
  expect problem(",p,bar,above,2,1,0s,5s") == "line 2: the tile has no name"
  expect problem("P,,bar,above,2,1,0s,5s") == "line 2: the sensor needs a name with no comma"
  expect problem("P,p,bar,over,2,1,0s,5s") == "line 2: trips has to be above or below"
  expect problem("P,p,bar,above,nan,1,0s,5s") == "line 2: the limit has to be a number"
  expect problem("P,p,bar,above,2,,0s,5s") == "line 2: the recovery level has to be a number"
  expect problem("P,p,bar,above,2,3,0s,5s") == "line 2: the recovery level can't be above the limit"
  expect problem("P,p,bar,below,2,1,0s,5s") == "line 2: the recovery level can't be below the limit"
  expect problem("P,p,bar,above,2,1,3,5s") == "line 2: the delay has to be a time, such as 0s or 2s"
  expect problem("P,p,bar,above,2,1,-1s,5s") == "line 2: the delay can't be negative"
  expect problem("P,p,bar,above,2,1,0s,0s") == "line 2: the stale time has to be more than 0s"
}

test "rows can't contradict each other" {
  first = "P,p,bar,above,2,1,0s,5s\n"
  expect problem(first + first) == "line 3: there's already a tile named P"
  expect problem(first + "Q,p,bar,above,3,1,0s,6s")
    == "line 3: an earlier tile gives p another unit or stale time"
}

test "a panel needs tiles, and every column" {
  expect problem("") == "it lists no tiles"
  expect Layout.parse("tile,sensor\nP,p") fails LayoutError { .. }
}

test "any text is read or refused" (rows: Text) { _ = problem(rows) }
