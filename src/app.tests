import ./helpers { monotonic, second, small_layout }

fn app_after(lines: Str) -> App {
  var app = App.new(Panel.new(small_layout()), Zone.new_utc(), ".")
  app.receive(:lines(copy lines.bytes, monotonic(0)), second(0))
  app
}

test "a damaged line is reported, and the lines after it still count" {
  app = app_after("time,sensor,value\n1799218800,level,ERR\n1799218800,flame,0\n")
  expect app.panel.tiles[3].latch.lamp() == :flashing
  expect app.panel.sensors[1].is_stale(second(0))
  expect app.warnings()
    == ["Skipped 1 line. Latest: its value isn't a number: 1799218800,level,ERR"]
}

test "readings from the future and from other sensors are reported apart" {
  expect app_after("1799219999,flame,0\n1799218800,oil,1\n1799218800,gas,1\n").warnings() == [
    "Skipped 1 line. Latest: it's dated in the future: 1799219999,flame,0",
    "No tile for 2 readings. Latest sensor: gas",
  ]
}

test "trouble with the feed is reported until it's over" {
  var app = app_after("")
  app.receive(:failed("log: denied"), second(0))
  expect app.warnings() == ["Can't read log: denied"]
  app.receive(:resumed, second(1))
  expect app.warnings().is_empty()
}
