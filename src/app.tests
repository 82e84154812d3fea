import sim
import system { FakeDisk }
import ./helpers { clocks_at, monotonic, small_layout }

with Fs, Disk, FileInfo, FileControl = FakeDisk.new()

fn app_after(lines: Str) -> App {
  var app = App.new(Panel.new(small_layout()), Zone.new_utc(), ".")
  app.receive(:lines(copy lines.bytes, monotonic(0)), clocks_at(0))
  app
}

test "a damaged line is reported, and the lines after it still count" {
  app = app_after("time,sensor,value\n1799218800,level,ERR\n1799218800,flame,0\n")
  expect app.panel.tiles[3].latch.lamp() == :flashing
  expect app.panel.sensors[1].is_stale(clocks_at(0))
  expect app.warnings()
    == ["Skipped 1 line. Latest: its value isn't a number: 1799218800,level,ERR"]
}

test "readings from the future and from other sensors are reported apart" {
  expect app_after("1799219999,flame,0\n1799218800,oil,1\n1799218800,gas,1\n").warnings() == [
    "Skipped 1 line. Latest: it's dated in the future: 1799219999,flame,0",
    "No tile for 2 readings. Latest sensor: gas",
  ]
}

// A log has such a hole if it's emptied while its writer keeps its place.
test "a warning quotes only the start of a line that begins with a megabyte of zeros" {
  app = app_after("{"\x00".repeat(1_000_000)}1799218800,level,50\n1799218800,flame,0\n")
  expect app.warnings()[0].size < 300
  expect app.warnings()[0].starts_with("Skipped 1 line. Latest: its time isn't")
  expect app.panel.tiles[3].latch.lamp() == :flashing
}

test "trouble with the feed is reported until it's over" {
  var app = app_after("")
  app.receive(:failed("log: denied"), clocks_at(0))
  expect app.warnings() == ["Can't read log: denied"]
  app.receive(:resumed, clocks_at(1))
  expect app.warnings().is_empty()
}

test "a line that was cut off is reported, and so is all such trouble in what's saved" {
  var app = app_after("")
  app.receive(:cut_off, clocks_at(0))
  expect app.warnings() == ["Skipped 1 line. Latest: it was cut off"]
  app.save(clocks_at(0))
  expect io.read_text("first-fault-20270106-070000.txt").contains(app.warnings()[0])
}

test "whatever the disk does, a save harms no file, and says Saved only of a whole report" {
  var app = app_after("1799218800,flame,0\n")
  whole = report.text(app.panel, [], app.zone, clocks_at(0))
  io.save("first-fault-20270106-070000.txt", "an earlier report")
  simulate(() => app.save(clocks_at(0)))
  Disk.restart(Sim.below(9))

  expect io.read_text("first-fault-20270106-070000.txt") == "an earlier report"
  if app.notice is some(notice) {
    expect Fs.files[notice.trim_prefix("Saved ./")] == whole.bytes and app.warnings().is_empty()
  } else {
    expect app.warnings()[0].starts_with("NOT SAVED")
  }
}
