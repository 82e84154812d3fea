import system { FakeDisk }
import ./clocks { Now }
import ./helpers { clocks_at, give, small_layout }
import ./model { Delays, Event, Plant }
import ./panel { Panel }

with Fs, Disk, FileInfo, FileControl = FakeDisk.new()

const file = "book/{journal.file_name}"

fn contents_of(panel: Panel, now: Int) -> Contents {
  Contents { panel: panel.saved(clocks_at(now)) }
}

fn Logbook.update(edit self, edit panel: Panel, now: Now) {
  skipped = panel.take_unchanged()
  @write(Update { contents: Contents { panel: panel.saved(now, skipped) }, skipped })
}

fn Logbook.read_back(self) -> Contents { replay(@journal.read()) }

test "a logbook reads back as what was last written" (batches: List<List<Event>>, delays: Delays) {
  var plant = Plant.new(delays), logbook = Logbook.open("book")
  for events in batches {
    for event in events { plant.apply(event) }
    now = plant.now()
    logbook.update(edit plant.panel, now)
    expect logbook.read_back() == Contents { panel: plant.panel.saved(now) }
  }
}

test "opening a logbook makes its folder, and writes no file" {
  expect Logbook.open("a/book").contents == Contents.empty()
  expect io.list_names("a/book").is_empty()
}

test "a record that isn't the panel's is damage" {
  var logbook = Logbook.open("book")
  if each(true, false) {
    logbook.journal.rewrite("something else")
  } else {
    logbook.rewrite()
    expect logbook.journal.append("something else")
  }

  _ = take logbook
  expect Logbook.open("book") fails Damaged {}
}

test "a write that follows a failed one makes up for it" {
  var panel = Panel.new(small_layout()), logbook = Logbook.open("book")
  logbook.update(edit panel, clocks_at(0))
  give(edit panel, "flame", 1, 0.0)
  Fs.failing_changes = [each(0..3)]
  expect logbook.update(edit panel, clocks_at(1)) fails io.Error { .. }
  logbook.update(edit panel, clocks_at(2))
  _ = take logbook
  Disk.restart(each(0..4))
  expect Logbook.open("book").contents == contents_of(panel, 2)
}

// The script test/logbook.py has the ticket's 48 sensors.
test "over hours of readings a logbook stays small, is seldom rewritten, and follows trimming" {
  var panel = Panel.new(small_layout()), logbook = Logbook.open("book"), size = 0, rewrites = 0
  for now in 0..36_000 {
    for (sensor, value) in [("pressure", 5.0), ("level", 50.0), ("flame", 1.0)] {
      give(edit panel, sensor, now, value)
    }

    panel.advance(clocks_at(now))
    if now % 100 != 0 { continue }
    logbook.update(edit panel, clocks_at(now))
    if now % 3000 == 0 { expect logbook.read_back() == contents_of(panel, now) }
    if Fs.files[file].size < size { rewrites += 1 }
    size = Fs.files[file].size
    expect size < 1_500_000
  }

  expect 1 <= rewrites <= 5
}
