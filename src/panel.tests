import ./helpers { sample, second, small_layout }
import ./latch { Lamp }
import ./limit { Value }

fn new_panel() -> Panel { Panel.new(small_layout()) }

// Gives the panel a reading that was measured at second `at`, and arrives then or `lag` later.
fn Panel.give(edit self, name: Str, at: Int, value: Value, lag: Int = 0) {
  expect @read(Reading { sensor: name, sample: sample(at, value) }, second(at + lag)) == :taken
}

fn Panel.lamps(self) -> List<Lamp> { @tiles.map(tile => tile.latch.lamp()) }

fn Panel.first_names(self) -> List<Text> {
  @sequence().first_faults().map(entry => @tiles[entry.tile].name)
}

test "a reading reaches every tile of its sensor, and no other" {
  var panel = new_panel()
  panel.give("level", 0, 90.0)
  expect panel.lamps() == [:dark, :dark, :flashing, :dark]
  panel.give("level", 1, 20.0)
  panel.give("level", 4, 20.0)
  expect panel.lamps() == [:dark, :flashing, :passed, :dark]
}

test "the first fault goes by when it was measured, and not when it arrived" {
  var panel = new_panel()
  panel.give("pressure", 5, 11.0)
  panel.give("flame", 4, 0.0, lag: 3)
  expect panel.first_names() == ["Flame out"]
}

test "a tile with a long delay is first if it crossed first" {
  var panel = new_panel()
  panel.give("level", 0, 20.0)
  panel.give("pressure", 1, 11.0)
  expect panel.first_names() == ["Pressure high"]
  panel.give("level", 3, 20.0)
  expect panel.first_names() == ["Level low"]
}

test "crossings at the same time are both first" {
  var panel = new_panel()
  panel.give("flame", 1, 0.0)
  panel.give("pressure", 1, 11.0, lag: 2)
  expect panel.first_names() == ["Pressure high", "Flame out"]
}

test "a silent sensor's alarm stays lit, even once it's acknowledged" {
  var panel = new_panel()
  panel.give("pressure", 0, 11.0)
  panel.acknowledge(0, second(1))
  panel.notice_silence(second(100_000))
  expect panel.lamps()[0] == :steady and panel.sensors[0].is_stale(second(100_000))
}

test "a sensor that crosses its limit and then dies raises its alarm" {
  var panel = new_panel()
  panel.give("level", 0, 20.0)
  panel.notice_silence(second(10))
  expect panel.lamps()[1] == :dark
  panel.notice_silence(second(11))
  expect panel.lamps()[1] == :flashing and panel.sequence().entries[0].crossed_at() == second(0)
}

test "a short pause in a backlog doesn't turn a blip into an alarm" {
  var panel = new_panel()
  panel.give("level", 0, 20.0, lag: 1000)
  panel.notice_silence(second(1001))
  panel.give("level", 1, 50.0, lag: 1000)
  expect panel.sequence().entries.is_empty()
}

test "one tile can be acknowledged, or all of them" {
  var panel = new_panel()
  panel.give("pressure", 0, 11.0)
  panel.give("flame", 0, 0.0)
  panel.acknowledge(3, second(1))
  expect panel.lamps() == [:flashing, :dark, :dark, :steady]
  panel.acknowledge_all(second(2))
  expect panel.lamps() == [:steady, :dark, :dark, :steady]
}

test "readings that the panel can't use change no tile" {
  var panel = new_panel()
  panel.give("pressure", 0, 11.0)
  expect panel.read(Reading { sensor: "oil", sample: sample(1, 0.0) }, second(1)) == :no_such_sensor
  expect panel.read(Reading { sensor: "pressure", sample: sample(99, 0.0) }, second(1))
    == :from_future

  expect panel.lamps() == [:flashing, :dark, :dark, :dark]
}
