// What the screen says of readings that are late, misdated or resent.
import io
import system { FakeDisk }
import ./helpers { second }
import ./model { Delays, Event, Plant, Watch }
import ./screen { Screen }
import ./tile_view

with Fs, Disk, FileInfo, FileControl = FakeDisk.new()

const why_in_doubt = "(a late or misdated reading is beyond its limit)"

// The level has tripped, at second 40.
fn Screen.of_low_drum() -> Screen {
  var screen = Screen.of_healthy_drum()
  for at in 40..=42 { screen.give(at, ["drum_level,20"]) }
  screen
}

// Returns the lines that are drawn in yellow, between the list and the keys.
fn Screen.foot(edit self) -> List<Text> {
  rows = @render().runs()[8..].filter(row => row.any(run => run.style.color == :yellow))
  rows.map(row => Text(row.map(run => run.text).join("").trim()))
}

test "a tile doesn't say normal while its limit is crossed by a sensor whose clock went back" {
  var screen = Screen.of_healthy_drum()
  for at in 40..50 { screen.send(at, ["{second(at) - 29.5s},drum_level,20"]) }
  expect screen.level() == "50 % / CLOCK?" and screen.flame() == "1 / normal"
  expect screen.lights("Drum level low") == [none, none] and screen.lines()[0] == "No alarms"
  word = screen.render().runs()[4].first_where(run => run.text.contains("CLOCK?"))
  expect word?.style.color == :yellow

  warning = "1 tile in doubt: Drum level low {why_in_doubt}"
  expect screen.foot() == [warning]
  screen.press("s")
  saved = io.read_text("first-fault-20270106-070049.txt")
  expect saved.contains("Drum level low  CLOCK?") and saved.contains(warning)

  if each(true, false) {
    screen.give(50, ["drum_level,50"])
    expect screen.level() == "50 % / normal"
  } else {
    screen.give(50, ["drum_level,20"])
    expect screen.level() == "20 % / in delay"
    screen.send(53, [])
    expect screen.level() == "20 % / NEW ALARM ★ FIRST"
  }

  expect screen.foot().is_empty()
}

test "a late reading within the limit casts no doubt, and nor does a blip that's resent" {
  var screen = Screen.of_drum()
  for at in 0..=40 {
    screen.give(at, ["drum_level,{if at == 30 { 20 } else { 50 }}"])
  }

  screen.send(40, [each("{second(35) + 500ms},drum_level,45", "{second(30)},drum_level,20")])
  screen.send(42, [])
  expect screen.level() == "50 % / normal" and screen.foot().is_empty()
}

test "a crossing that's refused as too far ahead leaves its tile in doubt" {
  var screen = Screen.of_healthy_drum()
  screen.send(40, ["{second(110)},flame,0"])
  expect screen.flame() == "1 / CLOCK?"
  screen.send(100, [])
  expect screen.flame() == "1 STALE / CLOCK?"
}

test "the warning of doubt pushes no tile off the screen" {
  // This is just tall enough for both rows of tiles.
  var screen = Screen.new((79, 17))
  screen.give(5, ["flame,1"])
  screen.send(5, ["{second(4)},flame,0"])
  expect screen.shows("1 tile in doubt") and screen.shows("CLOCK?")
}

test "whatever arrives, no tile says normal while its last reading is beyond its limit" (
  events: List<Event>,
  delays: Delays,
) {
  var plant = Plant.new(delays), screen = Screen.new((90, 24))
  for event in events {
    plant.apply(event)
    screen.app.panel = plant.panel
    screen.now = (plant.now().date - second(0)) / 1s

    var to_warn_of = List<Text>()
    for position, watch in Watch.all {
      text = screen.tile(position, 30)
      news = plant.last_news(watch.source)
      is_beyond = news is some(last) and watch.is_beyond(last.sample)
      expect not (is_beyond and text.contains("normal"))

      is_in_doubt = is_beyond and news?.is_out_of_step == true
      has_more_to_say = ["ALARM", "CLEARED", "DELAY", "delay"].any(word => text.contains(word))
      expect text.contains("CLOCK?") == (is_in_doubt and not has_more_to_say)
      if is_in_doubt and not text.contains("ALARM") { to_warn_of.push(watch.title) }
    }

    count = to_warn_of.size.with_noun("tile", "tiles")
    expect screen.foot()
      == to_warn_of.first_items(1).map(name => "{count} in doubt: {name} {why_in_doubt}")
  }
}

test "a line from a sensor whose clock is unset is skipped, and isn't the first fault" {
  (time, reason) = each(
    ("12", "before 2010"),
    ("2009-12-31T23:59:59.999999Z", "before 2010"),
    ("2027-01-06T07:01:52Z", "in the future"),
  )

  var screen = Screen.of_low_drum()
  screen.send(42, ["{time},flame,0"])
  screen.send(44, [])
  expect screen.level() == "20 % / NEW ALARM ★ FIRST" and screen.flame() == "1 / CLOCK?"
  expect screen.listed() == ["★ 1 07:00:40.000 Drum level low 20 % alarm, new"]
  expect screen.app.warnings() == ["Skipped 1 line. Latest: it's dated {reason}: {time},flame,0"]
}

test "no reading from 2010 on is too old to be the first fault" {
  var screen = Screen.of_low_drum()
  screen.send(42, ["2010-01-01T00:00:00Z,flame,0"])
  screen.send(44, [])
  expect screen.flame() == "1 / CLEARED ★ FIRST"
  expect screen.app.warnings().is_empty()
}

test "a sensor whose only reading is too old has none, but may be in doubt" {
  (value, word) = each((0, "CLOCK?"), (1, "no reading yet"))
  var screen = Screen.of_drum()
  screen.send(0, ["12,flame,{value}"])
  screen.send(2, [])
  expect screen.flame() == "-- STALE / {word}" and screen.shows("Skipped 1 line")
}

test "a flame that swings within one tick of its clock has one alarm" {
  (values, tile, state) = each(
    ("0 1 0 1", "1 / CLEARED", "cleared, new"),
    ("0 1 0", "0 / NEW ALARM", "alarm, new"),
    ("0 1 0.5", "0.5 / NEW ALARM", "alarm, new"),
    ("1 0 a 1 0", "0 / ALARM", "alarm"),
  )

  var screen = Screen.of_healthy_drum()
  for value in values.words() {
    if value == "a" { screen.press("a") } else { screen.give(40, ["flame,{value}"]) }
  }

  expect screen.flame() == "{tile} ★ FIRST"
  expect screen.listed() == ["★ 1 07:00:40.000 Flame out 0 {state}"]
}

test "two resent lines with one time don't raise an acknowledged alarm again" {
  var screen = Screen.of_healthy_drum()
  screen.give(40, ["flame,0", "flame,1"])
  screen.press(each("a", "any"))
  for at in 60..=62 { screen.give(at, ["drum_level,20"]) }

  // This makes the panel forget the flame's alarm.
  if each(false, true) { screen.press("a") }

  screen.send(62, ["{second(40)},flame,0", "{second(40)},flame,1"])
  screen.send(64, [])
  expect screen.flame() == "1 / normal" and screen.level().ends_with("ALARM ★ FIRST")
  expect screen.listed().size == 1 and screen.listed()[0].contains("Drum level low")

  screen.give(65, ["flame,0"])
  expect screen.flame() == "0 / NEW ALARM" and screen.lights("Flame out").has(tile_view.alarm_color)
}
