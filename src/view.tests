import system { FakeDisk }
import ./helpers { second }
import ./model { Delays, Event, Plant, Source }
import ./screen { Screen }

with Fs, Disk, FileInfo, FileControl = FakeDisk.new()

const red = tile_view.alarm_color
const cyan = tile_view.passed_color

test "a tile flashes until it's acknowledged, and stays lit while the trouble lasts" {
  var screen = Screen.new()
  screen.give(0, ["pressure,5"])
  expect screen.tile(0) == "Pressure high / 5 bar / normal"
  expect screen.lights("Pressure high") == [none, none]

  screen.give(1, ["pressure,11"])
  expect screen.tile(0) == "Pressure high / 11 bar / NEW ALARM ★ FIRST"
  expect screen.lights("Pressure high") == [red, none]

  screen.press(each("\r", " ", "a"))
  expect screen.tile(0) == "Pressure high / 11 bar / ALARM ★ FIRST"
  expect screen.lights("Pressure high") == [red, red]

  screen.give(2, ["pressure,8"])
  expect screen.tile(0) == "Pressure high / 8 bar / normal"
}

test "trouble that has passed flashes in its own color until it's acknowledged" {
  var screen = Screen.new()
  screen.give(0, ["flame,0"])
  screen.give(1, ["flame,1"])
  expect screen.tile(3) == "Flame out / 1 / CLEARED ★ FIRST"
  expect screen.lights("Flame out") == [cyan, none]
  screen.press("a")
  expect screen.lights("Flame out") == [none, none]
}

test "a tie is marked on each of its tiles" {
  var screen = Screen.new()
  screen.give(0, ["pressure,11", "flame,0"])
  expect screen.tile(0).ends_with("★ TIED") and screen.tile(3).ends_with("★ TIED")
}

test "a silent sensor is stale, and is neither normal nor cleared" {
  var screen = Screen.new()
  screen.give(0, ["pressure,11", "level,50"])
  screen.give(42, [])
  expect screen.tile(0) == "Pressure high / 11 bar STALE / NEW ALARM ★ FIRST"
  expect screen.tile(1) == "Level low / 50 % STALE / 42s old"
  expect screen.tile(3) == "Flame out / -- STALE / no reading yet"
}

test "a tile that's crossed again, or whose clock has moved, says so" {
  var screen = Screen.new()
  for at, level in [20, 20, 20, 20, 50, 20] { screen.give(at, ["level,{level}", "pressure,5"]) }
  expect screen.tile(1) == "Level low / 20 % / IN DELAY ★ FIRST"
  screen.give(-60, [])
  expect screen.tile(0) == "Pressure high / 5 bar STALE / clock moved"
}

test "a reading that's all but zero is drawn like any other" {
  var screen = Screen.new()
  screen.give(0, ["flame,5.551115123125783e-17"])
  expect screen.tile(3) == "Flame out / 5.5511e-17 / NEW ALARM ★ FIRST"
}

test "a value of any size is saved, and is drawn to five digits" (digits: i32, exponent: u16) {
  value = F64.from_decimal(digits, exponent % 630 - 333)
  var screen = Screen.new((160, 24))
  screen.give(0, ["pressure,{value}", "flame,{value}"])
  screen.press("s")
  expect screen.shows("Saved")

  drawn = screen.tile(3, 40).split_text(" / ").get(1)?.to_float() else panic("it's a number")
  expect (drawn - value).abs() <= value.abs() * 0.000_051
}

test "the totals count each stale tile, though two share a sensor" {
  var screen = Screen.new()
  screen.give(0, ["flame,1"])
  expect screen.lines()[1].starts_with("0 in alarm 0 unacknowledged 3 stale")
}

test "whatever has happened, the screen shows each alarm, each stale tile and the first fault" (
  events: List<Event>,
  delays: Delays,
  silence: u8,
) {
  var plant = Plant.new(delays)
  for event in events { plant.apply(event) }

  // There's room for a row and a name in the banner for each event, since the rest would be cut
  // off.
  width = 30 + 3 * events.size
  var screen = Screen.new((3 * width, 14 + events.size))
  screen.app.panel = plant.panel
  screen.now = (plant.now().date - second(0)) / 1s + 1 + silence % 30

  entries = plant.panel.sequence().entries
  firsts = entries.filter(entry => entry.crossed_at() == entries[0].crossed_at())
  first_tiles = Set.of(firsts.map(entry => entry.tile)).keys()
  is_over =
    entries.all(entry => entry.alarm.recovery is not none and entry.alarm.acknowledged is not none)
  for position, tile in plant.panel.tiles {
    text = screen.tile(position, width)
    is_lasting = tile.latch.alarms().any(alarm => alarm.recovery is none)
    is_unacknowledged = tile.latch.alarms().any(alarm => alarm.acknowledged is none)
    expect text.contains("ALARM") == is_lasting
    expect ["NEW ALARM", "CLEARED", "IN DELAY"].any(words => text.contains(words))
      == is_unacknowledged

    readings = plant.readings(Source.all[tile.sensor])
    is_stale = readings.all(sample => second(screen.now) - sample.at > 20s)
    expect text.contains("STALE") == is_stale and not (is_stale and text.contains("normal"))

    is_marked = not is_over and first_tiles.has(position)
    expect text.contains("★ FIRST") == (is_marked and first_tiles.size == 1)
    expect text.contains("★ TIED") == (is_marked and first_tiles.size > 1)
  }

  lines = screen.lines()
  expect lines[0].contains(first_tiles.map(tile => plant.panel.tiles[tile].name).join(" = "))
  expect lines[0].contains("TIED FOR FIRST") == (first_tiles.size > 1 and not is_over)
  for index, entry in entries {
    line = lines[8 + index]
    expect line.contains(" {plant.panel.tiles[entry.tile].name} {entry.alarm.crossing.value} ")
    expect line.starts_with("★") == (index < firsts.size)
    expect line.contains("cleared") == (entry.alarm.recovery is not none)
    expect line.ends_with("new") == (entry.alarm.acknowledged is none)
  }
}

test "the help shows every key in 80 columns" {
  var screen = Screen.of_48()
  for word in ["hide", "show"] {
    expect screen.lines()[23]
      == "enter ack tile a ack all s save n new seq h {word} q quit pgup/pgdn scroll"
    screen.press("h")
  }
}

test "Enter acknowledges only the selected tile" {
  var screen = Screen.new()
  screen.give(0, ["pressure,11"])
  screen.give(1, ["level,90"])
  screen.press("\x1b[C\x1b[C\r")
  expect screen.tile(0).contains("NEW ALARM") and screen.tile(2) == "Level high / 90 % / ALARM"
  expect screen.shows("Level high: above 80 %, clears at 75, stale after 10s")
}

test "s saves the sequence, and a second save in the same second gets its own file" {
  var screen = Screen.new()
  screen.give(0, ["flame,0"])
  screen.press("s")
  expect screen.shows("Saved ./first-fault-20270106-070000.txt")
  screen.give(0, ["pressure,11"])
  screen.press("s")
  expect Fs.files["first-fault-20270106-070000.txt"].contains("First fault: Flame out")
  expect Fs.files["first-fault-20270106-070000-2.txt"].contains("Tied for first fault")
  screen.session.advance(notice_time)
  expect not screen.shows("Saved")
}

test "a save that fails says so until one succeeds" {
  var screen = Screen.new()
  screen.give(0, ["flame,0"])
  Fs.free_bytes = 0
  screen.press("s")
  screen.session.advance(1h)
  expect screen.shows("NOT SAVED") and Fs.files.is_empty()
  Fs.free_bytes = 1 << 20
  screen.press("s")
  expect screen.shows("Saved") and not screen.shows("NOT SAVED")
}

test "q asks first if there's an alarm on the panel" {
  var screen = Screen.new()
  screen.give(0, ["flame,0"])
  screen.press("q")
  expect screen.shows("Quit, though") and screen.shows("NEW ALARM")

  // The key that says no does nothing else.
  screen.press("a")
  expect not screen.session.has_quit() and screen.shows("NEW ALARM")
  screen.press("qy")
  expect screen.session.has_quit()
}

test "q asks first about an alarm that has only cleared, or only been acknowledged" {
  var screen = Screen.new()
  screen.give(0, ["flame,0"])
  if each(true, false) { screen.give(1, ["flame,1"]) } else { screen.press("a") }
  screen.press("q")
  expect screen.shows("Quit, though") and not screen.session.has_quit()
}

test "n starts a new sequence once every alarm is acknowledged" {
  var screen = Screen.new()
  screen.give(0, ["flame,0", "pressure,5", "level,50"])
  screen.press("n")
  expect screen.shows("Acknowledge every alarm first")
  screen.press("any")
  expect screen.lines()[0] == "No new alarms" and screen.tile(3) == "Flame out / 0 / ALARM"
  screen.give(1, ["pressure,11"])
  expect screen.tile(0).ends_with("★ FIRST")
}

test "an alarm that comes while the question is open isn't forgotten" {
  var screen = Screen.new()
  screen.press("n")
  screen.give(0, ["flame,0", "flame,1"])
  screen.press("y")
  expect screen.tile(3) == "Flame out / 1 / CLEARED ★ FIRST"
}

test "any keys work on a screen of any size" (columns: u8, rows: u8, choices: List<u8>) {
  var screen = Screen.new((Int(columns), Int(rows % 40)))
  screen.give(0, ["pressure,11", "level,20", "nonsense"])
  _ = screen.render()
  for choice in choices.first_items(20) {
    events = screen.session.active_events()
    screen.session.send_event(events[choice % events.size])
    _ = screen.render()
    expect screen.app.panel.tiles[0].latch.is_tripped()
  }
}
