// A Session runs the view with no terminal.
import io
import system { FakeDisk }
import zone { Zone }
import ./console { Keypress, flame_words, level_words, tile_words, words_of }
import ./helpers { clocks_at, drum_rows, large_rows, layout_of, monotonic, second, small_layout }
import ./layout { Layout }
import ./model { Delays, Event, Plant, Source, Watch }
import ./panel { Panel }

with Fs, Disk, FileInfo, FileControl = FakeDisk.new()

type Screen {
  app: App,
  session: ui.Session,
  now: Int = 0,
  seen: Sight = Sight {},
  in_view: List<Size> = [],
}

fn Screen.new(size: (Int, Int) = (80, 24), layout: Layout = small_layout()) -> Screen {
  Screen {
    app: App.new(Panel.new(layout), Zone.new_utc(), "."),
    session: ui.Session.new(size, theme),
  }
}

// Gives the panel readings such as "flame,0", which are measured and received at this second.
fn Screen.give(edit self, at: Int, readings: [Str]) {
  @now = at
  for reading in readings {
    @app.receive(:lines(concat(["{second(at)},{reading}\n"]), monotonic(at)), clocks_at(at))
  }
}

fn Screen.render(edit self) -> tui.Frame {
  var picture = Picture {}
  frame = @session.render((edit provider) => with ui.View = edit provider {
    picture = show(edit @app, @seen, clocks_at(@now))
  })

  (@seen, @in_view) = (@seen.after(picture), picture.tiles)
  frame
}

fn Screen.press(edit self, keys: Str) {
  _ = @render()
  @type_ahead(keys)
}

// These keys were pressed before the screen showed anything that has happened since its last frame.
fn Screen.type_ahead(edit self, keys: Str) {
  @session.send_keys(keys)
  _ = @render()
}

fn Screen.shows(edit self, text: Str) -> Bool { @render().text().contains(text) }

fn Screen.tile(edit self, place: Int, width: Int = 20) -> Text {
  tile_words(@render().text(), place, width)
}

// Returns the color of the tile with this name in each half of a flash, or none while it's unlit.
fn Screen.lights(edit self, name: Str) -> List<tui.Color?> {
  List.filled_by(2, _ => {
    // The banner, at the top, may have the name too.
    runs = @render().runs()[1..].flat_map(row => copy row)
    @session.advance(flash_time)
    style = (runs.first_where(run => run.text.trim() == name) else panic("no such tile")).style
    if style.reverse { some(style.color) } else { none }
  })
}

const red = tile_view.alarm_color
const cyan = tile_view.passed_color

test "a tile flashes until it's acknowledged, and stays lit while the trouble lasts" {
  var screen = Screen.new()
  screen.give(0, ["pressure,5"])
  expect screen.tile(0) == "Pressure high / 5 bar / normal"
  expect screen.lights("Pressure high") == [none, none]

  screen.give(1, ["pressure,11"])
  expect screen.tile(0) == "Pressure high / 11 bar / NEW ALARM ★ FIRST"
  expect screen.lights("Pressure high") == [red, none]

  screen.press(each("\r", " ", "a"))
  expect screen.tile(0) == "Pressure high / 11 bar / ALARM ★ FIRST"
  expect screen.lights("Pressure high") == [red, red]

  screen.give(2, ["pressure,8"])
  expect screen.tile(0) == "Pressure high / 8 bar / normal"
}

test "trouble that has passed flashes in its own color until it's acknowledged" {
  var screen = Screen.new()
  screen.give(0, ["flame,0"])
  screen.give(1, ["flame,1"])
  expect screen.tile(3) == "Flame out / 1 / CLEARED ★ FIRST"
  expect screen.lights("Flame out") == [cyan, none]
  screen.press("a")
  expect screen.lights("Flame out") == [none, none]
}

test "Enter acknowledges only the selected tile" {
  var screen = Screen.new()
  screen.give(0, ["pressure,11"])
  screen.give(1, ["level,90"])
  screen.press("\x1b[C\x1b[C\r")
  expect screen.tile(0).contains("NEW ALARM") and screen.tile(2) == "Level high / 90 % / ALARM"
  expect screen.shows("Level high: above 80 %, clears at 75, stale after 10s")
}

test "a tie is marked on each of its tiles" {
  var screen = Screen.new()
  screen.give(0, ["pressure,11", "flame,0"])
  expect screen.tile(0).ends_with("★ TIED") and screen.tile(3).ends_with("★ TIED")
}

test "a silent sensor is stale, and is neither normal nor cleared" {
  var screen = Screen.new()
  screen.give(0, ["pressure,11", "level,50"])
  screen.give(42, [])
  expect screen.tile(0) == "Pressure high / 11 bar STALE / NEW ALARM ★ FIRST"
  expect screen.tile(1) == "Level low / 50 % STALE / 42s old"
  expect screen.tile(3) == "Flame out / -- STALE / no reading yet"
}

test "a tile that's crossed again, or whose clock has moved, says so" {
  var screen = Screen.new()
  for at, level in [20, 20, 20, 20, 50, 20] { screen.give(at, ["level,{level}", "pressure,5"]) }
  expect screen.tile(1) == "Level low / 20 % / IN DELAY ★ FIRST"
  screen.give(-60, [])
  expect screen.tile(0) == "Pressure high / 5 bar STALE / clock moved"
}

test "a reading that's all but zero is drawn like any other" {
  var screen = Screen.new()
  screen.give(0, ["flame,5.551115123125783e-17"])
  expect screen.tile(3) == "Flame out / 5.5511e-17 / NEW ALARM ★ FIRST"
}

// Returns the lines of the screen, with single spaces between their words.
fn Screen.lines(edit self) -> List<Text> { @render().text().lines().map(line => words_of(line)) }

test "the banner names the first fault, and the sequence lists every alarm in order" {
  var screen = Screen.new()
  screen.give(0, ["flame,1", "pressure,5", "level,50"])
  expect screen.lines()[0] == "No alarms"
  screen.give(1, ["flame,0"])
  screen.give(3, ["pressure,11", "level,90", "flame,1"])
  screen.press("\r")
  lines = screen.lines()
  expect lines[0] == "★ FIRST FAULT 6 Jan 07:00:01.000 Flame out"
  expect lines[1] == "2 in alarm 2 unacknowledged 0 stale 6 Jan 07:00:03 UTC"
  expect lines[8..11] == [
    "★ 1 07:00:01.000 Flame out 0 cleared, new",
    "=2 07:00:03.000 +2s Pressure high 11 bar alarm",
    "=2 07:00:03.000 +2s Level high 90 % alarm, new",
  ]
}

test "the banner doesn't call a silent panel healthy" {
  var screen = Screen.new()
  expect screen.lines()[0] == "No alarms, but some tiles are stale"
}

test "the banner shows a tie as a tie" {
  var screen = Screen.new()
  screen.give(0, ["flame,0", "pressure,11"])
  expect screen.lines()[0] == "★ 2 TIED FOR FIRST 6 Jan 07:00:00.000 Pressure high = Flame out"
}

test "a flame that goes out twice within one tick of its clock isn't tied with itself" {
  var screen = Screen.new()
  screen.give(0, ["flame,0", "flame,1"])
  screen.give(1, ["flame,1"])

  // It takes a late reading to raise a second alarm with that time.
  screen.send(1, ["{second(0)},flame,0.5"])
  screen.send(2, [])
  lines = screen.lines()
  expect lines[0] == "★ FIRST FAULT 6 Jan 07:00:00.000 Flame out"
  expect screen.tile(3) == "Flame out / 1 / CLEARED ★ FIRST"
  expect lines[8..10]
    == ["★ 1 07:00:00.000 Flame out 0 cleared, new", "★ 1 07:00:00.000 Flame out 0.5 cleared, new"]
}

test "the banner says when an earlier crossing is still in its delay" {
  var screen = Screen.new()
  screen.give(0, ["level,20"])
  screen.give(1, ["flame,0"])
  expect screen.lines()[0]
    == "★ FIRST SO FAR 6 Jan 07:00:01.000 Flame out (Level low is in its delay)"
  screen.give(3, ["level,20"])
  expect screen.lines()[0] == "★ FIRST FAULT 6 Jan 07:00:00.000 Level low"
}

test "the banner says FIRST SO FAR if a crossing in its delay may yet tie, and not if it came later" {
  at = each(0, 1)
  var screen = Screen.new()
  screen.give(0, ["flame,0"])
  screen.give(at, ["level,20"])
  expect screen.lines()[0].starts_with(if at == 0 { "★ FIRST SO FAR" } else { "★ FIRST FAULT" })
}

test "the totals count each stale tile, though two share a sensor" {
  var screen = Screen.new()
  screen.give(0, ["flame,1"])
  expect screen.lines()[1].starts_with("0 in alarm 0 unacknowledged 3 stale")
}

test "a sequence that's over can still be read" {
  var screen = Screen.new()
  screen.give(0, ["flame,0", "flame,1"])
  screen.press("a")
  expect screen.lines()[0] == "Last first fault 6 Jan 07:00:00.000 Flame out"
}

test "Page Down and Page Up scroll a long sequence" {
  var screen = Screen.new()
  for at in 0..30 { screen.give(at, ["flame,0", "flame,1"]) }
  expect screen.shows("+1s") and not screen.shows("+20s")
  screen.press("\x1b[6~")
  expect screen.shows("+20s") and not screen.shows("+1s")
  screen.press("\x1b[5~")
  expect screen.shows("+1s")
}

test "s saves the sequence, and a second save in the same second gets its own file" {
  var screen = Screen.new()
  screen.give(0, ["flame,0"])
  screen.press("s")
  expect screen.shows("Saved ./first-fault-20270106-070000.txt")
  screen.give(0, ["pressure,11"])
  screen.press("s")
  expect Fs.files["first-fault-20270106-070000.txt"].contains("First fault: Flame out")
  expect Fs.files["first-fault-20270106-070000-2.txt"].contains("Tied for first fault")
  screen.session.advance(notice_time)
  expect not screen.shows("Saved")
}

test "a save that fails says so until one succeeds" {
  var screen = Screen.new()
  screen.give(0, ["flame,0"])
  Fs.free_bytes = 0
  screen.press("s")
  screen.session.advance(1h)
  expect screen.shows("NOT SAVED") and Fs.files.is_empty()
  Fs.free_bytes = 1 << 20
  screen.press("s")
  expect screen.shows("Saved") and not screen.shows("NOT SAVED")
}

test "q asks first if there's an alarm on the panel" {
  var screen = Screen.new()
  screen.give(0, ["flame,0"])
  screen.press("q")
  expect screen.shows("Quit, though") and screen.shows("NEW ALARM")

  // The key that says no does nothing else.
  screen.press("a")
  expect not screen.session.has_quit() and screen.shows("NEW ALARM")
  screen.press("qy")
  expect screen.session.has_quit()
}

test "q asks first about an alarm that has only cleared, or only been acknowledged" {
  var screen = Screen.new()
  screen.give(0, ["flame,0"])
  if each(true, false) { screen.give(1, ["flame,1"]) } else { screen.press("a") }
  screen.press("q")
  expect screen.shows("Quit, though") and not screen.session.has_quit()
}

test "n starts a new sequence once every alarm is acknowledged" {
  var screen = Screen.new()
  screen.give(0, ["flame,0", "pressure,5", "level,50"])
  screen.press("n")
  expect screen.shows("Acknowledge every alarm first")
  screen.press("any")
  expect screen.lines()[0] == "No new alarms" and screen.tile(3) == "Flame out / 0 / ALARM"
  screen.give(1, ["pressure,11"])
  expect screen.tile(0).ends_with("★ FIRST")
}

test "an alarm that comes while the question is open isn't forgotten" {
  var screen = Screen.new()
  screen.press("n")
  screen.give(0, ["flame,0", "flame,1"])
  screen.press("y")
  expect screen.tile(3) == "Flame out / 1 / CLEARED ★ FIRST"
}

// Gives the panel whole lines at this second, and lets it judge what's due by then.
fn Screen.send(edit self, at: Int, lines: [Str]) {
  @now = at
  for line in lines {
    @app.receive(:lines(concat([line, "\n"]), monotonic(at)), clocks_at(at))
  }

  @app.receive(:caught_up(monotonic(at)), clocks_at(at))
  @app.panel.advance(clocks_at(at))
}

// A panel of `drum_rows` on which nothing has been read.
fn Screen.of_drum() -> Screen { Screen.new(layout: layout_of(drum_rows())) }

// Both sensors have been within their limits on each second before the 40th.
fn Screen.of_healthy_drum() -> Screen {
  var screen = Screen.of_drum()
  for at in 0..40 { screen.give(at, ["drum_level,50", "flame,1"]) }
  screen
}

fn Screen.level(edit self) -> Text { level_words(@render().text()) }
fn Screen.flame(edit self) -> Text { flame_words(@render().text()) }

// Returns the lines that are drawn in yellow, between the list and the keys.
fn Screen.foot(edit self) -> List<Text> {
  rows = @render().runs()[8..].filter(row => row.any(run => run.style.color == :yellow))
  rows.map(row => Text(row.map(run => run.text).join("").trim()))
}

const why_in_doubt = "(a late or misdated reading is beyond its limit)"

test "a tile doesn't say normal while its limit is crossed by a sensor whose clock went back" {
  var screen = Screen.of_healthy_drum()
  for at in 40..50 { screen.send(at, ["{second(at) - 29.5s},drum_level,20"]) }
  expect screen.level() == "50 % / CLOCK?" and screen.flame() == "1 / normal"
  expect screen.lights("Drum level low") == [none, none] and screen.lines()[0] == "No alarms"
  word = screen.render().runs()[4].first_where(run => run.text.contains("CLOCK?"))
  expect word?.style.color == :yellow

  warning = "1 tile in doubt: Drum level low {why_in_doubt}"
  expect screen.foot() == [warning]
  screen.press("s")
  saved = io.read_text("first-fault-20270106-070049.txt")
  expect saved.contains("Drum level low  CLOCK?") and saved.contains(warning)

  if each(true, false) {
    screen.give(50, ["drum_level,50"])
    expect screen.level() == "50 % / normal"
  } else {
    screen.give(50, ["drum_level,20"])
    expect screen.level() == "20 % / in delay"
    screen.send(53, [])
    expect screen.level() == "20 % / NEW ALARM ★ FIRST"
  }

  expect screen.foot().is_empty()
}

test "a late reading within the limit casts no doubt, and nor does a blip that's resent" {
  var screen = Screen.of_drum()
  for at in 0..=40 {
    screen.give(at, ["drum_level,{if at == 30 { 20 } else { 50 }}"])
  }

  screen.send(40, [each("{second(35) + 500ms},drum_level,45", "{second(30)},drum_level,20")])
  screen.send(42, [])
  expect screen.level() == "50 % / normal" and screen.foot().is_empty()
}

test "a crossing that's refused as too far ahead leaves its tile in doubt" {
  var screen = Screen.of_healthy_drum()
  screen.send(40, ["{second(110)},flame,0"])
  expect screen.flame() == "1 / CLOCK?"
  screen.send(100, [])
  expect screen.flame() == "1 STALE / CLOCK?"
}

// The level has tripped, at second 40.
fn Screen.of_low_drum() -> Screen {
  var screen = Screen.of_healthy_drum()
  for at in 40..=42 { screen.give(at, ["drum_level,20"]) }
  screen
}

// Returns the rows of the list, on a screen with one row of tiles.
fn Screen.listed(edit self) -> List<Text> { @lines()[8..].filter(line => line.contains(".000 ")) }

test "a line from a sensor whose clock is unset is skipped, and isn't the first fault" {
  (time, reason) = each(
    ("12", "before 2010"),
    ("2009-12-31T23:59:59.999999Z", "before 2010"),
    ("2027-01-06T07:01:52Z", "in the future"),
  )

  var screen = Screen.of_low_drum()
  screen.send(42, ["{time},flame,0"])
  screen.send(44, [])
  expect screen.level() == "20 % / NEW ALARM ★ FIRST" and screen.flame() == "1 / CLOCK?"
  expect screen.listed() == ["★ 1 07:00:40.000 Drum level low 20 % alarm, new"]
  expect screen.app.warnings() == ["Skipped 1 line. Latest: it's dated {reason}: {time},flame,0"]
}

test "no reading from 2010 on is too old to be the first fault" {
  var screen = Screen.of_low_drum()
  screen.send(42, ["2010-01-01T00:00:00Z,flame,0"])
  screen.send(44, [])
  expect screen.flame() == "1 / CLEARED ★ FIRST"
  expect screen.app.warnings().is_empty()
}

test "a sensor whose only reading is too old has none, but may be in doubt" {
  (value, word) = each((0, "CLOCK?"), (1, "no reading yet"))
  var screen = Screen.of_drum()
  screen.send(0, ["12,flame,{value}"])
  screen.send(2, [])
  expect screen.flame() == "-- STALE / {word}" and screen.shows("Skipped 1 line")
}

test "a flame that swings within one tick of its clock has one alarm" {
  (values, tile, state) = each(
    ("0 1 0 1", "1 / CLEARED", "cleared, new"),
    ("0 1 0", "0 / NEW ALARM", "alarm, new"),
    ("0 1 0.5", "0.5 / NEW ALARM", "alarm, new"),
    ("1 0 a 1 0", "0 / ALARM", "alarm"),
  )

  var screen = Screen.of_healthy_drum()
  for value in values.words() {
    if value == "a" { screen.press("a") } else { screen.give(40, ["flame,{value}"]) }
  }

  expect screen.flame() == "{tile} ★ FIRST"
  expect screen.listed() == ["★ 1 07:00:40.000 Flame out 0 {state}"]
}

test "two resent lines with one time don't raise an acknowledged alarm again" {
  var screen = Screen.of_healthy_drum()
  screen.give(40, ["flame,0", "flame,1"])
  screen.press(each("a", "any"))
  for at in 60..=62 { screen.give(at, ["drum_level,20"]) }

  // This makes the panel forget the flame's alarm.
  if each(false, true) { screen.press("a") }

  screen.send(62, ["{second(40)},flame,0", "{second(40)},flame,1"])
  screen.send(64, [])
  expect screen.flame() == "1 / normal" and screen.level().ends_with("ALARM ★ FIRST")
  expect screen.listed().size == 1 and screen.listed()[0].contains("Drum level low")

  screen.give(65, ["flame,0"])
  expect screen.flame() == "0 / NEW ALARM" and screen.lights("Flame out").has(red)
}

// Each tile has its own sensor, which is named after its position, and trips above 1.
fn Screen.of_names(names: [Text], size: (Int, Int)) -> Screen {
  Screen.new(size, layout_of(List.filled_by(names.size, i => "{names[i]},{i},,above,1,1,0s,60s")))
}

// The two with long names are tied for first.
fn Screen.of_twelve(size: (Int, Int)) -> Screen {
  long: List<Text> = ["Boiler 1 drum level low", "Boiler 1 drum level high"]
  var screen = Screen.of_names(long + List.filled_by(10, number => "Pump {number}"), size)
  screen.give(0, ["0,2", "1,2"])
  for number in 0..10 { expect screen.shows("Pump {number}") }
  screen
}

test "long names are whole on a wide terminal" {
  var screen = Screen.of_twelve((160, 40))
  lines = screen.lines()
  expect lines[2].starts_with("▐ Boiler 1 drum level low Boiler 1 drum level high Pump 0")
  expect lines[16..18] == [
    "★ =1 07:00:00.000 Boiler 1 drum level low 2 alarm, new",
    "★ =1 07:00:00.000 Boiler 1 drum level high 2 alarm, new",
  ]
}

test "on a narrow terminal long names are cut in the middle, and every tile still shows" {
  var screen = Screen.of_twelve((80, 24))
  lines = screen.lines()
  expect lines[0].ends_with("07:00:00.000 Boiler 1 …evel low = Boiler 1 …vel high")
  expect lines[2] == "▐ Boiler 1…vel low Boiler 1…vel high Pump 0 Pump 1"
  expect lines[16..18] == [
    "★ =1 07:00:00.000 Boiler 1 d…level low 2 alarm, new",
    "★ =1 07:00:00.000 Boiler 1 d…evel high 2 alarm, new",
  ]
}

test "the warning of doubt pushes no tile off the screen" {
  // This is just tall enough for both rows of tiles.
  var screen = Screen.new((79, 17))
  screen.give(5, ["flame,1"])
  screen.send(5, ["{second(4)},flame,0"])
  expect screen.shows("1 tile in doubt") and screen.shows("CLOCK?")
}

test "any keys work on a screen of any size" (columns: u8, rows: u8, choices: List<u8>) {
  var screen = Screen.new((Int(columns), Int(rows % 40)))
  screen.give(0, ["pressure,11", "level,20", "nonsense"])
  _ = screen.render()
  for choice in choices.first_items(20) {
    events = screen.session.active_events()
    screen.session.send_event(events[choice % events.size])
    _ = screen.render()
    expect screen.app.panel.tiles[0].latch.is_tripped()
  }
}

test "a value of any size is saved, and is drawn to five digits" (digits: i32, exponent: u16) {
  value = F64.from_decimal(digits, exponent % 630 - 333)
  var screen = Screen.new((160, 24))
  screen.give(0, ["pressure,{value}", "flame,{value}"])
  screen.press("s")
  expect screen.shows("Saved")

  drawn = screen.tile(3, 40).split_text(" / ").get(1)?.to_float() else panic("it's a number")
  expect (drawn - value).abs() <= value.abs() * 0.000_051
}

test "whatever has happened, the screen shows each alarm, each stale tile and the first fault" (
  events: List<Event>,
  delays: Delays,
  silence: u8,
) {
  var plant = Plant.new(delays)
  for event in events { plant.apply(event) }

  // There's room for a row and a name in the banner for each event, since the rest would be cut
  // off.
  width = 30 + 3 * events.size
  var screen = Screen.new((3 * width, 14 + events.size))
  screen.app.panel = plant.panel
  screen.now = (plant.now().date - second(0)) / 1s + 1 + silence % 30

  entries = plant.panel.sequence().entries
  firsts = entries.filter(entry => entry.crossed_at() == entries[0].crossed_at())
  first_tiles = Set.of(firsts.map(entry => entry.tile)).keys()
  is_over =
    entries.all(entry => entry.alarm.recovery is not none and entry.alarm.acknowledged is not none)
  for position, tile in plant.panel.tiles {
    text = screen.tile(position, width)
    is_lasting = tile.latch.alarms().any(alarm => alarm.recovery is none)
    is_unseen = tile.latch.alarms().any(alarm => alarm.acknowledged is none)
    expect text.contains("ALARM") == is_lasting
    expect ["NEW ALARM", "CLEARED", "IN DELAY"].any(words => text.contains(words)) == is_unseen

    readings = plant.readings(Source.all[tile.sensor])
    is_stale = readings.all(sample => second(screen.now) - sample.at > 20s)
    expect text.contains("STALE") == is_stale and not (is_stale and text.contains("normal"))

    is_marked = not is_over and first_tiles.has(position)
    expect text.contains("★ FIRST") == (is_marked and first_tiles.size == 1)
    expect text.contains("★ TIED") == (is_marked and first_tiles.size > 1)
  }

  lines = screen.lines()
  expect lines[0].contains(first_tiles.map(tile => plant.panel.tiles[tile].name).join(" = "))
  expect lines[0].contains("TIED FOR FIRST") == (first_tiles.size > 1 and not is_over)
  for index, entry in entries {
    line = lines[8 + index]
    expect line.contains(" {plant.panel.tiles[entry.tile].name} {entry.alarm.crossing.value} ")
    expect line.starts_with("★") == (index < firsts.size)
    expect line.contains("cleared") == (entry.alarm.recovery is not none)
    expect line.ends_with("new") == (entry.alarm.acknowledged is none)
  }
}

test "whatever arrives, no tile says normal while its last reading is beyond its limit" (
  events: List<Event>,
  delays: Delays,
) {
  var plant = Plant.new(delays), screen = Screen.new((90, 24))
  for event in events {
    plant.apply(event)
    screen.app.panel = plant.panel
    screen.now = (plant.now().date - second(0)) / 1s

    var to_warn_of = List<Text>()
    for position, watch in Watch.all {
      text = screen.tile(position, 30)
      news = plant.last_news(watch.source)
      is_beyond = news is some(last) and watch.is_beyond(last.sample)
      expect not (is_beyond and text.contains("normal"))

      is_in_doubt = is_beyond and news?.is_out_of_step == true
      has_more_to_say = ["ALARM", "CLEARED", "DELAY", "delay"].any(word => text.contains(word))
      expect text.contains("CLOCK?") == (is_in_doubt and not has_more_to_say)
      if is_in_doubt and not text.contains("ALARM") { to_warn_of.push(watch.title) }
    }

    count = to_warn_of.size.with_noun("tile", "tiles")
    expect screen.foot()
      == to_warn_of.first_items(1).map(name => "{count} in doubt: {name} {why_in_doubt}")
  }
}

// How many columns a name has between its two ends.
type Fillers = List<u8> where 1 <= it.size <= 12

test "on any screen, a name shows both its ends, and is whole if there's room" (
  fillers: Fillers,
  extra_columns: u8,
  extra_rows: u8,
) {
  names = List.filled_by(fillers.size, i => "<{"x".repeat(fillers[i] % 70)}{i}>")
  (columns, rows) = (50 + Int(extra_columns), 16 + extra_rows % 40)
  var screen = Screen.of_names(names, (columns, rows))
  screen.give(1, ["0,0"])
  screen.send(1, ["{second(0)},0,2"])
  for position in 1..names.size { screen.give(1, ["{position},2"]) }

  // That goes for the banner, the tiles, the selected tile's rule, the list and the foot.
  lines = screen.lines()
  for line in lines { expect line.count("<") == line.count(">") }

  // Names never cost a tile its place: as many show as if they were all short.
  var plain = Screen.of_names(List.filled_by(names.size, i => "<{i}>"), (columns, rows))
  heading = lines.find_where(line => line.starts_with("# Crossed")) else panic("it's there")
  tiles = lines[2..heading - 1].join(" ")
  expect tiles.count("<") == plain.render().text().count("<") - 1

  // A tile needs three columns besides its name, and the list sixty. The scroll bar has one.
  longest = names.map(name => name.size).max() else 0
  per_row = min(columns / 20, (columns - 1) / (longest + 3))
  keys = lines.size - (lines.find_where(line => line.contains("ack tile")) else panic("it's there"))
  if per_row > 0 and 4 * names.size.ceil_div(per_row) <= rows - 8 - keys {
    expect names.all(name => tiles.contains(name))
  }

  for index, line in lines[heading + 1..].filter(row => row.starts_with("★")) {
    name = names[index + 1]
    expect line.contains("<") and (line.contains(name) or columns < name.size + 60)
  }
}

// The rest is about hiding the healthy tiles.

// T1 to T48 watch s1 to s48, which have all just read 50.
fn Screen.of_48() -> Screen {
  var screen = Screen.new(layout: layout_of(large_rows(t40_delay: 10s)))
  for number in 1..=48 { screen.give(0, ["s{number},50"]) }
  _ = screen.render()
  screen
}

// Returns the names of the tiles on the screen, with a `>` before the selected one.
fn Screen.names(edit self) -> Text {
  lines = @lines()
  heading = lines.find_where(line => line.starts_with("# Crossed")) else panic("it's there")
  names = lines[2..heading - 1].chunks(tile_rows).map(rows => rows[0].trim_suffix(" ┃"))
  names.join(" ").replace("▐ ", ">")
}

// This leaves out the four words of the date.
fn Screen.totals(edit self) -> Text {
  words = @lines()[1].words().list().map(word => Text(word))
  words[..words.size - 4].join(" ")
}

const right = Keypress.right.bytes

fn Screen.of_three_alarms() -> Screen {
  var screen = Screen.of_48()
  for at, sensor in ["s47", "s20", "s33"] { screen.give(1 + at, ["{sensor},95"]) }
  screen.press("h")
  screen
}

test "h hides the healthy tiles, and brings them back with the same one selected" {
  var screen = Screen.of_three_alarms()
  expect [0, 1, 2].map(place => screen.tile(place))
    == ["T20 / 95 / NEW ALARM", "T33 / 95 / NEW ALARM", "T47 / 95 / NEW ALARM ★ FIRST"]
  expect screen.names() == ">T20 T33 T47"
  expect screen.totals() == "3 in alarm 3 unacknowledged 0 stale 45 hidden"

  screen.press("h")
  expect screen.totals() == "3 in alarm 3 unacknowledged 0 stale"
  expect screen.names() == "T9 T10 T11 T12 T13 T14 T15 T16 T17 T18 T19 >T20"
  for number in 21..=48 {
    screen.press(right)
    expect screen.names().contains(">T{number}")
  }
}

test "the selection stays on its tile as others come and go, and moves on if that's hidden" {
  var screen = Screen.of_three_alarms()
  screen.press(right)
  expect screen.names() == "T20 >T33 T47"
  screen.give(4, ["s5,95"])
  expect screen.names() == "T5 T20 >T33 T47" and screen.totals().ends_with(" 44 hidden")
  screen.press(each("\r", " "))
  expect screen.tile(2) == "T33 / 95 / ALARM" and screen.totals().contains(" 3 unacknowledged")

  screen.give(5, ["s33,50"])
  expect screen.names() == "T5 T20 >T47" and screen.shows("T47: above 90")
  screen.press("\r")
  screen.give(6, ["s47,50"])
  expect screen.names() == "T5 >T20"
  expect screen.lines()[0] == "★ FIRST FAULT 6 Jan 07:00:01.000 T47"
  expect screen.listed() == [
    "★ 1 07:00:01.000 T47 95 cleared",
    "2 07:00:02.000 +1s T20 95 alarm, new",
    "3 07:00:03.000 +2s T33 95 cleared",
    "4 07:00:04.000 +3s T5 95 alarm, new",
  ]
}

test "with every tile hidden the arrows, Enter and Space do nothing, until one comes back" {
  var screen = Screen.of_48()
  screen.press("{right}h")
  before = screen.lines()
  expect before[2] == "All tiles are hidden" and screen.totals().ends_with(" 48 hidden")
  for key in ["\x1b[B", right, "\r", " ", "\x1b[A", "\x1b[D"] {
    screen.press(key)
    expect screen.lines() == before and screen.app.selected == 1
  }

  screen.give(1, ["s7,95"])
  expect screen.names() == ">T7" and screen.tile(0) == "T7 / 95 / NEW ALARM ★ FIRST"
  expect screen.lines()[7] == before[7]
  screen.give(2, ["s9,95"])
  screen.press(right)
  expect screen.names() == "T7 >T9"
}

test "a hidden tile comes back for its delay" {
  var screen = Screen.of_48()
  screen.press("h")
  screen.give(1, ["s40,95"])
  expect screen.names() == ">T40" and screen.tile(0) == "T40 / 95 / in delay"
  screen.give(3, ["s40,50"])
  expect screen.shows("All tiles are hidden") and screen.listed().is_empty()
}

test "the tiles that remain scroll, and s saves them all as it does with hiding off" {
  var screen = Screen.of_48()
  for number in 21..=39 { screen.give(1, ["s{number},95"]) }
  screen.press("h")
  expect screen.totals().ends_with(" 29 hidden") and screen.names().starts_with(">T21 T22 ")
  screen.press(right.repeat(30))
  expect screen.names() == "T29 T30 T31 T32 T33 T34 T35 T36 T37 T38 >T39"

  screen.press("shs")
  saved = io.read_text("first-fault-20270106-070001.txt")
  expect saved == io.read_text("first-fault-20270106-070001-2.txt")
  expect saved.count("  normal  ") == 29 and saved.count("  NEW ALARM  ") == 19
}

test "stale tiles come back, and the totals say so when none is hidden" {
  var screen = Screen.of_48()
  screen.press("h")
  screen.give(3601, [])
  expect screen.totals() == "0 in alarm 0 unacknowledged 48 stale 0 hidden"
  expect screen.tile(0) == "T1 / 50 STALE / 60m old"
}

test "the help shows every key in 80 columns" {
  var screen = Screen.of_48()
  for word in ["hide", "show"] {
    expect screen.lines()[23]
      == "enter ack tile a ack all s save n new seq h {word} q quit pgup/pgdn scroll"
    screen.press("h")
  }
}

test "the names that remain are whole if there's then room" {
  var screen = Screen.of_twelve((80, 24))
  for number in 2..12 { screen.give(0, ["{number},0"]) }
  screen.press("h")
  expect screen.lines()[2] == "▐ Boiler 1 drum level low Boiler 1 drum level high"
}

// A tick takes in this reading while these keys are waiting.
fn Screen.tick(edit self, reading: Str, keys: Str) {
  _ = @render()
  @now += 1
  batch: List<News> = [:lines(concat(["{second(@now)},{reading}\n"]), monotonic(@now))]
  take_in(edit @app, batch, clocks_at(@now))
  @type_ahead(keys)
}

test "a key that was waiting doesn't acknowledge a tile that has yet to be drawn as selected" {
  key = each("\r", " ")
  var screen = Screen.of_48()
  screen.press("h")
  screen.tick("s1,95", key)
  expect screen.tile(0) == "T1 / 95 / NEW ALARM ★ FIRST"

  // It does if the selection stays on its tile.
  screen.tick("s2,95", key)
  expect screen.tile(0) == "T1 / 95 / ALARM ★ FIRST"

  screen.tick("s1,50", key)
  expect screen.tile(0) == "T2 / 95 / NEW ALARM"
  screen.press(key)
  expect screen.tile(0) == "T2 / 95 / ALARM"
}

test "a key that was waiting acknowledges a tile's alarm that was shown, and not its next" {
  var screen = Screen.of_48()
  screen.give(0, ["s1,95", "s1,50"])
  screen.tick("s1,96", each("\r", " ", "a"))
  expect screen.tile(0) == "T1 / 96 / NEW ALARM ★ FIRST"
  expect screen.listed()
    == ["★ 1 07:00:00.000 T1 95 cleared", "2 07:00:01.000 +1s T1 96 alarm, new"]
}

// There are too many alarms for the tiles or the list to show them all.
test "Enter needs an alarm to have been on a tile or in the list, and a only in the totals" (
  looks: List<(TileNumber, Bool)>,
  target: TileNumber,
) {
  set_time_limit(120s)
  var screen = Screen.of_48(), shown = ""
  for number in reverse 1..=48 { screen.give(49 - number, ["s{number},95"]) }
  screen.send(60, [])
  for (number, pages_down) in [(1, false)] + looks.first_items(2) {
    screen.type_ahead(keys_to_select(number) + if pages_down { "\x1b[6~" } else { "" })
    shown.add(screen.render().text().replace("\n", " "))
  }

  was_shown = shown.contains(" T{target} ")
  screen.type_ahead("{keys_to_select(target)}\r")
  expect screen.app.panel.tiles[target - 1].latch.needs_acknowledging() == not was_shown
  screen.type_ahead("a")
  expect not screen.app.panel.needs_acknowledging()
}

test "the tile just below the screen hasn't been shown" {
  var screen = Screen.of_48()
  for number in reverse 1..=48 { screen.give(49 - number, ["s{number},95"]) }
  screen.press("{keys_to_select(13)}\r")
  expect screen.names().ends_with(">T13 T14 T15 T16")
    and screen.app.panel.tiles[12].latch.needs_acknowledging()
}

fn keys_to_select(number: TileNumber) -> Text { "\x1b[D".repeat(48) + right.repeat(number - 1) }

type TileNumber = Int where 1 <= it <= 48

// `measure` is for the sensors from one number to another. After two waits a sensor is stale.
type Action =
  | measure(TileNumber, TileNumber, is_high: Bool, is_late: Bool)
  | wait
  | press(Keypress)
  | down(rows: u8)
  | resize(is_tall: Bool)

fn Screen.is_normal(self, position: Int) -> Bool {
  tile = @app.panel.tiles[position]
  wording.status(tile.latch, @app.panel.sensor_of(tile), clocks_at(@now)) == "normal"
}

// `plain` never hides or selects. Its tiles are acknowledged by what the screen showed as selected.
test "whatever happens, hiding shows the right tiles, and changes no alarm or saved sequence" (
  actions: List<Action>,
) {
  set_time_limit(120s)
  var screen = Screen.of_48(), plain = Screen.of_48(), is_hiding = true, selected = 0, room = 12
  screen.press("h")
  var remaining = List<Int>()
  for action in actions {
    now = screen.now + if action is :wait { 2000 } else { 1 }
    var lines = List<Text>()
    if action is :measure(from, to, is_high, is_late) {
      at = second(if is_late { now - 2 } else { now })
      for number in from..=max(from, to) {
        lines.push("{at},s{number},{if is_high { 95 } else { 50 }}")
      }
    }

    if action is :measure(_, _, _, _) | :wait {
      screen.send(now, lines.map(line => line[..]))
      plain.send(now, lines.map(line => line[..]))
    }

    place = remaining.find(selected)
    match action {
      :press(key) => {
        screen.press(key.bytes)
        if key is :hide { is_hiding = not is_hiding }
        if key is :all {
          helpers.acknowledge_all(edit plain.app.panel, second(plain.now))
        }

        if place is some(known) {
          if key is :enter | :space {
            helpers.acknowledge(edit plain.app.panel, selected, second(plain.now))
          }

          selected = remaining.get(known + key.step) else selected
        }
      }
      :down(rows) => if place is some(known) {
        count = min(rows % 12, (remaining.size - 1 - known) / 4)
        screen.press("\x1b[B".repeat(count))
        selected = remaining[known + 4 * count]
      }
      :resize(is_tall) => {
        screen.session.resize((80, if is_tall { 40 } else { 24 }))
        room = if is_tall { 28 } else { 12 }
      }
      else => {}
    }

    remaining = List.filled_by(48, i => Int(i)).filter(i => not (is_hiding and plain.is_normal(i)))
    selected = remaining.first_where(i => i >= selected) else remaining.last() else selected
    expected = remaining.map(i => if i == selected { ">T{i + 1}" } else { "T{i + 1}" }).join(" ")

    // The screen has a run of them, with the selected one, and no row that could be filled is
    // empty.
    names = screen.names()
    if remaining.is_empty() {
      expect names == "All tiles are hidden"
    } else {
      expect " {expected} ".contains(" {names} ") and names.contains(">")
      expect names.replace(">", "") == screen.in_view.map(i => "T{i + 1}").join(" ")
      expect names.count("T") >= if remaining.size <= room { remaining.size } else { room - 3 }
    }

    hidden = if is_hiding { " {48 - remaining.size} hidden" } else { "" }
    expect screen.totals() == plain.totals() + hidden and screen.lines()[0] == plain.lines()[0]
    expect screen.app.panel.tiles.map(tile => tile.latch.alarms())
      == plain.app.panel.tiles.map(tile => tile.latch.alarms())
  }

  screen.press("s")
  plain.press("s")
  expect Fs.files.values() is [first, other] and first == other
}
