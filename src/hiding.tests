import io
import system { FakeDisk }
import ./console { Keypress }
import ./helpers { clocks_at, give_batch, offer, sample, second, small_layout }
import ./screen { Screen, TileNumber }

with Fs, Disk, FileInfo, FileControl = FakeDisk.new()

const right = Keypress.right.bytes

// `measure` is for the sensors from one number to another. After two waits a sensor is stale.
type Action =
  | measure(TileNumber, TileNumber, is_high: Bool, is_late: Bool)
  | wait
  | press(Keypress)
  | down(rows: u8)
  | resize(is_tall: Bool)

fn Screen.of_three_alarms() -> Screen {
  var screen = Screen.of_48()
  for at, sensor in ["s47", "s20", "s33"] { screen.give(1 + at, ["{sensor},95"]) }
  screen.press("h")
  screen
}

fn Screen.is_normal(self, position: Int) -> Bool {
  tile = @app.panel.tiles[position]
  wording.status(tile.latch, @app.panel.sensor_of(tile), clocks_at(@now)) == "normal"
}

fn healthy_panel() -> Panel {
  var panel = Panel.new(small_layout())
  for name, value in Map.of_pairs([("pressure", 5.0), ("level", 50.0), ("flame", 1.0)]) {
    give_batch(edit panel, name, [(5, value)])
  }

  panel
}

test "an alarm's tile remains until it has both cleared and been acknowledged" {
  var panel = healthy_panel()
  expect remaining_tiles(panel, clocks_at(10)).is_empty()
  give_batch(edit panel, "flame", [(6, 0.0)])
  for is_acknowledging in each([true, false], [false, true]) {
    expect remaining_tiles(panel, clocks_at(10)) == [3]
    if is_acknowledging {
      helpers.acknowledge_all(edit panel, second(10))
    } else {
      give_batch(edit panel, "flame", [(7, 1.0)])
    }
  }

  expect remaining_tiles(panel, clocks_at(10)).is_empty()
}

test "a tile remains in its delay, or in doubt, though another of its sensor's is hidden" {
  var panel = healthy_panel()
  _ = offer(edit panel, "level", sample(each(6, 4, 1000), 20.0), clocks_at(10))
  expect panel.is_dark() and remaining_tiles(panel, clocks_at(10)) == [1]
}

test "a tile remains while it's stale, or has had no reading" {
  var panel = healthy_panel()
  give_batch(edit panel, "pressure", [(10, 5.0)])
  expect remaining_tiles(panel, clocks_at(15)).is_empty()
  expect remaining_tiles(panel, clocks_at(16)) == [1, 2, 3]
  expect remaining_tiles(Panel.new(small_layout()), clocks_at(0)) == [0, 1, 2, 3]
}

test "h hides the healthy tiles, and brings them back with the same one selected" {
  var screen = Screen.of_three_alarms()
  expect [0, 1, 2].map(place => screen.tile(place))
    == ["T20 / 95 / NEW ALARM", "T33 / 95 / NEW ALARM", "T47 / 95 / NEW ALARM ★ FIRST"]
  expect screen.names() == ">T20 T33 T47"
  expect screen.totals() == "3 in alarm 3 unacknowledged 0 stale 45 hidden"

  screen.press("h")
  expect screen.totals() == "3 in alarm 3 unacknowledged 0 stale"
  expect screen.names() == "T9 T10 T11 T12 T13 T14 T15 T16 T17 T18 T19 >T20"
  for number in 21..=48 {
    screen.press(right)
    expect screen.names().contains(">T{number}")
  }
}

test "the selection stays on its tile as others come and go, and moves on if that's hidden" {
  var screen = Screen.of_three_alarms()
  screen.press(right)
  expect screen.names() == "T20 >T33 T47"
  screen.give(4, ["s5,95"])
  expect screen.names() == "T5 T20 >T33 T47" and screen.totals().ends_with(" 44 hidden")
  screen.press(each("\r", " "))
  expect screen.tile(2) == "T33 / 95 / ALARM" and screen.totals().contains(" 3 unacknowledged")

  screen.give(5, ["s33,50"])
  expect screen.names() == "T5 T20 >T47" and screen.shows("T47: above 90")
  screen.press("\r")
  screen.give(6, ["s47,50"])
  expect screen.names() == "T5 >T20"
  expect screen.lines()[0] == "★ FIRST FAULT 6 Jan 07:00:01.000 T47"
  expect screen.listed() == [
    "★ 1 07:00:01.000 T47 95 cleared",
    "2 07:00:02.000 +1s T20 95 alarm, new",
    "3 07:00:03.000 +2s T33 95 cleared",
    "4 07:00:04.000 +3s T5 95 alarm, new",
  ]
}

test "with every tile hidden the arrows, Enter and Space do nothing, until one comes back" {
  var screen = Screen.of_48()
  screen.press("{right}h")
  before = screen.lines()
  expect before[2] == "All tiles are hidden" and screen.totals().ends_with(" 48 hidden")
  for key in ["\x1b[B", right, "\r", " ", "\x1b[A", "\x1b[D"] {
    screen.press(key)
    expect screen.lines() == before and screen.app.selected == 1
  }

  screen.give(1, ["s7,95"])
  expect screen.names() == ">T7" and screen.tile(0) == "T7 / 95 / NEW ALARM ★ FIRST"
  expect screen.lines()[7] == before[7]
  screen.give(2, ["s9,95"])
  screen.press(right)
  expect screen.names() == "T7 >T9"
}

test "a hidden tile comes back for its delay" {
  var screen = Screen.of_48()
  screen.press("h")
  screen.give(1, ["s40,95"])
  expect screen.names() == ">T40" and screen.tile(0) == "T40 / 95 / in delay"
  screen.give(3, ["s40,50"])
  expect screen.shows("All tiles are hidden") and screen.listed().is_empty()
}

test "stale tiles come back, and the totals say so when none is hidden" {
  var screen = Screen.of_48()
  screen.press("h")
  screen.give(3601, [])
  expect screen.totals() == "0 in alarm 0 unacknowledged 48 stale 0 hidden"
  expect screen.tile(0) == "T1 / 50 STALE / 60m old"
}

test "the tiles that remain scroll, and s saves them all as it does with hiding off" {
  var screen = Screen.of_48()
  for number in 21..=39 { screen.give(1, ["s{number},95"]) }
  screen.press("h")
  expect screen.totals().ends_with(" 29 hidden") and screen.names().starts_with(">T21 T22 ")
  screen.press(right.repeat(30))
  expect screen.names() == "T29 T30 T31 T32 T33 T34 T35 T36 T37 T38 >T39"

  screen.press("shs")
  saved = io.read_text("first-fault-20270106-070001.txt")
  expect saved == io.read_text("first-fault-20270106-070001-2.txt")
  expect saved.count("  normal  ") == 29 and saved.count("  NEW ALARM  ") == 19
}

test "the names that remain are whole if there's then room" {
  var screen = Screen.of_twelve((80, 24))
  for number in 2..12 { screen.give(0, ["{number},0"]) }
  screen.press("h")
  expect screen.lines()[2] == "▐ Boiler 1 drum level low Boiler 1 drum level high"
}

// `plain` never hides or selects. Its tiles are acknowledged by what the screen showed as selected.
test "whatever happens, hiding shows the right tiles, and changes no alarm or saved sequence" (
  actions: List<Action>,
) {
  set_time_limit(120s)
  var screen = Screen.of_48(), plain = Screen.of_48(), is_hiding = true, selected = 0, room = 12
  screen.press("h")
  var remaining = List<Int>()
  for action in actions {
    now = screen.now + if action is :wait { 2000 } else { 1 }
    var lines = List<Text>()
    if action is :measure(from, to, is_high, is_late) {
      at = second(if is_late { now - 2 } else { now })
      for number in from..=max(from, to) {
        lines.push("{at},s{number},{if is_high { 95 } else { 50 }}")
      }
    }

    if action is :measure(_, _, _, _) | :wait {
      screen.send(now, lines.map(line => line[..]))
      plain.send(now, lines.map(line => line[..]))
    }

    place = remaining.find(selected)
    match action {
      :press(key) => {
        screen.press(key.bytes)
        if key is :hide { is_hiding = not is_hiding }
        if key is :all {
          helpers.acknowledge_all(edit plain.app.panel, second(plain.now))
        }

        if place is some(known) {
          if key is :enter | :space {
            helpers.acknowledge(edit plain.app.panel, selected, second(plain.now))
          }

          selected = remaining.get(known + key.step) else selected
        }
      }
      :down(rows) => if place is some(known) {
        count = min(rows % 12, (remaining.size - 1 - known) / 4)
        screen.press("\x1b[B".repeat(count))
        selected = remaining[known + 4 * count]
      }
      :resize(is_tall) => {
        screen.session.resize((80, if is_tall { 40 } else { 24 }))
        room = if is_tall { 28 } else { 12 }
      }
      else => {}
    }

    remaining = List.filled_by(48, i => Int(i)).filter(i => not (is_hiding and plain.is_normal(i)))
    selected = remaining.first_where(i => i >= selected) else remaining.last() else selected
    expected = remaining.map(i => if i == selected { ">T{i + 1}" } else { "T{i + 1}" }).join(" ")

    // The screen has a run of them, with the selected one, and no row that could be filled is
    // empty.
    names = screen.names()
    if remaining.is_empty() {
      expect names == "All tiles are hidden"
    } else {
      expect " {expected} ".contains(" {names} ") and names.contains(">")
      expect names.replace(">", "") == screen.in_view.map(i => "T{i + 1}").join(" ")
      expect names.count("T") >= if remaining.size <= room { remaining.size } else { room - 3 }
    }

    hidden = if is_hiding { " {48 - remaining.size} hidden" } else { "" }
    expect screen.totals() == plain.totals() + hidden and screen.lines()[0] == plain.lines()[0]
    expect screen.app.panel.tiles.map(tile => tile.latch.alarms())
      == plain.app.panel.tiles.map(tile => tile.latch.alarms())
  }

  screen.press("s")
  plain.press("s")
  expect Fs.files.values() is [first, other] and first == other
}
