import ./console { Keypress }
import ./screen { Screen, TileNumber }

fn keys_to_select(number: TileNumber) -> Text {
  Keypress.left.bytes.repeat(48) + Keypress.right.bytes.repeat(number - 1)
}

test "a key that was waiting doesn't acknowledge a tile that has yet to be drawn as selected" {
  key = each("\r", " ")
  var screen = Screen.of_48()
  screen.press("h")
  screen.tick("s1,95", key)
  expect screen.tile(0) == "T1 / 95 / NEW ALARM ★ FIRST"

  // It does if the selection stays on its tile.
  screen.tick("s2,95", key)
  expect screen.tile(0) == "T1 / 95 / ALARM ★ FIRST"

  screen.tick("s1,50", key)
  expect screen.tile(0) == "T2 / 95 / NEW ALARM"
  screen.press(key)
  expect screen.tile(0) == "T2 / 95 / ALARM"
}

test "a key that was waiting acknowledges a tile's alarm that was shown, and not its next" {
  var screen = Screen.of_48()
  screen.give(0, ["s1,95", "s1,50"])
  screen.tick("s1,96", each("\r", " ", "a"))
  expect screen.tile(0) == "T1 / 96 / NEW ALARM ★ FIRST"
  expect screen.listed()
    == ["★ 1 07:00:00.000 T1 95 cleared", "2 07:00:01.000 +1s T1 96 alarm, new"]
}

// There are too many alarms for the tiles or the list to show them all.
test "Enter needs an alarm to have been on a tile or in the list, and a only in the totals" (
  looks: List<(TileNumber, Bool)>,
  target: TileNumber,
) {
  set_time_limit(120s)
  var screen = Screen.of_48(), shown = ""
  for number in reverse 1..=48 { screen.give(49 - number, ["s{number},95"]) }
  screen.send(60, [])
  for (number, pages_down) in [(1, false)] + looks.first_items(2) {
    screen.type_ahead(keys_to_select(number) + if pages_down { "\x1b[6~" } else { "" })
    shown.add(screen.render().text().replace("\n", " "))
  }

  was_shown = shown.contains(" T{target} ")
  screen.type_ahead("{keys_to_select(target)}\r")
  expect screen.app.panel.tiles[target - 1].latch.needs_acknowledging() == not was_shown
  screen.type_ahead("a")
  expect not screen.app.panel.needs_acknowledging()
}

test "the tile just below the screen hasn't been shown" {
  var screen = Screen.of_48()
  for number in reverse 1..=48 { screen.give(49 - number, ["s{number},95"]) }
  screen.press("{keys_to_select(13)}\r")
  expect screen.names().ends_with(">T13 T14 T15 T16")
    and screen.app.panel.tiles[12].latch.needs_acknowledging()
}
