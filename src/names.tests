import ./helpers { second }
import ./screen { Screen }

// How many columns a name has between its two ends.
type Fillers = List<u8> where 1 <= it.size <= 12

test "long names are whole on a wide terminal" {
  var screen = Screen.of_twelve((160, 40))
  lines = screen.lines()
  expect lines[2].starts_with("▐ Boiler 1 drum level low Boiler 1 drum level high Pump 0")
  expect lines[16..18] == [
    "★ =1 07:00:00.000 Boiler 1 drum level low 2 alarm, new",
    "★ =1 07:00:00.000 Boiler 1 drum level high 2 alarm, new",
  ]
}

test "on a narrow terminal long names are cut in the middle, and every tile still shows" {
  var screen = Screen.of_twelve((80, 24))
  lines = screen.lines()
  expect lines[0].ends_with("07:00:00.000 Boiler 1 …evel low = Boiler 1 …vel high")
  expect lines[2] == "▐ Boiler 1…vel low Boiler 1…vel high Pump 0 Pump 1"
  expect lines[16..18] == [
    "★ =1 07:00:00.000 Boiler 1 d…level low 2 alarm, new",
    "★ =1 07:00:00.000 Boiler 1 d…evel high 2 alarm, new",
  ]
}

test "on any screen, a name shows both its ends, and is whole if there's room" (
  fillers: Fillers,
  extra_columns: u8,
  extra_rows: u8,
) {
  names = List.filled_by(fillers.size, i => "<{"x".repeat(fillers[i] % 70)}{i}>")
  (columns, rows) = (50 + Int(extra_columns), 16 + extra_rows % 40)
  var screen = Screen.of_names(names, (columns, rows))
  screen.give(1, ["0,0"])
  screen.send(1, ["{second(0)},0,2"])
  for position in 1..names.size { screen.give(1, ["{position},2"]) }

  // That goes for the banner, the tiles, the selected tile's rule, the list and the foot.
  lines = screen.lines()
  for line in lines { expect line.count("<") == line.count(">") }

  // Names never cost a tile its place: as many show as if they were all short.
  var plain = Screen.of_names(List.filled_by(names.size, i => "<{i}>"), (columns, rows))
  heading = lines.find_where(line => line.starts_with("# Crossed")) else panic("it's there")
  tiles = lines[2..heading - 1].join(" ")
  expect tiles.count("<") == plain.render().text().count("<") - 1

  // A tile needs three columns besides its name, and the list sixty. The scroll bar has one.
  longest = names.map(name => name.size).max() else 0
  per_row = min(columns / 20, (columns - 1) / (longest + 3))
  keys = lines.size - (lines.find_where(line => line.contains("ack tile")) else panic("it's there"))
  if per_row > 0 and 4 * names.size.ceil_div(per_row) <= rows - 8 - keys {
    expect names.all(name => tiles.contains(name))
  }

  for index, line in lines[heading + 1..].filter(row => row.starts_with("★")) {
    name = names[index + 1]
    expect line.contains("<") and (line.contains(name) or columns < name.size + 60)
  }
}
