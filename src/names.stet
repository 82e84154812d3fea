// Fits tiles' names to the screen. Similar ones often differ only at the end, as in "low" and
// "high", so a name is cut in the middle.
import unicode
import extra/tui { display_width }
import ./panel { Panel }

// One of several names on a line is left out rather than cut to less than this.
const min_share = 16

pub fn max_width(panel: Panel) -> Size {
  panel.tiles.map(tile => display_width(tile.name)).max() else 0
}

pub fn shorten(name: Str, width: Int) -> Text {
  if display_width(name) <= width { return name }
  if width <= 0 { return "" }

  head = tui.truncate(name, width / 2 + 1)
  var start = name.size
  while start > 0 {
    earlier = unicode.grapheme_start(name, start - 1)
    if display_width(head + name[earlier..]) > width { break }
    start = earlier
  }

  head + name[start..]
}

// What comes after the name gives way to it. That's left to be cut off at the edge of the screen,
// where the ellipsis takes a column.
pub fn in_line(before: Str, name: Str, after: Str, width: Int) -> Text {
  "{before}{shorten(name, width - display_width(before) - 1)}{after}"
}

// Joins the names with equals signs. If they don't all fit whole, they share the width.
pub fn tied(names: [Text], width: Int) -> Text {
  whole = names.join(" = ")
  if display_width(whole) <= width { return whole }

  var text = ""
  for position, name in names {
    left = width - display_width(text)
    others = names.size - position - 1
    room = if others > 0 { left - display_width(" = …") } else { left }
    if position > 0 and room < min(display_width(name), min_share) { return text + "…" }

    share = (left - others * display_width(" = ")) / (others + 1)
    text.add(shorten(name, min(max(share, min_share), room)))
    if others > 0 { text.add(" = ") }
  }

  text
}

expect [0, 1, 2, 3, 8, 9].map(width => shorten("Level low", width))
  == ["", "…", "L…", "L…w", "Leve…low", "Level low"]

// A wide character, or a letter with its accent, is kept or dropped whole.
expect shorten("锅炉汽包水位低", 8) == "锅炉…低"
expect shorten("Niveau e\u{301}leve\u{301}", 4) == "Ni…e\u{301}"

expect tied(["Feed flow low", "Feed press low", "Flame out"], 36)
  == "Feed flow low = Feed press low = …"

test "a name that's cut fits its width" (name: Text, width: u8) {
  expect display_width(shorten(name, width % 40)) <= width % 40
}
