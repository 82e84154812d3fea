// Keys as a terminal sends them, and the words on its screen.

// `step` is how many tiles it moves the selection.
pub table Keypress | bytes: Str | step: Int {
  left             | "\x1b[D"   | -1
  right            | "\x1b[C"   | 1
  enter            | "\r"       | 0
  space            | " "        | 0
  all              | "a"        | 0
  hide             | "h"        | 0
}

// Returns the text with a single space between each word and the next.
pub fn words_of(text: Str) -> Text { text.words().list().join(" ") }

// Returns the words on a tile in the selected one's row, as in "Flame out / 0 / ALARM".
pub fn tile_words(screen: Str, place: Int, width: Int) -> Text {
  rows = screen.lines().map(line => line.pad_end((place + 1) * width).char_list())
  top = rows.find_where(row => row.has('▐')) else panic("a tile is selected")
  var parts = List<Text>()
  for row in rows[top..top + 3] {
    var text = ""
    for char in row[place * width + 1..(place + 1) * width] { text.push_char(char) }
    parts.push(words_of(text))
  }

  parts.join(" / ")
}

// These two are for a panel of `drum_rows` in 80 columns, and leave out the tile's name.

pub fn level_words(screen: Str) -> Text {
  tile_words(screen, 0, 40).trim_prefix("Drum level low / ")
}

pub fn flame_words(screen: Str) -> Text { tile_words(screen, 1, 40).trim_prefix("Flame out / ") }
