// Draws one tile. Each state has a word as well as a color, so none depends on color alone.
import extra/tui { Frame, Style }
import ./clocks { Now }
import ./latch { Lamp }
import ./names
import ./panel { Tile }
import ./sensor { Sensor }
import ./wording

pub const min_width = 19
pub const height = 3

// The columns of a tile that its text can't have.
pub const margins = 3

// What a tile's part in the first fault is.
pub type Mark = unmarked | first | tied

pub const alarm_color: tui.Color = :numbered(196)
pub const passed_color: tui.Color = :numbered(44)
const unlit_color: tui.Color = :numbered(236)

// Lit areas use reverse video, which still shows and flashes under NO_COLOR.
pub const first_style = Style {
  color: :numbered(231),
  background: :numbered(16),
  reverse: true,
  bold: true,
}

pub const stale_style = Style {
  color: :numbered(220),
  background: :numbered(16),
  reverse: true,
  bold: true,
}

table face(lamp: Lamp, is_flash_on: Bool) -> Style {
  :dark     | _     => Style { color: :numbered(250), background: unlit_color }
  :flashing | false => Style { color: alarm_color, background: unlit_color }
  :passed   | false => Style { color: passed_color, background: unlit_color }
  :passed   | true  => Style { color: passed_color, background: :numbered(16), reverse: true }
  _         | _     => Style { color: alarm_color, background: :numbered(231), reverse: true }
}

pub data Look { mark: Mark, is_selected: Bool, is_flash_on: Bool }

// The first column is a margin, which shows the selection.
pub fn draw(edit frame: Frame, tile: Tile, sensor: Sensor, look: Look, now: Now) {
  style = face(tile.latch.lamp(), look.is_flash_on)
  for row in 0..height {
    if look.is_selected { frame.put(0, row, "▐", Style { bold: true }) }
    frame.put(1, row, " ".repeat(frame.columns), style)
  }

  value = match sensor.newest {
    some(newest) => wording.short_amount(newest.sample.value, sensor.spec.unit)
    none => "--"
  }

  stale_badge = if sensor.is_stale(now) { "STALE" } else { "" }
  put_row(edit frame, 0, names.shorten(tile.name, frame.columns - margins), Style {
    ..style,
    bold: true,
  })

  put_row(edit frame, 1, value, style, stale_badge, stale_style)

  status = wording.status(tile.latch, sensor, now)
  status_style = if status == wording.doubt_word {
    Style { ..style, color: :yellow }
  } else {
    style
  }

  put_row(edit frame, 2, status, status_style, badge(look.mark), first_style)
}

table badge(mark: Mark) -> Str {
  :unmarked => ""
  :first    => "★ FIRST"
  :tied     => "★ TIED"
}

// The badge goes at the right, and the text gives way to it.
fn put_row(
  edit frame: Frame,
  row: Int,
  text: Str,
  style: Style,
  badge_text: Str = "",
  badge_style: Style = Style {},
) {
  badge_column = frame.columns - tui.display_width(badge_text)
  frame.put(2, row, tui.truncate(text, max(badge_column - margins, 0)), style)
  frame.put(badge_column, row, badge_text, badge_style)
}
