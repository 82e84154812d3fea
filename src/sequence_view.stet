// Draws the first fault's banner, and the list of alarms in order.
import extra/term_ui as ui
import extra/tui { Run, Style }
import ./app { App }
import ./clocks { Now }
import ./latch { Alarm }
import ./names
import ./sequence { Sequence }
import ./tile_view
import ./wording

const muted = Style { dim: true }

// In the list, the names have at least this many columns, between those before and after them.
const min_name_width = 18
const width_before_names = 33
const width_after_names = 27

pub fn banner(app: App, sequence: Sequence, columns: Size, now: Now) {
  first = sequence.entries.first() else {
    has_stale_tiles = app.panel.sensors.any(sensor => sensor.is_stale(now))
    text = if app.panel.is_dark() { " No alarms" } else { " No new alarms" }
    return ui.label(
      if has_stale_tiles { "{text}, but some tiles are stale" } else { text },
      style: Style { bold: true },
    )
  }

  first_names = app.panel.first_fault_names(sequence)
  contender = app.panel.contender(sequence)
  is_over = sequence.is_over()
  title = if is_over {
    "Last first fault"
  } else if first_names.size > 1 {
    "★ {first_names.size} TIED FOR FIRST"
  } else if contender is not none {
    "★ FIRST SO FAR"
  } else {
    "★ FIRST FAULT"
  }

  var runs: List<Run> = [
    Run { text: " {title} ", style: if is_over { muted } else { tile_view.first_style } },
    Run { text: app.zone.format(" %-d %b %T%.3f  ", first.crossed_at()) },
  ]

  // If more follows the names, it may be cut off, and that takes a column.
  width = columns - tui.row_width(runs) - if contender is none { 0 } else { 1 }
  runs.push(Run { text: names.tied(first_names, width), style: Style { bold: not is_over } })
  if contender is some(tile) {
    left = columns - tui.row_width(runs)
    runs.push(Run { text: names.in_line(" (", tile.name, " is in its delay)", left) })
  }

  ui.styled_text(runs, wraps: false)
}

fn width_of_names(app: App, columns: Size) -> Size {
  left = columns - width_before_names
  wanted = max(min(names.max_width(app.panel), left - width_after_names), min_name_width)

  // On a very narrow screen, the names have to end before the row's ellipsis and the scroll bar.
  max(min(wanted, left - 2), 0)
}

// Returns the range of the sequence that's in view.
pub fn listing(app: App, sequence: Sequence, columns: Size) -> (Size, Size) {
  name_width = width_of_names(app, columns)
  line(["#", "Crossed", "After first", "Tile", "Reading", "State"], name_width, Style {
    underline: true,
  })

  ui.scroll_list("sequence", sequence.entries.size, takes_focus: false, index => {
    entry = sequence.entries[index]
    tile = app.panel.tiles[entry.tile]
    rank = sequence.rank(index)
    cells: [Text; 6] = [
      if rank.number == 1 { "★ {rank.label()}" } else { rank.label() },
      app.zone.format("%T%.3f", entry.crossed_at()),
      wording.offset(sequence.offset(index)),
      names.shorten(tile.name, name_width),
      wording.short_amount(entry.alarm.crossing.value, app.panel.sensor_of(tile).spec.unit),
      state(entry.alarm.recovery is not none, entry.alarm.acknowledged is not none),
    ]

    line(cells, name_width, Style { ..style_of(entry.alarm), bold: rank.number == 1 })
  })

  // The tiles have the focus, and would otherwise take these keys.
  ui.intercept_keys(event => {
    (first, end) = ui.visible_items("sequence")
    match event {
      :key(:page_down, :plain) => ui.scroll_by("sequence", end - first)
      :key(:page_up, :plain) => ui.scroll_by("sequence", first - end)
      else => return false
    }

    true
  })

  ui.visible_items("sequence")
}

fn line(cells: [Text; 6], name_width: Size, style: Style) {
  ui.row(gap: 1, style: style, () => {
    ui.label(cells[0], align: :right, width: :fixed(6))
    ui.label(cells[1], width: :fixed(12))
    ui.label(cells[2], align: :right, width: :fixed(12))
    ui.label(cells[3], width: :fixed(name_width))
    ui.label(cells[4], align: :right, width: :fixed(12))
    ui.label(cells[5], width: :fill)
  })
}

table state(is_cleared: Bool, is_acknowledged: Bool) -> Str {
  false | false => "alarm, new"
  false | true  => "alarm"
  true  | false => "cleared, new"
  true  | true  => "cleared"
}

fn style_of(alarm: Alarm) -> Style {
  if alarm.recovery is none { return Style { color: tile_view.alarm_color } }
  if alarm.acknowledged is none { Style { color: tile_view.passed_color } } else { muted }
}
