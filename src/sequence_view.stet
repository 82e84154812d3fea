// Draws the first fault's banner, and the list of alarms in order.
import extra/term_ui as ui
import extra/tui { Run, Style }
import ./app { App }
import ./clocks { Now }
import ./latch { Alarm }
import ./sequence { Sequence }
import ./tile_view
import ./wording

const muted = Style { dim: true }

pub fn banner(app: App, sequence: Sequence, now: Now) {
  first = sequence.entries.first() else {
    has_stale_tiles = app.panel.sensors.any(sensor => sensor.is_stale(now))
    text = if app.panel.is_dark() { " No alarms" } else { " No new alarms" }
    return ui.label(
      if has_stale_tiles { "{text}, but some tiles are stale" } else { text },
      style: Style { bold: true },
    )
  }

  names = app.panel.first_fault_names(sequence)
  contender = app.panel.contender(sequence)
  is_over = sequence.is_over()
  title = if is_over {
    "Last first fault"
  } else if names.size > 1 {
    "★ {names.size} TIED FOR FIRST"
  } else if contender is not none {
    "★ FIRST SO FAR"
  } else {
    "★ FIRST FAULT"
  }

  runs: List<Run> = [
    Run { text: " {title} ", style: if is_over { muted } else { tile_view.first_style } },
    Run { text: app.zone.format(" %-d %b %T%.3f  ", first.crossed_at()) },
    Run { text: names.join(" = "), style: Style { bold: not is_over } },
    Run { text: if contender is some(tile) { " ({tile.name} is in its delay)" } else { "" } },
  ]

  ui.styled_text(runs, wraps: false)
}

pub fn listing(app: App, sequence: Sequence) {
  line(["#", "Crossed", "After first", "Tile", "Reading", "State"], Style { underline: true })
  ui.scroll_list("sequence", sequence.entries.size, takes_focus: false, index => {
    entry = sequence.entries[index]
    tile = app.panel.tiles[entry.tile]
    rank = sequence.rank(index)
    cells: [Text; 6] = [
      if rank.number == 1 { "★ {rank.label()}" } else { rank.label() },
      app.zone.format("%T%.3f", entry.crossed_at()),
      wording.offset(sequence.offset(index)),
      tile.name,
      wording.short_amount(entry.alarm.crossing.value, app.panel.sensor_of(tile).spec.unit),
      state(entry.alarm.recovery is not none, entry.alarm.acknowledged is not none),
    ]

    line(cells, Style { ..style_of(entry.alarm), bold: rank.number == 1 })
  })

  // The tiles have the focus, and would otherwise take these keys.
  ui.intercept_keys(event => {
    (first, end) = ui.visible_items("sequence")
    match event {
      :key(:page_down, :plain) => ui.scroll_by("sequence", end - first)
      :key(:page_up, :plain) => ui.scroll_by("sequence", first - end)
      else => return false
    }

    true
  })
}

fn line(cells: [Text; 6], style: Style) {
  ui.row(gap: 1, style: style, () => {
    ui.label(cells[0], align: :right, width: :fixed(6))
    ui.label(cells[1], width: :fixed(12))
    ui.label(cells[2], align: :right, width: :fixed(12))
    ui.label(cells[3], width: :fixed(18))
    ui.label(cells[4], align: :right, width: :fixed(12))
    ui.label(cells[5], width: :fill)
  })
}

table state(is_cleared: Bool, is_acknowledged: Bool) -> Str {
  false | false => "alarm, new"
  false | true  => "alarm"
  true  | false => "cleared, new"
  true  | true  => "cleared"
}

fn style_of(alarm: Alarm) -> Style {
  if alarm.recovery is none { return Style { color: tile_view.alarm_color } }
  if alarm.acknowledged is none { Style { color: tile_view.passed_color } } else { muted }
}
