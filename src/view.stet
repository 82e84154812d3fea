// What the screen shows, and what each key does.
import extra/term_ui as ui
import extra/tui { Style }
import ./app { App, Question }
import ./clocks { Now }
import ./feed { News }
import ./hiding
import ./names
import ./panel { Panel }
import ./report
import ./sequence { Sequence }
import ./sequence_view
import ./sight { Picture, Sight }
import ./tile_view { Look, Mark }
import ./wording

// A tile draws its own selection, since reverse video would make a dark tile look lit.
pub const theme = ui.Theme { selection: Style {}, inactive_selection: Style {} }

const warning_style = Style { color: :yellow }

const flash_time = 500ms
const notice_time = 10s

// With a blank row below it.
const tile_rows = tile_view.height + 1

// The tiles scroll if they would leave less than this for the sequence.
const min_rows_below = 6

// Call this at each tick.
pub fn take_in(edit app: App, take batch: List<News>, now: Now) {
  // Writing a report can take seconds, and no crossing may wait for that.
  claim report.text never called

  selected = app.selected_tile(now)
  for news in take batch { app.receive(news, now) }
  app.advance(now)
  if app.selected_tile(now) != selected { app.selection_moves += 1 }
}

// This runs again after every key or timer, so change the state only inside a handler, such as
// `if ui.is_pressed(…)` or `if ui.every(…)`. `seen` is what the screen had shown when the key
// was pressed.
pub fn show(edit app: App, seen: Sight, now: Now) -> Picture {
  var tiles_in_view = List<Size>(), rows_in_view: (Size, Size) = (0, 0)
  sequence = app.panel.sequence()
  remaining = app.remaining_tiles(now)
  ui.with_size(height: :fit, (columns, _) => sequence_view.banner(app, sequence, columns, now))
  totals(app, remaining, now)
  has_doubt_warning = wording.doubt_warning(app.panel) is not none
  ui.with_size((columns, rows) => {
    // That warning comes and goes with each backfill, so its row is the list's and not the tiles'.
    room = if has_doubt_warning { rows + 1 } else { rows }
    if hiding.place_of_selection(remaining, app.selected) is some(place) {
      (chosen, in_view) = tile_grid(app.panel, remaining, place, sequence, columns, room, now)
      (app.selected, tiles_in_view) = (remaining[chosen], in_view)
      selected_rule(app, columns)
    } else {
      // It's as tall as a row of tiles and a rule, so the list stays put when one comes back.
      ui.column(height: :fixed(tile_rows + 1), () => ui.label(" All tiles are hidden"))
    }

    rows_in_view = sequence_view.listing(app, sequence, columns)
  })

  ui.with_size(height: :fit, (columns, _) => {
    if wording.doubt_warning(app.panel, columns) is some(warning) {
      ui.label(warning, style: warning_style)
    }
  })

  for warning in app.warnings() { ui.label(warning, style: warning_style) }
  notice(edit app)
  if app.question is some(question) {
    ask(edit app, question, now)
  } else {
    shortcuts(edit app, seen, now)
  }

  Picture {
    sequence,
    tiles: tiles_in_view,
    rows: rows_in_view,
    selection_moves: app.selection_moves,
  }
}

fn shortcuts(edit app: App, seen: Sight, now: Now) {
  ui.row(gap: 2, () => {
    ui.key_help()
    ui.label("pgup/pgdn scroll", style: Style { dim: true })
  })

  if ui.is_pressed(:enter, help: "ack tile") or ui.is_pressed(:char(' ')) {
    app.acknowledge_selected(seen, now)
  }

  if ui.is_pressed(:char('a'), help: "ack all") {
    app.panel.acknowledge_all(seen.counted, now.date)
  }

  if ui.is_pressed(:char('s'), help: "save") { app.save(now) }
  if ui.is_pressed(:char('n'), help: "new seq") {
    // While an alarm is unacknowledged there's nothing to ask, since this is refused.
    if app.panel.needs_acknowledging() {
      app.start_new_sequence(now)
    } else {
      app.question = :new_sequence
    }
  }

  if ui.is_pressed(:char('h'), help: if app.is_hiding { "show" } else { "hide" }) {
    app.is_hiding = not app.is_hiding
  }

  if ui.is_pressed(:char('q'), help: "quit") {
    if app.log_trouble is not none {
      app.question = :quit_unlogged
    } else if app.panel.is_dark() {
      ui.quit()
    } else {
      app.question = :quit
    }
  }
}

// The question takes one line, since a dialog that's left open would cover alarms.
fn ask(edit app: App, question: Question, now: Now) {
  ui.label("{question.prompt} y: yes, any other key: no", style: Style { reverse: true })
  ui.intercept_keys(event => {
    // Ctrl-C, Ctrl-L and Ctrl-Z keep their usual meanings.
    if event is :key(_, :ctrl) { return false }

    app.question = none
    if event is :key(:char('y'), :plain) {
      match question {
        :quit | :quit_unlogged => ui.quit()
        :new_sequence => app.start_new_sequence(now)
      }
    }

    true
  })
}

// The tiles are wide enough for their whole names, if they all still fit in `max_rows` rows of
// tiles.
fn tiles_per_row(panel: Panel, remaining: [Size], columns: Size, max_rows: Size) -> ui.GridColumns {
  most = min(columns / (tile_view.min_width + 1), panel.tiles.size)
  name_width = remaining.map(position => tui.display_width(panel.tiles[position].name)).max() else 0

  // The grid keeps a column for its scroll bar.
  widened = min(most, (columns - 1) / (name_width + tile_view.margins))
  (if widened * max_rows >= remaining.size { widened } else { most }).clamp(1, 1 << 16)
}

// `selected` is an index in `remaining`. Returns where it is after any key or click, and the
// positions of the tiles that are in view.
fn tile_grid(
  panel: Panel,
  remaining: [Size],
  selected: Size,
  sequence: Sequence,
  columns: Size,
  rows: Size,
  now: Now,
) -> (Size, List<Size>) {
  max_rows = max((rows - min_rows_below) / tile_rows, 1)
  per_row = tiles_per_row(panel, remaining, columns, max_rows)
  rows_of_tiles = min(remaining.size.ceil_div(per_row), max_rows)
  height: ui.Length = :fixed(rows_of_tiles * tile_rows)
  is_flash_on = ui.elapsed() / flash_time % 2 == 0
  chosen = ui.grid("tiles", remaining.size, selected, per_row, gap: 0, height: height, place => {
    position = remaining[place]
    tile = panel.tiles[position]
    look = Look { mark: mark_of(sequence, position), is_selected: place == selected, is_flash_on }

    ui.canvas(height: :fixed(tile_rows), (edit frame) => {
      tile_view.draw(edit frame, tile, panel.sensor_of(tile), look, now)
    })
  })

  (first_row, end_row) = ui.visible_items("tiles")
  (
    chosen,
    copy remaining[
      min(first_row * per_row, remaining.size)..min(end_row * per_row, remaining.size)
    ],
  )
}

// The mark stays for as long as any alarm of the sequence is visible.
fn mark_of(sequence: Sequence, tile: Size) -> Mark {
  first_tiles = sequence.first_tiles()
  if not first_tiles.has(tile) or sequence.is_over() { return :unmarked }
  if first_tiles.size > 1 { :tied } else { :first }
}

fn selected_rule(app: App, columns: Size) {
  tile = app.panel.tiles[app.selected]
  spec = app.panel.sensor_of(tile).spec
  rule = wording.rule(tile.latch.limit, spec.unit)
  text = names.in_line(" ", tile.name, ": {rule}, stale after {spec.stale_after}", columns)
  ui.label(text, style: Style { dim: true })
}

// These count every tile, including any that are hidden or have scrolled out of sight.
fn totals(app: App, remaining: [Size], now: Now) {
  tiles = app.panel.tiles
  tripped = tiles.count(tile => tile.latch.is_tripped())
  unacknowledged = tiles.count(tile => tile.latch.needs_acknowledging())
  stale = tiles.count(tile => app.panel.sensor_of(tile).is_stale(now))
  ui.row(gap: 2, padding: (1, 0), () => {
    total(tripped, "in alarm", tile_view.alarm_color)
    total(unacknowledged, "unacknowledged", tile_view.passed_color)
    total(stale, "stale", :yellow)
    if app.is_hiding {
      ui.label("{tiles.size - remaining.size} hidden", style: Style { bold: true })
    }

    ui.spacer()
    ui.label(app.zone.format("%-d %b %T %Z", now.date), style: Style { dim: true })
  })
}

fn total(count: Int, what: Str, color: tui.Color) {
  style = if count > 0 { Style { color, bold: true } } else { Style { dim: true } }
  ui.label("{count} {what}", style: style)
}

fn notice(edit app: App) {
  text = app.notice else return
  ui.label(text, style: Style { bold: true })

  // The timer is named after the notice, so a new one gets its full time.
  if ui.after(text, notice_time) { app.notice = none }
}
