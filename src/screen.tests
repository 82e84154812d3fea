// Runs the view in a Session, with no terminal, and reads what it draws.
import zone { Zone }
import extra/term_ui as ui
import extra/tui
import ./app { App }
import ./console { flame_words, level_words, tile_words, words_of }
import ./feed { News }
import ./helpers { clocks_at, drum_rows, large_rows, layout_of, monotonic, second, small_layout }
import ./layout { Layout }
import ./panel { Panel }
import ./sight { Picture, Sight }
import ./tile_view
import ./view

pub data Screen {
  app: App,
  session: ui.Session,
  now: Int = 0,
  seen: Sight = Sight {},
  in_view: List<Size> = [],
}

pub fn Screen.new(size: (Int, Int) = (80, 24), layout: Layout = small_layout()) -> Screen {
  Screen {
    app: App.new(Panel.new(layout), Zone.new_utc(), "."),
    session: ui.Session.new(size, view.theme),
  }
}

// A panel of `drum_rows` on which nothing has been read.
pub fn Screen.of_drum() -> Screen { Screen.new(layout: layout_of(drum_rows())) }

// Both sensors have been within their limits on each second before the 40th.
pub fn Screen.of_healthy_drum() -> Screen {
  var screen = Screen.of_drum()
  for at in 0..40 { screen.give(at, ["drum_level,50", "flame,1"]) }
  screen
}

// Each tile has its own sensor, which is named after its position, and trips above 1.
pub fn Screen.of_names(names: [Text], size: (Int, Int)) -> Screen {
  Screen.new(size, layout_of(List.filled_by(names.size, i => "{names[i]},{i},,above,1,1,0s,60s")))
}

// The two with long names are tied for first.
pub fn Screen.of_twelve(size: (Int, Int)) -> Screen {
  long: List<Text> = ["Boiler 1 drum level low", "Boiler 1 drum level high"]
  var screen = Screen.of_names(long + List.filled_by(10, number => "Pump {number}"), size)
  screen.give(0, ["0,2", "1,2"])
  for number in 0..10 { expect screen.shows("Pump {number}") }
  screen
}

pub type TileNumber = Int where 1 <= it <= 48

// T1 to T48 watch s1 to s48, which have all just read 50.
pub fn Screen.of_48() -> Screen {
  var screen = Screen.new(layout: layout_of(large_rows(t40_delay: 10s)))
  for number in 1..=48 { screen.give(0, ["s{number},50"]) }
  _ = screen.render()
  screen
}

// Gives the panel readings such as "flame,0", which are measured and received at this second.
pub fn Screen.give(edit self, at: Int, readings: [Str]) {
  @now = at
  for reading in readings {
    @app.receive(:lines(concat(["{second(at)},{reading}\n"]), monotonic(at)), clocks_at(at))
  }
}

// Gives the panel whole lines at this second, and lets it judge what's due by then.
pub fn Screen.send(edit self, at: Int, lines: [Str]) {
  @now = at
  for line in lines {
    @app.receive(:lines(concat([line, "\n"]), monotonic(at)), clocks_at(at))
  }

  @app.receive(:caught_up(monotonic(at)), clocks_at(at))
  @app.panel.advance(clocks_at(at))
}

// A tick takes in this reading while these keys are waiting.
pub fn Screen.tick(edit self, reading: Str, keys: Str) {
  _ = @render()
  @now += 1
  batch: List<News> = [:lines(concat(["{second(@now)},{reading}\n"]), monotonic(@now))]
  view.take_in(edit @app, batch, clocks_at(@now))
  @type_ahead(keys)
}

pub fn Screen.press(edit self, keys: Str) {
  _ = @render()
  @type_ahead(keys)
}

// These keys were pressed before the screen showed anything that has happened since its last frame.
pub fn Screen.type_ahead(edit self, keys: Str) {
  @session.send_keys(keys)
  _ = @render()
}

pub fn Screen.render(edit self) -> tui.Frame {
  var picture = Picture {}
  frame = @session.render((edit provider) => with ui.View = edit provider {
    picture = view.show(edit @app, @seen, clocks_at(@now))
  })

  (@seen, @in_view) = (@seen.after(picture), picture.tiles)
  frame
}

pub fn Screen.shows(edit self, text: Str) -> Bool { @render().text().contains(text) }

// Returns the lines of the screen, with single spaces between their words.
pub fn Screen.lines(edit self) -> List<Text> {
  @render().text().lines().map(line => words_of(line))
}

pub fn Screen.tile(edit self, place: Int, width: Int = 20) -> Text {
  tile_words(@render().text(), place, width)
}

pub fn Screen.level(edit self) -> Text { level_words(@render().text()) }
pub fn Screen.flame(edit self) -> Text { flame_words(@render().text()) }

// Returns the color of the tile with this name in each half of a flash, or none while it's unlit.
pub fn Screen.lights(edit self, name: Str) -> List<tui.Color?> {
  List.filled_by(2, _ => {
    // The banner, at the top, may have the name too.
    runs = @render().runs()[1..].flat_map(row => copy row)
    @session.advance(500ms)
    style = (runs.first_where(run => run.text.trim() == name) else panic("no such tile")).style
    if style.reverse { some(style.color) } else { none }
  })
}

// Returns the rows of the list, on a screen with one row of tiles.
pub fn Screen.listed(edit self) -> List<Text> {
  @lines()[8..].filter(line => line.contains(".000 "))
}

// Returns the names of the tiles on the screen, with a `>` before the selected one.
pub fn Screen.names(edit self) -> Text {
  lines = @lines()
  heading = lines.find_where(line => line.starts_with("# Crossed")) else panic("it's there")
  names = lines[2..heading - 1].chunks(tile_view.height + 1).map(rows => rows[0].trim_suffix(" ┃"))
  names.join(" ").replace("▐ ", ">")
}

// This leaves out the four words of the date.
pub fn Screen.totals(edit self) -> Text {
  words = @lines()[1].words().list().map(word => Text(word))
  words[..words.size - 4].join(" ")
}
