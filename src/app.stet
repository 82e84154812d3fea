// The panel, and what the screen has to remember besides.
import zone { Zone }
import ./archive { Archive, Draft, Report }
import ./bookmark { Bookmark }
import ./clocks { Now }
import ./edits
import ./feed { News }
import ./hiding
import ./logbook { Contents, Update }
import ./lookout { Lookout }
import ./panel { Panel }
import ./reading
import ./report
import ./report_file { save_under_new_name, stem_at }
import ./sight { Sight }

pub type App {
  pub panel: Panel,
  pub readonly zone: Zone,
  // A position in the panel. While every tile is hidden, it's where the selection last was.
  pub selected: Size = 0,
  // How many times the selection has moved without a key.
  pub selection_moves: Int = 0,
  // Whether the healthy tiles are hidden. The logbook doesn't keep this.
  pub is_hiding: Bool = false,
  // The answer to the last key, which is shown for a while.
  pub notice: Text? = none,
  pub question: Question? = none,
  // Why the logbook is behind, until it has caught up.
  pub log_trouble: Text? = none,
  pub readonly has_logbook: Bool = false,
  // It goes by the lines that the panel has taken, and not by those that the feed has read.
  bookmark: Bookmark = Bookmark {},
  is_moving_bookmark: Bool = false,
  lookout: Lookout = Lookout.off(),
  // The reports of sequences that have ended, until they've been saved.
  pub readonly waiting_reports: List<Report> = [],
  // Why the first of those is still waiting. A save by `s` doesn't change this.
  pub archive_trouble: Text? = none,
  pub readonly save_folder: Path,
  // Why the last save failed. Unlike a notice, it stays until a save succeeds.
  save_trouble: Text? = none,
  // Why no readings are coming, if that's known.
  feed_trouble: Text? = none,
  damaged: Skipped = Skipped {},
  // These are counted apart, so that a feed with extra sensors can't hide a damaged line.
  unwatched: Skipped = Skipped {},
}

// What the operator is asked before a key that loses something.
pub table Question | prompt: Str {
  quit             | "Quit, though there are alarms on the panel?"
  quit_unlogged    | "Quit, though the logbook is behind?"
  new_sequence     | "Forget this sequence and start a new one?"
}

// A warning is laid out for every frame and saved in every report, and a line may be of any length.
const max_quote_size = 200

type Skipped { count: Int = 0, latest: Text = "" }
  claim @latest.size <= max_quote_size

fn Skipped.add(edit self, latest: Str) {
  @count += 1
  @latest = latest.first_bytes(max_quote_size)
}

pub fn App.new(take panel: Panel, take zone: Zone, take save_folder: Path) -> App {
  App { panel, zone, save_folder }
}

// Returns all that a restart needs. The logbook has to be given every update, in order.
pub fn App.take_update(edit self, now: Now) -> Update {
  skipped = @panel.take_unchanged()
  panel = @panel.saved(now, skipped)
  archive = Archive { waiting: @waiting_reports, saved_until: @lookout.saved_until }
  Update { contents: Contents { panel, bookmark: @bookmark, archive }, skipped }
}

// Carries on from an earlier run, whose tiles may have been different.
pub fn App.resume(edit self, contents: Contents, now: Now) {
  (@has_logbook, @bookmark) = (true, contents.bookmark)
  @waiting_reports = contents.archive.waiting
  @lookout = Lookout.new(contents.archive.saved_until)

  before = Panel.restored(contents.panel, now)
  @panel = Panel.restored(edits.carry_over(contents.panel, @panel.layout()), now)
  @lookout.compare(before.tiles, @panel.tiles, before.sensors, now)
  @queue_reports()
}

// Gives each sequence that has ended a report, with the warnings as they are now.
fn App.queue_reports(edit self) {
  for panel in take @lookout.take_ended() {
    stem = stem_at(@zone, panel.date)
    draft = Draft { panel, warnings: @feed_warnings() }
    @waiting_reports.push(Report { stem, draft: Frozen.of(draft) })
  }
}

pub fn App.advance(edit self, now: Now) { @pass_time(now, (edit panel) => panel.advance(now)) }

fn App.pass_time(edit self, now: Now, change: fn(edit Panel)) {
  @lookout.watch_raising(edit @panel, now, change)
  @queue_reports()
}

pub fn App.receive(edit self, news: News, now: Now) {
  match news {
    :lines(lines, arrived) => {
      for line in lines.split('\n') { @read_line(line, now, arrived) }
      if @is_moving_bookmark { @bookmark.add(lines) }
    }
    :reading_from(place) => (@bookmark, @is_moving_bookmark) = (place, @has_logbook)
    :caught_up(time) => @pass_time(now, (edit panel) => panel.catch_up(time))
    :cut_off => @damaged.add("it was cut off")
    :ended => @feed_trouble = "The input has ended"
    :failed(reason) => @feed_trouble = "Can't read {reason}"
    :resumed => @feed_trouble = none
  }
}

fn App.read_line(edit self, line: [u8], now: Now, arrived: MonotonicTime) {
  parsed = reading.parse(line) catch problem {
    return @damaged.add("{problem.message}: {line.utf8_lossy().trim()}")
  }

  found = parsed else return
  match @panel.read(found, now, arrived, edit @lookout) {
    :taken => if @lookout.has_ended() { @queue_reports() }
    :no_such_sensor => @unwatched.add(found.sensor)
    :refused(reason) => @damaged.add("it's dated {reason.words}: {line.utf8_lossy().trim()}")
  }
}

// Returns a line for each reason that the panel may be missing something.
fn App.feed_warnings(self) -> List<Text> {
  var warnings = List<Text>()
  if @feed_trouble is some(trouble) { warnings.push(trouble) }
  if @damaged.count > 0 {
    warnings.push("Skipped {@damaged.count.with_noun("line", "lines")}. Latest: {@damaged.latest}")
  }

  if @unwatched.count > 0 {
    count = @unwatched.count.with_noun("reading", "readings")
    warnings.push("No tile for {count}. Latest sensor: {@unwatched.latest}")
  }

  warnings
}

pub fn App.warnings(self) -> List<Text> {
  var warnings = List<Text>()
  if @log_trouble is some(trouble) { warnings.push("NOT LOGGED: {trouble}") }
  if @archive_trouble is some(trouble) { warnings.push("NOT SAVED: {trouble}") }
  if @save_trouble is some(trouble) { warnings.push(trouble) }
  warnings + @feed_warnings()
}

// Returns the positions of the tiles that aren't hidden, even if they've scrolled out of sight.
pub fn App.remaining_tiles(self, now: Now) -> List<Size> {
  // No tile is hidden that has an alarm, is stale or is beyond its limit, and nor is any while
  // hiding is off.
  claim every position, tile in @panel.tiles {
    result.has(position) == (not @is_hiding or hiding.needs_a_look(@panel, tile, now))
  }

  if @is_hiding { return hiding.remaining_tiles(@panel, now) }
  List.filled_by(@panel.tiles.size, position => position)
}

// Returns none if every tile is hidden.
pub fn App.selected_tile(self, now: Now) -> Size? {
  // The selection stays on its tile for as long as that isn't hidden.
  claim if @remaining_tiles(now).has(@selected) { result == @selected }

  remaining = @remaining_tiles(now)
  remaining[try hiding.place_of_selection(remaining, @selected)]
}

// `seen` is what the screen had shown when the key was pressed.
pub fn App.acknowledge_selected(edit self, seen: Sight, now: Now) {
  // It acknowledges the selected tile and no other. It does nothing if that one is hidden, or if
  // the key can't have been meant for it.
  claim every position, tile in old @panel.tiles {
    after = @panel.tiles[position].latch
    if position != old @selected {
      after.shows_the_same_as(tile.latch)
    } else if (old @is_hiding and not hiding.needs_a_look(old @panel, tile, now))
        or seen.selection_moves != old @selection_moves {
      identical(self, old self)
    } else {
      drawn = seen.drawn.of_tile(position)
      after.needs_acknowledging() == not tile.latch.is_all_among(drawn)
        and after.spares_all_but(drawn, tile.latch)
    }
  }

  if @remaining_tiles(now).has(@selected) and seen.selection_moves == @selection_moves {
    @panel.acknowledge(@selected, seen.drawn, now.date)
  }
}

pub fn App.start_new_sequence(edit self, now: Now) {
  claim report.text never called

  if not @panel.needs_acknowledging() { @lookout.end_sequence(@panel, now) }
  @queue_reports()
  @notice = if @panel.start_new_sequence() {
    "Started a new sequence"
  } else {
    "Acknowledge every alarm first"
  }
}

pub fn App.save(edit self, now: Now) {
  text = report.text(@panel, @feed_warnings(), @zone, now)
  path = save_under_new_name(@save_folder, stem_at(@zone, now.date), text) catch e {
    @notice = none
    @save_trouble = "NOT SAVED: {e}"
    return
  }

  @notice = "Saved {path.display()}"
  @save_trouble = none
}

// The first of the waiting reports has been saved as this file.
pub fn App.note_save(edit self, path: Path) {
  _ = @waiting_reports.remove(0)
  (@notice, @archive_trouble) = ("Saved {path.display()}", none)
}
