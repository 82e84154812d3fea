// first-fault PANEL [READINGS] [--save-to FOLDER] [--logbook FOLDER]
//
// Follows sensor readings on a panel of latching tiles, and remembers which limit was crossed
// first.
import cli
import io
import screen_io { ScreenIo }
import system
import tasks
import terminal
import zone
import extra/term_ui as ui
import ./app { App }
import ./bookmark { Bookmark }
import ./clocks { Now }
import ./edits
import ./feed { Inbox }
import ./journal { Damaged, InUse }
import ./keyboard { FrameLog, Frames, Watcher }
import ./layout { Layout }
import ./logbook { Logbook }
import ./panel { Panel }
import ./scribe { Link, ReportOutcomes, Reports, UpdateOutcomes, Updates }
import ./view

// Apart from its logbook, the panel never changes or removes a file. It only adds new ones.
claim never uses files except [
  files.read,
  io.save_new,
  io.make_folders,
  io.sync,
  io.Folder.open_to_edit,
  io.Folder.lock,
  io.Folder.open_to_write,
  io.Folder.create_new,
  io.Folder.remove,
  io.Folder.rename,
  io.File.add,
  io.File.write_at,
  io.File.write_at_yielding,
  io.File.sync,
  io.File.close,
]

// The journal changes and removes only its own two files.
claim before io.Folder.open_to_write(_, name) { name == journal.file_name }
claim before io.Folder.create_new(_, name, _) { name == journal.draft_name }
claim before io.Folder.remove(_, name) { name == journal.draft_name }

claim before io.Folder.rename(_, from, to) {
  from == journal.draft_name and to == journal.file_name
}

// Shows latching alarm tiles, and marks the limit that was crossed first.
data Options {
  panel: cli.File,  // a CSV file of tiles: tile,sensor,unit,trips,limit,recovery,delay,stale
  readings: cli.FileOrDash?,  // a file of time,sensor,value lines to follow, or else standard input
  save_to: cli.File?,  // the folder for saved sequences, or else the current one
  logbook: cli.File?,  // a folder in which to keep the panel's state, so that a restart carries on
}

Options is cli.Cli {
  panel as "PANEL",
  readings as "READINGS",
  save_to as "--save-to FOLDER",
  logbook as "--logbook FOLDER"
}

// How long the program has to finish after a signal such as SIGTERM.
const time_to_stop = 5s

// How often new readings are taken in and the screen is drawn.
const tick = 100ms

type Failure { message: LogLine }

fn load_panel(file: cli.File) -> Panel {
  text = io.read_text(file.path()) catch e { fail Failure { message: "can't read {e}" } }
  layout = Layout.parse(text) catch e {
    fail Failure { message: "{file}: {system.unquoted_line(e.message)}" }
  }

  Panel.new(layout)
}

// A mistake here is better found now than when there's something to save.
fn save_folder(options: Options) -> Path {
  folder = options.save_to?.path() else return "."
  io.make_folders(folder) catch e { fail Failure { message: "can't save to {e}" } }
  folder
}

fn read_clocks() -> Now { Now { date: Clock.now(), monotonic: Clock.monotonic() } }

fn open_logbook(folder: cli.File, layout: Layout) -> Logbook {
  var logbook = Logbook.open(folder.path()) catch e {
    fail Failure {
      message: match e {
        io.Error(error) => "can't open the logbook: {error}"
        Damaged(_) => "the logbook {folder} is damaged"
        InUse(_) => "the logbook {folder} is in use by another panel"
      },
    }
  }

  missing = edits.missing_tiles(Panel.restored(logbook.contents.panel, read_clocks()), layout)
  if not missing.is_empty() {
    names = system.unquoted_line(missing.join(", "))
    advice: LogLine = "put it back, acknowledge and press n"
    fail Failure { message: "a tile that's gone has an alarm in the sequence: {names}; {advice}" }
  }

  // This shows that it can be written, and changes nothing that it says.
  logbook.rewrite() catch e {
    fail Failure {
      message: match e {
        io.Error(error) => "can't write the logbook: {error}"
        InUse(_) => "the logbook {folder} is in use by another panel"
      },
    }
  }

  logbook
}

// Takes over the terminal and runs the panel, while any logbook is written beside it.
fn run_on_screen(edit app: App, edit logbook: Logbook?, follow: concurrent fn()) -> ui.Ending {
  (ending, received) = terminal.full_screen(time_to_stop, screen => with ScreenIo = screen.io() {
    edit kept = logbook else return run_with_feed(edit app, follow, (edit _app, _now) => {})
    var link = Link.new()
    (folder, local_zone) = (copy app.save_folder, copy app.zone)
    tasks.cancel_when_with(
      edit kept,
      () => {
        ending = run_with_feed(edit app, follow, (edit ticked, now) => link.tick(edit ticked, now))
        link.finish(edit app, read_clocks())
        ending
      },
      (edit written) => scribe.work(edit written, folder, local_zone),
    )
  }) catch e {
    fail Failure { message: "can't use the terminal: {e}" }
  }

  if app.log_trouble is some(trouble) { io.print_error("first-fault: NOT LOGGED: {trouble}") }

  // If a signal stopped the program, it exits by that signal once main has returned.
  if received is some(signal) { Signals.exit_with_signal(signal) }
  ending
}

// Runs the view, while `follow` reads the feed beside it.
fn run_with_feed(
  edit app: App,
  follow: concurrent fn(),
  after_tick: fn(edit App, Now),
) -> ui.Ending {
  ending = tasks.cancel_when(
    () => {
      reason = run_view(edit app, after_tick)
      take_last_news(edit app)
      reason
    },
    () => {
      follow()

      // The alarms have to stay on the screen after the input has ended.
      feed.report_silence()
    },
  )

  take_last_news(edit app)
  ending
}

// Once the screen has gone, only a logbook has any use for what the feed had read.
fn take_last_news(edit app: App) {
  for news in feed.take_news() {
    if app.has_logbook { app.receive(news, read_clocks()) }
  }
}

// `ui.run` would copy all of the recorded readings at each tick.
fn run_view(edit app: App, after_tick: fn(edit App, Now)) -> ui.Ending {
  with Frames = FrameLog.new(), ScreenIo = Watcher {} {
    ui.run_without_undo(
      ui.Options { theme: view.theme },
      (edit provider) => with ui.View = edit provider {
        now = read_clocks()
        if ui.every("tick", tick) {
          view.take_in(edit app, feed.take_news(), now)
          after_tick(edit app, now)
        }

        Frames.compose(view.show(edit app, Frames.seen().value, now))
      },
    )
  }
}

fn run(options: Options) -> ui.Ending {
  local_zone = zone.local(system.time_zone()) catch e {
    fail Failure { message: system.unquoted_line("{e}") }
  }

  var app = App.new(load_panel(options.panel), local_zone, save_folder(options))
  if options.readings?.path() is some(path) {
    feed.check_file(path) catch e { fail Failure { message: "can't read {e}" } }
  } else if Terminal.is_terminal(:input) {
    fail Failure { message: "name a file of readings, or pipe them in" }
  }

  var logbook = options.logbook.map(folder => open_logbook(folder, app.panel.layout()))
  if logbook is some(opened) { app.resume(opened.contents, read_clocks()) }

  with Inbox = feed.new_inbox(),
      Updates = scribe.new_updates(),
      UpdateOutcomes = scribe.new_update_outcomes(),
      Reports = scribe.new_reports(),
      ReportOutcomes = scribe.new_report_outcomes() {
    if options.readings?.path() is some(path) {
      bookmark = logbook?.contents.bookmark else Bookmark {}
      return run_on_screen(edit app, edit logbook, () => feed.follow_file(path, bookmark))
    }

    piped = terminal.take_over_input() catch e {
      fail Failure { message: "can't use the terminal: {e}" }
    }

    run_on_screen(edit app, edit logbook, () => with Stdin = piped { feed.follow_stdin() })
  }
}

fn main() -> u8 {
  options = cli.read<Options>("first-fault") catch e { return cli.report(e) }
  ending = run(options) catch failure { return io.report(1, "first-fault: {failure.message}") }
  match ending {
    :quit => 0
    :interrupted => 130  // as a shell reports Ctrl-C
  }
}
