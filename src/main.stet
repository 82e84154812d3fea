// first-fault PANEL [READINGS] [--save-to FOLDER]
//
// Follows sensor readings on a panel of latching tiles, and remembers which limit was crossed
// first.
import cli
import io
import screen_io { ScreenIo }
import system
import tasks
import terminal
import zone
import extra/term_ui as ui
import ./app { App }
import ./clocks { Now }
import ./feed { Inbox }
import ./layout { Layout }
import ./panel { Panel }
import ./view

// The panel never changes or removes a file. It only adds new ones, in the folder for saves.
claim never uses files except [files.read, io.save_new, io.make_folders]

// Shows latching alarm tiles, and marks the limit that was crossed first.
data Options {
  panel: cli.File,  // a CSV file of tiles: tile,sensor,unit,trips,limit,recovery,delay,stale
  readings: cli.FileOrDash?,  // a file of time,sensor,value lines to follow, or else standard input
  save_to: cli.File?,  // the folder for saved sequences, or else the current one
}

Options is cli.Cli {
  panel as "PANEL", readings as "READINGS", save_to as "--save-to FOLDER"
}

// How long the program has to finish after a signal such as SIGTERM.
const time_to_stop = 5s

// How often new readings are taken in and the screen is drawn.
const tick = 100ms

type Failure { message: LogLine }

fn load_panel(file: cli.File) -> Panel {
  text = io.read_text(file.path()) catch e { fail Failure { message: "can't read {e}" } }
  layout = Layout.parse(text) catch e {
    fail Failure { message: "{file}: {system.unquoted_line(e.message)}" }
  }

  Panel.new(layout)
}

// A mistake here is better found now than when there's something to save.
fn save_folder(options: Options) -> Path {
  folder = options.save_to?.path() else return "."
  io.make_folders(folder) catch e { fail Failure { message: "can't save to {e}" } }
  folder
}

// Takes over the terminal and runs the view, while `follow` reads the feed beside it.
fn run_on_screen(edit app: App, follow: concurrent fn()) -> ui.Ending {
  (ending, received) = terminal.full_screen(time_to_stop, screen => with ScreenIo = screen.io() {
    tasks.cancel_when(
      () => run_view(edit app),
      () => {
        follow()

        // The alarms have to stay on the screen after the input has ended.
        feed.report_silence()
      },
    )
  }) catch e {
    fail Failure { message: "can't use the terminal: {e}" }
  }

  // If a signal stopped the program, it exits by that signal once main has returned.
  if received is some(signal) { Signals.exit_with_signal(signal) }
  ending
}

// `ui.run` would copy all of the recorded readings at each tick.
fn run_view(edit app: App) -> ui.Ending {
  ui.run_without_undo(
    ui.Options { theme: view.theme },
    (edit provider) => with ui.View = edit provider {
      now = Now { date: Clock.now(), monotonic: Clock.monotonic() }
      if ui.every("tick", tick) {
        for news in feed.take_news() { app.receive(news, now) }
        app.panel.advance(now)
      }

      view.show(edit app, now)
    },
  )
}

fn run(options: Options) -> ui.Ending {
  local_zone = zone.local(system.time_zone()) catch e {
    fail Failure { message: system.unquoted_line("{e}") }
  }

  var app = App.new(load_panel(options.panel), local_zone, save_folder(options))
  with Inbox = feed.new_inbox() {
    if options.readings?.path() is some(path) {
      feed.check_file(path) catch e { fail Failure { message: "can't read {e}" } }
      return run_on_screen(edit app, () => feed.follow_file(path))
    }

    if Terminal.is_terminal(:input) {
      fail Failure { message: "name a file of readings, or pipe them in" }
    }

    piped = terminal.take_over_input() catch e {
      fail Failure { message: "can't use the terminal: {e}" }
    }

    run_on_screen(edit app, () => with Stdin = piped { feed.follow_stdin() })
  }
}

fn main() -> u8 {
  options = cli.read<Options>("first-fault") catch e { return cli.report(e) }
  ending = run(options) catch failure { return io.report(1, "first-fault: {failure.message}") }
  match ending {
    :quit => 0
    :interrupted => 130  // as a shell reports Ctrl-C
  }
}
