// Writes the logbook, and saves the sequences that have ended. Each has a task of its own, so that
// neither a slow disk nor a long sequence holds up a tile or a key.
import cores
import io
import queue
import tasks
import zone { Zone }
import ./app { App, save_under_new_name }
import ./archive { Report }
import ./clocks { Now }
import ./journal { InUse }
import ./logbook { Logbook, Update }

// A kill may lose this much.
const max_lag = 2s

// It's written even if nothing has happened, so that trouble shows before there's an alarm to lose.
const write_interval = 500ms

// After a failure all of the logbook is written afresh, which is too much to try that often.
const retry_interval = 2s

const too_slow = "the disk is too slow"

data Outcome { trouble: Text? = none }

type Save = saved(Path) | failed(Text)

// A job is an update to write. The next isn't sent until the last one's outcome has been taken.
pub shared port Jobs = queue.Queue<Update> { handle }
pub shared port Outcomes = queue.Queue<Outcome> { handle }

// Reports go one at a time too, and one that fails is sent again until it has been saved.
pub shared port Unsaved = queue.Queue<Report> { handle }
pub shared port Saves = queue.Queue<Save> { handle }

pub fn new_jobs() -> queue.Queue<Update> { queue.Queue<Update>.new(1) }
pub fn new_outcomes() -> queue.Queue<Outcome> { queue.Queue<Outcome>.new(1) }
pub fn new_reports() -> queue.Queue<Report> { queue.Queue<Report>.new(1) }
pub fn new_saves() -> queue.Queue<Save> { queue.Queue<Save>.new(1) }

fn jobs(take request: queue.Request<Update>) -> queue.Response<Update> { Jobs.handle(request) }

fn outcomes(take request: queue.Request<Outcome>) -> queue.Response<Outcome> {
  Outcomes.handle(request)
}

fn reports(take request: queue.Request<Report>) -> queue.Response<Report> {
  Unsaved.handle(request)
}

fn saves(take request: queue.Request<Save>) -> queue.Response<Save> { Saves.handle(request) }

// Works until `Link.finish` has had its last job done, even if a signal has come.
pub fn work(edit logbook: Logbook, save_folder: Path, local: Zone) {
  _ = tasks.all(
    () => as_cleanup(() => write_updates(edit logbook)),
    () => as_cleanup(() => save_reports(save_folder, local)),
  )
}

fn write_updates(edit logbook: Logbook) {
  while queue.pop(jobs) is :ok(update) { _ = queue.put(outcomes, do_job(edit logbook, update)) }
}

fn do_job(edit logbook: Logbook, take update: Update) -> Outcome {
  logbook.write(update) catch e {
    return Outcome {
      trouble: match e {
        io.Error(error) => describe(error)
        InUse(_) => "another panel is using the logbook"
      },
    }
  }

  Outcome {}
}

fn save_reports(folder: Path, local: Zone) {
  // It's kept until it has been saved, so that it's written out only once.
  var unsaved: Frozen<Text>? = none
  while queue.pop(reports) is :ok(report) {
    text = unsaved.take() else cores.compute(() => Frozen.of(report.written_out(local))) else return
    outcome = save(folder, report.stem, text.value)
    if outcome is :failed(_) { unsaved = text }
    _ = queue.put(saves, outcome)
  }
}

fn save(folder: Path, stem: Str, text: Str) -> Save {
  path = cores.without_blocking(
    () => save_under_new_name(folder, stem, text, may_be_there: true)
  ) catch e {
    return :failed(match e {
      io.Error(error) => describe(error)
      cores.Interrupted(_) => too_slow
    })
  }

  :saved(path)
}

// The path comes last, since a long line is cut off.
fn describe(error: io.Error) -> Text { "{error.reason}: {error.path}" }

// The screen's end of the work. `sent_at` is none while there's no job under way.
pub type Link {
  sent_at: MonotonicTime? = none,
  due_at: MonotonicTime = MonotonicTime.distant_past(),
  is_saving: Bool = false,
  save_due_at: MonotonicTime = MonotonicTime.distant_past(),
}

pub fn Link.new() -> Link { Link {} }

pub fn Link.tick(edit self, edit app: App, now: Now) {
  if @sent_at is some(sent_at) {
    is_behind = now.monotonic - sent_at > max_lag - write_interval
    if queue.try_pop(outcomes) is :ok(outcome) { @take_outcome(edit app, outcome, now) }
    if is_behind and app.log_trouble is none { app.log_trouble = too_slow }
  }

  if queue.try_pop(saves) is :ok(outcome) { @take_save(edit app, outcome, now) }
  if now.monotonic >= @save_due_at { @send_report(app) }
  if @sent_at is none and now.monotonic >= @due_at { @send(edit app, now) }
}

// Has the panel's last state written and its reports saved, and waits for that. The logbook comes
// first, since it keeps any report that there's no time for.
pub fn Link.finish(edit self, edit app: App, now: Now) {
  as_cleanup(() => {
    @write_now(edit app, now)
    waiting = app.waiting_reports.size
    @send_report(app)
    while @is_saving and queue.pop(saves) is :ok(outcome) {
      @take_save(edit app, outcome, now)
      if outcome is :saved(_) { @send_report(app) }
    }

    if app.waiting_reports.size < waiting { @write_now(edit app, now) }
  })

  queue.close(jobs)
  queue.close(reports)
}

fn Link.write_now(edit self, edit app: App, now: Now) {
  @wait(edit app, now)
  if @sent_at is none { @send(edit app, now) }
  @wait(edit app, now)
}

fn Link.wait(edit self, edit app: App, now: Now) {
  if @sent_at is none { return }
  if queue.pop(outcomes) is :ok(outcome) {
    @take_outcome(edit app, outcome, now)
  } else {
    app.log_trouble = too_slow
  }
}

fn Link.send(edit self, edit app: App, now: Now) {
  if not queue.try_put(jobs, app.take_update(now)) { panic("there's one job at a time") }
  @sent_at = now.monotonic
  @due_at = now.monotonic + write_interval
}

fn Link.take_outcome(edit self, edit app: App, outcome: Outcome, now: Now) {
  @sent_at = none
  app.log_trouble = outcome.trouble
  if outcome.trouble is not none { @due_at = now.monotonic + retry_interval }
}

fn Link.send_report(edit self, app: App) {
  if @is_saving { return }
  report = app.waiting_reports.first() else return
  if not queue.try_put(reports, report) { panic("there's one report at a time") }
  @is_saving = true
}

// A report leaves the logbook only once it has been saved, so a kill can't lose it.
fn Link.take_save(edit self, edit app: App, outcome: Save, now: Now) {
  @is_saving = false
  match outcome {
    :saved(path) => app.note_save(path)
    :failed(trouble) => {
      app.archive_trouble = trouble
      @save_due_at = now.monotonic + write_interval
    }
  }
}
