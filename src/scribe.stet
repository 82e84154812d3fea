// Writes the logbook, and saves the sequences that have ended. Each has a task of its own, so that
// neither a slow disk nor a long sequence holds up a tile or a key.
import cores
import io
import queue
import tasks
import zone { Zone }
import ./app { App }
import ./archive { Report }
import ./clocks { Now }
import ./journal { InUse }
import ./logbook { Logbook, Update }
import ./report_file { save_under_new_name }

// A kill may lose this much.
const max_lag = 2s

// It's written even if nothing has happened, so that trouble shows before there's an alarm to lose.
const write_interval = 500ms

// After a failure all of the logbook is written afresh, which is too much to try that often.
const retry_interval = 2s

const too_slow = "the disk is too slow"

data UpdateOutcome { trouble: Text? = none }

type ReportOutcome = saved(Path) | failed(Text)

// The next update isn't sent until the last one's outcome has been taken.
pub shared port Updates = queue.Queue<Update> { handle }
pub shared port UpdateOutcomes = queue.Queue<UpdateOutcome> { handle }

// Reports go one at a time too, and one that fails is sent again until it has been saved.
pub shared port Reports = queue.Queue<Report> { handle }
pub shared port ReportOutcomes = queue.Queue<ReportOutcome> { handle }

pub fn new_updates() -> queue.Queue<Update> { queue.Queue<Update>.new(1) }
pub fn new_update_outcomes() -> queue.Queue<UpdateOutcome> { queue.Queue<UpdateOutcome>.new(1) }
pub fn new_reports() -> queue.Queue<Report> { queue.Queue<Report>.new(1) }
pub fn new_report_outcomes() -> queue.Queue<ReportOutcome> { queue.Queue<ReportOutcome>.new(1) }

fn updates(take request: queue.Request<Update>) -> queue.Response<Update> {
  Updates.handle(request)
}

fn update_outcomes(take request: queue.Request<UpdateOutcome>) -> queue.Response<UpdateOutcome> {
  UpdateOutcomes.handle(request)
}

fn reports(take request: queue.Request<Report>) -> queue.Response<Report> {
  Reports.handle(request)
}

fn report_outcomes(take request: queue.Request<ReportOutcome>) -> queue.Response<ReportOutcome> {
  ReportOutcomes.handle(request)
}

// Works until `Link.finish` has had the last update written and the last report saved, even if a
// signal has come.
pub fn work(edit logbook: Logbook, save_folder: Path, local: Zone) {
  _ = tasks.all(
    () => as_cleanup(() => write_updates(edit logbook)),
    () => as_cleanup(() => save_reports(save_folder, local)),
  )
}

fn write_updates(edit logbook: Logbook) {
  while queue.pop(updates) is :ok(update) {
    _ = queue.put(update_outcomes, write_update(edit logbook, update))
  }
}

fn write_update(edit logbook: Logbook, take update: Update) -> UpdateOutcome {
  logbook.write(update) catch e {
    return UpdateOutcome {
      trouble: match e {
        io.Error(error) => describe(error)
        InUse(_) => "another panel is using the logbook"
      },
    }
  }

  UpdateOutcome {}
}

fn save_reports(folder: Path, local: Zone) {
  // It's kept until it has been saved, so that it's written out only once.
  var unsaved: Frozen<Text>? = none
  while queue.pop(reports) is :ok(report) {
    text = unsaved.take() else cores.compute(() => Frozen.of(report.written_out(local))) else return
    outcome = save_report(folder, report.stem, text.value)
    if outcome is :failed(_) { unsaved = text }
    _ = queue.put(report_outcomes, outcome)
  }
}

fn save_report(folder: Path, stem: Str, text: Str) -> ReportOutcome {
  path = cores.without_blocking(
    () => save_under_new_name(folder, stem, text, may_be_there: true)
  ) catch e {
    return :failed(match e {
      io.Error(error) => describe(error)
      cores.Interrupted(_) => too_slow
    })
  }

  :saved(path)
}

// The path comes last, since a long line is cut off.
fn describe(error: io.Error) -> Text { "{error.reason}: {error.path}" }

// The screen's end of both jobs. `update_sent_at` is none while no update is being written.
pub type Link {
  update_sent_at: MonotonicTime? = none,
  update_due_at: MonotonicTime = MonotonicTime.distant_past(),
  is_saving_report: Bool = false,
  report_due_at: MonotonicTime = MonotonicTime.distant_past(),
}

pub fn Link.new() -> Link { Link {} }

pub fn Link.tick(edit self, edit app: App, now: Now) {
  if @update_sent_at is some(sent_at) {
    is_behind = now.monotonic - sent_at > max_lag - write_interval
    if queue.try_pop(update_outcomes) is :ok(outcome) {
      @take_update_outcome(edit app, outcome, now)
    }

    if is_behind and app.log_trouble is none { app.log_trouble = too_slow }
  }

  if queue.try_pop(report_outcomes) is :ok(outcome) { @take_report_outcome(edit app, outcome, now) }
  if now.monotonic >= @report_due_at { @send_report(app) }
  if @update_sent_at is none and now.monotonic >= @update_due_at { @send_update(edit app, now) }
}

// Has the panel's last state written and its reports saved, and waits for that. The logbook comes
// first, since it keeps any report that there's no time for.
pub fn Link.finish(edit self, edit app: App, now: Now) {
  as_cleanup(() => {
    @write_update_now(edit app, now)
    waiting = app.waiting_reports.size
    @send_report(app)
    while @is_saving_report and queue.pop(report_outcomes) is :ok(outcome) {
      @take_report_outcome(edit app, outcome, now)
      if outcome is :saved(_) { @send_report(app) }
    }

    if app.waiting_reports.size < waiting { @write_update_now(edit app, now) }
  })

  queue.close(updates)
  queue.close(reports)
}

fn Link.write_update_now(edit self, edit app: App, now: Now) {
  @wait_for_update(edit app, now)
  if @update_sent_at is none { @send_update(edit app, now) }
  @wait_for_update(edit app, now)
}

fn Link.wait_for_update(edit self, edit app: App, now: Now) {
  if @update_sent_at is none { return }
  if queue.pop(update_outcomes) is :ok(outcome) {
    @take_update_outcome(edit app, outcome, now)
  } else {
    app.log_trouble = too_slow
  }
}

fn Link.send_update(edit self, edit app: App, now: Now) {
  if not queue.try_put(updates, app.take_update(now)) { panic("there's one update at a time") }
  @update_sent_at = now.monotonic
  @update_due_at = now.monotonic + write_interval
}

fn Link.take_update_outcome(edit self, edit app: App, outcome: UpdateOutcome, now: Now) {
  @update_sent_at = none
  app.log_trouble = outcome.trouble
  if outcome.trouble is not none { @update_due_at = now.monotonic + retry_interval }
}

fn Link.send_report(edit self, app: App) {
  if @is_saving_report { return }
  report = app.waiting_reports.first() else return
  if not queue.try_put(reports, report) { panic("there's one report at a time") }
  @is_saving_report = true
}

// A report leaves the logbook only once it has been saved, so a kill can't lose it.
fn Link.take_report_outcome(edit self, edit app: App, outcome: ReportOutcome, now: Now) {
  @is_saving_report = false
  match outcome {
    :saved(path) => app.note_save(path)
    :failed(trouble) => {
      app.archive_trouble = trouble
      @report_due_at = now.monotonic + write_interval
    }
  }
}
