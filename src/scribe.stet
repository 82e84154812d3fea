// Saves the sequences that have ended and writes the logbook, in a task of its own, so that a slow
// disk holds up no tile or key.
import io
import queue
import ./app { App, save_under_new_name }
import ./clocks { Now }
import ./journal { InUse }
import ./logbook { Logbook, Update }

// A kill may lose this much.
const max_lag = 2s

// It's written even if nothing has happened, so that trouble shows before there's an alarm to lose.
const write_interval = 500ms

// After a failure all of the logbook is written afresh, which is too much to try that often.
const retry_interval = 2s

// `saved` has the files of the first few reports that were waiting.
data Outcome { saved: List<Path> = [], save_trouble: Text? = none, log_trouble: Text? = none }

// A job is an update to write. The next isn't sent until the last one's outcome has been taken.
pub shared port Jobs = queue.Queue<Update> { handle }
pub shared port Outcomes = queue.Queue<Outcome> { handle }

pub fn new_jobs() -> queue.Queue<Update> { queue.Queue<Update>.new(1) }
pub fn new_outcomes() -> queue.Queue<Outcome> { queue.Queue<Outcome>.new(1) }

fn jobs(take request: queue.Request<Update>) -> queue.Response<Update> { Jobs.handle(request) }

fn outcomes(take request: queue.Request<Outcome>) -> queue.Response<Outcome> {
  Outcomes.handle(request)
}

// Does jobs until `Link.finish` has had its last one done, even if a signal has come.
pub fn work(edit logbook: Logbook, save_folder: Path) {
  as_cleanup(
    () => while queue.pop(jobs) is :ok(update) {
      _ = queue.put(outcomes, do_job(edit logbook, save_folder, update))
    }
  )
}

// A report leaves the logbook only once it has been saved, so a kill can't lose it.
fn do_job(edit logbook: Logbook, save_folder: Path, take update: Update) -> Outcome {
  var outcome = Outcome {}
  for report in update.contents.archive.waiting {
    outcome.saved.push(save_under_new_name(save_folder, report, may_be_there: true) catch error {
      outcome.save_trouble = describe(error)
      break
    })
  }

  update.contents.archive.waiting.remove_range(0, outcome.saved.size)
  logbook.write(update) catch e {
    outcome.log_trouble = match e {
      io.Error(error) => describe(error)
      InUse(_) => "another panel is using the logbook"
    }
  }

  outcome
}

// The path comes last, since a long line is cut off.
fn describe(error: io.Error) -> Text { "{error.reason}: {error.path}" }

// The screen's end of the work. `sent_at` is none while there's no job under way.
pub type Link {
  sent_at: MonotonicTime? = none,
  due_at: MonotonicTime = MonotonicTime.distant_past(),
}

pub fn Link.new() -> Link { Link {} }

pub fn Link.tick(edit self, edit app: App, now: Now) {
  if @sent_at is some(sent_at) {
    is_behind = now.monotonic - sent_at > max_lag - write_interval
    if queue.try_pop(outcomes) is :ok(outcome) { @take_outcome(edit app, outcome, now) }
    if is_behind and app.log_trouble is none { app.log_trouble = "the disk is too slow" }
  }

  if @sent_at is none and (now.monotonic >= @due_at or app.has_untried_report()) {
    @send(edit app, now)
  }
}

// Has the panel's last state written, and waits for that.
pub fn Link.finish(edit self, edit app: App, now: Now) {
  as_cleanup(() => {
    @wait(edit app, now)
    if @sent_at is none { @send(edit app, now) }
    @wait(edit app, now)
  })

  queue.close(jobs)
}

fn Link.wait(edit self, edit app: App, now: Now) {
  if @sent_at is none { return }
  if queue.pop(outcomes) is :ok(outcome) {
    @take_outcome(edit app, outcome, now)
  } else {
    app.log_trouble = "the disk is too slow"
  }
}

fn Link.send(edit self, edit app: App, now: Now) {
  if not queue.try_put(jobs, app.take_update(now)) { panic("there's one job at a time") }
  @sent_at = now.monotonic
  @due_at = now.monotonic + write_interval
}

fn Link.take_outcome(edit self, edit app: App, outcome: Outcome, now: Now) {
  @sent_at = none
  app.note_saves(outcome.saved, outcome.save_trouble)
  app.log_trouble = outcome.log_trouble
  if outcome.log_trouble is not none { @due_at = now.monotonic + retry_interval }
}
