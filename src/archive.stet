// The reports of sequences that have ended, which a logbook holds until they have been saved.
import zone { Zone }
import ./clocks { Now }
import ./panel { Panel, SavedPanel }
import ./report

// `stem` is its file's name, without a number or an extension. A long sequence takes seconds to
// write out, so it waits as a `draft`. Only one from an older logbook has `text` instead.
pub data Report { stem: Text, text: Text = "", draft: Frozen<Draft>? = none }

pub data Draft { panel: SavedPanel, warnings: List<Text> }

pub fn Report.written_out(self, local: Zone) -> Text {
  draft = @draft else return @text

  // A saved panel has only lengths of time by the monotonic clock, so any reading of that will do.
  now = Now { date: draft.panel.date, monotonic: MonotonicTime.distant_future() }
  report.text(Panel.restored(draft.panel, now), draft.warnings, local, now)
}

// `saved_until` is the Lookout's.
pub data Archive { waiting: List<Report> = [], saved_until: Moment? = none }
