// Tells the last lines of a log that's being read again from new ones.
//
// A line that comes again is plainly a repeat if it's older than its sensor's newest reading. But
// the log may end with several readings that share the newest time, and a value that comes back
// with that time would otherwise count as a new swing. So once an earlier line has come again,
// those are expected to follow in their order.
import ./limit { Sample }

// `lines` is empty while nothing is expected. The one at `place` is due, or has only just come.
pub type Rereading { lines: List<Sample> = [], place: Size = 0 }
  claim @place <= @lines.size

pub fn Rereading.new() -> Rereading { Rereading {} }

// An earlier line has come again, so these readings, which have the newest time, may be next.
pub fn Rereading.of(newest_tick: [Sample]) -> Rereading {
  if newest_tick.size > 1 { Rereading { lines: copy newest_tick } } else { Rereading {} }
}

pub fn Rereading.has_begun(self) -> Bool { not @lines.is_empty() }

pub fn Rereading.expects(self, sample: Sample) -> Bool {
  @lines[@place..].first_items(2).has(sample)
}

// Moves on to this line, if it's expected. The last one ends the rereading.
pub fn Rereading.follow(edit self, sample: Sample) {
  if not @expects(sample) { return }
  if @lines[@place] != sample { @place += 1 }
  if @place + 1 == @lines.size { @end() }
}

pub fn Rereading.end(edit self) {
  @lines.clear()
  @place = 0
}

// A logbook has the lines from `place` on, last first.
pub fn Rereading.saved(self) -> List<Sample> { @lines[@place..].reversed() }

pub fn Rereading.restored(saved: [Sample]) -> Rereading { Rereading { lines: saved.reversed() } }
