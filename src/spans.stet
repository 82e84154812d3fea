// A set of stretches of time, each of which includes its two ends.
import bytes { Bytes }

data Span { start: Moment, end: Moment }

// They're in order, and any that touch are joined.
pub type Spans { list: List<Span> = [] }

pub Spans is Bytes

pub fn Spans.new() -> Spans { Spans {} }

// Returns the position of the first span that lasts until this time or later.
fn Spans.first_reaching(self, time: Moment) -> Size {
  @list.partition_point(span => span.end < time)
}

pub fn Spans.add(edit self, start: Moment, end: Moment) {
  position = @first_reaching(start)
  var joined = Span { start, end }
  while @list.get(position) is some(span) and span.start <= end {
    joined = Span { start: min(joined.start, span.start), end: max(joined.end, span.end) }
    _ = @list.remove(position)
  }

  @list.insert(position, joined)
}

// Returns true if the set has all of the time from `start` to `end`.
pub fn Spans.includes(self, start: Moment, end: Moment) -> Bool {
  @list.get(@first_reaching(end)) is some(span) and span.start <= start
}

// Returns true if the set has any of the time from `start` to `end`.
pub fn Spans.touches(self, start: Moment, end: Moment) -> Bool {
  @list.get(@first_reaching(start)) is some(span) and span.start <= end
}
