// Puts the alarms of all tiles in the order that their limits were crossed.
import ./latch { Alarm }

// An alarm, and the position of its tile on the panel.
pub data Entry { tile: Size, alarm: Alarm }

pub fn Entry.crossed_at(self) -> Moment { @alarm.crossing.at }

pub type Sequence { pub readonly entries: List<Entry> }
  claim every i in 0..@entries.size {
    every j in i..@entries.size { @entries[i].crossed_at() <= @entries[j].crossed_at() }
  }

pub fn Sequence.new(take entries: List<Entry>) -> Sequence {
  claim is_permutation(result.entries, old entries)

  entries.sort_by_int(entry => entry.crossed_at().micros())
  Sequence { entries }
}

// A new upset begins with a crossing that comes after every earlier alarm had cleared and been
// acknowledged.
pub spec fn begins_upset(entries: [Entry], index: Int) -> Bool {
  0 <= index < entries.size and every i in 0..index {
    entries[i].alarm.finished_at() is some(time) and time < entries[index].crossed_at()
  }
}

// Drops the alarms of earlier upsets.
pub fn Sequence.keep_latest_upset(edit self) {
  // An alarm that's still visible is never dropped, and nor is any that came after it.
  claim @entries.size <= old @entries.size
  claim @entries == (old @entries)[old @entries.size - @entries.size..]
  claim every i in 0..old @entries.size - @entries.size {
    (old @entries)[i].alarm.finished_at() is not none
  }

  // What's left is one whole upset.
  claim (old @entries).is_empty() or begins_upset(old @entries, old @entries.size - @entries.size)
  claim every i in old @entries.size - @entries.size + 1..old @entries.size {
    not begins_upset(old @entries, i)
  }

  claim every i in 1..@entries.size { not begins_upset(@entries, i) }

  var start = 0, dark_since: Moment? = none
  for index, entry in @entries {
    invariant index == 0 or (start < index and begins_upset(@entries, start))
    invariant every i in start + 1..index { not begins_upset(@entries, i) }
    invariant (dark_since is none) == (index == 0)
    invariant if dark_since is some(latest) {
      (every i in 0..index {
        @entries[i].alarm.finished_at() is some(time) and time <= latest
      }) and any i in 0..index { @entries[i].alarm.finished_at() == latest }
    }

    if dark_since is some(time) and time < entry.crossed_at() { start = index }
    finished = entry.alarm.finished_at() else break
    dark_since = max(finished, dark_since else finished)
  }

  @entries.remove_range(0, start)
}

pub fn Sequence.crossing_times(self) -> List<Moment> { @entries.map(entry => entry.crossed_at()) }

pub fn Sequence.is_over(self) -> Bool {
  claim result == not @entries.any(entry => entry.alarm.is_visible())

  @entries.all(entry => entry.alarm.finished_at() is not none)
}

// Returns the alarms that crossed first.
pub fn Sequence.first_faults(self) -> [Entry] {
  claim result.size <= @entries.size and result == @entries[..result.size]
  claim every i in 0..@entries.size {
    (i < result.size) == @entries.all(other => @entries[i].crossed_at() <= other.crossed_at())
  }

  first = @entries.first() else return @entries[..0]
  @entries[..@entries.partition_point(entry => entry.crossed_at() <= first.crossed_at())]
}

// Returns the tiles that crossed first, once each. There's a tie if there are several.
pub fn Sequence.first_tiles(self) -> List<Size> {
  claim every tile: Size {
    result.count_of(tile) == if @first_faults().any(entry => entry.tile == tile) { 1 } else { 0 }
  }

  var tiles = List<Size>()
  for entry in @first_faults() { tiles.push_unique(entry.tile) }
  tiles
}

// Alarms with one time share a number, and the next one skips ahead, as in 1, 1, 3.
pub data Rank { number: Int, is_tied: Bool }

pub fn Rank.label(self) -> Text {
  if @is_tied { "={@number}" } else { "{@number}" }
}

pub fn Sequence.rank(self, index: Size) -> Rank {
  require index < @entries.size

  // The alarms that are ranked ahead of this one are exactly those that crossed before it.
  claim every i in 0..@entries.size {
    (i + 1 < result.number) == (@entries[i].crossed_at() < @entries[index].crossed_at())
  }

  // It takes another tile to make a tie, since one can trip twice within a tick of its clock.
  claim result.is_tied == any other in @entries {
    other.tile != @entries[index].tile and other.crossed_at() == @entries[index].crossed_at()
  }

  at = @entries[index].crossed_at()
  start = @entries.partition_point(entry => entry.crossed_at() < at)
  end = @entries.partition_point(entry => entry.crossed_at() <= at)
  is_tied = @entries[start..end].any(other => other.tile != @entries[index].tile)
  Rank { number: start + 1, is_tied }
}

// Returns how long after the first fault this alarm's limit was crossed.
pub fn Sequence.offset(self, index: Size) -> Duration {
  require index < @entries.size

  @entries[index].crossed_at() - @entries[0].crossed_at()
}
