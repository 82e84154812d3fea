import ./helpers { sample, second }
import ./limit { Sample }

// Returns a sequence in which each tile crossed at the given second.
fn crossed_at(seconds: [Int]) -> Sequence {
  Sequence.new(List.filled_by(seconds.size, tile => Entry {
    tile,
    alarm: Alarm { crossing: sample(seconds[tile], 11.0) },
  }))
}

fn Sequence.labels(self) -> List<Text> { List.filled_by(@entries.size, i => @rank(i).label()) }

test "alarms are ordered by when they crossed" {
  sequence = crossed_at([7, 2, 5])
  expect sequence.entries.map(entry => entry.tile) == [1, 2, 0]
  expect sequence.first_faults().map(entry => entry.tile) == [1]
  expect sequence.labels() == ["1", "2", "3"] and sequence.offset(2) == 5s
}

test "ties share their place" {
  sequence = crossed_at([3, 1, 4, 1, 4])
  expect sequence.first_faults().map(entry => entry.tile) == [1, 3]
  expect sequence.labels() == ["=1", "=1", "3", "=4", "=4"]
}

test "a microsecond isn't a tie" {
  later = Entry { tile: 0, alarm: Alarm { crossing: Sample { at: second(0) + 1us, value: 11.0 } } }
  sequence = Sequence.new([later, Entry { tile: 1, alarm: Alarm { crossing: sample(0, 11.0) } }])
  expect sequence.first_faults().map(entry => entry.tile) == [1]
}

test "with no alarms there's no first fault" { expect crossed_at([]).first_faults().is_empty() }
