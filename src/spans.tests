import ./helpers { second }

type Stretch = (u8, u8)

fn ends(stretch: Stretch) -> (Int, Int) { (stretch.0 % 20, stretch.0 % 20 + stretch.1 % 4) }

test "a set has just the times that were added to it" (added: List<Stretch>) {
  var spans = Spans.new(), half_seconds = Set<Int>()
  for stretch in added {
    (start, end) = ends(stretch)
    spans.add(second(start), second(end))
    for half in 2 * start..=2 * end { _ = half_seconds.add(half) }
  }

  for start in 0..24 {
    for end in start..24 {
      expect spans.includes(second(start), second(end))
        == every half in 2 * start..=2 * end { half_seconds.has(half) }
      expect spans.touches(second(start), second(end))
        == any half in 2 * start..=2 * end { half_seconds.has(half) }
    }
  }
}
