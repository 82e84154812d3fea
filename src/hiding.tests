import ./helpers { clocks_at, give_batch, offer, sample, small_layout }

fn healthy_panel() -> Panel {
  var panel = Panel.new(small_layout())
  for name, value in Map.of_pairs([("pressure", 5.0), ("level", 50.0), ("flame", 1.0)]) {
    give_batch(edit panel, name, [(5, value)])
  }

  panel
}

test "an alarm's tile remains until it has both cleared and been acknowledged" {
  var panel = healthy_panel()
  expect remaining_tiles(panel, clocks_at(10)).is_empty()
  give_batch(edit panel, "flame", [(6, 0.0)])
  for is_acknowledging in each([true, false], [false, true]) {
    expect remaining_tiles(panel, clocks_at(10)) == [3]
    if is_acknowledging {
      helpers.acknowledge_all(edit panel, helpers.second(10))
    } else {
      give_batch(edit panel, "flame", [(7, 1.0)])
    }
  }

  expect remaining_tiles(panel, clocks_at(10)).is_empty()
}

test "a tile remains in its delay, or in doubt, though another of its sensor's is hidden" {
  var panel = healthy_panel()
  _ = offer(edit panel, "level", sample(each(6, 4, 1000), 20.0), clocks_at(10))
  expect panel.is_dark() and remaining_tiles(panel, clocks_at(10)) == [1]
}

test "a tile remains while it's stale, or has had no reading" {
  var panel = healthy_panel()
  give_batch(edit panel, "pressure", [(10, 5.0)])
  expect remaining_tiles(panel, clocks_at(15)).is_empty()
  expect remaining_tiles(panel, clocks_at(16)) == [1, 2, 3]
  expect remaining_tiles(Panel.new(small_layout()), clocks_at(0)) == [0, 1, 2, 3]
}
