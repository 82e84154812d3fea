import zone { Zone }
import ./helpers { clocks_at, give_batch, lamps, layout_of, second }
import ./model { Delays, Event, Plant }
import ./report

const level_low = "Level low,l,%,below,30,40,2s,60s"
const flame_out = "Flame out,f,,below,1,1,0s,60s"
const level_high = "Level high,l,%,above,45,40,0s,60s"

fn Panel.change_to(edit self, rows: [Text]) {
  self = Panel.restored(carry_over(@saved(clocks_at(10)), layout_of(rows)), clocks_at(10))
}

fn Panel.listed(self) -> List<(Text, Moment)> {
  @sequence().entries.map(entry => (@tiles[entry.tile].name, entry.crossed_at()))
}

fn after_the_trip() -> Panel {
  var panel = Panel.new(layout_of([level_low, flame_out]))
  give_batch(edit panel, "l", [(-5, 50.0), (0, 20.0), (3, 20.0), (6, 50.0)])
  give_batch(edit panel, "f", [(-5, 1.0), (4, 0.0)])
  panel
}

test "tiles keep their alarms in any row, and a new one judges only the newest reading" {
  var panel = after_the_trip()
  helpers.acknowledge(edit panel, 1, second(10))
  panel.change_to([flame_out, level_low, level_high])
  expect lamps(panel) == [:steady, :passed, :flashing]
  expect panel.listed()
    == [("Level low", second(0)), ("Flame out", second(4)), ("Level high", second(6))]
}

test "a tile with another name, sensor, unit or direction is another tile" {
  var panel = after_the_trip()
  rows: List<Text> = [
    level_low,
    each(
      "No flame,f,,below,1,1,0s,60s",
      "Flame out,g,,below,1,1,0s,60s",
      "Flame out,f,lux,below,1,1,0s,60s",
      "Flame out,f,,above,1,1,0s,60s",
    ),
  ]

  expect missing_tiles(panel, layout_of(rows)) == ["Flame out"]
  helpers.acknowledge_all(edit panel, second(10))
  expect missing_tiles(panel, layout_of(rows)) == ["Flame out"]
  expect panel.start_new_sequence() and missing_tiles(panel, layout_of(rows)).is_empty()
  panel.change_to(rows)
  expect panel.tiles[1].latch.alarms().all(alarm => alarm.acknowledged is none)
}

test "a tile with another limit, recovery, delay or stale time keeps its alarms" {
  var panel = after_the_trip()
  rows: List<Text> = ["Level low,l,%,below,10,15,9s,5s", "Flame out,f,,below,-1,0,0s,60s"]
  expect missing_tiles(panel, layout_of(rows)).is_empty()
  panel.change_to(rows)

  // The flame's newest reading is at its new recovery level.
  expect lamps(panel) == [:passed, :passed] and panel.sensors[0].spec.stale_after == 5s
  expect panel.listed() == [("Level low", second(0)), ("Flame out", second(4))]
}

test "a delay starts again from the newest reading if the tile's rule has changed" {
  (row, crossed) = each((level_low, 0), ("Level low,l,%,below,30,40,1s,60s", 1))
  var panel = Panel.new(layout_of([level_low]))
  give_batch(edit panel, "l", [(0, 20.0), (1, 20.0)])
  panel.change_to([row])
  expect panel.is_dark()
  give_batch(edit panel, "l", [(2, 20.0)])
  expect panel.listed() == [("Level low", second(crossed))]
}

test "a late reading doesn't have older ones judged again" {
  var panel = Panel.new(layout_of([level_low]))
  give_batch(edit panel, "l", [(0, 50.0), (2, 35.0), (3, 50.0), (5, 50.0)])
  panel.change_to([level_low, level_high])
  give_batch(edit panel, "l", [(7, 35.0), (1, 60.0), (6, 60.0)])
  panel.advance(clocks_at(11))
  expect panel.listed() == [("Level high", second(5))]

  // One from after the edit is judged as usual.
  give_batch(edit panel, "l", [(9, 35.0), (8, 60.0)])
  panel.advance(clocks_at(11))
  expect panel.listed() == [("Level high", second(5)), ("Level high", second(8))]
}

test "a late reading from before the edit only casts doubt" {
  var panel = Panel.new(layout_of([level_low]))
  give_batch(edit panel, "l", [(0, 35.0), (5, 35.0)])
  panel.change_to([level_low, level_high])
  give_batch(edit panel, "l", [(2, 60.0)])
  panel.advance(clocks_at(11))
  expect panel.is_dark() and panel.names_in_doubt() == ["Level high"]
}

test "after a unit is edited, earlier readings are judged and saved as if they were in it" {
  var panel = Panel.new(layout_of([level_low]))
  give_batch(edit panel, "l", [(0, 50.0), (5, 60.0)])
  panel.change_to(["Level low,l,mm,below,300,400,0s,60s"])
  expect panel.listed() == [("Level low", second(5))]
  saved = report.text(panel, [], Zone.new_utc(), clocks_at(10))
  expect saved.contains("50 mm") and saved.contains("60 mm") and not saved.contains("%")
}

test "reversing the rows and putting them back changes nothing" (
  events: List<Event>,
  delays: Delays,
) {
  var plant = Plant.new(delays)
  for event in events { plant.apply(event) }
  saved = plant.panel.saved(plant.now())
  reversed = Layout {
    sensors: saved.layout.sensors.reversed(),
    tiles: saved.layout.tiles.reversed().map(tile => TileSpec { ..tile, sensor: 1 - tile.sensor }),
  }

  expect missing_tiles(plant.panel, reversed).is_empty()
  edited = carry_over(saved, reversed)
  expect edited.latches == saved.latches.reversed() and carry_over(edited, saved.layout) == saved
}
