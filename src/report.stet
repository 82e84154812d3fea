// Writes the sequence and its surrounding readings as text, for the operator to save.
import printf
import unicode
import zone { Zone }
import ./clocks { Now }
import ./history { context_time }
import ./limit { Sample }
import ./panel { Panel }
import ./sequence { Sequence }
import ./wording

// `warnings` are the reasons that readings may be missing.
pub fn text(panel: Panel, warnings: [Text], local: Zone, now: Now) -> Text {
  sequence = panel.sequence()
  var summary: List<Text> = ["Saved at {stamp(local, now.date)}", first_fault(panel, sequence)]
  if panel.contender(sequence) is some(tile) {
    summary.push("{tile.name} crossed no later, but its delay hasn't run out.")
  }

  if wording.doubt_warning(panel) is some(warning) { summary.push(warning) }
  summary.extend(warnings)
  sections: List<Text> = [
    summary.map(line => "{printf.replace_control_chars(line)}\n").join(""),
    "SEQUENCE\n{sequence_table(panel, sequence, local)}",
    "TILES WHEN SAVED\n{tile_table(panel, local, now)}",
    "READINGS WITHIN {context_time} OF A CROSSING\n{reading_table(panel, sequence, local)}",
  ]

  sections.join("\n")
}

fn stamp(local: Zone, time: Moment) -> Text { local.format("%FT%T%.6f%:z", time) }

fn first_fault(panel: Panel, sequence: Sequence) -> Text {
  match panel.first_fault_names(sequence) {
    [] => "There are no alarms."
    [name] => "First fault: {name}"
    names => "Tied for first fault: {names.join(" = ")}"
  }
}

fn sequence_table(panel: Panel, sequence: Sequence, local: Zone) -> Text {
  var rows: List<List<Text>> = [
    ["#", "Crossed", "After first", "Tile", "Reading", "Cleared", "Acknowledged"],
  ]

  for index, entry in sequence.entries {
    tile = panel.tiles[entry.tile]
    rows.push([
      sequence.rank(index).label(),
      stamp(local, entry.crossed_at()),
      wording.offset(sequence.offset(index)),
      tile.name,
      wording.amount(entry.alarm.crossing.value, panel.sensor_of(tile).spec.unit),
      entry.alarm.recovery.map(recovery => stamp(local, recovery.at)) else "no",
      entry.alarm.acknowledged.map(time => stamp(local, time)) else "no",
    ])
  }

  unicode.format_table(rows, [:right, :left, :right])
}

fn tile_table(panel: Panel, local: Zone, now: Now) -> Text {
  var rows: List<List<Text>> = [["Tile", "State", "Sensor", "Last measured", "Rule"]]
  for tile in panel.tiles {
    sensor = panel.sensor_of(tile)
    measured = sensor.newest.map(newest => stamp(local, newest.sample.at)) else "never"
    rows.push([
      tile.name,
      wording.status(tile.latch, sensor, now),
      sensor.spec.name,
      if sensor.is_stale(now) { "{measured} STALE" } else { measured },
      wording.rule(tile.latch.limit, sensor.spec.unit),
    ])
  }

  unicode.format_table(rows, [])
}

// Lists every sensor's readings together, in the order that they were measured.
fn reading_table(panel: Panel, sequence: Sequence, local: Zone) -> Text {
  times = sequence.crossing_times()
  var readings = List<(Size, Sample)>()
  for position, sensor in panel.sensors {
    for sample in sensor.samples_around(times) { readings.push((position, sample)) }
  }

  readings.sort_by_int(((_, sample)) => sample.at.micros())
  var rows: List<List<Text>> = [["Measured", "Sensor", "Reading", "Crossing"]]
  for (position, sample) in readings {
    spec = panel.sensors[position].spec
    var row: List<Text> = [
      stamp(local, sample.at),
      spec.name,
      wording.amount(sample.value, spec.unit),
    ]
    crossings = crossings_by(panel, sequence, position, sample)
    if not crossings.is_empty() { row.push("<- {crossings.join(", ")}") }
    rows.push(row)
  }

  unicode.format_table(rows, [])
}

// Returns the rank and the name of each tile whose alarm began with this sensor's reading.
fn crossings_by(panel: Panel, sequence: Sequence, sensor: Size, sample: Sample) -> List<Text> {
  var tiles = List<Size>()
  start = sequence.entries.partition_point(entry => entry.crossed_at() < sample.at)
  for entry in sequence.entries[start..] {
    if entry.crossed_at() > sample.at { break }
    if panel.tiles[entry.tile].sensor == sensor and entry.alarm.crossing == sample {
      tiles.push_unique(entry.tile)
    }
  }

  tiles.map(tile => "{sequence.rank(start).label()} {panel.tiles[tile].name}")
}
