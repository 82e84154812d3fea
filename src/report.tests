import time
import ./helpers { clocks_at, give, second, small_layout }
import ./limit { Value }
import ./model { Delays, Event, Plant, Source }
import ./sequence { Entry }

fn panel_after(readings: [(Int, Str, Value)]) -> Panel {
  var panel = Panel.new(small_layout())
  for (at, name, value) in readings { give(edit panel, name, at, value) }
  panel
}

test "a report has the alarms in order, the tiles, and the readings around the crossings" {
  var panel = panel_after([
    (0, "level", 52.0),
    (10, "level", 51.0),
    (99, "pressure", 9.5),
    (102, "pressure", 10.25),
    (100, "flame", 0.0),
    (105, "pressure", 7.0),
    (162, "pressure", 6.0),
    (163, "pressure", 5.0),
  ])

  helpers.acknowledge(edit panel, 3, second(164))
  expect text(panel, ["The input has ended"], Zone.new_utc(), clocks_at(165)) == """
    Saved at 2027-01-06T07:02:45.000000+00:00
    First fault: Flame out
    The input has ended

    SEQUENCE
    #  Crossed                           After first  Tile           Reading    Cleared                           Acknowledged
    1  2027-01-06T07:01:40.000000+00:00               Flame out      0          no                                2027-01-06T07:02:44.000000+00:00
    2  2027-01-06T07:01:42.000000+00:00          +2s  Pressure high  10.25 bar  2027-01-06T07:01:45.000000+00:00  no

    TILES WHEN SAVED
    Tile           State    Sensor    Last measured                           Rule
    Pressure high  CLEARED  pressure  2027-01-06T07:02:43.000000+00:00        above 10 bar, clears at 8
    Level low      2m old   level     2027-01-06T07:00:10.000000+00:00 STALE  below 30 % for 3s, clears at 35
    Level high     2m old   level     2027-01-06T07:00:10.000000+00:00 STALE  above 80 %, clears at 75
    Flame out      ALARM    flame     2027-01-06T07:01:40.000000+00:00 STALE  below 1, clears at 1

    READINGS WITHIN 60s OF A CROSSING
    Measured                          Sensor    Reading    Crossing
    2027-01-06T07:00:10.000000+00:00  level     51 %
    2027-01-06T07:01:39.000000+00:00  pressure  9.5 bar
    2027-01-06T07:01:40.000000+00:00  flame     0          <- 1 Flame out
    2027-01-06T07:01:42.000000+00:00  pressure  10.25 bar  <- 2 Pressure high
    2027-01-06T07:01:45.000000+00:00  pressure  7 bar
    2027-01-06T07:02:42.000000+00:00  pressure  6 bar

    """
}

test "a report shows a tie, and a crossing that may yet come first" {
  panel = panel_after([(0, "level", 20.0), (1, "flame", 0.0), (1, "pressure", 11.0)])
  report = text(panel, [], Zone.new_utc(), clocks_at(2))
  expect report.contains(
    "Tied for first fault: Pressure high = Flame out\nLevel low crossed no later"
  )
  expect report.contains("<- =1 Flame out") and report.contains("<- =1 Pressure high")
}

test "a report names a tile once, though it crossed twice at one time" {
  panel = panel_after([(0, "flame", 0.0), (0, "flame", 1.0), (0, "flame", 0.0)])
  report = text(panel, [], Zone.new_utc(), clocks_at(2))
  expect report.contains("First fault: Flame out\n") and report.count("<- 1 Flame out\n") == 2
}

test "a damaged line can't put escape codes in a report" {
  expect not text(panel_after([]), ["\x1b[2J"], Zone.new_utc(), clocks_at(0)).has('\x1b')
}

// Returns the cells of each row under this title, without the headings or any empty cells.
fn rows_under(report: Str, title: Str) -> List<List<Text>> {
  section =
    report.split_text("\n\n").first_where(part => part.starts_with(title)) else panic("it's there")
  section.lines()[2..].map(
    line => line.split_text("  ").map(cell => Text(cell.trim())).filter(cell => not cell.is_empty())
  )
}

fn read_time(cell: Str) -> Moment? {
  if cell == "no" { none } else { some(time.parse(cell) else panic("it's a time")) }
}

// The rank that an alarm should be shown with, going by every alarm's crossing.
fn rank_among(entries: [Entry], at: Moment) -> Text {
  mark = if tiles_at(entries, at).size > 1 { "=" } else { "" }
  "{mark}{entries.count(other => other.crossed_at() < at) + 1}"
}

fn tiles_at(entries: [Entry], at: Moment?) -> List<Size> {
  Set.of(entries.filter(entry => entry.crossed_at() == at).map(entry => entry.tile)).keys()
}

fn check_sequence(report: Str, panel: Panel) {
  entries = panel.sequence().entries
  times = entries.map(entry => entry.alarm.crossing.at)
  rows = rows_under(report, "SEQUENCE")
  expect rows.size == entries.size
  for index, entry in entries {
    alarm = entry.alarm
    tile = panel.tiles[entry.tile]
    [rank, crossed, ..] = rows[index] else panic("a row has its cells")
    [name, value, cleared, acknowledged] =
      rows[index].last_items(4) else panic("a row has its cells")
    expect rank == rank_among(entries, alarm.crossing.at)
      and read_time(crossed) == alarm.crossing.at
    offset = wording.offset(alarm.crossing.at - times[0])
    expect rows[index][2..rows[index].size - 4].join("") == offset
    expect name == tile.name and value == "{alarm.crossing.value} {Source.all[tile.sensor].unit}"
    expect read_time(cleared) == alarm.recovery?.at
      and read_time(acknowledged) == alarm.acknowledged
  }

  firsts = tiles_at(entries, times.min())
  names = firsts.map(tile => panel.tiles[tile].name).join(" = ")
  expect report.lines()[1] == match firsts.size {
    0 => "There are no alarms."
    1 => "First fault: {names}"
    else => "Tied for first fault: {names}"
  }
}

fn check_tiles(report: Str, plant: Plant) {
  rows = rows_under(report, "TILES")
  for position, tile in plant.panel.tiles {
    source = Source.all[tile.sensor]
    [name, state, sensor, measured, _] = rows[position] else panic("a row has its cells")
    expect name == tile.name and sensor == source.name
    expect state.contains("ALARM") == tile.latch.is_tripped()
    expect measured.ends_with("STALE")
      == plant.readings(source).all(sample => plant.now().date - sample.at > 20s)
  }
}

fn check_readings(report: Str, plant: Plant) {
  entries = plant.panel.sequence().entries
  times = entries.map(entry => entry.alarm.crossing.at)
  var expected = List<(Moment?, List<Text>)>()
  for source in Source.all {
    samples = plant.readings(source)
    for index, sample in samples {
      // It's within a minute of a crossing, or is the last one before that minute.
      next = samples.get(index + 1)?.at
      if not times.any(at => sample.at <= at + 60s and (next else at) >= at - 60s) { continue }

      var cells: List<Text> = [source.name, "{sample.value} {source.unit}"]
      marks = entries
        .filter(
          entry => plant.panel.tiles[entry.tile].sensor == Int(source)
            and entry.alarm.crossing == sample
        )
        .map(entry => "{rank_among(entries, sample.at)} {plant.panel.tiles[entry.tile].name}")

      if not marks.is_empty() { cells.push("<- {Set.of(marks).keys().join(", ")}") }
      expected.push((sample.at, cells))
    }
  }

  expected.sort_by(((at, _)) => at else second(0))
  expect rows_under(report, "READINGS").map(row => (read_time(row[0]), copy row[1..])) == expected
}

// Each round is followed by a wait of about a minute, or half of one.
type Rounds = List<(List<Event>, Pause)> where it.size <= 6

table Pause | length: Duration {
  half      | 30s
  minute    | 60s
  more      | 60s + 1us
}

test "any report reads back as the sequence, with just the readings around it" (
  rounds: Rounds,
  delays: Delays,
) {
  var plant = Plant.new(delays)
  local = zone.parse_posix("NST3:30") else panic("it's a zone")
  for (events, pause) in rounds {
    for event in events { plant.apply(event) }
    report = text(plant.panel, [], local, plant.now())
    check_sequence(report, plant.panel)
    check_tiles(report, plant)
    check_readings(report, plant)
    plant.wait(pause.length)
  }
}
