import ./helpers { monotonic, sample, second, small_layout }
import ./limit { Value }
import ./reading { Reading }

fn panel_after(readings: [(Int, Str, Value)]) -> Panel {
  var panel = Panel.new(small_layout())
  for (at, name, value) in readings {
    reading = Reading { sensor: name, sample: sample(at, value) }
    expect panel.read(reading, second(at), monotonic(at)) == :taken
  }

  panel
}

test "a report has the alarms in order, the tiles, and the readings around the crossings" {
  var panel = panel_after([
    (0, "level", 52.0),
    (10, "level", 51.0),
    (99, "pressure", 9.5),
    (102, "pressure", 10.25),
    (100, "flame", 0.0),
    (105, "pressure", 7.0),
    (162, "pressure", 6.0),
    (163, "pressure", 5.0),
  ])

  panel.acknowledge(3, second(164))
  expect text(panel, ["The input has ended"], Zone.new_utc(), second(165)) == """
    Saved at 2027-01-06T07:02:45.000000+00:00
    First fault: Flame out
    The input has ended

    SEQUENCE
    #  Crossed                           After first  Tile           Reading    Cleared                           Acknowledged
    1  2027-01-06T07:01:40.000000+00:00               Flame out      0          no                                2027-01-06T07:02:44.000000+00:00
    2  2027-01-06T07:01:42.000000+00:00          +2s  Pressure high  10.25 bar  2027-01-06T07:01:45.000000+00:00  no

    TILES WHEN SAVED
    Tile           State    Sensor    Last measured                           Rule
    Pressure high  CLEARED  pressure  2027-01-06T07:02:43.000000+00:00        above 10 bar, clears at 8
    Level low      2m old   level     2027-01-06T07:00:10.000000+00:00 STALE  below 30 % for 3s, clears at 35
    Level high     2m old   level     2027-01-06T07:00:10.000000+00:00 STALE  above 80 %, clears at 75
    Flame out      ALARM    flame     2027-01-06T07:01:40.000000+00:00 STALE  below 1, clears at 1

    READINGS WITHIN 60s OF A CROSSING
    Measured                          Sensor    Reading    Crossing
    2027-01-06T07:00:10.000000+00:00  level     51 %
    2027-01-06T07:01:39.000000+00:00  pressure  9.5 bar
    2027-01-06T07:01:40.000000+00:00  flame     0          <- 1 Flame out
    2027-01-06T07:01:42.000000+00:00  pressure  10.25 bar  <- 2 Pressure high
    2027-01-06T07:01:45.000000+00:00  pressure  7 bar
    2027-01-06T07:02:42.000000+00:00  pressure  6 bar

    """
}

test "a report shows a tie, and a crossing that may yet come first" {
  panel = panel_after([(0, "level", 20.0), (1, "flame", 0.0), (1, "pressure", 11.0)])
  report = text(panel, [], Zone.new_utc(), second(2))
  expect report.contains(
    "Tied for first fault: Pressure high = Flame out\nLevel low crossed no later"
  )
  expect report.contains("<- =1 Flame out") and report.contains("<- =1 Pressure high")
}

test "a damaged line can't put escape codes in a report" {
  expect not text(panel_after([]), ["\x1b[2J"], Zone.new_utc(), second(0)).has('\x1b')
}
