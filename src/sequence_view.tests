import ./helpers { second }
import ./screen { Screen }

test "the banner names the first fault, and the sequence lists every alarm in order" {
  var screen = Screen.new()
  screen.give(0, ["flame,1", "pressure,5", "level,50"])
  expect screen.lines()[0] == "No alarms"
  screen.give(1, ["flame,0"])
  screen.give(3, ["pressure,11", "level,90", "flame,1"])
  screen.press("\r")
  lines = screen.lines()
  expect lines[0] == "★ FIRST FAULT 6 Jan 07:00:01.000 Flame out"
  expect lines[1] == "2 in alarm 2 unacknowledged 0 stale 6 Jan 07:00:03 UTC"
  expect lines[8..11] == [
    "★ 1 07:00:01.000 Flame out 0 cleared, new",
    "=2 07:00:03.000 +2s Pressure high 11 bar alarm",
    "=2 07:00:03.000 +2s Level high 90 % alarm, new",
  ]
}

test "the banner doesn't call a silent panel healthy" {
  var screen = Screen.new()
  expect screen.lines()[0] == "No alarms, but some tiles are stale"
}

test "the banner shows a tie as a tie" {
  var screen = Screen.new()
  screen.give(0, ["flame,0", "pressure,11"])
  expect screen.lines()[0] == "★ 2 TIED FOR FIRST 6 Jan 07:00:00.000 Pressure high = Flame out"
}

test "a flame that goes out twice within one tick of its clock isn't tied with itself" {
  var screen = Screen.new()
  screen.give(0, ["flame,0", "flame,1"])
  screen.give(1, ["flame,1"])

  // It takes a late reading to raise a second alarm with that time.
  screen.send(1, ["{second(0)},flame,0.5"])
  screen.send(2, [])
  lines = screen.lines()
  expect lines[0] == "★ FIRST FAULT 6 Jan 07:00:00.000 Flame out"
  expect screen.tile(3) == "Flame out / 1 / CLEARED ★ FIRST"
  expect lines[8..10]
    == ["★ 1 07:00:00.000 Flame out 0 cleared, new", "★ 1 07:00:00.000 Flame out 0.5 cleared, new"]
}

test "the banner says when an earlier crossing is still in its delay" {
  var screen = Screen.new()
  screen.give(0, ["level,20"])
  screen.give(1, ["flame,0"])
  expect screen.lines()[0]
    == "★ FIRST SO FAR 6 Jan 07:00:01.000 Flame out (Level low is in its delay)"
  screen.give(3, ["level,20"])
  expect screen.lines()[0] == "★ FIRST FAULT 6 Jan 07:00:00.000 Level low"
}

test "the banner says FIRST SO FAR if a crossing in its delay may yet tie, and not if it came later" {
  at = each(0, 1)
  var screen = Screen.new()
  screen.give(0, ["flame,0"])
  screen.give(at, ["level,20"])
  expect screen.lines()[0].starts_with(if at == 0 { "★ FIRST SO FAR" } else { "★ FIRST FAULT" })
}

test "a sequence that's over can still be read" {
  var screen = Screen.new()
  screen.give(0, ["flame,0", "flame,1"])
  screen.press("a")
  expect screen.lines()[0] == "Last first fault 6 Jan 07:00:00.000 Flame out"
}

test "Page Down and Page Up scroll a long sequence" {
  var screen = Screen.new()
  for at in 0..30 { screen.give(at, ["flame,0", "flame,1"]) }
  expect screen.shows("+1s") and not screen.shows("+20s")
  screen.press("\x1b[6~")
  expect screen.shows("+20s") and not screen.shows("+1s")
  screen.press("\x1b[5~")
  expect screen.shows("+1s")
}
