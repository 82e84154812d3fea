#!/usr/bin/env python3
"""Gives the built program, $PROGRAM, a day's log from 20 sensors, which takes long enough to read that
old readings are dropped on the way."""
import subprocess
import time

from running import HEADING, Screen, write

SENSORS = ["t", "s"] + [f"s{n}" for n in range(1, 19)]
START = int(time.time()) - 60 - 86_400

rows = ["Hot, t, C, above, 90, 80, 0s, 1h", "Slow, s, C, above, 90, 80, 10m, 1h"]
rows += [f"T{n}, s{n}, , above, 90, 80, 0s, 1h" for n in range(1, 19)]
write("panel.csv", HEADING + "\n".join(rows))


def day(is_slow_high, hot_at=1000):
    """Returns the lines. The last is damaged, to show when it's read."""
    lines = [f"{START + k},{sensor},50\n" for k in range(86_400) for sensor in SENSORS]
    for k, sensor in [(hot_at, "t")] + [(k, "s") for k in range(86_400) if is_slow_high(k)]:
        lines[place(k, sensor)] = f"{START + k},{sensor},95\n"
    return lines + ["the end\n"]


def place(k, sensor):
    return k * len(SENSORS) + SENSORS.index(sensor)


def swapped(lines, k, sensor):
    lines, first, second = list(lines), place(k, sensor), place(k + 1, sensor)
    lines[first], lines[second] = lines[second], lines[first]
    return lines


def settle(panel, times_read=1):
    panel.until(lambda: panel.has(f"Skipped {times_read} line"))
    panel.wait(1.5)


def alarms(report):
    rows = report.split("\n\n")[1].splitlines()[2:]
    return [next(word for word in row.split() if word in ("Hot", "Slow")) for row in rows]


def readings(report):
    return report[report.index("READINGS") :].splitlines()[2:]


def report_on(name, lines, is_piped=False):
    write("log", "".join(lines))
    cat = subprocess.Popen(["cat", "log"], stdout=subprocess.PIPE) if is_piped else None
    panel = Screen(name, stdin=cat.stdout) if cat else Screen(name, "log")
    settle(panel)
    return panel.save_and_quit()


# Two swapped lines don't join two blips that are hours apart.
blips = day(lambda k: 900 <= k < 1200 or 39_800 <= k < 40_100)
for is_piped in False, True:
    report = report_on(f"blips-{is_piped}", swapped(blips, 40_000, "s"), is_piped)
    assert alarms(report) == ["Hot"], alarms(report)

# A crossing that's swapped is saved with every sensor's readings.
for hot_at, lines in (1000, blips), (40_000, day(lambda k: False, 40_000)):
    report = report_on(f"crossing-{hot_at}", swapped(lines, hot_at, "t"))
    assert alarms(report) == ["Hot"] and len(readings(report)) == 2440, len(readings(report))
    assert readings(report) == readings(report_on(f"in-order-{hot_at}", lines))
