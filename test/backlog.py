#!/usr/bin/env python3
"""Gives the built program, $PROGRAM, a day's log from 20 sensors, which takes long enough to read that
old readings are dropped on the way."""
import os
import subprocess
import threading
import time

from running import Panel, write, write_tiles

SENSORS = ["t", "s"] + [f"s{n}" for n in range(1, 19)]
START = int(time.time()) - 60 - 86_400

rows = ["Hot, t, C, above, 90, 80, 0s, 1h", "Slow, s, C, above, 90, 80, 10m, 1h"]
rows += [f"T{n}, s{n}, , above, 90, 80, 0s, 1h" for n in range(1, 19)]
write_tiles(rows)


def day(is_slow_high, hot_at=1000):
    """Returns the lines. The last is damaged, to show when it's read."""
    lines = [f"{START + k},{sensor},50\n" for k in range(86_400) for sensor in SENSORS]
    for k, sensor in [(hot_at, "t")] + [(k, "s") for k in range(86_400) if is_slow_high(k)]:
        lines[place(k, sensor)] = f"{START + k},{sensor},95\n"
    return lines + ["the end\n"]


def place(k, sensor):
    return k * len(SENSORS) + SENSORS.index(sensor)


def swapped(lines, k, sensor):
    lines, first, second = list(lines), place(k, sensor), place(k + 1, sensor)
    lines[first], lines[second] = lines[second], lines[first]
    return lines


def settle(panel, times_read=1):
    panel.until(f"Skipped {times_read} line")
    panel.wait(1.5)


def alarms(report):
    rows = report.split("\n\n")[1].splitlines()[2:]
    return [next(word for word in row.split() if word in ("Hot", "Slow")) for row in rows]


def readings(report):
    return report[report.index("READINGS") :].splitlines()[2:]


def report_on(lines, is_piped=False):
    write("log", "".join(lines))
    cat = subprocess.Popen(["cat", "log"], stdout=subprocess.PIPE) if is_piped else None
    panel = Panel(stdin=cat.stdout) if cat else Panel("log")
    settle(panel)
    return panel.save_and_quit()


# Two swapped lines don't join two blips that are hours apart.
blips = day(lambda k: 900 <= k < 1200 or 39_800 <= k < 40_100)
for is_piped in False, True:
    report = report_on(swapped(blips, 40_000, "s"), is_piped)
    assert alarms(report) == ["Hot"], alarms(report)

# A crossing that's swapped is saved with every sensor's readings.
for hot_at, lines in (1000, blips), (40_000, day(lambda k: False, 40_000)):
    report = report_on(swapped(lines, hot_at, "t"))
    assert alarms(report) == ["Hot"] and len(readings(report)) == 2440, len(readings(report))
    assert readings(report) == readings(report_on(lines))


def acknowledge(panel):
    panel.react("a")
    panel.until("0 unacknowledged")


def check_unchanged(panel):
    assert panel.has("0 in alarm 0 unacknowledged"), panel
    assert [panel.tile("Hot"), panel.tile("Slow")] == ["50 C normal"] * 2, panel
    assert alarms(panel.save_and_quit()) == ["Hot"]


def pour(text, pipe, seconds):
    began, size = time.monotonic(), len(text) // 1000 + 1
    with open(pipe, "w") as file:
        for piece in range(1000):
            time.sleep(max(began + seconds * piece / 1000 - time.monotonic(), 0))
            file.write(text[piece * size : (piece + 1) * size])


# A log that's read again changes no alarm, whether it's piped in slowly after a restart, or is
# replaced by a copy.
text = "".join(day(lambda k: k < 84_000 and k % 600 >= 120))
for seconds in 0, 10:
    reader, writer = os.pipe()
    panel = Panel("--logbook", "book", stdin=reader)
    os.close(reader)
    threading.Thread(target=pour, args=(text, writer, seconds), daemon=True).start()
    settle(panel)
    if seconds == 0:
        acknowledge(panel)
        panel.quit()
check_unchanged(panel)

write("log", text)
panel = Panel("log")
settle(panel)
acknowledge(panel)
write("copy", text)
os.rename("copy", "log")
settle(panel, times_read=2)
check_unchanged(panel)

# A real backfill still raises its alarm.
lines = day(lambda k: 5200 <= k < 6100)
missing = {place(k, "s") for k in range(5000, 7000)}
write("log", "".join(line for index, line in enumerate(lines) if index not in missing))
panel = Panel("log")
settle(panel)
write("log", "".join(lines[index] for index in sorted(missing)), "a")
panel.until(lambda: "CLEARED" in panel.tile("Slow"))
report = panel.save_and_quit()
assert alarms(report) == ["Hot", "Slow"] and "+1:10:00  Slow" in report, report[:1000]
