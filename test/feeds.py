#!/usr/bin/env python3
"""Runs the built program, $PROGRAM, on the feeds that a fake can't stand in for: a long backlog, a
pipe and a named pipe. SECONDS_OF_BACKLOG sets how many seconds of readings a backlog has."""
import os
import subprocess
import time

from running import Panel, write_tiles

SENSORS = 20
BACKLOG = int(os.environ.get("SECONDS_OF_BACKLOG", 86_400))

write_tiles(f"Tile {n},s{n},,above,10,8,2s,30s" for n in range(SENSORS))

# The first fault is near the start of the backlog. Its last line is damaged, to show when it's read.
start = int(time.time()) - BACKLOG
with open("log", "w") as file:
    for second in range(BACKLOG):
        for n in range(SENSORS):
            is_high = (n == 7 and 100 <= second < 110) or (n == 3 and second > 100)
            file.write(f"{start + second},s{n},{11 if is_high else 5}\n")
    file.write("the end\n")

began = time.monotonic()
from_file = Panel("log")
from_file.until("Skipped")
print(f"read {BACKLOG * SENSORS} lines in {time.monotonic() - began:.1f} s")
reports = [from_file.save_and_quit()]

cat = subprocess.Popen(["cat", "log"], stdout=subprocess.PIPE)
from_pipe = Panel(stdin=cat.stdout)
from_pipe.until("Skipped")
reports.append(from_pipe.save_and_quit())
cat.wait()

for report in reports:
    assert "First fault: Tile 7\n" in report, report[:1000]
    # From 61 seconds before the first crossing until 60 after the second, below two lines of heading.
    assert len(report[report.index("READINGS") :].splitlines()) == 2 + 123 * SENSORS

# The panel shows before a named pipe has a writer, and one writer can't finish another's line.
os.mkfifo("fifo")
from_fifo = Panel("fifo")
from_fifo.until("no reading yet")
now = int(time.time())
with open("fifo", "w") as file:
    file.write(f"{now - 9},s1,11\n{now - 6},s1,11\n{now - 5},s1,1")
from_fifo.until("cut off")
with open("fifo", "w") as file:
    file.write(f"{now - 9},s2,11\n{now - 6},s2,11\n")
from_fifo.until("TIED")
report = from_fifo.save_and_quit()
assert "Tied for first fault: Tile 1 = Tile 2\n" in report and "CLEARED" not in report, report

# The rest has a drum level with a two-second delay, among 47 other sensors.
others = [f"Tile {n},s{n},,above,10,8,2s,60s" for n in range(47)]
write_tiles(["Drum level low,drum_level,%,below,30,40,2s,60s", *others])


def follow_log(kind):
    """Starts a panel on the log. Returns it and the writer of its pipe, which stays open."""
    if kind == "file":
        return Panel("log"), None
    if kind == "pipe":
        writer = subprocess.Popen(["cat", "log", "-"], stdin=subprocess.PIPE, stdout=subprocess.PIPE)
        return Panel(stdin=writer.stdout), writer
    writer = subprocess.Popen("cat log - > fifo", shell=True, stdin=subprocess.PIPE)
    return Panel("fifo"), writer


def report_after(text, kind):
    """Returns what a panel on the log saves, once it has shown this text."""
    panel, writer = follow_log(kind)
    panel.until(text)
    report = panel.save_and_quit()
    if writer:
        writer.stdin.close()
        writer.wait()
    return report


# A day with a blip each minute raises no alarm.
start = int(time.time()) - BACKLOG
with open("log", "w") as file:
    for second in range(BACKLOG):
        file.write(f"{start + second},drum_level,{20 if second % 60 == 30 else 50}\n")
        file.writelines(f"{start + second},s{n},5\n" for n in range(47))
    file.write("the end\n")
assert "There are no alarms." in report_after("Skipped", "file")

# Nor does a blip whose end takes well over a second to reach, though its delay has all but run out.
for kind, megabytes in ("file", 160), ("pipe", 50), ("fifo", 50):
    with open("log", "w") as file:
        file.write(f"{start},drum_level,20\n{start + 1}.999,drum_level,20\n")
        file.writelines(["#" * 999 + "\n"] * 1000 * megabytes)
        file.write(f"{start + 2},drum_level,50\nthe end\n")
    assert "There are no alarms." in report_after("Skipped", kind), kind

# A low reading and then silence raises the alarm, before the tile is stale.
for kind in "file", "pipe", "fifo":
    with open("log", "w") as file:
        file.write(f"{int(time.time())},drum_level,20\n")
    report = report_after("NEW ALARM", kind)
    [tile] = [line for line in report.splitlines() if line.startswith("Drum level low")]
    assert "NEW ALARM" in tile and "STALE" not in tile, (kind, tile)


def check_backfill(name, delay, levels):
    """Has a panel judge a late run of readings, ten to a second, without freezing for long."""
    write_tiles([f"Level low,level,%,below,30,40,{delay},60s", "Flame out,flame,lux,below,1,1,0s,60s"])
    now = int(time.time())
    start = now - len(levels) // 10 - 10
    with open("log", "w") as file:
        file.write(f"{now},level,50\n{now},flame,1\n")
        file.writelines(f"{start + n // 10}.{n % 10},level,{x}\n" for n, x in enumerate(levels))
        # This is judged last, and is listed first once the panel has got through the rest.
        file.write(f"{start - 1},flame,0.125\n")
    began = time.monotonic()
    panel = Panel("log")
    panel.until("0.125")
    took = time.monotonic() - began
    panel.quit()
    assert took < 30, f"{name} took {took:.0f} s"


# Half a million readings, in dips of any length, that end just before the delay does or just after.
for length in 1, 100, 35_000:
    levels = ([20] * length + [50]) * (500_000 // (length + 1))
    check_backfill(f"blips-of-{length}", f"{length * 100}ms", levels)
    check_backfill(f"alarms-of-{length}", f"{length * 100 - 1}ms", levels)
