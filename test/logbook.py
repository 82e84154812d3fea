#!/usr/bin/env python3
"""Runs the built program with a logbook, for what a fake can't show: real pipes, locks and kills,
folders that are replaced, and the speed and size of a day's readings from 48 sensors."""
import glob
import os
import random
import shutil
import signal
import subprocess
import time

from running import Panel, write, write_tiles


def bytes_written(panel):
    """Returns what Linux counts as the panel's writes to the disk, or 0 where nothing does."""
    path = f"/proc/{panel.process.pid}/io"
    if not os.path.exists(path):
        return 0
    with open(path) as file:
        return int(dict(line.split(": ") for line in file)["write_bytes"])


def from_sequence(report):
    return report[report.index("SEQUENCE") :]


write_tiles(["Level low,l,%,below,30,40,2s,60s", "Flame out,f,,below,1,1,0s,60s"])

# A line that's written to a pipe just before SIGTERM isn't lost.
os.mkfifo("fifo")
for kind in "pipe", "fifo":
    for attempt in range(5):
        name = f"{kind}-{attempt}"
        if kind == "pipe":
            reader, writer = os.pipe()
            panel = Panel("--logbook", f"{name}-book", stdin=reader)
            os.close(reader)
        else:
            panel = Panel("fifo", "--logbook", f"{name}-book")
            writer = os.open("fifo", os.O_WRONLY)
        panel.until("no reading yet")
        os.write(writer, f"{time.time()},f,0\n".encode())
        panel.stop(signal.SIGTERM)
        os.close(writer)
        panel = Panel("--logbook", f"{name}-book", stdin=subprocess.DEVNULL)
        panel.until("unacknowledged")
        assert "First fault: Flame out" in panel.save_and_quit(), name

# The folder for saves, and then the logbook's, is replaced by a plain file, and then a new folder.
now = time.time()
write("log", f"{now - 9},f,0\n{now - 8},f,1\n")
panel = Panel("log", "--logbook", "book")
panel.until("CLEARED")
panel.react("a")
panel.until("0 unacknowledged", 10)
for folder, warning, reading in ("saved", "NOT SAVED", "f,0"), ("book", "NOT LOGGED", "l,20"):
    os.rename(folder, f"old-{folder}")
    write(folder, "")
    write("log", f"{time.time()},{reading}\n", "a")
    panel.until(warning)
    panel.wait(0.3)
    os.remove(folder)
    os.mkdir(folder)
    panel.until(lambda: not panel.has(warning), 10)
assert len(glob.glob("saved/*")) == 1

# Only a kill frees the logbook for a second panel, which has what happened in that while.
command = [os.environ["PROGRAM"], "panel.csv", "log", "--logbook", "book"]
second = subprocess.run(command, capture_output=True, text=True)
assert second.returncode == 1 and "in use" in second.stderr, second
panel.stop(signal.SIGKILL)
panel = Panel("--logbook", "book", stdin=subprocess.DEVNULL, save_to="second")
panel.until("2 in alarm", 10)
assert "First fault: Flame out" in panel.save_and_quit()

# A day of readings. Its last line is damaged, to show when it's read.
shutil.rmtree("saved")
write_tiles(f"Tile {n},s{n},,above,10,8,0s,600s" for n in range(48))
end = int(time.time()) - 60


def healthy(second):
    return "".join(f"{second},s{n},5.{(second + n) % 97}\n" for n in range(48))


with open("log", "w") as file:
    file.writelines(healthy(second) for second in range(end - 86_400, end))
    file.write("the end\n")


def time_to_load(*options):
    began = time.monotonic()
    loading = Panel("log", *options)
    loading.until("Skipped")
    took = time.monotonic() - began
    loading.quit()
    return took


runs = [(time_to_load(), time_to_load("--logbook", f"day-{attempt}")) for attempt in range(5)]
plain, logged = map(min, zip(*runs))
size = sum(os.path.getsize(path) for path in glob.glob("day-0/*", include_hidden=True))
print(f"a day took {plain:.2f} s, or {logged:.2f} s with a logbook of {size / 1e6:.1f} MB")
assert logged < 2 * plain and size < 50e6

# After a restart, a crossing lights its tile at once, and is saved with the minute before it.
write("log", f"{end},s7,11\n", "a")
began = time.monotonic()
panel = Panel("log", "--logbook", "day-0")
panel.until("NEW ALARM")
assert time.monotonic() - began < 2
report = panel.save_and_quit()
assert len(report[report.index("READINGS") :].splitlines()) == 2 + 61 * 48 + 1

# Healthy sensors add little, and a rewrite waits until they've added as much as it writes. Once an
# hour the kept readings are trimmed and written again, which may fall in one of these two spells.
panel = Panel("log", "--logbook", "day-1")
panel.until("NEW ALARM")
panel.wait(1)
added, written = [], []
for start in end + 1, end + 5:
    size, count = os.path.getsize("day-1/first-fault.logbook"), bytes_written(panel)
    for second in range(start, start + 4):
        write("log", healthy(second), "a")
        panel.wait(1)
    added.append(abs(os.path.getsize("day-1/first-fault.logbook") - size))
    written.append(bytes_written(panel) - count)
panel.quit()
assert 0 < min(added) < 4 * 20_000 and min(written) < 4 * 100_000, (added, written)

# However often it's killed in a backlog, it ends with the sequence of a panel that never was.
with open("log", "w") as file:
    for second in range(end - 86_400, end):
        file.write(healthy(second) + (f"{second}.5,s{second % 48},11\n" if second % 9973 == 0 else ""))
delays = [random.uniform(0, 0.7) for _ in range(8)]
for delay in delays:
    panel = Panel("log", "--logbook", "killed-book")
    panel.wait(delay)
    panel.stop(signal.SIGKILL)
write("log", "the end\n", "a")
reports = []
for panel in Panel("log", "--logbook", "killed-book"), Panel("log"):
    panel.until("Skipped")
    reports.append(from_sequence(panel.save_and_quit()))
assert reports[0] == reports[1] and "<- 8 Tile" in reports[0], delays
