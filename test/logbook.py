#!/usr/bin/env python3
"""Runs the built program with a logbook, for what a fake can't show: real pipes, locks and kills,
folders that are replaced, and the speed and size of a day's readings from 48 sensors."""
import functools
import glob
import os
import random
import signal
import subprocess
import time

import day
from cases import case, run_cases
from running import Panel, readings_in, write, write_tiles

BOILER_ROWS = ["Level low,l,%,below,30,40,2s,60s", "Flame out,f,,below,1,1,0s,60s"]
DAY_ROWS = [f"Tile {n},s{n},,above,10,8,0s,600s" for n in range(48)]
SENSORS = [f"s{n}" for n in range(48)]


def healthy(k, sensor):
    return f"5.{(k + int(sensor[1:])) % 97}"


@functools.cache
def healthy_seconds():
    """Returns the lines of each second of a healthy day."""
    return ["".join(day.lines(SENSORS, healthy, [k])) for k in range(day.SECONDS)]


def time_to_load(*options):
    began = time.monotonic()
    panel = Panel("log", *options)
    panel.until("Skipped")
    took = time.monotonic() - began
    panel.quit()
    return took


def log_a_day_and_add_a_crossing():
    write_tiles(DAY_ROWS)
    day.write_log(healthy_seconds())
    time_to_load("--logbook", "book")
    write("log", day.line(day.SECONDS, "s7", 11), "a")


def bytes_written(panel):
    """Returns what Linux counts as the panel's writes to the disk, or 0 where nothing does."""
    path = f"/proc/{panel.process.pid}/io"
    if not os.path.exists(path):
        return 0
    with open(path) as file:
        return int(dict(line.split(": ") for line in file)["write_bytes"])


@case(kind=["pipe", "fifo"], attempt=range(5))
def a_line_that_is_piped_in_just_before_sigterm_is_not_lost(kind, attempt):
    write_tiles(BOILER_ROWS)
    if kind == "pipe":
        reader, writer = os.pipe()
        panel = Panel("--logbook", "book", stdin=reader)
        os.close(reader)
    else:
        os.mkfifo("fifo")
        panel = Panel("fifo", "--logbook", "book")
        writer = os.open("fifo", os.O_WRONLY)
    panel.until("no reading yet")
    os.write(writer, f"{time.time()},f,0\n".encode())
    panel.stop(signal.SIGTERM)
    os.close(writer)

    panel = Panel("--logbook", "book", stdin=subprocess.DEVNULL)
    panel.until("unacknowledged")
    assert "First fault: Flame out" in panel.save_and_quit()


@case()
def a_panel_whose_folders_are_replaced_catches_up_and_locks_the_new_logbook():
    write_tiles(BOILER_ROWS)
    now = time.time()
    write("log", f"{now - 9},f,0\n{now - 8},f,1\n")
    panel = Panel("log", "--logbook", "book")
    panel.until("CLEARED")
    panel.react("a")
    panel.until("0 unacknowledged", 10)

    # Each folder is replaced by a plain file, and then by a new folder.
    for folder, warning, reading in ("saved", "NOT SAVED", "f,0"), ("book", "NOT LOGGED", "l,20"):
        os.rename(folder, f"old-{folder}")
        write(folder, "")
        write("log", f"{time.time()},{reading}\n", "a")
        panel.until(warning)
        panel.wait(0.3)
        os.remove(folder)
        os.mkdir(folder)
        panel.until(lambda: not panel.has(warning), 10)
    assert len(glob.glob("saved/*")) == 1

    # Only a kill frees the logbook for a second panel, which has what happened in that while.
    command = [os.environ["PROGRAM"], "panel.csv", "log", "--logbook", "book"]
    refused = subprocess.run(command, capture_output=True, text=True)
    assert refused.returncode == 1 and "in use" in refused.stderr, refused
    panel.stop(signal.SIGKILL)
    second = Panel("--logbook", "book", stdin=subprocess.DEVNULL, save_to="second")
    second.until("2 in alarm", 10)
    assert "First fault: Flame out" in second.save_and_quit()


@case()
def a_day_loads_under_twice_as_slowly_with_a_logbook_which_stays_small():
    write_tiles(DAY_ROWS)
    day.write_log(healthy_seconds())
    runs = [(time_to_load(), time_to_load("--logbook", f"book-{attempt}")) for attempt in range(5)]
    plain, logged = map(min, zip(*runs))
    size = sum(os.path.getsize(path) for path in glob.glob("book-0/*", include_hidden=True))
    print(f"a day took {plain:.2f} s, or {logged:.2f} s with a logbook of {size / 1e6:.1f} MB")
    assert logged < 2 * plain and size < 50e6


@case()
def after_a_restart_a_crossing_lights_at_once_and_is_saved_with_the_minute_before_it():
    log_a_day_and_add_a_crossing()
    began = time.monotonic()
    panel = Panel("log", "--logbook", "book")
    panel.until("NEW ALARM")
    assert time.monotonic() - began < 2
    assert len(readings_in(panel.save_and_quit())) == 61 * 48 + 1


@case()
def healthy_sensors_add_little_to_the_logbook():
    """A rewrite waits until they've added as much as it writes. Once an hour the kept readings are
    trimmed and written again, which may fall in one of the two spells that are measured."""
    log_a_day_and_add_a_crossing()
    panel = Panel("log", "--logbook", "book")
    panel.until("NEW ALARM")
    panel.wait(1)
    added, written = [], []
    for start in day.SECONDS + 1, day.SECONDS + 5:
        size, count = os.path.getsize("book/first-fault.logbook"), bytes_written(panel)
        for k in range(start, start + 4):
            write("log", "".join(day.lines(SENSORS, healthy, [k])), "a")
            panel.wait(1)
        added.append(abs(os.path.getsize("book/first-fault.logbook") - size))
        written.append(bytes_written(panel) - count)
    panel.quit()
    assert 0 < min(added) < 4 * 20_000 and min(written) < 4 * 100_000, (added, written)


@case()
def a_panel_that_is_killed_in_a_backlog_ends_with_the_sequence_of_one_that_never_was():
    write_tiles(DAY_ROWS)
    with open("log", "w") as file:
        for second, lines in enumerate(healthy_seconds(), day.START):
            file.write(lines + (f"{second}.5,s{second % 48},11\n" if second % 9973 == 0 else ""))
    delays = [random.uniform(0, 0.7) for _ in range(8)]
    for delay in delays:
        panel = Panel("log", "--logbook", "book")
        panel.wait(delay)
        panel.stop(signal.SIGKILL)

    write("log", day.LAST_LINE, "a")
    sequences = []
    for panel in Panel("log", "--logbook", "book"), Panel("log"):
        panel.until("Skipped")
        report = panel.save_and_quit()
        sequences.append(report[report.index("SEQUENCE") :])
    assert sequences[0] == sequences[1] and "<- 8 Tile" in sequences[0], delays


run_cases()
