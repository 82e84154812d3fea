#!/usr/bin/env python3
"""Times a crossing in the built program, $PROGRAM, while a sequence with a day's readings from 48
sensors saves itself."""
import glob
import shutil
import time

import day
from cases import case, run_cases
from running import Panel, large_rows, write, write_tiles


def time_to_show(panel, reading, tile, words):
    write("log", f"{time.time()},{reading}\n", "a")
    return panel.until(lambda: words in panel.tile(tile))


def longest_wait():
    shutil.copy("day", "log")
    panel = Panel("log", "--logbook", "book")
    panel.until("Skipped 1 line")
    panel.react("a")
    panel.wait(1)
    waits = [time_to_show(panel, "s2,95", "T2", "NEW ALARM ★ FIRST")]

    # Every stage of the save is tried, and so is the logbook's catching up after it.
    saved_at = None
    while not saved_at or time.monotonic() - saved_at < 2:
        value = 100 + len(waits)
        waits.append(time_to_show(panel, f"s3,{value}", "T3", f"{value} NEW ALARM"))
        assert len(waits) < 1000, panel
        if not saved_at and panel.has("Saved saved/"):
            saved_at = time.monotonic()
    panel.quit()

    [path] = glob.glob("saved/*")
    with open(path, "rb") as file:
        report = file.read()
    assert report.count(b"  <- ") == 720 and report.count(b"  s48 ") == 1 + 86_400, report[:1000]
    for folder in "saved", "book":
        shutil.rmtree(folder)
    print(f"the longest of {len(waits)} waits was {max(waits):.2f} s")
    return max(waits)


@case()
def a_crossing_lights_on_time_while_a_long_sequence_saves_itself():
    write_tiles(large_rows())
    sensors = [f"s{n}" for n in range(1, 49)]
    lines = day.lines(sensors, lambda k, sensor: 95 if sensor == "s1" and k % 120 == 60 else 50)
    day.write_log(lines, "day")

    # The other scripts share the machine, so it has three tries.
    assert any(longest_wait() < 0.5 for _ in range(3))


run_cases()
