#!/usr/bin/env python3
"""Runs the built program, $PROGRAM, on the feeds that a fake can't stand in for: a long backlog, a
pipe and a named pipe. SECONDS_OF_BACKLOG sets how many seconds of readings a backlog has."""
import contextlib
import os
import subprocess
import time

import day
from cases import case, run_cases
from running import Panel, readings_in, write, write_tiles

BACKLOG = range(day.SECONDS - int(os.environ.get("SECONDS_OF_BACKLOG", day.SECONDS)), day.SECONDS)


def rows_for(sensors, stale):
    return [f"Tile {n},{sensor},,above,10,8,2s,{stale}" for n, sensor in enumerate(sensors)]


TWENTY = [f"s{n}" for n in range(20)]

# A drum level with a two-second delay, among 47 other sensors.
OTHERS = [f"s{n}" for n in range(47)]
DRUM_ROWS = ["Drum level low,drum_level,%,below,30,40,2s,60s", *rows_for(OTHERS, "60s")]


@contextlib.contextmanager
def following_log(kind):
    """Starts a panel on the log, or on a pipe that stays open once the log has been sent."""
    if kind == "file":
        yield Panel("log")
    elif kind == "pipe":
        with subprocess.Popen(["cat", "log", "-"], stdin=subprocess.PIPE, stdout=subprocess.PIPE) as cat:
            yield Panel(stdin=cat.stdout)
    else:
        os.mkfifo("fifo")
        with subprocess.Popen("cat log - > fifo", shell=True, stdin=subprocess.PIPE):
            yield Panel("fifo")


def report_after(words, kind):
    """Returns what a panel on the log saves, once it has shown these words."""
    with following_log(kind) as panel:
        panel.until(words)
        return panel.save_and_quit()


@case()
def a_first_fault_near_the_start_of_a_backlog_is_saved_with_its_readings():
    def value(k, sensor):
        second = k - BACKLOG.start
        is_high = (sensor == "s7" and 100 <= second < 110) or (sensor == "s3" and second > 100)
        return 11 if is_high else 5

    write_tiles(rows_for(TWENTY, "30s"))
    day.write_log(day.lines(TWENTY, value, BACKLOG))
    from_file = Panel("log")
    print(f"read {len(BACKLOG) * len(TWENTY)} lines in {from_file.until('Skipped'):.1f} s")
    reports = [from_file.save_and_quit()]

    with subprocess.Popen(["cat", "log"], stdout=subprocess.PIPE) as cat:
        from_pipe = Panel(stdin=cat.stdout)
        from_pipe.until("Skipped")
        reports.append(from_pipe.save_and_quit())

    for report in reports:
        assert "First fault: Tile 7\n" in report, report[:1000]
        # From 61 seconds before the first crossing until 60 after the second.
        assert len(readings_in(report)) == 123 * len(TWENTY)


@case()
def a_named_pipe_needs_no_writer_at_first_and_one_writer_cannot_finish_the_line_of_another():
    write_tiles(rows_for(TWENTY, "30s"))
    os.mkfifo("fifo")
    panel = Panel("fifo")
    panel.until("no reading yet")
    now = int(time.time())
    write("fifo", f"{now - 9},s1,11\n{now - 6},s1,11\n{now - 5},s1,1")
    panel.until("cut off")
    write("fifo", f"{now - 9},s2,11\n{now - 6},s2,11\n")
    panel.until("TIED")
    report = panel.save_and_quit()
    assert "Tied for first fault: Tile 1 = Tile 2\n" in report and "CLEARED" not in report, report


@case()
def a_day_with_a_blip_each_minute_raises_no_alarm():
    def value(k, sensor):
        return 5 if sensor != "drum_level" else 20 if k % 60 == 30 else 50

    write_tiles(DRUM_ROWS)
    day.write_log(day.lines(["drum_level", *OTHERS], value, BACKLOG))
    assert "There are no alarms." in report_after("Skipped", "file")


@case(kind=["file", "pipe", "fifo"])
def a_blip_raises_no_alarm_though_its_end_takes_seconds_to_reach(kind):
    """Its delay has all but run out before the comments that hold the panel up."""
    write_tiles(DRUM_ROWS)
    start = f"{day.START},drum_level,20\n{day.START + 1}.999,drum_level,20\n"
    megabytes = 160 if kind == "file" else 50
    comments = ["#" * 999 + "\n"] * 1000 * megabytes
    day.write_log([start, *comments, day.line(2, "drum_level", 50)])
    assert "There are no alarms." in report_after("Skipped", kind)


@case(kind=["file", "pipe", "fifo"])
def a_low_reading_and_then_silence_raises_the_alarm_before_the_tile_is_stale(kind):
    write_tiles(DRUM_ROWS)
    write("log", f"{int(time.time())},drum_level,20\n")
    report = report_after("NEW ALARM", kind)
    [tile] = [line for line in report.splitlines() if line.startswith("Drum level low")]
    assert "NEW ALARM" in tile and "STALE" not in tile, tile


@case(length=[1, 100, 35_000], outlasts_delay=[False, True])
def half_a_million_late_readings_are_judged_without_freezing_for_long(length, outlasts_delay):
    """They come ten to a second, in dips that end just before the delay does or just after."""
    delay = length * 100 - 1 if outlasts_delay else length * 100
    write_tiles([f"Level low,level,%,below,30,40,{delay}ms,60s", "Flame out,flame,lux,below,1,1,0s,60s"])
    levels = ([20] * length + [50]) * (500_000 // (length + 1))
    now = int(time.time())
    start = now - len(levels) // 10 - 10
    with open("log", "w") as file:
        file.write(f"{now},level,50\n{now},flame,1\n")
        file.writelines(f"{start + n // 10}.{n % 10},level,{x}\n" for n, x in enumerate(levels))
        # This is judged last, and is listed first once the panel has got through the rest.
        file.write(f"{start - 1},flame,0.125\n")
    panel = Panel("log")
    took = panel.until("0.125")
    panel.quit()
    assert took < 30, f"it took {took:.0f} s"


run_cases()
