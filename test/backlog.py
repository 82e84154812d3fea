#!/usr/bin/env python3
"""Gives the built program, $PROGRAM, a day's log from 20 sensors, which takes long enough to read that
old readings are dropped on the way."""
import collections
import os
import subprocess
import threading
import time

import day
from cases import case, run_cases
from running import Panel, large_rows, readings_in, write, write_tiles

SENSORS = ["t", "s"] + [f"s{n}" for n in range(1, 19)]
ROWS = ["Hot, t, C, above, 90, 80, 0s, 1h", "Slow, s, C, above, 90, 80, 10m, 1h", *large_rows(18)]
HEALTHY = tuple(day.lines(SENSORS, lambda k, sensor: 50))


def log_of(is_slow_high=lambda k: False, hot_at=1000):
    """Returns a day's lines, in which `t` is high at `hot_at`, unless that's None."""
    lines = list(HEALTHY)
    for k in range(day.SECONDS):
        if k == hot_at:
            lines[place(k, "t")] = day.line(k, "t", 95)
        if is_slow_high(k):
            lines[place(k, "s")] = day.line(k, "s", 95)
    return lines


def is_in_a_blip(k):
    return 900 <= k < 1200 or 39_800 <= k < 40_100


def is_in_a_long_blip(k):
    return k < 84_000 and k % 600 >= 120


def place(k, sensor):
    return k * len(SENSORS) + SENSORS.index(sensor)


def swapped(lines, k, sensor):
    lines, first, second = list(lines), place(k, sensor), place(k + 1, sensor)
    lines[first], lines[second] = lines[second], lines[first]
    return lines


def settle(panel, times_read=1):
    panel.until(f"Skipped {times_read} line")
    panel.wait(1.5)


def panel_after(lines, is_piped=False):
    """Returns a panel that has read these lines, and judged the late ones."""
    write_tiles(ROWS)
    day.write_log(lines)
    if is_piped:
        panel = Panel(stdin=subprocess.Popen(["cat", "log"], stdout=subprocess.PIPE).stdout)
    else:
        panel = Panel("log")
    settle(panel)
    return panel


def alarms_in(report):
    rows = report.split("\n\n")[1].splitlines()[2:]
    return [next(word for word in row.split() if word in ("Hot", "Slow")) for row in rows]


def acknowledge(panel):
    panel.react("a")
    panel.until("0 unacknowledged")


def check_only_alarm_is_finished(panel):
    assert panel.has("0 in alarm 0 unacknowledged"), panel
    assert [panel.tile("Hot"), panel.tile("Slow")] == ["50 C normal"] * 2, panel
    assert alarms_in(panel.save_and_quit()) == ["Hot"]


def pour(text, pipe, seconds):
    began, size = time.monotonic(), len(text) // 1000 + 1
    with open(pipe, "w") as file:
        for piece in range(1000):
            time.sleep(max(began + seconds * piece / 1000 - time.monotonic(), 0))
            file.write(text[piece * size : (piece + 1) * size])


@case(is_piped=[False, True])
def two_swapped_lines_do_not_join_blips_that_are_hours_apart(is_piped):
    report = panel_after(swapped(log_of(is_in_a_blip), 40_000, "s"), is_piped).save_and_quit()
    assert alarms_in(report) == ["Hot"], alarms_in(report)


@case(hot_at=[1000, 40_000])
def a_swapped_crossing_is_saved_with_the_readings_of_every_sensor(hot_at):
    lines = log_of(is_in_a_blip) if hot_at == 1000 else log_of(hot_at=hot_at)
    report = panel_after(swapped(lines, hot_at, "t")).save_and_quit()
    assert alarms_in(report) == ["Hot"], alarms_in(report)
    assert len(readings_in(report)) == 2440, len(readings_in(report))
    assert readings_in(report) == readings_in(panel_after(lines).save_and_quit())


@case()
def a_crossing_that_is_five_minutes_late_is_saved_with_the_readings_of_every_sensor():
    lines = log_of(hot_at=40_000)
    crossing = lines.pop(place(40_000, "t"))
    lines.insert(lines.index(day.line(40_300, "t", 50)) + 1, crossing)
    report = panel_after(lines).save_and_quit()
    assert alarms_in(report) == ["Hot"], alarms_in(report)
    counts = collections.Counter(row.split()[1] for row in readings_in(report))
    assert counts == {sensor: 122 for sensor in SENSORS}, counts


@case()
def an_early_blip_of_a_day_with_19_200_turns_is_known_when_its_line_comes_again():
    panel = panel_after(log_of(lambda k: k % 9 == 1, hot_at=None))
    write("log", day.line(10, "s", 95), "a")
    panel.wait(3)
    assert panel.lines()[0].strip() == "No alarms", panel
    assert panel.tile("Slow") == "50 C normal", panel
    assert not panel.has("CLOCK?") and not panel.has("in doubt"), panel
    panel.quit()


@case()
def a_log_that_is_piped_in_again_slowly_after_a_restart_changes_no_alarm():
    write_tiles(ROWS)
    text = "".join(log_of(is_in_a_long_blip)) + day.LAST_LINE

    def panel_after_pouring(seconds):
        reader, writer = os.pipe()
        panel = Panel("--logbook", "book", stdin=reader)
        os.close(reader)
        threading.Thread(target=pour, args=(text, writer, seconds), daemon=True).start()
        settle(panel)
        return panel

    first = panel_after_pouring(0)
    acknowledge(first)
    first.quit()
    check_only_alarm_is_finished(panel_after_pouring(10))


@case()
def a_log_that_is_replaced_by_a_copy_changes_no_alarm():
    lines = log_of(is_in_a_long_blip)
    panel = panel_after(lines)
    acknowledge(panel)
    day.write_log(lines, "copy")
    os.rename("copy", "log")
    settle(panel, times_read=2)
    check_only_alarm_is_finished(panel)


@case()
def a_real_backfill_raises_its_alarm():
    lines = log_of(lambda k: 5200 <= k < 6100)
    missing = {place(k, "s") for k in range(5000, 7000)}
    panel = panel_after(line for index, line in enumerate(lines) if index not in missing)
    write("log", "".join(lines[index] for index in sorted(missing)), "a")
    panel.until(lambda: "CLEARED" in panel.tile("Slow"))
    report = panel.save_and_quit()
    assert alarms_in(report) == ["Hot", "Slow"] and "+1:10:00  Slow" in report, report[:1000]


run_cases()
