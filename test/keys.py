#!/usr/bin/env python3
"""Presses keys while the built program, $PROGRAM, is busy or suspended. Only a real terminal shows
which of a reading, a key and a frame comes first."""
import contextlib
import signal
import time

from cases import case, run_cases
from running import Panel, large_rows, write, write_tiles

RIGHT, ENTER = "\x1b[C", "\r"


def stamped(reading):
    time.sleep(1e-5)  # Two crossings in the same microsecond would be tied.
    return f"{time.time()},{reading}\n"


def report(*readings):
    write("log", "".join(map(stamped, readings)), "a")


def start(alarms=(), history=""):
    write_tiles(large_rows())
    write("log", history)
    report(*(f"s{n},50" for n in range(1, 49)), *(f"s{n},95" for n in alarms))
    panel = Panel("log")
    panel.until(f"{len(alarms)} unacknowledged 0 stale")
    return panel


def hide(panel):
    panel.press("h")
    panel.until(" hidden")


@contextlib.contextmanager
def suspended(panel):
    panel.wait(0.2)
    panel.process.send_signal(signal.SIGSTOP)
    panel.wait(0.1)
    yield
    panel.wait(0.3)
    panel.process.send_signal(signal.SIGCONT)
    panel.wait(1)


def make_healthy(panel):
    panel.react("a")
    report("t,50")
    panel.until("1 hidden", 30)
    panel.wait(0.1)
    panel.frames.clear()


@case()
def enter_leaves_an_alarm_that_a_long_backfill_had_kept_off_the_screen():
    now = time.time()
    panel = start(history="".join(f"{now - 3000 + n / 100:.2f},s1,50\n" for n in range(300_000)))
    hide(panel)
    backfill = "".join(f"{now - 3300 + n / 100:.2f},s1,50\n" for n in range(20_000))
    write("log", f"{backfill}{time.time()},s7,95\n", "a")
    panel.wait(0.3)
    assert panel.has("All tiles are hidden")
    panel.press(ENTER)
    panel.until(lambda: panel.tile("T7"))
    panel.wait(2)
    assert panel.tile("T7") == "95 NEW ALARM ★ FIRST", panel.tile("T7")
    panel.press(ENTER)
    panel.until(lambda: panel.tile("T7") == "95 ALARM ★ FIRST")
    panel.quit()


@case()
def a_covers_the_alarms_that_were_counted_though_out_of_sight_and_no_other():
    panel = start([20, 33])
    with suspended(panel):
        report("s25,95", "s25,50")
        panel.press("a")
    hide(panel)
    assert panel.has("2 in alarm 1 unacknowledged"), panel
    states = [panel.tile(name).split()[1] for name in ("T20", "T25", "T33")]
    assert states == ["ALARM", "CLEARED", "ALARM"], panel
    panel.press("a")
    panel.until(lambda: panel.has("0 unacknowledged") and not panel.tile("T25"))
    panel.quit()


@case(has_reading=[False, True])
def keys_typed_ahead_act_in_order_but_not_on_an_alarm_that_came_meanwhile(has_reading):
    panel = start([20, 33])
    hide(panel)
    with suspended(panel):
        if has_reading:
            report("s25,95")
        panel.press(RIGHT + ENTER)
    assert "NEW ALARM" in panel.tile("T20"), panel
    assert panel.tile("T25") == "95 NEW ALARM" if has_reading else panel.tile("T33") == "95 ALARM"
    panel.quit()


@case()
def enter_waits_for_a_hidden_tile_that_comes_back_to_be_drawn():
    write_tiles(["Hot,t,C,above,90,80,0s,1h"])
    write("log", stamped("t,50"))
    panel = Panel("log")
    panel.until("normal")
    panel.press("h")
    for lead in 0, 0.02, 0.04, 0.06:
        # The panel is held up, so that the reading and the key are both waiting.
        make_healthy(panel)
        report("t,95")
        panel.wait(lead)
        panel.process.send_signal(signal.SIGSTOP)
        panel.press(ENTER)
        panel.wait(0.2)
        panel.process.send_signal(signal.SIGCONT)
        panel.until(lambda: any("NEW ALARM" in frame for frame in panel.frames))

        # A key counts once the tile has been drawn, as soon as anyone could react.
        make_healthy(panel)
        report("t,95")
        panel.until("NEW ALARM")
        panel.react(ENTER)
        panel.until("0 unacknowledged", 30)
    panel.quit()


run_cases()
