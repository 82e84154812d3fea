#!/usr/bin/env python3
"""Replaces READINGS while the built program, $PROGRAM, follows it. A fake disk has no named pipes."""
import contextlib
import os
import re
import threading
import time

from cases import case, run_cases
from running import Panel, write, write_tiles

ROWS = ["Drum, d, %, below, 30, 40, 0s, 1h"]
START = int(time.time()) - 10


def send(path, value):
    """Starts a writer, which may have to wait for the panel to open the pipe."""
    writer = threading.Thread(target=write, args=(path, f"{time.time()},d,{value}\n"), daemon=True)
    writer.start()
    return writer


def make(path, kind):
    write(path, "") if kind == "file" else os.mkfifo(path)


def dip(level):
    """Each level has a second of its own, so two dips can't overlap, however close their writes."""
    return f"{START + level},d,{level}\n{START + level}.5,d,50\n"


def keep_busy(file, stop):
    with contextlib.suppress(BrokenPipeError):
        while not stop.wait(0.001):
            file.write(b"# still here\n")


@case()
def a_named_pipe_that_a_logger_removes_and_makes_again_is_followed():
    write_tiles(ROWS)
    os.mkfifo("pipe")
    panel = Panel("pipe")
    send("pipe", 50)
    panel.until(lambda: panel.tile("Drum") == "50 % normal")
    panel.wait(2)
    for value, state in (20, "NEW ALARM"), (50, "CLEARED"):
        os.remove("pipe")
        os.mkfifo("pipe")
        writer = send("pipe", value)
        panel.until(lambda: state in panel.tile("Drum") and not writer.is_alive(), 1)
    panel.quit()


@case(
    old=["file", "unused pipe", "closed pipe", "quiet pipe", "busy pipe"],
    new=["file", "pipe"],
    is_remade_twice=[False, True],
)
def the_old_input_is_read_until_the_new_one_has_something_in_it(old, new, is_remade_twice):
    """Each low reading is an alarm, so the saved sequence has them all."""
    write_tiles(ROWS)
    make("input", old)
    panel, sent, stop = Panel("input"), [], threading.Event()
    panel.until(lambda: panel.tile("Drum"))
    panel.wait(0.2)
    if old != "unused pipe":
        first = open("input", "ab", buffering=0)
        first.write(dip(1).encode())
        sent.append(1)
        if old == "closed pipe":
            first.close()
        if old == "busy pipe":
            threading.Thread(target=keep_busy, args=(first, stop)).start()

    try:
        for kind in ["pipe"] * is_remade_twice + [new]:
            os.remove("input")
            make("input", kind)
            panel.wait(0.3)
        if sent and not first.closed:
            first.write(dip(2).encode())
            sent.append(2)
        threading.Thread(target=write, args=("input", dip(3)), daemon=True).start()
        panel.until("Drum 3 % cleared", 5)
    finally:
        stop.set()

    report = panel.save_and_quit()
    assert re.findall(r"(\d+) % +<-", report) == [str(level) for level in sent + [3]], report


run_cases()
