#!/usr/bin/env python3
"""Races Enter against a reading that brings a hidden tile back, in the built program, $PROGRAM. Only
a real terminal shows which of a tick, a key and a frame comes first."""
import os
import signal
import time

from running import Panel

with open("panel.csv", "w") as file:
    file.write("tile,sensor,unit,trips,limit,recovery,delay,stale\nHot,t,C,above,90,80,0s,1h\n")


def report(value):
    with open("log", "a") as file:
        file.write(f"{time.time()},t,{value}\n")


def wait_until_shown(text):
    deadline = time.monotonic() + 30
    while not panel.shows(text):
        assert time.monotonic() < deadline, f"it didn't show {text}: {panel.output[-2000:]}"


def make_healthy():
    panel.react(b"a")
    report(50)
    wait_until_shown("1 hidden")
    panel.wait(0.1)
    panel.output = b""


report(50)
panel = Panel("unused", "log")
panel.wait_for("normal")
os.write(panel.keyboard, b"h")
for lead in 0, 0.02, 0.04, 0.06:
    # The panel is held up, so that the reading and the key are both waiting.
    make_healthy()
    report(95)
    panel.wait(lead)
    panel.process.send_signal(signal.SIGSTOP)
    os.write(panel.keyboard, b"\r")
    panel.wait(0.2)
    panel.process.send_signal(signal.SIGCONT)
    panel.wait_for("NEW ALARM")

    # A key counts once the tile has been drawn, as soon as anyone could react.
    make_healthy()
    report(95)
    panel.wait_for("NEW ALARM")
    panel.react(b"\r")
    wait_until_shown("0 unacknowledged")
panel.quit()
