#!/usr/bin/env python3
"""Replaces READINGS while the built program, $PROGRAM, follows it. A fake disk has no named pipes."""
import os
import threading
import time

from running import HEADING, Screen, write

write("panel.csv", HEADING + "Drum, d, %, below, 30, 40, 0s, 1h\n")


def send(path, value):
    """Starts a writer, which may have to wait for the panel to open the pipe."""
    writer = threading.Thread(target=write, args=(path, f"{time.time()},d,{value}\n"), daemon=True)
    writer.start()
    return writer


# A logger's start script removes its pipe, and makes it again.
os.mkfifo("pipe")
panel = Screen("unused", "pipe")
send("pipe", 50)
panel.until(lambda: panel.tile("Drum") == "50 % normal")
panel.wait(2)
for value, state in (20, "NEW ALARM"), (50, "CLEARED"):
    os.remove("pipe")
    os.mkfifo("pipe")
    writer = send("pipe", value)
    panel.until(lambda: state in panel.tile("Drum") and not writer.is_alive(), 1)
panel.quit()
