"""Runs the built program, $PROGRAM, on a terminal of its own, for the scripts in this folder."""
import atexit
import fcntl
import glob
import os
import pty
import re
import select
import struct
import subprocess
import termios
import time

HEADING = "tile,sensor,unit,trips,limit,recovery,delay,stale\n"


def write(path, text, mode="w"):
    with open(path, mode) as file:
        file.write(text)


class Panel:
    def __init__(self, folder, *arguments, stdin=None, size=(100, 40)):
        self.folder, self.output = folder, b""
        self.keyboard, terminal = pty.openpty()
        fcntl.ioctl(terminal, termios.TIOCSWINSZ, struct.pack("4H", size[1], size[0], 0, 0))
        self.process = subprocess.Popen(
            [os.environ["PROGRAM"], "panel.csv", *arguments, "--save-to", folder],
            stdin=stdin or terminal,
            stdout=terminal,
            start_new_session=True,
            preexec_fn=lambda: fcntl.ioctl(1, termios.TIOCSCTTY, 0),
        )
        os.close(terminal)

    def wait_for(self, text):
        deadline = time.monotonic() + 120
        while text.encode() not in self.output:
            assert time.monotonic() < deadline, f"it didn't show {text}: {self.output[-2000:]}"
            if select.select([self.keyboard], [], [], 1)[0]:
                self.output += os.read(self.keyboard, 65536)

    def wait(self, seconds):
        deadline = time.monotonic() + seconds
        while (left := deadline - time.monotonic()) > 0:
            if select.select([self.keyboard], [], [], left)[0]:
                self.output += os.read(self.keyboard, 65536)

    def react(self, keys):
        """A script could answer a frame before the panel has returned from sending it."""
        self.wait(0.1)
        os.write(self.keyboard, keys)

    def shows(self, text):
        """Has the whole screen drawn again, and looks for the text there."""
        self.output = b""
        os.write(self.keyboard, b"\x0c")
        self.wait_for("pgup/pgdn")
        return text.encode() in self.output

    def quit(self):
        os.write(self.keyboard, b"qy")
        assert self.exit_code() == 0

    def stop(self, signal):
        self.process.send_signal(signal)
        assert self.exit_code() == -signal

    def exit_code(self):
        try:
            while os.read(self.keyboard, 65536):
                pass
        except OSError:
            pass  # On Linux, this is how a read says that the program has closed the terminal.
        os.close(self.keyboard)
        return self.process.wait()

    def save_and_quit(self):
        os.write(self.keyboard, b"s")
        self.wait_for("Saved")
        self.quit()
        [path] = glob.glob(f"{self.folder}/*")
        with open(path) as file:
            return file.read()


class Screen(Panel):
    """A panel on a terminal of 80x24, which can be read without pressing a key."""

    def __init__(self, folder, *arguments, stdin=None):
        super().__init__(folder, *arguments, stdin=stdin, size=(80, 24))
        self.cells, self.row, self.column = [[" "] * 80 for _ in range(24)], 0, 0
        atexit.register(self.process.kill)

    def lines(self):
        """Returns the lines of the last whole frame that has been read."""
        frames, _, self.output = self.output.rpartition(b"\x1b[?2026l")
        for numbers, command, char in re.findall(r"\x1b\[([?\d;]*)(\w)|(.)", frames.decode()):
            if command == "H":
                self.row, self.column = (int(number) - 1 for number in numbers.split(";"))
            elif command in ("J", "K"):
                for row in range(24) if command == "J" else [self.row]:
                    self.cells[row] = [" "] * 80
            elif char:
                self.cells[self.row][self.column] = char
                self.column += 1
        return ["".join(row) for row in self.cells]

    def has(self, words):
        return words in " ".join(" ".join(self.lines()).split())

    def tile(self, name):
        """Returns the words below a tile's name, or "" if it isn't on the screen."""
        lines = self.lines()
        for row in 2, 6, 10:
            for name_found in re.finditer(f"(?<= ){name} ", lines[row]):
                below = (line[name_found.start() :][:18] for line in lines[row + 1 : row + 3])
                return " ".join(" ".join(below).split())
        return ""

    def until(self, test, seconds=120):
        """Waits for the test to pass, and returns how long that took."""
        began = time.monotonic()
        while not test():
            assert time.monotonic() - began < seconds, "\n".join(["it never came:", *self.lines()])
            self.wait(0.01)
        return time.monotonic() - began

    def press(self, keys):
        os.write(self.keyboard, keys.encode())
