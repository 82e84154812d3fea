"""Runs the built program, $PROGRAM, on a terminal of its own, for the scripts in this folder."""
import atexit
import fcntl
import glob
import os
import pty
import re
import select
import struct
import subprocess
import termios
import time

COLUMNS, ROWS = 80, 24
END_OF_FRAME = b"\x1b[?2026l"


def write(path, text, mode="w"):
    with open(path, mode) as file:
        file.write(text)


def write_tiles(rows):
    write("panel.csv", "\n".join(["tile,sensor,unit,trips,limit,recovery,delay,stale", *rows]))


def large_rows(count=48):
    return [f"T{n}, s{n}, , above, 90, 80, 0s, 1h" for n in range(1, count + 1)]


def readings_in(report):
    """Returns the rows of a report's table of readings."""
    return report[report.index("READINGS") :].splitlines()[2:]


class Panel:
    """The program, running with the tiles of panel.csv. `frames` has the words of each frame that
    has been read from its terminal."""

    def __init__(self, *arguments, stdin=None, save_to="saved"):
        self.save_to, self.unplayed, self.frames = save_to, b"", []
        self.cells, self.row, self.column = [[" "] * COLUMNS for _ in range(ROWS)], 0, 0
        self.terminal, its_end = pty.openpty()
        fcntl.ioctl(its_end, termios.TIOCSWINSZ, struct.pack("4H", ROWS, COLUMNS, 0, 0))
        self.process = subprocess.Popen(
            [os.environ["PROGRAM"], "panel.csv", *arguments, "--save-to", save_to],
            stdin=stdin or its_end,
            stdout=its_end,
            start_new_session=True,
            preexec_fn=lambda: fcntl.ioctl(1, termios.TIOCSCTTY, 0),
        )
        os.close(its_end)
        atexit.register(self.process.kill)

    def _watch(self, test, seconds):
        """Plays what the program draws until the test passes. Returns false if time runs out."""
        deadline = time.monotonic() + seconds
        while not test():
            left = deadline - time.monotonic()
            if left <= 0:
                return False
            if select.select([self.terminal], [], [], min(left, 0.01))[0]:
                drawn = self.unplayed + os.read(self.terminal, 65536)
                *frames, self.unplayed = drawn.split(END_OF_FRAME)
                for frame in frames:
                    self._play(frame.decode())
        return True

    def _play(self, frame):
        for numbers, command, char in re.findall(r"\x1b\[([?\d;]*)(\w)|(.)", frame):
            if command == "H":
                self.row, self.column = (int(number) - 1 for number in numbers.split(";"))
            elif command in ("J", "K"):
                for row in range(ROWS) if command == "J" else [self.row]:
                    self.cells[row] = [" "] * COLUMNS
            elif char:
                self.cells[self.row][self.column] = char
                self.column += 1
        self.frames.append(self.words())

    def wait(self, seconds):
        self._watch(lambda: False, seconds)

    def until(self, condition, seconds=120):
        """Waits until the screen has these words, or this function returns true. Returns how long
        that took."""
        began = time.monotonic()
        test = condition if callable(condition) else lambda: self.has(condition)
        assert self._watch(test, seconds), f"{condition} never came:\n{self}"
        return time.monotonic() - began

    def lines(self):
        return ["".join(row) for row in self.cells]

    def __str__(self):
        return "\n".join(self.lines())

    def words(self):
        return " ".join(str(self).split())

    def has(self, words):
        return words in self.words()

    def tile(self, name):
        """Returns the words below a tile's name, or "" if it isn't on the screen."""
        lines = self.lines()
        for row in 2, 6, 10:
            for name_found in re.finditer(f"(?<= ){name} ", lines[row]):
                below = (line[name_found.start() :][:18] for line in lines[row + 1 : row + 3])
                return " ".join(" ".join(below).split())
        return ""

    def press(self, keys):
        os.write(self.terminal, keys.encode())

    def react(self, keys):
        """Presses keys as soon as a person could. A script could otherwise answer a frame before
        the panel has returned from sending it."""
        self.wait(0.1)
        self.press(keys)

    def quit(self):
        self.press("qy")
        assert self._exit_code() == 0

    def stop(self, signal):
        self.process.send_signal(signal)
        assert self._exit_code() == -signal

    def _exit_code(self):
        try:
            while os.read(self.terminal, 65536):
                pass
        except OSError:
            pass  # On Linux, this is how a read says that the program has closed the terminal.
        os.close(self.terminal)
        return self.process.wait()

    def save_and_quit(self):
        """Returns the report that `s` saves, which has to be the only one, and removes its file."""
        self.press("s")
        self.until("Saved")
        self.quit()
        [path] = glob.glob(f"{self.save_to}/*")
        with open(path) as file:
            report = file.read()
        os.remove(path)
        return report
