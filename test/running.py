"""Runs the built program, $PROGRAM, on a terminal of its own, for the scripts in this folder."""
import fcntl
import glob
import os
import pty
import select
import struct
import subprocess
import termios
import time


class Panel:
    def __init__(self, folder, *arguments, stdin=None):
        self.folder, self.output = folder, b""
        self.keyboard, terminal = pty.openpty()
        fcntl.ioctl(terminal, termios.TIOCSWINSZ, struct.pack("4H", 40, 100, 0, 0))
        self.process = subprocess.Popen(
            [os.environ["PROGRAM"], "panel.csv", *arguments, "--save-to", folder],
            stdin=stdin or terminal,
            stdout=terminal,
            start_new_session=True,
            preexec_fn=lambda: fcntl.ioctl(1, termios.TIOCSCTTY, 0),
        )
        os.close(terminal)

    def wait_for(self, text):
        deadline = time.monotonic() + 120
        while text.encode() not in self.output:
            assert time.monotonic() < deadline, f"it didn't show {text}: {self.output[-2000:]}"
            if select.select([self.keyboard], [], [], 1)[0]:
                self.output += os.read(self.keyboard, 65536)

    def wait(self, seconds):
        deadline = time.monotonic() + seconds
        while (left := deadline - time.monotonic()) > 0:
            if select.select([self.keyboard], [], [], left)[0]:
                self.output += os.read(self.keyboard, 65536)

    def shows(self, text):
        """Has the whole screen drawn again, and looks for the text there."""
        self.output = b""
        os.write(self.keyboard, b"\x0c")
        self.wait_for("pgup/pgdn")
        return text.encode() in self.output

    def quit(self):
        os.write(self.keyboard, b"qy")
        assert self.exit_code() == 0

    def stop(self, signal):
        self.process.send_signal(signal)
        assert self.exit_code() == -signal

    def exit_code(self):
        try:
            while os.read(self.keyboard, 65536):
                pass
        except OSError:
            pass  # On Linux, this is how a read says that the program has closed the terminal.
        os.close(self.keyboard)
        return self.process.wait()

    def save_and_quit(self):
        os.write(self.keyboard, b"s")
        self.wait_for("Saved")
        self.quit()
        [path] = glob.glob(f"{self.folder}/*")
        with open(path) as file:
            return file.read()
