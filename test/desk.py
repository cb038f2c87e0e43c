"""Runs the built program, $PROGRAM, on a pseudo-terminal, for the scripts beside this."""
import fcntl
import os
import pty
import select
import struct
import subprocess
import termios
import time

HEADINGS = "box capacity_mm folder title thickness_mm retention event event_date hold".split()
OUTLINE = "▾".encode()


class Desk:
    """Imports in.csv into archive.json, and stops the program when its `with` block ends."""

    def __enter__(self):
        self.keyboard, terminal = pty.openpty()
        fcntl.ioctl(terminal, termios.TIOCSWINSZ, struct.pack("4H", 24, 80, 0, 0))
        command = [os.environ["PROGRAM"], "archive.json", "--import", "in.csv"]
        self.program = subprocess.Popen(command, stdin=terminal, stdout=terminal)
        os.close(terminal)
        return self

    def __exit__(self, *_):
        self.program.kill()

    def press(self, keys, expected, most_seconds=float("inf")):
        started, shown = time.time(), b""
        os.write(self.keyboard, keys)
        while expected not in shown:
            assert select.select([self.keyboard], [], [], 60)[0], f"it never showed {expected}"
            shown += os.read(self.keyboard, 65536)
        seconds = time.time() - started
        print(f"{keys}: {seconds:.2f} s")
        assert seconds < most_seconds
        return shown.decode(errors="replace")

    def quit(self):
        os.write(self.keyboard, b"q")
        try:
            while os.read(self.keyboard, 65536):
                pass
        except OSError:
            pass  # On Linux, this is how a read says that the program has closed the terminal.
        assert self.program.wait() == 0
