"""Writes large workbooks, and runs the built program on a terminal of 80 by 24."""
import fcntl
import json
import os
import pty
import select
import struct
import subprocess
import termios
import time

BANDS, MATERIALS, LIGHT = 2000, 40, 10**9
END_OF_FRAME = b"\x1b[?2026l"


def write_workbook(path, stacks, layers):
    stack = {
        "layers": [{"material": at, "thickness": 100} for at in range(layers)],
        "joints": ["series"] * (layers - 1),
    }
    book = {
        "bands": [{"wavelength": 280 + at, "light": LIGHT} for at in range(BANDS)],
        "materials": [
            {
                "name": f"Film {at}",
                "absorption": [band + at for band in range(BANDS)],
                "voltage": 0.5,
            }
            for at in range(MATERIALS)
        ],
        "stacks": [{"name": f"Stack {at}", **stack} for at in range(stacks)],
    }
    with open(path, "w") as file:
        json.dump(book, file)
    return book


class Program:
    def __init__(self, *arguments):
        self.keyboard, terminal = pty.openpty()
        fcntl.ioctl(terminal, termios.TIOCSWINSZ, struct.pack("4H", 24, 80, 0, 0))
        self.process = subprocess.Popen(
            [os.environ["PROGRAM"], *arguments],
            stdin=terminal, stdout=terminal, env={**os.environ, "TERM": "xterm"},
        )
        os.close(terminal)
        os.set_blocking(self.keyboard, False)
        self.read_until(END_OF_FRAME)

    def read_until(self, expected):
        shown = b""
        while expected not in shown:
            output = self.read_screen()
            assert output, f"it ended before it drew {expected}"
            shown += output

    def read_screen(self):
        select.select([self.keyboard], [], [])
        try:
            return os.read(self.keyboard, 1 << 16)
        except OSError:  # Linux reports a closed terminal as an error.
            return b""

    def press(self, keys):
        """Reads as it types, since the program stops taking keys while its output is unread."""
        unsent = keys.encode()
        while unsent:
            readable, writable, _ = select.select([self.keyboard], [self.keyboard], [])
            if readable:
                assert self.read_screen(), "it ended early"
            if writable:
                unsent = unsent[os.write(self.keyboard, unsent):]

    def time_key(self, key):
        """Returns the seconds until the screen is redrawn, so the key has to change it."""
        started = time.monotonic()
        os.write(self.keyboard, key.encode())
        self.read_until(END_OF_FRAME)
        return time.monotonic() - started

    def quit(self):
        self.press("q")
        while self.read_screen():
            pass
        assert self.process.wait() == 0
        os.close(self.keyboard)
