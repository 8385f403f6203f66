#!/usr/bin/env python3
"""Takes a large workbook, with the most light allowed, through each page of the built program."""
import csv
import fcntl
import json
import os
import pty
import signal
import struct
import subprocess
import termios

BANDS, LAYERS, STACKS, LIGHT = 2000, 40, 20, 10**9

stack = {
    "layers": [{"material": at, "thickness": 100} for at in range(LAYERS)],
    "joints": ["series"] * (LAYERS - 1),
}
with open("large.json", "w") as file:
    json.dump({
        "bands": [{"wavelength": 280 + at, "light": LIGHT} for at in range(BANDS)],
        "materials": [
            {"name": f"Film {at}", "absorption": [band + at for band in range(BANDS)]}
            for at in range(LAYERS)
        ],
        "stacks": [{"name": f"Stack {at}", **stack} for at in range(STACKS)],
    }, file)

signal.alarm(60)
keyboard, terminal = pty.openpty()
fcntl.ioctl(terminal, termios.TIOCSWINSZ, struct.pack("4H", 24, 80, 0, 0))
program = subprocess.Popen(
    [os.environ["PROGRAM"], "large.json", "--comparison", "large.csv"],
    stdin=terminal, stdout=terminal, env={**os.environ, "TERM": "xterm"},
)
os.close(terminal)


def read_screen():
    try:
        return os.read(keyboard, 1 << 16)
    except OSError:  # Linux reports a closed terminal as an error.
        return b""


shown = b""
while b"Passed" not in shown:
    output = read_screen()
    assert output, "it ended before it drew the stack"
    shown += output

# Match the top layer, visit the other pages, save the comparison and quit.
os.write(keyboard, b"f\r\t\tsq")
while read_screen():
    pass
assert program.wait() == 0

with open("large.csv", encoding="utf-8-sig") as file:
    rows = list(csv.reader(file))[1:]
assert len(rows) == STACKS * LAYERS
assert all(sum(map(int, row[-3:])) == BANDS * LIGHT for row in rows), "light was lost"
assert float(rows[0][5]) > float(rows[LAYERS][5]), "the match didn't help"
with open("large.json") as file:
    assert json.load(file)["stacks"][0]["layers"][0]["thickness"] < 100
