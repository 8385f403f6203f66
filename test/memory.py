#!/usr/bin/env python3
"""Makes 2,000 changes to the stacks of a large workbook in under 100 MB, and undoes them all."""
import json
import resource
import signal
import sys

from support import Program, write_workbook

CHANGES = 2000


def check(stacks, layers, keys):
    book = write_workbook("long.json", stacks, layers)
    program = Program("long.json")
    program.press(keys + "u" * CHANGES)
    program.quit()

    unit = 1 if sys.platform == "darwin" else 1024
    peak = resource.getrusage(resource.RUSAGE_CHILDREN).ru_maxrss * unit // 10**6
    print(f"{peak} MB")
    assert peak < 100, f"{keys[:10]!r}... took {peak} MB"
    with open("long.json") as file:
        assert json.load(file) == book, "undo didn't lead back to the start"


signal.alarm(300)
check(stacks=1, layers=2, keys="+-" * (CHANGES // 2))
