#!/usr/bin/env python3
"""Makes 2,000 changes to the stacks of a large workbook in under 100 MB, and undoes them all."""
import json
import resource
import signal
import sys

from support import Program, write_workbook

CHANGES = 2000


def check(keys):
    book = write_workbook("long.json", stacks=1, layers=2)
    program = Program("long.json")
    program.press(keys + "u" * CHANGES)
    program.quit()

    unit = 1 if sys.platform == "darwin" else 1024
    peak = resource.getrusage(resource.RUSAGE_CHILDREN).ru_maxrss * unit // 10**6
    print(f"{peak} MB")
    assert peak < 100, f"{keys[:10]!r}... took {peak} MB"
    with open("long.json") as file:
        assert json.load(file) == book, "undo didn't lead back to the start"


signal.alarm(300)
check("+-" * (CHANGES // 2))

# Every other kind of change to a stack, often enough that any one which copied the table would go
# over. These are eleven changes, and the last deletes the copy on the comparison page.
DOWN, UP = "\x1b[B", "\x1b[A"
every_kind = f"t900\rf\rj{UP}a\rm{DOWN}\rwwd{UP}" + "rName {0}\rnCopy\r\t\td\r"
check("".join(every_kind.format(at) for at in range(CHANGES // 11)))

# Nor may a change cost a copy of the stacks that it leaves alone.
check("".join(f"n{at}\r" for at in range(CHANGES)))
