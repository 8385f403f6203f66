#!/usr/bin/env python3
"""Takes a large workbook, with the most light allowed, through each page of the built program."""
import csv
import json
import signal

from support import BANDS, LIGHT, Program, write_workbook

LAYERS, STACKS = 40, 20

signal.alarm(60)
write_workbook("large.json", STACKS, LAYERS)
program = Program("large.json", "--comparison", "large.csv")

# Match the top layer, visit the other pages and save the comparison.
program.press("f\r\t\ts")
program.quit()

with open("large.csv", encoding="utf-8-sig") as file:
    rows = list(csv.reader(file))[1:]
assert len(rows) == STACKS * LAYERS
assert all(sum(map(int, row[7:10])) == BANDS * LIGHT for row in rows), "light was lost"
assert float(rows[0][5]) > float(rows[LAYERS][5]), "the match didn't help"
with open("large.json") as file:
    assert json.load(file)["stacks"][0]["layers"][0]["thickness"] < 100
