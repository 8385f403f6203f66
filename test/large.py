#!/usr/bin/env python3
"""Takes a large workbook, with the most light allowed, through each page of the built program."""
import csv
import json
import os
import signal
import time

from support import BANDS, LIGHT, Program, write_workbook

LAYERS, STACKS = 40, 20


def time_keys(program, keys):
    for key in keys:
        seconds = program.time_key(key)
        print(f"{key!r}: {seconds:.3f} s")
        assert seconds < 1, f"{key!r} took {seconds:.1f} s"


def top_thickness(path):
    with open(path) as file:
        return json.load(file)["stacks"][0]["layers"][0]["thickness"]


def first_lights(path):
    with open(path) as file:
        return [band["light"] for band in json.load(file)["bands"][:2]]


signal.alarm(60)
book = write_workbook("large.json", STACKS, LAYERS)
program = Program("large.json", "--comparison", "large.csv")

# Match the top layer, change a voltage, change the list of stacks, and save the comparison.
RIGHT, DOWN = "\x1b[C", "\x1b[B"
time_keys(program, ["f", "\r", "\t", RIGHT, "v", ".", "4", "\r", "\t", DOWN, "d", "u", "s"])
program.quit()

with open("large.csv", encoding="utf-8-sig") as file:
    rows = list(csv.reader(file))[1:]
assert len(rows) == STACKS * LAYERS
assert all(sum(map(int, row[7:10])) == BANDS * LIGHT for row in rows), "light was lost"
assert float(rows[0][5]) > float(rows[LAYERS][5]), "the match didn't help"
for row in rows:
    came_in, *parts = (int(field.replace(".", "")) for field in row[11:16])
    assert sum(parts) == came_in and min(parts) >= 0, "power was lost"
assert [row[10] for row in rows[:2]] == ["0.400", "0.500"]
assert [row[17] for row in rows[::LAYERS]] == ["yes"] + ["no"] * (STACKS - 1)
assert top_thickness("large.json") < 100

# That match was round already. A clearer top layer is matched at about 504 nm.
book["materials"][0]["absorption"] = [band / 8 for band in range(BANDS)]
with open("clear.json", "w") as file:
    json.dump(book, file)
program = Program("clear.json")
time_keys(program, ["f", "r"])
program.quit()
assert top_thickness("clear.json") == 500

# Type into the table, replace the large comparison, and have the workbook saved again at the end.
program = Program("large.json", "--comparison", "large.csv")
time_keys(program, ["\t", "7", DOWN, "8", "\t", "s"])
while first_lights("large.json") != [7, 8]:
    time.sleep(0.1)
os.remove("large.json")
program.quit()
assert first_lights("large.json") == [7, 8]
with open("large.csv", encoding="utf-8-sig") as file:
    assert sum(map(int, list(csv.reader(file))[1][7:10])) == (BANDS - 2) * LIGHT + 7 + 8
