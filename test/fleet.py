#!/usr/bin/env python3
"""Runs the built program on 10,500 panels: 1,500 lockers, each at its own place and angle.

Every second locker is a mirror image. Each has two ends with a curved hull edge, a top, a bottom,
two shelves and a sloping front. The answers are worked out here from the lockers' dimensions.
"""
import csv
import io
import json
import math
import os
import random
import subprocess

LOCKERS = 1500
LENGTHS = 250  # So there are six lockers of each length, three of each hand.


def locker(length):
    # The front leans by 1 in 4, so the shelves stop at a quarter of their height.
    curve = [(500 + 60 * math.sin(math.pi * i / 24), 600 * i / 24) for i in range(25)]
    profile = [(0, 0)] + curve + [(150, 600)]
    for name, x, side in [("aft", 0, -1), ("forward", length, 1)]:
        outline = [(x, y, z) for y, z in profile]
        yield name, 1, 18, outline, (side, 0, 0), (0, 0, 1), list(range(2, 26))
    levels = [("top", 618, 0, 100), ("bottom", 0, 0, -50), ("low", 200, 18, 50), ("high", 400, 18, 100)]
    for name, z, inset, front in levels:
        near, far = inset, length - inset
        outline = [(near, front, z), (far, front, z), (far, 500, z), (near, 500, z)]
        yield name, 2, 18, outline, (0, 0, 1), (1, 0, 0), []
    outline = [(0, 0, 0), (length, 0, 0), (length, 150, 600), (0, 150, 600)]
    yield "front", 1, 12, outline, (0, 4, -1), (1, 0, 0), []


def turned(vector, angles, hand):
    x, y, z = vector
    x *= hand
    for angle in angles:
        x, y, z = z, x * math.cos(angle) - y * math.sin(angle), x * math.sin(angle) + y * math.cos(angle)
    return [x, y, z]


random.seed(1)
panels = []
for number in range(LOCKERS):
    angles = [random.uniform(0, math.tau) for _ in range(3)]
    hand = 1 if number % 2 else -1
    place = [4000 * (number // 12**axis % 12) for axis in range(3)]
    length = 500 + 2 * (number // 2 % LENGTHS)
    for name, faces, thickness, outline, facing, grain, hull in locker(length):
        corners = [turned(corner, angles, hand) for corner in outline]
        panels.append({
            "id": f"{name} {length} {number}",
            "material": f"ply {faces}",
            "thickness": thickness,
            "outline": [[round(a + b, 2) for a, b in zip(corner, place)] for corner in corners],
            "facing": turned(facing, angles, hand),
            "grain": turned(grain, angles, hand),
            "hull_edges": hull,
        })
random.shuffle(panels)
materials = {f"ply {faces}": {"good_faces": faces, "trim": 3} for faces in (1, 2)}
with open("fleet.json", "w") as file:
    json.dump({"materials": materials, "panels": panels}, file)

run = subprocess.run([os.environ["PROGRAM"], "fleet.json"], capture_output=True, text=True, check=True)
rows = list(csv.DictReader(io.StringIO(run.stdout)))

listed = [name for row in rows for name in row["panels"].split(" | ")]
assert sorted(listed) == sorted(panel["id"] for panel in panels)
assert all(int(row["quantity"]) == len(row["panels"].split(" | ")) for row in rows)

ends = [row for row in rows if row["hull_edges"]]
assert [int(row["quantity"]) for row in ends] == [LOCKERS, LOCKERS], ends
assert [row["mirror_of"] for row in ends] == [ends[1]["label"], ends[0]["label"]]
assert all(row["shown_edges"] == "" for row in ends)

for row in rows:
    for panel in row["panels"].split(" | "):
        name, length, _ = panel.split()
        length = int(length)
        expected = {
            "top": (length - 6, 394),
            "bottom": (length - 6, 544),
            "low": (length - 36, 452),  # 450, less 3 of trim, and 4.5 more for the bevel
            "high": (length - 36, 402),
            "front": (length - 6, 622),  # 618.5, and 3 more for the bevel at its foot
        }.get(name)
        if expected:
            assert (int(row["blank_length"]), int(row["blank_width"])) == expected, (panel, row)

# A front has one good face, and its grain runs the other way in a mirrored locker, so the fronts
# of each length are a pair. The other four parts have two good faces, and take a line each.
assert all(bool(row["mirror_of"]) == (row["material"] == "ply 1") for row in rows)
assert len(rows) == 2 + (2 + 4) * LENGTHS, len(rows)

# Each shelf is beveled against the front, and the front against the top and the bottom.
assert run.stderr.count("at 14 degrees from square") == run.stderr.count("\n") == 4 * LOCKERS

# The same fleet again, with a margin, from sheets that the longer lockers' parts don't fit.
SHEET = [800, 625]
for material in materials.values():
    material["sheet"] = SHEET
with open("fleet.json", "w") as file:
    json.dump({"materials": materials, "panels": panels}, file)

command = [os.environ["PROGRAM"], "fleet.json", "--margin", "5"]
limited = subprocess.run(command, capture_output=True, text=True, check=True)
notes = ""
for bare, row in zip(rows, csv.DictReader(io.StringIO(limited.stdout)), strict=True):
    needed = [int(bare["blank_length"]), int(bare["blank_width"])]
    length, width = [size + 10 if size > most else min(size + 10, most) for size, most in zip(needed, SHEET)]
    assert row == {**bare, "blank_length": str(length), "blank_width": str(width)}, (bare, row)
    if length > SHEET[0] or width > SHEET[1]:
        notes += f'cutlist: oversize: {row["label"]} is {length} x {width}, '
        notes += f'but a sheet of "{row["material"]}" is {SHEET[0]} x {SHEET[1]}\n'
assert notes and limited.stderr == run.stderr + notes
