#!/usr/bin/env python3
"""Runs the built program on panels that have a thousand cutouts, or one with thousands of corners.

Each run takes a few seconds at most. The limit is there for work that grows much faster.
"""
import csv
import io
import json
import math
import os
import random
import subprocess

LIMIT_SECONDS = 25


def panel(name, corners, cutouts, height):
    return {
        "id": name,
        "material": "teak",
        "thickness": 18,
        "outline": [[x, y, height] for x, y in corners],
        "facing": [0, 0, 1],
        "grain": [1, 0, 0],
        "cutouts": [{"outline": [[x, y, height] for x, y in cutout]} for cutout in cutouts],
    }


def run(panels, *options):
    model = json.dumps({"materials": {"teak": {"good_faces": 1, "trim": 3}}, "panels": panels})
    done = subprocess.run(
        [os.environ["PROGRAM"], "-", *options],
        input=model, capture_output=True, text=True, check=True, timeout=LIMIT_SECONDS,
    )
    return list(csv.DictReader(io.StringIO(done.stdout))), done.stderr.splitlines()


def circle(x, y, radius, count):
    angles = [math.tau * i / count for i in range(count)]
    return [(x + radius * math.cos(angle), y + radius * math.sin(angle)) for angle in angles]


def sawn_box(row):
    return [float(row[f"sawn_{name}"]) for name in ("x", "y", "length", "width")]


# Twenty grilles whose holes are off center, each in its own order. Every second is a mirror image.
random.seed(1)
sheet = [(0, 0), (1300, 0), (1300, 900), (0, 900)]
grilles, centers = [], {}
for number in range(20):
    places = [(40 + 30 * i, 40 + 30 * j) for i in range(40) for j in range(25)]
    places = [(1300 - x if number % 2 else x, y) for x, y in places]
    random.shuffle(places)
    centers[f"grille {number}"] = places
    grilles.append(panel(f"grille {number}", sheet, [circle(x, y, 8, 24) for x, y in places], 100 * number))

rows, notes = run(grilles)
assert [(row["quantity"], row["mirror_of"]) for row in rows] == [("10", "P2"), ("10", "P1")], rows
assert all(row["shape"] == "rectangle with 1000 cutouts" for row in rows) and not notes

rows, _ = run(grilles, "--cutouts")
assert len(rows) == 20 * 1000
for row in rows:
    x, y = centers[row["panel"]][int(row["cutout"]) - 1]
    assert sawn_box(row) == [x - 11, y - 11, 22.1, 22.1], row

# A hatch whose edge is in 2,500 pieces, which each butt against a chute.
hatch = [(100 + i, 100) for i in range(2501)] + [(2600, 400), (100, 400)]
top = panel("top", [(0, 0), (2700, 0), (2700, 500), (0, 500)], [hatch], 0)
chute = dict(panel("chute", [], [], 0), thickness=12, facing=[0, -1, -1])
chute["outline"] = [[100, 0, 100], [2600, 0, 100], [2600, 300, -200], [100, 300, -200]]
rows, notes = run([top, chute], "--cutouts")
assert [sawn_box(row) for row in rows] == [[97, 118, 2506, 285]], rows
assert len(notes) == 2500 and all('butts against "chute"' in note for note in notes), notes[:3]

# A round frame that's 8 mm wide, with 2,500 corners inside and out.
frame = panel("frame", circle(0, 0, 500, 2500), [circle(0, 0, 492, 2500)], 0)
rows, _ = run([frame], "--cutouts")
assert [sawn_box(row) for row in rows] == [[5, 5, 990, 990]], rows
