#!/usr/bin/env python3
"""Runs the built program on outlines that have thousands of corners, as exported curves do.

Each run takes a few seconds. The limit is there for work that grows much faster than the model.
"""
import csv
import io
import json
import math
import os
import subprocess

LIMIT_SECONDS = 25


def turned(vector, degrees):
    x, y, z = vector
    cos, sin = math.cos(math.radians(degrees)), math.sin(math.radians(degrees))
    return [x * cos - z * sin, y, x * sin + z * cos]


def panel(name, thickness, corners, height, degrees):
    return {
        "id": name,
        "material": "teak",
        "thickness": thickness,
        "outline": [turned((x, y, height), degrees) for x, y in corners],
        "facing": turned((0, 0, 1), degrees),
        "grain": turned((1, 0, 0), degrees),
    }


def run(panels):
    model = json.dumps({"materials": {"teak": {"good_faces": 1, "trim": 3}}, "panels": panels})
    done = subprocess.run(
        [os.environ["PROGRAM"], "-"],
        input=model, capture_output=True, text=True, check=True, timeout=LIMIT_SECONDS,
    )
    return list(csv.DictReader(io.StringIO(done.stdout))), done.stderr.splitlines()


# A block that's laminated from 40 curved layers, and stands at a slant.
curve = [(500 + 60 * math.sin(math.pi * i / 1000), 0.6 * i) for i in range(1001)]
rows, notes = run([panel(f"layer {i}", 18, [(0, 0)] + curve + [(0, 600)], 18 * i, 30) for i in range(40)])
assert [row["quantity"] for row in rows] == ["40"] and not notes, (rows, notes)


def split_edge(reach):
    return [(-400, 0)] + [(reach, i) for i in range(2501)] + [(-400, 2500)]


# A front that stops under a flush top, with both edges in 2,500 pieces.
top = panel("top", 18, split_edge(12 * math.sqrt(2)), 18, 0)
rows, notes = run([top, panel("front", 12, split_edge(12), 0, 45)])
assert [row["beveled_edges"] for row in rows] == ["", "right"], rows
assert len(notes) == 2500 and all('"front" edge' in note for note in notes), notes[:3]

# A back that's centered on a seat's edge, with both edges in 2,500 pieces that each get a warning.
pieces = [(-400, 0)] + [(0, 12 * i) for i in range(2501)] + [(-400, 30000)]
rows, notes = run([panel("seat", 18, pieces, 9, 0), panel("back", 12, pieces, 6, 150)])
assert [row["beveled_edges"] for row in rows] == ["", ""], rows
assert len(notes) == 5000 and all(note.startswith("cutlist: check:") for note in notes), notes[:3]


def rounded(radius, pieces):
    centers = [(2000 - radius, radius), (2000 - radius, 1226 - radius), (radius, 1226 - radius), (radius, radius)]
    angles = [[math.pi / 2 * (turn - 1 + i / pieces) for i in range(pieces + 1)] for turn in range(4)]
    return [(x + radius * math.cos(a), y + radius * math.sin(a)) for (x, y), arc in zip(centers, angles) for a in arc]


# Worktops whose corners are rounded more tightly than their trim, each in its own number of pieces.
rows, notes = run([panel(f"top {i}", 18, rounded(2, 500 + 50 * i), 100 * i, 0) for i in range(10)])
assert [(row["quantity"], row["blank_length"], row["blank_width"]) for row in rows] == [("10", "1994", "1220")], rows
