#!/usr/bin/env python3
# Runs the built program on the grids that REVIEWS.md describes, to check what the search finds.
import os
import re
import subprocess
import tempfile


# Main roads run round the edge, and two of their corners are slow. Returns the folder.
def make_grid(size, counts=None):
    folder = tempfile.mkdtemp(dir=".")
    lines = range(size + 1)
    files = {
        "routes": ["name,one_way,junctions"],
        "junctions": ["name,delay_seconds"],
        "streets": ["street,from,to,kind,meters,seconds,homes,one_way"],
    }
    for i in lines:
        files["junctions"] += [f"{i}/{j},{90 if {i, j} == {0, size} else 0}" for j in lines]
        for j in range(size):
            rest = "main,100,8,0" if i in (0, size) else f"residential,100,{12 + (i * i + 3 * j) % 7},10"
            files["streets"] += [f"Row {i},{i}/{j},{i}/{j + 1},{rest},no", f"Col {i},{j}/{i},{j + 1}/{i},{rest},no"]
    if counts is not None:
        files["counts"] = ["from,to,vehicles", *counts]
    for name, rows in files.items():
        with open(f"{folder}/{name}.csv", "w") as file:
            print(*rows, sep="\n", file=file)
    return folder


def both_ways(a, b):
    return [f"{a},{b},900", f"{b},{a},700"]


def report(folder, barriers, *options):
    command = [os.environ["PROGRAM"], folder, "--barriers", str(barriers), "--max-detour", "1500", *options]
    return subprocess.run(command, check=True, capture_output=True, text=True).stdout


# The vehicles or shortcuts that scheme 1 leaves, and its barriers. It's None for NO SCHEME.
def first_scheme(text):
    found = re.search(r"^  (Scheme .*)\n  (.*)", text, re.M)
    if not found:
        return None
    row = dict(zip(*(re.split(r"  +", line) for line in found.groups())))
    return int(row.get("Vehicles left", row["Shortcuts left"])), int(row["Planters"]) + int(row["Signs"])


assert first_scheme(report(make_grid(9, both_ways("0/5", "9/5")), 12)) == (0, 12)

# A council that can afford just the barriers of a richer one's scheme 1 gets a scheme that's as good.
for start in range(1, 5):
    for end in range(1, 5):
        grid = make_grid(5, both_ways(f"0/{start}", f"5/{end}"))
        left, barriers = first_scheme(report(grid, 9))
        found = first_scheme(report(grid, barriers))
        assert found and found[0] <= left, (start, end, barriers, found)
