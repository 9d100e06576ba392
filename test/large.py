#!/usr/bin/env python3
# Runs the built program on a grid of 220 blocks, and checks its report with separate code.
import heapq
import os
import random
import re
import subprocess

SIZE, BARRIERS, MAX_DETOUR = 10, 6, 1500
SLOW = {"0/10": 90, "10/0": 90}
BUS = ["0/3", "1/3", "2/3", "2/2", "2/1", "2/0"]
rng = random.Random(1)


def make_blocks():
    blocks = {}
    for line in range(SIZE + 1):
        is_main = line in (0, SIZE)
        for step in range(SIZE):
            for ends in [(f"{line}/{step}", f"{line}/{step + 1}"), (f"{step}/{line}", f"{step + 1}/{line}")]:
                blocks[ends] = {
                    "kind": "main" if is_main else "residential",
                    "meters": rng.randint(90, 110),
                    "seconds": 8 if is_main else rng.randint(12, 18),
                    "homes": 0 if is_main else rng.randint(4, 20),
                }
    return blocks


def write_input(blocks):
    with open("junctions.csv", "w") as file:
        print("name,delay_seconds", file=file)
        for name in sorted({end for ends in blocks for end in ends}):
            print(f"{name},{SLOW.get(name, 0)}", file=file)
    with open("streets.csv", "w") as file:
        print("street,from,to,kind,meters,seconds,homes,one_way", file=file)
        for (a, b), block in blocks.items():
            print("Street", a, b, *block.values(), "no", sep=",", file=file)
    with open("routes.csv", "w") as file:
        print(f"name,one_way,junctions\nBus,no,{' > '.join(BUS)}", file=file)


def times_from(start, legs):
    times, queue = {}, [(0, start)]
    while queue:
        time, at = heapq.heappop(queue)
        if at not in times:
            times[at] = time
            leaving = time + (0 if at == start else SLOW.get(at, 0))
            for (a, b), block in legs.items():
                if a == at:
                    heapq.heappush(queue, (leaving + block["seconds"], b))
    return times


def shortcuts(legs, main_legs, entrances):
    found = set()
    for a in entrances:
        by_any, by_main = times_from(a, legs), times_from(a, main_legs)
        assert len(by_any) == (SIZE + 1) ** 2, f"some junction can't be reached from {a}"
        found |= {(a, b, by_any[b], by_main[b]) for b in entrances if by_any[b] < by_main[b]}
    return found


def listed_shortcuts(text):
    rows = re.findall(r"^  (\S+) +(\S+) +(\d+) s +(\d+) s", text, re.M)
    return {(a, b, int(seconds), int(main_seconds)) for a, b, seconds, main_seconds in rows}


blocks = make_blocks()
write_input(blocks)
command = [os.environ["PROGRAM"], ".", "--barriers", str(BARRIERS), "--max-detour", str(MAX_DETOUR)]
report = subprocess.run(command, check=True, capture_output=True, text=True).stdout
today, *schemes = re.split(r"^SCHEME \d+", report, flags=re.M)

legs = blocks | {(b, a): block for (a, b), block in blocks.items()}
main_legs = {ends: block for ends, block in legs.items() if block["kind"] == "main"}
entrances = {a for a, _ in main_legs} & {a for a, _ in legs.keys() - main_legs.keys()}
before = shortcuts(legs, main_legs, entrances)
assert listed_shortcuts(today) == before
assert len(schemes) == 3

for scheme in schemes:
    planters = re.findall(r"halfway between (\S+) and (\S+)", scheme)
    signs = re.findall(r"only runs from (\S+) to (\S+)", scheme)
    stopped = set(planters) | {(b, a) for a, b in planters + signs}
    assert 1 <= len(planters + signs) <= BARRIERS
    assert not stopped & (main_legs.keys() | zip(BUS, BUS[1:]) | set(zip(BUS[1:], BUS)))

    after = shortcuts({ends: legs[ends] for ends in legs.keys() - stopped}, main_legs, entrances)
    assert listed_shortcuts(scheme) == after and len(after) < len(before)
    assert scheme.startswith(f": cures {len(before) - len(after)} of ")

    detours = re.findall(r"^  Street \(.*\) +\d+ +(none|\d+ m) +(none|\d+ m)$", scheme, re.M)
    assert len(detours) == sum(block["homes"] > 0 for block in blocks.values())
    assert all(cell == "none" or int(cell[:-2]) <= MAX_DETOUR for row in detours for cell in row)
