#!/usr/bin/env python3
# Runs the built program on a grid of 220 blocks, without counts, with them and with a minimum
# saving, and checks its reports with separate code.
import heapq
import math
import operator
import os
import random
import re
import subprocess

SIZE, BARRIERS, MAX_DETOUR, MAX_GAIN, MIN_SAVING = 10, 6, 1500, 100, 80
SLOW = {"0/10": 90, "10/0": 90}
BUS = ["0/3", "1/3", "2/3", "2/2", "2/1", "2/0"]
rng = random.Random(1)


def make_blocks():
    blocks = {}
    for line in range(SIZE + 1):
        is_main = line in (0, SIZE)
        for step in range(SIZE):
            for ends in [(f"{line}/{step}", f"{line}/{step + 1}"), (f"{step}/{line}", f"{step + 1}/{line}")]:
                blocks[ends] = {
                    "kind": "main" if is_main else "residential",
                    "meters": rng.randint(90, 110),
                    "seconds": 8 if is_main else rng.randint(12, 18),
                    "homes": 0 if is_main else rng.randint(4, 20),
                }
    return blocks


def write_input(blocks):
    with open("junctions.csv", "w") as file:
        print("name,delay_seconds", file=file)
        for name in sorted({end for ends in blocks for end in ends}):
            print(f"{name},{SLOW.get(name, 0)}", file=file)
    with open("streets.csv", "w") as file:
        print("street,from,to,kind,meters,seconds,homes,one_way", file=file)
        for (a, b), block in blocks.items():
            print("Street", a, b, *block.values(), "no", sep=",", file=file)
    with open("routes.csv", "w") as file:
        print(f"name,one_way,junctions\nBus,no,{' > '.join(BUS)}", file=file)


def least_from(start, legs, measure, tolls):
    least, queue = {}, [(0, start)]
    while queue:
        cost, at = heapq.heappop(queue)
        if at not in least:
            least[at] = cost
            leaving = cost + (0 if at == start else tolls.get(at, 0))
            for (a, b), block in legs.items():
                if a == at:
                    heapq.heappush(queue, (leaving + block[measure], b))
    return least


def times_from(start, legs):
    return least_from(start, legs, "seconds", SLOW)


# The meters between the junction and a home at each meter of each block, with one on each side of
# the block's middle.
def home_distances(junction, legs, is_leaving):
    if is_leaving:
        legs = {(b, a): block for (a, b), block in legs.items()}
    least = least_from(junction, legs, "meters", {})
    distances = {}
    for (a, b), block in blocks.items():
        length = block["meters"]
        has_planter = (a, b) not in legs and (b, a) not in legs
        distances[a, b] = []
        for half, is_first in [(range(length // 2 + 1), True), (range(length // 2, length + 1), False)]:
            by_a = least[a] if (a, b) in legs or (has_planter and is_first) else math.inf
            by_b = least[b] if (b, a) in legs or (has_planter and not is_first) else math.inf
            distances[a, b] += [min(by_a + along, by_b + length - along) for along in half]
    return distances


# For each scheme, the most extra meters for any home on each block, on a trip to or from either end
# of any residential block.
def worst_extras(legs_before, legs_by_scheme, is_leaving):
    worst = [dict.fromkeys(blocks, 0) for _ in legs_by_scheme]
    for junction in {end for ends, block in blocks.items() if block["kind"] == "residential" for end in ends}:
        before = home_distances(junction, legs_before, is_leaving)
        for extras, legs_after in zip(worst, legs_by_scheme):
            for ends, after in home_distances(junction, legs_after, is_leaving).items():
                extras[ends] = max(extras[ends], *map(operator.sub, after, before[ends]))
    return worst


def meters(extra):
    return f"{extra} m" if extra else "none"


def table_under(heading, text):
    lines = text[text.index(heading):].split("\n\n")[0].splitlines()
    return [re.split(r"  +", line.strip()) for line in lines]


def shortcuts(legs, main_legs, entrances):
    found = set()
    for a in entrances:
        by_any, by_main = times_from(a, legs), times_from(a, main_legs)
        assert len(by_any) == (SIZE + 1) ** 2, f"some junction can't be reached from {a}"
        found |= {(a, b, by_any[b], by_main[b]) for b in entrances if by_any[b] < by_main[b]}
    return found


def without_minor(found):
    return [(a, b, seconds, main) for a, b, seconds, main in sorted(found) if main - seconds >= MIN_SAVING]


def listed_shortcuts(text):
    rows = re.findall(r"^  (\S+) +(\S+) +(\d+) s +(\d+) s", text, re.M)
    return sorted((a, b, int(seconds), int(main_seconds)) for a, b, seconds, main_seconds in rows)


# The legs that a scheme's barriers stop.
def stopped_by(scheme):
    planters = re.findall(r"halfway between (\S+) and (\S+)", scheme)
    signs = re.findall(r"only runs from (\S+) to (\S+)", scheme)
    return set(planters) | {(b, a) for a, b in planters + signs}


# Each block's through traffic, by following every fastest way back from the end of each shortcut.
def through_traffic(legs, found, vehicles):
    totals = dict.fromkeys(blocks, 0)
    for start, end, _, _ in found:
        if (start, end) not in vehicles:
            continue
        times, used, waiting = times_from(start, legs), set(), [end]
        while waiting:
            at = waiting.pop()
            for (a, b), block in legs.items():
                delay = 0 if a == start else SLOW.get(a, 0)
                if b == at and times[a] + delay + block["seconds"] == times[b] and (a, b) not in used:
                    used.add((a, b))
                    waiting.append(a)
        for a, b in blocks:
            if blocks[a, b]["kind"] == "residential" and used & {(a, b), (b, a)}:
                totals[a, b] += vehicles[start, end]
    return totals


# Checks a scheme's table of through traffic, and returns the largest gain.
def check_traffic(scheme, traffic_today, traffic):
    gains = {ends: traffic[ends] - traffic_today[ends] for ends in blocks}
    rows = [
        [f"Street ({a} - {b})", str(traffic_today[a, b]), str(traffic[a, b]), f"{gain:+}" if gain else "none"]
        for (a, b), gain in gains.items()
        if traffic_today[a, b] or traffic[a, b]
    ]
    assert table_under("  Through traffic", scheme)[2:] == rows
    return max(gains.values())


blocks = make_blocks()
write_input(blocks)
command = [os.environ["PROGRAM"], ".", "--barriers", str(BARRIERS), "--max-detour", str(MAX_DETOUR)]
report = subprocess.run(command, check=True, capture_output=True, text=True).stdout
assert subprocess.run(command, check=True, capture_output=True, text=True).stdout == report
today, *schemes = re.split(r"^SCHEME \d+", report, flags=re.M)

legs = blocks | {(b, a): block for (a, b), block in blocks.items()}
main_legs = {ends: block for ends, block in legs.items() if block["kind"] == "main"}
entrances = {a for a, _ in main_legs} & {a for a, _ in legs.keys() - main_legs.keys()}
before = shortcuts(legs, main_legs, entrances)
assert listed_shortcuts(today) == sorted(before)
assert len(schemes) == 3

legs_by_scheme, counts = [], []
for scheme in schemes:
    planters = re.findall(r"halfway between (\S+) and (\S+)", scheme)
    signs = re.findall(r"only runs from (\S+) to (\S+)", scheme)
    stopped = stopped_by(scheme)
    assert 1 <= len(planters + signs) <= BARRIERS
    assert not stopped & (main_legs.keys() | zip(BUS, BUS[1:]) | set(zip(BUS[1:], BUS)))

    legs_by_scheme.append({ends: legs[ends] for ends in legs.keys() - stopped})
    after = shortcuts(legs_by_scheme[-1], main_legs, entrances)
    assert listed_shortcuts(scheme) == sorted(after) and len(after) < len(before)
    assert scheme.startswith(f": cures {len(before) - len(after)} of ")
    counts.append([str(len(planters)), str(len(signs)), str(len(after))])

homes = {ends: block["homes"] for ends, block in blocks.items() if block["homes"] > 0}
leaving, returning = worst_extras(legs, legs_by_scheme, True), worst_extras(legs, legs_by_scheme, False)
assert leaving != returning, "no scheme here could show that the two columns were swapped"

summary = [["Scheme", "Planters", "Signs", "Shortcuts left", "Longest detour", "Average detour"]]
for at, (scheme, out, back) in enumerate(zip(schemes, leaving, returning)):
    rows = [[f"Street ({a} - {b})", str(homes[a, b]), meters(out[a, b]), meters(back[a, b])] for a, b in homes]
    assert table_under("  Block ", scheme) == [["Block", "Homes", "Leaving", "Returning"], *rows]

    longest = max(max(out[ends], back[ends]) for ends in homes)
    total = sum(homes[ends] * (out[ends] + back[ends]) for ends in homes)
    average = math.ceil(total / (2 * sum(homes.values())))
    assert longest <= MAX_DETOUR
    summary.append([str(at + 1), *counts[at], meters(longest), meters(average)])

assert table_under("  Scheme ", today) == summary

trips = [(a, b) for a in sorted(entrances) for b in sorted(entrances) if a != b]
vehicles = {trip: rng.randint(1, 40) for trip in rng.sample(trips, 120)}
with open("counts.csv", "w") as file:
    print("from,to,vehicles", file=file)
    for (a, b), count in vehicles.items():
        print(a, b, count, sep=",", file=file)

report = subprocess.run(command + ["--max-gain", str(MAX_GAIN)], check=True, capture_output=True, text=True).stdout
today, *schemes = re.split(r"^SCHEME \d+", report, flags=re.M)
vehicles_today = sum(vehicles.get(shortcut[:2], 0) for shortcut in before)
traffic_today = through_traffic(legs, before, vehicles)
assert f", taken by {vehicles_today} vehicles a day\n" in today
assert len(schemes) == 3

for scheme, summary_row in zip(schemes, table_under("  Scheme ", today)[1:]):
    legs_after = {ends: legs[ends] for ends in legs.keys() - stopped_by(scheme)}
    after = shortcuts(legs_after, main_legs, entrances)
    assert listed_shortcuts(scheme) == sorted(after)

    largest = check_traffic(scheme, traffic_today, through_traffic(legs_after, after, vehicles))
    left = sum(vehicles.get(shortcut[:2], 0) for shortcut in after)
    assert left < vehicles_today and largest <= MAX_GAIN
    assert summary_row[3:6] == [str(len(after)), str(left), str(largest or "none")]

report = subprocess.run(command + ["--min-saving", str(MIN_SAVING)], check=True, capture_output=True, text=True).stdout
today, *schemes = re.split(r"^SCHEME \d+", report, flags=re.M)
listed_today = without_minor(before)
vehicles_today = sum(vehicles.get(shortcut[:2], 0) for shortcut in listed_today)
assert listed_shortcuts(today) == listed_today and len(listed_today) < len(before)
assert f", taken by {vehicles_today} vehicles a day\n" in today
assert len(schemes) == 3

for scheme, summary_row in zip(schemes, table_under("  Scheme ", today)[1:]):
    legs_after = {ends: legs[ends] for ends in legs.keys() - stopped_by(scheme)}
    after = shortcuts(legs_after, main_legs, entrances)
    listed = without_minor(after)
    assert listed_shortcuts(scheme) == listed

    cured = {shortcut[:2] for shortcut in listed_today} - {shortcut[:2] for shortcut in after}
    assert scheme.startswith(f": cures {len(cured)} of {len(listed_today)} ")
    assert len(cured) < len(listed_today) - len(listed), "this scheme makes no shortcut minor"

    largest = check_traffic(scheme, traffic_today, through_traffic(legs_after, after, vehicles))
    left = sum(vehicles.get(shortcut[:2], 0) for shortcut in listed)
    assert left < vehicles_today
    assert summary_row[3:6] == [str(len(listed)), str(left), str(largest or "none")]
