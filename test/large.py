#!/usr/bin/env python3
# Runs the built program on a grid of 220 blocks, without counts, with them and with a minimum
# saving, and checks its reports with separate code.
import heapq
import math
import operator
import os
import random
import re
import subprocess
import tempfile
from collections import namedtuple

SIZE, BARRIERS, MAX_DETOUR, MAX_GAIN, MIN_SAVING = 10, 6, 1500, 100, 80
SLOW = {"0/10": 90, "10/0": 90}
BUS = ["0/3", "1/3", "2/3", "2/2", "2/1", "2/0"]

# `vehicles` has the count for each trip, and is None for a folder with no counts.csv.
Request = namedtuple("Request", "vehicles max_gain min_saving", defaults=[None, None, None])

# `text` is the part of the report that's about this scheme, and `summary` is its row in the summary,
# by column.
Scheme = namedtuple("Scheme", "text summary")


def make_blocks(rng):
    blocks = {}
    for line in range(SIZE + 1):
        is_main = line in (0, SIZE)
        for step in range(SIZE):
            for ends in [(f"{line}/{step}", f"{line}/{step + 1}"), (f"{step}/{line}", f"{step + 1}/{line}")]:
                blocks[ends] = {
                    "kind": "main" if is_main else "residential",
                    "meters": rng.randint(90, 110),
                    "seconds": 8 if is_main else rng.randint(12, 18),
                    "homes": 0 if is_main else rng.randint(4, 20),
                }
    return blocks


def make_counts(rng):
    trips = [(a, b) for a in sorted(ENTRANCES) for b in sorted(ENTRANCES) if a != b]
    return {trip: rng.randint(1, 40) for trip in rng.sample(trips, 120)}


RNG = random.Random(1)
BLOCKS = make_blocks(RNG)
LEGS_TODAY = BLOCKS | {(b, a): block for (a, b), block in BLOCKS.items()}
MAIN_LEGS = {ends: block for ends, block in LEGS_TODAY.items() if block["kind"] == "main"}
ENTRANCES = {a for a, _ in MAIN_LEGS} & {a for a, _ in LEGS_TODAY.keys() - MAIN_LEGS.keys()}
VEHICLES = make_counts(RNG)


# Running the program, and reading its report


def write_folder(vehicles):
    names = sorted({end for ends in BLOCKS for end in ends})
    files = {
        "junctions": ["name,delay_seconds", *(f"{name},{SLOW.get(name, 0)}" for name in names)],
        "streets": ["street,from,to,kind,meters,seconds,homes,one_way"],
        "routes": ["name,one_way,junctions", f"Bus,no,{' > '.join(BUS)}"],
    }
    for (a, b), block in BLOCKS.items():
        files["streets"].append(f"Street,{a},{b},{','.join(map(str, block.values()))},no")
    if vehicles is not None:
        files["counts"] = ["from,to,vehicles", *(f"{a},{b},{count}" for (a, b), count in vehicles.items())]
    folder = tempfile.mkdtemp(dir=".")
    for name, rows in files.items():
        with open(f"{folder}/{name}.csv", "w") as file:
            print(*rows, sep="\n", file=file)
    return folder


def run(request):
    command = [os.environ["PROGRAM"], write_folder(request.vehicles)]
    command += ["--barriers", str(BARRIERS), "--max-detour", str(MAX_DETOUR)]
    if request.max_gain is not None:
        command += ["--max-gain", str(request.max_gain)]
    if request.min_saving is not None:
        command += ["--min-saving", str(request.min_saving)]
    return subprocess.run(command, check=True, capture_output=True, text=True).stdout


def table_under(heading, text):
    lines = text[text.index(heading):].split("\n\n")[0].splitlines()
    return [re.split(r"  +", line.strip()) for line in lines]


# Returns the part about today, and the schemes.
def split_report(report):
    opening, *texts = re.split(r"^SCHEME \d+", report, flags=re.M)
    header, *rows = table_under("  Scheme ", opening)
    assert len(texts) == len(rows) == 3 and all(len(row) == len(header) for row in rows)
    return opening, [Scheme(text, dict(zip(header, row))) for text, row in zip(texts, rows)]


def printed_shortcuts(text):
    rows = re.findall(r"^  (\S+) +(\S+) +(\d+) s +(\d+) s", text, re.M)
    return sorted((a, b, int(seconds), int(main_seconds)) for a, b, seconds, main_seconds in rows)


def planters_and_signs(scheme):
    planters = re.findall(r"halfway between (\S+) and (\S+)", scheme.text)
    signs = re.findall(r"only runs from (\S+) to (\S+)", scheme.text)
    return planters, signs


def legs_under(scheme):
    planters, signs = planters_and_signs(scheme)
    stopped = set(planters) | {(b, a) for a, b in planters + signs}
    return {ends: block for ends, block in LEGS_TODAY.items() if ends not in stopped}


def meters(extra):
    return f"{extra} m" if extra else "none"


# Working the figures out again


def least_from(start, legs, measure, tolls):
    least, queue = {}, [(0, start)]
    while queue:
        cost, at = heapq.heappop(queue)
        if at not in least:
            least[at] = cost
            leaving = cost + (0 if at == start else tolls.get(at, 0))
            for (a, b), block in legs.items():
                if a == at:
                    heapq.heappush(queue, (leaving + block[measure], b))
    return least


def times_from(start, legs):
    return least_from(start, legs, "seconds", SLOW)


# The meters between the junction and a home at each meter of each block, with one on each side of
# the block's middle.
def home_distances(junction, legs, is_leaving):
    if is_leaving:
        legs = {(b, a): block for (a, b), block in legs.items()}
    least = least_from(junction, legs, "meters", {})
    distances = {}
    for (a, b), block in BLOCKS.items():
        length = block["meters"]
        has_planter = (a, b) not in legs and (b, a) not in legs
        distances[a, b] = []
        for half, is_first in [(range(length // 2 + 1), True), (range(length // 2, length + 1), False)]:
            by_a = least[a] if (a, b) in legs or (has_planter and is_first) else math.inf
            by_b = least[b] if (b, a) in legs or (has_planter and not is_first) else math.inf
            distances[a, b] += [min(by_a + along, by_b + length - along) for along in half]
    return distances


# For each scheme, the most extra meters for any home on each block, on a trip to or from either end
# of any residential block.
def worst_extras(legs_by_scheme, is_leaving):
    worst = [dict.fromkeys(BLOCKS, 0) for _ in legs_by_scheme]
    for junction in {end for ends, block in BLOCKS.items() if block["kind"] == "residential" for end in ends}:
        before = home_distances(junction, LEGS_TODAY, is_leaving)
        for extras, legs_after in zip(worst, legs_by_scheme):
            for ends, after in home_distances(junction, legs_after, is_leaving).items():
                extras[ends] = max(extras[ends], *map(operator.sub, after, before[ends]))
    return worst


# Each is (from, to, its seconds, the main road's seconds).
def shortcuts(legs):
    found = set()
    for a in ENTRANCES:
        by_any, by_main = times_from(a, legs), times_from(a, MAIN_LEGS)
        assert len(by_any) == (SIZE + 1) ** 2, f"some junction can't be reached from {a}"
        found |= {(a, b, by_any[b], by_main[b]) for b in ENTRANCES if by_any[b] < by_main[b]}
    return sorted(found)


def listed(found, request):
    return [(a, b, seconds, main) for a, b, seconds, main in found if main - seconds >= (request.min_saving or 1)]


def cured_trips(listed_today, found):
    return {shortcut[:2] for shortcut in listed_today} - {shortcut[:2] for shortcut in found}


def vehicles_on(found, vehicles):
    return sum(vehicles.get(shortcut[:2], 0) for shortcut in found)


# Each block's through traffic, by following every fastest way back from the end of each shortcut.
def through_traffic(legs, found, vehicles):
    totals = dict.fromkeys(BLOCKS, 0)
    for start, end, _, _ in found:
        if (start, end) not in vehicles:
            continue
        times, used, waiting = times_from(start, legs), set(), [end]
        while waiting:
            at = waiting.pop()
            for (a, b), block in legs.items():
                delay = 0 if a == start else SLOW.get(a, 0)
                if b == at and times[a] + delay + block["seconds"] == times[b] and (a, b) not in used:
                    used.add((a, b))
                    waiting.append(a)
        for a, b in BLOCKS:
            if BLOCKS[a, b]["kind"] == "residential" and used & {(a, b), (b, a)}:
                totals[a, b] += vehicles[start, end]
    return totals


# Checking a scheme


def check_barriers(scheme):
    planters, signs = planters_and_signs(scheme)
    assert 1 <= len(planters + signs) <= BARRIERS
    assert legs_under(scheme).keys() >= {*MAIN_LEGS, *zip(BUS, BUS[1:]), *zip(BUS[1:], BUS)}
    assert [scheme.summary["Planters"], scheme.summary["Signs"]] == [str(len(planters)), str(len(signs))]


def check_shortcuts(scheme, listed_today, found, request):
    left = listed(found, request)
    assert printed_shortcuts(scheme.text) == left
    assert scheme.summary["Shortcuts left"] == str(len(left))
    assert scheme.text.startswith(f": cures {len(cured_trips(listed_today, found))} of {len(listed_today)} ")
    if request.vehicles is None:
        assert len(left) < len(listed_today)
    else:
        assert scheme.summary["Vehicles left"] == str(vehicles_on(left, request.vehicles))
        assert vehicles_on(left, request.vehicles) < vehicles_on(listed_today, request.vehicles)


def check_traffic(scheme, before, found, request):
    after = through_traffic(legs_under(scheme), found, request.vehicles)
    gains = {ends: after[ends] - before[ends] for ends in BLOCKS}
    rows = [
        [f"Street ({a} - {b})", str(before[a, b]), str(after[a, b]), f"{gain:+}" if gain else "none"]
        for (a, b), gain in gains.items()
        if before[a, b] or after[a, b]
    ]
    assert table_under("  Through traffic", scheme.text)[2:] == rows
    assert scheme.summary["Largest gain"] == str(max(gains.values()) or "none")
    assert request.max_gain is None or max(gains.values()) <= request.max_gain


def check_detours(scheme, out, back):
    homes = {ends: block["homes"] for ends, block in BLOCKS.items() if block["homes"] > 0}
    rows = [[f"Street ({a} - {b})", str(homes[a, b]), meters(out[a, b]), meters(back[a, b])] for a, b in homes]
    assert table_under("  Block ", scheme.text) == [["Block", "Homes", "Leaving", "Returning"], *rows]

    longest = max(max(out[ends], back[ends]) for ends in homes)
    total = sum(homes[ends] * (out[ends] + back[ends]) for ends in homes)
    average = math.ceil(total / (2 * sum(homes.values())))
    assert longest <= MAX_DETOUR
    assert [scheme.summary["Longest detour"], scheme.summary["Average detour"]] == [meters(longest), meters(average)]


# Checks all of a report but its detours, which are slow to work out, and returns its schemes.
def check_report(report, request):
    opening, schemes = split_report(report)
    found_today = shortcuts(LEGS_TODAY)
    listed_today = listed(found_today, request)
    assert printed_shortcuts(opening) == listed_today

    count_columns, traffic_today = [], None
    if request.vehicles is not None:
        assert f", taken by {vehicles_on(listed_today, request.vehicles)} vehicles a day\n" in opening
        count_columns = ["Vehicles left", "Largest gain"]
        traffic_today = through_traffic(LEGS_TODAY, found_today, request.vehicles)
    columns = ["Scheme", "Planters", "Signs", "Shortcuts left", *count_columns, "Longest detour", "Average detour"]

    for number, scheme in enumerate(schemes, 1):
        assert list(scheme.summary) == columns and scheme.summary["Scheme"] == str(number)
        found = shortcuts(legs_under(scheme))
        check_barriers(scheme)
        check_shortcuts(scheme, listed_today, found, request)
        if request.vehicles is not None:
            check_traffic(scheme, traffic_today, found, request)
    return schemes


# The tests


def test_plain_run_with_its_detours():
    report = run(Request())
    assert run(Request()) == report, "a second run printed another report"
    schemes = check_report(report, Request())

    legs_by_scheme = [legs_under(scheme) for scheme in schemes]
    leaving, returning = worst_extras(legs_by_scheme, is_leaving=True), worst_extras(legs_by_scheme, is_leaving=False)
    assert leaving != returning, "no scheme here could show that the two columns were swapped"
    for scheme, out, back in zip(schemes, leaving, returning):
        check_detours(scheme, out, back)


def test_counts_with_a_gain_limit():
    request = Request(VEHICLES, max_gain=MAX_GAIN)
    check_report(run(request), request)


def test_counts_with_a_minimum_saving():
    request = Request(VEHICLES, min_saving=MIN_SAVING)
    schemes = check_report(run(request), request)

    found_today = shortcuts(LEGS_TODAY)
    listed_today = listed(found_today, request)
    assert len(listed_today) < len(found_today), "none of today's shortcuts is minor"
    for scheme in schemes:
        found = shortcuts(legs_under(scheme))
        no_longer_listed = len(listed_today) - len(listed(found, request))
        assert len(cured_trips(listed_today, found)) < no_longer_listed, "this scheme makes no shortcut minor"


if __name__ == "__main__":
    test_plain_run_with_its_detours()
    test_counts_with_a_gain_limit()
    test_counts_with_a_minimum_saving()
