#!/usr/bin/env python3
# Runs the built program on square grids of streets, to check what the search finds and how long it
# takes. An argument sets the size of the grid that's timed.
import os
import re
import subprocess
import sys
import tempfile


# A grid with `size` blocks along each side, so 6 has 84 blocks in all and 9 has 180. Its junctions
# are named ROW/COLUMN. Main roads run round the edge, and two of their corners are slow. Returns the
# folder.
def make_grid(size, counts=None, routes=()):
    folder = tempfile.mkdtemp(dir=".")
    lines = range(size + 1)
    files = {
        "routes": ["name,one_way,junctions", *routes],
        "junctions": ["name,delay_seconds"],
        "streets": ["street,from,to,kind,meters,seconds,homes,one_way"],
    }
    for i in lines:
        files["junctions"] += [f"{i}/{j},{90 if {i, j} == {0, size} else 0}" for j in lines]
        for j in range(size):
            rest = "main,100,8,0" if i in (0, size) else f"residential,100,{12 + (i * i + 3 * j) % 7},10"
            files["streets"] += [f"Row {i},{i}/{j},{i}/{j + 1},{rest},no", f"Col {i},{j}/{i},{j + 1}/{i},{rest},no"]
    if counts is not None:
        files["counts"] = ["from,to,vehicles", *counts]
    for name, rows in files.items():
        with open(f"{folder}/{name}.csv", "w") as file:
            print(*rows, sep="\n", file=file)
    return folder


def both_ways(a, b):
    return [f"{a},{b},900", f"{b},{a},700"]


def report(folder, barriers, *options, timeout=None):
    command = [os.environ["PROGRAM"], folder, "--barriers", str(barriers), "--max-detour", "1500", *options]
    return subprocess.run(command, check=True, capture_output=True, text=True, timeout=timeout).stdout


# The vehicles or shortcuts that scheme 1 leaves, and its barriers. It's None for NO SCHEME.
def first_scheme(text):
    found = re.search(r"^  (Scheme .*)\n  (.*)", text, re.M)
    if not found:
        return None
    row = dict(zip(*(re.split(r"  +", line) for line in found.groups())))
    return int(row.get("Vehicles left", row["Shortcuts left"])), int(row["Planters"]) + int(row["Signs"])


# Processor time, which changes little when other scripts run beside this one.
def timed(folder, *options):
    before = os.times().children_user
    text = report(folder, 40, *options)
    return os.times().children_user - before, text


def trip_across(size):
    return f"0/{size // 2 + 1}", f"{size}/{size // 2 + 1}"


# The time that the other timed runs are held to.
def time_plain_run(size):
    seconds, text = timed(make_grid(size))
    assert first_scheme(text)[0] == 0
    return seconds


def check_about_as_quick(plain_seconds, folder, *options, left):
    seconds, text = timed(folder, *options)
    assert first_scheme(text)[0] == left, (os.listdir(folder), options)
    assert seconds <= 1.5 * plain_seconds, (os.listdir(folder), options, seconds, plain_seconds)


def test_answers_at_once_if_every_shortcut_is_minor():
    assert report(make_grid(9), 40, "--min-saving", "300", timeout=10) == (
        "TODAY: 0 shortcuts saving at least 300 s between the neighborhood's 32 entrances\n"
    )


def test_answers_at_once_if_no_vehicles_cut_through():
    assert report(make_grid(9, counts=[]), 40, timeout=10).endswith(
        "\nNO SCHEME was found that leaves less through traffic with at most 40 barriers and no detour over 1500 m\n"
    )


# The search only finds this scheme in its second pass, with one barrier too many.
def test_finds_a_scheme_that_needs_the_whole_budget():
    assert first_scheme(report(make_grid(9, both_ways("0/5", "9/5")), 12)) == (0, 12)


# A council that can afford just the barriers of a richer one's scheme 1 gets a scheme that's as good.
def test_needs_no_barriers_to_spare():
    for start in range(1, 5):
        for end in range(1, 5):
            grid = make_grid(5, both_ways(f"0/{start}", f"5/{end}"))
            left, barriers = first_scheme(report(grid, 9))
            found = first_scheme(report(grid, barriers))
            assert found and found[0] <= left, (start, end, barriers, found)


# With barriers to spare, a run that has less to cure takes about as long as the plain one, or less.
def test_counts_and_minimum_savings_cost_little_time(size, plain_seconds):
    plain, counted = make_grid(size), make_grid(size, both_ways(*trip_across(size)))
    check_about_as_quick(plain_seconds, counted, left=0)
    for folder in [plain, counted]:
        for saving in ["10", "30", "60"]:
            check_about_as_quick(plain_seconds, folder, "--min-saving", saving, left=0)


# No scheme can stop the 50 vehicles that follow this bus round a corner. It runs against the other
# counted trip, which could otherwise follow it too.
def test_traffic_that_a_bus_keeps_costs_little_time(size, plain_seconds):
    start, end = trip_across(size)
    stops = [f"1/{size}", f"1/{size - 1}", f"0/{size - 1}"]
    grid = make_grid(size, [f"{start},{end},900", f"{stops[0]},{stops[2]},50"], [f"Bus,yes,{' > '.join(stops)}"])
    check_about_as_quick(plain_seconds, grid, left=50)


def main(timed_size):
    test_answers_at_once_if_every_shortcut_is_minor()
    test_answers_at_once_if_no_vehicles_cut_through()
    test_finds_a_scheme_that_needs_the_whole_budget()
    test_needs_no_barriers_to_spare()

    plain_seconds = time_plain_run(timed_size)
    test_counts_and_minimum_savings_cost_little_time(timed_size, plain_seconds)
    test_traffic_that_a_bus_keeps_costs_little_time(timed_size, plain_seconds)


if __name__ == "__main__":
    main(int(sys.argv[1]) if len(sys.argv) > 1 else 6)
