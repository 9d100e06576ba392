# Reviews

## 2027-01-09, at cc988f5

Two bugs, both about running time. No printed figure was found wrong.

### What I tried

- 20,000 random small towns against a separate model, with one-way streets, loops, routes, ties, huge
  times, counts, `--max-gain` and `--min-saving`. Every shortcut's times, cure, detour, traffic figure
  and summary agreed, the schemes were in order, and no barrier was idle. Against every scheme of up to
  three barriers, the search missed a better one 6 times, and said NO SCHEME each time.
- Each file with a byte-order mark, other line endings and encodings, odd quotes, names and numbers,
  repeated rows, cut short, and reached through links. The edges of each option, a full disk, and
  README.md's three examples. All were read rightly or refused, except as listed for the owner below.
- Grids of 180 and 364 blocks, timed on four cores. `python3 grid.py 9 g9` and `python3 grid.py 13 g13`
  make the ones used below, where grid.py is:

```python
import os, sys
n, folder = int(sys.argv[1]), sys.argv[2]
os.makedirs(folder, exist_ok=True); os.chdir(folder)
r = range(n + 1)
open("routes.csv", "w").write("name,one_way,junctions\n")
open("junctions.csv", "w").write("name,delay_seconds\n" + "".join(
    f"{x}/{y},{90 if {x, y} == {0, n} else 0}\n" for x in r for y in r))
with open("streets.csv", "w") as f:
    print("street,from,to,kind,meters,seconds,homes,one_way", file=f)
    for i in r:
        for j in range(n):
            rest = "main,100,8,0" if i in (0, n) else f"residential,100,{12 + (i * i + 3 * j) % 7},10"
            print(f"Row {i},{i}/{j},{i}/{j + 1},{rest},no\nCol {i},{j}/{i},{j + 1}/{i},{rest},no", file=f)
```

g9c is g9 with a counts.csv of two rows, `0/5,9/5,900` and `9/5,0/5,700`.

### Bug 1: ten minutes to say that there's nothing to do

- **Input:** `tmp/main g13 --barriers 40 --max-detour 1500 --min-saving 300`. All its shortcuts are minor.
- **Right answer:** the one line "TODAY: 0 shortcuts saving at least 300 s between the neighborhood's
  48 entrances", at once. That line is the whole report, whatever the budget, and `--barriers 0` prints
  it in 0.01 s.
- **What it did:** printed that line after 600 s. On g9 it took 69 s, three times as long as the full
  report without the option.
- **Likewise:** g9 with a counts.csv of just its header, and `--barriers 40 --max-detour 1500`, takes
  50 s to say that no scheme leaves less than today's 0 vehicles.

### Bug 2: `--min-saving`, or a few counts, makes a run several times as long as README.md says

- **Input:** the runs below, each with `--barriers 40 --max-detour 1500`.
- **Right answer:** about 22 to 28 s for each. README.md says that with `--min-saving` "a run takes up
  to about a quarter longer", that "counts alone make little difference to the time", and that 180
  blocks with 40 barriers and counts take "about 25 seconds". NOTES.md allows a slow search only so
  long as README.md says how long it takes.
- **What it did:**

  | Run | Time | Barriers in scheme 1, which leaves nothing |
  |-|-|-|
  | g9 | 22 s and 23 s | 22 |
  | g9 `--min-saving 30` | 68 s | 18 |
  | g9 `--min-saving 60` | 144 s and 148 s | 15 |
  | g9c | 82 s and 92 s | 12 |

  With `--barriers 13`, g9c gives the same summary in 6 s. With `--barriers 12`, `--min-saving` cost
  g9 little.

### For the owner to decide

README.md or NOTES.md allows each of these, but each could hurt a user. I saw them all.

1. **NO SCHEME, though the program itself knows one that fits.** g9c with `--barriers 12 --max-detour
   1500` says that no scheme was found. With `--barriers 13`, scheme 1 has 12 planters, no detour over
   900 m, and leaves 0 of the 1600 vehicles. A council that can afford 12 would give up. The report
   doesn't say that a scheme may still exist, and README.md doesn't suggest trying a larger budget.
2. **Ditto marks in a notes column drop a bus route without warning.** High is a main road (500 m,
   100 s) and Elm a residential one (200 m, 40 s), both from A to B. With this routes.csv and
   `--barriers 1 --max-detour 1000`, scheme 1 puts a planter on Elm, across Bus 3. It's valid CSV, in
   which Bus 3's line is part of Bus 2's note, and the report never says which routes it read. Rows of
   counts.csv are lost in the same way.

       name,one_way,junctions,notes
       Bus 1,no,A > B via High,hourly
       Bus 2,no,A > B via High,"
       Bus 3,no,A > B via Elm,"

3. **A route with two meanings is read as one of them without warning.** Take that town, with Elm
   called Roma, and add a dead end off A called "B via Roma". The bus `A > B via Roma` is taken to
   drive to the dead end, and scheme 1 puts a planter on Roma. The same doubt over ">" is refused.
4. **Where ways tie, a street's traffic can double under `--max-gain 0`.** The main roads are A-B
   (100 s) and A-C (150 s). The residential ones are Elm A-B (60 s), Oak A-X and X-B (30 s each) and
   Pine X-C (100 s). The counts are 1000 from A to B, and 100 from A to C. With one barrier, scheme 1
   stops Oak and shows Elm as 1000, 1000, "none". If drivers split evenly today, Elm goes from 500 to
   1000. The report doesn't mention the tie.
5. **With `--min-saving`, all the traffic can move to the next street, which isn't named.** High
   (main, 100 s), Elm (40 s) and Oak (81 s) all join A and B. With `--barriers 1 --min-saving 20`,
   scheme 1 closes Elm, and every driver moves to Oak. The report has 0 shortcuts left, "cures 0 of 2"
   and "Only shortcuts that save less than 20 s remain". Without counts, nothing warns Oak's residents.

## 2027-01-09, second review, at 9b0358e

No new bug. The code is as it was, so the two bugs above are still open.

### What I tried

The first review checked the figures on small towns, and timed regular grids. I tried other shapes and sizes.

- 1,140 irregular towns of up to 66 blocks, with missing blocks, dead ends, whole one-way streets, bus
  routes, homes on main roads, up to 30 barriers, counts, `--max-gain` and `--min-saving`. For their 5,013
  schemes, a separate model agreed on the rules, cures, detours, summary and order. No barrier was idle,
  and adding or changing one barrier never let scheme 1 leave less. About a tenth of the towns were run
  again on one core, and gave the same report.
- Towns with a known answer: 4 to 12 terraced streets, with and without a cross street, counts and
  `--max-gain 0`, and g9 with two buses across it. Scheme 1 always left the least possible.
- 40 towns with their rows shuffled, their blocks split in three, and joined to a copy of themselves.
  Scheme 1 always cured everything, and took at most one barrier more than the original town implies.
- One town under many limits, to compare the answers. See item 8.
- Times on g9 with 30 bus routes, 10,000 unused junctions, tight detour limits, `--schemes 1000` and
  `--barriers 1000`. The last took 27 s, and the others, with 12 barriers, at most 13 s.
- Lone CRs, blank first lines, notes over several lines, repeated headers, rows that start with "#", odd
  folder names, and the largest numbers in several columns at once. All were read rightly or refused.

### For the owner to decide

Nothing in SPEC.md, README.md or NOTES.md plainly rules these out, but each could hurt a user. I saw
them all. The numbers go on from the list above.

6. **"Through traffic would move to" leaves out a street that already has a shortcut.** Run
   `tmp/main examples/linden-park --barriers 3 --max-detour 1500`. In scheme 1, five trips move onto
   Alder Street, and two of them go on along Orchard Way. The list names only Orchard Way. With
   `--barriers 1`, six trips move onto Alder Street, and there's no list at all. The table of shortcuts
   does show the moves, but Alder's residents could read the list and think that they're spared. Neither
   README.md nor NOTES.md says that it holds only the blocks that no shortcut uses today.
7. **A one-way street of two blocks gets NO SCHEME, even with barriers to spare.** High (main, 500 m,
   100 s) joins A and B. Elm runs one-way from A to X to B, and each block has 100 m, 20 s and 10 homes.
   The counts are 900 from A to B, and 50 back. `--barriers 10 --max-detour 1000` finds no scheme. Yet
   two signs that turn Elm around keep every rule, and leave 50 vehicles with a detour of 700 m. If Elm
   is one block, both turning it around and a planter are proposed. With two blocks, any planter cuts X
   off, since no barrier just makes the other block two-way. One side road to a dead end is enough to
   make a street two blocks.
8. **Other limits often find a better scheme that fits the council's own.** Run `tmp/main
   examples/linden-park --barriers 6 --min-saving 20`. With `--max-detour 900`, scheme 1 leaves 3
   shortcuts, and with the looser 1000 it leaves 4. I ran 387 irregular towns of 31 to 57 blocks under 12
   pairs of limits, with no other options. In 23 of them, one run found a scheme that fitted another run's
   limits and left fewer shortcuts than that run's best. At worst, 8 barriers and 1000 m left 19 of 106,
   while 8 barriers and 5000 m cured them all, with 7 barriers and no detour over 977 m. README.md says
   that the search may miss, but the only size that it gives for a miss is "1 to 4 shortcuts", on small grids.
9. **A drive to a neighbor can grow by several times the limit.** High (main, 300 m, 200 s) and Elm
   (1000 m, 120 s, 60 homes) both join A and B. With `--barriers 1 --max-detour 300`, scheme 1 puts a
   planter on Elm, and gives "The most extra distance on one trip" as 300 m each way. Between the
   homes on either side of the planter, the drive grows by about 1300 m. README.md says that a trip to a
   spot partway along a block has no limit, but SPEC.md and the report make no such exception.
