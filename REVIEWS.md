# Reviews

## 2027-01-09, at cc988f5

Two bugs, both about running time. No printed figure was found wrong.

### What I tried

- 20,000 random small towns against a separate model, with one-way streets, loops, routes, ties, huge
  times, counts, `--max-gain` and `--min-saving`. Every shortcut's times, cure, detour, traffic figure
  and summary agreed, the schemes were in order, and no barrier was idle. Against every scheme of up to
  three barriers, the search missed a better one 6 times, and said NO SCHEME each time.
- Each file with a byte-order mark, other line endings and encodings, odd quotes, names and numbers,
  repeated rows, cut short, and reached through links. The edges of each option, a full disk, and
  README.md's three examples. All were read rightly or refused, except as listed for the owner below.
- Grids of 180 and 364 blocks, timed on four cores. `python3 grid.py 9 g9` and `python3 grid.py 13 g13`
  make the ones used below, where grid.py is:

```python
import os, sys
n, folder = int(sys.argv[1]), sys.argv[2]
os.makedirs(folder, exist_ok=True); os.chdir(folder)
r = range(n + 1)
open("routes.csv", "w").write("name,one_way,junctions\n")
open("junctions.csv", "w").write("name,delay_seconds\n" + "".join(
    f"{x}/{y},{90 if {x, y} == {0, n} else 0}\n" for x in r for y in r))
with open("streets.csv", "w") as f:
    print("street,from,to,kind,meters,seconds,homes,one_way", file=f)
    for i in r:
        for j in range(n):
            rest = "main,100,8,0" if i in (0, n) else f"residential,100,{12 + (i * i + 3 * j) % 7},10"
            print(f"Row {i},{i}/{j},{i}/{j + 1},{rest},no\nCol {i},{j}/{i},{j + 1}/{i},{rest},no", file=f)
```

g9c is g9 with a counts.csv of two rows, `0/5,9/5,900` and `9/5,0/5,700`.

### Bug 1: ten minutes to say that there's nothing to do

- **Input:** `tmp/main g13 --barriers 40 --max-detour 1500 --min-saving 300`. All its shortcuts are minor.
- **Right answer:** the one line "TODAY: 0 shortcuts saving at least 300 s between the neighborhood's
  48 entrances", at once. That line is the whole report, whatever the budget, and `--barriers 0` prints
  it in 0.01 s.
- **What it did:** printed that line after 600 s. On g9 it took 69 s, three times as long as the full
  report without the option.
- **Likewise:** g9 with a counts.csv of just its header, and `--barriers 40 --max-detour 1500`, takes
  50 s to say that no scheme leaves less than today's 0 vehicles.

### Bug 2: `--min-saving`, or a few counts, makes a run several times as long as README.md says

- **Input:** the runs below, each with `--barriers 40 --max-detour 1500`.
- **Right answer:** about 22 to 28 s for each. README.md says that with `--min-saving` "a run takes up
  to about a quarter longer", that "counts alone make little difference to the time", and that 180
  blocks with 40 barriers and counts take "about 25 seconds". NOTES.md allows a slow search only so
  long as README.md says how long it takes.
- **What it did:**

  | Run | Time | Barriers in scheme 1, which leaves nothing |
  |-|-|-|
  | g9 | 22 s and 23 s | 22 |
  | g9 `--min-saving 30` | 68 s | 18 |
  | g9 `--min-saving 60` | 144 s and 148 s | 15 |
  | g9c | 82 s and 92 s | 12 |

  With `--barriers 13`, g9c gives the same summary in 6 s. With `--barriers 12`, `--min-saving` cost
  g9 little.

### For the owner to decide

README.md or NOTES.md allows each of these, but each could hurt a user. I saw them all.

1. **NO SCHEME, though the program itself knows one that fits.** g9c with `--barriers 12 --max-detour
   1500` says that no scheme was found. With `--barriers 13`, scheme 1 has 12 planters, no detour over
   900 m, and leaves 0 of the 1600 vehicles. A council that can afford 12 would give up. The report
   doesn't say that a scheme may still exist, and README.md doesn't suggest trying a larger budget.
2. **Ditto marks in a notes column drop a bus route without warning.** High is a main road (500 m,
   100 s) and Elm a residential one (200 m, 40 s), both from A to B. With this routes.csv and
   `--barriers 1 --max-detour 1000`, scheme 1 puts a planter on Elm, across Bus 3. It's valid CSV, in
   which Bus 3's line is part of Bus 2's note, and the report never says which routes it read. Rows of
   counts.csv are lost in the same way.

       name,one_way,junctions,notes
       Bus 1,no,A > B via High,hourly
       Bus 2,no,A > B via High,"
       Bus 3,no,A > B via Elm,"

3. **A route with two meanings is read as one of them without warning.** Take that town, with Elm
   called Roma, and add a dead end off A called "B via Roma". The bus `A > B via Roma` is taken to
   drive to the dead end, and scheme 1 puts a planter on Roma. The same doubt over ">" is refused.
4. **Where ways tie, a street's traffic can double under `--max-gain 0`.** The main roads are A-B
   (100 s) and A-C (150 s). The residential ones are Elm A-B (60 s), Oak A-X and X-B (30 s each) and
   Pine X-C (100 s). The counts are 1000 from A to B, and 100 from A to C. With one barrier, scheme 1
   stops Oak and shows Elm as 1000, 1000, "none". If drivers split evenly today, Elm goes from 500 to
   1000. The report doesn't mention the tie.
5. **With `--min-saving`, all the traffic can move to the next street, which isn't named.** High
   (main, 100 s), Elm (40 s) and Oak (81 s) all join A and B. With `--barriers 1 --min-saving 20`,
   scheme 1 closes Elm, and every driver moves to Oak. The report has 0 shortcuts left, "cures 0 of 2"
   and "Only shortcuts that save less than 20 s remain". Without counts, nothing warns Oak's residents.
