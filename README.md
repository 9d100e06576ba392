# shortcuts

A command that places a few planters and one-way signs to end through traffic on residential
streets. It lists the shortcuts that tempt drivers today, and proposes several schemes. For each, it
shows the shortcuts that remain, where their traffic would move, and every block's extra distance.

## Running it

    stet build
    tmp/main examples/linden-park --barriers 5 --max-detour 1500

`--barriers` is how many planters and signs the council can afford, and `--max-detour` is the most
extra meters for any resident on one trip. `--schemes N` asks for more or fewer than three. After
today's 24 shortcuts, the example prints this, and then the rest of each scheme:

    SCHEMES with at most 5 barriers and no detour over 1500 m

      Scheme  Planters  Signs  Shortcuts left  Longest detour  Average detour
      1              2      3               0          1410 m           653 m
      2              2      2               4          1080 m           533 m
      3              2      1               6          1070 m           497 m

    SCHEME 1: cures 24 of 24 shortcuts with 5 barriers

      One-way sign on Alder Street, so that traffic only runs from High/Alder to Alder/Orchard
      One-way sign on Alder Street, so that traffic only runs from Mill/Alder to Alder/School
      Planter on Birch Street, halfway between High/Birch and Birch/Orchard
      Planter on Birch Street, halfway between Birch/School and Mill/Birch
      One-way sign on Orchard Way, so that traffic only runs from Birch/Orchard to Alder/Orchard

An *entrance* is a junction where a residential street meets a main road. A *shortcut* is a trip
from one entrance to another that's faster through the neighborhood than by main roads alone.

Without counts, a scheme's "Through traffic would move to" names each residential block that some
trip's shortcut uses under the scheme, and that the same trip's shortcut, if it has one, doesn't use
today. That holds even if the block has other shortcuts today, or loses some. Minor shortcuts (see
below) count, today and after. Where ways tie, it goes by the way that the table of shortcuts names,
or would name. The list is in the order of streets.csv, and is left out if it's empty.

A *detour* counts on every trip between a home and any junction or dead end that a residential block
touches, whether or not that block has homes. The entrances are among those, and a junction that only
main roads touch isn't. A block's Leaving figure is the most that any such trip from its worst-placed
home grows, and Returning is the same for trips to it. That goes for homes on main roads too. A
detour may equal the limit. A trip from a home to a spot partway along a block stays possible, and
has no limit of its own.

It exits with 0 when it has printed a report, even one with no scheme, with 2 for a mistake in the
options or the files, and with 3 if its output was lost.

Nothing is printed until the end. These times are for grids of streets, on four cores. A tight detour
limit can make a run longer, as can ending in NO SCHEME, and a neighborhood with few entrances is
quicker. If today has no listed shortcuts, or no vehicles on them, the report comes at once.

| Blocks | Barriers | Time |
|-|-|-|
| 180 | up to 12 | up to 10 seconds |
| 180 | 40 | 15 seconds to 3 minutes |
| 360 | 12 | 15 to 40 seconds |
| 360 | 40 | 2 to 8 minutes |
| 840 | 8 | 45 to 70 seconds |

## If there's no scheme, or a poor one

The search isn't exhaustive, and **a miss can be large.** A review ran 387 irregular towns of 31 to 57
blocks under 12 pairs of limits. In 23 of them, one run found a scheme that fitted another run's
limits and left fewer shortcuts than that run's best. At worst, 8 barriers and 1000 m left 19 of 106
shortcuts, while 8 barriers and 5000 m cured them all, with 7 barriers and no detour over 977 m.

So after NO SCHEME, or one that leaves too much, run it again with a much larger `--barriers`, and
with a looser `--max-detour` or `--max-gain`. Then look in the summary for a scheme whose barriers,
Longest detour and Largest gain fit your real limits. A larger `--schemes` shows more of them. On a
grid of 144 blocks with one trip counted each way, 14 barriers got NO SCHEME, while 40 got a scheme
of 7 that left no vehicles.

## With traffic counts

If the folder has a counts.csv, schemes are sought, chosen and ordered by the vehicles that they
leave on shortcuts, and not by the number of shortcuts. `--max-gain` rules out any scheme in which a
residential block, with homes or not, gains more vehicles a day than that. It needs counts.csv.

    tmp/main examples/linden-park-counted --barriers 3 --max-detour 1500 --max-gain 100

Today's 24 shortcuts are taken by 2140 vehicles a day. After listing them, busiest first, the example
prints this, with each scheme's barriers, shortcuts and detours where the dots are:

    SCHEMES with at most 3 barriers, no detour over 1500 m and no block gaining over 100 vehicles

      Scheme  Planters  Signs  Shortcuts left  Vehicles left  Largest gain  Longest detour  Average detour
      1              1      2               8           1110          none          1070 m           511 m
      2              0      3              12           1190          none          1070 m           504 m
      3              2      1              12           1780           100           840 m           480 m

    SCHEME 1: cures 16 of 24 shortcuts with 3 barriers
      ...
      Through traffic, in vehicles a day:
      Block                                          Today  After  Change
      Alder Street (High/Alder - Alder/Orchard)       1600    960    -640
      Alder Street (Alder/Orchard - Alder/School)     1600    960    -640
      Alder Street (Alder/School - Mill/Alder)        1600    960    -640
      Birch Street (High/Birch - Birch/Orchard)        370    150    -220
      Birch Street (Birch/Orchard - Birch/School)      100      0    -100
      Birch Street (Birch/School - Mill/Birch)         270      0    -270
      Orchard Way (Birch/Orchard - Station/Orchard)    270    150    -120
      School Lane (Birch/School - Station/School)      170      0    -170
      ...

All of a trip's vehicles cut through when it's a shortcut, by a fastest way. Otherwise none do, even
if a residential way ties with the main road. A block's *through traffic* adds up the counts of the
shortcuts that use it, in either direction, and its *gain* is that figure under a scheme, less
today's. The table has each residential block with through traffic today or after.

**Where ways tie for fastest, the trip counts in full, once, on every block of any of them,** though
the Through column names only one way. So a figure is the most that the block could carry, and
figures for side-by-side streets can add up to more vehicles than there are. The limit is on the
figures, so a block that shares its traffic with a tied street today may see more cars and show no
gain.

Where many trips have counts, a run takes about as long as without them, or less. With only a few, it
may take a third as long, or up to about twice as long. A gain limit then makes it about 3 to 20
times as long, and is slowest when every trip has a count. These are grids again, with a detour limit
of 1500 m, and with two trips counted, one in 20, or all of them.

| Blocks | Barriers | With counts | With `--max-gain` too |
|-|-|-|-|
| 180 | 12 | 2 to 7 seconds | 10 to 70 seconds |
| 180 | 40 | 6 to 25 seconds | 20 seconds to 3 minutes |
| 360 | 12 | 10 to 35 seconds | 1 to 6 minutes |
| 360 | 40 | 4 minutes with two trips counted | not timed |
| 840 | 8 | 30 to 80 seconds | 6 minutes with one trip in 20 counted, and longer with more |

## Leaving out minor shortcuts

`--min-saving SECONDS` keeps barriers for the shortcuts that matter. One that saves less than that is
*minor*, and one that saves exactly that isn't.

    tmp/main examples/linden-park --barriers 3 --max-detour 1500 --min-saving 20

Eight of today's 24 shortcuts save only 19 s. The example lists the others where the dots are:

    TODAY: 16 shortcuts saving at least 20 s between the neighborhood's 6 entrances
      ...
    SCHEMES with at most 3 barriers and no detour over 1500 m

      Scheme  Planters  Signs  Shortcuts left  Longest detour  Average detour
      1              3      0               0          1260 m           690 m
      2              1      1               4          1070 m           466 m
      3              1      0               8           510 m           229 m

    SCHEME 1: cures 8 of 16 shortcuts with 3 barriers

      Planter on Alder Street, halfway between Alder/School and Mill/Alder
      Planter on Birch Street, halfway between High/Birch and Birch/Orchard
      Planter on Birch Street, halfway between Birch/School and Mill/Birch

      Only shortcuts that save less than 20 s remain.

      Through traffic would move to:
      Alder Street (High/Alder - Alder/Orchard)
      Orchard Way (Alder/Orchard - Birch/Orchard)
      Orchard Way (Birch/Orchard - Station/Orchard)

Minor shortcuts are left out of the tables of shortcuts, TODAY's figures, Shortcuts left and Vehicles
left, and schemes are sought, chosen and ordered by those smaller figures. "(moved from …)", "(new)"
and "opens" compare the listed shortcuts only. If all of today's are minor, TODAY's line is the whole
report.

A run usually takes about as long as without the option, or less: 9 seconds in place of 22, for 180
blocks, 40 barriers and `--min-saving 60`. If there are barriers to spare, but a tight detour limit
keeps any scheme from leaving 0, it can take about three times as long.

**A minor shortcut isn't cured, and its drivers still come.** Above, 8 of the 16 are cured, and the
other 8 now save less than 20 s. With counts, a block's through traffic, Largest gain and `--max-gain`
take in the vehicles on minor shortcuts too, so a block may carry more than Vehicles left. Without
counts, "Through traffic would move to" takes in minor shortcuts.

## The council's files

The folder has three CSV files, or four with counts, each with a header line. Numbers are whole, and
other columns are ignored. examples/linden-park has a set to start from.

| File | A row for each | Columns |
|-|-|-|
| junctions.csv | junction or dead end | `name`, and `delay_seconds`, the time lost in passing through |
| streets.csv | block, which is a street between two junctions | `street`, `from`, `to`, `kind` (`main` or `residential`), `meters`, `seconds`, `homes`, and `one_way` (`yes` if it only runs from `from` to `to`, or `no`) |
| routes.csv | bus or emergency route | `name`, `one_way` (`no` if it's driven both ways), and `junctions`, as in `A > B > C` |
| counts.csv, if there is one | trip from one entrance to another, in that direction | `from`, `to`, and `vehicles` a day. A trip with no row has 0 |

Where two blocks join the same junctions, a route says which, as in `A > B via Elm Street`. If there
are no routes, routes.csv has just its header.

No cell may run over a line's end, even in the header or a column that isn't read. A file with such a
cell is refused, with the line where the cell begins, since two rows with ditto marks (`"`) look just
like one row with a long note. Quoted cells within one line are fine, and `""""` is a ditto mark.

A junction's or a street's name can't have ">" in it, even if no route uses it, and a file with one
is refused. A route's own name may, and so may a column that isn't read.

## What's proved, and what's tested

These are proved of every scheme that's handed to the report, for any network:

- Every spot on a residential block, or on a main road's block with homes, can be driven to and
  from every junction and dead end of the residential streets, entrances included.
- On a block with homes, none of those trips grows by more than the block's figure, and no figure
  exceeds the limit that was given.
- Every block of a bus or emergency route is open in the direction that it's driven.
- There are no more barriers than the council can afford, none is on a main road, and no two are on
  one block. The other rules hold with all of them in place.
- With counts, Vehicles left is the total count of the shortcuts that remain, leaving out minor ones.
- No residential block's figure for through traffic, minor shortcuts included, rises by more than
  `--max-gain`. Where ways tie for fastest today, the real traffic may rise by more than the figure.

These are proved of the choice among the schemes that the search found. Minor shortcuts don't count:

- Each one chosen leaves fewer shortcuts than today, or with counts fewer vehicles. Those that leave
  the fewest come first.
- If the search found such a scheme, at least one is chosen. The search itself may miss one, so
  "NO SCHEME was found" doesn't prove that there is none.

These are proved of the shortcuts, both today's and each scheme's, whether or not they have vehicles:

- A trip between entrances is listed if some legal drive beats the main road, by at least
  `--min-saving` if that's given. No other trip is listed, and none is listed twice.
- Each has its true best times, and a legal way that takes just that time.
- In "cures N of M", M is the number of today's listed shortcuts, and N is the number of those trips
  on which no drive beats the main road any more, even by a second.
- The line which says that no path beats the main road is chosen when that's true, and only then.

These are proved of through traffic:

- Each residential block with through traffic today or after is listed, in the order of streets.csv,
  and no other block is. Its figure is the total count of the shortcuts with a fastest way along it,
  minor or not.
- Whichever fastest ways the drivers on those shortcuts choose, each for themselves, a residential
  block carries no more of them than its figure, and one that isn't listed carries none.

These are proved of input that's accepted, starting from the rows that the CSV reader returns:

- There's one junction, block, route or count for each row, with that row's names, numbers and
  direction.
- Each count is from one entrance to a different one, and no trip has two.
- No junction's or street's name has ">" in it, so splitting a route into steps never splits a name.
- A route has just the blocks and directions that its row names, including the way back unless it's
  one-way. Each step can be driven today.
- That network, those routes and those counts are the ones that the report is about.

The proofs cover the lists and figures that the report is printed from, and not the printing itself.
They're about runs that finish, so they don't rule out a panic or a search that never ends.
They take as given what a drive is, which includes a few small functions that the code uses too:
where a leg starts and ends, which junctions are entrances, and which way a sign lets traffic pass.
The tests compare those with a slow model.

These are only tested:

- Opening the files and splitting them into rows and cells, that no row is lost inside a cell, that a
  counts.csv that can't be read is refused, and that valid input isn't.
- Which junction a route means, where a step with "via" in it fits two names. The longer name is
  taken, with no warning, and only the route as it was read is kept open.
- Putting the report together: each barrier's words, each table's rows and columns, the summary's
  figures, the rest of TODAY's line, the street names, and the remarks on traffic that's new or has
  moved, with the blocks that it would move to. On generated towns, the report is read back and
  compared with the model. On a grid of 220 blocks, a separate program works out the shortcuts' times,
  the cures, the detours, the through traffic and the summary again.
- That a block's figure is no larger than its worst home's detour, and that no lawful scheme is refused.
- That no proposal has an idle barrier, which schemes are preferred, the order of those that leave
  equally many shortcuts or vehicles, and that a second run prints the same report.
- That good schemes are found. The search isn't exhaustive, so a better scheme may exist, even when
  it finds none. On 1,000 small towns it leaves as few shortcuts as trying every scheme does. On
  about 1,500 small grids with one-way streets it missed the best scheme 9 times, by 1 to 4 shortcuts.
  On larger towns it has missed by 19, as "If there's no scheme, or a poor one" says. On 1,500 towns
  with a one-way street of several blocks, it does at least as well as turning that street around.
- The running times. On a grid of 84 blocks, runs with two counts or `--min-saving` are timed against
  the plain run. slow/grids.sh does that with 180 blocks. The tables come from one-off runs.
- That good schemes are found with counts. On the same 1,000 towns the search leaves as few vehicles
  as trying every scheme does, with a gain limit or without. In a one-off run on 20,000 such towns it
  missed the best scheme 15 times. On 1,000 small grids it missed 5 times, and with a tight gain limit
  36 times, in 9 of which it found no scheme at all. Misses are likelier on large networks, so if a
  gain limit gives no scheme, try a looser one and read the Largest gain column.
- That good schemes are found with `--min-saving`. On the same 1,000 towns the search does as well as
  trying every scheme, without counts, with them, and with a gain limit too. In one-off runs of each
  of those kinds, it missed the best scheme at most twice on 6,000 towns, and once on 400 small grids.
