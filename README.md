# shortcuts

This command helps a council end through traffic on residential streets with a few planters and
one-way signs. It lists the shortcuts that tempt drivers today, and proposes several schemes. For
each, it shows the shortcuts that remain, where their traffic would move, and the extra distance for
each block's residents.

An *entrance* is a junction where a residential street meets a main road. A *shortcut* is a trip from
one entrance to another that's faster through the neighborhood than by main roads alone.

## The council's files

Put three CSV files in a folder, or four if you have traffic counts. Each needs a header line. Numbers
are whole, and other columns are ignored. You can start from a copy of examples/linden-park, or of
examples/linden-park-counted, which has counts.

| File | A row for each | Columns |
|-|-|-|
| junctions.csv | junction or dead end | `name`, and `delay_seconds`, the time lost in passing through |
| streets.csv | block, which is a street between two junctions | `street`, `from`, `to`, `kind` (`main` or `residential`), `meters`, `seconds`, `homes`, and `one_way` (`yes` if it only runs from `from` to `to`, or `no`) |
| routes.csv | bus or emergency route | `name`, `one_way` (`no` if it's driven both ways), and `junctions`, as in `A > B > C` |
| counts.csv, if there is one | trip from one entrance to another, in that direction | `from`, `to`, and `vehicles` a day. A trip with no row has 0 |

If there are no routes, routes.csv has just its header. Where two blocks join the same junctions, a
route says which, as in `A > B via Elm Street`. A junction's or a street's name can't have ">" in it.

## Running it

    stet build
    tmp/main examples/linden-park --barriers 5 --max-detour 1500

After today's 24 shortcuts, this prints a summary, and then each scheme in full:

    SCHEMES with at most 5 barriers and no detour over 1500 m

      Scheme  Planters  Signs  Shortcuts left  Longest detour  Average detour
      1              2      3               0          1410 m           653 m
      2              2      2               4          1080 m           533 m
      3              2      1               6          1070 m           497 m

    SCHEME 1: cures 24 of 24 shortcuts with 5 barriers

      One-way sign on Alder Street, so that traffic only runs from High/Alder to Alder/Orchard
      One-way sign on Alder Street, so that traffic only runs from Mill/Alder to Alder/School
      Planter on Birch Street, halfway between High/Birch and Birch/Orchard
      Planter on Birch Street, halfway between Birch/School and Mill/Birch
      One-way sign on Orchard Way, so that traffic only runs from Birch/Orchard to Alder/Orchard

The first two options are required.

- `--barriers N` is how many planters and signs the council can afford, in all.
- `--max-detour METERS` is the most that a drive may grow between a home and any junction or dead end
  of the residential streets, entrances included.
- `--schemes N` asks for more or fewer than three schemes.
- `--max-gain VEHICLES` is the most through traffic that a residential block may gain in a day. It
  needs counts.csv.
- `--min-saving SECONDS` makes a shortcut *minor* if it saves less than that. Minor shortcuts are left
  out of the tables of shortcuts and their totals, and schemes are sought for the rest.

With counts, schemes are judged by the vehicles that they leave on shortcuts, and not by the number of
shortcuts. All of a shortcut's vehicles are taken to use a fastest way, and a block's *through traffic*
adds up those that use it, in either direction.

The command exits with 0 when it has printed a report, even one with no scheme, with 2 for a mistake
in the options or the files, and with 3 if its output was lost.

## Limits to know about

**The search can miss a much better scheme.** It has left 19 of 106 shortcuts where all could be cured
within the same limits, and it can say NO SCHEME where one exists. After a poor answer, run it again
with a much larger `--barriers` and `--schemes`, and a looser `--max-detour` or `--max-gain`. Then look
in the summary for a scheme that fits your real limits.

**A run can take minutes, and prints nothing until the end.** These times are for grids of streets, on
four cores:

| Blocks | Up to 12 barriers | 40 barriers |
|-|-|-|
| 180 | up to 10 seconds | 15 seconds to 3 minutes |
| 360 | up to 40 seconds | 2 to 8 minutes |
| 840 | about a minute for 8 barriers | not timed |

A tight detour limit, or ending in NO SCHEME, makes a run longer. Counts or `--min-saving` usually
add no time, but a few counts can double it, and `--min-saving` can triple it. `--max-gain` makes it
about 3 to 20 times as long.

**Where ways tie for fastest, a trip counts in full, once, on every block of any of them,** though the
report names only one way. So a figure is the most that the block could carry. A block that shares its
traffic with a tied street today may see more cars and show no gain, even under `--max-gain`.

**A minor shortcut isn't cured, and its drivers still come,** even under a scheme with 0 shortcuts
left. They count in each block's through traffic, in `--max-gain`, and in the list of blocks that
traffic would move to.

**A route's step can have two meanings.** If a junction's own name has " via " in it, the longest name
that fits the step is taken, with no warning. Only the route as it was read is kept open.

**No cell may run over a line's end.** Such a file is refused, since two rows with ditto marks (`"`)
look just like one row with a long note. Quoted cells within one line are fine, and `""""` is a ditto
mark.

**A trip to a spot partway along a block has no detour limit.** It stays possible, but a drive to a
neighbor just past a planter can grow by several times `--max-detour`.

## What's proved

For any network, these are proved of the lists and figures that the report is printed from:

- Under every scheme, each home and each spot on a residential block can be driven to and from every
  junction and dead end of the residential streets. For a home, none of those trips grows by more than
  its block's figure, and no figure exceeds `--max-detour`.
- Bus and emergency routes stay open in each direction that they're driven.
- There are no more barriers than the council can afford, none is on a main road, and no two are on
  one block.
- Today and under each scheme, every shortcut that isn't minor is listed once, with its true times and
  a legal way that takes that time. No other trip is listed.
- A shortcut is counted as cured just when no drive beats the main road any more, even by a second.
  The report says that no path beats the main road just when that's true.
- With counts, Vehicles left and each residential block's through traffic are the true totals.
  Whichever fastest ways the drivers on shortcuts choose, a block carries no more of them than its
  figure, and one that isn't listed carries none. No figure rises by more than `--max-gain`.
- Each proposed scheme leaves fewer listed shortcuts than today, or with counts fewer vehicles on them,
  and those that leave the fewest come first. If the search found such a scheme, one is proposed.
- Once the files are split into rows, each row that's accepted becomes one junction, block, route or
  count that says what the row does, and the report is about those. No trip has two counts, and
  splitting a route into steps never splits a name.

The proofs are about runs that finish, so they don't rule out a crash or a search that never ends.
They take as given what a drive is and which junctions are entrances, and the tests compare those with
a slow model.

## What's only tested

- Opening the files and splitting them into rows is only tested. So are the choice between a step's
  two meanings, and that valid input isn't refused.
- The printing of the report is only tested, with the summary's figures, the remarks on new or moved
  traffic, and the blocks that it would move to. Reports on generated towns are read back and compared
  with the model, and a separate program works out the figures again on a grid of 220 blocks.
- It's only tested that a detour figure is no larger than it need be, and that no lawful scheme is
  refused.
- It's only tested that no proposal has a barrier that it could do without, that the right schemes are
  preferred, and that the same input always gives the same report.
- The quality of the search is only tested. On 1,000 small towns it does as well as trying every scheme,
  with and without counts, `--max-gain` and `--min-saving`.
- The tests time runs with counts or `--min-saving` against a plain one. The times above were measured
  by hand.
