# shortcuts

A command that places a few planters and one-way signs to end through traffic on residential
streets. It lists the shortcuts that tempt drivers today, and proposes several schemes. For each, it
shows the shortcuts that remain, where their traffic would move, and every block's extra distance.

## Running it

    stet build
    tmp/main examples/linden-park --barriers 5 --max-detour 1500

`--barriers` is how many planters and signs the council can afford, and `--max-detour` is the most
extra meters for any resident on one trip. `--schemes N` asks for more or fewer than three. After
today's 24 shortcuts, the example prints this, and then the rest of each scheme:

    SCHEMES with at most 5 barriers and no detour over 1500 m

      Scheme  Planters  Signs  Shortcuts left  Longest detour  Average detour
      1              2      3               0          1410 m           653 m
      2              2      2               4          1080 m           533 m
      3              2      1               6          1070 m           497 m

    SCHEME 1: cures 24 of 24 shortcuts with 5 barriers

      One-way sign on Alder Street, so that traffic only runs from High/Alder to Alder/Orchard
      One-way sign on Alder Street, so that traffic only runs from Mill/Alder to Alder/School
      Planter on Birch Street, halfway between High/Birch and Birch/Orchard
      Planter on Birch Street, halfway between Birch/School and Mill/Birch
      One-way sign on Orchard Way, so that traffic only runs from Birch/Orchard to Alder/Orchard

An *entrance* is a junction where a residential street meets a main road. A *shortcut* is a trip
from one entrance to another that's faster through the neighborhood than by main roads alone.

A *detour* counts on every trip between a home and any junction or dead end that a residential block
touches, whether or not that block has homes. The entrances are among those, and a junction that only
main roads touch isn't. A block's Leaving figure is the most that any such trip from its worst-placed
home grows, and Returning is the same for trips to it. That goes for homes on main roads too. A
detour may equal the limit. A trip from a home to a spot partway along a block stays possible, and
has no limit of its own.

It exits with 0 when it has printed a report, even one with no scheme, with 2 for a mistake in the
options or the files, and with 3 if its output was lost.

Nothing is printed until the end. These times are for grids of streets, on four cores. A tight detour
limit can make a run longer, and a neighborhood with few entrances is quicker.

| Blocks | Barriers | Time |
|-|-|-|
| 180 | up to 12 | up to 10 seconds |
| 180 | 40 | 15 seconds to 3 minutes |
| 360 | 12 | 20 to 40 seconds |
| 360 | 40 | 3 to 8 minutes |
| 840 | 8 | about 70 seconds |

## The council's files

The folder has three CSV files, each with a header line. Numbers are whole, and other columns are
ignored. examples/linden-park has a set to start from.

| File | A row for each | Columns |
|-|-|-|
| junctions.csv | junction or dead end | `name`, and `delay_seconds`, the time lost in passing through |
| streets.csv | block, which is a street between two junctions | `street`, `from`, `to`, `kind` (`main` or `residential`), `meters`, `seconds`, `homes`, and `one_way` (`yes` if it only runs from `from` to `to`, or `no`) |
| routes.csv | bus or emergency route | `name`, `one_way` (`no` if it's driven both ways), and `junctions`, as in `A > B > C` |

Where two blocks join the same junctions, a route says which, as in `A > B via Elm Street`. If there
are no routes, routes.csv has just its header.

A junction's or a street's name can't have ">" in it, even if no route uses it, and a file with one
is refused. A route's own name may, and so may a column that isn't read.

## What's proved, and what's tested

These are proved of every scheme that's handed to the report, for any network:

- Every spot on a residential block, or on a main road's block with homes, can be driven to and
  from every junction and dead end of the residential streets, entrances included.
- On a block with homes, none of those trips grows by more than the block's figure, and no figure
  exceeds the limit that was given.
- Every block of a bus or emergency route is open in the direction that it's driven.
- There are no more barriers than the council can afford, none is on a main road, and no two are on
  one block. The other rules hold with all of them in place.

The step that chooses among schemes is proved to keep only those that leave fewer shortcuts than
today, fewest first, and to keep at least one if the search found any.

These are proved of the shortcuts, both today's and each scheme's:

- The list that a table is printed from has each trip between entrances on which some legal drive
  beats the main road, once, and no other trip. Each has its true best times, and a legal way that
  takes just that time.
- In "cures N of M", M is the number of today's shortcuts, and N is the number of those trips on
  which no drive beats the main road any more.
- The line which says that no path beats the main road is chosen when that's true, and only then.

These are proved of input that's accepted, starting from the rows that the CSV reader returns:

- There's one junction, block or route for each row, with that row's names, numbers and direction.
- No junction's or street's name has ">" in it, so splitting a route into steps never splits a name.
- A route has just the blocks and directions that its row names, including the way back unless it's
  one-way. Each step can be driven today.
- That network and those routes are the ones that the report is about.

The proofs are about runs that finish, so they don't rule out a panic or a search that never ends.
They take as given what a drive is, which includes a few small functions that the code uses too:
where a leg starts and ends, which junctions are entrances, and which way a sign lets traffic pass.
The tests compare those with a slow model.

These are only tested:

- Opening the files and splitting them into rows and cells, and that valid input isn't refused.
- Which junction a route means, where a step with "via" in it fits two names.
- Putting the report together: each barrier's words, each table's rows and columns, the summary's
  figures, the street names, and the remarks on traffic that's new or has moved. On generated towns,
  the report is read back and compared with the model. On a grid of 220 blocks, a separate program
  works out the shortcuts' times, the cures, the detours and the summary again.
- That a block's figure is no larger than its worst home's detour, and that no lawful scheme is refused.
- That no proposal has an idle barrier, which schemes are preferred, the order of those that leave
  equally many shortcuts, and that a second run prints the same report.
- That good schemes are found. The search isn't exhaustive, so a better scheme may exist, even when
  it finds none. On 1,000 small towns it leaves as few shortcuts as trying every scheme does. On
  about 1,500 small grids with one-way streets it missed the best scheme 9 times, by 1 to 4 shortcuts.
