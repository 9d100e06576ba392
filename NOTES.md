# Notes

## Rules that must always hold

1. I can still drive to and from my home, by every entrance and every other junction or dead end of
   the residential streets.
2. Wherever on my block I live, none of those drives grows by more than my block's figure, and no
   figure exceeds the stated limit.
3. Bus and emergency routes stay open, in every direction that they're driven.
4. The council is never asked for more barriers than it can afford, for one on a main road, or for
   two on one block.
5. A shortcut is called cured only when no path through the neighborhood beats the main road
   between those points, even if it's minor or has no vehicles.
6. Every shortcut that saves at least the time that I gave is listed, with its true times, today and
   under each scheme.
7. Whichever fastest ways the counted drivers choose, on minor shortcuts too, my residential block
   carries no more of them than its figure, and a block that isn't listed carries none. No figure
   rises by more than the limit that was given.
8. Without counts, every residential block that a scheme sends a shortcut onto is named, minor or
   not.
9. No row of my files is lost inside another row's cell, and no route is misread because of a ">" in
   a name.

## Other rules

### The files

- A network is refused if it has no entrance, if the main roads don't join every pair of entrances
  both ways, if a home or a residential block is already cut off, or if a route can't be driven today.
  A junction that only main roads touch, or that no street touches, needn't be reachable.
- counts.csv is refused for a name that isn't an entrance, a trip that ends where it starts, a trip
  listed twice or a bad number. One with just its header gives every trip 0, which isn't the same as
  having no counts. One that can't be read, even a broken link, is never taken as absent.
- A file is refused if it's a link to somewhere outside the council's folder.
- The rule against a cell over a line's end covers the header and columns that aren't read, and the
  refusal gives the line where the cell begins. A lone CR in a quoted cell counts as a line's end.
- A route's own name may have ">" in it, and so may a column that isn't read.
- `--min-saving`, `--schemes` and a block's meters and seconds run from 1 to 4294967295.

### Shortcuts and traffic

- Each direction of a trip is a shortcut of its own, and may follow main roads for part of its way. A
  path that only ties with the main road isn't a shortcut, and no vehicles take it.
- A junction's delay is the same for every turn, and isn't counted where a trip starts or ends.
  Times don't change with traffic, and no turn is banned.
- A scheme is judged whole against `--max-gain`, so it may pass though part of it alone wouldn't. The
  limit covers blocks with no homes too.

### Barriers and detours

- A planter stands halfway along its block, rounded down to a meter. Each half becomes a two-way dead
  end, even on a one-way street. A sign makes one whole block one-way.
- A one-way street may be turned around, whole or in part, for one barrier a block. Turning it whole
  is always considered when a shortcut uses it. A street is all the blocks with its name.
- No bus or ambulance passes a planter or drives against a sign. So their routes get no planter,
  and a sign only in the direction that they drive. A route along a two-way loop keeps it open both
  ways round.
- A block's Leaving and Returning figures are for its worst-placed home and that home's worst trip, by
  the shortest legal way. The average detour is the average of those figures over all homes.
- Homes on main roads are protected like any others. A residential block with no homes has to stay
  reachable and leavable too, but has no detour limit.

### Which schemes are proposed

A scheme's *traffic* is the number of its listed shortcuts, new ones included, or with counts their
vehicles.

- A scheme is only proposed if taking away any one of its barriers would leave more traffic, or break
  a rule or the gain limit.
- Schemes that leave the same traffic are listed by fewest barriers, then least detour for residents.
  One that another beats on one of those three, and at least matches on the rest, only makes up the
  number.
- Before it says NO SCHEME, the search also tries plans with one barrier too many, in case one of
  them can do without it.
- With counts or `--min-saving`, once a scheme leaves the least that any could, the search tries no
  more plans that have over two barriers more. So a much dearer scheme with shorter detours is missed.
- If no scheme could leave less than today, as when there are no listed shortcuts, no vehicles on
  them, or only ones that routes keep open, the report comes at once.
- The search needn't be exhaustive or quick, so long as README.md says what it may miss and how long
  it takes.

### The report

- Shortcuts are listed by most vehicles, if there are counts, and then by most time saved. Those with
  no vehicles are still listed.
- A town with no shortcuts is told just that, whatever its counts and options. With `--min-saving`,
  TODAY's line gives the time, and if all of today's shortcuts are minor, that line, with 0 and no
  vehicles, is the whole report.
- A shortcut that a scheme opens is marked as new. "(moved from …)", "(new)" and "opens" compare the
  listed shortcuts only, so a trip that's minor today and listed under a scheme is new.
- A shortcut that a scheme only makes minor is neither cured nor left, so a scheme may cure 0 and
  still be proposed. If only minor ones remain, the report says so.
- "Through traffic would move to" names each residential block that some trip's shortcut uses under
  the scheme and doesn't use today, even if the block has other shortcuts today, or loses some. Where
  ways tie, it goes by the way that the table of shortcuts names, or would name. The list is in the
  order of streets.csv, and is left out if it's empty. With counts, a table takes its place, with each
  residential block that has through traffic today or after, in the same order.
- A barrier on a block that's one-way today gives that direction, which tells the sides of a divided
  road apart. If it's a planter, its line also says to make both halves two-way.
