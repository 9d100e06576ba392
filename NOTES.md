# Notes

## Open questions about the spec

None.

## Rules that must always hold

1. I can still drive to and from my home, by every entrance and every other junction or dead end of
   the residential streets.
2. Bus and emergency routes stay open, in every direction that they're driven. A route is never
   misread because of a ">" in a name.
3. Wherever on my block I live, no drive to or from any junction or dead end of the residential
   streets grows by more than my block's figure, and no figure exceeds the stated limit.
4. A shortcut is called cured only when no path through the neighborhood beats the main road
   between those points.
5. The council is never asked for more barriers than it can afford, for one on a main road, or for
   two on one block.
6. Whichever fastest ways the counted drivers choose, my residential block carries no more of them
   than its figure, and a block that isn't listed carries none. No figure rises by more than the
   limit that was given.
7. Counts never loosen rules 1 to 5. A shortcut with no vehicles isn't called cured while a path
   still beats the main road.
8. Every shortcut that saves at least the time that I gave is listed, with its true times, today and
   under each scheme.
9. `--min-saving` never loosens rules 1 to 7. A minor shortcut isn't called cured, and its drivers
   count in my block's figure. Without the option, no shortcut is minor, and it costs no time.
10. Without counts, every residential block that a scheme sends a shortcut onto is named, minor or
    not.
11. No row of my files is lost inside another row's cell.

## Other rules

- Each direction of a trip is a shortcut of its own. Without counts.csv, all count the same. A path
  that only ties with the main road isn't a shortcut.
- A row of counts.csv gives the vehicles a day from one entrance to another, in that direction, and
  a trip with no row has 0. So a counts.csv with just its header isn't the same as having none.
- counts.csv is refused for a name that isn't an entrance, a trip that ends where it starts, a trip
  listed twice or a bad number. One that can't be read, even a broken link, is never taken as absent.
- All of a trip's vehicles cut through when it's a shortcut, by a fastest way. Otherwise none do:
  drivers keep to the main road when a residential way only ties with it.
- A residential block's through traffic adds up the counts of the shortcuts that use it, in either
  direction. Where ways tie for fastest, the trip counts in full, once, on every block of any of them.
- `--max-gain` rules out a scheme in which a residential block, with homes or not, gains more through
  traffic than that. A gain may equal it. A scheme is judged whole, so it may pass though part of it
  alone wouldn't. Giving it without counts.csv is a mistake.
- A shortcut may follow main roads for part of its way.
- A junction's delay is the same for every turn, and isn't counted where a trip starts or ends.
  Times don't change with traffic, and no turn is banned.
- A sign costs one barrier, as a planter does.
- A one-way street may be turned around, whole or in part, for one barrier a block. Turning it whole
  is always considered when a shortcut uses it. A street is all the blocks with its name.
- No bus or ambulance passes a planter or drives against a sign. So their routes get no planter,
  and a sign only in the direction that they drive.
- A planter stands halfway along its block, rounded down to a meter. Each half becomes a two-way dead
  end, even on a one-way street. A sign makes one whole block one-way.
- A barrier on a block that's one-way today gives that direction, which tells the sides of a divided
  road apart. If it's a planter, its line also says to make both halves two-way.
- A home may be anywhere on its block, so a block's figures are for its worst-placed home and that
  home's worst trip, by the shortest legal way. The average detour is the average of those figures
  over all homes.
- Homes on main roads are protected like any others.
- A residential block with no homes has to stay reachable and leavable too, but has no detour limit.
- A scheme is only proposed if it leaves fewer shortcuts than today, and if taking away any one of
  its barriers would leave more, or break a rule. A shortcut that it opens is marked as new.
- Schemes are listed by fewest shortcuts left, then fewest barriers, then least detour for residents.
  One that another beats on one of those and at least matches on the rest only makes up the number.
- With counts, vehicles left takes the place of shortcuts left in those two rules, and in the search.
  It adds up the counts of a scheme's shortcuts, new ones included. The gain limit is one of the rules
  that a barrier may be needed for.
- With counts, shortcuts are listed by most vehicles, then by most time saved, and those with none
  are still listed. With no shortcuts today, the report says nothing of vehicles.
- `--min-saving` takes a whole number of seconds from 1 to 4294967295. A shortcut that saves less is
  minor, and one that saves exactly that isn't.
- Minor shortcuts are left out of the tables of shortcuts, TODAY's figures, a scheme's "of 4",
  shortcuts left and vehicles left. Schemes are sought, chosen and ordered by those smaller figures,
  which also decide whether a barrier is idle.
- With `--min-saving`, TODAY's line gives the time. If all of today's shortcuts are minor, that line,
  with 0 and no vehicles, is the whole report. A town with no shortcuts at all is told just that.
- "(moved from …)", "(new)" and "opens" compare the listed shortcuts only, so a trip that's minor
  today and listed under a scheme is new.
- A shortcut that a scheme only makes minor is neither cured nor left, so a scheme may cure 0 and
  still be proposed. If only minor ones remain, the report says so, and not that no path beats the
  main road.
- Through traffic, the largest gain and `--max-gain` count minor shortcuts too. So a barrier on a minor
  shortcut isn't idle if the gain limit needs it.
- A junction's name may have " via " in it, so a step of a route means the longest name that fits.
- A route along a two-way loop keeps it open both ways round.
- A lone CR in a quoted cell counts as a line's end, so that cell is refused too.
- One of the council's files is refused if it's a link to somewhere outside their folder.
- The search needn't be exhaustive or quick, so long as README.md says what it may miss and how long
  it takes.
- Before it says NO SCHEME, the search also tries plans with one barrier too many, in case one of
  them can do without it.
- If no scheme could leave less than today, as when there are no listed shortcuts, no vehicles on
  them, or only ones that routes keep open, the report comes at once.
- With counts or `--min-saving`, once a scheme leaves the least that any could, the search tries no
  more plans that have over two barriers more. So a much dearer scheme with shorter detours is missed.
- The same input always gives the same report.
- A network is refused if it has no entrance, if the main roads don't join every pair of entrances
  both ways, if a home or a residential block is already cut off, or if a route can't be driven today.
  A junction that only main roads touch, or that no street touches, needn't be reachable.
