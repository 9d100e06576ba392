# Notes

## Open questions about the spec

None.

## Rules that must always hold

1. I can still drive to and from my home, by every entrance and every other junction or dead end of
   the residential streets.
2. Bus and emergency routes stay open, in every direction that they're driven. A route is never
   misread because of a ">" in a name.
3. Wherever on my block I live, no drive to or from any junction or dead end of the residential
   streets grows by more than my block's figure, and no figure exceeds the stated limit.
4. A shortcut is called cured only when no path through the neighborhood beats the main road
   between those points.
5. The council is never asked for more barriers than it can afford, for one on a main road, or for
   two on one block.

## Other rules

- Each direction of a trip is a shortcut of its own, and all count the same, since there are no
  traffic counts. A path that only ties with the main road isn't a shortcut.
- A shortcut may follow main roads for part of its way.
- A junction's delay is the same for every turn, and isn't counted where a trip starts or ends.
  Times don't change with traffic, and no turn is banned.
- A sign costs one barrier, as a planter does.
- A one-way street may be turned around, for one barrier.
- No bus or ambulance passes a planter or drives against a sign. So their routes get no planter,
  and a sign only in the direction that they drive.
- A planter stands halfway along its block, rounded down to a meter. Each half becomes a two-way dead
  end, even on a one-way street. A sign makes one whole block one-way.
- A barrier on a block that's one-way today gives that direction, which tells the sides of a divided
  road apart. If it's a planter, its line also says to make both halves two-way.
- A home may be anywhere on its block, so a block's figures are for its worst-placed home and that
  home's worst trip, by the shortest legal way. The average detour is the average of those figures
  over all homes.
- Homes on main roads are protected like any others.
- A residential block with no homes has to stay reachable and leavable too, but has no detour limit.
- A scheme is only proposed if it leaves fewer shortcuts than today, and if taking away any one of
  its barriers would leave more, or break a rule. A shortcut that it opens is marked as new.
- Schemes are listed by fewest shortcuts left, then fewest barriers, then least detour for residents.
  One that another beats on one of those and at least matches on the rest only makes up the number.
- A junction's name may have " via " in it, so a step of a route means the longest name that fits.
- A route along a two-way loop keeps it open both ways round.
- One of the three files is refused if it's a link to somewhere outside their folder.
- The search needn't be exhaustive or quick, so long as README.md says what it may miss and how long
  it takes.
- The same input always gives the same report.
- A network is refused if it has no entrance, if the main roads don't join every pair of entrances
  both ways, if a home or a residential block is already cut off, or if a route can't be driven today.
  A junction that only main roads touch, or that no street touches, needn't be reachable.
