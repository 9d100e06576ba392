# Notes

## Open questions about the spec

- **Which trips count toward a resident's detour?** Taken here: one trip, from the home to any
  entrance (a junction where a residential street meets a main road) or from any entrance to the
  home, by the shortest legal way. A trip between two homes in the neighborhood has to stay
  possible, but its length isn't limited.
- **Does a one-way sign cost as much as a planter?** Taken here: each is one barrier.
- **May an existing one-way street be turned around?** Taken here: yes, for one barrier.
- **Can a bus or an ambulance pass a planter, or drive against a sign?** Taken here: no. So their
  routes get no planter, and a sign only in the direction that they drive.

## Rules that must always hold

1. I can still drive to and from my home, by every entrance.
2. Bus and emergency routes stay open, in every direction that they're driven.
3. My detour is never longer than the stated limit, wherever on my block I live.
4. A shortcut is called cured only when no path through the neighborhood beats the main road
   between those points.
5. The council is never asked for more barriers than it can afford, or for one on a main road.
