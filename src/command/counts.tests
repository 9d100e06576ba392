// With counts.csv: vehicles, their order, and each block's through traffic.
import server/scenarios { CommandResult, run_command }
import ../main {
  elm_junctions, one_barrier, two_barriers, with_tool, write_counts, write_junctions, write_streets,
}
import ../samples { high_road, high_road_junctions }
import ./towns {
  two_lights_junctions, two_lights_streets, two_lights_today, write_linden_park_counted,
  write_two_lights,
}

test "with counts, schemes are listed by vehicles left, and then by detour" with scenarios {
  stdout = """
    TODAY: 2 shortcuts between the neighborhood's 2 entrances, taken by 750 vehicles a day

      From  To    Shortcut  Main road  Saves  Vehicles  Through
      West  East      40 s      100 s   60 s       600  Elm Street
      East  West      40 s      100 s   60 s       150  Elm Street

    SCHEMES with at most 1 barrier and no detour over 700 m

      Scheme  Planters  Signs  Shortcuts left  Vehicles left  Largest gain  Longest detour  Average detour
      1              1      0               0              0          none           500 m           386 m
      2              1      0               0              0          none           560 m           532 m
      3              0      1               1            150          none           660 m           310 m

    SCHEME 1: cures 2 of 2 shortcuts with 1 barrier

      Planter on Elm Street, halfway between Green and East

      No path through the neighborhood beats the main road.

      Through traffic, in vehicles a day:
      Block                      Today  After  Change
      Elm Street (West - Green)    750      0    -750
      Elm Street (Green - East)    750      0    -750

      The most extra distance on one trip:
      Block                      Homes  Leaving  Returning
      Elm Street (West - Green)     10    340 m      340 m
      Elm Street (Green - East)      4    500 m      500 m

    SCHEME 2: cures 2 of 2 shortcuts with 1 barrier

      Planter on Elm Street, halfway between West and Green

      No path through the neighborhood beats the main road.

      Through traffic, in vehicles a day:
      Block                      Today  After  Change
      Elm Street (West - Green)    750      0    -750
      Elm Street (Green - East)    750      0    -750

      The most extra distance on one trip:
      Block                      Homes  Leaving  Returning
      Elm Street (West - Green)     10    560 m      560 m
      Elm Street (Green - East)      4    460 m      460 m

    SCHEME 3: cures 1 of 2 shortcuts with 1 barrier

      One-way sign on Elm Street, so that traffic only runs from East to Green

      Shortcuts that remain:
      From  To    Shortcut  Main road  Saves  Vehicles  Through
      East  West      40 s      100 s   60 s       150  Elm Street

      Through traffic, in vehicles a day:
      Block                      Today  After  Change
      Elm Street (West - Green)    750    150    -600
      Elm Street (Green - East)    750    150    -600

      The most extra distance on one trip:
      Block                      Homes  Leaving  Returning
      Elm Street (West - Green)     10    340 m       none
      Elm Street (Green - East)      4    660 m      660 m

    """
  with_tool(() => {
    write_counts("West,East,600\nEast,West,150\n")
    expect run_command("town --barriers 1 --max-detour 700") == CommandResult { stdout }
  })
}

test "the busiest shortcut comes first, and one with no vehicles is still listed" with scenarios {
  stdout = """
    TODAY: 2 shortcuts between the neighborhood's 2 entrances, taken by 1 vehicle a day

      From  To    Shortcut  Main road  Saves  Vehicles  Through
      East  West      40 s      100 s   60 s         1  Elm Street
      West  East      40 s      100 s   60 s         0  Elm Street

    """
  with_tool(() => {
    write_counts("East,West,1\n")
    expect run_command(two_barriers).stdout.starts_with(stdout)
  })
}

test "with nothing to cure, counts don't change the report" with scenarios {
  with_tool(() => {
    write_junctions(elm_junctions.replace("Lights,60", "Lights,0"))
    write_counts("East,West,500\n")
    stdout = "TODAY: no path between the neighborhood's 2 entrances beats the main road\n"
    expect run_command(two_barriers) == CommandResult { stdout }
  })
}

test "where no vehicles cut through, there's nothing for a scheme to gain" with scenarios {
  with_tool(() => {
    write_counts("")
    stdout = run_command(one_barrier).stdout
    expect stdout.contains("2 entrances, taken by 0 vehicles a day\n")
    expect stdout.ends_with(
      "NO SCHEME was found that leaves less through traffic with at most 1 barrier and no detour over 1500 m\n"
    )
  })
}

test "counts with just a header give each shortcut 0 vehicles" with scenarios {
  stdout = """
    TODAY: 2 shortcuts between the neighborhood's 2 entrances, taken by 0 vehicles a day

      From  To    Shortcut  Main road  Saves  Vehicles  Through
      West  East      40 s      100 s   60 s         0  Elm Street
      East  West      40 s      100 s   60 s         0  Elm Street

    NO SCHEME was found that leaves less through traffic with at most 3 barriers and no detour over 1000 m

    """
  with_tool(() => {
    write_junctions(high_road_junctions)
    write_streets(high_road + "Elm Street,West,East,residential,260,40,10,no\n")
    write_counts("")
    expect run_command("town --barriers 3 --max-detour 1000 --schemes 1")
      == CommandResult { stdout }
  })
}

// Oak Crescent divides at Fork, and its two arms take the same time.
test "where ways tie, a trip counts once on every block of any of them" with scenarios {
  schemes = """

    SCHEMES with at most 1 barrier and no detour over 1500 m

      Scheme  Planters  Signs  Shortcuts left  Vehicles left  Largest gain  Longest detour  Average detour
      1              1      0               2            120           120           400 m           225 m

    SCHEME 1: cures 2 of 4 shortcuts with 1 barrier

      Planter on Elm Street, halfway between West and Middle

      Shortcuts that remain:
      From  To    Shortcut  Main road  Saves  Vehicles  Through
      West  East     180 s      200 s   20 s        80  Oak Crescent (moved from Elm Street)
      East  West     180 s      200 s   20 s        40  Oak Crescent (moved from Elm Street)

      Through traffic, in vehicles a day:
      Block                        Today  After  Change
      Elm Street (West - Middle)     920      0    -920
      Oak Crescent (West - Fork)       0    120    +120
      Oak Crescent (Fork - North)      0    120    +120
      Oak Crescent (North - East)      0    120    +120
      Oak Crescent (Fork - South)      0    120    +120
      Oak Crescent (South - East)      0    120    +120

      The most extra distance on one trip:
      Block                        Homes  Leaving  Returning
      Elm Street (West - Middle)      20    400 m      400 m
      Oak Crescent (West - Fork)      10    100 m      100 m
      Oak Crescent (Fork - North)      8    100 m      100 m
      Oak Crescent (Fork - South)      6    100 m      100 m
      Oak Crescent (South - East)      4    100 m      100 m

    """
  with_tool(() => {
    write_two_lights()
    write_junctions(two_lights_junctions + "Fork,0\nNorth,0\nSouth,0\n")
    write_streets(
      two_lights_streets + """
        Oak Crescent,West,Fork,residential,300,60,10,no
        Oak Crescent,Fork,North,residential,300,50,8,no
        Oak Crescent,North,East,residential,300,70,0,no
        Oak Crescent,Fork,South,residential,320,65,6,no
        Oak Crescent,South,East,residential,290,55,4,no
        """
    )
    expect run_command(one_barrier) == CommandResult { stdout: two_lights_today + schemes }
  })
}

test "with counts, Linden Park gets one planter where three would remove no more vehicles"
    with scenarios {
  stdout = """
    TODAY: 24 shortcuts between the neighborhood's 6 entrances, taken by 2140 vehicles a day

      From             To               Shortcut  Main road  Saves  Vehicles  Through
      High/Alder       Mill/Alder           81 s      190 s  109 s       900  Alder Street
      Mill/Alder       High/Alder           81 s      190 s  109 s       700  Alder Street
      High/Alder       Station/School       75 s      109 s   34 s       150  Birch Street, Orchard Way
      Station/School   High/Alder           75 s      109 s   34 s       120  Orchard Way, Birch Street
      Mill/Alder       Station/Orchard      75 s       94 s   19 s        90  Birch Street, School Lane
      Station/Orchard  Mill/Alder           75 s       94 s   19 s        80  School Lane, Birch Street
      High/Birch       Mill/Birch           68 s      162 s   94 s        60  Birch Street
      Mill/Birch       High/Birch           68 s      162 s   94 s        40  Birch Street
      High/Alder       Mill/Birch           82 s      176 s   94 s         0  Birch Street
      High/Birch       Mill/Alder           82 s      176 s   94 s         0  Birch Street
      Mill/Birch       High/Alder           82 s      176 s   94 s         0  Birch Street
      Mill/Alder       High/Birch           82 s      176 s   94 s         0  Birch Street
      High/Birch       Station/Orchard      48 s       82 s   34 s         0  Birch Street, Orchard Way
      Station/Orchard  High/Birch           48 s       82 s   34 s         0  Orchard Way, Birch Street
      High/Birch       Station/School       61 s       95 s   34 s         0  Birch Street, Orchard Way
      Station/School   High/Birch           61 s       95 s   34 s         0  Orchard Way, Birch Street
      High/Alder       Station/Orchard      62 s       96 s   34 s         0  Birch Street, Orchard Way
      Station/Orchard  High/Alder           62 s       96 s   34 s         0  Orchard Way, Birch Street
      Station/School   Mill/Birch           48 s       67 s   19 s         0  School Lane, Birch Street
      Mill/Birch       Station/School       48 s       67 s   19 s         0  Birch Street, School Lane
      Station/Orchard  Mill/Birch           61 s       80 s   19 s         0  School Lane, Birch Street
      Mill/Birch       Station/Orchard      61 s       80 s   19 s         0  Birch Street, School Lane
      Station/School   Mill/Alder           62 s       81 s   19 s         0  School Lane, Birch Street
      Mill/Alder       Station/School       62 s       81 s   19 s         0  Birch Street, School Lane

    SCHEMES with at most 3 barriers and no detour over 600 m

      Scheme  Planters  Signs  Shortcuts left  Vehicles left  Largest gain  Longest detour  Average detour
      1              1      0              16           1970           100           560 m           262 m

    SCHEME 1: cures 8 of 24 shortcuts with 1 barrier

      Planter on Birch Street, halfway between Birch/School and Mill/Birch

      Shortcuts that remain:
      From             To               Shortcut  Main road  Saves  Vehicles  Through
      High/Alder       Mill/Alder           81 s      190 s  109 s       900  Alder Street
      Mill/Alder       High/Alder           81 s      190 s  109 s       700  Alder Street
      High/Alder       Station/School       75 s      109 s   34 s       150  Birch Street, Orchard Way
      Station/School   High/Alder           75 s      109 s   34 s       120  Orchard Way, Birch Street
      High/Birch       Mill/Birch          109 s      162 s   53 s        60  Alder Street (moved from Birch Street)
      Mill/Birch       High/Birch          109 s      162 s   53 s        40  Alder Street (moved from Birch Street)
      High/Alder       Mill/Birch           95 s      176 s   81 s         0  Alder Street (moved from Birch Street)
      High/Birch       Mill/Alder           95 s      176 s   81 s         0  Alder Street (moved from Birch Street)
      Mill/Birch       High/Alder           95 s      176 s   81 s         0  Alder Street (moved from Birch Street)
      Mill/Alder       High/Birch           95 s      176 s   81 s         0  Alder Street (moved from Birch Street)
      High/Birch       Station/Orchard      48 s       82 s   34 s         0  Birch Street, Orchard Way
      Station/Orchard  High/Birch           48 s       82 s   34 s         0  Orchard Way, Birch Street
      High/Birch       Station/School       61 s       95 s   34 s         0  Birch Street, Orchard Way
      Station/School   High/Birch           61 s       95 s   34 s         0  Orchard Way, Birch Street
      High/Alder       Station/Orchard      62 s       96 s   34 s         0  Birch Street, Orchard Way
      Station/Orchard  High/Alder           62 s       96 s   34 s         0  Orchard Way, Birch Street

      Through traffic, in vehicles a day:
      Block                                          Today  After  Change
      Alder Street (High/Alder - Alder/Orchard)       1600   1700    +100
      Alder Street (Alder/Orchard - Alder/School)     1600   1700    +100
      Alder Street (Alder/School - Mill/Alder)        1600   1700    +100
      Birch Street (High/Birch - Birch/Orchard)        370    270    -100
      Birch Street (Birch/Orchard - Birch/School)      100      0    -100
      Birch Street (Birch/School - Mill/Birch)         270      0    -270
      Orchard Way (Birch/Orchard - Station/Orchard)    270    270    none
      School Lane (Birch/School - Station/School)      170      0    -170

      The most extra distance on one trip:
      Block                                           Homes  Leaving  Returning
      Alder Street (High/Alder - Alder/Orchard)          18     10 m       10 m
      Alder Street (Alder/Orchard - Alder/School)        22     10 m       30 m
      Alder Street (Alder/School - Mill/Alder)           16     10 m      350 m
      Birch Street (High/Birch - Birch/Orchard)          20    370 m      370 m
      Birch Street (Birch/Orchard - Birch/School)        24    410 m      370 m
      Birch Street (Birch/School - Mill/Birch)           14    560 m      560 m
      Orchard Way (Alder/Orchard - Birch/Orchard)        26    370 m      370 m
      Orchard Way (Birch/Orchard - Station/Orchard)      28    370 m      370 m
      School Lane (Alder/School - Birch/School)           6    410 m       30 m
      School Lane (Birch/School - Station/School)        21    410 m      370 m
      Linden Crescent (Alder/Orchard - Alder/School)     32     10 m       30 m
      Clinic Close (Birch/School - Clinic)                8    410 m      370 m

    """
  with_tool(() => {
    write_linden_park_counted()
    expect run_command("town --barriers 3 --max-detour 600 --schemes 1") == CommandResult { stdout }
  })
}

test "the largest counts add up to more than one count can hold" with scenarios {
  with_tool(() => {
    write_two_lights()
    trips = ["West,Middle", "Middle,West", "West,East", "East,West"]
    write_counts(trips.map(trip => "{trip},4294967295\n").join(""))
    stdout = run_command("{one_barrier} --max-gain 8589934590").stdout
    expect stdout.contains("taken by 17179869180 vehicles a day\n")
    expect stdout.contains("  Oak Street (West - East)              0  8589934590   +8589934590\n")
  })
}
