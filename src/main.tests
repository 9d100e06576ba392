// The tests in command/ run the real main on a simulated machine, and are in a file for each rule
// or option. This is what they share.
import server/scenarios { CommandResult, run_command, write_file }
import ./samples {
  count_header, high_road, high_road_junctions, junction_header, route_header, street_header,
}
import ./command/towns {
  two_lights_junctions, two_lights_streets, two_lights_today, write_buses, write_linden_park,
  write_linden_park_counted, write_market, write_two_lights,
}

pub const one_barrier = "town --barriers 1 --max-detour 1500 --schemes 1"

pub const two_barriers = "town --barriers 2 --max-detour 900"

// The town that every test starts with. Elm Street takes 40 s from West through Green to East.
pub const elm_junctions = high_road_junctions + "Green,0\n"

pub const elm_streets = high_road + """
  Elm Street,West,Green,residential,100,15,10,no
  Elm Street,Green,East,residential,160,25,4,no
  """

pub fn with_tool(scene: fn()) {
  (junctions_csv, streets_csv) = (junction_header + elm_junctions, street_header + elm_streets)
  files = [
    ("town/junctions.csv", junctions_csv.bytes),
    ("town/streets.csv", streets_csv.bytes),
    ("town/routes.csv", route_header.bytes),
  ]
  scenarios.run(main, autostart: false, files: files, scene)
}

pub fn write_junctions(rows: Str) { write_file("town/junctions.csv", junction_header + rows) }

pub fn write_streets(rows: Str) { write_file("town/streets.csv", street_header + rows) }

pub fn write_routes(rows: Str) { write_file("town/routes.csv", route_header + rows) }

pub fn write_counts(rows: Str) { write_file("town/counts.csv", count_header + rows) }

pub fn refusal(message: Str) -> CommandResult {
  CommandResult { exit_code: 2, stderr: "shortcuts: {message}\n" }
}

const elm_today = """
  TODAY: 2 shortcuts between the neighborhood's 2 entrances

    From  To    Shortcut  Main road  Saves  Through
    West  East      40 s      100 s   60 s  Elm Street
    East  West      40 s      100 s   60 s  Elm Street

  """

// A planter on the other block would send one home 560 m out of its way.
test "proposes a scheme, with each block's detour" with scenarios {
  schemes = """

    SCHEMES with at most 1 barrier and no detour over 500 m

      Scheme  Planters  Signs  Shortcuts left  Longest detour  Average detour
      1              1      0               0           500 m           386 m

    SCHEME 1: cures 2 of 2 shortcuts with 1 barrier

      Planter on Elm Street, halfway between Green and East

      No path through the neighborhood beats the main road.

      The most extra distance on one trip:
      Block                      Homes  Leaving  Returning
      Elm Street (West - Green)     10    340 m      340 m
      Elm Street (Green - East)      4    500 m      500 m

    """
  with_tool(() => {
    expect run_command("town --barriers 1 --max-detour 500 --schemes 1")
      == CommandResult { stdout: elm_today + schemes }
  })
}

test "it proposes three schemes unless it's asked for another number" with scenarios {
  (option, count) = each(("", 3), (" --schemes 2", 2), (" --schemes 4", 4))
  with_tool(() => {
    expect run_command("{two_barriers}{option}").stdout.count("\nSCHEME ") == count
  })
}

test "says so when the limits allow no cure" with scenarios {
  with_tool(() => {
    verdict = "NO SCHEME was found that leaves fewer shortcuts with at most 1 barrier and no detour over 499 m"
    expect run_command("town --barriers 1 --max-detour 499")
      == CommandResult { stdout: "{elm_today}\n{verdict}\n" }
  })
}

test "says so when there's nothing to cure" with scenarios {
  with_tool(() => {
    write_junctions(elm_junctions.replace("Lights,60", "Lights,0"))
    stdout = "TODAY: no path between the neighborhood's 2 entrances beats the main road\n"
    expect run_command(two_barriers) == CommandResult { stdout }
  })
}

test "a bus keeps its direction open, and the report says why that shortcut remains"
    with scenarios {
  with_tool(() => {
    write_routes("Bus 4,yes,West > Green > East\n")
    stdout = run_command(two_barriers).stdout
    expect stdout.contains("SCHEME 1: cures 1 of 2 shortcuts with 1 barrier\n")
    expect stdout.contains("so that traffic only runs from West to Green\n")
      and not stdout.contains("Planter on")
    expect stdout.contains(
      "  West  East      40 s      100 s   60 s  Elm Street (kept open for Bus 4)\n"
    )
  })
}

test "traffic that moves to the next street isn't counted as cured" with scenarios {
  with_tool(() => {
    write_streets(elm_streets + "\nOak Street,East,West,residential,300,50,6,yes")
    write_routes("Ambulance,yes,East > West\n")
    stdout = run_command("town --barriers 1 --max-detour 900 --schemes 9").stdout
    expect stdout.contains("cures 1 of 2 shortcuts") and not stdout.contains("cures 2")
    expect stdout.contains(
      "50 s      100 s   50 s  Oak Street (moved from Elm Street) (kept open for Ambulance)\n"
    )
    expect stdout.contains("Through traffic would move to:\n  Oak Street (East - West)\n")
  })
}

test "a planter on a divided road says which side, and that its halves become two-way"
    with scenarios {
  with_tool(() => {
    write_streets(
      high_road + """
        Elm Street,West,East,residential,260,40,10,yes
        Elm Street,East,West,residential,260,40,10,yes
        """
    )
    write_routes("Bus,yes,East > West\n")
    stdout = run_command(two_barriers).stdout
    side = "on the block that's one-way from West to East today"
    expect stdout.contains("between West and East, {side}. Make both halves two-way\n")
    expect stdout.contains("so that traffic only runs from East to West, {side}\n")
  })
}

// Elm Street has two junctions that aren't entrances.
const chapel_junctions = high_road_junctions + "Chapel,0\nSchool,0\n"

const chapel_streets = high_road + """
  Elm Street,West,Chapel,residential,100,15,10,no
  Elm Street,Chapel,School,residential,200,30,20,no
  Elm Street,School,East,residential,120,18,12,no

  """

const chapel_today = """
  TODAY: 2 shortcuts between the neighborhood's 2 entrances

    From  To    Shortcut  Main road  Saves  Through
    West  East      63 s      100 s   37 s  Elm Street
    East  West      63 s      100 s   37 s  Elm Street

  """

// From just west of the planter to School is 100 m today, and 720 m with the planter.
test "a trip to a junction inside the neighborhood may grow by the limit, and no more"
    with scenarios {
  verdict = "NO SCHEME was found that leaves fewer shortcuts with at most 1 barrier and no detour over 619 m"
  schemes = """

    SCHEMES with at most 1 barrier and no detour over 620 m

      Scheme  Planters  Signs  Shortcuts left  Longest detour  Average detour
      1              1      0               0           620 m           516 m

    SCHEME 1: cures 2 of 2 shortcuts with 1 barrier

      Planter on Elm Street, halfway between Chapel and School

      No path through the neighborhood beats the main road.

      The most extra distance on one trip:
      Block                         Homes  Leaving  Returning
      Elm Street (West - Chapel)       10    420 m      420 m
      Elm Street (Chapel - School)     20    620 m      620 m
      Elm Street (School - East)       12    420 m      420 m

    """
  with_tool(() => {
    write_junctions(chapel_junctions)
    write_streets(chapel_streets)
    expect run_command("town --barriers 1 --max-detour 619 --schemes 1")
      == CommandResult { stdout: "{chapel_today}\n{verdict}\n" }
    expect run_command("town --barriers 1 --max-detour 620 --schemes 1")
      == CommandResult { stdout: chapel_today + schemes }
  })
}

test "a trip counts even if nobody lives beside the junction at its far end" with scenarios {
  schemes = """

    SCHEMES with at most 1 barrier and no detour over 500 m

      Scheme  Planters  Signs  Shortcuts left  Longest detour  Average detour
      1              1      0               0           420 m           420 m

    SCHEME 1: cures 2 of 2 shortcuts with 1 barrier

      Planter on Elm Street, halfway between Chapel and School

      No path through the neighborhood beats the main road.

      The most extra distance on one trip:
      Block                       Homes  Leaving  Returning
      Elm Street (West - Chapel)     10    420 m      420 m

    """
  with_tool(() => {
    write_junctions(chapel_junctions)
    write_streets(chapel_streets.replace("30,20", "30,0").replace("18,12", "18,0"))
    write_routes("Ambulance,no,East > School\n")
    expect run_command("town --barriers 1 --max-detour 500 --schemes 1")
      == CommandResult { stdout: chapel_today + schemes }
  })
}

// There's no way back from Motorway, and no way at all to Old Depot. A route's own name and an
// unread column have ">" in them, as they may.
test "a junction that no residential block touches isn't the far end of a trip" with scenarios {
  stdout = """
    TODAY: 2 shortcuts between the neighborhood's 2 entrances

      From  To    Shortcut  Main road  Saves  Through
      West  East      63 s      100 s   37 s  Elm Street (kept open for Bus 4: West > East)
      East  West      63 s      100 s   37 s  Elm Street

    SCHEMES with at most 1 barrier and no detour over 900 m

      Scheme  Planters  Signs  Shortcuts left  Longest detour  Average detour
      1              0      1               1           820 m           375 m

    SCHEME 1: cures 1 of 2 shortcuts with 1 barrier

      One-way sign on Elm Street, so that traffic only runs from West to Chapel

      Shortcuts that remain:
      From  To    Shortcut  Main road  Saves  Through
      West  East      63 s      100 s   37 s  Elm Street (kept open for Bus 4: West > East)

      The most extra distance on one trip:
      Block                         Homes  Leaving  Returning
      Elm Street (West - Chapel)       10    820 m      820 m
      Elm Street (Chapel - School)     20    620 m       none
      Elm Street (School - East)       12    220 m       none

    """
  with_tool(() => {
    write_file(
      "town/junctions.csv",
      """
        name,delay_seconds,note
        West,0,
        Lights,60,queue > 100 m
        East,0,
        Chapel,0,
        School,0,
        Motorway,0,
        Old Depot,0,

        """,
    )
    write_streets(chapel_streets + "Slip Road,Lights,Motorway,main,300,20,0,yes\n")
    write_routes("Bus 4: West > East,yes,West > Chapel > School > East\n")
    expect run_command("town --barriers 1 --max-detour 900 --schemes 1") == CommandResult { stdout }
  })
}

// A planter between Birch/Orchard and Birch/School would add 890 m to a trip along that block.
test "Linden Park gets no scheme that breaks the limit inside the neighborhood" with scenarios {
  stdout = """
    TODAY: 24 shortcuts between the neighborhood's 6 entrances

      From             To               Shortcut  Main road  Saves  Through
      High/Alder       Mill/Alder           81 s      190 s  109 s  Alder Street
      Mill/Alder       High/Alder           81 s      190 s  109 s  Alder Street
      High/Birch       Mill/Birch           68 s      162 s   94 s  Birch Street
      Mill/Birch       High/Birch           68 s      162 s   94 s  Birch Street
      High/Alder       Mill/Birch           82 s      176 s   94 s  Birch Street
      High/Birch       Mill/Alder           82 s      176 s   94 s  Birch Street
      Mill/Birch       High/Alder           82 s      176 s   94 s  Birch Street
      Mill/Alder       High/Birch           82 s      176 s   94 s  Birch Street
      High/Birch       Station/Orchard      48 s       82 s   34 s  Birch Street, Orchard Way
      Station/Orchard  High/Birch           48 s       82 s   34 s  Orchard Way, Birch Street
      High/Birch       Station/School       61 s       95 s   34 s  Birch Street, Orchard Way
      Station/School   High/Birch           61 s       95 s   34 s  Orchard Way, Birch Street
      High/Alder       Station/Orchard      62 s       96 s   34 s  Birch Street, Orchard Way
      Station/Orchard  High/Alder           62 s       96 s   34 s  Orchard Way, Birch Street
      High/Alder       Station/School       75 s      109 s   34 s  Birch Street, Orchard Way
      Station/School   High/Alder           75 s      109 s   34 s  Orchard Way, Birch Street
      Station/School   Mill/Birch           48 s       67 s   19 s  School Lane, Birch Street
      Mill/Birch       Station/School       48 s       67 s   19 s  Birch Street, School Lane
      Station/Orchard  Mill/Birch           61 s       80 s   19 s  School Lane, Birch Street
      Mill/Birch       Station/Orchard      61 s       80 s   19 s  Birch Street, School Lane
      Station/School   Mill/Alder           62 s       81 s   19 s  School Lane, Birch Street
      Mill/Alder       Station/School       62 s       81 s   19 s  Birch Street, School Lane
      Station/Orchard  Mill/Alder           75 s       94 s   19 s  School Lane, Birch Street
      Mill/Alder       Station/Orchard      75 s       94 s   19 s  Birch Street, School Lane

    SCHEMES with at most 3 barriers and no detour over 600 m

      Scheme  Planters  Signs  Shortcuts left  Longest detour  Average detour
      1              3      0              10           560 m           388 m

    SCHEME 1: cures 14 of 24 shortcuts with 3 barriers

      Planter on Birch Street, halfway between High/Birch and Birch/Orchard
      Planter on Birch Street, halfway between Birch/School and Mill/Birch
      Planter on Orchard Way, halfway between Birch/Orchard and Station/Orchard

      Shortcuts that remain:
      From            To              Shortcut  Main road  Saves  Through
      High/Alder      Mill/Alder          81 s      190 s  109 s  Alder Street
      Mill/Alder      High/Alder          81 s      190 s  109 s  Alder Street
      High/Alder      Mill/Birch          95 s      176 s   81 s  Alder Street (moved from Birch Street)
      High/Birch      Mill/Alder          95 s      176 s   81 s  Alder Street (moved from Birch Street)
      Mill/Birch      High/Alder          95 s      176 s   81 s  Alder Street (moved from Birch Street)
      Mill/Alder      High/Birch          95 s      176 s   81 s  Alder Street (moved from Birch Street)
      High/Birch      Mill/Birch         109 s      162 s   53 s  Alder Street (moved from Birch Street)
      Mill/Birch      High/Birch         109 s      162 s   53 s  Alder Street (moved from Birch Street)
      High/Alder      Station/School     108 s      109 s    1 s  Alder Street, Orchard Way, Birch Street, School Lane (moved from Birch Street, Orchard Way)
      Station/School  High/Alder         108 s      109 s    1 s  School Lane, Birch Street, Orchard Way, Alder Street (moved from Orchard Way, Birch Street)

      Through traffic would move to:
      Alder Street (High/Alder - Alder/Orchard)
      Alder Street (Alder/Orchard - Alder/School)
      Alder Street (Alder/School - Mill/Alder)
      Birch Street (Birch/Orchard - Birch/School)
      Orchard Way (Alder/Orchard - Birch/Orchard)
      School Lane (Birch/School - Station/School)

      The most extra distance on one trip:
      Block                                           Homes  Leaving  Returning
      Alder Street (High/Alder - Alder/Orchard)          18    310 m      310 m
      Alder Street (Alder/Orchard - Alder/School)        22    310 m      310 m
      Alder Street (Alder/School - Mill/Alder)           16     10 m      350 m
      Birch Street (High/Birch - Birch/Orchard)          20    520 m      520 m
      Birch Street (Birch/Orchard - Birch/School)        24    410 m      370 m
      Birch Street (Birch/School - Mill/Birch)           14    560 m      560 m
      Orchard Way (Alder/Orchard - Birch/Orchard)        26    370 m      370 m
      Orchard Way (Birch/Orchard - Station/Orchard)      28    540 m      540 m
      School Lane (Alder/School - Birch/School)           6    410 m      310 m
      School Lane (Birch/School - Station/School)        21    410 m      370 m
      Linden Crescent (Alder/Orchard - Alder/School)     32    310 m      310 m
      Clinic Close (Birch/School - Clinic)                8    410 m      370 m

    """
  with_tool(() => {
    write_linden_park()
    expect run_command("town --barriers 3 --max-detour 600 --schemes 1") == CommandResult { stdout }
  })
}

test "where nobody lives, a scheme needs no detour at all" with scenarios {
  with_tool(() => {
    write_streets(elm_streets.replace("15,10", "15,0").replace("25,4", "25,0"))
    stdout = run_command("town --barriers 1 --max-detour 0 --schemes 1").stdout
    expect stdout.contains("0            none            none\n")
    expect stdout.ends_with("No path through the neighborhood beats the main road.\n")
  })
}

test "the largest numbers don't overflow" with scenarios {
  most = "4294967295"
  with_tool(() => {
    write_junctions(elm_junctions.replace("60", most))
    write_streets("""
      High Road,West,Lights,main,1,{most},{most},no
      High Road,Lights,East,main,1,{most},{most},no
      Elm Street,West,East,residential,{most},{most},{most},no
      """)
    stdout = run_command("town --barriers {most} --max-detour {most} --schemes {most}").stdout
    expect stdout.contains("SCHEME 1: cures 2 of 2 shortcuts with 1 barrier\n")
  })
}

test "the busiest shortcut comes first, and one with no vehicles is still listed" with scenarios {
  stdout = """
    TODAY: 2 shortcuts between the neighborhood's 2 entrances, taken by 1 vehicle a day

      From  To    Shortcut  Main road  Saves  Vehicles  Through
      East  West      40 s      100 s   60 s         1  Elm Street
      West  East      40 s      100 s   60 s         0  Elm Street

    """
  with_tool(() => {
    write_counts("East,West,1\n")
    expect run_command(two_barriers).stdout.starts_with(stdout)
  })
}

test "with nothing to cure, counts don't change the report" with scenarios {
  with_tool(() => {
    write_junctions(elm_junctions.replace("Lights,60", "Lights,0"))
    write_counts("East,West,500\n")
    stdout = "TODAY: no path between the neighborhood's 2 entrances beats the main road\n"
    expect run_command(two_barriers) == CommandResult { stdout }
  })
}

test "where no vehicles cut through, there's nothing for a scheme to gain" with scenarios {
  with_tool(() => {
    write_counts("")
    stdout = run_command(one_barrier).stdout
    expect stdout.contains("2 entrances, taken by 0 vehicles a day\n")
    expect stdout.ends_with(
      "NO SCHEME was found that leaves less through traffic with at most 1 barrier and no detour over 1500 m\n"
    )
  })
}

// Oak Crescent divides at Fork, and its two arms take the same time.
test "where ways tie, a trip counts once on every block of any of them" with scenarios {
  schemes = """

    SCHEMES with at most 1 barrier and no detour over 1500 m

      Scheme  Planters  Signs  Shortcuts left  Vehicles left  Largest gain  Longest detour  Average detour
      1              1      0               2            120           120           400 m           225 m

    SCHEME 1: cures 2 of 4 shortcuts with 1 barrier

      Planter on Elm Street, halfway between West and Middle

      Shortcuts that remain:
      From  To    Shortcut  Main road  Saves  Vehicles  Through
      West  East     180 s      200 s   20 s        80  Oak Crescent (moved from Elm Street)
      East  West     180 s      200 s   20 s        40  Oak Crescent (moved from Elm Street)

      Through traffic, in vehicles a day:
      Block                        Today  After  Change
      Elm Street (West - Middle)     920      0    -920
      Oak Crescent (West - Fork)       0    120    +120
      Oak Crescent (Fork - North)      0    120    +120
      Oak Crescent (North - East)      0    120    +120
      Oak Crescent (Fork - South)      0    120    +120
      Oak Crescent (South - East)      0    120    +120

      The most extra distance on one trip:
      Block                        Homes  Leaving  Returning
      Elm Street (West - Middle)      20    400 m      400 m
      Oak Crescent (West - Fork)      10    100 m      100 m
      Oak Crescent (Fork - North)      8    100 m      100 m
      Oak Crescent (Fork - South)      6    100 m      100 m
      Oak Crescent (South - East)      4    100 m      100 m

    """
  with_tool(() => {
    write_two_lights()
    write_junctions(two_lights_junctions + "Fork,0\nNorth,0\nSouth,0\n")
    write_streets(
      two_lights_streets + """
        Oak Crescent,West,Fork,residential,300,60,10,no
        Oak Crescent,Fork,North,residential,300,50,8,no
        Oak Crescent,North,East,residential,300,70,0,no
        Oak Crescent,Fork,South,residential,320,65,6,no
        Oak Crescent,South,East,residential,290,55,4,no
        """
    )
    expect run_command(one_barrier) == CommandResult { stdout: two_lights_today + schemes }
  })
}

test "with counts, Linden Park gets one planter where three would remove no more vehicles"
    with scenarios {
  stdout = """
    TODAY: 24 shortcuts between the neighborhood's 6 entrances, taken by 2140 vehicles a day

      From             To               Shortcut  Main road  Saves  Vehicles  Through
      High/Alder       Mill/Alder           81 s      190 s  109 s       900  Alder Street
      Mill/Alder       High/Alder           81 s      190 s  109 s       700  Alder Street
      High/Alder       Station/School       75 s      109 s   34 s       150  Birch Street, Orchard Way
      Station/School   High/Alder           75 s      109 s   34 s       120  Orchard Way, Birch Street
      Mill/Alder       Station/Orchard      75 s       94 s   19 s        90  Birch Street, School Lane
      Station/Orchard  Mill/Alder           75 s       94 s   19 s        80  School Lane, Birch Street
      High/Birch       Mill/Birch           68 s      162 s   94 s        60  Birch Street
      Mill/Birch       High/Birch           68 s      162 s   94 s        40  Birch Street
      High/Alder       Mill/Birch           82 s      176 s   94 s         0  Birch Street
      High/Birch       Mill/Alder           82 s      176 s   94 s         0  Birch Street
      Mill/Birch       High/Alder           82 s      176 s   94 s         0  Birch Street
      Mill/Alder       High/Birch           82 s      176 s   94 s         0  Birch Street
      High/Birch       Station/Orchard      48 s       82 s   34 s         0  Birch Street, Orchard Way
      Station/Orchard  High/Birch           48 s       82 s   34 s         0  Orchard Way, Birch Street
      High/Birch       Station/School       61 s       95 s   34 s         0  Birch Street, Orchard Way
      Station/School   High/Birch           61 s       95 s   34 s         0  Orchard Way, Birch Street
      High/Alder       Station/Orchard      62 s       96 s   34 s         0  Birch Street, Orchard Way
      Station/Orchard  High/Alder           62 s       96 s   34 s         0  Orchard Way, Birch Street
      Station/School   Mill/Birch           48 s       67 s   19 s         0  School Lane, Birch Street
      Mill/Birch       Station/School       48 s       67 s   19 s         0  Birch Street, School Lane
      Station/Orchard  Mill/Birch           61 s       80 s   19 s         0  School Lane, Birch Street
      Mill/Birch       Station/Orchard      61 s       80 s   19 s         0  Birch Street, School Lane
      Station/School   Mill/Alder           62 s       81 s   19 s         0  School Lane, Birch Street
      Mill/Alder       Station/School       62 s       81 s   19 s         0  Birch Street, School Lane

    SCHEMES with at most 3 barriers and no detour over 600 m

      Scheme  Planters  Signs  Shortcuts left  Vehicles left  Largest gain  Longest detour  Average detour
      1              1      0              16           1970           100           560 m           262 m

    SCHEME 1: cures 8 of 24 shortcuts with 1 barrier

      Planter on Birch Street, halfway between Birch/School and Mill/Birch

      Shortcuts that remain:
      From             To               Shortcut  Main road  Saves  Vehicles  Through
      High/Alder       Mill/Alder           81 s      190 s  109 s       900  Alder Street
      Mill/Alder       High/Alder           81 s      190 s  109 s       700  Alder Street
      High/Alder       Station/School       75 s      109 s   34 s       150  Birch Street, Orchard Way
      Station/School   High/Alder           75 s      109 s   34 s       120  Orchard Way, Birch Street
      High/Birch       Mill/Birch          109 s      162 s   53 s        60  Alder Street (moved from Birch Street)
      Mill/Birch       High/Birch          109 s      162 s   53 s        40  Alder Street (moved from Birch Street)
      High/Alder       Mill/Birch           95 s      176 s   81 s         0  Alder Street (moved from Birch Street)
      High/Birch       Mill/Alder           95 s      176 s   81 s         0  Alder Street (moved from Birch Street)
      Mill/Birch       High/Alder           95 s      176 s   81 s         0  Alder Street (moved from Birch Street)
      Mill/Alder       High/Birch           95 s      176 s   81 s         0  Alder Street (moved from Birch Street)
      High/Birch       Station/Orchard      48 s       82 s   34 s         0  Birch Street, Orchard Way
      Station/Orchard  High/Birch           48 s       82 s   34 s         0  Orchard Way, Birch Street
      High/Birch       Station/School       61 s       95 s   34 s         0  Birch Street, Orchard Way
      Station/School   High/Birch           61 s       95 s   34 s         0  Orchard Way, Birch Street
      High/Alder       Station/Orchard      62 s       96 s   34 s         0  Birch Street, Orchard Way
      Station/Orchard  High/Alder           62 s       96 s   34 s         0  Orchard Way, Birch Street

      Through traffic, in vehicles a day:
      Block                                          Today  After  Change
      Alder Street (High/Alder - Alder/Orchard)       1600   1700    +100
      Alder Street (Alder/Orchard - Alder/School)     1600   1700    +100
      Alder Street (Alder/School - Mill/Alder)        1600   1700    +100
      Birch Street (High/Birch - Birch/Orchard)        370    270    -100
      Birch Street (Birch/Orchard - Birch/School)      100      0    -100
      Birch Street (Birch/School - Mill/Birch)         270      0    -270
      Orchard Way (Birch/Orchard - Station/Orchard)    270    270    none
      School Lane (Birch/School - Station/School)      170      0    -170

      The most extra distance on one trip:
      Block                                           Homes  Leaving  Returning
      Alder Street (High/Alder - Alder/Orchard)          18     10 m       10 m
      Alder Street (Alder/Orchard - Alder/School)        22     10 m       30 m
      Alder Street (Alder/School - Mill/Alder)           16     10 m      350 m
      Birch Street (High/Birch - Birch/Orchard)          20    370 m      370 m
      Birch Street (Birch/Orchard - Birch/School)        24    410 m      370 m
      Birch Street (Birch/School - Mill/Birch)           14    560 m      560 m
      Orchard Way (Alder/Orchard - Birch/Orchard)        26    370 m      370 m
      Orchard Way (Birch/Orchard - Station/Orchard)      28    370 m      370 m
      School Lane (Alder/School - Birch/School)           6    410 m       30 m
      School Lane (Birch/School - Station/School)        21    410 m      370 m
      Linden Crescent (Alder/Orchard - Alder/School)     32     10 m       30 m
      Clinic Close (Birch/School - Clinic)                8    410 m      370 m

    """
  with_tool(() => {
    write_linden_park_counted()
    expect run_command("town --barriers 3 --max-detour 600 --schemes 1") == CommandResult { stdout }
  })
}

test "a block's gain may equal the limit" with scenarios {
  schemes = """

    SCHEMES with at most 1 barrier, no detour over 1500 m and no block gaining over 120 vehicles

      Scheme  Planters  Signs  Shortcuts left  Vehicles left  Largest gain  Longest detour  Average detour
      1              1      0               2            120           120           400 m           220 m

    SCHEME 1: cures 2 of 4 shortcuts with 1 barrier

      Planter on Elm Street, halfway between West and Middle

      Shortcuts that remain:
      From  To    Shortcut  Main road  Saves  Vehicles  Through
      West  East     180 s      200 s   20 s        80  Oak Street (moved from Elm Street)
      East  West     180 s      200 s   20 s        40  Oak Street (moved from Elm Street)

      Through traffic, in vehicles a day:
      Block                       Today  After  Change
      Elm Street (West - Middle)    920      0    -920
      Oak Street (West - East)        0    120    +120

      The most extra distance on one trip:
      Block                       Homes  Leaving  Returning
      Elm Street (West - Middle)     20    400 m      400 m
      Oak Street (West - East)       30    100 m      100 m

    """
  with_tool(() => {
    write_two_lights()
    expect run_command("{one_barrier} --max-gain 120")
      == CommandResult { stdout: two_lights_today + schemes }
  })
}

test "a tighter gain limit gets a scheme that moves less traffic" with scenarios {
  schemes = """

    SCHEMES with at most 1 barrier, no detour over 1500 m and no block gaining over 119 vehicles

      Scheme  Planters  Signs  Shortcuts left  Vehicles left  Largest gain  Longest detour  Average detour
      1              0      1               3            420            80           700 m           340 m

    SCHEME 1: cures 1 of 4 shortcuts with 1 barrier

      One-way sign on Elm Street, so that traffic only runs from Middle to West

      Shortcuts that remain:
      From    To    Shortcut  Main road  Saves  Vehicles  Through
      Middle  West      30 s      100 s   70 s       300  Elm Street
      West    East     180 s      200 s   20 s        80  Oak Street (moved from Elm Street)
      East    West     130 s      200 s   70 s        40  Elm Street

      Through traffic, in vehicles a day:
      Block                       Today  After  Change
      Elm Street (West - Middle)    920    340    -580
      Oak Street (West - East)        0     80     +80

      The most extra distance on one trip:
      Block                       Homes  Leaving  Returning
      Elm Street (West - Middle)     20    700 m      700 m
      Oak Street (West - East)       30    100 m      100 m

    """
  with_tool(() => {
    write_two_lights()
    expect run_command("{one_barrier} --max-gain 119")
      == CommandResult { stdout: two_lights_today + schemes }
  })
}

test "says so when the gain limit allows no scheme" with scenarios {
  (limit, words) = each((39, "39 vehicles"), (1, "1 vehicle"))
  verdict = "NO SCHEME was found that leaves less through traffic with at most 1 barrier, no detour over 1500 m and no block gaining over {words}"
  with_tool(() => {
    write_two_lights()
    expect run_command("{one_barrier} --max-gain {limit}")
      == CommandResult { stdout: "{two_lights_today}\n{verdict}\n" }
  })
}

// Either planter alone would leave as many vehicles, and the one on Elm Street would move them.
test "a scheme is judged whole, and a shortcut with no vehicles gets no barrier" with scenarios {
  stdout = """
    TODAY: 8 shortcuts between the neighborhood's 4 entrances, taken by 401 vehicles a day

      From    To      Shortcut  Main road  Saves  Vehicles  Through
      West    Middle      30 s      100 s   70 s       400  Elm Street
      Middle  West        30 s      100 s   70 s         1  Elm Street
      West    East       100 s      200 s  100 s         0  Elm Street, Ash Lane
      East    West       100 s      200 s  100 s         0  Ash Lane, Elm Street
      Middle  East        70 s      100 s   30 s         0  Ash Lane
      East    Middle      70 s      100 s   30 s         0  Ash Lane
      Lights  East        90 s      120 s   30 s         0  Ash Lane
      East    Lights      90 s      120 s   30 s         0  Ash Lane

    SCHEMES with at most 3 barriers, no detour over 1500 m and no block gaining over 0 vehicles

      Scheme  Planters  Signs  Shortcuts left  Vehicles left  Largest gain  Longest detour  Average detour
      1              2      0               6              0          none           400 m           324 m

    SCHEME 1: cures 2 of 8 shortcuts with 2 barriers

      Planter on Elm Street, halfway between West and Middle
      Planter on Oak Street, halfway between West and Middle

      Shortcuts that remain:
      From    To      Shortcut  Main road  Saves  Vehicles  Through
      Middle  East        70 s      100 s   30 s         0  Ash Lane
      East    Middle      70 s      100 s   30 s         0  Ash Lane
      Lights  East        90 s      120 s   30 s         0  Ash Lane
      East    Lights      90 s      120 s   30 s         0  Ash Lane
      West    East       170 s      200 s   30 s         0  Ash Lane (moved from Elm Street, Ash Lane)
      East    West       170 s      200 s   30 s         0  Ash Lane (moved from Ash Lane, Elm Street)

      Through traffic, in vehicles a day:
      Block                       Today  After  Change
      Elm Street (West - Middle)    401      0    -401

      The most extra distance on one trip:
      Block                       Homes  Leaving  Returning
      Elm Street (West - Middle)     20    400 m      400 m
      Oak Street (West - Middle)     15    400 m      400 m
      Ash Lane (Middle - East)       12    100 m      100 m

    """
  rows = """
    Oak Street,West,Middle,residential,350,40,15,no
    Ash Lane,Middle,East,residential,380,70,12,no
    Yard Close,Lights,Yard,residential,50,10,0,no

    """
  with_tool(() => {
    write_junctions(two_lights_junctions + "Yard,0\n")
    write_streets(two_lights_streets + rows)
    write_counts("West,Lights,5000\nWest,Middle,400\nMiddle,West,1\nMiddle,East,0\n")
    expect run_command("town --barriers 3 --max-detour 1500 --schemes 1 --max-gain 0")
      == CommandResult { stdout }
  })
}

test "the largest counts add up to more than one count can hold" with scenarios {
  with_tool(() => {
    write_two_lights()
    trips = ["West,Middle", "Middle,West", "West,East", "East,West"]
    write_counts(trips.map(trip => "{trip},4294967295\n").join(""))
    stdout = run_command("{one_barrier} --max-gain 8589934590").stdout
    expect stdout.contains("taken by 17179869180 vehicles a day\n")
    expect stdout.contains("  Oak Street (West - East)              0  8589934590   +8589934590\n")
  })
}

const market_counts = """
  High/Ash,Station/Ash,120
  West/Elm,South/Elm,400
  South/Elm,West/Elm,350

  """

test "the only planter doesn't go to a lane that saves 5 seconds" with scenarios {
  stdout = """
    TODAY: 4 shortcuts saving at least 20 s between the neighborhood's 7 entrances

      From         To           Shortcut  Main road  Saves  Through
      High/Ash     Station/Ash      30 s       90 s   60 s  Ash Street
      Station/Ash  High/Ash         30 s       90 s   60 s  Ash Street
      West/Elm     South/Elm        70 s      100 s   30 s  Elm Street
      South/Elm    West/Elm         70 s      100 s   30 s  Elm Street

    SCHEMES with at most 1 barrier and no detour over 900 m

      Scheme  Planters  Signs  Shortcuts left  Longest detour  Average detour
      1              1      0               2           400 m           118 m

    SCHEME 1: cures 2 of 4 shortcuts with 1 barrier

      Planter on Ash Street, halfway between High/Ash and Station/Ash

      Shortcuts that remain:
      From       To         Shortcut  Main road  Saves  Through
      West/Elm   South/Elm      70 s      100 s   30 s  Elm Street
      South/Elm  West/Elm       70 s      100 s   30 s  Elm Street

      The most extra distance on one trip:
      Block                                Homes  Leaving  Returning
      Ash Street (High/Ash - Station/Ash)     20    400 m      400 m
      Elm Street (West/Elm - South/Elm)       30     none       none
      Yew Lane (Mill/Yew - Quay/Yew)          12     none       none
      Dock Close (Quay/Dock - Dock End)        6     none       none

    """
  with_tool(() => {
    write_market()
    expect run_command("town --barriers 1 --max-detour 900 --schemes 1 --min-saving 20")
      == CommandResult { stdout }
  })
}

test "a shortcut that saves exactly the minimum is listed" with scenarios {
  stdout = """
    TODAY: 8 shortcuts saving at least 5 s between the neighborhood's 7 entrances

      From         To           Shortcut  Main road  Saves  Through
      High/Ash     Station/Ash      30 s       90 s   60 s  Ash Street
      Station/Ash  High/Ash         30 s       90 s   60 s  Ash Street
      West/Elm     South/Elm        70 s      100 s   30 s  Elm Street
      South/Elm    West/Elm         70 s      100 s   30 s  Elm Street
      Mill/Yew     Quay/Yew         35 s       40 s    5 s  Yew Lane
      Quay/Yew     Mill/Yew         35 s       40 s    5 s  Yew Lane
      Mill/Yew     Quay/Dock        45 s       50 s    5 s  Yew Lane
      Quay/Dock    Mill/Yew         45 s       50 s    5 s  Yew Lane

    SCHEMES with at most 1 barrier and no detour over 900 m

      Scheme  Planters  Signs  Shortcuts left  Longest detour  Average detour
      1              1      0               4           360 m            74 m

    SCHEME 1: cures 4 of 8 shortcuts with 1 barrier

      Planter on Yew Lane, halfway between Mill/Yew and Quay/Yew

      Shortcuts that remain:
      From         To           Shortcut  Main road  Saves  Through
      High/Ash     Station/Ash      30 s       90 s   60 s  Ash Street
      Station/Ash  High/Ash         30 s       90 s   60 s  Ash Street
      West/Elm     South/Elm        70 s      100 s   30 s  Elm Street
      South/Elm    West/Elm         70 s      100 s   30 s  Elm Street

      The most extra distance on one trip:
      Block                                Homes  Leaving  Returning
      Ash Street (High/Ash - Station/Ash)     20     none       none
      Elm Street (West/Elm - South/Elm)       30     none       none
      Yew Lane (Mill/Yew - Quay/Yew)          12    360 m      360 m
      Dock Close (Quay/Dock - Dock End)        6    110 m      110 m

    """
  with_tool(() => {
    write_market()
    expect run_command("town --barriers 1 --max-detour 900 --schemes 1 --min-saving 5")
      == CommandResult { stdout }
  })
}

test "with counts and a gain limit, minor shortcuts aren't listed either" with scenarios {
  stdout = """
    TODAY: 4 shortcuts saving at least 20 s between the neighborhood's 7 entrances, taken by 870 vehicles a day

      From         To           Shortcut  Main road  Saves  Vehicles  Through
      West/Elm     South/Elm        70 s      100 s   30 s       400  Elm Street
      South/Elm    West/Elm         70 s      100 s   30 s       350  Elm Street
      High/Ash     Station/Ash      30 s       90 s   60 s       120  Ash Street
      Station/Ash  High/Ash         30 s       90 s   60 s         0  Ash Street

    SCHEMES with at most 1 barrier, no detour over 900 m and no block gaining over 0 vehicles

      Scheme  Planters  Signs  Shortcuts left  Vehicles left  Largest gain  Longest detour  Average detour
      1              1      0               2            120          none           480 m           212 m

    SCHEME 1: cures 2 of 4 shortcuts with 1 barrier

      Planter on Elm Street, halfway between West/Elm and South/Elm

      Shortcuts that remain:
      From         To           Shortcut  Main road  Saves  Vehicles  Through
      High/Ash     Station/Ash      30 s       90 s   60 s       120  Ash Street
      Station/Ash  High/Ash         30 s       90 s   60 s         0  Ash Street

      Through traffic, in vehicles a day:
      Block                                Today  After  Change
      Ash Street (High/Ash - Station/Ash)    120    120    none
      Elm Street (West/Elm - South/Elm)      750      0    -750

      The most extra distance on one trip:
      Block                                Homes  Leaving  Returning
      Ash Street (High/Ash - Station/Ash)     20     none       none
      Elm Street (West/Elm - South/Elm)       30    480 m      480 m
      Yew Lane (Mill/Yew - Quay/Yew)          12     none       none
      Dock Close (Quay/Dock - Dock End)        6     none       none

    """
  with_tool(() => {
    write_market()
    write_counts(market_counts)
    expect run_command(
      "town --barriers 1 --max-detour 900 --schemes 1 --max-gain 0 --min-saving 20"
    ) == CommandResult { stdout }
  })
}

test "a minor shortcut's vehicles aren't in today's figure" with scenarios {
  stdout = """
    TODAY: 4 shortcuts saving at least 20 s between the neighborhood's 7 entrances, taken by 870 vehicles a day

      From         To           Shortcut  Main road  Saves  Vehicles  Through
      West/Elm     South/Elm        70 s      100 s   30 s       400  Elm Street
      South/Elm    West/Elm         70 s      100 s   30 s       350  Elm Street
      High/Ash     Station/Ash      30 s       90 s   60 s       120  Ash Street
      Station/Ash  High/Ash         30 s       90 s   60 s         0  Ash Street

    NO SCHEME was found that leaves less through traffic with at most 1 barrier and no detour over 100 m

    """
  with_tool(() => {
    write_market()
    write_counts(market_counts + "Mill/Yew,Quay/Yew,900\n")
    expect run_command("town --barriers 1 --max-detour 100 --schemes 1 --min-saving 20")
      == CommandResult { stdout }
  })
}

test "if every shortcut is minor, one line says so" with scenarios {
  stdout = "TODAY: 0 shortcuts saving at least 61 s between the neighborhood's 7 entrances\n"
  with_tool(() => {
    write_market()
    write_counts(market_counts)
    expect run_command("town --barriers 2 --max-detour 900 --schemes 1 --min-saving 61")
      == CommandResult { stdout }
  })
}

const fork_junctions = """
  High/Ash,0
  Market Cross,60
  Station/Ash,0
  Station/Yew,0
  Ash/Yew,0

  """

const fork_streets = """
  High Road,High/Ash,Market Cross,main,200,15,0,no
  Station Road,Market Cross,Station/Yew,main,130,10,0,no
  Station Road,Station/Yew,Station/Ash,main,130,10,0,no
  Ash Street,High/Ash,Ash/Yew,residential,160,25,14,no
  Ash Street,Ash/Yew,Station/Ash,residential,220,45,18,no
  Yew Lane,Ash/Yew,Station/Yew,residential,200,52,10,no

  """

// Ash Street saves 25 s, and Yew Lane, which forks from it, saves 8 s.
fn write_fork() {
  write_junctions(fork_junctions)
  write_streets(fork_streets)
  write_routes("Ambulance,no,Station/Ash > Ash/Yew via Ash Street\n")
}

test "a minor shortcut that a scheme ends isn't among its cures" with scenarios {
  stdout = """
    TODAY: 2 shortcuts saving at least 20 s between the neighborhood's 3 entrances

      From         To           Shortcut  Main road  Saves  Through
      High/Ash     Station/Ash      70 s       95 s   25 s  Ash Street
      Station/Ash  High/Ash         70 s       95 s   25 s  Ash Street

    SCHEMES with at most 1 barrier and no detour over 900 m

      Scheme  Planters  Signs  Shortcuts left  Longest detour  Average detour
      1              1      0               0           530 m           424 m

    SCHEME 1: cures 2 of 2 shortcuts with 1 barrier

      Planter on Ash Street, halfway between High/Ash and Ash/Yew

      No path through the neighborhood beats the main road.

      The most extra distance on one trip:
      Block                               Homes  Leaving  Returning
      Ash Street (High/Ash - Ash/Yew)        14    530 m      530 m
      Ash Street (Ash/Yew - Station/Ash)     18    370 m      370 m
      Yew Lane (Ash/Yew - Station/Yew)       10    370 m      370 m

    """
  with_tool(() => {
    write_fork()
    expect run_command("town --barriers 1 --max-detour 900 --schemes 1 --min-saving 20")
      == CommandResult { stdout }
  })
}

test "with nothing to cure, a minimum saving doesn't change the report" with scenarios {
  stdout = "TODAY: no path between the neighborhood's 3 entrances beats the main road\n"
  with_tool(() => {
    write_fork()
    write_junctions(fork_junctions.replace("Cross,60", "Cross,0"))
    expect run_command("town --barriers 1 --max-detour 900 --schemes 1 --min-saving 20")
      == CommandResult { stdout }
  })
}

// Oak Street saves 10 s, where Elm Street saves 60 s.
const with_slow_oak = elm_streets + "\nOak Street,West,East,residential,300,90,6,no"

test "a shortcut that only becomes minor isn't called cured" with scenarios {
  with_tool(() => {
    write_streets(with_slow_oak)
    stdout = run_command("{one_barrier} --min-saving 20").stdout
    expect stdout.contains("SCHEME 1: cures 0 of 2 shortcuts with 1 barrier\n")
    expect stdout.contains("\n\n  Only shortcuts that save less than 20 s remain.\n\n")
    expect not stdout.contains("No path")
    expect stdout.contains("  Through traffic would move to:\n  Oak Street (West - East)\n\n")
  })
}

test "a minor shortcut's drivers count on my block, and against the gain limit" with scenarios {
  with_tool(() => {
    write_streets(with_slow_oak)
    write_counts("West,East,70\n")
    expect run_command("{one_barrier} --min-saving 20 --max-gain 70").stdout
      .contains("  Oak Street (West - East)       0     70     +70\n")
    expect run_command("{one_barrier} --min-saving 20 --max-gain 69").stdout.contains("NO SCHEME")
  })
}

test "a street that takes more trips is named, though it has shortcuts today" with scenarios {
  moved_to = """
      Through traffic would move to:
      Alder Street (High/Alder - Alder/Orchard)
      Alder Street (Alder/Orchard - Alder/School)
      Alder Street (Alder/School - Mill/Alder)

    """
  with_tool(() => {
    write_linden_park()
    expect run_command(one_barrier).stdout.contains("\n\n{moved_to}\n")
  })
}

test "a block that takes two trips is named, though it loses four" with scenarios {
  stdout = """
    TODAY: 10 shortcuts between the neighborhood's 4 entrances

      From  To    Shortcut  Main road  Saves  Through
      West  Dock      33 s      232 s  199 s  Birch, Cedar
      Dock  West      33 s      232 s  199 s  Cedar, Birch
      West  Quay      65 s      192 s  127 s  Birch
      Quay  West      65 s      192 s  127 s  Birch
      West  East      70 s      180 s  110 s  Alder (kept open for Bus 4)
      East  West      70 s      180 s  110 s  Alder (kept open for Bus 4)
      Quay  Dock      38 s       40 s    2 s  Birch, Cedar
      Dock  Quay      38 s       40 s    2 s  Cedar, Birch
      East  Dock      50 s       52 s    2 s  Birch, Cedar
      Dock  East      50 s       52 s    2 s  Cedar, Birch

    SCHEMES with at most 1 barrier and no detour over 1500 m

      Scheme  Planters  Signs  Shortcuts left  Longest detour  Average detour
      1              1      0               6           330 m           155 m

    SCHEME 1: cures 4 of 10 shortcuts with 1 barrier

      Planter on Birch, halfway between Green and Quay

      Shortcuts that remain:
      From  To    Shortcut  Main road  Saves  Through
      West  Dock      33 s      232 s  199 s  Birch, Cedar
      Dock  West      33 s      232 s  199 s  Cedar, Birch
      West  Quay      73 s      192 s  119 s  Birch, Cedar (moved from Birch)
      Quay  West      73 s      192 s  119 s  Cedar, Birch (moved from Birch)
      West  East      70 s      180 s  110 s  Alder (kept open for Bus 4)
      East  West      70 s      180 s  110 s  Alder (kept open for Bus 4)

      Through traffic would move to:
      Cedar (Green - Dock)

      The most extra distance on one trip:
      Block                 Homes  Leaving  Returning
      Alder (West - East)      20    110 m      110 m
      Birch (West - Green)     15    110 m      110 m
      Birch (Green - Quay)     10    330 m      330 m
      Cedar (Green - Dock)      4    110 m      110 m

    """
  with_tool(() => {
    write_junctions("West,0\nEast,0\nQuay,0\nDock,0\nGreen,0\n")
    write_streets("""
      High,West,East,main,700,180,0,no
      Mill,East,Quay,main,100,12,0,no
      Mill,Quay,Dock,main,300,40,0,no
      Alder,West,East,residential,400,70,20,no
      Birch,West,Green,residential,200,30,15,no
      Birch,Green,Quay,residential,220,35,10,no
      Cedar,Green,Dock,residential,30,3,4,no
      """)
    write_routes("Bus 4,no,West > East via Alder\n")
    expect run_command(one_barrier) == CommandResult { stdout }
  })
}

test "a block is named when only minor shortcuts move to it" with scenarios {
  stdout = """
    TODAY: 2 shortcuts saving at least 20 s between the neighborhood's 2 entrances

      From  To  Shortcut  Main road  Saves  Through
      A     B       40 s      100 s   60 s  Elm
      B     A       40 s      100 s   60 s  Elm

    SCHEMES with at most 1 barrier and no detour over 1000 m

      Scheme  Planters  Signs  Shortcuts left  Longest detour  Average detour
      1              1      0               0           300 m           200 m

    SCHEME 1: cures 0 of 2 shortcuts with 1 barrier

      Planter on Elm, halfway between A and B

      Only shortcuts that save less than 20 s remain.

      Through traffic would move to:
      Oak (A - B)

      The most extra distance on one trip:
      Block        Homes  Leaving  Returning
      Elm (A - B)     10    300 m      300 m
      Oak (A - B)     10    100 m      100 m

    """
  with_tool(() => {
    write_junctions("A,0\nB,0\n")
    write_streets("""
      High,A,B,main,500,100,0,no
      Elm,A,B,residential,200,40,10,no
      Oak,A,B,residential,300,81,10,no
      """)
    expect run_command("town --barriers 1 --max-detour 1000 --schemes 1 --min-saving 20")
      == CommandResult { stdout }
  })
}

test "a block isn't named for a trip that uses it today, and only becomes minor" with scenarios {
  stdout = """
    TODAY: 4 shortcuts saving at least 20 s between the neighborhood's 3 entrances

      From  To  Shortcut  Main road  Saves  Through
      A     C       85 s      150 s   65 s  Elm, Pine
      C     A       85 s      150 s   65 s  Pine, Elm
      A     B       40 s      100 s   60 s  Elm
      B     A       40 s      100 s   60 s  Elm

    SCHEMES with at most 1 barrier and no detour over 1000 m

      Scheme  Planters  Signs  Shortcuts left  Longest detour  Average detour
      1              1      0               0           500 m           412 m

    SCHEME 1: cures 2 of 4 shortcuts with 1 barrier

      Planter on Elm, halfway between A and B

      Only shortcuts that save less than 20 s remain.

      The most extra distance on one trip:
      Block         Homes  Leaving  Returning
      Elm (A - B)      10    500 m      500 m
      Pine (B - C)      8    300 m      300 m

    """
  with_tool(() => {
    write_junctions("A,0\nB,0\nC,0\n")
    write_streets("""
      High,A,B,main,500,100,0,no
      Mill,B,C,main,300,50,0,no
      Elm,A,B,residential,200,40,10,no
      Pine,B,C,residential,250,45,8,no
      """)
    expect run_command("town --barriers 1 --max-detour 1000 --schemes 1 --min-saving 20")
      == CommandResult { stdout }
  })
}

test "quoted cells within one line are read, even quoted ditto marks" with scenarios {
  stdout = """
    TODAY: 2 shortcuts between the neighborhood's 2 entrances

      From  To  Shortcut  Main road  Saves  Through
      A     B       40 s      100 s   60 s  Elm (kept open for Bus 3)
      B     A       40 s      100 s   60 s  Elm (kept open for Bus 3)

    NO SCHEME was found that leaves fewer shortcuts with at most 1 barrier and no detour over 1000 m

    """
  with_tool(() => {
    write_buses(`"hourly, until 11"`, `""""`)
    expect run_command("town --barriers 1 --max-detour 1000 --schemes 1")
      == CommandResult { stdout }
  })
}

test "a one-way street of two blocks is turned around whole" with scenarios {
  stdout = """
    TODAY: 1 shortcut between the neighborhood's 2 entrances, taken by 900 vehicles a day

      From  To  Shortcut  Main road  Saves  Vehicles  Through
      A     B       40 s      100 s   60 s       900  Elm

    SCHEMES with at most 10 barriers and no detour over 1000 m

      Scheme  Planters  Signs  Shortcuts left  Vehicles left  Largest gain  Longest detour  Average detour
      1              0      2               1             50          none           700 m           700 m

    SCHEME 1: cures 1 of 1 shortcut, and opens 1, with 2 barriers

      One-way sign on Elm, so that traffic only runs from X to A, on the block that's one-way from A to X today
      One-way sign on Elm, so that traffic only runs from B to X, on the block that's one-way from X to B today

      Shortcuts that remain:
      From  To  Shortcut  Main road  Saves  Vehicles  Through
      B     A       40 s      100 s   60 s        50  Elm (new)

      Through traffic, in vehicles a day:
      Block        Today  After  Change
      Elm (A - X)    900     50    -850
      Elm (X - B)    900     50    -850

      The most extra distance on one trip:
      Block        Homes  Leaving  Returning
      Elm (A - X)     10    700 m      700 m
      Elm (X - B)     10    700 m      700 m

    """
  with_tool(() => {
    write_counts("A,B,900\nB,A,50\n")
    write_junctions("A,0\nB,0\nX,0\n")
    write_streets("""
      High,A,B,main,500,100,0,no
      Elm,A,X,residential,100,20,10,yes
      Elm,X,B,residential,100,20,10,yes
      """)
    expect run_command("town --barriers 10 --max-detour 1000 --schemes 1")
      == CommandResult { stdout }
  })
}

test "a one-way street of three blocks, with a side road, is turned around for three barriers"
    with scenarios {
  stdout = """
    TODAY: 1 shortcut between the neighborhood's 2 entrances, taken by 400 vehicles a day

      From  To  Shortcut  Main road  Saves  Vehicles  Through
      A     B       45 s      100 s   55 s       400  Elm

    SCHEMES with at most 3 barriers and no detour over 1000 m

      Scheme  Planters  Signs  Shortcuts left  Vehicles left  Largest gain  Longest detour  Average detour
      1              0      3               1             30          none           800 m           773 m

    SCHEME 1: cures 1 of 1 shortcut, and opens 1, with 3 barriers

      One-way sign on Elm, so that traffic only runs from X to A, on the block that's one-way from A to X today
      One-way sign on Elm, so that traffic only runs from Y to X, on the block that's one-way from X to Y today
      One-way sign on Elm, so that traffic only runs from B to Y, on the block that's one-way from Y to B today

      Shortcuts that remain:
      From  To  Shortcut  Main road  Saves  Vehicles  Through
      B     A       45 s      100 s   55 s        30  Elm (new)

      Through traffic, in vehicles a day:
      Block        Today  After  Change
      Elm (A - X)    400     30    -370
      Elm (X - Y)    400     30    -370
      Elm (Y - B)    400     30    -370

      The most extra distance on one trip:
      Block                Homes  Leaving  Returning
      Elm (A - X)             10    800 m      800 m
      Elm (X - Y)              6    800 m      800 m
      Elm (Y - B)             12    800 m      800 m
      Yew Close (X - End)      5    640 m      600 m

    """
  with_tool(() => {
    write_counts("A,B,400\nB,A,30\n")
    write_junctions("A,0\nB,0\nX,0\nY,0\nEnd,0\n")
    write_streets("""
      High,A,B,main,500,100,0,no
      Elm,A,X,residential,100,15,10,yes
      Elm,X,Y,residential,80,12,6,yes
      Elm,Y,B,residential,120,18,12,yes
      Yew Close,X,End,residential,60,10,5,no
      """)
    expect run_command("town --barriers 3 --max-detour 1000 --schemes 1")
      == CommandResult { stdout }
  })
}
