// The tests in command/ run the real main on a simulated machine, and are in a file for each rule
// or option. This is what they share.
import server/scenarios { CommandResult, run_command, write_file }
import ./samples {
  count_header, high_road, high_road_junctions, junction_header, route_header, street_header,
}
import ./command/towns { write_buses, write_linden_park }

pub const one_barrier = "town --barriers 1 --max-detour 1500 --schemes 1"

pub const two_barriers = "town --barriers 2 --max-detour 900"

// The town that every test starts with. Elm Street takes 40 s from West through Green to East.
pub const elm_junctions = high_road_junctions + "Green,0\n"

pub const elm_streets = high_road + """
  Elm Street,West,Green,residential,100,15,10,no
  Elm Street,Green,East,residential,160,25,4,no
  """

pub fn with_tool(scene: fn()) {
  (junctions_csv, streets_csv) = (junction_header + elm_junctions, street_header + elm_streets)
  files = [
    ("town/junctions.csv", junctions_csv.bytes),
    ("town/streets.csv", streets_csv.bytes),
    ("town/routes.csv", route_header.bytes),
  ]
  scenarios.run(main, autostart: false, files: files, scene)
}

pub fn write_junctions(rows: Str) { write_file("town/junctions.csv", junction_header + rows) }

pub fn write_streets(rows: Str) { write_file("town/streets.csv", street_header + rows) }

pub fn write_routes(rows: Str) { write_file("town/routes.csv", route_header + rows) }

pub fn write_counts(rows: Str) { write_file("town/counts.csv", count_header + rows) }

pub fn refusal(message: Str) -> CommandResult {
  CommandResult { exit_code: 2, stderr: "shortcuts: {message}\n" }
}

const elm_today = """
  TODAY: 2 shortcuts between the neighborhood's 2 entrances

    From  To    Shortcut  Main road  Saves  Through
    West  East      40 s      100 s   60 s  Elm Street
    East  West      40 s      100 s   60 s  Elm Street

  """

// A planter on the other block would send one home 560 m out of its way.
test "proposes a scheme, with each block's detour" with scenarios {
  schemes = """

    SCHEMES with at most 1 barrier and no detour over 500 m

      Scheme  Planters  Signs  Shortcuts left  Longest detour  Average detour
      1              1      0               0           500 m           386 m

    SCHEME 1: cures 2 of 2 shortcuts with 1 barrier

      Planter on Elm Street, halfway between Green and East

      No path through the neighborhood beats the main road.

      The most extra distance on one trip:
      Block                      Homes  Leaving  Returning
      Elm Street (West - Green)     10    340 m      340 m
      Elm Street (Green - East)      4    500 m      500 m

    """
  with_tool(() => {
    expect run_command("town --barriers 1 --max-detour 500 --schemes 1")
      == CommandResult { stdout: elm_today + schemes }
  })
}

test "it proposes three schemes unless it's asked for another number" with scenarios {
  (option, count) = each(("", 3), (" --schemes 2", 2), (" --schemes 4", 4))
  with_tool(() => {
    expect run_command("{two_barriers}{option}").stdout.count("\nSCHEME ") == count
  })
}

test "says so when the limits allow no cure" with scenarios {
  with_tool(() => {
    verdict = "NO SCHEME was found that leaves fewer shortcuts with at most 1 barrier and no detour over 499 m"
    expect run_command("town --barriers 1 --max-detour 499")
      == CommandResult { stdout: "{elm_today}\n{verdict}\n" }
  })
}

test "says so when there's nothing to cure" with scenarios {
  with_tool(() => {
    write_junctions(elm_junctions.replace("Lights,60", "Lights,0"))
    stdout = "TODAY: no path between the neighborhood's 2 entrances beats the main road\n"
    expect run_command(two_barriers) == CommandResult { stdout }
  })
}

test "a bus keeps its direction open, and the report says why that shortcut remains"
    with scenarios {
  with_tool(() => {
    write_routes("Bus 4,yes,West > Green > East\n")
    stdout = run_command(two_barriers).stdout
    expect stdout.contains("SCHEME 1: cures 1 of 2 shortcuts with 1 barrier\n")
    expect stdout.contains("so that traffic only runs from West to Green\n")
      and not stdout.contains("Planter on")
    expect stdout.contains(
      "  West  East      40 s      100 s   60 s  Elm Street (kept open for Bus 4)\n"
    )
  })
}

test "traffic that moves to the next street isn't counted as cured" with scenarios {
  with_tool(() => {
    write_streets(elm_streets + "\nOak Street,East,West,residential,300,50,6,yes")
    write_routes("Ambulance,yes,East > West\n")
    stdout = run_command("town --barriers 1 --max-detour 900 --schemes 9").stdout
    expect stdout.contains("cures 1 of 2 shortcuts") and not stdout.contains("cures 2")
    expect stdout.contains(
      "50 s      100 s   50 s  Oak Street (moved from Elm Street) (kept open for Ambulance)\n"
    )
    expect stdout.contains("Through traffic would move to:\n  Oak Street (East - West)\n")
  })
}

test "a planter on a divided road says which side, and that its halves become two-way"
    with scenarios {
  with_tool(() => {
    write_streets(
      high_road + """
        Elm Street,West,East,residential,260,40,10,yes
        Elm Street,East,West,residential,260,40,10,yes
        """
    )
    write_routes("Bus,yes,East > West\n")
    stdout = run_command(two_barriers).stdout
    side = "on the block that's one-way from West to East today"
    expect stdout.contains("between West and East, {side}. Make both halves two-way\n")
    expect stdout.contains("so that traffic only runs from East to West, {side}\n")
  })
}

// Elm Street has two junctions that aren't entrances.
const chapel_junctions = high_road_junctions + "Chapel,0\nSchool,0\n"

const chapel_streets = high_road + """
  Elm Street,West,Chapel,residential,100,15,10,no
  Elm Street,Chapel,School,residential,200,30,20,no
  Elm Street,School,East,residential,120,18,12,no

  """

const chapel_today = """
  TODAY: 2 shortcuts between the neighborhood's 2 entrances

    From  To    Shortcut  Main road  Saves  Through
    West  East      63 s      100 s   37 s  Elm Street
    East  West      63 s      100 s   37 s  Elm Street

  """

// From just west of the planter to School is 100 m today, and 720 m with the planter.
test "a trip to a junction inside the neighborhood may grow by the limit, and no more"
    with scenarios {
  verdict = "NO SCHEME was found that leaves fewer shortcuts with at most 1 barrier and no detour over 619 m"
  schemes = """

    SCHEMES with at most 1 barrier and no detour over 620 m

      Scheme  Planters  Signs  Shortcuts left  Longest detour  Average detour
      1              1      0               0           620 m           516 m

    SCHEME 1: cures 2 of 2 shortcuts with 1 barrier

      Planter on Elm Street, halfway between Chapel and School

      No path through the neighborhood beats the main road.

      The most extra distance on one trip:
      Block                         Homes  Leaving  Returning
      Elm Street (West - Chapel)       10    420 m      420 m
      Elm Street (Chapel - School)     20    620 m      620 m
      Elm Street (School - East)       12    420 m      420 m

    """
  with_tool(() => {
    write_junctions(chapel_junctions)
    write_streets(chapel_streets)
    expect run_command("town --barriers 1 --max-detour 619 --schemes 1")
      == CommandResult { stdout: "{chapel_today}\n{verdict}\n" }
    expect run_command("town --barriers 1 --max-detour 620 --schemes 1")
      == CommandResult { stdout: chapel_today + schemes }
  })
}

test "a trip counts even if nobody lives beside the junction at its far end" with scenarios {
  schemes = """

    SCHEMES with at most 1 barrier and no detour over 500 m

      Scheme  Planters  Signs  Shortcuts left  Longest detour  Average detour
      1              1      0               0           420 m           420 m

    SCHEME 1: cures 2 of 2 shortcuts with 1 barrier

      Planter on Elm Street, halfway between Chapel and School

      No path through the neighborhood beats the main road.

      The most extra distance on one trip:
      Block                       Homes  Leaving  Returning
      Elm Street (West - Chapel)     10    420 m      420 m

    """
  with_tool(() => {
    write_junctions(chapel_junctions)
    write_streets(chapel_streets.replace("30,20", "30,0").replace("18,12", "18,0"))
    write_routes("Ambulance,no,East > School\n")
    expect run_command("town --barriers 1 --max-detour 500 --schemes 1")
      == CommandResult { stdout: chapel_today + schemes }
  })
}

// There's no way back from Motorway, and no way at all to Old Depot. A route's own name and an
// unread column have ">" in them, as they may.
test "a junction that no residential block touches isn't the far end of a trip" with scenarios {
  stdout = """
    TODAY: 2 shortcuts between the neighborhood's 2 entrances

      From  To    Shortcut  Main road  Saves  Through
      West  East      63 s      100 s   37 s  Elm Street (kept open for Bus 4: West > East)
      East  West      63 s      100 s   37 s  Elm Street

    SCHEMES with at most 1 barrier and no detour over 900 m

      Scheme  Planters  Signs  Shortcuts left  Longest detour  Average detour
      1              0      1               1           820 m           375 m

    SCHEME 1: cures 1 of 2 shortcuts with 1 barrier

      One-way sign on Elm Street, so that traffic only runs from West to Chapel

      Shortcuts that remain:
      From  To    Shortcut  Main road  Saves  Through
      West  East      63 s      100 s   37 s  Elm Street (kept open for Bus 4: West > East)

      The most extra distance on one trip:
      Block                         Homes  Leaving  Returning
      Elm Street (West - Chapel)       10    820 m      820 m
      Elm Street (Chapel - School)     20    620 m       none
      Elm Street (School - East)       12    220 m       none

    """
  with_tool(() => {
    write_file(
      "town/junctions.csv",
      """
        name,delay_seconds,note
        West,0,
        Lights,60,queue > 100 m
        East,0,
        Chapel,0,
        School,0,
        Motorway,0,
        Old Depot,0,

        """,
    )
    write_streets(chapel_streets + "Slip Road,Lights,Motorway,main,300,20,0,yes\n")
    write_routes("Bus 4: West > East,yes,West > Chapel > School > East\n")
    expect run_command("town --barriers 1 --max-detour 900 --schemes 1") == CommandResult { stdout }
  })
}

// A planter between Birch/Orchard and Birch/School would add 890 m to a trip along that block.
test "Linden Park gets no scheme that breaks the limit inside the neighborhood" with scenarios {
  stdout = """
    TODAY: 24 shortcuts between the neighborhood's 6 entrances

      From             To               Shortcut  Main road  Saves  Through
      High/Alder       Mill/Alder           81 s      190 s  109 s  Alder Street
      Mill/Alder       High/Alder           81 s      190 s  109 s  Alder Street
      High/Birch       Mill/Birch           68 s      162 s   94 s  Birch Street
      Mill/Birch       High/Birch           68 s      162 s   94 s  Birch Street
      High/Alder       Mill/Birch           82 s      176 s   94 s  Birch Street
      High/Birch       Mill/Alder           82 s      176 s   94 s  Birch Street
      Mill/Birch       High/Alder           82 s      176 s   94 s  Birch Street
      Mill/Alder       High/Birch           82 s      176 s   94 s  Birch Street
      High/Birch       Station/Orchard      48 s       82 s   34 s  Birch Street, Orchard Way
      Station/Orchard  High/Birch           48 s       82 s   34 s  Orchard Way, Birch Street
      High/Birch       Station/School       61 s       95 s   34 s  Birch Street, Orchard Way
      Station/School   High/Birch           61 s       95 s   34 s  Orchard Way, Birch Street
      High/Alder       Station/Orchard      62 s       96 s   34 s  Birch Street, Orchard Way
      Station/Orchard  High/Alder           62 s       96 s   34 s  Orchard Way, Birch Street
      High/Alder       Station/School       75 s      109 s   34 s  Birch Street, Orchard Way
      Station/School   High/Alder           75 s      109 s   34 s  Orchard Way, Birch Street
      Station/School   Mill/Birch           48 s       67 s   19 s  School Lane, Birch Street
      Mill/Birch       Station/School       48 s       67 s   19 s  Birch Street, School Lane
      Station/Orchard  Mill/Birch           61 s       80 s   19 s  School Lane, Birch Street
      Mill/Birch       Station/Orchard      61 s       80 s   19 s  Birch Street, School Lane
      Station/School   Mill/Alder           62 s       81 s   19 s  School Lane, Birch Street
      Mill/Alder       Station/School       62 s       81 s   19 s  Birch Street, School Lane
      Station/Orchard  Mill/Alder           75 s       94 s   19 s  School Lane, Birch Street
      Mill/Alder       Station/Orchard      75 s       94 s   19 s  Birch Street, School Lane

    SCHEMES with at most 3 barriers and no detour over 600 m

      Scheme  Planters  Signs  Shortcuts left  Longest detour  Average detour
      1              3      0              10           560 m           388 m

    SCHEME 1: cures 14 of 24 shortcuts with 3 barriers

      Planter on Birch Street, halfway between High/Birch and Birch/Orchard
      Planter on Birch Street, halfway between Birch/School and Mill/Birch
      Planter on Orchard Way, halfway between Birch/Orchard and Station/Orchard

      Shortcuts that remain:
      From            To              Shortcut  Main road  Saves  Through
      High/Alder      Mill/Alder          81 s      190 s  109 s  Alder Street
      Mill/Alder      High/Alder          81 s      190 s  109 s  Alder Street
      High/Alder      Mill/Birch          95 s      176 s   81 s  Alder Street (moved from Birch Street)
      High/Birch      Mill/Alder          95 s      176 s   81 s  Alder Street (moved from Birch Street)
      Mill/Birch      High/Alder          95 s      176 s   81 s  Alder Street (moved from Birch Street)
      Mill/Alder      High/Birch          95 s      176 s   81 s  Alder Street (moved from Birch Street)
      High/Birch      Mill/Birch         109 s      162 s   53 s  Alder Street (moved from Birch Street)
      Mill/Birch      High/Birch         109 s      162 s   53 s  Alder Street (moved from Birch Street)
      High/Alder      Station/School     108 s      109 s    1 s  Alder Street, Orchard Way, Birch Street, School Lane (moved from Birch Street, Orchard Way)
      Station/School  High/Alder         108 s      109 s    1 s  School Lane, Birch Street, Orchard Way, Alder Street (moved from Orchard Way, Birch Street)

      Through traffic would move to:
      Alder Street (High/Alder - Alder/Orchard)
      Alder Street (Alder/Orchard - Alder/School)
      Alder Street (Alder/School - Mill/Alder)
      Birch Street (Birch/Orchard - Birch/School)
      Orchard Way (Alder/Orchard - Birch/Orchard)
      School Lane (Birch/School - Station/School)

      The most extra distance on one trip:
      Block                                           Homes  Leaving  Returning
      Alder Street (High/Alder - Alder/Orchard)          18    310 m      310 m
      Alder Street (Alder/Orchard - Alder/School)        22    310 m      310 m
      Alder Street (Alder/School - Mill/Alder)           16     10 m      350 m
      Birch Street (High/Birch - Birch/Orchard)          20    520 m      520 m
      Birch Street (Birch/Orchard - Birch/School)        24    410 m      370 m
      Birch Street (Birch/School - Mill/Birch)           14    560 m      560 m
      Orchard Way (Alder/Orchard - Birch/Orchard)        26    370 m      370 m
      Orchard Way (Birch/Orchard - Station/Orchard)      28    540 m      540 m
      School Lane (Alder/School - Birch/School)           6    410 m      310 m
      School Lane (Birch/School - Station/School)        21    410 m      370 m
      Linden Crescent (Alder/Orchard - Alder/School)     32    310 m      310 m
      Clinic Close (Birch/School - Clinic)                8    410 m      370 m

    """
  with_tool(() => {
    write_linden_park()
    expect run_command("town --barriers 3 --max-detour 600 --schemes 1") == CommandResult { stdout }
  })
}

test "where nobody lives, a scheme needs no detour at all" with scenarios {
  with_tool(() => {
    write_streets(elm_streets.replace("15,10", "15,0").replace("25,4", "25,0"))
    stdout = run_command("town --barriers 1 --max-detour 0 --schemes 1").stdout
    expect stdout.contains("0            none            none\n")
    expect stdout.ends_with("No path through the neighborhood beats the main road.\n")
  })
}

test "the largest numbers don't overflow" with scenarios {
  most = "4294967295"
  with_tool(() => {
    write_junctions(elm_junctions.replace("60", most))
    write_streets("""
      High Road,West,Lights,main,1,{most},{most},no
      High Road,Lights,East,main,1,{most},{most},no
      Elm Street,West,East,residential,{most},{most},{most},no
      """)
    stdout = run_command("town --barriers {most} --max-detour {most} --schemes {most}").stdout
    expect stdout.contains("SCHEME 1: cures 2 of 2 shortcuts with 1 barrier\n")
  })
}

test "a street that takes more trips is named, though it has shortcuts today" with scenarios {
  moved_to = """
      Through traffic would move to:
      Alder Street (High/Alder - Alder/Orchard)
      Alder Street (Alder/Orchard - Alder/School)
      Alder Street (Alder/School - Mill/Alder)

    """
  with_tool(() => {
    write_linden_park()
    expect run_command(one_barrier).stdout.contains("\n\n{moved_to}\n")
  })
}

test "a block that takes two trips is named, though it loses four" with scenarios {
  stdout = """
    TODAY: 10 shortcuts between the neighborhood's 4 entrances

      From  To    Shortcut  Main road  Saves  Through
      West  Dock      33 s      232 s  199 s  Birch, Cedar
      Dock  West      33 s      232 s  199 s  Cedar, Birch
      West  Quay      65 s      192 s  127 s  Birch
      Quay  West      65 s      192 s  127 s  Birch
      West  East      70 s      180 s  110 s  Alder (kept open for Bus 4)
      East  West      70 s      180 s  110 s  Alder (kept open for Bus 4)
      Quay  Dock      38 s       40 s    2 s  Birch, Cedar
      Dock  Quay      38 s       40 s    2 s  Cedar, Birch
      East  Dock      50 s       52 s    2 s  Birch, Cedar
      Dock  East      50 s       52 s    2 s  Cedar, Birch

    SCHEMES with at most 1 barrier and no detour over 1500 m

      Scheme  Planters  Signs  Shortcuts left  Longest detour  Average detour
      1              1      0               6           330 m           155 m

    SCHEME 1: cures 4 of 10 shortcuts with 1 barrier

      Planter on Birch, halfway between Green and Quay

      Shortcuts that remain:
      From  To    Shortcut  Main road  Saves  Through
      West  Dock      33 s      232 s  199 s  Birch, Cedar
      Dock  West      33 s      232 s  199 s  Cedar, Birch
      West  Quay      73 s      192 s  119 s  Birch, Cedar (moved from Birch)
      Quay  West      73 s      192 s  119 s  Cedar, Birch (moved from Birch)
      West  East      70 s      180 s  110 s  Alder (kept open for Bus 4)
      East  West      70 s      180 s  110 s  Alder (kept open for Bus 4)

      Through traffic would move to:
      Cedar (Green - Dock)

      The most extra distance on one trip:
      Block                 Homes  Leaving  Returning
      Alder (West - East)      20    110 m      110 m
      Birch (West - Green)     15    110 m      110 m
      Birch (Green - Quay)     10    330 m      330 m
      Cedar (Green - Dock)      4    110 m      110 m

    """
  with_tool(() => {
    write_junctions("West,0\nEast,0\nQuay,0\nDock,0\nGreen,0\n")
    write_streets("""
      High,West,East,main,700,180,0,no
      Mill,East,Quay,main,100,12,0,no
      Mill,Quay,Dock,main,300,40,0,no
      Alder,West,East,residential,400,70,20,no
      Birch,West,Green,residential,200,30,15,no
      Birch,Green,Quay,residential,220,35,10,no
      Cedar,Green,Dock,residential,30,3,4,no
      """)
    write_routes("Bus 4,no,West > East via Alder\n")
    expect run_command(one_barrier) == CommandResult { stdout }
  })
}

test "a block is named when only minor shortcuts move to it" with scenarios {
  stdout = """
    TODAY: 2 shortcuts saving at least 20 s between the neighborhood's 2 entrances

      From  To  Shortcut  Main road  Saves  Through
      A     B       40 s      100 s   60 s  Elm
      B     A       40 s      100 s   60 s  Elm

    SCHEMES with at most 1 barrier and no detour over 1000 m

      Scheme  Planters  Signs  Shortcuts left  Longest detour  Average detour
      1              1      0               0           300 m           200 m

    SCHEME 1: cures 0 of 2 shortcuts with 1 barrier

      Planter on Elm, halfway between A and B

      Only shortcuts that save less than 20 s remain.

      Through traffic would move to:
      Oak (A - B)

      The most extra distance on one trip:
      Block        Homes  Leaving  Returning
      Elm (A - B)     10    300 m      300 m
      Oak (A - B)     10    100 m      100 m

    """
  with_tool(() => {
    write_junctions("A,0\nB,0\n")
    write_streets("""
      High,A,B,main,500,100,0,no
      Elm,A,B,residential,200,40,10,no
      Oak,A,B,residential,300,81,10,no
      """)
    expect run_command("town --barriers 1 --max-detour 1000 --schemes 1 --min-saving 20")
      == CommandResult { stdout }
  })
}

test "a block isn't named for a trip that uses it today, and only becomes minor" with scenarios {
  stdout = """
    TODAY: 4 shortcuts saving at least 20 s between the neighborhood's 3 entrances

      From  To  Shortcut  Main road  Saves  Through
      A     C       85 s      150 s   65 s  Elm, Pine
      C     A       85 s      150 s   65 s  Pine, Elm
      A     B       40 s      100 s   60 s  Elm
      B     A       40 s      100 s   60 s  Elm

    SCHEMES with at most 1 barrier and no detour over 1000 m

      Scheme  Planters  Signs  Shortcuts left  Longest detour  Average detour
      1              1      0               0           500 m           412 m

    SCHEME 1: cures 2 of 4 shortcuts with 1 barrier

      Planter on Elm, halfway between A and B

      Only shortcuts that save less than 20 s remain.

      The most extra distance on one trip:
      Block         Homes  Leaving  Returning
      Elm (A - B)      10    500 m      500 m
      Pine (B - C)      8    300 m      300 m

    """
  with_tool(() => {
    write_junctions("A,0\nB,0\nC,0\n")
    write_streets("""
      High,A,B,main,500,100,0,no
      Mill,B,C,main,300,50,0,no
      Elm,A,B,residential,200,40,10,no
      Pine,B,C,residential,250,45,8,no
      """)
    expect run_command("town --barriers 1 --max-detour 1000 --schemes 1 --min-saving 20")
      == CommandResult { stdout }
  })
}

test "quoted cells within one line are read, even quoted ditto marks" with scenarios {
  stdout = """
    TODAY: 2 shortcuts between the neighborhood's 2 entrances

      From  To  Shortcut  Main road  Saves  Through
      A     B       40 s      100 s   60 s  Elm (kept open for Bus 3)
      B     A       40 s      100 s   60 s  Elm (kept open for Bus 3)

    NO SCHEME was found that leaves fewer shortcuts with at most 1 barrier and no detour over 1000 m

    """
  with_tool(() => {
    write_buses(`"hourly, until 11"`, `""""`)
    expect run_command("town --barriers 1 --max-detour 1000 --schemes 1")
      == CommandResult { stdout }
  })
}

test "a one-way street of two blocks is turned around whole" with scenarios {
  stdout = """
    TODAY: 1 shortcut between the neighborhood's 2 entrances, taken by 900 vehicles a day

      From  To  Shortcut  Main road  Saves  Vehicles  Through
      A     B       40 s      100 s   60 s       900  Elm

    SCHEMES with at most 10 barriers and no detour over 1000 m

      Scheme  Planters  Signs  Shortcuts left  Vehicles left  Largest gain  Longest detour  Average detour
      1              0      2               1             50          none           700 m           700 m

    SCHEME 1: cures 1 of 1 shortcut, and opens 1, with 2 barriers

      One-way sign on Elm, so that traffic only runs from X to A, on the block that's one-way from A to X today
      One-way sign on Elm, so that traffic only runs from B to X, on the block that's one-way from X to B today

      Shortcuts that remain:
      From  To  Shortcut  Main road  Saves  Vehicles  Through
      B     A       40 s      100 s   60 s        50  Elm (new)

      Through traffic, in vehicles a day:
      Block        Today  After  Change
      Elm (A - X)    900     50    -850
      Elm (X - B)    900     50    -850

      The most extra distance on one trip:
      Block        Homes  Leaving  Returning
      Elm (A - X)     10    700 m      700 m
      Elm (X - B)     10    700 m      700 m

    """
  with_tool(() => {
    write_counts("A,B,900\nB,A,50\n")
    write_junctions("A,0\nB,0\nX,0\n")
    write_streets("""
      High,A,B,main,500,100,0,no
      Elm,A,X,residential,100,20,10,yes
      Elm,X,B,residential,100,20,10,yes
      """)
    expect run_command("town --barriers 10 --max-detour 1000 --schemes 1")
      == CommandResult { stdout }
  })
}

test "a one-way street of three blocks, with a side road, is turned around for three barriers"
    with scenarios {
  stdout = """
    TODAY: 1 shortcut between the neighborhood's 2 entrances, taken by 400 vehicles a day

      From  To  Shortcut  Main road  Saves  Vehicles  Through
      A     B       45 s      100 s   55 s       400  Elm

    SCHEMES with at most 3 barriers and no detour over 1000 m

      Scheme  Planters  Signs  Shortcuts left  Vehicles left  Largest gain  Longest detour  Average detour
      1              0      3               1             30          none           800 m           773 m

    SCHEME 1: cures 1 of 1 shortcut, and opens 1, with 3 barriers

      One-way sign on Elm, so that traffic only runs from X to A, on the block that's one-way from A to X today
      One-way sign on Elm, so that traffic only runs from Y to X, on the block that's one-way from X to Y today
      One-way sign on Elm, so that traffic only runs from B to Y, on the block that's one-way from Y to B today

      Shortcuts that remain:
      From  To  Shortcut  Main road  Saves  Vehicles  Through
      B     A       45 s      100 s   55 s        30  Elm (new)

      Through traffic, in vehicles a day:
      Block        Today  After  Change
      Elm (A - X)    400     30    -370
      Elm (X - Y)    400     30    -370
      Elm (Y - B)    400     30    -370

      The most extra distance on one trip:
      Block                Homes  Leaving  Returning
      Elm (A - X)             10    800 m      800 m
      Elm (X - Y)              6    800 m      800 m
      Elm (Y - B)             12    800 m      800 m
      Yew Close (X - End)      5    640 m      600 m

    """
  with_tool(() => {
    write_counts("A,B,400\nB,A,30\n")
    write_junctions("A,0\nB,0\nX,0\nY,0\nEnd,0\n")
    write_streets("""
      High,A,B,main,500,100,0,no
      Elm,A,X,residential,100,15,10,yes
      Elm,X,Y,residential,80,12,6,yes
      Elm,Y,B,residential,120,18,12,yes
      Yew Close,X,End,residential,60,10,5,no
      """)
    expect run_command("town --barriers 3 --max-detour 1000 --schemes 1")
      == CommandResult { stdout }
  })
}
