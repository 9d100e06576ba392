// --max-detour, and which trips a detour counts on.
import server/scenarios { CommandResult, run_command, write_file }
import ../main { elm_streets, with_tool, write_junctions, write_routes, write_streets }
import ../samples { high_road, high_road_junctions }
import ./towns { write_linden_park }

// Elm Street has two junctions that aren't entrances.
const chapel_junctions = high_road_junctions + "Chapel,0\nSchool,0\n"

const chapel_streets = high_road + """
  Elm Street,West,Chapel,residential,100,15,10,no
  Elm Street,Chapel,School,residential,200,30,20,no
  Elm Street,School,East,residential,120,18,12,no

  """

const chapel_today = """
  TODAY: 2 shortcuts between the neighborhood's 2 entrances

    From  To    Shortcut  Main road  Saves  Through
    West  East      63 s      100 s   37 s  Elm Street
    East  West      63 s      100 s   37 s  Elm Street

  """

// From just west of the planter to School is 100 m today, and 720 m with the planter.
test "a trip to a junction inside the neighborhood may grow by the limit, and no more"
    with scenarios {
  verdict = "NO SCHEME was found that leaves fewer shortcuts with at most 1 barrier and no detour over 619 m"
  schemes = """

    SCHEMES with at most 1 barrier and no detour over 620 m

      Scheme  Planters  Signs  Shortcuts left  Longest detour  Average detour
      1              1      0               0           620 m           516 m

    SCHEME 1: cures 2 of 2 shortcuts with 1 barrier

      Planter on Elm Street, halfway between Chapel and School

      No path through the neighborhood beats the main road.

      The most extra distance on one trip:
      Block                         Homes  Leaving  Returning
      Elm Street (West - Chapel)       10    420 m      420 m
      Elm Street (Chapel - School)     20    620 m      620 m
      Elm Street (School - East)       12    420 m      420 m

    """
  with_tool(() => {
    write_junctions(chapel_junctions)
    write_streets(chapel_streets)
    expect run_command("town --barriers 1 --max-detour 619 --schemes 1")
      == CommandResult { stdout: "{chapel_today}\n{verdict}\n" }
    expect run_command("town --barriers 1 --max-detour 620 --schemes 1")
      == CommandResult { stdout: chapel_today + schemes }
  })
}

test "a trip counts even if nobody lives beside the junction at its far end" with scenarios {
  schemes = """

    SCHEMES with at most 1 barrier and no detour over 500 m

      Scheme  Planters  Signs  Shortcuts left  Longest detour  Average detour
      1              1      0               0           420 m           420 m

    SCHEME 1: cures 2 of 2 shortcuts with 1 barrier

      Planter on Elm Street, halfway between Chapel and School

      No path through the neighborhood beats the main road.

      The most extra distance on one trip:
      Block                       Homes  Leaving  Returning
      Elm Street (West - Chapel)     10    420 m      420 m

    """
  with_tool(() => {
    write_junctions(chapel_junctions)
    write_streets(chapel_streets.replace("30,20", "30,0").replace("18,12", "18,0"))
    write_routes("Ambulance,no,East > School\n")
    expect run_command("town --barriers 1 --max-detour 500 --schemes 1")
      == CommandResult { stdout: chapel_today + schemes }
  })
}

// There's no way back from Motorway, and no way at all to Old Depot. A route's own name and an
// unread column have ">" in them, as they may.
test "a junction that no residential block touches isn't the far end of a trip" with scenarios {
  stdout = """
    TODAY: 2 shortcuts between the neighborhood's 2 entrances

      From  To    Shortcut  Main road  Saves  Through
      West  East      63 s      100 s   37 s  Elm Street (kept open for Bus 4: West > East)
      East  West      63 s      100 s   37 s  Elm Street

    SCHEMES with at most 1 barrier and no detour over 900 m

      Scheme  Planters  Signs  Shortcuts left  Longest detour  Average detour
      1              0      1               1           820 m           375 m

    SCHEME 1: cures 1 of 2 shortcuts with 1 barrier

      One-way sign on Elm Street, so that traffic only runs from West to Chapel

      Shortcuts that remain:
      From  To    Shortcut  Main road  Saves  Through
      West  East      63 s      100 s   37 s  Elm Street (kept open for Bus 4: West > East)

      The most extra distance on one trip:
      Block                         Homes  Leaving  Returning
      Elm Street (West - Chapel)       10    820 m      820 m
      Elm Street (Chapel - School)     20    620 m       none
      Elm Street (School - East)       12    220 m       none

    """
  with_tool(() => {
    write_file(
      "town/junctions.csv",
      """
        name,delay_seconds,note
        West,0,
        Lights,60,queue > 100 m
        East,0,
        Chapel,0,
        School,0,
        Motorway,0,
        Old Depot,0,

        """,
    )
    write_streets(chapel_streets + "Slip Road,Lights,Motorway,main,300,20,0,yes\n")
    write_routes("Bus 4: West > East,yes,West > Chapel > School > East\n")
    expect run_command("town --barriers 1 --max-detour 900 --schemes 1") == CommandResult { stdout }
  })
}

test "homes on a main road have detours too, and half of an odd length is rounded down"
    with scenarios {
  stdout = """
    TODAY: 2 shortcuts between the neighborhood's 2 entrances

      From  To    Shortcut  Main road  Saves  Through
      West  East      30 s       95 s   65 s  Elm Street
      East  West      30 s       95 s   65 s  Elm Street

    SCHEMES with at most 1 barrier and no detour over 500 m

      Scheme  Planters  Signs  Shortcuts left  Longest detour  Average detour
      1              1      0               0           401 m           306 m

    SCHEME 1: cures 2 of 2 shortcuts with 1 barrier

      Planter on Elm Street, halfway between West and East

      No path through the neighborhood beats the main road.

      The most extra distance on one trip:
      Block                      Homes  Leaving  Returning
      High Road (West - Lights)     12    249 m      249 m
      High Road (Lights - East)      5    249 m      249 m
      Elm Street (West - East)      10    401 m      401 m

    """
  with_tool(() => {
    write_junctions(high_road_junctions)
    write_streets("""
      High Road,West,Lights,main,300,25,12,no
      High Road,Lights,East,main,100,10,5,no
      Elm Street,West,East,residential,151,30,10,no
      """)
    expect run_command("town --barriers 1 --max-detour 500 --schemes 1") == CommandResult { stdout }
  })
}

test "where nobody lives, a scheme needs no detour at all" with scenarios {
  with_tool(() => {
    write_streets(elm_streets.replace("15,10", "15,0").replace("25,4", "25,0"))
    stdout = run_command("town --barriers 1 --max-detour 0 --schemes 1").stdout
    expect stdout.contains("0            none            none\n")
    expect stdout.ends_with("No path through the neighborhood beats the main road.\n")
  })
}

// A planter between Birch/Orchard and Birch/School would add 890 m to a trip along that block.
test "Linden Park gets no scheme that breaks the limit inside the neighborhood" with scenarios {
  stdout = """
    TODAY: 24 shortcuts between the neighborhood's 6 entrances

      From             To               Shortcut  Main road  Saves  Through
      High/Alder       Mill/Alder           81 s      190 s  109 s  Alder Street
      Mill/Alder       High/Alder           81 s      190 s  109 s  Alder Street
      High/Birch       Mill/Birch           68 s      162 s   94 s  Birch Street
      Mill/Birch       High/Birch           68 s      162 s   94 s  Birch Street
      High/Alder       Mill/Birch           82 s      176 s   94 s  Birch Street
      High/Birch       Mill/Alder           82 s      176 s   94 s  Birch Street
      Mill/Birch       High/Alder           82 s      176 s   94 s  Birch Street
      Mill/Alder       High/Birch           82 s      176 s   94 s  Birch Street
      High/Birch       Station/Orchard      48 s       82 s   34 s  Birch Street, Orchard Way
      Station/Orchard  High/Birch           48 s       82 s   34 s  Orchard Way, Birch Street
      High/Birch       Station/School       61 s       95 s   34 s  Birch Street, Orchard Way
      Station/School   High/Birch           61 s       95 s   34 s  Orchard Way, Birch Street
      High/Alder       Station/Orchard      62 s       96 s   34 s  Birch Street, Orchard Way
      Station/Orchard  High/Alder           62 s       96 s   34 s  Orchard Way, Birch Street
      High/Alder       Station/School       75 s      109 s   34 s  Birch Street, Orchard Way
      Station/School   High/Alder           75 s      109 s   34 s  Orchard Way, Birch Street
      Station/School   Mill/Birch           48 s       67 s   19 s  School Lane, Birch Street
      Mill/Birch       Station/School       48 s       67 s   19 s  Birch Street, School Lane
      Station/Orchard  Mill/Birch           61 s       80 s   19 s  School Lane, Birch Street
      Mill/Birch       Station/Orchard      61 s       80 s   19 s  Birch Street, School Lane
      Station/School   Mill/Alder           62 s       81 s   19 s  School Lane, Birch Street
      Mill/Alder       Station/School       62 s       81 s   19 s  Birch Street, School Lane
      Station/Orchard  Mill/Alder           75 s       94 s   19 s  School Lane, Birch Street
      Mill/Alder       Station/Orchard      75 s       94 s   19 s  Birch Street, School Lane

    SCHEMES with at most 3 barriers and no detour over 600 m

      Scheme  Planters  Signs  Shortcuts left  Longest detour  Average detour
      1              3      0              10           560 m           388 m

    SCHEME 1: cures 14 of 24 shortcuts with 3 barriers

      Planter on Birch Street, halfway between High/Birch and Birch/Orchard
      Planter on Birch Street, halfway between Birch/School and Mill/Birch
      Planter on Orchard Way, halfway between Birch/Orchard and Station/Orchard

      Shortcuts that remain:
      From            To              Shortcut  Main road  Saves  Through
      High/Alder      Mill/Alder          81 s      190 s  109 s  Alder Street
      Mill/Alder      High/Alder          81 s      190 s  109 s  Alder Street
      High/Alder      Mill/Birch          95 s      176 s   81 s  Alder Street (moved from Birch Street)
      High/Birch      Mill/Alder          95 s      176 s   81 s  Alder Street (moved from Birch Street)
      Mill/Birch      High/Alder          95 s      176 s   81 s  Alder Street (moved from Birch Street)
      Mill/Alder      High/Birch          95 s      176 s   81 s  Alder Street (moved from Birch Street)
      High/Birch      Mill/Birch         109 s      162 s   53 s  Alder Street (moved from Birch Street)
      Mill/Birch      High/Birch         109 s      162 s   53 s  Alder Street (moved from Birch Street)
      High/Alder      Station/School     108 s      109 s    1 s  Alder Street, Orchard Way, Birch Street, School Lane (moved from Birch Street, Orchard Way)
      Station/School  High/Alder         108 s      109 s    1 s  School Lane, Birch Street, Orchard Way, Alder Street (moved from Orchard Way, Birch Street)

      Through traffic would move to:
      Alder Street (High/Alder - Alder/Orchard)
      Alder Street (Alder/Orchard - Alder/School)
      Alder Street (Alder/School - Mill/Alder)
      Birch Street (Birch/Orchard - Birch/School)
      Orchard Way (Alder/Orchard - Birch/Orchard)
      School Lane (Birch/School - Station/School)

      The most extra distance on one trip:
      Block                                           Homes  Leaving  Returning
      Alder Street (High/Alder - Alder/Orchard)          18    310 m      310 m
      Alder Street (Alder/Orchard - Alder/School)        22    310 m      310 m
      Alder Street (Alder/School - Mill/Alder)           16     10 m      350 m
      Birch Street (High/Birch - Birch/Orchard)          20    520 m      520 m
      Birch Street (Birch/Orchard - Birch/School)        24    410 m      370 m
      Birch Street (Birch/School - Mill/Birch)           14    560 m      560 m
      Orchard Way (Alder/Orchard - Birch/Orchard)        26    370 m      370 m
      Orchard Way (Birch/Orchard - Station/Orchard)      28    540 m      540 m
      School Lane (Alder/School - Birch/School)           6    410 m      310 m
      School Lane (Birch/School - Station/School)        21    410 m      370 m
      Linden Crescent (Alder/Orchard - Alder/School)     32    310 m      310 m
      Clinic Close (Birch/School - Clinic)                8    410 m      370 m

    """
  with_tool(() => {
    write_linden_park()
    expect run_command("town --barriers 3 --max-detour 600 --schemes 1") == CommandResult { stdout }
  })
}
