// Barriers on streets that are one-way today.
import server/scenarios { CommandResult, run_command }
import ../main {
  two_barriers, with_tool, write_counts, write_junctions, write_routes, write_streets,
}
import ../samples { high_road, high_road_junctions }

test "a planter on a divided road says which side, and that its halves become two-way"
    with scenarios {
  with_tool(() => {
    write_streets(
      high_road + """
        Elm Street,West,East,residential,260,40,10,yes
        Elm Street,East,West,residential,260,40,10,yes
        """
    )
    write_routes("Bus,yes,East > West\n")
    stdout = run_command(two_barriers).stdout
    side = "on the block that's one-way from West to East today"
    expect stdout.contains("between West and East, {side}. Make both halves two-way\n")
    expect stdout.contains("so that traffic only runs from East to West, {side}\n")
  })
}

test "only the side of a divided road that the bus doesn't drive is closed" with scenarios {
  stdout = """
    TODAY: 2 shortcuts between the neighborhood's 2 entrances

      From  To    Shortcut  Main road  Saves  Through
      West  East      40 s      100 s   60 s  Elm Street
      East  West      40 s      100 s   60 s  Elm Street (kept open for Bus 4)

    SCHEMES with at most 1 barrier and no detour over 500 m

      Scheme  Planters  Signs  Shortcuts left  Longest detour  Average detour
      1              1      0               1           400 m           285 m

    SCHEME 1: cures 1 of 2 shortcuts with 1 barrier

      Planter on Elm Street, halfway between West and East, on the block that's one-way from West to East today. Make both halves two-way

      Shortcuts that remain:
      From  To    Shortcut  Main road  Saves  Through
      East  West      40 s      100 s   60 s  Elm Street (kept open for Bus 4)

      The most extra distance on one trip:
      Block                     Homes  Leaving  Returning
      Elm Street (West - East)     10    400 m      400 m
      Elm Street (East - West)      8    140 m      140 m

    """
  with_tool(() => {
    write_junctions(high_road_junctions)
    write_streets(
      high_road + """
        Elm Street,West,East,residential,260,40,10,yes
        Elm Street,East,West,residential,260,40,8,yes
        """
    )
    write_routes("Bus 4,yes,East > West via Elm Street\n")
    expect run_command("town --barriers 1 --max-detour 500 --schemes 1") == CommandResult { stdout }
  })
}

test "a one-way street of two blocks is turned around whole" with scenarios {
  stdout = """
    TODAY: 1 shortcut between the neighborhood's 2 entrances, taken by 900 vehicles a day

      From  To  Shortcut  Main road  Saves  Vehicles  Through
      A     B       40 s      100 s   60 s       900  Elm

    SCHEMES with at most 10 barriers and no detour over 1000 m

      Scheme  Planters  Signs  Shortcuts left  Vehicles left  Largest gain  Longest detour  Average detour
      1              0      2               1             50          none           700 m           700 m

    SCHEME 1: cures 1 of 1 shortcut, and opens 1, with 2 barriers

      One-way sign on Elm, so that traffic only runs from X to A, on the block that's one-way from A to X today
      One-way sign on Elm, so that traffic only runs from B to X, on the block that's one-way from X to B today

      Shortcuts that remain:
      From  To  Shortcut  Main road  Saves  Vehicles  Through
      B     A       40 s      100 s   60 s        50  Elm (new)

      Through traffic, in vehicles a day:
      Block        Today  After  Change
      Elm (A - X)    900     50    -850
      Elm (X - B)    900     50    -850

      The most extra distance on one trip:
      Block        Homes  Leaving  Returning
      Elm (A - X)     10    700 m      700 m
      Elm (X - B)     10    700 m      700 m

    """
  with_tool(() => {
    write_counts("A,B,900\nB,A,50\n")
    write_junctions("A,0\nB,0\nX,0\n")
    write_streets("""
      High,A,B,main,500,100,0,no
      Elm,A,X,residential,100,20,10,yes
      Elm,X,B,residential,100,20,10,yes
      """)
    expect run_command("town --barriers 10 --max-detour 1000 --schemes 1")
      == CommandResult { stdout }
  })
}

test "a one-way street of three blocks, with a side road, is turned around for three barriers"
    with scenarios {
  stdout = """
    TODAY: 1 shortcut between the neighborhood's 2 entrances, taken by 400 vehicles a day

      From  To  Shortcut  Main road  Saves  Vehicles  Through
      A     B       45 s      100 s   55 s       400  Elm

    SCHEMES with at most 3 barriers and no detour over 1000 m

      Scheme  Planters  Signs  Shortcuts left  Vehicles left  Largest gain  Longest detour  Average detour
      1              0      3               1             30          none           800 m           773 m

    SCHEME 1: cures 1 of 1 shortcut, and opens 1, with 3 barriers

      One-way sign on Elm, so that traffic only runs from X to A, on the block that's one-way from A to X today
      One-way sign on Elm, so that traffic only runs from Y to X, on the block that's one-way from X to Y today
      One-way sign on Elm, so that traffic only runs from B to Y, on the block that's one-way from Y to B today

      Shortcuts that remain:
      From  To  Shortcut  Main road  Saves  Vehicles  Through
      B     A       45 s      100 s   55 s        30  Elm (new)

      Through traffic, in vehicles a day:
      Block        Today  After  Change
      Elm (A - X)    400     30    -370
      Elm (X - Y)    400     30    -370
      Elm (Y - B)    400     30    -370

      The most extra distance on one trip:
      Block                Homes  Leaving  Returning
      Elm (A - X)             10    800 m      800 m
      Elm (X - Y)              6    800 m      800 m
      Elm (Y - B)             12    800 m      800 m
      Yew Close (X - End)      5    640 m      600 m

    """
  with_tool(() => {
    write_counts("A,B,400\nB,A,30\n")
    write_junctions("A,0\nB,0\nX,0\nY,0\nEnd,0\n")
    write_streets("""
      High,A,B,main,500,100,0,no
      Elm,A,X,residential,100,15,10,yes
      Elm,X,Y,residential,80,12,6,yes
      Elm,Y,B,residential,120,18,12,yes
      Yew Close,X,End,residential,60,10,5,no
      """)
    expect run_command("town --barriers 3 --max-detour 1000 --schemes 1")
      == CommandResult { stdout }
  })
}

test "a one-way run that changes its name is turned around, and opens a minor trip" with scenarios {
  stdout = """
    TODAY: 1 shortcut saving at least 20 s between the neighborhood's 2 entrances, taken by 500 vehicles a day

      From  To    Shortcut  Main road  Saves  Vehicles  Through
      West  East      40 s      100 s   60 s       500  Elm Street, Elm Parade

    SCHEMES with at most 2 barriers and no detour over 1500 m

      Scheme  Planters  Signs  Shortcuts left  Vehicles left  Largest gain  Longest detour  Average detour
      1              0      2               1             40          none           660 m           574 m

    SCHEME 1: cures 1 of 1 shortcut, and opens 1, with 2 barriers

      One-way sign on Elm Street, so that traffic only runs from Green to West, on the block that's one-way from West to Green today
      One-way sign on Elm Parade, so that traffic only runs from East to Green, on the block that's one-way from Green to East today

      Shortcuts that remain:
      From  To    Shortcut  Main road  Saves  Vehicles  Through
      East  West      40 s      100 s   60 s        40  Elm Parade, Elm Street (new)

      Through traffic, in vehicles a day:
      Block                      Today  After  Change
      Elm Street (West - Green)    500     40    -460
      Elm Parade (Green - East)    500     40    -460
      Yew Lane (East - West)        40      0     -40

      The most extra distance on one trip:
      Block                      Homes  Leaving  Returning
      Elm Street (West - Green)     10    660 m      660 m
      Elm Parade (Green - East)      4    660 m      660 m
      Yew Lane (East - West)         7    460 m      340 m

    """
  with_tool(() => {
    write_streets(
      high_road + """
        Elm Street,West,Green,residential,100,15,10,yes
        Elm Parade,Green,East,residential,160,25,4,yes
        Yew Lane,East,West,residential,320,95,7,yes
        """
    )
    write_counts("West,East,500\nEast,West,40\n")
    expect run_command("town --barriers 2 --max-detour 1500 --schemes 1 --min-saving 20")
      == CommandResult { stdout }
  })
}
