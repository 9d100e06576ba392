// Bus and emergency routes, and the shortcuts that they keep open.
import server/scenarios { CommandResult, run_command }
import ../main {
  two_barriers, with_tool, write_counts, write_junctions, write_routes, write_streets,
}
import ../samples { high_road, high_road_junctions }
import ./towns { write_buses }

test "a bus keeps its direction open, and the report says why that shortcut remains"
    with scenarios {
  with_tool(() => {
    write_routes("Bus 4,yes,West > Green > East\n")
    stdout = run_command(two_barriers).stdout
    expect stdout.contains("SCHEME 1: cures 1 of 2 shortcuts with 1 barrier\n")
    expect stdout.contains("so that traffic only runs from West to Green\n")
      and not stdout.contains("Planter on")
    expect stdout.contains(
      "  West  East      40 s      100 s   60 s  Elm Street (kept open for Bus 4)\n"
    )
  })
}

test "with barriers to spare, a scheme leaves just the vehicles that follow the bus"
    with scenarios {
  stdout = """
    TODAY: 2 shortcuts between the neighborhood's 2 entrances, taken by 950 vehicles a day

      From  To    Shortcut  Main road  Saves  Vehicles  Through
      West  East      40 s      100 s   60 s       900  Elm Street
      East  West      40 s      100 s   60 s        50  Elm Street (kept open for Bus 4)

    SCHEMES with at most 9 barriers and no detour over 1000 m

      Scheme  Planters  Signs  Shortcuts left  Vehicles left  Largest gain  Longest detour  Average detour
      1              1      1               1             50          none           660 m           563 m

    SCHEME 1: cures 1 of 2 shortcuts with 2 barriers

      One-way sign on Elm Street, so that traffic only runs from East to West
      Planter on Oak Street, halfway between West and East

      Shortcuts that remain:
      From  To    Shortcut  Main road  Saves  Vehicles  Through
      East  West      40 s      100 s   60 s        50  Elm Street (kept open for Bus 4)

      Through traffic, in vehicles a day:
      Block                     Today  After  Change
      Elm Street (West - East)    950     50    -900

      The most extra distance on one trip:
      Block                     Homes  Leaving  Returning
      Elm Street (West - East)     10    660 m      660 m
      Oak Street (West - East)      6    400 m      400 m

    """
  with_tool(() => {
    write_junctions(high_road_junctions)
    write_streets(
      high_road + """
        Elm Street,West,East,residential,260,40,10,no
        Oak Street,West,East,residential,300,55,6,no
        """
    )
    write_routes("Bus 4,yes,East > West via Elm Street\n")
    write_counts("West,East,900\nEast,West,50\n")
    expect run_command("town --barriers 9 --max-detour 1000 --schemes 1")
      == CommandResult { stdout }
  })
}

test "quoted cells within one line are read, even quoted ditto marks" with scenarios {
  stdout = """
    TODAY: 2 shortcuts between the neighborhood's 2 entrances

      From  To  Shortcut  Main road  Saves  Through
      A     B       40 s      100 s   60 s  Elm (kept open for Bus 3)
      B     A       40 s      100 s   60 s  Elm (kept open for Bus 3)

    NO SCHEME was found that leaves fewer shortcuts with at most 1 barrier and no detour over 1000 m

    """
  with_tool(() => {
    write_buses(`"hourly, until 11"`, `""""`)
    expect run_command("town --barriers 1 --max-detour 1000 --schemes 1")
      == CommandResult { stdout }
  })
}
