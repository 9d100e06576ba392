// Traffic that moves to another street, and the blocks that "would move to" names.
import server/scenarios { CommandResult, run_command }
import ../main { elm_streets, one_barrier, with_tool, write_junctions, write_routes, write_streets }
import ./towns { write_linden_park }

test "traffic that moves to the next street isn't counted as cured" with scenarios {
  with_tool(() => {
    write_streets(elm_streets + "\nOak Street,East,West,residential,300,50,6,yes")
    write_routes("Ambulance,yes,East > West\n")
    stdout = run_command("town --barriers 1 --max-detour 900 --schemes 9").stdout
    expect stdout.contains("cures 1 of 2 shortcuts") and not stdout.contains("cures 2")
    expect stdout.contains(
      "50 s      100 s   50 s  Oak Street (moved from Elm Street) (kept open for Ambulance)\n"
    )
    expect stdout.contains("Through traffic would move to:\n  Oak Street (East - West)\n")
  })
}

test "a street that takes more trips is named, though it has shortcuts today" with scenarios {
  moved_to = """
      Through traffic would move to:
      Alder Street (High/Alder - Alder/Orchard)
      Alder Street (Alder/Orchard - Alder/School)
      Alder Street (Alder/School - Mill/Alder)

    """
  with_tool(() => {
    write_linden_park()
    expect run_command(one_barrier).stdout.contains("\n\n{moved_to}\n")
  })
}

test "a block that takes two trips is named, though it loses four" with scenarios {
  stdout = """
    TODAY: 10 shortcuts between the neighborhood's 4 entrances

      From  To    Shortcut  Main road  Saves  Through
      West  Dock      33 s      232 s  199 s  Birch, Cedar
      Dock  West      33 s      232 s  199 s  Cedar, Birch
      West  Quay      65 s      192 s  127 s  Birch
      Quay  West      65 s      192 s  127 s  Birch
      West  East      70 s      180 s  110 s  Alder (kept open for Bus 4)
      East  West      70 s      180 s  110 s  Alder (kept open for Bus 4)
      Quay  Dock      38 s       40 s    2 s  Birch, Cedar
      Dock  Quay      38 s       40 s    2 s  Cedar, Birch
      East  Dock      50 s       52 s    2 s  Birch, Cedar
      Dock  East      50 s       52 s    2 s  Cedar, Birch

    SCHEMES with at most 1 barrier and no detour over 1500 m

      Scheme  Planters  Signs  Shortcuts left  Longest detour  Average detour
      1              1      0               6           330 m           155 m

    SCHEME 1: cures 4 of 10 shortcuts with 1 barrier

      Planter on Birch, halfway between Green and Quay

      Shortcuts that remain:
      From  To    Shortcut  Main road  Saves  Through
      West  Dock      33 s      232 s  199 s  Birch, Cedar
      Dock  West      33 s      232 s  199 s  Cedar, Birch
      West  Quay      73 s      192 s  119 s  Birch, Cedar (moved from Birch)
      Quay  West      73 s      192 s  119 s  Cedar, Birch (moved from Birch)
      West  East      70 s      180 s  110 s  Alder (kept open for Bus 4)
      East  West      70 s      180 s  110 s  Alder (kept open for Bus 4)

      Through traffic would move to:
      Cedar (Green - Dock)

      The most extra distance on one trip:
      Block                 Homes  Leaving  Returning
      Alder (West - East)      20    110 m      110 m
      Birch (West - Green)     15    110 m      110 m
      Birch (Green - Quay)     10    330 m      330 m
      Cedar (Green - Dock)      4    110 m      110 m

    """
  with_tool(() => {
    write_junctions("West,0\nEast,0\nQuay,0\nDock,0\nGreen,0\n")
    write_streets("""
      High,West,East,main,700,180,0,no
      Mill,East,Quay,main,100,12,0,no
      Mill,Quay,Dock,main,300,40,0,no
      Alder,West,East,residential,400,70,20,no
      Birch,West,Green,residential,200,30,15,no
      Birch,Green,Quay,residential,220,35,10,no
      Cedar,Green,Dock,residential,30,3,4,no
      """)
    write_routes("Bus 4,no,West > East via Alder\n")
    expect run_command(one_barrier) == CommandResult { stdout }
  })
}

test "a block is named when only minor shortcuts move to it" with scenarios {
  stdout = """
    TODAY: 2 shortcuts saving at least 20 s between the neighborhood's 2 entrances

      From  To  Shortcut  Main road  Saves  Through
      A     B       40 s      100 s   60 s  Elm
      B     A       40 s      100 s   60 s  Elm

    SCHEMES with at most 1 barrier and no detour over 1000 m

      Scheme  Planters  Signs  Shortcuts left  Longest detour  Average detour
      1              1      0               0           300 m           200 m

    SCHEME 1: cures 0 of 2 shortcuts with 1 barrier

      Planter on Elm, halfway between A and B

      Only shortcuts that save less than 20 s remain.

      Through traffic would move to:
      Oak (A - B)

      The most extra distance on one trip:
      Block        Homes  Leaving  Returning
      Elm (A - B)     10    300 m      300 m
      Oak (A - B)     10    100 m      100 m

    """
  with_tool(() => {
    write_junctions("A,0\nB,0\n")
    write_streets("""
      High,A,B,main,500,100,0,no
      Elm,A,B,residential,200,40,10,no
      Oak,A,B,residential,300,81,10,no
      """)
    expect run_command("town --barriers 1 --max-detour 1000 --schemes 1 --min-saving 20")
      == CommandResult { stdout }
  })
}

test "a block isn't named for a trip that uses it today, and only becomes minor" with scenarios {
  stdout = """
    TODAY: 4 shortcuts saving at least 20 s between the neighborhood's 3 entrances

      From  To  Shortcut  Main road  Saves  Through
      A     C       85 s      150 s   65 s  Elm, Pine
      C     A       85 s      150 s   65 s  Pine, Elm
      A     B       40 s      100 s   60 s  Elm
      B     A       40 s      100 s   60 s  Elm

    SCHEMES with at most 1 barrier and no detour over 1000 m

      Scheme  Planters  Signs  Shortcuts left  Longest detour  Average detour
      1              1      0               0           500 m           412 m

    SCHEME 1: cures 2 of 4 shortcuts with 1 barrier

      Planter on Elm, halfway between A and B

      Only shortcuts that save less than 20 s remain.

      The most extra distance on one trip:
      Block         Homes  Leaving  Returning
      Elm (A - B)      10    500 m      500 m
      Pine (B - C)      8    300 m      300 m

    """
  with_tool(() => {
    write_junctions("A,0\nB,0\nC,0\n")
    write_streets("""
      High,A,B,main,500,100,0,no
      Mill,B,C,main,300,50,0,no
      Elm,A,B,residential,200,40,10,no
      Pine,B,C,residential,250,45,8,no
      """)
    expect run_command("town --barriers 1 --max-detour 1000 --schemes 1 --min-saving 20")
      == CommandResult { stdout }
  })
}
