// --max-gain, the most through traffic that a block may gain.
import server/scenarios { CommandResult, run_command }
import ../main { one_barrier, with_tool, write_counts, write_junctions, write_streets }
import ./towns { two_lights_junctions, two_lights_streets, two_lights_today, write_two_lights }

test "a block's gain may equal the limit" with scenarios {
  schemes = """

    SCHEMES with at most 1 barrier, no detour over 1500 m and no block gaining over 120 vehicles

      Scheme  Planters  Signs  Shortcuts left  Vehicles left  Largest gain  Longest detour  Average detour
      1              1      0               2            120           120           400 m           220 m

    SCHEME 1: cures 2 of 4 shortcuts with 1 barrier

      Planter on Elm Street, halfway between West and Middle

      Shortcuts that remain:
      From  To    Shortcut  Main road  Saves  Vehicles  Through
      West  East     180 s      200 s   20 s        80  Oak Street (moved from Elm Street)
      East  West     180 s      200 s   20 s        40  Oak Street (moved from Elm Street)

      Through traffic, in vehicles a day:
      Block                       Today  After  Change
      Elm Street (West - Middle)    920      0    -920
      Oak Street (West - East)        0    120    +120

      The most extra distance on one trip:
      Block                       Homes  Leaving  Returning
      Elm Street (West - Middle)     20    400 m      400 m
      Oak Street (West - East)       30    100 m      100 m

    """
  with_tool(() => {
    write_two_lights()
    expect run_command("{one_barrier} --max-gain 120")
      == CommandResult { stdout: two_lights_today + schemes }
  })
}

test "a tighter gain limit gets a scheme that moves less traffic" with scenarios {
  schemes = """

    SCHEMES with at most 1 barrier, no detour over 1500 m and no block gaining over 119 vehicles

      Scheme  Planters  Signs  Shortcuts left  Vehicles left  Largest gain  Longest detour  Average detour
      1              0      1               3            420            80           700 m           340 m

    SCHEME 1: cures 1 of 4 shortcuts with 1 barrier

      One-way sign on Elm Street, so that traffic only runs from Middle to West

      Shortcuts that remain:
      From    To    Shortcut  Main road  Saves  Vehicles  Through
      Middle  West      30 s      100 s   70 s       300  Elm Street
      West    East     180 s      200 s   20 s        80  Oak Street (moved from Elm Street)
      East    West     130 s      200 s   70 s        40  Elm Street

      Through traffic, in vehicles a day:
      Block                       Today  After  Change
      Elm Street (West - Middle)    920    340    -580
      Oak Street (West - East)        0     80     +80

      The most extra distance on one trip:
      Block                       Homes  Leaving  Returning
      Elm Street (West - Middle)     20    700 m      700 m
      Oak Street (West - East)       30    100 m      100 m

    """
  with_tool(() => {
    write_two_lights()
    expect run_command("{one_barrier} --max-gain 119")
      == CommandResult { stdout: two_lights_today + schemes }
  })
}

test "says so when the gain limit allows no scheme" with scenarios {
  (limit, words) = each((39, "39 vehicles"), (1, "1 vehicle"))
  verdict = "NO SCHEME was found that leaves less through traffic with at most 1 barrier, no detour over 1500 m and no block gaining over {words}"
  with_tool(() => {
    write_two_lights()
    expect run_command("{one_barrier} --max-gain {limit}")
      == CommandResult { stdout: "{two_lights_today}\n{verdict}\n" }
  })
}

// Either planter alone would leave as many vehicles, and the one on Elm Street would move them.
test "a scheme is judged whole, and a shortcut with no vehicles gets no barrier" with scenarios {
  stdout = """
    TODAY: 8 shortcuts between the neighborhood's 4 entrances, taken by 401 vehicles a day

      From    To      Shortcut  Main road  Saves  Vehicles  Through
      West    Middle      30 s      100 s   70 s       400  Elm Street
      Middle  West        30 s      100 s   70 s         1  Elm Street
      West    East       100 s      200 s  100 s         0  Elm Street, Ash Lane
      East    West       100 s      200 s  100 s         0  Ash Lane, Elm Street
      Middle  East        70 s      100 s   30 s         0  Ash Lane
      East    Middle      70 s      100 s   30 s         0  Ash Lane
      Lights  East        90 s      120 s   30 s         0  Ash Lane
      East    Lights      90 s      120 s   30 s         0  Ash Lane

    SCHEMES with at most 3 barriers, no detour over 1500 m and no block gaining over 0 vehicles

      Scheme  Planters  Signs  Shortcuts left  Vehicles left  Largest gain  Longest detour  Average detour
      1              2      0               6              0          none           400 m           324 m

    SCHEME 1: cures 2 of 8 shortcuts with 2 barriers

      Planter on Elm Street, halfway between West and Middle
      Planter on Oak Street, halfway between West and Middle

      Shortcuts that remain:
      From    To      Shortcut  Main road  Saves  Vehicles  Through
      Middle  East        70 s      100 s   30 s         0  Ash Lane
      East    Middle      70 s      100 s   30 s         0  Ash Lane
      Lights  East        90 s      120 s   30 s         0  Ash Lane
      East    Lights      90 s      120 s   30 s         0  Ash Lane
      West    East       170 s      200 s   30 s         0  Ash Lane (moved from Elm Street, Ash Lane)
      East    West       170 s      200 s   30 s         0  Ash Lane (moved from Ash Lane, Elm Street)

      Through traffic, in vehicles a day:
      Block                       Today  After  Change
      Elm Street (West - Middle)    401      0    -401

      The most extra distance on one trip:
      Block                       Homes  Leaving  Returning
      Elm Street (West - Middle)     20    400 m      400 m
      Oak Street (West - Middle)     15    400 m      400 m
      Ash Lane (Middle - East)       12    100 m      100 m

    """
  rows = """
    Oak Street,West,Middle,residential,350,40,15,no
    Ash Lane,Middle,East,residential,380,70,12,no
    Yard Close,Lights,Yard,residential,50,10,0,no

    """
  with_tool(() => {
    write_junctions(two_lights_junctions + "Yard,0\n")
    write_streets(two_lights_streets + rows)
    write_counts("West,Lights,5000\nWest,Middle,400\nMiddle,West,1\nMiddle,East,0\n")
    expect run_command("town --barriers 3 --max-detour 1500 --schemes 1 --max-gain 0")
      == CommandResult { stdout }
  })
}
