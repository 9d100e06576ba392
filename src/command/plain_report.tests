// The report without counts or a minimum saving: a scheme, no scheme, and nothing to cure.
import server/scenarios { CommandResult, run_command }
import ../main { elm_junctions, two_barriers, with_tool, write_junctions, write_streets }

const elm_today = """
  TODAY: 2 shortcuts between the neighborhood's 2 entrances

    From  To    Shortcut  Main road  Saves  Through
    West  East      40 s      100 s   60 s  Elm Street
    East  West      40 s      100 s   60 s  Elm Street

  """

// A planter on the other block would send one home 560 m out of its way.
test "proposes a scheme, with each block's detour" with scenarios {
  schemes = """

    SCHEMES with at most 1 barrier and no detour over 500 m

      Scheme  Planters  Signs  Shortcuts left  Longest detour  Average detour
      1              1      0               0           500 m           386 m

    SCHEME 1: cures 2 of 2 shortcuts with 1 barrier

      Planter on Elm Street, halfway between Green and East

      No path through the neighborhood beats the main road.

      The most extra distance on one trip:
      Block                      Homes  Leaving  Returning
      Elm Street (West - Green)     10    340 m      340 m
      Elm Street (Green - East)      4    500 m      500 m

    """
  with_tool(() => {
    expect run_command("town --barriers 1 --max-detour 500 --schemes 1")
      == CommandResult { stdout: elm_today + schemes }
  })
}

test "it proposes three schemes unless it's asked for another number" with scenarios {
  (option, count) = each(("", 3), (" --schemes 2", 2), (" --schemes 4", 4))
  with_tool(() => {
    expect run_command("{two_barriers}{option}").stdout.count("\nSCHEME ") == count
  })
}

test "says so when the limits allow no cure" with scenarios {
  with_tool(() => {
    verdict = "NO SCHEME was found that leaves fewer shortcuts with at most 1 barrier and no detour over 499 m"
    expect run_command("town --barriers 1 --max-detour 499")
      == CommandResult { stdout: "{elm_today}\n{verdict}\n" }
  })
}

test "says so when there's nothing to cure" with scenarios {
  with_tool(() => {
    write_junctions(elm_junctions.replace("Lights,60", "Lights,0"))
    stdout = "TODAY: no path between the neighborhood's 2 entrances beats the main road\n"
    expect run_command(two_barriers) == CommandResult { stdout }
  })
}

test "the largest numbers don't overflow" with scenarios {
  most = "4294967295"
  with_tool(() => {
    write_junctions(elm_junctions.replace("60", most))
    write_streets("""
      High Road,West,Lights,main,1,{most},{most},no
      High Road,Lights,East,main,1,{most},{most},no
      Elm Street,West,East,residential,{most},{most},{most},no
      """)
    stdout = run_command("town --barriers {most} --max-detour {most} --schemes {most}").stdout
    expect stdout.contains("SCHEME 1: cures 2 of 2 shortcuts with 1 barrier\n")
  })
}
