// Bus and emergency routes, and the shortcuts that they keep open.
import server/scenarios { CommandResult, run_command }
import ../main { two_barriers, with_tool, write_routes }
import ./towns { write_buses }

test "a bus keeps its direction open, and the report says why that shortcut remains"
    with scenarios {
  with_tool(() => {
    write_routes("Bus 4,yes,West > Green > East\n")
    stdout = run_command(two_barriers).stdout
    expect stdout.contains("SCHEME 1: cures 1 of 2 shortcuts with 1 barrier\n")
    expect stdout.contains("so that traffic only runs from West to Green\n")
      and not stdout.contains("Planter on")
    expect stdout.contains(
      "  West  East      40 s      100 s   60 s  Elm Street (kept open for Bus 4)\n"
    )
  })
}

test "quoted cells within one line are read, even quoted ditto marks" with scenarios {
  stdout = """
    TODAY: 2 shortcuts between the neighborhood's 2 entrances

      From  To  Shortcut  Main road  Saves  Through
      A     B       40 s      100 s   60 s  Elm (kept open for Bus 3)
      B     A       40 s      100 s   60 s  Elm (kept open for Bus 3)

    NO SCHEME was found that leaves fewer shortcuts with at most 1 barrier and no detour over 1000 m

    """
  with_tool(() => {
    write_buses(`"hourly, until 11"`, `""""`)
    expect run_command("town --barriers 1 --max-detour 1000 --schemes 1")
      == CommandResult { stdout }
  })
}
