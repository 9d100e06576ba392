// --min-saving, and what minor shortcuts do and don't count for.
import server/scenarios { CommandResult, run_command }
import ../main {
  elm_streets, one_barrier, with_tool, write_counts, write_junctions, write_routes, write_streets,
}
import ../samples { high_road, high_road_junctions }
import ./towns { write_market }

const market_counts = """
  High/Ash,Station/Ash,120
  West/Elm,South/Elm,400
  South/Elm,West/Elm,350

  """

const fork_junctions = """
  High/Ash,0
  Market Cross,60
  Station/Ash,0
  Station/Yew,0
  Ash/Yew,0

  """

const fork_streets = """
  High Road,High/Ash,Market Cross,main,200,15,0,no
  Station Road,Market Cross,Station/Yew,main,130,10,0,no
  Station Road,Station/Yew,Station/Ash,main,130,10,0,no
  Ash Street,High/Ash,Ash/Yew,residential,160,25,14,no
  Ash Street,Ash/Yew,Station/Ash,residential,220,45,18,no
  Yew Lane,Ash/Yew,Station/Yew,residential,200,52,10,no

  """

// Ash Street saves 25 s, and Yew Lane, which forks from it, saves 8 s.
fn write_fork() {
  write_junctions(fork_junctions)
  write_streets(fork_streets)
  write_routes("Ambulance,no,Station/Ash > Ash/Yew via Ash Street\n")
}

// Oak Street saves 10 s, where Elm Street saves 60 s.
const with_slow_oak = elm_streets + "\nOak Street,West,East,residential,300,90,6,no"

test "the only planter doesn't go to a lane that saves 5 seconds" with scenarios {
  stdout = """
    TODAY: 4 shortcuts saving at least 20 s between the neighborhood's 7 entrances

      From         To           Shortcut  Main road  Saves  Through
      High/Ash     Station/Ash      30 s       90 s   60 s  Ash Street
      Station/Ash  High/Ash         30 s       90 s   60 s  Ash Street
      West/Elm     South/Elm        70 s      100 s   30 s  Elm Street
      South/Elm    West/Elm         70 s      100 s   30 s  Elm Street

    SCHEMES with at most 1 barrier and no detour over 900 m

      Scheme  Planters  Signs  Shortcuts left  Longest detour  Average detour
      1              1      0               2           400 m           118 m

    SCHEME 1: cures 2 of 4 shortcuts with 1 barrier

      Planter on Ash Street, halfway between High/Ash and Station/Ash

      Shortcuts that remain:
      From       To         Shortcut  Main road  Saves  Through
      West/Elm   South/Elm      70 s      100 s   30 s  Elm Street
      South/Elm  West/Elm       70 s      100 s   30 s  Elm Street

      The most extra distance on one trip:
      Block                                Homes  Leaving  Returning
      Ash Street (High/Ash - Station/Ash)     20    400 m      400 m
      Elm Street (West/Elm - South/Elm)       30     none       none
      Yew Lane (Mill/Yew - Quay/Yew)          12     none       none
      Dock Close (Quay/Dock - Dock End)        6     none       none

    """
  with_tool(() => {
    write_market()
    expect run_command("town --barriers 1 --max-detour 900 --schemes 1 --min-saving 20")
      == CommandResult { stdout }
  })
}

test "a shortcut that saves exactly the minimum is listed" with scenarios {
  stdout = """
    TODAY: 8 shortcuts saving at least 5 s between the neighborhood's 7 entrances

      From         To           Shortcut  Main road  Saves  Through
      High/Ash     Station/Ash      30 s       90 s   60 s  Ash Street
      Station/Ash  High/Ash         30 s       90 s   60 s  Ash Street
      West/Elm     South/Elm        70 s      100 s   30 s  Elm Street
      South/Elm    West/Elm         70 s      100 s   30 s  Elm Street
      Mill/Yew     Quay/Yew         35 s       40 s    5 s  Yew Lane
      Quay/Yew     Mill/Yew         35 s       40 s    5 s  Yew Lane
      Mill/Yew     Quay/Dock        45 s       50 s    5 s  Yew Lane
      Quay/Dock    Mill/Yew         45 s       50 s    5 s  Yew Lane

    SCHEMES with at most 1 barrier and no detour over 900 m

      Scheme  Planters  Signs  Shortcuts left  Longest detour  Average detour
      1              1      0               4           360 m            74 m

    SCHEME 1: cures 4 of 8 shortcuts with 1 barrier

      Planter on Yew Lane, halfway between Mill/Yew and Quay/Yew

      Shortcuts that remain:
      From         To           Shortcut  Main road  Saves  Through
      High/Ash     Station/Ash      30 s       90 s   60 s  Ash Street
      Station/Ash  High/Ash         30 s       90 s   60 s  Ash Street
      West/Elm     South/Elm        70 s      100 s   30 s  Elm Street
      South/Elm    West/Elm         70 s      100 s   30 s  Elm Street

      The most extra distance on one trip:
      Block                                Homes  Leaving  Returning
      Ash Street (High/Ash - Station/Ash)     20     none       none
      Elm Street (West/Elm - South/Elm)       30     none       none
      Yew Lane (Mill/Yew - Quay/Yew)          12    360 m      360 m
      Dock Close (Quay/Dock - Dock End)        6    110 m      110 m

    """
  with_tool(() => {
    write_market()
    expect run_command("town --barriers 1 --max-detour 900 --schemes 1 --min-saving 5")
      == CommandResult { stdout }
  })
}

test "if every shortcut is minor, one line says so" with scenarios {
  stdout = "TODAY: 0 shortcuts saving at least 61 s between the neighborhood's 7 entrances\n"
  with_tool(() => {
    write_market()
    write_counts(market_counts)
    expect run_command("town --barriers 2 --max-detour 900 --schemes 1 --min-saving 61")
      == CommandResult { stdout }
  })
}

test "with nothing to cure, a minimum saving doesn't change the report" with scenarios {
  stdout = "TODAY: no path between the neighborhood's 3 entrances beats the main road\n"
  with_tool(() => {
    write_fork()
    write_junctions(fork_junctions.replace("Cross,60", "Cross,0"))
    expect run_command("town --barriers 1 --max-detour 900 --schemes 1 --min-saving 20")
      == CommandResult { stdout }
  })
}

test "a minor shortcut that a scheme ends isn't among its cures" with scenarios {
  stdout = """
    TODAY: 2 shortcuts saving at least 20 s between the neighborhood's 3 entrances

      From         To           Shortcut  Main road  Saves  Through
      High/Ash     Station/Ash      70 s       95 s   25 s  Ash Street
      Station/Ash  High/Ash         70 s       95 s   25 s  Ash Street

    SCHEMES with at most 1 barrier and no detour over 900 m

      Scheme  Planters  Signs  Shortcuts left  Longest detour  Average detour
      1              1      0               0           530 m           424 m

    SCHEME 1: cures 2 of 2 shortcuts with 1 barrier

      Planter on Ash Street, halfway between High/Ash and Ash/Yew

      No path through the neighborhood beats the main road.

      The most extra distance on one trip:
      Block                               Homes  Leaving  Returning
      Ash Street (High/Ash - Ash/Yew)        14    530 m      530 m
      Ash Street (Ash/Yew - Station/Ash)     18    370 m      370 m
      Yew Lane (Ash/Yew - Station/Yew)       10    370 m      370 m

    """
  with_tool(() => {
    write_fork()
    expect run_command("town --barriers 1 --max-detour 900 --schemes 1 --min-saving 20")
      == CommandResult { stdout }
  })
}

test "a shortcut that only becomes minor isn't called cured" with scenarios {
  with_tool(() => {
    write_streets(with_slow_oak)
    stdout = run_command("{one_barrier} --min-saving 20").stdout
    expect stdout.contains("SCHEME 1: cures 0 of 2 shortcuts with 1 barrier\n")
    expect stdout.contains("\n\n  Only shortcuts that save less than 20 s remain.\n\n")
    expect not stdout.contains("No path")
    expect stdout.contains("  Through traffic would move to:\n  Oak Street (West - East)\n\n")
  })
}

test "with counts and a gain limit, minor shortcuts aren't listed either" with scenarios {
  stdout = """
    TODAY: 4 shortcuts saving at least 20 s between the neighborhood's 7 entrances, taken by 870 vehicles a day

      From         To           Shortcut  Main road  Saves  Vehicles  Through
      West/Elm     South/Elm        70 s      100 s   30 s       400  Elm Street
      South/Elm    West/Elm         70 s      100 s   30 s       350  Elm Street
      High/Ash     Station/Ash      30 s       90 s   60 s       120  Ash Street
      Station/Ash  High/Ash         30 s       90 s   60 s         0  Ash Street

    SCHEMES with at most 1 barrier, no detour over 900 m and no block gaining over 0 vehicles

      Scheme  Planters  Signs  Shortcuts left  Vehicles left  Largest gain  Longest detour  Average detour
      1              1      0               2            120          none           480 m           212 m

    SCHEME 1: cures 2 of 4 shortcuts with 1 barrier

      Planter on Elm Street, halfway between West/Elm and South/Elm

      Shortcuts that remain:
      From         To           Shortcut  Main road  Saves  Vehicles  Through
      High/Ash     Station/Ash      30 s       90 s   60 s       120  Ash Street
      Station/Ash  High/Ash         30 s       90 s   60 s         0  Ash Street

      Through traffic, in vehicles a day:
      Block                                Today  After  Change
      Ash Street (High/Ash - Station/Ash)    120    120    none
      Elm Street (West/Elm - South/Elm)      750      0    -750

      The most extra distance on one trip:
      Block                                Homes  Leaving  Returning
      Ash Street (High/Ash - Station/Ash)     20     none       none
      Elm Street (West/Elm - South/Elm)       30    480 m      480 m
      Yew Lane (Mill/Yew - Quay/Yew)          12     none       none
      Dock Close (Quay/Dock - Dock End)        6     none       none

    """
  with_tool(() => {
    write_market()
    write_counts(market_counts)
    expect run_command(
      "town --barriers 1 --max-detour 900 --schemes 1 --max-gain 0 --min-saving 20"
    ) == CommandResult { stdout }
  })
}

test "a minor shortcut's vehicles aren't in today's figure" with scenarios {
  stdout = """
    TODAY: 4 shortcuts saving at least 20 s between the neighborhood's 7 entrances, taken by 870 vehicles a day

      From         To           Shortcut  Main road  Saves  Vehicles  Through
      West/Elm     South/Elm        70 s      100 s   30 s       400  Elm Street
      South/Elm    West/Elm         70 s      100 s   30 s       350  Elm Street
      High/Ash     Station/Ash      30 s       90 s   60 s       120  Ash Street
      Station/Ash  High/Ash         30 s       90 s   60 s         0  Ash Street

    NO SCHEME was found that leaves less through traffic with at most 1 barrier and no detour over 100 m

    """
  with_tool(() => {
    write_market()
    write_counts(market_counts + "Mill/Yew,Quay/Yew,900\n")
    expect run_command("town --barriers 1 --max-detour 100 --schemes 1 --min-saving 20")
      == CommandResult { stdout }
  })
}

test "a minor shortcut's drivers count on my block, and against the gain limit" with scenarios {
  with_tool(() => {
    write_streets(with_slow_oak)
    write_counts("West,East,70\n")
    expect run_command("{one_barrier} --min-saving 20 --max-gain 70").stdout
      .contains("  Oak Street (West - East)       0     70     +70\n")
    expect run_command("{one_barrier} --min-saving 20 --max-gain 69").stdout.contains("NO SCHEME")
  })
}

test "a minor shortcut gets a barrier when the gain limit needs one" with scenarios {
  stdout = """
    TODAY: 2 shortcuts saving at least 20 s between the neighborhood's 2 entrances, taken by 100 vehicles a day

      From  To    Shortcut  Main road  Saves  Vehicles  Through
      West  East      40 s      100 s   60 s        70  Elm Street
      East  West      40 s      100 s   60 s        30  Elm Street

    SCHEMES with at most 3 barriers, no detour over 1000 m and no block gaining over 29 vehicles

      Scheme  Planters  Signs  Shortcuts left  Vehicles left  Largest gain  Longest detour  Average detour
      1              2      0               0              0          none           400 m           400 m

    SCHEME 1: cures 2 of 2 shortcuts with 2 barriers

      Planter on Elm Street, halfway between West and East
      Planter on Oak Street, halfway between West and East

      No path through the neighborhood beats the main road.

      Through traffic, in vehicles a day:
      Block                     Today  After  Change
      Elm Street (West - East)    100      0    -100

      The most extra distance on one trip:
      Block                     Homes  Leaving  Returning
      Elm Street (West - East)     10    400 m      400 m
      Oak Street (West - East)      6    400 m      400 m

    """
  with_tool(() => {
    write_junctions(high_road_junctions)
    write_streets(
      high_road + """
        Elm Street,West,East,residential,260,40,10,no
        Oak Street,West,East,residential,300,90,6,no
        """
    )
    write_counts("West,East,70\nEast,West,30\n")
    expect run_command(
      "town --barriers 3 --max-detour 1000 --schemes 1 --max-gain 29 --min-saving 20"
    ) == CommandResult { stdout }
  })
}
