// These tests run the real main on a simulated machine.
import random
import server/scenarios { CommandResult, run_command, write_file }
import ./audit
import ./network { Leg, Network, Route }
import ./samples

const junctions = "name,delay_seconds\nWest,0\nLights,60\nEast,0\nGreen,0\n"

const streets = """
  street,from,to,kind,meters,seconds,homes,one_way
  High Road,West,Lights,main,200,20,0,no
  High Road,Lights,East,main,200,20,0,no
  Elm Street,West,Green,residential,100,15,10,no
  Elm Street,Green,East,residential,160,25,4,no
  """

const limits = "--barriers 2 --max-detour 900"
const no_routes = "name,one_way,junctions\n"

fn with_tool(scene: fn()) {
  files = [
    ("town/junctions.csv", junctions.bytes),
    ("town/streets.csv", streets.bytes),
    ("town/routes.csv", no_routes.bytes),
  ]
  scenarios.run(main, autostart: false, files: files, scene)
}

fn refusal(message: Str) -> CommandResult {
  CommandResult { exit_code: 2, stderr: "shortcuts: {message}\n" }
}

const today = """
  TODAY: 2 shortcuts between the neighborhood's 2 entrances

    From  To    Shortcut  Main road  Saves  Through
    West  East      40 s      100 s   60 s  Elm Street
    East  West      40 s      100 s   60 s  Elm Street

  """

// A planter on the other block would send one home 560 m out of its way.
test "proposes a scheme, with each block's detour" with scenarios {
  schemes = """

    SCHEMES with at most 1 barrier and no detour over 500 m

      Scheme  Planters  Signs  Shortcuts left  Longest detour  Average detour
      1              1      0               0           500 m           386 m

    SCHEME 1: cures 2 of 2 shortcuts with 1 barrier

      Planter on Elm Street, halfway between Green and East

      No path through the neighborhood beats the main road.

      The most extra distance on one trip:
      Block                      Homes  Leaving  Returning
      Elm Street (West - Green)     10    340 m      340 m
      Elm Street (Green - East)      4    500 m      500 m

    """
  with_tool(() => {
    expect run_command("town --barriers 1 --max-detour 500 --schemes 1")
      == CommandResult { stdout: today + schemes }
  })
}

test "it proposes three schemes unless it's asked for another number" with scenarios {
  (option, count) = each(("", 3), (" --schemes 2", 2), (" --schemes 4", 4))
  with_tool(() => {
    expect run_command("town {limits}{option}").stdout.count("\nSCHEME ") == count
  })
}

test "says so when the limits allow no cure" with scenarios {
  with_tool(() => {
    verdict = "NO SCHEME was found that leaves fewer shortcuts with at most 1 barrier and no detour over 499 m"
    expect run_command("town --barriers 1 --max-detour 499")
      == CommandResult { stdout: "{today}\n{verdict}\n" }
  })
}

test "says so when there's nothing to cure" with scenarios {
  with_tool(() => {
    write_file("town/junctions.csv", junctions.replace("Lights,60", "Lights,0"))
    stdout = "TODAY: no path between the neighborhood's 2 entrances beats the main road\n"
    expect run_command("town {limits}") == CommandResult { stdout }
  })
}

test "a bus keeps its direction open, and the report says why that shortcut remains"
    with scenarios {
  with_tool(() => {
    write_file("town/routes.csv", no_routes + "Bus 4,yes,West > Green > East\n")
    stdout = run_command("town {limits}").stdout
    expect stdout.contains("SCHEME 1: cures 1 of 2 shortcuts with 1 barrier\n")
    expect stdout.contains("so that traffic only runs from West to Green\n")
      and not stdout.contains("Planter on")
    expect stdout.contains(
      "  West  East      40 s      100 s   60 s  Elm Street (kept open for Bus 4)\n"
    )
  })
}

test "traffic that moves to the next street isn't counted as cured" with scenarios {
  with_tool(() => {
    write_file("town/streets.csv", streets + "\nOak Street,East,West,residential,300,50,6,yes")
    write_file("town/routes.csv", no_routes + "Ambulance,yes,East > West\n")
    stdout = run_command("town --barriers 1 --max-detour 900 --schemes 9").stdout
    expect stdout.contains("cures 1 of 2 shortcuts") and not stdout.contains("cures 2")
    expect stdout.contains(
      "50 s      100 s   50 s  Oak Street (moved from Elm Street) (kept open for Ambulance)\n"
    )
    expect stdout.contains("Through traffic would move to:\n  Oak Street (East - West)\n")
  })
}

test "a planter on a divided road says which side, and that its halves become two-way"
    with scenarios {
  with_tool(() => {
    write_file(
      "town/streets.csv",
      """
        street,from,to,kind,meters,seconds,homes,one_way
        High Road,West,Lights,main,200,20,0,no
        High Road,Lights,East,main,200,20,0,no
        Elm Street,West,East,residential,260,40,10,yes
        Elm Street,East,West,residential,260,40,10,yes
        """,
    )
    write_file("town/routes.csv", no_routes + "Bus,yes,East > West\n")
    stdout = run_command("town {limits}").stdout
    side = "on the block that's one-way from West to East today"
    expect stdout.contains("between West and East, {side}. Make both halves two-way\n")
    expect stdout.contains("so that traffic only runs from East to West, {side}\n")
  })
}

test "both limits have to be stated, and can't be negative" with scenarios {
  with_tool(() => {
    arguments =
      each("--barriers 1", "--max-detour 1", "--barriers -1 --max-detour 1", "{limits} --schemes 0")
    result = run_command("town {arguments}")
    expect result.exit_code == 2 and result.stdout == ""
  })
}

test "missing or mistaken input exits with 2" with scenarios {
  with_tool(() => {
    expect run_command("city {limits}") == refusal(`"city/junctions.csv": no such file or folder`)
    write_file("town/junctions.csv", junctions + "West,1\n")
    expect run_command("town {limits}")
      == refusal(`junctions.csv: "West" is listed twice, on line 6`)
  })
}

test "a network that can't be planned for is refused, with the reason" with scenarios {
  (rows, reason) = each(
    (streets.replace("residential", "main"), "no residential street meets a main road"),
    (
      streets.replace("200,20,0,no", "200,20,0,yes"),
      "the main roads don't lead from East to West, so a shortcut has nothing to be compared with",
    ),
    (
      streets + "\nStub,Green,Yard,residential,9,9,1,yes",
      "Stub (Green - Yard) can't be driven to and from, even with no barriers",
    ),
  )
  with_tool(() => {
    write_file("town/junctions.csv", junctions + "Yard,0\n")
    write_file("town/streets.csv", rows)
    expect run_command("town {limits}") == refusal(reason)
  })
}

test "where nobody lives, a scheme needs no detour at all" with scenarios {
  with_tool(() => {
    write_file("town/streets.csv", streets.replace("15,10", "15,0").replace("25,4", "25,0"))
    stdout = run_command("town --barriers 1 --max-detour 0 --schemes 1").stdout
    expect stdout.contains("0            none            none\n")
    expect stdout.ends_with("No path through the neighborhood beats the main road.\n")
  })
}

test "a missing list of routes isn't taken for an empty one" with scenarios {
  with_tool(() => {
    write_file("city/junctions.csv", junctions)
    write_file("city/streets.csv", streets)
    expect run_command("city {limits}") == refusal(`"city/routes.csv": no such file or folder`)
    write_file("city/routes.csv", "Bus 1,no,West > Green\n")
    expect run_command("city {limits}")
      == refusal("routes.csv: the first line has no column called name")
  })
}

test "the largest numbers don't overflow" with scenarios {
  most = "4294967295"
  with_tool(() => {
    write_file("town/junctions.csv", junctions.replace("60", most))
    write_file(
      "town/streets.csv",
      """
        street,from,to,kind,meters,seconds,homes,one_way
        High Road,West,Lights,main,1,{most},{most},no
        High Road,Lights,East,main,1,{most},{most},no
        Elm Street,West,East,residential,{most},{most},{most},no
        """,
    )
    stdout = run_command("town --barriers {most} --max-detour {most} --schemes {most}").stdout
    expect stdout.contains("SCHEME 1: cures 2 of 2 shortcuts with 1 barrier\n")
  })
}

// Changes one byte of a valid file, or cuts the file short there.
test "damaged input is either planned for or refused" (file: u8, position: u16, new_byte: u8?)
    with scenarios {
  (name, text) = [
    ("junctions", junctions),
    ("streets", streets),
    ("routes", "name,one_way,junctions\nBus,yes,West > Green via Elm Street > East\n"),
  ][file % 3]
  var damaged = copy text.bytes
  index = Int(position) % damaged.size
  if new_byte is some(byte) { damaged[index] = byte } else { damaged.truncate(index) }
  with_tool(() => {
    write_file("town/{name}.csv", damaged)
    result = run_command("town {limits}")
    expect (result.exit_code == 0 and result.stdout.starts_with("TODAY"))
      or (result.exit_code == 2
        and result.stdout == ""
        and result.stderr.starts_with("shortcuts: "))
  })
}

fn write_network(network: Network) {
  names = network.junctions.map(junction => junction.name)
  junction_rows = network.junctions.map(junction => "{junction.name},{junction.delay}\n")
  write_file("town/junctions.csv", "name,delay_seconds\n" + junction_rows.join(""))

  var text = "street,from,to,kind,meters,seconds,homes,one_way\n"
  for block in network.blocks {
    one_way = if block.flow == :forward { "yes" } else { "no" }
    text.add("{block.street},{names[block.from]},{names[block.to]},{block.kind.name},")
    text.add("{block.meters},{block.seconds},{block.homes},{one_way}\n")
  }

  write_file("town/streets.csv", text)
}

// A route that wanders along up to three blocks, and its row in routes.csv.
fn wandering_route(network: Network, edit rng: random.Rng) -> (Route, Text) {
  var at = rng.below(network.junctions.size), legs = List<Leg>()
  var steps = "{network.junctions[at].name}"
  for _ in 0..1 + rng.below(3) {
    var exits = List<(Leg, Size)>()
    for index, block in network.blocks {
      if block.from == at {
        exits.push((Leg { block: index, is_forward: true }, block.to))
      }

      if block.to == at and block.flow == :two_way {
        exits.push((Leg { block: index, is_forward: false }, block.from))
      }
    }

    (leg, next) = exits[rng.below(exits.size)]
    steps.add(" > {network.junctions[next].name} via {network.blocks[leg.block].street}")
    legs.push(leg)
    at = next
  }

  comes_back = rng.below(2) == 0 and legs.all(leg => network.blocks[leg.block].flow == :two_way)
  if comes_back {
    legs = legs + legs.map(leg => Leg { ..leg, is_forward: not leg.is_forward })
  }

  (Route { name: "Bus", legs }, "Bus,{if comes_back { "no" } else { "yes" }},{steps}\n")
}

// Runs the command on a generated town, checks the whole report, and returns it.
fn audited_report(seed: u64) -> Text {
  tangle = samples.tangle(seed)
  var blocks = copy tangle.blocks, rng = random.new(~seed)
  for at, edit block in blocks { block.street = "Street {at}" }
  network = Network { junctions: tangle.junctions, blocks }
  routes = List.filled_by(rng.below(3), _ => wandering_route(network, edit rng))
  write_network(network)
  write_file("town/routes.csv", no_routes + routes.map(route => route.1).join(""))

  (barriers, max_detour) = (rng.below(5), rng.below(25))
  result = run_command("town --barriers {barriers} --max-detour {max_detour}")
  expect result.exit_code == 0 and result.stderr == ""
  request = audit.Request { network, routes: routes.map(route => route.0), barriers, max_detour }
  audit.check(request, result.stdout)
  result.stdout
}

test "every line of the report agrees with the model" (seed: u64) with scenarios {
  with_tool(() => { _ = audited_report(seed) })
}

test "reports with every kind of line agree with the model" with scenarios {
  set_time_limit(120s)
  with_tool(() => {
    reports = List.filled_by(300, seed => audited_report(u64(seed))).join("")
    for words in [
      "TODAY: no path", "NO SCHEME", "SCHEME 3", "No path through", "Planter on", "sign on",
      "(new)", "(moved from", "(kept open for", "would move to",
    ] {
      expect (words, reports.contains(words)) == (words, true)
    }
  })
}
