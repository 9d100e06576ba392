// Runs the command on generated towns, and has audit.tests check each report against the model.
import random
import server/scenarios { run_command }
import ../audit
import ../main { with_tool, write_counts, write_junctions, write_routes, write_streets }
import ../network { Count, Leg, Network, Route, Seconds }
import ../samples

fn write_network(network: Network) {
  names = network.junctions.map(junction => junction.name)
  junction_rows = network.junctions.map(junction => "{junction.name},{junction.delay}\n")
  write_junctions(junction_rows.join(""))

  var text = ""
  for block in network.blocks {
    one_way = if block.flow == :forward { "yes" } else { "no" }
    text.add("{block.street},{names[block.from]},{names[block.to]},{block.kind.name},")
    text.add("{block.meters},{block.seconds},{block.homes},{one_way}\n")
  }

  write_streets(text)
}

// A route that wanders along up to three blocks, and its row in routes.csv.
fn wandering_route(network: Network, edit rng: random.Rng) -> (Route, Text) {
  var at = rng.below(network.junctions.size), legs = List<Leg>()
  var steps = "{network.junctions[at].name}"
  for _ in 0..1 + rng.below(3) {
    var exits = List<(Leg, Size)>()
    for index, block in network.blocks {
      if block.from == at {
        exits.push((Leg { block: index, is_forward: true }, block.to))
      }

      if block.to == at and block.flow == :two_way {
        exits.push((Leg { block: index, is_forward: false }, block.from))
      }
    }

    (leg, next) = exits[rng.below(exits.size)]
    steps.add(" > {network.junctions[next].name} via {network.blocks[leg.block].street}")
    legs.push(leg)
    at = next
  }

  comes_back = rng.below(2) == 0 and legs.all(leg => network.blocks[leg.block].flow == :two_way)
  if comes_back {
    legs = legs + legs.map(leg => Leg { ..leg, is_forward: not leg.is_forward })
  }

  (Route { name: "Bus", legs }, "Bus,{if comes_back { "no" } else { "yes" }},{steps}\n")
}

// Runs the command on a generated town, checks the whole report, and returns it.
fn audited_report(seed: u64, has_counts: Bool, has_min_saving: Bool) -> Text {
  tangle = samples.tangle(seed)
  var blocks = copy tangle.blocks, rng = random.new(~seed)
  for at, edit block in blocks { block.street = "Street {at}" }
  network = Network { junctions: tangle.junctions, blocks }
  routes = List.filled_by(rng.below(3), _ => wandering_route(network, edit rng))
  write_network(network)
  write_routes(routes.map(route => route.1).join(""))

  (barriers, max_detour) = (rng.below(5), rng.below(25))
  var command = "town --barriers {barriers} --max-detour {max_detour}"
  var counts: List<Count>? = none, max_gain: Size? = none
  if has_counts {
    drawn = samples.random_counts(network, seed)
    rows = drawn.map(count => "J{count.from},J{count.to},{count.vehicles}\n")
    write_counts(rows.join(""))
    counts = drawn
    if rng.below(2) == 0 { max_gain = rng.below(6) }
  }

  if max_gain is some(gain) { command.add(" --max-gain {gain}") }
  min_saving: Seconds? = if has_min_saving { 1 + rng.below(8) } else { none }
  if min_saving is some(seconds) { command.add(" --min-saving {seconds}") }
  result = run_command(command)
  expect result.exit_code == 0 and result.stderr == ""
  request = audit.Request {
    network,
    routes: routes.map(route => route.0),
    counts,
    barriers,
    max_detour,
    max_gain,
    min_saving,
  }

  audit.check(request, result.stdout)
  result.stdout
}

test "every line of the report agrees with the model" (seed: u64) with scenarios {
  (has_counts, has_min_saving) = (each(false, true), each(false, true))
  with_tool(() => { _ = audited_report(seed, has_counts, has_min_saving) })
}

// Audits the reports on 300 fixed towns, among which each kind of line has to turn up: those that
// any run may print, and these.
fn audit_every_kind_of_line(has_counts: Bool, has_min_saving: Bool, special_lines: [Text]) {
  common_lines: List<Text> = [
    "TODAY: no path", "NO SCHEME", "SCHEME 3", "No path through", "(new)", "(moved from",
  ]
  with_tool(() => {
    reports = List.filled_by(300, seed => audited_report(u64(seed), has_counts, has_min_saving))
    for words in common_lines + special_lines {
      expect (words, reports.any(report => report.contains(words))) == (words, true)
    }
  })
}

test "reports with every kind of line agree with the model" with scenarios {
  set_time_limit(120s)
  lines: List<Text> = ["Planter on", "sign on", "(kept open for", "would move to"]
  audit_every_kind_of_line(has_counts: false, has_min_saving: false, lines)
}

test "reports with counts, and every kind of line, agree with the model" with scenarios {
  set_time_limit(120s)
  lines: List<Text> = [
    "by 0 vehicles",
    "gaining over 0 vehicles",
    "gaining over 1 vehicle\n",
    "  +",
  ]
  audit_every_kind_of_line(has_counts: true, has_min_saving: false, lines)
}

test "reports with a minimum saving, and every kind of line, agree with the model" with scenarios {
  set_time_limit(120s)
  (has_counts, moved_traffic) = each((false, "would move to"), (true, "  +"))
  lines: List<Text> = ["TODAY: 0", "Only shortcuts", "cures 0", moved_traffic]
  audit_every_kind_of_line(has_counts, has_min_saving: true, lines)
}
