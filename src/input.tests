import random
import ./samples { street_header }

pub const two_junctions = "name,delay_seconds\nA,0\nB,30\n"

pub fn complaint(junctions: Str, street_rows: Str) -> Text {
  _ = read_network(junctions, street_header + street_rows) catch bad { return bad.message }
  "accepted"
}

test "reads a spreadsheet's export, with its columns in any order" {
  network = read_network(
    "\u{feff}delay_seconds,name,notes\r\n0, A ,\r\n30,B,lights\r\n",
    street_header + "\"Elm, North\", B, A, residential, 120, 15, 8, yes\n",
  )

  expect network.junctions == [Junction { name: "A", delay: 0 }, Junction { name: "B", delay: 30 }]
  expect network.blocks == [
    Block {
      street: "Elm, North",
      from: 1,
      to: 0,
      kind: :residential,
      meters: 120,
      seconds: 15,
      homes: 8,
      flow: :forward,
    },
  ]
}

test "a mistake is reported with its file and line" {
  expect complaint(two_junctions + "A,5\n", "") == `junctions.csv: "A" is listed twice, on line 4`
  expect complaint(two_junctions, "Elm,A,C,main,1,1,0,no\n")
    == `streets.csv: "C" isn't in junctions.csv, on line 2`
  expect complaint(two_junctions + ",5\n", "") == "junctions.csv: name: can't be blank, on line 4"
  expect complaint(two_junctions + "C\u{1b},5\n", "")
    == "junctions.csv: name: can't hold a control character, on line 4"
  expect complaint(two_junctions, "Elm,A,B,main,0,1,0,no\n")
    == "streets.csv: meters: must be at least 1, on line 2"
  expect complaint(two_junctions, "Elm,A,B,main,1,1,-1,no\n")
    == "streets.csv: homes: must be from 0 to 4294967295, on line 2"
  expect complaint(two_junctions, "Elm,A,B,lane,1,1,0,no\n")
    == "streets.csv: kind: must be one of the allowed values (main, residential), on line 2"
  expect complaint(two_junctions, "Elm,A,B\n")
    == "streets.csv: a row has a different number of cells than the header, on line 2"
  expect complaint(two_junctions + "\"C,5\nD,0\n", "")
    == "junctions.csv: a quote isn't closed, on line 4"
}

test "a block can't be listed twice, but each side of a divided road is a block" {
  twice = "streets.csv: a block is listed twice, or needs a name of its own, on line 3"
  expect complaint(two_junctions, "Elm,A,B,main,1,1,0,no\nElm,B,A,main,1,1,0,yes\n") == twice
  expect complaint(two_junctions, "Elm,A,B,main,1,1,0,yes\nElm,B,A,main,1,1,0,no\n") == twice
  expect complaint(two_junctions, "Elm,A,B,main,1,1,0,yes\nElm,B,A,main,1,1,0,yes\n") == "accepted"
  expect complaint(two_junctions, "Elm,A,B,main,1,1,0,no\nOak,A,B,main,1,1,0,no\n") == "accepted"
}

fn route_legs(row: Str) -> List<Leg> {
  network = read_network(
    two_junctions + "C,0\nD via E,0\n",
    street_header + """
      High,A,B,main,1,1,0,no
      Elm,A,B,residential,1,1,0,no
      Oak,B,C,residential,1,1,0,yes
      Ash,C,D via E,residential,1,1,0,no
      """,
  )
  read_routes(network, "name,one_way,junctions\n{row}")[0].legs
}

fn route_complaint(row: Str) -> Text {
  _ = route_legs(row) catch bad { return bad.message }
  "accepted"
}

test "a route has a leg for each block and direction that it drives" {
  expect route_legs("Bus,no,B > A via Elm")
    == [Leg { block: 1, is_forward: false }, Leg { block: 1, is_forward: true }]
  expect route_legs("Bus,yes,B>C>D via E")
    == [Leg { block: 2, is_forward: true }, Leg { block: 3, is_forward: true }]
}

test "a route comes back by the other side of a divided road, and every row is a route" {
  network = read_network(
    two_junctions,
    street_header + "Elm,A,B,residential,1,1,0,yes\nElm,B,A,residential,1,1,0,yes\n",
  )
  (out, back) = (Leg { block: 0, is_forward: true }, Leg { block: 1, is_forward: true })
  expect read_routes(network, "name,one_way,junctions\nBus,no,A > B\nBus,yes,B > A > B\n")
    == [Route { name: "Bus", legs: [out, back] }, Route { name: "Bus", legs: [back, out] }]
}

test "a bus can turn round on a loop, which then stays open in both directions" {
  network = read_network(two_junctions, street_header + "Circle,B,B,residential,1,1,0,no\n")
  step = each("B via Circle", "B")
  expect read_routes(network, "name,one_way,junctions\nBus,yes,B > {step}\n")[0].legs
    == [Leg { block: 0, is_forward: true }, Leg { block: 0, is_forward: false }]
}

test "a step that's all one junction's name isn't split at its \"via\"" {
  network = read_network(
    two_junctions + "B via Elm,0\n",
    street_header + "Elm,A,B,residential,1,1,0,no\nOak,A,B via Elm,residential,1,1,0,no\n",
  )
  expect read_routes(network, "name,one_way,junctions\nBus,yes,A > B via Elm\n")[0].legs
    == [Leg { block: 1, is_forward: true }]
}

test "a step can name a street after a junction that has \"via\" in its own name" {
  network = read_network(
    "name,delay_seconds\nA,0\nPiazza,0\nPiazza via Roma,0\n",
    street_header + """
      Corso,A,Piazza via Roma,main,1,1,0,no
      via Verdi,A,Piazza via Roma,residential,1,1,0,no
      """,
  )
  routes = read_routes(network, "name,one_way,junctions\nBus,yes,A > Piazza via Roma via via Verdi")
  expect routes[0].legs == [Leg { block: 1, is_forward: true }]
}

// The tag can be anywhere among the words, and keeps the name apart from every other.
fn awkward_name(edit rng: random.Rng, tag: Str) -> Text {
  choices: List<Text> = ["via", "via", "Via", "viaduct", "/", "città", "St. Anne's"]
  var words = List.filled_by(rng.below(4), _ => choices[rng.below(choices.size)])
  words.insert(rng.below(words.size + 1), tag)
  words.join(" ")
}

test "a route is read as it was meant, whatever its junctions and streets are called" (seed: u64) {
  var rng = random.new(seed)
  names = List.filled_by(4, at => awkward_name(edit rng, "J{at}"))
  var rows = "{street_header}", steps = "{names[0]}", meant = List<Leg>()
  for at in 1..names.size {
    streets = List.filled_by(1 + rng.below(2), side => awkward_name(edit rng, "S{side}"))
    for street in streets {
      rows.add("{street},{names[at - 1]},{names[at]},main,1,1,0,no\n")
    }

    steps.add(" > {names[at]}")
    if streets.size > 1 or rng.below(2) == 0 { steps.add(" via {streets[0]}") }
    meant.push(Leg { block: rows.count("\n") - 1 - streets.size, is_forward: true })
  }

  network = read_network("name,delay_seconds\n" + names.map(name => "{name},0\n").join(""), rows)
  expect read_routes(network, "name,one_way,junctions\nBus,yes,{steps}")[0].legs == meant
}

// The bus has one block to drive, and a second leads to a junction that no route uses.
test "whatever sign a name has in it, the name is refused or the route is read as it was meant" {
  sign = each(" !#$%&'()*+-./:;<=>?@[\\]^_`\{|}~→＞".char_list())
  (before, after) = each(("", "X"), ("X", ""), ("X", "Y"), ("X ", " Y"))
  odd = "{before}{sign}{after}".trim()
  (at, file, line) = each(
    (0, "junctions", 2),
    (1, "junctions", 3),
    (2, "junctions", 4),
    (3, "streets", 2),
    (4, "streets", 3),
  )
  var names: List<Text> = ["A", "B", "C", "Elm", "Oak"]
  names[at] = odd
  [a, b, c, elm, oak] = names else panic("there are five names")
  network = read_network(
    "name,delay_seconds\n{a},0\n{b},0\n{c},0\n",
    street_header + "{elm},{a},{b},main,1,1,0,no\n{oak},{b},{c},main,1,1,0,no\n",
  ) catch bad {
    expect sign == '>'
    expect bad.message.starts_with("{file}.csv: \"{odd}\" ")
      and bad.message.ends_with(" line {line}")
    return
  }

  expect read_routes(network, "name,one_way,junctions\n{odd},yes,{a} > {b} via {elm}")
    == [Route { name: odd, legs: [Leg { block: 0, is_forward: true }] }]
  expect sign != '>'
}

test "a route that's unclear, or can't be driven today, is refused" {
  expect route_complaint("Bus,no,A > B")
    == `routes.csv: several blocks lead from A to B, so add "via" and the street's name, on line 2`
  expect route_complaint("Bus,no,B > C") == "routes.csv: no block leads from C to B, on line 2"
  expect route_complaint("Bus,no,A > B via Oak")
    == "routes.csv: no block of Oak leads from A to B, on line 2"
  expect route_complaint("Bus,no,A > Z") == `routes.csv: "Z" isn't in junctions.csv, on line 2`
  expect route_complaint("Bus,yes,B via Elm > C")
    == `routes.csv: "B via Elm" isn't in junctions.csv, on line 2`
  expect route_complaint("Bus,no,A")
    == "routes.csv: a route needs two or more junctions, as in A > B, on line 2"
}

// West (0) and East (2) are the entrances. Only main roads touch Lights, and none touches Green.
fn counts_in(rows: Str) -> List<Count> {
  network = read_network(
    "name,delay_seconds\nWest,0\nLights,60\nEast,0\nGreen,0\n",
    street_header + """
      High,West,Lights,main,1,1,0,no
      High,Lights,East,main,1,1,0,no
      Elm,West,Green,residential,1,1,0,no
      Elm,Green,East,residential,1,1,0,no
      """,
  )
  read_counts(network, "from,to,vehicles\n{rows}")
}

test "each direction of a trip has a count of its own" {
  expect counts_in("") == []
  expect counts_in(" East , West ,4294967295\nWest,East,0\n")
    == [Count { from: 2, to: 0, vehicles: 4294967295 }, Count { from: 0, to: 2, vehicles: 0 }]
}

test "a mistaken count is reported with its file, line and reason" {
  no_entrance = "isn't an entrance, where a residential street meets a main road"
  (row, reason) = each(
    ("Lights,East,1", "\"Lights\" {no_entrance}"),
    ("West,Green,1", "\"Green\" {no_entrance}"),
    ("West,Nowhere,0", "\"Nowhere\" {no_entrance}"),
    ("East,East,0", "the trip from \"East\" to \"East\" ends where it starts"),
    ("West,East,0", "the trip from \"West\" to \"East\" is listed twice"),
    ("East,West,-1", "vehicles: must be from 0 to 4294967295"),
    ("East,West,4294967296", "vehicles: must be from 0 to 4294967295"),
    ("East,West,1.5", "vehicles: must be a whole number"),
    ("East,West,", "vehicles: is empty, but must be a whole number"),
  )
  expect counts_in("West,East,0\n{row}\n") fails BadInput {
    message: "counts.csv: {reason}, on line 3",
  }
}
