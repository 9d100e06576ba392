// Turns the rows of the council's files into a network, routes and counts, and refuses any that
// make no sense.
import csv
import ./csv_file { BadInput, Place, read_rows }
import ./network { Block, Count, Flow, Junction, Kind, Leg, Meters, Network, Route, Seconds }

part proofs/input

// Names are printed, so they mustn't hold anything that a terminal would act on.
type Name = Text
  where not it.is_empty(), "can't be blank", is_printable(it), "can't hold a control character"

type Answer = yes | no

data JunctionRow { name: Name, delay_seconds: u32 }
JunctionRow is csv.Csv

data StreetRow {
  street: Name,
  from: Name,
  to: Name,
  kind: Kind,
  meters: Meters,
  seconds: Seconds,
  homes: u32,
  one_way: Answer,
}

StreetRow is csv.Csv

data RouteRow { name: Name, one_way: Answer, junctions: Name }
RouteRow is csv.Csv

data CountRow { from: Name, to: Name, vehicles: u32 }
CountRow is csv.Csv

fn is_printable(text: Str) -> Bool { not text.char_list().any(c => c.is_unsafe_to_print()) }

// With a junction called "A > B", a route through it couldn't be told from one through A and B.
fn check_name(name: Str, place: Place) {
  claim succeeds == stays_in_one_step(name.bytes)

  if name.has('>') {
    fail place.mistake("\"{name}\" can't hold \">\", which separates a route's steps")
  }
}

fn unknown_junction(name: Str, place: Place) -> BadInput {
  place.mistake("\"{name}\" isn't in junctions.csv")
}

fn junction_named(numbers: Map<Text, Size>, name: Str, place: Place) -> Size {
  numbers.get(name) else fail unknown_junction(name, place)
}

pub fn read_network(junctions_csv: Str, streets_csv: Str) -> Network {
  claim if succeeds {
    read_rows<JunctionRow>("junctions.csv", junctions_csv) returns rows
      and are_junctions_of(rows, result.junctions)
      and result.junctions.all_distinct(junction => junction.name)
  }

  claim if succeeds {
    read_rows<StreetRow>("streets.csv", streets_csv) returns rows
      and are_blocks_of(rows, result.junctions, result.blocks)
  }

  // A route can name any junction or street, without the name being taken for several steps.
  claim if succeeds {
    (every junction in result.junctions { stays_in_one_step(junction.name.bytes) })
      and every block in result.blocks { stays_in_one_step(block.street.bytes) }
  }

  var junctions = List<Junction>(), numbers = Map<Text, Size>()
  junction_rows = read_rows<JunctionRow>("junctions.csv", junctions_csv)
  for (place, row) in junction_rows {
    invariant is_index_of(numbers, junctions)

    check_name(row.name, place)
    if numbers.has(row.name) { fail place.mistake("\"{row.name}\" is listed twice") }
    numbers[row.name] = junctions.size
    junctions.push(Junction { name: row.name, delay: row.delay_seconds })
  }

  var blocks = List<Block>(), driven = Set<(Text, Size, Size)>()
  street_rows = read_rows<StreetRow>("streets.csv", streets_csv)
  for done, (place, row) in street_rows {
    invariant are_blocks_of(street_rows[..done], junctions, blocks)

    check_name(row.street, place)
    from = junction_named(numbers, row.from, place)
    to = junction_named(numbers, row.to, place)
    is_two_way = row.one_way == :no

    // A second copy of a block would seem to stay open when the first was closed.
    if driven.has((row.street, from, to)) or (is_two_way and driven.has((row.street, to, from))) {
      fail place.mistake("a block is listed twice, or needs a name of its own")
    }

    driven.add((row.street, from, to))
    if is_two_way { driven.add((row.street, to, from)) }
    blocks.push(Block {
      street: row.street,
      from,
      to,
      kind: row.kind,
      meters: row.meters,
      seconds: row.seconds,
      homes: row.homes,
      flow: if is_two_way { :two_way } else { :forward },
    })
  }

  Network { junctions, blocks }
}

// One step of a route. `street` is the one that leads to it, if the council named one.
data Stop { junction: Size, street: Text? }

// A route's junctions are written as "A > B > C". Where several blocks lead from B to C, it has to
// say which, as in "B > C via Elm Street".
pub fn read_routes(network: Network, routes_csv: Str) -> List<Route> {
  claim if succeeds {
    read_rows<RouteRow>("routes.csv", routes_csv) returns rows
      and result.size == rows.size
      and every at, route in result { rows[at].1.describes(network, route) }
  }

  var numbers = Map<Text, Size>(), routes = List<Route>()
  for at, junction in network.junctions { numbers[junction.name] = at }

  for (place, row) in read_rows<RouteRow>("routes.csv", routes_csv) {
    routes.push(read_route(network, numbers, row, place))
  }

  routes
}

fn read_route(network: Network, numbers: Map<Text, Size>, row: RouteRow, place: Place) -> Route {
  proved require is_index_of(numbers, network.junctions)
  claim if succeeds { row.describes(network, result) }

  stops = read_stops(network, numbers, row.junctions, place)
  Route { name: row.name, legs: legs_along(network, stops, row.one_way, place) }
}

fn read_stops(network: Network, numbers: Map<Text, Size>, text: Str, place: Place) -> List<Stop> {
  proved require is_index_of(numbers, network.junctions)
  claim if succeeds { are_written_as(network, result, text.bytes) }

  steps = text.split('>').list()
  if steps.size < 2 {
    fail place.mistake("a route needs two or more junctions, as in A > B")
  }

  var stops = List<Stop>()
  for at, step in steps {
    invariant stops.size == at

    stops.push(read_stop(network, numbers, step.trim(), at > 0, place))
  }

  stops
}

fn read_stop(
  network: Network,
  numbers: Map<Text, Size>,
  step: Str,
  may_have_via: Bool,
  place: Place,
) -> Stop {
  proved require is_index_of(numbers, network.junctions)
  claim if succeeds { is_at(network, step.bytes, result.junction, result.street) }

  if not may_have_via or numbers.has(step) {
    return Stop { junction: junction_named(numbers, step, place), street: none }
  }

  // A junction's own name may have " via " in it, so the longest name that fits is meant.
  var longest: Stop? = none, name_size = -1
  for at, junction in network.junctions {
    rest = step.strip_prefix(junction.name) else continue
    street = rest.strip_prefix(" via ") else continue
    if junction.name.size > name_size {
      longest = Stop { junction: at, street }
      name_size = junction.name.size
    }
  }

  longest else fail unknown_junction(step.cut_text(" via ").0, place)
}

fn legs_along(network: Network, stops: [Stop], one_way: Answer, place: Place) -> List<Leg> {
  require stops.size >= 2
  claim if succeeds { are_legs_of(network, result, stops, one_way) }

  var legs = List<Leg>()
  for at in 1..stops.size {
    // The legs so far are those of the route as far as the previous stop.
    invariant are_legs_of(network, legs, stops[..at], one_way)

    (from, to, street) = (stops[at - 1].junction, stops[at].junction, stops[at].street)
    legs.append(legs_between(network, from, to, street, place))
    if one_way == :no { legs.append(legs_between(network, to, from, street, place)) }
  }

  legs
}

// There are two legs for a two-way loop, since a route can't say which way round it goes.
fn legs_between(network: Network, from: Size, to: Size, street: Str?, place: Place) -> List<Leg> {
  claim if succeeds {
    every leg: Leg { result.has(leg) == joins(network, leg, from, to, street) }
  }

  claim succeeds == has_one_block(network, from, to, street)

  var legs = List<Leg>()
  for at, block in network.blocks {
    invariant every leg: Leg {
      legs.has(leg) == (leg.block < at and joins(network, leg, from, to, street))
    }

    if street is some(name) and block.street != name { continue }
    for is_forward in [true, false] {
      leg = Leg { block: at, is_forward }
      is_between = network.start_of(leg) == from and network.end_of(leg) == to
      if is_between and block.flow.allows(is_forward) { legs.push(leg) }
    }
  }

  trip = "from {network.junctions[from].name} to {network.junctions[to].name}"
  first = legs.first() else fail place.mistake(
    if street is some(name) { "no block of {name} leads {trip}" } else { "no block leads {trip}" }
  )
  if legs.any(leg => leg.block != first.block) {
    fail place.mistake("several blocks lead {trip}, so add \"via\" and the street's name")
  }

  legs
}

pub fn read_counts(network: Network, counts_csv: Str) -> List<Count> {
  claim if succeeds {
    read_rows<CountRow>("counts.csv", counts_csv) returns rows
      and result.size == rows.size
      and every at, count in result { rows[at].1.describes(network, count) }
  }

  claim if succeeds {
    result.all_distinct(count => (count.from, count.to)) and every count in result {
      count.from != count.to
        and network.entrances().has(count.from)
        and network.entrances().has(count.to)
    }
  }

  entrances = network.entrances()
  var counts = List<Count>(), trips = Set<(Size, Size)>()
  for (place, row) in read_rows<CountRow>("counts.csv", counts_csv) {
    from = entrance_named(network, entrances, row.from, place)
    to = entrance_named(network, entrances, row.to, place)
    trip = "the trip from \"{row.from}\" to \"{row.to}\""
    if from == to { fail place.mistake("{trip} ends where it starts") }
    if trips.has((from, to)) { fail place.mistake("{trip} is listed twice") }
    trips.add((from, to))
    counts.push(Count { from, to, vehicles: row.vehicles })
  }

  counts
}

fn entrance_named(network: Network, entrances: [Size], name: Str, place: Place) -> Size {
  entrances.first_where(entrance => network.junctions[entrance].name == name)
    else fail place.mistake(
      "\"{name}\" isn't an entrance, where a residential street meets a main road"
    )
}
