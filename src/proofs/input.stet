// What the council's rows mean, said without the code that looks up names and blocks.
part of input

spec fn are_junctions_of(rows: [(Place, JunctionRow)], junctions: [Junction]) -> Bool {
  junctions.size == rows.size and every at, junction in junctions {
    junction.name == rows[at].1.name and junction.delay == rows[at].1.delay_seconds
  }
}

spec fn StreetRow.describes(self, junctions: [Junction], block: Block) -> Bool {
  from = junctions.get(block.from) else return false
  to = junctions.get(block.to) else return false
  block.street == @street
    and from.name == @from
    and to.name == @to
    and (block.kind, block.meters, block.seconds, block.homes) == (@kind, @meters, @seconds, @homes)
    and block.flow == if @one_way == :yes { Flow.forward } else { Flow.two_way }
}

spec fn are_blocks_of(rows: [(Place, StreetRow)], junctions: [Junction], blocks: [Block]) -> Bool {
  blocks.size == rows.size and every at, block in blocks { rows[at].1.describes(junctions, block) }
}

// Whether a step of a route, such as "C" or "C via Elm Street", is at this junction. `street` is
// what follows the "via". A step that's all one junction's name has none.
spec fn is_at(network: Network, step: [u8], junction: Int, street: Str?) -> Bool {
  named = network.junctions.get(junction) else return false
  via = street else return step == named.name.bytes
  step == named.name.bytes + " via ".bytes + via.bytes
    and every other in network.junctions { step != other.name.bytes }
}

// The leg can be driven today from one junction to the other, along the street if one is named.
spec fn joins(network: Network, leg: Leg, from: Int, to: Int, street: Str?) -> Bool {
  block = network.blocks.get(leg.block) else return false
  (if leg.is_forward {
    block.from == from and block.to == to and block.flow is :two_way | :forward
  } else {
    block.to == from and block.from == to and block.flow is :two_way | :backward
  }) and if street is some(name) { block.street == name }
}

// Some block leads from one junction to the other, and no second block could be meant.
spec fn has_one_block(network: Network, from: Int, to: Int, street: Str?) -> Bool {
  any leg: Leg {
    joins(network, leg, from, to, street) and every other: Leg {
      if joins(network, other, from, to, street) { other.block == leg.block }
    }
  }
}

spec fn stays_in_one_step(name: [u8]) -> Bool { name.parts('>') == [name] }

spec fn are_written_as(network: Network, stops: [Stop], text: [u8]) -> Bool {
  steps = text.parts('>')
  stops.size == steps.size
    and stops.size >= 2
    and every at, stop in stops { is_at(network, steps[at].trim(), stop.junction, stop.street) }
}

spec fn is_driven(network: Network, leg: Leg, from: Stop, to: Stop, one_way: Answer) -> Bool {
  joins(network, leg, from.junction, to.junction, to.street)
    or (one_way == :no and joins(network, leg, to.junction, from.junction, to.street))
}

// Each stop is joined to the next, and back unless the route is one-way. Every leg that could be
// meant is among the route's, and no other is.
spec fn are_legs_of(network: Network, legs: [Leg], stops: [Stop], one_way: Answer) -> Bool {
  (every at in 1..stops.size {
    (from, to) = (stops[at - 1], stops[at])
    (any leg in legs { joins(network, leg, from.junction, to.junction, to.street) })
      and (one_way == :yes
        or any leg in legs { joins(network, leg, to.junction, from.junction, to.street) })
  })
    and every leg: Leg {
      legs.has(leg)
        == any at in 1..stops.size { is_driven(network, leg, stops[at - 1], stops[at], one_way) }
    }
}

spec fn RouteRow.describes(self, network: Network, route: Route) -> Bool {
  route.name == @name and any stops: List<Stop> {
    are_written_as(network, stops, @junctions.bytes)
      and are_legs_of(network, route.legs, stops, @one_way)
  }
}

spec fn CountRow.describes(self, network: Network, count: Count) -> Bool {
  from = network.junctions.get(count.from) else return false
  to = network.junctions.get(count.to) else return false
  from.name == @from and to.name == @to and count.vehicles == @vehicles
}

spec fn is_index_of(numbers: Map<Text, Size>, junctions: [Junction]) -> Bool {
  (every junction in junctions { numbers.has(junction.name) })
    and every name, at in numbers { at < junctions.size and junctions[at].name == name }
}
