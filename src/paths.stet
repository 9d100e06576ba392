// The fastest and the shortest drives from a junction, by Dijkstra's algorithm.
import ./network { Flow, Leg, Network }

pub type Measure = time | distance

// A leg's time includes the delay at the junction where it ends.
pub fn leg_cost(network: Network, leg: Leg, measure: Measure) -> Int {
  block = network.blocks[leg.block]
  match measure {
    :time => Int(block.seconds) + network.junctions[network.end_of(leg)].delay
    :distance => block.meters
  }
}

data Exit { leg: Leg, to: Size, cost: Int }

// The legs that can be driven from each junction. It's built once for many searches.
pub type Roadmap { exits: List<List<Exit>> }

// `flows` has an entry for each block, and stands in for the block's own flow.
pub fn Roadmap.new(network: Network, flows: [Flow], measure: Measure) -> Roadmap {
  require flows.size == network.blocks.size

  var exits = List.filled(network.junctions.size, List<Exit>())
  for block, flow in flows {
    for is_forward in [true, false] {
      if not flow.allows(is_forward) { continue }
      leg = Leg { block, is_forward }
      exit = Exit { leg, to: network.end_of(leg), cost: leg_cost(network, leg, measure) }
      exits[network.start_of(leg)].push(exit)
    }
  }

  Roadmap { exits }
}

// The best drive from one junction to each of the others. The cost is none if there's no way.
pub type Drives { pub readonly costs: List<Int?>, last_legs: List<Leg?> }

data Waiting { cost: Int, junction: Size }

fn is_nearer(a: Waiting, b: Waiting) -> Bool { a.cost < b.cost }

pub fn Roadmap.drives_from(self, start: Size) -> Drives {
  require start < @exits.size

  var costs = List<Int?>.filled(@exits.size, none), last_legs = List<Leg?>.filled(@exits.size, none)
  var queue = Heap<Waiting>()
  costs[start] = 0
  queue.push(Waiting { cost: 0, junction: start }, is_nearer)
  while queue.pop(is_nearer) is some(next) {
    if costs[next.junction] != next.cost { continue }  // A better way was found while it waited.
    for exit in @exits[next.junction] {
      cost = next.cost + exit.cost
      if costs[exit.to] is some(known) and known <= cost { continue }
      costs[exit.to] = cost
      last_legs[exit.to] = exit.leg
      queue.push(Waiting { cost, junction: exit.to }, is_nearer)
    }
  }

  Drives { costs, last_legs }
}

pub fn Drives.legs_to(self, network: Network, end: Size) -> List<Leg> {
  var legs = List<Leg>(), at = end
  while @last_legs[at] is some(leg) {
    legs.push(leg)
    at = network.start_of(leg)
  }

  legs.reverse()
  legs
}
