// The fastest and the shortest drives from a junction, by Dijkstra's algorithm.
import ./network { Flow, Leg, Network }

part proofs/fastest, proofs/paths

pub type Measure = time | distance

// A leg's time includes the delay at the junction where it ends.
pub fn leg_cost(network: Network, leg: Leg, measure: Measure) -> Int {
  block = network.blocks[leg.block]
  match measure {
    :time => block.seconds + network.junctions[network.end_of(leg)].delay
    :distance => block.meters
  }
}

pub spec data Drive { legs: List<Leg> }

pub spec fn is_open(network: Network, flows: [Flow], leg: Leg) -> Bool {
  leg.block < network.blocks.size
    and leg.block < flows.size
    and flows[leg.block] != :closed
    and flows[leg.block] != if leg.is_forward { Flow.backward } else { Flow.forward }
}

// Whether the legs are all open, and join up to lead from one junction to another.
pub spec fn leads(network: Network, flows: [Flow], legs: [Leg], from: Int, to: Int) -> Bool {
  last = legs.last() else return from == to
  is_open(network, flows, last)
    and network.end_of(last) == to
    and leads(network, flows, legs[..legs.size - 1], from, network.start_of(last))
}

pub spec fn total_cost(network: Network, legs: [Leg], measure: Measure) -> Int {
  last = legs.last() else return 0
  block = network.blocks.get(last.block) else return 0
  total_cost(network, legs[..legs.size - 1], measure) + match measure {
    :time => block.seconds + network.junctions[network.end_of(last)].delay
    :distance => block.meters
  }
}

pub spec fn some_drive_costs(
  network: Network,
  flows: [Flow],
  measure: Measure,
  from: Int,
  to: Int,
  cost: Int,
) -> Bool {
  any drive: Drive {
    leads(network, flows, drive.legs, from, to) and total_cost(network, drive.legs, measure) == cost
  }
}

// Any drive beats none.
pub spec fn no_drive_beats(
  network: Network,
  flows: [Flow],
  measure: Measure,
  from: Int,
  to: Int,
  cost: Int?,
) -> Bool {
  every drive: Drive {
    if leads(network, flows, drive.legs, from, to) {
      cost is some(least) and least <= total_cost(network, drive.legs, measure)
    }
  }
}

// Whether this is the cost of the best drive, or is none and there's no way.
pub spec fn is_least(
  network: Network,
  flows: [Flow],
  measure: Measure,
  from: Int,
  to: Int,
  cost: Int?,
) -> Bool {
  no_drive_beats(network, flows, measure, from, to, cost)
    and if cost is some(least) {
      some_drive_costs(network, flows, measure, from, to, least)
    } else {
      true
    }
}

pub spec fn is_fastest(network: Network, flows: [Flow], legs: [Leg], from: Int, to: Int) -> Bool {
  leads(network, flows, legs, from, to)
    and no_drive_beats(network, flows, :time, from, to, total_cost(network, legs, :time))
}

pub spec fn is_on_a_fastest_drive(
  network: Network,
  flows: [Flow],
  leg: Leg,
  from: Int,
  to: Int,
) -> Bool {
  opaque
  any drive: Drive {
    is_fastest(network, flows, drive.legs, from, to) and drive.legs.has(leg)
  }
}

// These are the best times from `start` to each junction.
pub spec fn are_times_from(network: Network, flows: [Flow], start: Int, times: [Int?]) -> Bool {
  times.size == network.junctions.size
    and every end, time in times { is_least(network, flows, :time, start, end, time) }
}

data Exit { leg: Leg, to: Size, cost: Int }

// The legs that can be driven from each junction. It's built once for many searches.
pub type Roadmap {
  pub readonly network: read Network,
  pub readonly flows: [Flow],
  pub readonly measure: Measure,
  exits: List<List<Exit>>,
}
  claim @exits.size == @network.junctions.size and @flows.size == @network.blocks.size
  claim has_only_open_legs(@network, @flows, @measure, @exits)
  claim every block in 0..@flows.size {
    lists_if_open(@network, @flows, @exits, Leg { block, is_forward: true })
      and lists_if_open(@network, @flows, @exits, Leg { block, is_forward: false })
  }

// `flows` has an entry for each block, and stands in for the block's own flow.
pub fn Roadmap.new(network: Network, flows: [Flow], measure: Measure) -> Roadmap {
  require flows.size == network.blocks.size
  claim result.network == network and result.flows == flows and result.measure == measure

  var exits = List.filled(network.junctions.size, List<Exit>())
  for block in 0..flows.size {
    add_if_open(edit exits, network, flows, measure, Leg { block, is_forward: true })
    add_if_open(edit exits, network, flows, measure, Leg { block, is_forward: false })
  }

  Roadmap { network, flows, measure, exits }
}

fn add_if_open(
  edit exits: List<List<Exit>>,
  network: Network,
  flows: [Flow],
  measure: Measure,
  leg: Leg,
) {
  proved require exits.size == network.junctions.size,
    leg.block < flows.size,
    flows.size == network.blocks.size
  proved require has_only_open_legs(network, flows, measure, exits)
  claim exits.size == old exits.size and has_only_open_legs(network, flows, measure, exits)
  claim lists_if_open(network, flows, exits, leg)
  claim every other: Leg {
    if lists_if_open(network, flows, old exits, other) {
      lists_if_open(network, flows, exits, other)
    }
  }

  if not flows[leg.block].allows(leg.is_forward) { return }
  exit = Exit { leg, to: network.end_of(leg), cost: leg_cost(network, leg, measure) }
  exits[network.start_of(leg)].push(exit)
}

// The best drive from one junction to each of the others. The cost is none if there's no way.
pub type Drives { pub readonly start: Size, pub readonly costs: List<Int?>, last_legs: List<Leg?> }

// Each cost is the least there is, and the last legs can be followed back to the start for that
// cost.
pub spec fn Drives.are_best_on(self, roadmap: Roadmap) -> Bool {
  @costs.size == roadmap.network.junctions.size
    and are_last_legs(roadmap, @start, @costs, @last_legs)
    and every end, cost in @costs {
      is_least(roadmap.network, roadmap.flows, roadmap.measure, @start, end, cost)
    }
}

data Waiting { cost: Int, junction: Size }

fn is_nearer(a: Waiting, b: Waiting) -> Bool { a.cost < b.cost }

pub fn Roadmap.drives_from(self, start: Size) -> Drives {
  require start < @network.junctions.size
  claim result.costs.size == @network.junctions.size
  claim every end, cost in result.costs { is_least(@network, @flows, @measure, start, end, cost) }
  claim result.start == start and result.are_best_on(self)

  var costs = List<Int?>.filled(@exits.size, none), last_legs = List<Leg?>.filled(@exits.size, none)
  var queue = Heap<Waiting>()
  costs[start] = 0
  queue.push(Waiting { cost: 0, junction: start }, is_nearer)
  proof staying_put(@network, @flows, @measure, start)
  while not queue.is_empty() {
    invariant are_last_legs(self, start, costs, last_legs)
    invariant every at in 0..costs.size {
      is_waiting(queue.items(), costs, at) or is_settled(@exits[at], costs, at)
    }

    next = queue.pop(is_nearer) else panic("the queue isn't empty")
    if costs[next.junction] != next.cost { continue }  // A better way was found while it waited.
    for done, exit in @exits[next.junction] {
      invariant costs[next.junction] == next.cost and @are_achieved(start, costs)
      invariant is_settled(@exits[next.junction][..done], costs, next.junction)
      invariant every at in 0..costs.size {
        at == next.junction
          or is_waiting(queue.items(), costs, at)
          or is_settled(@exits[at], costs, at)
      }

      cost = next.cost + exit.cost
      if costs[exit.to] is some(known) and known <= cost { continue }
      proof one_more_leg(@network, @flows, @measure, start, next.cost, exit.leg)
      costs[exit.to] = cost
      last_legs[exit.to] = exit.leg
      queue.push(Waiting { cost, junction: exit.to }, is_nearer)
    }
  }

  prove every end, cost in costs {
    no_drive_beats(@network, @flows, @measure, start, end, cost)
  } by {
    prove every drive: Drive {
      if leads(@network, @flows, drive.legs, start, end) {
        cost is some(least) and least <= total_cost(@network, drive.legs, @measure)
      }
    } by {
      settled_costs_are_least(self, costs, start, end, drive.legs)
    }
  }

  Drives { start, costs, last_legs }
}

pub fn Roadmap.legs_to(self, drives: Drives, end: Size) -> List<Leg> {
  proved require drives.are_best_on(self), drives.costs.get(end) is some(some(_))
  claim leads(@network, @flows, result, drives.start, end)
  claim drives.costs[end] is some(cost) and total_cost(@network, result, @measure) == cost

  var legs = List<Leg>(), at = end
  while drives.last_legs[at] is some(leg) {
    invariant at < drives.costs.size and leads(@network, @flows, legs.reversed(), at, end)
    invariant drives.costs[at] is some(so_far)
      and drives.costs[end] is some(cost)
      and so_far + total_cost(@network, legs.reversed(), @measure) <= cost

    proof leg_in_front(@network, @flows, @measure, leg, legs.reversed(), end)
    prove (legs + [leg]).reversed() == [leg] + legs.reversed()
    legs.push(leg)
    at = @network.start_of(leg)
  }

  legs.reverse()
  legs
}
