// Why Dijkstra's algorithm is right: every cost that it records is a real drive's, and once no exit
// improves on a cost, no drive can.
part of paths

spec fn has_only_open_legs(
  network: Network,
  flows: [Flow],
  measure: Measure,
  exits: [List<Exit>],
) -> Bool {
  every at in 0..exits.size {
    every exit in exits[at] {
      is_open(network, flows, exit.leg)
        and network.start_of(exit.leg) == at
        and network.end_of(exit.leg) == exit.to
        and exit.cost == leg_cost(network, exit.leg, measure)
        and exit.cost > 0
    }
  }
}

spec fn lists_if_open(network: Network, flows: [Flow], exits: [List<Exit>], leg: Leg) -> Bool {
  not is_open(network, flows, leg)
    or (network.start_of(leg) < exits.size
      and any exit in exits[network.start_of(leg)] { exit.leg == leg })
}

spec fn Roadmap.are_achieved(self, start: Int, costs: [Int?]) -> Bool {
  every end in 0..costs.size {
    if costs[end] is some(cost) {
      some_drive_costs(@network, @flows, @measure, start, end, cost)
    }
  }
}

spec fn is_waiting(queue: [Waiting], costs: [Int?], at: Size) -> Bool {
  at < costs.size and costs[at] is some(cost) and queue.has(Waiting { cost, junction: at })
}

// None of these exits from `at` leads anywhere more cheaply than is known.
spec fn is_settled(exits: [Exit], costs: [Int?], at: Size) -> Bool {
  at < costs.size and every exit in exits {
    if costs[at] is some(here) {
      exit.to < costs.size and costs[exit.to] is some(there) and there <= here + exit.cost
    }
  }
}

// Only the start is reached without a leg. Any other junction's leg comes from one that's reached.
spec fn has_last_leg(roadmap: Roadmap, start: Size, costs: [Int?], end: Int, last: Leg?) -> Bool {
  some(some(cost)) = costs.get(end) else return last is none
  leg = last else return end == start and cost == 0
  is_open(roadmap.network, roadmap.flows, leg)
    and roadmap.network.end_of(leg) == end
    and costs.get(roadmap.network.start_of(leg)) is some(some(before))
    and before + leg_cost(roadmap.network, leg, roadmap.measure) <= cost
}

spec fn are_last_legs(roadmap: Roadmap, start: Size, costs: [Int?], last_legs: [Leg?]) -> Bool {
  last_legs.size == costs.size
    and every end, last in last_legs { has_last_leg(roadmap, start, costs, end, last) }
}

pub proof fn staying_put(network: Network, flows: [Flow], measure: Measure, start: Int) {
  claim some_drive_costs(network, flows, measure, start, start, 0)

  drive_is_witness(network, flows, measure, start, start, Drive { legs: [] })
}

proof fn drive_is_witness(
  network: Network,
  flows: [Flow],
  measure: Measure,
  from: Int,
  to: Int,
  drive: Drive,
) {
  require leads(network, flows, drive.legs, from, to)
  claim some_drive_costs(
    network,
    flows,
    measure,
    from,
    to,
    total_cost(network, drive.legs, measure),
  )
}

proof fn one_more_leg(
  network: Network,
  flows: [Flow],
  measure: Measure,
  start: Int,
  cost: Int,
  leg: Leg,
) {
  require is_open(network, flows, leg)
  require some_drive_costs(network, flows, measure, start, network.start_of(leg), cost)
  claim some_drive_costs(
    network,
    flows,
    measure,
    start,
    network.end_of(leg),
    cost + leg_cost(network, leg, measure),
  )
  prove every drive: Drive {
    if leads(network, flows, drive.legs, start, network.start_of(leg))
        and total_cost(network, drive.legs, measure) == cost {
      some_drive_costs(
        network,
        flows,
        measure,
        start,
        network.end_of(leg),
        cost + leg_cost(network, leg, measure),
      )
    }
  } by {
    prove (drive.legs + [leg])[..drive.legs.size] == drive.legs
    drive_is_witness(network, flows, measure, start, network.end_of(leg), Drive {
      legs: drive.legs + [leg],
    })
  }
}

proof fn settled_costs_are_least(
  roadmap: Roadmap,
  costs: [Int?],
  start: Size,
  end: Int,
  legs: [Leg],
) {
  require costs.size == roadmap.exits.size,
    start < costs.size,
    costs[start] is some(first) and first <= 0
  require every at in 0..costs.size { is_settled(roadmap.exits[at], costs, at) }
  require leads(roadmap.network, roadmap.flows, legs, start, end)
  claim 0 <= end < costs.size
    and costs[end] is some(least)
    and least <= total_cost(roadmap.network, legs, roadmap.measure)

  if legs.last() is some(last) {
    before = roadmap.network.start_of(last)
    settled_costs_are_least(roadmap, costs, start, before, legs[..legs.size - 1])
  }
}

proof fn leg_in_front(
  network: Network,
  flows: [Flow],
  measure: Measure,
  leg: Leg,
  legs: [Leg],
  to: Int,
) {
  require is_open(network, flows, leg), leads(network, flows, legs, network.end_of(leg), to)
  claim leads(network, flows, [leg] + legs, network.start_of(leg), to)
  claim total_cost(network, [leg] + legs, measure)
    == leg_cost(network, leg, measure) + total_cost(network, legs, measure)

  if legs.last() is some(last) {
    leg_in_front(network, flows, measure, leg, legs[..legs.size - 1], network.start_of(last))
  }
}

// A drive is still legal under other flows, if they allow each of its legs.
pub proof fn still_leads(
  network: Network,
  before: [Flow],
  after: [Flow],
  legs: [Leg],
  from: Int,
  to: Int,
) {
  require leads(network, before, legs, from, to)
  require every leg in legs {
    leg.block < after.size and after[leg.block].allows(leg.is_forward)
  }

  claim leads(network, after, legs, from, to)

  if legs.last() is some(last) {
    still_leads(network, before, after, legs[..legs.size - 1], from, network.start_of(last))
  }
}

spec fn backwards(legs: [Leg]) -> [Leg] {
  last = legs.last() else return []
  [Leg { block: last.block, is_forward: not last.is_forward }] + backwards(legs[..legs.size - 1])
}

spec fn delay_at(network: Network, junction: Int) -> Int {
  network.junctions.get(junction)?.delay else 0
}

proof fn drive_backwards(
  network: Network,
  flows: [Flow],
  opposite: [Flow],
  legs: [Leg],
  from: Int,
  to: Int,
) {
  require are_opposite(flows, opposite), leads(network, flows, legs, from, to)
  claim leads(network, opposite, backwards(legs), to, from)
  claim total_cost(network, backwards(legs), :distance) == total_cost(network, legs, :distance)
  claim total_cost(network, backwards(legs), :time) + delay_at(network, to)
    == total_cost(network, legs, :time) + delay_at(network, from)

  if legs.last() is some(last) {
    drive_backwards(network, flows, opposite, legs[..legs.size - 1], from, network.start_of(last))
    turned = Leg { block: last.block, is_forward: not last.is_forward }
    leg_in_front(network, opposite, :distance, turned, backwards(legs[..legs.size - 1]), from)
    leg_in_front(network, opposite, :time, turned, backwards(legs[..legs.size - 1]), from)
  }
}

pub spec fn are_opposite(flows: [Flow], others: [Flow]) -> Bool {
  flows.size == others.size and every at in 0..flows.size { others[at] == flows[at].reversed() }
}

// With every one-way street turned around, a drive can be made backwards, and is as long.
pub proof fn turned_around(
  network: Network,
  flows: [Flow],
  opposite: [Flow],
  from: Int,
  to: Int,
  meters: Int,
) {
  require are_opposite(flows, opposite)
  claim if some_drive_costs(network, flows, :distance, from, to, meters) {
    some_drive_costs(network, opposite, :distance, to, from, meters)
  }

  prove every drive: Drive {
    if leads(network, flows, drive.legs, from, to)
        and total_cost(network, drive.legs, :distance) == meters {
      some_drive_costs(network, opposite, :distance, to, from, meters)
    }
  } by {
    drive_backwards(network, flows, opposite, drive.legs, from, to)
  }
}

pub proof fn one_leg(network: Network, flows: [Flow], leg: Leg) {
  require is_open(network, flows, leg)

  spec meters = network.blocks[leg.block].meters
  claim some_drive_costs(
    network,
    flows,
    :distance,
    network.start_of(leg),
    network.end_of(leg),
    meters,
  )

  staying_put(network, flows, :distance, network.start_of(leg))
  one_more_leg(network, flows, :distance, network.start_of(leg), 0, leg)
}

pub proof fn first_leg(network: Network, flows: [Flow], legs: [Leg], from: Int, to: Int) {
  require legs.size > 0, leads(network, flows, legs, from, to)
  claim is_open(network, flows, legs[0]) and network.start_of(legs[0]) == from
  claim leads(network, flows, legs[1..], network.end_of(legs[0]), to)
  claim total_cost(network, legs, :distance)
    == network.blocks[legs[0].block].meters + total_cost(network, legs[1..], :distance)

  if legs.size > 1 {
    first_leg(network, flows, legs[..legs.size - 1], from, network.start_of(legs[legs.size - 1]))
  }
}

proof fn more_legs(
  network: Network,
  flows: [Flow],
  from: Int,
  via: Int,
  to: Int,
  meters: Int,
  legs: [Leg],
) {
  require some_drive_costs(network, flows, :distance, from, via, meters),
    leads(network, flows, legs, via, to)
  claim some_drive_costs(
    network,
    flows,
    :distance,
    from,
    to,
    meters + total_cost(network, legs, :distance),
  )

  if legs.last() is some(last) {
    earlier = legs[..legs.size - 1]
    more_legs(network, flows, from, via, network.start_of(last), meters, earlier)
    one_more_leg(
      network,
      flows,
      :distance,
      from,
      meters + total_cost(network, earlier, :distance),
      last,
    )
  }
}

// Two drives that meet make a drive.
pub proof fn joined(
  network: Network,
  flows: [Flow],
  from: Int,
  via: Int,
  to: Int,
  first: Int,
  second: Int,
) {
  claim if some_drive_costs(network, flows, :distance, from, via, first)
      and some_drive_costs(network, flows, :distance, via, to, second) {
    some_drive_costs(network, flows, :distance, from, to, first + second)
  }

  if some_drive_costs(network, flows, :distance, from, via, first) {
    prove every drive: Drive {
      if leads(network, flows, drive.legs, via, to)
          and total_cost(network, drive.legs, :distance) == second {
        some_drive_costs(network, flows, :distance, from, to, first + second)
      }
    } by {
      more_legs(network, flows, from, via, to, first, drive.legs)
    }
  }
}
