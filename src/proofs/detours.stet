// Why four spots on a block are enough to bound the detour of every home on it.
part of detours

spec fn are_shortest(network: Network, flows: [Flow], destination: Size, meters: [Int?]) -> Bool {
  meters.size == network.junctions.size
    and every end, cost in meters { is_least(network, flows, :distance, destination, end, cost) }
}

spec fn Approaches.are_right(self, network: Network, destinations: [Size]) -> Bool {
  @flows.size == network.blocks.size
    and @meters.size == destinations.size
    and every at in 0..destinations.size {
      are_shortest(network, @flows, destinations[at], @meters[at])
    }
}

spec fn by_near_end(spot: Spot, block: Block, flow: Flow, known: [Int?]) -> Bool {
  flow != :backward
    and (flow != :closed or spot.is_in_first_half)
    and block.from < known.size
    and known[block.from] is not none
}

spec fn by_far_end(spot: Spot, block: Block, flow: Flow, known: [Int?]) -> Bool {
  flow != :forward
    and (flow != :closed or not spot.is_in_first_half)
    and block.to < known.size
    and known[block.to] is not none
}

spec fn is_reached(spot: Spot, block: Block, flow: Flow, known: [Int?]) -> Bool {
  by_near_end(spot, block, flow, known) or by_far_end(spot, block, flow, known)
}

spec fn entry(known: [Int?], at: Size) -> Int {
  if at < known.size and known[at] is some(meters) { meters } else { 0 }
}

// This means nothing for a spot that isn't reached.
spec fn exact_meters(spot: Spot, block: Block, flow: Flow, known: [Int?]) -> Int {
  near = entry(known, block.from) + spot.along
  far = entry(known, block.to) + block.meters - spot.along
  if not by_far_end(spot, block, flow, known) { return near }
  if not by_near_end(spot, block, flow, known) { return far }
  min(near, far)
}

spec fn is_within(
  spot: Spot,
  block: Block,
  flow_before: Flow,
  before: [Int?],
  flow_after: Flow,
  after: [Int?],
  extra: Int,
) -> Bool {
  is_reached(spot, block, flow_before, before)
    and is_reached(spot, block, flow_after, after)
    and exact_meters(spot, block, flow_after, after)
      <= exact_meters(spot, block, flow_before, before) + extra
}

spec fn is_covered(
  block: Block,
  flow_before: Flow,
  before: [Int?],
  flow_after: Flow,
  after: [Int?],
  extra: Int,
) -> Bool {
  every at in 0..4 {
    is_within(ends_of_halves(block)[at], block, flow_before, before, flow_after, after, extra)
  }
}

// The way in from the near end lengthens a meter with each meter along, as fast as any way can, so
// a detour from it is longest at the start of the half. From the far end, it's longest at the end.
proof fn ends_are_worst(
  block: Block,
  flow_before: Flow,
  before: [Int?],
  flow_after: Flow,
  after: [Int?],
  extra: Int,
) {
  require is_covered(block, flow_before, before, flow_after, after, extra)
  claim every spot: Spot {
    if is_on(block, spot) {
      is_within(spot, block, flow_before, before, flow_after, after, extra)
    }
  }
}

proof fn all_returns(
  network: Network,
  destinations: [Size],
  at: Size,
  before: Approaches,
  after: Approaches,
  extra: Int,
) {
  require at < network.blocks.size,
    before.are_right(network, destinations),
    after.are_right(network, destinations)
  require every row in 0..destinations.size {
    is_covered(
      network.blocks[at],
      before.flows[at],
      before.meters[row],
      after.flows[at],
      after.meters[row],
      extra,
    )
  }

  claim all_grow_at_most(network, destinations, before.flows, after.flows, :returning, at, extra)

  // The bound on the four spots carries over to every other spot.
  prove every row in 0..destinations.size {
    every spot: Spot {
      if is_on(network.blocks[at], spot) {
        is_within(
          spot,
          network.blocks[at],
          before.flows[at],
          before.meters[row],
          after.flows[at],
          after.meters[row],
          extra,
        )
      }
    }
  } by {
    // The prover can find this by itself, but it's the reason that four spots are enough.
    ends_are_worst(
      network.blocks[at],
      before.flows[at],
      before.meters[row],
      after.flows[at],
      after.meters[row],
      extra,
    )
  }
}

proof fn leaving_is_returning(
  network: Network,
  opposite: [Flow],
  flows: [Flow],
  destination: Int,
  at: Size,
  spot: Spot,
) {
  require at < network.blocks.size, are_opposite(opposite, flows)
  claim every way: Length {
    can_drive(network, flows, :leaving, destination, at, spot, way.meters)
      == can_drive(network, opposite, :returning, destination, at, spot, way.meters)
  } by {
    block = network.blocks[at]
    (near, far) = (way.meters - spot.along, way.meters - (block.meters - spot.along))
    paths.turned_around(network, opposite, flows, destination, block.from, near)
    paths.turned_around(network, opposite, flows, destination, block.to, far)
    paths.turned_around(network, flows, opposite, block.from, destination, near)
    paths.turned_around(network, flows, opposite, block.to, destination, far)
  }
}

proof fn all_turned_around(
  network: Network,
  destinations: [Size],
  opposite_before: [Flow],
  opposite_after: [Flow],
  before: [Flow],
  after: [Flow],
  at: Size,
  extra: Int,
) {
  require are_opposite(opposite_before, before), are_opposite(opposite_after, after)
  require all_grow_at_most(
    network, destinations, opposite_before, opposite_after, :returning, at, extra,
  )
  claim all_grow_at_most(network, destinations, before, after, :leaving, at, extra)
  prove every destination in destinations {
    every spot: Spot {
      if is_on(network.blocks[at], spot) {
        grows_at_most(network, before, after, :leaving, destination, at, spot, extra)
      }
    }
  } by {
    leaving_is_returning(network, opposite_before, before, destination, at, spot)
    leaving_is_returning(network, opposite_after, after, destination, at, spot)
  }
}
