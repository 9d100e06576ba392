// How much farther each block's residents have to drive, to or from any destination.
import ./network { Block, Flow, Leg, Network }
import ./paths {
  Drive, Roadmap, are_opposite, is_least, is_open, leads, some_drive_costs, total_cost,
}

part proofs/destinations, proofs/detours

// A place on a block, `along` meters from its `from`. A planter stands halfway along, so the places
// just before and just after it differ only in `is_in_first_half`.
pub data Spot { along: Int, is_in_first_half: Bool }

pub spec fn is_on(block: Block, spot: Spot) -> Bool {
  if spot.is_in_first_half {
    0 <= spot.along <= block.meters / 2
  } else {
    block.meters / 2 <= spot.along <= block.meters
  }
}

pub type Trip = leaving | returning

// Whether a legal drive of just this length joins a spot on a block to a destination. It runs along
// the block between the spot and one of its ends, and along whole blocks for the rest.
pub spec fn can_drive(
  network: Network,
  flows: [Flow],
  trip: Trip,
  destination: Int,
  at: Size,
  spot: Spot,
  meters: Int,
) -> Bool {
  block = network.blocks.get(at) else return false
  flow = flows.get(at) else return false
  (near, far) = (meters - spot.along, meters - (block.meters - spot.along))
  is_near_blocked = flow == :closed and not spot.is_in_first_half
  is_far_blocked = flow == :closed and spot.is_in_first_half
  match trip {
    :leaving => (not is_near_blocked
        and flow != :forward
        and some_drive_costs(network, flows, :distance, block.from, destination, near))
      or (not is_far_blocked
        and flow != :backward
        and some_drive_costs(network, flows, :distance, block.to, destination, far))
    :returning => (not is_near_blocked
        and flow != :backward
        and some_drive_costs(network, flows, :distance, destination, block.from, near))
      or (not is_far_blocked
        and flow != :forward
        and some_drive_costs(network, flows, :distance, destination, block.to, far))
  }
}

pub spec data Length { meters: Int }

// The trip can still be made, by a way that's at most `extra` meters longer than any before.
pub spec fn grows_at_most(
  network: Network,
  before: [Flow],
  after: [Flow],
  trip: Trip,
  destination: Int,
  at: Size,
  spot: Spot,
  extra: Int,
) -> Bool {
  any now: Length {
    can_drive(network, after, trip, destination, at, spot, now.meters) and every was: Length {
      if can_drive(network, before, trip, destination, at, spot, was.meters) {
        now.meters <= was.meters + extra
      }
    }
  }
}

// That holds for every spot on the block, and every destination.
pub spec fn all_grow_at_most(
  network: Network,
  destinations: [Size],
  before: [Flow],
  after: [Flow],
  trip: Trip,
  at: Size,
  extra: Int,
) -> Bool {
  at < network.blocks.size and every destination in destinations {
    every spot: Spot {
      if is_on(network.blocks[at], spot) {
        grows_at_most(network, before, after, trip, destination, at, spot, extra)
      }
    }
  }
}

// Every spot on the block can be driven to and from every destination.
pub spec fn is_accessible(network: Network, destinations: [Size], flows: [Flow], at: Size) -> Bool {
  at < network.blocks.size and every destination in destinations {
    every spot: Spot {
      every trip: Trip {
        if is_on(network.blocks[at], spot) {
          any way: Length {
            can_drive(network, flows, trip, destination, at, spot, way.meters)
          }
        }
      }
    }
  }
}

pub spec fn has_access(network: Network, destinations: [Size], flows: [Flow]) -> Bool {
  every at, block in network.blocks {
    if block.needs_access() { is_accessible(network, destinations, flows, at) }
  }
}

pub spec fn has_changed_ends(
  network: Network,
  before: [Flow],
  after: [Flow],
  ends: [Size],
) -> Bool {
  before.size == network.blocks.size
    and after.size == network.blocks.size
    and every at, block in network.blocks {
      before[at] == after[at] or (ends.has(block.from) and ends.has(block.to))
    }
}

// A detour is longest at one end of a half of the block.
fn ends_of_halves(block: Block) -> [Spot; 4] {
  middle = block.meters / 2
  [
    Spot { along: 0, is_in_first_half: true },
    Spot { along: middle, is_in_first_half: true },
    Spot { along: middle, is_in_first_half: false },
    Spot { along: block.meters, is_in_first_half: false },
  ]
}

// The meters to a spot from one destination, given the meters from there to each junction. Each
// half of a closed block is a two-way dead end.
fn meters_to(spot: Spot, block: Block, flow: Flow, to_junctions: [Int?]) -> Int? {
  claim (result is not none) == is_reached(spot, block, flow, to_junctions)
  claim if result is some(meters) { meters == exact_meters(spot, block, flow, to_junctions) }

  var shortest: Int? = none
  if flow.allows(true) or (flow == :closed and spot.is_in_first_half) {
    if to_junctions[block.from] is some(meters) { shortest = meters + spot.along }
  }

  if flow.allows(false) or (flow == :closed and not spot.is_in_first_half) {
    if to_junctions[block.to] is some(meters) {
      from_far_end = meters + block.meters - spot.along
      shortest = min(shortest else from_far_end, from_far_end)
    }
  }

  shortest
}

// The meters from each destination to each junction, under these flows.
type Approaches { flows: List<Flow>, meters: List<List<Int?>> }

fn Approaches.new(network: Network, destinations: [Size], take flows: List<Flow>) -> Approaches {
  claim result.flows == old flows and result.are_right(network, destinations)

  roadmap = Roadmap(network, flows, :distance)
  var meters = List<List<Int?>>()
  for destination in destinations { meters.push(roadmap.drives_from(destination).costs) }

  Approaches { flows, meters }
}

// The most that any drive to a spot on the block has grown, or none if one of them is impossible.
fn worst_extra(network: Network, at: Size, before: Approaches, after: Approaches) -> Int? {
  claim if result is some(extra) { extra >= 0 }
  claim if result is some(extra) {
    every destination in 0..before.meters.size {
      is_covered(
        network.blocks[at],
        before.flows[at],
        before.meters[destination],
        after.flows[at],
        after.meters[destination],
        extra,
      )
    }
  }

  block = network.blocks[at]
  var worst = 0
  for destination in 0..before.meters.size {
    for spot in ends_of_halves(block) {
      meters_before = try meters_to(spot, block, before.flows[at], before.meters[destination])
      meters_after = try meters_to(spot, block, after.flows[at], after.meters[destination])
      worst = max(worst, meters_after - meters_before)
    }
  }

  worst
}

// A drive to a destination is a drive from it with every one-way street turned around.
pub type Access { leaving: Approaches, returning: Approaches }

pub spec fn Access.describes(self, network: Network, destinations: [Size], flows: [Flow]) -> Bool {
  @returning.flows == flows
    and are_opposite(@leaving.flows, flows)
    and @returning.are_right(network, destinations)
    and @leaving.are_right(network, destinations)
}

pub fn Access.new(network: Network, destinations: [Size], flows: [Flow]) -> Access {
  claim result.describes(network, destinations, flows)

  Access {
    leaving: Approaches(network, destinations, flows.map(flow => flow.reversed())),
    returning: Approaches(network, destinations, copy flows),
  }
}

// Only these destinations need measuring. A drive that has to change passes one of them, and the
// way between there and its own destination is still open, so it grows no more than the drive
// there.
pub fn ends_of_changed_blocks(network: Network, flows: [Flow]) -> List<Size> {
  require flows.size == network.blocks.size
  claim has_changed_ends(network, network.flows_today(), flows, result)

  var ends = List<Size>()
  for at, block in network.blocks {
    if flows[at] == block.flow { continue }
    ends.push_unique(block.from)
    ends.push_unique(block.to)
  }

  ends
}

// The extra meters for the block's worst-placed home, by the destination that's worst for it.
pub data Detour { leaving: Int, returning: Int }

pub fn Detour.longest(self) -> Int { max(@leaving, @returning) }

// It's none if some part of the block can't be driven to, or from, some destination.
pub fn detour(network: Network, block: Size, before: Access, after: Access) -> Detour? {
  Detour {
    leaving: try worst_extra(network, block, before.leaving, after.leaving),
    returning: try worst_extra(network, block, before.returning, after.returning),
  }
}

// A detour is never understated, wherever on the block a home is.
pub proof fn covers_every_home(
  network: Network,
  destinations: [Size],
  flows_before: [Flow],
  flows_after: [Flow],
  block: Size,
  before: Access,
  after: Access,
  found: Detour,
) {
  require before.describes(network, destinations, flows_before),
    after.describes(network, destinations, flows_after)
  require block < network.blocks.size, detour(network, block, before, after) == found
  claim all_grow_at_most(
    network, destinations, flows_before, flows_after, :leaving, block, found.leaving,
  )
  claim all_grow_at_most(
    network, destinations, flows_before, flows_after, :returning, block, found.returning,
  )

  all_returns(network, destinations, block, before.returning, after.returning, found.returning)
  all_returns(network, destinations, block, before.leaving, after.leaving, found.leaving)
  all_turned_around(
    network, destinations, before.leaving.flows, after.leaving.flows, flows_before, flows_after,
    block, found.leaving,
  )
}

// What's measured at the ends of the changed blocks holds for every destination.
pub proof fn covers_every_destination(
  network: Network,
  destinations: [Size],
  ends: [Size],
  flows_before: [Flow],
  flows_after: [Flow],
  block: Size,
  before: Access,
  after: Access,
  found: Detour,
) {
  require before.describes(network, ends, flows_before), after.describes(network, ends, flows_after)
  require has_changed_ends(network, flows_before, flows_after, ends)
  require is_accessible(network, destinations, flows_before, block)
  require detour(network, block, before, after) == found
  claim all_grow_at_most(
    network, destinations, flows_before, flows_after, :leaving, block, found.leaving,
  )
  claim all_grow_at_most(
    network, destinations, flows_before, flows_after, :returning, block, found.returning,
  )

  covers_every_home(network, ends, flows_before, flows_after, block, before, after, found)
  bounds_every_destination(
    network, destinations, ends, flows_before, flows_after, :leaving, block, found.leaving,
  )
  bounds_every_destination(
    network, destinations, ends, flows_before, flows_after, :returning, block, found.returning,
  )
}
