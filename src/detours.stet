// How much farther each block's residents have to drive, to or from any entrance.
import ./network { Block, Flow, Network }
import ./paths { Roadmap }

// A place on a block, `along` meters from its `from`. A planter stands halfway along, so the places
// just before and just after it differ only in `is_in_first_half`.
data Spot { along: Int, is_in_first_half: Bool }

// A detour is longest at one end of a half of the block.
fn ends_of_halves(block: Block) -> [Spot; 4] {
  middle = Int(block.meters) / 2
  [
    Spot { along: 0, is_in_first_half: true },
    Spot { along: middle, is_in_first_half: true },
    Spot { along: middle, is_in_first_half: false },
    Spot { along: block.meters, is_in_first_half: false },
  ]
}

// The meters to a spot from one entrance, given the meters from there to each junction. Each half
// of a closed block is a two-way dead end.
fn meters_to(spot: Spot, block: Block, flow: Flow, to_junctions: [Int?]) -> Int? {
  var shortest: Int? = none
  if flow.allows(true) or (flow == :closed and spot.is_in_first_half) {
    if to_junctions[block.from] is some(meters) { shortest = meters + spot.along }
  }

  if flow.allows(false) or (flow == :closed and not spot.is_in_first_half) {
    if to_junctions[block.to] is some(meters) {
      from_far_end = meters + block.meters - spot.along
      shortest = min(shortest else from_far_end, from_far_end)
    }
  }

  shortest
}

// The meters from each entrance to each junction, under these flows.
type Approaches { flows: List<Flow>, meters: List<List<Int?>> }

fn Approaches.new(network: Network, entrances: [Size], take flows: List<Flow>) -> Approaches {
  roadmap = Roadmap(network, flows, :distance)
  Approaches { flows, meters: entrances.map(entrance => roadmap.drives_from(entrance).costs) }
}

// The most that any drive to a spot on the block has grown, or none if one of them is impossible.
fn worst_extra(network: Network, at: Size, before: Approaches, after: Approaches) -> Int? {
  block = network.blocks[at]
  var worst = 0
  for entrance in 0..before.meters.size {
    for spot in ends_of_halves(block) {
      meters_before = try meters_to(spot, block, before.flows[at], before.meters[entrance])
      meters_after = try meters_to(spot, block, after.flows[at], after.meters[entrance])
      worst = max(worst, meters_after - meters_before)
    }
  }

  worst
}

// A drive to an entrance is a drive from it with every one-way street turned around.
pub type Access { leaving: Approaches, returning: Approaches }

pub fn Access.new(network: Network, entrances: [Size], flows: [Flow]) -> Access {
  Access {
    leaving: Approaches(network, entrances, flows.map(flow => flow.reversed())),
    returning: Approaches(network, entrances, copy flows),
  }
}

// The extra meters for the block's worst-placed home, by the entrance that's worst for it.
pub data Detour { leaving: Int, returning: Int }

pub fn Detour.longest(self) -> Int { max(@leaving, @returning) }

// It's none if some part of the block can't be driven to, or from, some entrance.
pub fn detour(network: Network, block: Size, before: Access, after: Access) -> Detour? {
  Detour {
    leaving: try worst_extra(network, block, before.leaving, after.leaving),
    returning: try worst_extra(network, block, before.returning, after.returning),
  }
}
