// Networks for the tests.
import random
import ./input
import ./model
import ./network { Block, Count, Flow, Junction, Kind, Leg, Network, Route }
import ./town { Town }

pub const junction_header = "name,delay_seconds\n"
pub const street_header = "street,from,to,kind,meters,seconds,homes,one_way\n"
pub const route_header = "name,one_way,junctions\n"
pub const count_header = "from,to,vehicles\n"

// High Road takes 100 s from West (0) through Lights (1) to East (2), in blocks 0 and 1.
pub const high_road_junctions = "West,0\nLights,60\nEast,0\n"
pub const high_road = """
  High Road,West,Lights,main,200,20,0,no
  High Road,Lights,East,main,200,20,0,no

  """

// A ring of main road with a tangle of residential streets, which may be one-way, run side by side
// or loop back. Its numbers are small, so that ties are common. Every junction can reach every
// other.
pub fn tangle(seed: u64) -> Network {
  var rng = random.new(seed), blocks = List<Block>()
  ring = 3 + rng.below(4)
  size = ring + 1 + rng.below(4)
  ring_flow: Flow = if rng.below(8) == 0 { :forward } else { :two_way }
  for at in 0..ring {
    blocks.push(random_block(edit rng, at, (at + 1) % ring, :main, ring_flow))
  }

  for at in ring..size {
    earlier = rng.below(at)
    blocks.push(random_block(edit rng, at, earlier, :residential, :two_way))
  }

  for _ in 0..2 + rng.below(4) {
    (from, to) = (rng.below(size), rng.below(size))
    flow: Flow = if rng.below(3) == 0 { :forward } else { :two_way }
    blocks.push(random_block(edit rng, from, to, :residential, flow))
  }

  junctions = List.filled_by(size, at => {
    Junction { name: "J{at}", delay: u32(if at < ring { rng.below(3) * 4 } else { rng.below(2) }) }
  })

  Network { junctions, blocks }
}

fn random_block(edit rng: random.Rng, from: Int, to: Int, kind: Kind, flow: Flow) -> Block {
  Block {
    street: "Street {rng.below(1000)}",
    from,
    to,
    kind,
    meters: 1 + rng.below(7),
    seconds: 1 + rng.below(5),
    homes: u32(rng.below(3)),
    flow,
  }
}

// Today's flows, with about a third of the residential ones changed at random.
pub fn shuffled_flows(network: Network, seed: u64) -> List<Flow> {
  var rng = random.new(seed)
  network.blocks.map(block => {
    if block.kind == :residential and rng.below(3) == 0 {
      Flow.all[rng.below(4)]
    } else {
      block.flow
    }
  })
}

pub fn from_rows(junction_rows: Str, street_rows: Str) -> Network {
  input.read_network(junction_header + junction_rows, street_header + street_rows)
}

// High Road, and then these streets, from block 2 on.
pub fn beside_high_road(street_rows: Str) -> Network {
  from_rows(high_road_junctions, high_road + street_rows)
}

// Beside High Road, Elm Street (block 2) takes 40 s, and Oak Street (block 3) takes `oak_seconds`.
pub fn two_streets(oak_seconds: Int, oak_meters: Int = 300, oak_homes: Int = 6) -> Network {
  beside_high_road("""
    Elm Street,West,East,residential,260,40,10,no
    Oak Street,West,East,residential,{oak_meters},{oak_seconds},{oak_homes},no
    """)
}

// Beside High Road, Elm Street (block 2) takes 40 s, and only runs from West to East.
pub fn one_way_elm(other_rows: Str = "") -> Network {
  beside_high_road("Elm Street,West,East,residential,260,40,10,yes\n{other_rows}")
}

// A tangle in which a bus drives along about one block in eight.
pub fn tangled_town(seed: u64, has_counts: Bool = false) -> Town {
  network = tangle(seed)
  var rng = random.new(~seed), legs = List<Leg>()
  for at, block in network.blocks {
    if rng.below(8) > 0 { continue }
    legs.push(Leg { block: at, is_forward: block.flow == :forward or rng.below(2) == 0 })
  }

  counts: List<Count>? = if has_counts { random_counts(network, seed) } else { none }
  Town(network, [Route { name: "Bus", legs }], counts)
}

// Small counts, some of them 0, for about two in three of the trips between entrances.
pub fn random_counts(network: Network, seed: u64) -> List<Count> {
  var rng = random.new(seed ^ 0x5555), counts = List<Count>()
  entrances = model.entrances(network)
  for from in entrances {
    for to in entrances {
      if from == to or rng.below(3) == 0 { continue }
      counts.push(Count { from, to, vehicles: u32(rng.below(4) * (1 + rng.below(4))) })
    }
  }

  rng.shuffle(edit counts)
  counts
}

// A counted town with a quick one-way street of two to four more blocks, and their number. They
// come last. It may change its name, share it with a block elsewhere, or have a one-way side road.
pub fn town_with_one_way_street(seed: u64) -> (Town, Size) {
  town = tangled_town(seed)
  var rng = random.new(seed ^ 0x3333), junctions = copy town.network.junctions
  var blocks = copy town.network.blocks, stops: List<Int> = [rng.below(junctions.size)]
  (size, length, naming) = (junctions.size, 2 + rng.below(3), rng.below(4))
  for _ in 1..length {
    stops.push(junctions.size)
    junctions.push(Junction { name: "J{junctions.size}", delay: 0 })
  }

  stops.push(rng.below(size))
  if naming == 0 { blocks[blocks.size - 1].street = "Elm" }
  if naming == 1 {
    blocks.push(random_block(edit rng, stops[1], rng.below(size), :residential, :forward))
  }

  for at in 0..length {
    block = random_block(edit rng, stops[at], stops[at + 1], :residential, :forward)
    blocks.push(Block { ..block, street: if naming == 2 { "Elm {at}" } else { "Elm" }, seconds: 1 })
  }

  network = Network { junctions, blocks }
  (Town(network, town.routes, random_counts(network, seed)), length)
}

// Side-by-side streets of four equal blocks from West (0) to East (2), with lanes between them.
// Every way through beats High Road. Block 2 + 4 * street + step is that step of that street.
pub fn ladder(streets: Int) -> Network {
  var junctions = "West,0\nLights,600\nEast,0\n"
  var rows = "High,West,Lights,main,200,20,0,no\nHigh,Lights,East,main,200,20,0,no\n", lanes = ""
  for street in 0..streets {
    stops: List<Text> = ["West", "{street}a", "{street}b", "{street}c", "East"]
    for step in 0..4 {
      rows.add("Street {street},{stops[step]},{stops[step + 1]},residential,100,12,5,no\n")
    }

    for lane in ["a", "b", "c"] {
      junctions.add("{street}{lane},0\n")
      if street > 0 {
        lanes.add("Lane {lane},{street - 1}{lane},{street}{lane},residential,60,8,2,no\n")
      }
    }
  }

  from_rows(junctions, rows + lanes)
}
