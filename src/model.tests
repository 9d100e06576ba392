// A slow and obvious model of the spec, which calls none of the program's functions.
import ./network { Count, Flow, Network, Route, Seconds }

pub const no_way = 1_000_000_000

// The least cost between each pair of points, given links as (from, to, cost) and the toll for
// passing through each point.
fn least_costs(tolls: [Int], links: [(Int, Int, Int)]) -> List<List<Int>> {
  size = tolls.size
  var least = List.filled_by(size, a => List.filled_by(size, b => if a == b { 0 } else { no_way }))
  for (from, to, cost) in links { least[from][to] = min(least[from][to], cost) }
  for via in 0..size {
    for a in 0..size {
      for b in 0..size {
        least[a][b] = min(least[a][b], least[a][via] + tolls[via] + least[via][b])
      }
    }
  }

  least
}

// The seconds from leaving one junction to reaching another.
pub fn travel_times(network: Network, flows: [Flow]) -> List<List<Int>> {
  var links = List<(Int, Int, Int)>()
  for at, block in network.blocks {
    if flows[at] is :two_way | :forward { links.push((block.from, block.to, block.seconds)) }
    if flows[at] is :two_way | :backward { links.push((block.to, block.from, block.seconds)) }
  }

  least_costs(network.junctions.map(junction => Int(junction.delay)), links)
}

pub fn entrances(network: Network) -> List<Int> {
  var on_main = Set<Int>(), on_residential = Set<Int>()
  for block in network.blocks {
    edit ends = if block.kind == :main { on_main } else { on_residential }
    ends.add(block.from)
    ends.add(block.to)
  }

  on_main.intersection(on_residential).keys().sorted()
}

// Each trip that beats the main road, as (from, to, its seconds, the main road's seconds).
pub fn shortcuts(network: Network, flows: [Flow]) -> List<(Size, Size, Int, Int)> {
  main_blocks = network.blocks.filter(block => block.kind == :main)
  main_roads = Network { junctions: network.junctions, blocks: main_blocks }
  by_main = travel_times(main_roads, main_blocks.map(block => block.flow))
  by_any = travel_times(network, flows)
  var found = List<(Size, Size, Int, Int)>()
  ends = entrances(network)
  for a in ends {
    for b in ends {
      if by_any[a][b] < by_main[a][b] { found.push((a, b, by_any[a][b], by_main[a][b])) }
    }
  }

  found
}

// The shortcuts that aren't minor.
pub fn listed(
  network: Network,
  flows: [Flow],
  min_saving: Seconds?,
) -> List<(Size, Size, Int, Int)> {
  found = shortcuts(network, flows)
  least = min_saving else return found
  found.filter(((_, _, time, main)) => not (main - time < least))
}

// The counts of the trips that are among these shortcuts.
fn cutting_through(counts: [Count], found: [(Size, Size, Int, Int)]) -> List<Count> {
  counts.filter(count => found.any(((from, to, _, _)) => from == count.from and to == count.to))
}

// The vehicles on the listed shortcuts, or without counts, the number of those shortcuts.
pub fn traffic_left(
  network: Network,
  counts: List<Count>?,
  flows: [Flow],
  min_saving: Seconds? = none,
) -> Int {
  found = listed(network, flows, min_saving)
  given = counts else return found.size
  cutting_through(given, found).sum(count => Int(count.vehicles))
}

// The blocks of each way that gets from one junction to another in just this time.
pub fn ways_taking(
  network: Network,
  flows: [Flow],
  from: Int,
  to: Int,
  seconds: Int,
) -> List<List<Int>> {
  var ways = List<List<Int>>()
  for at, block in network.blocks {
    var ends = List<Int>()
    if block.from == from and flows[at] is :two_way | :forward { ends.push(block.to) }
    if block.to == from and flows[at] is :two_way | :backward { ends.push(block.from) }
    for end in ends {
      left = seconds - block.seconds
      if end == to and left == 0 { ways.push([at]) }
      if left <= 0 { continue }
      for rest in ways_taking(network, flows, end, to, left - network.junctions[end].delay) {
        ways.push([at] + rest)
      }
    }
  }

  ways
}

// Each residential block's through traffic, by listing every fastest way. A main road has none.
pub fn through_traffic(network: Network, counts: [Count], flows: [Flow]) -> List<Int> {
  times = travel_times(network, flows)
  var totals = List.filled(network.blocks.size, 0)
  for count in cutting_through(counts, shortcuts(network, flows)) {
    ways = ways_taking(network, flows, count.from, count.to, times[count.from][count.to])
    for at, block in network.blocks {
      if block.kind == :residential and ways.any(way => way.has(at)) {
        totals[at] += count.vehicles
      }
    }
  }

  totals
}

// The most that any block gains, or 0.
pub fn largest_gain(network: Network, counts: [Count], flows: [Flow]) -> Int {
  loads_today = through_traffic(network, counts, network.blocks.map(block => block.flow))
  var largest = 0
  for at, after in through_traffic(network, counts, flows) {
    largest = max(largest, after - loads_today[at])
  }

  largest
}

pub fn keeps_gain_limit(
  network: Network,
  counts: List<Count>?,
  flows: [Flow],
  limit: Size?,
) -> Bool {
  most = limit else return true
  largest_gain(network, counts else panic("a gain limit needs counts"), flows) <= most
}

// The meters between all points, with a home at every meter of one block. The points are the
// junctions, and then those homes in order. There's a home on each side of the block's middle.
fn distances_with_homes(network: Network, flows: [Flow], home_block: Int) -> List<List<Int>> {
  var links = List<(Int, Int, Int)>(), size = network.junctions.size
  for at, block in network.blocks {
    var pieces: List<(Int, Int, Int)> = [(block.from, block.to, block.meters)]
    if at == home_block {
      homes = block.meters + 2
      pieces = [(block.from, size, 0), (size + homes - 1, block.to, 0)]
      for home in 1..homes {
        is_middle = home == block.meters / 2 + 1
        if is_middle and flows[at] == :closed { continue }
        pieces.push((size + home - 1, size + home, if is_middle { 0 } else { 1 }))
      }

      size += homes
    } else if flows[at] == :closed {
      continue
    }

    for (from, to, meters) in pieces {
      if flows[at] != :backward { links.push((from, to, meters)) }
      if flows[at] != :forward { links.push((to, from, meters)) }
    }
  }

  least_costs(List.filled(size, 0), links)
}

// The most extra meters for any home on the block, leaving for either end of any residential block
// and returning from there, or none if one is cut off.
pub fn detour(network: Network, flows: [Flow], block: Int) -> (Int, Int)? {
  before = distances_with_homes(network, network.blocks.map(each => each.flow), block)
  after = distances_with_homes(network, flows, block)
  var leaving = 0, returning = 0
  residential = network.blocks.filter(each => each.kind == :residential)
  for end in residential.map(each => each.from) + residential.map(each => each.to) {
    for home in network.junctions.size..after.size {
      if after[home][end] == no_way or after[end][home] == no_way { return none }
      leaving = max(leaving, after[home][end] - before[home][end])
      returning = max(returning, after[end][home] - before[end][home])
    }
  }

  (leaving, returning)
}

// Whether these flows keep every rule but the number of barriers.
pub fn is_lawful(network: Network, routes: [Route], flows: [Flow], detour_limit: Int) -> Bool {
  for route in routes {
    for leg in route.legs {
      wrong_way: Flow = if leg.is_forward { :backward } else { :forward }
      if flows[leg.block] == :closed or flows[leg.block] == wrong_way { return false }
    }
  }

  for at, block in network.blocks {
    if block.kind == :main and flows[at] != block.flow { return false }
    if block.kind == :main and block.homes == 0 { continue }
    (leaving, returning) = detour(network, flows, at) else return false
    if block.homes > 0 and (leaving > detour_limit or returning > detour_limit) { return false }
  }

  true
}
