// Works out from the council's counts how many vehicles cut through, and on which blocks.
import ./network { Count, Flow, Leg, Network, Seconds }
import ./paths { Drive, Roadmap, are_times_from, is_on_a_fastest_drive }
import ./shortcuts { Shortcut, Survey, are_all, are_listed, saves_at_least }
import ./town { Town }

part proofs/traffic

// The counts of the trips that are shortcuts under these flows, and save at least the threshold.
pub spec fn tempted_by(town: Town, flows: [Flow], threshold: Seconds) -> [Count] {
  counts = town.counts else return []
  counts.filter(
    count => town.entrances.has(count.from)
      and town.entrances.has(count.to)
      and saves_at_least(town.network, flows, count.from, count.to, threshold)
  )
}

pub spec fn tempted(town: Town, flows: [Flow]) -> [Count] { tempted_by(town, flows, 1) }

pub spec fn amount_under(town: Town, flows: [Flow], found: [Shortcut], threshold: Seconds) -> Int {
  if town.counts is none {
    found.count(shortcut => shortcut.is_listed(town.network, flows, threshold))
  } else {
    tempted_by(town, flows, threshold).sum(count => count.vehicles)
  }
}

// Drivers may take any of the ways that tie for fastest, so a trip counts in full, once, on every
// block of any of them.
spec fn share(network: Network, flows: [Flow], count: Count, block: Size) -> Int {
  is_used = is_on_a_fastest_drive(
    network,
    flows,
    Leg { block, is_forward: true },
    count.from,
    count.to,
  ) or is_on_a_fastest_drive(network, flows, Leg { block, is_forward: false }, count.from, count.to)
  if is_used { count.vehicles } else { 0 }
}

spec fn load(network: Network, flows: [Flow], counts: [Count], block: Size) -> Int {
  claim result >= 0

  counts.sum(count => share(network, flows, count, block))
}

// Minor shortcuts count too, since their drivers still come.
pub spec fn through_traffic(town: Town, flows: [Flow], block: Size) -> Int {
  load(town.network, flows, tempted(town, flows), block)
}

pub spec fn are_by_block(town: Town, flows: [Flow], totals: [Int]) -> Bool {
  totals.size == town.network.blocks.size
    and every block, total in totals { total == through_traffic(town, flows, block) }
}

// The counts of the trips that are among these shortcuts.
fn cutting_through(town: Town, found: [Shortcut]) -> List<Count> {
  counts = town.counts else return []
  trips = Set.of(found.map(shortcut => shortcut.trip()))
  counts.filter(count => trips.has(count.trip()))
}

pub fn vehicles(town: Town, found: [Shortcut]) -> Int {
  cutting_through(town, found).sum(count => Int(count.vehicles))
}

// What schemes try to reduce: the vehicles on these shortcuts, or without counts, their number.
pub fn amount(town: Town, found: [Shortcut]) -> Int {
  if town.has_counts() { vehicles(town, found) } else { found.size }
}

// The entrances where counted trips start, or without counts, all of them. A shortcut that starts
// anywhere else adds nothing to the amount, or to the time saved.
pub fn starts(town: Town) -> List<Size> {
  counts = town.counts else return town.entrances
  Set.of(counts.map(count => count.from)).keys()
}

// The seconds that these shortcuts save, for all their vehicles, or without counts, for one each.
pub fn time_saved(town: Town, found: [Shortcut]) -> i128 {
  counts = town.counts else return shortcuts.total_saving(found)
  savings = Map.of(found, shortcut => (shortcut.trip(), shortcut.saving()))
  counts.sum(count => i128(count.vehicles) * (savings.get(count.trip()) else 0))
}

// Each block's through traffic, given the shortcuts that these flows leave.
pub fn by_block(town: Town, flows: [Flow], found: [Shortcut]) -> List<Int> {
  proved require are_all(town, flows, found)
  claim are_by_block(town, flows, result)

  proof finds_the_tempted(town, flows, found, 1)
  on_fastest_ways(town.network, flows, cutting_through(town, found))
}

pub fn by_block_today(town: Town) -> List<Int> {
  claim are_by_block(town, town.network.flows_today(), result)

  flows = town.network.flows_today()
  by_block(town, flows, shortcuts.find(town, flows))
}

fn on_fastest_ways(network: Network, flows: [Flow], counts: [Count]) -> List<Int> {
  claim result.size == network.blocks.size
  claim every block, total in result { total == load(network, flows, counts, block) }

  // A drive to a junction is a drive from it with every one-way street turned around.
  opposite = flows.map(flow => flow.reversed())
  from_starts = times_from(network, flows, counts.map(count => count.from))
  to_ends = times_from(network, opposite, counts.map(count => count.to))

  var totals = List.filled(network.blocks.size, 0)
  for count in counts {
    from_start = from_starts.get(count.from) else panic("every trip's start was measured")
    to_end = to_ends.get(count.to) else panic("every trip's end was measured")
    add_trip(edit totals, network, flows, count, from_start, to_end)
  }

  totals
}

// The best time to every junction, from each of these.
fn times_from(network: Network, flows: [Flow], starts: [Size]) -> Map<Size, List<Int?>> {
  claim every start, times in result {
    start < network.junctions.size and are_times_from(network, flows, start, times)
  }

  roadmap = Roadmap(network, flows, :time)
  var times = Map<Size, List<Int?>>()
  for start in starts {
    if not times.has(start) { times[start] = roadmap.drives_from(start).costs }
  }

  times
}

fn add_trip(
  edit totals: List<Int>,
  network: Network,
  flows: [Flow],
  count: Count,
  from_start: [Int?],
  to_end: [Int?],
) {
  proved require totals.size == network.blocks.size,
    are_trip_times(network, flows, count, from_start, to_end)
  claim totals.size == old totals.size
  claim every block, total in totals {
    total == (old totals)[block] + share(network, flows, count, block)
  }

  for block in 0..totals.size {
    (forward, backward) = (Leg { block, is_forward: true }, Leg { block, is_forward: false })
    if is_fastest_by(forward, network, flows, count, from_start, to_end)
        or is_fastest_by(backward, network, flows, count, from_start, to_end) {
      totals[block] += count.vehicles
    }
  }
}

// Whether the best drive by way of this leg is as fast as any. The times on either side of the leg
// include the delays at its ends, and leave out the one where the trip ends.
fn is_fastest_by(
  leg: Leg,
  network: Network,
  flows: [Flow],
  count: Count,
  from_start: [Int?],
  to_end: [Int?],
) -> Bool {
  proved require leg.block < network.blocks.size,
    are_trip_times(network, flows, count, from_start, to_end)
  claim result == is_on_a_fastest_drive(network, flows, leg, count.from, count.to)

  proof paths.fastest_just_if_times_add_up(
    network,
    flows,
    flows.map(flow => flow.reversed()),
    leg,
    count.from,
    count.to,
    from_start,
    to_end,
  )
  before = from_start[network.start_of(leg)] else return false
  after = to_end[network.end_of(leg)] else return false
  time = before + network.blocks[leg.block].seconds + after + network.junctions[count.to].delay
  flows[leg.block].allows(leg.is_forward) and from_start[count.to] == time
}

// A residential block's through traffic, today and under a scheme.
pub data Change { block: Size, today: Int, after: Int }

pub fn Change.gain(self) -> Int { @after - @today }

// The list has each residential block with through traffic today or under these flows, in order,
// and no other block.
pub spec fn are_changes(town: Town, flows: [Flow], listed: [Change]) -> Bool {
  flows_today = town.network.flows_today()
  (every at in 1..listed.size { listed[at - 1].block < listed[at].block })
    and (every change in listed {
      change.block < town.network.blocks.size
        and change.today == through_traffic(town, flows_today, change.block)
        and change.after == through_traffic(town, flows, change.block)
    })
    and every at, block in town.network.blocks {
      (any change in listed { change.block == at })
        == (block.kind == :residential
          and (through_traffic(town, flows_today, at) > 0 or through_traffic(town, flows, at) > 0))
    }
}

// Homes or no homes, no residential block's through traffic rises by more than the limit.
pub spec fn gains_at_most(town: Town, flows: [Flow], limit: Int) -> Bool {
  every at, block in town.network.blocks {
    if block.kind == :residential {
      through_traffic(town, flows, at) - through_traffic(town, town.network.flows_today(), at)
        <= limit
    }
  }
}

pub fn changes(network: Network, loads_today: [Int], loads_after: [Int]) -> List<Change> {
  require loads_today.size == network.blocks.size, loads_after.size == network.blocks.size
  claim every at in 1..result.size { result[at - 1].block < result[at].block }
  claim every change in result {
    change.block < loads_today.size
      and change.today == loads_today[change.block]
      and change.after == loads_after[change.block]
  }

  claim every at, block in network.blocks {
    (any change in result { change.block == at })
      == (block.kind == :residential and (loads_today[at] > 0 or loads_after[at] > 0))
  }

  var listed = List<Change>()
  for at, block in network.blocks {
    if block.kind == :residential and (loads_today[at] > 0 or loads_after[at] > 0) {
      listed.push(Change { block: at, today: loads_today[at], after: loads_after[at] })
    }
  }

  listed
}

pub fn changes_under(town: Town, flows: [Flow], found: [Shortcut]) -> List<Change> {
  proved require are_all(town, flows, found)
  claim are_changes(town, flows, result)

  changes(town.network, by_block_today(town), by_block(town, flows, found))
}

// It's 0 if no block gains.
pub fn largest_gain(listed: [Change]) -> Int {
  claim result >= 0 and every change in listed { change.after - change.today <= result }
  claim result == 0 or any change in listed { change.after - change.today == result }

  var largest = 0
  for change in listed { largest = max(largest, change.gain()) }
  largest
}

pub fn keeps_gain_limit(town: Town, flows: [Flow], found: [Shortcut], limit: Size) -> Bool {
  proved require are_all(town, flows, found)
  claim result == gains_at_most(town, flows, limit)

  largest_gain(changes_under(town, flows, found)) <= limit
}
