// Works out from the council's counts how many vehicles cut through, and on which blocks.
import ./network { Count, Flow, Leg, Network }
import ./paths { Roadmap }
import ./shortcuts { Shortcut }
import ./town { Town }

// The counts of the trips that are among these shortcuts.
fn cutting_through(town: Town, found: [Shortcut]) -> List<Count> {
  counts = town.counts else return []
  trips = Set.of(found.map(shortcut => shortcut.trip()))
  counts.filter(count => trips.has(count.trip()))
}

pub fn vehicles(town: Town, found: [Shortcut]) -> Int {
  cutting_through(town, found).sum(count => Int(count.vehicles))
}

// What schemes try to reduce: the vehicles on these shortcuts, or without counts, their number.
pub fn amount(town: Town, found: [Shortcut]) -> Int {
  if town.has_counts() { vehicles(town, found) } else { found.size }
}

// The seconds that these shortcuts save, for all their vehicles, or without counts, for one each.
pub fn time_saved(town: Town, found: [Shortcut]) -> i128 {
  counts = town.counts else return shortcuts.total_saving(found)
  savings = Map.of(found, shortcut => (shortcut.trip(), shortcut.saving()))
  counts.sum(count => i128(count.vehicles) * (savings.get(count.trip()) else 0))
}

// Each block's through traffic, given the shortcuts that these flows leave. Drivers may take any of
// the ways that tie for fastest, so a trip counts in full on every block of any of them.
pub fn by_block(town: Town, flows: [Flow], found: [Shortcut]) -> List<Int> {
  network = town.network
  counts = cutting_through(town, found)
  from_starts = times_from(network, flows, counts.map(count => count.from))

  // A drive to a junction is a drive from it with every one-way street turned around.
  to_ends = times_from(network, flows.map(flow => flow.reversed()), counts.map(count => count.to))

  var totals = List.filled(network.blocks.size, 0)
  for count in counts {
    from_start = from_starts.get(count.from) else panic("every trip's start was measured")
    to_end = to_ends.get(count.to) else panic("every trip's end was measured")
    for block in 0..totals.size {
      if is_fastest_by(network, flows, from_start, to_end, count.to, Leg {
        block,
        is_forward: true,
      })
          or is_fastest_by(network, flows, from_start, to_end, count.to, Leg {
            block,
            is_forward: false,
          }) {
        totals[block] += count.vehicles
      }
    }
  }

  totals
}

// The best time to every junction, from each of these.
fn times_from(network: Network, flows: [Flow], starts: [Size]) -> Map<Size, List<Int?>> {
  roadmap = Roadmap(network, flows, :time)
  var times = Map<Size, List<Int?>>()
  for start in starts {
    if not times.has(start) { times[start] = roadmap.drives_from(start).costs }
  }

  times
}

// Whether the best drive by way of this leg is as fast as any. The times on either side of the leg
// include the delays at its ends, and leave out the one at `to`.
fn is_fastest_by(
  network: Network,
  flows: [Flow],
  from_start: [Int?],
  to_end: [Int?],
  to: Size,
  leg: Leg,
) -> Bool {
  before = from_start[network.start_of(leg)] else return false
  after = to_end[network.end_of(leg)] else return false
  flows[leg.block].allows(leg.is_forward)
    and from_start[to]
      == before + network.blocks[leg.block].seconds + after + network.junctions[to].delay
}

pub fn by_block_today(town: Town) -> List<Int> {
  flows = town.network.flows_today()
  by_block(town, flows, shortcuts.find(town, flows))
}

// A residential block's through traffic, today and under a scheme.
pub data Change { block: Size, today: Int, after: Int }

pub fn Change.gain(self) -> Int { @after - @today }

// Lists the residential blocks that have through traffic today or after, in order.
pub fn changes(network: Network, today: [Int], after: [Int]) -> List<Change> {
  var listed = List<Change>()
  for at, block in network.blocks {
    if block.kind == :residential and (today[at] > 0 or after[at] > 0) {
      listed.push(Change { block: at, today: today[at], after: after[at] })
    }
  }

  listed
}

pub fn changes_under(town: Town, flows: [Flow], found: [Shortcut]) -> List<Change> {
  changes(town.network, by_block_today(town), by_block(town, flows, found))
}

// It's 0 if no block gains.
pub fn largest_gain(listed: [Change]) -> Int {
  var largest = 0
  for change in listed { largest = max(largest, change.gain()) }
  largest
}
