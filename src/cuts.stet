// Finds sets of legs that have to be stopped together. Where several streets are about as fast,
// stopping one only moves the traffic, so a search that adds a barrier at a time sees no progress.
import graph
import ./network { Flow, Leg, Seconds }
import ./paths { Roadmap }
import ./shortcuts { Shortcut }
import ./town { Town }

// The residential legs that lie on some drive that saves at least `threshold` on this trip.
fn tempting_legs(town: Town, flows: [Flow], shortcut: Shortcut, threshold: Seconds) -> List<Leg> {
  network = town.network
  from_start = Roadmap(network, flows, :time).drives_from(shortcut.from).costs
  to_end =
    Roadmap(network, flows.map(flow => flow.reversed()), :time).drives_from(shortcut.to).costs
  var legs = List<Leg>()
  for at, block in network.blocks {
    for is_forward in [true, false] {
      if block.kind == :main or not flows[at].allows(is_forward) { continue }
      leg = Leg { block: at, is_forward }
      before = from_start[network.start_of(leg)] else continue
      after = to_end[network.end_of(leg)] else continue
      if before + block.seconds + after + threshold <= shortcut.main_seconds { legs.push(leg) }
    }
  }

  legs
}

// Each cut has at most `max_size` legs, none of them on a route, and stops every tempting drive
// that keeps to residential streets. They share no legs, so the council's detour limit may allow
// one where it rules out another.
pub fn across(
  town: Town,
  flows: [Flow],
  shortcut: Shortcut,
  max_size: Size,
  threshold: Seconds = 1,
) -> List<List<Leg>> {
  legs = tempting_legs(town, flows, shortcut, threshold)
  ends = legs.map(leg => (Int(town.network.start_of(leg)), Int(town.network.end_of(leg))))
  pipes = graph.Network.from_edges(town.network.junctions.size, ends)
    else panic("every leg joins two junctions")

  // A minimum cut that's small enough never includes a leg with this capacity.
  uncuttable = u32(min(max_size, legs.size) + 1)
  var capacities = legs.map(leg => if town.route_along(leg) is none { u32(1) } else { uncuttable })
  var cuts = List<List<Leg>>()
  loop {
    flow = pipes.max_flow(shortcut.from, shortcut.to, capacities)
    if flow.total == 0 or flow.total >= uncuttable { return cuts }
    var cut = List<Leg>()
    for at, (start, end) in ends {
      if not flow.is_source_side[start] or flow.is_source_side[end] { continue }
      cut.push(legs[at])
      capacities[at] = uncuttable
    }

    cuts.push(cut)
  }
}
