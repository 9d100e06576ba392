import ./model
import ./samples

test "the fastest times match the model's" (seed: u64, changes: u64) {
  network = samples.tangle(seed)
  flows = samples.shuffled_flows(network, changes)
  roadmap = Roadmap(network, flows, :time)
  for start, times in model.travel_times(network, flows) {
    drives = roadmap.drives_from(start)
    for end, time in times {
      last_delay = if end == start { 0 } else { Int(network.junctions[end].delay) }
      expect drives.costs[end] == if time == model.no_way { none } else { time + last_delay }
    }
  }
}

test "the legs join up, are legal and add up to the cost" (
  seed: u64,
  changes: u64,
  measure: Measure,
) {
  network = samples.tangle(seed)
  flows = samples.shuffled_flows(network, changes)
  roadmap = Roadmap(network, flows, measure)
  drives = roadmap.drives_from(0)
  for end, cost in drives.costs {
    if cost is none { continue }
    var at = 0, total = 0
    for leg in roadmap.legs_to(drives, end) {
      expect network.start_of(leg) == at and flows[leg.block].allows(leg.is_forward)
      at = network.end_of(leg)
      total += leg_cost(network, leg, measure)
    }

    expect at == end and cost == total
  }
}
