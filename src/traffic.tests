import ./model
import ./samples

test "the vehicles left and each block's through traffic match the model's" (
  seed: u64,
  choices: u64,
) {
  network = samples.tangle(seed)
  counts = samples.random_counts(network, seed)
  town = Town(network, counts: counts)
  flows = samples.shuffled_flows(network, choices)
  found = shortcuts.find(town, flows)
  expect vehicles(town, found) == model.traffic_left(network, counts, flows)

  totals = by_block(town, flows, found)
  for at, expected in model.through_traffic(network, counts, flows) {
    if network.blocks[at].kind == :residential { expect (at, totals[at]) == (at, expected) }
  }
}

// The lanes are open, but any way along one is slower.
test "a trip counts in full on each of the ways that tie, and both directions add up" {
  counts: List<Count> = [
    Count { from: 0, to: 2, vehicles: 50 },
    Count { from: 2, to: 0, vehicles: 7 },
  ]
  expect by_block_today(Town(samples.ladder(2), counts: counts))
    == [0, 0, 57, 57, 57, 57, 57, 57, 57, 57, 0, 0, 0]
}

test "a trip that only ties with the main road puts nothing on any block" {
  town =
    Town(samples.two_streets(oak_seconds: 100), counts: [Count { from: 0, to: 2, vehicles: 9 }])
  flows: List<Flow> = [:two_way, :two_way, :closed, :two_way]
  expect by_block(town, flows, shortcuts.find(town, flows)) == [0, 0, 0, 0]
}
