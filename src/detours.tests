import ./model
import ./samples

fn detour_under(network: Network, flows: [Flow], block: Size) -> Detour? {
  ends = ends_of_changed_blocks(network, flows)
  access_today = Access(network, ends, network.flows_today())
  detour(network, block, access_today, Access(network, ends, flows))
}

test "matches a model that has a home at every meter" (seed: u64, changes: u64) {
  network = samples.tangle(seed)
  flows = samples.shuffled_flows(network, changes)
  for block in 0..network.blocks.size {
    expect detour_under(network, flows, block).map(found => (found.leaving, found.returning))
      == model.detour(network, flows, block)
  }
}

test "the home beside a planter goes round by the next street" {
  network = samples.two_streets(oak_seconds: 50)
  flows: List<Flow> = [:two_way, :two_way, :closed, :two_way]
  expect detour_under(network, flows, 2) == Detour { leaving: 300, returning: 300 }

  // A home at the end of Oak Street used to take Elm Street, which is 40 m shorter.
  expect detour_under(network, flows, 3) == Detour { leaving: 40, returning: 40 }
}

test "a home at the start of a one-way block drives all the way round" {
  network = samples.two_streets(oak_seconds: 50)
  flows: List<Flow> = [:two_way, :two_way, :forward, :two_way]
  expect detour_under(network, flows, 2) == Detour { leaving: 560, returning: 560 }
}

test "a barrier in a dead end cuts its homes off" {
  network =
    samples.from_rows("A,0\nB,0\nC,0", "High,A,B,main,9,9,0,no\nEnd,B,C,residential,9,9,1,no")
  expect detour_under(network, [:two_way, each(Flow.closed, Flow.forward, Flow.backward)], 1)
    is none
}
