import ./network { Route }
import ./samples

fn blocks_cut(town: Town, max_size: Size, threshold: Seconds = 1) -> List<List<Size>> {
  flows = town.network.flows_today()
  eastward = shortcuts.find(town, flows)[0]
  across(town, flows, eastward, max_size, threshold).map(cut => cut.map(leg => leg.block))
}

test "a ladder can be cut between any two lanes, if the budget allows" {
  town = Town(samples.ladder(3))
  expect blocks_cut(town, 3) == [[2, 6, 10], [3, 7, 11], [4, 8, 12], [5, 9, 13]]
  expect blocks_cut(town, 2) == []
}

test "a cut leaves routes alone" {
  bus = Route { name: "Bus", legs: [Leg { block: 6, is_forward: true }] }
  expect blocks_cut(Town(samples.ladder(3), [bus]), 3) == [[3, 7, 11], [4, 8, 12], [5, 9, 13]]
}

test "a street that doesn't beat the main road needn't be cut" {
  expect blocks_cut(Town(samples.two_streets(oak_seconds: 99)), 2) == [[2, 3]]
  expect blocks_cut(Town(samples.two_streets(oak_seconds: 100)), 2) == [[2]]
}

test "nor need one that saves less than the threshold" {
  town = Town(samples.two_streets(oak_seconds: 80))
  expect blocks_cut(town, 2, threshold: 20) == [[2, 3]]
  expect blocks_cut(town, 2, threshold: 21) == [[2]]
}
