import ./model
import ./samples
import ./traffic

test "finds just the model's shortcuts" (seed: u64, changes: u64) {
  network = samples.tangle(seed)
  town = Town(network)
  flows = samples.shuffled_flows(network, changes)
  expect find(town, flows).map(found => (found.from, found.to, found.seconds, found.main_seconds))
    == model.shortcuts(network, flows)
}

test "closing one street cures nothing while the next still beats the main road" {
  town = Town(samples.two_streets(oak_seconds: 99))
  expect find_traced(town, [:two_way, :two_way, :closed, :forward]) == [
    Traced {
      shortcut: Shortcut { from: 0, to: 2, seconds: 99, main_seconds: 100 },
      legs: [Leg { block: 3, is_forward: true }],
    },
  ]
}

test "a tie doesn't beat the main road" {
  town = Town(samples.two_streets(oak_seconds: 100))
  expect find(town, [:two_way, :two_way, :closed, :two_way]).is_empty()
}

test "a shortcut that saves exactly the threshold isn't minor" {
  town = Town(samples.two_streets(oak_seconds: 80))
  flows: List<Flow> = [:two_way, :two_way, :closed, :two_way]
  (at_saving, above_saving) =
    (Survey(town, flows, threshold: 20), Survey(town, flows, threshold: 21))
  expect at_saving.all.size == 2 and at_saving.listed == at_saving.all
  expect above_saving.all == at_saving.all and above_saving.listed.is_empty()
}

test "a driver may follow the main road to another way in" {
  town = Town(
    samples.from_rows(
      "A,0\nB,0\nLights,60\nC,0",
      """
        High Road,A,B,main,100,10,0,no
        High Road,B,Lights,main,100,10,0,no
        High Road,Lights,C,main,100,10,0,no
        Elm Street,A,C,residential,200,30,5,no
        Oak Street,B,C,residential,200,30,5,no
        """,
    )
  )
  found = find(town, [:two_way, :two_way, :two_way, :closed, :two_way])
  expect found.has(Shortcut { from: 0, to: 3, seconds: 40, main_seconds: 90 })
}

test "the quicker search finds every shortcut from where a counted trip starts" (seed: u64) {
  town = samples.tangled_town(seed)
  flows = samples.shuffled_flows(town.network, seed)
  counts = copy samples.random_counts(town.network, seed).first_items(each(0, 2, 99))
  expect find_from(town, flows, traffic.starts(Town(town.network, counts: counts)))
    == find(town, flows).filter(shortcut => counts.any(count => count.from == shortcut.from))
}
