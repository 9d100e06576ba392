import random
import ./model
import ./network { Count, Leg, Route }
import ./samples

const generous = Limits { barriers: 9, detour_meters: 9999 }
const planter_on_elm = Barrier { block: 2, device: :planter }

test "accepts just the schemes that the model does" (seed: u64, choices: u64) {
  town = samples.tangled_town(seed, has_counts: each(false, true))
  var rng = random.new(choices), barriers = List<Barrier>(), flows = town.network.flows_today()
  for at, block in town.network.blocks {
    if block.kind == :main or rng.below(4) > 0 { continue }
    choice = rng.below(3)
    barriers.push(Barrier { block: at, device: Device.all[choice] })
    flows[at] = [Flow.closed, Flow.forward, Flow.backward][choice]
  }

  limits = Limits {
    barriers: rng.below(4),
    detour_meters: rng.below(20),
    gain_vehicles: if town.has_counts() and rng.below(3) > 0 { rng.below(6) } else { none },
    min_saving: if each(false, true) { 1 + rng.below(8) } else { none },
  }

  is_lawful = barriers.size <= limits.barriers
    and model.is_lawful(town.network, town.routes, flows, limits.detour_meters)
    and model.keeps_gain_limit(town.network, town.counts, flows, limits.gain_vehicles)
  scheme = assess(town, limits, barriers) catch _ {
    expect not is_lawful
    return
  }

  expect is_lawful
  expect scheme.shortcuts.all.size == model.shortcuts(town.network, flows).size
  expect scheme.traffic_left
    == model.traffic_left(town.network, town.counts, flows, limits.min_saving)
  expect scheme.detours.size == town.network.blocks.count(block => block.homes > 0)
}

test "a detour may equal the limit, but not exceed it" {
  town = Town(samples.two_streets(oak_seconds: 50))
  scheme = assess(town, Limits { barriers: 1, detour_meters: 300 }, [planter_on_elm])
  expect scheme.burden(town.network) == 10 * 600 + 6 * 80
  expect assess(town, Limits { barriers: 1, detour_meters: 299 }, [
    planter_on_elm,
  ]) fails :detour_too_long
}

test "a block with no homes may gain the limit, but no more" {
  town = Town(samples.two_streets(oak_seconds: 50, oak_homes: 0), counts: [
    Count { from: 0, to: 2, vehicles: 30 },
    Count { from: 2, to: 0, vehicles: 5 },
  ])
  expect assess(town, Limits { ..generous, gain_vehicles: 35 }, [planter_on_elm]).traffic_left == 35
  expect assess(town, Limits { ..generous, gain_vehicles: 34 }, [
    planter_on_elm,
  ]) fails :gain_too_large

  // It's the whole scheme that's judged.
  both: List<Barrier> = [planter_on_elm, Barrier { block: 3, device: :planter }]
  expect assess(town, Limits { ..generous, gain_vehicles: 0 }, both).traffic_left == 0
}

test "a route's block may only get a sign that points its way" {
  bus = Route { name: "Bus", legs: [Leg { block: 2, is_forward: true }] }
  town = Town(samples.two_streets(oak_seconds: 50), [bus])
  expect assess(town, generous, [Barrier { block: 2, device: :sign_forward }]).barriers.size == 1
  device = each(Device.planter, Device.sign_backward)
  expect assess(town, generous, [Barrier { block: 2, device }]) fails :closes_route
}

test "the budget is kept, and main roads are left alone" {
  town = Town(samples.two_streets(oak_seconds: 50))
  expect assess(town, Limits { ..generous, barriers: 0 }, [planter_on_elm]) fails :too_many_barriers
  expect assess(town, generous, [
    Barrier { block: 0, device: each(Device.all) },
  ]) fails :on_main_road
}

// Otherwise the last would hide the first, and a planter could be printed on a bus route.
test "a block gets one barrier at most" {
  bus = Route { name: "Bus", legs: [Leg { block: 2, is_forward: true }] }
  town = Town(samples.two_streets(oak_seconds: 50), [bus])
  barriers: List<Barrier> = [
    Barrier { block: 2, device: each(Device.all) },
    Barrier { block: 3, device: :sign_backward },
    Barrier { block: 2, device: :sign_forward },
  ]
  expect assess(town, generous, barriers) fails :two_on_one_block
}

test "two signs can't make a trap, even where nobody lives" {
  town = Town(
    samples.from_rows(
      "A,0\nB,0\nC,0",
      """
        High,A,B,main,9,9,0,no
        Elm,A,C,residential,9,1,0,no
        Elm,B,C,residential,9,1,0,no
        """,
    )
  )
  signs = [1, 2].map(block => Barrier { block, device: :sign_forward })
  expect assess(town, generous, signs) fails :cuts_off_block
}
