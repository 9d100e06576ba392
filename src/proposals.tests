import ./model
import ./network { Count }
import ./samples
import ./schemes { Barrier, Device }
import ./search

const limits = Limits { barriers: 3, detour_meters: 9999 }

fn chosen(
  town: Town,
  plans: [List<Barrier>],
  count: Size,
  asked: Limits = limits,
) -> List<List<Barrier>> {
  found = plans.map(plan => schemes.assess(town, asked, plan))
  choose(town, asked, found, count).map(scheme => scheme.barriers)
}

fn on_elm(device: Device) -> Barrier { Barrier { block: 2, device } }
fn on_oak(device: Device) -> Barrier { Barrier { block: 3, device } }

test "a scheme that only moves the traffic isn't proposed" {
  expect chosen(Town(samples.two_streets(oak_seconds: 50)), [[], [on_elm(:planter)]], 3) == []
}

test "an idle barrier is taken out" {
  town = Town(samples.two_streets(oak_seconds: 100))
  expect chosen(town, [[on_elm(:planter), on_oak(:planter)], [on_elm(:planter)]], 3)
    == [[on_elm(:planter)]]
}

test "a barrier on a minor shortcut is idle, unless the gain limit needs it" {
  town = Town(samples.two_streets(oak_seconds: 90), counts: [Count { from: 0, to: 2, vehicles: 9 }])
  both: List<Barrier> = [on_elm(:planter), on_oak(:planter)]
  asked = Limits { ..limits, min_saving: 20 }
  expect chosen(town, [both], 3, asked) == [[on_elm(:planter)]]
  expect chosen(town, [both], 3, Limits { ..asked, gain_vehicles: 8 }) == [both]
}

test "with counts, a scheme that only cures an empty shortcut isn't proposed" {
  town = Town(samples.two_streets(oak_seconds: 50), counts: [Count { from: 0, to: 2, vehicles: 9 }])
  expect chosen(town, [[on_elm(:sign_forward), on_oak(:sign_forward)]], 3) == []
  expect chosen(town, [[on_elm(:planter), on_oak(:sign_backward)]], 3)
    == [[on_elm(:planter), on_oak(:sign_backward)]]
}

test "with counts, a scheme may swap a shortcut for a quieter one, but not for one as busy" {
  network = samples.one_way_elm()
  (westward, is_proposed) = each((u32(8), true), (u32(9), false))
  town = Town(network, counts: [
    Count { from: 0, to: 2, vehicles: 9 },
    Count { from: 2, to: 0, vehicles: westward },
  ])
  expect chosen(town, [[on_elm(:sign_backward)]], 3).size == if is_proposed { 1 } else { 0 }
}

test "a cheaper scheme is offered ahead of an outclassed one" {
  town = Town(
    samples.from_rows(
      "A,0\nLights,60\nB,0\nC,0\nBridge,60",
      """
        High,A,Lights,main,100,10,0,no
        High,Lights,B,main,100,10,0,no
        Elm,A,B,residential,100,20,5,no
        Oak,B,C,residential,100,20,5,no
        High,B,Bridge,main,100,10,0,no
        High,Bridge,C,main,100,10,0,no
        """,
    )
  )
  both: List<Barrier> = [on_elm(:planter), on_oak(:planter)]
  outclassed: List<Barrier> = [on_elm(:planter), on_oak(:sign_forward)]
  cheaper: List<Barrier> = [on_elm(:planter)]
  expect chosen(town, [cheaper, outclassed, both], 2) == [both, cheaper]
  expect chosen(town, [cheaper, outclassed, both], 3) == [both, outclassed, cheaper]
}

test "by the model, every proposal is lawful, leaves less traffic and needs all its barriers" (
  seed: u64,
  budget: u8,
  detour: u8,
  gain: u8?,
  saving: u8,
) {
  town = samples.tangled_town(seed, has_counts: each(false, true))
  network = town.network
  asked = Limits {
    barriers: budget % 5,
    detour_meters: 4 + detour % 20,
    gain_vehicles: if town.has_counts() and gain is some(most) { most % 8 } else { none },
    min_saving: if each(false, true) { 1 + saving % 8 } else { none },
  }

  found = search.explore(town, asked)
  proposed = choose(town, asked, found, 3)
  traffic_today = model.traffic_left(network, town.counts, network.flows_today(), asked.min_saving)
  fewest = found.map(scheme => scheme.traffic_left).min() else panic("no barriers is lawful")
  expect if proposed.is_empty() {
    fewest == traffic_today
  } else {
    proposed[0].traffic_left <= fewest
  }

  for scheme in proposed {
    flows = schemes.flows_with(network, scheme.barriers)
    left = model.traffic_left(network, town.counts, flows, asked.min_saving)
    expect scheme.barriers.size <= asked.barriers and left < traffic_today
    expect model.is_lawful(network, town.routes, flows, asked.detour_meters)
    expect model.keeps_gain_limit(network, town.counts, flows, asked.gain_vehicles)
    for barrier in scheme.barriers {
      var without = copy flows
      without[barrier.block] = network.blocks[barrier.block].flow
      expect model.traffic_left(network, town.counts, without, asked.min_saving) > left
        or not model.is_lawful(network, town.routes, without, asked.detour_meters)
        or not model.keeps_gain_limit(network, town.counts, without, asked.gain_vehicles)
    }
  }
}

// The traffic left, the barriers, and the meters of all homes' detours.
fn model_standing(town: Town, asked: Limits, scheme: Scheme) -> (Int, Int, Int) {
  network = town.network
  flows = schemes.flows_with(network, scheme.barriers)
  var meters = 0
  for at, block in network.blocks {
    if block.homes == 0 { continue }
    (leaving, returning) = model.detour(network, flows, at) else panic("the scheme is lawful")
    meters += block.homes * (leaving + returning)
  }

  (model.traffic_left(network, town.counts, flows, asked.min_saving), scheme.barriers.size, meters)
}

test "schemes are listed best first, and an outclassed one only makes up the number" {
  set_time_limit(120s)
  has_counts = each(false, true)
  asked = each(limits, Limits { ..limits, min_saving: 4 })
  for seed in 0..200 {
    town = samples.tangled_town(u64(seed), has_counts)
    found = search.explore(town, asked)
    every_one =
      choose(town, asked, found, found.size).map(each => model_standing(town, asked, each))
    expect every_one.is_sorted()

    is_outclassed =
      every_one.map(a => every_one.any(b => b != a and b.0 <= a.0 and b.1 <= a.1 and b.2 <= a.2))
    var preferred = List<(Int, Int, Int)>(), others = List<(Int, Int, Int)>()
    for at, standing in every_one {
      if is_outclassed[at] { others.push(standing) } else { preferred.push(standing) }
    }

    for count in 1..4 {
      few = choose(town, asked, found, count).map(each => model_standing(town, asked, each))
      expect (seed, few) == (seed, (preferred + others).first_items(count).sorted())
    }
  }
}
