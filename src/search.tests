import ./network { Block, Count, Leg, Network, Route }
import ./samples
import ./schemes { Barrier, Device }

// The least traffic that any lawful scheme leaves, by trying every barrier on every block.
fn fewest_possible(town: Town, limits: Limits, plan: Plan = [], first_block: Int = 0) -> Int {
  var fewest = schemes.assess(town, limits, plan).traffic_left catch _ { Int.max_value() }
  if plan.size == limits.barriers { return fewest }
  for block in first_block..town.network.blocks.size {
    if town.network.blocks[block].kind == :main { continue }
    for device in Device.all {
      fewest =
        min(fewest, fewest_possible(town, limits, plan + [Barrier { block, device }], block + 1))
    }
  }

  fewest
}

fn fewest_found(town: Town, limits: Limits) -> Int {
  explore(town, limits).map(scheme => scheme.traffic_left).min() else panic("no barriers is lawful")
}

test "it follows the traffic to the next street" {
  town = Town(samples.two_streets(oak_seconds: 40, oak_meters: 260, oak_homes: 10))
  expect fewest_found(town, Limits { barriers: 0, detour_meters: 400 }) == 2
  expect fewest_found(town, Limits { barriers: 1, detour_meters: 400 }) == 2
  expect fewest_found(town, Limits { barriers: 2, detour_meters: 400 }) == 0
  expect fewest_found(town, Limits { barriers: 2, detour_meters: 399 }) == 2
}

// The search isn't exhaustive, so these are fixed towns.
fn compare_with_trying_everything(
  has_counts: Bool = false,
  has_gain_limit: Bool = false,
  has_min_saving: Bool = false,
) {
  for seed in 0..1000 {
    town = samples.tangled_town(u64(seed), has_counts)
    limits = Limits {
      barriers: 1 + seed % 3,
      detour_meters: 4 + seed % 17,
      gain_vehicles: if has_gain_limit { seed % 5 } else { none },
      min_saving: if has_min_saving { 2 + seed % 7 } else { none },
    }

    expect (seed, fewest_found(town, limits)) == (seed, fewest_possible(town, limits))
  }
}

// Town 287 needs the ranking by cures.
test "in small towns it does as well as trying everything" {
  set_time_limit(120s)
  compare_with_trying_everything()
}

test "with counts, it leaves as few vehicles in small towns as trying everything" {
  set_time_limit(120s)
  compare_with_trying_everything(has_counts: true, has_gain_limit: each(false, true))
}

test "with a minimum saving, it does as well in small towns as trying everything" {
  set_time_limit(120s)
  (has_counts, has_gain_limit) = each((false, false), (true, false), (true, true))
  compare_with_trying_everything(has_counts, has_gain_limit, has_min_saving: true)
}

test "it does at least as well as turning a one-way street around whole" {
  set_time_limit(120s)
  var helped = 0
  for seed in 0..1500 {
    (town, length) = samples.town_with_one_way_street(u64(seed))
    limits = Limits { barriers: length, detour_meters: 10 + seed % 30 }
    first = town.network.blocks.size - length
    signs = List.filled_by(length, at => Barrier { block: first + at, device: :sign_backward })
    turned = schemes.assess(town, limits, signs) catch _ { continue }
    if turned.traffic_left < schemes.assess(town, limits, []).traffic_left { helped += 1 }
    expect (seed, fewest_found(town, limits) <= turned.traffic_left) == (seed, true)
  }

  expect helped >= 100
}

test "with no listed shortcuts, or no vehicles on them, no barrier is tried" (seed: u64) {
  town = samples.tangled_town(seed, has_counts: each(false, true))
  limits = Limits { barriers: 3, detour_meters: 99, min_saving: each(1, 4, 16, 64) }
  if schemes.assess(town, limits, []).traffic_left > 0 { return }
  expect explore(town, limits).map(scheme => scheme.barriers) == [[]]
}

// Oak Street is reached by a main road, so no single cut takes in both streets.
test "it goes on from a plan that gains too much, to one that doesn't" {
  town = Town(
    samples.from_rows(
      "West,0\nCorner,0\nLights,60\nEast,0",
      """
        High Road,West,Corner,main,100,10,0,no
        High Road,Corner,Lights,main,100,10,0,no
        High Road,Lights,East,main,200,20,0,no
        Elm Street,West,East,residential,260,40,10,no
        Oak Street,Corner,East,residential,260,40,10,no
        """,
    ),
    counts: [Count { from: 0, to: 3, vehicles: 70 }],
  )
  limits = Limits { barriers: 2, detour_meters: 9999, gain_vehicles: 0 }
  expect fewest_found(town, Limits { ..limits, barriers: 1 }) == 70
  expect fewest_found(town, limits) == 0

  // Oak Street's shortcut is minor now, but its drivers still have to be stopped.
  expect fewest_found(town, Limits { ..limits, min_saving: 51 }) == 0
}

test "it closes six equal streets at once, though closing any five cures nothing" {
  town = Town(samples.ladder(6))
  expect fewest_found(town, Limits { barriers: 6, detour_meters: 700 }) == 0
  expect fewest_found(town, Limits { barriers: 5, detour_meters: 9999 }) == 2
}

// Back Lane saves 10 s, and a bus keeps it open, so no cut can cure the trip.
test "it closes six equal streets at once, where that only makes a shortcut minor" {
  ladder = samples.ladder(6)
  lane = Block { ..ladder.blocks[2], street: "Back Lane", from: 0, to: 2, seconds: 630 }
  legs = [true, false].map(is_forward => Leg { block: ladder.blocks.size, is_forward })
  town = Town(Network { ..ladder, blocks: ladder.blocks + [lane] }, [Route { name: "Bus", legs }])
  expect fewest_found(town, Limits { barriers: 6, detour_meters: 9999, min_saving: 11 }) == 0
  expect fewest_found(town, Limits { barriers: 6, detour_meters: 9999, min_saving: 10 }) == 2
}
