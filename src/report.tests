import ./audit
import ./network { Block }
import ./samples
import ./schemes { Device }
import ./search

test "a shortcut that a scheme opens is reported, and isn't set against its cures" {
  town = Town(samples.one_way_elm())
  limits = Limits { barriers: 1, detour_meters: 9999 }
  turned_around = schemes.assess(town, limits, [Barrier { block: 2, device: :sign_backward }])
  text = write(town, limits, [turned_around])
  expect text.contains("SCHEME 1: cures 1 of 1 shortcut, and opens 1, with 1 barrier\n")
  expect text.contains("  East  West      40 s      100 s   60 s  Elm Street (new)\n")
}

// Yew Lane saves 5 s, and Elm Street would save 60 s in either direction.
test "a listed trip that's minor today is new, and the street that it leaves isn't named" {
  town = Town(samples.one_way_elm("Yew Lane,East,West,residential,260,95,10,yes"))
  limits = Limits { barriers: 1, detour_meters: 9999, min_saving: 20 }
  turned_around = schemes.assess(town, limits, [Barrier { block: 2, device: :sign_backward }])
  text = write(town, limits, [turned_around])
  expect text.contains("SCHEME 1: cures 1 of 1 shortcut, and opens 1, with 1 barrier\n")
  expect text.contains("  East  West      40 s      100 s   60 s  Elm Street (new)\n")
}

fn moved_to(town: Town, limits: Limits, barriers: [Barrier]) -> List<Text> {
  text = write(town, limits, [schemes.assess(town, limits, barriers)])
  text.split_text("\n\n").map(section => "{section}").filter(each => each.contains("would move to"))
}

// The schemes include those that help nobody, and the towns are full of ties.
test "a minimum saving hides no block that a scheme moves traffic to" {
  set_time_limit(120s)
  limits = Limits { barriers: 2, detour_meters: 99 }
  for seed in 0..200 {
    town = samples.tangled_town(u64(seed))
    asked = Limits { ..limits, min_saving: 2 + seed % 5 }
    if write(town, asked, []).starts_with("TODAY: 0") { continue }
    for scheme in search.explore(town, limits) {
      expect (seed, moved_to(town, asked, scheme.barriers))
        == (seed, moved_to(town, limits, scheme.barriers))
    }
  }
}

// About a third of the two-way blocks become divided roads, whose sides have the same name.
fn tangle_with_divided_roads(seed: u64) -> Network {
  tangle = samples.tangle(seed)
  var blocks = List<Block>()
  for at, block in tangle.blocks {
    named = Block { ..block, street: "Street {at}" }
    if block.flow != :two_way or at % 3 > 0 {
      blocks.push(named)
      continue
    }

    blocks.push(Block { ..named, flow: :forward })
    blocks.push(Block { ..named, from: block.to, to: block.from, flow: :forward })
  }

  Network { junctions: tangle.junctions, blocks }
}

test "a crew that follows a barrier's words makes the change that the scheme counts on" (
  seed: u64,
) {
  network = tangle_with_divided_roads(seed)
  for at, block in network.blocks {
    // No shortcut uses a loop, so it never gets a barrier.
    if block.from == block.to { continue }
    for device in Device.all {
      if device.flow == block.flow { continue }
      line = describe(network, Barrier { block: at, device })
      expect audit.follow(network, line) == (at, device.flow)
    }
  }
}
