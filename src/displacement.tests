import ./samples

data Effect { ways: List<Traced>, outcomes: List<Outcome>, moved_to: List<Size> }

fn effect_of(town: Town, flows: [Flow]) -> Effect {
  (survey_today, survey_after) =
    (Survey.today(town, threshold: 1), Survey(town, flows, threshold: 1))
  today = ways_today(town, survey_today)
  after = ways_after(town, today, survey_after)
  Effect {
    ways: after.listed,
    outcomes: after.listed.map(each => outcome(town, today, each)),
    moved_to: blocks_moved_to(town.network, today, after),
  }
}

test "a sign moves the traffic in one direction to the next street" {
  town = Town(samples.two_streets(oak_seconds: 50))
  effect = effect_of(town, [:two_way, :two_way, :forward, :two_way])
  expect effect.outcomes == [:unchanged, :moved([Leg { block: 2, is_forward: false }])]
  expect effect.ways[1].legs == [Leg { block: 3, is_forward: false }]
  expect effect.moved_to == [3]
}

test "turning a one-way street around can open a shortcut, but a tie moves nobody" {
  (oak_from_to, expected) = each(("East,West", Outcome.opened), ("West,East", Outcome.unchanged))
  town = Town(samples.beside_high_road("""
    Elm Street,East,West,residential,260,40,10,yes
    Oak Street,{oak_from_to},residential,260,40,10,yes
    """))
  effect = effect_of(town, [:two_way, :two_way, :backward, :forward])
  expect effect.ways[0].shortcut.from == 0 and effect.outcomes[0] == expected
}
