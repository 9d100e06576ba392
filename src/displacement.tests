import ./samples

fn today_in(town: Town) -> List<Traced> { shortcuts.find_traced(town, town.network.flows_today()) }

fn left_under(town: Town, flows: [Flow]) -> List<Remaining> {
  remaining(town, today_in(town), flows, shortcuts.find(town, flows), threshold: 1)
}

test "a sign moves the traffic in one direction to the next street" {
  town = Town(samples.two_streets(oak_seconds: 50))
  flows: List<Flow> = [:two_way, :two_way, :forward, :two_way]
  left = left_under(town, flows)
  expect left.map(each => each.outcome)
    == [:unchanged, :moved([Leg { block: 2, is_forward: false }])]
  expect left[1].traced.legs == [Leg { block: 3, is_forward: false }]
  expect blocks_moved_to(town, flows, shortcuts.find(town, flows)) == [3]
}

test "turning a one-way street around can open a shortcut, but a tie moves nobody" {
  (oak_from_to, expected) = each(("East,West", Outcome.opened), ("West,East", Outcome.unchanged))
  town = Town(
    samples.from_rows(
      "West,0\nLights,60\nEast,0",
      """
        High Road,West,Lights,main,200,20,0,no
        High Road,Lights,East,main,200,20,0,no
        Elm Street,East,West,residential,260,40,10,yes
        Oak Street,{oak_from_to},residential,260,40,10,yes
        """,
    )
  )
  left = left_under(town, [:two_way, :two_way, :backward, :forward])
  expect left[0].traced.shortcut.from == 0 and left[0].outcome == expected
}
