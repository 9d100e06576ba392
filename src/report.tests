import ./samples

test "a shortcut that a scheme opens is reported, and isn't set against its cures" {
  town = Town(
    samples.from_rows(
      "West,0\nLights,60\nEast,0",
      """
        High Road,West,Lights,main,200,20,0,no
        High Road,Lights,East,main,200,20,0,no
        Elm Street,West,East,residential,260,40,10,yes
        """,
    )
  )
  limits = Limits { barriers: 1, detour_meters: 9999 }
  turned_around = schemes.assess(town, limits, [Barrier { block: 2, device: :sign_backward }])
  text = write(town, limits, [turned_around])
  expect text.contains("SCHEME 1: cures 1 of 1 shortcut, and opens 1, with 1 barrier\n")
  expect text.contains("  East  West      40 s      100 s   60 s  Elm Street (new)\n")
}
