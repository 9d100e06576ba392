import ./samples

test "there has to be an entrance" {
  expect Town(samples.from_rows("A,0\nB,0", "Elm,A,B,residential,9,9,1,no")) fails :no_entrances
  expect Town(samples.from_rows("", "")) fails :no_entrances
}

test "the main roads have to join every pair of entrances, both ways" {
  network = samples.from_rows("A,0\nB,0", "High,A,B,main,9,9,0,yes\nElm,A,B,residential,9,9,1,no")
  expect Town(network) fails :no_main_road("B", "A")
}
