import ./samples

test "there has to be an entrance" {
  expect Town(samples.from_rows("A,0\nB,0", "Elm,A,B,residential,9,9,1,no")) fails :no_entrances
  expect Town(samples.from_rows("", "")) fails :no_entrances
}

test "the main roads have to join every pair of entrances, both ways" {
  network = samples.from_rows("A,0\nB,0", "High,A,B,main,9,9,0,yes\nElm,A,B,residential,9,9,1,no")
  expect Town(network) fails :no_main_road("B", "A")
}

test "every home has to be reachable today, and no residential street may be a trap" {
  with_block = "High,A,B,main,9,9,0,no\nElm,A,B,residential,9,9,1,no\n"
  (from, to) = each(("B", "C"), ("C", "B"))
  kind_to_homes = each("residential,9,9,1", "residential,9,9,0", "main,9,9,1")
  network = samples.from_rows("A,0\nB,0\nC,0", with_block + "Stub,{from},{to},{kind_to_homes},yes")
  expect Town(network) fails :cut_off(_)
}

test "a one-way main road with no homes may lead off the map" {
  rows = "High,A,B,main,9,9,0,no\nElm,A,B,residential,9,9,1,no\nRamp,B,C,main,9,9,0,yes"
  expect Town(samples.from_rows("A,0\nB,0\nC,0", rows)).entrances == [0, 1]
}

test "routes keep a drive open only if they cover each residential leg, in its direction" {
  (high, elm, oak) = (
    Leg { block: 0, is_forward: true },
    Leg { block: 2, is_forward: true },
    Leg { block: 3, is_forward: false },
  )
  routes: List<Route> = [Route { name: "Bus", legs: [elm] }, Route { name: "Fire", legs: [oak] }]
  town = Town(samples.two_streets(oak_seconds: 50), routes)
  expect town.routes_keeping_open([elm, oak, high]) == ["Bus", "Fire"]
  expect town.routes_keeping_open([oak, elm, Leg { ..elm, is_forward: false }]) == []
}
