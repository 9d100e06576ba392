// A network that's fit to plan for, with the facts about it that no scheme changes.
import ./detours { Access }
import ./network { Flow, Leg, Network, Route }
import ./paths { Roadmap }

pub type Town {
  pub readonly network: Network,
  pub readonly routes: List<Route>,
  pub readonly entrances: List<Size>,

  // The best time between each pair of entrances by main roads alone, by their places in the list.
  pub readonly main_times: List<List<Int>>,
  pub readonly access_today: Access,
}

pub type Unfit = no_entrances | no_main_road(from: Text, to: Text) | cut_off(block: Text)

Unfit is Shown {
  fn text(self) -> Text {
    match self {
      :no_entrances => "no residential street meets a main road"
      :no_main_road(from, to) => "the main roads don't lead from {from} to {to}, so a shortcut has nothing to be compared with"
      :cut_off(block) => "{block} can't be driven to and from, even with no barriers"
    }
  }
}

fn main_road_flows(network: Network) -> List<Flow> {
  network.blocks.map(block => if block.kind == :main { block.flow } else { :closed })
}

pub fn Town.new(take network: Network, take routes: List<Route> = []) -> Town {
  entrances = network.entrances()
  if entrances.is_empty() { fail Unfit.no_entrances }

  main_roads = Roadmap(network, main_road_flows(network), :time)
  var main_times = List<List<Int>>()
  for from in entrances {
    drives = main_roads.drives_from(from)
    var times = List<Int>()
    for to in entrances {
      time = drives.costs[to]
        else fail Unfit.no_main_road(network.junctions[from].name, network.junctions[to].name)
      times.push(time)
    }

    main_times.push(times)
  }

  access_today = Access(network, entrances, network.flows_today())
  for at, block in network.blocks {
    if block.needs_access() and detours.detour(network, at, access_today, access_today) is none {
      fail Unfit.cut_off(network.block_name(block))
    }
  }

  Town { network, routes, entrances, main_times, access_today }
}

pub fn Town.route_along(self, leg: Leg) -> read Route? {
  @routes.first_where(route => route.legs.has(leg))
}

// If bus or emergency routes cover all of a drive's residential legs, no scheme can stop it. This
// names those routes, and is empty for any other drive.
pub fn Town.routes_keeping_open(self, legs: [Leg]) -> List<Text> {
  var names = List<Text>()
  for leg in legs {
    if @network.blocks[leg.block].kind == :main { continue }
    route = @route_along(leg) else return []
    names.push_unique(route.name)
  }

  names
}
