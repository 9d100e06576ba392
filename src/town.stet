// A network that's fit to plan for, with the facts about it that no scheme changes.
import ./detours { Access, has_access }
import ./network { Count, Flow, Leg, Network, Route }
import ./paths { Roadmap, is_least }

pub type Town {
  pub readonly network: Network,
  pub readonly routes: List<Route>,
  pub readonly counts: List<Count>?,  // none if the council has no traffic counts
  pub readonly entrances: List<Size>,

  // The best time between each pair of entrances by main roads alone, by their places in the list.
  pub readonly main_times: List<List<Int>>,
}
  claim @entrances == @network.entrances()
  claim has_access(@network, @network.destinations(), @network.flows_today())
  claim @main_times.size == @entrances.size
  claim every row, times in @main_times {
    are_main_times(@network, @entrances, @entrances[row], times)
  }

pub spec fn are_main_times(network: Network, entrances: [Size], from: Size, times: [Int]) -> Bool {
  times.size == entrances.size and every column, time in times {
    is_least(network, main_road_flows(network), :time, from, entrances[column], time)
  }
}

pub type Unfit = no_entrances | no_main_road(from: Text, to: Text) | cut_off(block: Text)

Unfit is Shown {
  fn text(self) -> Text {
    match self {
      :no_entrances => "no residential street meets a main road"
      :no_main_road(from, to) => "the main roads don't lead from {from} to {to}, so a shortcut has nothing to be compared with"
      :cut_off(block) => "{block} can't be driven to and from, even with no barriers"
    }
  }
}

pub fn main_road_flows(network: Network) -> List<Flow> {
  claim result.size == network.blocks.size
  claim every at, block in network.blocks {
    result[at] == if block.kind == :residential { Flow.closed } else { block.flow }
  }

  network.blocks.map(block => if block.kind == :main { block.flow } else { :closed })
}

fn main_times_from(network: Network, entrances: [Size], from: Size) -> List<Int> {
  claim if succeeds { are_main_times(network, entrances, from, result) }

  flows = main_road_flows(network)
  drives = Roadmap(network, flows, :time).drives_from(from)
  var times = List<Int>()
  for to in entrances {
    time = drives.costs[to]
      else fail Unfit.no_main_road(network.junctions[from].name, network.junctions[to].name)
    times.push(time)
  }

  times
}

// The entrances are enough to find a block that's cut off. With every destination, that block's own
// junctions would put all the others at fault too.
fn check_access(network: Network, entrances: [Size]) {
  require entrances.size > 0
  claim if succeeds {
    has_access(network, network.destinations(), network.flows_today())
  }

  flows = network.flows_today()
  access = Access(network, entrances, flows)
  for at, block in network.blocks {
    invariant every done in 0..at {
      if network.blocks[done].needs_access() {
        detours.is_accessible(network, entrances, flows, done)
      }
    }

    if not block.needs_access() { continue }
    found =
      detours.detour(network, at, access, access) else fail Unfit.cut_off(network.block_name(block))
    proof detours.covers_every_home(network, entrances, flows, flows, at, access, access, found)
  }

  proof detours.entrances_are_enough(network, entrances, flows)
}

pub fn Town.new(
  take network: Network,
  take routes: List<Route> = [],
  take counts: List<Count>? = none,
) -> Town {
  claim if succeeds {
    result.network == old network and result.routes == old routes and result.counts == old counts
  }

  entrances = network.entrances()
  if entrances.is_empty() { fail Unfit.no_entrances }

  var main_times = List<List<Int>>()
  for row, from in entrances {
    invariant main_times.size == row

    main_times.push(main_times_from(network, entrances, from))
  }

  check_access(network, entrances)
  Town { network, routes, counts, entrances, main_times }
}

pub fn Town.has_counts(self) -> Bool { @counts is not none }

// A trip that isn't in the map has no vehicles.
pub fn Town.vehicles_by_trip(self) -> Map<(Size, Size), u32> {
  counts = @counts else return Map()
  Map.of(counts, count => (count.trip(), count.vehicles))
}

pub fn Town.route_along(self, leg: Leg) -> read Route? {
  @routes.first_where(route => route.legs.has(leg))
}

// If bus or emergency routes cover all of a drive's residential legs, no scheme can stop it. This
// names those routes, and is empty for any other drive.
pub fn Town.routes_keeping_open(self, legs: [Leg]) -> List<Text> {
  var names = List<Text>()
  for leg in legs {
    if @network.blocks[leg.block].kind == :main { continue }
    route = @route_along(leg) else return []
    names.push_unique(route.name)
  }

  names
}
