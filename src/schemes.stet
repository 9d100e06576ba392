// The rules that a scheme has to keep. A Scheme can only come from `assess`, which applies them
// all.
import ./detours { Access, Detour, all_grow_at_most }
import ./network { Flow, Network, Seconds }
import ./paths
import ./shortcuts { Survey }
import ./town { Town }
import ./traffic { Change }

pub data Limits {
  barriers: Size,
  detour_meters: Size,
  gain_vehicles: Size? = none,  // the most through traffic that a residential block may gain
  min_saving: Seconds? = none,  // a shortcut that saves less is minor
}

// The least that a listed shortcut saves. Times are whole seconds, so every shortcut saves 1.
pub fn Limits.threshold(self) -> Seconds {
  claim if @min_saving is some(given) { result == given } else { result == 1 }

  @min_saving else 1
}

pub table Device | flow: Flow {
  planter        | :closed
  sign_forward   | :forward
  sign_backward  | :backward
}

pub data Barrier { block: Size, device: Device }

// Barriers that may or may not keep the rules, in order of their blocks.
pub type Plan = List<Barrier>

pub data BlockDetour { block: Size, detour: Detour }

pub type Scheme {
  pub readonly barriers: List<Barrier>,
  pub readonly shortcuts: Survey,           // those that remain
  pub readonly traffic_left: Int,           // the listed ones' vehicles, or else their number
  pub readonly detours: List<BlockDetour>,  // for each block that has homes
}

pub type Refusal =
  | too_many_barriers
  | on_main_road
  | two_on_one_block
  | closes_route
  | cuts_off_block
  | detour_too_long
  | gain_too_large

// Every spot on the block can be driven to and from every destination, within this detour.
pub spec fn is_served(town: Town, flows: [Flow], at: Size, detour: Detour) -> Bool {
  (flows_today, destinations) = (town.network.flows_today(), town.network.destinations())
  all_grow_at_most(town.network, destinations, flows_today, flows, :leaving, at, detour.leaving)
    and all_grow_at_most(
      town.network, destinations, flows_today, flows, :returning, at, detour.returning,
    )
}

pub spec fn serves_every_home(
  town: Town,
  flows: [Flow],
  listed: [BlockDetour],
  limit: Int,
) -> Bool {
  (every at, block in town.network.blocks {
    if block.homes > 0 {
      any each in listed { each.block == at }
    }
  })
    and listed.all_distinct(each => each.block)
    and every each in listed {
      is_served(town, flows, each.block, each.detour)
        and town.network.blocks[each.block].homes > 0
        and each.detour.leaving <= limit
        and each.detour.returning <= limit
    }
}

// Even where nobody lives, a driver can get to and from every spot on a residential block.
pub spec fn has_no_trap(town: Town, flows: [Flow]) -> Bool {
  every at, block in town.network.blocks {
    if block.kind == :residential {
      any detour: Detour { is_served(town, flows, at, detour) }
    }
  }
}

// Each barrier has a residential block to itself.
pub spec fn are_well_placed(network: Network, barriers: [Barrier]) -> Bool {
  barriers.all_distinct(barrier => barrier.block) and every barrier in barriers {
    barrier.block < network.blocks.size and network.blocks[barrier.block].kind == :residential
  }
}

// The scheme keeps the limits, and leaves every home reachable and every route open. Its shortcuts,
// detours and traffic are the true ones. NOTES.md's rules about the files and the report's words
// aren't here, since they're not about a scheme.
pub spec fn Scheme.keeps_rules(self, town: Town, limits: Limits) -> Bool {
  opaque
  network = town.network
  if not are_well_placed(network, @barriers) { return false }

  flows = flows_with(network, @barriers)
  @barriers.size <= limits.barriers
    and (every barrier in @barriers { flows.get(barrier.block) == barrier.device.flow })
    and (every route in town.routes {
      every leg in route.legs { paths.is_open(network, flows, leg) }
    })
    and serves_every_home(town, flows, @detours, limits.detour_meters)
    and has_no_trap(town, flows)
    and @shortcuts.is_of(town, flows, limits.threshold())
    and @traffic_left == traffic.amount_under(town, flows, @shortcuts.all, limits.threshold())
    and if limits.gain_vehicles is some(limit) { traffic.gains_at_most(town, flows, limit) }
}

pub fn flows_with(network: Network, barriers: [Barrier]) -> List<Flow> {
  claim result.size == network.blocks.size
  claim every at, block in network.blocks {
    if any barrier in barriers { barrier.block == at } {
      any barrier in barriers { barrier.block == at and result[at] == barrier.device.flow }
    } else {
      result[at] == block.flow
    }
  }

  var flows = network.flows_today()
  for barrier in barriers { flows[barrier.block] = barrier.device.flow }
  flows
}

pub fn assess(town: Town, limits: Limits, take barriers: List<Barrier>) -> Scheme {
  claim if succeeds {
    result.barriers == old barriers and result.keeps_rules(town, limits)
  }

  if barriers.size > limits.barriers { fail Refusal.too_many_barriers }
  if barriers.any(barrier => town.network.blocks[barrier.block].kind == :main) {
    fail Refusal.on_main_road
  }

  if Set.of(barriers.map(barrier => barrier.block)).size < barriers.size {
    fail Refusal.two_on_one_block
  }

  flows = flows_with(town.network, barriers)
  if not keeps_routes_open(town, flows) { fail Refusal.closes_route }
  block_detours = bearable_detours(town, flows, limits.detour_meters)
  left = Survey(town, flows, limits.threshold())
  if limits.gain_vehicles is some(limit)
      and not traffic.keeps_gain_limit(town, left.flows, left.all, limit) {
    fail Refusal.gain_too_large
  }

  proof traffic.amount_is_right(town, left)
  Scheme {
    barriers,
    traffic_left: traffic.amount(town, left.listed),
    shortcuts: left,
    detours: block_detours,
  }
}

fn keeps_routes_open(town: Town, flows: [Flow]) -> Bool {
  town.routes.all(route => route.legs.all(leg => flows[leg.block].allows(leg.is_forward)))
}

fn bearable_detours(town: Town, flows: [Flow], limit: Int) -> List<BlockDetour> {
  claim if succeeds { serves_every_home(town, flows, result, limit) }
  claim if succeeds { has_no_trap(town, flows) }

  ends = detours.ends_of_changed_blocks(town.network, flows)
  before = Access(town.network, ends, town.network.flows_today())
  after = Access(town.network, ends, flows)
  var found = List<BlockDetour>()
  for at, block in town.network.blocks {
    invariant every each in found { each.block < at }

    if not block.needs_access() { continue }
    detour = detours.detour(town.network, at, before, after) else fail Refusal.cuts_off_block
    proof detours.covers_every_destination(
      town.network,
      town.network.destinations(),
      ends,
      town.network.flows_today(),
      flows,
      at,
      before,
      after,
      detour,
    )
    if block.homes == 0 { continue }
    if detour.longest() > limit { fail Refusal.detour_too_long }
    found.push(BlockDetour { block: at, detour })
  }

  found
}

// What the scheme costs residents: the meters of every home's detours, out and back, added up.
pub fn Scheme.burden(self, network: Network) -> i128 {
  @detours.sum(each => {
    i128(network.blocks[each.block].homes) * (each.detour.leaving + each.detour.returning)
  })
}

pub fn Scheme.traffic_changes(self, town: Town) -> List<Change> {
  proved require are_well_placed(town.network, @barriers),
    shortcuts.are_all(town, flows_with(town.network, @barriers), @shortcuts.all)
  claim traffic.are_changes(town, flows_with(town.network, @barriers), result)

  traffic.changes_under(town, flows_with(town.network, @barriers), @shortcuts.all)
}
