// The rules that a scheme has to keep. A Scheme can only come from `assess`, which applies them
// all.
import ./detours { Access, Detour }
import ./network { Flow, Network }
import ./shortcuts { Shortcut }
import ./town { Town }

pub data Limits { barriers: Size, detour_meters: Size }

pub table Device | flow: Flow {
  planter        | :closed
  sign_forward   | :forward
  sign_backward  | :backward
}

pub data Barrier { block: Size, device: Device }

pub data BlockDetour { block: Size, detour: Detour }

pub type Scheme {
  pub readonly barriers: List<Barrier>,
  pub readonly shortcuts: List<Shortcut>,   // those that remain
  pub readonly detours: List<BlockDetour>,  // for each block that has homes
}

pub type Refusal =
  | too_many_barriers
  | on_main_road
  | closes_route
  | cuts_off_block
  | detour_too_long

pub fn flows_with(network: Network, barriers: [Barrier]) -> List<Flow> {
  var flows = network.flows_today()
  for barrier in barriers { flows[barrier.block] = barrier.device.flow }
  flows
}

pub fn assess(town: Town, limits: Limits, take barriers: List<Barrier>) -> Scheme {
  if barriers.size > limits.barriers { fail Refusal.too_many_barriers }
  if barriers.any(barrier => town.network.blocks[barrier.block].kind == :main) {
    fail Refusal.on_main_road
  }

  flows = flows_with(town.network, barriers)
  if not keeps_routes_open(town, flows) { fail Refusal.closes_route }
  block_detours = bearable_detours(town, flows, limits.detour_meters)
  Scheme { barriers, shortcuts: shortcuts.find(town, flows), detours: block_detours }
}

fn keeps_routes_open(town: Town, flows: [Flow]) -> Bool {
  town.routes.all(route => route.legs.all(leg => flows[leg.block].allows(leg.is_forward)))
}

fn bearable_detours(town: Town, flows: [Flow], limit: Int) -> List<BlockDetour> {
  access = Access(town.network, town.entrances, flows)
  var found = List<BlockDetour>()
  for at, block in town.network.blocks {
    if not block.needs_access() { continue }
    detour =
      detours.detour(town.network, at, town.access_today, access) else fail Refusal.cuts_off_block
    if block.homes == 0 { continue }
    if detour.longest() > limit { fail Refusal.detour_too_long }
    found.push(BlockDetour { block: at, detour })
  }

  found
}

// What the scheme costs residents: the meters of every home's detours, out and back, added up.
pub fn Scheme.burden(self, network: Network) -> i128 {
  @detours.sum(each => {
    i128(network.blocks[each.block].homes) * (each.detour.leaving + each.detour.returning)
  })
}
