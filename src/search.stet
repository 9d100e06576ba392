// Looks for good schemes by following the traffic: it blocks a street that a shortcut uses, sees
// where the drivers go instead, and goes on from the best few schemes of each size. Nothing here
// can break a rule, since only `schemes.assess` makes a Scheme.
import parallel
import ./network { Leg, Network }
import ./schemes { Barrier, Device, Limits, Scheme }
import ./shortcuts { Shortcut }
import ./town { Town }

const shortlist_size = 16

// Barriers that may or may not keep the rules, in order of their blocks.
type Plan = List<Barrier>

// Cures are what count, but the time that drivers save often falls well before a cure shows. So
// schemes are ranked both ways.
type Goal = fewest_shortcuts | least_saving

// Lower is better.
fn Goal.score(self, found: [Shortcut]) -> (i128, i128) {
  saving = shortcuts.total_saving(found)
  match self {
    :fewest_shortcuts => (found.size, saving)
    :least_saving => (saving, found.size)
  }
}

data Entry { plan: Plan, score: (i128, i128), burden: i128 }

// The best lawful plans so far, best first, for each number of barriers and each goal.
type Shortlists { lists: Map<(Size, Goal), List<Entry>> = Map() }

fn Shortlists.has_room_for(self, size: Size, found: [Shortcut]) -> Bool {
  Goal.all.any(goal => {
    entries = @lists.get((size, goal)) else return true
    entries.size < shortlist_size or goal.score(found) <= entries[shortlist_size - 1].score
  })
}

fn Shortlists.offer(edit self, network: Network, scheme: Scheme) {
  burden = scheme.burden(network)
  for goal in Goal.all {
    edit entries = @lists.get_or_insert((scheme.barriers.size, goal), [])
    entries.push(Entry { plan: scheme.barriers, score: goal.score(scheme.shortcuts), burden })
    entries.sort_by(entry => (entry.score, entry.burden))
    entries.truncate(shortlist_size)
  }
}

fn Shortlists.plans(self) -> List<Plan> {
  @lists.values().flat_map(entries => entries.map(entry => entry.plan))
}

// Returns lawful schemes of various sizes, including the one with no barriers.
pub fn explore(town: Town, limits: Limits) -> List<Scheme> {
  var shortlists = Shortlists {}, tried = Set<Plan>(), explored = Set<Plan>()
  var plans: List<Plan> = [[]]
  loop {
    plans.retain(plan => not tried.has(plan))
    tried.extend(plans)
    for scheme in parallel.map(plans, plan => try_plan(town, limits, shortlists, plan)) {
      if scheme is some(lawful) { shortlists.offer(town.network, lawful) }
    }

    // Smaller plans go first, so that a shortlist has settled before it's explored.
    unexplored = shortlists.plans().filter(plan => not explored.has(plan))
    next = unexplored.min_by(plan => plan.size) else break
    explored.add(next)
    plans = variations(town, limits, next)
  }

  Set.of(shortlists.plans()).map(plan => {
    schemes.assess(town, limits, plan) catch _ { panic("a shortlisted plan is lawful") }
  })
}

// Working out the detours costs the most, so that's left until a plan looks good enough to keep.
fn try_plan(town: Town, limits: Limits, shortlists: Shortlists, plan: Plan) -> Scheme? {
  found = shortcuts.find(town, schemes.flows_with(town.network, plan))
  if not shortlists.has_room_for(plan.size, found) { return none }
  schemes.assess(town, limits, plan) catch _ { none }
}

// Taking a barrier away lets a later step put it somewhere better.
fn variations(town: Town, limits: Limits, plan: Plan) -> List<Plan> {
  var plans = Set<Plan>()
  for barrier in plan { plans.add(plan.filter(other => other != barrier)) }

  traced = shortcuts.find_traced(town, schemes.flows_with(town.network, plan))
  for leg in Set.of(traced.flat_map(each => each.legs)) {
    for barrier in barriers_against(town.network, leg) { plans.add(with_barriers(plan, [barrier])) }
  }

  plans.keys().filter(each => each.size <= limits.barriers)
}

// The barriers that would stop this leg.
fn barriers_against(network: Network, leg: Leg) -> List<Barrier> {
  block = network.blocks[leg.block]
  if block.kind == :main { return [] }
  Device.all
    .filter(device => not device.flow.allows(leg.is_forward) and device.flow != block.flow)
    .map(device => Barrier { block: leg.block, device })
}

// A new barrier replaces any that its block has.
fn with_barriers(plan: Plan, added: [Barrier]) -> Plan {
  kept = plan.filter(barrier => not added.any(new => new.block == barrier.block))
  (kept + added).sorted_by(barrier => barrier.block)
}
