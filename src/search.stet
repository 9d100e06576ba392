// Looks for good schemes by following the traffic: it blocks a street that a shortcut uses, sees
// where the drivers go instead, and goes on from the best few schemes of each size. Nothing here
// can break a rule, since only `schemes.assess` makes a Scheme.
import parallel
import ./network { Flow, Network }
import ./schemes { Limits, Plan, Scheme }
import ./shortcuts { Shortcut }
import ./town { Town, main_road_flows }
import ./traffic
import ./variations

const shortlist_size = 16

// How much larger a plan may be than one that leaves the least possible. A larger one is only of
// use for its shorter detours, or for what's left when its idle barriers are taken out.
const spare_barriers = 2

// Cures are what count, but the time that drivers save often falls well before a cure shows. So
// lawful schemes are ranked both ways.
type Goal = least_traffic | least_saving | least_traffic_and_excess

// A plan that breaks only the gain limit is worth going on from, since another barrier may stop the
// traffic that it moves. Such plans have shortlists of their own, so they crowd out no lawful one.
type Status = lawful | gains_too_much

// The plans that cure the most are often far over the limit, so a third ranking counts the excess
// against them.
fn Status.goals(self) -> List<Goal> {
  match self {
    :lawful => [:least_traffic, :least_saving]
    :gains_too_much => [:least_traffic, :least_saving, :least_traffic_and_excess]
  }
}

// What a plan's listed shortcuts add up to, and how far its largest gain is over the limit.
data Totals { traffic: Int, saving: i128, excess: Int }

fn Totals.status(self) -> Status {
  if @excess > 0 { :gains_too_much } else { :lawful }
}

// Lower is better.
fn Goal.score(self, totals: Totals) -> (i128, i128) {
  match self {
    :least_traffic => (totals.traffic, totals.saving)
    :least_saving => (totals.saving, totals.traffic)
    :least_traffic_and_excess => (totals.traffic + totals.excess, totals.saving)
  }
}

data Entry { plan: Plan, score: (i128, i128), burden: i128 }

// The best plans so far, best first, for each number of barriers, each status and each goal.
type Shortlists { lists: Map<(Size, Status, Goal), List<Entry>> = Map() }

fn Shortlists.has_room_for(self, size: Size, totals: Totals) -> Bool {
  totals.status().goals().any(goal => {
    entries = @lists.get((size, totals.status(), goal)) else return true
    entries.size < shortlist_size or goal.score(totals) <= entries[shortlist_size - 1].score
  })
}

fn Shortlists.offer(edit self, network: Network, scheme: Scheme, totals: Totals) {
  burden = scheme.burden(network)
  for goal in totals.status().goals() {
    edit entries = @lists.get_or_insert((scheme.barriers.size, totals.status(), goal), [])
    entries.push(Entry { plan: scheme.barriers, score: goal.score(totals), burden })
    entries.sort_by(entry => (entry.score, entry.burden))
    entries.truncate(shortlist_size)
  }
}

fn Shortlists.plans(self, statuses: [Status]) -> List<Plan> {
  var plans = List<Plan>()
  for (_, status, _), entries in @lists {
    if statuses.has(status) { plans.append(entries.map(entry => entry.plan)) }
  }

  plans
}

type Search {
  reach: Limits,     // the council's limits, but with the most barriers that are worth trying
  today: List<Int>,  // each block's through traffic
  unavoidable: Int,  // the traffic that no scheme can remove
  shortlists: Shortlists = Shortlists {},
  tried: Set<Plan> = Set(),
  least_left: Int = Int.max_value(),  // the traffic that the best lawful plan so far leaves
}

// Returns lawful schemes of various sizes, including the one with no barriers.
pub fn explore(town: Town, limits: Limits) -> List<Scheme> {
  claim every scheme in result { scheme.keeps_rules(town, limits) }

  var search = Search {
    reach: limits,
    today: traffic.by_block_today(town),
    unavoidable: unavoidable_traffic(town, limits),
  }

  search.try_plans(town, [[]])
  traffic_today = search.least_left
  if traffic_today > search.unavoidable {
    search.explore_shortlists(town)

    // A plan may pick up a barrier that later ones make idle, so the way to a scheme that fits can
    // lead through one that doesn't. A single barrier can't be missed like that.
    if search.least_left == traffic_today and limits.barriers >= 2 {
      search.reach.barriers = limits.barriers + 1
      search.explore_shortlists(town)
    }
  }

  affordable = search.shortlists.plans([:lawful]).filter(plan => plan.size <= limits.barriers)
  Set.of(affordable).map(plan => {
    schemes.assess(town, limits, plan) catch _ { panic("a shortlisted plan is lawful") }
  })
}

// What would be left with every residential block closed to all but its routes' directions. No
// scheme leaves less.
fn unavoidable_traffic(town: Town, limits: Limits) -> Int {
  var flows = main_road_flows(town.network)
  for leg in town.routes.flat_map(route => route.legs) {
    if flows[leg.block].allows(leg.is_forward) { continue }
    one_way: Flow = if leg.is_forward { :forward } else { :backward }
    flows[leg.block] = if flows[leg.block] == :closed { one_way } else { :two_way }
  }

  traffic.amount(town, shortcuts.without_minor(shortcuts.find(town, flows), limits.threshold()))
}

// Smaller plans go first, so that a shortlist has settled before it's explored.
fn Search.explore_shortlists(edit self, town: Town) {
  var explored = Set<Plan>()
  loop {
    unexplored = @shortlists.plans(Status.all)
      .filter(plan => plan.size <= @reach.barriers and not explored.has(plan))
    next = unexplored.min_by(plan => plan.size) else break
    explored.add(next)
    @try_plans(town, variations.of(town, next, @reach.barriers, @reach.threshold()))
  }
}

fn Search.try_plans(edit self, town: Town, take plans: List<Plan>) {
  plans.retain(plan => not @tried.has(plan))
  @tried.extend(plans)
  for outcome in parallel.map(plans, plan => try_plan(town, @reach, @today, @shortlists, plan)) {
    (scheme, totals) = outcome else continue
    @shortlists.offer(town.network, scheme, totals)
    if totals.status() != :lawful { continue }
    @least_left = min(@least_left, totals.traffic)

    // Without counts or minor shortcuts, such a plan has none left to follow, so it needs no limit.
    if totals.traffic == @unavoidable and (town.has_counts() or @reach.threshold() > 1) {
      @reach.barriers = min(@reach.barriers, scheme.barriers.size + spare_barriers)
    }
  }
}

// Working out the detours costs the most, so that's left until a plan looks good enough to keep.
// `today` is each block's through traffic.
fn try_plan(
  town: Town,
  limits: Limits,
  today: [Int],
  shortlists: Shortlists,
  plan: Plan,
) -> (Scheme, Totals)? {
  flows = schemes.flows_with(town.network, plan)
  var found = List<Shortcut>(), excess = 0
  if limits.gain_vehicles is some(limit) {
    found = shortcuts.find(town, flows)
    changes = traffic.changes(town.network, today, traffic.by_block(town, flows, found))
    excess = max(traffic.largest_gain(changes) - limit, 0)
  } else if town.counts is some(counts) {
    found = shortcuts.find_from_counted(town, flows, counts)
  } else {
    found = shortcuts.find(town, flows)
  }

  // Minor shortcuts count against the gain limit, but not in the other totals.
  if limits.min_saving is some(least) { found = shortcuts.without_minor(found, least) }
  totals = Totals {
    traffic: traffic.amount(town, found),
    saving: traffic.time_saved(town, found),
    excess,
  }

  if not shortlists.has_room_for(plan.size, totals) { return none }
  scheme = schemes.assess(town, Limits { ..limits, gain_vehicles: none }, plan) catch _ {
    return none
  }

  (scheme, totals)
}
