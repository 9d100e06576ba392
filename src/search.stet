// Looks for good schemes by following the traffic: it blocks a street that a shortcut uses, sees
// where the drivers go instead, and goes on from the best few schemes of each size. Nothing here
// can break a rule, since only `schemes.assess` makes a Scheme.
import parallel
import ./network { Flow }
import ./ranking { Scorer, Shortlists, Status, Totals }
import ./schemes { Limits, Plan, Scheme }
import ./shortcuts
import ./town { Town, main_road_flows }
import ./traffic
import ./variations

// How much larger a plan may be than one that leaves the least possible. A larger one is only of
// use for its shorter detours, or for what's left when its idle barriers are taken out.
const spare_barriers = 2

type Search {
  reach: Limits,  // the council's limits, but with the most barriers that are worth trying
  scorer: Scorer,
  unavoidable: Int,  // the traffic that no scheme can remove
  shortlists: Shortlists = Shortlists(),
  tried: Set<Plan> = Set(),
  least_left: Int = Int.max_value(),  // the traffic that the best lawful plan so far leaves
}

// Returns lawful schemes of various sizes, including the one with no barriers.
pub fn explore(town: Town, limits: Limits) -> List<Scheme> {
  claim every scheme in result { scheme.keeps_rules(town, limits) }

  var search = Search {
    reach: limits,
    scorer: Scorer(town, limits),
    unavoidable: unavoidable_traffic(town, limits),
  }

  search.try_plans(town, [[]])
  traffic_today = search.least_left
  if traffic_today > search.unavoidable {
    search.explore_shortlists(town)

    // A plan may pick up a barrier that later ones make idle, so the way to a scheme that fits can
    // lead through one that doesn't. A single barrier can't be missed like that.
    if search.least_left == traffic_today and limits.barriers >= 2 {
      search.reach.barriers = limits.barriers + 1
      search.explore_shortlists(town)
    }
  }

  affordable = search.shortlists.plans([:lawful]).filter(plan => plan.size <= limits.barriers)
  Set.of(affordable).map(plan => {
    schemes.assess(town, limits, plan) catch _ { panic("a shortlisted plan is lawful") }
  })
}

// What would be left with every residential block closed to all but its routes' directions. No
// scheme leaves less.
fn unavoidable_traffic(town: Town, limits: Limits) -> Int {
  var flows = main_road_flows(town.network)
  for leg in town.routes.flat_map(route => route.legs) {
    if flows[leg.block].allows(leg.is_forward) { continue }
    one_way: Flow = if leg.is_forward { :forward } else { :backward }
    flows[leg.block] = if flows[leg.block] == :closed { one_way } else { :two_way }
  }

  traffic.amount(town, shortcuts.without_minor(shortcuts.find(town, flows), limits.threshold()))
}

// Smaller plans go first, so that a shortlist has settled before it's explored.
fn Search.explore_shortlists(edit self, town: Town) {
  var explored = Set<Plan>()
  loop {
    unexplored = @shortlists.plans(Status.all)
      .filter(plan => plan.size <= @reach.barriers and not explored.has(plan))
    next = unexplored.min_by(plan => plan.size) else break
    explored.add(next)
    @try_plans(town, variations.of(town, next, @reach.barriers, @reach.threshold()))
  }
}

fn Search.try_plans(edit self, town: Town, take plans: List<Plan>) {
  plans.retain(plan => not @tried.has(plan))
  @tried.extend(plans)
  for outcome in parallel.map(plans, plan => try_plan(town, @reach, @scorer, @shortlists, plan)) {
    (scheme, totals) = outcome else continue
    @shortlists.offer(town.network, scheme, totals)
    if totals.status() != :lawful { continue }
    @least_left = min(@least_left, totals.traffic)

    // Without counts or minor shortcuts, such a plan has none left to follow, so it needs no limit.
    if totals.traffic == @unavoidable and (town.has_counts() or @reach.threshold() > 1) {
      @reach.barriers = min(@reach.barriers, scheme.barriers.size + spare_barriers)
    }
  }
}

// Working out the detours costs the most, so that's left until a plan looks good enough to keep.
fn try_plan(
  town: Town,
  limits: Limits,
  scorer: Scorer,
  shortlists: Shortlists,
  plan: Plan,
) -> (Scheme, Totals)? {
  totals = scorer.totals(plan)
  if not shortlists.has_room_for(plan.size, totals) { return none }
  scheme = schemes.assess(town, Limits { ..limits, gain_vehicles: none }, plan) catch _ {
    return none
  }

  (scheme, totals)
}
