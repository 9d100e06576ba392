// Looks for good schemes by following the traffic: it blocks a street that a shortcut uses, sees
// where the drivers go instead, and goes on from the best few plans of each size. variations.stet
// makes the plans, ranking.stet says which are best, and this module decides how far to go:
//
// - If no scheme could leave less traffic than today, it tries no barrier.
// - Otherwise it makes a pass through plans up to the council's budget. Once a plan leaves the
//   least that any could, the pass may stop early, a little past that plan's size.
// - If that pass finds nothing better than today, it makes a second, with one barrier too many.
//
// Nothing here can break a rule, since only `schemes.assess` makes a Scheme.
import parallel
import ./network { Flow }
import ./ranking { Scorer, Shortlists, Status, Totals }
import ./schemes { Limits, Plan, Scheme }
import ./shortcuts { Survey }
import ./town { Town, main_road_flows }
import ./traffic
import ./variations

// How much larger a plan may be than one that leaves the least possible. A larger one is only of
// use for its shorter detours, or for what's left when its idle barriers are taken out.
const spare_barriers = 2

type Search {
  town: read Town,
  limits: Limits,  // as the council gave them
  scorer: Scorer,
  traffic_today: Int,
  unavoidable_traffic: Int,
  shortlists: Shortlists = Shortlists(),
  tried: Set<Plan> = Set(),
  has_beaten_today: Bool = false,  // whether some lawful plan leaves less traffic
}

// Returns lawful schemes of various sizes, including the one with no barriers.
pub fn explore(town: Town, limits: Limits) -> List<Scheme> {
  claim every scheme in result { scheme.keeps_rules(town, limits) }

  var search = Search(town, limits)
  _ = search.try_plans([[]])
  if search.traffic_today > search.unavoidable_traffic {
    search.make_pass(limits.barriers)

    // A plan may pick up a barrier that later ones make idle, so the way to a scheme that fits can
    // lead through one that doesn't. A single barrier can't be missed like that.
    if not search.has_beaten_today and limits.barriers >= 2 {
      search.make_pass(limits.barriers + 1)
    }
  }

  affordable = search.shortlists.plans([:lawful]).filter(plan => plan.size <= limits.barriers)
  Set.of(affordable).map(plan => {
    schemes.assess(town, limits, plan) catch _ { panic("a shortlisted plan is lawful") }
  })
}

fn Search.new(town: Town, limits: Limits) -> Search {
  scorer = Scorer(town, limits)
  Search {
    town,
    limits,
    traffic_today: scorer.totals([]).traffic,
    unavoidable_traffic: unavoidable_traffic(town, limits),
    scorer,
  }
}

// What would be left with every residential block closed to all but its routes' directions. No
// scheme leaves less.
fn unavoidable_traffic(town: Town, limits: Limits) -> Int {
  var flows = main_road_flows(town.network)
  for leg in town.routes.flat_map(route => route.legs) {
    if flows[leg.block].allows(leg.is_forward) { continue }
    one_way: Flow = if leg.is_forward { :forward } else { :backward }
    flows[leg.block] = if flows[leg.block] == :closed { one_way } else { :two_way }
  }

  traffic.amount(town, Survey(town, flows, limits.threshold()).listed)
}

// Tries the variations of each shortlisted plan, with at most `budget` barriers. Smaller plans go
// first, so that a shortlist has settled before it's explored.
fn Search.make_pass(edit self, budget: Size) {
  var max_size = budget, explored = Set<Plan>()
  loop {
    unexplored =
      @shortlists.plans(Status.all).filter(plan => plan.size <= max_size and not explored.has(plan))
    next = unexplored.min_by(plan => plan.size) else break
    explored.add(next)
    for scheme in @try_plans(variations.of(@town, next, max_size, @limits.threshold())) {
      if scheme.traffic_left < @traffic_today { @has_beaten_today = true }
      if scheme.traffic_left == @unavoidable_traffic and @needs_early_stop() {
        max_size = min(max_size, scheme.barriers.size + spare_barriers)
      }
    }
  }
}

// A plan grows while it has shortcuts to follow. Where every shortcut counts as traffic, one that
// leaves the least possible has none that a barrier could stop, so the pass ends by itself. But
// minor shortcuts, and those with no vehicles, would be followed until the budget ran out.
fn Search.needs_early_stop(self) -> Bool { @town.has_counts() or @limits.threshold() > 1 }

// Offers each plan that's new to the shortlists, and returns the lawful schemes among those that
// had room there.
fn Search.try_plans(edit self, take plans: List<Plan>) -> List<Scheme> {
  plans.retain(plan => not @tried.has(plan))
  @tried.extend(plans)
  var lawful = List<Scheme>()
  for outcome in take parallel.map(plans, plan => @try_plan(plan)) {
    (scheme, totals) = take outcome else continue
    @shortlists.offer(@town.network, scheme, totals)
    if totals.status() == :lawful { lawful.push(scheme) }
  }

  lawful
}

// Working out the detours costs the most, so that's left until a plan looks good enough to keep.
fn Search.try_plan(self, plan: Plan) -> (Scheme, Totals)? {
  totals = @scorer.totals(plan)
  if not @shortlists.has_room_for(plan.size, totals) { return none }

  // A plan may be over the budget or the gain limit, and still be worth going on from.
  other_limits = Limits { ..@limits, barriers: plan.size, gain_vehicles: none }
  scheme = schemes.assess(@town, other_limits, plan) catch _ { return none }
  (scheme, totals)
}
