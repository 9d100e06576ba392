// Scores the plans that the search tries, and keeps the best few of each size.
import ./network { Network, Seconds }
import ./schemes { Limits, Plan, Scheme }
import ./shortcuts { Shortcut, Survey }
import ./town { Town }
import ./traffic

const shortlist_size = 16

// Cures are what count, but the time that drivers save often falls well before a cure shows. So
// lawful schemes are ranked both ways.
type Goal = least_traffic | least_saving | least_traffic_and_excess

// A plan that breaks only the gain limit is worth going on from, since another barrier may stop the
// traffic that it moves. Such plans have shortlists of their own, so they crowd out no lawful one.
pub type Status = lawful | gains_too_much

// The plans that cure the most are often far over the limit, so a third ranking counts the excess
// against them.
fn Status.goals(self) -> List<Goal> {
  match self {
    :lawful => [:least_traffic, :least_saving]
    :gains_too_much => [:least_traffic, :least_saving, :least_traffic_and_excess]
  }
}

// What a plan's listed shortcuts add up to, and how far its largest gain is over the limit.
pub data Totals { traffic: Int, saving: i128, excess: Int }

fn Totals.of(town: Town, listed: [Shortcut], excess: Int) -> Totals {
  Totals { traffic: traffic.amount(town, listed), saving: traffic.time_saved(town, listed), excess }
}

pub fn Totals.status(self) -> Status {
  if @excess > 0 { :gains_too_much } else { :lawful }
}

// The most that a block may gain, and each block's through traffic to measure that from.
data GainLimit { vehicles: Size, loads_today: List<Int> }

fn GainLimit.excess(self, town: Town, found: Survey) -> Int {
  proved require found.is_right(town)

  loads = traffic.by_block(town, found.flows, found.all)
  max(traffic.largest_gain(traffic.changes(town.network, @loads_today, loads)) - @vehicles, 0)
}

// Works out the totals of many plans, from facts that are found once.
pub type Scorer { town: read Town, threshold: Seconds, starts: List<Size>, gain_limit: GainLimit? }

pub fn Scorer.new(town: Town, limits: Limits) -> Scorer {
  gain_limit = limits.gain_vehicles.map(vehicles => {
    GainLimit { vehicles, loads_today: traffic.by_block_today(town) }
  })

  Scorer { town, threshold: limits.threshold(), starts: traffic.starts(town), gain_limit }
}

pub fn Scorer.totals(self, plan: Plan) -> Totals {
  flows = schemes.flows_with(@town.network, plan)
  if @gain_limit is some(limit) {
    found = Survey(@town, flows, @threshold)
    return Totals.of(@town, found.listed, limit.excess(@town, found))
  }

  Totals.of(@town, shortcuts.listed_from(@town, flows, @starts, @threshold), excess: 0)
}

// Lower is better.
fn Goal.score(self, totals: Totals) -> (i128, i128) {
  match self {
    :least_traffic => (totals.traffic, totals.saving)
    :least_saving => (totals.saving, totals.traffic)
    :least_traffic_and_excess => (totals.traffic + totals.excess, totals.saving)
  }
}

data Entry { plan: Plan, score: (i128, i128), burden: i128 }

// The best plans so far, best first, for each number of barriers, each status and each goal.
pub type Shortlists { lists: Map<(Size, Status, Goal), List<Entry>> }

pub fn Shortlists.new() -> Shortlists { Shortlists { lists: Map() } }

pub fn Shortlists.has_room_for(self, size: Size, totals: Totals) -> Bool {
  totals.status().goals().any(goal => {
    entries = @lists.get((size, totals.status(), goal)) else return true
    entries.size < shortlist_size or goal.score(totals) <= entries[shortlist_size - 1].score
  })
}

pub fn Shortlists.offer(edit self, network: Network, scheme: Scheme, totals: Totals) {
  burden = scheme.burden(network)
  for goal in totals.status().goals() {
    edit entries = @lists.get_or_insert((scheme.barriers.size, totals.status(), goal), [])
    entries.push(Entry { plan: scheme.barriers, score: goal.score(totals), burden })
    entries.sort_by(entry => (entry.score, entry.burden))
    entries.truncate(shortlist_size)
  }
}

pub fn Shortlists.plans(self, statuses: [Status]) -> List<Plan> {
  var plans = List<Plan>()
  for (_, status, _), entries in @lists {
    if statuses.has(status) { plans.append(entries.map(entry => entry.plan)) }
  }

  plans
}
