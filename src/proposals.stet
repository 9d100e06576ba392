// Chooses which of the schemes that were found to put before the council.
import ./network { Network }
import ./schemes { Limits, Scheme }
import ./shortcuts { Survey }
import ./town { Town }
import ./traffic

// The three things that a council trades against each other. Lower is better.
data Standing { traffic_left: Int, barriers: Int, burden: i128 }

fn Standing.of(network: Network, scheme: Scheme) -> Standing {
  Standing {
    traffic_left: scheme.traffic_left,
    barriers: scheme.barriers.size,
    burden: scheme.burden(network),
  }
}

fn Standing.outclasses(self, other: Standing) -> Bool {
  self != other
    and @traffic_left <= other.traffic_left
    and @barriers <= other.barriers
    and @burden <= other.burden
}

// Returns up to `count` schemes, best first. Each leaves less traffic than there is today. One that
// another outclasses is only used to make up the number.
pub fn choose(town: Town, limits: Limits, found: [Scheme], count: Size) -> List<Scheme> {
  proved require every scheme in found { scheme.keeps_rules(town, limits) }
  spec flows = town.network.flows_today()
  spec amount_today =
    traffic.amount_under(town, flows, shortcuts.find(town, flows), limits.threshold())
  claim every scheme in result { scheme.keeps_rules(town, limits) }
  claim every scheme in result { scheme.traffic_left < amount_today }
  claim result.size <= count
  claim result.is_empty()
    == (count == 0 or every scheme in found { scheme.traffic_left >= amount_today })
  claim every at in 1..result.size { result[at - 1].traffic_left <= result[at].traffic_left }

  shortcuts_today = Survey.today(town, limits.threshold())
  traffic_today = traffic.amount(town, shortcuts_today.listed)
  proof traffic.amount_is_right(town, shortcuts_today)
  var useful = List<Scheme>()
  for done, scheme in found {
    invariant every each in useful {
      each.keeps_rules(town, limits) and each.traffic_left < traffic_today
    }

    invariant useful.is_empty()
      == every each in found[..done] { each.traffic_left >= traffic_today }

    if scheme.traffic_left >= traffic_today { continue }
    trimmed = without_idle_barriers(town, limits, scheme)
    if not useful.any(other => other.barriers == trimmed.barriers) { useful.push(trimmed) }
  }

  standings = useful.map(scheme => Standing.of(town.network, scheme))
  useful.sort_by(scheme => {
    standing = Standing.of(town.network, scheme)
    (standings.any(other => other.outclasses(standing)), rank(town.network, scheme))
  })

  useful.truncate(count)
  useful.sort_by(scheme => rank(town.network, scheme))
  useful
}

fn rank(network: Network, scheme: Scheme) -> (Int, Int, i128, i128) {
  saving = shortcuts.total_saving(scheme.shortcuts.listed)
  (scheme.traffic_left, scheme.barriers.size, scheme.burden(network), saving)
}

// A barrier is idle if the scheme would keep the rules without it, and leave no more traffic.
fn without_idle_barriers(town: Town, limits: Limits, scheme: Scheme) -> Scheme {
  claim if scheme.keeps_rules(town, limits) { result.keeps_rules(town, limits) }
  claim result.traffic_left <= scheme.traffic_left

  for barrier in scheme.barriers {
    others = scheme.barriers.filter(other => other != barrier)
    smaller = schemes.assess(town, limits, others) catch _ { continue }
    if smaller.traffic_left <= scheme.traffic_left {
      return without_idle_barriers(town, limits, smaller)
    }
  }

  scheme
}
