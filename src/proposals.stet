// Chooses which of the schemes that were found to put before the council.
import ./network { Network }
import ./schemes { Limits, Scheme }
import ./shortcuts
import ./town { Town }

// The three things that a council trades against each other. Lower is better.
data Standing { shortcuts: Int, barriers: Int, burden: i128 }

fn Standing.of(network: Network, scheme: Scheme) -> Standing {
  Standing {
    shortcuts: scheme.shortcuts.size,
    barriers: scheme.barriers.size,
    burden: scheme.burden(network),
  }
}

fn Standing.outclasses(self, other: Standing) -> Bool {
  self != other
    and @shortcuts <= other.shortcuts
    and @barriers <= other.barriers
    and @burden <= other.burden
}

// Returns up to `count` schemes, best first. Each leaves fewer shortcuts than there are today. One
// that another outclasses is only used to make up the number.
pub fn choose(town: Town, limits: Limits, found: [Scheme], count: Size) -> List<Scheme> {
  proved require every scheme in found { scheme.keeps_rules(town, limits) }
  spec today = shortcuts.find(town, town.network.flows_today()).size
  claim every scheme in result { scheme.keeps_rules(town, limits) }
  claim every scheme in result { scheme.shortcuts.size < today }
  claim result.size <= count
  claim result.is_empty()
    == (count == 0 or every scheme in found { scheme.shortcuts.size >= today })
  claim every at in 1..result.size { result[at - 1].shortcuts.size <= result[at].shortcuts.size }

  shortcuts_today = shortcuts.find(town, town.network.flows_today()).size
  var useful = List<Scheme>()
  for done, scheme in found {
    invariant every each in useful {
      each.keeps_rules(town, limits) and each.shortcuts.size < shortcuts_today
    }

    invariant useful.is_empty()
      == every each in found[..done] { each.shortcuts.size >= shortcuts_today }

    if scheme.shortcuts.size >= shortcuts_today { continue }
    trimmed = without_idle_barriers(town, limits, scheme)
    if not useful.any(other => other.barriers == trimmed.barriers) { useful.push(trimmed) }
  }

  standings = useful.map(scheme => Standing.of(town.network, scheme))
  useful.sort_by(scheme => {
    standing = Standing.of(town.network, scheme)
    (standings.any(other => other.outclasses(standing)), rank(town.network, scheme))
  })

  useful.truncate(count)
  useful.sort_by(scheme => rank(town.network, scheme))
  useful
}

fn rank(network: Network, scheme: Scheme) -> (Int, Int, i128, i128) {
  saving = shortcuts.total_saving(scheme.shortcuts)
  (scheme.shortcuts.size, scheme.barriers.size, scheme.burden(network), saving)
}

// A barrier is idle if no more shortcuts would be left without it: at most it moves the traffic.
fn without_idle_barriers(town: Town, limits: Limits, scheme: Scheme) -> Scheme {
  claim if scheme.keeps_rules(town, limits) { result.keeps_rules(town, limits) }
  claim result.shortcuts.size <= scheme.shortcuts.size

  for barrier in scheme.barriers {
    others = scheme.barriers.filter(other => other != barrier)
    smaller = schemes.assess(town, limits, others) catch _ { continue }
    if smaller.shortcuts.size <= scheme.shortcuts.size {
      return without_idle_barriers(town, limits, smaller)
    }
  }

  scheme
}
