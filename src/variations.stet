// Makes the plans that are one step from a given one: with a barrier fewer, or with more barriers
// in the way of its shortcuts.
import parallel
import ./cuts
import ./network { Flow, Leg, Network, Seconds }
import ./schemes { Barrier, Device, Plan }
import ./shortcuts { Traced }
import ./town { Town }

// Taking a barrier away lets a later step put it somewhere better. Minor shortcuts are followed
// too, since their drivers count against the gain limit, and a listed trip may be a chain of them.
pub fn of(town: Town, plan: Plan, max_size: Size, threshold: Seconds) -> List<Plan> {
  var plans = Set<Plan>()
  for barrier in plan { plans.add(plan.filter(other => other != barrier)) }

  flows = schemes.flows_with(town.network, plan)
  traced = shortcuts.find_traced(town, flows)
  for leg in Set.of(traced.flat_map(each => each.legs)) {
    if town.network.blocks[leg.block].kind == :main or town.route_along(leg) is not none {
      continue
    }

    plans.extend(ways_to_stop(town, plan, [leg]))
  }

  for legs in one_way_runs(town, traced) { plans.add(with_signs(town.network, plan, legs)) }

  for cut in wide_cuts(town, flows, traced, max_size - plan.size, threshold) {
    plans.extend(ways_to_stop(town, plan, cut))
  }

  plans.keys().filter(each => each.size <= max_size)
}

// Turning one block of a one-way street around may cut off the junction beside it, so these have to
// be turned together: the one-way blocks of each shortcut, and those of each street that it uses.
fn one_way_runs(town: Town, traced: [Traced]) -> List<List<Leg>> {
  var runs = Set<List<Leg>>()
  for each in traced {
    along = each.legs.filter(leg => can_turn(town, leg))
    runs.add(along)
    for leg in along { runs.add(whole_street(town, leg)) }
  }

  runs.keys().filter(legs => legs.size >= 2)
}

fn can_turn(town: Town, leg: Leg) -> Bool {
  block = town.network.blocks[leg.block]
  block.kind == :residential and block.flow != :two_way and town.route_along(leg) is none
}

// A leg that runs backward is on a street that's been turned already, so this turns it back.
fn whole_street(town: Town, leg: Leg) -> List<Leg> {
  var legs = List<Leg>()
  for at, block in town.network.blocks {
    other = Leg { ..leg, block: at }
    if block.street == town.network.blocks[leg.block].street and can_turn(town, other) {
      legs.push(other)
    }
  }

  legs
}

// A shortcut that uses a main road is left out, since it's cured when its residential parts are.
// Making a shortcut minor may take fewer barriers than curing it, so both kinds of cut are tried.
fn wide_cuts(
  town: Town,
  flows: [Flow],
  traced: [Traced],
  max_size: Size,
  threshold: Seconds,
) -> Set<List<Leg>> {
  if max_size < 2 { return Set() }
  direct =
    traced.filter(each => each.legs.all(leg => town.network.blocks[leg.block].kind == :residential))
  found = parallel.map(direct, each => {
    curing = cuts.across(town, flows, each.shortcut, max_size)
    if threshold == 1 or each.shortcut.is_minor(threshold) { return curing }
    curing + cuts.across(town, flows, each.shortcut, max_size, threshold)
  })

  Set.of(found.flat_map(some_cuts => some_cuts.filter(cut => cut.size >= 2)))
}

fn sign_against(leg: Leg) -> Device {
  if leg.is_forward { :sign_backward } else { :sign_forward }
}

fn with_signs(network: Network, plan: Plan, legs: [Leg]) -> Plan {
  var signed = copy plan
  for leg in legs {
    place(edit signed, network, Barrier { block: leg.block, device: sign_against(leg) })
  }

  signed
}

// One plan with signs, and one with planters wherever no route drives the other way.
fn ways_to_stop(town: Town, plan: Plan, legs: [Leg]) -> [Plan; 2] {
  var with_planters = copy plan
  for leg in legs {
    is_on_route = town.route_along(Leg { ..leg, is_forward: not leg.is_forward }) is not none
    place(edit with_planters, town.network, Barrier {
      block: leg.block,
      device: if is_on_route { sign_against(leg) } else { :planter },
    })
  }

  [with_signs(town.network, plan, legs), with_planters]
}

// A new barrier replaces any that its block has. A sign that restores today's flow isn't needed.
fn place(edit plan: Plan, network: Network, barrier: Barrier) {
  plan.retain(other => other.block != barrier.block)
  if barrier.device.flow == network.blocks[barrier.block].flow { return }
  plan.insert(plan.partition_point(other => other.block < barrier.block), barrier)
}
