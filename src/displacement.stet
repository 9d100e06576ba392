// Works out whether the traffic on each remaining shortcut has just moved to another street.
import ./network { Flow, Leg, Network, Seconds }
import ./paths
import ./shortcuts { Shortcut, Traced, are_all, are_listed }
import ./town { Town }

// `moved` holds the way that drivers take today. `opened` is a trip that isn't listed today.
pub type Outcome = unchanged | moved(List<Leg>) | opened

pub data Remaining { traced: Traced, outcome: Outcome }

// Today's shortcuts, all but the minor ones, each with a way that can be driven.
pub spec fn are_todays(town: Town, today: [Traced], threshold: Seconds) -> Bool {
  flows = town.network.flows_today()
  are_listed(town, flows, today.map(each => each.shortcut), threshold)
    and every each in today { each.is_drivable(town.network, flows) }
}

// The shortcuts under these flows, all but the minor ones, each with a way that can be driven.
pub spec fn are_left(town: Town, flows: [Flow], left: [Remaining], threshold: Seconds) -> Bool {
  are_listed(town, flows, left.map(each => each.traced.shortcut), threshold)
    and every each in left { each.traced.is_drivable(town.network, flows) }
}

pub fn remaining(
  town: Town,
  today: [Traced],
  flows: [Flow],
  found: [Shortcut],
  threshold: Seconds,
) -> List<Remaining> {
  proved require are_todays(town, today, threshold), are_listed(town, flows, found, threshold)
  claim result.map(each => each.traced.shortcut) == found
    and are_left(town, flows, result, threshold)
  claim every each in result {
    (each.outcome == :opened)
      == not each.traced.shortcut.is_listed(town.network, town.network.flows_today(), threshold)
  }

  by_trip = Map.of(today, traced => (traced.shortcut.trip(), traced))
  var left = List<Remaining>()
  for after in shortcuts.with_legs(town, flows, found) {
    prove by_trip.has(after.shortcut.trip()) == shortcuts.has_trip(
      today.map(each => each.shortcut),
      after.shortcut.from,
      after.shortcut.to,
    )
    left.push(match by_trip.get(after.shortcut.trip()) {
      some(before) => compare(town.network, flows, before, after)
      none => Remaining { traced: after, outcome: :opened }
    })
  }

  left
}

// Where two ways tie, drivers have no reason to leave the one that they take today.
fn compare(network: Network, flows: [Flow], before: Traced, after: Traced) -> Remaining {
  proved require before.is_drivable(network, network.flows_today()),
    after.is_drivable(network, flows)
  claim result.traced.shortcut == after.shortcut and result.traced.is_drivable(network, flows)
  claim match result.outcome {
    :unchanged => result.traced == before
    :moved(legs) => legs == before.legs
    :opened => false
  }

  is_still_open = before.legs.all(leg => flows[leg.block].allows(leg.is_forward))
  if is_still_open and before.shortcut == after.shortcut {
    proof paths.still_leads(
      network,
      network.flows_today(),
      flows,
      before.legs,
      before.shortcut.from,
      before.shortcut.to,
    )
    Remaining { traced: before, outcome: :unchanged }
  } else {
    Remaining { traced: after, outcome: :moved(before.legs) }
  }
}

// How many of today's shortcuts are trips on which no drive beats the main road any more. One that
// has only become minor isn't cured, so `found` has the minor ones too.
pub fn count_cured(
  town: Town,
  today: [Traced],
  flows: [Flow],
  found: [Shortcut],
  threshold: Seconds,
) -> Size {
  proved require are_todays(town, today, threshold), are_all(town, flows, found)
  claim result == today.count(each => not each.shortcut.is_tempting(town.network, flows))

  trips_left = Set.of(found.map(shortcut => shortcut.trip()))
  prove every each in today {
    trips_left.has(each.shortcut.trip()) == each.shortcut.is_tempting(town.network, flows)
  }

  today.count(each => not trips_left.has(each.shortcut.trip()))
}

// The residential blocks that some trip's shortcut uses under these flows, and doesn't use today.
// Minor shortcuts count, so `found` has them too.
pub fn blocks_moved_to(town: Town, flows: [Flow], found: [Shortcut]) -> List<Size> {
  proved require are_all(town, flows, found)

  today = shortcuts.find_traced(town, town.network.flows_today())
  left = remaining(town, today, flows, found, threshold: 1)
  taken_up = Set.of(left.flat_map(each => each.blocks_taken_up())).keys()
  taken_up.filter(block => town.network.blocks[block].kind == :residential).sorted()
}

fn Remaining.blocks_taken_up(self) -> List<Size> {
  blocks = @traced.legs.map(leg => leg.block)
  match @outcome {
    :unchanged => []
    :moved(legs_today) => blocks.filter(block => not legs_today.any(leg => leg.block == block))
    :opened => blocks
  }
}
