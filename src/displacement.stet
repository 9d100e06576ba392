// Works out whether the traffic on each remaining shortcut has just moved to another street.
import ./network { Flow, Leg }
import ./shortcuts { Traced }
import ./town { Town }

// `moved` holds the way that drivers take today. `opened` is a trip that has no shortcut today.
pub type Outcome = unchanged | moved(List<Leg>) | opened

pub data Remaining { traced: Traced, outcome: Outcome }

pub fn remaining(town: Town, today: [Traced], flows: [Flow]) -> List<Remaining> {
  by_trip = Map.of(today, traced => ((traced.shortcut.from, traced.shortcut.to), traced))
  shortcuts.find_traced(town, flows).map(after => {
    before = by_trip.get((after.shortcut.from, after.shortcut.to))
      else return Remaining { traced: after, outcome: :opened }

    // Where two ways tie, drivers have no reason to leave the one that they take today.
    is_still_open = before.legs.all(leg => flows[leg.block].allows(leg.is_forward))
    if is_still_open and before.shortcut == after.shortcut {
      Remaining { traced: before, outcome: :unchanged }
    } else {
      Remaining { traced: after, outcome: :moved(before.legs) }
    }
  })
}

// The residential blocks that a remaining shortcut uses, and that none of today's does.
pub fn newly_used_blocks(town: Town, today: [Traced], left: [Remaining]) -> List<Size> {
  used_today = Set.of(today.flat_map(traced => traced.legs.map(leg => leg.block)))
  used_after = Set.of(left.flat_map(each => each.traced.legs.map(leg => leg.block)))
  newly_used = used_after.difference(used_today).keys()
  newly_used.filter(block => town.network.blocks[block].kind == :residential).sorted()
}
