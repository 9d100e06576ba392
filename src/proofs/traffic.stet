// Why the figures follow from the list of shortcuts, and why no choice of ways can exceed them.
part of traffic

spec fn are_trip_times(
  network: Network,
  flows: [Flow],
  count: Count,
  from_start: [Int?],
  to_end: [Int?],
) -> Bool {
  count.to < network.junctions.size
    and are_times_from(network, flows, count.from, from_start)
    and are_times_from(network, flows.map(flow => flow.reversed()), count.to, to_end)
}

proof fn finds_the_tempted(town: Town, flows: [Flow], found: [Shortcut], threshold: Seconds) {
  require are_listed(town, flows, found, threshold)
  claim cutting_through(town, found) == tempted_by(town, flows, threshold)

  trips = Set.of(found.map(shortcut => shortcut.trip()))
  if town.counts is some(counts) {
    prove every count in counts {
      trips.has(count.trip()) == shortcuts.has_trip(found, count.from, count.to)
    }

    prove every count in counts {
      shortcuts.has_trip(found, count.from, count.to)
        == (town.entrances.has(count.from)
          and town.entrances.has(count.to)
          and saves_at_least(town.network, flows, count.from, count.to, threshold))
    }
  }
}

pub proof fn amount_is_right(town: Town, found: Survey) {
  require found.is_right(town)
  claim amount(town, found.listed) == amount_under(town, found.flows, found.all, found.threshold)

  finds_the_tempted(town, found.flows, found.listed, found.threshold)
}

// The way that each driver takes, on one trip.
pub spec data Drivers { ways: List<Drive> }

spec fn Drivers.along(self, block: Size) -> Int {
  @ways.count(way => way.legs.any(leg => leg.block == block))
}

// Each trip's drivers take fastest ways, and needn't all take the same one.
spec fn take_fastest_ways(
  network: Network,
  flows: [Flow],
  counts: [Count],
  drivers: [Drivers],
) -> Bool {
  drivers.size == counts.size and every at, count in counts {
    drivers[at].ways.size == count.vehicles and every way in drivers[at].ways {
      paths.is_fastest(network, flows, way.legs, count.from, count.to)
    }
  }
}

proof fn within_load(
  network: Network,
  flows: [Flow],
  counts: [Count],
  drivers: [Drivers],
  block: Size,
) {
  require take_fastest_ways(network, flows, counts, drivers)
  claim drivers.sum(each => each.along(block)) <= load(network, flows, counts, block)

  if counts.last() is some(count) {
    last = counts.size - 1
    within_load(network, flows, counts[..last], drivers[..last], block)
    prove every way in drivers[last].ways {
      if way.legs.any(leg => leg.block == block) {
        share(network, flows, count, block) == count.vehicles
      }
    }
  }
}

// Whichever fastest ways the drivers who cut through choose, my block carries no more of them than
// its figure, and none if it isn't listed. That goes for today, and under the scheme.
pub proof fn no_block_carries_more(
  town: Town,
  flows: [Flow],
  listed: [Change],
  block: Size,
  drivers_today: [Drivers],
  drivers_after: [Drivers],
) {
  require are_changes(town, flows, listed)
  require block < town.network.blocks.size, town.network.blocks[block].kind == :residential
  require take_fastest_ways(
    town.network,
    town.network.flows_today(),
    tempted(town, town.network.flows_today()),
    drivers_today,
  )
  require take_fastest_ways(town.network, flows, tempted(town, flows), drivers_after)

  spec carried_today = drivers_today.sum(each => each.along(block))
  spec carried_after = drivers_after.sum(each => each.along(block))
  claim every change in listed {
    if change.block == block {
      carried_today <= change.today and carried_after <= change.after
    }
  }

  claim (any change in listed { change.block == block })
    or (carried_today == 0 and carried_after == 0)

  // Each figure is a load, so the same bound serves for both.
  flows_today = town.network.flows_today()
  within_load(town.network, flows_today, tempted(town, flows_today), drivers_today, block)

  // And for the figure under the scheme.
  within_load(town.network, flows, tempted(town, flows), drivers_after, block)
}
