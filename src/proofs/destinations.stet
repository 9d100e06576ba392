// Why the ends of the changed blocks are enough to bound the detour to every destination, and why
// the entrances are enough to show that every destination can be reached today.
part of detours

// The trips of one kind between one spot and any junction.
spec data Home { trip: Trip, at: Size, spot: Spot }

spec fn Home.drives(self, network: Network, flows: [Flow], junction: Int, meters: Int) -> Bool {
  can_drive(network, flows, @trip, junction, @at, @spot, meters)
}

spec fn Home.reaches(self, network: Network, flows: [Flow], junction: Int) -> Bool {
  any way: Length { @drives(network, flows, junction, way.meters) }
}

spec fn Home.reaches_within(
  self,
  network: Network,
  flows: [Flow],
  junction: Int,
  most: Int,
) -> Bool {
  any way: Length {
    @drives(network, flows, junction, way.meters) and way.meters <= most
  }
}

spec fn Home.has_shortest(self, network: Network, flows: [Flow], junction: Int) -> Bool {
  any least: Length {
    @drives(network, flows, junction, least.meters) and every way: Length {
      if @drives(network, flows, junction, way.meters) { least.meters <= way.meters }
    }
  }
}

// Every drive that there was has one to match it.
spec fn Home.keeps_up(
  self,
  network: Network,
  before: [Flow],
  after: [Flow],
  junction: Int,
  extra: Int,
) -> Bool {
  every was: Length {
    if @drives(network, before, junction, was.meters) {
      @reaches_within(network, after, junction, was.meters + extra)
    }
  }
}

// A drive between the junction that's nearer the home and the farther one, in the trip's direction.
spec fn links(
  network: Network,
  flows: [Flow],
  trip: Trip,
  near: Int,
  far: Int,
  meters: Int,
) -> Bool {
  match trip {
    :leaving => some_drive_costs(network, flows, :distance, near, far, meters)
    :returning => some_drive_costs(network, flows, :distance, far, near, meters)
  }
}

proof fn drives_on(
  network: Network,
  flows: [Flow],
  home: Home,
  near: Int,
  far: Int,
  meters: Int,
  more: Int,
) {
  require home.drives(network, flows, near, meters),
    links(network, flows, home.trip, near, far, more)
  claim home.drives(network, flows, far, meters + more)

  block = network.blocks[home.at]
  (by_from, by_to) = (meters - home.spot.along, meters - (block.meters - home.spot.along))
  if home.trip == :leaving {
    paths.joined(network, flows, block.from, near, far, by_from, more)
    paths.joined(network, flows, block.to, near, far, by_to, more)
  } else {
    paths.joined(network, flows, far, near, block.from, more, by_from)
    paths.joined(network, flows, far, near, block.to, more, by_to)
  }
}

proof fn reaches_on(
  network: Network,
  flows: [Flow],
  home: Home,
  near: Int,
  far: Int,
  most: Int,
  more: Int,
) {
  require home.reaches_within(network, flows, near, most),
    links(network, flows, home.trip, near, far, more)
  claim home.reaches_within(network, flows, far, most + more)
  prove every way: Length {
    if home.drives(network, flows, near, way.meters) and way.meters <= most {
      home.reaches_within(network, flows, far, most + more)
    }
  } by {
    drives_on(network, flows, home, near, far, way.meters, more)
  }
}

// What's been measured of a home: it keeps up at both ends of every block whose flow has changed.
spec fn Home.is_measured(
  self,
  network: Network,
  before: [Flow],
  after: [Flow],
  extra: Int,
) -> Bool {
  before.size == network.blocks.size
    and after.size == network.blocks.size
    and every at, block in network.blocks {
      before[at] == after[at]
        or (@keeps_up(network, before, after, block.from, extra)
          and @keeps_up(network, before, after, block.to, extra))
    }
}

// There was a drive of this length, and there's still one that's at most `extra` longer.
spec fn Home.is_matched(
  self,
  network: Network,
  before: [Flow],
  after: [Flow],
  junction: Int,
  meters: Int,
  extra: Int,
) -> Bool {
  @drives(network, before, junction, meters)
    and @reaches_within(network, after, junction, meters + extra)
}

// A leg that's still open adds as much to both drives. Any other leads to an end that was measured.
proof fn matched_past_leg(
  network: Network,
  before: [Flow],
  after: [Flow],
  home: Home,
  extra: Int,
  near: Int,
  far: Int,
  meters: Int,
  leg: Leg,
) {
  require home.is_measured(network, before, after, extra), is_open(network, before, leg)
  require (network.start_of(leg), network.end_of(leg))
    == if home.trip == :leaving { (near, far) } else { (far, near) }
  require home.is_matched(network, before, after, near, meters, extra)

  spec more = network.blocks[leg.block].meters
  claim home.is_matched(network, before, after, far, meters + more, extra)

  // The old drive goes on along the leg, and so does the new one if it can.
  paths.one_leg(network, before, leg)
  drives_on(network, before, home, near, far, meters, more)
  if before[leg.block] == after[leg.block] {
    paths.one_leg(network, after, leg)
    reaches_on(network, after, home, near, far, meters + extra, more)
  }
}

proof fn matched_past_legs(
  network: Network,
  before: [Flow],
  after: [Flow],
  home: Home,
  extra: Int,
  near: Int,
  far: Int,
  meters: Int,
  legs: [Leg],
) {
  require home.is_measured(network, before, after, extra)
  require if home.trip == :leaving {
    leads(network, before, legs, near, far)
  } else {
    leads(network, before, legs, far, near)
  }

  require home.is_matched(network, before, after, near, meters, extra)
  claim home.is_matched(
    network,
    before,
    after,
    far,
    meters + total_cost(network, legs, :distance),
    extra,
  )
  decreases legs.size

  if legs.size == 0 { return }
  if home.trip == :leaving {
    (leg, rest) = (legs[legs.size - 1], legs[..legs.size - 1])
    matched_past_legs(
      network,
      before,
      after,
      home,
      extra,
      near,
      network.start_of(leg),
      meters,
      rest,
    )
    matched_past_leg(
      network,
      before,
      after,
      home,
      extra,
      network.start_of(leg),
      far,
      meters + total_cost(network, rest, :distance),
      leg,
    )
  } else {
    paths.first_leg(network, before, legs, far, near)
    (leg, rest) = (legs[0], legs[1..])
    matched_past_legs(network, before, after, home, extra, near, network.end_of(leg), meters, rest)
    matched_past_leg(
      network,
      before,
      after,
      home,
      extra,
      network.end_of(leg),
      far,
      meters + total_cost(network, rest, :distance),
      leg,
    )
  }
}

proof fn matched_past_drive(
  network: Network,
  before: [Flow],
  after: [Flow],
  home: Home,
  extra: Int,
  near: Int,
  far: Int,
  meters: Int,
  more: Int,
) {
  require home.is_measured(network, before, after, extra),
    links(network, before, home.trip, near, far, more)
  require home.is_matched(network, before, after, near, meters, extra)
  claim home.reaches_within(network, after, far, meters + more + extra)

  (from, to) = if home.trip == :leaving { (near, far) } else { (far, near) }
  prove every drive: Drive {
    if leads(network, before, drive.legs, from, to)
        and total_cost(network, drive.legs, :distance) == more {
      home.reaches_within(network, after, far, meters + more + extra)
    }
  } by {
    matched_past_legs(network, before, after, home, extra, near, far, meters, drive.legs)
  }
}

// Whether the home's own block lets it use that block's `from`, or else its `to`.
spec fn Home.may_use(self, flow: Flow, is_from: Bool) -> Bool {
  if flow == :closed {
    is_from == @spot.is_in_first_half
  } else {
    flow.allows(is_from == (@trip == :returning))
  }
}

// A drive starts along the home's own block, which is as it was or has had its ends measured.
proof fn matched_by_own_end(
  network: Network,
  before: [Flow],
  after: [Flow],
  home: Home,
  extra: Int,
  is_from: Bool,
  far: Int,
  meters: Int,
) {
  require home.is_measured(network, before, after, extra), extra >= 0, home.at < network.blocks.size

  spec block = network.blocks[home.at]
  spec end = if is_from { block.from } else { block.to }
  spec own = if is_from { home.spot.along } else { block.meters - home.spot.along }
  claim if home.may_use(before[home.at], is_from)
      and links(network, before, home.trip, end, far, meters - own) {
    home.reaches_within(network, after, far, meters + extra)
  }

  if home.may_use(before[home.at], is_from)
      and links(network, before, home.trip, end, far, meters - own) {
    paths.staying_put(network, before, :distance, end)
    if before[home.at] == after[home.at] { paths.staying_put(network, after, :distance, end) }

    matched_past_drive(network, before, after, home, extra, end, far, own, meters - own)
  }
}

proof fn keeps_up_everywhere(
  network: Network,
  before: [Flow],
  after: [Flow],
  home: Home,
  extra: Int,
  junction: Int,
) {
  require home.is_measured(network, before, after, extra), extra >= 0, home.at < network.blocks.size
  claim home.keeps_up(network, before, after, junction, extra)
  prove every was: Length {
    if home.drives(network, before, junction, was.meters) {
      home.reaches_within(network, after, junction, was.meters + extra)
    }
  } by {
    matched_by_own_end(network, before, after, home, extra, true, junction, was.meters)
    matched_by_own_end(network, before, after, home, extra, false, junction, was.meters)
  }
}

proof fn shortest_exists(network: Network, flows: [Flow], home: Home, junction: Int, most: Int) {
  require home.at < network.blocks.size, is_on(network.blocks[home.at], home.spot)
  claim if home.reaches_within(network, flows, junction, most) {
    home.has_shortest(network, flows, junction)
  }

  decreases max(most + 1, 0)

  if most >= 0 {
    shortest_exists(network, flows, home, junction, most - 1)
  } else {
    prove every drive: Drive { total_cost(network, drive.legs, :distance) >= 0 }
  }
}

proof fn grows_anywhere(
  network: Network,
  before: [Flow],
  after: [Flow],
  home: Home,
  extra: Int,
  junction: Int,
) {
  require home.is_measured(network, before, after, extra), extra >= 0, home.at < network.blocks.size
  require is_on(network.blocks[home.at], home.spot), home.reaches(network, before, junction)
  claim grows_at_most(network, before, after, home.trip, junction, home.at, home.spot, extra)

  keeps_up_everywhere(network, before, after, home, extra, junction)
  prove every way: Length {
    if home.drives(network, before, junction, way.meters) {
      home.has_shortest(network, before, junction)
    }
  } by {
    shortest_exists(network, before, home, junction, way.meters)
  }
}

// A bound on the trips to the ends of the changed blocks holds for every destination.
proof fn bounds_every_destination(
  network: Network,
  destinations: [Size],
  ends: [Size],
  before: [Flow],
  after: [Flow],
  trip: Trip,
  at: Size,
  extra: Int,
) {
  require has_changed_ends(network, before, after, ends),
    is_accessible(network, destinations, before, at)
  require all_grow_at_most(network, ends, before, after, trip, at, extra), extra >= 0
  claim all_grow_at_most(network, destinations, before, after, trip, at, extra)
  prove every destination in destinations {
    every spot: Spot {
      if is_on(network.blocks[at], spot) {
        grows_at_most(network, before, after, trip, destination, at, spot, extra)
      }
    }
  } by {
    home = Home { trip, at, spot }
    grows_anywhere(network, before, after, home, extra, destination)
  }
}

// A drive to or from the very end of a block gives one to or from the junction there.
proof fn links_own_end(
  network: Network,
  flows: [Flow],
  trip: Trip,
  at: Size,
  is_from: Bool,
  junction: Int,
  meters: Int,
) {
  require at < network.blocks.size

  spec block = network.blocks[at]
  spec spot = Spot { along: if is_from { 0 } else { block.meters }, is_in_first_half: is_from }

  require can_drive(network, flows, trip, junction, at, spot, meters)

  claim links(network, flows, trip, if is_from { block.from } else { block.to }, junction, meters)

  (end, other) = if is_from { (block.from, block.to) } else { (block.to, block.from) }
  leg = Leg { block: at, is_forward: is_from == (trip == :leaving) }
  if is_open(network, flows, leg) {
    paths.one_leg(network, flows, leg)
    paths.joined(network, flows, end, other, junction, block.meters, meters - block.meters)
    paths.joined(network, flows, junction, other, end, meters - block.meters, block.meters)
  }
}

// A home reaches the end of another block by way of an entrance.
proof fn reaches_by_entrance(
  network: Network,
  flows: [Flow],
  entrances: [Size],
  home: Home,
  other: Size,
  is_from: Bool,
) {
  require entrances.size > 0,
    is_accessible(network, entrances, flows, other),
    home.reaches(network, flows, entrances[0])

  spec block = network.blocks[other]
  spec end = if is_from { block.from } else { block.to }
  claim home.reaches(network, flows, end)

  spot = Spot { along: if is_from { 0 } else { block.meters }, is_in_first_half: is_from }
  opposite: Trip = if home.trip == :leaving { :returning } else { :leaving }

  prove every first: Length {
    every second: Length {
      if home.drives(network, flows, entrances[0], first.meters)
          and can_drive(network, flows, opposite, entrances[0], other, spot, second.meters) {
        home.reaches(network, flows, end)
      }
    }
  } by {
    links_own_end(network, flows, opposite, other, is_from, entrances[0], second.meters)
    drives_on(network, flows, home, entrances[0], end, first.meters, second.meters)
  }
}

// If the entrances serve every block that needs access, so does every destination.
pub proof fn entrances_are_enough(network: Network, entrances: [Size], flows: [Flow]) {
  require entrances.size > 0, has_access(network, entrances, flows)
  claim has_access(network, network.destinations(), flows)

  destinations = network.destinations()
  prove every at, block in network.blocks {
    if block.needs_access() { is_accessible(network, destinations, flows, at) }
  } by {
    prove every destination in destinations {
      every spot: Spot {
        every trip: Trip {
          if is_on(block, spot) {
            any way: Length {
              can_drive(network, flows, trip, destination, at, spot, way.meters)
            }
          }
        }
      }
    } by {
      home = Home { trip, at, spot }
      prove every other, street in network.blocks {
        if street.kind == :residential
            and (street.from == destination or street.to == destination) {
          home.reaches(network, flows, destination)
        }
      } by {
        reaches_by_entrance(network, flows, entrances, home, other, street.from == destination)
      }
    }
  }
}
