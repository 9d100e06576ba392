// Why the best times to a leg and from it settle whether it's on some fastest drive.
part of paths

proof fn end_to_end(
  network: Network,
  flows: [Flow],
  first: [Leg],
  second: [Leg],
  from: Int,
  via: Int,
  to: Int,
) {
  require leads(network, flows, first, from, via), leads(network, flows, second, via, to)
  claim leads(network, flows, first + second, from, to)
  claim total_cost(network, first + second, :time)
    == total_cost(network, first, :time) + total_cost(network, second, :time)

  if second.last() is some(last) {
    end_to_end(network, flows, first, second[..second.size - 1], from, via, network.start_of(last))
  }
}

proof fn split_at(network: Network, flows: [Flow], legs: [Leg], at: Int, from: Int, to: Int) {
  require leads(network, flows, legs, from, to), 0 <= at < legs.size
  claim is_open(network, flows, legs[at])
  claim leads(network, flows, legs[..at], from, network.start_of(legs[at]))
  claim leads(network, flows, legs[at + 1..], network.end_of(legs[at]), to)
  claim total_cost(network, legs, :time)
    == total_cost(network, legs[..at], :time)
      + leg_cost(network, legs[at], :time)
      + total_cost(network, legs[at + 1..], :time)

  if at < legs.size - 1 {
    earlier = legs[..legs.size - 1]
    split_at(network, flows, earlier, at, from, network.start_of(legs[legs.size - 1]))
  }
}

// A drive's time has the delay at its end and not the one at its start, so backwards they swap.
spec fn time_backwards(network: Network, from: Int, to: Int, time: Int?) -> Int? {
  (try time) + delay_at(network, from) - delay_at(network, to)
}

proof fn least_backwards(
  network: Network,
  flows: [Flow],
  opposite: [Flow],
  from: Int,
  to: Int,
  time: Int?,
) {
  require are_opposite(flows, opposite), is_least(network, flows, :time, from, to, time)
  claim is_least(network, opposite, :time, to, from, time_backwards(network, from, to, time))

  prove every drive: Drive {
    if leads(network, opposite, drive.legs, to, from) {
      time_backwards(network, from, to, time) is some(least)
        and least <= total_cost(network, drive.legs, :time)
    }
  } by {
    drive_backwards(network, opposite, flows, drive.legs, to, from)
  }

  prove every drive: Drive {
    if leads(network, flows, drive.legs, from, to)
        and time == total_cost(network, drive.legs, :time) {
      some_drive_costs(
        network,
        opposite,
        :time,
        to,
        from,
        total_cost(network, drive.legs, :time) + delay_at(network, from) - delay_at(network, to),
      )
    }
  } by {
    drive_backwards(network, flows, opposite, drive.legs, from, to)
  }
}

// The best drives to the leg and from it make a drive, which is a fastest one if none beats it.
proof fn fastest_if_none_beats(
  network: Network,
  flows: [Flow],
  leg: Leg,
  from: Int,
  to: Int,
  before: Int,
  after: Int,
) {
  require is_open(network, flows, leg)
  require some_drive_costs(network, flows, :time, from, network.start_of(leg), before)
  require some_drive_costs(network, flows, :time, network.end_of(leg), to, after)

  spec total = before + leg_cost(network, leg, :time) + after
  claim some_drive_costs(network, flows, :time, from, to, total)
  claim if no_drive_beats(network, flows, :time, from, to, total) {
    is_on_a_fastest_drive(network, flows, leg, from, to)
  }

  prove every first: Drive {
    every second: Drive {
      if leads(network, flows, first.legs, from, network.start_of(leg))
          and total_cost(network, first.legs, :time) == before
          and leads(network, flows, second.legs, network.end_of(leg), to)
          and total_cost(network, second.legs, :time) == after {
        some_drive_costs(network, flows, :time, from, to, total)
          and if no_drive_beats(network, flows, :time, from, to, total) {
            is_on_a_fastest_drive(network, flows, leg, from, to)
          }
      }
    }
  } by {
    leg_in_front(network, flows, :time, leg, second.legs, to)
    end_to_end(network, flows, first.legs, [leg] + second.legs, from, network.start_of(leg), to)
  }
}

// No drive along the leg is faster than the best ones to it and from it.
proof fn no_faster_than_its_parts(
  network: Network,
  flows: [Flow],
  legs: [Leg],
  leg: Leg,
  from: Int,
  to: Int,
  before: Int?,
  after: Int?,
) {
  require leads(network, flows, legs, from, to), legs.has(leg), leg.block < network.blocks.size
  require no_drive_beats(network, flows, :time, from, network.start_of(leg), before)
  require no_drive_beats(network, flows, :time, network.end_of(leg), to, after)
  claim is_open(network, flows, leg)
    and before is some(first)
    and after is some(second)
    and first + leg_cost(network, leg, :time) + second <= total_cost(network, legs, :time)

  if legs.find(leg) is some(at) { split_at(network, flows, legs, at, from, to) }
}

proof fn fastest_just_if_parts_add_up(
  network: Network,
  flows: [Flow],
  leg: Leg,
  from: Int,
  to: Int,
  before: Int?,
  after: Int?,
  best: Int?,
) {
  require leg.block < network.blocks.size, is_least(network, flows, :time, from, to, best)
  require is_least(network, flows, :time, from, network.start_of(leg), before)
  require is_least(network, flows, :time, network.end_of(leg), to, after)

  spec adds_up = is_open(network, flows, leg)
    and before is some(first)
    and after is some(second)
    and best == first + leg_cost(network, leg, :time) + second
  claim is_on_a_fastest_drive(network, flows, leg, from, to) == adds_up

  if is_open(network, flows, leg) and before is some(first) and after is some(second) {
    fastest_if_none_beats(network, flows, leg, from, to, first, second)
  }

  prove every drive: Drive {
    if is_fastest(network, flows, drive.legs, from, to) and drive.legs.has(leg) { adds_up }
  } by {
    no_faster_than_its_parts(network, flows, drive.legs, leg, from, to, before, after)
  }
}

// `to_end` has the times from `to` with every one-way street turned around.
pub proof fn fastest_just_if_times_add_up(
  network: Network,
  flows: [Flow],
  opposite: [Flow],
  leg: Leg,
  from: Int,
  to: Size,
  from_start: [Int?],
  to_end: [Int?],
) {
  require are_opposite(opposite, flows),
    leg.block < network.blocks.size,
    to < network.junctions.size
  require are_times_from(network, flows, from, from_start),
    are_times_from(network, opposite, to, to_end)
  claim is_on_a_fastest_drive(network, flows, leg, from, to)
    == (is_open(network, flows, leg)
      and from_start[network.start_of(leg)] is some(before)
      and to_end[network.end_of(leg)] is some(after)
      and from_start[to]
        == before + network.blocks[leg.block].seconds + after + network.junctions[to].delay)

  end = network.end_of(leg)
  least_backwards(network, opposite, flows, to, end, to_end[end])
  fastest_just_if_parts_add_up(
    network,
    flows,
    leg,
    from,
    to,
    from_start[network.start_of(leg)],
    time_backwards(network, to, end, to_end[end]),
    from_start[to],
  )
}
