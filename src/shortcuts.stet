// Finds the trips between entrances on which the neighborhood beats the main road.
import ./network { Flow, Leg, Network, Seconds }
import ./paths { Drive, Roadmap, is_least, leads, no_drive_beats, total_cost }
import ./town { Town, main_road_flows }

part proofs/shortcuts

// Both times run from leaving the junction `from` to reaching the junction `to`.
pub data Shortcut { from: Size, to: Size, seconds: Int, main_seconds: Int }

pub fn Shortcut.trip(self) -> (Size, Size) { (@from, @to) }

pub fn Shortcut.saving(self) -> Int { @main_seconds - @seconds }

pub fn Shortcut.is_minor(self, threshold: Seconds) -> Bool { @saving() < threshold }

pub fn total_saving(found: [Shortcut]) -> i128 { found.sum(shortcut => i128(shortcut.saving())) }

// Some legal drive is at least this much faster than every drive that keeps to the main roads.
pub spec fn saves_at_least(
  network: Network,
  flows: [Flow],
  from: Int,
  to: Int,
  threshold: Seconds,
) -> Bool {
  opaque
  any drive: Drive {
    leads(network, flows, drive.legs, from, to) and every other: Drive {
      if leads(network, main_road_flows(network), other.legs, from, to) {
        total_cost(network, drive.legs, :time) + threshold <= total_cost(network, other.legs, :time)
      }
    }
  }
}

// Times are whole seconds, so a drive that's faster at all saves at least 1.
pub spec fn beats_main_road(network: Network, flows: [Flow], from: Int, to: Int) -> Bool {
  saves_at_least(network, flows, from, to, 1)
}

// The same trip, by whatever way, beats the main road under these flows.
pub spec fn Shortcut.is_tempting(self, network: Network, flows: [Flow]) -> Bool {
  beats_main_road(network, flows, @from, @to)
}

// It does so by enough not to be minor.
pub spec fn Shortcut.is_listed(self, network: Network, flows: [Flow], threshold: Seconds) -> Bool {
  saves_at_least(network, flows, @from, @to, threshold)
}

pub spec fn has_trip(found: [Shortcut], from: Int, to: Int) -> Bool {
  any shortcut in found { shortcut.from == from and shortcut.to == to }
}

spec fn are_real_and_distinct(town: Town, flows: [Flow], found: [Shortcut]) -> Bool {
  found.all_distinct(shortcut => (shortcut.from, shortcut.to)) and every shortcut in found {
    town.entrances.has(shortcut.from)
      and town.entrances.has(shortcut.to)
      and is_real(town, flows, shortcut)
  }
}

// The list has each trip between entrances that beats the main road by the threshold, once, and
// nothing else.
pub spec fn are_listed(town: Town, flows: [Flow], found: [Shortcut], threshold: Seconds) -> Bool {
  are_real_and_distinct(town, flows, found) and every from in town.entrances {
    every to in town.entrances {
      has_trip(found, from, to) == saves_at_least(town.network, flows, from, to, threshold)
    }
  }
}

// The same for every trip that beats the main road at all.
pub spec fn are_all(town: Town, flows: [Flow], found: [Shortcut]) -> Bool {
  are_listed(town, flows, found, 1)
}

// The same for just the trips that begin at one of these entrances.
pub spec fn are_all_from(town: Town, flows: [Flow], starts: [Size], found: [Shortcut]) -> Bool {
  are_real_and_distinct(town, flows, found) and every from in town.entrances {
    every to in town.entrances {
      has_trip(found, from, to)
        == (starts.has(from) and beats_main_road(town.network, flows, from, to))
    }
  }
}

pub spec fn are_none(town: Town, flows: [Flow]) -> Bool { are_all_minor(town, flows, 1) }

pub spec fn are_all_minor(town: Town, flows: [Flow], threshold: Seconds) -> Bool {
  every from in town.entrances {
    every to in town.entrances { not saves_at_least(town.network, flows, from, to, threshold) }
  }
}

// Its times are the best by any road and by main roads, and the first beats the second.
pub spec fn is_real(town: Town, flows: [Flow], shortcut: Shortcut) -> Bool {
  last = town.network.junctions.get(shortcut.to) else return false
  shortcut.seconds < shortcut.main_seconds
    and Int.of(shortcut.seconds + last.delay) is some(time)
    and Int.of(shortcut.main_seconds + last.delay) is some(main_time)
    and is_least(town.network, flows, :time, shortcut.from, shortcut.to, time)
    and is_least(
      town.network,
      main_road_flows(town.network),
      :time,
      shortcut.from,
      shortcut.to,
      main_time,
    )
}

pub fn find(town: Town, flows: [Flow]) -> List<Shortcut> {
  claim are_all(town, flows, result)

  find_from(town, flows, town.entrances)
}

// Just the shortcuts that start at these entrances, which is much quicker if they're few. The
// search covers main roads too, since a driver may follow one to another way in.
pub fn find_from(town: Town, flows: [Flow], starts: [Size]) -> List<Shortcut> {
  claim are_all_from(town, flows, starts, result)

  roadmap = Roadmap(town.network, flows, :time)
  var found = List<Shortcut>()
  for row, from in town.entrances {
    if not starts.has(from) { continue }
    drives = roadmap.drives_from(from)
    for column, to in town.entrances {
      invariant are_distinct_before(town, found, row, column)
      invariant every shortcut in found {
        starts.has(shortcut.from) and is_real(town, flows, shortcut)
      }

      invariant every done in 0..row {
        every other in 0..town.entrances.size {
          if starts.has(town.entrances[done]) {
            is_listed_or_cured(town, flows, found, done, other)
          }
        }
      }

      main_time = town.main_times[row][column]
      if drives.costs[to] is some(time) and time < main_time {
        last_delay = town.network.junctions[to].delay  // It's the same whichever way a driver came.
        found.push(Shortcut {
          from,
          to,
          seconds: time - last_delay,
          main_seconds: main_time - last_delay,
        })
      }
    }
  }

  // A trip that's left out has no drive under the main road's best time, so none beats the main
  // road.
  proof lists_just_the_shortcuts(town, flows, starts, found)
  found
}

fn without_minor(take found: List<Shortcut>, threshold: Seconds) -> List<Shortcut> {
  found.retain(shortcut => not shortcut.is_minor(threshold))
  found
}

pub fn listed_from(
  town: Town,
  flows: [Flow],
  starts: [Size],
  threshold: Seconds,
) -> List<Shortcut> {
  found = find_from(town, flows, starts)

  // Every shortcut saves at least 1, so a run without a minimum saving needn't spend time on this.
  if threshold == 1 { found } else { without_minor(found, threshold) }
}

// The shortcuts under one set of flows, today's or a scheme's. Cures and through traffic go by
// `all`, since a minor shortcut's drivers still come. Tables, totals and the choice of schemes go
// by `listed`.
pub type Survey {
  pub readonly flows: List<Flow>,
  pub readonly threshold: Seconds,
  pub readonly all: List<Shortcut>,
  pub readonly listed: List<Shortcut>,
}
  claim @listed == @all.filter(shortcut => not shortcut.is_minor(@threshold))

pub spec fn Survey.is_right(self, town: Town) -> Bool {
  are_all(town, @flows, @all)
    and are_listed(town, @flows, @listed, @threshold)
    and @listed.size == @all.count(shortcut => shortcut.is_listed(town.network, @flows, @threshold))
}

pub spec fn Survey.is_of(self, town: Town, flows: [Flow], threshold: Seconds) -> Bool {
  @flows == flows and @threshold == threshold and @is_right(town)
}

pub fn Survey.new(town: Town, take flows: List<Flow>, threshold: Seconds) -> Survey {
  claim result.is_of(town, old flows, threshold)

  all = find(town, flows)
  proof leaves_out_just_the_minor(town, flows, all, threshold)
  Survey { flows, threshold, listed: without_minor(all, threshold), all }
}

pub fn Survey.today(town: Town, threshold: Seconds) -> Survey {
  claim result.is_of(town, town.network.flows_today(), threshold)

  Survey(town, town.network.flows_today(), threshold)
}

// A shortcut, with the way that a driver would take.
pub data Traced { shortcut: Shortcut, legs: List<Leg> }

// The legs are a legal drive for the shortcut's trip, and take just the time that it states.
pub spec fn Traced.is_drivable(self, network: Network, flows: [Flow]) -> Bool {
  last = network.junctions.get(@shortcut.to) else return false
  leads(network, flows, @legs, @shortcut.from, @shortcut.to)
    and total_cost(network, @legs, :time) == @shortcut.seconds + last.delay
}

pub fn with_legs(town: Town, flows: [Flow], found: [Shortcut]) -> List<Traced> {
  proved require every shortcut in found { is_real(town, flows, shortcut) }
  claim result.map(each => each.shortcut) == found
  claim every each in result { each.is_drivable(town.network, flows) }

  first = found.first() else return []
  roadmap = Roadmap(town.network, flows, :time)
  var traced = List<Traced>(), drives = roadmap.drives_from(first.from)
  for shortcut in found {
    if drives.start != shortcut.from { drives = roadmap.drives_from(shortcut.from) }
    traced.push(Traced { shortcut, legs: roadmap.legs_to(drives, shortcut.to) })
  }

  traced
}

pub fn find_traced(town: Town, flows: [Flow]) -> List<Traced> {
  claim are_all(town, flows, result.map(each => each.shortcut))
  claim every each in result { each.is_drivable(town.network, flows) }

  with_legs(town, flows, find(town, flows))
}
