// Finds the trips between entrances on which the neighborhood beats the main road.
import ./network { Flow, Leg, Network }
import ./paths { Roadmap, is_least, leads, no_drive_beats, total_cost }
import ./town { Town, main_road_flows }

// Both times run from leaving the junction `from` to reaching the junction `to`.
pub data Shortcut { from: Size, to: Size, seconds: Int, main_seconds: Int }

pub fn Shortcut.saving(self) -> Int { @main_seconds - @seconds }

pub fn total_saving(found: [Shortcut]) -> i128 { found.sum(shortcut => i128(shortcut.saving())) }

// The trip between these two entrances is listed, or else no drive at all beats the main road.
pub spec fn is_listed_or_cured(
  town: Town,
  flows: [Flow],
  found: [Shortcut],
  row: Size,
  column: Size,
) -> Bool {
  row < town.entrances.size
    and column < town.entrances.size
    and ((any shortcut in found {
      shortcut.from == town.entrances[row] and shortcut.to == town.entrances[column]
    })
      or no_drive_beats(
        town.network,
        flows,
        :time,
        town.entrances[row],
        town.entrances[column],
        town.main_times[row][column],
      ))
}

pub spec fn misses_none(town: Town, flows: [Flow], found: [Shortcut]) -> Bool {
  every row in 0..town.entrances.size {
    every column in 0..town.entrances.size { is_listed_or_cured(town, flows, found, row, column) }
  }
}

// Its times are the best by any road and by main roads, and the first beats the second.
pub spec fn is_real(town: Town, flows: [Flow], shortcut: Shortcut) -> Bool {
  last = town.network.junctions.get(shortcut.to) else return false
  shortcut.seconds < shortcut.main_seconds
    and Int.of(shortcut.seconds + last.delay) is some(time)
    and Int.of(shortcut.main_seconds + last.delay) is some(main_time)
    and is_least(town.network, flows, :time, shortcut.from, shortcut.to, time)
    and is_least(
      town.network,
      main_road_flows(town.network),
      :time,
      shortcut.from,
      shortcut.to,
      main_time,
    )
}

// The search covers main roads too, since a driver may follow one to another way in.
pub fn find(town: Town, flows: [Flow]) -> List<Shortcut> {
  claim misses_none(town, flows, result)
  claim every shortcut in result { is_real(town, flows, shortcut) }

  roadmap = Roadmap(town.network, flows, :time)
  var found = List<Shortcut>()
  for row, from in town.entrances {
    drives = roadmap.drives_from(from)
    for column, to in town.entrances {
      invariant every shortcut in found { is_real(town, flows, shortcut) }
      invariant every done in 0..row {
        every other in 0..town.entrances.size {
          is_listed_or_cured(town, flows, found, done, other)
        }
      }

      invariant every done in 0..column { is_listed_or_cured(town, flows, found, row, done) }

      main_time = town.main_times[row][column]
      if drives.costs[to] is some(time) and time < main_time {
        last_delay = town.network.junctions[to].delay  // It's the same whichever way a driver came.
        found.push(Shortcut {
          from,
          to,
          seconds: time - last_delay,
          main_seconds: main_time - last_delay,
        })
      }
    }
  }

  found
}

// A shortcut, with the way that a driver would take.
pub data Traced { shortcut: Shortcut, legs: List<Leg> }

// The legs are a legal drive for the shortcut's trip, and take just the time that it states.
pub spec fn Traced.is_drivable(self, network: Network, flows: [Flow]) -> Bool {
  last = network.junctions.get(@shortcut.to) else return false
  leads(network, flows, @legs, @shortcut.from, @shortcut.to)
    and total_cost(network, @legs, :time) == @shortcut.seconds + last.delay
}

pub fn with_legs(town: Town, flows: [Flow], found: [Shortcut]) -> List<Traced> {
  proved require every shortcut in found { is_real(town, flows, shortcut) }
  claim result.map(each => each.shortcut) == found
  claim every each in result { each.is_drivable(town.network, flows) }

  first = found.first() else return []
  roadmap = Roadmap(town.network, flows, :time)
  var traced = List<Traced>(), drives = roadmap.drives_from(first.from)
  for done, shortcut in found {
    invariant drives.are_best_on(roadmap)
    invariant traced.map(each => each.shortcut) == found[..done]
    invariant every each in traced { each.is_drivable(town.network, flows) }

    if drives.start != shortcut.from { drives = roadmap.drives_from(shortcut.from) }
    traced.push(Traced { shortcut, legs: roadmap.legs_to(drives, shortcut.to) })
  }

  traced
}

pub fn find_traced(town: Town, flows: [Flow]) -> List<Traced> {
  claim result.map(each => each.shortcut) == find(town, flows)
  claim every each in result { each.is_drivable(town.network, flows) }

  with_legs(town, flows, find(town, flows))
}
