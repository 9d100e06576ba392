// Finds the trips between entrances on which the neighborhood beats the main road.
import ./network { Flow, Leg }
import ./paths { Roadmap }
import ./town { Town }

// Both times run from leaving the junction `from` to reaching the junction `to`.
pub data Shortcut { from: Size, to: Size, seconds: Int, main_seconds: Int }

pub fn Shortcut.saving(self) -> Int { @main_seconds - @seconds }

pub fn total_saving(found: [Shortcut]) -> i128 { found.sum(shortcut => i128(shortcut.saving())) }

// The search covers main roads too, since a driver may follow one to another way in.
pub fn find(town: Town, flows: [Flow]) -> List<Shortcut> {
  roadmap = Roadmap(town.network, flows, :time)
  var found = List<Shortcut>()
  for row, from in town.entrances {
    drives = roadmap.drives_from(from)
    for column, to in town.entrances {
      main_time = town.main_times[row][column]
      if drives.costs[to] is some(time) and time < main_time {
        last_delay = town.network.junctions[to].delay  // It's the same whichever way a driver came.
        found.push(Shortcut {
          from,
          to,
          seconds: time - last_delay,
          main_seconds: main_time - last_delay,
        })
      }
    }
  }

  found
}

// A shortcut, with the way that a driver would take.
pub data Traced { shortcut: Shortcut, legs: List<Leg> }

pub fn find_traced(town: Town, flows: [Flow]) -> List<Traced> {
  roadmap = Roadmap(town.network, flows, :time)
  var traced = List<Traced>()
  for group in find(town, flows).chunks_by(shortcut => shortcut.from) {
    drives = roadmap.drives_from(group[0].from)
    for shortcut in group {
      traced.push(Traced { shortcut, legs: drives.legs_to(town.network, shortcut.to) })
    }
  }

  traced
}
