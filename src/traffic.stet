// Works out from the council's counts how many vehicles cut through, and on which blocks.
import ./network { Count }
import ./shortcuts { Shortcut }
import ./town { Town }

// The counts of the trips that are among these shortcuts.
fn cutting_through(town: Town, found: [Shortcut]) -> List<Count> {
  counts = town.counts else return []
  trips = Set.of(found.map(shortcut => shortcut.trip()))
  counts.filter(count => trips.has(count.trip()))
}

pub fn vehicles(town: Town, found: [Shortcut]) -> Int {
  cutting_through(town, found).sum(count => Int(count.vehicles))
}
