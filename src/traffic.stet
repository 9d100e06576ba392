// Works out from the council's counts how many vehicles cut through, and on which blocks.
import ./network { Count }
import ./shortcuts { Shortcut }
import ./town { Town }

// The counts of the trips that are among these shortcuts.
fn cutting_through(town: Town, found: [Shortcut]) -> List<Count> {
  counts = town.counts else return []
  trips = Set.of(found.map(shortcut => shortcut.trip()))
  counts.filter(count => trips.has(count.trip()))
}

pub fn vehicles(town: Town, found: [Shortcut]) -> Int {
  cutting_through(town, found).sum(count => Int(count.vehicles))
}

// What schemes try to reduce: the vehicles on these shortcuts, or without counts, their number.
pub fn amount(town: Town, found: [Shortcut]) -> Int {
  if town.has_counts() { vehicles(town, found) } else { found.size }
}

// The seconds that these shortcuts save, for all their vehicles, or without counts, for one each.
pub fn time_saved(town: Town, found: [Shortcut]) -> i128 {
  counts = town.counts else return shortcuts.total_saving(found)
  savings = Map.of(found, shortcut => (shortcut.trip(), shortcut.saving()))
  counts.sum(count => i128(count.vehicles) * (savings.get(count.trip()) else 0))
}
