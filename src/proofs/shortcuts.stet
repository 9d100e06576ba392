// Why comparing two best times settles whether any drive beats the main road.
part of shortcuts

// The trip between these two entrances is listed, or else no drive at all beats the main road.
spec fn is_listed_or_cured(
  town: Town,
  flows: [Flow],
  found: [Shortcut],
  row: Size,
  column: Size,
) -> Bool {
  row < town.entrances.size
    and column < town.entrances.size
    and ((any shortcut in found {
      shortcut.from == town.entrances[row] and shortcut.to == town.entrances[column]
    })
      or no_drive_beats(
        town.network,
        flows,
        :time,
        town.entrances[row],
        town.entrances[column],
        town.main_times[row][column],
      ))
}

spec fn misses_none(town: Town, flows: [Flow], starts: [Size], found: [Shortcut]) -> Bool {
  every row in 0..town.entrances.size {
    every column in 0..town.entrances.size {
      if starts.has(town.entrances[row]) { is_listed_or_cured(town, flows, found, row, column) }
    }
  }
}

// No trip is listed twice, and each comes before this place in the table of entrances.
spec fn are_distinct_before(town: Town, found: [Shortcut], row: Int, column: Int) -> Bool {
  found.all_distinct(shortcut => (shortcut.from, shortcut.to)) and every shortcut in found {
    any a, from in town.entrances {
      any b, to in town.entrances {
        shortcut.from == from and shortcut.to == to and (a < row or (a == row and b < column))
      }
    }
  }
}

proof fn listed_just_if_faster(
  town: Town,
  flows: [Flow],
  found: [Shortcut],
  row: Size,
  column: Size,
) {
  require is_listed_or_cured(town, flows, found, row, column)
  require every shortcut in found { is_real(town, flows, shortcut) }
  claim has_trip(found, town.entrances[row], town.entrances[column])
    == beats_main_road(town.network, flows, town.entrances[row], town.entrances[column])
}

proof fn lists_just_the_shortcuts(town: Town, flows: [Flow], starts: [Size], found: [Shortcut]) {
  require misses_none(town, flows, starts, found),
    every shortcut in found { starts.has(shortcut.from) and is_real(town, flows, shortcut) }
  claim every row, from in town.entrances {
    every column, to in town.entrances {
      has_trip(found, from, to)
        == (starts.has(from) and beats_main_road(town.network, flows, from, to))
    }
  } by {
    if starts.has(from) { listed_just_if_faster(town, flows, found, row, column) }
  }
}

pub proof fn empty_just_if_none(town: Town, flows: [Flow], found: [Shortcut], threshold: Seconds) {
  require are_listed(town, flows, found, threshold)
  claim found.is_empty() == are_all_minor(town, flows, threshold)
}

proof fn any_margin_beats(network: Network, flows: [Flow], from: Int, to: Int, threshold: Seconds) {
  claim if saves_at_least(network, flows, from, to, threshold) {
    beats_main_road(network, flows, from, to)
  }
}

pub proof fn minor_just_if_not_listed(
  town: Town,
  flows: [Flow],
  shortcut: Shortcut,
  threshold: Seconds,
) {
  require is_real(town, flows, shortcut)
  claim (shortcut.main_seconds - shortcut.seconds < threshold)
    == not shortcut.is_listed(town.network, flows, threshold)
}

// Every trip on which some drive saves at least the threshold is listed, with its true times.
proof fn leaves_out_just_the_minor(
  town: Town,
  flows: [Flow],
  found: [Shortcut],
  threshold: Seconds,
) {
  require are_all(town, flows, found)
  claim are_listed(town, flows, without_minor(found, threshold), threshold)
  claim without_minor(found, threshold).size
    == found.count(shortcut => shortcut.is_listed(town.network, flows, threshold))

  prove every shortcut in found {
    shortcut.is_listed(town.network, flows, threshold) == (shortcut.saving() >= threshold)
  }

  prove every from in town.entrances {
    every to in town.entrances {
      has_trip(without_minor(found, threshold), from, to)
        == saves_at_least(town.network, flows, from, to, threshold)
    }
  } by {
    any_margin_beats(town.network, flows, from, to, threshold)
  }
}
