// Puts the findings into words and tables.
import unicode
import ./network { Leg, Network }
import ./shortcuts { Traced }
import ./town { Town }

pub fn today(town: Town, found: [Traced]) -> Text {
  entrances = town.entrances.size.with_noun("entrance", "entrances")
  if found.is_empty() {
    return "TODAY: no path between the neighborhood's {entrances} beats the main road\n"
  }

  var rows: List<List<Text>> = [["From", "To", "Shortcut", "Main road", "Saves", "Through"]]
  for traced in most_tempting_first(found) { rows.push(shortcut_row(town.network, traced)) }
  count = found.size.with_noun("shortcut", "shortcuts")
  "TODAY: {count} between the neighborhood's {entrances}\n\n"
    + indented_table(rows, [:left, :left, :right, :right, :right])
}

fn most_tempting_first(found: [Traced]) -> List<Traced> {
  found.sorted_by(traced => (-traced.shortcut.saving(), traced.shortcut.seconds))
}

fn shortcut_row(network: Network, traced: Traced) -> List<Text> {
  shortcut = traced.shortcut
  [
    network.junctions[shortcut.from].name,
    network.junctions[shortcut.to].name,
    "{shortcut.seconds} s",
    "{shortcut.main_seconds} s",
    "{shortcut.saving()} s",
    residential_streets(network, traced.legs),
  ]
}

fn residential_streets(network: Network, legs: [Leg]) -> Text {
  var names = List<Text>()
  for leg in legs {
    block = network.blocks[leg.block]
    if block.kind == :residential { names.push(block.street) }
  }

  names.dedup()
  names.join(", ")
}

fn indented_table(rows: [List<Text>], alignments: [unicode.Align]) -> Text {
  unicode.format_table(rows, alignments).lines().map(line => "  {line}\n").join("")
}
