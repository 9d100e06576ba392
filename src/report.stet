// Puts the findings into words and tables.
import unicode
import ./displacement { Remaining, are_left, are_todays }
import ./network { Flow, Leg, Network }
import ./schemes { Barrier, Limits, Scheme }
import ./shortcuts { Shortcut, Survey, Traced }
import ./town { Town }
import ./traffic { Change }

const all_cured = "  No path through the neighborhood beats the main road.\n"

pub fn write(town: Town, limits: Limits, proposed: [Scheme]) -> Text {
  proved require every scheme in proposed { scheme.keeps_rules(town, limits) }

  flows = town.network.flows_today()
  found = Survey.today(town, limits.threshold())
  today = shortcuts.with_legs(town, flows, found.listed)
  heading = today_heading(town, limits, found.all, today)
  if today.is_empty() { return heading }

  var sections: List<Text> = [
    heading,
    shortcut_table(town, limits, flows, today.map(traced => Remaining {
      traced,
      outcome: :unchanged,
    })),
    summary(town, limits, proposed),
  ]

  for at, scheme in proposed {
    sections.append(scheme_sections(town, limits, today, at + 1, scheme))
  }

  sections.join("\n")
}

// `found` has all of today's shortcuts, and `today` has those that are listed.
fn today_heading(town: Town, limits: Limits, found: [Shortcut], today: [Traced]) -> Text {
  proved require shortcuts.are_all(town, town.network.flows_today(), found),
    are_todays(town, today, limits.threshold())
  claim if shortcuts.are_none(town, town.network.flows_today()) {
    result.starts_with("TODAY: no path")
  } else {
    result.starts_with("TODAY: {counted(today.size, "shortcut")}")
  }

  proof shortcuts.empty_just_if_none(town, town.network.flows_today(), found, 1)
  entrances = counted(town.entrances.size, "entrance")
  if found.is_empty() {
    return "TODAY: no path between the neighborhood's {entrances} beats the main road\n"
  }

  saving: Text = if limits.min_saving is some(seconds) {
    " saving at least {seconds} s"
  } else {
    ""
  }

  "TODAY: {counted(today.size, "shortcut")}{saving} between the neighborhood's {entrances}{taken_by(town, today)}\n"
}

fn taken_by(town: Town, today: [Traced]) -> Text {
  if not town.has_counts() or today.is_empty() { return "" }
  vehicles = traffic.vehicles(town, today.map(each => each.shortcut))
  ", taken by {vehicle_count(vehicles)} a day"
}

fn summary(town: Town, limits: Limits, proposed: [Scheme]) -> Text {
  proved require every scheme in proposed { scheme.keeps_rules(town, limits) }

  terms = describe_limits(limits)
  if proposed.is_empty() {
    aim = if town.has_counts() { "less through traffic" } else { "fewer shortcuts" }
    return "NO SCHEME was found that leaves {aim} with {terms}\n"
  }

  var header: List<Text> = ["Scheme", "Planters", "Signs", "Shortcuts left"]
  if town.has_counts() { header.append(["Vehicles left", "Largest gain"]) }
  header.append(["Longest detour", "Average detour"])

  var rows: List<List<Text>> = [header]
  for at, scheme in proposed {
    planters = scheme.barriers.count(barrier => barrier.device == :planter)
    var row: List<Text> = [
      "{at + 1}",
      "{planters}",
      "{scheme.barriers.size - planters}",
      "{scheme.shortcuts.listed.size}",
    ]
    if town.has_counts() {
      gain = traffic.largest_gain(scheme.traffic_changes(town))
      row.append(["{scheme.traffic_left}", if gain == 0 { "none" } else { "{gain}" }])
    }

    row.push(extra_meters(scheme.detours.map(each => each.detour.longest()).max() else 0))
    row.push(extra_meters(average_detour(town.network, scheme)))
    rows.push(row)
  }

  "SCHEMES with {terms}\n\n" + indented_table(rows, left_then_right(1, header.size))
}

fn describe_limits(limits: Limits) -> Text {
  barriers = "at most {counted(limits.barriers, "barrier")}"
  detour = "no detour over {limits.detour_meters} m"
  gain = limits.gain_vehicles else return "{barriers} and {detour}"
  "{barriers}, {detour} and no block gaining over {vehicle_count(gain)}"
}

// Each home counts its block's two figures. It's rounded up, so "none" means that nobody has one.
fn average_detour(network: Network, scheme: Scheme) -> Int {
  trips = 2 * network.blocks.sum(block => Int(block.homes))
  if trips == 0 { 0 } else { Int((scheme.burden(network) + trips - 1) / trips) }
}

fn scheme_sections(
  town: Town,
  limits: Limits,
  today: [Traced],
  number: Int,
  scheme: Scheme,
) -> List<Text> {
  proved require are_todays(town, today, limits.threshold()),
    schemes.are_well_placed(town.network, scheme.barriers)
  proved require scheme.shortcuts.is_of(
    town,
    schemes.flows_with(town.network, scheme.barriers),
    limits.threshold(),
  )

  network = town.network
  flows = schemes.flows_with(network, scheme.barriers)
  left = displacement.remaining(town, today, flows, scheme.shortcuts.listed, limits.threshold())
  cost = counted(scheme.barriers.size, "barrier")
  var sections: List<Text> = [
    "SCHEME {number}: {cures(town, limits, today, flows, scheme.shortcuts.all, left)} with {cost}\n",
    indented(scheme.barriers.map(barrier => describe(network, barrier))),
    what_remains(town, limits, flows, scheme.shortcuts.all, left),
  ]

  if town.has_counts() {
    changes = scheme.traffic_changes(town)
    sections.push("  Through traffic, in vehicles a day:\n" + traffic_table(network, changes))
  } else {
    moved_to = displacement.blocks_moved_to(town, flows, scheme.shortcuts.all)
    names = moved_to.map(block => network.block_name(network.blocks[block]))
    if not names.is_empty() {
      sections.push("  Through traffic would move to:\n" + indented(names))
    }
  }

  if not scheme.detours.is_empty() {
    sections.push("  The most extra distance on one trip:\n" + detour_table(network, scheme))
  }

  sections
}

fn cures(
  town: Town,
  limits: Limits,
  today: [Traced],
  flows: [Flow],
  found: [Shortcut],
  left: [Remaining],
) -> Text {
  proved require are_todays(town, today, limits.threshold()), shortcuts.are_all(town, flows, found)
  proved require are_left(town, flows, left, limits.threshold())
  spec gone = today.count(each => not each.shortcut.is_tempting(town.network, flows))
  claim result.starts_with("cures {gone} of {counted(today.size, "shortcut")}")

  cured = displacement.count_cured(town, today, flows, found, limits.threshold())
  opened = left.count(each => each.outcome == :opened)
  text = "cures {cured} of {counted(today.size, "shortcut")}"
  if opened == 0 { text } else { "{text}, and opens {opened}," }
}

// `found` has all the shortcuts under these flows, and `left` has those that are listed.
fn what_remains(
  town: Town,
  limits: Limits,
  flows: [Flow],
  found: [Shortcut],
  left: [Remaining],
) -> Text {
  proved require shortcuts.are_all(town, flows, found),
    are_left(town, flows, left, limits.threshold())
  claim (result == all_cured) == shortcuts.are_none(town, flows)
  claim result.starts_with("  Shortcuts that remain:")
    == not shortcuts.are_all_minor(town, flows, limits.threshold())

  proof shortcuts.empty_just_if_none(
    town,
    flows,
    left.map(each => each.traced.shortcut),
    limits.threshold(),
  )
  if found.is_empty() { return all_cured }
  if left.is_empty() {
    return "  Only shortcuts that save less than {limits.threshold()} s remain.\n"
  }

  "  Shortcuts that remain:\n" + shortcut_table(town, limits, flows, left)
}

fn describe(network: Network, barrier: Barrier) -> Text {
  block = network.blocks[barrier.block]
  (from, to) = (network.junctions[block.from].name, network.junctions[block.to].name)
  work: Text = match barrier.device {
    :planter => "Planter on {block.street}, halfway between {from} and {to}"
    :sign_forward => "One-way sign on {block.street}, so that traffic only runs from {from} to {to}"
    :sign_backward =>
      "One-way sign on {block.street}, so that traffic only runs from {to} to {from}"
  }

  if block.flow == :two_way { return work }

  // The two sides of a divided road differ only in their direction.
  placed = "{work}, on the block that's one-way from {from} to {to} today"
  if barrier.device == :planter { "{placed}. Make both halves two-way" } else { placed }
}

fn shortcut_table(town: Town, limits: Limits, flows: [Flow], listed: [Remaining]) -> Text {
  proved require are_left(town, flows, listed, limits.threshold())

  var header: List<Text> = ["From", "To", "Shortcut", "Main road", "Saves"]
  if town.has_counts() { header.push("Vehicles") }

  vehicles = town.vehicles_by_trip()
  busiest_first = listed.sorted_by(each => {
    shortcut = each.traced.shortcut
    (-Int(vehicles.get(shortcut.trip()) else 0), -shortcut.saving(), shortcut.seconds)
  })

  var rows: List<List<Text>> = [header + ["Through"]]
  for each in busiest_first {
    shortcut = each.traced.shortcut
    var row: List<Text> = [
      town.network.junctions[shortcut.from].name,
      town.network.junctions[shortcut.to].name,
      "{shortcut.seconds} s",
      "{shortcut.main_seconds} s",
      "{shortcut.saving()} s",
    ]
    if town.has_counts() { row.push("{vehicles.get(shortcut.trip()) else 0}") }
    row.push(residential_streets(town.network, each.traced.legs) + remarks(town, each))
    rows.push(row)
  }

  indented_table(rows, left_then_right(2, header.size))
}

fn remarks(town: Town, listed: Remaining) -> Text {
  var text: Text = match listed.outcome {
    :unchanged => ""
    :moved(legs_today) => " (moved from {residential_streets(town.network, legs_today)})"
    :opened => " (new)"
  }

  keepers = town.routes_keeping_open(listed.traced.legs)
  if not keepers.is_empty() { text.add(" (kept open for {keepers.join(", ")})") }
  text
}

fn residential_streets(network: Network, legs: [Leg]) -> Text {
  var names = List<Text>()
  for leg in legs {
    block = network.blocks[leg.block]
    if block.kind == :residential { names.push(block.street) }
  }

  names.dedup()
  names.join(", ")
}

fn traffic_table(network: Network, changes: [Change]) -> Text {
  var rows: List<List<Text>> = [["Block", "Today", "After", "Change"]]
  for change in changes {
    gain = change.gain()
    rows.push([
      network.block_name(network.blocks[change.block]),
      "{change.today}",
      "{change.after}",
      if gain == 0 { "none" } else if gain > 0 { "+{gain}" } else { "{gain}" },
    ])
  }

  indented_table(rows, [:left, :right, :right, :right])
}

fn detour_table(network: Network, scheme: Scheme) -> Text {
  var rows: List<List<Text>> = [["Block", "Homes", "Leaving", "Returning"]]
  for each in scheme.detours {
    block = network.blocks[each.block]
    rows.push([
      network.block_name(block),
      "{block.homes}",
      extra_meters(each.detour.leaving),
      extra_meters(each.detour.returning),
    ])
  }

  indented_table(rows, [:left, :right, :right, :right])
}

fn extra_meters(meters: Int) -> Text {
  if meters == 0 { "none" } else { "{meters} m" }
}

fn counted(count: Int, noun: Str) -> Text { count.with_noun(noun, "{noun}s") }

// Unlike `counted`, it writes 2140 as the tables do, with no comma.
fn vehicle_count(count: Int) -> Text {
  if count == 1 { "1 vehicle" } else { "{count} vehicles" }
}

fn indented(lines: [Text]) -> Text { lines.map(line => "  {line}\n").join("") }

// Names go on the left of their columns, and the figures after them on the right.
fn left_then_right(names: Int, columns: Size) -> List<unicode.Align> {
  List.filled_by(columns, column => if column < names { unicode.Align.left } else { :right })
}

fn indented_table(rows: [List<Text>], alignments: [unicode.Align]) -> Text {
  indented(unicode.format_table(rows, alignments).lines().map(line => "{line}"))
}
