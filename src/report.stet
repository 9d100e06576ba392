// Puts the findings into words and tables.
import unicode
import ./displacement { Outcome, Ways }
import ./network { Leg, Network }
import ./schemes { Barrier, Limits, Scheme }
import ./shortcuts { Survey }
import ./town { Town }
import ./traffic { Change }

const all_cured = "  No path through the neighborhood beats the main road.\n"

pub fn write(town: Town, limits: Limits, proposed: [Scheme]) -> Text {
  proved require every scheme in proposed { scheme.keeps_rules(town, limits) }

  survey = Survey.today(town, limits.threshold())
  heading = today_heading(town, limits, survey)
  if survey.listed.is_empty() { return heading }

  today = displacement.ways_today(town, survey)
  var sections: List<Text> = [
    heading,
    shortcut_table(town, today, remarks: Map()),
    summary(town, limits, proposed),
  ]
  for at, scheme in proposed {
    sections.append(scheme_sections(town, limits, today, at + 1, scheme))
  }

  sections.join("\n")
}

fn today_heading(town: Town, limits: Limits, survey: Survey) -> Text {
  proved require survey.is_of(town, town.network.flows_today(), limits.threshold())
  claim if shortcuts.are_none(town, town.network.flows_today()) {
    result.starts_with("TODAY: no path")
  } else {
    result.starts_with("TODAY: {number_of(survey.listed.size, "shortcut")}")
  }

  proof shortcuts.empty_just_if_none(town, town.network.flows_today(), survey.all, 1)
  entrances = number_of(town.entrances.size, "entrance")
  if survey.all.is_empty() {
    return "TODAY: no path between the neighborhood's {entrances} beats the main road\n"
  }

  saving: Text = if limits.min_saving is some(seconds) {
    " saving at least {seconds} s"
  } else {
    ""
  }

  "TODAY: {number_of(survey.listed.size, "shortcut")}{saving} between the neighborhood's {entrances}{taken_by(town, survey)}\n"
}

fn taken_by(town: Town, survey: Survey) -> Text {
  if not town.has_counts() or survey.listed.is_empty() { return "" }
  ", taken by {vehicle_count(traffic.vehicles(town, survey.listed))} a day"
}

fn summary(town: Town, limits: Limits, proposed: [Scheme]) -> Text {
  proved require every scheme in proposed { scheme.keeps_rules(town, limits) }

  terms = describe_limits(limits)
  if proposed.is_empty() {
    aim = if town.has_counts() { "less through traffic" } else { "fewer shortcuts" }
    return "NO SCHEME was found that leaves {aim} with {terms}\n"
  }

  var header: List<Text> = ["Scheme", "Planters", "Signs", "Shortcuts left"]
  if town.has_counts() { header.append(["Vehicles left", "Largest gain"]) }
  header.append(["Longest detour", "Average detour"])

  var rows: List<List<Text>> = [header]
  for at, scheme in proposed {
    planters = scheme.barriers.count(barrier => barrier.device == :planter)
    var row: List<Text> = [
      "{at + 1}",
      "{planters}",
      "{scheme.barriers.size - planters}",
      "{scheme.shortcuts.listed.size}",
    ]
    if town.has_counts() {
      gain = traffic.largest_gain(scheme.traffic_changes(town))
      row.append(["{scheme.traffic_left}", if gain == 0 { "none" } else { "{gain}" }])
    }

    row.push(extra_meters(scheme.detours.map(each => each.detour.longest()).max() else 0))
    row.push(extra_meters(average_detour(town.network, scheme)))
    rows.push(row)
  }

  "SCHEMES with {terms}\n\n" + indented_table(rows, left_then_right(1, header.size))
}

fn describe_limits(limits: Limits) -> Text {
  barriers = "at most {number_of(limits.barriers, "barrier")}"
  detour = "no detour over {limits.detour_meters} m"
  gain = limits.gain_vehicles else return "{barriers} and {detour}"
  "{barriers}, {detour} and no block gaining over {vehicle_count(gain)}"
}

// Each home counts its block's two figures. It's rounded up, so "none" means that nobody has one.
fn average_detour(network: Network, scheme: Scheme) -> Int {
  trips = 2 * network.blocks.sum(block => Int(block.homes))
  if trips == 0 { 0 } else { Int((scheme.burden(network) + trips - 1) / trips) }
}

fn scheme_sections(
  town: Town,
  limits: Limits,
  today: Ways,
  number: Int,
  scheme: Scheme,
) -> List<Text> {
  proved require today.are_todays(town), today.survey.threshold == limits.threshold()
  proved require schemes.are_well_placed(town.network, scheme.barriers),
    scheme.shortcuts.is_of(
      town,
      schemes.flows_with(town.network, scheme.barriers),
      limits.threshold(),
    )

  network = town.network
  after = displacement.ways_after(town, today, scheme.shortcuts)
  cost = number_of(scheme.barriers.size, "barrier")
  var sections: List<Text> = [
    "SCHEME {number}: {cures(town, today, after)} with {cost}\n",
    indented(scheme.barriers.map(barrier => describe(network, barrier))),
    what_remains(town, today, after),
  ]

  if town.has_counts() {
    changes = scheme.traffic_changes(town)
    sections.push("  Through traffic, in vehicles a day:\n" + traffic_table(network, changes))
  } else {
    moved_to = displacement.blocks_moved_to(network, today, after)
    names = moved_to.map(block => network.block_name(network.blocks[block]))
    if not names.is_empty() {
      sections.push("  Through traffic would move to:\n" + indented(names))
    }
  }

  if not scheme.detours.is_empty() {
    sections.push("  The most extra distance on one trip:\n" + detour_table(network, scheme))
  }

  sections
}

fn cures(town: Town, today: Ways, after: Ways) -> Text {
  proved require today.are_todays(town), after.are_right(town)
  spec gone =
    today.survey.listed.count(each => not each.is_tempting(town.network, after.survey.flows))
  claim result.starts_with("cures {gone} of {number_of(today.listed.size, "shortcut")}")

  cured = displacement.count_cured(town, today.survey, after.survey)
  opened = after.listed.count(each => displacement.outcome(town, today, each) == :opened)
  text = "cures {cured} of {number_of(today.listed.size, "shortcut")}"
  if opened == 0 { text } else { "{text}, and opens {opened}," }
}

fn what_remains(town: Town, today: Ways, after: Ways) -> Text {
  proved require today.are_todays(town), after.are_right(town)
  claim (result == all_cured) == shortcuts.are_none(town, after.survey.flows)
  claim result.starts_with("  Shortcuts that remain:")
    == not shortcuts.are_all_minor(town, after.survey.flows, after.survey.threshold)

  left = after.survey
  proof shortcuts.empty_just_if_none(town, left.flows, left.listed, left.threshold)
  if left.all.is_empty() { return all_cured }
  if left.listed.is_empty() {
    return "  Only shortcuts that save less than {left.threshold} s remain.\n"
  }

  remarks = Map.of(after.listed, each => {
    (each.shortcut.trip(), remark(town.network, displacement.outcome(town, today, each)))
  })

  "  Shortcuts that remain:\n" + shortcut_table(town, after, remarks)
}

fn remark(network: Network, outcome: Outcome) -> Text {
  match outcome {
    :unchanged => ""
    :moved(legs_today) => " (moved from {residential_streets(network, legs_today)})"
    :opened => " (new)"
  }
}

fn describe(network: Network, barrier: Barrier) -> Text {
  block = network.blocks[barrier.block]
  (from, to) = (network.junctions[block.from].name, network.junctions[block.to].name)
  work: Text = match barrier.device {
    :planter => "Planter on {block.street}, halfway between {from} and {to}"
    :sign_forward => "One-way sign on {block.street}, so that traffic only runs from {from} to {to}"
    :sign_backward =>
      "One-way sign on {block.street}, so that traffic only runs from {to} to {from}"
  }

  if block.flow == :two_way { return work }

  // The two sides of a divided road differ only in their direction.
  placed = "{work}, on the block that's one-way from {from} to {to} today"
  if barrier.device == :planter { "{placed}. Make both halves two-way" } else { placed }
}

// A trip's remark, if it has one, follows the streets that it goes through.
fn shortcut_table(town: Town, ways: Ways, remarks: Map<(Size, Size), Text>) -> Text {
  proved require ways.are_right(town)

  var header: List<Text> = ["From", "To", "Shortcut", "Main road", "Saves"]
  if town.has_counts() { header.push("Vehicles") }

  vehicles = town.vehicles_by_trip()
  busiest_first = ways.listed.sorted_by(each => {
    shortcut = each.shortcut
    (-Int(vehicles.get(shortcut.trip()) else 0), -shortcut.saving(), shortcut.seconds)
  })

  var rows: List<List<Text>> = [header + ["Through"]]
  for each in busiest_first {
    shortcut = each.shortcut
    var row: List<Text> = [
      town.network.junctions[shortcut.from].name,
      town.network.junctions[shortcut.to].name,
      "{shortcut.seconds} s",
      "{shortcut.main_seconds} s",
      "{shortcut.saving()} s",
    ]
    if town.has_counts() { row.push("{vehicles.get(shortcut.trip()) else 0}") }
    streets = residential_streets(town.network, each.legs)
    row.push("{streets}{remarks.get(shortcut.trip()) else ""}{kept_open_for(town, each.legs)}")
    rows.push(row)
  }

  indented_table(rows, left_then_right(2, header.size))
}

fn kept_open_for(town: Town, legs: [Leg]) -> Text {
  keepers = town.routes_keeping_open(legs)
  if keepers.is_empty() { "" } else { " (kept open for {keepers.join(", ")})" }
}

fn residential_streets(network: Network, legs: [Leg]) -> Text {
  var names = List<Text>()
  for leg in legs {
    block = network.blocks[leg.block]
    if block.kind == :residential { names.push(block.street) }
  }

  names.dedup()
  names.join(", ")
}

fn traffic_table(network: Network, changes: [Change]) -> Text {
  var rows: List<List<Text>> = [["Block", "Today", "After", "Change"]]
  for change in changes {
    gain = change.gain()
    rows.push([
      network.block_name(network.blocks[change.block]),
      "{change.today}",
      "{change.after}",
      if gain == 0 { "none" } else if gain > 0 { "+{gain}" } else { "{gain}" },
    ])
  }

  indented_table(rows, [:left, :right, :right, :right])
}

fn detour_table(network: Network, scheme: Scheme) -> Text {
  var rows: List<List<Text>> = [["Block", "Homes", "Leaving", "Returning"]]
  for each in scheme.detours {
    block = network.blocks[each.block]
    rows.push([
      network.block_name(block),
      "{block.homes}",
      extra_meters(each.detour.leaving),
      extra_meters(each.detour.returning),
    ])
  }

  indented_table(rows, [:left, :right, :right, :right])
}

fn extra_meters(meters: Int) -> Text {
  if meters == 0 { "none" } else { "{meters} m" }
}

fn number_of(count: Int, noun: Str) -> Text { count.with_noun(noun, "{noun}s") }

// Unlike `number_of`, it writes 2140 as the tables do, with no comma.
fn vehicle_count(count: Int) -> Text {
  if count == 1 { "1 vehicle" } else { "{count} vehicles" }
}

fn indented(lines: [Text]) -> Text { lines.map(line => "  {line}\n").join("") }

// Names go on the left of their columns, and the figures after them on the right.
fn left_then_right(names: Int, columns: Size) -> List<unicode.Align> {
  List.filled_by(columns, column => if column < names { unicode.Align.left } else { :right })
}

fn indented_table(rows: [List<Text>], alignments: [unicode.Align]) -> Text {
  indented(unicode.format_table(rows, alignments).lines().map(line => "{line}"))
}
