// Reads a printed report as a councillor would, and checks every line of it against the model.
import ./model
import ./network { Block, Count, Flow, Network, Route, Seconds }

// Each block needs a street name of its own, so that a name in the report means one block.
pub data Request {
  network: Network,
  routes: List<Route>,
  counts: List<Count>?,
  barriers: Int,
  max_detour: Int,
  max_gain: Size?,
  min_saving: Seconds?,
}

// `streets` and `remarks` are the two parts of the last column.
data Row { trip: (Size, Size), streets: Text, remarks: Text }

pub fn check(request: Request, report: Str) {
  network = request.network
  flows = network.blocks.map(block => block.flow)
  sections = report.split_text("\n\n").map(section => section.lines().map(line => "{line.trim()}"))
  entrances = "the neighborhood's {model.entrances(network).size.with_noun("entrance")}"
  if model.shortcuts(network, flows).is_empty() {
    expect report == "TODAY: no path between {entrances} beats the main road\n"
    return
  }

  count = model.listed(network, flows, request.min_saving).size
  saving: Text = if request.min_saving is some(least) { " saving at least {least} s" } else { "" }
  opening = "TODAY: {count.with_noun("shortcut")}{saving} between {entrances}"
  if count == 0 {
    expect report == "{opening}\n"
    return
  }

  has_counts = request.counts is not none
  taken = if has_counts { ", taken by {vehicles(traffic_under(request, flows))} a day" } else { "" }

  expect sections[0] == ["{opening}{taken}"]
  rows_today = check_shortcuts(request, flows, sections[1])
  expect rows_today.all(row => row.remarks == "")

  barriers = "at most {request.barriers.with_noun("barrier")}"
  terms = match request.max_gain {
    none => "{barriers} and no detour over {request.max_detour} m"
    some(gain) =>
      "{barriers}, no detour over {request.max_detour} m and no block gaining over {vehicles(gain)}"
  }

  if sections.size == 3 {
    aim = if has_counts { "less through traffic" } else { "fewer shortcuts" }
    expect sections[2] == ["NO SCHEME was found that leaves {aim} with {terms}"]
    return
  }

  expect sections[2] == ["SCHEMES with {terms}"]
  summary = sections[3].map(line => cells(line))
  counted = if has_counts { "Vehicles left, Largest gain, " } else { "" }
  expect summary[0].join(", ")
    == "Scheme, Planters, Signs, Shortcuts left, {counted}Longest detour, Average detour"
  var rest = copy sections[4..]
  for number in 1..summary.size {
    expect summary[number] == check_scheme(request, rows_today, number, edit rest)
  }

  expect rest.is_empty()
}

// Takes one scheme's sections off the front, and returns the row that the summary should have.
fn check_scheme(
  request: Request,
  rows_today: [Row],
  number: Int,
  edit sections: List<List<Text>>,
) -> List<Text> {
  network = request.network
  heading = sections.remove(0)
  barriers = sections.remove(0)
  flows = flows_after(network, barriers)
  expect barriers.size <= request.barriers
  expect model.is_lawful(network, request.routes, flows, request.max_detour)
  expect model.keeps_gain_limit(network, request.counts, flows, request.max_gain)

  remaining = sections.remove(0)
  var left = List<Row>()
  tempting = model.shortcuts(network, flows).map(((from, to, _, _)) => (from, to))
  if tempting.is_empty() {
    expect remaining == ["No path through the neighborhood beats the main road."]
  } else if request.min_saving is some(least) and model.listed(network, flows, least).is_empty() {
    expect remaining == ["Only shortcuts that save less than {least} s remain."]
  } else {
    expect remaining[0] == "Shortcuts that remain:"
    left = check_shortcuts(request, flows, remaining[1..])
  }

  cured = rows_today.count(before => not tempting.has(before.trip))
  opened = left.count(row => not rows_today.any(before => row.trip == before.trip))
  opens = if opened > 0 { ", and opens {opened}," } else { "" }
  cures = "cures {cured} of {rows_today.size.with_noun("shortcut")}{opens}"
  expect heading == ["SCHEME {number}: {cures} with {barriers.size.with_noun("barrier")}"]
  traffic_left = traffic_under(request, flows)
  expect traffic_left < traffic_under(request, network.blocks.map(block => block.flow))

  for row in left { check_remarks(rows_today, row) }
  var counted = List<Text>()
  if request.counts is some(counts) {
    check_through_traffic(network, counts, flows, sections.remove(0))
    gain = model.largest_gain(network, counts, flows)
    counted = ["{traffic_left}", if gain > 0 { "{gain}" } else { "none" }]
  } else {
    check_moved_to(network, rows_today, flows, left, edit sections)
  }

  (longest, average) = check_detours(network, flows, edit sections)
  planters = flows.count(flow => flow == :closed)
  row: List<Text> = ["{number}", "{planters}", "{barriers.size - planters}", "{left.size}"]
  row + counted + [meters(longest), meters(average)]
}

// A block is named just if some trip's shortcut uses it under the scheme, and doesn't today. Only a
// minor shortcut with ways that tie leaves any doubt, and report.tests settles that.
fn check_moved_to(
  network: Network,
  rows_today: [Row],
  flows: [Flow],
  left: [Row],
  edit sections: List<List<Text>>,
) {
  var named = List<Text>()
  if sections.first() is some(lines) and lines[0] == "Through traffic would move to:" {
    named = copy sections.remove(0)[1..]
    expect not named.is_empty()
  }

  trips = model.shortcuts(network, flows).map(
    ((from, to, _, _)) => (
      possible_ways(network, network.blocks.map(block => block.flow), rows_today, (from, to)),
      possible_ways(network, flows, left, (from, to)),
    )
  )
  var expected = List<Text>()
  for block in network.blocks {
    if block.kind == :main { continue }
    must = trips.any(((before, after)) => {
      after.all(way => way.has(block.street)) and before.all(way => not way.has(block.street))
    })

    may = trips.any(((before, after)) => {
      after.any(way => way.has(block.street)) and before.any(way => not way.has(block.street))
    })

    name = name_of(network, block)
    if must or (may and named.has(name)) { expected.push(name) }
  }

  expect named == expected
}

// The streets of the way that the table names, or of every fastest way if the shortcut is minor. A
// trip that isn't a shortcut uses no streets.
fn possible_ways(
  network: Network,
  flows: [Flow],
  rows: [Row],
  trip: (Size, Size),
) -> List<List<Text>> {
  if rows.first_where(row => row.trip == trip) is some(row) {
    return [row.streets.split_text(", ").map(street => "{street}")]
  }

  (_, _, time, _) =
    model.shortcuts(network, flows).first_where(each => (each.0, each.1) == trip) else return [[]]
  model.ways_taking(network, flows, trip.0, trip.1, time)
    .map(way => way.map(at => network.blocks[at].street))
}

fn traffic_under(request: Request, flows: [Flow]) -> Int {
  model.traffic_left(request.network, request.counts, flows, request.min_saving)
}

fn check_through_traffic(network: Network, counts: [Count], flows: [Flow], lines: [Text]) {
  loads_today = model.through_traffic(network, counts, network.blocks.map(block => block.flow))
  var expected: List<List<Text>> = [
    ["Through traffic, in vehicles a day:"],
    ["Block", "Today", "After", "Change"],
  ]
  for at, after in model.through_traffic(network, counts, flows) {
    if loads_today[at] + after == 0 { continue }
    sign = if after > loads_today[at] { "+" } else { "-" }
    change = if after == loads_today[at] {
      "none"
    } else {
      "{sign}{(after - loads_today[at]).abs()}"
    }

    expected.push([name_of(network, network.blocks[at]), "{loads_today[at]}", "{after}", change])
  }

  expect lines.map(line => cells(line)) == expected
}

// The block that a road crew would change, and how, if it knew only the streets and this line.
pub fn follow(network: Network, line: Str) -> (Size, Flow) {
  (placing, makes_two_way) = line.cut_text(". Make both halves two-way")
  (work, direction_today) = placing.cut_text(", on the block that's one-way ")
  var readings = List<(Size, Flow)>()
  for at, block in network.blocks {
    (from, to) = (network.junctions[block.from].name, network.junctions[block.to].name)
    if direction_today is some(way)
        and (block.flow != :forward or way != "from {from} to {to} today") {
      continue
    }

    planter = "Planter on {block.street}, halfway between"
    if work == "{planter} {from} and {to}" or work == "{planter} {to} and {from}" {
      readings.push((at, :closed))
    }

    sign = "One-way sign on {block.street}, so that traffic only runs"
    if work == "{sign} from {from} to {to}" { readings.push((at, :forward)) }
    if work == "{sign} from {to} to {from}" { readings.push((at, :backward)) }
  }

  expect (line, readings.size) == (line, 1)

  // A planter alone would strand the homes on a one-way block.
  (at, flow) = readings[0]
  needs_two_way = flow == :closed and network.blocks[at].flow != :two_way
  expect (line, makes_two_way == "") == (line, needs_two_way)
  (at, flow)
}

// Each line has to change a block of its own.
fn flows_after(network: Network, barriers: [Text]) -> List<Flow> {
  var flows = network.blocks.map(block => block.flow)
  for line in barriers {
    (at, flow) = follow(network, line)
    flows[at] = flow
  }

  var changed = 0
  for at, block in network.blocks {
    if flows[at] != block.flow { changed += 1 }
  }

  expect changed == barriers.size
  flows
}

fn check_shortcuts(request: Request, flows: [Flow], lines: [Text]) -> List<Row> {
  network = request.network
  expected = model.listed(network, flows, request.min_saving)
    .sorted_by(((from, to, time, main)) => (-count_for(request, from, to), time - main, time))
  counted = if request.counts is none { "" } else { "Vehicles, " }
  expect cells(lines[0]).join(", ") == "From, To, Shortcut, Main road, Saves, {counted}Through"
  expect lines.size == 1 + expected.size

  var rows = List<Row>()
  for at, (from, to, time, main) in expected {
    var row = cells(lines[at + 1])
    if request.counts is not none {
      cell = row.remove(5)
      expect cell == "{count_for(request, from, to)}"
    }

    names = [from, to].map(junction => network.junctions[junction].name)
    expect row[..5] == names + ["{time} s", "{main} s", "{main - time} s"]

    // The streets that are named are enough to make the trip in that time.
    (through, keeper) = row[5].cut_text(" (kept open for ")
    streets = through.cut_text(" (").0
    named = streets.split_text(", ").map(street => "{street}")
    var only_named = copy flows
    for index, block in network.blocks {
      if block.kind == :residential and not named.has(block.street) { only_named[index] = :closed }
    }

    expect model.travel_times(network, only_named)[from][to] == time
    if keeper is not none {
      on_routes =
        request.routes.flat_map(route => route.legs.map(leg => network.blocks[leg.block].street))
      expect named.all(street => on_routes.has(street))
    }

    rows.push(Row { trip: (from, to), streets, remarks: through[streets.size..] })
  }

  rows
}

fn count_for(request: Request, from: Size, to: Size) -> Int {
  counts = request.counts else return 0
  counts.first_where(count => count.from == from and count.to == to)?.vehicles else 0
}

fn check_remarks(rows_today: [Row], row: Row) {
  match rows_today.first_where(before => before.trip == row.trip) {
    none => expect row.remarks == " (new)"
    some(before) => expect row.remarks == " (moved from {before.streets})"
      or (row.remarks == "" and row.streets == before.streets)
  }
}

// Returns the longest detour and the average one.
fn check_detours(network: Network, flows: [Flow], edit sections: List<List<Text>>) -> (Int, Int) {
  var expected: List<List<Text>> = [
    ["The most extra distance on one trip:"],
    ["Block", "Homes", "Leaving", "Returning"],
  ]
  var longest = 0, total = 0, trips = 0
  for at, block in network.blocks {
    if block.homes == 0 { continue }
    (leaving, returning) = model.detour(network, flows, at) else panic("the scheme is lawful")
    expected.push([name_of(network, block), "{block.homes}", meters(leaving), meters(returning)])
    longest = max(longest, max(leaving, returning))
    total += block.homes * (leaving + returning)
    trips += 2 * block.homes
  }

  if trips == 0 { return (0, 0) }
  expect sections.remove(0).map(line => cells(line)) == expected
  (longest, total.ceil_div(trips))
}

fn name_of(network: Network, block: Block) -> Text {
  "{block.street} ({network.junctions[block.from].name} - {network.junctions[block.to].name})"
}

fn vehicles(count: Int) -> Text { "{count} vehicle{if count == 1 { "" } else { "s" }}" }

fn meters(extra: Int) -> Text {
  if extra == 0 { "none" } else { "{extra} m" }
}

// Columns are two or more spaces apart.
fn cells(line: Str) -> List<Text> {
  line.split_text("  ").map(cell => "{cell.trim()}").filter(cell => not cell.is_empty())
}
