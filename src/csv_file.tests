import random
import ./input { complaint, read_counts, read_network, read_routes, two_junctions }
import ./network { Junction }
import ./samples { street_header }

test "a file needs its header" {
  expect complaint("A,0\n", "") == "junctions.csv: the first line has no column called name"
}

test "columns that are ignored may share a name, but one that's read may not" {
  expect complaint("name,source,delay_seconds,source\nA,map,0,survey\n", "") == "accepted"
  expect complaint("name,delay_seconds,{each("", " ")}delay_seconds\nA,0,30\n", "")
    == "junctions.csv: the first line has several columns called delay_seconds"
}

test "other columns change nothing, whatever they're called and hold on one line" (seed: u64) {
  var rng = random.new(seed)
  var rows: List<List<Text>> = [["name", "delay_seconds"], ["A", "0"], ["B", "30"]]
  cells: List<Text> = ["", "notes", " notes", "Name", "7", `"a, ""b"""`, `""""`, "é\t"]
  for _ in 0..rng.below(5) {
    column = rng.below(rows[0].size + 1)
    for edit row in rows { row.insert(column, cells[rng.below(cells.size)]) }
  }

  text = rows.map(row => row.join(",")).join(if rng.below(2) == 0 { "\n" } else { "\r\n" })
  expect read_network(text, street_header).junctions
    == [Junction { name: "A", delay: 0 }, Junction { name: "B", delay: 30 }]
}

// How many rows are read from this text, as that file of a town whose entrances are A and B.
fn rows_read(file: Str, text: Str) -> Int {
  network = read_network(
    two_junctions,
    street_header + "High,A,B,main,1,1,0,no\nElm,A,B,residential,1,1,0,no\n",
  )
  match file {
    "junctions.csv" => read_network(text, street_header).junctions.size
    "streets.csv" => read_network(two_junctions, text).blocks.size
    "routes.csv" => read_routes(network, text).size
    else => read_counts(network, text).size
  }
}

// Each line of each file gets each of the notes, of which only the first three keep to their line.
test "every line of a file is read as a row, or the first cell that runs over one is refused" {
  (file, lines) = each(
    ("junctions.csv", ["name,delay_seconds", "A,0", "B,0"]),
    ("streets.csv", [street_header.trim(), "Elm,A,B,main,1,1,0,no", "Oak,A,B,main,1,1,0,no"]),
    ("routes.csv", ["name,one_way,junctions", "1,no,A > B via High", "2,no,A > B via Elm"]),
    ("counts.csv", ["from,to,vehicles", "A,B,900", "B,A,50"]),
  )
  (ending, are_notes_first) = (each("\n", "\r\n", "\n\n"), each(false, true))
  notes: List<Text> = ["", `"a, b"`, `""""`, `"`, `"a""`, "\"a\nb\"", "\"a\r\n\"", "\"a\rb\""]
  for choice in 0..notes.size.pow(3) {
    var text = "", first_mistake: Int? = none
    for at, line in lines {
      note = choice / notes.size.pow(at) % notes.size
      if note >= 3 and first_mistake is none { first_mistake = text.count("\n") + 1 }
      text.add(if are_notes_first { "{notes[note]},{line}" } else { "{line},{notes[note]}" })
      text.add(ending)
    }

    count = rows_read(file, text) catch bad {
      line = first_mistake else panic("{text} was refused: {bad.message}")
      expect (text, bad.message.starts_with("{file}: a quote")) == (text, true)
      expect (text, bad.message.cut_text(", on line ").1) == (text, "{line}")
      continue
    }

    expect (text, count, first_mistake) == (text, 2, none)
  }
}

// Each of these would change if two of the steps of `read_rows` shared a reader.
test "of two mistakes in a file, it's always the same one that's reported" {
  (text, reason) = each(
    (
      "name,delay_seconds\nA\nB,\"0\n\"\n",
      "a quoted cell runs over a line's end, where it could hide a row, on line 3",
    ),
    ("name\nA,0,\rB\n", "the first line has no column called delay_seconds"),
    (
      "name,delay\"_seconds,\"\n",
      "an unquoted cell contains a quote, on line 1 (put the whole cell in quotes, and double any quote inside it)",
    ),
  )
  expect complaint(text, "") == "junctions.csv: {reason}"
}
